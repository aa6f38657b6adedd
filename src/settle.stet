// Brings the loyalty server into line with the files. Nothing is kept between runs: the server's
// awards are the record of what's been posted, so it's always safe to run again.
import ./history { Member }
import ./loyalty { Account, Entry, Lookup, Outcome, Server }
import ./offers { Offer }
import ./plan
import ./report { Report }
import ./units { Name }

pub type Count = Int where 1 <= it

pub data Settings { batch_size: Count }

type Run {
  server: read Server,
  members: [Member],
  offers: [Offer],
  settings: Settings,
  report: Report = Report.new(),
}

// `member` is a position in the run's `members`.
data Posting { member: Size, entry: Entry }

pub fn settle(server: Server, members: [Member], offers: [Offer], settings: Settings) -> Report {
  var run = Run { server, members, offers, settings }
  run.post(run.compare(List.filled_by(members.size, at => Size(at))))
  run.report
}

// Reads these members' accounts, and returns a posting for each that needs adjusting.
fn Run.compare(edit self, unread: [Size]) -> List<Posting> {
  var postings = List<Posting>()
  for batch in unread.chunks(@settings.batch_size) {
    ids = batch.map(at => copy @members[at].id)
    accounts = @server.look_up(Lookup { members: ids }) catch e {
      for id in ids {
        @report.add_unsettled(id, "the account couldn't be read: {e.operator_message()}")
      }

      continue
    }

    for at in batch {
      if @entry_for(at, accounts) is some(entry) { postings.push(Posting { member: at, entry }) }
    }
  }

  postings
}

// If there's nothing to post for the member, this reports why and returns none.
fn Run.entry_for(edit self, at: Size, accounts: Map<Name, Account>) -> Entry? {
  member = @members[at]
  account = accounts.get(member.id) else {
    @report.add_unsettled(member.id, "the server has no such member")
    return none
  }

  adjustments = plan.adjustments(member, @offers, account.awards, false) catch hold {
    @report.add_unsettled(member.id, "{hold}")
    return none
  }

  if adjustments.is_empty() {
    @report.add_unchanged()
    return none
  }

  Entry.new(member.id, account.version, adjustments)
}

fn Run.post(edit self, take postings: List<Posting>) {
  for batch in take in_batches(postings, @settings.batch_size) {
    outcomes = @server.post(batch.map(posting => copy posting.entry)) catch e {
      why = if e.had_no_effect() { "the post was refused" } else { "the post wasn't confirmed" }
      for posting in batch {
        @report.add_unsettled(posting.entry.member, "{why}: {e.operator_message()}")
      }

      continue
    }

    for at, Posting { entry, .. } in batch {
      outcome = outcomes[at]
      if outcome.status is :applied {
        @report.add_adjusted(entry)
      } else {
        @report.add_unsettled(entry.member, describe(outcome))
      }
    }
  }
}

fn describe(outcome: Outcome) -> Text {
  answer = "the server answered {outcome.status.name}"
  if outcome.message is some(message) { "{answer} ({message})" } else { answer }
}

// Fills each batch with up to `size` adjustments. An entry is never split, so one that's larger
// has a batch to itself.
fn in_batches(take postings: List<Posting>, size: Count) -> List<List<Posting>> {
  var batches = List<List<Posting>>(), room = 0
  for posting in take postings {
    if batches.is_empty() or posting.entry.adjustments.size > room {
      batches.push([])
      room = size
    }

    room -= posting.entry.adjustments.size
    batches[batches.size - 1].push(posting)
  }

  batches
}
