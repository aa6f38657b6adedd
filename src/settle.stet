// Brings the loyalty server into line with the files. Nothing is kept between runs: the server's
// awards are the record of what's been posted, so it's always safe to run again.
import backoff
import ./history { Member }
import ./loyalty { Account, Entry, Lookup, Outcome, Server }
import ./offers { Offer }
import ./plan { Adjustment }
import ./report { Report }
import ./units { Name, Quarter }

pub type Count = Int where 1 <= it

pub data Settings {
  batch_size: Count,
  attempts: Count,
  is_dry_run: Bool,
  forced: Set<Name>,
  since: Quarter?,
}

// After this many lookups or posts have failed in a row, each with its own retries, the server is
// taken to be down. Otherwise a large run would take days to fail.
const max_failed_calls = 3

type Run {
  server: read Server,
  members: [Member],
  offers: [Offer],
  settings: Settings,
  report: Report,
}
  claim history.are_distinct(@members)

// `member` is a position in the run's `members`.
data Posting { member: Size, entry: Entry }

// The work that's left for the next round. An entry that failed is sent again with the same id, so
// that the server can say if it has been applied after all. One that met a conflict is dropped,
// and its member's account is read again.
data Pending { unread: List<Size> = [], unsent: List<Posting> = [] }

pub fn settle(server: Server, members: [Member], offers: [Offer], settings: Settings) -> Report {
  proved require history.are_distinct(members)

  claim if settings.is_dry_run { Server.post never called }

  var run = Run { server, members, offers, settings, report: Report.new(settings.is_dry_run) }
  var pending = Pending { unread: List.filled_by(members.size, at => Size(at)) }
  if settings.is_dry_run {
    for posting in run.compare(pending.unread) { run.report.add_adjusted(posting.entry) }
    return run.report
  }

  var retries = backoff.Backoff.new(settings.attempts, first_delay: 1s, max_delay: 30s)
  loop {
    pending.unsent.append(run.compare(pending.unread))
    pending = run.post(take pending.unsent, may_retry: retries.retries_left > 0)
    if pending.unread.is_empty() and pending.unsent.is_empty() { return run.report }
    if not retries.wait() {
      run.report.add_abandoned(pending.unread.size + pending.unsent.size)
      return run.report
    }
  }
}

// Reads these members' accounts, and returns a posting for each that needs adjusting.
fn Run.compare(edit self, unread: [Size]) -> List<Posting> {
  var postings = List<Posting>(), failed_calls = 0
  for batch in unread.chunks(@settings.batch_size) {
    if failed_calls == max_failed_calls {
      @report.add_abandoned(batch.size)
      continue
    }

    accounts = @read_accounts(batch) catch e {
      failed_calls += 1
      for at in batch {
        @report.add_unsettled(
          @members[at].id,
          "the account couldn't be read: {e.operator_message()}",
        )
      }

      continue
    }

    failed_calls = 0
    for at in batch {
      if @entry_for(at, accounts) is some(entry) { postings.push(Posting { member: at, entry }) }
    }
  }

  postings
}

// With `since`, a member's earlier quarters are only read if their plan depends on them.
fn Run.read_accounts(self, batch: [Size]) -> Map<Name, Account> {
  ids = batch.map(at => copy @members[at].id)
  var accounts = @server.look_up(Lookup { members: ids, since: @settings.since })
  first = @settings.since else return accounts

  unsure = batch.filter(
    at => accounts.get(@members[at].id) is some(account)
      and plan.needs_earlier_awards(first, @members[at], account.awards)
  )
  if unsure.is_empty() { return accounts }

  whole = @server.look_up(Lookup { members: unsure.map(at => copy @members[at].id) })
  for at in unsure {
    id = @members[at].id
    if whole.get(id) is some(account) { accounts[id] = account } else { accounts.swap_remove(id) }
  }

  accounts
}

// If there's nothing to post for the member, this reports why and returns none.
fn Run.entry_for(edit self, at: Size, accounts: Map<Name, Account>) -> Entry? {
  member = @members[at]
  account = accounts.get(member.id) else {
    @report.add_unsettled(member.id, "the server has no such member")
    return none
  }

  adjustments = plan_for(member, @offers, account, @settings) catch hold {
    @report.add_unsettled(member.id, "{hold}")
    return none
  }

  if adjustments.is_empty() {
    @report.add_unchanged()
    return none
  }

  Entry.new(member.id, account.version, adjustments)
}

fn plan_for(
  member: Member,
  offers: [Offer],
  account: Account,
  settings: Settings,
) -> List<Adjustment> {
  proved require member.purchases.all_distinct(purchase => purchase.id)

  is_forced = settings.forced.has(member.id)
  match settings.since {
    none => plan.adjustments(member, offers, account.awards, is_forced)
    some(first) => plan.adjustments_since(first, member, offers, account.awards, is_forced)
  }
}

fn Run.post(edit self, take postings: List<Posting>, may_retry: Bool) -> Pending {
  var pending = Pending {}, failed_calls = 0
  for batch in take in_batches(postings, @settings.batch_size) {
    if failed_calls == max_failed_calls {
      @report.add_abandoned(batch.size)
      continue
    }

    outcomes = @server.post(batch.map(posting => copy posting.entry)) catch e {
      failed_calls += 1

      // Even after a refusal, an earlier round's post of the same entry may have been applied.
      for posting in batch {
        @report.add_unsettled(
          posting.entry.member,
          "the post wasn't confirmed: {e.operator_message()}",
        )
      }

      continue
    }

    failed_calls = 0
    for at, posting in take batch {
      match outcomes[at].status {
        :applied => @report.add_adjusted(posting.entry)
        :conflict if may_retry => pending.unread.push(posting.member)
        :failed if may_retry => pending.unsent.push(posting)
        :conflict | :failed | :rejected =>
          @report.add_unsettled(posting.entry.member, describe(outcomes[at]))
      }
    }
  }

  pending
}

fn describe(outcome: Outcome) -> Text {
  answer = "the server answered {outcome.status.name}"
  if outcome.message is some(message) { "{answer} ({message})" } else { answer }
}

// Fills each batch with up to `size` adjustments. An entry is never split, so one that's larger
// has a batch to itself.
fn in_batches(take postings: List<Posting>, size: Count) -> List<List<Posting>> {
  var batches = List<List<Posting>>(), room = 0
  for posting in take postings {
    if batches.is_empty() or posting.entry.adjustments.size > room {
      batches.push([])
      room = size
    }

    room -= posting.entry.adjustments.size
    batches[batches.size - 1].push(posting)
  }

  batches
}
