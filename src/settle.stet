// Brings the loyalty server into line with the files. Nothing is kept between runs: the server's
// awards are the record of what's been posted, so it's always safe to run again.
part settle/calling, settle/comparing, settle/posting, proofs/settle

import backoff
import error
import ./history { Member }
import ./late
import ./loyalty { Account, Entry, Lookup, Outcome, Reading, Server, Status, TurnedDown }
import ./offers { Offer }
import ./plan { Adjustment }
import ./report { Report }
import ./units { Name, Quarter }
import ./waiting { Split }

pub type Count = Int where 1 <= it

pub data Settings {
  batch_size: Count,
  attempts: Count,
  is_dry_run: Bool,
  is_credits_only: Bool,
  forced: Set<Name>,
  since: Quarter?,
}

type Run {
  server: read Server,
  members: [Member],
  offers: [Offer],
  settings: Settings,
  report: Report,
}
  claim history.are_distinct(@members)

// `member` is a position in the run's `members`. `waiting` is the part of their plan that waits
// for sign-off, which is only reported once the entry has been applied.
data Posting { member: Size, entry: Entry, waiting: List<Adjustment> }

fn members_of(postings: [Posting]) -> List<Size> { postings.map(posting => posting.member) }

// The work that's left for the next round. An entry that failed is sent again with the same id, so
// that the server can say if it has been applied after all. One that met a conflict is dropped,
// and its member's account is read again.
data Pending { unread: List<Size> = [], unsent: List<Posting> = [] }

// ## What the server was asked, and what it answered

// True if the reply to this lookup has all of the member's awards that their plan depends on.
spec fn shows_enough(lookup: Lookup, member: Member, account: Account, settings: Settings) -> Bool {
  first = lookup.since else return true
  settings.since == first and not plan.may_pay_twice(first, member, account.awards)
}

// True if these are the member's plan, or with --credits-only, the part of it that's due.
spec fn is_plan(
  adjustments: [Adjustment],
  member: Member,
  offers: [Offer],
  account: Account,
  settings: Settings,
) -> Bool {
  member.purchases.all_distinct(purchase => purchase.id)
    and split_for(member, offers, account, settings) returns split
    and split.due == adjustments
}

spec fn takes_nothing(entry: Entry) -> Bool {
  every adjustment in entry.adjustments { adjustment.points >= 0 }
}

spec fn is_entry_for(
  entry: Entry,
  member: Member,
  offers: [Offer],
  account: Account,
  settings: Settings,
) -> Bool {
  entry.member == member.id
    and entry.version == account.version
    and is_plan(entry.adjustments, member, offers, account, settings)
    and (not settings.is_credits_only or takes_nothing(entry))
}

// True if the server gave an account that has no adjustments due.
spec fn was_right(member: Member, offers: [Offer], settings: Settings) -> Bool {
  any Server.look_up(_, lookup) returned accounts {
    accounts.get(member.id) is some(:account(account))
      and shows_enough(lookup, member, account, settings)
      and is_plan([], member, offers, account, settings)
  }
}

// True if the entry is the member's plan for an account that the server gave, and has its version.
spec fn was_planned(entry: Entry, member: Member, offers: [Offer], settings: Settings) -> Bool {
  any Server.look_up(_, lookup) returned accounts {
    accounts.get(member.id) is some(:account(account))
      and shows_enough(lookup, member, account, settings)
      and is_entry_for(entry, member, offers, account, settings)
  }
}

spec fn was_sent(entry: Entry) -> Bool {
  any Server.post(_, entries) returned _ { entries.has(entry) }
}

spec fn was_refused_alone(entry: Entry) -> Bool {
  any Server.post(_, entries) failed _ { entries == [entry] }
}

// True if a post has failed as a whole, or if one was refused and there have been enough to give
// up.
spec fn may_have_given_up() -> Bool {
  Server.post failed error.Error(_)
    or (Server.post failed TurnedDown.refused(_) and Server.post.calls.size >= max_refused_members)
}

spec fn was_answered(entry: Entry, status: Status) -> Bool {
  any Server.post(_, entries) returned outcomes {
    any at, sent in entries { sent == entry and outcomes.get(at)?.status == status }
  }
}

spec fn was_settled(member: Member, offers: [Offer], settings: Settings) -> Bool {
  was_right(member, offers, settings) or any entry: Entry {
    was_planned(entry, member, offers, settings) and was_answered(entry, :applied)
  }
}

// ## Settling

pub fn settle(server: Server, members: [Member], offers: [Offer], settings: Settings) -> Report {
  proved require history.are_distinct(members)

  claim if settings.is_dry_run { Server.post never called }

  // **Each member is counted once in the summary, and nobody else is.**
  claim every id: Name {
    result.times_counted(id) == if members.any(member => member.id == id) { 1 } else { 0 }
  }

  // **If no member is reported as unsettled, then each was right already, or had their plan
  // applied.**
  claim if result.unsettled == 0 and not settings.is_dry_run {
    every member in members { was_settled(member, offers, settings) }
  }

  // **Nothing is posted but a member's plan for an account that the server gave.**
  claim before Server.post(_, entries) {
    every entry in entries {
      any member in members { was_planned(entry, member, offers, settings) }
    }
  }

  // **With --credits-only, no adjustment that's posted takes points away.**
  claim before Server.post(_, entries) {
    not settings.is_credits_only or every entry in entries { takes_nothing(entry) }
  }

  // **Every planned entry is answered, or is refused or too large by itself,** unless the server
  // keeps refusing, or a post fails as a whole in some other way.
  claim if not settings.is_dry_run {
    may_have_given_up()
      or after Run.compare(_, _) returned postings {
        every posting in postings { was_sent(posting.entry) or was_refused_alone(posting.entry) }
      }
  }

  report = Report.new(settings.is_dry_run, settings.is_credits_only)
  var run = Run { server, members, offers, settings, report }
  var pending = Pending { unread: List.filled_by(members.size, at => Size(at)) }
  proof everyone_is_named_once(pending.unread, members)
  if settings.is_dry_run {
    postings = run.compare(pending.unread)
    run.pretend_to_post(postings)
    return run.report
  }

  var retries = backoff.Backoff.new(settings.attempts, first_delay: 1s, max_delay: 30s)
  loop {
    invariant were_planned(pending.unsent, members, offers, settings)
    invariant every member in members {
      if run.report.settled_ids.has(member.id) { was_settled(member, offers, settings) }
    }

    invariant may_have_given_up()
      or after Run.compare(_, _) returned postings {
        every posting in postings { was_sent(posting.entry) or was_refused_alone(posting.entry) }
      }

    invariant are_filed(pending.unsent, members)
    invariant every id: Name {
      run.report.times_counted(id) + pending.times_pending(members, id)
        == if members.any(member => member.id == id) { 1 } else { 0 }
    }

    pending.unsent.append(run.compare(pending.unread))
    pending = run.post(take pending.unsent, may_retry: retries.retries_left > 0)

    // This round only settled the members who were right, or whose entry was applied.
    prove every member in members {
      if run.report.settled_ids.has(member.id) { was_settled(member, offers, settings) }
    }

    if pending.unread.is_empty() and pending.unsent.is_empty() {
      // Nobody is pending, so everyone has been counted.
      prove every member in members { run.report.times_counted(member.id) == 1 }
      return run.report
    }

    if not retries.wait() {
      run.leave_unsettled(pending.unread + members_of(pending.unsent), :abandoned)

      // Those who were pending have now been counted too.
      prove every member in members { run.report.times_counted(member.id) == 1 }
      return run.report
    }
  }
}
