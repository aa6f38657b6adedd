// Brings the loyalty server into line with the files. Nothing is kept between runs: the server's
// awards are the record of what's been posted, so it's always safe to run again.
part proofs/settle

import backoff
import ./history { Member }
import ./loyalty { Account, Entry, Lookup, Outcome, Server, Status }
import ./offers { Offer }
import ./plan { Adjustment }
import ./report { Report }
import ./units { Name, Quarter }

pub type Count = Int where 1 <= it

pub data Settings {
  batch_size: Count,
  attempts: Count,
  is_dry_run: Bool,
  forced: Set<Name>,
  since: Quarter?,
}

// After this many lookups or posts have failed in a row, each with its own retries, the server is
// taken to be down. Otherwise a large run would take days to fail.
const max_failed_calls = 3

type Run {
  server: read Server,
  members: [Member],
  offers: [Offer],
  settings: Settings,
  report: Report,
}
  claim history.are_distinct(@members)

// `member` is a position in the run's `members`.
data Posting { member: Size, entry: Entry }

// The work that's left for the next round. An entry that failed is sent again with the same id, so
// that the server can say if it has been applied after all. One that met a conflict is dropped,
// and its member's account is read again.
data Pending { unread: List<Size> = [], unsent: List<Posting> = [] }

// True if the reply to this lookup has all of the member's awards that their plan depends on.
spec fn shows_enough(lookup: Lookup, member: Member, account: Account, settings: Settings) -> Bool {
  first = lookup.since else return true
  settings.since == first and not plan.needs_earlier_awards(first, member, account.awards)
}

spec fn is_plan(
  adjustments: [Adjustment],
  member: Member,
  offers: [Offer],
  account: Account,
  settings: Settings,
) -> Bool {
  member.purchases.all_distinct(purchase => purchase.id)
    and plan_for(member, offers, account, settings) returns planned
    and planned == adjustments
}

spec fn is_entry_for(
  entry: Entry,
  member: Member,
  offers: [Offer],
  account: Account,
  settings: Settings,
) -> Bool {
  entry.member == member.id
    and entry.version == account.version
    and is_plan(entry.adjustments, member, offers, account, settings)
}

// True if the server gave an account that needs no adjustments.
spec fn was_right(member: Member, offers: [Offer], settings: Settings) -> Bool {
  any Server.look_up(_, lookup) returned accounts {
    accounts.get(member.id) is some(account)
      and shows_enough(lookup, member, account, settings)
      and is_plan([], member, offers, account, settings)
  }
}

// True if the entry is the member's plan for an account that the server gave, and has its version.
spec fn was_planned(entry: Entry, member: Member, offers: [Offer], settings: Settings) -> Bool {
  any Server.look_up(_, lookup) returned accounts {
    accounts.get(member.id) is some(account)
      and shows_enough(lookup, member, account, settings)
      and is_entry_for(entry, member, offers, account, settings)
  }
}

spec fn was_sent(entry: Entry) -> Bool {
  any Server.post(_, entries) returned _ { entries.has(entry) }
}

spec fn was_answered(entry: Entry, status: Status) -> Bool {
  any Server.post(_, entries) returned outcomes {
    any at, sent in entries { sent == entry and outcomes.get(at)?.status == status }
  }
}

spec fn was_settled(member: Member, offers: [Offer], settings: Settings) -> Bool {
  was_right(member, offers, settings) or any entry: Entry {
    was_planned(entry, member, offers, settings) and was_answered(entry, :applied)
  }
}

pub fn settle(server: Server, members: [Member], offers: [Offer], settings: Settings) -> Report {
  proved require history.are_distinct(members)

  claim if settings.is_dry_run { Server.post never called }

  // **Each member is counted once in the summary, and nobody else is.**
  claim every id: Name {
    result.times_counted(id) == if members.any(member => member.id == id) { 1 } else { 0 }
  }

  // **If no member is reported as unsettled, then each was right already, or had their plan
  // applied.**
  claim if result.unsettled == 0 and not settings.is_dry_run {
    every member in members { was_settled(member, offers, settings) }
  }

  // **Nothing is posted but a member's plan for an account that the server gave.**
  claim before Server.post(_, entries) {
    every entry in entries {
      any member in members { was_planned(entry, member, offers, settings) }
    }
  }

  // **Every planned entry is sent,** unless a post fails as a whole.
  claim if not settings.is_dry_run {
    Server.post failed _
      or after Run.compare(_, _) returned postings {
        every posting in postings { was_sent(posting.entry) }
      }
  }

  var run = Run { server, members, offers, settings, report: Report.new(settings.is_dry_run) }
  var pending = Pending { unread: List.filled_by(members.size, at => Size(at)) }
  proof everyone_is_named_once(pending.unread, members)
  if settings.is_dry_run {
    postings = run.compare(pending.unread)
    run.pretend_to_post(postings)
    return run.report
  }

  var retries = backoff.Backoff.new(settings.attempts, first_delay: 1s, max_delay: 30s)
  loop {
    invariant were_planned(pending.unsent, members, offers, settings)
    invariant every member in members {
      if run.report.settled_ids.has(member.id) { was_settled(member, offers, settings) }
    }

    invariant are_filed(pending.unsent, members)
    invariant every id: Name {
      run.report.times_counted(id) + pending.times_waiting(members, id)
        == if members.any(member => member.id == id) { 1 } else { 0 }
    }

    pending.unsent.append(run.compare(pending.unread))
    pending = run.post(take pending.unsent, may_retry: retries.retries_left > 0)
    if pending.unread.is_empty() and pending.unsent.is_empty() { return run.report }
    if not retries.wait() {
      run.abandon_unread(pending.unread)
      run.abandon_unsent(pending.unsent)
      return run.report
    }
  }
}

// ## Comparing

// Reads these members' accounts, and returns a posting for each that needs adjusting.
fn Run.compare(edit self, unread: [Size]) -> List<Posting> {
  claim were_planned(result, @members, @offers, @settings)
  claim every member in @members {
    if @report.settled_ids.has(member.id) {
      (old @report).settled_ids.has(member.id) or was_right(member, @offers, @settings)
    }
  }

  claim are_filed(result, @members)
  claim every id: Name {
    @report.times_counted(id) + times_posted(result, id)
      == (old @report).times_counted(id) + times_named(unread, @members, id)
  }

  var postings = List<Posting>(), failed_calls = 0
  spec var done = 0
  for batch in unread.chunks(@settings.batch_size) {
    invariant 0 <= done <= unread.size
      and identical(_rest.remaining().flat_map(part => part), unread[done..])
    invariant are_filed(postings, @members)
    invariant were_planned(postings, @members, @offers, @settings)
    invariant every member in @members {
      if @report.settled_ids.has(member.id) {
        (old @report).settled_ids.has(member.id) or was_right(member, @offers, @settings)
      }
    }

    invariant every id: Name {
      @report.times_counted(id) + times_posted(postings, id)
        == (old @report).times_counted(id) + times_named(unread[..done], @members, id)
    }

    prove done + batch.size <= unread.size
      and identical(unread[..done + batch.size], unread[..done] + batch)
    spec done += batch.size
    if failed_calls == max_failed_calls {
      @abandon_unread(batch)
      continue
    }

    accounts = @read_accounts(batch) catch e {
      failed_calls += 1
      @fail_unread(batch, "the account couldn't be read: {e.operator_message()}")
      continue
    }

    failed_calls = 0
    postings.append(@compare_batch(batch, accounts))
  }

  postings
}

// With `since`, a member's earlier quarters are only read if their plan depends on them.
fn Run.read_accounts(self, batch: [Size]) -> Map<Name, Account> {
  claim if succeeds {
    every at in batch { @has_read(at, result) }
  }

  ids = batch.map(at => copy @members[at].id)
  var accounts = @server.look_up(Lookup { members: ids, since: @settings.since })
  first = @settings.since else return accounts

  unsure = batch.filter(
    at => accounts.get(@members[at].id) is some(account)
      and plan.needs_earlier_awards(first, @members[at], account.awards)
  )
  if unsure.is_empty() { return accounts }

  whole = @server.look_up(Lookup { members: unsure.map(at => copy @members[at].id) })
  for done, at in unsure {
    invariant every other in batch { unsure[done..].has(other) or @has_read(other, accounts) }

    id = @members[at].id
    if whole.get(id) is some(account) { accounts[id] = account } else { accounts.swap_remove(id) }
  }

  accounts
}

fn Run.compare_batch(edit self, batch: [Size], accounts: Map<Name, Account>) -> List<Posting> {
  claim every posting in result { batch.has(posting.member) and @plans(posting, accounts) }
  claim every at in 0..@members.size {
    if @is_newly_settled(at, old @report) { batch.has(at) and @finds_right(at, accounts) }
  }

  claim are_filed(result, @members)
  claim every id: Name {
    @report.times_counted(id) + times_posted(result, id)
      == (old @report).times_counted(id) + times_named(batch, @members, id)
  }

  var postings = List<Posting>()
  for done, at in batch {
    invariant every id: Name {
      @report.times_counted(id) + times_posted(postings, id)
        == (old @report).times_counted(id) + times_named(batch[..done], @members, id)
    }

    if @entry_for(at, accounts) is some(entry) { postings.push(Posting { member: at, entry }) }
  }

  postings
}

// If there's nothing to post for the member, this reports why and returns none.
fn Run.entry_for(edit self, at: Size, accounts: Map<Name, Account>) -> Entry? {
  claim at < @members.size
  claim if result is some(entry) {
    accounts.get(@members[at].id) is some(account)
      and is_entry_for(entry, @members[at], @offers, account, @settings)
  }

  claim every other in 0..@members.size {
    if @is_newly_settled(other, old @report) { other == at and @finds_right(at, accounts) }
  }

  claim if result is some(entry) { entry.member == @members[at].id }
  claim every id: Name {
    @report.times_counted(id)
      == (old @report).times_counted(id)
        + if result is none and id == @members[at].id { 1 } else { 0 }
  }

  member = @members[at]
  account = accounts.get(member.id) else {
    @report.add_unsettled(member.id, "the server has no such member")
    return none
  }

  adjustments = plan_for(member, @offers, account, @settings) catch hold {
    @report.add_unsettled(member.id, "{hold}")
    return none
  }

  if adjustments.is_empty() {
    @report.add_unchanged(member.id)
    return none
  }

  Entry.new(member.id, account.version, adjustments)
}

fn plan_for(
  member: Member,
  offers: [Offer],
  account: Account,
  settings: Settings,
) -> List<Adjustment> {
  proved require member.purchases.all_distinct(purchase => purchase.id)

  is_forced = settings.forced.has(member.id)
  match settings.since {
    none => plan.adjustments(member, offers, account.awards, is_forced)
    some(first) => plan.adjustments_since(first, member, offers, account.awards, is_forced)
  }
}

// ## Posting

// True unless the posting should be tried again after this answer, and won't be.
spec fn Pending.retries(self, posting: Posting, status: Status, may_retry: Bool) -> Bool {
  match status {
    :failed => not may_retry or @unsent.has(posting)
    :conflict => not may_retry or @unread.has(posting.member)
    :applied | :rejected => true
  }
}

spec fn was_handled(posting: Posting, may_retry: Bool, pending: Pending) -> Bool {
  any status: Status {
    was_answered(posting.entry, status) and pending.retries(posting, status, may_retry)
  }
}

fn Run.post(edit self, take postings: List<Posting>, may_retry: Bool) -> Pending {
  proved require are_filed(postings, @members)

  claim before Server.post(_, entries) {
    every entry in entries {
      any posting in old postings { posting.entry == entry }
    }
  }

  // Each entry is sent, and is kept for the next round if it's worth trying again.
  claim Server.post failed _
    or every posting in old postings { was_handled(posting, may_retry, result) }

  claim are_filed(result.unsent, @members)
  claim every posting in result.unsent { (old postings).has(posting) }
  claim every id in @report.settled_ids {
    (old @report).settled_ids.has(id) or any posting in old postings {
      posting.entry.member == id and was_answered(posting.entry, :applied)
    }
  }

  claim every id: Name {
    @report.times_counted(id) + result.times_waiting(@members, id)
      == (old @report).times_counted(id) + times_posted(old postings, id)
  }

  var pending = Pending {}, failed_calls = 0
  batches = in_batches(postings, @settings.batch_size)
  spec all = batches
  prove every batch in all { are_filed(batch, @members) }
  prove every batch in all {
    every posting in batch { (old postings).has(posting) }
  }

  for done, batch in take batches {
    invariant Server.post failed _
      or (failed_calls == 0
        and every posting in joined(all[..done]) { was_handled(posting, may_retry, pending) })
    invariant every posting in pending.unsent { (old postings).has(posting) }
    invariant every id in @report.settled_ids {
      (old @report).settled_ids.has(id) or any posting in old postings {
        posting.entry.member == id and was_answered(posting.entry, :applied)
      }
    }

    invariant are_filed(pending.unsent, @members)
    invariant every id: Name {
      @report.times_counted(id) + pending.times_waiting(@members, id)
        == (old @report).times_counted(id) + times_posted(joined(all[..done]), id)
    }

    if failed_calls == max_failed_calls {
      @abandon_unsent(batch)
      continue
    }

    outcomes = @server.post(batch.map(posting => copy posting.entry)) catch e {
      failed_calls += 1

      // Even after a refusal, an earlier round's post of the same entry may have been applied.
      @fail_unsent(batch, "the post wasn't confirmed: {e.operator_message()}")
      continue
    }

    failed_calls = 0
    prove every at, posting in batch { was_answered(posting.entry, outcomes[at].status) }
    @sort_out(batch, outcomes, may_retry, edit pending)
  }

  pending
}

// Reports each posting whose outcome is final, and leaves the others for the next round.
fn Run.sort_out(
  edit self,
  take batch: List<Posting>,
  outcomes: [Outcome],
  may_retry: Bool,
  edit pending: Pending,
) {
  proved require are_filed(batch, @members), are_filed(pending.unsent, @members)

  claim every at, posting in old batch {
    outcomes.get(at) is some(outcome) and pending.retries(posting, outcome.status, may_retry)
  }

  claim (old pending).unread.is_prefix_of(pending.unread)
    and (old pending).unsent.is_prefix_of(pending.unsent)
  claim are_filed(pending.unsent, @members)
  claim every posting in pending.unsent {
    (old pending).unsent.has(posting) or (old batch).has(posting)
  }

  claim every id in @report.settled_ids {
    (old @report).settled_ids.has(id) or any place, posting in old batch {
      posting.entry.member == id and outcomes.get(place)?.status == :applied
    }
  }

  claim every id: Name {
    @report.times_counted(id) + pending.times_waiting(@members, id)
      == (old @report).times_counted(id)
        + (old pending).times_waiting(@members, id)
        + times_posted(old batch, id)
  }

  for at, posting in take batch {
    invariant every id: Name {
      @report.times_counted(id) + pending.times_waiting(@members, id)
        == (old @report).times_counted(id)
          + (old pending).times_waiting(@members, id)
          + times_posted((old batch)[..at], id)
    }

    match outcomes[at].status {
      :applied => @report.add_adjusted(posting.entry)
      :conflict if may_retry => pending.unread.push(posting.member)
      :failed if may_retry => pending.unsent.push(posting)
      :conflict | :failed | :rejected =>
        @report.add_unsettled(posting.entry.member, describe(outcomes[at]))
    }
  }
}

fn Run.pretend_to_post(edit self, postings: [Posting]) {
  claim adds_postings(old @report, @report, postings)

  for posting in postings { @report.add_adjusted(posting.entry) }
}

fn describe(outcome: Outcome) -> Text {
  answer = "the server answered {outcome.status.name}"
  if outcome.message is some(message) { "{answer} ({message})" } else { answer }
}

// Fills each batch with up to `size` adjustments. An entry is never split, so one that's larger
// has a batch to itself.
fn in_batches(take postings: List<Posting>, size: Count) -> List<List<Posting>> {
  claim identical(joined(result), old postings)

  var batches = List<List<Posting>>(), room = 0
  for at, posting in take postings {
    invariant identical(joined(batches), (old postings)[..at])

    if batches.is_empty() or posting.entry.adjustments.size > room {
      batches.push([])
      room = size
    }

    room -= posting.entry.adjustments.size
    batches[batches.size - 1].push(posting)
  }

  batches
}

// ## Members that can't be settled

fn Run.fail_unread(edit self, unread: [Size], why: Str) {
  claim adds_members(old @report, @report, unread, @members)
  claim @report.settled_ids == (old @report).settled_ids

  for at in unread { @report.add_unsettled(@members[at].id, why) }
}

fn Run.fail_unsent(edit self, unsent: [Posting], why: Str) {
  claim adds_postings(old @report, @report, unsent)
  claim @report.settled_ids == (old @report).settled_ids

  for posting in unsent { @report.add_unsettled(posting.entry.member, why) }
}

fn Run.abandon_unread(edit self, unread: [Size]) {
  claim adds_members(old @report, @report, unread, @members)
  claim @report.settled_ids == (old @report).settled_ids

  for at in unread { @report.add_abandoned(@members[at].id) }
}

fn Run.abandon_unsent(edit self, unsent: [Posting]) {
  claim adds_postings(old @report, @report, unsent)
  claim @report.settled_ids == (old @report).settled_ids

  for posting in unsent { @report.add_abandoned(posting.entry.member) }
}
