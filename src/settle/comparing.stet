// The first half of a round: reading the members' accounts, and planning what to post.
part of settle

// Reads these members' accounts, and returns a posting for each that needs adjusting.
fn Run.compare(edit self, unread: [Size]) -> List<Posting> {
  claim were_planned(result, @members, @offers, @settings)
  claim @settles_only_the_right(old @report)
  claim are_filed(result, @members)
  claim every id: Name {
    @report.times_counted(id) + times_posted(result, id)
      == (old @report).times_counted(id) + times_named(unread, @members, id)
  }

  var postings = List<Posting>(), streak = Streak {}
  spec var done = 0
  for batch in unread.chunks(@settings.batch_size) {
    invariant 0 <= done <= unread.size
      and identical(_rest.remaining().flat_map(part => part), unread[done..])
    invariant are_filed(postings, @members)
    invariant were_planned(postings, @members, @offers, @settings)
    invariant @settles_only_the_right(old @report)
    invariant every id: Name {
      @report.times_counted(id) + times_posted(postings, id)
        == (old @report).times_counted(id) + times_named(unread[..done], @members, id)
    }

    prove done + batch.size <= unread.size
      and identical(unread[..done + batch.size], unread[..done] + batch)
    spec done += batch.size
    postings.append(@compare_in_parts(batch, edit streak))
  }

  postings
}

// Compares one batch, halving it for as long as the server turns its lookup down.
fn Run.compare_in_parts(edit self, batch: [Size], edit streak: Streak) -> List<Posting> {
  claim were_planned(result, @members, @offers, @settings)
  claim @settles_only_the_right(old @report)
  claim are_filed(result, @members)
  claim every id: Name {
    @report.times_counted(id) + times_posted(result, id)
      == (old @report).times_counted(id) + times_named(batch, @members, id)
  }

  match streak.attempt(:lookup, batch.size, () => @read_accounts(batch)) {
    :answered(accounts) => @compare_batch(batch, accounts)
    :try_halves => {
      half = batch.size / 2
      first = @compare_in_parts(batch[..half], edit streak)
      first + @compare_in_parts(batch[half..], edit streak)
    }
    :unanswered(setback) => {
      @leave_unsettled(batch, setback)
      []
    }
  }
}

// With `since`, a member's earlier quarters are only read if their plan or their late rows depend
// on them.
fn Run.read_accounts(self, batch: [Size]) -> Map<Text, Reading> {
  claim if succeeds {
    every at in batch { @has_read(at, result) }
  }

  ids = batch.map(at => copy @members[at].id)
  var accounts = @server.look_up(Lookup { members: ids, since: @settings.since })
  first = @settings.since else return accounts

  unsure = batch.filter(
    at => accounts.get(@members[at].id) is some(:account(account))
      and (plan.may_pay_twice(first, @members[at], account.awards)
        or late.may_misjudge_rows(first, @members[at], account.awards))
  )
  if unsure.is_empty() { return accounts }

  whole = @server.look_up(Lookup { members: unsure.map(at => copy @members[at].id) })
  for done, at in unsure {
    invariant every other in batch { unsure[done..].has(other) or @has_read(other, accounts) }

    id = @members[at].id
    if whole.get(id) is some(reading) { accounts[id] = reading } else { accounts.swap_remove(id) }
  }

  accounts
}

fn Run.compare_batch(edit self, batch: [Size], accounts: Map<Text, Reading>) -> List<Posting> {
  claim every posting in result { batch.has(posting.member) and @plans(posting, accounts) }
  claim every at in 0..@members.size {
    if @is_newly_settled(at, old @report) { batch.has(at) and @finds_right(at, accounts) }
  }

  claim are_filed(result, @members)
  claim every id: Name {
    @report.times_counted(id) + times_posted(result, id)
      == (old @report).times_counted(id) + times_named(batch, @members, id)
  }

  var postings = List<Posting>()
  for at in batch {
    if @posting_for(at, accounts) is some(posting) { postings.push(posting) }
  }

  postings
}

// If there's nothing to post for the member, this reports why and returns none.
fn Run.posting_for(edit self, at: Size, accounts: Map<Text, Reading>) -> Posting? {
  claim at < @members.size
  claim if result is some(posting) { posting.member == at and @plans(posting, accounts) }

  claim every other in 0..@members.size {
    if @is_newly_settled(other, old @report) { other == at and @finds_right(at, accounts) }
  }

  claim every id: Name {
    @report.times_counted(id)
      == (old @report).times_counted(id)
        + if result is none and id == @members[at].id { 1 } else { 0 }
  }

  member = @members[at]
  account = match accounts.get(member.id) {
    some(:account(found)) => found
    some(:malformed(why)) => {
      @report.add_unsettled(member.id, "the server's account is malformed ({why})")
      return none
    }
    none => {
      @report.add_unsettled(member.id, "the server has no such member")
      return none
    }
  }

  split = split_for(member, @offers, account, @settings) catch hold {
    @report.add_unsettled(member.id, "{hold}")
    return none
  }

  if @settings.since is some(first) {
    @report.set_late_rows(member.id, late.rows(first, member, @offers, account.awards))
  }

  if split.due.is_empty() {
    @report.add_unchanged(member.id, split.waiting)
    return none
  }

  entry = Entry.new(member.id, account.version, take split.due)
  Posting { member: at, entry, waiting: take split.waiting }
}

fn split_for(member: Member, offers: [Offer], account: Account, settings: Settings) -> Split {
  proved require member.purchases.all_distinct(purchase => purchase.id)

  claim if succeeds and settings.is_credits_only {
    every adjustment in result.due { adjustment.points >= 0 }
  }

  // Without --credits-only, the whole plan is due.
  claim if plan.for_member(
    member,
    offers,
    account.awards,
    settings.forced.has(member.id),
    settings.since,
  ) returns planned {
    succeeds
      and waiting.divides(planned.adjustments, result)
      and (settings.is_credits_only
        or (result.due == planned.adjustments and result.waiting.is_empty()))
  } else {
    fails
  }

  is_forced = settings.forced.has(member.id)
  planned = plan.for_member(member, offers, account.awards, is_forced, settings.since)
  if not settings.is_credits_only { return Split { due: take planned.adjustments } }

  waiting.split(planned.adjustments, account.awards, planned.earned)
}
