// How the proofs keep track of each member, who is always either pending or counted in the report.
part of settle

spec fn times_named(positions: [Size], members: [Member], id: Name) -> Int {
  positions.count(at => members.get(at)?.id == id)
}

spec fn times_posted(postings: [Posting], id: Name) -> Int {
  postings.count(posting => posting.entry.member == id)
}

spec fn Pending.times_pending(self, members: [Member], id: Name) -> Int {
  times_named(@unread, members, id) + times_posted(@unsent, id)
}

// True if each posting has the position of its entry's member.
spec fn are_filed(postings: [Posting], members: [Member]) -> Bool {
  every posting in postings { members.get(posting.member)?.id == posting.entry.member }
}

spec fn adds_members(before: Report, after: Report, positions: [Size], members: [Member]) -> Bool {
  every id: Name {
    after.times_counted(id) == before.times_counted(id) + times_named(positions, members, id)
  }
}

spec fn adds_postings(before: Report, after: Report, postings: [Posting]) -> Bool {
  every id: Name {
    after.times_counted(id) == before.times_counted(id) + times_posted(postings, id)
  }
}

spec fn joined(batches: [List<Posting>]) -> [Posting] { batches.flat_map(batch => batch) }

proof fn everyone_is_named_once(positions: [Size], members: [Member]) {
  require members.all_distinct(member => member.id)
  require positions.size == members.size, every at, position in positions { position == at }

  claim every id: Name {
    times_named(positions, members, id)
      == if members.any(member => member.id == id) { 1 } else { 0 }
  }
}

spec fn was_read(member: Member, account: Account, settings: Settings) -> Bool {
  any Server.look_up(_, lookup) returned accounts {
    accounts.get(member.id) is some(:account(found))
      and identical(found, account)
      and shows_enough(lookup, member, account, settings)
  }
}

spec fn were_planned(
  postings: [Posting],
  members: [Member],
  offers: [Offer],
  settings: Settings,
) -> Bool {
  every posting in postings {
    members.get(posting.member) is some(member)
      and was_planned(posting.entry, member, offers, settings)
  }
}

spec fn Run.plans(self, posting: Posting, accounts: Map<Text, Reading>) -> Bool {
  @members.get(posting.member) is some(member)
    and accounts.get(member.id) is some(:account(account))
    and is_entry_for(posting.entry, member, @offers, account, @settings)
}

spec fn Run.finds_right(self, at: Int, accounts: Map<Text, Reading>) -> Bool {
  @members.get(at) is some(member)
    and accounts.get(member.id) is some(:account(account))
    and is_plan([], member, @offers, account, @settings)
}

spec fn Run.is_newly_settled(self, at: Int, before: Report) -> Bool {
  @members.get(at) is some(member)
    and @report.settled_ids.has(member.id)
    and not before.settled_ids.has(member.id)
}

spec fn Run.has_read(self, at: Int, accounts: Map<Text, Reading>) -> Bool {
  @members.get(at) is some(member)
    and if accounts.get(member.id) is some(:account(account)) {
      was_read(member, account, @settings)
    } else {
      true
    }
}

spec fn Run.settles_only_the_right(self, before: Report) -> Bool {
  every member in @members {
    if @report.settled_ids.has(member.id) {
      before.settled_ids.has(member.id) or was_right(member, @offers, @settings)
    }
  }
}

spec fn settles_only_the_applied(before: Report, after: Report, postings: [Posting]) -> Bool {
  every id in after.settled_ids {
    before.settled_ids.has(id) or any posting in postings {
      posting.entry.member == id and was_answered(posting.entry, :applied)
    }
  }
}

// True if the streak has only gained refused members from posts, one at most from each.
spec fn counts_refusals(before: Streak, after: Streak) -> Bool {
  after.refused_members <= before.refused_members
    or (Server.post failed TurnedDown.refused(_)
      and after.refused_members <= before.refused_members + Server.post.calls.size)
}
