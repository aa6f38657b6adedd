// How the proofs keep track of each member, who is always either waiting or counted in the report.
part of settle

spec fn times_named(positions: [Size], members: [Member], id: Name) -> Int {
  positions.count(at => members.get(at)?.id == id)
}

spec fn times_posted(postings: [Posting], id: Name) -> Int {
  postings.count(posting => posting.entry.member == id)
}

spec fn Pending.times_waiting(self, members: [Member], id: Name) -> Int {
  times_named(@unread, members, id) + times_posted(@unsent, id)
}

// True if each posting has the position of its entry's member.
spec fn are_filed(postings: [Posting], members: [Member]) -> Bool {
  every posting in postings { members.get(posting.member)?.id == posting.entry.member }
}

spec fn adds_members(before: Report, after: Report, positions: [Size], members: [Member]) -> Bool {
  every id: Name {
    after.times_counted(id) == before.times_counted(id) + times_named(positions, members, id)
  }
}

spec fn adds_postings(before: Report, after: Report, postings: [Posting]) -> Bool {
  every id: Name {
    after.times_counted(id) == before.times_counted(id) + times_posted(postings, id)
  }
}

spec fn joined(batches: [List<Posting>]) -> [Posting] { batches.flat_map(batch => batch) }

proof fn everyone_is_named_once(positions: [Size], members: [Member]) {
  require members.all_distinct(member => member.id)
  require positions.size == members.size, every at, position in positions { position == at }

  claim every id: Name {
    times_named(positions, members, id)
      == if members.any(member => member.id == id) { 1 } else { 0 }
  }

  prove every n in 0..=members.size {
    every id: Name {
      times_named(positions[..n], members, id)
        == if members[..n].any(member => member.id == id) { 1 } else { 0 }
    }
  }
}
