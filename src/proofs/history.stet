// What holds partway through gathering. `done` is the entries that a loop has visited so far.
part of history

spec fn kept_refunds(done: [MapEntry<Name, Entry>], member: Name, purchase: Name) -> Int {
  done.sum(entry => refund_in(entry.value.transaction, member, purchase))
}

proof fn adds_to_refunds(rows: [Transaction], row: Transaction) {
  claim every member: Name {
    every purchase: Name {
      refunds_in(rows + [row], member, purchase)
        == refunds_in(rows, member, purchase)
          + if rows.has(row) { 0 } else { refund_in(row, member, purchase) }
    }
  }
}

spec fn have_no_purchases(members: Map<Name, Member>) -> Bool {
  every id, member in members { member.id == id and member.purchases.is_empty() }
}

spec fn is_disputed(members: Map<Name, Member>, id: Name) -> Bool {
  members.get(id) is some(member) and member.dispute is not none
}

spec fn is_stray(row: Transaction, entries: Map<Name, Entry>) -> Bool {
  row.kind is :refund(id)
    and entries.get(id) is some(found)
    and not can_refund(row, found.transaction)
}

// Each refund's member has been added, and has a dispute if it's a stray one.
spec fn notes_refunds(
  entries: Map<Name, Entry>,
  done: [MapEntry<Name, Entry>],
  before: Map<Name, Member>,
  members: Map<Name, Member>,
) -> Bool {
  every id: Name {
    members.has(id)
      == (before.has(id) or any entry in done {
        entry.value.transaction.member == id and entry.value.transaction.kind is :refund(_)
      })
  }
    and every id: Name {
      is_disputed(members, id)
        == (is_disputed(before, id) or any entry in done {
          entry.value.transaction.member == id and is_stray(entry.value.transaction, entries)
        })
    }
}

spec fn listed_total(members: Map<Name, Member>, id: Name, purchase: Name) -> Int {
  if members.get(id) is some(member) { member.refund_total(purchase) } else { 0 }
}

spec fn lists_refunds(done: [MapEntry<Name, Entry>], members: Map<Name, Member>) -> Bool {
  every id: Name {
    every purchase: Name {
      listed_total(members, id, purchase) == kept_refunds(done, id, purchase)
    }
  }
}

// Each of the members' purchases comes from a different entry of theirs.
spec fn come_from(done: [MapEntry<Name, Entry>], members: Map<Name, Member>) -> Bool {
  every id, member in members {
    member.id == id
      and member.purchases.all_distinct(purchase => purchase.id)
      and every purchase in member.purchases {
        any entry in done { records(entry.value.transaction, member.id, purchase) }
          and purchase.refunded.units
            == min(member.refund_total(purchase.id), purchase.amount.units)
      }
  }
}

// Each purchase has been given to its member, who is added if need be. No dispute has changed.
spec fn places_purchases(
  done: [MapEntry<Name, Entry>],
  before: Map<Name, Member>,
  members: Map<Name, Member>,
) -> Bool {
  every entry in done {
    if entry.value.transaction.kind is :purchase(_) {
      members.get(entry.value.transaction.member) is some(member)
        and any purchase in member.purchases { purchase.id == entry.key }
    }
  }
    and every id: Name { is_disputed(members, id) == is_disputed(before, id) }
    and every id: Name {
      members.has(id)
        == (before.has(id) or any entry in done {
          entry.value.transaction.member == id and entry.value.transaction.kind is :purchase(_)
        })
    }
}

proof fn shares_purchases(a: Member, a_rows: [Transaction], b: Member, b_rows: [Transaction]) {
  require every row: Transaction { a_rows.has(row) == b_rows.has(row) }
  require a.id == b.id, has_own_purchases(a, a_rows), has_own_purchases(b, b_rows)
  require lacks_no_purchase(b, b_rows), not has_clash(b_rows, b.id)

  claim every purchase in a.purchases { b.purchases.has(purchase) }

  prove is_permutation(without_repeats(a_rows), without_repeats(b_rows))
  prove every purchase in a.purchases { b.purchases.has(purchase) } by {
    prove refunds_in(a_rows, a.id, purchase.id) == refunds_in(b_rows, a.id, purchase.id)
  }
}

proof fn same_purchases(a: [Purchase], b: [Purchase]) {
  require a.all_distinct(purchase => purchase.id), b.all_distinct(purchase => purchase.id)
  require every purchase in a { b.has(purchase) }, every purchase in b { a.has(purchase) }

  claim is_permutation(a, b)
}
