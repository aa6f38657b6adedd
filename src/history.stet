// Gathers the rows of all the daily files, and matches each refund with its purchase. Nothing is
// matched until every file is in, so the order of the files can't matter.
part proofs/history

import ./activations { Activated }
import ./daily { Row, Transaction }
import ./earnings { Purchase }
import ./offers { Offer }
import ./units { Money, Name }

pub type History {
  files: List<Text> = [],
  entries: Map<Name, Entry> = Map(),
  disputes: Map<Name, Text> = Map(),  // by member
  // Every row that was added, in order and with its repeats.
  pub readonly rows: ProofOnly<List<Transaction>> = proof_only([]),
}
  claim every id, entry in @entries { entry.transaction.id == id and @rows.has(entry.transaction) }

  // A row is only dropped if it's a repeat, or its member has a dispute.
  claim every row in @rows {
    @entries.get(row.id) is some(kept)
      and (kept.transaction == row
        or (@disputes.has(row.member) and @disputes.has(kept.transaction.member)))
  }

  claim every member, _ in @disputes { has_clash(@rows, member) }

  claim every member: Name {
    every purchase: Name {
      @disputes.has(member)
        or kept_refunds(@entries.entry_list(), member, purchase)
          == refunds_in(@rows, member, purchase)
    }
  }

// `file` is a position in the history's `files`.
data Entry { transaction: Transaction, file: Size, line: Size }

fn Entry.place(self, files: [Text]) -> Text { "{files[@file]} line {@line}" }

pub data Member {
  id: Name,
  purchases: List<Purchase> = [],
  // The amounts of the member's refunds, by the id that they name. Unlike a purchase's `refunded`,
  // they don't stop at its amount, and are here even if the purchase isn't.
  refunds: Map<Name, List<Money>> = Map(),
  activated: Activated = Map(),
  oddities: List<Oddity> = [],
  // Says how the files contradict each other. The member's points can't be known until that's
  // mended.
  dispute: Text? = none,
}

// In cents.
pub spec fn Member.refund_total(self, purchase: Name) -> Int {
  if @refunds.get(purchase) is some(amounts) { amounts.sum(amount => amount.units) } else { 0 }
}

// Something for a person to look at, which doesn't stop the member's points from being settled.
pub type Oddity = waiting(refund: Name, purchase: Name) | over_refunded(purchase: Name)

pub Oddity is Shown {
  fn text(self) -> Text {
    match self {
      :waiting(refund, purchase) => "the refund {refund} is waiting for its purchase, {purchase}"
      :over_refunded(purchase) => "the refunds of {purchase} come to more than its amount"
    }
  }
}

// ## What the rows say of a member

// The member has a dispute exactly if their rows are contradicted. Otherwise they have each of
// their purchases once, with the total of its own refunds, and no others.
pub spec fn is_gathered(member: Member, rows: [Transaction]) -> Bool {
  member.purchases.all_distinct(purchase => purchase.id)
    and (member.dispute is not none)
      == (has_clash(rows, member.id) or has_stray_refund(rows, member.id))
    and (member.dispute is not none
      or (has_own_purchases(member, rows) and lacks_no_purchase(member, rows)))
}

// No member is there twice, and nor is any of a member's purchases.
pub spec fn are_distinct(members: [Member]) -> Bool {
  members.all_distinct(member => member.id)
    and every member in members { member.purchases.all_distinct(purchase => purchase.id) }
}

// True if one of the member's rows shares its id with a different row.
spec fn has_clash(rows: [Transaction], member: Name) -> Bool {
  any own in rows {
    own.member == member and any other in rows { other.id == own.id and other != own }
  }
}

// True if one of the member's refunds names a row that isn't a purchase of theirs.
spec fn has_stray_refund(rows: [Transaction], member: Name) -> Bool {
  any own in rows {
    own.member == member and own.kind is :refund(id) and any other in rows {
      other.id == id and (other.member != member or other.kind is :refund(_))
    }
  }
}

spec fn has_own_purchases(member: Member, rows: [Transaction]) -> Bool {
  every purchase in member.purchases {
    any row in rows { records(row, member.id, purchase) }
      and purchase.refunded.units
        == min(refunds_in(rows, member.id, purchase.id), purchase.amount.units)
  }
}

spec fn lacks_no_purchase(member: Member, rows: [Transaction]) -> Bool {
  every row in rows {
    if row.member == member.id and row.kind is :purchase(_) {
      any purchase in member.purchases { purchase.id == row.id }
    }
  }
}

spec fn records(row: Transaction, member: Name, purchase: Purchase) -> Bool {
  row.member == member
    and row.id == purchase.id
    and row.date == purchase.date
    and row.amount == purchase.amount
    and row.kind is :purchase(category)
    and category == purchase.category
}

// The total of the member's refunds of a purchase, in cents.
spec fn refunds_in(rows: [Transaction], member: Name, purchase: Name) -> Int {
  without_repeats(rows).sum(row => refund_in(row, member, purchase))
}

spec fn refund_in(row: Transaction, member: Name, purchase: Name) -> Int {
  if row.member == member and row.kind is :refund(id) and id == purchase {
    row.amount.units
  } else {
    0
  }
}

spec fn without_repeats(rows: [Transaction]) -> [Transaction] {
  claim every row: Transaction {
    result.count_of(row) == if rows.has(row) { 1 } else { 0 }
  }

  last = rows.last() else return []
  earlier = rows[..rows.size - 1]
  if earlier.has(last) { without_repeats(earlier) } else { without_repeats(earlier) + [last] }
}

// **Neither the order of the rows nor how often each was sent changes what a member earns.**
pub proof fn arrival_is_ignored(
  a: Member,
  a_rows: [Transaction],
  b: Member,
  b_rows: [Transaction],
  all_offers: [Offer],
  activated: Activated,
) {
  require every row: Transaction { a_rows.has(row) == b_rows.has(row) }
  require a.id == b.id, is_gathered(a, a_rows), is_gathered(b, b_rows)

  claim (a.dispute is none) == (b.dispute is none)
  claim if a.dispute is none {
    earnings.have_offers(a.purchases, all_offers) == earnings.have_offers(b.purchases, all_offers)
  }

  claim if a.dispute is none and earnings.have_offers(a.purchases, all_offers) {
    earnings.earn(a.purchases, all_offers, activated)
      == earnings.earn(b.purchases, all_offers, activated)
  }

  prove every row in b_rows { a_rows.has(row) }

  if a.dispute is none {
    // Each has all of the other's purchases.
    shares_purchases(a, a_rows, b, b_rows)

    // So, with this direction too, they only differ in their order.
    shares_purchases(b, b_rows, a, a_rows)
    same_purchases(a.purchases, b.purchases)
    if earnings.have_offers(a.purchases, all_offers) {
      earnings.order_is_ignored(a.purchases, b.purchases, all_offers, activated)
    }
  }
}

// ## Gathering

pub fn History.new() -> History {
  claim result.rows.is_empty()

  History {}
}

pub fn History.add_file(edit self, name: Str, take rows: List<Row>) {
  claim @rows == old @rows + (old rows).map(row => row.transaction)

  file = @files.size
  @files.push(name)
  for row in take rows {
    @add(Entry { transaction: take row.transaction, file, line: row.line })
  }
}

// A row that's sent again counts once. If two different rows have one id, neither is preferred,
// since "the first" or "the last" would depend on the order of the files.
fn History.add(edit self, take entry: Entry) {
  claim @rows == old @rows + [(old entry).transaction]

  proof adds_to_refunds(@rows, entry.transaction)
  @rows = proof_only(@rows + [entry.transaction])
  known = @entries.get(entry.transaction.id) else {
    prove not (old @rows).has(entry.transaction)
    @entries[entry.transaction.id] = entry
    return
  }

  if known.transaction == entry.transaction { return }

  dispute = "{entry.transaction.id} differs between {known.place(@files)} and {entry.place(@files)}"
  @disputes[known.transaction.member] = dispute
  @disputes[entry.transaction.member] = dispute
}

// Returns everyone that a row names and everyone in `also`, in order of their ids. Nobody is
// returned just for being in `activated`, which is by member.
pub fn History.members(
  self,
  also: [Name] = [],
  activated: Map<Name, Activated> = Map(),
) -> List<Member> {
  claim result.all_distinct(member => member.id)
  claim every id: Name {
    result.any(member => member.id == id) == (also.has(id) or @rows.any(row => row.member == id))
  }

  claim every member in result { member.activated == (activated.get(member.id) else Map()) }

  // **The rows become the members' purchases.**
  claim every member in result { is_gathered(member, @rows) }
  claim every member in result {
    every id: Name {
      member.dispute is not none or member.refund_total(id) == refunds_in(@rows, member.id, id)
    }
  }

  var members = Map<Name, Member>()
  for id in also { members[id] = Member { id } }
  for id, dispute in @disputes { members[id] = Member { id, dispute } }

  prove every id: Name { members.has(id) == (also.has(id) or @disputes.has(id)) }
  prove every id: Name { is_disputed(members, id) == @disputes.has(id) }

  add_refunds(@entries, @files, edit members)
  add_purchases(@entries, edit members)

  prove every id: Name {
    members.has(id) == (also.has(id) or @rows.any(row => row.member == id))
  }

  prove every id, member in members {
    (member.dispute is not none) == (has_clash(@rows, id) or has_stray_refund(@rows, id))
  }

  prove every _, member in members { is_gathered(member, @rows) }

  var sorted = members.values()
  for edit member in sorted { member.activated = activated.get(member.id) else Map() }
  sorted.sort_by(member => member.id[..])
  sorted
}

// A refund that matches no purchase is also noted on its member.
fn add_refunds(entries: Map<Name, Entry>, files: [Text], edit members: Map<Name, Member>) {
  proved require have_no_purchases(members), lists_refunds([], members)

  claim have_no_purchases(members)
  claim notes_refunds(entries, entries.entry_list(), old members, members)
  claim lists_refunds(entries.entry_list(), members)

  for at in 0..entries.size {
    invariant have_no_purchases(members)
    invariant notes_refunds(entries, entries.entry_list()[..at], old members, members)
    invariant lists_refunds(entries.entry_list()[..at], members)

    entry = entries.value_at(at)
    refund = entry.transaction
    :refund(purchase_id) = refund.kind else continue
    edit member = members.get_or_insert_by(refund.member, () => Member { id: refund.member })
    member.refunds.get_or_insert(purchase_id, []).push(refund.amount)
    match entries.get(purchase_id) {
      none => member.oddities.push(:waiting(refund.id, purchase_id))
      some(found) if can_refund(refund, found.transaction) => {}
      some(_) => member.dispute =
        "{entry.place(files)} refunds {purchase_id}, which isn't a purchase of this member's"
    }
  }
}

fn add_purchases(entries: Map<Name, Entry>, edit members: Map<Name, Member>) {
  proved require every id, entry in entries { entry.transaction.id == id }
  proved require have_no_purchases(members), lists_refunds(entries.entry_list(), members)

  claim come_from(entries.entry_list(), members)
  claim places_purchases(entries.entry_list(), old members, members)
  claim lists_refunds(entries.entry_list(), members)

  for at in 0..entries.size {
    invariant come_from(entries.entry_list()[..at], members)
    invariant places_purchases(entries.entry_list()[..at], old members, members)
    invariant lists_refunds(entries.entry_list(), members)

    Transaction { id, member: member_id, date, amount, kind: :purchase(category) } =
      entries.value_at(at).transaction else continue
    edit member = members.get_or_insert_by(member_id, () => Member { id: member_id })
    total = total_within(member.refunds.get(id) else [], amount)
    if total is none { member.oddities.push(:over_refunded(id)) }
    member.purchases.push(Purchase { id, date, category, amount, refunded: total else amount })
  }
}

fn can_refund(refund: Transaction, other: Transaction) -> Bool {
  other.kind is :purchase(_) and other.member == refund.member
}

// Adds up the amounts, or returns none if they come to more than the limit.
pub fn total_within(amounts: [Money], limit: Money) -> Money? {
  claim (result is none) == (amounts.sum(amount => amount.units) > limit.units)
  claim if result is some(total) { total.units == amounts.sum(amount => amount.units) }

  var total: Money = 0
  for amount in amounts {
    if amount > limit - total { return none }
    total += amount
  }

  total
}
