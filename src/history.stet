// Gathers the rows of all the daily files, and matches each refund with its purchase. Nothing is
// matched until every file is in, so the order of the files can't matter.
import ./daily { Row, Transaction }
import ./earnings { Purchase }
import ./units { Money, Name }

pub type History {
  files: List<Text> = [],
  entries: Map<Name, Entry> = Map(),
  disputes: Map<Name, Text> = Map(),  // by member
}

// `file` is a position in the history's `files`.
data Entry { transaction: Transaction, file: Size, line: Size }

pub data Member {
  id: Name,
  purchases: List<Purchase> = [],
  oddities: List<Oddity> = [],
  // Says how the files contradict each other. The member's points can't be known until that's
  // mended.
  dispute: Text? = none,
}

// Something for a person to look at, which doesn't stop the member's points from being settled.
pub type Oddity = waiting(refund: Name, purchase: Name) | over_refunded(purchase: Name)

pub Oddity is Shown {
  fn text(self) -> Text {
    match self {
      :waiting(refund, purchase) => "the refund {refund} is waiting for its purchase, {purchase}"
      :over_refunded(purchase) => "the refunds of {purchase} come to more than its amount"
    }
  }
}

pub fn History.new() -> History { History {} }

// A row that's sent again counts once. If two different rows have one id, neither is preferred,
// since "the first" or "the last" would depend on the order of the files.
pub fn History.add_file(edit self, name: Str, take rows: List<Row>) {
  file = @files.size
  @files.push(name)
  for row in take rows {
    entry = Entry { transaction: take row.transaction, file, line: row.line }
    known = @entries.get(entry.transaction.id) else {
      @entries[entry.transaction.id] = entry
      continue
    }

    if known.transaction == entry.transaction { continue }

    dispute = "{entry.transaction.id} differs between {@place(known)} and {@place(entry)}"
    @disputes[known.transaction.member] = dispute
    @disputes[entry.transaction.member] = dispute
  }
}

fn History.place(self, entry: Entry) -> Text { "{@files[entry.file]} line {entry.line}" }

// Returns everyone that a row names and everyone in `also`, in order of their ids.
pub fn History.members(self, also: [Name] = []) -> List<Member> {
  var members = Map<Name, Member>()
  for id in also { members[id] = Member { id } }
  for id, dispute in @disputes { members[id] = Member { id, dispute } }

  var refunds = Map<Name, List<Money>>()  // by purchase
  for id, entry in @entries {
    refund = entry.transaction
    :refund(purchase_id) = refund.kind else continue
    edit member = members.get_or_insert_by(refund.member, () => Member { id: refund.member })
    match @entries.get(purchase_id) {
      none => member.oddities.push(:waiting(id, purchase_id))
      some(found) if can_refund(refund, found.transaction) =>
        refunds.get_or_insert(purchase_id, []).push(refund.amount)
      some(_) => member.dispute =
        "{@place(entry)} refunds {purchase_id}, which isn't a purchase of this member's"
    }
  }

  for id, entry in @entries {
    Transaction { member: member_id, date, amount, kind: :purchase(category), .. } =
      entry.transaction else continue
    edit member = members.get_or_insert_by(member_id, () => Member { id: member_id })
    total = total_within(refunds.get(id) else [], amount)
    if total is none { member.oddities.push(:over_refunded(id)) }
    member.purchases.push(Purchase { id, date, category, amount, refunded: total else amount })
  }

  var sorted = members.values()
  sorted.sort_by(member => member.id[..])
  sorted
}

fn can_refund(refund: Transaction, other: Transaction) -> Bool {
  other.kind is :purchase(_) and other.member == refund.member
}

// Adds up the amounts, or returns none if they come to more than the limit.
fn total_within(amounts: [Money], limit: Money) -> Money? {
  claim (result is none) == (amounts.sum(amount => amount.units) > limit.units)
  claim if result is some(total) { total.units == amounts.sum(amount => amount.units) }

  var total: Money = 0
  for amount in amounts {
    if amount > limit - total { return none }
    total += amount
  }

  total
}
