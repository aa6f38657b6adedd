import ./samples { daily_file, groceries }

const bought = "p1,ann,2027-01-05,purchase,100,groceries,"
const refunded = "r1,ann,2027-04-02,refund,30,,p1"

// Each row arrives in a file of its own.
fn members_of(rows: [Str]) -> List<Member> {
  var history = History.new()
  for at, row in rows { history.add_file("{at}.csv", daily.parse(daily_file([row]))) }
  history.members()
}

fn refunds_of_p1(amounts: [Money]) -> Map<Name, List<Money>> {
  if amounts.is_empty() { Map() } else { Map.of_pairs([("p1", copy amounts)]) }
}

fn ann(refund_total: Money, amounts: [Money]) -> Member {
  purchase = groceries("p1", "2027-01-05", 100, refund_total)
  Member { id: "ann", purchases: [purchase], refunds: refunds_of_p1(amounts) }
}

test "a refund finds its purchase, whichever came first" {
  expect members_of([bought, refunded]) == [ann(30, [30])]
  expect members_of([refunded, bought]) == [ann(30, [30])]
}

test "a refund waits for its purchase" {
  expect members_of([refunded])
    == [Member { id: "ann", refunds: refunds_of_p1([30]), oddities: [:waiting("r1", "p1")] }]
}

test "a row that's sent again counts once" {
  expect members_of([bought, refunded, refunded, bought]) == [ann(30, [30])]
}

test "refunds add up, as far as the purchase's amount" {
  expect members_of([bought, refunded, "r2,ann,2027-04-02,refund,70,,p1"]) == [ann(100, [30, 70])]
  expect members_of([bought, refunded, "r2,ann,2027-04-02,refund,70.01,,p1"])
    == [Member { ..ann(100, [30, 70.01]), oddities: [:over_refunded("p1")] }]
}

test "two different rows with one id are a dispute" {
  changed = bought.replace(each("100", "05"), "10")
  expect members_of([bought, changed]).map(member => member.dispute)
    == ["p1 differs between 0.csv line 2 and 1.csv line 2"]
}

test "a purchase that two members claim is a dispute for both, and for nobody else" {
  members = members_of([bought.replace("ann", "cy"), bought, "p2,bo,2027-01-05,purchase,1,fuel,"])
  expect members.map(member => "{member.id} {member.dispute is not none}")
    == ["ann true", "bo false", "cy true"]
}

test "a member can't refund another's purchase" {
  expect members_of([bought, refunded.replace("ann", "bo")]) == [
    ann(0, []),
    Member {
      id: "bo",
      refunds: refunds_of_p1([30]),
      dispute: "1.csv line 2 refunds p1, which isn't a purchase of this member's",
    },
  ]
}

test "a refund can't be refunded" {
  expect members_of([bought, refunded, "r2,ann,2027-04-03,refund,1,,r1"])[0].dispute is not none
}

// There are few ids, so that rows often repeat, clash and refund each other.
type Few = Int where 0 <= it <= 3
data DrawnRow { id: Few, is_anns: Bool, amount: Few, refund_of: Few? }

// Returns each member's purchases, or none for a member who has a dispute.
fn outcome(drawn: [DrawnRow]) -> List<(Name, List<Purchase>?)> {
  rows = drawn.map(row => {
    start = "t{row.id},{if row.is_anns { "ann" } else { "bo" }},2027-01-05"
    if row.refund_of is some(id) {
      "{start},refund,{row.amount},,t{id}"
    } else {
      "{start},purchase,{row.amount},fuel,"
    }
  })

  members_of(rows.map(row => row[..])).map(member => {
    purchases = member.purchases.sorted_by(purchase => purchase.id[..])
    (member.id, if member.dispute is none { some(purchases) } else { none })
  })
}

test "the order of the files changes neither purchases nor disputes" (drawn: List<DrawnRow>) {
  expect outcome(drawn) == outcome(drawn.reversed())
}
