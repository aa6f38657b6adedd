import ./earnings { Purchase }
import ./history { Member }
import ./offers { Bonus }
import ./samples { a, b, groceries, offers_json, promotion_json, sample_offers }
import ./units { Money, Rate, points_at }
import ./week { Deal, Delivery, Few, Row, Week }

// Splits the plan for the purchases in `now`, when the server is up to date with those in `before`.
// Returns what's due and what waits, as in "b 20 | a -30".
fn parts(
  before: [Purchase],
  now: [Purchase],
  offers_before: Str = offers_json,
  offers_now: Str? = none,
) -> Text {
  posted = corrections.awards_for(earnings.earn(before, offers.parse(offers_before), Map()))
  all_offers = offers.parse(offers_now else offers_before)
  planned =
    plan.for_member(Member { id: "ann", purchases: now }, all_offers, posted, is_forced: true)
  Split { due, waiting } = split(planned.adjustments, posted, planned.earned)
  "{listed(due)} | {listed(waiting)}".trim()
}

fn listed(adjustments: [Adjustment]) -> Text {
  adjustments.map(adjustment => "{adjustment.purchase} {adjustment.points}").join(", ")
}

fn moved(purchase: Purchase, category: Name) -> Purchase { Purchase { ..purchase, category } }

fn fuel(amount: Money) -> Purchase { moved(groceries("f", "2027-01-09", amount), "fuel") }

fn books() -> Purchase { moved(groceries("k", "2027-01-09", 10), "books") }

test "each adjustment's own points say whether it takes any away" {
  expect parts([a()], [a(1), groceries("b", "2027-01-06", 20)]) == "b 100 | a -5"
  expect parts([], [a(30)]) == "a 350 |"
  expect parts([a(), b()], [a(100), b(30)]) == "| a -500, b -50"
}

test "an adjustment of 0 points is posted, unless its bonus doesn't fit" {
  early = groceries("e", "2027-04-01", 30)
  later = groceries("e", "2027-07-01", 30)
  expect parts([a(), early], [a(30), later]) == "e 0 | a -150"

  full = groceries("z", "2027-07-02", 150)
  expect parts([early, full], [later, full]) == "| e 0, z -60"
}

test "a credit waits for the room that a waiting refund would free, and others don't" {
  now = [
    a(30),
    b(),
    groceries("c", "2027-01-07", 20),
    groceries("d", "2027-01-08", 20),
    fuel(50),
    books(),
    groceries("q", "2027-04-01", 100),
  ]
  expect parts([a(), b()], now) == "d 20, f 150, k 10, q 350 | a -150, b 100, c 40"
}

test "a late purchase waits if a later one has its room" {
  expect parts([b()], [a(), b(), fuel(50)]) == "f 150 | a 500, b -100"
}

test "a promotion's categories wait for each other's room" {
  expect parts([a()], [a(100), fuel(50)], promotion_json) == "f 150 | a -500"
  expect parts([a()], [a(100), fuel(51)], promotion_json) == "| a -500, f 153"
}

test "a revised amount's bonus stays under its own cap" {
  expect parts([a(), b()], [groceries("a", "2027-01-05", 70), b(), fuel(50)])
    == "f 150 | a -150, b 100"
}

test "the bonus of a purchase that has left its pool still takes up room there" {
  before = [a(), b()]
  expect parts(before, [b(), books()]) == "k 10 | b 100, a -500"
  expect parts(before, [moved(a(), "books"), b(), books()]) == "k 10 | a -400, b 100"
  expect parts(before, [moved(a(), "fuel"), b(), books()]) == "k 10 | a -300, b 100"
  expect parts(before, [groceries("a", "2027-04-01", 100), b(), books()]) == "k 10 | b 100, a -150"
}

test "a bonus that's too large for its revised category counts toward every cap" {
  small = groceries("a", "2027-01-05", 10)
  expect parts([small], [moved(small, "fuel"), groceries("c", "2027-01-07", 115)])
    == "c 575 | a -20"
  expect parts([small], [moved(small, "fuel"), groceries("c", "2027-01-07", 116)])
    == "| a -20, c 580"
}

test "a bonus that its revised category could have given only counts toward that one's cap" {
  alike = offers_json.replace(`"rate": 2, "cap": 100`, `"rate": 4, "cap": 400`)
  now = [moved(a(1), "fuel"), groceries("c", "2027-01-07", 125)]
  expect parts([a()], now, alike) == "c 625 | a -5"
  expect parts([a()], now, alike.replace("400", "399")) == "| a -5, c 625"
}

test "a cap that changed during the quarter is only overfull above its highest" {
  now = [a(1), b(), groceries("s", "2027-03-05", 10), fuel(50)]
  expect parts([a(), b()], now) == "f 150, s 15 | a -5, b 4"
}

test "a credit that moves its bonus out of a pool frees the room at once" {
  early = groceries("e", "2027-01-02", 40)
  before = [moved(early, "fuel"), fuel(50), books()]
  expect parts(before, [early, fuel(50), Purchase { ..books(), refunded: 1 }])
    == "e 80, f 80 | k -1"
}

test "a credit that waits for room in its new pool keeps its old room, if the new pool is overfull" {
  early = groceries("e", "2027-01-02", 40)
  expect parts([moved(early, "fuel"), a(), b(), fuel(50)], [early, a(), b(), fuel(50)])
    == "| e 80, a -60, b -100, f 80"

  // Here groceries could have given e its bonus, so nothing shows that it was paid as fuel.
  expect parts([moved(early, "fuel"), a(), fuel(50)], [early, a(), fuel(50)])
    == "f 80 | e 80, a -60"
}

test "a cap that was lowered below what's posted doesn't hold up base points" {
  lowered = offers_json.replace("500", "300")
  expect parts([a()], [a(), b(), books()], offers_now: lowered) == "b 50, k 10 | a -100"

  // The server would have the same award if a had been revised from another category.
  expect parts([a()], [a(), b(), fuel(50)], offers_now: lowered) == "b 50 | a -100, f 150"
}

test "an offer with no base rate has its awards placed too" {
  bonus_only = offers_json.replace(`"base_rate": 1,`, `"base_rate": 0,`)
  expect parts([a(), b()], [a(30), b(), fuel(50)], bonus_only) == "f 100 | a -120, b 100"
}

test "an award that was cut short while an earlier credit waited is still held to its own purchase's cap" {
  spring = groceries("s", "2027-03-05", 100)
  var posted = corrections.awards_for(earnings.earn([spring], sample_offers(), Map()))

  // It was posted while an earlier credit, which has the rest of the room, was waiting.
  posted["s"].bonus = 20
  now = [groceries("a", "2027-01-05", 75), spring]
  planned = plan.for_member(Member { id: "ann", purchases: now }, sample_offers(), posted, false)
  expect listed(split(planned.adjustments, posted, planned.earned).waiting) == "a 375, s -20"
}

fn other_category(category: Name) -> Name {
  if category == "fuel" { "groceries" } else { "fuel" }
}

// True if some amount earns just the award's base points, and at least its bonus.
fn could_earn(award: Award, base_rate: Rate, bonus_rate: Rate) -> Bool {
  List
    .filled_by(2_500, cents => Money.units(cents))
    .any(
      amount => points_at(amount, base_rate) == award.base
        and points_at(amount, bonus_rate) >= award.bonus
    )
}

// This remembers which cap each bonus was paid under, as the server doesn't.
test "a revised category only lets a cap be passed if the new one could have paid what it has" (
  deal: Deal,
  first: [Row; 4],
  are_revised: [Bool; 4],
  arrivals: [Row; 3],
) {
  offer = deal.offer()
  var played = Week(deal, none)
  for row in first { played.buy(row) }
  _ = played.run(is_credits_only: false)

  before = copy played
  for at, is_revised in are_revised {
    edit category = played.member.purchases[at].category
    if is_revised and category != "dining" { category = other_category(category) }
  }

  for row in arrivals { played.buy(row) }
  waiting = played.run(is_credits_only: true).waiting.map(adjustment => copy adjustment.purchase)

  now = played.member.purchases
  for category, bonus in offer.bonuses {
    own = now.filter(purchase => purchase.category == category)
    others = now.filter(purchase => purchase.category == other_category(category))
    left_behind = before.member.purchases.filter(
      was => was.category == category
        and others.any(other => other.id == was.id)
        and waiting.has(was.id)
        and played.bonus_of(was.id) > 0
    )
    is_raised = own.any(purchase => played.bonus_of(purchase.id) > before.bonus_of(purchase.id))
    paid = (own + left_behind).sum(purchase => played.bonus_of(purchase.id))
    if not is_raised or paid <= bonus.cap { continue }

    Bonus { rate, cap } = offer.bonuses[other_category(category)]
    expect others.sum(purchase => before.bonus_of(purchase.id)) <= cap
    expect left_behind.any(was => could_earn(before.posted[was.id], offer.base_rate, rate))
  }
}

// True if no purchase has a bonus that takes its category past the cap of its own offer.
fn keeps_caps(played: Week) -> Bool {
  var used = Map<Name, Int>()
  for Earning { purchase, terms, .. } in played.earned() {
    bonus = played.bonus_of(purchase.id)
    used.get_or_insert(purchase.category, 0) += bonus
    if bonus > 0 and used[purchase.category] > terms.offered().cap { return false }
  }

  true
}

// Neither of these moves a bonus to another cap.
type Slip = wrong_amount(purchase: Few, amount: Few) | wrong_activation

test "if no purchase changes caps, none is passed, and a credit only waits if it would pass its own" (
  winter: Deal,
  spring: Deal?,
  first: [Row; 5],
  days: [(Delivery, Slip?); 10],
) {
  var played = Week(winter, spring)
  for row in first { played.buy(row) }
  for (delivery, slip) in days {
    match slip {
      none => {}
      some(:wrong_activation) => played.member.activated.clear()
      some(:wrong_amount(at, amount)) => if edit played.member.purchases.get(at) is some(purchase) {
        purchase.amount = purchase.refunded + Money.units(100 * amount)
      }
    }

    played.receive(delivery)
    parts = played.run(delivery.is_credits_only())
    expect keeps_caps(played)
    for credit in parts.waiting.filter(adjustment => adjustment.points >= 0) {
      var tried = copy played
      tried.posted[credit.purchase] = credit.award else panic("no purchase was withdrawn")
      expect not keeps_caps(tried)
    }
  }
}
