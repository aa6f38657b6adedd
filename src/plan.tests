import ./earnings { Purchase }
import ./samples { a, activation_json, b, date, groceries, sample_offers }

// Plans for the purchases in `now`, when the server is up to date with those in `before`.
pub fn planned(before: [Purchase], now: [Purchase], is_forced: Bool = false) -> List<Adjustment> {
  posted = corrections.awards_for(earnings.earn(before, sample_offers(), Map()))
  for_member(Member { id: "ann", purchases: now }, sample_offers(), posted, is_forced).adjustments
}

test "a member is held if the files have lost a purchase or a refund" {
  expect planned([a(), b()], [b()]) fails Hold.incomplete("a")
  expect planned([a(30)], [a()]) fails Hold.incomplete("a")
}

test "a purchase that's now less than its posted refunds has a hold of its own" {
  revised = groceries("a", "2027-01-05", 29.99, each(0, 29.99))
  expect planned([a(30)], [revised]) fails Hold.below_refunds("a", 29.99, 30)
  expect planned([a(30)], [groceries("a", "2027-01-05", 30)]) fails Hold.incomplete("a")
  expect planned([a(30)], [groceries("a", "2027-01-05", 30, 30)])[0].points == -350
}

test "--force isn't suggested while another purchase or its refund is missing" {
  revised = groceries("a", "2027-01-05", 20, 20)
  expect planned([a(30), b()], [revised]) fails Hold.incomplete("b")
  expect planned([a(30), b(5)], [revised, b()]) fails Hold.incomplete("b")
}

test "force makes the server follow the files" {
  expect planned([a()], [], is_forced: true)
    == [Adjustment { purchase: "a", points: -500, award: none, reason: reasons.withdrawn }]
  expect planned([a(30)], [a()], is_forced: true).map(adjustment => adjustment.points) == [150]
}

test "force doesn't settle a dispute or make up an offer" {
  expect for_member(Member { id: "ann", dispute: "why" }, [], Awards(), true) fails Hold.disputed(
    "why"
  )
  expect planned([], [groceries("a", "2026-12-31", 1)], is_forced: true) fails Hold.no_offer(_)
}

// ## Activations

// A member who activated everyday on this day, if it isn't none.
pub fn ann(purchases: [Purchase], day: Str?) -> Member {
  var member = Member { id: "ann", purchases }
  if day is some(text) { member.activated["everyday"] = date(text) }
  member
}

// Plans for the member as they are `now`, when the server is up to date with `before`.
pub fn replanned(
  before: Member,
  now: Member,
  is_forced: Bool = false,
  offers_now: Str = activation_json,
) -> List<Adjustment> {
  earned = earnings.earn(before.purchases, offers.parse(activation_json), before.activated)
  for_member(now, offers.parse(offers_now), corrections.awards_for(earned), is_forced).adjustments
}

test "the hold for a missing activation names the earliest purchase that has a bonus" {
  early = groceries("z", "2027-02-15", 10)
  bought = [groceries("a", "2027-02-20", 10), groceries("y", "2027-02-16", 10), early]
  expect replanned(
    ann(bought, "2027-02-16"),
    ann(bought, each(none, "2027-02-17")),
  ) fails Hold.not_activated("y", "everyday")
}

test "an activation that no bonus rests on isn't missed" {
  bought = [groceries("a", "2027-02-20", 10)]
  expect replanned(ann(bought, "2027-02-21"), ann(bought, none)).is_empty()
  expect replanned(ann(bought, "2027-01-01"), ann(bought, "2027-02-20")).is_empty()
}

test "--force isn't suggested while an activation is missing" {
  revised = groceries("a", "2027-01-05", 20, 20)
  expect replanned(
    ann([a(30), b()], "2027-01-01"),
    ann([revised, b()], none),
  ) fails Hold.not_activated("a", "everyday")
}
