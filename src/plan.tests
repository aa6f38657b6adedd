import ./earnings { Purchase }
import ./samples { a, activation_json, b, date, groceries, offers_json, sample_offers }

// Plans for the purchases in `now`, when the server is up to date with those in `before`.
fn planned(before: [Purchase], now: [Purchase], is_forced: Bool = false) -> List<Adjustment> {
  posted = corrections.awards_for(earnings.earn(before, sample_offers(), Map()))
  for_member(Member { id: "ann", purchases: now }, sample_offers(), posted, is_forced).adjustments
}

// Returns each adjustment as far as the end of its causes.
fn causes_in(adjusted: [Adjustment]) -> List<Text> {
  adjusted.map(adjustment => {
    (cause, _) = adjustment.reason.cut_text(" of groceries")
    "{adjustment.purchase} {adjustment.points}: {cause.cut_last(' ').0}"
  })
}

fn causes(before: [Purchase], now: [Purchase]) -> List<Text> { causes_in(planned(before, now)) }

test "a reason shows the whole calculation" {
  books = Purchase { ..groceries("c", "2027-03-01", 10), category: "books" }
  expect planned([], [a(), b(5), books]).map(adjustment => adjustment.reason) == [
    "First award. 100.00 of groceries on 2027-01-05 earns 100 base at 1x and 400 bonus at 4x"
      + " under the offer winter.",
    "First award. 50.00 of groceries on 2027-01-06, less 5.00 refunded, earns 45 base at 1x and"
      + " 100 bonus at 4x (180 but for the cap of 500) under the offer winter.",
    "First award. 10.00 of books on 2027-03-01 earns 15 base at 1.5x under the offer spring.",
  ]
}

test "a purchase that gains room names the refund that freed it" {
  expect causes([a(10), b()], [a(40), b()])
    == ["a -150: 30.00 was refunded.", "b 60: Refunding a freed room under the cap."]
}

test "a purchase that loses room names the late arrival that used it" {
  expect causes([b()], [a(), b()])
    == ["a 500: First award.", "b -100: Room under the cap went to earlier spending: a."]
}

test "both causes are given if both apply" {
  expect causes([a(), b()], [a(50), b(10)])[1]
    == "b 50: 10.00 was refunded. Refunding a freed room under the cap."
}

test "an old refund that cost no points isn't blamed" {
  odd = groceries("b", "2027-01-06", 50.20)
  expect causes([odd], [a(), Purchase { ..odd, refunded: 0.10 }])[1]
    == "b -100: Room under the cap went to earlier spending: a."
}

test "a change in another quarter isn't blamed for a revised row" {
  expect causes(
    [a(), groceries("z", "2027-04-01", 10)],
    [a(50), groceries("z", "2027-04-01", 20)],
  )[1] == "z 35: The offers or the daily files were revised."
}

test "a small refund isn't given all the blame for a revised row" {
  expect causes([a(), b()], [groceries("a", "2027-01-05", 50, 1), b()]) == [
    "a -255: 1.00 was refunded. The offers or the daily files were revised.",
    "b 100: The offers or the daily files were revised.",
  ]
}

test "a small late purchase isn't given all the blame for a cap that was lowered" {
  posted = corrections.awards_for(earnings.earn([a(), b()], sample_offers(), Map()))
  member = Member { id: "ann", purchases: [groceries("e", "2027-01-02", 1), a(), b()] }
  lowered = offers.parse(offers_json.replace("500", "100"))
  expect causes_in(for_member(member, lowered, posted, false).adjustments) == [
    "e 5: First award.",
    "a -304: Room under the cap went to earlier spending: e."
      + " The offers or the daily files were revised.",
    "b -100: The offers or the daily files were revised.",
  ]
}

test "a bonus that was too small is put down to a revision, unless an earlier purchase had the room" {
  books = Purchase { ..b(), category: "books" }
  expect causes([books], [b()]) == ["b 200: {revision}"]
  expect causes([a(), books], [a(), b()]) == ["b 100: {revision}"]

  large = groceries("a", "2027-01-05", 125, refunded: 50)
  expect causes([large, books], [large, b()]) == ["b 200: {doubt}"]
}

test "a purchase that had no points at all names the refund that freed its room" {
  bonus_only = offers.parse(offers_json.replace(`"base_rate": 1,`, `"base_rate": 0,`))
  large = groceries("a", "2027-01-05", 200)
  posted = corrections.awards_for(earnings.earn([large], bonus_only, Map()))
  member = Member { id: "ann", purchases: [Purchase { ..large, refunded: 150 }, b()] }
  expect causes_in(for_member(member, bonus_only, posted, false).adjustments)
    == ["a -300: 150.00 was refunded.", "b 200: First award. Refunding a freed room under the cap."]
}

test "a long list of purchases is cut short" {
  early = ["e1", "e2", "e3", "e4", "e5"].map(id => groceries(id, "2027-01-01", 10))
  expect causes([a()], early + [a()])[5]
    == "a -100: Room under the cap went to earlier spending: e1, e2, e3 and 2 more."
}

test "a member is held if the files have lost a purchase or a refund" {
  expect planned([a(), b()], [b()]) fails Hold.incomplete("a")
  expect planned([a(30)], [a()]) fails Hold.incomplete("a")
}

test "a purchase that's now less than its posted refunds has a hold of its own" {
  revised = groceries("a", "2027-01-05", 29.99, each(0, 29.99))
  expect planned([a(30)], [revised]) fails Hold.below_refunds("a", 29.99, 30)
  expect planned([a(30)], [groceries("a", "2027-01-05", 30)]) fails Hold.incomplete("a")
  expect planned([a(30)], [groceries("a", "2027-01-05", 30, 30)])[0].points == -350
}

test "--force isn't suggested while another purchase or its refund is missing" {
  revised = groceries("a", "2027-01-05", 20, 20)
  expect planned([a(30), b()], [revised]) fails Hold.incomplete("b")
  expect planned([a(30), b(5)], [revised, b()]) fails Hold.incomplete("b")
}

test "force makes the server follow the files" {
  expect planned([a()], [], is_forced: true)
    == [Adjustment { purchase: "a", points: -500, award: none, reason: reasons.withdrawn }]
  expect planned([a(30)], [a()], is_forced: true).map(adjustment => adjustment.points) == [150]
}

test "force doesn't settle a dispute or make up an offer" {
  expect for_member(Member { id: "ann", dispute: "why" }, [], Awards(), true) fails Hold.disputed(
    "why"
  )
  expect planned([], [groceries("a", "2026-12-31", 1)], is_forced: true) fails Hold.no_offer(_)
}

// ## Activations

// A member who activated everyday on this day, if it isn't none.
fn ann(purchases: [Purchase], day: Str?) -> Member {
  var member = Member { id: "ann", purchases }
  if day is some(text) { member.activated["everyday"] = date(text) }
  member
}

// Plans for the member as they are `now`, when the server is up to date with `before`.
fn replanned(
  before: Member,
  now: Member,
  is_forced: Bool = false,
  offers_now: Str = activation_json,
) -> List<Adjustment> {
  earned = earnings.earn(before.purchases, offers.parse(activation_json), before.activated)
  for_member(now, offers.parse(offers_now), corrections.awards_for(earned), is_forced).adjustments
}

test "the hold for a missing activation names the earliest purchase that has a bonus" {
  early = groceries("z", "2027-02-15", 10)
  bought = [groceries("a", "2027-02-20", 10), groceries("y", "2027-02-16", 10), early]
  expect replanned(
    ann(bought, "2027-02-16"),
    ann(bought, each(none, "2027-02-17")),
  ) fails Hold.not_activated("y", "everyday")
}

test "an activation that no bonus rests on isn't missed" {
  bought = [groceries("a", "2027-02-20", 10)]
  expect replanned(ann(bought, "2027-02-21"), ann(bought, none)).is_empty()
  expect replanned(ann(bought, "2027-01-01"), ann(bought, "2027-02-20")).is_empty()
}

test "--force isn't suggested while an activation is missing" {
  revised = groceries("a", "2027-01-05", 20, 20)
  expect replanned(
    ann([a(30), b()], "2027-01-01"),
    ann([revised, b()], none),
  ) fails Hold.not_activated("a", "everyday")
}

const activation = "everyday was activated on 2027-01-01."
const revision = "The offers or the daily files were revised."
const doubt = "Something was revised, or another adjustment had to wait for sign-off."

test "an activation that comes with a refund is named if it still brings a bonus" {
  before = ann([a(), b()], none)
  expect causes_in(replanned(before, ann([a(30), b()], "2027-01-01")))
    == ["a 250: {activation} 30.00 was refunded.", "b 200: {activation}"]
  expect causes_in(replanned(before, ann([a(100), b()], "2027-01-01")))
    == ["a -100: 100.00 was refunded.", "b 200: {activation}"]
}

test "an activation isn't named if another purchase's bonus shows that it isn't new" {
  large = groceries("a", "2027-01-05", 150)
  before = ann([large, b()], "2027-01-01")
  expect causes_in(replanned(before, ann([Purchase { ..large, refunded: 50 }, b()], "2027-01-01")))
    == ["a -150: 50.00 was refunded.", "b 100: Refunding a freed room under the cap."]
  expect causes_in(replanned(before, ann([a(), b()], "2027-01-01")))
    == ["a -150: {revision}", "b 100: {revision}"]
  expect causes_in(replanned(before, before, offers_now: activation_json.replace("500", "700")))
    == ["a 100: {revision}", "b 100: {revision}"]

  // Here a has just the award that it would if its activation's bonus had been left waiting.
  books = Purchase { ..a(), category: "books" }
  expect causes_in(replanned(ann([books, b()], "2027-01-01"), ann([a(), b()], "2027-01-01")))
    == ["a 400: {doubt}", "b -100: {doubt}"]
}

test "the activation is named if the server's awards can't tell it from a revision" {
  books = Purchase { ..a(), category: "books" }
  expect causes_in(replanned(ann([books], "2027-01-01"), ann([a()], "2027-01-01")))
    == ["a 400: {activation}"]
}

test "a bonus that's taken back for want of an activation isn't just blamed on other files" {
  bought = [groceries("a", "2027-02-15", 150), groceries("b", "2027-02-16", 50)]
  cause = "The activations, the offers or the daily files were revised."
  expect causes_in(replanned(ann(bought, "2027-02-15"), ann(bought, "2027-02-16"), is_forced: true))
    == ["a -500: {cause}", "b 200: {cause}"]
}
