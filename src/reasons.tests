import ./corrections { Award, Awards }
import ./earnings { Purchase }
import ./history { Member }
import ./offers { Offer, Promotion }
import ./plan { Adjustment, ann, planned, replanned }
import ./samples { a, activation_json, b, date, groceries, offers_json, sample_offers }
import ./units { Money, Name, Rate }
import ./week { BaseRate, Deal, Delivery, Few, Row, Week, small_bonus }

// Returns each adjustment as far as the end of its causes.
fn causes_in(adjusted: [Adjustment]) -> List<Text> {
  adjusted.map(adjustment => {
    (cause, _) = adjustment.reason.cut_text(" of groceries")
    "{adjustment.purchase} {adjustment.points}: {cause.cut_last(' ').0}"
  })
}

fn causes(before: [Purchase], now: [Purchase]) -> List<Text> { causes_in(planned(before, now)) }

const activation = "everyday was activated on 2027-01-01."
const revision = "The offers or the daily files were revised."
const doubt = "Something was revised, or another adjustment had to wait for sign-off."

// ## Refunds, late purchases and revisions

test "a reason shows the whole calculation" {
  books = Purchase { ..groceries("c", "2027-03-01", 10), category: "books" }
  expect planned([], [a(), b(5), books]).map(adjustment => adjustment.reason) == [
    "First award. 100.00 of groceries on 2027-01-05 earns 100 base at 1x and 400 bonus at 4x"
      + " under the offer winter.",
    "First award. 50.00 of groceries on 2027-01-06, less 5.00 refunded, earns 45 base at 1x and"
      + " 100 bonus at 4x (180 but for the cap of 500) under the offer winter.",
    "First award. 10.00 of books on 2027-03-01 earns 15 base at 1.5x under the offer spring.",
  ]
}

test "a purchase that gains room names the refund that freed it" {
  expect causes([a(10), b()], [a(40), b()])
    == ["a -150: 30.00 was refunded.", "b 60: Refunding a freed room under the cap."]
}

test "a purchase that loses room names the late arrival that used it" {
  expect causes([b()], [a(), b()])
    == ["a 500: First award.", "b -100: Room under the cap went to earlier spending: a."]
}

test "both causes are given if both apply" {
  expect causes([a(), b()], [a(50), b(10)])[1]
    == "b 50: 10.00 was refunded. Refunding a freed room under the cap."
}

test "an old refund that cost no points isn't blamed" {
  odd = groceries("b", "2027-01-06", 50.20)
  expect causes([odd], [a(), Purchase { ..odd, refunded: 0.10 }])[1]
    == "b -100: Room under the cap went to earlier spending: a."
}

test "a change in another quarter isn't blamed for a revised row" {
  expect causes(
    [a(), groceries("z", "2027-04-01", 10)],
    [a(50), groceries("z", "2027-04-01", 20)],
  )[1] == "z 35: The offers or the daily files were revised."
}

test "a small refund isn't given all the blame for a revised row" {
  expect causes([a(), b()], [groceries("a", "2027-01-05", 50, 1), b()]) == [
    "a -255: 1.00 was refunded. The offers or the daily files were revised.",
    "b 100: The offers or the daily files were revised.",
  ]
}

test "a small late purchase isn't given all the blame for a cap that was lowered" {
  posted = corrections.awards_for(earnings.earn([a(), b()], sample_offers(), Map()))
  member = Member { id: "ann", purchases: [groceries("e", "2027-01-02", 1), a(), b()] }
  lowered = offers.parse(offers_json.replace("500", "100"))
  expect causes_in(plan.for_member(member, lowered, posted, false).adjustments) == [
    "e 5: First award.",
    "a -304: Room under the cap went to earlier spending: e."
      + " The offers or the daily files were revised.",
    "b -100: The offers or the daily files were revised.",
  ]
}

test "a bonus that was too small is put down to a revision, unless an earlier purchase had the room" {
  books = Purchase { ..b(), category: "books" }
  expect causes([books], [b()]) == ["b 200: {revision}"]
  expect causes([a(), books], [a(), b()]) == ["b 100: {revision}"]

  large = groceries("a", "2027-01-05", 125, refunded: 50)
  expect causes([large, books], [large, b()]) == ["b 200: {doubt}"]
}

test "a purchase that had no points at all names the refund that freed its room" {
  bonus_only = offers.parse(offers_json.replace(`"base_rate": 1,`, `"base_rate": 0,`))
  large = groceries("a", "2027-01-05", 200)
  posted = corrections.awards_for(earnings.earn([large], bonus_only, Map()))
  member = Member { id: "ann", purchases: [Purchase { ..large, refunded: 150 }, b()] }
  expect causes_in(plan.for_member(member, bonus_only, posted, false).adjustments)
    == ["a -300: 150.00 was refunded.", "b 200: First award. Refunding a freed room under the cap."]
}

test "a long list of purchases is cut short" {
  early = ["e1", "e2", "e3", "e4", "e5"].map(id => groceries(id, "2027-01-01", 10))
  expect causes([a()], early + [a()])[5]
    == "a -100: Room under the cap went to earlier spending: e1, e2, e3 and 2 more."
}

// ## Activations

test "an activation that comes with a refund is named if it still brings a bonus" {
  before = ann([a(), b()], none)
  expect causes_in(replanned(before, ann([a(30), b()], "2027-01-01")))
    == ["a 250: {activation} 30.00 was refunded.", "b 200: {activation}"]
  expect causes_in(replanned(before, ann([a(100), b()], "2027-01-01")))
    == ["a -100: 100.00 was refunded.", "b 200: {activation}"]
}

test "an activation isn't named if another purchase's bonus shows that it isn't new" {
  large = groceries("a", "2027-01-05", 150)
  before = ann([large, b()], "2027-01-01")
  expect causes_in(replanned(before, ann([Purchase { ..large, refunded: 50 }, b()], "2027-01-01")))
    == ["a -150: 50.00 was refunded.", "b 100: Refunding a freed room under the cap."]
  expect causes_in(replanned(before, ann([a(), b()], "2027-01-01")))
    == ["a -150: {revision}", "b 100: {revision}"]
  expect causes_in(replanned(before, before, offers_now: activation_json.replace("500", "700")))
    == ["a 100: {revision}", "b 100: {revision}"]

  // Here a has just the award that it would if its activation's bonus had been left waiting.
  books = Purchase { ..a(), category: "books" }
  expect causes_in(replanned(ann([books, b()], "2027-01-01"), ann([a(), b()], "2027-01-01")))
    == ["a 400: {doubt}", "b -100: {doubt}"]
}

test "the activation is named if the server's awards can't tell it from a revision" {
  books = Purchase { ..a(), category: "books" }
  expect causes_in(replanned(ann([books], "2027-01-01"), ann([a()], "2027-01-01")))
    == ["a 400: {activation}"]
}

test "a bonus that's taken back for want of an activation isn't just blamed on other files" {
  bought = [groceries("a", "2027-02-15", 150), groceries("b", "2027-02-16", 50)]
  cause = "The activations, the offers or the daily files were revised."
  expect causes_in(replanned(ann(bought, "2027-02-15"), ann(bought, "2027-02-16"), is_forced: true))
    == ["a -500: {cause}", "b 200: {cause}"]
}

// ## Drawn sales

// These tests judge a plan's reasons by working out what would have been earned without each cause.

// One bonus for both categories. Its rates are whole, so that every refund costs points and the
// causes can be told exactly.
data FlatOffer { has_double_base: Bool, bonus_rate: Few, cap: Few }

fn offer(base_rate: Rate, bonus_rate: Few, cap: Few) -> List<Offer> {
  bonus = small_bonus(bonus_rate, cap)
  var only = Offer { name: "winter", starts: date("2027-01-01"), base_rate }
  only.bonuses["groceries"] = bonus
  only.bonuses["fuel"] = bonus
  [only]
}

fn FlatOffer.offers(self) -> List<Offer> {
  offer(if @has_double_base { 2 } else { 1 }, @bonus_rate, @cap)
}

// Unlike a week's days, these are in two quarters.
table SaleDay | date: Str {
  january     | "2027-01-05"
  march       | "2027-03-05"
  april       | "2027-04-05"
}

// `kept` is what's left after all of the sale's refunds.
data SaleRow { day: SaleDay, is_fuel: Bool, kept: Few }

// A sale, and what has happened to it since the server was last brought up to date.
data Sale { row: SaleRow, refunded: Few, is_new: Bool, revised: SaleRow?, new_refund: Few }
type Sales = List<Sale> where it.size <= 6

fn purchases(sales: [Sale], is_revised: Bool, has_news: fn(Name) -> Bool) -> List<Purchase> {
  var found = List<Purchase>()
  for at, sale in sales {
    id: Name = "p{at}"
    if sale.is_new and not has_news(id) { continue }
    row = if is_revised { sale.revised else sale.row } else { sale.row }
    new_refund = if has_news(id) { sale.new_refund } else { 0 }
    found.push(Purchase {
      id,
      date: date(row.day.date),
      category: if row.is_fuel { "fuel" } else { "groceries" },
      amount: Money.units(100 * (row.kept + sale.refunded + sale.new_refund)),
      refunded: Money.units(100 * (sale.refunded + new_refund)),
    })
  }

  found
}

fn awards(bought: [Purchase], all_offers: [Offer]) -> Awards {
  corrections.awards_for(earnings.earn(bought, all_offers, Map()))
}

fn adjustments_for(bought: [Purchase], all_offers: [Offer], posted: Awards) -> List<Adjustment> {
  plan.for_member(Member { id: "ann", purchases: bought }, all_offers, posted, false).adjustments
}

// No wait could change an award's base points or its quarter.
fn shows_revision(before: Award, rescored: Award) -> Bool {
  before.base != rescored.base or before.quarter != rescored.quarter
}

test "a reason names each cause that made a difference, and no other" (
  sales: Sales,
  flat: FlatOffer,
  revised_offer: FlatOffer?,
) {
  all_offers = (revised_offer else flat).offers()
  posted = awards(purchases(sales, false, _ => false), flat.offers())
  only_revised = awards(purchases(sales, true, _ => false), all_offers)

  for adjustment in adjustments_for(purchases(sales, true, _ => true), all_offers, posted) {
    Adjustment { purchase: id, reason, .. } = adjustment
    award = adjustment.award else panic("nothing was withdrawn")
    alone = awards(purchases(sales, true, other => other == id), all_offers)[id]
    expect reason.contains("freed room") == (award.bonus > alone.bonus)
    expect reason.contains("First award") == not posted.has(id)

    before = posted.get(id) else continue
    expect reason.contains("revised") == (only_revised[id] != before)
    if shows_revision(before, only_revised[id]) { expect reason.contains("files were revised") }
    expect reason.contains("was refunded") == (alone != only_revised[id])
    expect reason.contains("earlier spending") == (award.bonus < alone.bonus)
  }
}

// Only the earliest day is before its activate_by, so an activation just covers its own day on.
fn FlatOffer.as_promotion(self) -> List<Offer> {
  var only = @offers()[0]
  bonus = only.bonuses["fuel"]
  only.promotions["everyday"] = Promotion {
    rates: Map.of_pairs([("groceries", bonus.rate), ("fuel", 1)]),
    cap: bonus.cap,
    activate_by: date("2027-02-14"),
  }

  only.bonuses.clear()
  [only]
}

test "a reason names an activation exactly if it brought a posted purchase its bonus" (
  sales: Sales,
  flat: FlatOffer,
  first: SaleDay?,
  second: SaleDay,
) {
  all_offers = flat.as_promotion()
  before = ann(purchases(sales, false, _ => false), first?.date)
  posted = corrections.awards_for(earnings.earn(before.purchases, all_offers, before.activated))
  earliest = if first is some(day) and day.date < second.date { day } else { second }
  now = ann(purchases(sales, false, _ => true), earliest.date)

  adjustments = plan.for_member(now, all_offers, posted, is_forced: false).adjustments
  for Adjustment { purchase: id, reason, award, .. } in adjustments {
    bought = now.purchases.first_where(purchase => purchase.id == id) else panic("it was bought")
    was_covered = first is some(day) and date(day.date) <= bought.date
    expect reason.starts_with("everyday was activated on {earliest.date}.")
      == (posted.has(id) and not was_covered and award?.bonus != 0)

    known: [Str] = ["First", "was activated", "was refunded", "Refunding p", "spending: p"]
    expect known.any(cause => reason.contains(cause)) and not reason.contains("revised")
  }
}

type Slot = Int where 0 <= it <= 3

// This buys the slot's purchase, or refunds some of it if it has been bought.
data Step { slot: Slot, quarters: Few, is_followed_by_run: Bool }

// A refund that costs no points isn't posted, so here the server's refunded totals fall behind.
test "if nothing was revised, each reason names a refund or a new purchase" (
  steps: List<Step>,
  base: BaseRate,
  cap: Few,
) {
  all_offers = offer(base.rate, bonus_rate: 3, cap)
  var bought = Map<Slot, Purchase>(), posted = Awards()
  for step in steps {
    amount = Money.units(25 * step.quarters)
    if edit bought.get(step.slot) is some(purchase) {
      purchase.refunded = min(purchase.refunded + amount, purchase.amount)
    } else {
      bought[step.slot] = groceries("p{step.slot}", "2027-01-05", amount + 1)
    }

    if not step.is_followed_by_run { continue }
    for adjustment in adjustments_for(bought.values(), all_offers, posted) {
      known: [Str] = ["First award", "was refunded", "Refunding p", "earlier spending: p"]
      expect known.any(cause => adjustment.reason.contains(cause))
      expect not adjustment.reason.contains("revised")
      posted[adjustment.purchase] = adjustment.award else panic("nothing was withdrawn")
    }
  }
}

// ## Drawn weeks

test "if nothing was revised, no reason says for certain that something was, whatever had to wait" (
  winter: Deal,
  spring: Deal?,
  first: [Row; 5],
  deliveries: [Delivery; 10],
) {
  var played = Week(winter, spring), has_waited = false
  for row in first { played.buy(row) }
  for delivery in deliveries {
    played.receive(delivery)
    parts = played.run(delivery.is_credits_only())
    for Adjustment { reason, .. } in parts.due + parts.waiting {
      expect not reason.contains("were revised") and (has_waited or not reason.contains("revised"))

      known: [Str] = [
        "First award", "was activated", "was refunded", "Refunding p", "spending: p", "had to wait",
      ]
      expect known.any(cause => reason.contains(cause))
    }

    has_waited = not parts.waiting.is_empty() or (has_waited and delivery.is_credits_only())
  }
}
