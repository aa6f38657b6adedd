// These tests judge a plan's reasons by working out what would have been earned without each cause.
import ./corrections { Award, Awards }
import ./earnings { Purchase }
import ./history { Member }
import ./offers { Offer, Promotion }
import ./plan { Adjustment }
import ./samples { date }
import ./units { Money, Name, Rate }
import ./week { BaseRate, Deal, Delivery, Few, Row, Week, small_bonus }

// One bonus for both categories. Its rates are whole, so that every refund costs points and the
// causes can be told exactly.
data FlatOffer { has_double_base: Bool, bonus_rate: Few, cap: Few }

fn offer(base_rate: Rate, bonus_rate: Few, cap: Few) -> List<Offer> {
  bonus = small_bonus(bonus_rate, cap)
  var only = Offer { name: "winter", starts: date("2027-01-01"), base_rate }
  only.bonuses["groceries"] = bonus
  only.bonuses["fuel"] = bonus
  [only]
}

fn FlatOffer.offers(self) -> List<Offer> {
  offer(if @has_double_base { 2 } else { 1 }, @bonus_rate, @cap)
}

// Unlike a week's days, these are in two quarters.
table SaleDay | date: Str {
  january     | "2027-01-05"
  march       | "2027-03-05"
  april       | "2027-04-05"
}

// `kept` is what's left after all of the sale's refunds.
data SaleRow { day: SaleDay, is_fuel: Bool, kept: Few }

// A sale, and what has happened to it since the server was last brought up to date.
data Sale { row: SaleRow, refunded: Few, is_new: Bool, revised: SaleRow?, new_refund: Few }
type Sales = List<Sale> where it.size <= 6

fn purchases(sales: [Sale], is_revised: Bool, has_news: fn(Name) -> Bool) -> List<Purchase> {
  var found = List<Purchase>()
  for at, sale in sales {
    id: Name = "p{at}"
    if sale.is_new and not has_news(id) { continue }
    row = if is_revised { sale.revised else sale.row } else { sale.row }
    new_refund = if has_news(id) { sale.new_refund } else { 0 }
    found.push(Purchase {
      id,
      date: date(row.day.date),
      category: if row.is_fuel { "fuel" } else { "groceries" },
      amount: Money.units(100 * (row.kept + sale.refunded + sale.new_refund)),
      refunded: Money.units(100 * (sale.refunded + new_refund)),
    })
  }

  found
}

fn awards(bought: [Purchase], all_offers: [Offer]) -> Awards {
  corrections.awards_for(earnings.earn(bought, all_offers, Map()))
}

fn planned(bought: [Purchase], all_offers: [Offer], posted: Awards) -> List<Adjustment> {
  plan.for_member(Member { id: "ann", purchases: bought }, all_offers, posted, false).adjustments
}

// No wait could change an award's base points or its quarter.
fn shows_revision(before: Award, rescored: Award) -> Bool {
  before.base != rescored.base or before.quarter != rescored.quarter
}

test "a reason names each cause that made a difference, and no other" (
  sales: Sales,
  flat: FlatOffer,
  revised_offer: FlatOffer?,
) {
  all_offers = (revised_offer else flat).offers()
  posted = awards(purchases(sales, false, _ => false), flat.offers())
  only_revised = awards(purchases(sales, true, _ => false), all_offers)

  for adjustment in planned(purchases(sales, true, _ => true), all_offers, posted) {
    Adjustment { purchase: id, reason, .. } = adjustment
    award = adjustment.award else panic("nothing was withdrawn")
    alone = awards(purchases(sales, true, other => other == id), all_offers)[id]
    expect reason.contains("freed room") == (award.bonus > alone.bonus)
    expect reason.contains("First award") == not posted.has(id)

    before = posted.get(id) else continue
    expect reason.contains("revised") == (only_revised[id] != before)
    if shows_revision(before, only_revised[id]) { expect reason.contains("files were revised") }
    expect reason.contains("was refunded") == (alone != only_revised[id])
    expect reason.contains("earlier spending") == (award.bonus < alone.bonus)
  }
}

// Only the earliest day is before its activate_by, so an activation just covers its own day on.
fn FlatOffer.as_promotion(self) -> List<Offer> {
  var only = @offers()[0]
  bonus = only.bonuses["fuel"]
  only.promotions["everyday"] = Promotion {
    rates: Map.of_pairs([("groceries", bonus.rate), ("fuel", 1)]),
    cap: bonus.cap,
    activate_by: date("2027-02-14"),
  }

  only.bonuses.clear()
  [only]
}

fn member(bought: [Purchase], activated_on: SaleDay?) -> Member {
  var ann = Member { id: "ann", purchases: bought }
  if activated_on is some(day) { ann.activated["everyday"] = date(day.date) }
  ann
}

test "a reason names an activation exactly if it brought a posted purchase its bonus" (
  sales: Sales,
  flat: FlatOffer,
  first: SaleDay?,
  second: SaleDay,
) {
  all_offers = flat.as_promotion()
  before = member(purchases(sales, false, _ => false), first)
  posted = corrections.awards_for(earnings.earn(before.purchases, all_offers, before.activated))
  earliest = if first is some(day) and day.date < second.date { day } else { second }
  now = member(purchases(sales, false, _ => true), earliest)

  adjustments = plan.for_member(now, all_offers, posted, is_forced: false).adjustments
  for Adjustment { purchase: id, reason, award, .. } in adjustments {
    bought = now.purchases.first_where(purchase => purchase.id == id) else panic("it was bought")
    was_covered = first is some(day) and date(day.date) <= bought.date
    expect reason.starts_with("everyday was activated on {earliest.date}.")
      == (posted.has(id) and not was_covered and award?.bonus != 0)

    causes: [Str] = ["First", "was activated", "was refunded", "Refunding p", "spending: p"]
    expect causes.any(cause => reason.contains(cause)) and not reason.contains("revised")
  }
}

type Slot = Int where 0 <= it <= 3

// This buys the slot's purchase, or refunds some of it if it has been bought.
data Step { slot: Slot, quarters: Few, is_followed_by_run: Bool }

// A refund that costs no points isn't posted, so here the server's refunded totals fall behind.
test "if nothing was revised, each reason names a refund or a new purchase" (
  steps: List<Step>,
  base: BaseRate,
  cap: Few,
) {
  all_offers = offer(base.rate, bonus_rate: 3, cap)
  var bought = Map<Slot, Purchase>(), posted = Awards()
  for step in steps {
    amount = Money.units(25 * step.quarters)
    if edit bought.get(step.slot) is some(purchase) {
      purchase.refunded = min(purchase.refunded + amount, purchase.amount)
    } else {
      bought[step.slot] = samples.groceries("p{step.slot}", "2027-01-05", amount + 1)
    }

    if not step.is_followed_by_run { continue }
    for adjustment in planned(bought.values(), all_offers, posted) {
      causes: [Str] = ["First award", "was refunded", "Refunding p", "earlier spending: p"]
      expect causes.any(cause => adjustment.reason.contains(cause))
      expect not adjustment.reason.contains("revised")
      posted[adjustment.purchase] = adjustment.award else panic("nothing was withdrawn")
    }
  }
}

test "if nothing was revised, no reason says for certain that something was, whatever had to wait" (
  winter: Deal,
  spring: Deal?,
  first: [Row; 5],
  deliveries: [Delivery; 10],
) {
  var played = Week(winter, spring), has_waited = false
  for row in first { played.buy(row) }
  for delivery in deliveries {
    played.receive(delivery)
    parts = played.run(delivery.is_credits_only())
    for Adjustment { reason, .. } in parts.due + parts.waiting {
      expect not reason.contains("were revised") and (has_waited or not reason.contains("revised"))

      causes: [Str] = [
        "First award", "was activated", "was refunded", "Refunding p", "spending: p", "had to wait",
      ]
      expect causes.any(cause => reason.contains(cause))
    }

    has_waited = not parts.waiting.is_empty() or (has_waited and delivery.is_credits_only())
  }
}
