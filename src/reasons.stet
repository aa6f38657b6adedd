// Says why each of a member's corrections is needed, in words that can be read out to the member.
import ./corrections { Award, Awards }
import ./earnings { Earning, Pool }
import ./units { Money, Name, Points, Rate, points_at, quarter_of }

// What has happened in a pool before the purchase that's being explained.
data Shifts {
  used: Points = 0,           // the bonus of the awards that the server has, once they're rescored
  freed_by: List<Name> = [],  // the purchases whose refunds have freed room under the cap
  used_by: List<Name> = [],   // the new purchases that have used some
}

// A reason names this many purchases and counts the rest, so that it stays short.
const max_named = 3

pub const withdrawn = "The purchase is no longer in the daily files."

// Returns a reason for each of the earnings whose purchase is in `adjusted`. `earned` has to be in
// the order in which the purchases use up the caps, since a change in one purchase's bonus is
// explained by what happened to earlier ones.
pub fn explain(held: Awards, earned: [Earning], adjusted: Set<Name>) -> Map<Name, Text> {
  claim every _, reason in result { not reason.is_empty() }

  var pools = Map<Pool, Shifts>(), explained = Map<Name, Text>()
  for earning in earned {
    id = earning.purchase.id
    edit shifts = pools.get_or_insert(earning.pool(), Shifts {})
    causes = shifts.causes(held.get(id), earning)
    if adjusted.has(id) { explained[id] = "{causes.join(" ")} {calculation(earning)}" }
  }

  explained
}

// An award changes in two steps. It's rescored under the rows and offers as they are now, and then
// the new refunds and purchases take effect. So neither is blamed for what the other did.
fn Shifts.causes(edit self, held: Award?, earning: Earning) -> List<Text> {
  purchase = earning.purchase
  room = max(earning.terms.bonus.cap - @used, 0)
  var causes = List<Text>()
  award = held else {
    causes.push("First award.")
    if earning.bonus > room { causes.push(@freed_room()) }
    if earning.bonus > 0 { @used_by.push(purchase.id) }
    return causes
  }

  before = rescored(award, earning, room)
  if earning.base < before.base or earning.full_bonus < before.bonus {
    causes.push("{purchase.refunded - before.refunded} was refunded.")
  }

  if earning.bonus > room { causes.push(@freed_room()) }
  if earning.bonus < min(before.bonus, earning.full_bonus) {
    causes.push("Room under the cap went to earlier spending: {listed(@used_by)}.")
  }

  if before != award { causes.push("The offers or the daily files were revised.") }

  @used += before.bonus
  if earning.full_bonus < before.bonus { @freed_by.push(purchase.id) }
  causes
}

fn Shifts.freed_room(self) -> Text { "Refunding {listed(@freed_by)} freed room under the cap." }

// Returns what the award would be under the purchase's row and offer as they are now, with this
// much room under the cap and no new refund. That's the same award, unless something was revised.
fn rescored(award: Award, earning: Earning, room: Points) -> Award {
  Earning { purchase, terms, .. } = earning
  refunded = min(award.refunded, purchase.refunded)
  net_amount = purchase.amount - refunded
  base = points_at(net_amount, terms.base_rate)

  // The server isn't told of a refund that costs no points, and such a refund can still keep a
  // purchase from using room that's freed later. So its bonus may rightly be as low as this.
  least_amount = max(least_amount_for(base, terms.base_rate), purchase.net_amount())
  least = min(points_at(least_amount, terms.bonus.rate), room)
  most = min(points_at(net_amount, terms.bonus.rate), room)
  Award {
    quarter: quarter_of(purchase.date),
    refunded,
    base,
    bonus: award.bonus.clamp(least, most),
  }
}

fn least_amount_for(points: Points, rate: Rate) -> Money {
  if rate == 0 { 0 } else { Money.units((points * 10_000).ceil_div(rate.units)) }
}

fn listed(purchases: [Name]) -> Text {
  named = purchases.first_items(max_named).join(", ")
  if purchases.size > max_named { "{named} and {purchases.size - max_named} more" } else { named }
}

fn calculation(earning: Earning) -> Text {
  Earning { purchase, terms, base, full_bonus, bonus } = earning
  var text = "{purchase.amount} of {purchase.category} on {purchase.date}"
  if purchase.refunded > 0 { text += ", less {purchase.refunded} refunded," }
  text += " earns {base} base at {times(terms.base_rate)}"
  if terms.bonus.rate > 0 { text += " and {bonus} bonus at {times(terms.bonus.rate)}" }
  if bonus < full_bonus {
    text += " ({full_bonus} but for the cap of {terms.bonus.cap})"
  }

  text += " under the offer {terms.offer}"
  text + match terms.promotion {
    none => "."
    some(standing) if standing.is_covered() => ", in the promotion {standing.name}."
    some(standing) => ". {standing.name} wasn't activated for it."
  }
}

fn times(rate: Rate) -> Text { "{rate.text().without_trailing_zeros()}x" }
