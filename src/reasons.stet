// Says why each of a member's corrections is needed, in words that can be read out to the member.
import time
import ./corrections { Award, Awards }
import ./earnings { Earning, Pool }
import ./offers { Bonus, Terms }
import ./units { Money, Name, Points, Rate, points_at, quarter_of }

// What has happened in a pool before the purchase that's being explained.
type Shifts {
  used: Points = 0,  // the bonus of the awards that the server has, once they're rescored
  freed_by: List<Name> = [],  // the purchases whose refunds have freed room under the cap
  used_by: List<Name> = [],  // the new or newly covered purchases that have used some
  has_lost_cover: Bool = false,  // a purchase has a bonus on the server, and is no longer covered
  least_used: Points = 0,  // like `used`, but a bonus that a wait could have left isn't rescored
  most_used: Points = 0,  // the bonus that the purchases would earn with no refunds
  has_revised_bonus: Bool = false,  // an award has a bonus that no wait could have left
}
  claim @least_used <= @most_used

// A reason names this many purchases and counts the rest, so that it stays short.
const max_named = 3

pub const withdrawn = "The purchase is no longer in the daily files."

const revised_or_waited = "Something was revised, or another adjustment had to wait for sign-off."

// Returns a reason for each of the earnings whose purchase is in `adjusted`. `earned` has to be in
// the order in which the purchases use up the caps, since a change in one purchase's bonus is
// explained by what happened to earlier ones.
pub fn explain(held: Awards, earned: [Earning], adjusted: Set<Name>) -> Map<Name, Text> {
  claim every _, reason in result { not reason.is_empty() }

  activated_by = known_activations(held, earned)
  var pools = Map<Pool, Shifts>(), explained = Map<Name, Text>()
  for earning in earned {
    id = earning.purchase.id
    pool = earning.pool()
    edit shifts = pools.get_or_insert(pool, Shifts {})
    causes = shifts.causes(held.get(id), earning, activated_by.get(pool))
    if adjusted.has(id) { explained[id] = "{causes.join(" ")} {calculation(earning)}" }
  }

  explained
}

// The server isn't told of activations, but a bonus shows that there was one by its purchase's
// deadline. This returns the earliest such day for each pool. One pool says nothing of another,
// since --since can leave a quarter behind.
fn known_activations(held: Awards, earned: [Earning]) -> Map<Pool, time.Date> {
  var activated_by = Map<Pool, time.Date>()
  for earning in earned {
    deadline = earning.terms.promotion?.deadline else continue
    if held.get(earning.purchase.id) is some(award) and award.bonus > 0 {
      edit earliest = activated_by.get_or_insert(earning.pool(), deadline)
      earliest = min(earliest, deadline)
    }
  }

  activated_by
}

// Names the activation that covers a posted purchase, unless the server's awards show that it was
// covered already. One that has a bonus shows that by itself.
fn new_activation(terms: Terms, activated_by: time.Date?) -> Text? {
  standing = try terms.promotion
  deadline = try standing.deadline
  if not standing.is_covered() or (activated_by is some(day) and day <= deadline) { return none }
  "{standing.name} was activated on {try standing.activated_on}."
}

// An award changes in two steps. It's rescored under the rows and offers as they are now, and then
// the new activations, refunds and purchases take effect. So neither is blamed for what the other
// did.
fn Shifts.causes(
  edit self,
  held: Award?,
  earning: Earning,
  activated_by: time.Date?,
) -> List<Text> {
  purchase = earning.purchase
  room = max(earning.terms.bonus.cap - @used, 0)
  is_surely_revised = @rules_out_wait(held, earning)
  var causes = List<Text>()
  award = held else {
    causes.push("First award.")
    if earning.bonus > room { causes.push(@freed_room()) }
    if earning.bonus > 0 { @used_by.push(purchase.id) }
    return causes
  }

  var before = rescored(award, earning, room, room)
  if new_activation(earning.terms, activated_by) is some(activation) {
    before.bonus = 0
    if earning.bonus > 0 {
      causes.push(activation)
      @used_by.push(purchase.id)
    }
  }

  if earning.base < before.base or earning.full_bonus < before.bonus {
    causes.push("{purchase.refunded - before.refunded} was refunded.")
  }

  if earning.bonus > room { causes.push(@freed_room()) }
  if earning.bonus < min(before.bonus, earning.full_bonus) {
    causes.push("Room under the cap went to earlier spending: {listed(@used_by)}.")
  }

  if award.bonus > 0 and earning.terms.promotion?.is_covered() == false { @has_lost_cover = true }
  if before != award {
    causes.push(if is_surely_revised { @revision() } else { revised_or_waited })
  }

  @used += before.bonus
  if earning.full_bonus < before.bonus { @freed_by.push(purchase.id) }
  causes
}

// With --credits-only, a purchase can be posted with less than its room, because an earlier one
// that had the rest was waiting. It can also have no bonus because its activation's was waiting.
// This is true if that can't explain the purchase's award, or the bonus of an earlier one in its
// pool.
fn Shifts.rules_out_wait(edit self, held: Award?, earning: Earning) -> Bool {
  Bonus { rate, cap } = earning.terms.bonus
  var least_room = max(cap - @most_used, 0)
  @most_used += min(points_at(earning.purchase.amount, rate), least_room)

  award = held else return false
  if award.bonus == 0 and earning.terms.promotion?.deadline is not none { least_room = 0 }
  nearest = rescored(award, earning, least_room, max(cap - @least_used, 0))
  @least_used += nearest.bonus
  if nearest.bonus != award.bonus { @has_revised_bonus = true }
  nearest != award or @has_revised_bonus
}

fn Shifts.freed_room(self) -> Text { "Refunding {listed(@freed_by)} freed room under the cap." }

fn Shifts.revision(self) -> Text {
  subject = if @has_lost_cover { "activations, the offers" } else { "offers" }
  "The {subject} or the daily files were revised."
}

// Returns what the award would be under the purchase's row and offer as they are now, with no new
// refund, and with room under the cap in this range. If it could be the same award, it is.
fn rescored(award: Award, earning: Earning, least_room: Points, most_room: Points) -> Award {
  proved require least_room <= most_room

  Earning { purchase, terms, .. } = earning
  refunded = min(award.refunded, purchase.refunded)
  net_amount = purchase.amount - refunded
  base = points_at(net_amount, terms.base_rate)

  // The server isn't told of a refund that costs no points, and such a refund can still keep a
  // purchase from using room that's freed later. So its bonus may rightly be as low as this.
  least_amount = max(least_amount_for(base, terms.base_rate), purchase.net_amount())
  least = min(points_at(least_amount, terms.bonus.rate), least_room)
  most = min(points_at(net_amount, terms.bonus.rate), most_room)
  Award {
    quarter: quarter_of(purchase.date),
    refunded,
    base,
    bonus: award.bonus.clamp(least, most),
  }
}

fn least_amount_for(points: Points, rate: Rate) -> Money {
  if rate == 0 { 0 } else { Money.units((points * 10_000).ceil_div(rate.units)) }
}

fn listed(purchases: [Name]) -> Text {
  named = purchases.first_items(max_named).join(", ")
  if purchases.size > max_named { "{named} and {purchases.size - max_named} more" } else { named }
}

fn calculation(earning: Earning) -> Text {
  Earning { purchase, terms, base, full_bonus, bonus } = earning
  var text = "{purchase.amount} of {purchase.category} on {purchase.date}"
  if purchase.refunded > 0 { text += ", less {purchase.refunded} refunded," }
  text += " earns {base} base at {times(terms.base_rate)}"
  if terms.bonus.rate > 0 { text += " and {bonus} bonus at {times(terms.bonus.rate)}" }
  if bonus < full_bonus {
    text += " ({full_bonus} but for the cap of {terms.bonus.cap})"
  }

  text += " under the offer {terms.offer}"
  text + match terms.promotion {
    none => "."
    some(standing) if standing.is_covered() => ", in the promotion {standing.name}."
    some(standing) => ". {standing.name} wasn't activated for it."
  }
}

fn times(rate: Rate) -> Text { "{rate.text().without_trailing_zeros()}x" }
