// Says why each of a member's corrections is needed, in words that can be read out to the member.
//
// An award changes in two steps. It's rescored under the rows and offers as they are now, and then
// the new activations, refunds and purchases take effect. So neither is blamed for what the other
// did.
import time
import ./corrections { Award, Awards }
import ./earnings { Earning, Pool }
import ./offers { Bonus, Terms }
import ./units { Money, Name, Points, Rate, points_at, quarter_of }

// What's known of a pool's purchases ahead of the one that's being explained.
data Earlier { shifts: Shifts = Shifts {}, leeway: Leeway = Leeway {} }

// A reason names this many purchases and counts the rest, so that it stays short.
const max_named = 3

pub const withdrawn = "The purchase is no longer in the daily files."

// Returns a reason for each of the earnings whose purchase is in `adjusted`. `earned` has to be in
// the order in which the purchases use up the caps, since a change in one purchase's bonus is
// explained by what happened to earlier ones.
pub fn explain(posted: Awards, earned: [Earning], adjusted: Set<Name>) -> Map<Name, Text> {
  claim every _, reason in result { not reason.is_empty() }

  activated_by = known_activations(posted, earned)
  var pools = Map<Pool, Earlier>(), explained = Map<Name, Text>()
  for earning in earned {
    id = earning.purchase.id
    pool = earning.pool()
    edit earlier = pools.get_or_insert(pool, Earlier {})
    room = earlier.shifts.room_for(earning)
    past = posted.get(id).map(award => Past.new(award, earning, room, activated_by.get(pool)))
    if adjusted.has(id) {
      explained[id] = "{earlier.causes(earning, past).join(" ")} {calculation(earning)}"
    }

    earlier.shifts.add(earning, past)
    earlier.leeway.add(earning, past?.award)
  }

  explained
}

fn Earlier.causes(self, earning: Earning, past: Past?) -> List<Text> {
  has_gained_room = earning.bonus > @shifts.room_for(earning)
  some(Past { award, rescored, activation }) = past else {
    return if has_gained_room { ["First award.", @shifts.freed_room()] } else { ["First award."] }
  }

  var causes = List<Text>()
  if activation is some(sentence) and earning.bonus > 0 { causes.push(sentence) }
  if earning.base < rescored.base or earning.full_bonus < rescored.bonus {
    causes.push("{earning.purchase.refunded - rescored.refunded} was refunded.")
  }

  if has_gained_room { causes.push(@shifts.freed_room()) }
  if earning.bonus < min(rescored.bonus, earning.full_bonus) {
    causes.push("Room under the cap went to earlier spending: {listed(@shifts.used_by)}.")
  }

  if rescored != award { causes.push(@revision(award, earning)) }
  causes
}

// The sentence for an award that changed when it was rescored.
fn Earlier.revision(self, award: Award, earning: Earning) -> Str {
  if not @leeway.rules_out_wait(award, earning) {
    "Something was revised, or another adjustment had to wait for sign-off."
  } else if @shifts.has_lost_cover or has_lost_cover(award, earning) {
    "The activations, the offers or the daily files were revised."
  } else {
    "The offers or the daily files were revised."
  }
}

// ## Rescoring an award

// A posted purchase's award, and the same once it's rescored. If `activation` names a new one, the
// rescored award has no bonus yet.
data Past { award: Award, rescored: Award, activation: Text? }

fn Past.new(award: Award, earning: Earning, room: Points, activated_by: time.Date?) -> Past {
  activation = new_activation(earning.terms, activated_by)
  rescored = rescore(award, earning, room: if activation is none { room } else { 0 })
  Past { award, rescored, activation }
}

// Returns what the award would be under the purchase's row and offer as they are now, with no new
// refund, and with this much room under the cap. If it could be the same award, it is.
fn rescore(award: Award, earning: Earning, room: Points) -> Award {
  Earning { purchase, terms, .. } = earning
  refunded = min(award.refunded, purchase.refunded)
  net_amount = purchase.amount - refunded
  base = points_at(net_amount, terms.base_rate)

  // The server isn't told of a refund that costs no points, and such a refund can still keep a
  // purchase from using room that's freed later. So its bonus may rightly be as low as this.
  least_amount = max(least_amount_for(base, terms.base_rate), purchase.net_amount())
  least = points_at(least_amount, terms.bonus.rate)
  most = points_at(net_amount, terms.bonus.rate)
  bonus = min(award.bonus.clamp(least, most), room)
  Award { quarter: quarter_of(purchase.date), refunded, base, bonus }
}

fn least_amount_for(points: Points, rate: Rate) -> Money {
  if rate == 0 { 0 } else { Money.units((points * 10_000).ceil_div(rate.units)) }
}

// The server isn't told of activations, but a bonus shows that there was one by its purchase's
// deadline. This returns the earliest such day for each pool. One pool says nothing of another,
// since --since can leave a quarter behind.
fn known_activations(posted: Awards, earned: [Earning]) -> Map<Pool, time.Date> {
  var activated_by = Map<Pool, time.Date>()
  for earning in earned {
    deadline = earning.terms.promotion?.deadline else continue
    if posted.get(earning.purchase.id) is some(award) and award.bonus > 0 {
      edit earliest = activated_by.get_or_insert(earning.pool(), deadline)
      earliest = min(earliest, deadline)
    }
  }

  activated_by
}

// Names the activation that covers a posted purchase, unless the server's awards show that it was
// covered already. One that has a bonus shows that by itself.
fn new_activation(terms: Terms, activated_by: time.Date?) -> Text? {
  standing = try terms.promotion
  deadline = try standing.deadline
  if not standing.is_covered() or (activated_by is some(day) and day <= deadline) { return none }
  "{standing.name} was activated on {try standing.activated_on}."
}

fn has_lost_cover(award: Award, earning: Earning) -> Bool {
  award.bonus > 0 and earning.terms.promotion?.is_covered() == false
}

// ## Where the room under a cap has gone

type Shifts {
  used: Points = 0,  // the bonus of the awards that the server has, once they're rescored
  freed_by: List<Name> = [],  // the purchases whose refunds have freed room under the cap
  used_by: List<Name> = [],  // the new or newly covered purchases that have used some
  has_lost_cover: Bool = false,  // a purchase has a bonus on the server, and is no longer covered
}

// The room that the purchase has once the earlier awards are rescored.
fn Shifts.room_for(self, earning: Earning) -> Points { max(earning.terms.bonus.cap - @used, 0) }

fn Shifts.freed_room(self) -> Text { "Refunding {listed(@freed_by)} freed room under the cap." }

fn Shifts.add(edit self, earning: Earning, past: Past?) {
  is_new_spending = past is none or past?.activation is not none
  if is_new_spending and earning.bonus > 0 { @used_by.push(earning.purchase.id) }

  some(Past { award, rescored, .. }) = past else return
  @used += rescored.bonus
  if earning.full_bonus < rescored.bonus { @freed_by.push(earning.purchase.id) }
  if has_lost_cover(award, earning) { @has_lost_cover = true }
}

// ## Telling a revision from a wait

// With --credits-only, a purchase can be posted with less than its room, because an earlier one
// that had the rest was waiting. So if nothing was revised, all that's known of the bonus that was
// ahead of it then is this range.
type Leeway {
  least_used: Points = 0,  // the earlier awards' bonus, each as near as a wait could have left it
  most_used: Points = 0,  // the bonus that the earlier purchases would earn with no refunds
  has_revised_bonus: Bool = false,  // an earlier award has a bonus that no wait could have left
}
  claim @least_used <= @most_used

// True if no wait can explain the award, or the bonus of an earlier one in its pool.
fn Leeway.rules_out_wait(self, award: Award, earning: Earning) -> Bool {
  @has_revised_bonus or @nearest(award, earning) != award
}

// Of the awards that a wait could have left the purchase with, returns the nearest to this one.
fn Leeway.nearest(self, award: Award, earning: Earning) -> Award {
  // In particular, the range of room is never empty.
  claim never panics

  cap = earning.terms.bonus.cap

  // It may also have no bonus because its activation's was waiting.
  may_predate_activation = award.bonus == 0 and earning.terms.promotion?.deadline is not none
  least_room = if may_predate_activation { 0 } else { max(cap - @most_used, 0) }
  most_room = max(cap - @least_used, 0)
  rescore(award, earning, room: award.bonus.clamp(least_room, most_room))
}

fn Leeway.add(edit self, earning: Earning, posted: Award?) {
  if posted is some(award) {
    bonus = @nearest(award, earning).bonus
    @least_used += bonus
    if bonus != award.bonus { @has_revised_bonus = true }
  }

  Bonus { rate, cap } = earning.terms.bonus
  @most_used += min(points_at(earning.purchase.amount, rate), max(cap - @most_used, 0))
}

// ## Words

fn listed(purchases: [Name]) -> Text {
  named = purchases.first_items(max_named).join(", ")
  if purchases.size > max_named { "{named} and {purchases.size - max_named} more" } else { named }
}

fn calculation(earning: Earning) -> Text {
  Earning { purchase, terms, base, full_bonus, bonus } = earning
  var text = "{purchase.amount} of {purchase.category} on {purchase.date}"
  if purchase.refunded > 0 { text += ", less {purchase.refunded} refunded," }
  text += " earns {base} base at {times(terms.base_rate)}"
  if terms.bonus.rate > 0 { text += " and {bonus} bonus at {times(terms.bonus.rate)}" }
  if bonus < full_bonus {
    text += " ({full_bonus} but for the cap of {terms.bonus.cap})"
  }

  text += " under the offer {terms.offer}"
  text + match terms.promotion {
    none => "."
    some(standing) if standing.is_covered() => ", in the promotion {standing.name}."
    some(standing) => ". {standing.name} wasn't activated for it."
  }
}

fn times(rate: Rate) -> Text { "{rate.text().without_trailing_zeros()}x" }
