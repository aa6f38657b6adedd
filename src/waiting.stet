// Decides which of a member's adjustments wait for sign-off, in a run with --credits-only.
part proofs/waiting

import ./caps { Share }
import ./corrections { Award, Awards }
import ./earnings { Earning, Pool }
import ./history { Member }
import ./offers { Offer, Terms }
import ./plan { Adjustment }
import ./units { Money, Name, points_at, quarter_of }

pub data Split { due: List<Adjustment>, waiting: List<Adjustment> = [] }

// True if each planned adjustment is either due or waiting, just as it was planned.
pub spec fn divides(planned: [Adjustment], parts: Split) -> Bool {
  parts.due.all_distinct(adjustment => adjustment.purchase)
    and every adjustment in parts.due + parts.waiting { planned.has(adjustment) }
    and every adjustment in planned { parts.due.has(adjustment) != parts.waiting.has(adjustment) }
}

// The bonus that a purchase has on the server once all that's due has been posted.
spec fn bonus_after(earning: Earning, posted: Awards, waiting: [Name]) -> Int {
  if waiting.has(earning.purchase.id) { plan.posted_bonus(posted, earning) } else { earning.bonus }
}

// True if the purchase has earned more bonus than the server has for it in that quarter.
spec fn raises_bonus(id: Name, posted: Awards, earned: [Earning]) -> Bool {
  any earning in earned {
    earning.purchase.id == id and earning.bonus > plan.posted_bonus(posted, earning)
  }
}

// True if no purchase's bonus rises, or if the pool ends within the highest of their caps.
spec fn is_within_cap(pooled: [Earning], posted: Awards, waiting: [Name]) -> Bool {
  pooled.all(earning => bonus_after(earning, posted, waiting) <= plan.posted_bonus(posted, earning))
    or any highest in pooled {
      pooled.sum(earning => bonus_after(earning, posted, waiting)) <= highest.terms.offered().cap
    }
}

spec fn keeps_cap(pool: Pool, posted: Awards, earned: [Earning], waiting: [Name]) -> Bool {
  is_within_cap(earned.filter(earning => earning.pool() == pool), posted, waiting)
}

// An adjustment waits if it takes points away. So does one whose bonus needs room that a waiting
// award still holds, since the server would otherwise be over the cap until sign-off. `planned`
// has to be the plan that turns `posted` into `earned`.
pub fn split(planned: [Adjustment], posted: Awards, earned: [Earning]) -> Split {
  proved require planned.all_distinct(adjustment => adjustment.purchase)
  proved require plan.misses_no_bonus(posted, planned, earned)

  // **Nothing that's due takes points away.**
  claim every adjustment in result.due { adjustment.points >= 0 }

  claim divides(planned, result)

  // A credit only waits if it raises its bonus, and something of the member's is being taken back.
  claim every adjustment in result.waiting {
    adjustment.points < 0
      or (planned.any(other => other.points < 0)
        and raises_bonus(adjustment.purchase, posted, earned))
  }

  // **What's posted while something waits doesn't take a pool past its cap.**
  claim if not result.waiting.is_empty() {
    every pool: Pool {
      keeps_cap(pool, posted, earned, result.waiting.map(adjustment => adjustment.purchase))
    }
  }

  debits = planned.filter(adjustment => adjustment.points < 0)
  if debits.is_empty() { return Split { due: planned } }

  unplaced = unplaced_awards(posted, earned)
  var waiting = Set.of(debits.map(adjustment => copy adjustment.purchase))

  // A credit that has to wait leaves its old award behind, which may be under another cap.
  loop {
    more = also_waiting(posted, earned, unplaced, waiting)
    if more.is_empty() { break }
    waiting.extend(more)
  }

  parts = Split {
    due: planned.filter(adjustment => not waiting.has(adjustment.purchase)),
    waiting: planned.filter(adjustment => waiting.has(adjustment.purchase)),
  }

  spec noted = parts.waiting.map(adjustment => adjustment.purchase)
  prove every earning in earned {
    bonus_after(earning, posted, noted) == bonus_after(earning, posted, waiting.keys())
  }

  prove every pool: Pool { keeps_cap(pool, posted, earned, noted) } by {
    same_bonuses(earned.filter(earning => earning.pool() == pool), posted, waiting.keys(), noted)
  }

  parts
}

// Returns the other purchases that have to wait for room, if those in `waiting` keep their awards.
fn also_waiting(
  posted: Awards,
  earned: [Earning],
  unplaced: Awards,
  waiting: Set<Name>,
) -> List<Name> {
  claim every id in result { raises_bonus(id, posted, earned) }

  claim if result.is_empty() {
    every pool: Pool { keeps_cap(pool, posted, earned, waiting.keys()) }
  }

  unplaced_waiting = unplaced.filter((id, _) => waiting.has(id))
  var found = List<Name>()
  for pool, pooled in earned.group_by(earning => earning.pool()) {
    shares = shares_of(pooled, posted, waiting)
    if shares.any(share => share.gain > 0) {
      found.append(caps.crowded_out(shares, bonus_from_elsewhere(pool, pooled, unplaced_waiting)))
    }

    prove if found.is_empty() { is_within_cap(pooled, posted, waiting.keys()) }
  }

  found
}

fn shares_of(pooled: [Earning], posted: Awards, waiting: Set<Name>) -> List<Share> {
  claim every share in result {
    share.gain == 0 or raises_bonus(share.purchase, posted, pooled)
  }

  claim every taken: Int {
    if taken >= 0 and caps.total_fits(result, taken) {
      is_within_cap(pooled, posted, waiting.keys())
    }
  }

  shares = pooled.map(earning => share_of(earning, posted, waiting))
  prove caps.total(shares) == pooled.sum(earning => bonus_after(earning, posted, waiting.keys()))
  shares
}

// An unplaced award counts toward each cap in its quarter. Its purchase's own pool has it already,
// as a share.
fn bonus_from_elsewhere(pool: Pool, pooled: [Earning], unplaced: Awards) -> Int {
  claim result >= 0

  own = Set.of(pooled.map(earning => copy earning.purchase.id))
  others = unplaced.filter((id, award) => award.quarter == pool.quarter and not own.has(id))
  others.values().sum(award => Int(award.bonus))
}

fn share_of(earning: Earning, posted: Awards, waiting: Set<Name>) -> Share {
  purchase = earning.purchase.id
  cap = earning.terms.offered().cap
  had = award_in_quarter(posted, earning)?.bonus else 0
  if waiting.has(purchase) { return Share { purchase, cap, kept: had, gain: 0 } }

  kept = min(had, earning.bonus)
  Share { purchase, cap, kept, gain: earning.bonus - kept }
}

fn award_in_quarter(posted: Awards, earning: Earning) -> Award? {
  award = try posted.get(earning.purchase.id)
  if award.quarter == quarter_of(earning.purchase.date) { award } else { none }
}

// The server doesn't say which pool an award's bonus came from, so it's taken to be the one that
// the files now have its purchase in. An award is unplaced if that can't be relied on.
fn unplaced_awards(posted: Awards, earned: [Earning]) -> Awards {
  var placed = Set<Name>()
  for _, pooled in earned.group_by(earning => earning.pool()) {
    if is_overfull(pooled, posted) { continue }
    for earning in pooled {
      award = award_in_quarter(posted, earning) else continue
      if not is_too_large(award, earning.terms) { placed.add(earning.purchase.id) }
    }
  }

  posted.filter((id, _) => not placed.has(id))
}

// True if the server has more bonus for the pool's purchases than the highest of their caps.
fn is_overfull(pooled: [Earning], posted: Awards) -> Bool {
  used = pooled.sum(earning => Int(award_in_quarter(posted, earning)?.bonus else 0))
  pooled.all(earning => used > earning.terms.offered().cap)
}

// True if no amount with these base points earns so much bonus. The purchase's own amount is no
// guide, since revising that doesn't change its pool. Nor is a bonus that's too small, since an
// adjustment that's still waiting may have had its room.
fn is_too_large(award: Award, terms: Terms) -> Bool {
  claim every amount: Money {
    if result and award.bonus > 0 and points_at(amount, terms.base_rate) == award.base {
      points_at(amount, terms.offered().rate) < award.bonus
    }
  }

  // Points are rounded down, so the amount is below (base + 1) / base_rate, and its bonus is below
  // (base + 1) * rate / base_rate. This multiplies through by the base rate, which may be 0.
  award.bonus * terms.base_rate.units >= (award.base + 1) * terms.offered().rate.units
}

// **Posting part of a plan changes nothing in the end.** The member isn't held for it, and the next
// plan leaves them with what they've earned, as the whole of this one would have.
pub proof fn the_rest_can_follow(
  member: Member,
  all_offers: [Offer],
  is_forced: Bool,
  posted: Awards,
  due: [Adjustment],
  meanwhile: Awards,
) {
  require member.purchases.all_distinct(purchase => purchase.id)
  require plan.for_all_quarters(member, all_offers, posted, is_forced) returns planned
    and every adjustment in due { planned.adjustments.has(adjustment) }
  require plan.is_applied(posted, due, meanwhile)

  spec earned = earnings.earn(member.purchases, all_offers, member.activated)
  claim plan.for_all_quarters(member, all_offers, meanwhile, is_forced) succeeds
  claim every after: Awards {
    if plan.is_applied(
      meanwhile,
      plan.for_all_quarters(member, all_offers, meanwhile, is_forced).adjustments,
      after,
    ) {
      corrections.agree(after, earned)
    }
  }

  spec awards = corrections.awards_for(earned)
  spec whole = plan.for_all_quarters(member, all_offers, posted, is_forced).adjustments
  prove every adjustment in whole { adjustment.award == awards.get(adjustment.purchase) }
  prove every id: Name {
    meanwhile.get(id) == posted.get(id) or meanwhile.get(id) == awards.get(id)
  }

  prove every earning in earned { not plan.lacks_activation(awards, earning) }
  prove is_forced or not plan.needs_force(meanwhile, earned)
}
