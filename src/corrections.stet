// Compares the awards that a member has earned with those that the loyalty server holds.
import json { Json }
import ./activations { Activated }
import ./earnings { Earning, Pool, Purchase }
import ./offers { Offer }
import ./units { Money, Name, Points, Quarter }

// The points for one purchase. `refunded` is how much of it had been refunded when they were
// worked out, which lets a later run tell a new refund from a lost one.
pub data Award { quarter: Quarter, refunded: Money, base: Points, bonus: Points }

pub Award is Json

// A member's awards, by the purchase's id.
pub type Awards = Map<Name, Award>

// `posted` is none if the server has no award, and `earned` if the files have no such purchase.
pub data Correction { purchase: Name, posted: Award?, earned: Award? }

// True if the award has just these points. An award of no points is as good as none.
pub spec fn gives(award: Award?, earning: Earning) -> Bool {
  (award?.base else 0) == earning.base
    and (award?.bonus else 0) == earning.bonus
    and (earning.base + earning.bonus == 0
      or award?.quarter == units.quarter_of(earning.purchase.date))
}

// True if each purchase has the points that it earned, and nothing else has any.
pub spec fn agree(awards: Awards, earned: [Earning]) -> Bool {
  every earning in earned { gives(awards.get(earning.purchase.id), earning) }
    and every id, award in awards {
      award.base + award.bonus == 0 or any earning in earned { earning.purchase.id == id }
    }
}

// Keeps the earnings' order.
pub fn awards_for(earned: [Earning]) -> Awards {
  proved require earned.all_distinct(earning => earning.purchase.id)

  claim agree(result, earned)
  claim every earning in earned {
    result.get(earning.purchase.id)?.refunded == earning.purchase.refunded
  }

  claim every id, award in result {
    any earning in earned {
      earning.purchase.id == id
        and award.base == earning.base
        and award.bonus == earning.bonus
        and award.quarter == units.quarter_of(earning.purchase.date)
        and award.refunded == earning.purchase.refunded
    }
  }

  var awards = Awards()
  for Earning { purchase, base, bonus, .. } in earned {
    quarter = units.quarter_of(purchase.date)
    awards[purchase.id] = Award { quarter, refunded: purchase.refunded, base, bonus }
  }

  awards
}

fn points_of(award: Award?) -> Int {
  if award is some(known) { known.base + known.bonus } else { 0 }
}

// Returns the points to add to the member's balance, which are negative if they're taken back.
pub fn Correction.change(self) -> Int {
  claim (@posted?.base else 0) + (@posted?.bonus else 0) + result
    == (@earned?.base else 0) + (@earned?.bonus else 0)

  points_of(@earned) - points_of(@posted)
}

// An award of no points is as good as none, and a refund that changes no points isn't news.
fn Correction.is_needed(self) -> Bool {
  claim result == differ(@posted, @earned)

  if points_of(@posted) == 0 and points_of(@earned) == 0 { return false }

  (some(posted), some(earned)) = (@posted, @earned) else return true
  posted.quarter != earned.quarter or posted.base != earned.base or posted.bonus != earned.bonus
}

// True if the server's award rests on a purchase or a refund that the files don't have.
pub fn Correction.forgets_history(self) -> Bool {
  posted = @posted else return false
  earned = @earned else return true
  earned.refunded < posted.refunded
}

// The base and bonus that an award gives in one quarter.
spec fn points_in(award: Award?, quarter: Quarter) -> (Int, Int) {
  if award is some(known) and known.quarter == quarter { (known.base, known.bonus) } else { (0, 0) }
}

pub spec fn differ(a: Award?, b: Award?) -> Bool {
  (a is some(known) and points_in(a, known.quarter) != points_in(b, known.quarter))
    or (b is some(known) and points_in(a, known.quarter) != points_in(b, known.quarter))
}

// Returns the corrections in the order of `earned`, and then those for purchases that it lacks.
pub fn between(posted: Awards, earned: Awards) -> List<Correction> {
  // **A purchase is corrected if its points differ, and only then.**
  claim every id: Name {
    result.any(correction => correction.purchase == id) == differ(posted.get(id), earned.get(id))
  }

  claim every correction in result {
    correction.posted == posted.get(correction.purchase)
      and correction.earned == earned.get(correction.purchase)
  }

  claim result.all_distinct(correction => correction.purchase)

  purchases = earned.keys() + posted.keys().filter(purchase => not earned.has(purchase))
  prove purchases.all_distinct(purchase => purchase)

  var corrections = List<Correction>()
  for at, purchase in purchases {
    invariant every id: Name {
      corrections.any(correction => correction.purchase == id)
        == (purchases[..at].has(id) and differ(posted.get(id), earned.get(id)))
    }

    correction = Correction { purchase, posted: posted.get(purchase), earned: earned.get(purchase) }
    if correction.is_needed() { corrections.push(correction) }
  }

  corrections
}

// Two sets of awards that both agree with the earnings need no corrections, and only those.
pub proof fn agreement_is_no_difference(posted: Awards, awards: Awards, earned: [Earning]) {
  require agree(awards, earned)

  claim agree(posted, earned) == every id: Name { not differ(posted.get(id), awards.get(id)) }
}

// **Awards that agree with what was earned keep the caps.** `cap` is the highest that any of the
// pool's purchases was made under.
pub proof fn awards_keep_cap(
  awards: Awards,
  purchases: [Purchase],
  all_offers: [Offer],
  activated: Activated,
  pool: Pool,
  cap: Points,
) {
  require purchases.all_distinct(purchase => purchase.id)
  require earnings.have_offers(purchases, all_offers)
  require agree(awards, earnings.earn(purchases, all_offers, activated))
  require every purchase in purchases {
    if offers.terms_on(all_offers, purchase.date, purchase.category, activated) is some(terms)
        and purchase.pool(terms) == pool {
      terms.bonus.cap <= cap
    }
  }

  claim purchases.sum(purchase => awarded_bonus(awards, purchase, all_offers, activated, pool))
    <= cap

  spec earned = earnings.earn(purchases, all_offers, activated)
  permutation_sum(
    earned.map(earning => earning.purchase),
    purchases,
    purchase => awarded_bonus(awards, purchase, all_offers, activated, pool),
  )
  prove earned.sum(earning => awarded_bonus(awards, earning.purchase, all_offers, activated, pool))
    == earnings.bonus_in(earned, pool)
  prove earnings.is_capped_at(earned, pool, cap)
}

spec fn awarded_bonus(
  awards: Awards,
  purchase: Purchase,
  all_offers: [Offer],
  activated: Activated,
  pool: Pool,
) -> Int {
  terms = offers.terms_on(all_offers, purchase.date, purchase.category, activated) else return 0
  if purchase.pool(terms) == pool { awards.get(purchase.id)?.bonus else 0 } else { 0 }
}

// **A member's bonus from all of a promotion's categories together never passes its cap,** or the
// highest that an offer gives it. This goes by the offers themselves, and not by any pool.
pub proof fn awards_keep_promotion_cap(
  awards: Awards,
  purchases: [Purchase],
  all_offers: [Offer],
  activated: Activated,
  quarter: Quarter,
  name: Name,
  cap: Points,
) {
  require purchases.all_distinct(purchase => purchase.id)
  require earnings.have_offers(purchases, all_offers)
  require agree(awards, earnings.earn(purchases, all_offers, activated))
  require every offer in all_offers {
    offers.lists_categories_once(offer) and (offer.promotions.get(name)?.cap else 0) <= cap
  }

  claim purchases.sum(purchase => promoted_bonus(awards, purchase, all_offers, quarter, name))
    <= cap

  spec pool = Pool { quarter, scope: :promotion(name) }
  awards_keep_cap(awards, purchases, all_offers, activated, pool, cap)
  prove every purchase in purchases {
    promoted_bonus(awards, purchase, all_offers, quarter, name)
      == awarded_bonus(awards, purchase, all_offers, activated, pool)
  }
}

spec fn promoted_bonus(
  awards: Awards,
  purchase: Purchase,
  all_offers: [Offer],
  quarter: Quarter,
  name: Name,
) -> Int {
  offer = offers.in_force(all_offers, purchase.date) else return 0
  promotion = offer.promotions.get(name) else return 0
  if units.quarter_of(purchase.date) == quarter and promotion.rates.has(purchase.category) {
    awards.get(purchase.id)?.bonus else 0
  } else {
    0
  }
}
