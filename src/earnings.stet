// Works out what one member's purchases earn. A refund is never scored by itself: it lowers its
// purchase's amount, and everything is worked out again. That's how it takes points back under the
// purchase's own offer, and how the room that it frees reaches later purchases.
part proofs/earnings

import time
import ./activations { Activated, Activation }
import ./offers { Offer, Terms }
import ./units { Money, Name, Points, Quarter, points_at, quarter_of }

// `refunded` is the total of the purchase's refunds.
pub data Purchase { id: Name, date: time.Date, category: Name, amount: Money, refunded: Money = 0 }
  where refunded <= amount

pub fn Purchase.net_amount(self) -> Money {
  claim result + @refunded == @amount

  @amount - @refunded
}

pub fn Purchase.is_since(self, first: Quarter) -> Bool {
  claim result
    == (@date.year > first.year
      or (@date.year == first.year and @date.month > 3 * (first.number - 1)))

  quarter_of(@date) >= first
}

// A member's purchases share a cap if they're in the same pool.
pub data Pool { quarter: Quarter, scope: Scope }

// A promotion may have a category's name, and still has a cap of its own.
pub type Scope = category(Name) | promotion(Name)

pub fn Purchase.pool(self, terms: Terms) -> Pool {
  claim result.quarter == quarter_of(@date)
  claim match result.scope {
    :category(name) => terms.promotion is none and name == @category
    :promotion(name) => terms.promotion?.name == name
  }

  scope: Scope = if terms.promotion is some(standing) {
    :promotion(standing.name)
  } else {
    :category(@category)
  }

  Pool { quarter: quarter_of(@date), scope }
}

// `full_bonus` is what the bonus would be with no cap.
pub data Earning {
  purchase: Purchase,
  terms: Terms,
  base: Points,
  full_bonus: Points,
  bonus: Points,
}

pub fn Earning.pool(self) -> Pool { @purchase.pool(@terms) }

pub data NoOffer { purchase: Name, date: time.Date }

pub NoOffer is Shown {
  fn text(self) -> Text { "no offer was in force on {@date}, the date of {@purchase}" }
}

pub spec fn have_offers(purchases: [Purchase], all_offers: [Offer]) -> Bool {
  every purchase in purchases {
    any offer in all_offers { offer.starts <= purchase.date }
  }
}

pub spec fn bonus_in(earnings: [Earning], pool: Pool) -> Int {
  earnings.sum(earning => if earning.pool() == pool { earning.bonus } else { 0 })
}

// The rule for one purchase, given the bonus that earlier ones in its pool have earned.
spec fn is_scored(earning: Earning, used: Int) -> Bool {
  earning.base == points_at(earning.purchase.net_amount(), earning.terms.base_rate)
    and earning.full_bonus == points_at(earning.purchase.net_amount(), earning.terms.bonus.rate)
    and earning.bonus == max(min(earning.full_bonus, earning.terms.bonus.cap - used), 0)
}

spec fn follows_rules(earnings: [Earning], all_offers: [Offer], activated: Activated) -> Bool {
  every at, earning in earnings {
    offers.terms_on(all_offers, earning.purchase.date, earning.purchase.category, activated)
        == earning.terms
      and is_scored(earning, bonus_in(earnings[..at], earning.pool()))
  }
}

// True if no purchase in the pool was made under a cap above `cap`.
pub spec fn is_capped_at(earnings: [Earning], pool: Pool, cap: Int) -> Bool {
  cap >= 0
    and every earning in earnings { earning.pool() != pool or earning.terms.bonus.cap <= cap }
}

spec fn keeps_caps(earnings: [Earning]) -> Bool {
  every pool: Pool {
    every cap: Int {
      if is_capped_at(earnings, pool, cap) { bonus_in(earnings, pool) <= cap }
    }
  }
}

// True if the purchase's own offer has it in no promotion, or in one that needs no activation, or
// in one that the member activated in time for it.
pub spec fn may_have_bonus(purchase: Purchase, all_offers: [Offer], activated: Activated) -> Bool {
  offer = offers.in_force(all_offers, purchase.date) else return false
  every _, promotion in offer.promotions { not promotion.rates.has(purchase.category) }
    or any name, promotion in offer.promotions {
      promotion.rates.has(purchase.category)
        and offers.covers(promotion, activated.get(name), purchase.date)
    }
}

spec fn comes_before(a: Purchase, b: Purchase) -> Bool {
  a.date < b.date or (a.date == b.date and a.id < b.id)
}

// Returns an earning for each purchase, in the order in which they use up the caps.
pub fn earn(purchases: [Purchase], all_offers: [Offer], activated: Activated) -> List<Earning> {
  proved require purchases.all_distinct(purchase => purchase.id)

  claim succeeds == have_offers(purchases, all_offers)

  claim if succeeds {
    is_permutation(result.map(earning => earning.purchase), purchases)
      and result.all_distinct(earning => earning.purchase.id)
      and every earning in result { purchases.has(earning.purchase) }
  }

  // The earlier date gets the room, and on the same date, the id that sorts first.
  claim if succeeds {
    every at in 1..result.size { comes_before(result[at - 1].purchase, result[at].purchase) }
  }

  claim if succeeds { follows_rules(result, all_offers, activated) }

  // **Bonus points never exceed the cap.**
  claim if succeeds { keeps_caps(result) }

  // **No purchase is given a promotion's bonus without the activation that it needs.**
  claim if succeeds {
    every earning in result {
      earning.bonus == 0 or may_have_bonus(earning.purchase, all_offers, activated)
    }
  }

  // **A purchase that was refunded in full keeps nothing.**
  claim if succeeds {
    every earning in result {
      if earning.purchase.refunded == earning.purchase.amount { earning.base + earning.bonus == 0 }
    }
  }

  earn_in_order(in_order(purchases), all_offers, activated)
}

fn in_order(purchases: [Purchase]) -> List<Purchase> {
  purchases.sorted_by(purchase => (purchase.date, purchase.id[..]))
}

fn earn_in_order(
  purchases: [Purchase],
  all_offers: [Offer],
  activated: Activated,
) -> List<Earning> {
  claim succeeds == have_offers(purchases, all_offers)

  claim if succeeds { result.map(earning => earning.purchase) == purchases }
  claim if succeeds {
    follows_rules(result, all_offers, activated) and keeps_caps(result)
  }

  var earnings = List<Earning>(), used = Map<Pool, Points>()
  for at, purchase in purchases {
    invariant earnings.map(earning => earning.purchase) == purchases[..at]
    invariant every pool: Pool { (used.get(pool) else 0) == bonus_in(earnings, pool) }
    invariant follows_rules(earnings, all_offers, activated)
    invariant keeps_caps(earnings)

    terms = offers.terms_on(all_offers, purchase.date, purchase.category, activated)
      else fail NoOffer { purchase: purchase.id, date: purchase.date }
    pool = purchase.pool(terms)
    used_before = used.get(pool) else 0
    earning = earn_one(purchase, terms, used_before)
    used[pool] = used_before + earning.bonus
    earnings.push(earning)
  }

  earnings
}

// `used` is the bonus that earlier purchases in the pool have earned. It can be above the cap, if
// they were made under an offer with a higher one.
fn earn_one(purchase: Purchase, terms: Terms, used: Points) -> Earning {
  claim result.purchase == purchase and result.terms == terms and is_scored(result, used)

  base = points_at(purchase.net_amount(), terms.base_rate)
  full_bonus = points_at(purchase.net_amount(), terms.bonus.rate)
  room = max(terms.bonus.cap - used, 0)
  Earning { purchase, terms, base, full_bonus, bonus: min(full_bonus, room) }
}

// **The order in which purchases arrive makes no difference.**
pub proof fn order_is_ignored(
  a: [Purchase],
  b: [Purchase],
  all_offers: [Offer],
  activated: Activated,
) {
  require is_permutation(a, b), a.all_distinct(purchase => purchase.id)
  require have_offers(a, all_offers)

  claim earn(a, all_offers, activated) == earn(b, all_offers, activated)

  has_one_order(a, b)
}

// **Nor does the order of the activations, or how often each was sent.**
pub proof fn activation_order_is_ignored(
  member: Name,
  a: Activated,
  a_rows: [Activation],
  b: Activated,
  b_rows: [Activation],
  purchases: [Purchase],
  all_offers: [Offer],
) {
  require every row: Activation { a_rows.has(row) == b_rows.has(row) }
  require activations.are_earliest(a, member, a_rows), activations.are_earliest(b, member, b_rows)
  require purchases.all_distinct(purchase => purchase.id), have_offers(purchases, all_offers)

  claim earn(purchases, all_offers, a) == earn(purchases, all_offers, b)

  activations.order_is_ignored(member, a, a_rows, b, b_rows)
  spec under_a = earn(purchases, all_offers, a)
  spec under_b = earn(purchases, all_offers, b)
  prove every earning in under_b {
    offers.terms_on(all_offers, earning.purchase.date, earning.purchase.category, a)
      == offers.terms_on(all_offers, earning.purchase.date, earning.purchase.category, b)
  }

  prove identical(under_a.map(earning => earning.purchase), in_order(purchases))

  // Both have the purchases in the same order, so the rules leave them no way to differ.
  prove identical(under_b.map(earning => earning.purchase), in_order(purchases))
  rules_decide(under_a, under_b, all_offers, a, under_a.size)
}

// No two purchases tie, since their ids differ, so there is only one way to sort them.
proof fn has_one_order(a: [Purchase], b: [Purchase]) {
  require is_permutation(a, b), a.all_distinct(purchase => purchase.id)

  claim identical(in_order(a), in_order(b))
}

// `now` is `was`, with the same refunds or more.
spec fn is_refunded_further(was: Purchase, now: Purchase) -> Bool {
  now.id == was.id
    and now.date == was.date
    and now.category == was.category
    and now.amount == was.amount
    and now.refunded >= was.refunded
}

// **Refunds never cost another purchase any points, and never leave a member with more.**
pub proof fn refunds_do_no_harm(
  was: [Purchase],
  now: [Purchase],
  all_offers: [Offer],
  activated: Activated,
) {
  require was.all_distinct(purchase => purchase.id), now.all_distinct(purchase => purchase.id)
  require have_offers(was, all_offers), have_offers(now, all_offers)
  require was.size == now.size, every at in 0..was.size { is_refunded_further(was[at], now[at]) }

  spec before = earn(was, all_offers, activated)
  spec after = earn(now, all_offers, activated)
  claim every at in 0..was.size {
    if after[at].purchase == before[at].purchase {
      after[at].base == before[at].base and after[at].bonus >= before[at].bonus
    }
  }

  claim every at in 0..was.size {
    after[at].purchase.id == before[at].purchase.id
      and after[at].terms == before[at].terms
      and after[at].base <= before[at].base
  }

  claim every pool: Pool { bonus_in(after, pool) <= bonus_in(before, pool) }

  keep_their_order(was, now)
  prove identical(before.map(earning => earning.purchase), in_order(was))
  prove identical(after.map(earning => earning.purchase), in_order(now))
  prove every at in 0..was.size { is_refunded_further(before[at].purchase, after[at].purchase) }
  prove every at in 0..was.size { earns_no_more(before[at], after[at]) } by {
    refund_lowers(
      before[at],
      after[at],
      bonus_in(before[..at], before[at].pool()),
      bonus_in(after[..at], after[at].pool()),
      all_offers,
      activated,
    )
  }

  prove every at in 0..was.size {
    bonus_in(after[..at], before[at].pool()) <= bonus_in(before[..at], before[at].pool())
  } by {
    uses_no_more(before, after, all_offers, activated, at, before[at].pool())
  }

  prove every pool: Pool { bonus_in(after, pool) <= bonus_in(before, pool) } by {
    uses_no_more(before, after, all_offers, activated, was.size, pool)
  }
}

// **Leaving out earlier quarters doesn't change what the remaining purchases earn.**
pub proof fn earlier_quarters_are_ignored(
  purchases: [Purchase],
  first: Quarter,
  all_offers: [Offer],
  activated: Activated,
) {
  require purchases.all_distinct(purchase => purchase.id), have_offers(purchases, all_offers)

  claim earn(purchases.filter(purchase => purchase.is_since(first)), all_offers, activated)
    == earn(purchases, all_offers, activated).filter(earning => earning.purchase.is_since(first))

  spec recent = purchases.filter(purchase => purchase.is_since(first))
  spec whole = earn(purchases, all_offers, activated)
  spec alone = earn(recent, all_offers, activated)
  spec kept = whole.filter(earning => earning.purchase.is_since(first))
  recent_keep_their_order(purchases, first)
  prove identical(whole.map(earning => earning.purchase), in_order(purchases))
  recent_follow_rules(whole, first, all_offers, activated)
  rules_decide(alone, kept, all_offers, activated, alone.size)
}
