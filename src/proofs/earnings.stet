// The lemmas that compare two sets of earnings.
part of earnings

// Refunds don't change the order in which purchases use up the caps.
proof fn keep_their_order(was: [Purchase], now: [Purchase]) {
  require was.all_distinct(purchase => purchase.id), now.all_distinct(purchase => purchase.id)
  require was.size == now.size, every at in 0..was.size { is_refunded_further(was[at], now[at]) }

  claim every at in 0..was.size { is_refunded_further(in_order(was)[at], in_order(now)[at]) }

  spec a = in_order(was)
  spec b = in_order(now)
  prove identical(was.map(purchase => key_of(purchase)), now.map(purchase => key_of(purchase)))
  permutation_map(a, was, purchase => key_of(purchase))
  permutation_map(b, now, purchase => key_of(purchase))
  prove is_permutation(a.map(purchase => key_of(purchase)), b.map(purchase => key_of(purchase)))
  prove identical(a.map(purchase => key_of(purchase)), b.map(purchase => key_of(purchase))) by {
    permutation_sorted(
      a.map(purchase => key_of(purchase)),
      b.map(purchase => key_of(purchase)),
      (x, y) => x < y,
    )
  }

  prove every at in 0..was.size { a[at].id == b[at].id and was.has(a[at]) and now.has(b[at]) }
}

spec fn key_of(purchase: Purchase) -> (time.Date, Name) { (purchase.date, purchase.id) }

spec fn earns_no_more(before: Earning, after: Earning) -> Bool {
  after.pool() == before.pool()
    and after.terms == before.terms
    and after.base <= before.base
    and after.full_bonus <= before.full_bonus
}

proof fn refund_lowers(
  before: Earning,
  after: Earning,
  used_before: Int,
  used_after: Int,
  all_offers: [Offer],
  activated: Activated,
) {
  require is_refunded_further(before.purchase, after.purchase)
  require offers.terms_on(all_offers, before.purchase.date, before.purchase.category, activated)
    == before.terms
  require offers.terms_on(all_offers, after.purchase.date, after.purchase.category, activated)
    == after.terms
  require is_scored(before, used_before), is_scored(after, used_after)

  claim earns_no_more(before, after)
}

proof fn uses_no_more(
  before: [Earning],
  after: [Earning],
  all_offers: [Offer],
  activated: Activated,
  count: Int,
  pool: Pool,
) {
  require follows_rules(before, all_offers, activated), follows_rules(after, all_offers, activated)
  require before.size == after.size,
    every at in 0..before.size { earns_no_more(before[at], after[at]) }
  require 0 <= count <= before.size

  claim bonus_in(after[..count], pool) <= bonus_in(before[..count], pool)

  if count > 0 {
    uses_no_more(before, after, all_offers, activated, count - 1, pool)
  }
}

proof fn recent_keep_their_order(purchases: [Purchase], first: Quarter) {
  require purchases.all_distinct(purchase => purchase.id)

  spec alone = in_order(purchases.filter(purchase => purchase.is_since(first)))
  spec kept = in_order(purchases).filter(purchase => purchase.is_since(first))
  claim identical(alone, kept)

  prove every j in 0..purchases.size {
    every i in 0..j { comes_before(in_order(purchases)[i], in_order(purchases)[j]) }
  }

  prove every j in 0..kept.size {
    every i in 0..j { comes_before(kept[i], kept[j]) }
  }

  permutation_sorted(alone, kept, (a, b) => comes_before(a, b))
}

proof fn recent_follow_rules(
  earnings: [Earning],
  first: Quarter,
  all_offers: [Offer],
  activated: Activated,
) {
  require follows_rules(earnings, all_offers, activated)

  spec kept = earnings.filter(earning => earning.purchase.is_since(first))
  claim follows_rules(kept, all_offers, activated)
  claim every pool: Pool {
    if pool.quarter >= first { bonus_in(kept, pool) == bonus_in(earnings, pool) }
  }

  claim identical(
    kept.map(earning => earning.purchase),
    earnings.map(earning => earning.purchase).filter(purchase => purchase.is_since(first)),
  )

  if earnings.size > 0 {
    recent_follow_rules(earnings[..earnings.size - 1], first, all_offers, activated)
  }
}

// The rules leave no choice of earnings, once the purchases are in order.
proof fn rules_decide(
  a: [Earning],
  b: [Earning],
  all_offers: [Offer],
  activated: Activated,
  count: Int,
) {
  require follows_rules(a, all_offers, activated),
    follows_rules(b, all_offers, activated),
    0 <= count <= a.size
  require identical(a.map(earning => earning.purchase), b.map(earning => earning.purchase))

  claim identical(a[..count], b[..count])

  if count > 0 { rules_decide(a, b, all_offers, activated, count - 1) }
}
