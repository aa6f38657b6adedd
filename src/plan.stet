// Decides what to post for one member, given the files, the offers and the server's awards.
part proofs/plan

import json { Json }
import ./corrections { Award, Awards, Correction }
import ./earnings { Earning, Purchase }
import ./history { Member }
import ./offers { Offer }
import ./reasons
import ./units { Money, Name, Quarter }

// `award` replaces the purchase's award, or removes it if it's none. `points` is the difference
// that this makes to the member's balance.
pub data Adjustment { purchase: Name, points: Int, award: Award?, reason: Text }

pub Adjustment is Json

// What a member has earned, and the adjustments that bring the server into line with it.
pub data Plan { earned: List<Earning>, adjustments: List<Adjustment> }

// Why a member's points have to be left as they are until a person has looked at the files.
pub type Hold =
  | disputed(Text)
  | no_offer(earnings.NoOffer)
  | incomplete(purchase: Name)
  | below_refunds(purchase: Name, amount: Money, refunded: Money)
  | not_activated(purchase: Name, promotion: Name)
  | awarded_earlier(purchase: Name, quarter: Quarter)

pub Hold is Shown {
  fn text(self) -> Text {
    match self {
      :disputed(dispute) => dispute
      :no_offer(missing) => "{missing}"
      :incomplete(purchase) =>
        "the server knows of {purchase}, or a refund of it, and the files don't. Is one missing?"
      :below_refunds(purchase, amount, refunded) =>
        "{purchase} is now {amount}, but the server knows that {refunded} of it was refunded."
          + " If that's right, use --force."
      :not_activated(purchase, promotion) =>
        "{purchase} has a bonus, but no activation of {promotion} covers it. Is one missing?"
      :awarded_earlier(purchase, quarter) =>
        "{purchase} already has an award in {quarter}, which --since leaves alone"
    }
  }
}

// True if `after` is what the server has once it has applied the plan to `posted`, as README.md
// says.
pub spec fn is_applied(posted: Awards, planned: [Adjustment], after: Awards) -> Bool {
  every adjustment in planned { after.get(adjustment.purchase) == adjustment.award }
    and every id: Name {
      planned.any(adjustment => adjustment.purchase == id) or after.get(id) == posted.get(id)
    }
}

// True if the plan changes the balance by just as much as it changes the awards.
pub spec fn pays_the_difference(posted: Awards, planned: [Adjustment]) -> Bool {
  planned.all_distinct(adjustment => adjustment.purchase) and every adjustment in planned {
    adjustment.points == worth(adjustment.award) - worth(posted.get(adjustment.purchase))
  }
}

spec fn worth(award: Award?) -> Int { (award?.base else 0) + (award?.bonus else 0) }

// An adjustment either gives one of the purchases an award in its own quarter, or withdraws one.
spec fn has_subject(adjustment: Adjustment, purchases: [Purchase], posted: Awards) -> Bool {
  award = adjustment.award else return posted.has(adjustment.purchase)
  any purchase in purchases {
    purchase.id == adjustment.purchase and award.quarter == units.quarter_of(purchase.date)
  }
}

// True if the server has points for a purchase that the files lack, or if a purchase's points would
// change and the server knows of more refunds of it than the files do.
pub spec fn knows_more(posted: Awards, earned: [Earning]) -> Bool {
  any id, award in posted {
    (worth(award) > 0 and every earning in earned { earning.purchase.id != id })
      or any earning in earned {
        earning.purchase.id == id
          and earning.purchase.refunded < award.refunded
          and not corrections.gives(award, earning)
      }
  }
}

// True if the server has bonus for a purchase that needs an activation, and none covers it.
pub spec fn lacks_activation(posted: Awards, earning: Earning) -> Bool {
  earning.terms.promotion is some(standing)
    and not standing.is_covered()
    and (posted.get(earning.purchase.id)?.bonus else 0) > 0
}

spec fn is_first_lack(id: Name, promotion: Name, posted: Awards, earned: [Earning]) -> Bool {
  any at, earning in earned {
    earning.purchase.id == id
      and earning.terms.promotion?.name == promotion
      and lacks_activation(posted, earning)
      and every earlier in earned[..at] { not lacks_activation(posted, earlier) }
  }
}

pub spec fn needs_force(posted: Awards, earned: [Earning]) -> Bool {
  knows_more(posted, earned) or any earning in earned { lacks_activation(posted, earning) }
}

// True if no award is taken away, and no refund that the server knows of is undone.
pub spec fn forgets_nothing(posted: Awards, planned: [Adjustment]) -> Bool {
  every adjustment in planned {
    adjustment.award is some(award)
      and award.refunded >= (posted.get(adjustment.purchase)?.refunded else 0)
  }
}

// The bonus that the server has for a purchase, in the purchase's own quarter.
pub spec fn posted_bonus(posted: Awards, earning: Earning) -> Int {
  award = posted.get(earning.purchase.id) else return 0
  if award.quarter == units.quarter_of(earning.purchase.date) { award.bonus } else { 0 }
}

// True if each purchase that the plan leaves out has its bonus already.
pub spec fn misses_no_bonus(posted: Awards, planned: [Adjustment], earned: [Earning]) -> Bool {
  every earning in earned {
    planned.any(adjustment => adjustment.purchase == earning.purchase.id)
      or posted_bonus(posted, earning) == earning.bonus
  }
}

// Plans for the quarters from `since` on, or for all of them if it's none.
pub fn for_member(
  member: Member,
  all_offers: [Offer],
  posted: Awards,
  is_forced: Bool,
  since: Quarter? = none,
) -> Plan {
  proved require member.purchases.all_distinct(purchase => purchase.id)

  spec purchases = if since is some(first) {
    member_since(first, member).purchases
  } else {
    member.purchases
  }

  spec awards = if since is some(first) { awards_since(first, posted) } else { posted }

  claim if succeeds {
    identical(result.earned, earnings.earn(purchases, all_offers, member.activated))
  }

  claim if succeeds {
    member.dispute is none and pays_the_difference(posted, result.adjustments)
  }

  // Only a member who is forced can lose an award or a refund.
  claim if succeeds and not is_forced { forgets_nothing(posted, result.adjustments) }

  // A member is only held for a reason that README.md gives, so --force is never ignored.
  claim if fails and member.dispute is none and earnings.have_offers(purchases, all_offers) {
    (not is_forced and needs_force(awards, earnings.earn(purchases, all_offers, member.activated)))
      or any purchase in purchases { posted.has(purchase.id) and not awards.has(purchase.id) }
  }

  claim if succeeds { misses_no_bonus(posted, result.adjustments, result.earned) }

  claim every after: Awards {
    if succeeds and is_applied(posted, result.adjustments, after) {
      match since {
        none => corrections.agree(after, result.earned)
        some(first) => leaves_earlier(first, posted, result.adjustments)
          and corrections.agree(awards_since(first, after), result.earned)
      }
    }
  }

  match since {
    none => for_all_quarters(member, all_offers, posted, is_forced)
    some(first) => for_quarters_since(first, member, all_offers, posted, is_forced)
  }
}

// With `is_forced`, the files are taken to be complete even if the server knows more than they do.
pub fn for_all_quarters(
  member: Member,
  all_offers: [Offer],
  posted: Awards,
  is_forced: Bool,
) -> Plan {
  proved require member.purchases.all_distinct(purchase => purchase.id)

  claim if member.dispute is not none { fails }

  // A member is only held for one of the reasons that README.md gives.
  claim if member.dispute is none and earnings.have_offers(member.purchases, all_offers) {
    fails
      == (not is_forced
        and needs_force(posted, earnings.earn(member.purchases, all_offers, member.activated)))
  }

  claim if not earnings.have_offers(member.purchases, all_offers) { fails }

  // A file is only asked for if one could bring back what the server knows of.
  claim if fails Hold.incomplete(id) {
    posted.get(id) is some(award) and every purchase in member.purchases {
      if purchase.id == id { purchase.refunded < award.refunded <= purchase.amount }
    }
  }

  claim if fails Hold.below_refunds(id, amount, refunded) {
    amount < refunded
      and posted.get(id)?.refunded == refunded
      and any purchase in member.purchases { purchase.id == id and purchase.amount == amount }
  }

  claim if fails Hold.not_activated(id, promotion) {
    is_first_lack(
      id,
      promotion,
      posted,
      earnings.earn(member.purchases, all_offers, member.activated),
    )
  }

  // **A file that has gone missing doesn't undo a purchase or a refund.**
  claim if succeeds and not is_forced { forgets_nothing(posted, result.adjustments) }

  claim if succeeds {
    every adjustment in result.adjustments { not adjustment.reason.is_empty() }
  }

  // **What's planned is exactly the corrections.**
  claim if succeeds {
    result.adjustments.map(adjustment => (adjustment.purchase, adjustment.points, adjustment.award))
      == corrections.between(
        posted,
        corrections.awards_for(earnings.earn(member.purchases, all_offers, member.activated)),
      ).map(correction => (correction.purchase, correction.change(), correction.earned))
  }

  claim if succeeds {
    identical(result.earned, earnings.earn(member.purchases, all_offers, member.activated))
  }

  claim if succeeds { pays_the_difference(posted, result.adjustments) }

  claim if succeeds {
    misses_no_bonus(
      posted,
      result.adjustments,
      earnings.earn(member.purchases, all_offers, member.activated),
    )
  }

  claim if succeeds {
    every adjustment in result.adjustments { has_subject(adjustment, member.purchases, posted) }
  }

  // **Once the plan has been applied, the awards are those that were earned.**
  claim every after: Awards {
    if succeeds and is_applied(posted, result.adjustments, after) {
      corrections.agree(after, earnings.earn(member.purchases, all_offers, member.activated))
    }
  }

  // So the next plan is empty.
  claim if member.dispute is none and earnings.have_offers(member.purchases, all_offers) {
    corrections.agree(posted, earnings.earn(member.purchases, all_offers, member.activated))
      == (succeeds and result.adjustments.is_empty())
  }

  if member.dispute is some(dispute) { fail Hold.disputed(dispute) }

  earned = earnings.earn(member.purchases, all_offers, member.activated) catch missing {
    fail Hold.no_offer(missing)
  }

  needed = corrections.between(posted, corrections.awards_for(earned))
  spec awards = corrections.awards_for(earned)
  proof corrections.agreement_is_no_difference(posted, awards, earned)
  proof finds_what_is_forgotten(posted, earned)

  // This comes before a hold that suggests --force, which would take the bonus back too.
  if not is_forced and missing_activation(posted, earned) is some(hold) { fail hold }
  if not is_forced and needed.any(correction => correction.forgets_history()) {
    fail hold_for(needed.filter(correction => correction.forgets_history()), member.purchases)
  }

  planned = with_reasons(needed, posted, earned)
  prove every id: Name {
    planned.any(adjustment => adjustment.purchase == id)
      == corrections.differ(posted.get(id), awards.get(id))
  }

  prove every adjustment in planned { has_subject(adjustment, member.purchases, posted) } by {
    finds_subject(adjustment, member.purchases, posted, earned)
  }

  prove every after: Awards {
    if is_applied(posted, planned, after) { corrections.agree(after, earned) }
  } by {
    leaves_no_difference(posted, planned, after, awards)
  }

  Plan { earned, adjustments: planned }
}

// Returns a hold for the earliest purchase that has a bonus on the server and isn't covered.
fn missing_activation(posted: Awards, earned: [Earning]) -> Hold? {
  claim (result is none) == every earning in earned { not lacks_activation(posted, earning) }
  claim if result is some(hold) {
    hold is :not_activated(id, promotion) and is_first_lack(id, promotion, posted, earned)
  }

  for Earning { purchase, terms, .. } in earned {
    standing = terms.promotion else continue
    if not standing.is_covered() and posted.get(purchase.id) is some(award) and award.bonus > 0 {
      return :not_activated(purchase.id, standing.name)
    }
  }

  none
}

// A missing file is reported first, since following the advice to use --force would also take back
// the points that it had.
fn hold_for(forgetful: [Correction], purchases: [Purchase]) -> Hold {
  proved require not forgetful.is_empty(), purchases.all_distinct(purchase => purchase.id)

  claim result is :incomplete(_) | :below_refunds(..)
  claim if result is :incomplete(id) {
    any correction in forgetful {
      correction.purchase == id and every purchase in purchases {
        if purchase.id == id and correction.posted is some(award) {
          award.refunded <= purchase.amount
        }
      }
    }
  }

  claim if result is :below_refunds(id, amount, refunded) {
    amount < refunded
      and any correction in forgetful {
        correction.purchase == id and correction.posted?.refunded == refunded
      }
      and any purchase in purchases { purchase.id == id and purchase.amount == amount }
  }

  amounts = Map.of(purchases, purchase => (copy purchase.id, purchase.amount))
  holds = forgetful.map(correction => {
    if amounts.get(correction.purchase) is some(amount)
        and correction.posted is some(award)
        and amount < award.refunded {
      Hold.below_refunds(correction.purchase, amount, award.refunded)
    } else {
      Hold.incomplete(correction.purchase)
    }
  })

  holds.first_where(hold => hold is :incomplete(_)) else holds[0]
}

fn with_reasons(needed: [Correction], posted: Awards, earned: [Earning]) -> List<Adjustment> {
  claim result.size == needed.size and every at, adjustment in result {
    adjustment.purchase == needed[at].purchase
      and adjustment.points == needed[at].change()
      and adjustment.award == needed[at].earned
  }

  claim every adjustment in result { not adjustment.reason.is_empty() }

  if needed.is_empty() { return [] }

  adjusted = Set.of(needed.map(correction => copy correction.purchase))
  explained = reasons.explain(posted, earned, adjusted)
  var planned = List<Adjustment>()
  for correction in needed {
    planned.push(Adjustment {
      purchase: correction.purchase,
      points: correction.change(),
      award: correction.earned,
      reason: explained.get(correction.purchase) else reasons.withdrawn,
    })
  }

  planned
}

// ## With --since

fn member_since(first: Quarter, member: Member) -> Member {
  claim result.dispute == member.dispute and identical(result.activated, member.activated)
  claim result.purchases == member.purchases.filter(purchase => purchase.is_since(first))

  Member { ..member, purchases: member.purchases.filter(purchase => purchase.is_since(first)) }
}

fn awards_since(first: Quarter, posted: Awards) -> Awards {
  claim every id: Name {
    result.get(id) == if is_earlier(posted.get(id), first) { none } else { posted.get(id) }
  }

  posted.filter((_, award) => award.quarter >= first)
}

spec fn is_earlier(award: Award?, first: Quarter) -> Bool {
  award is some(known) and known.quarter < first
}

pub spec fn leaves_earlier(first: Quarter, posted: Awards, planned: [Adjustment]) -> Bool {
  every adjustment in planned {
    not is_earlier(adjustment.award, first)
      and not is_earlier(posted.get(adjustment.purchase), first)
  }
}

// Plans for the quarters from `first` on. `posted` may lack the earlier quarters' awards, unless
// `may_pay_twice` is true.
fn for_quarters_since(
  first: Quarter,
  member: Member,
  all_offers: [Offer],
  posted: Awards,
  is_forced: Bool,
) -> Plan {
  proved require member.purchases.all_distinct(purchase => purchase.id)

  // It's the plan for those quarters alone, unless that would replace an earlier quarter's award.
  claim if for_all_quarters(
    member_since(first, member),
    all_offers,
    awards_since(first, posted),
    is_forced,
  ) returns planned {
    fails
        == planned.adjustments.any(adjustment => is_earlier(posted.get(adjustment.purchase), first))
      and (fails or identical(result, planned))
  } else {
    fails
  }

  // **Earlier quarters are left alone, and no purchase is paid again.**
  claim if succeeds {
    leaves_earlier(first, posted, result.adjustments)
      and pays_the_difference(posted, result.adjustments)
  }

  claim if succeeds {
    member.dispute is none and (is_forced or forgets_nothing(posted, result.adjustments))
  }

  claim if succeeds {
    misses_no_bonus(
      posted,
      result.adjustments,
      earnings.earn(member_since(first, member).purchases, all_offers, member.activated),
    )
  }

  // An award that wasn't read can't be replaced.
  claim if succeeds and not may_pay_twice(first, member, posted) {
    every adjustment in result.adjustments { posted.has(adjustment.purchase) }
  }

  claim every after: Awards {
    if succeeds and is_applied(posted, result.adjustments, after) {
      corrections.agree(
        awards_since(first, after),
        earnings.earn(member_since(first, member).purchases, all_offers, member.activated),
      )
    }
  }

  spec recent = member_since(first, member)
  prove recent.purchases.all_distinct(purchase => purchase.id)
  planned = for_all_quarters(
    member_since(first, member),
    all_offers,
    awards_since(first, posted),
    is_forced,
  )

  // Its date was revised, or its id was used again. Another first award would pay it twice.
  for adjustment in planned.adjustments {
    if posted.get(adjustment.purchase) is some(award) and award.quarter < first {
      fail Hold.awarded_earlier(adjustment.purchase, award.quarter)
    }
  }

  prove every after: Awards {
    if is_applied(posted, planned.adjustments, after) {
      is_applied(awards_since(first, posted), planned.adjustments, awards_since(first, after))
    }
  }

  planned
}

// True if a plan could pay a purchase again, should `posted` lack the earlier quarters' awards. One
// that has no award from `first` on may have one in an earlier quarter.
pub fn may_pay_twice(first: Quarter, member: Member, posted: Awards) -> Bool {
  member.purchases.any(purchase => purchase.is_since(first) and not posted.has(purchase.id))
}
