// The lemmas that tie a plan to the corrections that it's made from.
part of plan

proof fn finds_what_is_forgotten(posted: Awards, earned: [Earning]) {
  require earned.all_distinct(earning => earning.purchase.id)

  spec awards = corrections.awards_for(earned)
  spec needed = corrections.between(posted, awards)
  claim needed.any(correction => correction.forgets_history()) == knows_more(posted, earned)
}

proof fn leaves_no_difference(
  posted: Awards,
  planned: [Adjustment],
  after: Awards,
  awards: Awards,
) {
  require is_applied(posted, planned, after)
  require every adjustment in planned { adjustment.award == awards.get(adjustment.purchase) }
  require every id: Name {
    planned.any(adjustment => adjustment.purchase == id)
      == corrections.differ(posted.get(id), awards.get(id))
  }

  claim every id: Name { not corrections.differ(after.get(id), awards.get(id)) }
}

proof fn finds_subject(
  adjustment: Adjustment,
  purchases: [Purchase],
  posted: Awards,
  earned: [Earning],
) {
  require earned.all_distinct(earning => earning.purchase.id)
  require every earning in earned { purchases.has(earning.purchase) }
  require adjustment.award == corrections.awards_for(earned).get(adjustment.purchase)
  require corrections.differ(posted.get(adjustment.purchase), adjustment.award)

  claim has_subject(adjustment, purchases, posted)
}
