// Finds the late rows of earlier quarters, which --since passes over, so that a run can name them.
import ./corrections { Awards }
import ./earnings { Purchase }
import ./history { Member }
import ./offers { Offer }
import ./units { Name, Quarter, points_at, quarter_of }

pub data LateRow { purchase: Name, quarter: Quarter, kind: Kind }

pub table Kind | words: Str {
  refund       | "has a late refund"
  purchase     | "arrived late"
}

pub LateRow is Shown {
  fn text(self) -> Text {
    "{@purchase} of {@quarter} {@kind.words}, which --since passes over"
  }
}

// `posted` may lack the earlier quarters' awards, unless `may_misjudge_rows` is true.
pub fn rows(first: Quarter, member: Member, all_offers: [Offer], posted: Awards) -> List<LateRow> {
  var found = List<LateRow>()
  for id, amounts in member.refunds {
    award = posted.get(id) else continue
    is_refunded_further = history.total_within(amounts, award.refunded) is none
    if award.quarter < first and award.base + award.bonus > 0 and is_refunded_further {
      found.push(LateRow { purchase: id, quarter: award.quarter, kind: :refund })
    }
  }

  for purchase in member.purchases {
    if purchase.is_since(first) or posted.has(purchase.id) { continue }
    if earns_base(purchase, all_offers) {
      found.push(LateRow {
        purchase: purchase.id,
        quarter: quarter_of(purchase.date),
        kind: :purchase,
      })
    }
  }

  found
}

// A bonus isn't looked at, since it depends on the quarter's other rows, which may be archived.
fn earns_base(purchase: Purchase, all_offers: [Offer]) -> Bool {
  offers.in_force(all_offers, purchase.date) is some(offer)
    and points_at(purchase.net_amount(), offer.base_rate) > 0
}

// True if `rows` could be wrong, should `posted` lack the earlier quarters' awards. A purchase that
// the files refund, or date in an earlier quarter, may have an award in one.
pub fn may_misjudge_rows(first: Quarter, member: Member, posted: Awards) -> Bool {
  member.refunds.any((id, _) => not posted.has(id))
    or member.purchases.any(
      purchase => not purchase.is_since(first) and not posted.has(purchase.id)
    )
}
