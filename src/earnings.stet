// Works out what one member's purchases earn. A refund is never scored by itself: it lowers its
// purchase's amount, and everything is worked out again. That's how it takes points back under the
// purchase's own offer, and how the room that it frees reaches later purchases.
import time
import ./offers { Offer, Terms }
import ./units { Money, Name, Points, Quarter, points_at, quarter_of }

// `refunded` is the total of the purchase's refunds.
pub data Purchase { id: Name, date: time.Date, category: Name, amount: Money, refunded: Money = 0 }
  where refunded <= amount

pub fn Purchase.net_amount(self) -> Money {
  claim result == @amount - @refunded

  @amount - @refunded
}

// A member's purchases share a cap if they're in the same pool.
pub data Pool { quarter: Quarter, category: Name }

pub fn Purchase.pool(self) -> Pool {
  claim result.quarter == quarter_of(@date) and result.category == @category

  Pool { quarter: quarter_of(@date), category: @category }
}

// `full_bonus` is what the bonus would be with no cap.
pub data Earning {
  purchase: Purchase,
  terms: Terms,
  base: Points,
  full_bonus: Points,
  bonus: Points,
}

pub data NoOffer { purchase: Name, date: time.Date }

pub NoOffer is Shown {
  fn text(self) -> Text { "no offer was in force on {@date}, the date of {@purchase}" }
}

// Returns an earning for each purchase, in the order in which they use up the caps.
pub fn earn(purchases: [Purchase], all_offers: [Offer]) -> List<Earning> {
  earn_in_order(purchases.sorted_by(purchase => (purchase.date, purchase.id[..])), all_offers)
}

fn earn_in_order(purchases: [Purchase], all_offers: [Offer]) -> List<Earning> {
  var earnings = List<Earning>(), used = Map<Pool, Points>()
  for purchase in purchases {
    terms = offers.terms_on(all_offers, purchase.date, purchase.category)
      else fail NoOffer { purchase: purchase.id, date: purchase.date }
    pool = purchase.pool()
    used_before = used.get(pool) else 0
    earning = earn_one(purchase, terms, used_before)
    used[pool] = used_before + earning.bonus
    earnings.push(earning)
  }

  earnings
}

// `used` is the bonus that earlier purchases in the pool have earned. It can be above the cap, if
// they were made under an offer with a higher one.
fn earn_one(purchase: Purchase, terms: Terms, used: Points) -> Earning {
  base = points_at(purchase.net_amount(), terms.base_rate)
  full_bonus = points_at(purchase.net_amount(), terms.bonus.rate)
  room = max(terms.bonus.cap - used, 0)
  Earning { purchase, terms, base, full_bonus, bonus: min(full_bonus, room) }
}
