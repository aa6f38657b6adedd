// The bank's offers, which say what a purchase earns on the day that it's made.
import json { Json }
import time
import ./units { Name, Points, Rate }

// The daily files' categories are trimmed and lowered as they're read, so no other could match.
type Category = Name
  where it == it.trim().lower_ascii(), "must be in lower case, with no spaces around it"

// `rate` is earned on top of the base rate, up to `cap` bonus points in a quarter.
pub data Bonus { rate: Rate, cap: Points }

type Rates = Map<Category, Rate>
  where not it.is_empty(), "must have a rate for at least one category"

// Its categories share its cap. A later offer's promotion of the same name is the same promotion.
pub data Promotion { rates: Rates, cap: Points }

// An offer is in force from the day that it starts until the next one starts.
pub data Offer {
  name: Name,
  starts: time.Date,
  base_rate: Rate,
  bonuses: Map<Category, Bonus> = Map(),
  promotions: Map<Category, Promotion> = Map(),
}

pub Offer is Json

// What one offer gives for one category.
pub data Terms { offer: Name, base_rate: Rate, bonus: Bonus, promotion: Name? = none }

pub data SameStart { date: time.Date }

pub SameStart is Shown {
  fn text(self) -> Text { "two offers start on {@date}" }
}

pub data Overlap { offer: Name, category: Name, promotion: Name, other_promotion: Name? }

pub Overlap is Shown {
  fn text(self) -> Text {
    other = if @other_promotion is some(name) { "the promotion {name}" } else { "its bonuses" }
    "{@offer} has {@category} both in {other} and in the promotion {@promotion}"
  }
}

// A misspelled field is refused, since skipping it would silently drop a bonus.
pub fn parse(source: [u8]) -> List<Offer> {
  offers = json.decode_strict<List<Offer>>(source)
  var starts = Set<time.Date>()
  for offer in offers {
    if starts.has(offer.starts) { fail SameStart { date: offer.starts } }
    starts.add(offer.starts)
    refuse_overlap(offer)
  }

  offers
}

// A category that's listed twice would have two rates and two caps.
fn refuse_overlap(offer: Offer) {
  var promoted = Map<Name, Name>()
  for promotion, Promotion { rates, .. } in offer.promotions {
    for category, _ in rates {
      other_promotion = promoted.get(category)
      if offer.bonuses.has(category) or other_promotion is not none {
        fail Overlap { offer: offer.name, category, promotion, other_promotion }
      }

      promoted[category] = promotion
    }
  }
}

// Returns none for a date before the first offer.
pub fn in_force(offers: [Offer], date: time.Date) -> read Offer? {
  claim (result is none) == every offer in offers { date < offer.starts }
  claim if result is some(found) {
    found.starts <= date
      and any offer in offers { identical(offer, found) }
      and every offer in offers { offer.starts <= found.starts or date < offer.starts }
  }

  var latest: Size? = none
  for at, offer in offers {
    if date < offer.starts { continue }
    if latest is some(best) and offer.starts < offers[best].starts { continue }
    latest = at
  }

  offers[try latest]
}

pub fn terms_on(offers: [Offer], date: time.Date, category: Str) -> Terms? {
  claim (result is none) == every offer in offers { date < offer.starts }
  claim if result is some(terms) {
    in_force(offers, date) is some(offer)
      and terms.offer == offer.name
      and terms.base_rate == offer.base_rate
      and if terms.promotion is some(name) {
        offer.promotions.get(name) is some(promotion)
          and promotion.rates.get(category) == terms.bonus.rate
          and promotion.cap == terms.bonus.cap
      } else {
        every _, promotion in offer.promotions { not promotion.rates.has(category) }
          and if offer.bonuses.get(category) is some(bonus) {
            terms.bonus == bonus
          } else {
            terms.bonus.rate == 0 and terms.bonus.cap == 0
          }
      }
  }

  offer = try in_force(offers, date)
  for name, promotion in offer.promotions {
    rate = promotion.rates.get(category) else continue
    bonus = Bonus { rate, cap: promotion.cap }
    return Terms { offer: offer.name, base_rate: offer.base_rate, bonus, promotion: name }
  }

  bonus = offer.bonuses.get(category) else Bonus { rate: 0, cap: 0 }
  Terms { offer: offer.name, base_rate: offer.base_rate, bonus }
}
