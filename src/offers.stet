// The bank's offers, which say what a purchase earns on the day that it's made.
import json { Json }
import time
import ./units { Name, Points, Rate }

// The daily files' categories are trimmed and lowered as they're read, so no other could match.
type Category = Name
  where it == it.trim().lower_ascii(), "must be in lower case, with no spaces around it"

// `rate` is earned on top of the base rate, up to `cap` bonus points in a quarter.
pub data Bonus { rate: Rate, cap: Points }

// An offer is in force from the day that it starts until the next one starts.
pub data Offer {
  name: Name,
  starts: time.Date,
  base_rate: Rate,
  bonuses: Map<Category, Bonus> = Map(),
}

pub Offer is Json

// What one offer gives for one category.
pub data Terms { offer: Name, base_rate: Rate, bonus: Bonus }

pub data SameStart { date: time.Date }

pub SameStart is Shown {
  fn text(self) -> Text { "two offers start on {@date}" }
}

// A misspelled field is refused, since skipping it would silently drop a bonus.
pub fn parse(source: [u8]) -> List<Offer> {
  offers = json.decode_strict<List<Offer>>(source)
  var starts = Set<time.Date>()
  for offer in offers {
    if starts.has(offer.starts) { fail SameStart { date: offer.starts } }
    starts.add(offer.starts)
  }

  offers
}

// Returns none for a date before the first offer.
pub fn in_force(offers: [Offer], date: time.Date) -> read Offer? {
  claim (result is none) == every offer in offers { date < offer.starts }
  claim if result is some(found) {
    found.starts <= date
      and any offer in offers { identical(offer, found) }
      and every offer in offers { offer.starts <= found.starts or date < offer.starts }
  }

  var latest: Size? = none
  for at, offer in offers {
    if date < offer.starts { continue }
    if latest is some(best) and offer.starts < offers[best].starts { continue }
    latest = at
  }

  offers[try latest]
}

pub fn terms_on(offers: [Offer], date: time.Date, category: Str) -> Terms? {
  claim (result is none) == every offer in offers { date < offer.starts }
  claim if result is some(terms) {
    in_force(offers, date) is some(offer)
      and terms.offer == offer.name
      and terms.base_rate == offer.base_rate
      and if offer.bonuses.get(category) is some(bonus) {
        terms.bonus == bonus
      } else {
        terms.bonus.rate == 0 and terms.bonus.cap == 0
      }
  }

  offer = try in_force(offers, date)
  bonus = offer.bonuses.get(category) else Bonus { rate: 0, cap: 0 }
  Terms { offer: offer.name, base_rate: offer.base_rate, bonus }
}
