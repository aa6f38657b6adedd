// The bank's offers, which say what a purchase earns on the day that it's made.
import json { Json }
import time
import ./activations { Activated, Activation }
import ./units { Name, Points, Rate }

// The daily files' categories and the activations' promotions are trimmed and lowered as they're
// read, so no other name could match.
type LowerCaseName = Name
  where it == it.trim().lower_ascii(), "must be in lower case, with no spaces around it"

type Category = LowerCaseName
type PromotionName = LowerCaseName

// `rate` is earned on top of the base rate, up to `cap` bonus points in a quarter.
pub data Bonus { rate: Rate, cap: Points }

type Rates = Map<Category, Rate>
  where not it.is_empty(), "must have a rate for at least one category"

// Its categories share its cap. A later offer's promotion of the same name is the same promotion.
// Members only have to activate one that has an `activate_by`.
pub data Promotion { rates: Rates, cap: Points, activate_by: time.Date? = none }

// An offer is in force from the day that it starts until the next one starts.
pub data Offer {
  name: Name,
  starts: time.Date,
  base_rate: Rate,
  bonuses: Map<Category, Bonus> = Map(),
  promotions: Map<PromotionName, Promotion> = Map(),
}

pub Offer is Json

// What one offer gives for one purchase.
pub data Terms { offer: Name, base_rate: Rate, bonus: Bonus, promotion: Standing? = none }

// How a purchase stands in the promotion of this name. `deadline` is the last day on which an
// activation would cover it, or none if it needs none. `offered` is its bonus once it's covered.
pub data Standing { name: Name, deadline: time.Date?, activated_on: time.Date?, offered: Bonus }

// The purchase's rate and cap, activated or not.
pub fn Terms.offered(self) -> Bonus { @promotion?.offered else @bonus }

pub fn Standing.is_covered(self) -> Bool {
  deadline = @deadline else return true
  @activated_on is some(date) and date <= deadline
}

const no_bonus = Bonus { rate: 0, cap: 0 }

pub data SameStart { date: time.Date }

pub SameStart is Shown {
  fn text(self) -> Text { "two offers start on {@date}" }
}

pub data Overlap { offer: Name, category: Name, promotion: Name, other_promotion: Name? }

pub Overlap is Shown {
  fn text(self) -> Text {
    other = if @other_promotion is some(name) { "the promotion {name}" } else { "its bonuses" }
    "{@offer} has {@category} both in {other} and in the promotion {@promotion}"
  }
}

pub spec fn lists_categories_once(offer: Offer) -> Bool {
  every name, promotion in offer.promotions {
    every category, _ in promotion.rates {
      not offer.bonuses.has(category) and every other_name, other in offer.promotions {
        other_name == name or not other.rates.has(category)
      }
    }
  }
}

// A misspelled field is refused, since skipping it would silently drop a bonus.
pub fn parse(source: [u8]) -> List<Offer> {
  claim if succeeds {
    every offer in result { lists_categories_once(offer) }
  }

  offers = json.decode_strict<List<Offer>>(source)
  var starts = Set<time.Date>()
  for offer in offers {
    if starts.has(offer.starts) { fail SameStart { date: offer.starts } }
    starts.add(offer.starts)
    refuse_overlap(offer)
  }

  offers
}

// A category that's listed twice would have two rates and two caps.
fn refuse_overlap(offer: Offer) {
  claim if succeeds { lists_categories_once(offer) }

  var promoted = Map<Name, Name>()
  for promotion, Promotion { rates, .. } in offer.promotions {
    invariant every name, other in offer.promotions {
      _rest.has(name) or every category, _ in other.rates {
        promoted.get(category) == name and not offer.bonuses.has(category)
      }
    }

    for category, _ in rates {
      other_promotion = promoted.get(category)
      if offer.bonuses.has(category) or other_promotion is not none {
        fail Overlap { offer: offer.name, category, promotion, other_promotion }
      }

      promoted[category] = promotion
    }
  }
}

// Returns none for a date before the first offer.
pub fn in_force(offers: [Offer], date: time.Date) -> read Offer? {
  claim (result is none) == every offer in offers { date < offer.starts }
  claim if result is some(found) {
    found.starts <= date
      and any offer in offers { identical(offer, found) }
      and every offer in offers { offer.starts <= found.starts or date < offer.starts }
  }

  var latest: Size? = none
  for at, offer in offers {
    if date < offer.starts { continue }
    if latest is some(best) and offer.starts < offers[best].starts { continue }
    latest = at
  }

  offers[try latest]
}

// True if a purchase on `date` needs no activation, or if one on `activated_on` covers it.
pub spec fn covers(promotion: Promotion, activated_on: time.Date?, date: time.Date) -> Bool {
  activate_by = promotion.activate_by else return true
  activated_on is some(day) and (day <= activate_by or day <= date)
}

pub fn terms_on(offers: [Offer], date: time.Date, category: Str, activated: Activated) -> Terms? {
  claim (result is none) == every offer in offers { date < offer.starts }
  claim if result is some(terms) {
    in_force(offers, date) is some(offer)
      and terms.offer == offer.name
      and terms.base_rate == offer.base_rate
      and if terms.promotion is some(standing) {
        offer.promotions.get(standing.name) is some(promotion)
          and promotion.rates.get(category) is some(rate)
          and terms.offered().rate == rate
          and terms.offered().cap == promotion.cap
          and standing.is_covered() == covers(promotion, activated.get(standing.name), date)
          and if standing.is_covered() {
            terms.bonus.rate == rate and terms.bonus.cap == promotion.cap
          } else {
            terms.bonus.rate == 0 and terms.bonus.cap == 0
          }
      } else {
        every _, promotion in offer.promotions { not promotion.rates.has(category) }
          and terms.offered() == terms.bonus
          and if offer.bonuses.get(category) is some(bonus) {
            terms.bonus == bonus
          } else {
            terms.bonus.rate == 0 and terms.bonus.cap == 0
          }
      }
  }

  offer = try in_force(offers, date)
  name = offer.promotion_for(category) else {
    bonus = offer.bonuses.get(category) else no_bonus
    return Terms { offer: offer.name, base_rate: offer.base_rate, bonus }
  }

  Promotion { rates, cap, activate_by } = offer.promotions[name]
  deadline = activate_by.map(day => max(day, date))
  offered = Bonus { rate: rates[category], cap }
  standing = Standing { name, deadline, activated_on: activated.get(name), offered }
  bonus = if standing.is_covered() { offered } else { no_bonus }
  Terms { offer: offer.name, base_rate: offer.base_rate, bonus, promotion: standing }
}

fn Offer.promotion_for(self, category: Str) -> Name? {
  for name, promotion in @promotions {
    if promotion.rates.has(category) { return name }
  }

  none
}

// Returns each promotion that was activated and that no offer has, once.
pub fn unknown_promotions(offers: [Offer], rows: [Activation]) -> List<Name> {
  var named = Set<Name>()
  for row in rows { named.add(row.promotion) }
  named.keys().filter(name => not offers.any(offer => offer.promotions.has(name)))
}
