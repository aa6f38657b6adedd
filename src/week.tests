// Plays one member's daily runs and sign-offs under drawn offers, with no server. Everything is
// small, so that purchases often meet a cap.
import ./corrections { Awards }
import ./earnings { Earning, Purchase }
import ./history { Member }
import ./offers { Bonus, Offer, Promotion }
import ./samples { date }
import ./units { Money, Name, Rate }
import ./waiting { Split }
import ./plan

pub type Few = Int where 0 <= it <= 6
type Step = Int where 0 <= it <= 2

pub data Perk { rate: Step, cap: Few }

pub fn Perk.bonus(self) -> Bonus { small_bonus(@rate, @cap) }

pub fn small_bonus(rate: Few, cap: Few) -> Bonus {
  Bonus { rate: Rate.units(100 + 100 * rate), cap: 2 + 3 * cap }
}

pub table BaseRate | rate: Rate {
  single           | 1
  half             | 0.5
  double           | 2
  nothing          | 0
  more             | 1.5
}

// Dining is in a promotion, which has to be activated.
pub data Deal { base: BaseRate, groceries: Perk, fuel: Perk, dining: Perk }

pub fn Deal.offer(self, starts: Str = "2027-01-01") -> Offer {
  var offer = Offer { name: "from {starts}", starts: date(starts), base_rate: @base.rate }
  offer.bonuses["groceries"] = @groceries.bonus()
  offer.bonuses["fuel"] = @fuel.bonus()
  Bonus { rate, cap } = @dining.bonus()
  offer.promotions["everyday"] = Promotion {
    rates: Map.of_pairs([("dining", rate)]),
    cap,
    activate_by: date("2027-02-14"),
  }

  offer
}

pub table Day | date: Str {
  january     | "2027-01-05"
  february    | "2027-02-20"
  march       | "2027-03-05"
}

pub type Category = groceries | fuel | dining
pub data Row { day: Day, category: Category, amount: Few }

pub data Week { offers: List<Offer>, member: Member = Member { id: "ann" }, posted: Awards = Map() }

pub fn Week.buy(edit self, row: Row) {
  @member.purchases.push(Purchase {
    id: "p{@member.purchases.size}",
    date: date(row.day.date),
    category: Name(row.category.name),
    amount: Money.units(100 + 100 * row.amount),
  })
}

// None of these revises or withdraws anything. A refund is of that many halves of a unit.
pub type News = bought(Row) | refunded(purchase: Few, halves: Few) | activated(Day)

// Most runs have --credits-only.
pub data Delivery { news: [News; 3], days_to_sign_off: Few }

pub fn Delivery.is_credits_only(self) -> Bool { @days_to_sign_off != 1 }

// The rates and caps may change in March.
pub fn Week.new(winter: Deal, spring: Deal?) -> Week {
  var made = Week { offers: [winter.offer()] }
  if spring is some(deal) { made.offers.push(deal.offer("2027-03-01")) }
  made
}

pub fn Week.receive(edit self, delivery: Delivery) {
  for news in delivery.news {
    match news {
      :bought(row) => @buy(row)
      :refunded(at, halves) => if edit @member.purchases.get(at) is some(purchase) {
        purchase.refunded = min(purchase.refunded + Money.units(50 + 50 * halves), purchase.amount)
      }
      :activated(day) => {
        edit first = @member.activated.get_or_insert("everyday", date(day.date))
        first = min(first, date(day.date))
      }
    }
  }
}

pub fn Week.earned(self) -> List<Earning> {
  earnings.earn(@member.purchases, @offers, @member.activated)
}

pub fn Week.bonus_of(self, id: Name) -> Int { @posted.get(id)?.bonus else 0 }

// Posts what's due.
pub fn Week.run(edit self, is_credits_only: Bool) -> Split {
  planned = plan.for_member(@member, @offers, @posted, is_forced: true)
  parts = if is_credits_only {
    waiting.split(planned.adjustments, @posted, planned.earned)
  } else {
    Split { due: planned.adjustments }
  }

  for adjustment in parts.due {
    @posted[adjustment.purchase] = adjustment.award else panic("no purchase was withdrawn")
  }

  parts
}
