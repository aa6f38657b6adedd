// Plays one member's daily runs and sign-offs under drawn offers, with no server. Everything is
// small, so that purchases often meet a cap.
import ./corrections { Awards }
import ./earnings { Earning, Purchase }
import ./history { Member }
import ./offers { Bonus, Offer }
import ./samples { date }
import ./units { Money, Name, Rate }
import ./waiting { Split }
import ./plan

pub type Few = Int where 0 <= it <= 6
type Step = Int where 0 <= it <= 2

pub data Perk { rate: Step, cap: Few }

pub fn Perk.bonus(self) -> Bonus {
  Bonus { rate: Rate.units(100 + 100 * @rate), cap: 2 + 3 * @cap }
}

pub data Deal { groceries: Perk, fuel: Perk }

pub fn Deal.offer(self) -> Offer {
  var offer = Offer { name: "winter", starts: date("2027-01-01"), base_rate: 1 }
  offer.bonuses["groceries"] = @groceries.bonus()
  offer.bonuses["fuel"] = @fuel.bonus()
  offer
}

pub table Day | date: Str {
  january     | "2027-01-05"
  february    | "2027-02-20"
  march       | "2027-03-05"
}

pub type Category = groceries | fuel
pub data Row { day: Day, category: Category, amount: Few }

pub data Week { offers: List<Offer>, member: Member = Member { id: "ann" }, held: Awards = Map() }

pub fn Week.buy(edit self, row: Row) {
  @member.purchases.push(Purchase {
    id: "p{@member.purchases.size}",
    date: date(row.day.date),
    category: Name(row.category.name),
    amount: Money.units(100 + 100 * row.amount),
  })
}

pub fn Week.earned(self) -> List<Earning> {
  earnings.earn(@member.purchases, @offers, @member.activated)
}

pub fn Week.bonus_of(self, id: Name) -> Int { @held.get(id)?.bonus else 0 }

// Posts what's due.
pub fn Week.run(edit self, is_credits_only: Bool) -> Split {
  planned = plan.adjustments(@member, @offers, @held, is_forced: true)
  parts = if is_credits_only {
    waiting.split(planned, @held, @earned())
  } else {
    Split { due: planned }
  }

  for adjustment in parts.due {
    @held[adjustment.purchase] = adjustment.award else panic("no purchase was withdrawn")
  }

  parts
}
