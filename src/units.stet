// The values that the files, the offers and the loyalty server have in common. Each range is
// checked once, where the value is read, and is far beyond any real card. Within these ranges no
// product overflows, and any JSON reader gets a number of points exactly.
import time

pub type Money = Decimal(2) where 0 <= it <= 10_000_000_000

// Points for each whole unit of money.
pub type Rate = Decimal(2) where 0 <= it <= 1_000

pub type Points = Int where 0 <= it <= 10_000_000_000_000

// Names a member, a transaction, a category or an offer. It's printed in one-line reports.
pub type Name = Text where is_name(it), "can't be empty or hold a control character"

pub fn is_name(text: Str) -> Bool {
  not text.is_empty() and not text.chars.any(char => char.is_unsafe_to_print())
}

type QuarterNumber = Int where 1 <= it <= 4

// A calendar quarter, written as 2027-Q1.
pub data Quarter { year: time.Year, number: QuarterNumber }

pub Quarter is Ordered

pub Quarter is Shown {
  fn text(self) -> Text { "{@year.zero_pad(4)}-Q{@number}" }
}

pub Quarter is FromText {
  misfit = "must be a quarter, such as 2027-Q1"

  fn read(text: Str) -> Quarter? {
    (year, some(number)) = text.cut_text("-Q") else return none
    if year.size != 4 or number.size != 1 { return none }
    Quarter {
      year: try time.Year.of(try year.parse_digits(10)),
      number: try QuarterNumber.of(try number.parse_digits(10)),
    }
  }
}

pub fn quarter_of(date: time.Date) -> Quarter {
  claim result.year == date.year
  claim 3 * result.number - 2 <= date.month <= 3 * result.number

  Quarter { year: date.year, number: (date.month + 2) / 3 }
}

// Returns the points that an amount earns at a rate, rounded down.
pub fn points_at(amount: Money, rate: Rate) -> Points {
  claim result * 10_000 <= amount.units * rate.units < (result + 1) * 10_000

  amount.units * rate.units / 10_000
}
