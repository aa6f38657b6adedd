// A slow, plain version of the rules for the sample offers, written from SPEC.md and NOTES.md. It
// shares no code with the program, and hands out the bonus one point at a time.

// The days are on both sides of the change of offer, and of the end of the quarter.
pub table Day | date: Str    | quarter: Int | is_winter: Bool {
  january     | "2027-01-05" | 1            | true
  february    | "2027-02-28" | 1            | true
  march       | "2027-03-01" | 1            | false
  march_end   | "2027-03-31" | 1            | false
  april       | "2027-04-01" | 2            | false
}

pub type Cents = Int where 0 <= it <= 15_000

// Rows are spread over this many files.
pub const file_count = 4
pub type File = Int where 0 <= it < file_count

pub data Refund { cents: Cents, file: File }

pub data Sale {
  is_anns: Bool,
  day: Day,
  is_groceries: Bool,
  cents: Cents,
  file: File,
  resent_in: File?,
  refunds: (Refund?, Refund?),
}

fn member(sale: Sale) -> Str {
  if sale.is_anns { "ann" } else { "bo" }
}

fn refunds_of(sale: Sale) -> List<Refund> {
  [sale.refunds.0, sale.refunds.1].filter_map(refund => refund)
}

fn amount(cents: Cents) -> Text { "{cents / 100}.{(cents % 100).zero_pad(2)}" }

// Ids are padded, so that they sort in the order of `sales`.
pub fn rows_in(file: Int, sales: [Sale]) -> List<Text> {
  var rows = List<Text>()
  for at, sale in reverse sales {
    id = "p{at.zero_pad(6)}"
    for number, refund in refunds_of(sale) {
      if refund.file == file {
        rows.push("{id}-{number},{member(sale)},2027-07-01,refund,{amount(refund.cents)},,{id}")
      }
    }

    if sale.file == file or sale.resent_in == file {
      category = if sale.is_groceries { "groceries" } else { "books" }
      rows.push("{id},{member(sale)},{sale.day.date},purchase,{amount(sale.cents)},{category},")
    }
  }

  rows
}

pub fn balance(who: Str, sales: [Sale]) -> Int {
  var points = 0, bonus_by_quarter = [0; 3]
  for day in Day.all {
    for sale in sales.filter(sale => member(sale) == who and sale.day == day) {
      kept = max(sale.cents - refunds_of(sale).sum(refund => refund.cents), 0)
      points += if day.is_winter { kept / 100 } else { kept * 3 / 200 }
      if not sale.is_groceries { continue }

      (rate, cap) = if day.is_winter { (4, 500) } else { (2, 300) }
      for _ in 0..kept * rate / 100 {
        if bonus_by_quarter[day.quarter] < cap { bonus_by_quarter[day.quarter] += 1 }
      }
    }
  }

  points + bonus_by_quarter.sum()
}
