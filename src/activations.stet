// Reads the website's export of activations, which is CSV with a row for each time that a member
// activated a promotion.
import csv
import time
import ./daily
import ./units { Name }

pub data Activation is csv.Csv { member: Name, promotion: Name, date: time.Date }

// The date of one member's earliest activation of each promotion.
pub type Activated = Map<Name, time.Date>

// A promotion may be in either ASCII case, as a daily file's category may.
pub fn parse(text: Str) -> List<Activation> {
  var reader = csv.named_reader(text, ','), rows = List<Activation>()
  daily.require_columns(reader.names, csv.column_names<Activation>())
  while reader.next() {
    var row = reader.decode<Activation>(csv.RecordOptions { trim_cells: true })

    // allow(slow-guard): reading the cell has just made the same pass over it.
    row.promotion = row.promotion.lower_ascii()
    rows.push(row)
  }

  rows
}

// True if `activated` has the member's earliest row for each promotion, and nothing else.
pub spec fn are_earliest(activated: Activated, member: Name, rows: [Activation]) -> Bool {
  every promotion: Name {
    is_earliest(activated.get(promotion), member, promotion, rows)
  }
}

spec fn is_earliest(first: time.Date?, member: Name, promotion: Name, rows: [Activation]) -> Bool {
  every row in rows {
    if row.member == member and row.promotion == promotion {
      first is some(date) and date <= row.date
    }
  }
    and (first is none or any row in rows {
      row.member == member and row.promotion == promotion and row.date == first
    })
}

// Returns each member's earliest activations, by the member's id.
pub fn earliest(rows: [Activation]) -> Map<Name, Activated> {
  claim every member: Name { are_earliest(result.get(member) else Map(), member, rows) }

  var by_member = Map<Name, Activated>()
  for at, Activation { member, promotion, date } in rows {
    invariant every id: Name { are_earliest(by_member.get(id) else Map(), id, rows[..at]) }

    edit first = by_member.get_or_insert(member, Map()).get_or_insert(promotion, date)
    first = min(first, date)
  }

  by_member
}

// Neither the order of the rows nor how often each was sent changes a member's activations.
pub proof fn order_is_ignored(
  member: Name,
  a: Activated,
  a_rows: [Activation],
  b: Activated,
  b_rows: [Activation],
) {
  require every row: Activation { a_rows.has(row) == b_rows.has(row) }
  require are_earliest(a, member, a_rows), are_earliest(b, member, b_rows)

  claim every promotion: Name { a.get(promotion) == b.get(promotion) }
}
