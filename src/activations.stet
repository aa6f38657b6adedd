// Reads the website's export of activations, which is CSV with a row for each time that a member
// activated a promotion.
import csv
import time
import ./daily
import ./units { Name }

pub data Activation is csv.Csv { member: Name, promotion: Name, date: time.Date }

// The date of one member's earliest activation of each promotion.
pub type Activated = Map<Name, time.Date>

// A promotion may be in either ASCII case, as a daily file's category may.
pub fn parse(text: Str) -> List<Activation> {
  var reader = csv.named_reader(text, ','), rows = List<Activation>()
  daily.require_columns(reader.names, csv.column_names<Activation>())
  while reader.next() {
    var row = reader.decode<Activation>(csv.RecordOptions { trim_cells: true })
    row.promotion = row.promotion.lower_ascii()
    rows.push(row)
  }

  rows
}

// Returns each member's earliest activations, by the member's id.
pub fn earliest(rows: [Activation]) -> Map<Name, Activated> {
  var by_member = Map<Name, Activated>()
  for Activation { member, promotion, date } in rows {
    edit first = by_member.get_or_insert(member, Map()).get_or_insert(promotion, date)
    first = min(first, date)
  }

  by_member
}
