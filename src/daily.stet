// Reads a daily file, which is CSV with a row for each purchase or refund.
import csv
import time
import ./units { Money, Name }

pub data Transaction { id: Name, member: Name, date: time.Date, amount: Money, kind: Kind }

pub type Kind = purchase(category: Name) | refund(purchase: Name)

pub data Row { line: Size, transaction: Transaction }

pub data BadRow { line: Size, problem: Problem }

pub table Problem  | message: Str {
  no_category      | "a purchase needs a category"
  no_purchase      | "a refund needs its purchase's id in refund_of"
  purchase_refunds | "a purchase can't have a refund_of"
}

pub BadRow is Shown {
  fn text(self) -> Text { "line {@line}: {@problem.message}" }
}

pub data MissingColumn { column: Text }

pub MissingColumn is Shown {
  fn text(self) -> Text { "the first line doesn't name the column {@column}" }
}

data Columns is csv.Csv {
  id: Name,
  member: Name,
  date: time.Date,
  kind: KindColumn,
  amount: Money,
  category: Name?,
  refund_of: Name?,
}

type KindColumn = purchase | refund

// Without this, a file that has one line of anything would pass for one with no rows.
pub fn require_columns(found: [Text], needed: [Text]) {
  for column in needed {
    if not found.any(name => name.trim() == column) { fail MissingColumn { column } }
  }
}

pub fn parse(text: Str) -> List<Row> {
  var reader = csv.named_reader(text, ','), rows = List<Row>()
  require_columns(reader.names, csv.column_names<Columns>())
  while reader.next() {
    columns = reader.decode<Columns>(csv.RecordOptions { trim_cells: true })
    kind = kind_of(columns) catch problem { fail BadRow { line: reader.line, problem } }
    Columns { id, member, date, amount, .. } = take columns
    rows.push(Row {
      line: reader.line,
      transaction: Transaction { id, member, date, amount, kind },
    })
  }

  rows
}

// A refund's own category is ignored, since it's the purchase's that earned the points.
fn kind_of(columns: Columns) -> Kind {
  match columns.kind {
    :purchase => {
      if columns.refund_of is not none { fail Problem.purchase_refunds }
      category = columns.category else fail Problem.no_category
      :purchase(category.lower_ascii())
    }
    :refund => :refund(columns.refund_of else fail Problem.no_purchase)
  }
}
