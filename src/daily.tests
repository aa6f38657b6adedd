import ./samples { daily_file, date }

const purchase_row = "p1,ann,2027-01-05,purchase,12.50,groceries,"

fn transactions(text: Str) -> List<Transaction> { parse(text).map(row => row.transaction) }

fn refusal(text: Str) -> Text {
  _ = parse(text) catch e { return "{e}" }
  "accepted"
}

test "a file has purchases and refunds" {
  purchase = Transaction {
    id: "p1",
    member: "ann",
    date: date("2027-01-05"),
    amount: 12.50,
    kind: :purchase("groceries"),
  }

  refund = Transaction {
    id: "r1",
    member: "ann",
    date: date("2027-04-02"),
    amount: 3,
    kind: :refund("p1"),
  }

  expect parse(daily_file([purchase_row, "r1,ann,2027-04-02,refund,3,fuel,p1"]))
    == [Row { line: 2, transaction: purchase }, Row { line: 3, transaction: refund }]
}

test "the columns' order, extra columns, spaces and a category's case make no difference" {
  exported = "\u{feff}shop,refund_of,category,amount,kind,date,member,id\r\n"
    + "\"Tom, Ltd\",, Groceries ,12.5,purchase,2027-01-05, ann,p1"
  expect transactions(exported) == transactions(daily_file([purchase_row]))
}

test "a day may have no rows" { expect parse(daily_file([])).is_empty() }

test "a row whose cells don't suit its kind is refused" {
  expect refusal(daily_file(["p1,ann,2027-01-05,purchase,1,,"]))
    == "line 2: a purchase needs a category"
  expect refusal(daily_file(["r1,ann,2027-01-05,refund,1,fuel,"]))
    == "line 2: a refund needs its purchase's id in refund_of"
  expect refusal(daily_file(["r1,ann,2027-01-05,purchase,1,fuel,p1"]))
    == "line 2: a purchase can't have a refund_of"
}

test "a cell that doesn't fit is refused, with its column and line" {
  (right, wrong, column) = each(
    ("12.50", "-12.50", "amount"),
    ("12.50", "12.505", "amount"),
    ("12.50", "10000000000.01", "amount"),
    ("01-05", "02-30", "date"),
    ("purchase", "fee", "kind"),
    ("ann", "", "member"),
    ("p1", "\"p\n1\"", "id"),
  )
  expect parse(daily_file([purchase_row.replace(right, wrong)])) fails csv.RecordError {
    line: 2,
    ..,
  }

  expect refusal(daily_file([purchase_row.replace(right, wrong)])).contains(column)
}

test "a row that was cut short, or has a comma in its amount, is refused" {
  row = each("p1,ann,2027-01-05,purchase,12.50,groc", "p1,ann,2027-01-05,purchase,1,200.00,,")
  expect refusal(daily_file([row])).contains("a different number of cells")
}

test "a file with no header isn't taken for an empty day" {
  expect parse(each("", purchase_row, "<html>")) fails MissingColumn { column: "id" }
}

test "a damaged file is read or refused, and never panics" (position: u16, new_byte: u8?) {
  var bytes = daily_file([purchase_row, "r1,ann,2027-04-02,refund,3,,p1"]).into_bytes()
  index = Int(position) % bytes.size
  if new_byte is some(byte) { bytes[index] = byte } else { bytes.truncate(index) }
  _ = refusal(bytes.utf8_lossy())
}
