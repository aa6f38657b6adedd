import ./samples { activations_file, date }

const activation_row = "ann,everyday,2027-02-14"

test "the columns' order, extra columns, spaces and a promotion's case make no difference" {
  exported = "\u{feff}date,browser,promotion,member\r\n2027-02-14,\"a, b\", EveryDay , Ann\r\n"
  expect parse(each(exported, activations_file(["Ann,everyday,2027-02-14"])))
    == [Activation { member: "Ann", promotion: "everyday", date: date("2027-02-14") }]
}

test "there may be no activations yet" { expect parse(activations_file([])).is_empty() }

test "a file with no header isn't taken for one with no activations" {
  expect parse(each("\n", activation_row, "<html>")) fails daily.MissingColumn { column: "member" }
  expect parse("member,promotion\n") fails daily.MissingColumn { column: "date" }
}

test "a row that doesn't fit is refused, with its line" {
  (right, wrong) = each(
    ("02-14", "02-30"),
    ("2027-02-14", ""),
    ("ann", ""),
    ("everyday", " "),
    ("everyday", "\"every\nday\""),
    (",2027-02-14", ""),
    ("02-14", "02-14,more"),
  )
  _ = parse(activations_file([activation_row.replace(right, wrong)])) catch e {
    expect "{e}".contains("line 2")
    return
  }

  panic("it was accepted")
}

test "only a member's earliest activation of each promotion counts" {
  rows: List<Text> = [
    "ann,everyday,2027-02-20",
    "bo,everyday,2027-01-01",
    "ann,reading,2026-12-01",
    "ann,everyday,2027-02-16",
    "ann,everyday,2027-02-18",
  ]

  found = earliest(parse(activations_file(if each(true, false) { rows } else { rows.reversed() })))
  expect found.size == 2 and found["bo"] == Map.of_pairs([("everyday", date("2027-01-01"))])
  expect found["ann"]
    == Map.of_pairs([("everyday", date("2027-02-16")), ("reading", date("2026-12-01"))])
}
