import ./daily
import ./samples { daily_file, promotion_json }

// These are out of order on purpose.
const two_offers = `
  [
    {"name": "spring", "starts": "2027-03-01", "base_rate": 1.5},
    {"name": "winter", "starts": "2027-01-01", "base_rate": 1,
     "bonuses": {"groceries": {"rate": 4, "cap": 500}}}
  ]
  `

fn terms(date: Str, category: Str) -> Terms? {
  terms_on(parse(two_offers), time.Date.parse(date) else panic("that's a date"), category, Map())
}

test "an offer is in force from its first day until the next one starts" {
  expect terms("2026-12-31", "groceries") is none
  expect terms(each("2027-01-01", "2027-02-28"), "groceries")
    == Terms { offer: "winter", base_rate: 1, bonus: Bonus { rate: 4, cap: 500 } }
  expect terms(each("2027-03-01", "9999-12-31"), "groceries")
    == Terms { offer: "spring", base_rate: 1.5, bonus: Bonus { rate: 0, cap: 0 } }
}

test "a category that isn't listed earns only the base rate" {
  expect terms("2027-01-01", "books")
    == Terms { offer: "winter", base_rate: 1, bonus: Bonus { rate: 0, cap: 0 } }
}

test "two offers can't start on one day" {
  expect parse(two_offers.replace("2027-03-01", "2027-01-01")) fails SameStart { .. }
}

test "a slip in the file is refused" {
  (right, wrong) = each(
    ("bonuses", "bonus"),
    ("groceries", "Groceries"),
    ("500", "-1"),
    ("500", "500.5"),
    (`, "cap": 500`, ""),
    ("1.5", "1.555"),
    ("1.5", "1001"),
    (`{"groceries"`, `{"groceries": {"rate": 1, "cap": 1}, "groceries"`),
  )
  expect parse(two_offers.replace(right, wrong)) fails json.Error { .. }
}

test "a category with a space around it is refused" {
  category = each("groceries ", " groceries", " ")
  expect parse(two_offers.replace("groceries", category)) fails json.Error { .. }
}

test "a slip in a promotion is refused" {
  (right, wrong) = each(
    ("everyday", "Everyday"),
    ("everyday", "everyday "),
    ("everyday", ""),
    ("fuel", "Fuel"),
    ("rates", "rate"),
    (`{"groceries": 4, "fuel": 2}`, "\{}"),
    (`"fuel": 2`, `"fuel": 2, "fuel": 3`),
    (`"fuel": 2`, `"fuel": 1001`),
    (`"fuel": 2`, `"fuel": 2.001`),
    ("500", "-1"),
    ("500", "10000000000001"),
    (`, "cap": 500`, ""),
    ("500", `500, "activate_by": "2027-02-30"`),
    ("500", `500, "activate": "2027-02-14"`),
    (`{"everyday"`, `{"everyday": {"rates": {"books": 1}, "cap": 1}, "everyday"`),
  )
  expect parse(promotion_json.replace(right, wrong)) fails json.Error { .. }
}

test "a category can't be in two promotions, or in one and in the bonuses" {
  (right, wrong, message) = each(
    (
      `"fuel": 2`,
      `"fuel": 2, "dining": 1`,
      "winter has dining both in its bonuses and in the promotion everyday",
    ),
    (
      `{"everyday"`,
      `{"road": {"rates": {"fuel": 1}, "cap": 1}, "everyday"`,
      "winter has fuel both in the promotion road and in the promotion everyday",
    ),
  )
  _ = parse(promotion_json.replace(right, wrong)) catch e {
    expect "{e}" == message
    return
  }

  panic("it was accepted")
}

table Character | text: Str {
  small         | "a"
  capital       | "B"
  accented      | "É"
  space         | " "
  no_break      | "\u{a0}"
  tab           | "\t"
  comma         | ","
}

type Spelling = List<Character> where it.size <= 3

test "a category is accepted exactly if a purchase that's spelled the same way has it" (
  spelling: Spelling,
) {
  category = spelling.map(character => character.text).join("")
  file = daily_file(["p1,ann,2027-01-05,purchase,1,\"{category}\","])
  rows = daily.parse(file) catch _ { [] }
  can_match = rows.first()?.transaction.kind is some(:purchase(found)) and found == category

  accepted = parse(two_offers.replace(`"groceries"`, json.encode(Text(category)))) catch _ { [] }
  expect accepted.is_empty() == not can_match
}
