// Values that several modules' tests share.
import time
import ./earnings { Purchase }
import ./offers { Offer }
import ./units { Money, Name }

// The grocery rate and cap fall in the middle of the first quarter, and the base rate rises.
pub const offers_json = `
  [
    {"name": "winter", "starts": "2027-01-01", "base_rate": 1,
     "bonuses": {"groceries": {"rate": 4, "cap": 500}, "fuel": {"rate": 2, "cap": 100}}},
    {"name": "spring", "starts": "2027-03-01", "base_rate": 1.5,
     "bonuses": {"groceries": {"rate": 2, "cap": 300}}}
  ]
  `

pub const promotion_json = `
  [
    {"name": "winter", "starts": "2027-01-01", "base_rate": 1,
     "bonuses": {"dining": {"rate": 3, "cap": 600}},
     "promotions": {"everyday": {"rates": {"groceries": 4, "fuel": 2}, "cap": 500}}}
  ]
  `

pub const activation_json = promotion_json.replace("500", `500, "activate_by": "2027-02-14"`)

pub fn sample_offers() -> List<Offer> { offers.parse(offers_json) }

pub fn date(text: Str) -> time.Date { time.Date.parse(text) else panic("that's a date") }

pub fn groceries(id: Name, day: Str, amount: Money, refunded: Money = 0) -> Purchase {
  Purchase { id, date: date(day), category: "groceries", amount, refunded }
}

// Together these fill the grocery cap of 500, with 400 for a and 100 for b.
pub fn a(refunded: Money = 0) -> Purchase { groceries("a", "2027-01-05", 100, refunded) }
pub fn b(refunded: Money = 0) -> Purchase { groceries("b", "2027-01-06", 50, refunded) }

pub fn daily_file(rows: [Text]) -> Text {
  "id,member,date,kind,amount,category,refund_of\n{rows.join("\n")}\n"
}

pub fn activations_file(rows: [Text]) -> Text {
  "member,promotion,date\n" + rows.map(row => "{row}\n").join("")
}
