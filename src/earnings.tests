import ./samples { activation_json, date, groceries, sample_offers }

// Returns each purchase's base and bonus, as in "a 100+400, b 50+100".
fn earned(
  purchases: [Purchase],
  all_offers: [Offer] = sample_offers(),
  activated: Activated = Map(),
) -> Text {
  earn(purchases, all_offers, activated)
    .map(earning => "{earning.purchase.id} {earning.base}+{earning.bonus}")
    .join(", ")
}

test "the bonus stops at the cap, and the base doesn't" {
  expect earned([
    groceries("a", "2027-01-05", 100),
    groceries("b", "2027-01-06", 50),
    groceries("c", "2027-01-07", 10),
  ]) == "a 100+400, b 50+100, c 10+0"
}

test "a refund frees room for later purchases" {
  expect earned([
    groceries("a", "2027-01-05", 100, refunded: 30),
    groceries("b", "2027-01-06", 50),
    groceries("c", "2027-01-07", 10),
  ]) == "a 70+280, b 50+200, c 10+20"
}

test "a refund of spending above the cap takes back no bonus" {
  expect earned([groceries("a", "2027-01-05", 200, refunded: 50)]) == "a 150+500"
}

test "a full refund takes back everything" {
  expect earned([groceries("a", "2027-01-05", 19.99, refunded: 19.99)]) == "a 0+0"
}

test "the earlier date gets the room, and then the earlier id" {
  expect earned([
    groceries("a", "2027-01-06", 100),
    groceries("c", "2027-01-05", 100),
    groceries("b", "2027-01-05", 100),
  ]) == "b 100+400, c 100+100, a 100+0"
}

test "each category, quarter and year has a cap of its own" {
  expect earned([
    groceries("a", "2027-01-05", 200),
    Purchase { ..groceries("b", "2027-01-06", 200), category: "fuel" },
    groceries("c", "2027-04-01", 200),
    groceries("d", "2028-01-05", 200),
  ]) == "a 200+500, b 200+100, c 300+300, d 300+300"
}

test "a new offer doesn't reset the quarter's cap, or take back what an older one gave" {
  march = groceries("b", "2027-03-01", 100)
  expect earned([groceries("a", "2027-02-28", 50), march]) == "a 50+200, b 150+100"
  expect earned([groceries("a", "2027-02-28", 100), march]) == "a 100+400, b 150+0"
}

test "a purchase from before the first offer isn't guessed at" {
  expect earned([groceries("a", "2026-12-31", 10)]) fails NoOffer { purchase: "a", .. }
}

test "no purchases earn nothing" { expect earned([]) == "" }

// ## Promotions

// Groceries move from a promotion to a bonus of their own and back, as its cap falls and rises. The
// promotion has the name of that category.
const moving_offers = `
  [
    {"name": "one", "starts": "2027-01-01", "base_rate": 0,
     "promotions": {"groceries": {"rates": {"groceries": 4, "fuel": 2}, "cap": 500}}},
    {"name": "two", "starts": "2027-02-01", "base_rate": 0,
     "bonuses": {"groceries": {"rate": 1, "cap": 150}},
     "promotions": {"groceries": {"rates": {"fuel": 1}, "cap": 300}}},
    {"name": "three", "starts": "2027-03-01", "base_rate": 0,
     "promotions": {"groceries": {"rates": {"groceries": 5}, "cap": 700}}}
  ]
  `

fn fuel(id: Name, day: Str, amount: Money) -> Purchase {
  Purchase { ..groceries(id, day, amount), category: "fuel" }
}

test "a promotion's room goes to the earlier purchase, whatever its category" {
  expect earned(
    [groceries("a", "2027-01-06", 100), fuel("b", "2027-01-05", 100), fuel("c", "2027-01-06", 1)],
    offers.parse(moving_offers),
  ) == "b 0+200, a 0+300, c 0+0"
}

test "a promotion keeps its used bonus from offer to offer, apart from any category's" {
  expect earned(
    [
      groceries("a", "2027-01-05", 100),
      groceries("b", "2027-02-05", 200),
      fuel("c", "2027-02-06", 100),
      groceries("d", "2027-03-05", 100),
      groceries("e", "2027-04-05", 200),
    ],
    offers.parse(moving_offers),
  ) == "a 0+400, b 0+150, c 0+0, d 0+300, e 0+700"
}

fn activated_on(day: Str, promotion: Name = "everyday") -> Activated {
  Map.of_pairs([(copy promotion, date(day))])
}

test "an activation covers every purchase if it's in time, and otherwise those from its date on" {
  purchases = [
    groceries("a", "2027-01-05", 100),
    fuel("b", "2027-02-15", 100),
    groceries("c", "2027-02-16", 100),
  ]

  (activated, expected) = each(
    (activated_on("1999-01-01"), "a 100+400, b 100+100, c 100+0"),
    (activated_on("2027-02-14"), "a 100+400, b 100+100, c 100+0"),
    (activated_on("2027-02-15"), "a 100+0, b 100+200, c 100+300"),
    (activated_on("2027-02-16"), "a 100+0, b 100+0, c 100+400"),
    (activated_on("9999-12-31"), "a 100+0, b 100+0, c 100+0"),
    (activated_on("2027-01-01", "groceries"), "a 100+0, b 100+0, c 100+0"),
  )
  expect earned(purchases, offers.parse(activation_json), activated) == expected
}

test "a purchase goes by its own offer's activate_by, or needs no activation if that has none" {
  all_offers = offers.parse(
    moving_offers
      .replace("500", `500, "activate_by": "2027-01-10"`)
      .replace("700", `700, "activate_by": "2027-03-20"`)
  )
  purchases = [
    fuel("a", "2027-01-05", 1),
    fuel("b", "2027-02-05", 1),
    groceries("c", "2027-03-05", 1),
  ]
  expect earned(purchases, all_offers) == "a 0+0, b 0+1, c 0+0"
  expect earned(purchases, all_offers, activated_on("2027-03-20", "groceries"))
    == "a 0+0, b 0+1, c 0+5"
}
