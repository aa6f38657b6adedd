fn keeps(purchase: Name, kept: Points, cap: Points = 500) -> Share {
  Share { purchase, cap, kept, gain: 0 }
}

fn gains(purchase: Name, gain: Points, cap: Points = 500) -> Share {
  Share { purchase, cap, kept: 0, gain }
}

test "a gain may fill the cap, and no more" {
  expect crowded_out([keeps("a", 400), gains("b", 100)], 0).is_empty()
  expect crowded_out([keeps("a", 400), gains("b", 101)], 0) == ["b"]
  expect crowded_out([keeps("a", 400), gains("b", 100)], 1) == ["b"]
  expect crowded_out([Share { ..keeps("a", 400), gain: 101 }], 0) == ["a"]
}

test "a later purchase's bonus takes up room too" {
  expect crowded_out([gains("a", 100), keeps("b", 400)], 0).is_empty()
  expect crowded_out([gains("a", 101), keeps("b", 400)], 0) == ["a"]
}

test "earlier gains come first, and one that doesn't fit leaves the room for the next" {
  shares = [gains("a", 200), gains("b", 60), gains("c", 60), keeps("d", 400), gains("e", 40)]
  expect crowded_out(shares, 0) == ["a", "c"]
}

test "each purchase that has a bonus is held to its own cap" {
  expect crowded_out([gains("a", 100), keeps("b", 250, cap: 300)], 0) == ["a"]
  expect crowded_out([gains("a", 400), keeps("b", 0, cap: 300)], 0).is_empty()
  expect crowded_out([gains("a", 300), keeps("b", 300, cap: 650)], 0).is_empty()
  expect crowded_out([keeps("a", 250), gains("b", 100, cap: 300)], 0) == ["b"]
}

test "a purchase that gains nothing isn't refused, even if the cap is passed already" {
  expect crowded_out([keeps("a", 600), keeps("b", 0), gains("c", 1)], 0) == ["c"]
}
