const first_quarter = Quarter { year: 2027, number: 1 }

fn award(base: Points, bonus: Points, refunded: Money = 0) -> Award {
  Award { quarter: first_quarter, refunded, base, bonus }
}

// Returns the correction for one purchase, if it needs one.
fn correct(posted: Award?, earned: Award?) -> Correction? {
  var on_server = Awards(), in_files = Awards()
  if posted is some(known) { on_server["p1"] = known }
  if earned is some(known) { in_files["p1"] = known }
  between(on_server, in_files).first()
}

test "a correction is the difference in points" {
  expect correct(none, award(100, 400))?.change() == 500
  expect correct(award(100, 400), award(70, 280, 30))?.change() == -150
  expect correct(award(100, 400), none)?.change() == -500
}

test "nothing is sent if no points change" {
  expect correct(award(100, 400), award(100, 400)) is none
  expect correct(award(100, 400), award(100, 400, refunded: 0.01)) is none
  expect correct(none, award(0, 0)) is none
  expect correct(award(0, 0), none) is none
}

test "points that move between base and bonus, or between quarters, are corrected" {
  expect correct(award(100, 400), award(400, 100))?.change() == 0
  moved = Award { ..award(100, 400), quarter: Quarter { year: 2027, number: 2 } }
  expect correct(award(100, 400), moved)?.change() == 0
}

test "a purchase or a refund that has left the files is noticed" {
  expect correct(award(100, 400), none)?.forgets_history() == true
  expect correct(award(70, 280, 30), award(100, 400))?.forgets_history() == true
  expect correct(award(70, 280, 30), award(70, 0, 30))?.forgets_history() == false
  expect correct(none, award(100, 400))?.forgets_history() == false
}

fn awards_of(drawn: [(Bool, u8, u8)]) -> Awards {
  var awards = Awards()
  for at, (is_present, base, bonus) in drawn {
    if is_present { awards["p{at}"] = award(base, bonus) }
  }

  awards
}

test "the changes add up to the difference in the balance" (
  before: List<(Bool, u8, u8)>,
  after: List<(Bool, u8, u8)>,
) {
  posted = awards_of(before)
  earned = awards_of(after)
  expect between(posted, earned).sum(correction => correction.change())
    == earned.values().sum(each => each.base + each.bonus)
      - posted.values().sum(each => each.base + each.bonus)
}
