// Says why each of a member's corrections is needed, in words that can be read out to the member.
import ./corrections { Award }
import ./earnings { Earning, Pool }
import ./units { Name, Rate }

// It has to be given a member's corrections in the order in which the purchases use up the caps,
// since a change in one purchase's bonus is explained by what happened to earlier ones.
pub type Explainer { shifts: Map<Pool, Shifts> = Map() }

// The purchases whose refunds have freed room under a cap, and the new ones that have used some.
data Shifts { freed_by: List<Name> = [], used_by: List<Name> = [] }

// A reason names this many purchases and counts the rest, so that it stays short.
const max_named = 3

pub const withdrawn = "The purchase is no longer in the daily files."

pub fn Explainer.new() -> Explainer { Explainer {} }

pub fn Explainer.explain(edit self, held: Award?, earning: Earning) -> Text {
  edit shifts = @shifts.get_or_insert(earning.purchase.pool(), Shifts {})
  "{shifts.cause(held, earning)} {calculation(earning)}"
}

fn Shifts.cause(edit self, held: Award?, earning: Earning) -> Text {
  purchase = earning.purchase
  before = held else {
    if earning.bonus > 0 { @used_by.push(purchase.id) }
    return "First award."
  }

  var causes = List<Text>()
  if refund_cost_points(before, earning) {
    causes.push("{purchase.refunded - before.refunded} was refunded.")
  }

  if earning.bonus > before.bonus and not @freed_by.is_empty() {
    causes.push("Refunding {listed(@freed_by)} freed room under the cap.")
  }

  if earning.bonus < min(before.bonus, earning.full_bonus) and not @used_by.is_empty() {
    causes.push("Room under the cap went to earlier spending: {listed(@used_by)}.")
  }

  if refund_cost_points(before, earning) and earning.full_bonus < before.bonus {
    @freed_by.push(purchase.id)
  }

  if causes.is_empty() { "The offers or the daily files were revised." } else { causes.join(" ") }
}

// The server isn't told of a refund that costs no points, so a larger `refunded` isn't enough to
// show that a refund is the cause.
fn refund_cost_points(before: Award, earning: Earning) -> Bool {
  earning.purchase.refunded > before.refunded
    and (earning.base < before.base or earning.full_bonus < before.bonus)
}

fn listed(purchases: [Name]) -> Text {
  named = purchases.first_items(max_named).join(", ")
  if purchases.size > max_named { "{named} and {purchases.size - max_named} more" } else { named }
}

fn calculation(earning: Earning) -> Text {
  Earning { purchase, terms, base, full_bonus, bonus } = earning
  var text = "{purchase.amount} of {purchase.category} on {purchase.date}"
  if purchase.refunded > 0 { text += ", less {purchase.refunded} refunded," }
  text += " earns {base} base at {times(terms.base_rate)}"
  if terms.bonus.rate > 0 { text += " and {bonus} bonus at {times(terms.bonus.rate)}" }
  if bonus < full_bonus {
    text += " ({full_bonus} but for the cap of {terms.bonus.cap})"
  }

  text + " under the offer {terms.offer}."
}

fn times(rate: Rate) -> Text { "{rate.text().without_trailing_zeros()}x" }
