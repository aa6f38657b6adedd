// A slow, plain version of the rules, written from SPEC.md, NOTES.md and the tickets. It shares no
// code with the program, and hands out the bonus one point at a time.

// Within the first quarter, the grocery cap falls and then rises above where it began, and fuel
// loses its bonus and then gets it back.
pub const offers_json = `
  [
    {"name": "easter", "starts": "2027-03-31", "base_rate": 0.5,
     "bonuses": {"groceries": {"rate": 5, "cap": 650}, "fuel": {"rate": 3, "cap": 250}}},
    {"name": "winter", "starts": "2027-01-01", "base_rate": 1,
     "bonuses": {"groceries": {"rate": 4, "cap": 500}, "fuel": {"rate": 2, "cap": 100}}},
    {"name": "spring", "starts": "2027-03-01", "base_rate": 1.5,
     "bonuses": {"groceries": {"rate": 2, "cap": 300}}}
  ]
  `

// Here everyday's categories, rates, cap and need for an activation change with each offer. The
// other promotion has the name of a category that had a bonus earlier in the quarter.
pub const promotions_json = `
  [
    {"name": "easter", "starts": "2027-03-31", "base_rate": 0.5, "promotions": {
       "everyday": {"rates": {"groceries": 5, "books": 1}, "cap": 650, "activate_by": "2027-02-28"},
       "fuel": {"rates": {"fuel": 3}, "cap": 250, "activate_by": "2027-04-01"}}},
    {"name": "winter", "starts": "2027-01-01", "base_rate": 1,
     "bonuses": {"books": {"rate": 1, "cap": 100}}, "promotions": {
       "everyday": {"rates": {"groceries": 4, "fuel": 2}, "cap": 500, "activate_by": "2027-02-28"}}},
    {"name": "spring", "starts": "2027-03-01", "base_rate": 1.5,
     "bonuses": {"fuel": {"rate": 2, "cap": 100}}, "promotions": {
       "everyday": {"rates": {"groceries": 2, "books": 3}, "cap": 300}}}
  ]
  `

// No member can have more bonus than this in a quarter.
pub fn sum_of_caps(has_promotions: Bool) -> Int {
  if has_promotions { 650 + 250 + 100 + 100 } else { 650 + 250 }
}

table Offer | base_percent: Int {
  winter    | 100
  spring    | 150
  easter    | 50
}

pub type Category = groceries | fuel | books

table bonus_rate_and_cap(offer: Offer, category: Category) -> (Int, Int) {
  :winter | :groceries => (4, 500)
  :winter | :fuel      => (2, 100)
  :spring | :groceries => (2, 300)
  :easter | :groceries => (5, 650)
  :easter | :fuel      => (3, 250)
  _       | _          => (0, 0)
}

// The rate, the cap, whose cap it is, and the activate_by if there is one.
table promoted_terms(offer: Offer, category: Category) -> (Int, Int, Str, Str?) {
  :winter | :groceries => (4, 500, "promotion everyday", "2027-02-28")
  :winter | :fuel      => (2, 500, "promotion everyday", "2027-02-28")
  :winter | :books     => (1, 100, "category books", none)
  :spring | :groceries => (2, 300, "promotion everyday", none)
  :spring | :fuel      => (2, 100, "category fuel", none)
  :spring | :books     => (3, 300, "promotion everyday", none)
  :easter | :groceries => (5, 650, "promotion everyday", "2027-02-28")
  :easter | :fuel      => (3, 250, "promotion fuel", "2027-04-01")
  :easter | :books     => (1, 650, "promotion everyday", "2027-02-28")
}

// The days are on both sides of each change of offer, of a quarter's end and of the year's.
pub table Day | date: Str    | quarter: Str | offer: Offer {
  january     | "2027-01-05" | "2027-Q1"    | :winter
  february    | "2027-02-28" | "2027-Q1"    | :winter
  march       | "2027-03-01" | "2027-Q1"    | :spring
  march_end   | "2027-03-31" | "2027-Q1"    | :easter
  april       | "2027-04-01" | "2027-Q2"    | :easter
  year_end    | "2027-12-31" | "2027-Q4"    | :easter
  next_year   | "2028-01-01" | "2028-Q1"    | :easter
}

pub type Who = ann | bo
pub type Cents = Int where 0 <= it <= 15_000

// Drawn numbers are mostly small, so `is_large` is there to bring the caps within reach.
pub data Sale { who: Who, day: Day, category: Category, cents: Cents, is_large: Bool }

fn Sale.price(self) -> Int {
  if @is_large { @cents + 7_000 } else { @cents }
}

// What the files say of one purchase.
pub data Record { id: Text, sale: Sale, refunds: List<Cents> = [] }

fn amount(cents: Int) -> Text { "{cents / 100}.{(cents % 100).zero_pad(2)}" }

pub fn Record.purchase_row(self) -> Text {
  "{@id},{@sale.who.name},{@sale.day.date},purchase,{amount(@sale.price())},{@sale.category.name},"
}

pub fn Record.refund_row(self, number: Int, cents: Cents) -> Text {
  "{@id}-{number},{@sale.who.name},2027-07-01,refund,{amount(cents)},,{@id}"
}

// `refunded` is in cents.
pub data Award { quarter: Text, refunded: Int, base: Int, bonus: Int }

pub type Promotion = everyday | fuel
pub data Activation { who: Who, promotion: Promotion, day: Day }

pub fn Activation.row(self) -> Text { "{@who.name},{@promotion.name},{@day.date}" }

// Says which of the two lists of offers is in use, and what has been activated.
pub data Rules { has_promotions: Bool, activations: List<Activation> = [] }

// Returns the rate, the cap and whose cap it is.
fn Rules.terms(self, sale: Sale) -> (Int, Int, Text) {
  if @has_promotions {
    (rate, cap, owner, _) = promoted_terms(sale.day.offer, sale.category)
    return (rate, cap, Text(owner))
  }

  (rate, cap) = bonus_rate_and_cap(sale.day.offer, sale.category)
  (rate, cap, "category {sale.category.name}")
}

fn Rules.lacks_activation(self, sale: Sale) -> Bool {
  (_, _, owner, some(activate_by)) = promoted_terms(sale.day.offer, sale.category) else return false
  @has_promotions
    and not @activations.any(
      each => each.who == sale.who
        and "promotion {each.promotion.name}" == owner
        and (each.day.date <= activate_by or each.day.date <= sale.day.date)
    )
}

// Returns an award for each of the member's purchases, by its id.
pub fn awards(who: Who, records: [Record], rules: Rules) -> Map<Text, Award> {
  var earned = Map<Text, Award>(), used = Map<Text, Int>()
  for day in Day.all {
    todays = records.filter(record => record.sale.who == who and record.sale.day == day)
    for Record { id, sale, refunds } in todays.sorted_by(record => record.id[..]) {
      kept = max(sale.price() - refunds.sum(cents => Int(cents)), 0)
      (rate, cap, owner) = rules.terms(sale)
      edit so_far = used.get_or_insert("{day.quarter} {owner}", 0)
      is_shut_out = rules.lacks_activation(sale)
      var bonus = 0
      for _ in 0..kept * rate / 100 {
        if is_shut_out or so_far >= cap { break }
        so_far += 1
        bonus += 1
      }

      base = kept * day.offer.base_percent / 10_000
      earned[id] = Award { quarter: day.quarter, refunded: sale.price() - kept, base, bonus }
    }
  }

  earned
}

// Says which points an award gives. One of no points is as good as none.
pub fn points_of(award: Award?) -> Text {
  known = award else return "nothing"
  if known.base + known.bonus == 0 { return "nothing" }
  "{known.base}+{known.bonus} in {known.quarter}"
}

pub fn balance(held: Map<Text, Award>) -> Int {
  held.values().sum(award => award.base + award.bonus)
}

fn in_order(who: Who, records: [Record]) -> List<Record> {
  records
    .filter(record => record.sale.who == who)
    .sorted_by(record => (record.sale.day.date, record.id[..]))
}

fn Rules.pool(self, sale: Sale) -> Text { "{sale.day.quarter} {@terms(sale).2}" }

// True if no purchase has a bonus that takes its pool past its cap.
pub fn keeps_caps(who: Who, records: [Record], rules: Rules, held: Map<Text, Award>) -> Bool {
  var used = Map<Text, Int>()
  for Record { id, sale, .. } in in_order(who, records) {
    bonus = held.get(id)?.bonus else 0
    edit so_far = used.get_or_insert(rules.pool(sale), 0)
    so_far += bonus
    if bonus > 0 and so_far > rules.terms(sale).1 { return false }
  }

  true
}

// ## Files that arrive out of order

// Rows are spread over this many files.
pub const file_count = 4
pub type File = Int where 0 <= it < file_count

pub data Refund { cents: Cents, file: File }

// A sale, and the files that its rows are in.
pub data Delivery { sale: Sale, file: File, resent_in: File?, refunds: (Refund?, Refund?) }

fn Delivery.refund_list(self) -> List<Refund> {
  [@refunds.0, @refunds.1].filter_map(refund => refund)
}

// As text, p10 and p11 sort before p8 and p9.
fn id_at(at: Int) -> Text { "p{at + 8}" }

pub fn rows_in(file: Int, deliveries: [Delivery]) -> List<Text> {
  var rows = List<Text>()
  for at, delivery in reverse deliveries {
    record = Record { id: id_at(at), sale: delivery.sale }
    for number, refund in delivery.refund_list() {
      if refund.file == file { rows.push(record.refund_row(number, refund.cents)) }
    }

    if delivery.file == file or delivery.resent_in == file { rows.push(record.purchase_row()) }
  }

  rows
}

// Returns what's known once the files up to `last` have arrived.
pub fn records_by(last: Int, deliveries: [Delivery]) -> List<Record> {
  var records = List<Record>()
  for at, delivery in deliveries {
    if min(delivery.file, delivery.resent_in else delivery.file) > last { continue }
    arrived = delivery.refund_list().filter(refund => refund.file <= last)
    records.push(Record {
      id: id_at(at),
      sale: delivery.sale,
      refunds: arrived.map(refund => refund.cents),
    })
  }

  records
}

// ## Files that are revised between runs

// There are few purchases, so that changes often meet.
pub type Slot = Int where 0 <= it <= 3

pub type Change =
  | sell(Slot, Sale)  // a new purchase, or a revised one
  | redate(Slot, Day)
  | withdraw(Slot)
  | refund(Slot, Cents)
  | lose_refund(Slot)

pub type ActivationChange = add(Activation) | lose_last

// The files change, and then the command is run. `since` is that day's quarter. An archived
// purchase's refunds may have come in a later file, which is kept.
pub data Round {
  changes: (Change?, Change?, Change?),
  activation_change: ActivationChange?,
  since: Day?,
  is_archived: Bool,
  keeps_refunds: Bool,
  forced: Who?,
}

// The first quarter that the run looks at. Every quarter sorts after the empty text.
fn Round.first_quarter(self) -> Str { @since?.quarter else "" }

pub data World {
  rules: Rules,
  records: Map<Slot, Record> = Map(),
  servers: [Map<Text, Award>; 2] = [Map(), Map()],
}

pub fn World.held_by(self, who: Who) -> Map<Text, Award> { @servers[Int(who)] }

pub fn World.change(edit self, change: Change) {
  match change {
    :sell(slot, sale) => @records.get_or_insert(slot, Record { id: id_at(slot), sale }).sale = sale
    :redate(slot, day) => if edit @records.get(slot) is some(record) { record.sale.day = day }
    :withdraw(slot) => @records.swap_remove(slot)
    :refund(slot, cents) => if edit @records.get(slot) is some(record) {
      record.refunds.push(cents)
    }
    :lose_refund(slot) => if edit @records.get(slot) is some(record) { _ = record.refunds.pop() }
  }
}

pub fn World.change_activations(edit self, change: ActivationChange) {
  match change {
    :add(activation) => @rules.activations.push(activation)
    :lose_last => _ = @rules.activations.pop()
  }
}

fn Round.has_purchase(self, record: Record) -> Bool {
  not @is_archived or record.sale.day.quarter >= @first_quarter()
}

fn Round.refunds_of(self, record: Record) -> List<Cents> {
  if @has_purchase(record) or @keeps_refunds { record.refunds } else { [] }
}

fn Round.rows_of(self, record: Record) -> List<Text> {
  var rows = List<Text>()
  if @has_purchase(record) { rows.push(record.purchase_row()) }
  for number, cents in @refunds_of(record) { rows.push(record.refund_row(number, cents)) }
  rows
}

pub fn World.rows(self, round: Round) -> List<Text> {
  @records.values().flat_map(record => round.rows_of(record))
}

// Returns the notes that a run should give for a member who isn't held.
pub fn World.late_notes(self, who: Who, round: Round) -> List<Text> {
  first = round.first_quarter()
  earned = awards(who, @records.values(), @rules)
  var notes = List<Text>()
  for record in @records.values().filter(record => record.sale.who == who) {
    if @held_by(who).get(record.id) is some(award) {
      if award.quarter < first
          and points_of(award) != "nothing"
          and round.refunds_of(record).sum(cents => Int(cents)) > award.refunded {
        notes.push("{record.id} of {award.quarter} has a late refund")
      }
    } else if round.has_purchase(record)
        and record.sale.day.quarter < first
        and earned[record.id].base > 0 {
      notes.push("{record.id} of {record.sale.day.quarter} arrived late")
    }
  }

  notes.map(note => "{who.name}: {note}, which --since passes over")
}

// `waiting` has the notes that the run should give.
pub type Verdict = not_named | already_right | adjusted | waiting(List<Text>) | held

// Does to one member's awards what a run should.
pub fn World.run(edit self, who: Who, round: Round, is_credits_only: Bool) -> Verdict {
  is_forced = round.forced == who
  is_named =
    @records.any((_, record) => record.sale.who == who and not round.rows_of(record).is_empty())
  if not is_forced and not is_named { return :not_named }

  // This works from every record, so it shows that the earlier quarters' aren't needed.
  first = round.first_quarter()
  earned = awards(who, @records.values(), @rules).filter((_, award) => award.quarter >= first)
  recent = @held_by(who).filter((_, award) => award.quarter >= first)
  changed = (recent.keys() + earned.keys()).filter(
    id => points_of(recent.get(id)) != points_of(earned.get(id))
  )
  if changed.is_empty() { return :already_right }

  for record in @records.values() {
    has_bonus = earned.has(record.id) and (recent.get(record.id)?.bonus else 0) > 0
    if not is_forced and has_bonus and @rules.lacks_activation(record.sale) { return :held }
  }

  for id in changed {
    award = @held_by(who).get(id) else continue
    if award.quarter < first { return :held }
    if not is_forced and (earned.get(id)?.refunded else -1) < award.refunded { return :held }
  }

  ledger = Ledger { rules: @rules, records: in_order(who, @records.values()), held: recent, earned }
  waiting = if is_credits_only { ledger.waiting() } else { [] }
  edit held = @servers[Int(who)]
  for id in changed.filter(id => not waiting.has(id)) {
    if earned.get(id) is some(award) { held[id] = award } else { held.swap_remove(id) }
  }

  if waiting.is_empty() { return :adjusted }
  :waiting(waiting.map(id => {
    change = ledger.change(id)
    "{who.name}: {if change > 0 { "+" } else { "" }}{change} for {id} is waiting"
  }))
}

// ## With --credits-only

// One member's awards before a run, and those that they've earned. `records` are in order.
data Ledger {
  rules: Rules,
  records: List<Record>,
  held: Map<Text, Award>,
  earned: Map<Text, Award>,
}

pub fn worth(award: Award?) -> Int { (award?.base else 0) + (award?.bonus else 0) }

fn Ledger.change(self, id: Text) -> Int { worth(@earned.get(id)) - worth(@held.get(id)) }

fn Ledger.held_in_quarter(self, record: Record) -> Award? {
  award = try @held.get(record.id)
  if award.quarter == record.sale.day.quarter { award } else { none }
}

// True if the purchase's bonus counts toward every cap in its quarter while it waits.
fn Ledger.counts_everywhere(self, id: Text) -> Bool {
  record = @records.first_where(each => each.id == id) else return true
  award = @held_in_quarter(record) else return true

  // This is the largest amount that earns no more than the award's base points.
  var cents = 0
  while (cents + 1) * record.sale.day.offer.base_percent / 10_000 <= award.base { cents += 1 }
  if award.bonus > cents * @rules.terms(record.sale).0 / 100 { return true }

  pooled = @records.filter(other => @rules.pool(other.sale) == @rules.pool(record.sale))
  total = pooled.sum(other => @held_in_quarter(other)?.bonus else 0)
  pooled.all(other => total > @rules.terms(other.sale).1)
}

// True if this purchase and the later ones in its pool keep their caps, with these bonuses.
fn Ledger.fits(self, at: Int, bonuses: [Int], waiting: [Text]) -> Bool {
  sale = @records[at].sale
  var used = 0
  for id, award in @held {
    is_in_pool =
      @records.any(other => other.id == id and @rules.pool(other.sale) == @rules.pool(sale))
    is_unplaced = waiting.has(id) and not is_in_pool and @counts_everywhere(id)
    if is_unplaced and award.quarter == sale.day.quarter { used += award.bonus }
  }

  for other, record in @records {
    if @rules.pool(record.sale) != @rules.pool(sale) { continue }
    used += bonuses[other]
    if other >= at and bonuses[other] > 0 and used > @rules.terms(record.sale).1 { return false }
  }

  true
}

// Tries each credit in turn, and starts again if any has had to wait.
fn Ledger.waiting(self) -> List<Text> {
  var waiting = @held.keys().filter(id => @change(id) < 0)
  loop {
    var bonuses = @records.map(record => {
      had = @held_in_quarter(record)?.bonus else 0
      if waiting.has(record.id) { had } else { min(had, @earned.get(record.id)?.bonus else 0) }
    })

    var refused = List<Text>()
    for at, record in @records {
      wanted = @earned.get(record.id)?.bonus else 0
      if waiting.has(record.id) or wanted == bonuses[at] { continue }
      var tried = copy bonuses
      tried[at] = wanted
      if @fits(at, tried, waiting) { bonuses = tried } else { refused.push(record.id) }
    }

    if refused.is_empty() { return waiting }
    waiting.append(refused)
  }
}
