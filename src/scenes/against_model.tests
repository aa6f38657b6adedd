// Whole runs are compared with the plain model in model.tests, on drawn files.
import server/scenarios { CommandResult, Peers, write_file }
import /src/fake_loyalty { FakeLoyalty }
import /src/main { activate, balance, deliver, post, post_activated, with_server }
import /src/model

with scenarios
with Peers = FakeLoyalty.new()

fn with_model_offers(has_promotions: Bool, scene: fn()) {
  with_server(() => {
    write_file(
      "offers.json",
      if has_promotions { model.promotions_json } else { model.offers_json },
    )
    Peers.allow_bonus(model.sum_of_caps(has_promotions))
    scene()
  })
}

fn post_under(rules: model.Rules, options: Str = "") -> CommandResult {
  if not rules.has_promotions { return post(options) }

  activate(rules.activations.map(activation => activation.row()))
  post_activated(options)
}

fn held_by(who: model.Who) -> Map<Text, model.Award> {
  var held = Map<Text, model.Award>()
  for id, award in Peers.awards_of(who.name) {
    held[id] = model.Award {
      quarter: "{award.quarter}",
      refunded: award.refunded.units,
      base: award.base,
      bonus: award.bonus,
    }
  }

  held
}

// Expects the server to have these points, purchase by purchase, and no others.
fn expect_awards(who: model.Who, expected: Map<Text, model.Award>) {
  held = held_by(who)
  for id in held.keys() + expected.keys() {
    expect "{id} {model.points_of(held.get(id))}" == "{id} {model.points_of(expected.get(id))}"
  }

  expect balance(who.name) == model.balance(expected)
}

fn printed_points(run: CommandResult) -> Int {
  run.stdout.lines().sum(line => {
    line.cut(':').0.cut_last(' ').1?.to_int() else panic("a line has its points")
  })
}

// Each activation comes with the file that it arrives beside.
type Arrivals = List<(model.Activation, model.File)>

fn expect_models_points(deliveries: [model.Delivery], has_promotions: Bool, arrivals: Arrivals) {
  with_model_offers(has_promotions, () => {
    var printed = 0, rules = model.Rules { has_promotions }
    for file in 0..model.file_count {
      deliver("day-{file}", model.rows_in(file, deliveries))
      rules.activations = arrivals.filter(arrival => arrival.1 <= file).map(arrival => arrival.0)
      run = post_under(rules)
      expect run.exit_code == 0

      // Nothing was revised here, so each adjustment has to name something that has arrived.
      expect not run.stdout.contains("revised")
      printed += printed_points(run)
      expect printed == balance("ann") + balance("bo")
      for who in model.Who.all {
        expect_awards(who, model.awards(who, model.records_by(file, deliveries), rules))
      }
    }

    expect post_under(rules).stdout == ""
  })
}

test "whatever order the files arrive in, each purchase has the model's points after each run" (
  deliveries: List<model.Delivery>,
) {
  expect_models_points(deliveries, has_promotions: false, [])
}

test "whenever the activations arrive, each purchase has the model's points after each run" (
  deliveries: List<model.Delivery>,
  arrivals: Arrivals,
) {
  expect_models_points(deliveries, has_promotions: true, arrivals)
}

test "with --credits-only no purchase loses points and the caps hold, and then sign-off settles" (
  deliveries: List<model.Delivery>,
  has_promotions: Bool,
  arrivals: Arrivals,
) {
  with_model_offers(has_promotions, () => {
    var rules = model.Rules { has_promotions }
    for file in 0..model.file_count {
      deliver("day-{file}", model.rows_in(file, deliveries))
      rules.activations = arrivals.filter(arrival => arrival.1 <= file).map(arrival => arrival.0)
      before = [held_by(:ann), held_by(:bo)]
      run = post_under(rules, "--credits-only")
      expect run.exit_code == 0 and not run.stdout.contains("were revised")
      for who in model.Who.all {
        after = held_by(who)
        expect model.keeps_caps(who, model.records_by(file, deliveries), rules, after)
        expect before[Int(who)].all((id, award) => model.worth(after.get(id)) >= model.worth(award))
      }
    }

    signed_off = post_under(rules)
    expect signed_off.exit_code == 0 and not signed_off.stdout.contains("were revised")
    records = model.records_by(model.file_count, deliveries)
    for who in model.Who.all { expect_awards(who, model.awards(who, records, rules)) }
  })
}

fn expect_waiting_notes(run: CommandResult, verdicts: [model.Verdict]) {
  lines = run.stderr.lines().map(line => "{line}")
  expected =
    verdicts.flat_map(verdict => if verdict is :waiting(notes) { copy notes } else { List<Text>() })
  expect lines.filter(line => line.ends_with("is waiting")).sorted() == expected.sorted()
}

fn expect_late_notes(run: CommandResult, by_member: [List<Text>]) {
  lines = run.stderr.lines().map(line => "{line}")
  expect lines.filter(line => line.ends_with("passes over")).sorted()
    == by_member.flat_map(notes => copy notes).sorted()

  count = by_member.count(notes => not notes.is_empty())
  expect run.stderr.count("Late rows") == min(count, 1)
  if count > 0 {
    members = if count == 1 { "1 member" } else { "2 members" }
    expect lines[lines.size - 2].starts_with("Late rows were passed over for {members}. To post")
  }
}

// Runs the command and the model side by side, and expects them to agree.
fn play(edit world: model.World, round: model.Round, is_credits_only: Bool = false) {
  for change in [round.changes.0, round.changes.1, round.changes.2].filter_map(change => change) {
    world.change(change)
  }

  if round.activation_change is some(change) { world.change_activations(change) }
  deliver("rows", world.rows(round))
  var options = ""
  if round.since is some(day) { options += " --since {day.quarter}" }
  if round.forced is some(who) { options += " --force {who.name}" }
  if is_credits_only { options += " --credits-only" }
  before = balance("ann") + balance("bo")
  run = post_under(world.rules, options)

  notes = [world.late_notes(:ann, round), world.late_notes(:bo, round)]
  verdicts = [world.run(:ann, round, is_credits_only), world.run(:bo, round, is_credits_only)]
  expect_waiting_notes(run, verdicts)
  expect_late_notes(run, [0, 1].filter(at => verdicts[at] != :held).map(at => copy notes[at]))
  for who in model.Who.all { expect_awards(who, world.held_by(who)) }
  expect printed_points(run) == balance("ann") + balance("bo") - before
  expect run.exit_code == if verdicts.has(:held) { 1 } else { 0 }
  waiting = " {verdicts.count(verdict => verdict is :waiting(_))} waiting,"
  expect run.stderr.ends_with(
    "Members: {verdicts.count(verdict => verdict == :adjusted)} adjusted,"
      + " {verdicts.count(verdict => verdict == :already_right)} already right,"
      + (if is_credits_only { waiting } else { "" })
      + " {verdicts.count(verdict => verdict == :held)} not settled.\n"
  )
}

type Rounds = List<model.Round> where it.size <= 10

fn expect_models_runs(
  rules: model.Rules,
  sales: [model.Sale; 4],
  rounds: Rounds,
  ignores_since: Bool,
  sign_offs: [Bool; 10] = [true; 10],
) {
  with_model_offers(rules.has_promotions, () => {
    Peers.ignore_since(ignores_since)
    var world = model.World { rules }
    for slot, sale in sales { world.change(:sell(slot, sale)) }
    plain = model.Round {
      changes: (none, none, none),
      activation_change: none,
      since: none,
      is_archived: false,
      keeps_refunds: false,
      forced: none,
    }

    play(edit world, plain)
    for at, round in rounds { play(edit world, round, is_credits_only: not sign_offs[at]) }

    // Whatever came before, following the files gives the points that they alone would have.
    for who in model.Who.all {
      play(edit world, model.Round { ..plain, forced: who })
      expect_awards(who, model.awards(who, world.records.values(), world.rules))
    }
  })
}

test "with revised rows, --since and --force, each run does what the model's does" (
  sales: [model.Sale; 4],
  rounds: Rounds,
  ignores_since: Bool,
) {
  expect_models_runs(model.Rules { has_promotions: false }, sales, rounds, ignores_since)
}

test "under promotions, as activations come and go, each run does what the model's does" (
  activations: [model.Activation; 3],
  sales: [model.Sale; 4],
  rounds: Rounds,
  ignores_since: Bool,
) {
  rules = model.Rules { has_promotions: true, activations: copy activations[..] }
  expect_models_runs(rules, sales, rounds, ignores_since)
}

test "when some runs have --credits-only, each run does what the model's does" (
  has_promotions: Bool,
  activations: [model.Activation; 3],
  sales: [model.Sale; 4],
  rounds: Rounds,
  ignores_since: Bool,
  sign_offs: [Bool; 10],
) {
  rules = model.Rules { has_promotions, activations: copy activations[..] }
  expect_models_runs(rules, sales, rounds, ignores_since, sign_offs)
}
