// What the tests in scenes/ share. They run the real main against a fake loyalty server, on a
// simulated machine.
import server/scenarios { CommandResult, Peers, checkpoint, peer_address, run_command, write_file }
import ./fake_loyalty { FakeLoyalty }
import ./samples { activation_json, activations_file, daily_file, offers_json }

with scenarios
with Peers = FakeLoyalty.new()

// ## Setting the scene

pub fn with_server(scene: fn()) {
  settings: [Str] = ["LOYALTY_URL={peer_address("loyalty")}", "LOYALTY_TOKEN=placeholder-token"]
  files: [(Str, [u8])] = [("offers.json", offers_json), ("daily/empty.csv", daily_file([]))]
  scenarios.run(main, autostart: false, settings: settings, files: files, scene)
}

pub const demo_offers: [u8] = embed "../demo/offers.json"

pub fn with_demo_offers(scene: fn()) {
  with_server(() => {
    write_file("offers.json", demo_offers)
    scene()
  })
}

// everyday has to be activated, and nobody has done so yet.
pub fn with_activations(scene: fn()) {
  with_server(() => {
    write_file("offers.json", activation_json)
    activate([])
    scene()
  })
}

pub fn deliver(name: Str, rows: [Text]) { write_file("daily/{name}.csv", daily_file(rows)) }

// That many members each buy 10.00 of books. Their ids are padded, as in m000 to m503, so that
// they're returned in the order in which a run takes them.
pub fn deliver_crowd(size: Size) -> List<Name> {
  width = "{size - 1}".size
  crowd: List<Name> = List.filled_by(size, n => "m{n.zero_pad(width)}")
  deliver("crowd", crowd.map(member => "p-{member},{member},2027-01-05,purchase,10.00,books,"))
  crowd
}

pub fn activate(rows: [Text]) { write_file("activations.csv", activations_file(rows)) }

pub fn refuse_calls_naming(member: Name, path: Str, status: u16) {
  if path == "/accounts/lookup" {
    Peers.refuse_lookups_naming(member, status)
  } else {
    Peers.refuse_posts_naming(member, status)
  }
}

// ## Running the command

pub fn post(options: Str = "") -> CommandResult { run_command("offers.json daily {options}") }

pub fn post_activated(options: Str = "") -> CommandResult {
  post("--activations activations.csv {options}")
}

pub fn post_credits(options: Str = "") -> CommandResult { post("--credits-only {options}") }

// Returns what a run printed without the reasons, as in "ann p1 +500, ann p2 +200".
pub fn changes(run: CommandResult) -> Text {
  run.stdout.lines().map(line => line.cut(':').0).join(", ")
}

pub fn balance(member: Str) -> Int { Peers.balances.get(member) else 0 }

// Expects the run to stop before it calls the server, with one line that has these words.
pub fn expect_refusal(words: Str, run: fn() -> CommandResult) {
  deliver("a", everyday_rows)
  start = checkpoint()
  refused = run()
  expect refused.exit_code == 2 and refused.stderr.lines().size == 1
  expect refused.stderr.contains(words)
  expect start.outgoing_calls("POST /accounts/lookup").is_empty() and Peers.posts.is_empty()
}

// ## Sample rows, notes and sizes

// Ann reaches the cap with p2, and has 650 points. Bo has 10. The refund leaves Ann with 600.
pub const purchases: List<Text> = [
  "p1,ann,2027-01-05,purchase,100,groceries,",
  "p2,ann,2027-01-06,purchase,50,groceries,",
  "p3,bo,2027-01-06,purchase,10,books,",
]

pub const refund = "r1,ann,2027-04-02,refund,30,,p1"

pub const books = "p1,ann,2027-01-05,purchase,100.00,books,"
pub const march_purchase = "p1,ann,2027-03-30,purchase,100.00,groceries,"

pub const everyday_rows: List<Text> = [
  "p1,ann,2027-01-05,purchase,100.00,groceries,",
  "p2,ann,2027-01-06,purchase,100.00,fuel,",
]

pub const nothing_posted = "Posted 0 adjustments of 0 points in all."
  + " Members: 0 adjusted, 1 already right, 0 not settled.\n"

pub const late_refund = "ann: p1 of 2027-Q1 has a late refund, which --since passes over\n"

pub const late_rows = "Late rows were passed over for 1 member."
  + " To post them, bring back any archived files and run without --since.\n"

// A drawn number of purchases, attempts or the like.
pub type SmallCount = Int where 1 <= it <= 4
