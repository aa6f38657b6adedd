// These tests run the real main against a fake loyalty server, on a simulated machine.
import sim
import tasks
import server/scenarios {
  Behavior, CommandResult, Peers, checkpoint, peer_address, run_command, set_peer,
  set_peer_behavior, write_file,
}
import ./fake_loyalty { FakeLoyalty }
import ./samples { activation_json, activations_file, daily_file, offers_json, promotion_json }

with scenarios
with Peers = FakeLoyalty.new()

// ## Setting the scene

pub fn with_server(scene: fn()) {
  settings: [Str] = ["LOYALTY_URL={peer_address("loyalty")}", "LOYALTY_TOKEN=placeholder-token"]
  files: [(Str, [u8])] = [("offers.json", offers_json), ("daily/empty.csv", daily_file([]))]
  scenarios.run(main, autostart: false, settings: settings, files: files, scene)
}

pub const demo_offers: [u8] = embed "../demo/offers.json"

pub fn with_demo_offers(scene: fn()) {
  with_server(() => {
    write_file("offers.json", demo_offers)
    scene()
  })
}

// everyday has to be activated, and nobody has done so yet.
pub fn with_activations(scene: fn()) {
  with_server(() => {
    write_file("offers.json", activation_json)
    activate([])
    scene()
  })
}

pub fn deliver(name: Str, rows: [Text]) { write_file("daily/{name}.csv", daily_file(rows)) }

// That many members each buy 10.00 of books. Their ids are padded, as in m000 to m503, so that
// they're returned in the order in which a run takes them.
pub fn deliver_crowd(size: Size) -> List<Name> {
  width = "{size - 1}".size
  crowd: List<Name> = List.filled_by(size, n => "m{n.zero_pad(width)}")
  deliver("crowd", crowd.map(member => "p-{member},{member},2027-01-05,purchase,10.00,books,"))
  crowd
}

pub fn activate(rows: [Text]) { write_file("activations.csv", activations_file(rows)) }

pub fn refuse_calls_naming(member: Name, path: Str, status: u16) {
  if path == "/accounts/lookup" {
    Peers.refuse_lookups_naming(member, status)
  } else {
    Peers.refuse_posts_naming(member, status)
  }
}

// ## Running the command

pub fn post(options: Str = "") -> CommandResult { run_command("offers.json daily {options}") }

pub fn post_activated(options: Str = "") -> CommandResult {
  post("--activations activations.csv {options}")
}

pub fn post_credits(options: Str = "") -> CommandResult { post("--credits-only {options}") }

// Returns what a run printed without the reasons, as in "ann p1 +500, ann p2 +200".
pub fn changes(run: CommandResult) -> Text {
  run.stdout.lines().map(line => line.cut(':').0).join(", ")
}

pub fn balance(member: Str) -> Int { Peers.balances.get(member) else 0 }

// Expects the run to stop before it calls the server, with one line that has these words.
pub fn expect_refusal(words: Str, run: fn() -> CommandResult) {
  deliver("a", everyday_rows)
  start = checkpoint()
  refused = run()
  expect refused.exit_code == 2 and refused.stderr.lines().size == 1
  expect refused.stderr.contains(words)
  expect start.outgoing_calls("POST /accounts/lookup").is_empty() and Peers.posts.is_empty()
}

// ## Rows and notes

// Ann reaches the cap with p2, and has 650 points. Bo has 10. The refund leaves Ann with 600.
pub const purchases: List<Text> = [
  "p1,ann,2027-01-05,purchase,100,groceries,",
  "p2,ann,2027-01-06,purchase,50,groceries,",
  "p3,bo,2027-01-06,purchase,10,books,",
]

pub const refund = "r1,ann,2027-04-02,refund,30,,p1"

pub const books = "p1,ann,2027-01-05,purchase,100.00,books,"
pub const march_purchase = "p1,ann,2027-03-30,purchase,100.00,groceries,"

pub const everyday_rows: List<Text> = [
  "p1,ann,2027-01-05,purchase,100.00,groceries,",
  "p2,ann,2027-01-06,purchase,100.00,fuel,",
]

pub const nothing_posted = "Posted 0 adjustments of 0 points in all."
  + " Members: 0 adjusted, 1 already right, 0 not settled.\n"

pub const late_refund = "ann: p1 of 2027-Q1 has a late refund, which --since passes over\n"

pub const late_rows = "Late rows were passed over for 1 member."
  + " To post them, bring back any archived files and run without --since.\n"

// A drawn number of purchases, attempts or the like.
pub type SmallCount = Int where 1 <= it <= 4

// ## Posting

test "a late refund is corrected under its purchase's offer, and frees room for a later one" {
  with_server(() => {
    deliver("january", purchases)
    expect post().exit_code == 0 and balance("ann") == 650 and balance("bo") == 10

    deliver("april", [refund])
    expect post() == CommandResult {
      stdout: "ann p1 -150: 30.00 was refunded. 100.00 of groceries on 2027-01-05, less 30.00"
        + " refunded, earns 70 base at 1x and 280 bonus at 4x under the offer winter.\n"
        + "ann p2 +100: Refunding p1 freed room under the cap. 50.00 of groceries on 2027-01-06"
        + " earns 50 base at 1x and 200 bonus at 4x under the offer winter.\n",
      stderr: "Posted 2 adjustments of -50 points in all."
        + " Members: 1 adjusted, 1 already right, 0 not settled.\n",
    }

    expect balance("ann") == 600 and Peers.posts == ["ann bo", "ann"]
  })
}

test "a reason names three of the refunds that freed its room, and counts the rest" {
  with_demo_offers(() => {
    deliver("a", [
      "p1,ann,2027-01-05,purchase,25.00,groceries,",
      "p2,ann,2027-01-05,purchase,25.00,groceries,",
      "p3,ann,2027-01-05,purchase,25.00,groceries,",
      "p4,ann,2027-01-05,purchase,25.00,groceries,",
      "p5,ann,2027-01-06,purchase,100.00,groceries,",
    ])
    _ = post()
    deliver("b", [
      "r1,ann,2027-01-07,refund,5.00,,p1",
      "r2,ann,2027-01-07,refund,5.00,,p2",
      "r3,ann,2027-01-07,refund,5.00,,p3",
      "r4,ann,2027-01-07,refund,5.00,,p4",
    ])
    run = post()
    expect changes(run) == "ann p1 -25, ann p2 -25, ann p3 -25, ann p4 -25, ann p5 +80"
    expect run.stdout.contains("p5 +80: Refunding p1, p2, p3 and 1 more freed room under the cap.")
  })
}

test "refunds that come to more than their purchase take back its points once, with a note" {
  with_demo_offers(() => {
    deliver("a", [books])
    _ = post()
    deliver("b", ["r1,ann,2027-01-06,refund,60.00,,p1", "r2,ann,2027-01-07,refund,60.00,,p1"])
    note = "ann: the refunds of p1 come to more than its amount\n"
    run = post()
    expect run.stdout.starts_with("ann p1 -100: 100.00 was refunded.") and balance("ann") == 0
    expect run.exit_code == 0 and run.stderr.starts_with(note)
    expect post() == CommandResult { stderr: note + nothing_posted } and Peers.posts.size == 2
  })
}

test "a second run posts nothing, even if a file was sent again" {
  with_server(() => {
    deliver("january", purchases)
    _ = post()
    deliver("again", purchases)
    run = post()
    expect run.exit_code == 0 and run.stdout == "" and Peers.posts.size == 1
  })
}

test "a refund that arrives first waits for its purchase" {
  with_server(() => {
    deliver("april", [refund])
    run = post()
    expect run.exit_code == 0 and Peers.posts.is_empty()
    expect run.stderr.starts_with("ann: the refund r1 is waiting for its purchase, p1\n")

    deliver("january", purchases)
    expect post().exit_code == 0 and balance("ann") == 600
  })
}

test "posts are filled up to the batch size, and a member is never split" {
  with_server(() => {
    deliver("january", purchases)
    deliver("more", ["p4,cy,2027-01-06,purchase,10,books,", "p5,di,2027-01-06,purchase,10,books,"])
    (size, posts) = each((1, "ann|bo|cy|di"), (2, "ann|bo cy|di"), (3, "ann bo|cy di"))
    expect post("--batch-size {size}").exit_code == 0 and Peers.posts.join("|") == posts
  })
}

test "a dry run prints what a real one would, and posts nothing" {
  with_server(() => {
    deliver("january", purchases)
    dry = post("--dry-run")
    expect dry.exit_code == 0 and Peers.posts.is_empty()
    expect dry.stderr
      == "Would post 3 adjustments of +660 points in all."
        + " Members: 2 to adjust, 0 already right, 0 not settled.\n"
    expect dry.stdout == post().stdout
  })
}
