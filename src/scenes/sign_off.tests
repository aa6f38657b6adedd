// With --credits-only, whatever takes points away waits for a run without it.
import server/scenarios { CommandResult, Peers, write_file }
import /src/fake_loyalty { FakeLoyalty }
import /src/main {
  activate, balance, books, changes, deliver, demo_offers, everyday_rows, late_refund, late_rows,
  post, post_activated, post_credits, purchases, refund, with_activations, with_demo_offers,
  with_server,
}

with scenarios
with Peers = FakeLoyalty.new()

// Returns ann's notes of what's waiting, as in "-150 for p1, +100 for p2".
fn waits(run: CommandResult) -> Text {
  notes = run.stderr.lines().filter(line => line.ends_with(" is waiting"))
  notes.map(note => note.trim_prefix("ann: ").trim_suffix(" is waiting")).join(", ")
}

const more_books = "p2,ann,2027-01-08,purchase,20.00,books,"

const only_waiting = "Posted 0 adjustments of 0 points in all."
  + " Members: 0 adjusted, 0 already right, 1 waiting, 0 not settled.\n"

// p1 has been posted. Since then 30.00 of it was refunded, and p2 has arrived.
fn with_refunded_books(scene: fn()) {
  with_demo_offers(() => {
    deliver("a", [books])
    _ = post()
    deliver("b", [refund, more_books])
    scene()
  })
}

test "with --credits-only, new points are posted and a refund waits for a run without it" {
  with_refunded_books(() => {
    note = "ann: -30 for p1 is waiting\n"
    expect post_credits() == CommandResult {
      stdout: "ann p2 +20: First award. 20.00 of books on 2027-01-08 earns 20 base at 1x under the"
        + " offer winter.\n",
      stderr: note
        + "Posted 1 adjustment of +20 points in all."
        + " Members: 0 adjusted, 0 already right, 1 waiting, 0 not settled.\n",
    }

    expect post_credits() == CommandResult { stderr: note + only_waiting }
    expect Peers.posts.size == 2 and balance("ann") == 120

    run = post()
    expect run.stdout.starts_with("ann p1 -30: 30.00 was refunded.") and balance("ann") == 90
    expect run.stderr
      == "Posted 1 adjustment of -30 points in all. Members: 1 adjusted, 0 already right, 0 not settled.\n"
  })
}

test "a first award that a refund has reduced doesn't wait" {
  with_demo_offers(() => {
    deliver("a", [books, refund])
    run = post_credits()
    expect run.exit_code == 0 and changes(run) == "ann p1 +70"
    expect run.stderr
      == "Posted 1 adjustment of +70 points in all."
        + " Members: 1 adjusted, 0 already right, 0 waiting, 0 not settled.\n"
    expect post_credits().stderr
      .ends_with("0 adjusted, 1 already right, 0 waiting, 0 not settled.\n")
  })
}

test "a dry run shows what would be posted and what would wait" {
  with_demo_offers(() => {
    deliver("a", ["p1,ann,2027-01-05,purchase,10.00,groceries,"])
    _ = post()
    deliver("b", [
      "r1,ann,2027-01-06,refund,10.00,,p1",
      "p2,ann,2027-01-06,purchase,20.00,groceries,",
      "p3,bo,2027-01-06,purchase,10.00,books,",
    ])
    dry = post_credits("--dry-run")
    expect changes(dry) == "ann p2 +100, bo p3 +10" and dry.exit_code == 0 and Peers.posts.size == 1
    expect dry.stderr
      == "ann: -50 for p1 is waiting\nWould post 2 adjustments of +110 points in all."
        + " Members: 1 to adjust, 0 already right, 1 waiting, 0 not settled.\n"

    expect post_credits() == CommandResult {
      stdout: dry.stdout,
      stderr: dry.stderr.replace("Would post", "Posted").replace("to adjust", "adjusted"),
    }

    expect balance("ann") == 150 and balance("bo") == 10
  })
}

test "a member who's held has nothing waiting, and what --force would take back waits" {
  with_demo_offers(() => {
    other = books.replace("p1", "p2")
    deliver("a", [books, other])
    _ = post()
    deliver("a", [other])
    expect post_credits() == CommandResult {
      exit_code: 1,
      stderr: "ann isn't settled: the server knows of p1, or a refund of it, and the files don't."
        + " Is one missing?\nPosted 0 adjustments of 0 points in all."
        + " Members: 0 adjusted, 0 already right, 0 waiting, 1 not settled.\n",
    }

    expect post_credits("--force ann")
      == CommandResult { stderr: "ann: -100 for p1 is waiting\n" + only_waiting }
    expect Peers.posts.size == 1
  })
}

test "a withdrawn purchase's waiting bonus counts toward every cap, in its own quarter alone" {
  with_demo_offers(() => {
    deliver("a", ["p1,ann,2027-01-05,purchase,100.00,groceries,"])
    _ = post()
    Peers.allow_bonus(600)
    deliver("a", [
      "p2,ann,2027-01-06,purchase,10.00,fuel,",
      "p3,ann,2027-04-05,purchase,200.00,dining,",
    ])
    run = post_credits("--force ann")
    expect run.exit_code == 0 and changes(run) == "ann p3 +900"
    expect run.stderr.starts_with("ann: +30 for p2 is waiting\nann: -500 for p1 is waiting\nPosted")
  })
}

test "with --since, an earlier quarter has nothing waiting, and keeps its note" {
  with_demo_offers(() => {
    Peers.ignore_since(each(false, true))
    deliver("a", [books, "p2,ann,2027-04-02,purchase,100.00,books,"])
    _ = post()
    deliver("b", ["r1,ann,2027-04-03,refund,10.00,,p1", "r2,ann,2027-04-03,refund,10.00,,p2"])

    // This has no offer, which only matters to a run that looks at its quarter.
    if each(false, true) { deliver("c", ["p0,ann,2026-12-31,purchase,10,books,"]) }
    expect post_credits("--since 2027-Q2") == CommandResult {
      stderr: "ann: -15 for p2 is waiting\n" + late_refund + late_rows + only_waiting,
    }

    expect Peers.posts.size == 1
  })
}

test "a member whose entry is rejected isn't settled, and has nothing waiting" {
  with_refunded_books(() => {
    Peers.answer_next_entries("ann", [:rejected])
    expect post_credits() == CommandResult {
      exit_code: 1,
      stderr: `ann isn't settled: the server answered rejected (it's\x0aclosed)`
        + "\nPosted 0 adjustments of 0 points in all."
        + " Members: 0 adjusted, 0 already right, 0 waiting, 1 not settled.\n",
    }
  })
}

test "a member whose post gets a 422 isn't settled, and has nothing waiting" {
  with_refunded_books(() => {
    deliver("c", ["p3,bo,2027-01-08,purchase,10.00,books,"])
    Peers.refuse_posts_naming("ann", 422)
    run = post_credits()
    expect run.exit_code == 1 and changes(run) == "bo p3 +10"
    expect run.stderr
      == "ann isn't settled: the post wasn't confirmed: the server answered 422\n"
        + "Posted 1 adjustment of +10 points in all."
        + " Members: 1 adjusted, 0 already right, 0 waiting, 1 not settled.\n"
  })
}

test "what waits is noted once, however often the entry is tried" {
  with_refunded_books(() => {
    Peers.answer_next_entries("ann", [each(:failed, :conflict), each(:failed, :conflict)])
    run = post_credits()
    expect run.exit_code == 0 and run.stderr.count("is waiting") == 1 and balance("ann") == 120
    expect run.stderr.ends_with("0 adjusted, 0 already right, 1 waiting, 0 not settled.\n")
  })
}

test "a credit that would pass the cap waits with the refund that frees its room" {
  with_demo_offers(() => {
    deliver("a", purchases[..2])
    _ = post()
    deliver("b", [refund, "p3,ann,2027-01-08,purchase,20.00,books,"])
    run = post_credits()
    expect run.exit_code == 0 and changes(run) == "ann p3 +20"
    expect run.stderr.starts_with(
      "ann: -150 for p1 is waiting\nann: +100 for p2 is waiting\nPosted"
    )

    signed_off = post()
    expect changes(signed_off) == "ann p1 -150, ann p2 +100" and balance("ann") == 620
    expect signed_off.stdout.contains("ann p2 +100: Refunding p1 freed room under the cap. 50.00")
  })
}

test "a bonus that's too much for its revised category's cap still takes up room under the old one" {
  with_server(() => {
    write_file("offers.json", demo_offers.replace(`"rate": 2`, `"rate": 4`))
    Peers.allow_bonus(500 + 300)
    deliver("a", ["p1,ann,2027-01-05,purchase,125.00,groceries,"])
    _ = post()
    deliver("a", [
      "p1,ann,2027-01-05,purchase,125.00,fuel,",
      "p2,ann,2027-01-06,purchase,125.00,groceries,",
    ])
    expect post_credits() == CommandResult {
      stderr: "ann: -200 for p1 is waiting\nann: +625 for p2 is waiting\n" + only_waiting,
    }

    expect post().exit_code == 0 and balance("ann") == 1_050
  })
}

test "a waiting groceries bonus doesn't hold up fuel, if nothing was revised" {
  with_demo_offers(() => {
    deliver("a", ["p1,ann,2027-01-05,purchase,25.00,groceries,"])
    _ = post()
    deliver("b", [
      "r1,ann,2027-01-06,refund,25.00,,p1",
      "p2,ann,2027-01-06,purchase,110.00,groceries,",
      "p3,ann,2027-01-07,purchase,50.00,groceries,",
    ])
    expect changes(post_credits()) == "ann p3 +110"

    deliver("c", ["r3,ann,2027-01-08,refund,50.00,,p3", "p4,ann,2027-01-08,purchase,130.00,fuel,"])
    run = post_credits()
    expect changes(run) == "ann p4 +390" and waits(run) == "-125 for p1, +550 for p2, -110 for p3"
  })
}

test "a waiting groceries bonus doesn't hold up fuel, if only another groceries purchase was revised" {
  with_demo_offers(() => {
    second = "p2,ann,2027-01-06,purchase,110.00,groceries,"
    Peers.allow_bonus(500 + 100)
    deliver("a", ["p1,ann,2027-01-05,purchase,25.00,groceries,", second])
    _ = post()
    deliver("a", [
      "p1,ann,2027-01-05,purchase,25.00,books,",
      second,
      "p3,ann,2027-01-08,purchase,50.00,fuel,",
    ])
    run = post_credits()
    expect changes(run) == "ann p3 +150" and waits(run) == "-100 for p1, +40 for p2"
  })
}

test "a promotion's waiting bonus stays under its cap when its activation is withdrawn" {
  with_activations(() => {
    Peers.allow_bonus(400 + 300)
    deliver("a", everyday_rows[..1])
    activate(["ann,everyday,2027-01-02"])
    _ = post_activated()

    activate([])
    deliver("b", ["p2,ann,2027-01-08,purchase,100.00,dining,"])
    run = post_activated("--credits-only --force ann")
    expect changes(run) == "ann p2 +400" and waits(run) == "-400 for p1"
  })
}

test "a credit that lowers its bonus needs no room" {
  with_demo_offers(() => {
    deliver("a", [
      "p1,ann,2027-01-06,purchase,100.00,groceries,",
      "p2,ann,2027-01-07,purchase,25.00,groceries,",
    ])
    _ = post()

    edited = demo_offers.replace(`"base_rate": 1,`, `"base_rate": 3,`)
    write_file("offers.json", edited.replace(`"rate": 4`, `"rate": 3`))
    deliver("b", [
      "r2,ann,2027-01-08,refund,25.00,,p2",
      "p0,ann,2027-01-05,purchase,50.00,groceries,",
    ])
    run = post_credits()
    expect changes(run) == "ann p1 +100" and waits(run) == "+300 for p0, -125 for p2"
  })
}

test "at sign-off, a late purchase that was posted ahead of an earlier one isn't called a revision" {
  with_demo_offers(() => {
    deliver("a", ["p3,ann,2027-01-09,purchase,125.00,groceries,"])
    _ = post()
    deliver("b", [
      "p1,ann,2027-01-05,purchase,130.00,groceries,",
      "p2,ann,2027-01-06,purchase,10.00,groceries,",
    ])
    expect changes(post_credits()) == "ann p2 +10"

    // The server would have the same awards if p2 had been books until now.
    signed_off = post()
    expect changes(signed_off) == "ann p1 +630, ann p3 -500"
    expect signed_off.stdout.lines()[1].starts_with(
      "ann p3 -500: Room under the cap went to earlier spending: p1."
        + " Something was revised, or another adjustment had to wait for sign-off. 125.00 of"
    )
  })
}

test "an award whose base points show a revision is still called one" {
  with_demo_offers(() => {
    deliver("a", [books])
    _ = post()
    deliver("a", [books.replace("100.00", "80.00")])
    expect post().stdout
      .starts_with("ann p1 -20: The offers or the daily files were revised. 80.00")
  })
}
