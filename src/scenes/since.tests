// --since leaves earlier quarters alone, and notes their late rows.
import server/scenarios { CommandResult, Peers, checkpoint }
import /src/fake_loyalty { FakeLoyalty }
import /src/main {
  balance, deliver, late_refund, late_rows, march_purchase, nothing_posted, post, purchases, refund,
  with_demo_offers, with_server,
}

with scenarios
with Peers = FakeLoyalty.new()

test "earlier quarters are left alone with --since, whether or not their files are there" {
  with_server(() => {
    Peers.ignore_since(each(false, true))
    deliver("january", purchases)
    _ = post()
    deliver("april", [refund, "p4,ann,2027-04-01,purchase,10,books,"])
    if each(true, false) { scenarios.remove_file("daily/january.csv") }

    start = checkpoint()
    expect post("--since 2027-Q2 {each("", "--force ann")}").exit_code == 0
      and balance("ann") == 665
    expect start.outgoing_calls("POST /accounts/lookup")[0].contains(`"since":"2027-Q2"`)
  })
}

test "with --since, a purchase that was paid in an earlier quarter isn't paid again" {
  with_server(() => {
    Peers.ignore_since(each(false, true))
    deliver("january", purchases)
    _ = post()
    deliver("january", ["p1,ann,2027-04-01,purchase,100,groceries,", purchases[1], purchases[2]])
    run = post("--since 2027-Q2 {each("", "--force ann", "--dry-run")}")
    expect run.exit_code == 1 and run.stdout == "" and balance("ann") == 650
    expect run.stderr.lines()[0]
      == "ann isn't settled: p1 already has an award in 2027-Q1, which --since leaves alone"

    expect post().exit_code == 0 and balance("ann") == 600
  })
}

test "with --since, only a member with a row that may have an earlier award is read in full" {
  with_server(() => {
    deliver("april", [
      "p4,ann,2027-04-01,purchase,10,books,", "r4,ann,2027-04-02,refund,2,,p4",
      "p5,bo,2027-04-01,purchase,10,books,",
    ])
    deliver("january", purchases)
    _ = post()
    scenarios.remove_file("daily/january.csv")
    (row, points) = each(
      ("p6,bo,2027-05-01,purchase,10,books,", 40),
      ("r3,bo,2027-05-01,refund,1,,p3", 25),
      (purchases[2], 25),
    )
    deliver("may", [row])

    start = checkpoint()
    expect post("--since 2027-Q2").exit_code == 0 and balance("bo") == points
    lookups = start.outgoing_calls("POST /accounts/lookup")
    expect lookups.size == 2
    expect lookups[0].contains(`{"members":["ann","bo"],"since":"2027-Q2"}`)
    expect lookups[1].contains(`{"members":["bo"]}`)
  })
}

test "with --since, nothing is paid if the earlier quarters can't be read" {
  with_server(() => {
    deliver("april", ["p4,ann,2027-04-01,purchase,10,books,"])
    Peers.forbid_next_calls([false, true])
    run = post("--since 2027-Q2")
    expect run.exit_code == 1 and Peers.posts.is_empty()
    expect run.stderr.starts_with("ann isn't settled: the account couldn't be read")
  })
}

// ## What --since passes over

const april_rows: List<Text> = ["p2,ann,2027-04-02,purchase,10.00,books,", refund]

test "--since notes a late refund until it's posted, even if its purchase was archived" {
  with_demo_offers(() => {
    Peers.ignore_since(each(false, true))
    deliver("a", [march_purchase])
    expect post().exit_code == 0 and balance("ann") == 500

    deliver("b", april_rows)
    expect post("--since 2027-Q2 --dry-run").stderr.starts_with(late_refund + late_rows + "Would")
    run = post("--since 2027-Q2")
    expect run.exit_code == 0 and run.stdout.starts_with("ann p2 +15:") and balance("ann") == 515
    expect run.stderr
      == late_refund
        + late_rows
        + "Posted 1 adjustment of +15 points in all. Members: 1 adjusted, 0 already right, 0 not settled.\n"

    waiting = "ann: the refund r1 is waiting for its purchase, p1\n"
    scenarios.remove_file("daily/a.csv")
    expect post("--since 2027-Q2")
      == CommandResult { stderr: waiting + late_refund + late_rows + nothing_posted }

    deliver("a", [march_purchase])
    expect post().stdout.starts_with("ann p1 -150:") and balance("ann") == 365
    expect post("--since 2027-Q2") == CommandResult { stderr: nothing_posted }
    scenarios.remove_file("daily/a.csv")
    expect post("--since 2027-Q2") == CommandResult { stderr: waiting + nothing_posted }
  })
}

test "--since notes a late purchase if it would earn base points" {
  with_demo_offers(() => {
    deliver("a", [
      march_purchase,
      "p2,ann,2027-03-30,purchase,0.50,books,",
      "p3,ann,2027-03-30,purchase,40.00,books,",
      "r3,ann,2027-03-30,refund,40.00,,p3",
    ])
    arrived_late = "ann: p1 of 2027-Q1 arrived late, which --since passes over\n"
    expect post("--since 2027-Q2")
      == CommandResult { stderr: arrived_late + late_rows + nothing_posted }
    expect Peers.posts.is_empty()
  })
}

test "a late row is noted once, however its member's entry fares" {
  with_demo_offers(() => {
    deliver("a", [march_purchase])
    _ = post()
    deliver("b", april_rows)
    Peers.answer_next_entries("ann", [:conflict, each(:conflict, :failed, :rejected)])
    run = post("--since 2027-Q2")
    expect run.stderr.count(late_refund) == 1 and run.stderr.contains(late_rows + "Posted")
  })
}

test "a late refund counts in full, even if its purchase is now for less" {
  with_demo_offers(() => {
    deliver("a", [march_purchase, refund])
    _ = post()
    deliver("a", [
      march_purchase.replace("100.00", "20.00"),
      refund,
      "r2,ann,2027-04-03,refund,1,,p1",
    ])
    expect post("--since 2027-Q2").stderr.ends_with(late_refund + late_rows + nothing_posted)
  })
}

test "a purchase from before the first offer isn't noted, and doesn't hide one that's late" {
  with_demo_offers(() => {
    deliver("a", ["p0,ann,2026-12-31,purchase,10,books,", march_purchase])
    run = post("--since 2027-Q2")
    expect run.exit_code == 0
      and run.stderr.starts_with("ann: p1 ")
      and run.stderr.lines().size == 3
  })
}

test "a member isn't counted as right if the awards that would show a late row can't be read" {
  with_demo_offers(() => {
    deliver("a", [march_purchase])
    Peers.forbid_next_calls([false, true])
    run = post("--since 2027-Q2")
    expect run.exit_code == 1
      and run.stderr.starts_with("ann isn't settled: the account couldn't be read")
  })
}
