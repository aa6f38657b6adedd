// A member whose rows can't be trusted is held, and --force follows the files.
import server/scenarios { Peers }
import /src/fake_loyalty { FakeLoyalty }
import /src/main { balance, deliver, post, purchases, refund, with_demo_offers, with_server }

with scenarios
with Peers = FakeLoyalty.new()

test "a member who can't be settled doesn't hold up the others" {
  with_server(() => {
    deliver("january", purchases)
    (row, message) = each(
      (
        "p1,ann,2027-01-05,purchase,99,groceries,",
        "ann isn't settled: p1 differs between january.csv line 2 and more.csv line 2",
      ),
      (
        "p0,ann,2026-12-31,purchase,1,books,",
        "ann isn't settled: no offer was in force on 2026-12-31, the date of p0",
      ),
      (
        "p0,stranger,2027-01-05,purchase,1,books,",
        "stranger isn't settled: the server has no such member",
      ),
    )
    deliver("more", [row])
    run = post()
    expect run.exit_code == 1 and run.stderr.lines()[0] == message and balance("bo") == 10
  })
}

test "points aren't given back because a refund's file has gone missing" {
  with_server(() => {
    deliver("january", purchases)
    deliver("april", [refund])
    _ = post()
    scenarios.remove_file("daily/april.csv")
    run = post()
    expect run.exit_code == 1 and run.stderr.contains("Is one missing?") and balance("ann") == 600
  })
}

test "a purchase that's revised to less than its refunds is held, with no talk of a missing file" {
  with_demo_offers(() => {
    bought = "p1,ann,2027-01-05,purchase,100.00,groceries,"
    deliver("a", [bought, refund])
    expect post().stdout.starts_with("ann p1 +350:")

    deliver("a", [bought])
    expect post().stderr.lines()[0]
      == "ann isn't settled: the server knows of p1, or a refund of it, and the files don't."
        + " Is one missing?"

    deliver("a", [bought.replace("100.00", "20.00"), refund])
    since = each("", "--since 2027-Q1")
    run = post(since)
    expect run.exit_code == 1 and run.stdout == "" and Peers.posts.size == 1
    expect run.stderr.lines()[1]
      == "ann isn't settled: p1 is now 20.00, but the server knows that 30.00 of it was refunded."
        + " If that's right, use --force."

    expect post("{since} --force ann").stdout.starts_with("ann p1 -350:") and balance("ann") == 0
  })
}

test "force takes back withdrawn purchases, but only from the members that it names" {
  with_server(() => {
    deliver("january", purchases)
    _ = post()
    deliver("january", [purchases[1]])
    run = post("--force bo")
    expect run.exit_code == 1 and balance("ann") == 650 and balance("bo") == 0
    expect run.stdout == "bo p3 -10: The purchase is no longer in the daily files.\n"

    expect post("--force ann --force bo").exit_code == 0 and balance("ann") == 250
    expect post().exit_code == 0
  })
}
