// A run posts just the differences, in batches, and says why.
import server/scenarios { CommandResult, Peers }
import /src/fake_loyalty { FakeLoyalty }
import /src/main {
  balance, books, changes, deliver, nothing_posted, post, purchases, refund, with_demo_offers,
  with_server,
}

with scenarios
with Peers = FakeLoyalty.new()

test "a late refund is corrected under its purchase's offer, and frees room for a later one" {
  with_server(() => {
    deliver("january", purchases)
    expect post().exit_code == 0 and balance("ann") == 650 and balance("bo") == 10

    deliver("april", [refund])
    expect post() == CommandResult {
      stdout: "ann p1 -150: 30.00 was refunded. 100.00 of groceries on 2027-01-05, less 30.00"
        + " refunded, earns 70 base at 1x and 280 bonus at 4x under the offer winter.\n"
        + "ann p2 +100: Refunding p1 freed room under the cap. 50.00 of groceries on 2027-01-06"
        + " earns 50 base at 1x and 200 bonus at 4x under the offer winter.\n",
      stderr: "Posted 2 adjustments of -50 points in all."
        + " Members: 1 adjusted, 1 already right, 0 not settled.\n",
    }

    expect balance("ann") == 600 and Peers.posts == ["ann bo", "ann"]
  })
}

test "a reason names three of the refunds that freed its room, and counts the rest" {
  with_demo_offers(() => {
    deliver("a", [
      "p1,ann,2027-01-05,purchase,25.00,groceries,",
      "p2,ann,2027-01-05,purchase,25.00,groceries,",
      "p3,ann,2027-01-05,purchase,25.00,groceries,",
      "p4,ann,2027-01-05,purchase,25.00,groceries,",
      "p5,ann,2027-01-06,purchase,100.00,groceries,",
    ])
    _ = post()
    deliver("b", [
      "r1,ann,2027-01-07,refund,5.00,,p1",
      "r2,ann,2027-01-07,refund,5.00,,p2",
      "r3,ann,2027-01-07,refund,5.00,,p3",
      "r4,ann,2027-01-07,refund,5.00,,p4",
    ])
    run = post()
    expect changes(run) == "ann p1 -25, ann p2 -25, ann p3 -25, ann p4 -25, ann p5 +80"
    expect run.stdout.contains("p5 +80: Refunding p1, p2, p3 and 1 more freed room under the cap.")
  })
}

test "refunds that come to more than their purchase take back its points once, with a note" {
  with_demo_offers(() => {
    deliver("a", [books])
    _ = post()
    deliver("b", ["r1,ann,2027-01-06,refund,60.00,,p1", "r2,ann,2027-01-07,refund,60.00,,p1"])
    note = "ann: the refunds of p1 come to more than its amount\n"
    run = post()
    expect run.stdout.starts_with("ann p1 -100: 100.00 was refunded.") and balance("ann") == 0
    expect run.exit_code == 0 and run.stderr.starts_with(note)
    expect post() == CommandResult { stderr: note + nothing_posted } and Peers.posts.size == 2
  })
}

test "a second run posts nothing, even if a file was sent again" {
  with_server(() => {
    deliver("january", purchases)
    _ = post()
    deliver("again", purchases)
    run = post()
    expect run.exit_code == 0 and run.stdout == "" and Peers.posts.size == 1
  })
}

test "a refund that arrives first waits for its purchase" {
  with_server(() => {
    deliver("april", [refund])
    run = post()
    expect run.exit_code == 0 and Peers.posts.is_empty()
    expect run.stderr.starts_with("ann: the refund r1 is waiting for its purchase, p1\n")

    deliver("january", purchases)
    expect post().exit_code == 0 and balance("ann") == 600
  })
}

test "posts are filled up to the batch size, and a member is never split" {
  with_server(() => {
    deliver("january", purchases)
    deliver("more", ["p4,cy,2027-01-06,purchase,10,books,", "p5,di,2027-01-06,purchase,10,books,"])
    (size, posts) = each((1, "ann|bo|cy|di"), (2, "ann|bo cy|di"), (3, "ann bo|cy di"))
    expect post("--batch-size {size}").exit_code == 0 and Peers.posts.join("|") == posts
  })
}

test "a dry run prints what a real one would, and posts nothing" {
  with_server(() => {
    deliver("january", purchases)
    dry = post("--dry-run")
    expect dry.exit_code == 0 and Peers.posts.is_empty()
    expect dry.stderr
      == "Would post 3 adjustments of +660 points in all."
        + " Members: 2 to adjust, 0 already right, 0 not settled.\n"
    expect dry.stdout == post().stdout
  })
}
