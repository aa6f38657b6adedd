// Entries that fail are tried again, and a run gives up on a server that keeps failing.
import server/scenarios { Behavior, Peers, checkpoint, set_peer_behavior }
import /src/fake_loyalty { FakeLoyalty }
import /src/loyalty { Status }
import /src/main {
  SmallCount, balance, deliver, deliver_crowd, post, purchases, refund, refuse_calls_naming,
  with_demo_offers, with_server,
}

with scenarios
with Peers = FakeLoyalty.new()

test "only the entry that failed is sent again" {
  with_server(() => {
    deliver("january", purchases)
    Peers.answer_next_entries("ann", [each(:failed, :conflict), each(:failed, :conflict)])
    run = post()
    expect run.exit_code == 0 and run.stdout.lines().size == 3
    expect Peers.posts == ["ann bo", "ann", "ann"] and balance("ann") == 650
  })
}

test "an entry that keeps failing is reported, and left for the next run" {
  with_server(() => {
    deliver("january", purchases)
    status = each(Status.failed, Status.conflict)
    Peers.answer_next_entries("ann", [status, status, status])
    run = post("--attempts 3")
    expect run.exit_code == 1 and Peers.posts.size == 3 and not run.stdout.contains("ann")
    expect run.stderr
      == "ann isn't settled: the server answered {status.name}\n"
        + "Posted 1 adjustment of +10 points in all. Members: 1 adjusted, 0 already right, 1 not settled.\n"
    expect post().exit_code == 0 and balance("ann") == 650
  })
}

test "an entry that's rejected isn't sent again" {
  with_server(() => {
    deliver("january", purchases)
    Peers.answer_next_entries("ann", [:rejected])
    run = post()
    expect run.exit_code == 1 and Peers.posts == ["ann bo"] and balance("bo") == 10
    expect run.stderr.lines()[0]
      == `ann isn't settled: the server answered rejected (it's\x0aclosed)`
  })
}

table Answer | status: Status {
  failed     | :failed
  conflict   | :conflict
  rejected   | :rejected
}

type Answers = List<Answer> where it.size <= 4

data Customer { purchase_count: SmallCount, answers: Answers }

type Customers = List<Customer> where it.size <= 8

test "each entry is tried until it's applied, rejected or out of attempts, and is counted once" (
  customers: Customers,
  batch_size: SmallCount,
  attempts: SmallCount,
) {
  with_server(() => {
    var rows = List<Text>()
    for at, customer in customers {
      Peers.answer_next_entries("m{at}", customer.answers.map(answer => answer.status))
      for n in 0..customer.purchase_count {
        rows.push("p{at}-{n},m{at},2027-01-05,purchase,1,books,")
      }
    }

    deliver("january", rows)
    run = post("--batch-size {batch_size} --attempts {attempts}")

    var paid = 0, unpaid = 0
    for at, Customer { purchase_count, answers } in customers {
      tries = min((answers.find(:rejected) else answers.size) + 1, attempts)
      expect Peers.posts.count(members => members.words().has("m{at}")) == tries

      is_paid = tries > answers.size
      if is_paid { paid += 1 } else { unpaid += 1 }
      expect balance("m{at}") == if is_paid { Int(purchase_count) } else { 0 }
      expect run.stdout.count("m{at} p") == balance("m{at}")
      expect run.stderr.count("m{at} isn't settled") == if is_paid { 0 } else { 1 }
    }

    expect run.exit_code == if unpaid == 0 { 0 } else { 1 }
    expect run.stderr.ends_with("{paid} adjusted, 0 already right, {unpaid} not settled.\n")
  })
}

test "if every reply is lost, the points are paid once and the run says that it can't be sure" {
  with_server(() => {
    deliver("january", purchases)
    set_peer_behavior("loyalty", Behavior { path: "/adjustments/bulk", delay: 61s })
    run = post()
    expect run.exit_code == 1 and run.stdout == ""
    expect run.stderr.contains("ann isn't settled: the post wasn't confirmed")
    expect Peers.posts.size == 5 and balance("ann") == 650
  })
}

test "a run gives up on a server that refuses three calls in a row" {
  with_server(() => {
    _ = deliver_crowd(10)
    path = each("/accounts/lookup", "/adjustments/bulk")
    set_peer_behavior("loyalty", Behavior { path, response: :status(403) })
    since = checkpoint()
    run = post("--batch-size 1")
    expect run.exit_code == 1 and since.outgoing_calls("POST {path}").size == 3
    expect run.stderr.count("Giving up") == 1 and run.stderr.ends_with("10 not settled.\n")
    expect not run.stderr.contains("placeholder-token")
  })
}

test "failed calls only count toward giving up if they're in a row" {
  with_server(() => {
    _ = deliver_crowd(6)

    // The six lookups come first, and then the posts.
    Peers.forbid_next_calls(List.filled(each(0, 6), false) + [true, true, false, true, true])
    run = post("--batch-size 1")
    expect run.exit_code == 1 and not run.stderr.contains("Giving up")
    expect balance("m2") == 10 and balance("m5") == 10
    expect run.stderr.ends_with("2 adjusted, 0 already right, 4 not settled.\n")
  })
}

test "a 400 among failed calls neither counts as one nor clears their count" {
  with_demo_offers(() => {
    crowd = deliver_crowd(5)
    statuses: [u16] = [403, 403, 400, 403]
    path = each("/accounts/lookup", "/adjustments/bulk")
    for at, status in statuses { refuse_calls_naming(crowd[at], path, status) }

    run = post("--batch-size 1")
    lines = run.stderr.lines()
    for at, status in statuses {
      expect lines[at].starts_with("m{at} isn't settled: ") and lines[at].contains("{status}")
    }

    expect run.exit_code == 1 and Peers.posts.is_empty()
    expect lines[4..] == [
      "Giving up on the rest, since the server keeps failing.",
      "Posted 0 adjustments of 0 points in all. Members: 0 adjusted, 0 already right, 5 not settled.",
    ]
  })
}

test "whatever fails, the cap holds and the next run settles" {
  with_server(() => {
    deliver("january", purchases)
    first = simulate(() => post())
    if first.exit_code == 0 { expect balance("ann") == 650 and balance("bo") == 10 }

    // An entry from the first run may still be on its way.
    deliver("late", [refund, "p0,ann,2027-01-02,purchase,20,groceries,"])
    _ = simulate(() => post())

    expect post().exit_code == 0 and balance("ann") == 640 and balance("bo") == 10
  })
}
