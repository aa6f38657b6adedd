// Two runs at once keep the cap, and pay nothing twice.
import sim
import tasks
import server/scenarios { Behavior, Peers, set_peer, set_peer_behavior }
import /src/fake_loyalty { FakeLoyalty }
import /src/main { balance, deliver, post, post_credits, purchases, refund, with_server }

with scenarios
with Peers = FakeLoyalty.new()

test "two runs at once, with a file arriving between them, keep the cap and pay once" {
  with_server(() => {
    deliver("january", purchases)
    set_peer("loyalty", :flaky(30))
    _ = simulate(only: [], () => tasks.map_index(2, index => {
      if index == 1 {
        _ = tasks.sleep(1ms * Sim.below(3))
        deliver("late", ["p0,ann,2027-01-02,purchase,200,groceries,"])
      }

      post()
    }))

    set_peer("loyalty", :ok)
    expect post().exit_code == 0 and balance("ann") == 850 and balance("bo") == 10
  })
}

test "whatever fails as a daily run races with sign-off, the cap holds and the next run settles" {
  with_server(() => {
    deliver("january", purchases)
    _ = post()
    deliver("late", [refund, "p4,ann,2027-01-08,purchase,10,books,"])
    first = simulate(() => post_credits())
    expect balance("ann") == 660 or (first.exit_code != 0 and balance("ann") == 650)

    deliver("later", ["p0,ann,2027-01-02,purchase,20,groceries,"])
    _ = simulate(() => tasks.all(() => post_credits(), () => post()))

    expect post().exit_code == 0 and balance("ann") == 650
    expect Peers.awards_of("ann").map((_, award) => award.bonus).sorted() == [0, 80, 140, 280]
  })
}

test "when two runs race, each adjustment is explained by just one of them" {
  with_server(() => {
    deliver("january", purchases)
    set_peer("loyalty", :slow(1s))
    runs = tasks.map_index(2, _ => post())
    expect runs.all(run => run.exit_code == 0) and Peers.posts == ["ann bo", "ann bo"]
    expect runs.sum(run => run.stdout.lines().size) == 3 and balance("ann") == 650
  })
}

test "a run with --since doesn't pay a purchase that another has just paid in an earlier quarter" {
  with_server(() => {
    deliver("rows", ["p1,ann,2027-04-01,purchase,100,books,"])
    set_peer_behavior("loyalty", Behavior { path: "/accounts/lookup", delay: 10s })
    (slow, quick) = tasks.all(
      () => post("--since 2027-Q2"),
      () => {
        // By now the other run has made both of its lookups, and found no award.
        _ = tasks.sleep(15s)
        set_peer("loyalty", :ok)
        deliver("rows", ["p1,ann,2027-01-05,purchase,100,books,"])
        post()
      },
    )
    expect quick.exit_code == 0 and Peers.posts == ["ann", "ann"] and balance("ann") == 100
    expect slow.exit_code == 1 and slow.stderr.contains("p1 already has an award in 2027-Q1")
  })
}

test "a run with older files doesn't undo a newer run's work" {
  with_server(() => {
    deliver("january", purchases)
    set_peer("loyalty", :slow(10s))
    (older, newer) = tasks.all(
      () => post(),
      () => {
        _ = tasks.sleep(1s)
        set_peer("loyalty", :ok)
        deliver("april", [refund])
        post()
      },
    )
    expect newer.exit_code == 0 and older.exit_code == 1 and balance("ann") == 600
  })
}
