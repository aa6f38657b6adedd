// A promotion's categories share a cap, and its activations can arrive late or go missing.
import tasks
import server/scenarios { CommandResult, Peers, checkpoint, set_peer, write_file }
import /src/fake_loyalty { FakeLoyalty }
import /src/main {
  activate, balance, changes, deliver, everyday_rows, march_purchase, nothing_posted, post,
  post_activated, refund, with_activations, with_server,
}
import /src/samples { activation_json, promotion_json }

with scenarios
with Peers = FakeLoyalty.new()

test "a promotion's categories share its cap, and the room that a refund frees" {
  with_server(() => {
    write_file("offers.json", promotion_json)
    Peers.allow_bonus(500 + 150)
    deliver("a", everyday_rows + ["p3,ann,2027-01-07,purchase,50.00,dining,"])
    first = post()
    expect first.exit_code == 0 and changes(first) == "ann p1 +500, ann p2 +200, ann p3 +200"
    expect first.stdout.lines()[1]
      == "ann p2 +200: First award. 100.00 of fuel on 2027-01-06 earns 100 base at 1x and 100 bonus"
        + " at 2x (200 but for the cap of 500) under the offer winter, in the promotion everyday."

    deliver("b", [refund])
    second = post()
    expect changes(second) == "ann p1 -150, ann p2 +100"
    expect second.stdout.contains("ann p2 +100: Refunding p1 freed room under the cap. 100.00 of")
  })
}

test "when an activation arrives late, the next run posts the bonus and says why" {
  with_activations(() => {
    deliver("a", everyday_rows)
    first = post_activated()
    expect changes(first) == "ann p1 +100, ann p2 +100"
    expect first.stdout.lines()[0]
      == "ann p1 +100: First award. 100.00 of groceries on 2027-01-05 earns 100 base at 1x under"
        + " the offer winter. everyday wasn't activated for it."

    activate(["ann,everyday,2027-02-14"])
    expect post_activated().stdout
      == "ann p1 +400: everyday was activated on 2027-02-14. 100.00 of groceries on 2027-01-05 earns"
        + " 100 base at 1x and 400 bonus at 4x under the offer winter, in the promotion everyday.\n"
        + "ann p2 +100: everyday was activated on 2027-02-14. 100.00 of fuel on 2027-01-06 earns"
        + " 100 base at 1x and 100 bonus at 2x (200 but for the cap of 500) under the offer winter,"
        + " in the promotion everyday.\n"
    expect post_activated() == CommandResult { stderr: nothing_posted }
  })
}

const february_rows: List<Text> = [
  "p1,ann,2027-02-19,purchase,100.00,groceries,",
  "p2,ann,2027-02-20,purchase,100.00,groceries,",
]

const february_activations: List<Text> = ["ann,everyday,2027-02-20", "ann,everyday,2027-02-16"]

test "an earlier activation moves room to the purchases that it covers" {
  with_activations(() => {
    deliver("a", february_rows)
    activate(february_activations[..1])
    expect changes(post_activated()) == "ann p1 +100, ann p2 +500"

    activate(february_activations)
    lines = post_activated().stdout.lines().map(line => "{line.cut_text(" 100.00 of").0}")
    expect lines == [
      "ann p1 +400: everyday was activated on 2027-02-16.",
      "ann p2 -300: Room under the cap went to earlier spending: p1.",
    ]
  })
}

test "the order of the activations makes no difference" {
  with_activations(() => {
    deliver("a", february_rows)
    activate(each(february_activations, february_activations.reversed()[..]))
    expect changes(post_activated()) == "ann p1 +500, ann p2 +200"
  })
}

test "whatever fails as activations arrive, a promotion's cap holds and the next run settles" {
  with_activations(() => {
    deliver("a", [february_rows[0].replace("groceries", "fuel"), february_rows[1]])
    activate(february_activations[..1])
    _ = simulate(() => post_activated())

    activate(february_activations)
    _ = simulate(() => tasks.map_index(2, _ => post_activated()))

    expect post_activated().exit_code == 0
    expect Peers.awards_of("ann").map((_, award) => award.bonus) == [200, 300]
  })
}

test "a member whose activation has gone missing is held, until --force follows the files" {
  with_activations(() => {
    deliver("a", everyday_rows)
    activate(["ann,everyday,2027-02-14"])
    _ = post_activated()

    activate([])
    deliver("b", ["p3,bo,2027-01-08,purchase,10.00,books,"])
    run = post_activated(each("", "--since 2027-Q1", "--force bo"))
    expect run.exit_code == 1 and changes(run) == "bo p3 +10" and balance("ann") == 700
    expect run.stderr.lines()[0]
      == "ann isn't settled: p1 has a bonus, but no activation of everyday covers it. Is one missing?"

    forced = post_activated("--force ann")
    expect forced.exit_code == 0 and changes(forced) == "ann p1 -400, ann p2 -100"
  })
}

test "with --since, an earlier quarter's missing activation holds nobody" {
  with_activations(() => {
    Peers.ignore_since(each(false, true))
    deliver("a", [march_purchase])
    activate(["ann,everyday,2027-02-14"])
    _ = post_activated()

    activate([])
    expect post_activated("--since 2027-Q2 {each("", "--force ann")}")
      == CommandResult { stderr: nothing_posted }
  })
}

test "a run with older activations doesn't undo a newer run's work" {
  with_activations(() => {
    deliver("a", everyday_rows)
    set_peer("loyalty", :slow(10s))
    (older, newer) = tasks.all(
      () => post_activated(),
      () => {
        _ = tasks.sleep(1s)
        set_peer("loyalty", :ok)
        activate(["ann,everyday,2027-02-14"])
        post_activated()
      },
    )
    expect newer.exit_code == 0 and older.exit_code == 1 and balance("ann") == 700
    expect older.stderr.starts_with("ann isn't settled: p1 has a bonus, but no activation")
  })
}

test "a later offer's promotion keeps its activations and its used bonus if it has the same name" {
  with_activations(() => {
    (name, reading, expected) = each(
      ("everyday", false, "ann p1 +650, ann p2 +300, ann p3 +10, ann p4 +600"),
      ("reading", false, "ann p1 +650, ann p2 +100, ann p3 +10, ann p4 +100"),
      ("reading", true, "ann p1 +650, ann p2 +600, ann p3 +10, ann p4 +600"),
    )
    thaw = `
      {"name": "thaw", "starts": "2027-03-01", "base_rate": 1,
       "promotions": {"NAME": {"rates": {"books": 5}, "cap": 700, "activate_by": "2027-02-14"}}},
      `
    write_file("offers.json", activation_json.replace("[", "[" + thaw.replace("NAME", name)))
    Peers.allow_bonus(if reading { 500 + 700 } else { 700 })
    rows: List<Text> = ["ann,everyday,2026-12-20", "ann,reading,2027-03-02"]
    activate(if reading { rows } else { rows[..1] })
    deliver("a", [
      "p1,ann,2027-01-05,purchase,150.00,groceries,",
      "p2,ann,2027-03-02,purchase,100.00,books,",
      "p3,ann,2027-03-03,purchase,10.00,groceries,",
      "p4,ann,2027-04-01,purchase,100.00,books,",
    ])
    run = post_activated()
    expect run.exit_code == 0 and changes(run) == expected
  })
}

test "with --since, an earlier quarter's activation only counts for later purchases" {
  with_activations(() => {
    Peers.ignore_since(each(false, true))
    deliver("a", [march_purchase, "p2,ann,2027-04-02,purchase,100.00,groceries,"])
    expect changes(post_activated()) == "ann p1 +100, ann p2 +100"

    activate(["ann,everyday,2027-02-01"])
    run = post_activated("--since 2027-Q2")
    expect run.exit_code == 0 and changes(run) == "ann p2 +400" and run.stderr.lines().size == 1
    expect changes(post_activated()) == "ann p1 +400"
  })
}

test "a promotion that no offer has is noted once, and a member who only activated isn't looked at" {
  with_activations(() => {
    deliver("a", everyday_rows[..1])
    activate(["ann,evryday,2027-01-02", "bo,evryday,2027-01-03", "cy,everyday,2027-01-02"])
    start = checkpoint()
    expect post_activated() == CommandResult {
      stdout: "ann p1 +100: First award. 100.00 of groceries on 2027-01-05 earns 100 base at 1x"
        + " under the offer winter. everyday wasn't activated for it.\n",
      stderr: "no offer has the promotion evryday\n"
        + "Posted 1 adjustment of +100 points in all. Members: 1 adjusted, 0 already right, 0 not settled.\n",
    }

    lookups = start.outgoing_calls("POST /accounts/lookup")
    expect lookups.size == 1 and lookups[0].contains(`{"members":["ann"]}`)
  })
}
