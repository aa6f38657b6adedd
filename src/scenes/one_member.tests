// A member who is too large, malformed or refused doesn't stop the others.
import tasks
import server/scenarios { Behavior, Peers, checkpoint, set_peer_behavior }
import /src/fake_loyalty { FakeLoyalty }
import /src/main {
  SmallCount, balance, books, deliver, deliver_crowd, post, purchases, refund, refuse_calls_naming,
  with_demo_offers, with_server,
}
import /src/units { Name }

with scenarios
with Peers = FakeLoyalty.new()

test "a malformed account or result only leaves its own member unsettled" {
  with_demo_offers(() => {
    deliver("a", [purchases[0], "p2,bo,2027-01-05,purchase,10.00,books,"])
    (part, posted) = each(("account", "ann"), ("result", "ann bo"))
    if part == "account" {
      Peers.garble_account("bo", `{"version":"x","awards":{}}`)
    } else {
      Peers.garble_result("bo", `{"status":"queued"}`)
    }

    run = post()
    expect run.stdout
      == "ann p1 +500: First award. 100.00 of groceries on 2027-01-05 earns 100 base at 1x and"
        + " 400 bonus at 4x under the offer winter.\n"
    expect run.exit_code == 1 and Peers.posts == [posted] and balance("ann") == 500
    expect run.stderr.starts_with("bo isn't settled: the server's {part} is malformed")
    expect run.stderr.lines()[1..] == [
      "Posted 1 adjustment of +500 points in all. Members: 1 adjusted, 0 already right, 1 not settled.",
    ]
  })
}

test "a lookup's reply that lists a member twice fails its whole batch" {
  with_demo_offers(() => {
    deliver("a", [books, "p2,bo,2027-01-05,purchase,10.00,books,"])
    Peers.garble_lookups(
      `{"accounts":{"ann":EMPTY,"ann":EMPTY,"bo":EMPTY}}`.replace(
        "EMPTY",
        `{"version":0,"awards":{}}`,
      )
    )
    start = checkpoint()
    run = post()
    expect run.exit_code == 1 and start.outgoing_calls("POST").size == 1
    for at, member in ["ann", "bo"] {
      expect run.stderr.lines()[at]
        .starts_with("{member} isn't settled: the account couldn't be read")
    }
  })
}

test "a status that doesn't exist is told from the four that do" {
  with_demo_offers(() => {
    deliver("a", [books])
    Peers.garble_result("ann", `{"status":"queued"}`)
    run = post()
    expect run.exit_code == 1 and run.stderr.starts_with("ann isn't settled: the server's result")
    expect run.stderr.contains("must be applied, conflict, failed or rejected")
  })
}

test "members whose entries are too large don't block the others" {
  with_demo_offers(() => {
    var rows = List<Text>()
    for (member, count) in [("ann", 4), ("bo", 4), ("cy", 4), ("di", 1), ("ed", 1)] {
      for n in 0..count {
        rows.push("{member}{n},{member},2027-01-05,purchase,10.00,books,")
      }
    }

    deliver("a", rows)
    Peers.limit_posts(3)
    run = post(each("", "--batch-size 1"))
    expect Peers.balances == Map.of_pairs([("di", 10), ("ed", 10)])
    expect run.exit_code == 1 and run.stderr.lines().size == 4
    for at, member in ["ann", "bo", "cy"] {
      line = run.stderr.lines()[at]
      expect line.starts_with("{member} isn't settled: ") and line.contains("413")
    }

    expect run.stderr.ends_with("2 adjusted, 0 already right, 3 not settled.\n")
  })
}

test "a lookup that's too large is tried again in smaller parts" {
  with_server(() => {
    deliver("january", purchases)
    Peers.limit_lookups(1)
    expect post().exit_code == 0 and balance("ann") == 650 and balance("bo") == 10
  })
}

test "if one part of a split post fails, the other parts' adjustments are still printed" {
  with_server(() => {
    deliver("january", purchases)
    Peers.limit_posts(2)

    // The calls are the lookup, the whole post, and then ann's half and bo's.
    (calls, paid, unpaid) = each(([true, false], "bo", "ann"), ([false, true], "ann", "bo"))
    Peers.forbid_next_calls([false, false] + calls)
    run = post()
    expect run.exit_code == 1 and Peers.posts == [paid] and run.stdout.starts_with(paid)
    expect run.stderr.starts_with("{unpaid} isn't settled: the post wasn't confirmed")
    expect run.stderr.ends_with("1 adjusted, 0 already right, 1 not settled.\n")
  })
}

test "a 413 doesn't stop a run from giving up on a server that refuses all the rest" {
  with_server(() => {
    _ = deliver_crowd(8)

    // Each pair gets a 413, and then each of its halves a 403.
    is_lookup = each(true, false)
    if is_lookup { Peers.limit_lookups(1) } else { Peers.limit_posts(1) }
    Peers.forbid_next_calls(
      List.filled(if is_lookup { 0 } else { 4 }, false) + [false, true, true, false, true]
    )
    run = post("--batch-size 2")
    expect run.stderr.count("isn't settled") == 3 and run.stderr.count("Giving up") == 1
    expect Peers.posts.is_empty() and run.stderr.ends_with("8 not settled.\n")
  })
}

test "members whom the server refuses are named, and don't stop the others" {
  with_demo_offers(() => {
    _ = deliver_crowd(5_000)
    refused: List<Name> = ["m0000", "m0500", "m1000"]
    (path, status) = (each("/accounts/lookup", "/adjustments/bulk"), u16(each(400, 422)))
    for member in refused { refuse_calls_naming(member, path, status) }
    run = post()
    expect run.stderr.ends_with("Members: 4997 adjusted, 0 already right, 3 not settled.\n")
    expect run.exit_code == 1 and run.stderr.lines().size == 4 and Peers.applied.size == 4_997
    for at, member in refused {
      line = run.stderr.lines()[at]
      expect line.starts_with("{member} isn't settled: ") and line.contains("{status}")
    }
  })
}

test "a server that refuses every lookup, or every post, is given up on early" {
  with_demo_offers(() => {
    _ = deliver_crowd(5_000)
    path = each("/accounts/lookup", "/adjustments/bulk")
    set_peer_behavior("loyalty", Behavior { path, response: :status(400) })
    start = checkpoint()
    run = post()
    expect start.outgoing_calls("POST {path}").size < 1_100
    expect run.exit_code == 1 and run.stderr.count("Giving up") == 1
    expect run.stderr.ends_with("0 adjusted, 0 already right, 5000 not settled.\n")
  })
}

test "a run only gives up once 500 members in a row have been refused" {
  with_demo_offers(() => {
    crowd = deliver_crowd(504)
    path = each("/accounts/lookup", "/adjustments/bulk")
    (accepted, adjusted) = each((499, 2), (500, 0))
    for at, member in crowd[..503] {
      if at != accepted { refuse_calls_naming(member, path, 400) }
    }

    run = post(each("", "--batch-size 1"))
    expect Peers.applied.size == adjusted and run.stderr.contains("Giving up") == (adjusted == 0)
    expect run.stderr.count("isn't settled") == 500 + adjusted
  })
}

table BadAccount | sent: Str {
  null           | `null`
  list           | `[]`
  text_version   | `{"version":"x","awards":{}}`
  huge_version   | `{"version":99999999999999999999,"awards":{}}`
  two_versions   | `{"version":0,"version":1,"awards":{}}`
  no_awards      | `{"version":0}`
  bad_award      | `{"version":0,"awards":{"p":{"quarter":"2027-Q5","refunded":0,"base":1,"bonus":0}}}`
}

table BadResult | sent: Str {
  null          | `null`
  text          | `"applied"`
  no_status     | `{}`
  new_status    | `{"status":"queued"}`
  two_statuses  | `{"status":"applied","status":"failed"}`
  bad_message   | `{"status":"applied","message":7}`
}

table BadRequest | status: u16 {
  invalid        | 400
  unprocessable  | 422
}

type Trouble =
  | large_entry
  | large_account
  | bad_account(BadAccount)
  | bad_result(BadResult)
  | refused_lookup(BadRequest)
  | refused_post(BadRequest)

data Neighbor { purchase_count: SmallCount, trouble: Trouble? }

type Neighbors = List<Neighbor> where it.size <= 12
type BatchSize = Int where 1 <= it <= 50

// A post has room for the purchases of any one member who has no trouble.
type PostLimit = Int where 4 <= it <= 20

test "whoever else has trouble, a member who has none is paid once and told why" (
  neighbors: Neighbors,
  batch_size: BatchSize,
  has_since: Bool,
  max_adjustments: PostLimit,
  max_members: BatchSize,
) {
  with_server(() => {
    Peers.limit_posts(max_adjustments)
    Peers.limit_lookups(max_members)
    var rows = List<Text>()
    for at, Neighbor { purchase_count, trouble } in neighbors {
      count = purchase_count + if trouble == :large_entry { max_adjustments } else { 0 }
      for n in 0..count { rows.push("p{at}-{n},m{at},2027-01-05,purchase,1,books,") }
      match trouble {
        none | some(:large_entry) => {}
        some(:large_account) => Peers.enlarge_account("m{at}")
        some(:bad_account(account)) => Peers.garble_account("m{at}", account.sent)
        some(:bad_result(result)) => Peers.garble_result("m{at}", result.sent)
        some(:refused_lookup(refusal)) => Peers.refuse_lookups_naming("m{at}", refusal.status)
        some(:refused_post(refusal)) => Peers.refuse_posts_naming("m{at}", refusal.status)
      }
    }

    deliver("january", rows)
    run = post("--batch-size {batch_size} {if has_since { "--since 2027-Q1" } else { "" }}")

    for at, Neighbor { purchase_count, trouble } in neighbors {
      (times_posted, complaint): (Int, Text?) = match trouble {
        none => (1, none)
        some(:large_entry) | some(:large_account) => (0, "413")
        some(:bad_account(_)) => (0, "account is malformed")
        some(:bad_result(_)) => (1, "result is malformed")
        some(:refused_lookup(refusal)) | some(:refused_post(refusal)) => (0, "{refusal.status}")
      }

      expect Peers.posts.count(members => members.words().has("m{at}")) == times_posted
      expect balance("m{at}") == times_posted * purchase_count
      expect run.stdout.count("m{at} p") == if trouble is none { Int(purchase_count) } else { 0 }
      said = run.stderr.lines().filter(line => line.starts_with("m{at} isn't settled"))
      if complaint is some(words) {
        expect said.size == 1 and said[0].contains(words)
      } else {
        expect said.is_empty()
      }
    }

    troubled = neighbors.count(neighbor => neighbor.trouble is not none)
    expect run.exit_code == min(troubled, 1) and not run.stderr.contains("Giving up")
    expect run.stderr.ends_with(
      "{neighbors.size - troubled} adjusted, 0 already right, {troubled} not settled.\n"
    )
  })
}

test "whatever fails while a batch is split, nothing is paid twice and the cap holds" {
  with_server(() => {
    Peers.limit_posts(3)
    Peers.limit_lookups(2)
    deliver("january", purchases)
    deliver("more", ["p4,cy,2027-01-06,purchase,200,groceries,"])
    _ = simulate(() => post())

    deliver("late", [
      refund,
      "p0,ann,2027-01-02,purchase,20,groceries,",
      "r4,cy,2027-04-02,refund,100,,p4",
    ])
    _ = simulate(() => tasks.map_index(2, _ => post()))

    expect post().exit_code == 0
    expect Peers.balances == Map.of_pairs([("ann", 640), ("bo", 10), ("cy", 500)])
  })
}

test "whatever fails while a refused member is singled out, the others are paid once" {
  with_server(() => {
    _ = deliver_crowd(4)
    refuse_calls_naming("m1", "/accounts/lookup", 400)
    refuse_calls_naming("m2", "/adjustments/bulk", 422)
    _ = simulate(() => tasks.map_index(2, _ => post()))

    expect post().stderr.ends_with(" 2 not settled.\n") and Peers.applied.size == 2
    expect balance("m0") == 10 and balance("m3") == 10
  })
}
