// A bad file, option or setting stops the run before anything is posted.
import server/scenarios { CommandResult, Peers, checkpoint, run_command, write_file }
import /src/fake_loyalty { FakeLoyalty }
import /src/main {
  balance, deliver, expect_refusal, post, post_activated, purchases, with_activations,
  with_demo_offers, with_server,
}
import /src/samples { activation_json, activations_file, daily_file, promotion_json }

with scenarios
with Peers = FakeLoyalty.new()

// ## Daily files

test "a damaged file stops the run before anything is posted" {
  with_server(() => {
    deliver("january", purchases)
    deliver("may", ["r2,ann,2027-05-01,refund,30,,"])
    expect post() == CommandResult {
      exit_code: 2,
      stderr: "reward-points: may.csv: line 2: a refund needs its purchase's id in refund_of\n",
    }

    expect Peers.posts.is_empty()
  })
}

test "a file that's cut off in its last cell stops the run before the server is called" {
  with_demo_offers(() => {
    whole = daily_file([
      "p1,ann,2027-01-05,purchase,10.00,fuel,",
      "p12,ann,2027-01-05,purchase,20.00,fuel,",
      "r1,ann,2027-01-06,refund,10.00,,p12",
    ])
    write_file("daily/a.csv", whole.trim_suffix("2\n"))
    start = checkpoint()
    expect post() == CommandResult {
      exit_code: 2,
      stderr: "reward-points: a.csv doesn't end with a line break, so it may be cut off\n",
    }

    expect start.outgoing_calls("POST /accounts/lookup").is_empty() and Peers.posts.is_empty()

    write_file("daily/a.csv", whole)
    expect post().exit_code == 0
    expect Peers.awards_of("ann").map((id, award) => "{id} {award.base + award.bonus}")
      == ["p1 30", "p12 30"]
  })
}

test "wherever a file is cut off, a part of a line is never believed" {
  with_server(() => {
    lines = daily_file(["p12,zoë,2027-01-05,purchase,20,fuel,", "r1,zoë,2027-01-06,refund,5,,p12"])
      .lines()
      .map(line => "{line}")
    line_break = each("\n", "\r\n")
    var sent = List<u8>(), line_ends = List<Int>()
    for line in lines {
      sent.extend(line + line_break)
      line_ends.push(sent.size)
    }

    for size in 0..=sent.size {
      write_file("daily/a.csv", sent[..size])
      start = checkpoint()
      run = post()
      if line_ends.find(size) is some(row_count) {
        expect run.exit_code == 0 and balance("zoë") == [0, 60, 45][row_count]
      } else {
        expect run.exit_code == 2 and start.outgoing_calls("POST /accounts/lookup").is_empty()
        expect run.stderr.contains("a.csv") and run.stderr.contains("may be cut off")
      }
    }
  })
}

test "a whole file that isn't UTF-8 stops the run" {
  with_server(() => {
    write_file("daily/a.csv", [0xff, '\n'])
    run = post()
    expect run.exit_code == 2 and run.stderr.contains("a.csv") and run.stderr.contains("UTF-8")
  })
}

test "only CSV files that aren't hidden are read" {
  with_server(() => {
    write_file("daily/JANUARY.CSV", daily_file(purchases))
    write_file(each("daily/april.csv.part", "daily/.april.csv"), "id,mem")
    run = post()
    expect run.exit_code == 0 and run.stderr.starts_with("skipped") and balance("ann") == 650
  })
}

// ## Options

test "a missing folder, bad offers or a bad option stop the run" {
  with_server(() => {
    arguments = each(
      "offers.json nowhere",
      "nothing daily",
      "daily/empty.csv daily",
      "offers.json daily --batch-size 0",
      "offers.json daily --since 2027-04",
      "LOYALTY_URL=http://loyalty.example offers.json daily",
    )
    expect run_command(arguments).exit_code == 2
  })
}

test "a second --activations is refused, since it would drop the first" {
  with_activations(() => {
    write_file("a.csv", activations_file(["ann,everyday,2027-01-02"]))
    write_file("b.csv", activations_file(["bo,everyday,2027-01-02"]))
    expect_refusal(
      "--activations was given twice",
      () => post("--activations a.csv --activations b.csv"),
    )
  })
}

test "an option that takes a value can't be given twice, unless it's --force" {
  with_server(() => {
    (option, first, second) =
      each(("--since", "2027-Q2", "2027-Q1"), ("--batch-size", "1", "1"), ("--attempts", "1", "2"))
    expect_refusal("{option} was given twice", () => post("{option} {first} {option}={second}"))
    expect post("--force ann --force bo --dry-run --dry-run").exit_code == 0
  })
}

// ## Offers and activations

test "--activations is required if any offer has an activate_by" {
  with_activations(() => {
    expect_refusal(
      "the promotion everyday has an activate_by, so --activations is required",
      () => post(each("", "--since 2027-Q2", "--force ann")),
    )
  })
}

test "a bad promotion stops the run" {
  with_activations(() => {
    (right, wrong, words) = each(
      (`"fuel": 2`, `"fuel": 2, "dining": 1`, "the offers: winter has dining both in"),
      (`{"everyday"`, `{"road": {"rates": {"fuel": 1}, "cap": 1}, "everyday"`, "has fuel both in"),
      (`{"groceries": 4, "fuel": 2}`, "\{}", "must have a rate for at least one category"),
    )
    write_file("offers.json", activation_json.replace(right, wrong))
    expect_refusal(words, () => post_activated())
  })
}

test "bad activations stop the run, even if no offer needs them" {
  with_activations(() => {
    write_file("offers.json", each(activation_json, promotion_json))
    whole = activations_file(["ann,everyday,2027-02-14"])
    cut_off = "activations.csv doesn't end with a line break, so it may be cut off"
    (text, words): (Str, Str) = each(
      (whole.trim_suffix("\n"), cut_off),
      ("", cut_off),
      (
        whole.replace("02-14", "02-30")[..],
        "activations.csv: date: must be a date, such as 2026-01-02, on line 2",
      ),
      ("\n", "activations.csv: the first line doesn't name the column member"),
    )
    write_file("activations.csv", text)
    expect_refusal(words, () => post_activated())
    expect_refusal("nothing.csv", () => post("--activations nothing.csv"))
  })
}
