#!/usr/bin/env python3
# Runs the built program, $PROGRAM, over a real socket: on the demo, with --since, against a limit
# on a request's size, on a large quarter whose files arrive out of order, on a large promotion whose
# activations arrive late, and on a large week whose refunds wait for sign-off. An argument sets the
# number of purchases.
import collections
import datetime
import os
import pathlib
import random
import shutil
import subprocess
import sys
import threading
import time

demo = pathlib.Path(__file__).resolve().parent.parent / "demo"
sys.dont_write_bytecode = True
sys.path.insert(0, str(demo))
import loyalty_server

purchase_count = int(sys.argv[1]) if len(sys.argv) > 1 else 100_000


class Unreliable(loyalty_server.Loyalty):
    """Fails the first entry of one member in ten."""

    failed = set()

    def apply(self, entry):
        if entry["member"].endswith("7") and entry["member"] not in self.failed:
            self.failed.add(entry["member"])
            return "failed"
        return super().apply(entry)


loyalty = Unreliable()
server = loyalty_server.http_server(loyalty, int(os.environ["PORT"]))
threading.Thread(target=server.serve_forever, daemon=True).start()
settings = {"LOYALTY_URL": f"http://127.0.0.1:{server.server_port}", "LOYALTY_TOKEN": "placeholder-token"}


def post(folder, *options, exit_code=0, offers=demo / "offers.json"):
    start = time.monotonic()
    command = [os.environ["PROGRAM"], offers, folder, *options]
    run = subprocess.run(command, env={**os.environ, **settings}, capture_output=True, text=True)
    assert run.returncode == exit_code, run.stderr[-2000:]
    print(f"{time.monotonic() - start:.1f} s: {run.stderr.splitlines()[-1]}")
    return run


def write_csv(path, header, rows):
    path = pathlib.Path(path)
    path.parent.mkdir(exist_ok=True)
    path.write_text("\n".join([header, *rows, ""]))


def deliver(path, rows):
    write_csv(path, "id,member,date,kind,amount,category,refund_of", rows)


def test_demo():
    shutil.copytree(demo / "daily", "daily")
    assert len(post("daily").stdout.splitlines()) == 3
    shutil.copytree(demo / "late", "daily", dirs_exist_ok=True)
    assert [line.split(":")[0] for line in post("daily").stdout.splitlines()] == ["ann p1 -150", "ann p2 +100"]
    assert loyalty.balances == {"ann": 600, "bo": 19}, loyalty.balances


def test_since():
    for date, options, exit_code, balance in [
        ("2027-01-05", [], 0, 100),
        ("2027-04-05", ["--since", "2027-Q2"], 1, 100),
        ("2027-04-05", [], 0, 150),
        ("2027-04-05", ["--since", "2027-Q2"], 0, 150),
    ]:
        deliver("revised/rows.csv", [f"p1,cy,{date},purchase,100,books,"])
        post("revised", *options, exit_code=exit_code)
        assert loyalty.balances["cy"] == balance, loyalty.balances


def test_too_large():
    """The server hangs up after its 413, and the larger entries are still being sent by then."""
    counts = {"big1": 100, "big2": 1_000, "big3": 10_000, "big4": 50_000, **{f"s{n}": 1 for n in range(400)}}
    rows = [f"{member}-{n},{member},2027-01-05,purchase,1,books," for member in counts for n in range(counts[member])]
    deliver("limited/rows.csv", rows)
    loyalty.max_request_bytes = 2_000
    run = post("limited", exit_code=1)
    del loyalty.max_request_bytes
    assert run.stderr.count("isn't settled: the server answered 413") == 4, run.stderr
    assert all(loyalty.balances[member] == (count == 1) for member, count in counts.items())
    assert len(run.stdout.splitlines()) == 400


def test_large_quarter():
    rng = random.Random(1)
    bonuses = {"groceries": (4, 500), "fuel": (2, 300), "books": (0, 0)}
    days = collections.defaultdict(list)
    expected, uncapped, refunds = collections.Counter(), collections.Counter(), {}
    for n in range(purchase_count):
        # One member makes a fifth of the purchases.
        member = "fleet" if n % 5 == 0 else f"m{rng.randrange(purchase_count // 20)}"
        date = datetime.date(2027, 1, 1) + datetime.timedelta(rng.randrange(90))
        category, cents = rng.choice(list(bonuses)), rng.randrange(1, 8000)
        days[date].append(f"p{n},{member},{date},purchase,{cents / 100:.2f},{category},")
        if rng.random() < 0.1:
            refund, later = rng.randint(1, cents), date + datetime.timedelta(rng.randrange(40))
            days[later].append(f"r{n},{member},{later},refund,{refund / 100:.2f},,p{n}")
            cents -= refund
            refunds[member, f"p{n}"] = refund
        expected[member] += cents // 100
        uncapped[member, category] += cents * bonuses[category][0] // 100
    for (member, category), points in uncapped.items():
        expected[member] += min(points, bonuses[category][1])

    arrivals = rng.sample(list(days), len(days))
    for delivery in arrivals[::2], arrivals[1::2]:
        for date in delivery:
            deliver(f"large/{date}.csv", days[date])
        assert "revised" not in post("large").stdout

    assert all(loyalty.balances[member] == points for member, points in expected.items())
    assert post("large").stdout == ""

    # All is settled, so --since only notes the refunds that were too small to need posting.
    notes = []
    for (member, id), refund in refunds.items():
        award = loyalty.accounts[member]["awards"].get(id)
        if award and award["base"] + award["bonus"] > 0 and refund > round(award["refunded"] * 100):
            assert refund < 100
            notes.append(f"{member}: {id} of 2027-Q1 has a late refund, which --since passes over")
    said = post("large", "--since", "2027-Q2").stderr.splitlines()
    assert sorted(line for line in said if line.endswith("passes over")) == sorted(notes)


def test_large_promotion():
    rng = random.Random(2)
    rates, activate_by = {"groceries": 4, "fuel": 2}, "2027-02-14"
    days = [str(datetime.date(2027, 1, 1) + datetime.timedelta(n)) for n in range(90)]
    members = ["convoy", *(f"a{n}" for n in range(purchase_count // 20))]
    purchases = [
        ("convoy" if n % 5 == 0 else rng.choice(members), rng.choice(days), rng.choice(list(rates)), rng.randrange(1, 40))
        for n in range(purchase_count)
    ]
    rows = [f"q{n},{member},{day},purchase,{amount},{category}," for n, (member, day, category, amount) in enumerate(purchases)]
    deliver("promoted/rows.csv", rows)

    def post_with(activations, exit_code=0):
        write_csv("activations.csv", "member,promotion,date", [f"{member},everyday,{day}" for member, day in activations])
        return post("promoted", "--activations", "activations.csv", exit_code=exit_code, offers=demo / "promotion.json")

    # The busiest member's activation comes last, and many come from members who bought nothing.
    activations = [(rng.choice(members[1:]), rng.choice(days)) for _ in members]
    activations += [(f"idle{n}", days[0]) for n in range(purchase_count // 2)]
    rng.shuffle(activations)
    activations.append(("convoy", activate_by))
    for arrived in activations[: len(activations) // 2], activations:
        assert "revised" not in post_with(arrived).stdout
        earliest = dict(sorted(arrived, reverse=True))
        base, uncapped = collections.Counter(), collections.Counter()
        for member, day, category, amount in purchases:
            base[member] += amount
            if member in earliest and earliest[member] <= max(activate_by, day):
                uncapped[member] += amount * rates[category]
        assert all(loyalty.balances[member] == base[member] + min(uncapped[member], 500) for member in base)

    held = post_with([], exit_code=1)
    assert held.stdout == "" and held.stderr.count("no activation of everyday covers it") == len(uncapped)
    assert "idle0" not in loyalty.accounts


def test_large_week():
    rng = random.Random(3)
    bonuses = {"groceries": (4, 500), "fuel": (2, 300), "books": (0, 0)}
    members = ["depot", *(f"w{n}" for n in range(purchase_count // 20))]
    files, categories = {"posted": [], "week": []}, {}
    base, uncapped = collections.Counter(), collections.Counter()
    for n in range(purchase_count):
        member = "depot" if n % 5 == 0 else rng.choice(members)
        category, amount = rng.choice(list(bonuses)), rng.randrange(1, 60)
        files[rng.choice(list(files))].append(f"v{n},{member},2027-01-{rng.randint(10, 31)},purchase,{amount},{category},")
        if rng.random() < 0.1:
            refund = rng.randint(1, amount)
            files["week"].append(f"u{n},{member},2027-02-01,refund,{refund},,v{n}")
            amount -= refund
        categories[f"v{n}"] = category
        base[member] += amount
        uncapped[member, category] += amount * bonuses[category][0]

    deliver("weekly/posted.csv", files["posted"])
    post("weekly")
    deliver("weekly/week.csv", files["week"])
    daily = post("weekly", "--credits-only")
    assert not any(line.split()[2].startswith("-") for line in daily.stdout.splitlines())
    for member in base:
        used = collections.Counter()
        for id, award in loyalty.accounts[member]["awards"].items():
            used[categories[id]] += award["bonus"]
        assert all(used[category] <= cap for category, (_, cap) in bonuses.items()), member

    # Sign-off posts just what was waiting, and no credit was waiting unless it has a bonus.
    waiting = [line.replace(":", "").split() for line in daily.stderr.splitlines()[:-1]]
    signed_off = [line.split(":")[0].split() for line in post("weekly").stdout.splitlines()]
    assert sorted([member, id, points] for member, points, _, id, _, _ in waiting) == sorted(signed_off)
    assert all(int(points) < 0 or loyalty.accounts[member]["awards"][id]["bonus"] > 0 for member, id, points in signed_off)
    for member, points in base.items():
        bonus = sum(min(uncapped[member, category], cap) for category, (_, cap) in bonuses.items())
        assert loyalty.balances[member] == points + bonus


test_demo()
test_since()
test_too_large()
test_large_quarter()
test_large_promotion()
test_large_week()
