#!/usr/bin/env python3
# Runs the built program, $PROGRAM, over a real socket: on the demo, with --since, against a limit
# on a request's size, and on a large quarter whose files arrive out of order. An argument sets the
# number of purchases.
import collections
import datetime
import os
import pathlib
import random
import shutil
import subprocess
import sys
import threading
import time

demo = pathlib.Path(__file__).resolve().parent.parent / "demo"
sys.dont_write_bytecode = True
sys.path.insert(0, str(demo))
import loyalty_server

purchase_count = int(sys.argv[1]) if len(sys.argv) > 1 else 100_000


class Unreliable(loyalty_server.Loyalty):
    """Fails the first entry of one member in ten."""

    failed = set()

    def apply(self, entry):
        if entry["member"].endswith("7") and entry["member"] not in self.failed:
            self.failed.add(entry["member"])
            return "failed"
        return super().apply(entry)


loyalty = Unreliable()
server = loyalty_server.http_server(loyalty, int(os.environ["PORT"]))
threading.Thread(target=server.serve_forever, daemon=True).start()
settings = {"LOYALTY_URL": f"http://127.0.0.1:{server.server_port}", "LOYALTY_TOKEN": "placeholder-token"}


def post(folder, *options, exit_code=0):
    start = time.monotonic()
    command = [os.environ["PROGRAM"], demo / "offers.json", folder, *options]
    run = subprocess.run(command, env={**os.environ, **settings}, capture_output=True, text=True)
    assert run.returncode == exit_code, run.stderr[-2000:]
    print(f"{time.monotonic() - start:.1f} s: {run.stderr.splitlines()[-1]}")
    return run


def test_demo():
    shutil.copytree(demo / "daily", "daily")
    assert len(post("daily").stdout.splitlines()) == 3
    shutil.copytree(demo / "late", "daily", dirs_exist_ok=True)
    assert [line.split(":")[0] for line in post("daily").stdout.splitlines()] == ["ann p1 -150", "ann p2 +100"]
    assert loyalty.balances == {"ann": 600, "bo": 19}, loyalty.balances


def test_since():
    os.mkdir("revised")
    for date, options, exit_code, balance in [
        ("2027-01-05", [], 0, 100),
        ("2027-04-05", ["--since", "2027-Q2"], 1, 100),
        ("2027-04-05", [], 0, 150),
        ("2027-04-05", ["--since", "2027-Q2"], 0, 150),
    ]:
        lines = ["id,member,date,kind,amount,category,refund_of", f"p1,cy,{date},purchase,100,books,", ""]
        pathlib.Path("revised/rows.csv").write_text("\n".join(lines))
        post("revised", *options, exit_code=exit_code)
        assert loyalty.balances["cy"] == balance, loyalty.balances


def test_too_large():
    """The server hangs up after its 413, and the larger entries are still being sent by then."""
    counts = {"big1": 100, "big2": 1_000, "big3": 10_000, "big4": 50_000, **{f"s{n}": 1 for n in range(400)}}
    lines = ["id,member,date,kind,amount,category,refund_of"]
    lines += [f"{member}-{n},{member},2027-01-05,purchase,1,books," for member in counts for n in range(counts[member])]
    os.mkdir("limited")
    pathlib.Path("limited/rows.csv").write_text("\n".join([*lines, ""]))
    loyalty.max_request_bytes = 2_000
    run = post("limited", exit_code=1)
    del loyalty.max_request_bytes
    assert run.stderr.count("isn't settled: the server answered 413") == 4, run.stderr
    assert all(loyalty.balances[member] == (count == 1) for member, count in counts.items())
    assert len(run.stdout.splitlines()) == 400


def test_large_quarter():
    rng = random.Random(1)
    bonuses = {"groceries": (4, 500), "fuel": (2, 300), "books": (0, 0)}
    days = collections.defaultdict(list)
    expected, uncapped, refunds = collections.Counter(), collections.Counter(), {}
    for n in range(purchase_count):
        # One member makes a fifth of the purchases.
        member = "fleet" if n % 5 == 0 else f"m{rng.randrange(purchase_count // 20)}"
        date = datetime.date(2027, 1, 1) + datetime.timedelta(rng.randrange(90))
        category, cents = rng.choice(list(bonuses)), rng.randrange(1, 8000)
        days[date].append(f"p{n},{member},{date},purchase,{cents / 100:.2f},{category},")
        if rng.random() < 0.1:
            refund, later = rng.randint(1, cents), date + datetime.timedelta(rng.randrange(40))
            days[later].append(f"r{n},{member},{later},refund,{refund / 100:.2f},,p{n}")
            cents -= refund
            refunds[member, f"p{n}"] = refund
        expected[member] += cents // 100
        uncapped[member, category] += cents * bonuses[category][0] // 100
    for (member, category), points in uncapped.items():
        expected[member] += min(points, bonuses[category][1])

    os.mkdir("large")
    arrivals = rng.sample(list(days), len(days))
    for delivery in arrivals[::2], arrivals[1::2]:
        for date in delivery:
            lines = ["id,member,date,kind,amount,category,refund_of", *days[date], ""]
            pathlib.Path(f"large/{date}.csv").write_text("\n".join(lines))
        assert "revised" not in post("large").stdout

    assert all(loyalty.balances[member] == points for member, points in expected.items())
    assert post("large").stdout == ""

    # All is settled, so --since only notes the refunds that were too small to need posting.
    notes = []
    for (member, id), refund in refunds.items():
        award = loyalty.accounts[member]["awards"].get(id)
        if award and award["base"] + award["bonus"] > 0 and refund > round(award["refunded"] * 100):
            assert refund < 100
            notes.append(f"{member}: {id} of 2027-Q1 has a late refund, which --since passes over")
    said = post("large", "--since", "2027-Q2").stderr.splitlines()
    assert sorted(line for line in said if line.endswith("passes over")) == sorted(notes)


test_demo()
test_since()
test_too_large()
test_large_quarter()
