# Reward Points Poster

A command that posts card reward points under capped bonus categories and promotions. Each run works out every member's quarters from all of the daily files so far, compares them with the awards on a loyalty server, and posts just the differences, in bulk and each with its reason. It keeps nothing between runs, so it's always safe to run again.

## Try it

    stet build    # writes tmp/main
    python3 demo/loyalty_server.py 8080 &
    sleep 1
    export LOYALTY_URL=http://127.0.0.1:8080 LOYALTY_TOKEN=demo
    cp -r demo/daily tmp/
    tmp/main demo/offers.json tmp/daily
    cp demo/late/*.csv tmp/daily
    tmp/main demo/offers.json tmp/daily
    kill $!

The second run finds an April refund of a January purchase, and prints:

    ann p1 -150: 30.00 was refunded. 100.00 of groceries on 2027-01-05, less 30.00 refunded, earns 70 base at 1x and 280 bonus at 4x under the offer winter.
    ann p2 +100: Refunding p1 freed room under the cap. 50.00 of groceries on 2027-01-06 earns 50 base at 1x and 200 bonus at 4x under the offer winter.
    Posted 2 adjustments of -50 points in all. Members: 1 adjusted, 1 already right, 0 not settled.

Adjustments go to standard output once the server has confirmed them, and everything else to standard error. `LOYALTY_URL` has to be https, unless it's on this machine.

| Option | |
|-|-|
| `--activations FILE` | Every [activation](#promotions) so far. It's required if any offer has an `activate_by`. |
| `--dry-run` | Print the adjustments, and post nothing. |
| `--credits-only` | Post no adjustment that takes points away. Those [wait](#waiting-for-sign-off) for a run without it. |
| `--since 2027-Q2` | Leave earlier quarters alone, and only [note](#what---since-passes-over) a purchase or a refund of theirs that arrives late. Files that have only earlier rows can then be archived. |
| `--force MEMBER` | Follow the files for this member, even if the server knows of a purchase or a refund that they lack, or has a bonus that no activation covers. Use it after withdrawing a row or an activation on purpose, moving it to another member, or revising a purchase to less than its posted refunds. It can be repeated. If files were archived, give `--since` too, or it takes back their points. |
| `--batch-size N` | Members in each lookup, and adjustments in each post (500). One member's are never split, even after a 400, 413 or 422. |
| `--attempts N` | How many times to try an entry that fails (5). |

Giving an option twice is an error if it takes a value, other than `--force`.

It exits with 0 if every member is settled, with 1 if some aren't, and with 2 if a file, an option or a setting is bad, in which case nothing was posted. If its output can't be written, it finishes posting and exits with 101, and if a pipe closes, it stops with 141. The server still has the reasons.

### Waiting for sign-off

Use `--credits-only` for the daily runs. For sign-off, read a `--dry-run` without it, and then run without either. Each adjustment that waits gets a note, and its member is counted only as waiting, whatever else was posted for them:

    ann: -30 for p1 is waiting
    Posted 1 adjustment of +20 points in all. Members: 0 adjusted, 0 already right, 1 waiting, 0 not settled.

Waiting doesn't change the exit code. A member who's held, or whose post fails, is not settled and gets no such notes.

- **A credit waits too, if its bonus doesn't fit under the cap until something else is taken back.** In the demo, `ann: +100 for p2 is waiting` until p1's refund frees the room. The whole adjustment waits, with its base points, and the member's other credits are posted.
- A credit that doesn't raise its purchase's bonus in that quarter never waits.
- The server doesn't say which cap a bonus was under. So a waiting bonus counts only toward its purchase's cap as the files now have it, activated or not. It counts toward all of the member's caps in its quarter if:
  - the purchase was withdrawn, or is now in another quarter;
  - the bonus is too large for its base points at the purchase's rates, activated or not; or
  - the server's bonuses for that cap's purchases already come to more than the cap, or than the highest that any of them was made under if it changed.
- **After a revision, that rule can be wrong until sign-off.** If a revised row or offer puts a purchase under another cap, whose rates and room could have given its waiting bonus, the old cap can be paid in full again. A credit that moves a bonus to another cap without raising it can put that cap over, while something there waits. And while a bonus counts toward every cap, a credit can wait that would have fitted.
- Nothing records what's waiting. So give the sign-off run the same `--force`, and don't move `--since` past a quarter, or archive its files, until it's signed off.
- **The server's awards can't always tell a revision from an earlier wait.** A later reason then says `Something was revised, or another adjustment had to wait for sign-off.`, beside any other causes. That can happen if a purchase has less bonus on the server than there's room for, and then it or a later one under that cap is adjusted. An earlier purchase may have had the room while it waited, or an activation's bonus may have waited. Nothing records a wait, so this can be said even if `--credits-only` was never used. `The offers or the daily files were revised.` is only said if an award shows it, as by its base points or quarter, or by a bonus that no wait could have left, its own or an earlier one's under that cap.

### What `--since` passes over

Before the summary, even in a dry run, there's a note for each of these purchases, and then a line that counts their members. They don't change the exit code. To post them, bring back any archived files and run without `--since`.

| Note | When |
|-|-|
| `ann: p1 of 2027-Q1 has a late refund, which --since passes over` | Its award is in an earlier quarter and has points, and the files' refunds of it come to more than the award's refunded total. The purchase may have been archived. |
| `ann: p1 of 2027-Q1 arrived late, which --since passes over` | It's in the files, is dated in an earlier quarter, would earn base points after its refunds, and has no award. |

Those are the only two rules, so a run with no notes doesn't show that the earlier quarters are right:
- Archived refunds aren't counted. If a posted refund of 30.00 was archived, later ones get no note until they come to more than 30.00. A late row that's archived gets none either.
- There's no note for a late purchase that would earn only a bonus or has no offer, for a revised or withdrawn row or offer, for an activation that arrives late or goes missing, or for a purchase whose bonus would change because of another.
- A note doesn't always mean that points are owed. A refund that's too small to change any points is never posted, so it's noted for as long as it's in the files. So is a purchase that was never awarded, if the refund that cancelled it was archived.
- A member who's held, or whose account couldn't be read, may get no notes.

## The files

**Offers** are a JSON list, as in [demo/offers.json](demo/offers.json). Each is in force from its `starts` date until the next one starts, so add new offers and keep the old. A rate is points for each whole unit of money. A bonus's `rate` is on top of `base_rate`, and its `cap` is bonus points for each member in a calendar quarter.

**Daily files** are the `.csv` files in one folder, with any names. Keep them all there, and give a file its `.csv` name only once all of it has arrived. Each has to end with a line break, LF or CRLF. One that doesn't, even an empty one, may be cut off, and stops the run. A cut that falls just after a line break can't be seen. Amounts are never negative, and no two transactions share an id.

    id,member,date,kind,amount,category,refund_of
    p1,ann,2027-01-05,purchase,100.00,groceries,
    r1,ann,2027-04-02,refund,30.00,,p1

**If you move a row to another member, run with `--force` for the old one.** The server can't be asked who has a purchase, so until then both have its points. If the old member has no other rows, nothing says so, and the run exits with 0.

### Promotions

An offer may have promotions beside its `bonuses`, as in [demo/promotion.json](demo/promotion.json):

    "promotions": {"everyday": {"rates": {"groceries": 4, "fuel": 2}, "cap": 500, "activate_by": "2027-02-14"}}

A promotion's categories share its `cap`, for each member in a calendar quarter, and no other bonus counts toward it. It needs at least one rate, and an offer can't have a category in two promotions, or in one and in `bonuses`. A later offer's promotion of the same name is the same promotion, and keeps its activations and the bonus already used. So give a deal a new name if members have to activate it again.

A promotion without `activate_by` needs no activation. For the others, `--activations` names the website's export of all activations so far. It's read as strictly as a daily file, but keep it out of their folder, where it would be taken for one.

    member,promotion,date
    ann,everyday,2027-02-14

- Only a member's earliest activation of a promotion counts. If it's on or before the `activate_by` of a purchase's own offer, it covers that purchase, even an earlier one. Otherwise it covers those on or after its own date.
- A purchase that isn't covered earns just its base points. When an activation arrives late, the next run posts the differences.
- If the server has bonus for a purchase that isn't covered, the member is held until the activation is back, or `--force` takes the bonus away. That also happens if you edit an old offer to put a paid category in a promotion that they haven't activated.
- A name that no offer has gets the note `no offer has the promotion evryday`, which doesn't change the exit code.

**A reason can't always tell an activation from a revision,** since the server keeps neither. If a posted purchase that needs an activation goes from no bonus to some, its reason says `everyday was activated on 2027-02-14.`, even if that's old news and the bonus comes from a revised row or offer, or from a refund that's named too. The exception is when another purchase of that promotion and quarter has a bonus on the server, and any activation that covers it would cover this one. Then the activation isn't named, even in the rare case that it's new and came together with a revision of that other purchase or its offer.

## The loyalty server

Both calls are JSON, with `LOYALTY_TOKEN` as a bearer token. [demo/loyalty_server.py](demo/loyalty_server.py) is a small server that answers them.

`POST /accounts/lookup` returns each member's awards, by purchase. `since` is optional, and lets the server leave out earlier quarters. A member is then looked up again without it if any purchase that their rows name has no award in the reply, in case it has one in an earlier quarter. A member who isn't known is left out.

    {"members": ["ann"], "since": "2027-Q1"}

    {"accounts": {"ann": {"version": 1, "awards": {
      "p1": {"quarter": "2027-Q1", "refunded": 0.00, "base": 100, "bonus": 400}}}}}

`POST /adjustments/bulk` takes an entry for each member. An adjustment replaces its purchase's award, or removes it if it has no `award`, and `points` is the difference to the balance.

    {"entries": [{"id": "5f0c…", "member": "ann", "version": 1, "adjustments": [
      {"purchase": "p1", "points": -150, "reason": "30.00 was refunded. …",
       "award": {"quarter": "2027-Q1", "refunded": 30.00, "base": 70, "bonus": 280}}]}]}

    {"results": {"5f0c…": {"status": "applied"}}}

A result may also have a `message`. The server has to apply an entry whole or not at all, and answer with:

| Status | When | What the command does |
|-|-|-|
| `applied` | It applied the entry and changed the account's version, or had already applied this `id`. | Prints the adjustments. |
| `conflict` | The `id` is new, and `version` isn't the account's. | Reads the account and compares again. |
| `failed` | It might work later. | Sends the same entry again. |
| `rejected` | It never will. | Reports the member as not settled. |

A lookup or a post that gets a 400, 413 or 422 is tried again in halves, and a member who gets one alone is named with the status, and isn't settled. **Once 500 members in a row have each had a 400 or 422 alone, with no call working in between, the run gives up on the rest** of its lookups, or of its posts. That takes about 1,000 calls.

An account or a result that's malformed leaves only its own member unsettled. A reply that can't be read as a whole fails its batch.

## What's proved, and what's only tested

The proofs begin with the rows, activations and offers that were parsed, and end with the entries that are handed to the HTTP client and the answers that it returns. A member's *plan* is all of the adjustments that the server needs for them. What's *due* is the part of it that doesn't wait for sign-off. Where a cap changed during a quarter, "the cap" is the highest that any of its purchases was made under.

Proved, from rows to purchases:
- Every row that was parsed is used, and a folder or a file that couldn't be read or parsed, including the offers and the activations, stops the run before the server is called.
- A run also stops if a daily file or the activations file doesn't end with a line break, if an offer has a category in two promotions or in one and in `bonuses`, or if an offer has an `activate_by` and there's no activations file.
- A member's rows are found to contradict each other exactly if one shares its id with a different row, or refunds a row that isn't their purchase. Otherwise the member has each of their purchases once, and no others, with the total of its own refunds up to its amount. A repeated row counts once.
- Neither the order of the rows nor how often each was sent changes whose rows contradict each other, or what anyone else earns.
- Each member has their own earliest activation of each promotion, and no others. Neither the order of the activations nor how often each was sent changes what they earn.

Proved, of what a member earns:
- A quarter's bonus points under a category's cap, or from all of a promotion's categories together, never exceed the cap. Earlier purchases get the room first, on the same date the id that sorts first, and each gets all of its bonus that fits under its own offer's cap.
- No purchase gets a promotion's bonus without the activation that it needs, and one that's covered has the promotion's rate and cap.
- A purchase earns on what's left after its refunds, in whole points rounded down, under the offer in force on its own date. One that was refunded in full keeps nothing.
- A refund never costs another purchase any points, and never leaves the member with more.
- Leaving out earlier quarters doesn't change what the remaining purchases earn.

Proved, of a member's plan:
- A purchase is adjusted if its points differ from the server's and only then, once, and by the difference. Its reason isn't empty.
- If the server applies the plan as described above, its awards are then those that were earned. So they keep the caps, and the next plan is empty. With `--since`, that's of the quarters from then on, and no adjustment replaces or adds an earlier quarter's award.
- Unless `--force` names the member, no award is withdrawn, and no award's refunded total is lowered.
- A member whose account was read is held, and gets no plan, in just these cases. With `--since`, earlier quarters only count for the first two.
  - Their rows contradict each other.
  - With `--since`, an earlier quarter's award would be replaced.
  - A purchase has no offer.
  - Without `--force`, the server has bonus for a purchase that lacks the activation that it needs.
  - Without `--force`, points would change for a purchase that the files lack, or that the server has more refunds of.
- A hold for a missing activation is for the earliest purchase that has such a bonus.
- A hold only asks for a missing daily file if the files lack the purchase, or lack refunds that its amount has room for. A hold for a purchase that was revised to less than its posted refunds gives both amounts correctly.

Proved, of what waits:
- Each of a plan's adjustments is either due or waiting, unchanged. Without `--credits-only`, all are due. With it, none that's due takes points away.
- Once any part of a plan has been applied, the same files and `--force` don't hold the member, and their next plan leaves them with just what they earned. That's without `--since`.

Two more rules are proved of the function that picks what waits. That a run calls it with the member's own earnings, and follows its answer, is only tested.
- A credit only waits if it raises its purchase's bonus in that quarter, and another of the member's adjustments takes points away.
- While something waits, no bonus is raised that would leave the server's total over the cap. That total is of the purchases that the files now have under the cap, and leaves out any that was withdrawn or revised out of it. So a revised category [can put a member over its old cap](#waiting-for-sign-off) until sign-off.

Proved, of a run:
- It follows the `--dry-run`, `--credits-only`, `--since` and `--force` that were parsed.
- With `--credits-only`, no adjustment that's posted takes points away.
- Nothing is posted but what's due of a member's plan for an account that the server gave, with that account's version. A dry run never calls the function that posts.
- Every planned entry is in a post that gets results, or is refused when it's sent alone. That leaves out a run in which a post fails as a whole with something other than a 400, 413 or 422, and one that has a 400 or 422 among 500 posts or more. In any round but the last, one that's answered `failed` or `conflict` is kept for the next.
- Each member is counted once in the summary.
- Exit 0, other than from a dry run or `--help`, means that each member's account had nothing due, or that the server answered `applied` to what was. That covers the members whom a row or `--force` names, and with `--since`, only the quarters from then on. With `--credits-only`, it doesn't show that every credit was posted.

Only tested:
- Choosing the folder's files, parsing CSV, JSON and the command line, and passing on `--activations`, `--batch-size` and `--attempts`. The ranges of amounts, rates and caps are checked as each is read.
- What the reasons and the other messages say, which promotions are noted as unknown, that each applied adjustment is printed, and the totals of adjustments and points in the summary. The causes that a reason names are compared with what would have been earned without each, and drawn weeks with no revision are read for any reason that claims one.
- How many attempts are made, when a run gives up, and the size of a batch. So it's only tested that a run against a healthy server settles everyone who isn't held, and that a member is settled whoever else is too large, malformed or refused.
- That a credit that raises a bonus is posted if it fits.
- Which waiting bonuses count toward every cap, the notes of what's waiting, and which of the summary's counts a settled member is in.
- Which late rows `--since` notes, and that the awards it needs for that are read.
- The HTTP client, including its retries, telling a 400, 413 or 422 from other failures, finding malformed accounts and results, and the matching of answers with entries.
- That the cap holds on the server and nothing is paid twice through lost replies, split batches and two runs at once. That relies on the server keeping to the table above, and has only been run against the fakes here.

Whole runs are also compared with a plain model, award by award and note by note, on drawn files that arrive out of order or are revised between runs, with and without promotions, activations that come and go, `--since`, `--force` and `--credits-only`.

A run holds all of its rows in memory. Two million purchases took about 10 s of processor time and 1.2 GB, and two million activations added about 1 s and 0.4 GB. With something waiting for most members, `--credits-only` added about 3 s.
