# Reward Points Poster

This command keeps card members' reward points right on a loyalty server. Some spending earns bonus points up to a quarterly cap, so a late refund can change what other purchases earned. Each run works out everyone's points from all of the files so far, and posts just the differences, each with its reason. It keeps nothing between runs, so it's always safe to run again.

## The daily run and sign-off

A run reads the *offers*, which say what spending earns, and a folder of *daily files*, which list purchases and refunds. The server keeps an *award* of points for each purchase, and the command changes one by posting an *adjustment*.

Make the daily run with `--credits-only`, which posts new points and lets anything that takes points away wait. To sign off on what's waiting, read a `--dry-run`, and then run with neither option. This example does both against a stand-in server:

    stet build    # writes tmp/main
    python3 demo/loyalty_server.py 8080 &
    sleep 1
    export LOYALTY_URL=http://127.0.0.1:8080 LOYALTY_TOKEN=demo
    rm -rf tmp/daily && cp -r demo/daily tmp/

    tmp/main demo/offers.json tmp/daily --credits-only    # a daily run
    cp demo/late/*.csv tmp/daily                          # a refund arrives
    tmp/main demo/offers.json tmp/daily --credits-only    # the next daily run
    tmp/main demo/offers.json tmp/daily --dry-run         # read this,
    tmp/main demo/offers.json tmp/daily                   # and sign off
    kill $!

The second daily run finds an April refund of p1, a January purchase. Taking its points back has to wait. So does the credit for p2, whose bonus only fits under the cap once p1's is taken back.

    ann: -150 for p1 is waiting
    ann: +100 for p2 is waiting
    Posted 0 adjustments of 0 points in all. Members: 0 adjusted, 1 already right, 1 waiting, 0 not settled.

Sign-off posts both:

    ann p1 -150: 30.00 was refunded. 100.00 of groceries on 2027-01-05, less 30.00 refunded, earns 70 base at 1x and 280 bonus at 4x under the offer winter.
    ann p2 +100: Refunding p1 freed room under the cap. 50.00 of groceries on 2027-01-06 earns 50 base at 1x and 200 bonus at 4x under the offer winter.
    Posted 2 adjustments of -50 points in all. Members: 1 adjusted, 1 already right, 0 not settled.

Adjustments go to standard output once the server has confirmed them, and everything else goes to standard error. If a member's rows can't be trusted, the member is *held*: nothing is posted for them, the run says why, and they aren't settled.

The command exits with 0 if every member is settled or waiting, and with 1 if some aren't. It exits with 2, and posts nothing, if a file, an option or a setting is bad.

## Options

| Option | What it does |
|-|-|
| `--credits-only` | Post no adjustment that takes points away. |
| `--dry-run` | Print the adjustments, and post nothing. |
| `--activations FILE` | Read the [activations](#promotions). It's required if any offer has an `activate_by`. |
| `--since 2027-Q2` | Leave earlier quarters alone, so that files with only earlier rows can be archived. A late purchase or refund of those quarters just gets a note. To post it, bring the files back and run without `--since`. |
| `--force MEMBER` | Follow the files for a member who's held because the server knows of more than they do. Use it after withdrawing a row or an activation on purpose, or revising a purchase to less than its posted refunds. |
| `--batch-size N` | Put this many members in a lookup, and adjustments in a post (500). |
| `--attempts N` | Try an entry that fails this many times (5). |

An option that takes a value can only be given once, except for `--force`. `LOYALTY_URL` has to be https, unless it's on this machine.

## The files

**The offers** are a JSON list, as in [demo/offers.json](demo/offers.json). Each is in force from its `starts` date until the next one starts, so add new offers and keep the old. A rate is points for each whole unit of money. A bonus's `rate` is on top of `base_rate`, and its `cap` is bonus points for each member in a calendar quarter.

**The daily files** are the `.csv` files in one folder. Keep them all there, and give a file its `.csv` name only once all of it has arrived. One that doesn't end with a line break (LF or CRLF) may be cut off, and stops the run, even if it's empty. Amounts are never negative, and no two transactions share an id.

    id,member,date,kind,amount,category,refund_of
    p1,ann,2027-01-05,purchase,100.00,groceries,
    r1,ann,2027-04-02,refund,30.00,,p1

### Promotions

An offer may also have promotions, as in [demo/promotion.json](demo/promotion.json):

    "promotions": {"everyday": {"rates": {"groceries": 4, "fuel": 2}, "cap": 500, "activate_by": "2027-02-14"}}

A promotion has one or more categories, which share its `cap`. An offer can't have a category in two promotions, or in one and in `bonuses`. A later offer's promotion of the same name keeps its activations and the bonus already used, so give a deal a new name if members have to activate it again.

Members only have to activate a promotion that has an `activate_by`. The activations file lists every activation so far. It's read as strictly as a daily file, and has to be kept out of their folder.

    member,promotion,date
    ann,everyday,2027-02-14

Only a member's earliest activation counts. If it's on or before the `activate_by` of a purchase's own offer, it covers that purchase, even an earlier one. Otherwise it covers those on or after its own date. A purchase that isn't covered earns just its base points, and if the server has bonus for one, its member is held.

## The loyalty server

Both calls are JSON, with `LOYALTY_TOKEN` as a bearer token. [demo/loyalty_server.py](demo/loyalty_server.py) is a small server that answers them.

`POST /accounts/lookup` returns each member's awards, by purchase. `since` is optional, and lets the server leave out earlier quarters. A member is then looked up again without it if any purchase that their rows name has no award in the reply, in case it has one in an earlier quarter. A member who isn't known is left out.

    {"members": ["ann"], "since": "2027-Q1"}

    {"accounts": {"ann": {"version": 1, "awards": {
      "p1": {"quarter": "2027-Q1", "refunded": 0.00, "base": 100, "bonus": 400}}}}}

`POST /adjustments/bulk` takes an entry for each member. An adjustment replaces its purchase's award, or removes it if it has no `award`, and `points` is the difference to the balance.

    {"entries": [{"id": "5f0c…", "member": "ann", "version": 1, "adjustments": [
      {"purchase": "p1", "points": -150, "reason": "30.00 was refunded. …",
       "award": {"quarter": "2027-Q1", "refunded": 30.00, "base": 70, "bonus": 280}}]}]}

    {"results": {"5f0c…": {"status": "applied"}}}

A result may also have a `message`. The server has to apply an entry whole or not at all, and answer with:

| Status | When | What the command does |
|-|-|-|
| `applied` | It applied the entry and changed the account's version, or had already applied this `id`. | Prints the adjustments. |
| `conflict` | The `id` is new, and `version` isn't the account's. | Reads the account and compares again. |
| `failed` | It might work later. | Sends the same entry again. |
| `rejected` | It never will. | Reports the member as not settled. |

A call that gets a 400, 413 or 422 is tried again in halves. A member who gets one alone is named with the status, and isn't settled. An account or a result that's malformed leaves only its own member unsettled.

## Limits

**Files**
- A file that's cut off just after a line break looks whole.
- **If you move a row to another member, run with `--force` for the old one.** Until then both have its points, and if the old member has no other rows, nothing says so.
- A lost refund isn't noticed if it was never posted, or if newer refunds of its purchase make up the total. The points are put right once the file is back.
- The offers are trusted. If an old one is edited or dropped, its purchases are scored again, and only their reasons say so. But an edit that puts a paid category in a promotion holds the members who haven't activated it.
- A category that moves into a promotion during a quarter can earn both caps in full.
- Mistyped rows can get no note. A wrong year has a cap of its own. Names that look the same may differ, so a category with a no-break space after it earns no bonus, a row that's sent again with one after its id is paid twice, and an activation by `Ann` isn't ann's.

**Sign-off**
- **Sign-off also posts take-backs that arrived after its dry run was read.**
- Nothing records what's waiting. So give the sign-off run the same `--force`, and don't move `--since` past a quarter, or archive its files, until it's signed off.
- A credit whose bonus doesn't fit waits whole, with its base points. That can happen with no refund, when a late purchase needs a later one's room.
- The server doesn't say which cap a bonus was under, so a waiting bonus counts toward its purchase's cap as the files now have it, activated or not. It counts toward all of the member's caps in its quarter, and can hold up a credit that would have fitted, if:
  - the purchase was withdrawn, or is now in another quarter;
  - the bonus is too large for its base points at the purchase's rates, activated or not; or
  - the server's bonuses for that cap's purchases already come to more than the cap.
- **After a revision, a cap can be passed until sign-off.** If a revised row or offer puts a purchase under another cap, whose rates and room could have given its waiting bonus, the old cap can be paid in full again. A credit that moves a bonus to another cap without raising it can put that cap over, while something there waits.

**Reasons**
- The server's awards can't always tell a revision from an earlier wait. If a purchase has less bonus than there's room for, a reason for it or a later one under that cap can say `Something was revised, or another adjustment had to wait for sign-off.`, even if `--credits-only` was never used.
- Nor can they always tell a revision from an activation. If a posted purchase that needs an activation goes from no bonus to some, its reason names the activation, even an old one. It doesn't name even a new one if another bonus of that promotion and quarter shows that the purchase was covered already.
- A reason at sign-off can say that room went to earlier spending, though the purchase's bonus is unchanged.

**`--since`**
- If files were archived, `--force` without `--since` takes back their points.
- A run with no notes doesn't show that the earlier quarters are right. There's none for a late purchase that would earn only a bonus or has no offer, for a revised or withdrawn row or offer, for a late or missing activation, or for a bonus that would change because of another purchase. A member who's held, or whose account couldn't be read, may get none.
- Archived rows aren't counted. If a posted refund of 30.00 was archived, later ones get no note until they come to more than 30.00.
- A note doesn't always mean that points are owed. A refund that's too small to change any points is noted for as long as it's in the files. So is a purchase that was never awarded, if the refund that cancelled it was archived.

**The server and the run**
- One member's adjustments are never split. The server has to take about 300 bytes for each purchase of its busiest member, or that member is never settled.
- A reply that can't be read as a whole fails its batch, even for one byte that isn't UTF-8. An https reply with no length counts as cut off unless it ends with TLS's close_notify.
- A run gives up on the rest of its lookups, or of its posts, once 500 members have each had a 400 or 422 alone, with no call working in between. That takes about 1,000 calls. It also gives up after three calls in a row fail in any other way but a 413.
- If its output can't be written, a run finishes posting and exits with 101. If a pipe closes, it stops with 141. The server still has the reasons.
- A run holds all of its rows in memory. Two million purchases took about 10 s of processor time and 1.2 GB, and two million activations added about 1 s and 0.4 GB. With something waiting for most members, `--credits-only` added about 3 s, but it took 25 s for one member with 200,000 withdrawn purchases under 1,000 caps.

## What's proved, and what's only tested

The proofs run from the rows, activations and offers that were parsed to the entries that are handed to the HTTP client, and its answers. Where a cap changed during a quarter, "the cap" is the highest that any of the member's purchases under it was made under.

**These are proved of the files:**
- A file that can't be read or parsed, or a CSV file with no final line break, stops the run before the server is called. So does a category that's in two promotions, or in one and in `bonuses`, and an `activate_by` with no `--activations`.
- A member's rows are found to contradict each other exactly if one shares its id with a different row, or refunds a row that isn't their purchase. Otherwise the member has each of their purchases once, with its own refunds up to its amount, and their own earliest activations.
- Neither the order of the rows and activations nor how often each was sent changes whose rows contradict each other, or what anyone else earns.

**These are proved of what a member earns:**
- A purchase earns on what's left after its refunds, in whole points rounded down, under the offer in force on its own date.
- Bonus points never exceed a category's or a promotion's cap. Earlier purchases get the room first, and each gets all of its bonus that fits.
- No purchase gets a promotion's bonus without the activation that it needs.
- A refund never costs another purchase any points, and never leaves the member with more.
- Leaving out earlier quarters doesn't change what the remaining purchases earn.

**These are proved of a member's adjustments:**
- A purchase is adjusted exactly if its points differ from the server's, once, by the difference and with a reason. Once all are applied, the awards are those that were earned. With `--since`, that's of the quarters from then on, and earlier awards are left alone.
- Unless `--force` names the member, no award is withdrawn, and no award's refunded total is lowered.
- A member is held only if their rows contradict each other, a purchase has no offer, or `--since` would replace an earlier award. Without `--force`, they're also held for a bonus that no activation covers, or if points would change for a purchase that the files lack, or that the server has more refunds of. A hold only asks for a missing file if one could bring back what the server knows of.
- Each adjustment is either due or waiting. If only some are applied, the next run's leave the member with just what they earned, given the same files and `--force` and no `--since`.
- A credit only waits if it raises its purchase's bonus, and another of the member's adjustments takes points away. While something waits, no bonus is raised that would pass its cap, counting the purchases that the files now have under it. Those two are proved of the function that picks what waits. That a run gives it the member's earnings and follows its answer is only tested.

**These are proved of a run:**
- It follows the `--dry-run`, `--credits-only`, `--since` and `--force` that were parsed. A dry run posts nothing, and `--credits-only` posts nothing that takes points away.
- It posts only what's due for an account that the server gave, with that account's version.
- Every entry is answered, or is refused when it's sent alone, unless a post fails in some other way or has a 400 or 422 among 500 posts or more. One that's answered `failed` or `conflict` is kept for the next round, if there is one.
- Each member whom a row or `--force` names is counted once in the summary. Exit 0 from a real run means that each had nothing due, or that the server answered `applied` to what was.

**These are only tested:**
- The right files are chosen, CSV, JSON and the command line are parsed correctly, and `--activations`, `--batch-size` and `--attempts` are passed on.
- The reasons, notes and totals say the right things, and `--since` finds the late rows.
- A credit that fits is posted, and the right waiting bonuses count toward every cap.
- Calls are batched, retried and given up on as described, and their replies are read correctly. So it's only tested that a healthy server settles everyone who isn't held, whoever else is too large, malformed or refused.
- The cap holds on the server and nothing is paid twice, through lost replies, split batches and two runs at once. That relies on the server keeping to the table above, and has only been tried against the fakes here.

Whole runs are also compared with a plain model, on drawn files that arrive out of order or are revised, with and without activations, `--since`, `--force` and `--credits-only`.
