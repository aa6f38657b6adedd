# Reviews

## 2027-01-07, of 9e1a1ee

Two bugs, both in `--credits-only`: a member's points wait for sign-off when they should be posted. In both, the points are right after sign-off. No lost points, wrong final balance or panic was found, apart from the gaps that are listed for the owner.

I ran the built program against stand-in servers, with:
- 36,000 drawn members over ten runs each, against a model of my own, with late purchases, refunds and activations, revised rows, a change of offer and `--credits-only`. Balances always matched. Where nothing was revised, the caps held, and each waiting credit was checked for whether it would have fitted, which found bug 1.
- Odd and damaged CSV and offers, the edges of amounts, dates and options, links, a pipe and a folder among the daily files.
- Lost, cut, slow and malformed replies, redirects, 401, 413, 429 and 5xx, a URL with a path, and four runs at once.
- 500,000 purchases under 330 offers, 300,000 refunds of one purchase, and 5,000 files.

The cases use demo/offers.json and an empty server. Rows are ann's, and dates are in 2027.

### Bugs

**1. A fuel purchase waits because of groceries, though no row or offer was revised.**
1. p1 is 25.00 of groceries on 01-05. Run with no option.
2. Add a full refund of p1, p2 (110.00 of groceries on 01-06) and p3 (50.00 of groceries on 01-07). Run with `--credits-only`, which rightly posts +110 for p3, while p1 and p2 wait.
3. Add a full refund of p3, and p4 (130.00 of fuel on 01-08). Run with `--credits-only`.

It should post +390 for p4. That's ann's only fuel, and its bonus of 260 is under fuel's cap of 300. The ticket says that members go on getting what they've earned, and README.md and NOTES.md only let a waiting bonus count toward another cap if its purchase was withdrawn or revised.

It posts nothing, notes `ann: +390 for p4 is waiting`, and exits with 0. Without the refund of p3, p4 is posted.

**2. A credit waits for room under the cap, though it lowers its bonus.**
1. p1 is 100.00 of groceries on 01-06, and p2 is 25.00 of groceries on 01-07. Run with no option.
2. Edit the offer winter to a `base_rate` of 3 and a groceries `rate` of 3. Add a full refund of p2, and p0 (50.00 of groceries on 01-05). Run with `--credits-only`.

It should post +100 for p1, which goes from 100 base and 400 bonus to 300 and 300. NOTES.md says that a credit only waits if its extra bonus would pass a cap. This one has none, and the server's groceries bonus would fall from 500 to 400. p0 and p2 rightly wait.

It posts nothing, notes `ann: +100 for p1 is waiting`, and exits with 0.

### Slow, but on unlikely input

One member has 100,000 posted fuel purchases of 20 to 120 each, at a rate of 4 under a cap of 20,000,000. Once the rate is edited to 4.01, a dry run takes 0.4 s, and 75 s with `--credits-only`. At 4.05 that's 28 s, and at 4.5 it's 4 s. I don't count it as a bug, since it takes so large a cap and so small an edit.

### For the owner to decide

README.md or NOTES.md names each of these. I tried them, and they could hurt a member or the bank. Every run here exits with 0, except the last.
- **The cap can be passed until sign-off, after a category is revised.** Give fuel a rate of 4. p1, 125.00 of groceries, is posted with 500 bonus, and is then revised to fuel. `--credits-only` lets its -200 wait, and pays another 500 for a new 125.00 of groceries. The server then has 1,000 that was paid as groceries bonus, under a cap of 500.
- **Base points wait with a bonus that doesn't fit.** 125.00 of groceries is posted, and then 1,000.00 from the day before arrives. `--credits-only` posts nothing, so 1,000 base points wait up to a week, with no refund involved.
- **Sign-off reads reasons that aren't true.** After step 2 of bug 1, refund 10.00 of p3 and run with no option. p3's reason says `The offers or the daily files were revised.` It also says `Room under the cap went to earlier spending: p2.`, though its bonus stays at 60, and README.md doesn't warn of that. Likewise, a purchase that's revised from books into a promotion is explained by an old activation.
- **A purchase that's moved to another member is paid twice.** Move ann's only row to bo, and each has its 500 points, with no note.
- **A lost refund can go unnoticed.** If the file of a waiting refund of 30.00 goes missing, sign-off counts ann as already right. If a posted refund of 30.00 goes missing and one of 40.00 arrives, only 10 more points are taken. Nor is a file noticed that's cut just after a line break.
- **`--since` can leave points wrong for good, with no note of it.** A late activation for an earlier quarter gets no note. A new refund of 20.00, whose purchase was archived with a posted refund of 30.00, is only said to be waiting for its purchase. A waiting refund is never taken back once `--since` has passed its quarter and its files are archived.
- **Two slips take points back with no hold.** Dropping spring from the offers takes 350 of the 450 points for 100.00 of dining in April. `--force` without `--since` takes back the points of archived purchases.
- **A category can get two caps in one quarter.** If an offer from 02-01 moves groceries into a promotion with the same cap of 500, a member gets 500 in January and 500 in February.
- **A category with a no-break space after it** earns no bonus, with no note.
- **A member whose entry is too large for the server is never settled,** though each run says so and exits with 1.

## 2027-01-07, of aeaee3a

Two more bugs, of the same kind as the first review's: with `--credits-only`, a credit waits for sign-off when it should be posted. The points are right after sign-off. The code hasn't changed, so bugs 1 and 2 are still open, and the numbers go on from them. No lost points, wrong final balance or panic was found, apart from the gaps that are listed for the owner.

I ran the built program against stand-in servers, with:
- 99,000 drawn members over eight runs each, against a model of my own, under drawn offers whose rates, caps, promotions and `activate_by` change within a quarter. Runs mixed `--credits-only`, `--since` and `--force`, with revised amounts, dates and categories, and withdrawn purchases, refunds and activations. Every award matched the model or was noted as waiting, a dry run printed what the real one did, and a second run posted nothing. Where nothing was revised or withdrawn, the caps held and no credit that fitted was waiting.
- The reasons in those runs, for a cause that's blank or didn't happen. With nothing revised and no `--credits-only`, the only false one was an old activation, which README.md warns of.
- https, with trusted, untrusted and misnamed certificates and a 413. Chunked and compressed replies, 1xx, 201, 204, 207 and 409, a long Retry-After, and other servers' ways of writing JSON.
- Four signals in the middle of a post, full and closed outputs, a reader that stalls for 70 s, and output that's sent into the daily folder.
- Odd file names, stray quotes and CRs, a repeated header or column, and misspelled or misplaced options.
- 200,000 each of disputes, late rows, unknown promotions and withdrawn purchases, and 50,000 `--force`s. The slowest took 24 s, for one member's withdrawn purchases under 1,000 caps with `--credits-only`.

The cases start from an empty server, and use demo/offers.json unless they say otherwise. Rows are ann's, and dates are in 2027.

### Bugs

**3. After one row's category is corrected, a purchase that wasn't revised counts toward another category's cap.**
1. p1 is 25.00 of groceries on 01-05, and p2 is 110.00 of groceries on 01-06. Run with no option, which gives them bonuses of 100 and 400.
2. Revise p1's category to books, and add p3 (50.00 of fuel on 01-08). Run with `--credits-only`.

It should post +150 for p3, which is ann's only fuel. By NOTES.md, p1's waiting bonus of 100 counts toward fuel's cap of 300, since p1 was revised, and p3's 100 fits beside it. p2's row and offer are as they were, so its bonus counts only toward groceries. p1 and p2 rightly wait.

It posts nothing, notes `ann: +150 for p3 is waiting`, and exits with 0. If p2 is 100.00, which has the same bonus of 400, p3 is posted. Unlike bug 1, this needs no earlier run with `--credits-only`.

**4. After an activation is withdrawn, its promotion's bonus counts toward the other caps.**
1. Use demo/promotion.json. p1 is 100.00 of groceries on 01-05, and the activations have `ann,everyday,2027-01-02`. Run with just `--activations`, which gives p1 a bonus of 400.
2. Remove that activation, and add p2 (100.00 of dining on 01-08). Run with `--credits-only --force ann` too.

It should post +400 for p2, whose bonus of 300 is under dining's cap of 600. The ticket has only what `--force` would take back waiting. NOTES.md says that a promotion's bonus counts toward no other cap, and only makes an exception for a purchase that was withdrawn, or whose date, category or offer was revised. None of those happened. p1's -400 rightly waits.

It posts nothing, notes `ann: +400 for p2 is waiting`, and exits with 0. The same happens if an activation's date is corrected so that it no longer covers p1. If p1 is refunded in full instead, p2 is posted.

### For the owner to decide

These aren't in the first review's list. Each follows from what README.md or NOTES.md says. I tried them, and they could hurt a member or the bank. Every run exits with 0 unless it says otherwise.
- **Sign-off can take back points that nobody read.** The dry run shows -30. A file with a refund of 900.00 then arrives, and the sign-off run posts -930.
- **What `--force` left waiting can vanish from sign-off.** Withdraw ann's only row, and `--credits-only --force ann` notes that -500 is waiting. Without the same `--force`, neither the dry run nor sign-off mentions her, and she keeps the 500.
- **One withdrawn purchase can hold up all of a member's bonus purchases.** While 100.00 of groceries waits to be taken back, so does +30 for her first 10.00 of fuel.
- **A revised date can pass the cap until sign-off,** as a revised category can. Let an offer from 02-01 put groceries at 4 in a promotion with a cap of 100. Once 125.00 that was posted for 01-31 is revised to 02-01, `--credits-only` pays another 500 for 125.00 on 01-30. The server then has 1,000 that was paid under January's cap of 500.
- **Three members that the server refuses can stop everyone, in every run.** If it answers 400 to any lookup that names one of them, and they're in three batches in a row, the run gives up. With them in the first three, none of 5,000 members was settled, and it exited with 1 without saying which three. `--batch-size 1` settled the other 4,997. Likewise, one byte that isn't UTF-8, in one account or one result's message, fails its whole batch.
- **A mistyped year gets a cap of its own.** 200.00 of dining on 04-05 uses all 600, and the same on 2072-04-06 is paid another 600, with no note.
- **Names that look the same aren't.** A row that's sent again with a no-break space after its id is paid twice. An activation by `Ann` gives ann no bonus. Neither gets a note.
- **An https server that gives no length, and hangs up without TLS's close_notify, settles nobody,** though its JSON is whole. That counts as a reply that was cut off, and exits with 1.
