# Reviews

## 2027-01-07, of 9e1a1ee

Two bugs, both in `--credits-only`: a member's points wait for sign-off when they should be posted. In both, the points are right after sign-off. No lost points, wrong final balance or panic was found, apart from the gaps that are listed for the owner.

I ran the built program against stand-in servers, with:
- 36,000 drawn members over ten runs each, against a model of my own, with late purchases, refunds and activations, revised rows, a change of offer and `--credits-only`. Balances always matched. Where nothing was revised, the caps held, and each waiting credit was checked for whether it would have fitted, which found bug 1.
- Odd and damaged CSV and offers, the edges of amounts, dates and options, links, a pipe and a folder among the daily files.
- Lost, cut, slow and malformed replies, redirects, 401, 413, 429 and 5xx, a URL with a path, and four runs at once.
- 500,000 purchases under 330 offers, 300,000 refunds of one purchase, and 5,000 files.

The cases use demo/offers.json and an empty server. Rows are ann's, and dates are in 2027.

### Bugs

**1. A fuel purchase waits because of groceries, though no row or offer was revised.**
1. p1 is 25.00 of groceries on 01-05. Run with no option.
2. Add a full refund of p1, p2 (110.00 of groceries on 01-06) and p3 (50.00 of groceries on 01-07). Run with `--credits-only`, which rightly posts +110 for p3, while p1 and p2 wait.
3. Add a full refund of p3, and p4 (130.00 of fuel on 01-08). Run with `--credits-only`.

It should post +390 for p4. That's ann's only fuel, and its bonus of 260 is under fuel's cap of 300. The ticket says that members go on getting what they've earned, and README.md and NOTES.md only let a waiting bonus count toward another cap if its purchase was withdrawn or revised.

It posts nothing, notes `ann: +390 for p4 is waiting`, and exits with 0. Without the refund of p3, p4 is posted.

**2. A credit waits for room under the cap, though it lowers its bonus.**
1. p1 is 100.00 of groceries on 01-06, and p2 is 25.00 of groceries on 01-07. Run with no option.
2. Edit the offer winter to a `base_rate` of 3 and a groceries `rate` of 3. Add a full refund of p2, and p0 (50.00 of groceries on 01-05). Run with `--credits-only`.

It should post +100 for p1, which goes from 100 base and 400 bonus to 300 and 300. NOTES.md says that a credit only waits if its extra bonus would pass a cap. This one has none, and the server's groceries bonus would fall from 500 to 400. p0 and p2 rightly wait.

It posts nothing, notes `ann: +100 for p1 is waiting`, and exits with 0.

### Slow, but on unlikely input

One member has 100,000 posted fuel purchases of 20 to 120 each, at a rate of 4 under a cap of 20,000,000. Once the rate is edited to 4.01, a dry run takes 0.4 s, and 75 s with `--credits-only`. At 4.05 that's 28 s, and at 4.5 it's 4 s. I don't count it as a bug, since it takes so large a cap and so small an edit.

### For the owner to decide

README.md or NOTES.md names each of these. I tried them, and they could hurt a member or the bank. Every run here exits with 0, except the last.
- **The cap can be passed until sign-off, after a category is revised.** Give fuel a rate of 4. p1, 125.00 of groceries, is posted with 500 bonus, and is then revised to fuel. `--credits-only` lets its -200 wait, and pays another 500 for a new 125.00 of groceries. The server then has 1,000 that was paid as groceries bonus, under a cap of 500.
- **Base points wait with a bonus that doesn't fit.** 125.00 of groceries is posted, and then 1,000.00 from the day before arrives. `--credits-only` posts nothing, so 1,000 base points wait up to a week, with no refund involved.
- **Sign-off reads reasons that aren't true.** After step 2 of bug 1, refund 10.00 of p3 and run with no option. p3's reason says `The offers or the daily files were revised.` It also says `Room under the cap went to earlier spending: p2.`, though its bonus stays at 60, and README.md doesn't warn of that. Likewise, a purchase that's revised from books into a promotion is explained by an old activation.
- **A purchase that's moved to another member is paid twice.** Move ann's only row to bo, and each has its 500 points, with no note.
- **A lost refund can go unnoticed.** If the file of a waiting refund of 30.00 goes missing, sign-off counts ann as already right. If a posted refund of 30.00 goes missing and one of 40.00 arrives, only 10 more points are taken. Nor is a file noticed that's cut just after a line break.
- **`--since` can leave points wrong for good, with no note of it.** A late activation for an earlier quarter gets no note. A new refund of 20.00, whose purchase was archived with a posted refund of 30.00, is only said to be waiting for its purchase. A waiting refund is never taken back once `--since` has passed its quarter and its files are archived.
- **Two slips take points back with no hold.** Dropping spring from the offers takes 350 of the 450 points for 100.00 of dining in April. `--force` without `--since` takes back the points of archived purchases.
- **A category can get two caps in one quarter.** If an offer from 02-01 moves groceries into a promotion with the same cap of 500, a member gets 500 in January and 500 in February.
- **A category with a no-break space after it** earns no bonus, with no note.
- **A member whose entry is too large for the server is never settled,** though each run says so and exits with 1.
