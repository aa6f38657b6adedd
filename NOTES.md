# Notes

## Rules that must always hold
README.md's limits give the exceptions to 2, 5 and 7. Rules 1, 3 and 4 leave out the quarters that `--since` passes over, and what's waiting for sign-off.
1. Once settled, a member has the same whole-number points whatever order the files and activations arrived in, however often one was sent, and whether or not earlier runs had `--credits-only`.
2. A member's bonus points never exceed the cap, even while a run is under way, after one has failed or while adjustments wait, and however a batch is split. A promotion's cap is for all of its categories together. Only a revised or withdrawn row, offer or activation can let one be passed, and only until sign-off.
3. A refund takes back points under the offer in force when the purchase was made, and never more than the purchase earned.
4. Room that a refund frees under a cap goes to the member's later purchases in that quarter.
5. Only what differs from the server's awards is posted, and nothing is posted twice, whatever fails and however a batch is split.
6. Every adjustment says why it was made. If nothing was revised or withdrawn, no reason says for certain that something was.
7. Nobody's points are changed on the strength of files that are damaged, contradict each other or are known to be incomplete.
8. A member whose own account and entry are fine is settled, whoever else is too large or malformed, and even if the server refuses a few others.
9. `--since` never changes an earlier quarter's points.
10. No purchase is given a promotion's bonus without the activation that it needs.
11. With `--credits-only`, no adjustment that's posted takes points away. If nothing was revised or withdrawn, a credit only waits when its own cap lacks the room.

## Other rules

### Points
- Base and bonus are rounded down separately. On the same date, room under a cap goes to the purchase whose id sorts first as text, whatever its category.
- If a cap changes during a quarter, a purchase is held to its own offer's, counting all the bonus that its category or promotion has earned earlier in the quarter. So a lower cap stops further bonus, and takes none back.
- A promotion's cap is apart from every category's, even one with its name.
- An activation counts even if it's from before the promotion began, or from a quarter that `--since` leaves out.
- Without `--since`, a refund corrects its purchase's quarter however late it comes, even if the member has spent the points. A refund's own date and category make no difference.
- A refund whose purchase hasn't arrived, or was archived, waits with a note. Refunds that come to more than their purchase get a note too. Neither changes the exit code.

### Files
- Ids and members are compared exactly, apart from spaces around a cell. A category in a daily file, or a promotion in the activations, may be in either ASCII case. One in the offers has to be in lower case, with no spaces around it.
- Amounts and rates have at most two decimal places. An amount is at most 10,000,000,000, a rate at most 1,000, and a cap at most 10,000,000,000,000. Dates are taken as written, with no time zone.
- Names in the daily folder that are hidden or don't end in .csv are skipped, with a note. A link that leads out of the folder stops the run.
- `--activations` is required even if `--since` leaves out the offer that needs it. If it's given, it's checked even when no offer needs it.
- A promotion in the activations that no offer has gets one note, in lower case, which doesn't change the exit code.

### Holds
- A member whom no daily file names isn't looked at, except with `--force`. One whom the server doesn't know isn't settled.
- If a member has several holds that `--force` would lift, the message is about the earliest bonus that no activation covers, or else a missing purchase or refund. Only then is it about a purchase that was revised to less than its posted refunds, with both amounts and the advice to use `--force`.
- A bonus that no activation covers holds its member even if its purchase has since been refunded.
- With `--since`, earlier quarters only hold a member for rows that contradict each other, or for an award whose purchase would now get points in a later quarter. `--force` lifts neither, and a run without `--since` moves the award. A purchase whose date was revised to an earlier quarter counts as missing from the files.

### Late rows with `--since`
- A purchase "has a late refund" if its award is in an earlier quarter and has points, and the files' refunds of it come to more than the award's refunded total. It "arrived late" if it's dated in an earlier quarter, would earn base points after its refunds, and has no award.
- Those notes come before the summary, even in a dry run or after a failed post, with a line that counts their members. They're for the last reading of an account, and change neither the exit code nor how the member is counted.
- A member whose earlier awards are needed to find late rows, and can't be read, isn't settled.

### Waiting
- An adjustment of 0 points is a credit. A credit waits if its extra bonus in that quarter would take its own purchase, or a later one that has bonus on the server, past that purchase's cap. The room that's left goes to credits in the usual order, and one that doesn't fit doesn't hold up a smaller one that does.
- A waiting bonus is too large for its base points if no amount that earns those points earns so much bonus. One that counts toward every cap counts ahead of each other cap's own purchases, in the quarter that the server has it in.
- Holds are judged on all of a member's adjustments, including those that would wait.
- A member with something waiting is counted only as waiting, whatever else was posted for them. Their notes are for the last reading of their account, and come once the rest is confirmed, so one who isn't settled gets none.

### Reasons
- A reason names each cause that made a difference: a refund of the purchase, room that another refund freed, earlier spending that arrived late or was newly activated, an activation, or a revised row or offer. It names three other purchases at most, and counts the rest.
- Refunds and late purchases are judged under the rows and offers as they are now. A revision that raises a bonus can go unnamed if it comes with a refund, and the gain is small or the offer has no base rate.
- `The offers or the daily files were revised.` is only said if an award shows it, by its base points or quarter, or by a bonus that no wait could have left, its own or an earlier one's under that cap. If `--force` takes back a bonus that no activation covers, that sentence names the activations too, for that purchase and later ones that get its room.

### Calls
- A call that's lost, takes over a minute, has a reply other than a 400, 413 or 422 cut off or gets a 408, 429, 500, 502, 503 or 504 is tried up to five times, apart from `--attempts`. If it still fails, its members aren't settled.
- Only a call that works clears the counts that lead to giving up. Lookups and posts are counted apart, and each half of a batch is a call of its own.
- An entry whose result is malformed isn't sent again in that run, and counts as never confirmed. One that has no result counts as `failed`. A reply that lists a member or an entry twice can't be read as a whole.
- A post that was never confirmed may have been applied, or may be yet, and the next run corrects from whatever the server then has. No run prints that post's adjustments, but the server has their reasons.
