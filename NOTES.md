# Notes

## Rules that must always hold
The known exceptions are among the other rules: `--since` for 1, 4 and 11, `--credits-only` for 1, 3, 4 and 11 until a run without it, a revised row or offer for 2 until sign-off, within the limit that README.md gives, a purchase that's moved to another member for 5, and a lost refund for 7.
1. Once settled, a member has the same whole-number points whatever order the files arrived in, and however often one was sent.
2. A member's bonus points never exceed the cap, even while a run is under way, after one has failed or while adjustments wait, and however a batch is split. A promotion's cap is for all of its categories together.
3. A refund takes back points under the offer in force when the purchase was made, and never more than the purchase earned.
4. Room that a refund frees under a cap goes to the member's later purchases in that quarter.
5. Only what differs from the server's awards is posted, and nothing is posted twice, whatever fails and however a batch is split.
6. Every adjustment says why it was made.
7. Nobody's points are changed on the strength of files that are damaged, contradict each other or are known to be incomplete.
8. A member whose own account and entry are fine is settled, whoever else is too large or malformed, and even if the server refuses a few others.
9. `--since` never changes an earlier quarter's points.
10. No purchase is given a promotion's bonus without the activation that it needs.
11. Once settled, a member has the same points whenever, and in whatever order, the activations arrived.
12. With `--credits-only`, no adjustment that's posted takes points away.
13. A later run without `--credits-only` leaves each member with the same points as if it had never been used.
14. If no row, offer or activation was revised or withdrawn, no cap is ever passed, and a credit only waits when its own cap lacks the room.
15. If nothing was revised or withdrawn, no reason says for certain that something was.

## Other rules
- Each member has a cap for each category, in bonus points, for each calendar quarter. Categories only share one in a promotion, where room goes to purchases in the usual order, whatever their category. A promotion's bonus counts toward no other cap, even that of a category with its name, and no other bonus counts toward its cap.
- A later offer's promotion of the same name is the same promotion, whatever its categories and rates. It keeps its activations and the bonus already used.
- Only a member's earliest activation of a promotion counts, even if it's from before the promotion began. It covers a purchase if it's dated on or before the purchase, or on or before the `activate_by` of the purchase's own offer. A purchase that needs one and isn't covered earns just its base points, and uses none of the cap.
- `--activations` is required if any offer has an `activate_by`, even one that `--since` leaves out. If it's given, it's read and checked even when no offer needs it.
- A promotion's name in the activations that no offer has gets one note, in lower case, whoever's rows have it and whatever their dates. That holds with `--since` too, since an earlier quarter's activation counts for later purchases.
- If a cap changes during a quarter, a purchase is held to the cap of its own offer, counting all the bonus that its category or promotion has earned earlier in the quarter. So a lower cap stops further bonus, and doesn't take back what was earned under a higher one. "The highest" cap is the highest that any of the member's purchases under it was made under, and not the highest of all the quarter's offers.
- The last room under a cap goes to the earlier purchase, by its date, and on the same date to the one whose id sorts first as text.
- Points are rounded down for each purchase, with base and bonus rounded separately.
- A quarter only closes with `--since`. Otherwise a refund corrects its purchase's quarter however late it comes, even if the member has spent the points. With `--since`, a member whose late rows were passed over can be counted as already right.
- The offers file is trusted. If an old offer is edited or dropped, its purchases are all scored again, and only their reasons say so.
- The server's API is the one in README.md, with no lookup by purchase and no refund ids. The server has to apply a member's corrections all or nothing, only to the version of the account that they were worked out from, and only once. It also has to take an entry as large as its busiest member needs, at about 300 bytes for each purchase, or that member is never settled.
- The server only has each award's refunded total, as of the last time that its points changed. So a lost refund isn't noticed if newer refunds of that purchase make up the total, or if it was never posted, as when a purchase arrived with its full refund or the refund was still waiting for sign-off. The points are put right once the file is back.
- If a purchase's row is moved to another member, the new member is paid, and the old one keeps the points until `--force` names them.
- A row that's repeated exactly counts once. If two different rows share an id, the members that they name are held: nothing is posted for them until the files are mended, and everyone else is settled.
- A member is also held for a refund of anything but their own purchase, for a purchase from before the first offer, and if the server doesn't know them.
- A member is held if their points would change because the files lack a purchase or a refund that the server knows of. So is one whose purchase was revised to less than the server knows was refunded of it, and the message then gives both amounts and suggests `--force`, whatever the files have of that purchase's refunds. If another purchase or its refund is missing too, the message is about that one. A member whom no daily file names isn't looked at, except with `--force`.
- Without `--force`, a member is held if the server has bonus for a purchase that needs an activation and isn't covered. That includes a bonus from before its category was put in the promotion, and one whose purchase has since been refunded. The message names the earliest such purchase, and comes ahead of one about a missing or revised row. With `--since`, earlier quarters' purchases aren't looked at for this.
- With `--since`, a member is held if a purchase that would get points already has an award in an earlier quarter, as when its date was revised or its id was used again. `--force` doesn't change that, and a run without `--since` moves the award. A purchase whose date was revised to an earlier quarter counts as missing from the files.
- With `--since`, a member whose earlier awards are needed to find late rows, and can't be read, isn't settled. A member whose account was read more than once gets the notes for the last reading, and one whose post fails still gets them.
- With `--credits-only`, an adjustment waits if its own points are below 0. Any other, even one of 0 points, only waits if it raises its purchase's bonus in that quarter, and the extra would take its own purchase, or a later one that has bonus on the server, past that purchase's cap. It then waits whole, with its base points. The room that's left goes to credits in the usual order, and one that doesn't fit doesn't hold up a smaller one that does.
- A waiting bonus is too large for its base points if no amount that earns those points earns so much bonus. One that counts toward every cap counts ahead of each other cap's own purchases, in the quarter that the server has it in.
- With `--credits-only`, holds are judged on all of a member's adjustments, including those that would wait. A member who has something waiting and no other trouble is settled, as far as the exit code goes. Their notes are for the last reading of their account, and come once the rest of their adjustments are confirmed.
- Nothing records what's waiting. The later run works it out again, so it needs the same `--force`, and a `--since` that's no later.
- A refund whose purchase hasn't arrived waits, with a note, and doesn't change the exit code. So does one whose purchase was archived.
- Refunds that come to more than their purchase take back all of its points and no more, with a note.
- A reason names each cause that made a difference: a refund of the purchase, room that another refund freed, earlier spending that arrived late, or a revised row or offer. Refunds and late purchases are judged under the rows and offers as they are now. A revision that raises a bonus can go unnamed if it comes with a refund, and the gain is small or the offer has no base rate.
- If a posted purchase that needs an activation goes from no bonus to some, its reason names the activation and not a revision, unless another of that quarter's awards shows that it was covered already. To later purchases, it counts as earlier spending.
- If `--force` takes back a bonus that no activation covers, the reasons for that purchase, and for later ones that get its room, say `The activations, the offers or the daily files were revised.`
- A refund's own date and category make no difference to the points. Dates are taken as written, with no time zone, and aren't compared with today's.
- Ids and members are compared exactly, apart from spaces around a cell. A category in a daily file, or a promotion in the activations, may be in either ASCII case, and one in the offers has to be in lower case, with no spaces around it.
- Amounts and rates have at most two decimal places. An amount is at most 10,000,000,000, a rate at most 1,000, and a cap at most 10,000,000,000,000.
- Names in the daily folder that are hidden or don't end in .csv are skipped, with a note. A link that leads out of the folder stops the run.
- A call that's lost, takes over a minute, has a reply other than a 400, 413 or 422 cut off or gets a 408, 429, 500, 502, 503 or 504 is tried up to five times, apart from `--attempts`. If it still fails, its members aren't settled. After three lookups or posts in a row have failed, in those ways or any other but a 400, 413 or 422, the rest are given up on. Only a call that works clears that count, or the count of members who were refused in a row, and lookups and posts are counted apart. Each half of a batch that's split is a call of its own.
- An entry whose result is malformed isn't sent again in that run, and counts as never confirmed. One that has no result counts as `failed`. A reply that lists a member or an entry twice can't be read as a whole.
- A post that was never confirmed may have been applied, or may be yet, and the next run corrects from whatever the server then has. No run prints that post's adjustments, but the server has their reasons.
