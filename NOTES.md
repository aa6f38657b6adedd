# Notes

## Open questions
SPEC.md is a brief, so these were decided here. Each needs the owner's word.
- **What is the loyalty server's API?** None is given, so this program defines one. It needs the server to apply a member's corrections all or nothing, only to the version of the account that they were worked out from, and only once. Without that, a lost reply or a second run could pay twice or pass a cap.
- **Do categories share a cap?** Not here. Each member has a cap for each category, in bonus points, for each calendar quarter.
- **What if a cap changes during a quarter?** A purchase is held to the cap of its own offer, counting all the bonus that its category has earned earlier in the quarter. So a lower cap stops further bonus, and doesn't take back what was earned under a higher one.
- **Who gets the last room under a cap?** The earlier purchase, by its date, and on the same date the one whose id sorts first as text.
- **How are points rounded?** Down, for each purchase, with base and bonus rounded separately.
- **Does a quarter ever close?** No. A refund corrects its purchase's quarter however late it comes, even if the member has spent the points.

## Rules that must always hold
1. Once settled, a member has the same whole-number points whatever order the files arrived in, and however often one was sent.
2. A member's bonus points never exceed the cap, even while a run is under way or after one has failed.
3. A refund takes back points under the offer in force when the purchase was made, and never more than the purchase earned.
4. Room that a refund frees under a cap goes to the member's later purchases in that quarter.
5. Only what differs from the server's awards is posted, and nothing is posted twice, whatever fails.
6. Every adjustment says why it was made.
7. Nobody's points are changed on the strength of files that are damaged, contradict each other or are known to be incomplete.
