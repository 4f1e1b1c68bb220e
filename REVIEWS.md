# Reviews

## 2027-01-09, of f6a7648

As in TICKET.md, K>L>U1 is two equivalents in a row, K+L>U1 is a pair, and a class's credits are in brackets. U1, U2 and so on are catalog courses, of 4 credits unless it says otherwise. Three figures are an estimate's `credits`, `elective_credits` and `total_credits`.

### What was tried
All of it was through the built server, on Postgres. Only what's listed below went wrong, and nothing panicked.
- Elective credit where it meets pairs, long trails, conflicts, approvals, refusals and quarter credits.
- 3,000 random small tables with grades, years, transfers and refusals, checked against a model that was written for this review. The awards and conflicts agreed, each approval took effect, and no total was more than was earned.
- Odd numbers, repeated and unknown fields, and names with quotes, braces, slashes, `NULL` and other scripts.
- Strangers and wrong roles, repeated keys, 40 callers at once, racing approvals and transfers, and a restart after `kill -9`.
- Tables of up to 743,000 equivalents. With 100,000, the list of referrals took 9 s for 2,000 applicants of 30 classes each.

### Bugs
**1. A long trail wipes out the elective credit that a class has from a short one.**
- Input: U1 has 3 credits. The table is K>U1, L>U1 and M>U2, and the classes are K (3), L (5) and M (4). The figures are 7, 5 and 12, since L is a second class for U1. Now admissions add L>A>B>C>U2.
- Right answer: still 7, 5 and 12. L still has a direct, unrefused, qualifying equivalent to an awarded course, and nothing else spends it. The ticket gives such a class all that it's worth. Rule 5 in NOTES.md is no reason to withhold that, since L doesn't need the long trail, and NOTES.md says that a long trail doesn't hold up a short one.
- What it did: 7, 0 and 7. L is `already_awarded`, and only the long trail is shown, with 0 elective. Nothing is referred, the applicant isn't in `GET /referrals`, and approving the trail gets 409. If faculty *refuse* U2 to L, the total goes back up to 12.
- It also happens with one catalog course. With K>U1 and L>U1, the classes K (4), L (3) and M (1) get 4, 3 and 7. Adding L+M>A>B>C>U1 makes that 4, 0 and 4.
- NOTES.md mentions this at the end of its second open question. It's listed as a bug because L should get its credits whichever way that question is answered.

### For the owner to decide
Each of these was seen. README.md or NOTES.md names all but the last.
1. **A class with only a long trail to an awarded course earns nothing, and faculty can't approve it.** With L>A>B>C>U1 and K>U1, L (5) alone is referred. Once K (4) is entered, the referral is gone, and the figures are 4, 0 and 4. Had faculty approved L before K was entered, they'd be 4, 5 and 9. The ticket's item 2 would give L its 5.
2. **Leaving out a transfer now pays.** One class of 4 credits is on three transcripts as K, L and M, each an equivalent of U1. With its transfers the total is 4, and without them it's 12. Before elective credit, both gave 4. Also, if only a copy has an equivalent, entering its transfer leaves the class with nothing.
3. **A long referral holds up elective credit.** With K>U1, L>U1 and L>A>B>C>U2, K (4) and L (3) get 4, 0 and 4, though L has 3 credits however faculty rule. The only way to turn the trail down is a refusal, which applies to every applicant.
4. **A pair that was referred as conflicting can give elective credit without being approved.** With K>U1, K>U2, K+L>U3, M>U3 and M>U4, the classes K (5), L (3) and M (4) are all referred. Once U3 is approved for M, the pair gives 8 elective, while K is still referred as `conflicting`. NOTES.md lets a waiting class count, but its rule 5 reads as if this couldn't happen.
5. **On a dense table the search gives up, and even direct equivalents earn nothing.** Where 80 colleges all accept each other's courses, 40 classes that each have a direct equivalent get 0 credits, and need 40 approvals. So do 20 classes with 116 colleges. With 50 colleges, all 40 are awarded. If it only gives up among the long trails, the awards stand, but second classes get no elective credit, and faculty can't close them.
6. **A misspelled refusal is accepted, and does nothing.** With a stray full stop after the college's name it gets 201, and the course is still awarded.
7. **Approvals don't take turns as estimates do,** though each works one out, and NOTES.md says that a server works out four at once. On a table of 98,000 equivalents, the server's peak memory was 170 MB for 40 estimates at once, and 610 MB for 40 approvals. All were answered, and only faculty can send them.
