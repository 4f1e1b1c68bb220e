# Reviews

## 2027-01-09, of f6a7648

As in TICKET.md, K>L>U1 is two equivalents in a row, K+L>U1 is a pair, and a class's credits are in brackets. U1, U2 and so on are catalog courses, of 4 credits unless it says otherwise. Three figures are an estimate's `credits`, `elective_credits` and `total_credits`.

### What was tried
All of it was through the built server, on Postgres. Only what's listed below went wrong, and nothing panicked.
- Elective credit where it meets pairs, long trails, conflicts, approvals, refusals and quarter credits.
- 3,000 random small tables with grades, years, transfers and refusals, checked against a model that was written for this review. The awards and conflicts agreed, each approval took effect, and no total was more than was earned.
- Odd numbers, repeated and unknown fields, and names with quotes, braces, slashes, `NULL` and other scripts.
- Strangers and wrong roles, repeated keys, 40 callers at once, racing approvals and transfers, and a restart after `kill -9`.
- Tables of up to 743,000 equivalents. With 100,000, the list of referrals took 9 s for 2,000 applicants of 30 classes each.

### Bugs
**1. A long trail wipes out the elective credit that a class has from a short one.**
- Input: U1 has 3 credits. The table is K>U1, L>U1 and M>U2, and the classes are K (3), L (5) and M (4). The figures are 7, 5 and 12, since L is a second class for U1. Now admissions add L>A>B>C>U2.
- Right answer: still 7, 5 and 12. L still has a direct, unrefused, qualifying equivalent to an awarded course, and nothing else spends it. The ticket gives such a class all that it's worth. Rule 5 in NOTES.md is no reason to withhold that, since L doesn't need the long trail, and NOTES.md says that a long trail doesn't hold up a short one.
- What it did: 7, 0 and 7. L is `already_awarded`, and only the long trail is shown, with 0 elective. Nothing is referred, the applicant isn't in `GET /referrals`, and approving the trail gets 409. If faculty *refuse* U2 to L, the total goes back up to 12.
- It also happens with one catalog course. With K>U1 and L>U1, the classes K (4), L (3) and M (1) get 4, 3 and 7. Adding L+M>A>B>C>U1 makes that 4, 0 and 4.
- NOTES.md mentions this at the end of its second open question. It's listed as a bug because L should get its credits whichever way that question is answered.

### For the owner to decide
Each of these was seen. README.md or NOTES.md names all but the last.
1. **A class with only a long trail to an awarded course earns nothing, and faculty can't approve it.** With L>A>B>C>U1 and K>U1, L (5) alone is referred. Once K (4) is entered, the referral is gone, and the figures are 4, 0 and 4. Had faculty approved L before K was entered, they'd be 4, 5 and 9. The ticket's item 2 would give L its 5.
2. **Leaving out a transfer now pays.** One class of 4 credits is on three transcripts as K, L and M, each an equivalent of U1. With its transfers the total is 4, and without them it's 12. Before elective credit, both gave 4. Also, if only a copy has an equivalent, entering its transfer leaves the class with nothing.
3. **A long referral holds up elective credit.** With K>U1, L>U1 and L>A>B>C>U2, K (4) and L (3) get 4, 0 and 4, though L has 3 credits however faculty rule. The only way to turn the trail down is a refusal, which applies to every applicant.
4. **A pair that was referred as conflicting can give elective credit without being approved.** With K>U1, K>U2, K+L>U3, M>U3 and M>U4, the classes K (5), L (3) and M (4) are all referred. Once U3 is approved for M, the pair gives 8 elective, while K is still referred as `conflicting`. NOTES.md lets a waiting class count, but its rule 5 reads as if this couldn't happen.
5. **On a dense table the search gives up, and even direct equivalents earn nothing.** Where 80 colleges all accept each other's courses, 40 classes that each have a direct equivalent get 0 credits, and need 40 approvals. So do 20 classes with 116 colleges. With 50 colleges, all 40 are awarded. If it only gives up among the long trails, the awards stand, but second classes get no elective credit, and faculty can't close them.
6. **A misspelled refusal is accepted, and does nothing.** With a stray full stop after the college's name it gets 201, and the course is still awarded.
7. **Approvals don't take turns as estimates do,** though each works one out, and NOTES.md says that a server works out four at once. On a table of 98,000 equivalents, the server's peak memory was 170 MB for 40 estimates at once, and 610 MB for 40 approvals. All were answered, and only faculty can send them.

## 2027-01-09, of 3abb2cb

The code is the same as in the review above, so its findings stand. This one looked where that didn't, and uses the same notation.

### What was tried
All of it was through the running server, on Postgres. Only what's listed below went wrong, and nothing panicked.
- The time that `needs_one_of` takes on large, linked tables with refusals and years, and what one slow estimate does to other callers.
- Two copies on one database, with approvals, transfers and repeated keys racing between them, and a token replaced at one and used at the other.
- An upgrade from 2d771fd, before grades and years. Its approval, idempotency keys and `next` all still worked.
- Database connections cut during 2,400 writes that were retried with their keys. None was lost or doubled. Also callers that hang up, and 64 applicants writing at once.
- Paging through odd catalog codes, bad `limit` and `after` values, control characters, and capitals outside English.
- An estimate of 30 MB, from 500 classes that each lead to 190 catalog courses, and 189 approvals for that applicant.
- The gaps that README.md and NOTES.md name in pairs, years, details, retakes and lapsed approvals.

### Bugs
**1. One applicant's estimate can run out of time, and then the list of referrals fails for all staff.**
- Input: colleges C0 to C49 each teach S0 to S299, and the catalog has U0 to U299. For each subject n, there are these, which make 45,900 equivalents and 300 refusals:
  - Each college's Sn leads to Sn at the next three colleges, wrapping around.
  - C0's Sn leads to C0's next subject, wrapping around.
  - C1's Sn leads to Un, with `from_year` 2000.
  - C0's LECn and LABn together lead to C0's Sn.
  - Faculty have refused Un to C10's Sn.

  An applicant enters C0's LEC0 to LEC39 (3 each), with no labs and no years. One who joined earlier and one who joined later each have a conflict.
- Right answer: 0 credits and 40 classes with `no_equivalent`, within a few seconds, and a list of referrals with the other two applicants. No class can take even one step, and the refusals don't change the answer. Without them, it takes 0.6 s. With them and a year of 2020 on each class, the estimate takes 0.5 s.
- What it did: the estimate got 504 after 30 s, for the applicant and for staff. `GET /referrals` got 504 each time too. With `limit=1` it gave the earlier applicant, and then 504 for the next page, so it never reached the later one. That breaks rule 8 in NOTES.md. The error doesn't say whose record is the cause.
- Fewer classes are slow too: one took 5 s, four took 10 s, twelve took 24 s, and 24 took from 26 s to over 30. A year of 1999 is as slow as none. With 15 colleges (14,400 equivalents), 100 classes got 504. It also happened on a random table in which 2% of the equivalents crossed subjects, but not where no subject led to another.
- While two such applicants each had two estimates running, a third with one direct equivalent got 503 after 20 s.

**2. Case matters in a Turkish college's name, so a refusal can be missed.**
- Input: admissions accept MATH101 at `Boğaziçi Üniversitesi` as U1, and an applicant enters it (4) with that spelling. Faculty refuse U1 to MATH101 at `BOĞAZİÇİ ÜNİVERSİTESİ`, which is the same name in Turkish capitals.
- Right answer: `refused`, and 0 credits. NOTES.md says that case doesn't matter in a college's name.
- What it did: it accepted the refusal, and still awarded U1 for 4. Likewise, an applicant who enters the name in capitals gets `no_equivalent`. `Πανεπιστήμιο` and `ΠΑΝΕΠΙΣΤΗΜΙΟ` are two colleges as well, though Greek drops its accents in capitals.

**3. A new equivalent wipes out the elective credit of an approved trail.** This is much like the first review's bug, but the class has no short trail.
- Input: the table is L>A>B>C>D>U1 and M>E>F>G>U1, and the classes are L (4) and M (4). Faculty approve L. Its grade is put to F, faculty approve M, and L's grade is put to A. The figures are 4, 4 and 8. Now admissions add A>C.
- Right answer: still 4, 4 and 8. L's approved trail is whole, qualifies and isn't refused, so its approval hasn't lapsed.
- What it did: 4, 0 and 4. It shows L's new trail of four steps, with 0 elective, and refers nothing.

### For the owner to decide
Each of these was seen, and follows from a rule in README.md or NOTES.md.
1. **Half of a pair earns elective credit while its other half is spent elsewhere.** With K+X>U1, L+X>U1 and M+X>U1, the classes K, L and M (3 each) earn nothing, but one X (1) makes that 4, 6 and 10. The spec says that a pair requires both, and here one lab serves three lectures. It's also uneven. With K+L>U1, K>U2 and M>U1, once K (4) is approved for U2, L (3) earns nothing. Entering the unrelated M (4) then gives L 3 elective.
2. **An applicant can undo faculty's choice in a conflict.** With K>U1, and K>U2 from 2000, faculty approve U2 for K (4, year 2020). The applicant clears the year, and is awarded U1, with nothing referred.
3. **Extending an equivalent's years takes away approved credit.** The only way is to remove it and enter it again. With K>U1, and K>U2 approved, moving the second's `to_year` from 2026 to 2027 took K from 4 credits to 0 and a new referral. The lapsed approval is listed just like a live one. An equivalent also can't have two spans of years, such as 2000 to 2010 and 2015 on.
4. **Editing one detail clears the others, which can raise the total.** K (6 quarter) totals 4. Putting just its grade makes those semester credits, and the total is 6. Likewise, putting a catalog course without its `min_grade` awards it to a class with a D.
5. **A course that can be taken twice for credit,** such as an ensemble, gets 409 the second time, even with another year.
6. **A class can't earn two catalog courses.** With K>U1 and K>U2, a year-long K (8) is a conflict, and faculty can approve only one. The other 4 credits are elective.
