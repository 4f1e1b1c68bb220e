# Notes

## Open questions about the spec
None.

## What must always hold
1. An original class is spent at most once, however many transcripts or trails it's on, and elective credit spends it too.
2. The credits awarded, with the elective ones, never exceed those originally earned, counting a quarter credit as two thirds.
3. An equivalent that needs two courses is only used with both, and one class never stands for both.
4. What faculty have refused isn't granted by any chain of equivalents.
5. A long or conflicting trail earns nothing, not even elective credit, unless faculty approved that very trail.
6. No applicant sees or changes another's records.
7. A course is never transferred from itself, by any chain.
8. Faculty are shown each trail that waits for them, and can approve it, unless there are over 1,000 or the search gave up.
9. A smaller award that needed no approval never, by itself, hides a larger trail to the same course from faculty.
10. No class earns credit that its own grade or year rules out, by any copy, chain, pair or approval.
11. A trail that doesn't qualify is never awarded or referred, causes no conflict, and hides no other trail unless the search gave up.
12. `total_credits` is `credits` plus `elective_credits`, and each elective credit is shown on the trail that it comes from.
13. Elective credit plays no part in choosing between trails.
14. One applicant's records never keep staff from the other applicants' referrals.
15. A declined trail gives elective credit only by spending all of its classes, none of which is spent elsewhere or waiting for faculty.
16. Unless the search gave up, no trail that can earn elective credit is left with all of its classes unspent and in no referral.

## Other rules
- A trail is long if it has more than three equivalents in a row. The applicant's own transfers don't count toward that.
- A conflict is an original class whose short trails lead to different catalog courses, even if one of them is direct. A long trail doesn't hold up a short one.
- A refusal also stops a pair that includes its course, and a direct equivalent. It doesn't stop a trail that avoids that course, even if the applicant has it as a copy.
- An earlier college's acceptance isn't an equivalent. A transfer only leads back to the original, so a class earns nothing if only its copy has an equivalent.
- A class gets its course with the credits that it earned, up to what the catalog lists. The rest is elective credit.
- Trails that can earn elective credit are ranked by their `credits`, which the catalog caps, and not by the elective credit that they'd give.
- `declined` is in the order of the outcomes, and then has the best first, whether or not it gives elective credit.
- A class that's `unfinished` gives no elective credit, but an award still does if the search gave up.
- Each award, referral and declined trail has `min_grade` beside `catalog`. Refusals and approvals don't.
- Faculty's only no is a refusal, which applies to every applicant. They can't turn down just one, or close an `unfinished` class.
- Entries are self-reported, and nobody checks them. An applicant may change a grade, a year or a system at any time. An approval rules on the match between courses, so that needs no new referral.
- A grade or a system has to be spelled exactly, so `b+` gets 400. A null is the same as leaving the field out. `system` is only shown if it was entered.
- A+ is above A. A class with no grade has passed.
- An equivalent's years can't be edited, and the same equivalent can't be entered again with other years.
- Case and extra spaces don't matter in a college's name, and nor do case, spaces or hyphens in a code. Both are shown in capitals, without invisible characters, and with any dash or apostrophe as a keyboard has it. README.md gives the rule for Turkish and Greek names. Any other difference makes another college or course, so a misspelled refusal has no effect.
- A course is worth 0.01 to 100 credits. An applicant may enter 500 courses and 1,000 transfers, and each course once, so a retake is one course.
- An applicant may try 5,000 changes a day at each copy of the server, and then gets 429. They can still read.
- A course may be transferred from several others.
- A course can't be removed while a later one is transferred from it. Removing a copy removes the transfers into it.
- A catalog course can't be removed while an equivalent, a refusal or an approval names it.
- An account can't be removed, and staff accounts aren't listed. To shut one out, issue it a new token and keep that back.
- Estimates aren't stored, so each change to the rules counts at once.
- Any faculty member may lift a refusal or withdraw an approval, and no other role may.
- An approval that has lapsed stays listed. An equivalent that's removed and entered again is a new one, so it doesn't bring an approval back.
- An approval lapses while its trail doesn't qualify, and counts again once it does. If its classes can enter its steps in more than one way, it's enough that one way qualifies.
- A request to approve that has `step_ids` gets 409 unless they're just those that the referral shows, in order. An empty list never is.
- An approval with empty `step_ids` has no trail on record, and has lapsed for good.
- An approval has no effect while one of its classes is gone or is a copy. It can displace an award that needed none. If two want the same class or course, the later wins.
- Between equally good trails, the classes that were entered first are spent.
- A search stops after 500,000 tries or 200,000 steps. Each class with no award or referral is then `unfinished`, but approvals still count. If the search hadn't found every short trail, nothing is awarded without approval.
- A search drops a trail at the step whose years rule it out, but one that's refused or under a minimum counts toward those limits. A second search, with the same limits, finds what years rule out. If only that one stops, awards and referrals stand, and a class that it can't explain is `unfinished`.
- That second search, and the search for `needs_one_of`, each stop after 20 million looks at an equivalent or a refusal. In the latter each class still has an equal share, so an easy one gets its answer. An `unfinished` class has no `needs_one_of`.
- A class that passes through one equivalent twice has one `unmet` entry for it.
- `needs_one_of` supposes that the applicant could take any course that they hold only as a copy, and could take no course twice. A course that a trail needs twice has to come from an equivalent the second time.
- `needs_one_of` only names a half if the class's own grade and year would qualify all the way to the catalog. It supposes that the other courses would qualify, even those that are already entered, and that one that wasn't passed can be taken again.
- Checking for a course that's needed twice stops after 500,000 tries, which the classes share equally. A half is then listed if it otherwise has an unrefused trail along which the class would qualify.
- Ids come from counters that all applicants share, so a gap shows how many rows others have added. That's acceptable.
- A server works out four estimates at once, and two for one caller. The rest take turns, and get 503 after 20 seconds.
- A page of referrals stops looking after two seconds, so it can be empty and still have a `next`.
- If an applicant's estimate takes a page of referrals over 15 seconds or 256 MB, they're listed with each original class that they passed. Their estimate itself may still get 504 or 507.
