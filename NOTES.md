# Notes

## What must always hold
1. An original class is spent at most once, however many transcripts or trails it's on. A declined trail gives elective credit only by spending all of its classes, none of which is spent elsewhere or waiting for faculty.
2. The credits awarded, with the elective ones, never exceed those originally earned, counting a quarter credit as two thirds.
3. An equivalent that needs two courses is only used with both, and one class never stands for both.
4. What faculty have refused isn't granted by any chain of equivalents.
5. A long or conflicting trail earns nothing, not even elective credit, unless faculty approved that very trail.
6. No applicant sees or changes another's records.
7. A course is never transferred from itself, by any chain.
8. Faculty are shown each trail that waits for them, and can approve it, unless there are over 1,000 or the search gave up. A smaller award that needed no approval never, by itself, hides a larger trail to the same course.
9. One applicant's records never keep staff from the other applicants' referrals.
10. No class earns credit that its own grade or year rules out, by any copy, chain, pair or approval. Such a trail is never referred, causes no conflict, and hides no other trail unless the search gave up.
11. `total_credits` is `credits` plus `elective_credits`, and each elective credit is shown on the trail that it comes from.
12. Elective credit plays no part in choosing between trails.
13. Unless the search gave up, no trail that can earn elective credit is left with all of its classes unspent and in no referral.

## Other rules
README.md has the main rules. These are the ones that it leaves out.

### What people enter
- A course is worth 0.01 to 100 credits. An applicant may enter 500 courses and 1,000 transfers, and each course once, so a retake is one course.
- An applicant may try 5,000 changes a day at each copy of the server, and then gets 429. They can still read.
- A grade or a system has to be spelled exactly, so `b+` gets 400. A null is the same as leaving the field out. `system` is only shown if it was entered.
- A+ is above A. A class with no grade has passed.
- A course may be transferred from several others. Removing a copy removes the transfers into it.
- An equivalent's years can't be edited, and the same equivalent can't be entered again with other years.
- An account can't be removed, and staff accounts aren't listed. To shut one out, issue it a new token and keep that back.

### Faculty's rulings
- Faculty's only no is a refusal. They can't turn down just one applicant, or close an `unfinished` class.
- A refusal doesn't stop a trail that avoids the refused course, even if the applicant has that course as a copy.
- Any faculty member may lift a refusal or withdraw an approval, whoever made it.
- An approval rules on the match between courses. So an applicant may change a grade, a year or a system at any time, and that needs no new referral.
- An approval also has no effect while one of its classes is gone or is a copy. If its classes can enter its steps in more than one way, it's enough that one way qualifies.
- A lapsed approval stays listed, keeps its course in the catalog, and counts again once the cause has gone. But it has lapsed for good if it's listed with empty `step_ids`, or if one of its equivalents was removed, since one that's entered again is a new one.
- An approval can displace an award that needed none. If two want the same class or course, the later wins.

### Estimates
- Estimates aren't stored, so each change to the rules counts at once.
- `declined` is in the order of the outcomes, and then has the best first, whether or not it gives elective credit.
- A class that passes through one equivalent twice has one `unmet` entry for it.
- `needs_one_of` supposes that the other courses would qualify, even those that are already entered. It supposes that the applicant could take a course that they didn't pass or hold only as a copy, but no course twice. So a course that a trail needs twice has to come from an equivalent the second time.

### Limits on work
- An estimate makes up to three searches, and each has a limit:
  - The search for awards gives up after 500,000 tries or 200,000 steps. It drops a trail at the step whose years rule it out, but one that's refused or under a minimum counts toward those limits. If it gives up, each class with no award or referral is `unfinished`, and approvals still count. If it hadn't found every short trail, nothing is awarded without one.
  - The search for what years rule out has the same limits, and also stops after 20 million looks at an equivalent or a refusal. Awards and referrals then stand, and a class that it can't explain is `unfinished`.
  - The search for `needs_one_of` stops after 20 million looks too, but each class still has an equal share, so an easy one gets its answer. A class that runs out is `unfinished`, with no `needs_one_of`. The classes also share 500,000 tries equally, to check that no course is needed twice, and after that a half is listed without the check.
- A server works out four estimates at once, and two for one caller. The rest take turns, and get 503 after 20 seconds. A request to approve works one out too, but doesn't wait for a turn.
- A page of referrals stops looking after two seconds, so it can be empty and still have a `next`. If one applicant's estimate takes it over 15 seconds or 256 MB, they're listed with each original class that they passed.
