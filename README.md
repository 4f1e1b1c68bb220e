# Transfer Credit Trails

An HTTP service on Postgres that follows an applicant's credits through every college that accepted them, so that each course is valued once, from where it was really taught.

Applicants enter their courses, with any grades and years, and their earlier transfers. Admissions keep the catalog and the table of equivalents. Faculty refuse courses, and rule on the trails that are referred to them.

Entries are self-reported, and nothing checks them against a transcript. **A copy whose transfer isn't entered counts as an original,** so a class that's entered under two names, with no transfer between them, can earn credit twice.

## Running it

`stet build` writes tmp/main, and `stet release` writes one to ship. It needs Postgres 14 or later, named by DATABASE_URL, and creates its own tables. HOST and PORT default to 127.0.0.1 and 8080. To try it on a development database:

    export ADMIN_TOKEN=$(openssl rand -hex 16)
    kit/bin/with-database tmp/main &

Once it says that it's ready:

    call() { curl -s "127.0.0.1:8080$3" -X "$2" -H "Authorization: Bearer $1" ${4:+--json "$4"}; }
    token() { call $ADMIN_TOKEN POST /accounts/$1/token | cut -d'"' -f4; }

    call $ADMIN_TOKEN POST /accounts '{"name": "Office", "role": "admissions"}'  # {"id":2}
    call $ADMIN_TOKEN POST /accounts '{"name": "Ann", "role": "applicant"}'      # {"id":3}
    office=$(token 2) ann=$(token 3)

    ash='{"college": "Ash College", "code": "MATH 1A"}'
    birch='{"college": "Birch State", "code": "MTH 110"}'
    call $office PUT /catalog/MATH101 '{"title": "Calculus I", "credits": 4}'
    call $office POST /equivalents '{"first": '"$ash"', "to": {"course": '"$birch"'}}'
    call $office POST /equivalents '{"first": '"$birch"', "to": {"catalog": "MATH101"}}'

    call $ann POST /courses '{"course": '"$ash"', "title": "Calculus", "credits": 3}'
    call $ann POST /courses '{"course": '"$birch"', "title": "Analysis I", "credits": 4}'
    call $ann POST /transfers '{"from_course_id": 1, "to_course_id": 2}'
    call $ann GET /estimate

Ann is awarded MATH101 once, for the 3 credits that she earned at Ash College.

## Routes

| Route | Who | Body, or what it does |
|-|-|-|
| `POST /accounts` | admin | `name`, and a `role` of applicant, faculty, admissions or admin |
| `POST /accounts/:id/token` | admin | Issues a bearer token, and ends the last one. Account 1's is ADMIN_TOKEN, so it gets 409 |
| `GET /catalog`, `GET /equivalents` | anyone signed in | |
| `PUT`, `DELETE /catalog/:code` | admissions | `title`, `credits`, and a `min_grade` from A+ to D-, which is cleared if it's left out. A slash in the code is sent as `%2F` |
| `POST /equivalents`, `DELETE /equivalents/:id` | admissions | `first`, `second` if it needs two courses, `to`, and either or both of `from_year` and `to_year`, which are inclusive |
| `GET`, `POST /courses`, `DELETE /courses/:id` | applicant | `course`, `title`, `credits`, and any of the details below |
| `PUT /courses/:id/details` | applicant | `grade` (A+ to D-, F, W or P), `year` (1900 to 2100) and `system` (`semester` or `quarter`). Any that's left out is cleared |
| `GET`, `POST /transfers`, `DELETE /transfers/:id` | applicant | `from_course_id`, `to_course_id` |
| `GET /estimate` | applicant | Their own estimate |
| `GET /applicants`, `GET /applicants/:id/estimate` | staff | |
| `GET /referrals` | staff | The applicants who are waiting for faculty, and any whose estimate can't be worked out |
| `POST /refusals`, `DELETE /refusals/:id` | faculty | `course`, `catalog`, `reason`. It applies to every applicant |
| `POST /approvals`, `DELETE /approvals/:id` | faculty | The `applicant_id`, `catalog` and `class_ids` of a referral. It approves the trail that the referral shows then. With `step_ids`, it gets 409 unless they're that trail's, in order |
| `GET /refusals`, `GET /approvals?applicant_id=` | staff | An approval has the `step_ids` of its trail, in order |
| `GET /healthz` | anyone | |

Staff are everyone but applicants. A list has `items`, and a `next` to pass as `?after=` until there's none. A write may carry an `idempotency-key`.

## Colleges' names

A name is shown in capitals, and its case doesn't matter. İ, I, ı and i are one letter, shown as I. Accents on Greek letters, including breathings and the diaeresis, are ignored and aren't shown. **Other accents still count,** so `Université Laval` and `UNIVERSITE LAVAL` are two colleges. A course's code keeps its İ and all of its accents.

Names that an earlier build stored are respelled when this one first starts, so stop the earlier one first. It won't start on that database again. If two records now match, both are kept with their ids, and the same one can't be entered again until both are gone:
- Two equivalents both apply, each in its own years, and an approval still names its own. A pair whose halves now match still needs two classes.
- Two refusals both stand, so faculty have to lift both.
- Two of an applicant's courses are one class, so it earns once. The original is the one that was passed, or if both were, the latest to be approved, then the one that's worth more, then the first entered. The estimate shows a passed one that isn't chosen as transferred from it. But if one arrived by transfer from another course, the other is a copy too.

## How an estimate is made

1. A course that didn't arrive by transfer is an *original class*. The rest are copies, and earn nothing themselves, so their details never count. An original with F or W is in no trail.
2. A *trail* leads from original classes through equivalents to a catalog course. It's worth what its classes earned, up to the credits that the catalog lists. A quarter credit is two thirds of a credit, and the sum is rounded down to a hundredth.
3. A trail is dropped if faculty have refused its catalog course to any course along it. It's also dropped unless it *qualifies*: each of its classes has at least the catalog course's `min_grade`, and each step's years include the year of every class that leads into it. P counts as C. A missing grade fails any minimum, and a missing year fails any step that has years.
4. A trail that faculty have approved is awarded first, even if a shorter one has appeared since. While it's refused, it doesn't qualify or one of its equivalents is gone, the approval lapses, and the estimate is as if there were none.
5. If a class's remaining short trails lead to different catalog courses, they're referred as `conflicting`. A short trail has at most three equivalents in a row.
6. The other short trails are awarded, one for each catalog course: the one with the most credits, then the fewest classes, then the shortest.
7. A longer trail is referred as `long`, unless one of its classes is spent on another course, or its own course is awarded for as much or by an approval. A smaller award stands until the trail is approved, which replaces it.
8. Trails from the same classes to the same course are one referral. After the first 1,000, a referral is only listed if it's the first to take one of its classes to its course.

The reply has the awards' `credits`, the `elective_credits` and `total_credits` (below), and lists of `awards`, `referrals` and `declined` trails, each with its `classes`, its `steps` and any `min_grade`. A class shows its credits as they were entered. Its `courses` has all that the applicant entered, each with the lines that it was `transferred_from`, its `originals` and the first `outcome` here that applies:

| Outcome | Meaning |
|-|-|
| `copy_of_original` | See its originals |
| `not_passed` | Its grade is F or W |
| `awarded`, `referred` | It's in an award, or a referral |
| `unfinished` | There were too many trails to search, or it would take too long to explain why it earned nothing. Its applicant is in the list of referrals |
| `already_awarded` | Other classes earned its catalog course |
| `partner_spent` | The other class of its pair went to another award |
| `not_qualified` | It has unrefused trails, and none qualifies. The best is `declined`, with `unmet`: for each failure, a `class_id`, a `condition` of `grade` or `year`, and for a year the `step_id`. They're in order of class id, with the grade first and then the steps in order |
| `refused` | Faculty have refused every trail from it |
| `needs_partner` | It reaches half of a pair, and the remaining classes don't reach the other. `needs_one_of` lists each missing half whose pair could take the class to the catalog unrefused, perhaps with other courses too, if the class's own grade and year would qualify. That trail may be long, or end at a course that's already awarded |
| `no_equivalent` | No trail reaches the catalog, and taking more courses wouldn't give it an unrefused one that it qualifies for |

### Elective credit

It's worked out last, and plays no part in choosing between trails. Classes are valued as in step 2: a trail's are added up, and then rounded down.

- An award's `elective_credits` is what its classes are worth beyond the credits that the catalog lists, or 0.
- A trail *can earn* if its catalog course is awarded, it qualifies, it isn't refused, and it's short or faculty approved that very trail.
- Those trails are taken best first: the most credits, then the fewest classes, then the shortest, then the classes that were entered first. One is passed over if it has a class in an award, in a referral, or in a trail that was taken before it.
- Each one that's taken is declined as `already_awarded`, and its `elective_credits` is all that its classes are worth, with no cap from the catalog. So a trail gives everything or nothing.
- Any other `already_awarded` class is shown its best trail to an awarded course, with 0. If K (5) is awarded a course of 4, and the pair of K and L (3) is declined, the award shows 1 and the pair shows 0. A long trail isn't referred for elective credit alone.
- If the search gave up, no declined trail gives any.
- Referrals and other declined trails don't have the field, and a class with no equivalent earns none.
- The estimate's `elective_credits` is the sum of those that its trails show, and `total_credits` is that plus `credits`. Both are always there.

## What's proved, and what's tested

**These are proved** of every estimate, for whatever courses, transfers and rules it's given. That the classes have different ids is checked on every call. A trail is *valid* here if the table permits it, it qualifies and it isn't refused.

Credits:
- Only original classes are spent, each at most once, whether on an award or as a declined trail's elective credit. No catalog course is awarded twice.
- An award is worth what its classes earned, rounded down to a hundredth, up to what the catalog lists. Its `elective_credits` is the rest.
- A declined trail only gives elective credit if it's valid, its course is awarded, it's short or approved, and none of its classes is in an award or a referral. It then gives all that they're worth.
- Unless the search gave up, each short, valid trail to an awarded course has a class in an award, a referral or a trail that gives elective credit. So does each approved one that was found.
- Only awards and `already_awarded` trails have `elective_credits`. The estimate's is their sum, and `total_credits` is that plus `credits`.
- `total_credits` is no more than the passed originals earned. All of these count a quarter credit as two thirds.

The trail of an award or a referral:
- All of its classes and steps lead to its catalog course. Each step is an equivalent from the table, and the two halves of a pair come from different classes.
- It qualifies, even if it's approved. So no class has F or W, is under the catalog course's minimum, or is outside the years of a step that it leads into. The order of the grades is only tested.
- It doesn't start at or pass through a course that faculty have refused for its catalog course, even if it's approved.

What's left to faculty:
- A long trail, with more than three steps between a class and its end, isn't awarded without an approval of just those classes and steps.
- A class isn't awarded one course without an approval while it has a short, valid trail to another, even one that the search didn't find. That other trail stops counting once an approved award takes its course or one of its classes.
- An approval takes effect if its trail was found and is valid, unless another approved award has taken that course or one of those classes. Finding that trail again from its ids is only tested.
- A referral's reason is true. A `long` one has over three steps in a row, a `conflicting` one shares a class with a short, valid trail to another course, and one is only `unfinished` if the search gave up among the short trails.
- No catalog course is missed in silence. The classes of each valid trail are referred together for its course, unless that's awarded for as much or by an approval, or one of them is awarded another course. With 1,000 referrals or more, each class is at least in some referral for that course. If the search gave up, this only covers trails up to the length that it had reached.

That the *best* trails are the ones taken for elective credit is only tested, and so is which trails are shown with none.

The proofs start from the rows that were loaded, after courses that now match have been made one class, and end at the estimate before it's written as JSON. They cover calls that return, so they don't rule out a panic or a request that runs out of time.

**The database checks these** at each commit, whoever writes:
- No course is transferred from itself, by any chain.
- A transfer joins two courses of one applicant, and its source can't be removed.
- Each catalog course that an equivalent, a refusal or an approval names is in the catalog.
- Each grade, year and system is a valid one, an equivalent's years are in order, and a quarter course has at least 0.02 credits.
- Account 1 has no token but ADMIN_TOKEN.

**These are only tested:**
- Which of several trails or approvals wins, that a trail which an approval rules out causes no referral, that a lapsed approval changes nothing, and each course's outcome, originals, declined trails, `unmet` and `needs_one_of`. They're compared with a slow model on thousands of small cases.
- Saving and loading the right rows, the JSON of an estimate, the list of referrals, and that only a referral can be approved, with the steps that it shows and any that the request names. The server is compared with the same model after each kind of change.
- That the search doesn't give up on ordinary records, and that classes are marked `unfinished` when it does. The check that a trail wouldn't need one course twice can give up too, and then `needs_one_of` may name a course that wouldn't help. test/largest.py runs the built server on the largest records that it allows.
- That explaining an outcome ends in time, and that one applicant's estimate doesn't keep staff from the other referrals, even if it runs out of time or memory. test/linked.py tries both on the built server, and needs psql.
- Who may call each route, and that no applicant can change another's records or get a reply that depends on what's in them. Gaps in ids do show how many rows others have added.
- The spelling of names, what becomes of stored ones that now match, the limits on courses and transfers, and requests that race or are repeated.
- That many estimates at once don't use up memory, and the limit on an applicant's changes. test/greedy.py tries both on the built server, and needs psql.
