# Transfer Credit Trails

This service estimates how much credit a university would give an applicant for the courses that they took at other colleges. Someone who has changed colleges often has the same class on several transcripts, under different names. The service traces each one back to where it was really taught, so that it's valued just once. It's an HTTP service that keeps its data in Postgres.

Four kinds of people use it:
- **Applicants** enter their courses and their earlier transfers, and ask for their estimate.
- **Admissions** keep the university's catalog of courses, and the table that says which courses are accepted as which.
- **Faculty** rule on the doubtful cases, and can refuse a course outright.
- **Admins** add the accounts.

## The words that it uses

- An **original** is a class that the applicant really took. Only originals earn credit.
- A **copy** is a course that a later college recorded when it accepted an earlier one. The applicant marks it as a copy by entering that *transfer*.
- An **equivalent** is an entry in admissions' table. It says that a course is accepted as another college's course, or as one in the catalog. A transfer isn't an equivalent, so a class earns nothing if only its copy has one.
- A **pair** is an equivalent that needs two courses together, such as a lecture and its lab.
- A **trail** leads from one or more originals to a catalog course, and each of its steps is an equivalent. It's *short* if it has at most three steps in a row, and otherwise it's *long*.
- An **award** is a trail that earns its catalog course.
- A **referral** is a trail that waits for faculty, usually because it's long, or because it *conflicts* with one that would take the same class to another course. It earns nothing until faculty *approve* it.
- A **refusal** is faculty's ruling that a course doesn't count toward a catalog course, by any trail.
- A **declined** trail reaches the catalog, but is neither awarded nor referred.
- **Elective credit** is credit toward no particular course. It comes from a class that's worth more than its catalog course, or from a second class for a course that's already awarded.

Applicants report their own courses, and nothing checks them against a transcript. **A copy whose transfer isn't entered counts as an original,** so that class can earn credit twice.

## Getting an estimate

Build the server, and start it on a new development database:

    stet build
    export ADMIN_TOKEN=$(openssl rand -hex 16)
    kit/bin/with-database tmp/main &

Once it says that it's ready, add an account for admissions and one for Ann, who is applying:

    call() { curl -s "127.0.0.1:8080$3" -X "$2" -H "Authorization: Bearer $1" ${4:+--json "$4"}; }
    token() { call $ADMIN_TOKEN POST /accounts/$1/token | cut -d'"' -f4; }

    call $ADMIN_TOKEN POST /accounts '{"name": "Office", "role": "admissions"}'  # {"id":2}
    call $ADMIN_TOKEN POST /accounts '{"name": "Ann", "role": "applicant"}'      # {"id":3}
    office=$(token 2) ann=$(token 3)

Admissions accept Ash College's calculus as Birch State's, and Birch State's as the university's MATH101:

    ash='{"college": "Ash College", "code": "MATH 1A"}'
    birch='{"college": "Birch State", "code": "MTH 110"}'
    call $office PUT /catalog/MATH101 '{"title": "Calculus I", "credits": 4}'
    call $office POST /equivalents '{"first": '"$ash"', "to": {"course": '"$birch"'}}'
    call $office POST /equivalents '{"first": '"$birch"', "to": {"catalog": "MATH101"}}'

Ann took the class at Ash for 3 credits, and then moved to Birch, which recorded it as 4. She enters both courses and the transfer, and asks for her estimate:

    call $ann POST /courses '{"course": '"$ash"', "title": "Calculus", "credits": 3}'      # {"id":1}
    call $ann POST /courses '{"course": '"$birch"', "title": "Analysis I", "credits": 4}'  # {"id":2}
    call $ann POST /transfers '{"from_course_id": 1, "to_course_id": 2}'
    call $ann GET /estimate

This is the reply, with spaces added:

```json
{
  "credits": 3.00,
  "elective_credits": 0.00,
  "total_credits": 3.00,
  "awards": [{
    "catalog": "MATH101",
    "credits": 3.00,
    "elective_credits": 0.00,
    "classes": [{"id": 1, "course": {"college": "ASH COLLEGE", "code": "MATH1A"}, "credits": 3.00}],
    "steps": [
      {"id": 1, "first": {"college": "ASH COLLEGE", "code": "MATH1A"},
        "to": {"course": {"college": "BIRCH STATE", "code": "MTH110"}}},
      {"id": 2, "first": {"college": "BIRCH STATE", "code": "MTH110"}, "to": {"catalog": "MATH101"}}
    ]
  }],
  "referrals": [],
  "declined": [],
  "courses": [
    {"id": 1, "course": {"college": "ASH COLLEGE", "code": "MATH1A"}, "title": "Calculus",
      "credits": 3.00, "transferred_from": [], "originals": [1], "outcome": "awarded"},
    {"id": 2, "course": {"college": "BIRCH STATE", "code": "MTH110"}, "title": "Analysis I",
      "credits": 4.00, "transferred_from": [1], "originals": [1], "outcome": "copy_of_original"}
  ]
}
```

Ann is awarded MATH101 once, by a trail of two steps. She gets the 3 credits that she earned at Ash, and the copy at Birch adds nothing.

## What's proved, and what's only tested

`stet prove --thorough` checks the proofs, and `stet test --thorough --scripts` runs the tests.

### Proved

These hold of every estimate, whatever the courses, transfers and rules. A trail *qualifies* if its classes have the grade that its catalog course asks for, and were taken in the years that its steps allow. It's *valid* if it follows the table, it qualifies and it isn't refused. The search for trails has a limit, and *gives up* if it reaches that.

**Nobody gets more than they earned.**
- Only originals are spent, and each at most once, whether on an award or on a declined trail's elective credit. No catalog course is awarded twice.
- An award is worth what its classes earned, rounded down to a hundredth, up to what the catalog lists. The rest is its elective credit. A quarter credit always counts as two thirds of a credit.
- The total is the awards' credits plus the elective credits that the trails show. It's no more than the passed originals earned.

**Each award and each referral has a valid trail, even if faculty approved it.**
- All of its classes and steps lead to its catalog course. Each step is in the table, and the halves of a pair come from different classes.
- None of its classes was failed or dropped, is under the course's minimum grade, or is outside the years of a step that it leads into.
- It doesn't start at or pass through a course that faculty have refused for its catalog course.

**Doubtful trails are left to faculty.**
- A long trail is only awarded if faculty approved just those classes and steps.
- While a class has a short, valid trail to one course, it takes an approval to award it another, even if the search didn't find that trail. The trail stops counting once an approved award takes its course or one of its classes.
- An approval takes effect if its trail was found and is valid, unless another approved award has taken its course or one of its classes.
- A referral's reason is true. A `long` one is long, and a `conflicting` one shares a class with a short, valid trail to another course. One is only `unfinished` if the search gave up among the short trails.

**No catalog course is missed in silence.**
- The classes of each valid trail are referred together for its course, unless that course is awarded for as much or by an approval, or one of them is awarded another course.
- With 1,000 referrals or more, each of those classes is at least in some referral for that course.
- If the search gave up, this only covers trails up to the length that it had reached.

**Elective credit gets around none of this.**
- Only awards and trails that are declined as `already_awarded` have elective credit.
- A declined trail only gives any if it's valid, its course is awarded, it's short or approved, and none of its classes is in an award or a referral. It then gives all that they're worth.
- Unless the search gave up, each short, valid trail to an awarded course has a class in an award, a referral or a trail that gives elective credit. So does each approved one that was found.

The proofs start from the rows that were loaded, after any twins (see Upgrading) have been made one class. They end before the estimate is written as JSON. That the classes have different ids is checked on every call. The proofs only cover calls that return, so they don't rule out a panic, or a request that runs out of time or memory.

### Checked by the database

Postgres checks these at each commit, whoever writes:
- No course is transferred from itself, by any chain.
- A transfer joins two courses of one applicant, and its source can't be removed.
- Each catalog course that an equivalent, a refusal or an approval names is in the catalog.
- Each grade, year and credit system is a valid one, an equivalent's years are in order, and a quarter course has at least 0.02 credits.
- Account 1 has no token but ADMIN_TOKEN.

### Only tested

Estimates are compared with a slow model, src/model.tests, on thousands of small cases. That tests:
- Which of several trails or approvals wins, which trails are taken for elective credit, and which are shown with none.
- That an approved trail is found again from its ids, that a trail which it rules out causes no referral, and that a lapsed approval changes nothing.
- The order of the grades, and what the reply says of each course: its outcome, its originals, its declined trails, `unmet` and `needs_one_of`.

The tests in src/scenes run the server beside a database, and compare it with the same model after each kind of change. They test:
- That the right rows are saved and loaded, and that the estimate's JSON and the list of referrals are right.
- That only a referral can be approved, with the steps that it shows and any that the request names.
- Who may call each route, and that no applicant can change another's records or get a reply that depends on what's in them. Gaps in ids do show how many rows others have added.
- How names are spelled, what becomes of twins, and requests that race or are repeated.

The scripts in test/ run the built server, and need psql. They and the other tests check:
- That the largest records get an estimate, and larger ones are refused. The search doesn't give up on ordinary records, and classes are marked `unfinished` when it does.
- That explaining an outcome ends in time, and that one applicant's estimate doesn't keep staff from the other referrals.
- That many estimates at once don't use up memory, and that an applicant's changes are limited.

## Routes

Each request but `GET /healthz` needs a bearer token. Staff are everyone but applicants.

| Route | Who | What it takes or does |
|-|-|-|
| `POST /accounts` | admin | It takes a `name`, and a `role` of applicant, faculty, admissions or admin. |
| `POST /accounts/:id/token` | admin | It issues a token, and ends the last one. Account 1's is ADMIN_TOKEN, so that gets 409. |
| `GET /catalog`, `GET /equivalents` | anyone signed in | They list the catalog and the table. |
| `PUT`, `DELETE /catalog/:code` | admissions | A course has a `title`, `credits`, and a `min_grade` from A+ to D-, which is cleared if it's left out. Send a slash in the code as `%2F`. |
| `POST /equivalents`, `DELETE /equivalents/:id` | admissions | An equivalent has `first`, `to`, and `second` if it's a pair. It may have a `from_year` and a `to_year`, which are inclusive. |
| `GET`, `POST /courses`, `DELETE /courses/:id` | applicant | A course has `course`, `title`, `credits`, and any of the details below. |
| `PUT /courses/:id/details` | applicant | The details are `grade` (A+ to D-, F, W or P), `year` (1900 to 2100) and `system` (`semester` or `quarter`). Any that's left out is cleared. |
| `GET`, `POST /transfers`, `DELETE /transfers/:id` | applicant | A transfer has `from_course_id` and `to_course_id`. |
| `GET /estimate` | applicant | It gives their own estimate. |
| `GET /applicants`, `GET /applicants/:id/estimate` | staff | They list the applicants, and give one's estimate. |
| `GET /referrals` | staff | It lists the applicants who are waiting for faculty, and any whose estimate can't be worked out. |
| `POST /refusals`, `DELETE /refusals/:id` | faculty | A refusal has `course`, `catalog` and `reason`. It applies to every applicant. |
| `POST /approvals`, `DELETE /approvals/:id` | faculty | Send a referral's `applicant_id`, `catalog` and `class_ids` to approve the trail that it shows then. If you add `step_ids`, you get 409 unless they're just that trail's, in order. |
| `GET /refusals`, `GET /approvals?applicant_id=` | staff | They list faculty's rulings. An approval has its trail's `step_ids`, in order. |
| `GET /healthz` | anyone | It says whether the server is up. |

A list has `items`, and a `next` to pass as `?after=` until there's none. A write may carry an `idempotency-key`.

**An estimate can run out of time or memory** on a very large table with many refusals. Then the applicant gets 504 or 507 in place of their own estimate, and so do staff who ask for it. The list of referrals still works, and has that applicant in it.

## The exact rules

NOTES.md has the rules that must always hold, and the finer ones that aren't here, such as the limits.

### How an estimate is made

1. A course that didn't arrive by transfer is an original. The rest are copies, so their details never count. An original with the grade F or W is in no trail.
2. A trail is worth what its classes earned, up to the credits that the catalog lists. A quarter credit is two thirds of a credit, and the sum is rounded down to a hundredth.
3. A trail is dropped if faculty have refused its catalog course to any course along it, including either half of a pair.
4. It's also dropped unless it qualifies. Each of its classes needs at least the catalog course's `min_grade`, and each step's years have to include the year of every class that leads into it. P counts as C. A missing grade fails any minimum, and a missing year fails any step that has years.
5. A trail that faculty have approved is awarded first, even if a shorter one has appeared since. The approval *lapses* while its trail is refused, doesn't qualify or has lost an equivalent. The estimate is then as if there were none.
6. If a class's remaining short trails lead to different catalog courses, they're referred as `conflicting`, even if one is direct. The applicant's own transfers don't count toward a trail's length, and a long trail doesn't hold up a short one.
7. The other short trails are awarded, and each catalog course goes to the *best*. That's the one with the most credits, then the fewest classes, then the shortest, and then the classes that were entered first.
8. A long trail is referred as `long`, unless one of its classes is spent on another course, or its own course is awarded for as much or by an approval. A smaller award stands until the long trail is approved, which replaces it.
9. Trails from the same classes to the same course are one referral. After the first 1,000, a referral is only listed if it's the first to take one of its classes to its course.

### Elective credit

Elective credit is worked out last, and plays no part in choosing the awards. A trail's classes are added up and then rounded down, as in step 2.

- An award's `elective_credits` is what its classes are worth beyond the credits that the catalog lists, or 0.
- Another trail can earn elective credit if its catalog course is awarded, it's valid, and it's short or faculty approved that very trail. A long trail isn't referred for elective credit alone.
- Those trails are taken best first, as in step 7. So they're ranked by their `credits`, which the catalog caps, and not by the elective credit that they'd give.
- One is passed over if it has a class in an award, in a referral, or in a trail that was taken before it.
- Each one that's taken is declined as `already_awarded`. Its `elective_credits` is all that its classes are worth, with no cap.
- Any other `already_awarded` class is shown its best trail to an awarded course, with 0. Say that a class of 5 credits is awarded a course of 4, and is also in a declined pair. The award then shows 1, and the pair shows 0.
- If the search gave up, no declined trail gives any, but awards still do.
- Referrals and other declined trails don't have the field, and a class with no equivalent earns none.

### The reply

An estimate always has three figures. `credits` is the sum of the awards, `elective_credits` is the sum of those that its trails show, and `total_credits` is both together.

Each trail in `awards`, `referrals` and `declined` has its `classes`, its `steps` and any `min_grade`. A class shows its credits as they were entered.

`courses` has all that the applicant entered. Each has the courses that it was `transferred_from`, its `originals`, and the first `outcome` here that applies:

| Outcome | Meaning |
|-|-|
| `copy_of_original` | It's a copy, so see its originals. |
| `not_passed` | Its grade is F or W. |
| `awarded`, `referred` | It's in an award, or in a referral. |
| `unfinished` | There were too many trails to search, or it would take too long to explain why it earned nothing. Its applicant is in the list of referrals. |
| `already_awarded` | Other classes earned its catalog course. |
| `partner_spent` | The other class of its pair went to another award. |
| `not_qualified` | It has unrefused trails, but none qualifies. The best is in `declined`, with `unmet`. |
| `refused` | Faculty have refused every trail from it. |
| `needs_partner` | It reaches half of a pair, and the remaining classes don't reach the other half. It has `needs_one_of`. |
| `no_equivalent` | No trail reaches the catalog, and taking more courses wouldn't give it an unrefused one that it qualifies for. |

`unmet` says why a trail doesn't qualify. Each entry has a `class_id`, a `condition` of `grade` or `year`, and for a year the `step_id`. They're in order of class id, with the grade first and then the steps in order.

`needs_one_of` lists each missing half whose pair could take the class to the catalog unrefused, if the class's own grade and year would qualify all the way. That trail may need other courses too, may be long, or may end at a course that's already awarded. The check that it wouldn't need one course twice can give up, and then a course may be named that wouldn't help.

### Names

- Case and extra spaces don't matter in a college's name. Case, spaces and hyphens don't matter in a course's code.
- Both are shown in capitals, without invisible characters, and with any dash or apostrophe as a keyboard has it.
- In a college's name, İ, I, ı and i are one letter, which is shown as I. Accents on Greek letters, including breathings and the diaeresis, are ignored and aren't shown. A code keeps its İ and all of its accents.
- **Any other difference makes another college or course.** So `Université Laval` and `UNIVERSITE LAVAL` are two colleges, and a misspelled refusal has no effect.

## Running it for real

`stet release` writes a build to ship. It creates its own tables, and reads these settings:

| Setting | Meaning |
|-|-|
| DATABASE_URL | It names the database, which has to be Postgres 14 or later. |
| ADMIN_TOKEN | It's the first admin's token. If it's missing or under 16 bytes, the server exits with status 2. |
| HOST, PORT | They say where to listen, and default to 127.0.0.1 and 8080. |

### Upgrading

Builds from before the rule for Turkish and Greek names stored some colleges under other spellings. This build respells them when it first starts, so stop the earlier one first. That one won't start on the database again.

Two records whose names now match are *twins*. Both are kept with their ids, and the same record can't be entered again until both are gone.
- Twin equivalents both apply, each in its own years, and an approval still names its own. A pair whose halves now match still needs two classes.
- Twin refusals both stand, so faculty have to lift both.
- An applicant's twin courses are one class, so it earns once. The original is the one that was passed. If both were, it's the latest to be approved, then the one that's worth more, and then the first entered. The estimate shows the other passed one as transferred from it. But if one twin arrived by transfer from another course, both are copies.
