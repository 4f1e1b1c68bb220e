# Transfer Credit Trails

An HTTP service on Postgres that follows an applicant's credits through every college that accepted them, so that each course is valued once, from where it was really taught.

Applicants enter their courses and earlier transfers. Admissions keep the catalog and the table of equivalents. Faculty refuse courses, and rule on the trails that are referred to them.

## Running it

`stet build` writes tmp/main, and `stet release` writes one to ship. It needs Postgres 14 or later, named by DATABASE_URL, and creates its own tables. HOST and PORT default to 127.0.0.1 and 8080. To try it on a development database:

    export ADMIN_TOKEN=$(openssl rand -hex 16)
    kit/bin/with-database tmp/main &

Once it says that it's ready:

    call() { curl -s "127.0.0.1:8080$3" -X "$2" -H "Authorization: Bearer $1" ${4:+--json "$4"}; }
    token() { call $ADMIN_TOKEN POST /accounts/$1/token | cut -d'"' -f4; }

    call $ADMIN_TOKEN POST /accounts '{"name": "Office", "role": "admissions"}'  # {"id":2}
    call $ADMIN_TOKEN POST /accounts '{"name": "Ann", "role": "applicant"}'      # {"id":3}
    office=$(token 2) ann=$(token 3)

    ash='{"college": "Ash College", "code": "MATH 1A"}'
    birch='{"college": "Birch State", "code": "MTH 110"}'
    call $office PUT /catalog/MATH101 '{"title": "Calculus I", "credits": 4}'
    call $office POST /equivalents '{"first": '"$ash"', "to": {"course": '"$birch"'}}'
    call $office POST /equivalents '{"first": '"$birch"', "to": {"catalog": "MATH101"}}'

    call $ann POST /courses '{"course": '"$ash"', "title": "Calculus", "credits": 3}'
    call $ann POST /courses '{"course": '"$birch"', "title": "Analysis I", "credits": 4}'
    call $ann POST /transfers '{"from_course_id": 1, "to_course_id": 2}'
    call $ann GET /estimate

Ann is awarded MATH101 once, for the 3 credits that she earned at Ash College.

## Routes

| Route | Who | Body, or what it does |
|-|-|-|
| `POST /accounts` | admin | `name`, and a `role` of applicant, faculty, admissions or admin |
| `POST /accounts/:id/token` | admin | Issues a bearer token, and ends the last one |
| `GET /catalog`, `GET /equivalents` | anyone signed in | |
| `PUT`, `DELETE /catalog/:code` | admissions | `title`, `credits` |
| `POST /equivalents`, `DELETE /equivalents/:id` | admissions | `first`, `second` if it needs two courses, `to` |
| `GET`, `POST /courses`, `DELETE /courses/:id` | applicant | `course`, `title`, `credits` |
| `GET`, `POST /transfers`, `DELETE /transfers/:id` | applicant | `from_course_id`, `to_course_id` |
| `GET /estimate` | applicant | Their own estimate |
| `GET /applicants`, `GET /applicants/:id/estimate` | staff | |
| `GET /referrals` | staff | The applicants who are waiting for faculty |
| `POST /refusals`, `DELETE /refusals/:id` | faculty | `course`, `catalog`, `reason`. It applies to every applicant |
| `POST /approvals`, `DELETE /approvals/:id` | faculty | The `applicant_id`, `catalog` and `class_ids` of a referral |
| `GET /refusals`, `GET /approvals?applicant_id=` | staff | |
| `GET /healthz` | anyone | |

Staff are everyone but applicants. A list has `items`, and a `next` to pass as `?after=` until there's none. A write may carry an `idempotency-key`.

## How an estimate is made

1. A course that didn't arrive by transfer is an *original class*. The rest are copies, and earn nothing themselves.
2. A *trail* leads from original classes through equivalents to a catalog course. It's worth what its classes earned, up to the credits that the catalog lists.
3. A trail is dropped if faculty have refused its catalog course to any course along it.
4. Trails that faculty have approved are awarded first.
5. If a class's remaining short trails lead to different catalog courses, they're referred as `conflicting`. A short trail has at most three equivalents in a row.
6. The other short trails are awarded, one for each catalog course: the one with the most credits, then the fewest classes, then the shortest.
7. A longer trail is referred as `long`, if its classes and its catalog course are still free.

The reply has the total `credits`, and lists of `awards`, `referrals` and `declined` trails, each with its `classes` and its `steps`. Its `courses` has all that the applicant entered, each with the lines that it was `transferred_from`, its `originals` and the first `outcome` here that applies:

| Outcome | Meaning |
|-|-|
| `copy_of_original` | See its originals |
| `awarded`, `referred` | It's in an award, or a referral |
| `unfinished` | There were too many trails to search, so it's referred |
| `already_awarded` | Other classes earned its catalog course |
| `partner_spent` | The other class of its pair went to another award |
| `refused` | Faculty have refused every trail from it |
| `needs_partner` | It reaches half of a pair, and `needs_one_of` lists what's missing |
| `no_equivalent` | No trail reaches the catalog |

## What's proved, and what's tested

These are proved of every estimate, for whatever courses, transfers and rules it's given:
- Only original classes are spent, each at most once, and no catalog course is awarded twice.
- No award is more than its classes earned, and the total is no more than the original classes earned.
- Each step of an award is an equivalent from the table, and has all the courses that it needs. Each pair takes a further class.
- No award starts at or passes through a course that faculty have refused for it, even with an approval.
- Without an approval, a trail isn't awarded if its measured length is over three, or if it conflicts with a short trail that was found and that no approval has ruled out. Measuring trails and finding all of them are only tested.

That credit is awarded when it's due is only tested, against a slow model on thousands of small cases. So are the referrals and outcomes, the spelling of names, loading the right rows from the database, who may call each route, and requests that race or are repeated. test/largest.py runs the built server on the largest records that it allows.
