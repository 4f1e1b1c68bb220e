#!/usr/bin/env python3
"""Runs the built server on a large table whose subjects all lead to each other.

The scenes share the tables that `enter_tables` makes, and add to them. Some leave applicants
waiting for faculty, so a later scene compares the list of referrals with what it was before.
"""
import itertools
import random

from harness import accept, call, course, enter, join, list_course, run_sql, running_server, timed

# Fifty colleges teach 300 subjects, which makes 45,900 equivalents.
TABLE = """
    insert into catalog_course select 'U' || n, 'Art', 4 from generate_series(0, 299) n;
    insert into equivalent (first_college, first_code, to_college, to_code)
    select 'C' || c, 'S' || n, 'C' || (c + ahead) % 50, 'S' || n
    from generate_series(0, 299) n, generate_series(0, 49) c, generate_series(1, 3) ahead;
    insert into equivalent (first_college, first_code, to_college, to_code)
    select 'C0', 'S' || n, 'C0', 'S' || (n + 1) % 300 from generate_series(0, 299) n;
    insert into equivalent (first_college, first_code, to_catalog, from_year)
    select 'C1', 'S' || n, 'U' || n, 2000 from generate_series(0, 299) n;
    insert into equivalent (first_college, first_code, second_college, second_code, to_college, to_code)
    select 'C0', 'LEC' || n, 'C0', 'LAB' || n, 'C0', 'S' || n from generate_series(0, 299) n;
    insert into refusal (college, code, catalog, reason, faculty_id)
    select 'C10', 'S' || n, 'U' || n, 'No lab', 1 from generate_series(0, 299) n;
    analyze equivalent, refusal, catalog_course"""


def enter_tables(office):
    """Beside TABLE, Ash has K, which conflicts, DIRECT, which is awarded, and HALF of a pair."""
    run_sql(TABLE)
    for code in ("U0", "U1"):
        accept(office, course("Ash", "K"), {"catalog": code})
    accept(office, course("Ash", "DIRECT"), {"catalog": "U2"})
    list_course(office, "LAST")
    accept(office, course("Ash", "HALF"), {"catalog": "LAST"}, course("Ash", "OTHER"))


def referred(staff, limit=100):
    items, after = [], ""
    while True:
        page = call(staff, "GET", f"/referrals?limit={limit}&after={after}")
        items += page["items"]
        after = page.get("next")
        if not after:
            return items


def referred_ids(staff, limit=100):
    return [each["applicant"]["id"] for each in referred(staff, limit)]


def join_with_conflict():
    applicant_id, token = join("applicant")
    enter(token, course("Ash", "K"))
    return applicant_id


def lectures_without_labs(faculty):
    """Refusals that don't change the answer don't hold it up.

    This comes first, since it needs just TABLE's refusals, and nobody else to be waiting.
    """
    earlier = join_with_conflict()
    applicant_id, token = join("applicant")
    later = join_with_conflict()
    ids = [enter(token, course("C0", f"LEC{n}"))["id"] for n in range(40)]
    for year, outcome in ((None, "no_equivalent"), (1999, "no_equivalent"), (2020, "needs_partner")):
        for each in ids:
            call(token, "PUT", f"/courses/{each}/details", {"year": year})
        estimate = timed("estimate", token, "GET", "/estimate", max_seconds=3)
        assert [estimate[each] for each in ("credits", "elective_credits", "total_credits")] == [0] * 3
        assert [line["outcome"] for line in estimate["courses"]] == [outcome] * 40
        assert referred_ids(faculty) == referred_ids(faculty, limit=1) == [earlier, later]
    run_sql(f"delete from course where applicant_id = {applicant_id}")


# These have no years and are all refused, so it takes both years and refusals to rule a class out.
DECOYS = """
    insert into equivalent (first_college, first_code, to_catalog)
    select 'C10', 'S' || n, 'U' || n from generate_series(0, 299) n"""


def drawn_walls(faculty, seed, lectures, gap_count):
    """Whatever is refused, an estimate comes in time, and only an explanation can be unfinished."""
    rng = random.Random(seed)
    wall = lectures + rng.randrange(10)
    years = [None, *rng.sample(range(1980, 2030), rng.choice([4, 40]))]

    # The subjects before the wall earn nothing, and only the gaps can be earned by way of it.
    gaps = rng.sample(range(wall, 300), gap_count)
    run_sql(f"""
        delete from refusal where college <> 'C10';
        insert into refusal (college, code, catalog, reason, faculty_id)
        select case when n < {wall} then 'C1' else 'C0' end, 'S' || least(n, {wall}), 'U' || n,
          'No lab', 1
        from generate_series(0, 299) n where n <> all(array{gaps}::int[])""")

    before = referred_ids(faculty)
    applicant_id, token = join("applicant")
    right = []
    for n in range(lectures):
        year = rng.choice(years)
        enter(token, course("C0", f"LEC{n}"), year=year)
        right.append("needs_partner" if gaps and (year or 0) >= 2000 else "no_equivalent")
    for code in ("K", "DIRECT", "HALF"):
        enter(token, course("Ash", code))

    estimate = timed("estimate", token, "GET", "/estimate", max_seconds=10)
    outcomes = [line["outcome"] for line in estimate["courses"]]
    print(f"seed {seed}: {outcomes.count('unfinished')} of {lectures} unfinished")
    assert all(shown in (exact, "unfinished") for shown, exact in zip(outcomes, right))
    assert outcomes[lectures:] == ["referred", "awarded", "needs_partner"]
    assert (estimate["total_credits"], len(estimate["referrals"])) == (3, 2)
    assert referred_ids(faculty) == before + [applicant_id]
    run_sql(f"delete from course where applicant_id = {applicant_id}")


# Each of 60,000 trails has to remember the 2,000 catalog courses that are refused to it.
TOO_MUCH = """
    insert into catalog_course select 'V' || n, 'Art', 4 from generate_series(1, 2000) n;
    insert into equivalent (first_college, first_code, to_college, to_code)
    select 'ELM', 'C' || n, 'ELM', 'H' from generate_series(1, 30) n;
    insert into equivalent (first_college, first_code, to_catalog)
    select 'ELM', 'H', 'V' || n from generate_series(1, 2000) n;
    insert into refusal (college, code, catalog, reason, faculty_id)
    select 'ELM', 'H', 'V' || n, 'No lab', 1 from generate_series(1, 2000) n"""


def no_estimate_at_all(faculty):
    """An applicant whose estimate can't be worked out is listed, and so are the others."""
    run_sql(TOO_MUCH)
    before = referred_ids(faculty)
    applicant_id, token = join("applicant")
    later = join_with_conflict()
    ids = [enter(token, course("Elm", f"C{n}"))["id"] for n in range(1, 31)]
    enter(token, course("Elm", "failed"), grade="F")
    call(token, "GET", "/estimate", status=507)
    assert referred_ids(faculty) == referred_ids(faculty, limit=1) == before + [applicant_id, later]
    assert [each["waiting_course_ids"] for each in referred(faculty)][-2] == ids


# Each of 90,000 tries looks up the 8,000 catalog courses that are refused to the trail.
TOO_SLOW = """
    insert into catalog_course select 'W' || n, 'Art', 4 from generate_series(1, 8000) n;
    insert into equivalent (first_college, first_code, to_college, to_code)
    select 'FIR', 'C' || a, 'FIR', 'C' || b from generate_series(1, 300) a, generate_series(1, 300) b
    where a <> b;
    insert into equivalent (first_college, first_code, second_college, second_code, to_catalog)
    select 'FIR', 'C1', 'FIR', 'LAB', 'W' || n from generate_series(1, 8000) n;
    insert into refusal (college, code, catalog, reason, faculty_id)
    select 'FIR', 'C1', 'W' || n, 'No lab', 1 from generate_series(1, 8000) n;
    analyze equivalent, refusal, catalog_course"""


def no_estimate_in_time(faculty):
    """So is one whose estimate would take longer than a request may."""
    run_sql(TOO_SLOW)
    before = referred_ids(faculty)
    applicant_id, token = join("applicant")
    later = join_with_conflict()
    for code in ("C1", "C2", "C3"):
        enter(token, course("Fir", code))
    assert referred_ids(faculty) == before + [applicant_id, later]


def main():
    with running_server():
        _, office = join("admissions")
        _, faculty = join("faculty")
        enter_tables(office)

        lectures_without_labs(faculty)
        for seed, sizes in enumerate(itertools.product([3, 100], [0, 1, 150])):
            drawn_walls(faculty, seed, *sizes)
        run_sql(DECOYS)
        drawn_walls(faculty, 6, lectures=140, gap_count=150)
        no_estimate_at_all(faculty)
        no_estimate_in_time(faculty)


if __name__ == "__main__":
    main()
