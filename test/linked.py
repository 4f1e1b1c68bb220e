#!/usr/bin/env python3
"""Runs the built server on a large table whose subjects all lead to each other."""
import os
import subprocess
import time

from largest import ADMIN, accept, call, course, enter, join, wait_until_up

# Fifty colleges teach 300 subjects, which makes 45,900 equivalents.
TABLE = """
    insert into catalog_course select 'U' || n, 'Art', 4 from generate_series(0, 299) n;
    insert into equivalent (first_college, first_code, to_college, to_code)
    select 'C' || c, 'S' || n, 'C' || (c + ahead) % 50, 'S' || n
    from generate_series(0, 299) n, generate_series(0, 49) c, generate_series(1, 3) ahead;
    insert into equivalent (first_college, first_code, to_college, to_code)
    select 'C0', 'S' || n, 'C0', 'S' || (n + 1) % 300 from generate_series(0, 299) n;
    insert into equivalent (first_college, first_code, to_catalog, from_year)
    select 'C1', 'S' || n, 'U' || n, 2000 from generate_series(0, 299) n;
    insert into equivalent (first_college, first_code, second_college, second_code, to_college, to_code)
    select 'C0', 'LEC' || n, 'C0', 'LAB' || n, 'C0', 'S' || n from generate_series(0, 299) n;
    insert into refusal (college, code, catalog, reason, faculty_id)
    select 'C10', 'S' || n, 'U' || n, 'No lab', 1 from generate_series(0, 299) n;
    analyze equivalent, refusal, catalog_course"""


def run_sql(statements):
    subprocess.run(["psql", "-qc", statements, os.environ["DATABASE_URL"]], check=True)


def estimate_within(seconds, token):
    began = time.monotonic()
    estimate = call(token, "GET", "/estimate")
    took = time.monotonic() - began
    print(f"estimate: {took:.2f} s")
    assert took < seconds, took
    return estimate


def referred_ids(staff, limit=100):
    ids, after = [], ""
    while True:
        page = call(staff, "GET", f"/referrals?limit={limit}&after={after}")
        ids += [each["applicant"]["id"] for each in page["items"]]
        after = page.get("next")
        if not after:
            return ids


def join_with_conflict():
    applicant_id, token = join("applicant")
    enter(token, course("Ash", "K"))
    return applicant_id


def lectures_without_labs(office):
    """Refusals that don't change the answer don't hold it up."""
    earlier = join_with_conflict()
    _, token = join("applicant")
    later = join_with_conflict()
    ids = [enter(token, course("C0", f"LEC{n}"))["id"] for n in range(40)]
    for year, outcome in ((None, "no_equivalent"), (1999, "no_equivalent"), (2020, "needs_partner")):
        for each in ids:
            call(token, "PUT", f"/courses/{each}/details", {"year": year})
        estimate = estimate_within(3, token)
        assert [estimate[each] for each in ("credits", "elective_credits", "total_credits")] == [0] * 3
        assert [line["outcome"] for line in estimate["courses"]] == [outcome] * 40
        assert referred_ids(office) == referred_ids(office, limit=1) == [earlier, later]


def main():
    server = subprocess.Popen([os.environ["PROGRAM"]], env={**os.environ, "ADMIN_TOKEN": ADMIN})
    try:
        wait_until_up()
        _, office = join("admissions")
        run_sql(TABLE)
        for code in ("U0", "U1"):
            accept(office, course("Ash", "K"), {"catalog": code})
        lectures_without_labs(office)
    finally:
        server.terminate()
        server.wait()


if __name__ == "__main__":
    main()
