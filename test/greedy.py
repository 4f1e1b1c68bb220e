#!/usr/bin/env python3
"""Runs the built server with little memory, and has applicants ask too much of it."""
from concurrent.futures import ThreadPoolExecutor

from harness import call, course, enter, join, run_sql, running_server

COLLEGES, SUBJECTS = 50, 10
MAX_CHANGES = 5000

# Each college accepts every other's course in each subject, which makes 24,500 equivalents.
TABLE = f"""
    insert into catalog_course select 'U' || s, 'Art', 4 from generate_series(1, {SUBJECTS}) s;
    insert into equivalent (first_college, first_code, to_catalog)
    select 'COLLEGE 2', 'S' || s, 'U' || s from generate_series(1, {SUBJECTS}) s;
    insert into equivalent (first_college, first_code, to_college, to_code)
    select 'COLLEGE ' || a, 'S' || s, 'COLLEGE ' || b, 'S' || s
    from generate_series(1, {SUBJECTS}) s, generate_series(1, {COLLEGES}) a,
      generate_series(1, {COLLEGES}) b
    where a <> b;
    analyze"""


def join_with_courses():
    _, token = join("applicant")
    for subject in range(1, SUBJECTS + 1):
        enter(token, course("College 1", f"S{subject}"))
    return token


def credits_of(token):
    return call(token, "GET", "/estimate")["credits"]


def at_once(tokens):
    with ThreadPoolExecutor(len(tokens)) as pool:
        credits = list(pool.map(credits_of, tokens))
    assert credits == [3 * SUBJECTS] * len(tokens), credits


def many_estimates():
    """Memory doesn't run out, whether one applicant sends them all or many send one each."""
    run_sql(TABLE)
    tokens = [join_with_courses() for _ in range(64)]
    at_once(tokens[:1] * 56 + tokens[1:9])
    at_once(tokens)


def many_changes():
    """Each change keeps its key for a day, even if its course is gone."""
    _, token = join("applicant")
    art = course("College 1", "A")
    for n in range(MAX_CHANGES // 2):
        added = enter(token, art, key=f"add-{n}")
        call(token, "DELETE", f"/courses/{added['id']}", key=f"remove-{n}")

    for path in ("/courses", "/transfers"):
        call(token, "POST", path, {}, status=429)
        call(token, "DELETE", f"{path}/1", status=429)

    assert credits_of(token) == 0
    _, other = join("applicant")
    enter(other, art)


def main():
    with running_server(STET_MEMORY="160M"):
        many_estimates()
        many_changes()


if __name__ == "__main__":
    main()
