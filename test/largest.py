#!/usr/bin/env python3
"""Runs the built server on the largest records that it allows, and on a table that explodes.

Each scene has its own applicant. The tables that several of them use are entered first, and a scene
says which it needs. Whatever else it enters starts at colleges that no other scene uses.
"""
from harness import accept, call, course, enter, join, list_course, running_server, timed

MAX_COURSES, MAX_TRANSFERS = 500, 1000


def enter_catalog(office):
    """Lists U0 to U499, which any scene may use."""
    for n in range(MAX_COURSES):
        list_course(office, f"U{n}")


def enter_chains(office):
    """Ash's Cn leads to Un by three equivalents."""
    for n in range(MAX_COURSES):
        accept(office, course("Ash", f"C{n}"), {"course": course("Birch", f"C{n}")})
        accept(office, course("Birch", f"C{n}"), {"course": course("Cedar", f"C{n}")})
        accept(office, course("Cedar", f"C{n}"), {"catalog": f"U{n}"})


HALVES = [course("Elm", "L"), course("Elm", "R")]


def enter_explosive_pair(office):
    """The HALVES make a pair, whose result can be U0 or either half again."""
    left, right = HALVES
    both = course("Elm", "B")
    accept(office, left, {"course": both}, right)
    for to in ({"course": left}, {"course": right}, {"catalog": "U0"}):
        accept(office, both, to)


def most_classes():
    """Each of the most classes allowed follows one of the chains."""
    _, token = join("applicant")
    for n in range(MAX_COURSES):
        enter(token, course("Ash", f"C{n}"))
    enter(token, course("Ash", "one more"), status=409)
    assert timed("most classes", token, "GET", "/estimate")["credits"] == 3 * MAX_COURSES


def most_transfers():
    """Each line starts a chain, but all are one class, since each comes from those before it."""
    _, token = join("applicant")
    ids = [enter(token, course("Ash", f"C{n}"))["id"] for n in range(MAX_COURSES)]
    links = [(a, b) for gap in (1, 2, 3) for a, b in zip(ids, ids[gap:])]
    for at, (a, b) in enumerate(links[: MAX_TRANSFERS + 1]):
        status = 201 if at < MAX_TRANSFERS else 409
        call(token, "POST", "/transfers", {"from_course_id": a, "to_course_id": b}, status)
    estimate = timed("most transfers", token, "GET", "/estimate")
    assert estimate["credits"] == 3
    assert all(line["originals"] == ids[:1] for line in estimate["courses"])


def explosive_pairs(office):
    """Each class can be a half of the explosive pair.

    This checks the whole list of referrals, so no scene before it may leave its applicant waiting.
    """
    applicant_id, token = join("applicant")
    for n in range(MAX_COURSES):
        accept(office, course("Fir", f"C{n}"), {"course": HALVES[n % 2]})
        enter(token, course("Fir", f"C{n}"))
    estimate = timed("explosive pairs", token, "GET", "/estimate")
    assert estimate["credits"] == 0
    assert all(line["outcome"] in ("referred", "unfinished") for line in estimate["courses"])

    _, faculty = join("faculty")
    queue = timed("referrals", faculty, "GET", "/referrals")["items"]
    assert [each["applicant"]["id"] for each in queue] == [applicant_id]

    referral = estimate["referrals"][0]
    class_ids = [each["id"] for each in referral["classes"]]
    approval = {"applicant_id": applicant_id, "catalog": "U0", "class_ids": class_ids}
    timed("approval", faculty, "POST", "/approvals", approval)
    assert call(token, "GET", "/estimate")["credits"] == 4


def most_partners(office):
    """Each class reaches half of 900 pairs, of which a third lead nowhere and a third are refused."""
    _, token = join("applicant")
    _, faculty = join("faculty")
    hub = course("Gum", "H")
    for n in range(900):
        to = {"catalog": f"U{n // 3}"} if n % 3 else {"course": course("Gum", "L")}
        accept(office, hub, to, course("Gum", f"P{n}"))
        if n % 3 == 1:
            refusal = {"course": course("Gum", f"P{n}"), "catalog": f"U{n // 3}", "reason": "No lab"}
            call(faculty, "POST", "/refusals", refusal)
    for n in range(MAX_COURSES):
        accept(office, course("Haw", f"C{n}"), {"course": hub})
        enter(token, course("Haw", f"C{n}"))
    useful = [course("GUM", f"P{n}") for n in range(2, 900, 3)]
    estimate = timed("most partners", token, "GET", "/estimate")
    assert all(line["needs_one_of"] == useful for line in estimate["courses"])


def most_details(office):
    """Of the most classes allowed, a quarter each qualify, fail, are too old and lack a partner."""
    _, token = join("applicant")
    for n in range(MAX_COURSES):
        start, middle = course("Ivy", f"C{n}"), course("Ivy", f"M{n}")
        partner = course("Ivy", f"P{n}") if n % 4 == 3 else None
        list_course(office, f"V{n}", min_grade="C")
        accept(office, start, {"course": middle}, from_year=1900)
        accept(office, middle, {"catalog": f"V{n}"}, partner, from_year=2000, to_year=2100)
        details = {"grade": "F" if n % 4 == 1 else "P", "year": 1999 if n % 4 == 2 else 2000}
        enter(token, start, system="quarter", **details)
    estimate = timed("most details", token, "GET", "/estimate")
    assert estimate["credits"] == 2 * MAX_COURSES // 4
    outcomes = ["awarded", "not_passed", "not_qualified", "needs_partner"]
    assert [line["outcome"] for line in estimate["courses"]] == outcomes * (MAX_COURSES // 4)


def explosive_old_pairs(office):
    """Classes that are too old for the explosive pair don't hold up one that follows a chain."""
    _, token = join("applicant")
    for n in range(MAX_COURSES - 1):
        accept(office, course("Jay", f"C{n}"), {"course": HALVES[n % 2]}, from_year=2020)
        enter(token, course("Jay", f"C{n}"), year=2019)
    enter(token, course("Ash", "C1"))
    estimate = timed("explosive old pairs", token, "GET", "/estimate")
    assert estimate["credits"] == 3 and estimate["referrals"] == []


def most_electives(office):
    """One class is awarded a course, and is also in a declined pair with each of the others."""
    applicant_id, token = join("applicant")
    hub = course("Koa", "H")
    accept(office, hub, {"catalog": "U0"})
    enter(token, hub, credits=100)
    for n in range(MAX_COURSES - 1):
        accept(office, hub, {"catalog": "U0"}, course("Koa", f"C{n}"))
        enter(token, course("Koa", f"C{n}"), credits=100)
    estimate = timed("most declined pairs", token, "GET", "/estimate")
    assert [each["elective_credits"] for each in estimate["declined"]] == [0] * (MAX_COURSES - 1)
    assert (estimate["credits"], estimate["total_credits"]) == (4, 100)

    # Now each of the others has a trail of its own too.
    for n in range(MAX_COURSES - 1):
        accept(office, course("Koa", f"C{n}"), {"catalog": "U0"})
    estimate = timed("most electives", token, "GET", "/estimate")
    assert [each["elective_credits"] for each in estimate["declined"]] == [100] * (MAX_COURSES - 1)
    assert (estimate["credits"], estimate["total_credits"]) == (4, 100 * MAX_COURSES)
    assert call(office, "GET", f"/applicants/{applicant_id}/estimate") == estimate


def main():
    with running_server():
        _, office = join("admissions")
        enter_catalog(office)
        enter_chains(office)
        enter_explosive_pair(office)

        most_classes()
        most_transfers()
        explosive_pairs(office)
        most_partners(office)
        most_details(office)
        explosive_old_pairs(office)
        most_electives(office)


if __name__ == "__main__":
    main()
