#!/usr/bin/env python3
"""Runs the built server on the largest records that it allows, and on a table that explodes."""
import http.client
import json
import os
import subprocess
import time

ADMIN = "an-admin-token-for-this-script"
MAX_COURSES, MAX_TRANSFERS = 500, 1000


def call(token, method, path, body=None, status=None):
    connection = http.client.HTTPConnection("127.0.0.1", int(os.environ["PORT"]), timeout=60)
    headers = {"authorization": f"Bearer {token}", "content-type": "application/json"}
    connection.request(method, path, None if body is None else json.dumps(body), headers)
    reply = connection.getresponse()
    text = reply.read()
    connection.close()
    expected = status or {"GET": 200, "POST": 201, "PUT": 204}[method]
    assert reply.status == expected, (method, path, reply.status, text[:300])
    return json.loads(text) if text else None


def timed(label, *request):
    began = time.monotonic()
    reply = call(*request)
    print(f"{label}: {time.monotonic() - began:.2f} s")
    return reply


def wait_until_up():
    for _ in range(300):
        try:
            return call(ADMIN, "GET", "/catalog")
        except ConnectionError:
            time.sleep(0.1)
    raise SystemExit("the server didn't start")


def join(role):
    account_id = call(ADMIN, "POST", "/accounts", {"name": role, "role": role})["id"]
    return account_id, call(ADMIN, "POST", f"/accounts/{account_id}/token")["token"]


def course(college, code):
    return {"college": college, "code": code}


def enter(token, where, status=None, **details):
    body = {"course": where, "title": "é" * 200, "credits": 3, **details}
    return call(token, "POST", "/courses", body, status)


def accept(office, first, to, second=None, **years):
    call(office, "POST", "/equivalents", {"first": first, "second": second, "to": to, **years})


def most_classes(office):
    """Each of the most classes allowed has a trail of three equivalents."""
    _, token = join("applicant")
    for n in range(MAX_COURSES):
        call(office, "PUT", f"/catalog/U{n}", {"title": "Art", "credits": 4})
        accept(office, course("Ash", f"C{n}"), {"course": course("Birch", f"C{n}")})
        accept(office, course("Birch", f"C{n}"), {"course": course("Cedar", f"C{n}")})
        accept(office, course("Cedar", f"C{n}"), {"catalog": f"U{n}"})
        enter(token, course("Ash", f"C{n}"))
    enter(token, course("Ash", "one more"), 409)
    assert timed("most classes", token, "GET", "/estimate")["credits"] == 3 * MAX_COURSES


def most_transfers():
    """One class is on every line, and each line comes from the two or three before it."""
    _, token = join("applicant")
    ids = [enter(token, course("Ash", f"C{n}"))["id"] for n in range(MAX_COURSES)]
    links = [(a, b) for gap in (1, 2, 3) for a, b in zip(ids, ids[gap:])]
    for at, (a, b) in enumerate(links[: MAX_TRANSFERS + 1]):
        status = 201 if at < MAX_TRANSFERS else 409
        call(token, "POST", "/transfers", {"from_course_id": a, "to_course_id": b}, status)
    estimate = timed("most transfers", token, "GET", "/estimate")
    assert estimate["credits"] == 3
    assert all(line["originals"] == ids[:1] for line in estimate["courses"])


def explosive_pairs(office):
    """Any class can be either half of a pair, whose result can be either half again."""
    applicant_id, token = join("applicant")
    left, right, both = (course("Elm", code) for code in ("L", "R", "B"))
    accept(office, left, {"course": both}, right)
    for to in ({"course": left}, {"course": right}, {"catalog": "U0"}):
        accept(office, both, to)
    for n in range(MAX_COURSES):
        accept(office, course("Fir", f"C{n}"), {"course": (left, right)[n % 2]})
        enter(token, course("Fir", f"C{n}"))
    estimate = timed("explosive pairs", token, "GET", "/estimate")
    assert estimate["credits"] == 0
    assert all(line["outcome"] in ("referred", "unfinished") for line in estimate["courses"])

    _, faculty = join("faculty")
    queue = timed("referrals", faculty, "GET", "/referrals")["items"]
    assert [each["applicant"]["id"] for each in queue] == [applicant_id]

    referral = estimate["referrals"][0]
    class_ids = [each["id"] for each in referral["classes"]]
    approval = {"applicant_id": applicant_id, "catalog": "U0", "class_ids": class_ids}
    timed("approval", faculty, "POST", "/approvals", approval)
    assert call(token, "GET", "/estimate")["credits"] == 4


def most_partners(office):
    """Each class reaches half of 900 pairs, of which a third lead nowhere and a third are refused."""
    _, token = join("applicant")
    _, faculty = join("faculty")
    hub = course("Gum", "H")
    for n in range(900):
        to = {"catalog": f"U{n // 3}"} if n % 3 else {"course": course("Gum", "L")}
        accept(office, hub, to, course("Gum", f"P{n}"))
        if n % 3 == 1:
            refusal = {"course": course("Gum", f"P{n}"), "catalog": f"U{n // 3}", "reason": "No lab"}
            call(faculty, "POST", "/refusals", refusal)
    for n in range(MAX_COURSES):
        accept(office, course("Haw", f"C{n}"), {"course": hub})
        enter(token, course("Haw", f"C{n}"))
    useful = [course("GUM", f"P{n}") for n in range(2, 900, 3)]
    estimate = timed("most partners", token, "GET", "/estimate")
    assert all(line["needs_one_of"] == useful for line in estimate["courses"])


def most_details(office):
    """Of the most classes allowed, a quarter each qualify, fail, are too old and lack a partner."""
    _, token = join("applicant")
    for n in range(MAX_COURSES):
        start, middle = course("Ivy", f"C{n}"), course("Ivy", f"M{n}")
        partner = course("Ivy", f"P{n}") if n % 4 == 3 else None
        call(office, "PUT", f"/catalog/V{n}", {"title": "Art", "credits": 4, "min_grade": "C"})
        accept(office, start, {"course": middle}, from_year=1900)
        accept(office, middle, {"catalog": f"V{n}"}, partner, from_year=2000, to_year=2100)
        details = {"grade": "F" if n % 4 == 1 else "P", "year": 1999 if n % 4 == 2 else 2000}
        enter(token, start, system="quarter", **details)
    estimate = timed("most details", token, "GET", "/estimate")
    assert estimate["credits"] == 2 * MAX_COURSES // 4
    outcomes = ["awarded", "not_passed", "not_qualified", "needs_partner"]
    assert [line["outcome"] for line in estimate["courses"]] == outcomes * (MAX_COURSES // 4)


def explosive_old_pairs(office):
    """Pairs that explode, but not for classes this old, don't hold up another class's award."""
    _, token = join("applicant")
    for n in range(MAX_COURSES - 1):
        half = course("Elm", "LR"[n % 2])
        accept(office, course("Jay", f"C{n}"), {"course": half}, from_year=2020)
        enter(token, course("Jay", f"C{n}"), year=2019)
    enter(token, course("Ash", "C1"))
    estimate = timed("explosive old pairs", token, "GET", "/estimate")
    assert estimate["credits"] == 3 and estimate["referrals"] == []


def most_electives(office):
    """One class is awarded a course, and is also in a declined pair with each of the others."""
    applicant_id, token = join("applicant")
    hub = course("Koa", "H")
    accept(office, hub, {"catalog": "U0"})
    enter(token, hub, credits=100)
    for n in range(MAX_COURSES - 1):
        accept(office, hub, {"catalog": "U0"}, course("Koa", f"C{n}"))
        enter(token, course("Koa", f"C{n}"), credits=100)
    estimate = timed("most declined pairs", token, "GET", "/estimate")
    assert [each["elective_credits"] for each in estimate["declined"]] == [0] * (MAX_COURSES - 1)
    assert (estimate["credits"], estimate["total_credits"]) == (4, 100)

    # Now each of the others has a trail of its own too.
    for n in range(MAX_COURSES - 1):
        accept(office, course("Koa", f"C{n}"), {"catalog": "U0"})
    estimate = timed("most electives", token, "GET", "/estimate")
    assert [each["elective_credits"] for each in estimate["declined"]] == [100] * (MAX_COURSES - 1)
    assert (estimate["credits"], estimate["total_credits"]) == (4, 100 * MAX_COURSES)
    assert call(office, "GET", f"/applicants/{applicant_id}/estimate") == estimate


def main():
    server = subprocess.Popen([os.environ["PROGRAM"]], env={**os.environ, "ADMIN_TOKEN": ADMIN})
    try:
        wait_until_up()
        _, office = join("admissions")
        most_classes(office)
        most_transfers()
        explosive_pairs(office)
        most_partners(office)
        most_details(office)
        explosive_old_pairs(office)
        most_electives(office)
    finally:
        server.terminate()
        server.wait()


if __name__ == "__main__":
    main()
