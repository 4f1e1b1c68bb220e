#!/usr/bin/env python3
"""Runs the built server on the largest records that it allows, and on a table that explodes."""
import http.client
import json
import os
import subprocess
import time

ADMIN = "an-admin-token-for-this-script"
MAX_COURSES, MAX_TRANSFERS = 500, 1000


def call(token, method, path, body=None, status=None):
    connection = http.client.HTTPConnection("127.0.0.1", int(os.environ["PORT"]), timeout=60)
    headers = {"authorization": f"Bearer {token}", "content-type": "application/json"}
    connection.request(method, path, None if body is None else json.dumps(body), headers)
    reply = connection.getresponse()
    text = reply.read()
    connection.close()
    expected = status or {"GET": 200, "POST": 201, "PUT": 204}[method]
    assert reply.status == expected, (method, path, reply.status, text[:300])
    return json.loads(text) if text else None


def timed(label, *request):
    began = time.monotonic()
    reply = call(*request)
    print(f"{label}: {time.monotonic() - began:.2f} s")
    return reply


def wait_until_up():
    for _ in range(300):
        try:
            return call(ADMIN, "GET", "/catalog")
        except ConnectionError:
            time.sleep(0.1)
    raise SystemExit("the server didn't start")


def join(role):
    account_id = call(ADMIN, "POST", "/accounts", {"name": role, "role": role})["id"]
    return account_id, call(ADMIN, "POST", f"/accounts/{account_id}/token")["token"]


def course(college, code):
    return {"college": college, "code": code}


def enter(token, where, status=None):
    return call(token, "POST", "/courses", {"course": where, "title": "é" * 200, "credits": 3}, status)


def accept(office, first, to, second=None):
    call(office, "POST", "/equivalents", {"first": first, "second": second, "to": to})


def most_classes(office):
    """Each of the most classes allowed has a trail of three equivalents."""
    _, token = join("applicant")
    for n in range(MAX_COURSES):
        call(office, "PUT", f"/catalog/U{n}", {"title": "Art", "credits": 4})
        accept(office, course("Ash", f"C{n}"), {"course": course("Birch", f"C{n}")})
        accept(office, course("Birch", f"C{n}"), {"course": course("Cedar", f"C{n}")})
        accept(office, course("Cedar", f"C{n}"), {"catalog": f"U{n}"})
        enter(token, course("Ash", f"C{n}"))
    enter(token, course("Ash", "one more"), 409)
    assert timed("most classes", token, "GET", "/estimate")["credits"] == 3 * MAX_COURSES


def most_transfers():
    """One class is on every line, and each line comes from the two or three before it."""
    _, token = join("applicant")
    ids = [enter(token, course("Ash", f"C{n}"))["id"] for n in range(MAX_COURSES)]
    links = [(a, b) for gap in (1, 2, 3) for a, b in zip(ids, ids[gap:])]
    for at, (a, b) in enumerate(links[: MAX_TRANSFERS + 1]):
        status = 201 if at < MAX_TRANSFERS else 409
        call(token, "POST", "/transfers", {"from_course_id": a, "to_course_id": b}, status)
    estimate = timed("most transfers", token, "GET", "/estimate")
    assert estimate["credits"] == 3
    assert all(line["originals"] == ids[:1] for line in estimate["courses"])


def explosive_pairs(office):
    """Any class can be either half of a pair, whose result can be either half again."""
    applicant_id, token = join("applicant")
    left, right, both = (course("Elm", code) for code in ("L", "R", "B"))
    accept(office, left, {"course": both}, right)
    for to in ({"course": left}, {"course": right}, {"catalog": "U0"}):
        accept(office, both, to)
    for n in range(MAX_COURSES):
        accept(office, course("Fir", f"C{n}"), {"course": (left, right)[n % 2]})
        enter(token, course("Fir", f"C{n}"))
    estimate = timed("explosive pairs", token, "GET", "/estimate")
    assert estimate["credits"] == 0
    assert all(line["outcome"] in ("referred", "unfinished") for line in estimate["courses"])

    _, faculty = join("faculty")
    queue = timed("referrals", faculty, "GET", "/referrals")["items"]
    assert [each["applicant"]["id"] for each in queue] == [applicant_id]

    referral = estimate["referrals"][0]
    class_ids = [each["id"] for each in referral["classes"]]
    approval = {"applicant_id": applicant_id, "catalog": "U0", "class_ids": class_ids}
    timed("approval", faculty, "POST", "/approvals", approval)
    assert call(token, "GET", "/estimate")["credits"] == 4


def most_partners(office):
    """Each class reaches half of 900 pairs, of which a third lead nowhere and a third are refused."""
    _, token = join("applicant")
    _, faculty = join("faculty")
    hub = course("Gum", "H")
    for n in range(900):
        to = {"catalog": f"U{n // 3}"} if n % 3 else {"course": course("Gum", "L")}
        accept(office, hub, to, course("Gum", f"P{n}"))
        if n % 3 == 1:
            refusal = {"course": course("Gum", f"P{n}"), "catalog": f"U{n // 3}", "reason": "No lab"}
            call(faculty, "POST", "/refusals", refusal)
    for n in range(MAX_COURSES):
        accept(office, course("Haw", f"C{n}"), {"course": hub})
        enter(token, course("Haw", f"C{n}"))
    useful = [course("GUM", f"P{n}") for n in range(2, 900, 3)]
    estimate = timed("most partners", token, "GET", "/estimate")
    assert all(line["needs_one_of"] == useful for line in estimate["courses"])


def main():
    server = subprocess.Popen([os.environ["PROGRAM"]], env={**os.environ, "ADMIN_TOKEN": ADMIN})
    try:
        wait_until_up()
        _, office = join("admissions")
        most_classes(office)
        most_transfers()
        explosive_pairs(office)
        most_partners(office)
    finally:
        server.terminate()
        server.wait()


if __name__ == "__main__":
    main()
