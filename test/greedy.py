#!/usr/bin/env python3
"""Runs the built server with little memory, and has applicants ask too much of it."""
import collections
import http.client
import json
import os
import subprocess
import time
from concurrent.futures import ThreadPoolExecutor

ADMIN = "an-admin-token-for-this-script"
COLLEGES, SUBJECTS = 50, 10
MAX_CHANGES = 5000

# Each college accepts every other's course in each subject, which makes 24,500 equivalents.
TABLE = f"""
    insert into catalog_course select 'U' || s, 'Art', 4 from generate_series(1, {SUBJECTS}) s;
    insert into equivalent (first_college, first_code, to_catalog)
    select 'COLLEGE 2', 'S' || s, 'U' || s from generate_series(1, {SUBJECTS}) s;
    insert into equivalent (first_college, first_code, to_college, to_code)
    select 'COLLEGE ' || a, 'S' || s, 'COLLEGE ' || b, 'S' || s
    from generate_series(1, {SUBJECTS}) s, generate_series(1, {COLLEGES}) a,
      generate_series(1, {COLLEGES}) b
    where a <> b;
    analyze"""


def send(token, method, path, body=None, key=None):
    """Returns the status, and the body's JSON."""
    connection = http.client.HTTPConnection("127.0.0.1", int(os.environ["PORT"]), timeout=60)
    headers = {"authorization": f"Bearer {token}", "content-type": "application/json"}
    if key is not None:
        headers["idempotency-key"] = key
    connection.request(method, path, None if body is None else json.dumps(body), headers)
    reply = connection.getresponse()
    text = reply.read()
    connection.close()
    return reply.status, json.loads(text) if text else None


def wait_until_up():
    for _ in range(300):
        try:
            return send(ADMIN, "GET", "/catalog")
        except ConnectionError:
            time.sleep(0.1)
    raise SystemExit("the server didn't start")


def join():
    _, account = send(ADMIN, "POST", "/accounts", {"name": "Ann", "role": "applicant"})
    return send(ADMIN, "POST", f"/accounts/{account['id']}/token")[1]["token"]


def enter(token, code, key=None):
    body = {"course": {"college": "College 1", "code": code}, "title": "Art", "credits": 3}
    return send(token, "POST", "/courses", body, key)


def join_with_courses():
    token = join()
    for subject in range(1, SUBJECTS + 1):
        assert enter(token, f"S{subject}")[0] == 201
    return token


def estimate(token):
    status, reply = send(token, "GET", "/estimate")
    return status, reply.get("credits")


def at_once(tokens):
    with ThreadPoolExecutor(len(tokens)) as pool:
        replies = collections.Counter(pool.map(estimate, tokens))
    assert replies == {(200, 3 * SUBJECTS): len(tokens)}, replies


def many_estimates():
    """Memory doesn't run out, whether one applicant sends them all or many send one each."""
    subprocess.run(["psql", "-qc", TABLE, os.environ["DATABASE_URL"]], check=True)
    tokens = [join_with_courses() for _ in range(64)]
    at_once(tokens[:1] * 56 + tokens[1:9])
    at_once(tokens)


def many_changes():
    """Each change keeps its key for a day, even if its course is gone."""
    token = join()
    for n in range(MAX_CHANGES // 2):
        status, added = enter(token, "A", f"add-{n}")
        assert status == 201, (n, status)
        assert send(token, "DELETE", f"/courses/{added['id']}", key=f"remove-{n}")[0] == 204

    for path in ("/courses", "/transfers"):
        for method, target in (("POST", path), ("DELETE", f"{path}/1")):
            status, _ = send(token, method, target, {} if method == "POST" else None)
            assert status == 429, (method, target, status)

    assert estimate(token) == (200, 0)
    assert enter(join(), "A")[0] == 201


def main():
    settings = {**os.environ, "ADMIN_TOKEN": ADMIN, "STET_MEMORY": "160M"}
    server = subprocess.Popen([os.environ["PROGRAM"]], env=settings)
    try:
        wait_until_up()
        many_estimates()
        many_changes()
    finally:
        server.terminate()
        server.wait()


if __name__ == "__main__":
    main()
