"""What the scripts in this folder share. It starts the built server, and makes requests of it."""
import contextlib
import http.client
import json
import os
import subprocess
import time

ADMIN = "an-admin-token-for-the-scripts"


@contextlib.contextmanager
def running_server(**settings):
    """Runs the server on the script's own empty database, until the block ends."""
    environment = {**os.environ, "ADMIN_TOKEN": ADMIN, **settings}
    server = subprocess.Popen([os.environ["PROGRAM"]], env=environment)
    try:
        wait_until_up()
        yield
    finally:
        server.terminate()
        server.wait()


def wait_until_up():
    for _ in range(300):
        try:
            return call(ADMIN, "GET", "/catalog")
        except ConnectionError:
            time.sleep(0.1)
    raise SystemExit("the server didn't start")


def run_sql(statements):
    subprocess.run(["psql", "-qc", statements, os.environ["DATABASE_URL"]], check=True)


def call(token, method, path, body=None, status=None, key=None):
    """Returns the reply's JSON. The request has to succeed, unless `status` says how it fails."""
    connection = http.client.HTTPConnection("127.0.0.1", int(os.environ["PORT"]), timeout=60)
    headers = {"authorization": f"Bearer {token}", "content-type": "application/json"}
    if key is not None:
        headers["idempotency-key"] = key
    connection.request(method, path, None if body is None else json.dumps(body), headers)
    reply = connection.getresponse()
    text = reply.read()
    connection.close()
    expected = status or {"GET": 200, "POST": 201, "PUT": 204, "DELETE": 204}[method]
    assert reply.status == expected, (method, path, reply.status, text[:300])
    return json.loads(text) if text else None


def timed(label, *request, max_seconds=None):
    """Makes a call, and prints how long it took."""
    began = time.monotonic()
    reply = call(*request)
    took = time.monotonic() - began
    print(f"{label}: {took:.2f} s")
    assert max_seconds is None or took < max_seconds, (label, took)
    return reply


def join(role):
    """Returns a new account's id and its token."""
    account_id = call(ADMIN, "POST", "/accounts", {"name": role, "role": role})["id"]
    return account_id, call(ADMIN, "POST", f"/accounts/{account_id}/token")["token"]


def course(college, code):
    return {"college": college, "code": code}


def list_course(office, code, **details):
    call(office, "PUT", f"/catalog/{code}", {"title": "Art", "credits": 4, **details})


def accept(office, first, to, second=None, **years):
    call(office, "POST", "/equivalents", {"first": first, "second": second, "to": to, **years})


def enter(token, where, status=None, key=None, **details):
    """Enters a course of 3 credits, with the longest title that's allowed."""
    body = {"course": where, "title": "é" * 200, "credits": 3, **details}
    return call(token, "POST", "/courses", body, status, key)
