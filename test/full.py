#!/usr/bin/env python3
"""Fills the built server's memory, and checks that it still takes a decline, and a new owner."""
import http.client, json, os, subprocess

OWNER = {"name": "owner", "password": "a long password"}
NEW_OWNER = {"name": "owner2", "password": "a long password"}
RESEARCHER = {"name": "rae", "password": "a long password"}
token = ""


def send(method, path, body=None):
    headers = {"content-type": "application/json"}
    if token:
        headers["authorization"] = f"Bearer {token}"
    connection.request(method, path, None if body is None else json.dumps(body), headers)
    response = connection.getresponse()
    text = response.read()
    return response.status, json.loads(text) if text else None


def must(method, path, body=None):
    status, reply = send(method, path, body)
    assert status < 300, (method, path, status, reply)
    return reply


def call(source, outcome, notes="Please don't ring again."):
    return {"source": source, "sector": "ports", "outcome": outcome, "notes": notes}


def fill():
    line = "\U0001F600" * 200
    for _ in range(50_000):
        status, _ = send("POST", "/people", {"name": "Filler", "title": line, "organization": line})
        if status != 201:
            assert status == 507, status
            return
    raise AssertionError("the server never filled up")


def start(owner, memory):
    global connection
    env = dict(
        os.environ, OWNER_NAME=owner["name"], OWNER_PASSWORD=owner["password"], STET_MEMORY=memory)
    started = subprocess.Popen(
        [env["PROGRAM"]], env=env, stdout=subprocess.PIPE, stderr=open("server.log", "a"))
    assert started.stdout.readline(), "the server didn't start"
    connection = http.client.HTTPConnection("127.0.0.1", int(env["PORT"]), timeout=60)
    return started


server = start(OWNER, "64M")
try:
    first_owner = must("POST", "/login", OWNER)
    token = first_owner["token"]
    must("POST", "/colleagues", dict(RESEARCHER, role="researcher"))
    wanted = {"title": "CFO", "sectors": ["ports"], "experience": ["audit"]}
    search = "/searches/" + must("POST", "/searches", wanted)["id"]

    # A partner's small changes are let through anyway.
    token = must("POST", "/login", RESEARCHER)["token"]
    ada, bo, cy, di, ed = people = [
        must("POST", "/people", {"name": name})["id"] for name in ["Ada", "Bo", "Cy", "Di", "Ed"]]
    for person in people:
        must("PUT", f"{search}/sources/{person}", {"sectors": ["ports"]})
    missed = must("POST", f"{search}/calls", call(bo, "no_answer", notes=""))["id"]

    for person, method, path, body in [
        (ada, "POST", f"{search}/calls", call(ada, "declined")),
        (bo, "PUT", f"{search}/calls/{missed}", call(bo, "declined")),
        (cy, "POST", f"/people/{cy}/decline", None),
        (di, "POST", f"/people/{di}/merge", {"into": cy}),
    ]:
        fill()
        must(method, path, body)
        assert must("GET", f"/people/{person}")["has_declined"]

    assert [step["source"]["id"] for step in must("GET", f"{search}/next?limit=20")["calls"]] == [ed]

    # Other calls are still refused, and so is one that only repeats a decline.
    fill()
    assert send("POST", f"{search}/calls", call(ed, "answered"))[0] == 507
    assert send("POST", f"{search}/calls", call(ada, "declined"))[0] == 507

    # The store's reserve is only for small changes, so a long call needs the decline route.
    assert send("POST", f"{search}/calls", call(ed, "declined", notes="n" * 4000))[0] == 507
    assert must("POST", f"/people/{ed}/decline")["has_declined"]

    # An owner can't keep their account by filling the server. With under 112 MB, the library sets
    # none aside for logging in.
    server.kill()
    server.wait()
    server = start(OWNER, "112M")
    token = first_owner["token"]
    fill()
    server.kill()
    server.wait()
    server = start(NEW_OWNER, "112M")
    token = must("POST", "/login", NEW_OWNER)["token"]
    must("DELETE", f"/colleagues/{first_owner['id']}")
    assert send("POST", "/login", OWNER)[0] == 401
finally:
    server.kill()
