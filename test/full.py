#!/usr/bin/env python3
"""Fills the built server's memory, and checks that it still takes a decline, and a new owner."""
from built_server import OWNER, Server

NEW_OWNER = {"name": "owner2", "password": "a long password"}
RESEARCHER = {"name": "rae", "password": "a long password"}
server = Server()
send = server.send


def call(source, outcome, notes="Please don't ring again."):
    return {"source": source, "sector": "ports", "outcome": outcome, "notes": notes}


def fill():
    line = "\U0001F600" * 200
    filler = {"name": "Filler", "title": line, "organization": line}
    for _ in range(50_000):
        status, _ = server.request("POST", "/people", filler)
        if status != 201:
            assert status == 507, status
            return
    raise AssertionError("the server never filled up")


with server:
    server.start(STET_MEMORY="64M")
    first_owner = server.log_in(OWNER)
    send("POST", "/colleagues", dict(RESEARCHER, role="researcher"), 201)
    wanted = {"title": "CFO", "sectors": ["ports"], "experience": ["audit"]}
    search = "/searches/" + send("POST", "/searches", wanted, 201)["id"]

    # A partner's small changes are let through anyway.
    server.log_in(RESEARCHER)
    names = ["Ada", "Bo", "Cy", "Di", "Ed"]
    ada, bo, cy, di, ed = people = [
        send("POST", "/people", {"name": name}, 201)["id"] for name in names]
    for person in people:
        send("PUT", f"{search}/sources/{person}", {"sectors": ["ports"]}, 204)
    missed = send("POST", f"{search}/calls", call(bo, "no_answer", notes=""), 201)["id"]

    for person, method, path, body, status in [
        (ada, "POST", f"{search}/calls", call(ada, "declined"), 201),
        (bo, "PUT", f"{search}/calls/{missed}", call(bo, "declined"), 200),
        (cy, "POST", f"/people/{cy}/decline", None, 200),
        (di, "POST", f"/people/{di}/merge", {"into": cy}, 200),
    ]:
        fill()
        send(method, path, body, status)
        assert send("GET", f"/people/{person}")["has_declined"]

    assert [step["source"]["id"] for step in send("GET", f"{search}/next?limit=20")["calls"]] == [ed]

    # Other calls are still refused, and so is one that only repeats a decline.
    fill()
    send("POST", f"{search}/calls", call(ed, "answered"), 507)
    send("POST", f"{search}/calls", call(ada, "declined"), 507)

    # The store's reserve is only for small changes, so a long call needs the decline route.
    send("POST", f"{search}/calls", call(ed, "declined", notes="n" * 4000), 507)
    assert send("POST", f"/people/{ed}/decline")["has_declined"]

    # An owner can't keep their account by filling the server. With under 112 MB, the library sets
    # none aside for logging in.
    server.start(STET_MEMORY="112M")
    server.token = first_owner["token"]
    fill()
    server.start(NEW_OWNER, STET_MEMORY="112M")
    server.log_in(NEW_OWNER)
    send("DELETE", f"/colleagues/{first_owner['id']}", status=204)
    send("POST", "/login", OWNER, 401)
