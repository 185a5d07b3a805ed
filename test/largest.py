#!/usr/bin/env python3
"""Fills a search, its bars and a person to their limits, and runs the built server's routes on them."""
import json, os, random, re, sys, time, urllib.request
from concurrent.futures import ThreadPoolExecutor
from unittest.mock import ANY
from built_server import OWNER, Server

CALLS, SUGGESTIONS, STARTERS, RULINGS, BARS = 2000, 50, 500, 2000, 200
PEOPLE = int(os.environ.get("PEOPLE", 5000))  # Set it to 199799 to fill the directory too.
LABEL_SIZE = 50  # This brings each call close to the largest body.
SECTORS = [f"sector {n}".ljust(LABEL_SIZE, ".") for n in range(20)]
EXPERIENCE = [f"experience {n}".ljust(LABEL_SIZE, ".") for n in range(20)]
GROUP = "Société Générale des Quais et des Entrepôts " * 4  # This leaves room for a number.
server = Server()
send = server.send


def timed(method, path, body=None, status=200):
    began = time.monotonic()
    reply = send(method, path, body, status)
    route = re.sub("[0-9a-f]{32}", ":id", path)
    print(f"{time.monotonic() - began:6.2f} s  {method} {route}", file=sys.stderr)
    return reply


def get_alone(path):
    """Uses a connection of its own, so that several can run at once."""
    request = urllib.request.Request(
        f"http://127.0.0.1:{os.environ['PORT']}{path}",
        headers={"authorization": f"Bearer {server.token}"})
    with urllib.request.build_opener(urllib.request.ProxyHandler({})).open(request) as response:
        return json.load(response)


def new_call(source, number):
    named = [
        {"person": person, "experience": EXPERIENCE} for person in rng.sample(people, SUGGESTIONS)]
    sector = SECTORS[0] if number % 4 else rng.choice(SECTORS)
    return {"source": source, "sector": sector, "outcome": "answered",
            "suggestions": named, "notes": "n" * 4000}


def largest_person():
    """Merges 100 entries, full of addresses that can be read many ways. All such people are alike."""
    line = "\U0001F600" * 200
    ids = []
    for entry in range(100):
        email = "–".join(f"{chr(0x4E00 + entry)}@{chr(0x4E00 + n)}.x" for n in range(33))
        details = {"name": chr(0x4E00 + entry) * 120, "title": line, "organization": line,
                   "email": email, "phone": "\U0001D7D7" * 200}
        ids.append(send("POST", "/people", details, 201)["id"])
        send("POST", f"/people/{ids[-1]}/merge", {"into": ids[0]})
    return ids[0]


def full_list(first, level):
    """Bars a part of the group each, in a body that's close to the largest."""
    return {"organizations": [
        {"name": f"{GROUP}{n}", "level": level, "reason": f"{n}".ljust(200, "."),
         "until": "9999-12-31", "except": people[:125]} for n in range(first, first + BARS)]}


def check_referees(report, no_contact=()):
    """Everyone vouched for every kind, so the referees are the earliest who may be contacted."""
    assert len(report["candidates"]) == 200
    for candidate in report["candidates"]:
        sources = [one for one in sources_of[candidate["person"]["id"]] if one not in no_contact]
        shown = [(one["source"]["id"], one["experience"]) for one in candidate["referees"]]
        assert shown == [(source, EXPERIENCE) for source in sources[:3]]


def check_bars():
    """Fills both lists and the rulings, and runs each report."""
    timed("PUT", "/off-limits", full_list(0, "no_contact"))
    timed("PUT", f"{search}/off-limits", full_list(BARS, "source_only"))
    assert timed("GET", "/off-limits") == full_list(0, "no_contact")
    ruling = {"level": "source_only", "reason": "r" * 200}
    for person in people[-RULINGS:]:
        send("PUT", f"{search}/ruled-out/{person}", ruling, 204)
    send("PUT", f"{search}/ruled-out/{people[0]}", ruling, 409)
    timed("PUT", f"{search}/ruled-out/{people[-1]}", ruling, 204)

    known = {*people[:STARTERS], *sources_of}
    listed = {person for n, person in enumerate(people) if n >= 125 and n % 1000 < 2 * BARS}
    barred = sorted(listed & known | {*people[-RULINGS:]})
    report = timed("GET", f"{search}/barred?limit=200")
    assert report["total"] == len(barred)
    assert [one["person"] for one in report["barred"]] == barred[:200]
    report = timed("GET", f"{search}/candidates?limit=200")
    assert report["total"] == len({*sources_of} - {*barred})
    check_referees(report, {one for n, one in enumerate(people) if n >= 125 and n % 1000 < BARS})
    assert len(timed("GET", f"{search}/next?limit=20")["calls"]) == 20
    assert timed("GET", f"{search}/coverage") == coverage | {"circles": ANY}
    timed("DELETE", f"{search}/ruled-out/{people[-1]}", status=204)


rng = random.Random(1)
with server:
    server.start()
    server.log_in(OWNER)
    wanted = {"title": "CFO", "sectors": SECTORS, "experience": EXPERIENCE}
    search = "/searches/" + send("POST", "/searches", wanted, 201)["id"]
    people = [
        send("POST", "/people", {"name": f"Person {n}", "organization": f"{GROUP}{n % 1000} {n}"},
             201)["id"] for n in range(PEOPLE)]
    for person in people[:STARTERS]:
        send("PUT", f"{search}/sources/{person}", {"sectors": SECTORS}, 204)
    send("PUT", f"{search}/sources/{people[STARTERS]}", {"sectors": SECTORS}, 409)

    sources_of, source = {}, people[0]
    for number in range(CALLS):
        call = new_call(source, number)
        last = send("POST", f"{search}/calls", call, 201)["id"]
        for named in call["suggestions"]:
            if named["person"] != source:
                sources_of.setdefault(named["person"], {})[source] = True  # A dict keeps its order.
        source = people[number + 1] if number < 40 else call["suggestions"][0]["person"]
    timed("POST", f"{search}/calls", new_call(people[0], 0), 409)

    server.kill()
    server.start()

    listed = timed("GET", f"{search}/candidates?limit=200")
    assert listed["total"] == len(sources_of)
    for candidate in listed["candidates"]:
        assert candidate["recommendations"] == len(sources_of[candidate["person"]["id"]])
    check_referees(listed)
    coverage = timed("GET", f"{search}/coverage")
    assert len(coverage["sectors"]) == 20
    assert len(timed("GET", f"{search}/next?limit=20")["calls"]) == 20
    with ThreadPoolExecutor(4) as researchers:
        advice = list(researchers.map(get_alone, [f"{search}/next"] * 4))
    assert all(each == advice[0] for each in advice)
    check_bars()
    assert timed("GET", f"{search}/calls?limit=200")["calls"]
    timed("PUT", f"{search}/calls/{last}", call)
    timed("DELETE", f"{search}/calls/{last}", status=204)
    stranger = send("POST", "/people", {"name": "A stranger"}, 201)["id"]
    timed("POST", f"{search}/calls", new_call(stranger, 0), 409)

    declined, namesake = largest_person(), largest_person()
    timed("POST", f"/people/{declined}/decline")
    assert len(timed("GET", f"/people/{namesake}")["merged"]) == 99
    marked = timed("POST", f"/people/{namesake}/namesake", {"of": declined})
    assert "resembles_declined" not in marked

    # Everyone comes to have the name of someone who declined.
    for person in people[1:]:
        send("PUT", f"/people/{person}", {"name": "Person 0"})
    send("POST", f"/people/{people[0]}/decline")
    send("POST", f"{search}/calls", call, 201)  # This puts back the one that was deleted.
    held_back = sorted({*people[:STARTERS], *sources_of} - {people[0]})
    report = timed("GET", f"{search}/coverage")
    assert report["held_back_total"] == len(held_back)
    assert [held["person"] for held in report["held_back"]] == held_back[:50]

    server.process.terminate()
    assert server.process.wait(20) == 0, "the server didn't stop cleanly"
