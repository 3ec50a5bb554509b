#!/usr/bin/env python3
"""Fills a bill to every limit, and times each route on it. It takes several minutes.

Usage: slow/largest.py PROGRAM PORT [cap|discount|combine|bill|task|rate|listed] [escaped] [described]

With `escaped`, ids, names and descriptions are filled with characters that JSON has to escape.
With `described`, each discount, write-down and cap has the longest description.
"""
import http.client
import json
import random
import subprocess
import sys
import tempfile
import time

program, port = sys.argv[1], int(sys.argv[2])
kind = sys.argv[3] if len(sys.argv) > 3 else "cap"
is_escaped, is_described = "escaped" in sys.argv[4:], "described" in sys.argv[4:]
headers = {"content-type": "application/json"}
slowest = {}


def call(method, path, status, body=None):
    connection = http.client.HTTPConnection("127.0.0.1", port, timeout=60)
    began = time.monotonic()
    connection.request(method, path, None if body is None else json.dumps(body), headers)
    reply = connection.getresponse()
    text = reply.read()
    route = f"{method} {path.rsplit('/', 1)[1]}"
    slowest[route] = max(slowest.get(route, 0), time.monotonic() - began)
    assert reply.status == status, (route, reply.status, text[:200])
    return json.loads(text, parse_float=lambda number: int(number.replace(".", ""))) if text else None


def entry_id(number):
    return str(number).ljust(64, '"') if is_escaped else f"{number:064}"


def task(number):
    return f"{number % 2000 if kind == 'task' else 0:T>200}"


def lawyer(number):
    name = f"Lawyer {number if kind in ['rate', 'listed'] else number % 50}"
    return name.ljust(200, '"' if is_escaped else "x")


def description(number):
    return str(number).ljust(2000, '"' if is_escaped else "x")


def entry(number):
    return {
        "id": entry_id(number),
        "date": "2027-01-04",
        "lawyer": lawyer(number),
        "task": task(number),
        "hours": 1000,
        "rate": 100_000,
        "description": description(number),
    }


def instruction(number):
    named = [entry_id(each) for each in random.sample(range(10_000), 200)]

    # Four entries of its own already fill such a cap, so all 2,000 are listed on the statement.
    filled = [entry_id(each) for each in [*range(4 * number, 4 * number + 4), *range(9804, 10_000)]]
    action = {
        "cap": {"type": "cap", "on": {"entries": named}, "amount": (3800 - number) * 5_000_000},
        "discount": {"type": "discount", "on": {"entries": named}, "percent": 5},
        "combine": {"type": "combine", "entries": named, "description": "y" * 2000},
        "bill": {"type": "write_down", "on": "bill", "amount": number},
        "task": {"type": "write_down", "on": {"task": task(number)}, "amount": 1000},
        "rate": {"type": "set_rate", "lawyer": lawyer(number), "rate": number},
        "listed": {"type": "cap", "on": {"entries": filled}, "amount": 400_000_000},
    }[kind]
    if is_described and "on" in action:
        action["description"] = description(number)
    return action


def fill_and_read():
    login = {"name": "ann", "password": "a long password"}
    headers["authorization"] = "Bearer " + call("POST", "/join", 200, login)["token"]
    opening = {"client": "Acme", "matter": "Acme v. Bolt", "responsible_partner": "ann"}
    bill = "/bills/" + call("POST", "/bills", 201, opening)["id"]
    for first in range(0, 10_000, 250):
        batch = [entry(number) for number in range(first, first + 250)]
        call("POST", f"{bill}/entries", 201, {"entries": batch})
    for number in range(2000):
        call("POST", f"{bill}/instructions", 201, instruction(number))
    assert call("POST", f"{bill}/instructions", 409, instruction(0))["error"] == "bill_full"

    _, _, client, shares, trace, statement = (
        call("GET", f"{bill}/{report}", 200)
        for report in ["entries", "instructions", "client", "shares", "trace", "statement"]
    )
    assert sum(share["credited"] for share in shares["shares"]) == client["total"]
    assert sum(step["amount"] for step in trace["reductions"]) == 10**14 - client["total"]
    lines = [line for section in statement["tasks"] for line in section["lines"]]
    for parts in [lines, statement["summary"]]:
        assert sum(part["amount"] for part in parts) == statement["subtotal"]
    taken = [reduction["amount"] for reduction in statement["reductions"]]
    assert statement["subtotal"] - sum(taken) == statement["total"] == client["total"]
    assert kind != "listed" or len(taken) == 2000
    assert all(("description" in each) == is_described for each in statement["reductions"])
    call("POST", f"{bill}/instructions/2000/overrule", 204)

    # These contradict each other, so they're held.
    status = 409 if kind in ["discount", "bill"] else 204
    call("POST", f"{bill}/approve", status, {"revision": client["revision"] + 1})


random.seed(1)
with tempfile.TemporaryDirectory() as data:
    settings = {"PORT": str(port), "DATA": data}
    server = subprocess.Popen([program], env=settings, stdout=subprocess.PIPE, stderr=subprocess.DEVNULL)
    try:
        server.stdout.readline()
        fill_and_read()
    finally:
        server.terminate()
        server.wait()

for route, seconds in slowest.items():
    print(f"{route}: at most {seconds:.2f} s")
