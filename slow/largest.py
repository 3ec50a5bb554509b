#!/usr/bin/env python3
"""Fills a bill to every limit, and times each route on it. It takes several minutes.

Usage: slow/largest.py PROGRAM PORT [cap|discount|combine|bill|task|rate|listed] [OPTION...]

With `escaped`, ids, names and descriptions are filled with characters that JSON has to escape.
With `stored`, ids and names are filled with U+0001, which takes three times the JSON. Only a bill
that's already stored can have that, so an earlier commit is built to fill it. That needs git and stet.
With `described`, each discount, write-down and cap has the longest description.
"""
import contextlib
import http.client
import json
import pathlib
import random
import subprocess
import sys
import tempfile
import time

# The last version that accepted control characters in ids and names.
EARLIER_COMMIT = "c699851b841753a058f86fbb7a25d5f27d6f9922"

program, port = sys.argv[1], int(sys.argv[2])
kind = sys.argv[3] if len(sys.argv) > 3 else "cap"
is_stored, is_described = "stored" in sys.argv[4:], "described" in sys.argv[4:]
is_escaped = is_stored or "escaped" in sys.argv[4:]
headers = {"content-type": "application/json"}
slowest = {}


def call(method, path, status, body=None):
    connection = http.client.HTTPConnection("127.0.0.1", port, timeout=60)
    began = time.monotonic()
    connection.request(method, path, None if body is None else json.dumps(body), headers)
    reply = connection.getresponse()
    text = reply.read()
    route = f"{method} {path.rsplit('/', 1)[1]}"
    slowest[route] = max(slowest.get(route, 0), time.monotonic() - began)
    assert reply.status == status, (route, reply.status, text[:200])
    return json.loads(text, parse_float=lambda number: int(number.replace(".", ""))) if text else None


def entry_id(number):
    if is_stored:
        # With any more escapes, a list of 200 wouldn't fit in a request.
        digits = 17 if is_described or kind == "combine" else 14
        return f"{number:0{digits}}".ljust(64, "\x01")
    return str(number).ljust(64, '"') if is_escaped else f"{number:064}"


def task(number):
    return f"{number % 2000 if kind == 'task' else 0:T>200}"


def lawyer(number):
    name = f"Lawyer {number if kind in ['rate', 'listed'] else number % 50}"
    return name.ljust(200, "\x01" if is_stored else '"' if is_escaped else "x")


def description(number):
    return str(number).ljust(2000, '"' if is_escaped else "x")


def entry(number):
    return {
        "id": entry_id(number),
        "date": "2027-01-04",
        "lawyer": lawyer(number),
        "task": task(number),
        "hours": 1000,
        "rate": 100_000,
        "description": description(number),
    }


def instruction(number):
    named = [entry_id(each) for each in random.sample(range(10_000), 200)]

    # Four entries of its own already fill such a cap, so all 2,000 are listed on the statement.
    filled = [entry_id(each) for each in [*range(4 * number, 4 * number + 4), *range(9804, 10_000)]]
    action = {
        "cap": {"type": "cap", "on": {"entries": named}, "amount": (3800 - number) * 5_000_000},
        "discount": {"type": "discount", "on": {"entries": named}, "percent": 5},
        "combine": {"type": "combine", "entries": named, "description": "y" * 2000},
        "bill": {"type": "write_down", "on": "bill", "amount": number},
        "task": {"type": "write_down", "on": {"task": task(number)}, "amount": 1000},
        "rate": {"type": "set_rate", "lawyer": lawyer(number), "rate": number},
        "listed": {"type": "cap", "on": {"entries": filled}, "amount": 400_000_000},
    }[kind]
    if is_described and "on" in action:
        action["description"] = description(number)
    return action


# Leaves room for one more instruction, so that PROGRAM gives the last.
def fill():
    login = {"name": "ann", "password": "a long password"}
    headers["authorization"] = "Bearer " + call("POST", "/join", 200, login)["token"]
    opening = {"client": "Acme", "matter": "Acme v. Bolt", "responsible_partner": "ann"}
    bill = "/bills/" + call("POST", "/bills", 201, opening)["id"]
    for first in range(0, 10_000, 250):
        batch = [entry(number) for number in range(first, first + 250)]
        call("POST", f"{bill}/entries", 201, {"entries": batch})
    for number in range(1999):
        call("POST", f"{bill}/instructions", 201, instruction(number))
    return bill


def finish_and_read(bill):
    call("POST", f"{bill}/instructions", 201, instruction(1999))
    assert call("POST", f"{bill}/instructions", 409, instruction(0))["error"] == "bill_full"

    _, _, client, shares, trace, statement = (
        call("GET", f"{bill}/{report}", 200)
        for report in ["entries", "instructions", "client", "shares", "trace", "statement"]
    )
    assert sum(share["credited"] for share in shares["shares"]) == client["total"]
    assert sum(step["amount"] for step in trace["reductions"]) == 10**14 - client["total"]
    lines = [line for section in statement["tasks"] for line in section["lines"]]
    for parts in [lines, statement["summary"]]:
        assert sum(part["amount"] for part in parts) == statement["subtotal"]
    taken = [reduction["amount"] for reduction in statement["reductions"]]
    assert statement["subtotal"] - sum(taken) == statement["total"] == client["total"]
    assert kind != "listed" or len(taken) == 2000
    assert all(("description" in each) == is_described for each in statement["reductions"])
    call("POST", f"{bill}/instructions/2000/overrule", 204)

    # These contradict each other, so they're held.
    status = 409 if kind in ["discount", "bill"] else 204
    call("POST", f"{bill}/approve", status, {"revision": client["revision"] + 1})


def build_earlier(folder):
    project = pathlib.Path(__file__).resolve().parent.parent
    subprocess.run(["git", "clone", "--quiet", "--no-checkout", project, folder], check=True)
    subprocess.run(["git", "checkout", "--quiet", EARLIER_COMMIT], cwd=folder, check=True)
    subprocess.run(["stet", "build"], cwd=folder, check=True, stdout=subprocess.DEVNULL)
    return f"{folder}/tmp/main"


@contextlib.contextmanager
def serving(build, data):
    settings = {"PORT": str(port), "DATA": data}
    server = subprocess.Popen([build], env=settings, stdout=subprocess.PIPE, stderr=subprocess.DEVNULL)
    try:
        server.stdout.readline()
        yield
    finally:
        server.terminate()
        server.wait()


random.seed(1)
with tempfile.TemporaryDirectory() as data, tempfile.TemporaryDirectory() as source:
    if is_stored:
        with serving(build_earlier(source), data):
            bill = fill()
        slowest.clear()
    with serving(program, data):
        finish_and_read(bill if is_stored else fill())

for route, seconds in slowest.items():
    print(f"{route}: at most {seconds:.2f} s")
