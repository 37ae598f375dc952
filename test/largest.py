#!/usr/bin/env python3
"""Builds the largest policy that the limits allow, through two copies of the real server at once.

It then slips a sale beneath all of its changes, and reads it back after a restart.
"""
import json
import os
import subprocess
import time
import urllib.error
import urllib.request
from concurrent.futures import ThreadPoolExecutor
from datetime import date, timedelta
from decimal import Decimal

ADMIN = "a token for this script only"
PORTS = [int(os.environ["PORT"]), int(os.environ["PORT"]) + 1]
MOST = 100_000_000
START = date(2028, 1, 1)  # It's a leap year, so there can be 366 periods.
TRUCK = {"kind": "truck", "value": MOST, "deductible": 0}
DRIVER = {"name": "n" * 100, "points": 100}

http = urllib.request.build_opener(urllib.request.ProxyHandler({}))
servers = []


def call(token, path, body=None, status=200, server=0):
    request = urllib.request.Request(
        f"http://127.0.0.1:{PORTS[server]}{path}",
        data=None if body is None else json.dumps(body).encode(),
        headers={"authorization": f"Bearer {token}", "content-type": "application/json"},
    )
    try:
        reply = http.open(request, timeout=60)
    except urllib.error.HTTPError as refusal:
        reply = refusal
    text = reply.read()
    assert reply.status == status, (path, reply.status, text[:300])
    return text


def call_json(*args, **options):
    return json.loads(call(*args, **options), parse_float=Decimal)


def start(server):
    settings = {**os.environ, "ADMIN_TOKEN": ADMIN, "PORT": str(PORTS[server])}
    servers.append(subprocess.Popen([os.environ["PROGRAM"]], env=settings))
    for _ in range(600):
        try:
            return call(ADMIN, "/healthz", server=server)
        except urllib.error.URLError:
            time.sleep(0.1)
    raise SystemExit("the server didn't start")


def stop_all():
    while servers:
        server = servers.pop()
        server.kill()
        server.wait()


def hire(role):
    account = call_json(ADMIN, "/accounts", {"name": role, "role": role}, 201)
    return call_json(ADMIN, f"/accounts/{account['id']}/token", {}, 201)["token"]


def change(day, **action):
    return {"effective_on": str(START + timedelta(day)), "action": action}


def main():
    start(0)
    start(1)
    agent, underwriter = hire("agent"), hire("underwriter")
    coverage = {
        "vehicles": {f"V{n:016}": TRUCK for n in range(100)},
        "drivers": {f"D{n:019}": DRIVER for n in range(100)},
        "limits": {"bodily_injury": MOST, "property_damage": MOST, "medical": MOST},
    }
    call(agent, "/policies", {"holder": "Fleet", "starts_on": str(START), "coverage": coverage}, 201)

    # Those on the first day come first, since they keep the replies small for longer.
    def add_driver(n):
        new = change(max(n - 132, 0), type="add_driver", license=f"E{n:019}", driver=DRIVER)
        call(agent, "/policies/1/changes", new, 201, server=n % 2)

    with ThreadPoolExecutor(4) as pool:
        list(pool.map(add_driver, range(498)))

    vin = f"V{0:016}"
    call(agent, "/policies/1/changes", change(365, type="set_value", vin=vin, value=1), 201)
    sale = change(0, type="remove_vehicle", vin=vin)
    held = call_json(agent, "/policies/1/changes", sale, 202)
    assert call_json(agent, "/policies/1/changes", sale, 409)["code"] == "too_many_changes"

    began = time.monotonic()
    reply = call(underwriter, f"/conflicts/{held['conflict']['id']}/settlement", {"decision": "drop"})
    print(f"a settlement took {time.monotonic() - began:.2f} s, for {len(reply) / 1e6:.0f} MB")
    settled = json.loads(reply, parse_float=Decimal)
    assert settled["dropped"] == [499] and settled["adjustment"] < 0

    stop_all()
    start(0)
    policy = call_json(agent, "/policies/1")
    entries = call_json(agent, "/policies/1/ledger")["entries"]
    assert policy == settled["policy"] and len(policy["timeline"]) == 366 and len(entries) == 501
    assert len(policy["timeline"][-1]["coverage"]["drivers"]) == 598
    assert sum(period["premium"] for period in policy["timeline"]) == policy["premium"]
    assert sum(entry["amount"] for entry in entries) == policy["premium"]


try:
    main()
finally:
    stop_all()
