#!/usr/bin/env python3
"""Builds the largest policy that the limits allow, through two copies of the real server at once.

It then slips a sale beneath all of its changes, corrects and withdraws that, and reads the policy
back after a restart. On a second policy, one withdrawal brings back 500 changes, and corrections
leave 500 dropped on top of a thousand others. A third has 500 adjustments. Each driver's name is 100
of the character in NAME_OF, which slow/largest_reply.sh sets.
"""
import json
import os
import subprocess
import time
import urllib.error
import urllib.request
from concurrent.futures import ThreadPoolExecutor
from datetime import date, timedelta
from decimal import Decimal

ADMIN = "a token for this script only"
PORTS = [int(os.environ["PORT"]), int(os.environ["PORT"]) + 1]
MOST = 100_000_000
START = date(2028, 1, 1)  # It's a leap year, so there can be 366 periods.
TRUCK = {"kind": "truck", "value": MOST, "deductible": 0}
DRIVER = {"name": os.environ.get("NAME_OF", "n") * 100, "points": 100}

http = urllib.request.build_opener(urllib.request.ProxyHandler({}))
servers = []


def call(token, path, body=None, status=200, server=0):
    request = urllib.request.Request(
        f"http://127.0.0.1:{PORTS[server]}{path}",
        data=None if body is None else json.dumps(body).encode(),
        headers={"authorization": f"Bearer {token}", "content-type": "application/json"},
    )
    try:
        reply = http.open(request, timeout=60)
    except urllib.error.HTTPError as refusal:
        reply = refusal
    text = reply.read()
    assert reply.status == status, (path, reply.status, text[:300])
    return text


def call_json(*args, **options):
    return json.loads(call(*args, **options), parse_float=Decimal)


def start(server):
    settings = {**os.environ, "ADMIN_TOKEN": ADMIN, "PORT": str(PORTS[server])}
    servers.append(subprocess.Popen([os.environ["PROGRAM"]], env=settings))
    for _ in range(600):
        try:
            return call(ADMIN, "/healthz", server=server)
        except urllib.error.URLError:
            time.sleep(0.1)
    raise SystemExit("the server didn't start")


def stop_all():
    while servers:
        server = servers.pop()
        server.kill()
        server.wait()


def hire(role):
    account = call_json(ADMIN, "/accounts", {"name": role, "role": role}, 201)
    return call_json(ADMIN, f"/accounts/{account['id']}/token", {}, 201)["token"]


def change(day, **action):
    return {"effective_on": str(START + timedelta(day)), "action": action}


def add_driver(day, license):
    return change(day, type="add_driver", license=license, driver=DRIVER)


def remove_driver(day, license):
    return change(day, type="remove_driver", license=license)


def adjust(day, license, by):
    return change(day, type="adjust_points", license=license, by=by)


def sell(day, vin):
    return change(day, type="remove_vehicle", vin=vin)


def sell_and_drop(agent, underwriter):
    sale = call_json(agent, "/policies/2/changes", sell(0, "V"), 202)
    while "conflict" in sale:
        path = f"/conflicts/{sale['conflict']['id']}/settlement"
        sale = call_json(underwriter, path, {"decision": "drop"})
    return sale


def bring_back_the_most(agent, underwriter, coverage):
    call(agent, "/policies", {"holder": "One", "starts_on": str(START), "coverage": coverage}, 201)
    edits = [change(1 + n // 2, type="set_value", vin="V", value=n // 100) for n in range(500)]
    ids = [call_json(agent, "/policies/2/changes", each, 201)["change"]["id"] for each in edits]
    before = call_json(agent, "/policies/2")

    sale = sell_and_drop(agent, underwriter)
    began = time.monotonic()
    undone = call_json(agent, f"/changes/{sale['change']['id']}/withdrawal", {}, 201)
    print(f"bringing back 500 changes took {time.monotonic() - began:.2f} s")
    assert sale["dropped"] == ids == undone["restored"] and undone["policy"] == before


def leave_the_most_dropped(agent, underwriter):
    sale = sell_and_drop(agent, underwriter)

    # Each dropped change is judged on all of these, which come before it.
    for n in range(499):
        for each in [add_driver(0, f"E{n:019}"), remove_driver(0, f"E{n:019}")]:
            call(agent, "/policies/2/changes", each, 201)

    def correct_to_the_same(latest):
        began = time.monotonic()
        same = call_json(agent, f"/changes/{latest['change']['id']}/correction", sell(0, "V"), 201)
        print(f"leaving 500 changes dropped took {time.monotonic() - began:.2f} s")
        assert same["still_dropped"] == sale["dropped"] and len(same["still_dropped"]) == 500
        assert same["restored"] == [] and same["adjustment"] == 0
        return same

    # They're all tried at first, and none is once the truck has been bought back.
    corrected = correct_to_the_same(sale)
    call(agent, "/policies/2/changes", change(0, type="add_vehicle", vin="V", vehicle=TRUCK), 201)
    correct_to_the_same(corrected)


def adjust_the_most(agent, coverage):
    call(agent, "/policies", {"holder": "Two", "starts_on": str(START), "coverage": coverage}, 201)
    notices = [(n * 366 // 500, (1 + n * 37 % 100) * (-1) ** (n // 3)) for n in range(500)]

    # The latest day is entered first, so each adjustment goes beneath all those of later days.
    for day, by in sorted(notices, key=lambda notice: -notice[0]):
        call(agent, "/policies/3/changes", adjust(day, "D", by), 201)
    call(agent, "/policies/3/changes", adjust(0, "D", 1), 409)

    points, expected = DRIVER["points"], {}
    for day, by in notices:
        points = expected[str(START + timedelta(day))] = max(0, min(100, points + by))
    policy = call_json(agent, "/policies/3")
    for day, points in expected.items():
        [period] = [each for each in policy["timeline"] if each["starts_on"] <= day < each["ends_on"]]
        assert period["coverage"]["drivers"]["D"]["points"] == points
    assert call_json(agent, "/policies/3/ledger")["total"] == policy["premium"]


def main():
    start(0)
    start(1)
    agent, underwriter = hire("agent"), hire("underwriter")
    coverage = {
        "vehicles": {f"V{n:016}": TRUCK for n in range(100)},
        "drivers": {f"D{n:019}": DRIVER for n in range(100)},
        "limits": {"bodily_injury": MOST, "property_damage": MOST, "medical": MOST},
    }
    call(agent, "/policies", {"holder": "Fleet", "starts_on": str(START), "coverage": coverage}, 201)

    def enter_all(changes):
        def enter(n):
            call(agent, "/policies/1/changes", changes[n], 201, server=n % 2)

        with ThreadPoolExecutor(4) as pool:
            list(pool.map(enter, range(len(changes))))

    # Most drivers are on it all year. The rest come and go a day apart, and the vehicles are sold in
    # between, so that each day is a period. Those come last, to keep the replies small for longer.
    vins = list(coverage["vehicles"])
    added = [f"E{n:019}" for n in range(500)]
    brief, lasting, spare = added[:133], added[133:499], added[499]
    enter_all([add_driver(0, license) for license in lasting])
    enter_all([remove_driver(365, license) for license in [*coverage["drivers"], *lasting]])
    enter_all([add_driver(1 + n, license) for n, license in enumerate(brief)])
    enter_all([sell(134 + n, vin) for n, vin in enumerate(vins[1:])])
    enter_all([remove_driver(233 + n, license) for n, license in enumerate(brief)])

    edit = change(365, type="set_value", vin=vins[0], value=1)
    edit_id = call_json(agent, "/policies/1/changes", edit, 201)["change"]["id"]
    refusal = call_json(agent, "/policies/1/changes", add_driver(0, spare), 409)
    assert refusal["code"] == "too_many_changes"
    held = call_json(agent, "/policies/1/changes", sell(0, vins[0]), 202)

    began = time.monotonic()
    reply = call(underwriter, f"/conflicts/{held['conflict']['id']}/settlement", {"decision": "drop"})
    print(f"a settlement took {time.monotonic() - began:.2f} s, for {len(reply) / 1e6:.0f} MB")
    settled = json.loads(reply, parse_float=Decimal)
    assert settled["dropped"] == [edit_id] and settled["adjustment"] < 0

    def replace(change_id, kind, body):
        began = time.monotonic()
        reply = call(agent, f"/changes/{change_id}/{kind}", body, 201)
        print(f"a {kind} took {time.monotonic() - began:.2f} s, for {len(reply) / 1e6:.0f} MB")
        return json.loads(reply, parse_float=Decimal)

    # The edit comes back when the sale is moved past it, and is then withdrawn.
    moved = replace(held["change"]["id"], "correction", sell(365, vins[0]))
    assert moved["restored"] == [edit_id]
    assert replace(edit_id, "withdrawal", {})["adjustment"] == 0

    # That freed a place, which an adjustment beneath all the other days takes and gives back.
    first_driver = next(iter(coverage["drivers"]))
    began = time.monotonic()
    reply = call(agent, "/policies/1/changes", adjust(0, first_driver, -100), 201)
    print(f"an adjustment took {time.monotonic() - began:.2f} s, for {len(reply) / 1e6:.0f} MB")
    adjusted = json.loads(reply, parse_float=Decimal)
    assert adjusted["policy"]["timeline"][364]["coverage"]["drivers"][first_driver]["points"] == 0
    undone = replace(adjusted["change"]["id"], "withdrawal", {})
    assert undone["adjustment"] == -adjusted["adjustment"] > 0

    # So 500 additions and 700 removals end up in force.
    enter_all([add_driver(0, spare)])
    last = call_json(agent, "/policies/1/changes", remove_driver(365, spare), 201)

    stop_all()
    start(0)
    policy = call_json(agent, "/policies/1")
    entries = call_json(agent, "/policies/1/ledger")["entries"]
    assert policy == last["policy"] and len(policy["timeline"]) == 366 and len(entries) == 1206
    assert len(policy["timeline"][133]["coverage"]["drivers"]) == 600
    assert policy["timeline"][-1]["annual_premium"] == 0
    assert sum(period["premium"] for period in policy["timeline"]) == policy["premium"]
    assert sum(entry["amount"] for entry in entries) == policy["premium"]

    bring_back_the_most(agent, underwriter, {**coverage, "vehicles": {"V": TRUCK}, "drivers": {}})
    leave_the_most_dropped(agent, underwriter)
    adjust_the_most(agent, {**coverage, "vehicles": {}, "drivers": {"D": DRIVER}})


try:
    main()
finally:
    stop_all()
