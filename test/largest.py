#!/usr/bin/env python3
"""Takes policies to their limits, through two copies of the real server.

Each story that `main` calls issues a policy of its own, or is handed the one that it works on. Each
driver's name is 100 of the character in NAME_OF, which slow/largest_reply.sh sets.
"""
import json
import os
import subprocess
import time
import urllib.error
import urllib.request
from concurrent.futures import ThreadPoolExecutor
from datetime import date, timedelta
from decimal import Decimal

ADMIN = "a token for this script only"
PORTS = [int(os.environ["PORT"]), int(os.environ["PORT"]) + 1]
MOST = 100_000_000
START = date(2028, 1, 1)  # It's a leap year, so there can be 366 periods.
TRUCK = {"kind": "truck", "value": MOST, "deductible": 0}
DRIVER = {"name": os.environ.get("NAME_OF", "n") * 100, "points": 100}
LIMITS = {"bodily_injury": MOST, "property_damage": MOST, "medical": MOST}

# The fleet is issued with these vehicles and drivers, and has room for these additions.
VINS = [f"V{n:016}" for n in range(100)]
LICENSES = [f"D{n:019}" for n in range(100)]
ADDED = [f"E{n:019}" for n in range(500)]

http = urllib.request.build_opener(urllib.request.ProxyHandler({}))
servers = []


def call(token, path, body=None, status=200, server=0, timed=None):
    """Returns the reply's bytes. With `timed`, it prints how long that took, under that name."""
    began = time.monotonic()
    request = urllib.request.Request(
        f"http://127.0.0.1:{PORTS[server]}{path}",
        data=None if body is None else json.dumps(body).encode(),
        headers={"authorization": f"Bearer {token}", "content-type": "application/json"},
    )
    try:
        reply = http.open(request, timeout=60)
    except urllib.error.HTTPError as refusal:
        reply = refusal
    text = reply.read()
    assert reply.status == status, (path, reply.status, text[:300])
    if timed:
        print(f"{timed} took {time.monotonic() - began:.2f} s, for {len(text) / 1e6:.1f} MB")
    return text


def call_json(*args, **options):
    return json.loads(call(*args, **options), parse_float=Decimal)


def start(server):
    settings = {**os.environ, "ADMIN_TOKEN": ADMIN, "PORT": str(PORTS[server])}
    servers.append(subprocess.Popen([os.environ["PROGRAM"]], env=settings))
    for _ in range(600):
        try:
            return call(ADMIN, "/healthz", server=server)
        except urllib.error.URLError:
            time.sleep(0.1)
    raise SystemExit("the server didn't start")


def start_both():
    start(0)
    start(1)


def stop_all():
    while servers:
        server = servers.pop()
        server.kill()
        server.wait()


def hire(role):
    account = call_json(ADMIN, "/accounts", {"name": role, "role": role}, 201)
    return call_json(ADMIN, f"/accounts/{account['id']}/token", {}, 201)["token"]


def change(day, **action):
    return {"effective_on": str(START + timedelta(day)), "action": action}


def add_driver(day, license):
    return change(day, type="add_driver", license=license, driver=DRIVER)


def remove_driver(day, license):
    return change(day, type="remove_driver", license=license)


def adjust(day, license, by):
    return change(day, type="adjust_points", license=license, by=by)


def sell(day, vin):
    return change(day, type="remove_vehicle", vin=vin)


def issue(agent, vehicles, drivers):
    """Returns the new policy's path, which is how the functions below name a policy."""
    coverage = {"vehicles": vehicles, "drivers": drivers, "limits": LIMITS}
    body = {"holder": "Fleet", "starts_on": str(START), "coverage": coverage}
    return f"/policies/{call_json(agent, '/policies', body, 201)['id']}"


def enter(agent, policy, body, status=201, **options):
    return call_json(agent, f"{policy}/changes", body, status, **options)


def enter_at_once(agent, policy, changes):
    """Sends four at a time, through both servers. Parsing these replies would take too long."""

    def send(n):
        call(agent, f"{policy}/changes", changes[n], 201, server=n % 2)

    with ThreadPoolExecutor(4) as pool:
        list(pool.map(send, range(len(changes))))


def correct(agent, reply, body, timed):
    return call_json(agent, f"/changes/{reply['change']['id']}/correction", body, 201, timed=timed)


def withdraw(agent, reply, timed):
    return call_json(agent, f"/changes/{reply['change']['id']}/withdrawal", {}, 201, timed=timed)


def drop(underwriter, held, timed=None):
    path = f"/conflicts/{held['conflict']['id']}/settlement"
    return call_json(underwriter, path, {"decision": "drop"}, timed=timed)


# The largest policy


def build_the_fleet(agent):
    """Issues the largest policy, and uses all but one of its 500 places."""
    fleet = issue(agent, dict.fromkeys(VINS, TRUCK), dict.fromkeys(LICENSES, DRIVER))

    # Most drivers are on it all year. The rest come and go a day apart, and the vehicles are sold in
    # between, so that each day is a period. Those come last, to keep the replies small for longer.
    brief, lasting = ADDED[:133], ADDED[133:499]
    for changes in [
        [add_driver(0, license) for license in lasting],
        [remove_driver(365, license) for license in LICENSES + lasting],
        [add_driver(1 + n, license) for n, license in enumerate(brief)],
        [sell(134 + n, vin) for n, vin in enumerate(VINS[1:])],
        [remove_driver(233 + n, license) for n, license in enumerate(brief)],
    ]:
        enter_at_once(agent, fleet, changes)
    return fleet


def sell_beneath_everything(agent, underwriter, fleet):
    """Takes the fleet's last place for an edit, which a sale drops, and then frees it again."""
    edit = enter(agent, fleet, change(365, type="set_value", vin=VINS[0], value=1))
    assert enter(agent, fleet, add_driver(0, ADDED[-1]), 409)["code"] == "too_many_changes"
    held = enter(agent, fleet, sell(0, VINS[0]), 202)
    settled = drop(underwriter, held, timed="a settlement")
    assert settled["dropped"] == [edit["change"]["id"]] and settled["adjustment"] < 0

    # The edit comes back when the sale is moved past it.
    moved = correct(agent, held, sell(365, VINS[0]), timed="a correction")
    assert moved["restored"] == [edit["change"]["id"]]
    assert withdraw(agent, edit, timed="a withdrawal")["adjustment"] == 0


def adjust_beneath_everything(agent, fleet):
    """Takes the fleet's last place for an adjustment, and then frees it again."""
    adjusted = enter(agent, fleet, adjust(0, LICENSES[0], -100), timed="an adjustment")
    assert adjusted["policy"]["timeline"][364]["coverage"]["drivers"][LICENSES[0]]["points"] == 0
    undone = withdraw(agent, adjusted, timed="a withdrawal")
    assert undone["adjustment"] == -adjusted["adjustment"] > 0


def fill_and_restart(agent, fleet):
    """Leaves 500 additions and 700 removals in force, and reads those back after a restart."""
    enter_at_once(agent, fleet, [add_driver(0, ADDED[-1])])
    last = enter(agent, fleet, remove_driver(365, ADDED[-1]))

    stop_all()
    start_both()
    policy = call_json(agent, fleet)
    entries = call_json(agent, f"{fleet}/ledger")["entries"]
    assert policy == last["policy"] and len(policy["timeline"]) == 366 and len(entries) == 1206
    assert len(policy["timeline"][133]["coverage"]["drivers"]) == 600
    assert policy["timeline"][-1]["annual_premium"] == 0
    assert sum(period["premium"] for period in policy["timeline"]) == policy["premium"]
    assert sum(entry["amount"] for entry in entries) == policy["premium"]


# The most dropped changes


def edit_one_truck(agent):
    """Issues a policy for truck V, and edits that 500 times. Returns it, and the edits' ids."""
    policy = issue(agent, {"V": TRUCK}, {})
    edits = [change(1 + n // 2, type="set_value", vin="V", value=n // 100) for n in range(500)]
    return policy, [enter(agent, policy, each)["change"]["id"] for each in edits]


def drop_every_edit(agent, underwriter, policy, edit_ids):
    """Sells truck V beneath its edits, which all have to be in force. Returns the last reply."""
    sale = enter(agent, policy, sell(0, "V"), 202)
    while "conflict" in sale:
        sale = drop(underwriter, sale)
    assert sale["dropped"] == edit_ids
    return sale


def bring_back_the_most(agent, underwriter, policy, edit_ids):
    """Drops the edits and brings them back, which leaves the policy as it was."""
    before = call_json(agent, policy)
    sale = drop_every_edit(agent, underwriter, policy, edit_ids)
    undone = withdraw(agent, sale, timed="bringing back 500 changes")
    assert undone["restored"] == edit_ids and undone["policy"] == before


def leave_the_most_dropped(agent, underwriter, policy, edit_ids):
    """Drops the edits for good, and corrects the sale on top of a thousand other changes."""
    sale = drop_every_edit(agent, underwriter, policy, edit_ids)

    # Each dropped change is judged on all of these, which come before it.
    for license in ADDED[:499]:
        enter(agent, policy, add_driver(0, license))
        enter(agent, policy, remove_driver(0, license))

    def correct_to_the_same(latest):
        same = correct(agent, latest, sell(0, "V"), timed="leaving 500 changes dropped")
        assert same["still_dropped"] == edit_ids and len(same["still_dropped"]) == 500
        assert same["restored"] == [] and same["adjustment"] == 0
        return same

    # They're all tried at first, and none is once the truck has been bought back.
    corrected = correct_to_the_same(sale)
    enter(agent, policy, change(0, type="add_vehicle", vin="V", vehicle=TRUCK))
    correct_to_the_same(corrected)


# The most adjustments


def adjust_the_most(agent):
    policy = issue(agent, {}, {"D": DRIVER})
    notices = [(n * 366 // 500, (1 + n * 37 % 100) * (-1) ** (n // 3)) for n in range(500)]

    # The latest day is entered first, so each adjustment goes beneath all those of later days.
    for day, by in sorted(notices, key=lambda notice: -notice[0]):
        enter(agent, policy, adjust(day, "D", by))
    enter(agent, policy, adjust(0, "D", 1), 409)

    points, expected = DRIVER["points"], {}
    for day, by in notices:
        points = expected[str(START + timedelta(day))] = max(0, min(100, points + by))
    shown = call_json(agent, policy)
    for day, points in expected.items():
        [period] = [each for each in shown["timeline"] if each["starts_on"] <= day < each["ends_on"]]
        assert period["coverage"]["drivers"]["D"]["points"] == points
    assert call_json(agent, f"{policy}/ledger")["total"] == shown["premium"]


def main():
    start_both()
    agent, underwriter = hire("agent"), hire("underwriter")

    fleet = build_the_fleet(agent)
    sell_beneath_everything(agent, underwriter, fleet)
    adjust_beneath_everything(agent, fleet)
    fill_and_restart(agent, fleet)

    # These two share a policy, to save entering its edits twice.
    truck, edit_ids = edit_one_truck(agent)
    bring_back_the_most(agent, underwriter, truck, edit_ids)
    leave_the_most_dropped(agent, underwriter, truck, edit_ids)

    adjust_the_most(agent)


try:
    main()
finally:
    stop_all()
