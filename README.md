# Policy changes out of order

An HTTP service on Postgres for car insurance. Agents enter dated changes to a policy's vehicles, drivers and limits, in any order. The service slips each beneath the later ones, replays those, and replies with the new coverage timeline and the premium to collect or refund. If the replay reaches a change that no longer makes sense, it stops and holds the new change for an underwriter.

## Running it
Postgres 14 or later has to be installed. `stet build` writes tmp/main.

    export ADMIN_TOKEN=$(openssl rand -hex 16)
    kit/bin/with-database tmp/main &

That serves http://127.0.0.1:8080 from a development database in data/. In production, run the program by itself, and set `DATABASE_URL`, `ADMIN_TOKEN`, `HOST`, `PORT` and `HOSTS` (the names that it answers to). Several copies can share a database.

## An example
```sh
post() { curl -s "127.0.0.1:8080$2" -H "Authorization: Bearer $1" --json "$3"; echo; }
post $ADMIN_TOKEN /accounts '{"name": "Ann", "role": "agent"}'
post $ADMIN_TOKEN /accounts '{"name": "Uma", "role": "underwriter"}'
ANN=$(post $ADMIN_TOKEN /accounts/2/token '{}' | cut -d'"' -f4)
UMA=$(post $ADMIN_TOKEN /accounts/3/token '{}' | cut -d'"' -f4)

# The premium is 2450.00.
post $ANN /policies '{"holder": "Maria Diaz", "starts_on": "2027-01-01", "coverage": {
  "vehicles": {"CAR1": {"kind": "car", "value": 20500, "deductible": 500},
               "VAN1": {"kind": "van", "value": 31000, "deductible": 1000}},
  "drivers": {"D100": {"name": "Maria Diaz", "points": 0}},
  "limits": {"bodily_injury": 100000, "property_damage": 50000, "medical": 5000}}}'

# These adjust it by 65.59 and 6.00.
post $ANN /policies/1/changes '{"effective_on": "2027-04-10",
  "action": {"type": "set_points", "license": "D100", "points": 2}}'
post $ANN /policies/1/changes '{"effective_on": "2027-05-27",
  "action": {"type": "set_deductible", "vin": "VAN1", "deductible": 500}}'

# She sold the van in March. That's held, since May's change is to the van.
post $ANN /policies/1/changes '{"effective_on": "2027-03-15",
  "action": {"type": "remove_vehicle", "vin": "VAN1"}}'

# May's change is dropped, April's is carried forward, and the adjustment is -1066.00.
post $UMA /conflicts/1/settlement '{"decision": "drop"}'
```

## Routes
| Route | Who | What it does |
|-|-|-|
| `POST /accounts` | admin | Adds an `agent`, an `underwriter` or an `admin` |
| `POST /accounts/:id/token` | admin | Gives an account a new token, and ends its last one |
| `POST /policies` | agent, underwriter | Issues a policy for a year, and charges its premium |
| `GET /policies`, `GET /policies/:id` | agent, underwriter | Lists policies, or shows one with its `timeline` |
| `POST /policies/:id/changes` | agent, underwriter | Enters a change. It's 201 if that's applied, and 202 if it's held |
| `GET /policies/:id/changes` | agent, underwriter | Lists changes as `applied`, `held`, `dropped` or `rejected` |
| `GET /policies/:id/ledger` | agent, underwriter | Shows every charge and refund, and their `total` |
| `GET /conflicts`, `GET /conflicts/:id` | agent, underwriter | Lists open conflicts, or shows one. The list takes `?policy_id=` and `?state=settled` |
| `POST /conflicts/:id/settlement` | underwriter | Settles a conflict |

A list has `items`, and a `next` to pass as `?after=` if there are more. Send an `idempotency-key` header with a write to make it safe to retry for a day.

A change or a settlement replies with the `change`, the `conflict` that holds it if there is one, the ids of any changes that were `dropped`, the `policy` with its timeline, and the `adjustment`, which is an amount to collect if it's positive and to refund if it's negative. An `ends_on` is the first day that isn't included.

| An action's `type` | Its fields |
|-|-|
| `add_vehicle` | `vin`, and a `vehicle` with `kind` (`car`, `van` or `truck`), `value` and `deductible` |
| `set_value`, `set_deductible` | `vin`, and `value` or `deductible` |
| `remove_vehicle` | `vin` |
| `add_driver` | `license`, and a `driver` with `name` and `points` |
| `set_points` | `license` and `points` |
| `remove_driver` | `license` |
| `set_limit` | `limit` (`bodily_injury`, `property_damage` or `medical`) and `amount` |

A conflict has the held `change`, the `blocked` one that the replay stopped at, and the `reason`. Those are one change if it doesn't fit itself, as when it's to a van that was already reported sold.

| `decision` | What happens |
|-|-|
| `drop` | The replay goes on without the blocked change, to the end or to the next conflict. If the held change is the blocked one, it's rejected |
| `reject` | The held change is given up, and the policy stays as it was |
| `retry` | The replay is run again, as after an agent has entered a missing vehicle |

## What's proved
These are about the code that works out a revision, for every call that returns.
- A later change to a removed vehicle blocks the revision, unless the vehicle was added back first or that very conflict was waived. Waiving only what an underwriter dropped is only tested.
- A replay stops at the first change that doesn't fit and wasn't waived, and nowhere else. If it finishes, every change that fits is carried forward, in order.
- A timeline has each day of the term once, and each day covers just what the changes up to it say.
- Among changes that go in with no conflict, how those to different vehicles, drivers and limits are interleaved makes no difference to any day's coverage. That the premium is the same too is only tested, as is the order of changes to one vehicle's different fields or days.
- What was billed before, plus the adjustment, is the new timeline's premium, and is the sum of its periods' premiums. That premium is within half a cent of the exact pro rata sum of the periods' annual premiums. Working out an annual premium from the rates is only tested.

## What's checked at run time, or only tested
- At each commit, the database checks that a policy's ledger adds up to its saved premium, that no entry is edited or erased, that a change is billed once if it was applied and otherwise never, and that a held change has one open conflict.
- Loading, saving, settling and the JSON are tested against a plain model that goes through the year a day at a time, on generated changes and settlements.
- Tests also cover roles, callers who race, and retries after crashes and lost replies. test/largest.py builds the largest policy through two real servers.
