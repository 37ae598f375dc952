# Policy changes out of order

This is an HTTP service for car insurance, which keeps its data in Postgres. It's for news that arrives late, as when a customer reports in June that she sold a van in March, and her policy has been changed twice in between.

Agents enter dated changes to a policy's vehicles, drivers and limits, in any order. The service slips each one beneath the later ones and replays those. It then replies with the new coverage timeline, and the premium to collect or refund. If the replay reaches a change that no longer makes sense, that's a conflict, and the new change is held until an underwriter settles it. A change that was a mistake can be corrected or withdrawn, and the changes that were dropped for it can then come back.

## Running it
You need Stet, Postgres 14 or later, and curl 7.82 or later. From the top of this project, these commands build the service and start it at http://127.0.0.1:8080, with a development database that belongs to the folder data/.

```sh
stet build
export ADMIN_TOKEN=$(openssl rand -hex 16)
kit/bin/with-database tmp/main 2> server.log &
curl -s --retry 30 --retry-connrefused 127.0.0.1:8080/healthz; echo
```

## An example
Run this in the same shell. It hires an agent and an underwriter, issues a policy, and reports the van's sale late. Its ids are those of a new database.

```sh
post() { curl -s "127.0.0.1:8080$2" -H "Authorization: Bearer $1" --json "$3"; echo; }
post $ADMIN_TOKEN /accounts '{"name": "Ann", "role": "agent"}'
post $ADMIN_TOKEN /accounts '{"name": "Uma", "role": "underwriter"}'
ANN=$(post $ADMIN_TOKEN /accounts/2/token '{}' | cut -d'"' -f4)
UMA=$(post $ADMIN_TOKEN /accounts/3/token '{}' | cut -d'"' -f4)

# The premium is 2450.00.
post $ANN /policies '{"holder": "Maria Diaz", "starts_on": "2027-01-01", "coverage": {
  "vehicles": {"CAR1": {"kind": "car", "value": 20500, "deductible": 500},
               "VAN1": {"kind": "van", "value": 31000, "deductible": 1000}},
  "drivers": {"D100": {"name": "Maria Diaz", "points": 0}},
  "limits": {"bodily_injury": 100000, "property_damage": 50000, "medical": 5000}}}'

# These adjust it by 65.59 and 6.00.
post $ANN /policies/1/changes '{"effective_on": "2027-04-10",
  "action": {"type": "set_points", "license": "D100", "points": 2}}'
post $ANN /policies/1/changes '{"effective_on": "2027-05-27",
  "action": {"type": "set_deductible", "vin": "VAN1", "deductible": 500}}'

# She sold the van in March. That's held, since May's change is to the van.
post $ANN /policies/1/changes '{"effective_on": "2027-03-15",
  "action": {"type": "remove_vehicle", "vin": "VAN1"}}'

# May's change is dropped, April's is carried forward, and the adjustment is -1066.00.
post $UMA /conflicts/1/settlement '{"decision": "drop"}'

# The sale was really in June. May's change comes back, and the adjustment is 334.49.
post $ANN /changes/3/correction '{"effective_on": "2027-06-15",
  "action": {"type": "remove_vehicle", "vin": "VAN1"}}'
```

Each reply is a line of JSON. When you've finished, `kill $!` stops the service.

## Routes
| Route | Who | What it does |
|-|-|-|
| `POST /accounts` | admin | Adds an `agent`, an `underwriter` or an `admin` |
| `GET /accounts` | admin | Lists each account's `id`, `name` and `role`, and `has_token`, which is true if it has a token that works |
| `POST /accounts/:id/token` | admin | Gives an account a new token, and ends its last one. Account 1 gets 409, since its token is `ADMIN_TOKEN` |
| `DELETE /accounts/:id/token` | admin | Ends an account's token, and gives out no new one. It's 204 even if there was none, and 409 for account 1 |
| `POST /policies` | agent, underwriter | Issues a policy for a year, and charges its premium |
| `GET /policies`, `GET /policies/:id` | agent, underwriter | Lists policies, or shows one with its `timeline` |
| `POST /policies/:id/changes` | agent, underwriter | Enters a change. It's 201 if that's applied, and 202 if it's held |
| `POST /changes/:id/correction` | agent, underwriter | Enters a new version of an applied change, with an `effective_on` and an `action` of the same `type`. It's 201 or 202, as above |
| `POST /changes/:id/withdrawal` | agent, underwriter | Takes an applied change off the policy, given `{}`. It's 201 or 202, as above |
| `GET /policies/:id/changes` | agent, underwriter | Lists changes as `applied`, `held`, `dropped`, `rejected`, `corrected` or `withdrawn` |
| `GET /policies/:id/ledger` | agent, underwriter | Shows every charge and refund, and their `total` |
| `GET /conflicts`, `GET /conflicts/:id` | agent, underwriter | Lists open conflicts, or shows one. The list takes `?policy_id=` and `?state=settled` |
| `POST /conflicts/:id/settlement` | underwriter | Settles a conflict |

A list has `items`, and a `next` to pass as `?after=` if there are more. Send an `idempotency-key` header with a write to make it safe to retry for a day.

A change or a settlement replies with the `change`, the `conflict` that holds it if there is one, the ids of any changes that were `dropped`, those that were `restored` and those that are `still_dropped`, both in the order of the replay, the `policy` with its timeline, and the `adjustment`, which is an amount to collect if it's positive and to refund if it's negative. An `ends_on` is the first day that isn't included.

A correction or a withdrawal is a new change, which `replaces` its original. A withdrawal has the original's `effective_on`, and no `action`. Once one is applied, each change that was last dropped for its original, or for an earlier version, is either `restored` or `still_dropped`. In any other reply, both are `[]`. NOTES.md says which changes come back, and has the service's other detailed rules.

| An action's `type` | Its fields |
|-|-|
| `add_vehicle` | `vin`, and a `vehicle` with `kind` (`car`, `van` or `truck`), `value` and `deductible` |
| `set_value`, `set_deductible` | `vin`, and `value` or `deductible` |
| `remove_vehicle` | `vin` |
| `add_driver` | `license`, and a `driver` with `name` and `points` |
| `set_points` | `license` and `points` |
| `adjust_points` | `license`, and `by`, a whole number from -100 to 100 other than 0. From its day the driver has that many more points, or fewer if it's negative, stopping at 0 and at 100 |
| `remove_driver` | `license` |
| `set_limit` | `limit` (`bodily_injury`, `property_damage` or `medical`) and `amount` |

A conflict has the held `change`, the `blocked` one that the replay stopped at, and the `reason`. Those are one change if it doesn't fit itself, as when it's to a van that was already reported sold, or if what it replaces is `not_in_force` any more.

| `decision` | What happens |
|-|-|
| `drop` | The replay goes on without the blocked change, to the end or to the next conflict. If the held change is the blocked one, it's rejected |
| `reject` | The held change is given up, and the policy stays as it was |
| `retry` | The replay is run again, as after an agent has entered a missing vehicle. If the vehicle was added on the held change's own day, that change still comes before it, so reject the change and enter it again |

## Limits
These are the sizes that the service takes:
- A policy is issued with up to 100 vehicles and 100 drivers.
- A policy can have 500 changes, and the next gets 409 `too_many_changes`. Removing a vehicle or a driver doesn't count, and is always taken.
- A full policy refuses a correction or a withdrawal that would bring too much back, until a place is freed. Withdrawing or rejecting another change that counts frees one.
- A VIN is up to 17 capital letters and digits, and a license up to 20. Values, deductibles and limits are whole dollars up to 100,000,000.
- A holder's or a driver's name is up to 100 bytes, and an account's up to 100 characters. A name has to be on one line, and can't be blank.

The service can't tell what an agent meant, so watch for these:
- After a correction or a withdrawal, check `restored` and `still_dropped`, and enter again whatever is still wanted. Only that reply lists them. A later one won't, unless it replaces the same change again.
- Later changes don't follow a corrected VIN or license, and have to be entered again. So if a vehicle's sale is dropped when its VIN is corrected, it's insured until that sale is entered under the new VIN.
- A driver who's added back has the points that were entered with that addition. A notice that's dated before her removal only counts until that removal.
- A notice of points that's entered twice counts twice.
- Points stop at 0 and at 100 without a conflict, and what's left over is lost. So the order of two notices on one day can alter the premium.

There are also things that it doesn't do:
- It has no cancellation, renewal or minimum premium. The ledger says what's due, and the service moves no money.
- It doesn't ask for a second person, so an underwriter can enter a change and settle its conflict.
- It can't keep a token ended across a restored backup, or keep an old copy from writing after an upgrade. The next section says what to do about each.

## Running it in production
Run the program by itself, and set `DATABASE_URL`, `ADMIN_TOKEN`, `HOST`, `PORT` and `HOSTS`, which has the names that it answers to. Several copies can share a database.

To replace the first admin's token, change `ADMIN_TOKEN` and restart every copy. If it had leaked, go through `GET /accounts` next, since the tokens that were handed out with it still work until they're ended or replaced.

### Upgrading
To upgrade from a release that had no corrections, stop every copy of it first, since it would misread them and bill the wrong amounts. It won't start on that database again. Upgrade every copy before anyone enters an `adjust_points`, since an earlier release can't open a policy that has one. Do the same before anyone corrects or withdraws a change, since a release whose replies have no `still_dropped` brings back whatever fits.

### Restoring a backup
The service can't know what happened after a backup was made. So a token that has been ended or replaced since then works again once it's restored, and would let a shut-out account back in. To end every earlier token:

1. Stop every copy of the service, and restore the backup.
2. Before you start any copy, run `psql "$DATABASE_URL" -c 'update account set token_hash = null'`. Ending them one by one with `DELETE` would leave a shut-out admin time to hand out more.
3. Set a new `ADMIN_TOKEN`, and start the service.
4. Go through `GET /accounts`, and give a new token to each account that should have one.

## What's proved
The proofs start from a policy and a change that have been loaded, and end at the values that are handed on to be saved or put in a reply. They hold for every call that returns, so a request can still be refused or fail. In particular, they all leave out the limit of 500 changes. The last section lists what's only tested.

**Conflicts**

These cover corrections and withdrawals too. A dropped change that isn't tried again, or that still doesn't fit, stays dropped and raises no conflict.
- A later change to a removed vehicle is a conflict, unless the vehicle was added back first, or an underwriter has decided to drop that change.
- A change that leaves everything fitting is never held, so long as anything that it replaces is in force.
- A replay stops at the first change that doesn't fit and that no underwriter has decided to drop, and nowhere else. That conflict is then raised, nothing is applied or billed, and the reply has the timeline as it was and an adjustment of 0.00.
- If a replay finishes, every change that fits is carried forward, in order, and what's left makes sense. No change is lost or doubled, and none is dropped without a decision. The reply has the new timeline, and its `dropped` and `restored` list just the changes that left or came back.

**Corrections and withdrawals**
- The original is left out of the new timeline. If it's no longer in force by the time of the replay, that's a conflict.
- A dropped change isn't tried again if it would already fit with the original in force. If a correction wouldn't fit once the rest were back, nor is any that adds or removes its vehicle or driver. All the others are.
- Of those that are tried, just the ones that fit come back, each in its old place. No other change does. Each dropped change that was found, and didn't come back, is in `still_dropped`, which is empty if there's a conflict.
- If a correction would fit with nothing brought back, the replay never stops at it. A later change can still be a conflict.
- Correcting a change to just what it says raises no conflict, drops and restores nothing, and leaves the timeline and its premiums as they were, with an adjustment of 0.00. That assumes that the policy's changes all fitted, with one version of each, and that its saved premium was its timeline's.
- Withdrawing a new change straight after it's applied raises no conflict, and puts the changes in force, the timeline, its premiums and the total that's billed back as they were. That assumes that the policy's changes all fitted, with one version of each, and that those which the new change dropped are found.

**Order of arrival**
- If independent changes arrive in another order, the same ones are held, and the timeline, each period's premium and the total that's billed are the same. That's proved of a loop that enters new changes one by one, with no settlement, correction or withdrawal in between.
- Changes are independent if they're to different vehicles, drivers or limits, or if they edit one thing on different days or in different fields. So adjustments on different days are covered, even those that stop at 0 or 100. Two to one driver on the same day aren't, and their order can alter the points and the premium.

**Points**
- A driver always has from 0 to 100 points.
- An adjustment to a driver who's on the policy always fits. It moves the points by just its `by`, except that they stop at 0 and at 100.

**Coverage and money**
- Given a term's first and last days, its timeline has each day once, and each day covers just what the changes up to it say. A new period only begins where the coverage changes.
- An annual premium is what the policy's rates say for each of its vehicles and drivers, and is never negative.
- A timeline's premium is the exact pro rata sum of its days, rounded to the nearest cent. Its periods' premiums add up to that, and each is less than a cent from the cost of its own days.
- The policy's saved premium, plus a change's adjustment, is the new timeline's premium.
- A change is only applied with the timeline and the adjustment that come from replaying it on the policy that was locked.
- A policy is shown with its own timeline: every period's days, coverage and amounts, with vehicles and drivers in order.

The compiler also checks that only the functions listed in src/main.stet write to the database.

## What's checked at run time
Before it commits a premium, the service reads back what that was worked out from: a new policy's term, coverage and rates, or the ids of the changes that are now in force. If those aren't what it priced, the request fails with 500 and saves nothing. The database can't work out a premium itself, so nothing would notice if a later release priced the same changes differently.

At each commit, the database checks that:
- A policy's ledger adds up to its saved premium, and no entry is edited or erased. A policy has at most one first premium, and a change is billed once if it was ever applied and otherwise never.
- A policy's term, opening coverage and rates are never edited. A change is never erased, and only its status is edited, along with what it was dropped for: from held to applied or rejected, from applied to dropped, corrected or withdrawn, and from dropped to applied.
- A change only becomes `corrected` or `withdrawn` in the transaction that applies and bills its own correction or withdrawal, whichever the status says.
- Of the changes that name one first version, only one is applied or dropped.
- A held change has one open conflict. A conflict is settled once, by an underwriter, and is never erased or otherwise edited.
- A change is only rejected by an underwriter's decision, and can't be applied after that decision. It's only dropped by one too, in the transaction that bills the change which it made way for. It only comes back in one that bills a correction or a withdrawal of that change, or of a later version of it.
- A ledger entry's change, both of a conflict's, and those that a change replaces or was dropped for, are of that same policy.
- No token is stored for account 1.

## What's only tested
No proof covers the jobs below. Many are compared with a plain model of the service, which goes through the term a day at a time. `stet prove` checks the proofs, and `stet test --scripts` runs the tests.

**Policies and changes**
- The SQL and the JSON are only tested. That includes refusing a bad request, working on the right policy and change, showing a conflict, working out a term's last day, charging the first premium and writing the ledger.
- So are carrying out an underwriter's decision, looking up the drops that were decided, and finding a correction's first version and the changes that were dropped for each version, in the order of the replay.
- The server is compared with the model on generated changes, corrections, withdrawals and settlements. That's done for one policy and for two side by side, in years of 365 and 366 days that start on several dates, including February 29.
- That the server acts as the loop in the proof about order of arrival does is tested on generated changes in two orders. That a withdrawal undoes a change is also tested through the server, after generated runs.
- The limit of 500 changes is tested against the model, on policies that are full or nearly so.
- An upgrade works out what each change had been dropped for. That's compared with what the server now saves, on generated runs.

**Names and accounts**
- Each character that a name can't have, and some blank names, are tried in each place that takes a name. So are names like those that were saved earlier.
- Each route is called by the roles that it should refuse.
- Only an account's latest token works, and only until it's ended. That and `has_token` are tested on generated runs of new tokens, ended ones and changes of `ADMIN_TOKEN`.
- No write is saved once its token has been ended or replaced. That's tested with a slow request to each route that writes, and with admins who race.
- The steps for after a restore end every earlier token. The test runs their statement, and makes no backup.

**Faults and size**
- Each of the database's rules above has a test with a write that it refuses.
- Tests cover callers who race, and retries after crashes and lost replies.
- test/largest.py builds the largest policy through two real servers, with 500 additions and 700 removals, and corrects, withdraws and adjusts on it. It also brings back 500 changes at once, leaves 500 dropped on top of a thousand others, and enters 500 adjustments from the last day to the first.
- slow/largest_reply.sh does that with the names that take most room, for a reply of 51 MB. It has to be run by hand.
