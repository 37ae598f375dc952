# Notes

## Open questions
- **What are the real rates?** The spec gives none, so those in src/rating.stet are made up. A policy keeps the rates that it was issued at, so new ones only affect new policies.
- **Should underwriters approve every change?** The spec says that they "approve the risk" and "settle conflicts". Here they only settle conflicts, even over changes that they entered themselves, and a change that raises none takes effect at once.
- **Is buying a vehicle back "a later change to a removed vehicle"?** Here it isn't: it puts the vehicle on the policy afresh, and changes after that day fit again.
- **Does a policy belong to one agent?** Here every agent and underwriter works on every policy.
- **Should changes on one day go in the order that they were entered?** Here they do, even a held one. So an edit that arrives before its vehicle is added on the same day never passes a `retry`, and has to be entered again. And an edit on the day of a sale is only a conflict if it's entered after the sale. The alternative is to put a day's additions first and its removals last, but then a vehicle couldn't be removed and added back on one day.
- **Should several changes be able to go in together?** Here a replay takes one held change. Correcting a vehicle's kind or a driver's name takes a removal and an addition, as a sale and a buy-back do. To put those beneath a later edit, an underwriter has to drop that edit, and someone has to enter it again. Between the two, the policy shows no coverage for that vehicle or driver, and a refund. The alternative is to enter and settle a list of changes as one.
- **Is 500 changes enough for the largest fleet?** The spec has no limit. At 500, even a sale is refused, and the vehicle goes on being charged for. Of two independent changes, only the first to arrive gets the last place. A higher limit needs smaller replies, since each period repeats the whole coverage, and the largest is now 40 MB.
- **What should happen if a release changes the formula for a premium?** A policy keeps its rates but not the formula. It would show the new premium while its ledger had the old, and its next change would bill the difference with no warning. The alternatives are to save a formula's version with each policy, or to refuse changes to one whose premium has moved.
- **Should an open conflict hold up other changes to the same vehicle?** Here it holds up none. So while a van's sale is held, a later edit to that van goes in and is billed with no warning. It's raised as a conflict when the sale is replayed, and dropping it undoes its cost. The alternative is to hold such an edit at once.
- **How far back may a change go?** Here its day can be any in the term, past or future, even once the term is over. So an agent alone can refund a van's whole premium on a policy that ended years ago. The alternative is a cut-off, after which a change is refused or needs an underwriter.
- **How should accounts be checked and closed?** Here no route lists or closes one, and the way to shut someone out is to replace their token. Changing `ADMIN_TOKEN` doesn't end other accounts' tokens, so an admin that was added with a leaked one lasts until someone finds it. An admin can also use the token that they make for an underwriter, and settle conflicts in that name. The alternative is routes that list and close accounts, or signing in through the company's own system.

## Rules that must always hold
1. A later change to a removed vehicle is always raised as a conflict.
2. Independent changes give the same policy whatever order they arrive in.
3. All charges and refunds add up to the final timeline's premium, to the cent.
4. On each day, I'm covered for just what the changes up to that day say. A later change that still fits is never lost.
5. Until an underwriter settles its conflicts, a change alters neither my coverage nor my bill.
6. Nobody is charged or refunded twice for one change, and no charge or refund is ever rewritten.
7. Once an account's token has been replaced, no earlier one of its tokens works.

## Other rules
- Changes are independent if they're to different vehicles, drivers or limits, or if they edit one thing on different days or in different fields.
- A change takes effect as its day begins.
- Changes on one day go in the order that they were entered. So of two that set the same field, the later entry wins, and an edit that's entered after a removal on the same day is a conflict.
- A later change that sets a field still fits after a backdated one to that field, and takes over from its own day.
- Adding a vehicle or a driver that's already on the policy is a conflict, and so is editing or removing one that isn't, even if it never was.
- A conflict is shown as it was raised, and settling it replays the policy as it is then.
- A `drop` takes effect only when the held change is applied, and only if the blocked change still doesn't fit. A dropped or rejected change never comes back, but it can be entered again.
- A policy may have no vehicles or no drivers. There's no cancellation, renewal or minimum premium.
- A year from February 29 ends as February 28 begins, so it covers 365 days. A whole term costs the annual premium, whether it has 365 days or 366.
- Each applied change has one ledger entry, even if it's 0.00, which includes the effect of what it dropped. The ledger says what's due, and the service moves no money.
- A VIN is up to 17 capital letters and digits, and a license up to 20. A holder's or a driver's name is up to 100 bytes. Values, deductibles and limits are whole dollars up to 100,000,000, and points go up to 100.
- A policy is issued with up to 100 vehicles and 100 drivers. It can have 500 changes that are applied or held, and the next gets 409 `too_many_changes`.
- If a write's reply was over 1 MiB, a repeat of its idempotency key gets 409 `already_done` in place of that reply.
