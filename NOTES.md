# Notes

## Open questions
None.

## Rules that must always hold
1. A later change to a removed vehicle is always raised as a conflict.
2. Independent changes give the same policy whatever order they arrive in.
3. All charges and refunds add up to the final timeline's premium, to the cent.
4. On each day, I'm covered for just what the changes up to that day say. A later change that still fits is never lost.
5. Until an underwriter settles its conflicts, a change alters neither my coverage nor my bill.
6. Nobody is charged or refunded twice for one change, and no charge or refund is ever rewritten.
7. Once an account's token has been ended or replaced, no earlier one of its tokens ever works. Restoring a backup is the one exception, and README.md says how to end them all again.
8. Every policy that opened before still opens, at the same premium. No release may change the formula for a policy that's been issued.
9. However many changes my policy has, I can report that a vehicle or a driver has gone.
10. If a newly entered change is withdrawn straight after it's applied, my timeline and premium are exactly as they were just before it was applied, even if it dropped later changes.
11. I'm never covered or billed for two versions of one change, even when agents correct it at once.
12. A driver never has fewer than 0 points or more than 100.
13. No change leaves my policy without an entry in my ledger that accounts for it.
14. Correcting a change to just what it already says alters neither my coverage nor my bill, and raises no conflict.
15. A dropped change never blocks the correction that would bring it back.

## Other rules

### Accounts
- Every agent and underwriter works on every policy. Underwriters only settle conflicts, and don't approve other changes. Admins are trusted with the tokens that they hand out, and may end their own. An account whose token is ended stays, along with all that it entered or settled, and a new token lets it in again.
- Ending or replacing a token waits for the writes that have begun with it. One that's still on its way saves nothing, and gets 401, or 503 if it took some seconds to arrive. A read that has already signed in is answered.

### Policies and money
- The rates are the made-up ones in src/rating.stet, and a policy keeps those that it was issued at. A whole term costs the annual premium, whether it has 365 days or 366. A year from February 29 ends as February 28 begins, so it covers 365 days.
- A policy may have no vehicles or no drivers.
- Each applied change has one ledger entry, even if it's 0.00, which includes the effect of what it replaced, dropped or brought back. A change that comes back gets no further entry.

### Changes
- A change may be dated on any day of the term, even once that's over, and takes effect as its day begins. Changes on one day go in the order that they were entered, even held ones, and a correction goes as if it had been entered when its first version was. So of two that set the same field, the later entry wins, and an edit that's entered after a removal on the same day is a conflict.
- A backdated edit lasts until a later change sets the same field, which still fits. An adjustment adds to the points that the driver has just before it, so a backdated change carries through it. It's shown with the `by` that was entered, even if the points stopped at 0 or 100.
- Adding a vehicle or a driver that's already on the policy is a conflict, and so is editing or removing one that isn't, even if it never was. One that's added back goes on the policy afresh, and changes after that fit again.

### Conflicts
- Held changes go in one at a time, and an open conflict holds up no other change. A conflict is shown as it was raised, and settling it replays the policy as it is then.
- A `drop` takes effect only when the held change is applied, and only if the blocked change still doesn't fit. It's for one version of each of the two, so if either is corrected, the new version needs a decision of its own. A rejected change never comes back, but it can be entered again, as can a dropped one.

### Corrections and withdrawals
- Only a change that's `applied`, and isn't a withdrawal, can be corrected or withdrawn. Any other gets 409 `not_in_force`, whatever type of action is sent. A correction is first checked as a new change is, so a bad name or a day outside the term gets 400 even then. It may alter all but its action's `type`.
- The original stays in force while its correction or withdrawal is held, and after that's rejected, so it can still be dropped, corrected or withdrawn. Once one is applied, the original is `corrected` or `withdrawn` for good. So withdrawing a correction takes the whole change off, and brings back no earlier version.
- What comes back is decided afresh at each replay of a correction or a withdrawal, including a settlement's. It tries, in its old place, each change that was last dropped for the original or for an earlier version of it, even by an older release, with two exceptions:
  - A change isn't tried if, judged by itself, it would already fit with the original still in force.
  - If a correction wouldn't fit once the rest were back, none that adds or removes its vehicle or driver is tried, whatever its day.

  One that's tried and fits is `applied` again along with the new change, under its old id, and a later change that it leaves not fitting is a conflict. The others stay dropped, raise no conflict, and are in the reply's `still_dropped`, which has none of that reply's `dropped`.

### Requests that are refused or repeated
- The limit of 500 counts the changes that are applied or held, other than removals, withdrawals and held corrections. An applied correction takes its original's place. A correction, a withdrawal or a settlement is only refused for the limit if what comes back would pass it, and then it gets 409 `too_many_changes` and saves nothing.
- A new holder's, driver's or account's name gets 400 with its `field` if it's blank, with nothing but spaces of any width, or if it has any of U+0000 to U+001F, U+007F to U+009F, U+2028 or U+2029. A name that's already saved is shown as it was saved, and holds up no change or settlement.
- A repeat of an idempotency key gets the first reply as it was saved. So a repeated `DELETE` doesn't end a token that was given out since, and a reply from an earlier release may have no `still_dropped`. If the first reply was over 1 MiB, the repeat gets 409 `already_done` in its place.
