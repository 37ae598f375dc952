# Notes

## Open questions
None.

## Rules that must always hold
1. A later change to a removed vehicle is always raised as a conflict.
2. Independent changes give the same policy whatever order they arrive in.
3. All charges and refunds add up to the final timeline's premium, to the cent.
4. On each day, I'm covered for just what the changes up to that day say. A later change that still fits is never lost.
5. Until an underwriter settles its conflicts, a change alters neither my coverage nor my bill.
6. Nobody is charged or refunded twice for one change, and no charge or refund is ever rewritten.
7. Once an account's token has been ended or replaced, no earlier one of its tokens ever works. Restoring a backup is the one exception, and README.md says how to end them all again.
8. Every policy that opened before still opens, at the same premium. No release may change the formula for a policy that's been issued.
9. However many changes my policy has, I can report that a vehicle or a driver has gone.
10. If a newly entered change is withdrawn straight after it's applied, my timeline and premium are exactly as they were just before it was applied, even if it dropped later changes.
11. I'm never covered or billed for two versions of one change, even when agents correct it at once.
12. A driver never has fewer than 0 points or more than 100.
13. No change leaves my policy without an entry in my ledger that accounts for it.
14. Correcting a change to just what it already says alters neither my coverage nor my bill, and raises no conflict.
15. A dropped change never blocks the correction that would bring it back.

## Other rules
- The rates are the made-up ones in src/rating.stet. A policy keeps those that it was issued at.
- Underwriters only settle conflicts, and don't approve other changes. Every agent and underwriter works on every policy.
- Admins are trusted with the tokens that they hand out.
- An admin can list every account, and end the token of any but account 1, including their own. The account stays, along with all that it entered or settled, and a new token lets it in again.
- Ending or replacing a token waits for the writes that have begun with it. One that's still on its way saves nothing, and gets 401, or 503 if it took some seconds to arrive. A read that has already signed in is answered.
- A repeat of a `DELETE`'s idempotency key gets the first reply, like any other retry. So it doesn't end a token that was given out since.
- Changes are independent if they're to different vehicles, drivers or limits, or if they edit one thing on different days or in different fields.
- A change may be dated on any day of the term, even once that's over. It takes effect as its day begins.
- Changes on one day go in the order that they were entered, even held ones, and a correction goes as if it had been entered when its first version was. So of two that set the same field, the later entry wins, and an edit that's entered after a removal on the same day is a conflict.
- A later change that sets a field still fits after a backdated one to that field, and takes over from its own day.
- An adjustment is an edit of a driver's points. Its `by` is a whole number from -100 to 100, other than 0. Each replay adds that to the points that the driver has just before it, so a backdated change carries through it, up to the next `set_points`.
- Points stop at 0 and at 100 after each adjustment, and what's left over isn't carried on. So from 1 point, 2 off and then 3 on leave 3. That's never a conflict, and the change is still shown with the `by` that was entered.
- Adding a vehicle or a driver that's already on the policy is a conflict, and so is editing or removing one that isn't, even if it never was.
- Buying a vehicle back is no conflict. It goes on the policy afresh, and changes after that fit again.
- Held changes go in one at a time, and an open conflict holds up no other change.
- A conflict is shown as it was raised, and settling it replays the policy as it is then.
- A `drop` takes effect only when the held change is applied, and only if the blocked change still doesn't fit. A rejected change never comes back, and a dropped one only does by the rules below, but either can be entered again.
- Only a change that's `applied`, and isn't a withdrawal, can be corrected or withdrawn. Any other gets 409 `not_in_force`, whatever type of action is sent. A correction is checked as a new change is, and may alter all but its action's `type`.
- A correction or a withdrawal is replayed without its original. Once it's applied, the original is `corrected` or `withdrawn` for good. So withdrawing a correction takes the whole change off, and brings back no earlier version.
- While a correction or a withdrawal is held, and after it's rejected, the original stays in force, and can be dropped, corrected or withdrawn. If it isn't in force when the held change is replayed again, that blocks itself with the reason `not_in_force`.
- That replay also tries, in its old place, each change that was last dropped for the original or for an earlier version of it, even by an older release. One that fits is `applied` again along with the new change, under its old id, and a later change that it leaves not fitting is a conflict. One that doesn't fit stays dropped, and raises no conflict.
- But a dropped change isn't tried if it would already fit, in its old place, on the policy as it stands with the original still in force. Each is judged by itself, and afresh at each replay, including a settlement's. What an earlier release brought back stays in force.
- If a correction itself wouldn't fit once the rest were back, none of them that adds or removes its vehicle or driver is tried, whatever its day. The others still are. Rule 15 asks no more, so what comes back can still leave a later change in conflict, or take the policy past its 500 changes.
- Once a correction or a withdrawal is applied, its reply's `still_dropped` has each change that was last dropped for the original or for an earlier version of it, and didn't come back, whether it was tried or not. Those in the same reply's `dropped` aren't among them.
- A `drop` is for one version of a change, and for one held change. If either is corrected, the new version needs a decision of its own.
- A policy may have no vehicles or no drivers. There's no cancellation, renewal or minimum premium.
- A year from February 29 ends as February 28 begins, so it covers 365 days. A whole term costs the annual premium, whether it has 365 days or 366.
- Each applied change has one ledger entry, even if it's 0.00, which includes the effect of what it replaced, dropped or brought back. A change that comes back gets no further entry. The ledger says what's due, and the service moves no money.
- A VIN is up to 17 capital letters and digits, and a license up to 20. A holder's or a driver's name is up to 100 bytes, and an account's up to 100 characters. Values, deductibles and limits are whole dollars up to 100,000,000, and points go up to 100.
- A new holder's, driver's or account's name gets 400 with its `field` if it's blank, with nothing but spaces of any width, or if it has any of U+0000 to U+001F, U+007F to U+009F, U+2028 or U+2029. A name that's already saved is shown as it was saved, and holds up no change or settlement.
- A policy is issued with up to 100 vehicles and 100 drivers. It can have 500 applied or held changes other than removals, and the next of those gets 409 `too_many_changes`. A removal never counts, and is never refused for that limit when it's entered.
- An applied correction counts toward the 500 in place of its original. A held one doesn't count, and a withdrawal never does. Either is only refused for the limit if what comes back would take the policy past it, and then the request or the settlement gets 409 `too_many_changes` and saves nothing.
- If a write's reply was over 1 MiB, a repeat of its idempotency key gets 409 `already_done` in place of that reply. A reply that an earlier release saved is repeated as it was, so it may have no `still_dropped`.
