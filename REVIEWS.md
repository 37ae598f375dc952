# Reviews

## 2027-01-07, of aaaf351
**No bug found.**

### What was tried
All of it was on the built program and Postgres.
- 46,560 random changes, corrections, withdrawals and settlements on 600 policies, against a model written for this review. Every conflict, status, timeline and cent agreed. The terms began in years from 1 to 9998, and on February 29.
- Odd dates, numbers, names, ids and queries, repeated JSON keys, paging, and each role or a stranger on most routes.
- 16 callers on 6 policies through two servers, one of which was killed 15 times, with retries by idempotency key. Each applied change was billed once, and each ledger matched its timeline.
- A key that's reused for another request, and a token that's ended while its write is on the way. Both were refused.
- Stray SQL that marks a sale `withdrawn` or `corrected`, with and without a held correction, or that deletes or truncates the ledger. All were refused.
- 36 callers at once on a policy with a 39 MB reply, as it reached 500 changes. None waited over 4 s, and just the changes that had room went in.

### For the owner to decide
Each of these does what NOTES.md or README.md says, but could hurt a customer. The worst is first. Each starts from README.md's new policy, at 2450.00, and dates are in 2027.

1. **Correcting a sale by one day can uninsure a van that was bought back.** Sell VAN1 on August 1. Then enter the real sale, on March 15, and `drop` the August one. Add the van back on June 1. Now correct March 15 to March 16. That gets 201 and -551.78: the August sale comes back, and the van has no cover from August 1. No underwriter sees it, and the agent is only told by `restored` and the timeline. Should a dropped change come back when it only fits because of some other change?
2. **One notice can be charged twice.** Adjust D100 by 2 on April 10. Remove her on March 1 by mistake, and `drop` the adjustment. Put that right by hand: add her back on March 1, and enter the adjustment again. Then withdraw the removal, and `drop` the addition. The first adjustment comes back beside the second, so she has 4 points and pays 2581.18, where the notice gives 2 and 2515.59. The same notice entered twice, with no idempotency key, also counts twice. Should an adjustment that matches one in force be a conflict?
3. **A change can stay dropped once nothing stands in its way.** Adjust D100 by 3 on May 1. Remove her on March 1, and `drop` the adjustment. Add her back on March 10, and remove her on April 1. Withdraw the first removal, `drop` the addition, and withdraw the second removal. She's on the policy all year with 0 points, at 2450.00 and not 2540.62. Neither withdrawal's reply mentions the adjustment. Should a reply list what was tried and stayed dropped?
4. **Points that pass 0 or 100 vanish without a word.** This is NOTES.md's open question. Adjust by 3 on April 10 and by -2 on July 1, and then withdraw April's. July's stays `applied`, and does nothing. On one day it also makes the order of arrival matter: on April 10, 3 and then -2 give 1 point and 2482.79, but -2 and then 3 give 3 points and 2548.38. Should two notices of one day count as independent?
5. **A full policy can't have a wrong sale put right.** Set VAN1's deductible on May 27, sell it on March 15, and `drop` May's change. Fill the policy to 500 changes. Correcting the sale to June 15, or withdrawing it, gets 409 `too_many_changes`, so the van stays uninsured until some other change is withdrawn or rejected. Should what comes back be let past the limit?
6. **The database takes a hand-written withdrawal at any price.** Sell VAN1 on March 15. In one SQL transaction, insert its withdrawal, apply that, mark the sale `withdrawn`, and bill 0.00. It commits, and the policy shows 2450.00 while its ledger says 1390.00. The next change, even one that alters nothing, bills 1060.00. It takes four deliberate statements. Should the service refuse, or warn, when the saved premium isn't the timeline's?
7. **One person can settle a conflict alone.** An underwriter can enter a sale and `drop` what blocks it. An admin can give out a new token for an underwriter's account and settle with it, and `settled_by` then names the underwriter. Is a second person wanted?

## 2027-01-07, of 74f13b0
**No bug found.** This looked where the review above didn't: upgrades, a failing or large database, and load from other callers.

### What was tried
All of it was on built programs and Postgres.
- Upgrades from five earlier releases, each built from its own commit, both one after another and straight to this one, with 14,400 random writes. After each upgrade, every policy, ledger, change and conflict read the same, and an old idempotency key got its first reply. What each change was dropped for matched the reply that had dropped it.
- 10 callers through two servers, while about 6,800 database connections were cut, 624 of them as a commit was being confirmed. With retries by idempotency key, each write was saved once, and each ledger had just the adjustments that callers were told.
- A database of 300,000 policies and 1.2 million changes, where no call took over 35 ms. One sale was corrected 3,000 times above 400 dropped changes, and withdrawing it brought them all back in 0.8 s.
- Up to 200 callers reading or writing a policy with a 40 MB reply. A change to another policy took under 2 s, and so did ending the callers' token. Nothing failed, but the server reached 2.8 GB.
- A dump and a restore, after which the policies read the same and a stray `withdrawn` was still refused. A database role with another date style, time zone, client encoding or isolation level, none of which altered the result.
- Odd idempotency keys, one key from two agents, a retry under a new token, a retry of a reply over 1 MiB, a `next` from another server, odd account ids, and 100 vehicles and 100 drivers with long escaped names in one request.

### For the owner to decide
The seven cases above are still open. These are new, and the worst is first. As before, each starts from README.md's new policy, at 2450.00, and dates are in 2027.

8. **Restoring a backup lets a shut-out account back in.** Dump the database, and end an agent's token, which then gets 401. Restore the dump, and that token enters a change with 201. Rule 7 says that it never works again. The service can't know what happened after the dump, but README.md doesn't warn of this. Should it say to replace every token after a restore?
9. **An old copy that's left running bills the wrong amount.** README.md says to stop those first, but nothing enforces it. Keep 222858a running, and start this release on its database. Set VAN1's value to 10000 and then to 20000, both on March 15, and correct the first to 90000. Through the old copy, enter a change that alters nothing. It gets 201 and 1120.00, and the policy then shows 2274.00 while its ledger says 3394.00. Also, the last release, 2813972, still starts once there are adjustments, and gives 500 for the policies that have them. Should an old copy be kept from writing or starting?
10. **A backdated notice stops where a driver is added back.** Remove D100 on March 1, and add her back on April 1 with 0 points. Then adjust by 6 on February 1. That gets 201 and 20.71, with no conflict, and from April she has 0 points. Removing and adding is also the only way to alter the name of a driver who came with the policy. Should such a notice be carried on, or raised as a conflict?
11. **Putting a VIN right can insure a van that was sold.** Add NEW0, a van like VAN1, on February 1, and sell it on June 1, for a premium of 2885.62. Correct the addition's VIN to NEW1. That's held at the sale, and the `drop` that lets it in charges 776.85 and covers the van to the end of the year, until someone enters the sale again. Should later changes follow a corrected VIN or license?
12. **A sale can't be corrected to a day after one that it dropped.** Sell VAN1 on August 1. Then sell it on March 15, and `drop` the August sale. Correct March 15 to September 1. The August sale is tried again and fits, so the correction blocks itself with `vehicle_not_on_policy`, and the conflict doesn't name the August sale. `retry` gives the same conflict, `drop` rejects the correction, and withdrawing the August sale gets 409 `not_in_force`. Meanwhile the van has no cover from March 15. The way out is to withdraw the March sale, and correct the August one. As in case 1, should a correction go ahead of what would come back?
