# Reviews

## 2027-01-07, of aaaf351
**No bug found.**

### What was tried
All of it was on the built program and Postgres.
- 46,560 random changes, corrections, withdrawals and settlements on 600 policies, against a model written for this review. Every conflict, status, timeline and cent agreed. The terms began in years from 1 to 9998, and on February 29.
- Odd dates, numbers, names, ids and queries, repeated JSON keys, paging, and each role or a stranger on most routes.
- 16 callers on 6 policies through two servers, one of which was killed 15 times, with retries by idempotency key. Each applied change was billed once, and each ledger matched its timeline.
- A key that's reused for another request, and a token that's ended while its write is on the way. Both were refused.
- Stray SQL that marks a sale `withdrawn` or `corrected`, with and without a held correction, or that deletes or truncates the ledger. All were refused.
- 36 callers at once on a policy with a 39 MB reply, as it reached 500 changes. None waited over 4 s, and just the changes that had room went in.

### For the owner to decide
Each of these does what NOTES.md or README.md says, but could hurt a customer. The worst is first. Each starts from README.md's new policy, at 2450.00, and dates are in 2027.

1. **Correcting a sale by one day can uninsure a van that was bought back.** Sell VAN1 on August 1. Then enter the real sale, on March 15, and `drop` the August one. Add the van back on June 1. Now correct March 15 to March 16. That gets 201 and -551.78: the August sale comes back, and the van has no cover from August 1. No underwriter sees it, and the agent is only told by `restored` and the timeline. Should a dropped change come back when it only fits because of some other change?
2. **One notice can be charged twice.** Adjust D100 by 2 on April 10. Remove her on March 1 by mistake, and `drop` the adjustment. Put that right by hand: add her back on March 1, and enter the adjustment again. Then withdraw the removal, and `drop` the addition. The first adjustment comes back beside the second, so she has 4 points and pays 2581.18, where the notice gives 2 and 2515.59. The same notice entered twice, with no idempotency key, also counts twice. Should an adjustment that matches one in force be a conflict?
3. **A change can stay dropped once nothing stands in its way.** Adjust D100 by 3 on May 1. Remove her on March 1, and `drop` the adjustment. Add her back on March 10, and remove her on April 1. Withdraw the first removal, `drop` the addition, and withdraw the second removal. She's on the policy all year with 0 points, at 2450.00 and not 2540.62. Neither withdrawal's reply mentions the adjustment. Should a reply list what was tried and stayed dropped?
4. **Points that pass 0 or 100 vanish without a word.** This is NOTES.md's open question. Adjust by 3 on April 10 and by -2 on July 1, and then withdraw April's. July's stays `applied`, and does nothing. On one day it also makes the order of arrival matter: on April 10, 3 and then -2 give 1 point and 2482.79, but -2 and then 3 give 3 points and 2548.38. Should two notices of one day count as independent?
5. **A full policy can't have a wrong sale put right.** Set VAN1's deductible on May 27, sell it on March 15, and `drop` May's change. Fill the policy to 500 changes. Correcting the sale to June 15, or withdrawing it, gets 409 `too_many_changes`, so the van stays uninsured until some other change is withdrawn or rejected. Should what comes back be let past the limit?
6. **The database takes a hand-written withdrawal at any price.** Sell VAN1 on March 15. In one SQL transaction, insert its withdrawal, apply that, mark the sale `withdrawn`, and bill 0.00. It commits, and the policy shows 2450.00 while its ledger says 1390.00. The next change, even one that alters nothing, bills 1060.00. It takes four deliberate statements. Should the service refuse, or warn, when the saved premium isn't the timeline's?
7. **One person can settle a conflict alone.** An underwriter can enter a sale and `drop` what blocks it. An admin can give out a new token for an underwriter's account and settle with it, and `settled_by` then names the underwriter. Is a second person wanted?
