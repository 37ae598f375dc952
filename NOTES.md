# Notes

## Open questions
- **What are the real rates?** The spec gives none, so those in src/rating.stet are made up. A policy keeps the rates that it was issued at, so new ones only affect new policies.
- **Should underwriters approve every change?** The spec says that they "approve the risk" and "settle conflicts". Here they only settle conflicts, and a change that raises none takes effect at once.
- **Is buying a vehicle back "a later change to a removed vehicle"?** Here it isn't: it puts the vehicle on the policy afresh, and changes after that day fit again.
- **Does a policy belong to one agent?** Here every agent and underwriter works on every policy.

## Rules that must always hold
1. A later change to a removed vehicle is always raised as a conflict.
2. Independent changes give the same policy whatever order they arrive in.
3. All charges and refunds add up to the final timeline's premium, to the cent.
4. On each day, I'm covered for just what the changes up to that day say. A later change that still fits is never lost.
5. Until an underwriter settles its conflicts, a change alters neither my coverage nor my bill.
6. Nobody is charged or refunded twice for one change, and no charge or refund is ever rewritten.
