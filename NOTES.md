# Notes

## Open questions about the spec

- **What is real revenue?** We count an order's goods, after discounts and refunds, and leave out tax and shipping. So credit is on that footing for every platform, whatever it includes in its claims.
- **How much of a refund was for goods?** A shop gives one refunded amount, which may include tax and shipping. We take it all off the goods, down to zero. That can understate a partly refunded order, but never lets credit exceed what the shop kept.
- **How long is the allowed time after a click?** Seven days, unless the user gives another, for all platforms or for one.
- **Does a claim with no click earn anything?** No. A view isn't a click, so such a claim is never inside the allowed time. It has its own step in the report.
- **How is credit shared?** Equally among the platforms with a valid claim on the order, whatever values they claimed.

## What must always hold

1. The credit shared among platforms never exceeds an order's value after refunds.
2. A claim outside the allowed time after a click earns nothing.
3. The steps from claimed to real revenue add up exactly, in cents.
4. Every claim and every order is counted once: none is lost, and none is counted twice.
5. No platform earns twice from one order.
6. A claim that names one of the shop's orders is paired with that order. Any other is paired only with an order that fits its time and value.
7. A row that can't be understood stops the report, and is never skipped or guessed at.
