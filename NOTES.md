# Notes

## Open questions about the spec
1. **Which treatment bears the deductible when invoices arrive out of order?** The treatment date
   always chooses the policy year, and within an invoice the earliest treatment goes first. But
   invoices are settled in the order they were entered. Otherwise a late invoice for an earlier
   visit would take a deductible that the owner has already been charged on a paid one.
2. **Does the deductible come before the percentage, and do limits cap the charge or the payment?**
   The order is exclusions, deductible, percentage, category limit, overall limit. Limits cap the
   payment.
3. **Does a waiting period go by the treatment or by the first symptoms?** By the treatment date,
   which is all that an invoice gives. The reviewer can mark a line as pre-existing by hand.
4. **Can the terms change at renewal?** No. A worksheet has one set of terms for all of its years,
   and the policy has no end date. Start a new worksheet for a year with new terms.

## Rules that must always hold
1. On every line, what's paid and what's left unpaid add up to the charge, to the cent.
2. I pay the deductible only once in a policy year, and the treatment date says which year.
3. Rearranging an invoice's lines never changes the payment.
4. Nothing is paid for an excluded line or beyond a limit, and nothing else is held back but my
   deductible and my share.
5. Splitting a line never adds to the bill or takes from it.
6. A new invoice never changes what an earlier one paid.
7. The reviewer's work is never lost or overwritten without a warning.
