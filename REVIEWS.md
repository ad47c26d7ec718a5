# Reviews

## 2027-01-08, at 79a32d0
**No bug found.** I read the code, and tried these on the built program, in a terminal:
- 900 random sessions of edits, discounts, undo, payments, refunds and voids, on 300 files, with ties,
  free lines, the largest amounts and a February 29 policy. The explanations' lines, their DRAFT and
  REVISED marks and the accounts agreed with a model written for this review.
- Discounts at the total and a cent above it, odd amounts, pasted and non-Latin text, keys and clicks
  behind a form, and screens from 1 by 1 to 300 by 100.
- Files that are empty, cut short, doubled, moved while open, linked or have a bad discount. Two windows
  paying, a closed terminal with unsaved work, and no terminal at all.
- One invoice of 10,000 lines, and 2,000 invoices of 10. An edit or a payment took about 0.1 s.

### For the owner to decide
None of these breaks the spec, and README.md or NOTES.md names most of them, but each could hurt. I saw
them all, worst first. They use the sample's policy, and "finished" is as in README.md.

1. **New terms at renewal go wrong either way.** Start the policy on 2025-03-01, and pay $200 for a $500
   injury on 2025-07-01. Raise the deductible to $500 for the second year, and the next payment takes
   that $200 back as a correction. NOTES.md says to start a new file instead, but that leaves any
   overpayment behind: with $72 carried in the old file, the new one sends its $200 in full. Should
   terms go by policy year, or should a new file be able to start with an overpayment?
2. **A bill that's entered twice is paid twice, with no warning.** Two invoices called Oak Vet 77, with
   the same lines and dates, were paid $360 each. Should a repeat get a notice?
3. **A rescue file can pay an invoice again.** Open finished in two windows, and pay in one. In the other,
   press `J`, `q` and `y`. Its rescue file then records the same $494.40, and only README.md warns
   against that. A second name made by a hard link pays again too, though a symbolic link is safe.
4. **A wrong year changes the payment.** Start finished's policy on 2024-03-01. A $300 injury that's
   typed as 2025-07-01, for 2026-07-01, takes another deductible and pays $40, not $240. A saved line
   dated 2062 gets a notice on opening, but `$` pays it with no further warning.
5. **The order of settling can cost the pet's owner money.** A $600 checkup and a $400 injury on one day
   pay $270. If the checkup was a day earlier, they pay $470.
6. **Unsaved work is lost if the terminal closes and no rescue file can be made.** I saw that with the
   file changed by another window, and the working folder removed. Should it try beside the pet's file?
7. **A discount can cost the table a row at 80 by 24,** through the selected line's reasons. Give
   finished's Maple Vet 1187 a discount of 50, and select Checkup. The table has 8 rows, not 9. The
   `Discount $50.00` label itself takes none. Is that what the ticket meant?
