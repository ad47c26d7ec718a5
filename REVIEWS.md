# Reviews

## 2027-01-08, at 79a32d0
**No bug found.** I read the code, and tried these on the built program, in a terminal:
- 900 random sessions of edits, discounts, undo, payments, refunds and voids, on 300 files, with ties,
  free lines, the largest amounts and a February 29 policy. The explanations' lines, their DRAFT and
  REVISED marks and the accounts agreed with a model written for this review.
- Discounts at the total and a cent above it, odd amounts, pasted and non-Latin text, keys and clicks
  behind a form, and screens from 1 by 1 to 300 by 100.
- Files that are empty, cut short, doubled, moved while open, linked or have a bad discount. Two windows
  paying, a closed terminal with unsaved work, and no terminal at all.
- One invoice of 10,000 lines, and 2,000 invoices of 10. An edit or a payment took about 0.1 s.

### For the owner to decide
None of these breaks the spec, and README.md or NOTES.md names most of them, but each could hurt. I saw
them all, worst first. They use the sample's policy, and "finished" is as in README.md.

1. **New terms at renewal go wrong either way.** Start the policy on 2025-03-01, and pay $200 for a $500
   injury on 2025-07-01. Raise the deductible to $500 for the second year, and the next payment takes
   that $200 back as a correction. NOTES.md says to start a new file instead, but that leaves any
   overpayment behind: with $72 carried in the old file, the new one sends its $200 in full. Should
   terms go by policy year, or should a new file be able to start with an overpayment?
2. **A bill that's entered twice is paid twice, with no warning.** Two invoices called Oak Vet 77, with
   the same lines and dates, were paid $360 each. Should a repeat get a notice?
3. **A rescue file can pay an invoice again.** Open finished in two windows, and pay in one. In the other,
   press `J`, `q` and `y`. Its rescue file then records the same $494.40, and only README.md warns
   against that. A second name made by a hard link pays again too, though a symbolic link is safe.
4. **A wrong year changes the payment.** Start finished's policy on 2024-03-01. A $300 injury that's
   typed as 2025-07-01, for 2026-07-01, takes another deductible and pays $40, not $240. A saved line
   dated 2062 gets a notice on opening, but `$` pays it with no further warning.
5. **The order of settling can cost the pet's owner money.** A $600 checkup and a $400 injury on one day
   pay $270. If the checkup was a day earlier, they pay $470.
6. **Unsaved work is lost if the terminal closes and no rescue file can be made.** I saw that with the
   file changed by another window, and the working folder removed. Should it try beside the pet's file?
7. **A discount can cost the table a row at 80 by 24,** through the selected line's reasons. Give
   finished's Maple Vet 1187 a discount of 50, and select Checkup. The table has 8 rows, not 9. The
   `Discount $50.00` label itself takes none. Is that what the ticket meant?

## 2027-01-08, at e1cf24e
**One small display bug, and no wrong payment or lost data.** I read the code, and tried what the
review above didn't, on the built program in a terminal:
- Hand-edited files, with misspelled, extra or repeated fields, half cents, other encodings, control
  characters, and the years 0000 and 9999. Files saved by the builds from before payments and before
  discounts give the same explanations now, and those builds refuse a file that has a discount.
- 30 kills during or just after a payment. Each file was whole, and had the payment just once after a
  restart and another `$`. Also Ctrl-Z in a form, a limit on file size, and two windows making one file.
- Dangling, looping and redirected links, a missing folder, and odd names for files and pets.
- Alt and function keys, other terminals' sequences, pasted line breaks, and 120,000 pasted characters.
- A payment with 16 corrections, long titles, five reasons with a notice at 80 by 24, and small dialogs.
- 500 discounted invoices, paid one by one in 22 s in all. Then one correction of them, and its void.

### Bugs
1. **At 40 to 43 columns, the policy form cuts its limits short, with no mark.** Open the sample at 40
   by 24 and press `p`. The injury limit should read `3,000.00`, since NOTES.md says that from 40
   columns up the screen drops columns sooner than cut an amount. It reads `3,00`, or `.00` while the
   cursor is in it. It's whole from 44 columns. Only the display is wrong.

### For the owner to decide
I saw each of these, worst first. None breaks the spec, and the seven above are still open.

1. **Mending a payment's reference can lose an overpayment.** Pay finished's $494.40 as `CHK 1010`, for
   `CHK 1001`. Then mark the torn claw as pre-existing. The only way to mend the reference is to void
   the payment and record it again, which now records $422.40 sent and nothing carried, though the
   check was for $494.40. Should a date or a reference be mendable, or should such a void warn?
2. **The explanation never mentions a refund.** Follow README.md's correction, and refund all $72.00.
   The account then carries $0.00, but a new explanation still ends with "Overpayment carried $72.00".
   That was true of that payment, but the pet's owner could think that it's still owed.
3. **A line's description at its first split stays in the explanation.** Split "Stiches for Rex", and
   rename what's left "Sutures". Both parts still say `Billed as part of "Stiches for Rex"`, and no form
   changes that. Such a sentence also stays once one part is deleted and the other has the whole
   charge again. Should the line's form show it?
4. **A second window shows old amounts without saying so.** Open finished twice. In one window, mark
   the torn claw and pay $422.40. The other still says Unpaid and $494.40, and `v` explains that amount,
   though `w` is refused. Should a window notice the change before it tries to write?
5. **Explanations that were sent can go out of date with no notice.** On the sample's policy, pay three
   invoices: a $100 injury, another, and $1,000 of routine care. Mark the first as pre-existing. The
   third's deductible goes from $50 to $150, but its limit keeps the payment the same, so there's no
   notice or REVISED mark. NOTES.md allows that. Should the reviewer be told to send a new one?
6. **Explanation files could reach the wrong person.** Two owners' pets called Bella, in one folder, get
   explanation-bella-first-invoice.txt and ….2.txt, which look like two versions of one letter. And a
   worksheet that only its user may read (mode 600) got an explanation that anyone may read (644).
