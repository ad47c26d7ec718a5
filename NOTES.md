# Notes

There are no open questions about the spec.

## Rules that must always hold
1. On every line, what's paid and what's left unpaid add up to the charge, to the cent.
2. The owner pays the deductible only once in a policy year, and the treatment date says which year.
3. Rearranging an invoice's lines never changes the payment.
4. Nothing is paid for an excluded line or beyond a limit, and nothing else is held back but the
   vet's discount, the deductible and the owner's share.
5. Splitting a line never adds to the bill or takes from it.
6. A new invoice never changes what an earlier one paid.
7. The reviewer's work is never lost or overwritten without a warning. When the program gets to
   finish, it's in the pet's file, in a new rescue file or printed, and no one's file has been overwritten.
8. No form ever gives a line a treatment date later than tomorrow.
9. A worksheet's payments and explanations are the same on whatever day it's opened.
10. After every payment, the net amount sent, less the overpayment carried, is exactly what the paid
    invoices now pay. A payment that leaves an overpayment sends nothing.
11. Nothing alters or removes a recorded entry, except that voiding marks it.
12. Nothing is paid twice, whether by undo, a restart or two windows on one file.
13. An invoice's discount is never negative, or above its total charge. The lines' discounts add up to
    it exactly. Each is less than a cent from its exact proportion, and never more than its line's charge.
14. No payment, refund or void is ever recorded in a file that has a rescue file's name.
15. "Overpayment now carried" is always exactly what the account carries.

## Other rules

### Settling
- Invoices are settled in the order that they were entered. Within one, lines go by treatment date,
  then by category (injury, illness, dental, routine, food, other), and then from the largest charge
  down. On a discounted invoice, a pre-existing line goes before one that's otherwise just like it.
  The explanation lists them in that order, so neither moving lines nor the order of typing them matters.
- Each line's discount is rounded down, and the cents left over go to the lines that lost the most by
  that, or in a tie to the one that's settled first. It's spread afresh after every edit, so a split or
  a new class or date can move a cent of it. The Covered column is after the discount.
- A policy year runs from the start date to the day before its anniversary, and a policy has no end
  date. One from February 29 renews on March 1 in years without one.
- A waiting period goes by the treatment date. One of 14 days excludes the start date and the 13 days
  after it, and isn't repeated at renewal.
- Every category shares the one deductible and percentage. An excluded line doesn't count toward the
  deductible. A covered one does, even if its limit is used up.
- Each line's repayment is rounded by itself, and half a cent goes to the owner. So a split can move
  the payment by a cent or two, even if both pieces keep one class.
- Limits cap the payment, and not the charge. A category's limit applies before the overall one. "Left
  for the year" is the lower of the two, after the whole invoice.
- An unclassified line pays nothing. It needs a class, even if the discount takes all of it, unless
  it's pre-existing or from before the policy. An invoice is a DRAFT while it or an earlier one has a
  line that needs a class.

### Editing
- Typed amounts are in dollars, from 0 to 999,999,999.99, though totals may be more. Any commas have to
  be where the program would put them. There are no negative lines, so a charge that's discounted by
  itself is entered at its net price. The percentage is a whole number. A pasted tab becomes a space.
- An edit or a deletion that would bring an invoice's total below its discount is refused.
- Both pieces of a split line keep its date, its class and its pre-existing mark, and the explanation
  says what the vet billed them as.
- A line, a payment or a refund may be dated as late as tomorrow, going by the date in UTC when its
  form is saved. A policy may start in the future.
- A saved line that's dated later still opens and pays. It can be classified, marked, moved or deleted,
  and undo can bring it back, but it can't be edited or split without correcting its date. A notice on
  opening counts every invoice's, and names the topmost on the earliest invoice that has any.
- If an edit changes a later invoice's payment, or new terms change any invoice's, a notice says so. A
  notice stays until the next key.
- A worksheet always has at least one invoice. Undo goes back as far as the start of the session, or
  the latest payment, refund or void. One that's refused leaves undo and redo as they were.
- A new line never gets a number that a payment has recorded for its invoice, unless that payment is void.

### The account
- A payment is refused if an invoice that it would pay or correct is a DRAFT, if the one that's shown
  is unpaid and empty, or if there's nothing to pay or correct. A refund can't be more than the
  overpayment that's carried.
- Only a paid invoice's total can make it changed, and not amounts that move between its lines. In the
  account, an unpaid invoice's difference is all that it now pays, but it doesn't count as changed.
- A payment lists the invoice that it pays, and then its corrections in the order of the invoices.
  Entries count in the order that they were recorded, whatever their dates. References may repeat.
- A void marks the latest entry that isn't void, which stays listed but counts for nothing. Before
  voiding a payment, the question warns if any invoice has changed.
- A possible repeat has a charge above zero, goes by the paid invoices' lines as they are now, and
  doesn't stop the payment. The warning counts them, and gives the position and title of the
  first-entered invoice that they match, cut short after three rows. A paid invoice's form warns too.
- An entry or a void that can't be saved is refused as NOT RECORDED, and isn't retried or rescued. If
  the disk reports an error after it has reached the pet's file, it counts, since that's what a restart
  would find. A notice says so, and the worksheet is unsaved until a save succeeds. If the file can't
  be read to find out, it's refused, with advice to reopen the file.

### The explanation
- An invoice shows what remained after it, so later ones never change its explanation, apart from "Your
  account now". Under each "What remains" heading, it says that it counts only this invoice and the
  earlier ones.
- A changed invoice's explanation is marked REVISED, and lists the lines that differ. A deleted line
  goes by the description that was last recorded for it. A paid invoice's lists its payments, naming
  every part of each, but only its own invoice's lines.
- If its last payment left an overpayment, it ends with "Your account now". That lists the refunds
  since, unless they're void, and then "Overpayment now carried" for the whole account, even at $0.00.
  It leaves out later payments that withheld or added some, so its rows needn't add up.
- An explanation is only written if the file holds the worksheet that's on the screen. Otherwise two
  windows could each charge the owner the deductible.

### The screen
- From 40 columns up, no amount in the table or in a form's field is cut. The table drops columns
  instead, and below 52 the policy form shortens its headings, leaving room for a wait of six digits.
  Below 80 by 24, the screen may drop the sentences that give a line's reasons, then their amounts,
  and then the year's allowances.
- The invoice's discount is shown above the table's headings, where it takes no row at any size. The
  selected line's is one more of its reasons, and the table gives way if those need over three rows.

### Files
- A save that failed is tried again. Another window's save counts as a change to the file, even if it
  made the very same edit.
- `q` asks first while work is unsaved. Work is also rescued after Ctrl-C, a closed terminal or any
  signal that can be caught, and a signal that comes once the screen has closed is ignored. If the last
  save fails, the exit code is 1 unless a signal ended the program.
- The closing message warns if the pet's file can be read and any entry in its account differs from
  the rescued one's, even a void entry.
- A rescue file or an explanation never replaces a file. A second one gets a number, as in `….2.txt`.
- A rescue file's name begins with `rescue-` and ends with `.json`, case for case and in whatever
  folder. A symbolic link counts if either it or the file that it leads to has such a name, and so does
  a new worksheet. A notice says so when it's opened.
