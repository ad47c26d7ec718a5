# Notes

There are no open questions about the spec.

## Rules that must always hold
1. On every line, what's paid and what's left unpaid add up to the charge, to the cent.
2. I pay the deductible only once in a policy year, and the treatment date says which year.
3. Rearranging an invoice's lines never changes the payment.
4. Nothing is paid for an excluded line or beyond a limit, and nothing else is held back but the
   vet's discount, my deductible and my share.
5. Splitting a line never adds to the bill or takes from it.
6. A new invoice never changes what an earlier one paid.
7. The reviewer's work is never lost or overwritten without a warning.
8. No form ever gives a line a treatment date later than tomorrow.
9. A worksheet's payments and explanations are the same on whatever day I open it.
10. When the program gets to finish, my work is in my file, in a new rescue file or printed, and
    nobody's file has been overwritten.
11. After every payment, the net amount sent, less the overpayment carried, is exactly what the paid
    invoices now pay. A payment that leaves an overpayment sends nothing.
12. Nothing alters or removes a recorded entry, except that voiding marks it.
13. Nothing is paid twice, whether by undo, a restart or two windows on one file.
14. The lines' parts of an invoice's discount add up to that discount exactly.
15. Each part is less than a cent from its exact proportion, and is never more than its line's charge.
16. An invoice's discount is never negative, or above its total charge.
17. No payment, refund or void is ever recorded in a file that has a rescue file's name.
18. "Overpayment now carried" is always exactly what the account carries.

## Other rules
- Invoices are settled in the order they were entered, and within one the earliest treatment goes
  first. The treatment date always chooses the policy year.
- On one day, an invoice's lines are settled by category (injury, illness, dental, routine, food,
  other), and then from the largest charge down. The explanation lists them in that order, so moving
  lines doesn't change it either.
- Those orders hold even where another would pay more. On the sample's policy, a $600 checkup and a
  $400 injury pay $470 if the checkup is settled first, and $270 if the injury is, as it is when they
  share an invoice and a day.
- The steps are discount, exclusions, deductible, percentage, category limit and overall limit, in
  that order. Limits cap the payment, and not the charge.
- Each line's part of a discount is rounded down, and the cents left over go to the lines that lost
  the most by that. In a tie they go to the line that's settled first, so a new class or date can move
  a cent of the discount, but the order of the lines or of their typing never changes the payment. For
  that, a discounted invoice settles a pre-existing line before one that's otherwise just like it.
- A line that the discount takes all of still needs a class before its invoice can be paid.
- A waiting period goes by the treatment date. The reviewer can mark a line as pre-existing by hand.
- A worksheet has one set of terms for all of its years, and the policy has no end date. Start a new
  worksheet for a year with new terms, and keep the original start date, or the waiting periods begin
  again. All of one policy year's treatments belong in one file.
- Each line's repayment is rounded by itself, and half a cent goes to the owner. So a split can move
  the payment by a cent or two, even if both parts keep one class. It can also move a discount's odd
  cents to other lines.
- A policy year runs from the start date to the day before its anniversary. A policy from February
  29 renews on March 1 in years without one.
- A waiting period of 14 days excludes the start date and the 13 days after it, and isn't repeated
  at renewal.
- An excluded line doesn't count toward the deductible. A covered one does, even if its limit is
  used up. Every category shares the one deductible and percentage.
- An unclassified line pays nothing. The explanation is marked DRAFT while its invoice or an earlier
  one has a line that needs a class.
- Typed amounts are in dollars, from 0 to 999,999,999.99, though totals may be more. That goes for a
  discount too. There are no negative lines, so if just one charge is discounted, enter its net price.
  The percentage is a whole number.
- Both parts of a split line keep its date, its class and its pre-existing mark, and the explanation
  says what the vet billed them as.
- A line that's dated in the future can't be split until its date is corrected, since the new part
  would get that date. It can be classified, marked, moved or deleted, and undo can bring it back.
- The notice of lines in the future counts every invoice's, and stays until the next key. The first
  is the topmost one on the earliest invoice that has any.
- "Left for the year" is the lower of the line's category limit and the overall limit, after the
  whole invoice.
- An earlier invoice shows what remained then, so later ones never change its explanation, apart from
  "Your account now". It says, under each "What remains" heading, that it counts this invoice and the
  earlier ones only.
- "Your account now" lists refunds, but not the later payments that withheld some of the overpayment
  or added to it. So its rows needn't add up to what's now carried.
- Any invoice can be edited, paid or not. If an edit changes a later invoice's payment, or new terms
  change any invoice's, a notice says so.
- A worksheet always has at least one invoice. Undo goes back as far as the start of the session, or
  the latest payment, refund or void. One that's refused leaves undo and redo as they were.
- A paid invoice has changed only while its total differs from the one last recorded. If amounts just
  move between its lines, there's nothing to correct.
- A new line never gets a number that a payment has recorded for its invoice, unless that payment is
  void. A deleted line is listed under the description that was last recorded for it.
- A payment lists the invoice that it pays, and then its corrections in the order of the invoices. An
  explanation names every part of a payment, but lists only its own invoice's lines.
- Possible repeats go by the paid invoices' lines as they are now, and the earliest is the first that
  was entered. The warning gives its position too, since titles may repeat, and cuts a title short
  after three rows. A paid invoice's own form warns as well, though it only records corrections.
- In the account, an unpaid invoice's difference is all that it now pays. It doesn't count as changed.
- Entries count in the order that they were recorded, whatever their dates. References may repeat.
- If the disk reports an error after an entry has reached the pet's file, the entry counts, since
  that's what a restart would find. A notice says so, and the worksheet is unsaved until a save
  succeeds. If the file can't be read to find out, the entry is refused, with advice to reopen it.
- From 40 columns up, the screen drops columns sooner than cut an amount. Below 80 by 24, it may drop
  the sentences that give a line's reasons, then their amounts, and then the year's allowances.
- From 40 columns up, a form's fields show their amounts whole. Below 52, the policy form shortens its
  headings for that, and has room for a waiting period of six digits.
- The invoice's discount is shown above the table's headings, where it takes no row at any size. The
  selected line's part is one more of its reasons, and the table gives way if those need over three
  rows.
- A typed amount's commas have to be where the program would put them. A pasted tab becomes a space.
- If an edit's save fails, or something else has changed the file, the screen says NOT SAVED and the
  save is tried again. It counts as a change even if another window made the very same edit.
- `q` asks first while work is unsaved. If the save still fails on exit, the exit code is 1 unless a
  signal ended the program, whether the work was rescued or printed.
- A rescue file's name is matched case for case. A symbolic link counts if either it or the file that
  it leads to has such a name, and so does a new worksheet. Its explanations can still be written.
- For the closing message, two accounts differ if any entry does, even a void one.
- A signal that comes once the screen has closed, such as a second Ctrl-C, is ignored.
- An explanation is only written if the file holds the worksheet that's on the screen. Otherwise two
  windows could each charge the owner the deductible.
- Writing an explanation never replaces a file. A second one gets a number, as in `….2.txt`.
