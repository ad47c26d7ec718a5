# Pet Claim Line Worksheet

A full-screen terminal worksheet for pet insurance reviewers. It takes each line of a vet's invoice
through the policy's exclusions, deductible, repayment percentage and limits, in that order, and
explains every amount left unpaid.

     Biscuit (Dana Ortiz) · Maple Vet 1187                       ← invoice 2 of 2 →
                                                       After Repaid        Left for
    # Description             Class   Charge Covered deduct. at 80%   Paid the year
    1 Leg X-rays              Injury  240.00  240.00  240.00 192.00 192.00 2,655.60
    2 Stitches                Injury  350.50  350.50  190.50 152.40 152.40 2,655.60
    5 Checkup                 Routine  65.00   65.00   65.00  52.00  42.00     0.00
    3 Vaccinations            Routine 135.00  135.00  135.00 108.00 108.00     0.00
    4 Kibble, 12 lb           Food     54.99    0.00    0.00   0.00   0.00        -
      Total                           845.49  790.50  630.50 504.40 494.40
    ╭ Line 5 · 2026-06-12 · $65.00 · Checkup ──────────────────────────────────────╮
    │ $13.00  Your share   The policy repays 80% of $65.00, which is $52.00.       │
    │ $10.00  Over limit   $42.00 was left of the $150.00 yearly limit for routine │
    │                      care.                                                   │
    │ $42.00  Paid                                                                 │
    ╰──────────────────────────────────────────────────────────────────────────────╯

## Running it

    stet build
    cp examples/biscuit.json tmp/
    tmp/main tmp/biscuit.json

A file holds one pet's policy and all of its invoices, and is saved after every change. Name a file
that doesn't exist to start a new one. The program is best at 80 by 24 or larger.

To finish the sample as above, press Down and `1` to call the second line an injury. Press `s`, and
split off `65` as `Checkup`, leaving `Stitches`. Press `4` to call the new line routine care. Then
`v` shows [the owner's explanation](examples/biscuit-explanation.txt), and `w` writes it to
explanation-biscuit-maple-vet-1187.txt in the working folder.

| Keys | What they do |
|-|-|
| Up, Down, `k`, `j` | Select a line |
| `1` to `6`, `0` | Classify it as injury, illness, dental, routine, food or other, or take its class away |
| `x` | Mark it as a pre-existing condition, or unmark it |
| `a`, `e`, `s`, `d` | Add, edit, split or delete a line |
| `K`, `J` | Move the line up or down |
| Left, Right | Turn to another invoice |
| `n`, `r`, `D` | Add, rename or delete an invoice |
| `-` | Take a discount off the whole invoice |
| `$` | Pay the invoice, and correct any that have changed |
| `A` | View the account. There, `r` records a refund and `x` voids the latest entry |
| `p` | Edit the policy |
| `v`, `w` | View the owner's explanation, or write it to a file |
| `u`, `U` | Undo or redo |
| `?`, `q` | List the keys, or quit |

[NOTES.md](NOTES.md) has the rules in detail.

## Discounts

If the vet took a coupon or a multi-pet discount off the bottom of the bill, enter the charges as
they were billed. Then press `-`, type the discount in dollars and press Enter. Blank or 0 removes it.

The discount is spread over all of the invoice's lines, covered or not, in proportion to their
charges, and afresh whenever they change. A line's part comes off first, so the Covered column is
after the discount. It can't be more than the invoice's total charge, so lower it before an edit or a
deletion that would bring the total below it.

To try one, start from the finished sample, press Left and `-`, and enter `15.80`. It shows above the
table as `Discount $15.80`. The exam's part is $6.80 and the dressing's is $9.00, so $9.00 less goes
toward the deductible, and a notice says that Maple Vet 1187 now pays $487.20. Press `u` to undo it,
and Right to go back.

## Payments and corrections

`$` records a payment for the invoice that's shown. A paid invoice can still be edited, but not
deleted. It has *changed* while its payment differs from what was last recorded for it, and every
payment also corrects all the changed invoices. A row near the bottom of the screen says which it is.

To walk through a correction, start from the finished sample:

1. Press `$`. The form shows $494.40 for Maple Vet 1187, and offers today's date. Press Enter, type
   the reference `CHK 1001`, and press Enter again. The invoice is now `Paid`.
2. Press Left, Down and `x`, to mark the earlier invoice's torn claw as pre-existing. That moves $90
   of the deductible to 1187. Press Right, and it says `Changed by -$72.00 · 1 invoice has changed`.
3. Press `v`. The explanation is marked REVISED, and lists Stitches, from $152.40 to $80.40.
4. Press Esc and `$`, and save the form. The correction is -$72.00, so $0.00 is sent, and $72.00 is
   carried as an overpayment. The explanation now lists both payments.
5. Press `A` to see the account. If the owner sends back $50, press `r` to record that. The net amount
   sent is then $444.40, and the other $22.00 is withheld from the next payment, in whatever year.

If the last payment in an explanation left an overpayment, a final section follows, "Your account
now". It lists the refunds that were recorded since, unless they're void, and ends with "Overpayment
now carried", even at $0.00. That counts the whole account, later invoices included.

A payment is refused if an invoice that it would pay or correct is a DRAFT, if the one that's shown
is unpaid and empty, or if there's nothing to pay or correct.

The form warns of *possible repeats*. Those are lines of the shown invoice that have the same
treatment date and the same charge, above zero, as a line of another invoice that's paid. It counts
them and names the earliest invoice that they match. You can still pay, and no amount changes.

**That's only a guess.** Two real treatments can share a day and a price. And it misses a repeat
whose date or charge was typed differently, one that's been split or added up differently, one within
a single invoice, and one that was paid in another file, or whose paid line has since been deleted or
given another date or charge.

Undo stops at a payment, a refund or a void. To take back a mistaken entry, press `x` in the account,
and then `y`. That voids the latest entry that isn't void, which stays listed but counts for nothing.
While any invoice has changed, the question warns that a payment that's recorded again would use the
new amounts. So don't void one whose money was really sent, even to mend its date or reference.

An entry or a void only takes effect if it's saved to the pet's file. Otherwise the screen says NOT
RECORDED, and it isn't retried or rescued. So record a payment before you send it.

## Dates in the future

Adding, editing or splitting a line is refused if its treatment date is later than tomorrow, going
by the date in UTC when you save the form. The spare day is so that nobody's local today is refused.
The same goes for the date of a payment or a refund. A policy may start in the future.

A saved worksheet that has such dates still opens, and pays those lines like any others. A notice
says how many there are, and where the first one is.

A wrong year in the past can't be told from a late claim, so it's accepted. Check the year yourself.

## If your work can't be saved

The screen says NOT SAVED if a save fails, as it does when another window has changed the file. If
it still fails when the program ends, by `q`, Ctrl-C, a signal that it can catch or a closed terminal,
the worksheet goes to a rescue file in the working folder. That's named for the pet, as in
rescue-biscuit.json. It never replaces a file, so the next is rescue-biscuit.2.json. If it can't be
written either, the worksheet is printed, which doesn't help if the terminal has been closed.

A rescue file can be edited like any worksheet, but **it refuses payments, refunds and voids**, since
the pet's own file may have some that it lacks. A notice says so when it's opened. That goes by the
name alone, which begins with `rescue-` and ends with `.json`, in whatever folder. A symbolic link is
followed, but a copy or a hard link under another name isn't recognized, and could pay an invoice again.

To carry on from a rescue file:

1. Close the pet's other windows, and open it with `tmp/main rescue-biscuit.json`.
2. Compare it with the pet's own file, since either may have changes that the other lacks. Choose
   one, and enter there what only the other has. If their accounts differ, choose the pet's own file,
   or an invoice could be paid twice. The closing message warns you if they differed then, and the
   pet's file could be read. It can't know of a payment that's made afterward.
3. If you chose the rescue file, move it over the pet's own file. Otherwise delete it.

**Keep only one file in use for each pet.** Two would each charge the deductible and each pay up to
the limits.

## What's proved

These hold for every policy and invoice, whenever the calculation returns an answer. They don't
cover the keys. That a key or a form makes the edit, payment, refund or void that you asked for, with
the amount that you typed or were shown, is only tested.

**Settling**
- On every line, the paid and unpaid portions add up to the charge, and the amounts that are given
  reasons add up to the unpaid portion.
- A line's treatment date chooses its policy year. Each year bears the deductible exactly once, or
  as much of it as that year's covered charges reach after their discounts. An invoice's earliest
  treatment goes first.
- Each invoice carries on from just what the earlier ones took and paid, so the deductible and the
  limits hold across all of a worksheet's invoices.
- Rearranging an invoice's lines changes no line's settlement, and later invoices change nothing
  about an earlier one's.
- A line is covered just when its category is, its waiting period is over and it isn't marked as
  pre-existing. Any other line pays nothing, and the reason that's chosen for it is true.
- After the deductible, the percentage is right to the nearest cent. No year's payments pass a
  limit, and a limit only holds money back once it's reached.

**Discounts**
- The lines' parts add up to the invoice's discount exactly. Each is less than a cent from its exact
  proportion, and is never more than its line's charge.
- Each line is settled with just its own part taken off, before exclusions and the deductible.
- No edit leaves a discount above its invoice's total. Deleting a line is refused just when it would.
  That the forms accept every amount that they should is only tested.
- Setting a discount leaves the lines as they were. No edit of a line, a title or the terms changes a
  discount, and nor does recording an entry.

**The amounts that are shown.** The proofs stop at the amount. Printing it, under the right heading
and on the right row, is only tested.
- No line gets another line's amounts. The Charge column is the charge as billed, and Covered takes
  off the discount and what's excluded. The next three take off the deductible, the owner's share and
  what's over a limit. A total is the sum of its column.
- An invoice's total charge is the sum of its lines' charges, and its paid and unpaid totals add up
  to that. A payment or a correction goes by that same paid total.
- Counting only this invoice and the earlier ones, "Left for the year" could be paid without passing
  either limit, and a cent more couldn't. The year's list of allowances has every limit, less what
  those invoices paid against it.
- The lines that still need a class are counted exactly, on this invoice and the earlier ones. That
  they mark the explanation DRAFT, and stop a payment, is only tested.

**Editing**
- Splitting a line keeps the invoice's total charge, and leaves the other lines alone. Both parts
  keep the line's date, class and pre-existing mark.
- A line's form changes only its description, charge and date, and a new line has no class.
- Classifying, marking, adding or deleting a line leaves the invoice's other lines as they were.
  Moving a line only rearranges them, and a new invoice goes last.
- An edit of one invoice leaves the policy and the other invoices alone, and renaming it keeps its
  lines. Deleting an invoice removes just the one that's shown, and does nothing to a paid one. New
  terms change no invoice's lines.
- Undoing an edit that was just made restores the worksheet exactly, and so does redoing one that
  was just undone.

**Paying.** The proofs start from an account that adds up, which is checked as the program runs.
- After a payment, its invoice is paid, no other has become paid, and none is left to correct. The
  net amount sent, less the overpayment carried, is exactly what the paid invoices now pay.
- A payment covers just the invoice that's shown, if that was unpaid, and the changed ones. Paying a
  paid invoice is refused if none has changed. That a payment that's due is accepted is only tested.
- A refund lowers the net amount sent and the overpayment carried by just its amount.
- No entry is altered or removed, except that a void marks the latest one that isn't void. Edits,
  undo and redo leave the account alone, and after an entry or a void there's nothing to undo or redo.
  That a void entry then counts for nothing is only tested.
- An entry or a void only takes effect once it's been saved, or found in the file after an error.
- Recording one changes no terms, titles or lines, and the account never affects what an invoice pays.
- When two versions of an invoice are compared, the lines' changes add up to the change in what it
  pays. That the explanation compares the right two, and pairs their lines, is only tested.
- A new line never gets a number that a payment has recorded for its invoice, unless that payment is
  void.
- No payment, refund or void takes effect, or is saved, when the file was opened by a rescue file's
  name. That a symbolic link to one is recognized is only tested, as is that other names are accepted.
- The possible repeats are counted exactly, and the invoice that's found is the earliest that they
  match. Showing that in the payment form is only tested.
- If an explanation has "Your account now", its last amount is "Overpayment now carried", and is what
  the account carries. Printing it, when that section appears and which refunds it lists are only tested.

**Dates**
- No form gives a line a treatment date later than tomorrow, by the clock as the form is saved. That
  earlier dates are accepted is only tested, as is the notice on opening.
- Payments and explanations are worked out without the clock, so they're the same on any day.

**Saving.** Here and under Paying, "saved" means that the save reported success. That it puts the
right contents in the pet's file is only tested.
- Each change marks the worksheet as unsaved, and only a successful save of that worksheet clears
  the mark.
- An explanation is only ever written to a new file, and only after its worksheet has been found to
  match the saved one.
- If the program gets to finish, work that was unsaved when the screen closed has been saved, written
  whole to a new file or printed. It's only printed in place of those if making a new file failed,
  and a rescue is only tried if the last save failed.

## What's only tested

- The screen, the keys, the dialogs, reading what's typed, and the explanation's wording. The
  payments, the table's figures, and the explanation's totals, allowances and DRAFT mark are
  compared with a separate, plain model.
- Which lines get a discount's odd cents, and that the order of typing doesn't change the payment.
- The other refusals of a payment, the dates of payments and refunds, the worksheet's status row, the
  account's screen, and the explanation's payments and REVISED mark. The refusals and each
  correction's lines are compared with the plain model.
- The warning before a void, by random runs of payments and edits.
- That neither a restart nor a second window pays an invoice again, even if the disk fails.
- Longer runs of undo and redo, and the notices of changed payments, by random edits.
- That a save reads back, and doesn't overwrite someone else's change. That includes a full disk, a
  power cut and two copies of the program on one file.
- That the program does get to finish after a quit, Ctrl-C, a signal or a closed terminal, even with
  a second signal, and under simulated faults.
- The rescue file's name and notice, the closing message and the exit code, and that a rescue that
  doesn't fit leaves nothing behind.
- That the worksheet cuts no amount or reason short, and a form's fields no amount, on screens from 40
  by 8 up, and that the explanation wraps to fit.
- That the program doesn't crash, by random keys and on a worksheet of 10,000 lines.

## What's checked as it runs

- A file's dates, amounts, discounts and line numbers are checked when it's opened, and a bad file is
  left alone.
- The account is checked when a file is opened, and whenever it or an invoice changes. Each entry has
  to add up, and one that isn't void has to follow on from the earlier ones. No payment both sends
  money and leaves an overpayment, no refund is more than what's carried, and every paid invoice is
  still there.
- A total that's too large to hold stops the calculation, and never wraps around.
