# Pet Claim Line Worksheet

This is a full-screen terminal worksheet for people who review pet insurance claims. You classify each
line of a vet's invoice, and it applies the policy's exclusions, deductible, repayment percentage and
limits, in that order. It then writes the pet's owner an explanation of every amount that's left
unpaid, and keeps an account of what they've been sent.

## Reviewing an invoice

Build the program, and open a copy of the sample in a terminal of 80 by 24 or larger.

    stet build
    cp examples/biscuit.json tmp/
    tmp/main tmp/biscuit.json

The second line of Biscuit's invoice mixes an injury with a checkup. To finish the sample:

1. Press Down and `1` to call that line an injury.
2. Press `s` to split it. Type `65` and `Checkup`, with Enter after each. Press Ctrl-U to clear the
   last field, type `Stitches`, and press Enter.
3. Press `4` to call the new line routine care.

The columns now show how $845.49 shrinks to a payment of $494.40, and the panel below them gives the
selected line's reasons. This is the screen, without its blank rows and those below the panel:

     Biscuit (Dana Ortiz) · Maple Vet 1187                       ← invoice 2 of 2 →
                                                       After Repaid        Left for
    # Description             Class   Charge Covered deduct. at 80%   Paid the year
    1 Leg X-rays              Injury  240.00  240.00  240.00 192.00 192.00 2,655.60
    2 Stitches                Injury  350.50  350.50  190.50 152.40 152.40 2,655.60
    5 Checkup                 Routine  65.00   65.00   65.00  52.00  42.00     0.00
    3 Vaccinations            Routine 135.00  135.00  135.00 108.00 108.00     0.00
    4 Kibble, 12 lb           Food     54.99    0.00    0.00   0.00   0.00        -
      Total                           845.49  790.50  630.50 504.40 494.40
    ╭ Line 5 · 2026-06-12 · $65.00 · Checkup ──────────────────────────────────────╮
    │ $13.00  Your share   The policy repays 80% of $65.00, which is $52.00.       │
    │ $10.00  Over limit   $42.00 was left of the $150.00 yearly limit for routine │
    │                      care.                                                   │
    │ $42.00  Paid                                                                 │
    ╰──────────────────────────────────────────────────────────────────────────────╯

Press `v` to read [the owner's explanation](examples/biscuit-explanation.txt), and `w` to write it to
explanation-biscuit-maple-vet-1187.txt in the working folder.

A file holds one pet's policy and all of its invoices, and is saved after every change. To start a
new one, name a file that doesn't exist. [NOTES.md](NOTES.md) has the finer rules.

| Keys | What they do |
|-|-|
| Up, Down, `k`, `j` | Select a line |
| `1` to `6`, `0` | Classify it as injury, illness, dental, routine, food or other, or take its class away |
| `x` | Mark it as a pre-existing condition, or unmark it |
| `a`, `e`, `s`, `d` | Add, edit, split or delete a line |
| `K`, `J` | Move the line up or down |
| Left, Right | Turn to another invoice |
| `n`, `r`, `D` | Add, rename or delete an invoice |
| `-` | Take a discount off the whole invoice |
| `$` | Pay the invoice, and correct any that have changed |
| `A` | View the account, where `r` records a refund and `x` voids the latest entry |
| `p` | Edit the policy |
| `v`, `w` | View the owner's explanation, or write it to a file |
| `u`, `U` | Undo or redo |
| `?`, `q` | List the keys, or quit |

If the vet took a discount off the bottom of the bill, enter the charges as they were billed, press
`-` and type it in dollars. It's spread over all of the lines, covered or not, in proportion to their
charges, and comes off before anything else. A blank or 0 removes it.

## Paying and correcting

A paid invoice can still be edited, but not deleted. It has *changed* while it pays something other
than what was last recorded, and every payment also corrects all the changed invoices. To try that,
carry on from the finished sample:

1. Press `$`, and then Enter twice, to record the payment of $494.40 with today's date.
2. Press Left, Down and `x` to mark the earlier invoice's torn claw as pre-existing. That moves $90 of
   the deductible, so when you press Right, the paid invoice says `Changed by -$72.00`.
3. Press `$`, and then Enter twice. Nothing is sent, and $72.00 is carried as an overpayment.
4. Press `A` to see the account. If the owner sends back $50, press `r`, type `50` and press Ctrl-S.
   The other $22.00 is withheld from the next payment, in whatever year.

Record a payment before you send it, since it only counts once it's saved. Undo can't take it back.
You can void a mistaken entry, but don't void one whose money was really sent, even to mend its
reference, since recording it again would use the amounts as they are now.

## If your work can't be saved

The screen says NOT SAVED when a save fails, as it does if another window has changed the file. If it
still fails when the program ends, your work goes to a new file in the working folder, such as
rescue-biscuit.json, or is printed if that can't be written. You can edit a rescue file, but it
refuses payments, refunds and voids. To carry on from one:

1. Close the pet's other windows, and open it with `tmp/main rescue-biscuit.json`.
2. Compare it with the pet's own file, choose one, and enter there what only the other has. If their
   accounts differ, choose the pet's own file, or an invoice could be paid twice.
3. If you chose the rescue file, move it over the pet's own file. Otherwise delete it.

## Known limits

- Keep only one file in use for each pet. Two would each charge the deductible and pay up to the limits.
- A file has one set of terms, so new terms reprice earlier years too. You can start a new file for a
  new year, but that leaves any overpayment behind. Give it the original start date, or the waiting
  periods begin again, and keep all of a policy year's treatments in one file.
- The order of settling is fixed, even where another would pay more. On the sample's policy, a $600
  checkup and a $400 injury on one invoice pay $270, or $470 if the checkup was a day earlier.
- A date later than tomorrow is refused, but a wrong year in the past looks like a late claim.
- The payment form warns of lines with the same date and charge as one on another paid invoice, which
  is only a guess. Two real treatments can match. It misses a repeat that was typed, split or added up
  differently, is on the same invoice or in another file, or whose paid line has since been deleted or
  given another date or charge.
- A split line's "Billed as part of" text can't be edited.
- A second window shows old amounts with no warning, until it tries to write. Reopen it to catch up.
- An explanation that was sent can go out of date with no notice, if its payment stays the same.
- Explanation files are named by pet and invoice alone, so two owners' can look like versions of one.
  They don't take the worksheet's permissions.
- A rescue file's explanation goes by its own account, which may be behind the pet's. The closing
  message says if the two accounts differed then, but can't know of a later payment.
- A rescue file is known only by its name, so a copy or a hard link under another name could pay again.
- Unsaved work is lost if the terminal has been closed and no rescue file can be written.

## What's proved

These hold for every policy and invoice, whenever the calculation returns an answer.

- **Every cent is accounted for.** A line's paid and unpaid portions add up to its charge, and its
  reasons add up to what's unpaid. The amounts for the table's columns, its totals and the year's
  allowances follow from those portions.
- **The policy's terms are kept across all of a file's invoices.** A line is covered just when the terms
  say so. Each policy year, chosen by treatment date, bears the deductible once. The percentage is
  right to the nearest cent, no limit is passed, and a limit only holds money back once it's reached.
- **An invoice's payment is stable.** Rearranging its lines, adding later invoices, recording payments
  and the day on which it's opened make no difference to it.
- **A discount is spread fairly.** The lines' discounts add up to the invoice's, and each is within a
  cent of its proportion. No edit leaves a discount above its invoice's total.
- **Edits stay where they're made.** An edit of one invoice leaves the policy, the account and the other
  invoices' lines alone. A split keeps the total charge, undoing the last edit restores the worksheet
  exactly, and no form dates a line later than tomorrow.
- **Payments square the account.** After one, the net amount sent, less the overpayment carried, is
  exactly what the paid invoices now pay. A payment covers just the shown invoice, if that's unpaid,
  and the changed ones. No entry is altered or removed, except that a void marks it.
- **An entry or a void only counts once it's saved,** or found in the file after an error. None is
  recorded in a file that was opened by a rescue file's name.
- **Unsaved work is kept.** If the program gets to finish, it has been saved, rescued or printed. An
  explanation is only written to a new file, and only for a worksheet that matches the saved one.
- **Two notices have the right figures.** They're the count of possible repeats, with the earliest
  invoice that they match, and the amount for "Overpayment now carried".

The proofs about payments start from an account that adds up. That's checked as the program runs,
whenever a file is opened or changed. A bad file is refused and left alone, and a total that's too
large to hold stops the calculation.

## What's only tested

- The proofs stop at the amounts. That a key or a form does what you asked, that a valid request is
  accepted, and all that's shown or printed are only tested, on screens from 40 by 8 up. The figures
  are compared with a separate, plain model.
- In the proofs, "saved" means that the save reported success. Tests check that it reads back, that it
  overwrites nobody's change, and that no restart or second window pays an invoice again. They include
  full disks and power cuts.
- Tests check that the program does get to finish after a quit, a signal or a closed terminal, and that
  a symbolic link to a rescue file is recognized.
- The DRAFT and REVISED marks, the refusal to pay a draft, the dates of payments and refunds, the warning
  before a void, and that a void entry counts for nothing are only tested.
- So are which lines get a discount's odd cents, that the order of typing changes no payment, and
  longer runs of undo and redo.
- Random keys and a worksheet of 10,000 lines test that the program doesn't crash.

`stet prove --list-claims` lists every claim. To check them all, run `stet prove --thorough` and
`stet test --thorough --scripts`.
