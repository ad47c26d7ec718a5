// Payments, corrections, refunds and voids, with a restart between steps.
import io
import tasks
import /src/keys { clear, ctrl_c, left, right, save_form }
import /src/main {
  clock_at, finish, main_while, pay_by_check, saved_explanation, saved_sheet, saved_totals,
  screen_now, session,
}
import /src/samples
import /src/storage

with main
with Clock = clock_at(9h)

const first_payment = "Payment on 2026-06-20 Reference: CHK 1001 Invoice paid $494.40 Maple Vet 1187 Amount sent $494.40"

fn saved_entry_count() -> Size { saved_sheet().account.entries.size }

// Pays the finished sample, as another copy of the program would.
fn pay_elsewhere() { io.save("biscuit.json", samples.paid().encode()) }

test "a finished invoice is paid once, and stays paid" {
  expect session("$").contains("Maple Vet 1187 is a DRAFT, since 1 line needs a class")
  form = session("{finish}$")
  expect form.contains("Amount sent $494.40") and form.contains("Date 2027-01-08")
  expect session("${clear}2027-01-10{save_form}").contains("Date is in the future.")
  expect saved_entry_count() == 0

  expect session("{pay_by_check}u").contains("nothing to undo")
  expect session("$").contains("nothing to pay or correct")
  expect session("D").contains("A paid invoice can't be deleted")
  expect session("").contains("Paid 1 injury") and session(left).contains("Unpaid 1 injury")
  expect saved_explanation(1).ends_with(first_payment) and saved_sheet() == samples.paid()
}

test "a correction is sent, and then both payments are voided" {
  for keys in ["{finish}{pay_by_check}{left}1", "{left}"] {
    screen = session(keys)
    expect screen.contains("Total 158.00 158.00 0.00 0.00 0.00")
    expect screen.contains("Unpaid · 1 invoice has changed")
  }

  stitches = "Line 2, Stitches, from $152.40 to $206.80."
  expect saved_explanation(1).contains(
    "REVISED: this invoice's payment has changed from $494.40 to $548.80. "
      + "The difference of +$54.40 isn't settled yet. {stitches} For Dana"
  )

  expect session("${save_form}").contains("Recorded a payment of $54.40.")
  expect saved_totals() == (548.8, 0) and not saved_explanation(1).contains("REVISED")
  expect saved_explanation(1).ends_with(
    "{first_payment} Payment on 2027-01-08 Correction $54.40 "
      + "Maple Vet 1187, from $494.40 to $548.80. {stitches} Amount sent $54.40"
  )

  expect session("Ax").contains("The payment of $54.40") and not session("Axny").contains("VOID")
  expect session("Axy").contains("2. Payment on 2027-01-08 VOID $54.40")
  expect saved_totals() == (494.4, 0) and session("").contains("Changed by +$54.40")
  expect session("AxyA").contains("Unpaid") and saved_totals() == (0, 0)
  expect session("$").contains("Amount sent $548.80")

  listed = session("DAx")
  expect listed.contains("VOID $494.40") and listed.contains("VOID $54.40")
  expect listed.contains("There's nothing to void.") and saved_sheet().invoices.size == 1
}

test "one payment corrects every invoice that has changed" {
  expect session("{finish}{pay_by_check}{left}${save_form}p\r\r\r{clear}0{save_form}")
    .contains("Changed by +$72.00 · 2 invoices have changed")
  expect session("").contains("Changed by +$128.00 · 2 invoices have changed")

  _ = session("{each("", left)}${save_form}")
  expect saved_entry_count() == 3 and saved_totals() == (694.4, 0)
  for at in 0..2 {
    expect saved_explanation(at).ends_with("Amount sent $200.00")
  }
}

test "an overpayment is withheld from the next payments" {
  form = session("{finish}{pay_by_check}{left}jxnOak 7\raCut\r50\r2026-07-01\r1$")
  for shown in [
    "Payment for Oak 7 $40.00",
    "Correction to Maple Vet 1187 -$72.00",
    "Amount sent $0.00",
    "Overpayment carried $32.00",
  ] {
    expect form.contains(shown)
  }

  screen = session("${save_form}nOak 8\raCough\r200\r2026-08-01\r2${save_form}")
  expect screen.contains("All claims $4,377.60") and saved_totals() == (622.4, 0)
  expect saved_explanation(3)
    .ends_with("Invoice paid $160.00 Oak 8 Overpayment withheld -$32.00 Amount sent $128.00")
}

test "a refund reduces the overpayment, and can't be more than that" {
  expect session("{finish}{pay_by_check}{left}jxAr").contains("no overpayment is carried")
  expect session("${save_form}").contains("payment of $0.00") and saved_totals() == (494.4, 72)
  for amount in ["72.01", "0"] {
    expect session("Ar{amount}{save_form}").contains("more than 0, and at most the $72.00")
  }

  expect session("Ar50\r{clear}2027-01-10{save_form}").contains("Date is in the future.")
  expect session("Ar50\r{clear}2027-01-09\rCash\r")
    .contains("3. Refund on 2027-01-09, reference Cash -$50.00")
  expect saved_totals() == (444.4, 22)
  expect session("Ar22{save_form}").contains("Overpayment carried $0.00")
  expect session("Axy").contains("Voided a refund of $22.00.") and saved_totals() == (444.4, 22)

  _ = session("{left}jx{right}${save_form}")
  expect saved_totals() == (494.4, 0) and saved_explanation(1).contains("Correction $72.00")
  expect saved_explanation(1).ends_with("Overpayment withheld -$22.00 Amount sent $50.00")
}

test "an explanation that leaves an overpayment ends with what's carried now" {
  opening = "Amount sent $0.00 Overpayment carried $72.00 Your account now "
    + "This counts your whole account, later invoices included."
  refund = "Refund on 2026-08-01 $50.00 Reference: RF 1"

  _ = session("{finish}{pay_by_check}{left}jx{right}${save_form}")
  expect saved_explanation(1).ends_with("{opening} Overpayment now carried $72.00")
  _ = session("Ar50\r{clear}2026-08-01\rRF 1\r")
  expect saved_explanation(1).ends_with("{opening} {refund} Overpayment now carried $22.00")

  _ = session("nOak 8\raCough\r200\r2026-08-01\r2${save_form}")
  expect saved_explanation(1).ends_with("{opening} {refund} Overpayment now carried $0.00")
  expect saved_explanation(2).ends_with("Overpayment withheld -$22.00 Amount sent $138.00")

  _ = session("Axyxy")
  expect saved_explanation(1).ends_with("{opening} Overpayment now carried $72.00")
  _ = session("Ar72{save_form}")
  expect saved_explanation(1)
    .ends_with("{opening} Refund on 2027-01-08 $72.00 Overpayment now carried $0.00")
}

test "a bill that's entered twice is only paid again after a warning" {
  var sheet = samples.oak()
  sheet.invoices.push(samples.oak().invoices[2])
  io.save("biscuit.json", sheet.encode())
  for keys in ["$", "{left}$"] {
    form = session(keys)
    expect form.contains("Amount sent $360.00") and not form.contains("repeat")
  }

  warned = session("{left}${save_form}{right}$")
  expect warned.contains("3 possible repeats") and warned.contains("invoice 3, Oak Vet 77.")
  expect warned.contains("Amount sent $360.00") and saved_totals() == (360, 0)

  voided = session("AxyA$")
  expect voided.contains("Amount sent $360.00") and not voided.contains("repeat")
  expect session("{left}${save_form}{right}${save_form}").contains("Recorded a payment of $360.00.")
  expect saved_totals() == (720, 0)
}

test "a possible repeat has just the same date and charge, and isn't free" {
  io.save("biscuit.json", samples.oak().encode())
  _ = session("aRecheck\r0\r\r4${save_form}nResent\r")
  _ = session("aLeg splint\r300\r2026-07-01\r2aEar drops\r150\r{clear}2026-07-02\r2")
  form = session("aRecheck\r0\r\r4$")
  expect form.contains("Amount sent $360.00")
  expect form.contains("1 possible repeat:") and form.contains("invoice 3, Oak Vet 77.")

  edited = session("e\r{clear}300.01{save_form}$")
  expect edited.contains("Amount sent $360.01") and not edited.contains("repeat")
}

test "a payment that another window has just made is refused, and isn't rescued" {
  _ = session(finish)
  Stdin.after(1s, "$")
  Stdin.after(3s, "{clear}2026-06-20\r{each("CHK 1001", "CHK 1002")}\r")
  Stdin.after(5s, "q")
  exit_code = main_while(() => {
    pay_elsewhere()
    _ = tasks.sleep(2s)
    expect screen_now().contains("Unpaid NOT RECORDED")
  })

  expect exit_code == 0
  expect Stdout.out.contains("NOT RECORDED") and not Stdout.out.contains("Recorded a")
  expect saved_entry_count() == 1 and saved_totals() == (494.4, 0)
  expect Fs.files.keys() == ["biscuit.json"]
}

test "a payment that can't be saved isn't retried, though the edits before it are" {
  run_as_written()
  Fs.free_bytes = 0
  Stdin.after(1s, "{finish}x{pay_by_check}")
  Stdin.after(20s, "uq")
  expect main_while(() => Fs.free_bytes = 1 << 20) == 0 and saved_sheet() == samples.reviewed()
}

test "a rescue has the edits, but not the payment that was refused" {
  run_as_written()
  Stdin.after(3s, "{finish}{pay_by_check}qy")
  expect main_while(() => io.remove("biscuit.json")) == 1
  expect storage.open("rescue-biscuit.json").1 == samples.reviewed()
}

test "a payment that failed here and was then made elsewhere isn't repeated or overwritten" {
  _ = session(finish)
  Fs.free_bytes = 0
  Stdin.after(1s, pay_by_check)
  Stdin.after(3s, each(pay_by_check, "x"))
  Stdin.after(5s, ctrl_c)
  _ = main_while(() => {
    Fs.free_bytes = 1 << 20
    pay_elsewhere()
    _ = tasks.sleep(2s)
    expect screen_now().contains("something else has changed the file")
  })

  expect saved_entry_count() == 1
}

test "whichever step of its save fails, a payment counts just if it's in the file" {
  _ = session(finish)
  Fs.failing_changes = [each(0..8)]
  screen = session(pay_by_check)
  Disk.restart(each(0..3))
  expect screen.contains(["NOT RECORDED", "Recorded a payment of $494.40."][saved_entry_count()])
  expect not Fs.files.has("rescue-biscuit.json")
}

test "a refund or a void that can't be saved is refused" {
  _ = session("{finish}{pay_by_check}{left}jx{right}${save_form}")
  before = copy Fs.files
  Fs.free_bytes = 0
  Stdin.after(1s, each("Ar50\r\r\r", "Axy"))
  Stdin.after(20s, "qq")
  exit_code = main_while(() => {
    screen = screen_now()
    expect screen.contains("NOT RECORDED") and screen.count("Overpayment carried $72.00") == 2
    Fs.free_bytes = 1 << 20
  })

  expect exit_code == 0 and Fs.files == before
}
