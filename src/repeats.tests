// The payment form's warning of possible repeats.
import ./keys { clear, page_down, save_form }
import ./model
import ./money { dollars }
import ./paying
import ./policy { Policy }
import ./samples
import ./view { Desk }

type History = unpaid | paid | voided

type FewLines = List<model.Drawn> where 1 <= it.size <= 4

data Visit { lines: FewLines, history: History, has_discount: Bool }

type Visits = List<Visit> where 1 <= it.size <= 5

// There are few dates and charges, so that lines often match.
fn alike_item(line: model.Drawn) -> Item {
  treated = ["2026-07-01", "2026-07-02"][line.day % 2]
  charges: [money.Amount; 3] = [0, 300, 300.01]
  Item {
    ..samples.item(treated, line.category else :other, charges[line.cents % 3]),
    description: "Care {line.flaw}",
    is_preexisting: line.is_preexisting(),
  }
}

test "the payment form warns of just the lines that another paid invoice has too" (visits: Visits) {
  var sheet = Worksheet {
    ..samples.biscuit(),
    invoices: visits.map(_ => invoice.Invoice.new("Vet")),
  }

  for at, visit in visits {
    edit bill = sheet.invoices[at]
    for line in visit.lines { samples.add_item(edit bill, alike_item(line)) }
    if visit.has_discount { bill.set_discount(min(10, bill.charged())) }
  }

  for at, visit in reverse visits {
    if visit.history != :unpaid { paying.carry_out(edit sheet, :pay(at, samples.slip())) }
    if visit.history == :voided { paying.carry_out(edit sheet, :void) }
  }

  // With new terms, a paid invoice may have a form too, for the corrections.
  sheet.policy.percent = 50
  for shown, visit in visits {
    quoted = paying.quote(sheet, shown) catch :nothing_due { continue }
    var matches = List<Size>()  // For each line that has any, the first invoice that it matches.
    for line in visit.lines {
      for at, other in visits {
        is_alike =
          other.lines.any(was => was.day % 2 == line.day % 2 and was.cents % 3 == line.cents % 3)
        if is_alike and line.cents % 3 > 0 and at != shown and other.history == :paid {
          matches.push(at)
          break
        }
      }
    }

    var desk = Desk.new(sheet)
    desk.app.turn_to(shown)
    form = desk.press("$")
    expect form.contains("Amount sent {dollars(quoted.sent)} ")
    if matches.min() is some(earliest) {
      expect form.contains(" {matches.size} possible repeat")
      expect form.contains("The earliest match is invoice {earliest + 1}, Vet.")
    } else {
      expect not form.contains("repeat")
    }
  }
}

test "a possible repeat is in view at 80 by 24, however many corrections there are" {
  title = each(Text("Oak Vet 77"), "Oak " + "and Elm ".repeat(each(10, 200)))
  var desk = Desk.new(samples.oak())
  desk.app.rename_invoice(title)
  desk.app.record(:pay(2, samples.slip()))
  others = each(1, 8, 12, 30)
  for number in 1..=others {
    desk.app.add_invoice("Vet {number}")
    desk.app.add_line(samples.item("2026-07-01", :illness, 150))
    desk.app.record(:pay(desk.app.invoice_at, samples.slip()))
  }

  // An overpayment that's carried both in and out takes the most rows.
  desk.app.set_policy(Policy { ..desk.app.sheet.policy, percent: 50 })
  desk.app.record(:pay(2, samples.slip()))
  desk.app.set_policy(Policy { ..desk.app.sheet.policy, percent: 0 })
  for (keys, correction) in [
    (Text("$"), Text("Oak")),
    ("{clear}soon{save_form}", "Oak"),
    ("\t", "Oak"),
    (page_down.repeat(9), "Vet {others} "),
  ] {
    form = desk.press(keys)
    for shown in [
      "1 possible repeat:",
      "The earliest match is invoice 3, {title.first_bytes(15)}",
      "Correction to {correction}",
      "Of that, carried from before",
      "Reference",
      "Esc cancel",
    ] {
      expect form.contains(shown)
    }
  }
}
