import ./samples { add_item, item, slip }

// Everything that the reviewer can do to an App.
type Action =
  | add(Category)
  | classify(Category?)
  | mark
  | split
  | move(Bool)
  | remove
  | select(u8)
  | turn(u8)
  | add_invoice
  | remove_invoice
  | set_percent(policy.Percent)
  | discount(u8)
  | undo
  | redo
  | pay
  | refund
  | void

type Actions = List<Action> where it.size <= 40

// `step` gives each new invoice a title of its own, and each new line a description.
fn App.act(edit self, step: Int, action: Action) {
  @notice.clear()
  match action {
    :add(category) =>
      @add_line(Item { ..item("2026-06-01", category, 200), description: "Care {step}" })
    :classify(category) => @classify(category)
    :mark => @toggle_preexisting()
    :split => if @line() is some(line) and line.item.charge > 10 {
      @split_line(Split {
        amount: 10,
        new_description: "Part {step}",
        rest_description: line.item.description,
      })
    }
    :move(is_down) => @move_line(if is_down { 1 } else { -1 })
    :remove => @remove_line()
    :select(at) => if at < @invoice().lines.size { @line_at = at }
    :turn(at) => @turn_to(at % 4)
    :add_invoice => @add_invoice("Vet {step}")
    :remove_invoice => @remove_invoice()
    :set_percent(percent) => @set_policy(Policy { ..@sheet.policy, percent })
    :discount(tens) => @set_discount(min(Usd.units(1001 * Int(tens)), @invoice().charged()))
    :undo => @undo()
    :redo => @redo()
    :pay => @record(:pay(@invoice_at, slip())) catch refusal { @tell(refusal.message()) }
    :refund => if @sheet.account.carried() >= 10 { @record(:refund(10, slip())) }
    :void => if @sheet.account.latest() is not none { @record(:void) }
  }
}

test "undo and redo agree with a plain list of versions" (actions: Actions) {
  var app = App.new(samples.biscuit(), :own)
  var versions: List<Worksheet> = [samples.biscuit()]
  var at = 0
  for step, action in actions {
    app.act(step, action)
    if action == :undo {
      at = max(at - 1, 0)
    } else if action == :redo {
      at = min(at + 1, versions.size - 1)
    } else if action is :pay | :refund | :void and app.sheet != versions[at] {
      (versions, at) = ([app.sheet], 0)
    } else if app.sheet != versions[at] {
      at += 1
      versions.truncate(at)
      versions.push(app.sheet)
    }

    expect app.sheet == versions[at]
    expect app.line() is not none or app.invoice().lines.is_empty()
  }
}

// What each invoice pays by its own statement, under its title.
fn paid_by_title(sheet: Worksheet) -> Map<Text, Usd> {
  var paid = Map<Text, Usd>()
  for at, bill in sheet.invoices { paid[bill.title] = Statement.of(sheet, at).paid() }
  paid
}

test "a notice tells of every payment that changes, but for the edited invoice's" (
  actions: Actions,
) {
  var app = App.new(samples.biscuit(), :own)
  for step, action in actions {
    before = copy app.sheet
    app.act(step, action)

    (was, now) = (paid_by_title(before), paid_by_title(app.sheet))
    moved = app.sheet.invoices.filter(
      bill => before.invoices.has(bill) and was[bill.title] != now[bill.title]
    )
    if moved.first() is some(bill) {
      expect app.notice.contains(
        "{bill.title} now pays {dollars(now[bill.title])}, not {dollars(was[bill.title])}."
      )
      expect app.notice.contains("{moved.size - 1} more changed") == (moved.size > 1)
    } else {
      expect not app.notice.contains("now pays")
    }
  }
}

test "the notice counts the future lines of every invoice, and names the first as it's shown" {
  var sheet = samples.biscuit()
  for treated in ["2027-01-09", "2062-06-12", "2027-01-10"] {
    for edit bill in sheet.invoices { add_item(edit bill, item(treated, none, 1)) }
  }

  sheet.invoices[0].swap_lines(1, 4)
  (today, expected) = each(
    ("2027-01-08", "4 lines are dated in the future. The first is line 5 of Maple Vet 1042."),
    ("2027-01-09", "2 lines are dated in the future. The first is line 4 of Maple Vet 1042."),
    ("2062-06-11", ""),
  )

  var app = App.new(sheet, :own)
  app.report_future_lines(samples.day(today))
  expect app.notice == expected and not app.is_unsaved
}

test "whatever is done, entries are only added or marked void, and the account adds up" (
  actions: Actions,
) {
  var app = App.new(samples.paid(), :own)
  for step, action in actions {
    var kept = copy app.sheet.account.entries
    app.act(step, action)

    account = app.sheet.account
    if action == :void and kept.find_last_where(entry => not entry.is_void) is some(at) {
      kept[at].is_void = true
    }

    expect account.entries[..kept.size] == kept
    expect account.entries.size <= kept.size + Int(action is :pay | :refund)

    paid = paying.statuses(app.sheet).filter(status => status.recorded is not none)
    expect account.net_sent() - account.carried() == paid.sum(status => status.recorded else 0)
    if action == :pay and account.entries.size > kept.size {
      expect account.net_sent() - account.carried() == paid.sum(status => status.now)
      expect app.record(:pay(app.invoice_at, slip())) fails :nothing_due
    }
  }

  expect Worksheet.decode(app.sheet.encode()) == app.sheet
}

test "a new line is never taken for one that was recorded" (actions: Actions) {
  var app = App.new(samples.paid(), :own)
  for step, action in actions {
    app.act(step, action)
    for at, bill in app.sheet.invoices {
      recorded = app.sheet.recorded(at) else continue
      for line in bill.lines {
        expect recorded.lines.all(
          was => (was.number == line.number) == (was.description == line.item.description)
        )
      }
    }
  }
}

test "a line's number stays reserved after a correction, in case that's voided" {
  var app = App.new(samples.paid(), :own)
  for action in [Action.select(2), :remove, :pay, each(Action.add(:injury), :split), :void] {
    app.act(0, action)
  }

  expect app.line()?.number == 6
}

test "a payment stays with its invoice, which can't be deleted" {
  var app = App.new(samples.paid(), :own)
  app.add_invoice("Maple Vet 1187")
  app.turn_to(0)
  app.remove_invoice()
  app.remove_invoice()
  expect app.notice.ends_with("A paid invoice can't be deleted, though its lines can.")
  expect paying.statuses(app.sheet).map(status => status.recorded) == [494.4, none]
}
