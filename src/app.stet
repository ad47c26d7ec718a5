// The state of the interface, and what the reviewer can do to it. There are no ports here.
import time { Date }
import ./account
import ./category { Category }
import ./dates
import ./forms { DiscountForm, LineForm, PolicyForm, RefundForm, SlipForm, SplitForm, TitleForm }
import ./invoice { Invoice, Item, Line, LineNumber, Split }
import ./money { Amount, Usd, dollars }
import ./paying { Request }
import ./payment { Payment }
import ./policy { Policy }
import ./repeats { Repeats }
import ./rescue { FileKind }
import ./statement { Statement }
import ./worksheet { Change, Worksheet }

data Selection { invoice_at: Size, line_at: Size }

// A change, with where the selection belongs before and after it.
data Edit { change: Change, before: Selection, after: Selection }

pub type Dialog =
  | line(LineForm)
  | split(SplitForm)
  | title(TitleForm)
  | discount(DiscountForm)
  | policy(PolicyForm)
  | payment(Frozen<Payment>, Repeats?, SlipForm)
  | account
  | refund(RefundForm)
  | void(account.Entry, is_risky: Bool)
  | explanation(Frozen<List<Text>>)
  | help
  | quit_unsaved

pub type App {
  pub readonly sheet: Worksheet,
  pub readonly invoice_at: Size,
  pub line_at: Size = 0,
  pub notice: Text = "",  // It's shown until the next key.
  pub readonly is_unsaved: Bool = false,
  pub readonly save_problem: Text? = none,
  pub readonly file_kind: FileKind,  // As it was when the file was opened.
  pub wants_explanation_file: Bool = false,
  pub request: Request? = none,  // It's only carried out if the result can be saved.
  pub dialog: Dialog? = none,
  // The whole state is copied for each event, so the history is shared.
  past: List<Frozen<Edit>> = [],
  future: List<Frozen<Edit>> = [],
}
  // No change escapes being saved.
  claim every method { @sheet == old @sheet or @is_unsaved }
  claim every method except [mark_saved] { @is_unsaved or not old @is_unsaved }
  // No edit, undo or redo touches the account.
  claim every method except [record] { @sheet.account == old @sheet.account }
  // Whatever the reviewer edits, undo has the way back.
  claim every pub method except [undo, record] {
    @sheet == old @sheet or (@past.last() is some(back) and back.change.leads(@sheet, old @sheet))
  }
  // An edit of the invoice that's shown leaves the policy and the other invoices alone.
  claim every pub method except [undo, redo, add_invoice, remove_invoice, set_policy, record] {
    @sheet.policy == old @sheet.policy
      and @sheet.invoices.size == old @sheet.invoices.size
      and every at, other in @sheet.invoices {
        at == old @invoice_at or other == (old @sheet).invoices[at]
      }
  }
  // A discount stays as it was typed, whatever is done to the lines, the terms or the account.
  claim every pub method except [undo, redo, add_invoice, remove_invoice, set_discount] {
    @sheet.invoices.size == old @sheet.invoices.size
      and every at, bill in @sheet.invoices { bill.discount == (old @sheet).invoices[at].discount }
  }

// Opens at the latest invoice.
pub fn App.new(take sheet: Worksheet, file_kind: FileKind) -> App {
  notice: Text = if file_kind == :rescue { rescue.notice } else { "" }
  App { invoice_at: sheet.invoices.size - 1, sheet, notice, file_kind }
}

// Begins a worksheet that hasn't been saved yet.
pub fn App.start(take policy: Policy, file_kind: FileKind) -> App {
  claim result.is_unsaved

  sheet = Worksheet { policy, invoices: [Invoice.new("First invoice")] }
  App { ..App.new(sheet, file_kind), is_unsaved: true }
}

pub fn App.invoice(self) -> read Invoice { @sheet.invoices[@invoice_at] }

pub fn App.line(self) -> read Line? { @invoice().lines.get(@line_at) }

// It's worked out afresh for each frame, so the screen can't show a stale amount.
pub fn App.statement(self) -> Statement {
  claim is_permutation(result.settlements().map(settlement => settlement.line), @invoice().lines)

  Statement.of(@sheet, @invoice_at)
}

// Does nothing if there's no invoice there.
pub fn App.turn_to(edit self, at: Int) {
  if 0 <= at < @sheet.invoices.size { (@invoice_at, @line_at) = (at, 0) }
}

pub fn App.mark_saved(edit self) { (@is_unsaved, @save_problem) = (false, none) }

pub fn App.mark_not_saved(edit self, take problem: Text) { @save_problem = problem }

// Every edit of the worksheet goes through here. It returns the edit that undoes this one.
fn App.perform(edit self, step: Edit) -> Frozen<Edit> {
  claim step.change.leads(old @sheet, @sheet) and result.change.leads(@sheet, old @sheet)

  downstream = statement.payments(@sheet).last_items(@sheet.count_downstream(step.change))
  undoing = @sheet.apply(step.change)
  @report_changed_payments(downstream)
  (@is_unsaved, @save_problem) = (true, none)
  (@invoice_at, @line_at) = (step.after.invoice_at, step.after.line_at)
  Frozen.of(Edit { change: undoing, before: step.after, after: step.before })
}

// A change can alter payments that aren't on the screen, and that the owner may have been told of.
// `before` is what the last few invoices used to pay.
fn App.report_changed_payments(edit self, before: [Usd]) {
  after = statement.payments(@sheet)
  first = after.size - before.size
  var changed = List<Size>()
  for at in first..after.size {
    if after[at] != before[at - first] { changed.push(at) }
  }

  at = changed.first() else return
  @tell(
    "{@sheet.invoices[at].title} now pays {dollars(after[at])}, not {dollars(before[at - first])}."
  )
  if changed.size > 1 { @tell("{changed.size - 1} more changed too.") }
}

// No form accepts a date in the future, but a saved worksheet may have some.
pub fn App.report_future_lines(edit self, today: Date) {
  places = @sheet.invoices.flat_map(
    bill => bill.lines
      .filter(line => dates.is_in_future(line.item.treated, today))
      .map(line => Text("line {line.number} of {bill.title}"))
  )

  match places {
    [] => {}
    [only] => @tell("1 line is dated in the future: {only}.")
    [first, ..] => @tell("{places.size} lines are dated in the future. The first is {first}.")
  }
}

pub fn App.tell(edit self, sentence: Str) {
  if not @notice.is_empty() { @notice.push('\n') }
  @notice.add(sentence)
}

fn App.change(edit self, take change: Change, after: Selection) {
  claim if old change is :set_invoice(at, edited) { identical(@sheet.invoices[at], edited) }
  claim @invoice_at == after.invoice_at and @line_at == after.line_at
  claim @past.last() is some(back) and back.change.leads(@sheet, old @sheet)

  before = Selection { invoice_at: @invoice_at, line_at: @line_at }
  @past.push(@perform(Edit { change, before, after }))
  @future.clear()
}

pub fn App.undo(edit self) {
  claim if (old @past).last() is some(last) { last.change.leads(old @sheet, @sheet) }
  claim @sheet == old @sheet
    or (@future.last() is some(again) and again.change.leads(@sheet, old @sheet))

  back = @past.pop() else return @tell("There's nothing to undo.")
  @future.push(@perform(back))
}

pub fn App.redo(edit self) {
  claim if (old @future).last() is some(last) { last.change.leads(old @sheet, @sheet) }

  forward = @future.pop() else return @tell("There's nothing to redo.")
  @past.push(@perform(forward))
}

// Puts an edited copy in the place of the invoice that's shown, and then selects a line of it.
fn App.replace_invoice(edit self, line_at: Size, take edited: Invoice) {
  claim @invoice_at == old @invoice_at and @sheet.policy == old @sheet.policy
  claim @sheet.invoices.size == old @sheet.invoices.size
  claim every at, other in @sheet.invoices {
    at == @invoice_at or other == (old @sheet).invoices[at]
  }

  if edited == @invoice() { return }
  @change(:set_invoice(@invoice_at, edited), Selection { invoice_at: @invoice_at, line_at })
}

// A new line with one of these numbers would be taken for a line that the owner was paid for.
fn App.reserved_numbers(self) -> Set<LineNumber> { @sheet.account.line_numbers(@invoice().id) }

pub fn App.add_line(edit self, item: Item) {
  claim @line() is some(added)
    and added.item == item
    and @invoice().lines == (old self).invoice().lines + [added]
  claim @line() is some(added)
    and not (old @sheet).account.line_numbers((old self).invoice().id).has(added.number)

  var edited = copy @invoice()
  edited.add(item, @reserved_numbers())
  @replace_invoice(@invoice().lines.size, edited)
}

// Whether the line that was selected now has this item, and the invoice's other lines are as they
// were.
pub spec fn App.has_only_changed(self, before: App, item: Item) -> Bool {
  (at, was, now) = (before.line_at, before.invoice().lines, @invoice().lines)
  now.size == was.size and every i in 0..was.size {
    now[i] == if i == at { Line { ..was[i], item } } else { was[i] }
  }
}

pub fn App.set_item(edit self, item: Item) {
  proved require @invoice().allows_charge(@line_at, item.charge)
  claim @has_only_changed(old self, item)

  var edited = copy @invoice()
  edited.set_item(@line_at, item)
  @replace_invoice(@line_at, edited)
}

// Selects the new piece, ready to be classified.
pub fn App.split_line(edit self, split: Split) {
  claim @invoice().lines.sum(line => line.item.charge)
    == (old self).invoice().lines.sum(line => line.item.charge)
  claim if (old self).line() is some(whole) {
    @line() is some(piece)
      and piece.item.charge == split.amount
      and invoice.is_treated_alike(piece.item, whole.item)
      and not (old @sheet).account.line_numbers((old self).invoice().id).has(piece.number)
  }

  var edited = copy @invoice()
  edited.split_line(@line_at, split, @reserved_numbers())
  @replace_invoice(@line_at + 1, edited)
}

pub fn App.classify(edit self, category: Category?) {
  claim if (old self).line() is some(before) {
    @has_only_changed(old self, Item { ..before.item, category })
  }

  line = @line() else return
  @set_item(Item { ..line.item, category })
}

pub fn App.toggle_preexisting(edit self) {
  claim if (old self).line() is some(before) {
    @has_only_changed(old self, Item {
      ..before.item,
      is_preexisting: not before.item.is_preexisting,
    })
  }

  line = @line() else return
  @set_item(Item { ..line.item, is_preexisting: not line.item.is_preexisting })
}

pub fn App.move_line(edit self, rows: Int) {
  // This is all that statement.arrangement_is_ignored asks for.
  claim @sheet.policy == old @sheet.policy and @sheet.invoices.size == old @sheet.invoices.size
  claim every at, moved in @sheet.invoices {
    is_permutation(moved.lines, (old @sheet).invoices[at].lines)
      and moved.discount == (old @sheet).invoices[at].discount
  }

  // The line does move, and the selection goes with it.
  claim if 0 <= old @line_at + rows < (old self).invoice().lines.size {
    @line_at == old @line_at + rows and @line() == (old self).line()
  }

  (from, to) = (@line_at, @line_at + rows)
  if not 0 <= to < @invoice().lines.size { return }
  var edited = copy @invoice()
  edited.swap_lines(from, to)
  @replace_invoice(to, edited)
}

pub fn App.remove_line(edit self) {
  spec rest = (old self).invoice().lines.without(old @line_at)
  claim if (old self).line() is not none {
    if rest.sum(line => line.item.charge) < (old self).invoice().discount {
      @sheet == old @sheet
    } else {
      @invoice().lines == rest
    }
  }

  number = @line()?.number else return
  at = @line_at
  if forms.why_too_low(@invoice(), at, 0) is some(why) { return @tell("Can't delete: that {why}") }

  @tell("Deleted line {number}. Press u to undo.")
  var edited = copy @invoice()
  edited.remove_line(at)
  @replace_invoice(max(min(at, @invoice().lines.size - 2), 0), edited)
}

pub fn App.add_invoice(edit self, title: Str) {
  // It goes last, where it can't change what the others pay.
  claim @sheet.policy == old @sheet.policy and @invoice_at == old @sheet.invoices.size
  claim @sheet.invoices == old @sheet.invoices + [Invoice.new(title)]

  at = @sheet.invoices.size
  @change(:insert_invoice(at, Invoice.new(title)), Selection { invoice_at: at, line_at: 0 })
}

pub fn App.rename_invoice(edit self, title: Str) {
  claim @invoice().title == title and @invoice().lines == (old self).invoice().lines

  var edited = copy @invoice()
  edited.title = title
  @replace_invoice(@line_at, edited)
}

pub fn App.set_discount(edit self, discount: Amount) {
  proved require discount <= @invoice().charged()
  claim @invoice().discount == discount and @invoice().lines == (old self).invoice().lines

  var edited = copy @invoice()
  edited.set_discount(discount)
  @replace_invoice(@line_at, edited)
}

pub fn App.remove_invoice(edit self) {
  claim @sheet.policy == old @sheet.policy
  claim if old @sheet.invoices.size == 1 or (old @sheet).is_paid(old @invoice_at) {
    @sheet == old @sheet
  } else {
    @sheet.invoices == (old @sheet).invoices.without(old @invoice_at)
  }

  if @sheet.is_paid(@invoice_at) {
    return @tell("A paid invoice can't be deleted, though its lines can.")
  }

  if @sheet.invoices.size == 1 { return @tell("The only invoice can't be deleted.") }
  @tell("Deleted {@invoice().title}. Press u to undo.")
  neighbor = min(@invoice_at, @sheet.invoices.size - 2)
  @change(:remove_invoice(@invoice_at), Selection { invoice_at: neighbor, line_at: 0 })
}

pub fn App.set_policy(edit self, terms: Policy) {
  claim @sheet.policy == terms and @sheet.invoices == old @sheet.invoices

  if terms == @sheet.policy { return }
  @change(:set_policy(terms), Selection { invoice_at: @invoice_at, line_at: @line_at })
}

// Records a payment, a refund or a void, which undo and redo can't cross.
pub fn App.record(edit self, request: Request) {
  claim @sheet.account.keeps(old @sheet.account)
  claim if succeeds { @past.is_empty() and @future.is_empty() and @is_unsaved }
  claim @sheet.policy == old @sheet.policy and @sheet.invoices.size == old @sheet.invoices.size
  claim every at, was in old @sheet.invoices {
    @sheet.invoices[at].title == was.title and @sheet.invoices[at].lines == was.lines
  }

  previous = @sheet.account.latest()
  paying.carry_out(edit @sheet, request)
  (@past, @future) = ([], [])
  (@is_unsaved, @save_problem) = (true, none)

  (verb, at) = if request is :void {
    ("Voided", previous)
  } else {
    ("Recorded", @sheet.account.latest())
  }

  @tell("{verb} a {@sheet.account.entries[at else return].transfer.phrase()}.")
}
