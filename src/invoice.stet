// A vet's invoice, as the reviewer has classified it.
import json { Json }
import time { Date }
import ./category { Category }
import ./money { Amount, Total }

// What was charged for, and what the reviewer has decided about it.
pub data Item {
  treated: Date,
  description: Text,
  charge: Amount,
  category: Category? = none,  // It's none until the line is classified.
  is_preexisting: Bool = false,
  split_from: Text? = none,  // What the vet's invoice calls the line that this was split from.
}

// Whether two items agree on all that decides if they're covered, and in which policy year.
pub spec fn is_treated_alike(a: Item, b: Item) -> Bool {
  a.treated == b.treated and a.category == b.category and a.is_preexisting == b.is_preexisting
}

pub type LineNumber = Int where it >= 1

// A line keeps its number wherever it's moved.
pub data Line { number: LineNumber, item: Item }

// How the account refers to an invoice, whatever becomes of its title and its position.
pub type InvoiceId = Int where it >= 1

// The lines are in their order on the screen.
pub type Invoice {
  pub title: Text,
  pub id: InvoiceId? = none,  // It's the number of the entry that paid it, which may now be void.
  pub readonly lines: List<Line> = [],
  pub readonly discount: Amount = 0,  // What the vet took off the whole bill.
}
  // allow(slow-guard): even a long hospital stay has only some hundreds of lines.
  claim every i in 0..@lines.size {
    every j in 0..i { @lines[i].number != @lines[j].number }
  },
    "has two lines with the same number"
  claim @discount <= @lines.sum(line => line.item.charge), "has a discount above its total charge"

pub Item is Json
pub Line is Json
pub Invoice is Json

pub fn Invoice.new(take title: Text) -> Invoice { Invoice { title } }

pub fn Invoice.charged(self) -> Total { @lines.sum(line => line.item.charge) }

// Whether one line can have this charge without the total falling below the discount.
pub spec fn Invoice.allows_charge(self, at: Size, charge: Amount) -> Bool {
  at < @lines.size
    and @discount <= @lines.sum(line => line.item.charge) - @lines[at].item.charge + charge
}

// What the total would be if one line had this charge.
pub fn Invoice.charged_with(self, at: Size, charge: Amount) -> Total {
  claim (result >= @discount) == @allows_charge(at, charge)

  @charged() - @lines[at].item.charge + charge
}

pub fn Invoice.set_discount(edit self, discount: Amount) {
  proved require discount <= @charged()

  @discount = discount
}

// `reserved` has the numbers that a new line mustn't get, even if their lines have been deleted.
fn Invoice.unused_number(self, reserved: Set<LineNumber>) -> LineNumber {
  claim every line in @lines { line.number != result }
  claim not reserved.has(result)

  var number: LineNumber = @lines.size + 1
  while reserved.has(number) or @lines.any(line => line.number == number) { number += 1 }
  number
}

pub fn Invoice.add(edit self, take item: Item, reserved: Set<LineNumber>) {
  number = @unused_number(reserved)
  @lines.push(Line { number, item })
}

pub fn Invoice.set_item(edit self, at: Size, take item: Item) {
  proved require @allows_charge(at, item.charge)

  @lines[at].item = item
}

pub fn Invoice.remove_line(edit self, at: Size) {
  proved require @allows_charge(at, 0)

  _ = @lines.remove(at)
}

// How to divide a line: `amount` goes to a new line, and the rest stays.
pub data Split { amount: Amount, new_description: Text, rest_description: Text }

// The new line goes just below. It keeps the date and the class until the reviewer changes them.
pub fn Invoice.split_line(edit self, at: Size, split: Split, reserved: Set<LineNumber>) {
  require at < @lines.size, split.amount <= @lines[at].item.charge
  claim @lines.sum(line => line.item.charge) == (old @lines).sum(line => line.item.charge)
  claim @lines.size == old @lines.size + 1 and @lines[at + 1].item.charge == split.amount
  claim @lines[..at] == (old @lines)[..at] and @lines[at + 2..] == (old @lines)[at + 1..]
  claim not reserved.has(@lines[at + 1].number)

  // A split can't get an excluded charge paid, or move one to another policy year.
  claim is_treated_alike(@lines[at].item, (old @lines)[at].item)
  claim is_treated_alike(@lines[at + 1].item, (old @lines)[at].item)

  whole = copy @lines[at].item
  split_from = whole.split_from else whole.description
  rest = whole.charge - split.amount
  piece = Item { ..whole, description: split.new_description, charge: split.amount, split_from }
  number = @unused_number(reserved)
  @lines[at].item = Item { ..whole, description: split.rest_description, charge: rest, split_from }
  @lines.insert(at + 1, Line { number, item: piece })
}

pub fn Invoice.swap_lines(edit self, a: Size, b: Size) {
  require a < @lines.size, b < @lines.size
  claim is_permutation(@lines, old @lines)
  claim @lines[a] == (old @lines)[b] and @lines[b] == (old @lines)[a]

  @lines.swap(a, b)
}

// Earlier treatments go first. On one day, lines go by category and then from the largest charge
// down, so that not even the order in which they were typed affects the payment. The number only
// decides between lines that would be settled alike. With a discount, the pre-existing mark has to
// count too, since the earlier of two lines may get an odd cent.
fn Line.rank(self, is_discounted: Bool) -> (Int, Int, Int, Int, Int) {
  category = if @item.category is some(chosen) { Int(chosen) } else { -1 }
  mark = Int(is_discounted and @item.is_preexisting)
  (@item.treated.day_number(), category, -@item.charge.units, -mark, @number)
}

spec fn is_in_order(a: Item, b: Item) -> Bool {
  (some(first), some(second)) = (a.category, b.category) else return true
  Int(first) < Int(second) or (first == second and a.charge >= b.charge)
}

pub fn Invoice.in_settlement_order(self) -> List<Line> {
  claim is_permutation(result, @lines)
  claim result.sorted((a, b) => a.rank(@discount > 0) < b.rank(@discount > 0))
  claim every i in 1..result.size {
    result[i - 1].item.treated.day_number() <= result[i].item.treated.day_number()
  }

  // On one day, classified lines go by category, and then from the largest charge down.
  claim every i in 1..result.size {
    if result[i - 1].item.treated == result[i].item.treated {
      is_in_order(result[i - 1].item, result[i].item)
    }
  }

  var lines = copy @lines
  lines.sort_with((a, b) => a.rank(@discount > 0) < b.rank(@discount > 0))
  lines
}

pub proof fn settlement_order_ignores_arrangement(a: Invoice, b: Invoice) {
  require is_permutation(a.lines, b.lines), a.discount == b.discount
  claim identical(a.in_settlement_order(), b.in_settlement_order())

  spec first = a.in_settlement_order()
  spec second = b.in_settlement_order()

  // Both sorted lists hold the same lines.
  permutation_transitive(first, b.lines, second)
  permutation_distinct(second, b.lines, line => line.number)

  // No two lines have the same number, so none tie, and there's only one sorted order.
  permutation_sorted(first, second, (x, y) => x.rank(a.discount > 0) < y.rank(a.discount > 0))
}
