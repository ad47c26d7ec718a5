// The invoice table: its columns, what's in each cell, and which columns fit on the screen.
import printf
import unicode
import ./ledger { Settlement }
import ./money { Usd }
import ./pricing { Portions }
import ./statement { Statement }

pub table Column   | is_amount: Bool | has_total: Bool {
  number           | false           | false
  treated          | false           | false
  description      | false           | false
  category         | false           | false
  charge           | true            | true
  covered          | true            | true
  after_deductible | true            | true
  after_percent    | true            | true
  paid             | true            | true
  unpaid           | true            | true
  left             | true            | false
}

// A narrow screen loses columns, in this order, sooner than cut an amount short. The extras go as
// soon as they crowd the description.
const extras: [Column; 2] = [:unpaid, :treated]

const expendable: [Column; 6] = [
  :after_percent,
  :after_deductible,
  :covered,
  :left,
  :category,
  :description,
]

const roomy_description_width = 20
const min_description_width = 12
const max_description_width = 48

// A heading has two rows.
pub fn Column.heading(self, statement: Statement) -> [Text; 2] {
  match self {
    :number => ["", "#"]
    :treated => ["", "Treated"]
    :description => ["", "Description"]
    :category => ["", "Class"]
    :charge => ["", "Charge"]
    :covered => ["", "Covered"]
    :after_deductible => ["After", "deduct."]
    :after_percent => ["Repaid", "at {statement.ledger.terms.percent}%"]
    :paid => ["", "Paid"]
    :unpaid => ["", "Unpaid"]
    :left => ["Left for", "the year"]
  }
}

fn Column.amount(self, settlement: Settlement) -> Usd {
  require @has_total
  spec charge = settlement.line.item.charge
  spec given = settlement.portions
  spec spent = charge - given.discount

  // Each column starts from the line's real charge, and takes off one more step. Covered takes off
  // the discount too.
  claim if given.whole() == charge {
    match self {
      :charge => result == charge
      :covered => result == spent - given.excluded
      :after_deductible => result == spent - given.excluded - given.deductible
      :after_percent => result == spent - given.excluded - given.deductible - given.owner_share
      :paid => result == given.paid
      :unpaid => result == charge - given.paid
      :number | :treated | :description | :category | :left => false
    }
  }

  portions = settlement.portions
  match self {
    :charge => settlement.line.item.charge
    :covered => portions.covered()
    :after_deductible => portions.after_deductible()
    :after_percent => portions.after_percent()
    :paid => portions.paid
    :unpaid => portions.unpaid()
    :number | :treated | :description | :category | :left => never
  }
}

// Whether the amount is less here than in the step before.
pub fn Column.has_shrunk(self, portions: Portions) -> Bool {
  match self {
    :covered => portions.discount + portions.excluded > 0
    :after_deductible => portions.deductible > 0
    :after_percent => portions.owner_share > 0
    :paid => portions.over_category + portions.over_overall > 0
    else => false
  }
}

// The most that could still be paid in this line's category and year, after the whole invoice.
fn allowance_left(statement: Statement, settlement: Settlement) -> Text {
  year = settlement.year else return "-"
  category = settlement.line.item.category else return "-"
  cover = statement.ledger.terms.cover(category) else return "-"
  money.figure(statement.left_for(year, cover) else return "no limit")
}

pub fn Column.cell(self, statement: Statement, settlement: Settlement) -> Text {
  claim if self == :charge { result == money.figure(settlement.line.item.charge) }
  claim if @has_total { result == money.figure(@amount(settlement)) }
  claim if self == :left and settlement.year is some(year) {
    every cover in statement.ledger.terms.covers {
      if settlement.line.item.category == cover.category {
        if statement.left_for(year, cover) is some(left) {
          result == money.figure(left)
        } else {
          result == "no limit"
        }
      }
    }
  }

  item = settlement.line.item
  match self {
    :number => "{settlement.line.number}"
    :treated => "{item.treated}"
    :description => item.description
    :category if item.is_preexisting => "Pre-ex."
    :category => item.category?.title else "?"
    :left => allowance_left(statement, settlement)
    else => money.figure(@amount(settlement))
  }
}

pub fn Column.total(self, statement: Statement) -> Text {
  claim if @has_total {
    any sum: Usd {
      sum == statement.settlements().sum(settlement => @amount(settlement))
        and result == money.figure(sum)
    }
  }

  if self == :description { return "Total" }
  if not @has_total { return "" }
  money.figure(statement.total(settlement => @amount(settlement)))
}

fn Column.natural_width(self, statement: Statement) -> Size {
  if self == :description { return min_description_width }
  var width = @total(statement).size
  for row in @heading(statement) { width = max(width, row.size) }

  // No amount is wider than its total.
  if not @has_total {
    for settlement in statement.settlements() {
      width = max(width, @cell(statement, settlement).size)
    }
  }

  // Leave room for any class, so that the table keeps still as lines are classified.
  if self == :category { max(width, "Routine".size) } else { width }
}

pub data Placed { column: Column, width: Size }

// With one space between columns.
fn full_width(placed: [Placed]) -> Int { placed.sum(each_one => each_one.width + 1) - 1 }

// Chooses the columns for a screen of this width. The description takes the spare room.
pub fn layout(statement: Statement, screen_width: Int) -> List<Placed> {
  var placed = Column.all.map(column => Placed { column, width: column.natural_width(statement) })
  room = roomy_description_width - min_description_width
  for column in extras {
    if full_width(placed) + room > screen_width { placed.retain(kept => kept.column != column) }
  }

  for column in expendable {
    if full_width(placed) > screen_width { placed.retain(kept => kept.column != column) }
  }

  spare = max(screen_width - full_width(placed), 0)
  for edit slot in placed {
    if slot.column == :description { slot.width = min(slot.width + spare, max_description_width) }
  }

  placed
}

pub fn Placed.fit(self, text: Str) -> Text {
  if @column.is_amount { return text.pad_start(@width) }
  unicode.fit(printf.replace_control_chars(text), @width)
}
