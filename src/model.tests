// Small generated worksheets, and a plain model of how they're settled. The model works in cents,
// and calls none of the code that it checks.
import ./category { Category }
import ./invoice { Invoice, Item }
import ./money { Amount, Usd }
import ./policy { Cover, Percent, Policy }
import ./samples { item }
import ./worksheet { Worksheet }

// Few days and small amounts, so that lines often tie and limits often run out. The policy starts
// on the second of these days, and renews on the last.
const days = ["2026-02-28", "2026-03-01", "2026-03-14", "2026-03-15", "2027-02-28", "2027-03-01"]
pub const covered = [Category.injury, :illness, :dental, :routine]

pub type Small = Int where 0 <= it <= 3000
pub data Drawn { day: u8, cents: Small, category: Category?, flaw: u8 }
pub data Terms { deductible: Small, percent: Percent, limit: Small?, overall: Small? }
pub data World { terms: Terms, bills: List<List<Drawn>> } where bills.size > 0

fn cents(count: Small) -> Amount { Usd.units(count) }

pub fn Drawn.is_preexisting(self) -> Bool { @flaw % 8 == 7 }

// It's 0 before the policy starts.
pub fn Drawn.year(self) -> Int { [0, 1, 1, 1, 1, 2][@day % days.size] }

fn Drawn.item(self) -> Item {
  plain = item(days[@day % days.size], @category, cents(@cents))
  Item { ..plain, is_preexisting: @is_preexisting() }
}

fn Terms.policy(self) -> Policy {
  limit = @limit.map(most => cents(most))
  Policy {
    ..samples.biscuit().policy,
    deductible: cents(@deductible),
    percent: @percent,
    overall_limit: @overall.map(most => cents(most)),
    covers: [
      Cover { category: :injury },
      Cover { category: :illness, waiting_days: 14, limit },
      Cover { category: :dental, limit },
      Cover { category: :routine, limit },
    ],
  }
}

pub fn World.sheet(self) -> Worksheet {
  invoices = @bills.map(bill => {
    var built = Invoice.new("Vet")
    for line in bill { built.add(line.item()) }
    built
  })

  Worksheet { policy: @terms.policy(), invoices }
}

// A line's charge at each step.
pub data Row {
  line: Drawn,
  covered: Int = 0,
  taken: Int = 0,
  repaid: Int = 0,
  within_category: Int = 0,
  paid: Int = 0,
}

// These say what's left in a year after some rows.
pub fn Terms.deductible_due(self, rows: [Row], year: Int) -> Int {
  @deductible - rows.filter(row => row.line.year() == year).sum(row => row.taken)
}

pub fn Terms.overall_left(self, rows: [Row], year: Int) -> Int? {
  (try @overall) - rows.filter(row => row.line.year() == year).sum(row => row.paid)
}

pub fn Terms.category_left(self, rows: [Row], year: Int, category: Category) -> Int? {
  if category == :injury { return none }
  alike = rows.filter(row => row.line.year() == year and row.line.category == category)
  (try @limit) - alike.sum(row => row.paid)
}

// Gives each invoice's rows, in their order on the screen. It walks through the calendar and the
// categories, and adds up the history for each line.
pub fn World.settled(self) -> List<List<Row>> {
  var history = List<Row>(), invoices = List<List<Row>>()
  for bill in @bills {
    var rows = bill.map(line => Row { line })
    for day in 1..days.size {
      for category in covered {
        if category == :illness and day < 3 { continue }
        due = List
          .filled_by(bill.size, at => at)
          .filter(
            at => bill[at].day % 6 == day
              and bill[at].category == category
              and not bill[at].is_preexisting()
          )
        for at in due.sorted_by(at => -bill[at].cents) {
          line = bill[at]
          taken = min(line.cents, @terms.deductible_due(history, line.year()))
          repaid = ((line.cents - taken) * @terms.percent + 50) / 100
          within_category =
            min(repaid, @terms.category_left(history, line.year(), category) else repaid)
          paid = min(within_category, @terms.overall_left(history, line.year()) else repaid)
          rows[at] = Row { line, covered: line.cents, taken, repaid, within_category, paid }
          history.push(rows[at])
        }
      }
    }

    invoices.push(rows)
  }

  invoices
}

// As in 1,234.05.
pub fn figure(count: Int) -> Text { "{(count / 100).with_commas()}.{(count % 100).zero_pad(2)}" }
