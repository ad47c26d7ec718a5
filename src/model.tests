// Small generated worksheets, and a plain model of how they're settled. The model works in cents,
// and calls none of the code that it checks.
import ./category { Category }
import ./invoice { Invoice, Item }
import ./money { Amount, Usd }
import ./policy { Cover, Percent, Policy }
import ./samples { add_item, item }
import ./worksheet { Worksheet }

// Few days and small amounts, so that lines often tie and limits often run out. The policy starts
// on the second of these days, and renews on the last.
const days = ["2026-02-28", "2026-03-01", "2026-03-14", "2026-03-15", "2027-02-28", "2027-03-01"]
pub const covered = [Category.injury, :illness, :dental, :routine]

pub type Small = Int where 0 <= it <= 3000
pub data Drawn { day: u8, cents: Small, category: Category?, flaw: u8 }
pub data Terms { deductible: Small, percent: Percent, limit: Small?, overall: Small? }
pub data World { terms: Terms, bills: List<List<Drawn>>, coupons: [Small?; 3] } where bills.size > 0

// The invoices take turns with the coupons, and none takes off more than its total.
pub fn World.discount(self, at: Size) -> Small {
  min(@coupons[at % 3] else 0, @bills[at].sum(line => line.cents))
}

fn cents(count: Small) -> Amount { Usd.units(count) }

pub fn Drawn.is_preexisting(self) -> Bool { @flaw % 8 == 7 }

// It's 0 before the policy starts.
pub fn Drawn.year(self) -> Int { [0, 1, 1, 1, 1, 2][@day % days.size] }

fn Drawn.item(self) -> Item {
  plain = item(days[@day % days.size], @category, cents(@cents))
  Item { ..plain, is_preexisting: @is_preexisting() }
}

fn Terms.policy(self) -> Policy {
  limit = @limit.map(most => cents(most))
  Policy {
    ..samples.biscuit().policy,
    deductible: cents(@deductible),
    percent: @percent,
    overall_limit: @overall.map(most => cents(most)),
    covers: [
      Cover { category: :injury },
      Cover { category: :illness, waiting_days: 14, limit },
      Cover { category: :dental, limit },
      Cover { category: :routine, limit },
    ],
  }
}

pub fn World.sheet(self) -> Worksheet {
  invoices = List.filled_by(@bills.size, at => {
    var built = Invoice.new("Vet")
    for line in @bills[at] { add_item(edit built, line.item()) }
    built.set_discount(cents(@discount(at)))
    built
  })

  Worksheet { policy: @terms.policy(), invoices }
}

// A line's charge at each step.
pub data Row {
  line: Drawn,
  discount: Int,
  covered: Int = 0,
  taken: Int = 0,
  repaid: Int = 0,
  within_category: Int = 0,
  paid: Int = 0,
}

// These say what's left in a year after some rows.
pub fn Terms.deductible_due(self, rows: [Row], year: Int) -> Int {
  @deductible - rows.filter(row => row.line.year() == year).sum(row => row.taken)
}

pub fn Terms.overall_left(self, rows: [Row], year: Int) -> Int? {
  (try @overall) - rows.filter(row => row.line.year() == year).sum(row => row.paid)
}

pub fn Terms.category_left(self, rows: [Row], year: Int, category: Category) -> Int? {
  if category == :injury { return none }
  alike = rows.filter(row => row.line.year() == year and row.line.category == category)
  (try @limit) - alike.sum(row => row.paid)
}

// Rounds each line's discount down, and then hands out one cent at a time to the line that's
// furthest below its proportion.
fn discounts_of(discount: Int, bill: [Drawn]) -> List<Int> {
  if discount == 0 { return bill.map(_ => 0) }
  total = bill.sum(line => line.cents)
  var discounts = bill.map(line => discount * line.cents / total)
  while discounts.sum() < discount {
    neediest = List
      .filled_by(bill.size, at => at)
      .sorted_by(
        at => (
          discounts[at] * total - discount * bill[at].cents,
          bill[at].day % days.size,
          bill[at].category.map(category => Int(category)) else -1,
          -bill[at].cents,
          not bill[at].is_preexisting(),
        )
      )

    discounts[neediest[0]] += 1
  }

  discounts
}

// Gives each invoice's rows, in their order on the screen. It walks through the calendar and the
// categories, and adds up the history for each line.
pub fn World.settled(self) -> List<List<Row>> {
  var history = List<Row>(), invoices = List<List<Row>>()
  for place, bill in @bills {
    discounts = discounts_of(@discount(place), bill)
    var rows = List.filled_by(bill.size, at => Row { line: bill[at], discount: discounts[at] })
    for day in 1..days.size {
      for category in covered {
        if category == :illness and day < 3 { continue }
        due = List
          .filled_by(bill.size, at => at)
          .filter(
            at => bill[at].day % 6 == day
              and bill[at].category == category
              and not bill[at].is_preexisting()
          )
        for at in due.sorted_by(at => -bill[at].cents) {
          line = bill[at]
          spent = line.cents - discounts[at]
          taken = min(spent, @terms.deductible_due(history, line.year()))
          repaid = ((spent - taken) * @terms.percent + 50) / 100
          within_category =
            min(repaid, @terms.category_left(history, line.year(), category) else repaid)
          paid = min(within_category, @terms.overall_left(history, line.year()) else repaid)
          rows[at] = Row {
            line,
            discount: discounts[at],
            covered: spent,
            taken,
            repaid,
            within_category,
            paid,
          }

          history.push(rows[at])
        }
      }
    }

    invoices.push(rows)
  }

  invoices
}

// As in 1,234.05.
pub fn figure(count: Int) -> Text { "{(count / 100).with_commas()}.{(count % 100).zero_pad(2)}" }
