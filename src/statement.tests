import ./category { Category }
import ./invoice { Item }
import ./money { Amount }
import ./policy { Cover, Percent }
import ./samples { item }

fn invoice_of(items: [Item]) -> Invoice {
  var result = Invoice.new("Vet")
  for each_item in items { result.add(each_item) }
  result
}

fn sheet_of(take invoices: List<Invoice>) -> Worksheet {
  Worksheet { ..samples.biscuit(), invoices }
}

test "within an invoice, the earliest treatment bears the deductible" {
  bill = invoice_of([item("2026-06-02", :injury, 300), item("2026-06-01", :illness, 300)])
  statement = Statement.of(sheet_of([bill]), 0)
  expect bill.lines.map(line => statement.entry(line).portions.deductible) == [0, 250]
}

test "a late invoice for an earlier visit doesn't take the deductible again" {
  sheet = sheet_of([
    invoice_of([item("2026-09-01", :injury, 300)]),
    invoice_of([item("2026-06-01", :injury, 300)]),
  ])
  expect Statement.of(sheet, 0).paid() == 40 and Statement.of(sheet, 1).paid() == 240
}

test "the order of typing doesn't matter, even where a limit would swallow the deductible" {
  routine = item("2026-06-01", :routine, 600)
  injury = item("2026-06-01", :injury, 400)
  expect Statement.of(sheet_of([invoice_of([routine, injury])]), 0).paid() == 270
  expect Statement.of(sheet_of([invoice_of([injury, routine])]), 0).paid() == 270
}

test "an empty invoice pays nothing" {
  expect Statement.of(sheet_of([invoice_of([])]), 0).paid() == 0
}

// Few days and small amounts, so that lines often tie and limits often run out.
const days = ["2026-02-28", "2026-03-01", "2026-03-14", "2026-03-15", "2027-02-28", "2027-03-01"]
type Small = Int where 0 <= it <= 3000
data Drawn { day: u8, cents: Small, category: Category?, flaw: u8 }
type Bills = List<List<Drawn>> where it.size > 0
data Terms { deductible: Small, percent: Percent, limit: Small?, overall: Small? }

fn cents(count: Small) -> Amount { Usd.units(count) }

fn Drawn.item(self) -> Item {
  plain = item(days[@day % days.size], @category, cents(@cents))
  Item { ..plain, is_preexisting: @flaw % 8 == 7 }
}

fn Terms.policy(self) -> Policy {
  limit = @limit.map(most => cents(most))
  Policy {
    ..samples.biscuit().policy,
    deductible: cents(@deductible),
    percent: @percent,
    overall_limit: @overall.map(most => cents(most)),
    covers: [
      Cover { category: :injury },
      Cover { category: :illness, waiting_days: 14, limit },
      Cover { category: :routine, limit },
      Cover { category: :dental, limit },
    ],
  }
}

// A plain model, in cents, that gives each invoice's payment. It walks through the calendar and the
// categories instead of sorting, and adds up the history for each line.
fn model(terms: Terms, bills: [List<Drawn>]) -> List<Int> {
  var history = List<(Bool, Category, Int, Int)>(), payments = List<Int>()
  for bill in bills {
    var payment = 0
    for day in 1..days.size {
      for category in [Category.injury, :illness, :dental, :routine] {
        if category == :illness and day < 3 { continue }
        due = bill.filter(
          line => line.day % 6 == day and line.category == category and line.flaw % 8 != 7
        )
        for charge in reverse due.map(line => Int(line.cents)).sorted() {
          year = history.filter(past => past.0 == (day == 5))
          taken = min(charge, terms.deductible - year.sum(past => past.2))
          var paid = ((charge - taken) * terms.percent + 50) / 100
          if category != :injury and terms.limit is some(most) {
            paid = min(paid, most - year.filter(past => past.1 == category).sum(past => past.3))
          }

          if terms.overall is some(most) { paid = min(paid, most - year.sum(past => past.3)) }
          history.push((day == 5, category, taken, paid))
          payment += paid
        }
      }
    }

    payments.push(payment)
  }

  payments
}

test "payments agree with a plain model" (terms: Terms, bills: Bills) {
  invoices = bills.map(bill => invoice_of(bill.map(line => line.item())))
  sheet = Worksheet { policy: terms.policy(), invoices }
  expect payments(sheet).map(paid => paid.units) == model(terms, bills)
  for at, expected in model(terms, bills) {
    statement = Statement.of(sheet, at)
    expect statement.paid().units == expected
    expect statement.charged() == invoices[at].lines.sum(line => line.item.charge)
    expect statement.paid() + statement.unpaid() == statement.charged()
  }
}
