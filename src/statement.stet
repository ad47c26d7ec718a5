// What an invoice pays, given the invoices before it.
part proofs/statement

import ./discount { Discounted, spread }
import ./invoice { Invoice, Line }
import ./ledger { Ledger, Settlement, later_lines_are_ignored, paid_for, paid_in }
import ./money { Amount, Usd }
import ./policy { Cover, Policy, Year }
import ./worksheet { Worksheet }

fn queue(invoices: [Invoice]) -> List<Discounted> { invoices.flat_map(current => spread(current)) }

spec fn as_queued(settlement: Settlement) -> Discounted {
  Discounted { line: settlement.line, discount: settlement.portions.discount }
}

fn settle_lines(terms: Policy, lines: [Discounted]) -> Ledger {
  claim result.terms == terms
  claim result.settlements.size == lines.size
  claim every at, settlement in result.settlements { as_queued(settlement) == lines[at] }

  var ledger = Ledger.new(terms)
  for next in lines { ledger.settle(next.line, next.discount) }
  ledger
}

// Settles every line once, an invoice at a time.
pub fn settle(terms: Policy, invoices: [Invoice]) -> Ledger {
  claim never uses Clock  // It pays the same on any day.
  claim result.terms == terms
  claim result.settlements.map(settlement => as_queued(settlement)) == queue(invoices)
  claim identical(result, settle_lines(terms, queue(invoices)))

  settle_lines(terms, queue(invoices))
}

// Rearranging the lines of any invoices changes nothing about any line's settlement.
pub proof fn arrangement_is_ignored(terms: Policy, a: [Invoice], b: [Invoice]) {
  require a.size == b.size
  require every at in 0..a.size {
    is_permutation(a[at].lines, b[at].lines) and a[at].discount == b[at].discount
  }

  claim if settle(terms, a) returns before {
    if settle(terms, b) returns after { before.settlements == after.settlements }
  }

  // Each invoice sorts and discounts its lines the same way, so the ledger is given the same queue.
  prove every at in 0..a.size { identical(spread(a[at]), spread(b[at])) } by {
    // This is the same rule for a single invoice.
    discount.spread_ignores_arrangement(a[at], b[at])
  }

  prove identical(queue(a), queue(b))
}

// What each invoice pays, as its own statement would say, but in one pass.
pub fn payments(sheet: Worksheet) -> List<Usd> {
  claim result.size == sheet.invoices.size
  claim every at, amount in result {
    if Statement.of(sheet, at) returns settled {
      amount == settled.settlements().sum(settlement => settlement.portions.paid)
    }
  }

  claim settle(sheet.policy, sheet.invoices) returns _
  claim every at, amount in result {
    amount == paid_by(settle(sheet.policy, sheet.invoices).settlements, sheet.invoices, at)
  }

  ledger = settle(sheet.policy, sheet.invoices)
  var amounts = List<Usd>(), first = 0
  for at, current in sheet.invoices {
    invariant amounts.size == at and first == first_settlement(sheet.invoices, at)
    invariant every earlier, amount in amounts {
      amount == paid_by(ledger.settlements, sheet.invoices, earlier)
    }

    invariant every earlier, amount in amounts {
      if Statement.of(sheet, earlier) returns settled {
        amount == settled.settlements().sum(settlement => settlement.portions.paid)
      }
    }

    end = first + current.lines.size
    proof statement_agrees_with_ledger(sheet, at, ledger)
    amounts.push(ledger.settlements[first..end].sum(settlement => settlement.portions.paid))
    first = end
  }

  amounts
}

// What invoices pay goes by the terms, the lines and the discounts alone, whatever has been sent.
pub proof fn account_is_ignored(a: Worksheet, b: Worksheet) {
  require identical(a.policy, b.policy), a.invoices.size == b.invoices.size
  require every at, bill in a.invoices { identical(bill.lines, b.invoices[at].lines) }
  require every at, bill in a.invoices { bill.discount == b.invoices[at].discount }
  claim if payments(a) returns before {
    if payments(b) returns after { before == after }
  }

  arrangement_is_ignored(a.policy, a.invoices, b.invoices)
}

// `ledger` ends with this invoice, whose settlements begin at `first`.
pub type Statement { pub readonly ledger: Ledger, first: Size, pub readonly discount: Amount }
  claim @first <= @ledger.settlements.size
  claim @discount == @ledger.settlements[@first..].sum(settlement => settlement.portions.discount)

pub fn Statement.of(sheet: Worksheet, at: Size) -> Statement {
  require at < sheet.invoices.size
  claim identical(result.ledger, settle(sheet.policy, sheet.invoices[..at + 1]))
  claim result.settlements().map(settlement => settlement.line)
    == sheet.invoices[at].in_settlement_order()
  claim result.settlements().map(settlement => as_queued(settlement)) == spread(sheet.invoices[at])

  ledger = settle(sheet.policy, sheet.invoices[..at + 1])
  bill = sheet.invoices[at]
  first = ledger.settlements.size - bill.lines.size

  // The last settlements are this invoice's, so their discounts add up to its own.
  spec queued = ledger.settlements[first..].map(settlement => as_queued(settlement))
  prove queued == spread(bill)
  prove queued.sum(next => next.discount) == bill.discount
  prove ledger.settlements[first..].sum(settlement => settlement.portions.discount)
    == queued.sum(next => next.discount)
  Statement { ledger, first, discount: bill.discount }
}

// The invoice's settlements, in the order that they were settled.
pub fn Statement.settlements(self) -> [Settlement] { @ledger.settlements[@first..] }

pub fn Statement.settlement(self, line: Line) -> read Settlement {
  claim @settlements().has(result) and result.line.number == line.number

  @settlements().first_where(settlement => settlement.line.number == line.number)
    else panic("every line of the invoice is settled")
}

// A row of the table never shows another line's settlement.
pub proof fn each_line_finds_its_settlement(sheet: Worksheet, at: Size, line: Line) {
  require at < sheet.invoices.size, sheet.invoices[at].lines.has(line)
  claim if Statement.of(sheet, at) returns settled {
    settled.settlement(line) returns _ and settled.settlement(line).line == line
  }
}

pub fn Statement.total(self, amount: fn(Settlement) -> Usd) -> Usd {
  @settlements().sum(settlement => amount(settlement))
}

pub fn Statement.charged(self) -> Usd {
  claim result == @settlements().sum(settlement => settlement.line.item.charge)

  @total(settlement => settlement.line.item.charge)
}

// The total that's shown as charged is the invoice's own.
pub proof fn whole_invoice_is_charged(sheet: Worksheet, at: Size) {
  require at < sheet.invoices.size
  claim if Statement.of(sheet, at) returns settled {
    settled.charged() == sheet.invoices[at].lines.sum(line => line.item.charge)
  }

  if Statement.of(sheet, at) returns settled {
    spec lines = settled.settlements().map(settlement => settlement.line)
    permutation_sum(lines, sheet.invoices[at].lines, line => line.item.charge.units)
  }
}

// The discount that's shown is the invoice's own.
pub proof fn whole_discount_is_taken(sheet: Worksheet, at: Size) {
  require at < sheet.invoices.size
  claim if Statement.of(sheet, at) returns settled {
    settled.discount == sheet.invoices[at].discount
  }
}

pub fn Statement.paid(self) -> Usd {
  claim result == @settlements().sum(settlement => settlement.portions.paid)

  @total(settlement => settlement.portions.paid)
}

pub fn Statement.unpaid(self) -> Usd {
  claim result
    == @settlements().sum(settlement => settlement.line.item.charge)
      - @settlements().sum(settlement => settlement.portions.paid)

  @total(settlement => settlement.portions.unpaid())
}

// The lines that still need a class. Those on earlier invoices count, since classifying one can use
// up a deductible or a limit before this invoice gets to it.
pub fn Statement.pending_count(self) -> Size {
  claim result
    == @ledger.settlements.count(settlement => @ledger.terms.needs_class(settlement.line.item))

  @ledger.settlements.count(settlement => settlement.standing == :excluded(:unclassified))
}

// The DRAFT mark goes by this count.
pub proof fn every_unreviewed_line_is_pending(sheet: Worksheet, at: Size) {
  require at < sheet.invoices.size
  claim if Statement.of(sheet, at) returns settled {
    settled.pending_count() == sheet.invoices[..at + 1].sum(
      current => current.lines.count(line => sheet.policy.needs_class(line.item))
    )
  }

  if Statement.of(sheet, at) returns settled {
    queue_keeps_count(sheet.invoices[..at + 1], line => sheet.policy.needs_class(line.item))
    spec lines = settled.ledger.settlements.map(settlement => as_queued(settlement))
    prove settled.pending_count() == lines.count(next => sheet.policy.needs_class(next.line.item))
  }
}

// The most that a category could still be paid in a year, after this invoice, or none if there's no
// limit.
pub fn Statement.left_for(self, year: Year, cover: Cover) -> Amount? {
  spec overall = @ledger.terms.overall_limit
  spec paid_for_category = paid_for(@ledger.settlements, year, cover.category)
  spec paid_for_all = paid_in(@ledger.settlements, year)
  claim (result is none) == (cover.limit is none and overall is none)

  // The money is there, so paying it would pass neither limit.
  claim if result is some(left) {
    (if cover.limit is some(most) { paid_for_category + left <= most })
      and (if overall is some(most) { paid_for_all + left <= most })
  }

  // A cent more would pass one.
  claim if result is some(left) {
    (cover.limit is some(most) and paid_for_category + left == most)
      or (overall is some(most) and paid_for_all + left == most)
  }

  left = @ledger.allowance(year, cover)
  [left.category, left.overall].filter_map(limit => limit).min()
}

// What's left of one yearly limit.
pub data Balance { title: Text, limit: Amount, left: Amount }

spec fn Balance.is_of(self, title: Str, limit: Usd, spent: Usd) -> Bool {
  @title == title and @limit == limit and @left == limit - spent
}

// Lists the policy's limits as they stand after this invoice.
pub fn Statement.balances(self, year: Year) -> List<Balance> {
  spec terms = @ledger.terms
  claim result.size
    == Int(terms.overall_limit is not none) + terms.covers.count(cover => cover.limit is not none)
  claim if terms.overall_limit is some(limit) {
    any balance in result {
      balance.is_of("All claims", limit, paid_in(@ledger.settlements, year))
    }
  }

  claim every cover in terms.covers {
    if cover.limit is some(limit) {
      any balance in result {
        balance.is_of(
          cover.category.title,
          limit,
          paid_for(@ledger.settlements, year, cover.category),
        )
      }
    }
  }

  var balances = List<Balance>()
  if @ledger.terms.overall_limit is some(limit) and @ledger.overall_left(year) is some(left) {
    balances.push(Balance { title: "All claims", limit, left })
  }

  for cover in @ledger.terms.covers {
    if cover.limit is some(limit) and @ledger.category_left(year, cover) is some(left) {
      balances.push(Balance { title: cover.category.title, limit, left })
    }
  }

  balances
}

// Each statement carries on from just what the earlier statements took and paid. So the ledger's
// rules hold of all the explanations together, and no two can take the same deductible.
pub proof fn statements_follow_on(sheet: Worksheet, at: Size) {
  require at + 1 < sheet.invoices.size
  claim if Statement.of(sheet, 0) returns first { first.ledger.settlements == first.settlements() }
  claim if Statement.of(sheet, at) returns earlier {
    if Statement.of(sheet, at + 1) returns next {
      next.ledger.settlements == earlier.ledger.settlements + next.settlements()
    }
  }

  if Statement.of(sheet, at) returns earlier {
    if Statement.of(sheet, at + 1) returns next {
      later_lines_are_ignored(earlier.ledger, next.ledger, earlier.ledger.settlements.size)
    }
  }
}

// Later invoices change nothing about this one.
pub proof fn later_invoices_are_ignored(a: Worksheet, b: Worksheet, at: Size) {
  require at < a.invoices.size, at < b.invoices.size
  require identical(a.policy, b.policy), identical(a.invoices[..at + 1], b.invoices[..at + 1])
  claim if Statement.of(a, at) returns before {
    if Statement.of(b, at) returns after { before.settlements() == after.settlements() }
  }
}
