// Spreads an invoice's discount over its lines.
import ./invoice { Invoice, Line }
import ./money { Amount }

// A line, with its own discount, which comes out of the invoice's.
pub data Discounted { line: Line, discount: Amount }

// Gives the lines in the order that they're settled. An odd cent goes to the earlier of two lines
// that tie for it, so their order on the screen mustn't be used here.
pub fn spread(bill: Invoice) -> List<Discounted> {
  spec total = bill.lines.sum(line => line.item.charge.units)
  claim result.map(next => next.line) == bill.in_settlement_order()
  claim result.sum(next => next.discount) == bill.discount
  claim every next in result { next.discount <= next.line.item.charge }

  // Each line's is less than a cent from discount * charge / total.
  claim every next in result {
    if total > 0 {
      -total
        < next.discount.units * total - bill.discount.units * next.line.item.charge.units
        < total
    }
  }

  lines = bill.in_settlement_order()
  proof permutation_sum(lines, bill.lines, line => line.item.charge.units)
  if bill.discount == 0 { return lines.map(line => Discounted { line, discount: 0 }) }

  discounts = bill.discount.split_by_weights(lines.map(line => line.item.charge.units))
    else panic("an invoice's charges are at least its discount")
  List.filled_by(lines.size, at => Discounted { line: lines[at], discount: discounts[at] })
}

pub proof fn spread_ignores_arrangement(a: Invoice, b: Invoice) {
  require is_permutation(a.lines, b.lines), a.discount == b.discount
  claim identical(spread(a), spread(b))

  invoice.settlement_order_ignores_arrangement(a, b)
}
