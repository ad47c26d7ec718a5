// Spreads an invoice's discount over its lines.
import ./invoice { Invoice, Line }
import ./money { Amount }

// A line, with its part of the discount.
pub data Discounted { line: Line, part: Amount }

// Gives the lines in the order that they're settled. An odd cent goes to the earlier of two lines
// that tie for it, so their order on the screen mustn't be used here.
pub fn spread(bill: Invoice) -> List<Discounted> {
  lines = bill.in_settlement_order()
  if bill.discount == 0 { return lines.map(line => Discounted { line, part: 0 }) }

  parts = bill.discount.split_by_weights(lines.map(line => line.item.charge.units))
    else panic("an invoice's charges are at least its discount")
  List.filled_by(lines.size, at => Discounted { line: lines[at], part: parts[at] })
}
