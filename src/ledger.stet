// Settles lines one after another, each against what the earlier ones have left of its policy year.
import ./category { Category }
import ./invoice { Line }
import ./money { Amount, Usd }
import ./policy { Cover, Policy, Standing, Year }
import ./pricing { Allowance, Portions }

// How one line was settled.
pub data Settlement {
  line: Line,
  year: Year?,
  standing: Standing,
  allowance: Allowance?,  // What was left just before this line, or none if it's excluded.
  portions: Portions,
}

pub spec fn covered_in(settlements: [Settlement], year: Year) -> Usd {
  settlements.sum(
    settlement => if settlement.year == year and settlement.standing is :covered(_, _) {
      settlement.line.item.charge - settlement.portions.discount
    } else {
      0
    }
  )
}

pub spec fn deducted_in(settlements: [Settlement], year: Year) -> Usd {
  settlements.sum(settlement => if settlement.year == year {
    settlement.portions.deductible
  } else {
    0
  })
}

pub spec fn paid_in(settlements: [Settlement], year: Year) -> Usd {
  settlements.sum(settlement => if settlement.year == year { settlement.portions.paid } else { 0 })
}

pub spec fn paid_for(settlements: [Settlement], year: Year, category: Category) -> Usd {
  settlements.sum(
    settlement => if settlement.year == year and settlement.line.item.category == category {
      settlement.portions.paid
    } else {
      0
    }
  )
}

// Whether `left` is just what `spent` leaves of a limit.
spec fn remains(left: Usd?, limit: Usd?, spent: Usd) -> Bool {
  if limit is some(most) { left is some(rest) and rest == most - spent } else { left is none }
}

// Whether a settlement is settled by the policy's terms, given its discount and the settlements
// before it.
spec fn is_right(terms: Policy, earlier: [Settlement], settlement: Settlement) -> Bool {
  (item, discount) = (settlement.line.item, settlement.portions.discount)
  discount <= item.charge
    and settlement.year == terms.year_of(item.treated)
    and settlement.standing == terms.standing(item)
    and match settlement.standing {
      :excluded(_) => settlement.allowance is none
        and settlement.portions == Portions { discount, excluded: item.charge - discount }
      :covered(cover, year) => settlement.allowance is some(left)
        and left.deductible == terms.deductible - deducted_in(earlier, year)
        and remains(left.category, cover.limit, paid_for(earlier, year, cover.category))
        and remains(left.overall, terms.overall_limit, paid_in(earlier, year))
        and settlement.portions
          == Portions { ..pricing.price(item.charge - discount, terms.percent, left), discount }
    }
}

pub type Ledger {
  pub readonly terms: Policy,
  pub readonly settlements: List<Settlement> = [],
  deducted: Map<Year, Usd> = Map(),
  paid: Map<Year, Usd> = Map(),
  paid_by_category: Map<(Year, Category), Usd> = Map(),
}
  // On every line, the paid and unpaid portions add up to the charge.
  claim every settlement in @settlements {
    settlement.portions.whole() == settlement.line.item.charge
  }
  // Each policy year bears the deductible once, or as much of it as its covered charges reach.
  claim every year: Year {
    deducted_in(@settlements, year) == min(@terms.deductible, covered_in(@settlements, year))
  }
  // No year's payments pass a limit.
  claim every year: Year {
    if @terms.overall_limit is some(most) { paid_in(@settlements, year) <= most }
  }
  claim every year: Year {
    every cover in @terms.covers {
      if cover.limit is some(most) { paid_for(@settlements, year, cover.category) <= most }
    }
  }
  // Every line gets just what the terms give it.
  claim every at, settlement in @settlements { is_right(@terms, @settlements[..at], settlement) }
  // The running totals agree with the settlements.
  claim every year: Year {
    (@deducted.get(year) else 0) == deducted_in(@settlements, year)
  }
  claim every year: Year { (@paid.get(year) else 0) == paid_in(@settlements, year) }
  claim every year: Year {
    every category: Category {
      (@paid_by_category.get((year, category)) else 0) == paid_for(@settlements, year, category)
    }
  }

pub fn Ledger.new(take terms: Policy) -> Ledger { Ledger { terms } }

// These say what's left in a policy year, after all the settlements so far.
pub fn Ledger.deductible_due(self, year: Year) -> Amount {
  claim result == @terms.deductible - deducted_in(@settlements, year)

  @terms.deductible - (@deducted.get(year) else 0)
}

pub fn Ledger.overall_left(self, year: Year) -> Amount? {
  claim remains(result, @terms.overall_limit, paid_in(@settlements, year))

  (try @terms.overall_limit) - (@paid.get(year) else 0)
}

pub fn Ledger.category_left(self, year: Year, cover: Cover) -> Amount? {
  claim remains(result, cover.limit, paid_for(@settlements, year, cover.category))

  (try cover.limit) - (@paid_by_category.get((year, cover.category)) else 0)
}

pub fn Ledger.allowance(self, year: Year, cover: Cover) -> Allowance {
  Allowance {
    deductible: @deductible_due(year),
    category: @category_left(year, cover),
    overall: @overall_left(year),
  }
}

// `discount` is the line's own, and not its whole invoice's.
pub fn Ledger.settle(edit self, line: Line, discount: Amount) {
  require discount <= line.item.charge
  claim identical(@terms, old @terms)
  claim @settlements.size == old @settlements.size + 1
    and @settlements[..old @settlements.size] == old @settlements
  claim @settlements[old @settlements.size].line == line
  claim @settlements[old @settlements.size].portions.discount == discount

  spent = line.item.charge - discount
  standing = @terms.standing(line.item)
  :covered(cover, year) = standing else {
    portions = Portions { discount, excluded: spent }
    year_treated = @terms.year_of(line.item.treated)
    return @settlements.push(Settlement {
      line,
      year: year_treated,
      standing,
      allowance: none,
      portions,
    })
  }

  allowance = @allowance(year, cover)
  portions = Portions { ..pricing.price(spent, @terms.percent, allowance), discount }
  @deducted.get_or_insert(year, 0) += portions.deductible
  @paid.get_or_insert(year, 0) += portions.paid
  @paid_by_category.get_or_insert((year, cover.category), 0) += portions.paid
  @settlements.push(Settlement { line, year, standing, allowance, portions })
}

// How a line is settled depends only on the terms, its discount and the lines before it.
pub proof fn later_lines_are_ignored(a: Ledger, b: Ledger, count: Int) {
  require identical(a.terms, b.terms), 0 <= count <= a.settlements.size, count <= b.settlements.size
  require every at in 0..count { a.settlements[at].line == b.settlements[at].line }
  require every at in 0..count {
    a.settlements[at].portions.discount == b.settlements[at].portions.discount
  }

  claim a.settlements[..count] == b.settlements[..count]

  // If the earlier settlements agree, `is_right` leaves only one way to settle the next line.
  if count > 0 { later_lines_are_ignored(a, b, count - 1) }
}
