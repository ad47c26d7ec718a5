// How one charge shrinks on its way to the payment.
import ./money { Amount, Usd }
import ./policy { Percent }

// What remains in a policy year: of the deductible, of one category's limit and of the overall
// limit. A limit that's none is unlimited.
pub data Allowance { deductible: Amount, category: Amount?, overall: Amount? }

// Where each cent of a charge goes, in the order that the rules apply.
pub data Portions {
  discount: Amount = 0,
  excluded: Amount = 0,
  deductible: Amount = 0,
  owner_share: Amount = 0,
  over_category: Amount = 0,
  over_overall: Amount = 0,
  paid: Amount = 0,
}

// Every cent that the portions account for. Claims use this and the fields, and not the helpers
// below, so that a slip in a helper can't change the screen and the claim alike.
pub spec fn Portions.whole(self) -> Usd {
  @discount + @excluded + @deductible + @owner_share + @over_category + @over_overall + @paid
}

pub fn Portions.unpaid(self) -> Usd {
  claim result == @whole() - @paid

  @discount + @excluded + @deductible + @owner_share + @over_category + @over_overall
}

// What's left before the limits, before the percentage and before the deductible.
pub fn Portions.after_percent(self) -> Usd {
  claim result == @whole() - @discount - @excluded - @deductible - @owner_share

  @paid + @over_overall + @over_category
}

pub fn Portions.after_deductible(self) -> Usd {
  claim result == @whole() - @discount - @excluded - @deductible

  @after_percent() + @owner_share
}

pub fn Portions.covered(self) -> Usd {
  claim result == @whole() - @discount - @excluded

  @after_deductible() + @deductible
}

fn capped(amount: Amount, limit: Amount?) -> Amount {
  if limit is some(most) { min(amount, most) } else { amount }
}

// Divides up a charge that the policy covers, once any discount has come off it.
pub fn price(charge: Amount, percent: Percent, left: Allowance) -> Portions {
  claim never panics
  claim result.whole() == charge and result.discount == 0 and result.excluded == 0
  claim result.deductible == min(charge, left.deductible)

  // The repayment is right to the nearest cent, and half a cent goes to the owner.
  claim -50
    < (charge - result.deductible - result.owner_share).units * 100
      - (charge - result.deductible).units * percent
    <= 50

  // No limit is passed, and a limit only holds money back once it's reached. The overall limit only
  // gets what the category's has let through.
  claim if left.category is some(most) { result.paid + result.over_overall <= most }
  claim if left.overall is some(most) { result.paid <= most }
  claim if result.over_category > 0 { left.category == result.paid + result.over_overall }
  claim if result.over_overall > 0 { left.overall == result.paid }

  deductible = min(charge, left.deductible)
  after_deductible = charge - deductible
  repayable = after_deductible.mul_div(percent, 100, :half_up) else never
  within_category = capped(repayable, left.category)
  paid = capped(within_category, left.overall)

  Portions {
    deductible,
    owner_share: after_deductible - repayable,
    over_category: repayable - within_category,
    over_overall: within_category - paid,
    paid,
  }
}
