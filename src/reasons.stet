// Why each unpaid amount wasn't paid, in words for the pet's owner.
import time
import ./invoice { Item }
import ./ledger { Settlement }
import ./money { Amount, Usd, dollars }
import ./policy { Cover, Exclusion, Policy }
import ./pricing { Allowance, Portions }
import ./statement { Statement }

// The steps at which an amount can be left unpaid, in the order that they apply.
pub table Step  | title: Str    | total_title: Str {
  discount      | "Discount"    | "Discount"
  excluded      | "Not covered" | "Not covered"
  deductible    | "Deductible"  | "Deductible"
  owner_share   | "Your share"  | "Your share"
  over_category | "Over limit"  | "Over a category's limit"
  over_overall  | "Over limit"  | "Over the limit for all claims"
}

pub fn Step.amount(self, portions: Portions) -> Amount {
  match self {
    :discount => portions.discount
    :excluded => portions.excluded
    :deductible => portions.deductible
    :owner_share => portions.owner_share
    :over_category => portions.over_category
    :over_overall => portions.over_overall
  }
}

// No amount is put down to another step.
pub proof fn steps_match_portions(portions: Portions) {
  claim portions == Portions {
    discount: Step.discount.amount(portions),
    excluded: Step.excluded.amount(portions),
    deductible: Step.deductible.amount(portions),
    owner_share: Step.owner_share.amount(portions),
    over_category: Step.over_category.amount(portions),
    over_overall: Step.over_overall.amount(portions),
    paid: portions.paid,
  }
}

pub data Reason { step: Step, amount: Amount, why: Text }

fn why_excluded(terms: Policy, item: Item, exclusion: Exclusion) -> Text {
  match exclusion {
    :before_start => "This was before the policy started on {terms.start}."
    :preexisting => "The policy excludes pre-existing conditions."
    :unclassified => "This line hasn't been reviewed yet."
    :not_covered(category) => "The policy doesn't cover {category.phrase}."
    :waiting(cover) => {
      day = time.days_between(terms.start, item.treated) + 1
      "This was day {day} of the {cover.waiting_days}-day waiting period for {cover.category.phrase}."
    }
  }
}

fn limit_reached(left: Usd?, limit: Usd?, name: Str) -> Text {
  (some(rest), some(most)) = (left, limit) else panic("only a limit holds money back")
  if rest == 0 {
    return "The {dollars(most)} yearly {name} was already used up."
  }

  "{dollars(rest)} was left of the {dollars(most)} yearly {name}."
}

// The terms of a line's category, and what was left of them before it.
fn cover_of(settlement: Settlement) -> (Cover, Allowance) {
  (:covered(cover, _), some(left)) = (settlement.standing, settlement.allowance)
    else panic("only a covered line reaches the deductible and the limits")
  (cover, left)
}

fn why(statement: Statement, settlement: Settlement, step: Step) -> Text {
  terms = statement.ledger.terms
  match step {
    // At 80 columns, this fits on one row whatever the amounts are.
    :discount => "This is part of the {dollars(statement.discount)} discount."
    :excluded => {
      :excluded(exclusion) =
        settlement.standing else panic("nothing is excluded from a covered line")
      why_excluded(terms, settlement.line.item, exclusion)
    }
    :deductible => {
      (_, left) = cover_of(settlement)
      "{dollars(left.deductible)} of the {dollars(terms.deductible)} for the year was still due."
    }
    :owner_share => {
      base = dollars(settlement.portions.after_deductible())
      "The policy repays {terms.percent}% of {base}, which is {dollars(settlement.portions.after_percent())}."
    }
    :over_category => {
      (cover, left) = cover_of(settlement)
      limit_reached(left.category, cover.limit, "limit for {cover.category.phrase}")
    }
    :over_overall => {
      (_, left) = cover_of(settlement)
      limit_reached(left.overall, terms.overall_limit, "limit for all claims")
    }
  }
}

// Gives a reason for every cent that wasn't paid of one of a statement's lines.
pub fn of(statement: Statement, settlement: Settlement) -> List<Reason> {
  claim result.sum(reason => reason.amount)
    == settlement.portions.whole() - settlement.portions.paid
  claim every reason in result {
    reason.amount > 0 and reason.amount == reason.step.amount(settlement.portions)
  }

  prove Step.all.sum(step => step.amount(settlement.portions))
    == settlement.portions.whole() - settlement.portions.paid
  prove Step.all
      .filter(step => step.amount(settlement.portions) > 0)
      .sum(step => step.amount(settlement.portions))
    == Step.all.sum(step => step.amount(settlement.portions))
  Step.all.filter(step => step.amount(settlement.portions) > 0).map(step => Reason {
    step,
    amount: step.amount(settlement.portions),
    why: why(statement, settlement, step),
  })
}
