// What the reviewer types into a dialog, and how it's checked.
import time { Date }
import unicode
import ./account { Slip }
import ./category { Category }
import ./dates
import ./invoice { Invoice, Item, Split }
import ./money { Amount, Total }
import ./policy { Cover, Days, Percent, Policy }

// `field` is the label of the input that needs mending.
pub data Problem { field: Text, message: Text }

fn read_text(field: Str, typed: Str) -> Text {
  text = unicode.trim(typed).replace("\t", " ")  // A paste can have tabs.
  if text.is_empty() { fail Problem { field, message: "can't be blank." } }
  text
}

fn read_amount(field: Str, typed: Str) -> Amount {
  money.parse(typed) else fail Problem {
    field,
    message: "must be an amount such as 54.99, from 0 to {money.figure(money.max_amount)}.",
  }
}

fn read_date(field: Str, typed: Str) -> Date {
  Date.parse(typed.trim())
    else fail Problem { field, message: "must be a date such as 2026-06-12." }
}

pub data LineForm {
  original: Item? = none,  // It's none for a new line.
  description: Text = "",
  charge: Text = "",
  treated: Text = "",
}

// A new line starts with the date of its neighbor. With no neighbor the date has to be typed, since
// a wrong default could put it in the wrong policy year.
pub fn LineForm.blank(neighbor: Item?) -> LineForm {
  LineForm { treated: neighbor.map(item => "{item.treated}") else "" }
}

pub fn LineForm.of(item: Item) -> LineForm {
  claim result.original == item

  LineForm {
    original: item,
    description: item.description,
    charge: money.figure(item.charge),
    treated: "{item.treated}",
  }
}

pub fn LineForm.read(self, today: Date) -> Item {
  // An edit keeps whatever the form doesn't show, such as the class and the pre-existing mark.
  claim if succeeds and @original is some(before) {
    before == Item {
      ..result,
      treated: before.treated,
      description: before.description,
      charge: before.charge,
    }
  }

  // Nothing is paid for a new line until it's been reviewed.
  claim if succeeds and @original is none { result.category is none }

  description = read_text("Description", @description)
  charge = read_amount("Charge", @charge)
  treated = read_date("Treated on", @treated)
  if dates.is_in_future(treated, today) {
    fail Problem { field: "Treated on", message: "is in the future." }
  }

  original = @original else return Item { treated, description, charge }
  Item { ..original, treated, description, charge }
}

// Why a line's charge can't go down to this, or none if it can.
pub fn why_too_low(bill: Invoice, at: Size, charge: Amount) -> Text? {
  claim (result is none) == bill.allows_charge(at, charge)

  total = bill.charged_with(at, charge)
  if total >= bill.discount { return none }
  "would bring the total to {money.dollars(total)}, below the {money.dollars(bill.discount)} discount."
}

pub data SplitForm {
  whole: Amount,
  amount: Text = "",
  new_description: Text = "",
  rest_description: Text,
}

pub fn SplitForm.of(item: Item) -> SplitForm {
  SplitForm { whole: item.charge, rest_description: item.description }
}

// `treated` is the line's date, which the new piece would get too.
pub fn SplitForm.read(self, treated: Date, today: Date) -> Split {
  claim if succeeds { 0 < result.amount < @whole }

  if dates.is_in_future(treated, today) {
    fail Problem {
      field: "Split off",
      message: "would be dated {treated}, which is in the future. Correct the line's date first.",
    }
  }

  amount = read_amount("Split off", @amount)
  if not 0 < amount < @whole {
    fail Problem {
      field: "Split off",
      message: "must be more than 0 and less than {money.dollars(@whole)}.",
    }
  }

  Split {
    amount,
    new_description: read_text("That part is", @new_description),
    rest_description: read_text("The rest is", @rest_description),
  }
}

pub data TitleForm { is_new: Bool, title: Text = "" }

pub fn TitleForm.read(self) -> Text { read_text("Title", @title) }

pub data DiscountForm { amount: Text }

pub fn DiscountForm.of(discount: Amount) -> DiscountForm {
  DiscountForm { amount: if discount == 0 { "" } else { money.figure(discount) } }
}

// `charged` is the invoice's total charge.
pub fn DiscountForm.read(self, charged: Total) -> Amount {
  claim if succeeds { result <= charged }

  if @amount.is_blank() { return 0 }
  discount = read_amount("Discount", @amount)
  if discount > charged {
    fail Problem {
      field: "Discount",
      message: "can't be more than the {money.dollars(charged)} charged.",
    }
  }

  discount
}

// The date and the reference of a payment or a refund.
pub data SlipForm { date: Text, reference: Text = "" }

pub fn SlipForm.blank(today: Date) -> SlipForm { SlipForm { date: "{today}" } }

pub fn SlipForm.read(self, today: Date) -> Slip {
  claim if succeeds { result.date.day_number() <= today.day_number() + 1 }

  date = read_date("Date", @date)
  if dates.is_in_future(date, today) {
    fail Problem { field: "Date", message: "is in the future." }
  }

  if unicode.trim(@reference).is_empty() { return Slip { date } }
  Slip { date, reference: read_text("Reference", @reference) }
}

pub data RefundForm { amount: Text = "", slip: SlipForm }

pub fn RefundForm.read(self, carried: Total, today: Date) -> (Amount, Slip) {
  amount = read_amount("Amount", @amount)
  if not 0 < amount <= carried {
    fail Problem {
      field: "Amount",
      message: "must be more than 0, and at most the {money.dollars(carried)} that's carried.",
    }
  }

  (amount, @slip.read(today))
}

fn limit_text(limit: Amount?) -> Text { limit.map(most => money.figure(most)) else "" }

fn read_limit(field: Str, typed: Str) -> Amount? {
  if typed.is_blank() { none } else { read_amount(field, typed) }
}

fn read_percent(field: Str, typed: Str) -> Percent {
  if typed.trim().trim_suffix("%").to_int() is some(number)
      and Percent.of(number) is some(percent) {
    return percent
  }

  fail Problem { field, message: "must be a whole number from 0 to 100." }
}

fn read_days(field: Str, typed: Str) -> Days {
  if typed.is_blank() { return 0 }
  if typed.trim().to_int() is some(number) and Days.of(number) is some(days) { return days }
  fail Problem { field, message: "must be a whole number of days." }
}

pub data CoverForm { category: Category, is_covered: Bool, wait: Text = "", limit: Text = "" }

pub fn CoverForm.wait_field(self) -> Text { "{@category.title} wait" }
pub fn CoverForm.limit_field(self) -> Text { "{@category.title} limit" }

fn CoverForm.read(self) -> Cover? {
  // The checkbox decides, whatever is still typed beside it.
  claim if succeeds {
    result?.category == if @is_covered { some(@category) } else { none }
  }

  if not @is_covered { return none }
  Cover {
    category: @category,
    waiting_days: read_days(@wait_field(), @wait),
    limit: read_limit(@limit_field(), @limit),
  }
}

pub data PolicyForm {
  owner: Text = "",
  pet: Text = "",
  start: Text = "",
  deductible: Text = "",
  percent: Text = "",
  overall_limit: Text = "",
  covers: List<CoverForm>,
}

// Injuries and illness start out covered, as they are by nearly every policy.
pub fn PolicyForm.blank() -> PolicyForm {
  PolicyForm {
    covers: Category.all.map(category => CoverForm {
      category,
      is_covered: category is :injury | :illness,
    }),
  }
}

pub fn PolicyForm.of(terms: Policy) -> PolicyForm {
  covers = Category.all.map(category => {
    cover = terms.cover(category) else return CoverForm { category, is_covered: false }
    CoverForm {
      category,
      is_covered: true,
      wait: "{cover.waiting_days}",
      limit: limit_text(cover.limit),
    }
  })

  PolicyForm {
    owner: terms.owner,
    pet: terms.pet,
    start: "{terms.start}",
    deductible: money.figure(terms.deductible),
    percent: "{terms.percent}",
    overall_limit: limit_text(terms.overall_limit),
    covers,
  }
}

pub fn PolicyForm.read(self) -> Policy {
  Policy {
    owner: read_text("Owner", @owner),
    pet: read_text("Pet", @pet),
    start: read_date("Start date", @start),
    deductible: read_amount("Deductible", @deductible),
    percent: read_percent("Percent repaid", @percent),
    overall_limit: read_limit("Overall limit", @overall_limit),
    covers: @covers.filter_map(cover => cover.read()),
  }
}
