// What the reviewer types into a dialog, and how it's checked.
import time { Date }
import unicode
import ./invoice { Item, Split }
import ./money { Amount }

// `field` is the label of the input that needs mending.
pub data Problem { field: Text, message: Text }

fn read_text(field: Str, typed: Str) -> Text {
  text = unicode.trim(typed)
  if text.is_empty() { fail Problem { field, message: "can't be blank." } }
  text
}

fn read_amount(field: Str, typed: Str) -> Amount {
  money.parse(typed) else fail Problem {
    field,
    message: "must be an amount such as 54.99, from 0 to {money.figure(money.max_amount)}.",
  }
}

fn read_date(field: Str, typed: Str) -> Date {
  Date.parse(typed.trim())
    else fail Problem { field, message: "must be a date such as 2026-06-12." }
}

pub data LineForm {
  original: Item? = none,  // It's none for a new line.
  description: Text = "",
  charge: Text = "",
  treated: Text = "",
}

// A new line starts with the date of its neighbor. With no neighbor the date has to be typed, since
// a wrong default could put it in the wrong policy year.
pub fn LineForm.blank(neighbor: Item?) -> LineForm {
  LineForm { treated: neighbor.map(item => "{item.treated}") else "" }
}

pub fn LineForm.of(item: Item) -> LineForm {
  LineForm {
    original: item,
    description: item.description,
    charge: money.figure(item.charge),
    treated: "{item.treated}",
  }
}

pub fn LineForm.read(self) -> Item {
  description = read_text("Description", @description)
  charge = read_amount("Charge", @charge)
  treated = read_date("Treated on", @treated)
  original = @original else return Item { treated, description, charge }
  Item { ..original, treated, description, charge }
}

pub data SplitForm {
  whole: Amount,
  amount: Text = "",
  new_description: Text = "",
  rest_description: Text,
}

pub fn SplitForm.of(item: Item) -> SplitForm {
  SplitForm { whole: item.charge, rest_description: item.description }
}

pub fn SplitForm.read(self) -> Split {
  claim if succeeds { 0 < result.amount < @whole }

  amount = read_amount("Split off", @amount)
  if not 0 < amount < @whole {
    fail Problem {
      field: "Split off",
      message: "must be more than 0 and less than {money.dollars(@whole)}.",
    }
  }

  Split {
    amount,
    new_description: read_text("That part is", @new_description),
    rest_description: read_text("The rest is", @rest_description),
  }
}

pub data TitleForm { is_new: Bool, title: Text = "" }

pub fn TitleForm.read(self) -> Text { read_text("Title", @title) }
