// A policy's terms, and the rules that depend only on them: policy years and exclusions.
import json { Json }
import time { Date }
import ./category { Category }
import ./invoice { Item }
import ./money { Amount }

pub type Percent = Int where 0 <= it <= 100
pub type Days = Int where it >= 0

// The terms for one category. A limit caps what's paid in each policy year.
pub data Cover { category: Category, waiting_days: Days = 0, limit: Amount? = none }

pub data Policy {
  owner: Text,
  pet: Text,
  start: Date,
  deductible: Amount,
  percent: Percent,
  overall_limit: Amount? = none,
  covers: List<Cover>,  // A category that isn't listed is excluded.
}
  where every i in 0..covers.size {
    every j in 0..i { covers[i].category != covers[j].category }
  }, "lists a category twice"

pub Cover is Json
pub Policy is Json

// The first policy year is 1.
pub type Year = Int where 1 <= it <= 10_000

// Why none of a line is covered.
pub type Exclusion =
  | before_start
  | preexisting
  | unclassified
  | not_covered(Category)
  | waiting(Cover)

// Whether a line is covered, and if so on what terms and in which policy year.
pub type Standing = excluded(Exclusion) | covered(Cover, Year)

// Returns the policy year that holds a date, or none if the policy hadn't started. A policy that
// started on February 29 renews on March 1 when there's no such day.
pub fn Policy.year_of(self, date: Date) -> Year? {
  claim (result is none) == (date < @start)
  claim if result is some(year) {
    (@start.year + year - 1, @start.month, @start.day) <= (Int(date.year), date.month, date.day)
      and (Int(date.year), date.month, date.day) < (@start.year + year, @start.month, @start.day)
  }

  if date < @start { return none }
  has_renewed = (date.month, date.day) >= (@start.month, @start.day)
  date.year - @start.year + Int(has_renewed)
}

// The first day of the policy year that holds a date.
pub fn Policy.year_start(self, date: Date) -> Date? {
  year = @start.year + (try @year_of(date)) - 1
  Date.of(year, @start.month, @start.day) else Date.of(year, 3, 1)
}

pub fn Policy.cover(self, category: Category) -> Cover? {
  claim (result is not none) == any cover in @covers { cover.category == category }
  claim if result is some(cover) { @covers.has(cover) and cover.category == category }

  @covers.first_where(cover => cover.category == category)
}

// Whether it's the line's class that decides if it's covered.
pub spec fn Policy.depends_on_class(self, item: Item) -> Bool {
  item.treated >= @start and not item.is_preexisting
}

pub spec fn Policy.needs_class(self, item: Item) -> Bool {
  @depends_on_class(item) and item.category is none
}

// If several exclusions apply, this gives the first in the order of `Exclusion`.
pub fn Policy.standing(self, item: Item) -> Standing {
  claim (result is :covered(_, _))
    == (item.treated >= @start and not item.is_preexisting and any cover in @covers {
      item.category == cover.category
        and time.days_between(@start, item.treated) >= cover.waiting_days
    })

  claim if result is :covered(cover, year) {
    @covers.has(cover) and item.category == cover.category and @year_of(item.treated) == year
  }

  // The exclusion that's named is true of the line, and no earlier one is.
  claim if result is :excluded(exclusion) {
    match exclusion {
      :before_start => item.treated < @start
      :preexisting => item.treated >= @start and item.is_preexisting
      :unclassified => @needs_class(item)
      :not_covered(category) => @depends_on_class(item)
        and item.category == category
        and every cover in @covers { cover.category != category }
      :waiting(cover) => @depends_on_class(item)
        and item.category == cover.category
        and @covers.has(cover)
        and time.days_between(@start, item.treated) < cover.waiting_days
    }
  }

  // A line is left for review just when it has no class and nothing else rules it out.
  claim (result == :excluded(:unclassified)) == @needs_class(item)

  year = @year_of(item.treated) else return :excluded(:before_start)
  if item.is_preexisting { return :excluded(:preexisting) }
  category = item.category else return :excluded(:unclassified)
  cover = @cover(category) else return :excluded(:not_covered(category))
  if time.days_between(@start, item.treated) < cover.waiting_days {
    return :excluded(:waiting(cover))
  }

  :covered(cover, year)
}
