// Builds a tour from steps that a test's parameters can generate.
import ./samples { cleared, crossing, entry, exit, extended, march, small_tour, writeoff }
import ./tour { Country, Form, FormCount, Tour }

// There are only a few of each thing, so that steps often overlap.
pub table Land | code: Country {
  gb           | "GB"
  jp           | "JP"
  us           | "US"
}

pub table Load | items: Str {
  cello        | "cello"
  harp         | "harp"
  rest         | "harp tuba"
  whole        | "cello harp tuba"
}

pub table Book | title: Str | last_day: Int {
  a            | "A"        | 20
  b            | "B"        | 31
}

pub type Day = Int where 16 <= it <= 23
pub type Few = Int where 0 <= it <= 3

pub type Step =
  | stamp_in(Day, Land, Load, Book, days_allowed: Few?)
  | stamp_out(Day, Land, Load, Book)
  | clear(Day, Land, Load, Book)
  | write_off(Day, Land, Load, Book)
  | extend(Day, Land, Load, Book, days_allowed: Few)
  | plan(Day, Land, Land, Load, Book)
  | count(Day, Book, Form, Few)

pub fn build(steps: [Step]) -> Tour {
  var tour = small_tour()
  for step in steps {
    match step {
      :stamp_in(day, land, load, book, allowed) => tour.add_stamp(
        entry(day, land.code, load.items, book.title, allowed.map(days => day + days))
      )
      :stamp_out(day, land, load, book) =>
        tour.add_stamp(exit(day, land.code, load.items, book.title))
      :clear(day, land, load, book) =>
        tour.add_stamp(cleared(day, land.code, load.items, book.title))
      :write_off(day, land, load, book) =>
        tour.add_stamp(writeoff(day, land.code, load.items, book.title))
      :extend(day, land, load, book, allowed) =>
        tour.add_stamp(extended(day, land.code, load.items, day + allowed, book.title))
      :plan(day, from, to, load, book) => if from != to {
        tour.plan(crossing(day, from.code, to.code, load.items, book.title))
      }
      :count(day, book, form, unused) =>
        tour.count_forms(FormCount { date: march(day), carnet: book.title, form, unused })
    }
  }

  tour
}
