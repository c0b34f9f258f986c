// Short ways to write a tour in a test.
import time { Date }
import ./history { History }
import ./itinerary { Itinerary }
import ./report { Report }
import ./tour { Country, Crossing, Direction, Form, FormCount, Stamp, Tour }

pub fn march(day: Int) -> Date { Date.of(2027, 3, day) else panic("March has 31 days") }

// Carnet A expires on 20 March, and B replaces it until the 31st. Both list the same three items.
pub fn small_tour() -> Tour {
  var tour = Tour.new()
  tour.add_carnet("A", "GB", march(20))
  tour.add_carnet("B", "GB", march(31), replaces: "A")
  for name in ["A", "B"] {
    for item in ["cello", "harp", "tuba"] { tour.add_item(name, item) }
  }

  tour
}

fn names(items: Str) -> Set<Text> { Set.of(items.words().map(word => "{word}")) }

pub fn entry(day: Int, country: Country, items: Str, on: Str = "A", until: Int? = none) -> Stamp {
  direction = Direction.entry(until.map(last_day => march(last_day)))
  Stamp { date: march(day), carnet: on, country, direction, items: names(items) }
}

pub fn exit(day: Int, country: Country, items: Str, on: Str = "A") -> Stamp {
  Stamp { date: march(day), carnet: on, country, direction: :exit, items: names(items) }
}

pub fn cleared(day: Int, country: Country, items: Str, on: Str = "A") -> Stamp {
  Stamp { ..exit(day, country, items, on), direction: :settlement(:cleared, "C-1") }
}

pub fn writeoff(day: Int, country: Country, items: Str, on: Str = "A") -> Stamp {
  Stamp { ..exit(day, country, items, on), direction: :settlement(:written_off, "D-1") }
}

pub fn extended(day: Int, country: Country, items: Str, until: Int, on: Str = "A") -> Stamp {
  Stamp { ..exit(day, country, items, on), direction: :extension(march(until), "E-1") }
}

pub fn crossing(day: Int, from: Country, to: Country, items: Str, on: Str = "A") -> Crossing {
  Crossing { date: march(day), carnet: on, from, to, items: names(items) }
}

pub fn tour_with(stamps: [Stamp], plan: [Crossing] = []) -> Tour {
  var tour = small_tour()
  for stamp in stamps { tour.add_stamp(stamp) }
  for planned in plan { tour.plan(planned) }
  tour
}

// The cello and the harp have been in JP since 1 March, on carnet A, and today is the 10th.
pub fn itinerary_from_japan(stamps: [Stamp], plan: [Crossing]) -> Itinerary {
  tour = tour_with([exit(1, "GB", "cello harp"), entry(1, "JP", "cello harp")] + stamps, plan)
  Itinerary.of(tour, History.of(tour, march(10)), march(10))
}

pub fn stamps_needed(itinerary: Itinerary) -> List<(Bool, Bool)> {
  itinerary.legs.map(leg => (leg.needs_exit_stamp, leg.needs_entry_stamp))
}

pub const everything = "cello harp tuba"

// Everything entered JP on 1 March, and may stay until the 15th. Carnet A had nine of each form.
pub fn report_in_japan(stamps: [Stamp], plan: [Crossing], today: Int = 10) -> Report {
  arrival = [exit(1, "GB", everything), entry(1, "JP", everything, until: 15)]
  var tour = tour_with(arrival + stamps, plan)
  for form in Form.all {
    tour.count_forms(FormCount { date: march(1), carnet: "A", form, unused: 9 })
  }

  Report.of(tour, march(today))
}

// The form that a stamp takes. It doesn't ask forms.stet, since it's used to check that.
pub fn form_of(stamp: Stamp) -> Form? {
  match stamp.direction {
    :exit => if stamp.country == "GB" { :exportation } else { :reexportation }
    :entry(_) => if stamp.country == "GB" { :reimportation } else { :importation }
    :settlement(_, _) | :extension(_, _) => none
  }
}
