// Generates tours that are faultless by construction, and sets each report against the stamps that
// the tour really gets.
import ./generated { Land, Load }
import ./report { Report }
import ./samples { crossing, entry, exit, form_of, march, small_tour }
import ./tour { Crossing, Form, FormCount, Stamp }

// An itinerary that's right by construction: each hop takes its load from wherever the first item
// is, leaving out any others that aren't there, and in the end everything goes home.
fn round_trip(hops: [(Land, Load)]) -> List<Crossing> {
  var places = Map.of_pairs([("cello", Land.gb), ("harp", Land.gb), ("tuba", Land.gb)])
  var plan = List<Crossing>()
  for (to, load) in hops + [(Land.gb, Load.whole), (Land.gb, Load.rest), (Land.gb, Load.whole)] {
    items = load.items.words().filter(item => places[item] != to)
    from = places[items.first() else continue]
    together = items.filter(item => places[item] == from)
    for item in together { places[item] = to }
    plan.push(crossing(plan.size + 1, from.code, to.code, together.join(" "), on: "B"))
  }

  plan
}

fn stamps_of(planned: Crossing) -> List<Stamp> {
  items = planned.items.keys().join(" ")
  day = planned.date.day
  [exit(day, planned.from, items, on: "B"), entry(day, planned.to, items, on: "B")]
}

fn forms_for(plan: [Crossing], form: Form) -> Size {
  plan.count(planned => match form {
    :exportation => planned.from == "GB"
    :reexportation => planned.from != "GB"
    :reimportation => planned.to == "GB"
    :importation => planned.to != "GB"
  })
}

type Hops = List<(Land, Load)> where it.size <= 12

test "a tour that follows its plan lacks no stamp, and one form too few is noticed" (
  hops: Hops,
  scarce: Form?,
) {
  plan = round_trip(hops)
  var tour = small_tour()
  for planned in plan { tour.plan(planned) }
  for form in Form.all {
    unused = max(forms_for(plan, form) - if scarce == form { 1 } else { 0 }, 0)
    tour.count_forms(FormCount { date: march(1), carnet: "B", form, unused })
  }

  short = Form.all.filter(form => scarce == form and forms_for(plan, form) > 0)
  for stamp in plan.flat_map(planned => stamps_of(planned)) {
    tour.add_stamp(stamp)
    report = Report.of(tour, stamp.date)
    expect report.missing_stamps.is_empty() and report.late_exits.is_empty()
    expect report.ending_abroad.is_empty()
    expect report.legs.all(leg => not leg.is_refused and leg.misplaced.is_empty())
    expect report.open_entries.all(open => open.departure is not none)
    lacking = report.stocks.filter(stock => stock.shortage() == 1 or stock.needs_recount)
    expect lacking.map(stock => stock.form) == short
    expect report.stocks.all(stock => stock.shortage() <= 1)
    expect report.is_all_clear()
      == (short.is_empty() and not report.open_entries.any(open => open.is_left_behind))
  }
}

// A crossing of a round trip, and the stamps that it takes. The plan may also list items that flew
// ahead, which aren't on those stamps.
data Journey { planned: Crossing, made: Crossing }

// How a crossing goes into the plan.
data Pace { waits_a_day: Bool, lists_those_ahead: Bool }

fn journeys(hops: [(Land, Load)], paces: [Pace]) -> List<Journey> {
  var places = Map.of(small_tour().homes.keys(), item => (item, Land.gb.code))
  var day = 1, found = List<Journey>()
  for at, hop in round_trip(hops) {
    pace = paces.get(at) else Pace { waits_a_day: false, lists_those_ahead: true }
    if pace.waits_a_day { day += 1 }
    for item in hop.items { places[item] = hop.to }
    made = Crossing { ..hop, date: march(day) }
    arrived = Set.of(places.keys().filter(item => places[item] == hop.to))
    listed = if pace.lists_those_ahead { arrived } else { hop.items }
    found.push(Journey { planned: Crossing { ..made, items: listed }, made })
  }

  found
}

test "just the stamps that are still to come are expected, however many crossings a day has" (
  hops: Hops,
  paces: List<Pace>,
) {
  trip = journeys(hops, paces)
  var tour = small_tour()
  for journey in trip { tour.plan(journey.planned) }

  // Journey n takes stamps 2n and 2n + 1.
  for latest, stamp in trip.flat_map(journey => stamps_of(journey.made)) {
    tour.add_stamp(stamp)
    report = Report.of(tour, stamp.date)
    expect report.missing_stamps.is_empty() and report.ending_abroad.is_empty()

    earlier = trip.count(journey => journey.made.date < stamp.date)
    expect report.legs.size == trip.size - earlier
    for at, leg in report.legs {
      expect leg.misplaced.is_empty()
      expect leg.needs_exit_stamp == (2 * (earlier + at) > latest)
      expect leg.needs_entry_stamp == (2 * (earlier + at) + 1 > latest)
    }

    to_come = trip[latest / 2 + 1..].map(journey => journey.made)
    for open in report.open_entries {
      way_out = to_come.first_where(next => next.items.has(open.obligation.item))
      expect open.departure == way_out?.date
    }
  }
}

// When a crossing is planned and stamped, in days after the one before it ended.
table Timing       | planned: Int | leaves: Int | lands: Int {
  at_once          | 0            | 0           | 0
  next_day         | 1            | 1           | 1
  overnight        | 0            | 0           | 1
  after_midnight   | 0            | 1           | 1
  dated_by_arrival | 1            | 0           | 1
}

test "just the forms that are still to be stamped are needed, after a night crossing too" (
  hops: Hops,
  timings: List<Timing>,
) {
  var tour = small_tour(), stamps = List<Stamp>(), day = 1
  for at, hop in round_trip(hops) {
    timing = timings.get(at) else :at_once
    tour.plan(Crossing { ..hop, date: march(day + timing.planned) })
    stamps.push(Stamp { ..stamps_of(hop)[0], date: march(day + timing.leaves) })
    stamps.push(Stamp { ..stamps_of(hop)[1], date: march(day + timing.lands) })
    day += timing.lands
  }

  for latest, stamp in stamps {
    tour.add_stamp(stamp)
    report = Report.of(tour, stamp.date)

    // Until it has its entry, a crossing whose day has passed needs attention, and takes no forms.
    planned = tour.crossings[latest / 2]
    if stamp.direction is :exit and planned.date < stamp.date {
      expect not report.is_all_clear()
      continue
    }

    for stock in report.stocks.filter(stock => stock.carnet == "B") {
      expect stock.needed == stamps[latest + 1..].count(next => form_of(next) == stock.form)
    }
  }
}

// The crossings are two days apart, and one over the date line lands on the day before it left.
test "a count loses just the forms that were stamped after it, over the date line too" (
  hops: Hops,
  over_date_line: List<Bool>,
) {
  var stamped = small_tour(), stamps = List<Stamp>()
  trip = round_trip(hops)
  for at, hop in trip {
    day = 2 * at + 2
    lands = if over_date_line.get(at) == true { day - 1 } else { day }
    stamps.push(Stamp { ..stamps_of(hop)[0], date: march(day) })
    stamps.push(Stamp { ..stamps_of(hop)[1], date: march(lands) })
  }

  for stamp in stamps { stamped.add_stamp(stamp) }
  for at in 0..trip.size {
    var tour = copy stamped
    for form in Form.all {
      tour.count_forms(FormCount { date: march(2 * at + 2), carnet: "B", form, unused: 20 })
    }

    for stock in Report.of(tour, march(31)).stocks.filter(stock => stock.carnet == "B") {
      expect stock.unused == 20 - stamps[2 * at..].count(stamp => form_of(stamp) == stock.form)
    }
  }
}
