// Compares whole reports with a plain model, on generated tours. The model goes through the tour a
// day at a time, as a clerk would, and calls none of the library's rules.
import ./generated { Day, Land, Load, Step, build }
import ./printing
import ./report { Report }
import ./samples { crossing, entry, exit, march, small_tour }
import ./tour { Crossing, Form, FormCount, Stamp, Tour }

fn last_day(carnet: Str) -> Int {
  if carnet == "A" { 20 } else { 31 }
}

// A line in the clerk's register, which is crossed out when the item leaves.
data Line { item: Text, country: Text, carnet: Text, deadline: Int, is_flagged: Bool = false }

data Clerk { lines: List<Line>, missing_entries: List<(Text, Text)> = [] }

fn Clerk.note(edit self, stamp: Stamp, item: Str) {
  if stamp.direction is :exit {
    latest = @lines.find_last_where(line => {
      line.item == item
        and line.country == stamp.country
        and (line.country == "GB" or line.carnet == stamp.carnet)
    })

    if latest is some(at) {
      _ = @lines.remove(at)
      return
    }

    @missing_entries.push((item, stamp.country))
  }

  for edit line in @lines {
    if line.item == item { line.is_flagged = true }
  }

  if stamp.direction is :entry(until) {
    deadline = min(until?.day else 31, last_day(stamp.carnet))
    @lines.push(Line { item, country: stamp.country, carnet: stamp.carnet, deadline })
  }
}

fn clerk_on(today: Int, tour: Tour) -> Clerk {
  var clerk = Clerk {
    lines: tour.homes.keys().map(item => Line { item, country: "GB", carnet: "", deadline: 0 }),
  }

  for day in 1..=today {
    for stamp in tour.stamps.filter(stamp => stamp.date.day == day) {
      for item in stamp.items { clerk.note(stamp, item) }
    }
  }

  clerk
}

test "obligations and missing stamps are the clerk's" (steps: List<Step>, today: Day) {
  tour = build(steps)
  report = Report.of(tour, march(today))
  clerk = clerk_on(today, tour)

  reported = report.open_entries.map(open => {
    owed = open.obligation
    (owed.item, "{open.country}", open.carnet, Int(owed.deadline.day), owed.seen_next is not none)
  })

  expect reported.sorted()
    == clerk.lines
      .filter(line => line.country != "GB")
      .map(line => (line.item, line.country, line.carnet, line.deadline, line.is_flagged))
      .sorted()

  var exits = List<(Text, Text)>(), entries = List<(Text, Text)>()
  for missing in report.missing_stamps {
    if missing.gap is :exit(country, _) { exits.push((missing.item, country)) }
    if missing.gap is :entry(before) { entries.push((missing.item, before.country)) }
  }

  flagged = clerk.lines.filter(line => line.is_flagged).map(line => (line.item, line.country))
  expect exits.sorted() == flagged.sorted() and entries.sorted() == clerk.missing_entries.sorted()
}

fn is_accounted_for(item: Str, planned: Crossing, tour: Tour) -> Bool {
  day = planned.date.day
  was_there = clerk_on(day - 1, tour).lines.any(line => {
    line.item == item and line.country == planned.to and not line.is_flagged
  })

  was_there or tour.stamps.any(stamp => {
    (stamp.date.day == day or stamp.date.day == day + 1)
      and stamp.direction is not :exit
      and stamp.country == planned.to
      and stamp.items.has(item)
  })
}

test "the crossings that lack a stamp are the clerk's" (steps: List<Step>, today: Day) {
  tour = build(steps)
  var expected = List<(Crossing, List<Text>)>()
  for day in 1..today {
    for planned in tour.crossings.filter(planned => planned.date.day == day) {
      items = planned.items.keys().filter(item => not is_accounted_for(item, planned, tour))
      if not items.is_empty() { expected.push((planned, items)) }
    }
  }

  report = Report.of(tour, march(today))
  expect report.unstamped.map(listed => (listed.crossing, listed.items)) == expected
}

test "a crossing whose day has passed changes no other finding" (steps: List<Step>, today: Day) {
  to_come = steps.filter(step => not (step is :plan(day, _, _, _, _) and day < today))
  expect Report { ..Report.of(build(steps), march(today)), unstamped: [] }
    == Report.of(build(to_come), march(today))
}

test "the nearest deadline comes first" (steps: List<Step>, today: Day) {
  expect Report.of(build(steps), march(today)).open_entries
    .map(open => open.obligation.deadline)
    .is_sorted()
}

test "a line is marked just if the report isn't all clear" (steps: List<Step>, today: Day) {
  report = Report.of(build(steps), march(today))
  expect printing.report_text(report).contains("\n! ") == not report.is_all_clear()
}

// An itinerary that's right by construction: each hop takes its load from wherever the first item
// is, leaving out any others that aren't there, and in the end everything goes home.
fn round_trip(hops: [(Land, Load)]) -> List<Crossing> {
  var places = Map.of_pairs([("cello", Land.gb), ("harp", Land.gb), ("tuba", Land.gb)])
  var plan = List<Crossing>()
  for (to, load) in hops + [(Land.gb, Load.whole), (Land.gb, Load.rest), (Land.gb, Load.whole)] {
    items = load.items.words().filter(item => places[item] != to)
    from = places[items.first() else continue]
    together = items.filter(item => places[item] == from)
    for item in together { places[item] = to }
    plan.push(crossing(plan.size + 1, from.code, to.code, together.join(" "), on: "B"))
  }

  plan
}

fn stamps_of(planned: Crossing) -> List<Stamp> {
  items = planned.items.keys().join(" ")
  day = planned.date.day
  [exit(day, planned.from, items, on: "B"), entry(day, planned.to, items, on: "B")]
}

fn forms_for(plan: [Crossing], form: Form) -> Size {
  plan.count(planned => match form {
    :exportation => planned.from == "GB"
    :reexportation => planned.from != "GB"
    :reimportation => planned.to == "GB"
    :importation => planned.to != "GB"
  })
}

type Hops = List<(Land, Load)> where it.size <= 12

test "a tour that follows its plan lacks no stamp, and one form too few is noticed" (
  hops: Hops,
  scarce: Form?,
) {
  plan = round_trip(hops)
  var tour = small_tour()
  for planned in plan { tour.plan(planned) }
  for form in Form.all {
    unused = max(forms_for(plan, form) - if scarce == form { 1 } else { 0 }, 0)
    tour.count_forms(FormCount { date: march(1), carnet: "B", form, unused })
  }

  short = Form.all.filter(form => scarce == form and forms_for(plan, form) > 0)
  for stamp in plan.flat_map(planned => stamps_of(planned)) {
    tour.add_stamp(stamp)
    report = Report.of(tour, stamp.date)
    expect report.missing_stamps.is_empty() and report.late_exits.is_empty()
    expect report.ending_abroad.is_empty()
    expect report.legs.all(leg => not leg.is_refused and leg.misplaced.is_empty())
    expect report.open_entries.all(open => open.departure is not none)
    lacking = report.stocks.filter(stock => stock.shortage() == 1 or stock.needs_recount)
    expect lacking.map(stock => stock.form) == short
    expect report.stocks.all(stock => stock.shortage() <= 1)
    expect report.is_all_clear()
      == (short.is_empty() and not report.open_entries.any(open => open.is_left_behind))
  }
}

// A crossing of a round trip, and the stamps that it takes. The plan may also list items that flew
// ahead, which aren't on those stamps.
data Journey { planned: Crossing, made: Crossing }

// How a crossing goes into the plan.
data Pace { waits_a_day: Bool, lists_those_ahead: Bool }

fn journeys(hops: [(Land, Load)], paces: [Pace]) -> List<Journey> {
  var places = Map.of(small_tour().homes.keys(), item => (item, Land.gb.code))
  var day = 1, found = List<Journey>()
  for at, hop in round_trip(hops) {
    pace = paces.get(at) else Pace { waits_a_day: false, lists_those_ahead: true }
    if pace.waits_a_day { day += 1 }
    for item in hop.items { places[item] = hop.to }
    made = Crossing { ..hop, date: march(day) }
    arrived = Set.of(places.keys().filter(item => places[item] == hop.to))
    listed = if pace.lists_those_ahead { arrived } else { hop.items }
    found.push(Journey { planned: Crossing { ..made, items: listed }, made })
  }

  found
}

test "just the stamps that are still to come are expected, however many crossings a day has" (
  hops: Hops,
  paces: List<Pace>,
) {
  trip = journeys(hops, paces)
  var tour = small_tour()
  for journey in trip { tour.plan(journey.planned) }

  // Journey n takes stamps 2n and 2n + 1.
  for latest, stamp in trip.flat_map(journey => stamps_of(journey.made)) {
    tour.add_stamp(stamp)
    report = Report.of(tour, stamp.date)
    expect report.missing_stamps.is_empty() and report.ending_abroad.is_empty()

    earlier = trip.count(journey => journey.made.date < stamp.date)
    expect report.legs.size == trip.size - earlier
    for at, leg in report.legs {
      expect leg.misplaced.is_empty()
      expect leg.needs_exit_stamp == (2 * (earlier + at) > latest)
      expect leg.needs_entry_stamp == (2 * (earlier + at) + 1 > latest)
    }

    to_come = trip[latest / 2 + 1..].map(journey => journey.made)
    for open in report.open_entries {
      way_out = to_come.first_where(next => next.items.has(open.obligation.item))
      expect open.departure == way_out?.date
    }
  }
}
