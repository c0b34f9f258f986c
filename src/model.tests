// Compares whole reports with a plain model, on generated tours. The model goes through the tour a
// day at a time, as a clerk would, and calls none of the library's rules.
import ./generated { Day, Land, Load, Step, build }
import ./printing
import ./report { Report }
import ./samples { crossing, entry, exit, march, small_tour }
import ./tour { Crossing, Form, FormCount, Stamp, Tour }

fn last_day(carnet: Str) -> Int {
  if carnet == "A" { 20 } else { 31 }
}

// A line in the clerk's register, for one visit. It's crossed out when that's closed.
data Line {
  item: Text,
  country: Text,
  carnet: Text,
  day: Int,
  deadline: Int = 31,
  is_open: Bool = true,
  exit_day: Int? = none,
  lacks_entry: Bool = false,
  is_late: Bool = false,
  is_written_off: Bool = false,
  // The day on which the item next turned up, and that stamp's position in the tour.
  next_day: Int? = none,
  next_stamp: Int? = none,
}

fn Line.is_flagged(self) -> Bool { @is_open and @next_day is not none }

fn Line.is_for(self, item: Str, stamp: Stamp) -> Bool {
  @item == item and @country == stamp.country and (@country == "GB" or @carnet == stamp.carnet)
}

// `outcomes` has each settlement and extension, with the items that it did and didn't apply to.
data Clerk { lines: List<Line>, outcomes: List<(Stamp, List<Text>, List<Text>)> = [] }

fn Clerk.note(edit self, position: Int, stamp: Stamp, item: Str) {
  day = Int(stamp.date.day)
  if stamp.direction is :exit
      and @lines.find_last_where(line => line.is_open and line.is_for(item, stamp)) is some(at) {
    edit line = @lines[at]
    line.is_open = false
    line.exit_day = day
    line.is_late =
      (line.country != "GB" and day > line.deadline) or day > (line.next_day else day) + 1
    return
  }

  for edit line in @lines {
    if line.item == item and line.next_day is none {
      line.next_day = day
      line.next_stamp = position
    }
  }

  visit = Line { item, country: stamp.country, carnet: stamp.carnet, day }
  if stamp.direction is :entry(until) {
    @lines.push(Line { ..visit, deadline: min(until?.day else 31, last_day(stamp.carnet)) })
  } else {
    @lines.push(Line { ..visit, is_open: false, exit_day: day, lacks_entry: true })
  }
}

// Returns false if there's nothing to settle, or to extend.
fn Clerk.settle(edit self, stamp: Stamp, item: Str) -> Bool {
  for edit line in @lines {
    if not line.is_for(item, stamp) { continue }
    if stamp.direction is :extension(until, _) {
      if line.country == "GB" or not line.is_open or line.next_day is not none { continue }
      line.deadline = min(until.day, last_day(line.carnet))
      return true
    }

    if stamp.direction is :settlement(:cleared, _) {
      if not (line.is_late or line.lacks_entry or line.is_flagged()) { continue }
      line.is_late = false
      line.lacks_entry = false
    } else {
      if line.next_day is not none or line.is_written_off { continue }
      line.is_written_off = true
    }

    line.is_open = false
    return true
  }

  false
}

fn clerk_on(today: Int, tour: Tour) -> Clerk {
  var clerk = Clerk {
    lines: tour.homes.keys().map(item => Line { item, country: "GB", carnet: "", day: 0 }),
  }

  for day in 1..=today {
    for position, stamp in tour.stamps {
      if stamp.date.day != day { continue }
      if stamp.direction is :settlement(_, _) | :extension(_, _) {
        var settled = List<Text>(), unsettled = List<Text>()
        for item in stamp.items {
          if clerk.settle(stamp, item) { settled.push(item) } else { unsettled.push(item) }
        }

        clerk.outcomes.push((stamp, settled, unsettled))
      } else {
        for item in stamp.items { clerk.note(position, stamp, item) }
      }
    }
  }

  clerk
}

test "obligations and missing stamps are the clerk's" (steps: List<Step>, today: Day) {
  tour = build(steps)
  report = Report.of(tour, march(today))
  clerk = clerk_on(today, tour)

  reported = report.open_entries.map(open => {
    owed = open.obligation
    (owed.item, "{open.country}", open.carnet, Int(owed.deadline.day), owed.seen_next is not none)
  })

  expect reported.sorted()
    == clerk.lines
      .filter(line => line.is_open and line.country != "GB")
      .map(line => (line.item, line.country, line.carnet, line.deadline, line.is_flagged()))
      .sorted()

  var exits = List<(Text, Text)>(), entries = List<(Text, Text)>()
  for missing in report.missing_stamps {
    if missing.gap is :exit(country, _) { exits.push((missing.item, country)) }
    if missing.gap is :entry(before) { entries.push((missing.item, before.country)) }
  }

  flagged = clerk.lines.filter(line => line.is_flagged()).map(line => (line.item, line.country))
  lacking = clerk.lines.filter(line => line.lacks_entry).map(line => (line.item, line.country))
  expect exits.sorted() == flagged.sorted() and entries.sorted() == lacking.sorted()
}

test "settlements, and the late exits that they leave, are the clerk's" (
  steps: List<Step>,
  today: Day,
) {
  tour = build(steps)
  report = Report.of(tour, march(today))
  clerk = clerk_on(today, tour)
  expect report.settlements.map(found => (found.settlement, found.settled, found.unsettled))
    == clerk.outcomes
  expect Set.of(report.late_exits.map(late => "{late.item} {late.exit.country}"))
    == Set.of(clerk.lines.filter(line => line.is_late).map(line => "{line.item} {line.country}"))
}

test "what the clerk has off the tour is expected nowhere" (steps: List<Step>, today: Day) {
  tour = build(steps)
  report = Report.of(tour, march(today))
  off = clerk_on(today, tour).lines
    .filter(line => line.is_written_off and line.next_day is none)
    .map(line => line.item)

  expect not report.missing_stamps.any(
    missing => missing.gap is :arrival(_) and off.has(missing.item)
  )
  expect not report.ending_abroad.any(end => off.has(end.item))
  for leg in report.legs {
    expect not leg.misplaced.any(wrong => off.has(wrong.item))
    expect leg.has_nothing_to_carry
      == (not leg.is_refused and leg.crossing.items.all(item => off.has(item)))
    expect not (leg.has_nothing_to_carry and (leg.needs_entry_stamp or leg.needs_exit_stamp))
  }
}

test "a settlement changes nothing for the items that it doesn't settle" (
  steps: List<Step>,
  today: Day,
) {
  report = Report.of(build(steps), march(today))
  var tour = build(steps.filter(step => step is :plan(_, _, _, _, _) | :count(_, _, _, _)))
  var outcomes = report.settlements
  for stamp in report.past.stamps + report.future_stamps {
    items = if stamp.is_settlement() { Set.of(outcomes.remove(0).settled) } else { stamp.items }
    if not items.is_empty() { tour.add_stamp(Stamp { ..stamp, items }) }
  }

  expect printing.report_text(Report { ..report, settlements: [], future_settlements: [] })
    == printing.report_text(Report { ..Report.of(tour, march(today)), settlements: [] })
}

test "an extension takes no form, and closes and moves nothing" (steps: List<Step>, today: Day) {
  // Which visit is cleared depends on which exits were late, and so on the deadlines.
  uncleared = steps.filter(step => step is not :clear(_, _, _, _))
  unextended = uncleared.filter(step => step is not :extend(_, _, _, _, _))
  report = Report.of(build(uncleared), march(today))
  plain = Report.of(build(unextended), march(today))

  expect report.stocks == plain.stocks and report.missing_stamps == plain.missing_stamps
  expect report.legs == plain.legs and report.unstamped == plain.unstamped
  expect outlooks(report) == outlooks(plain)
  for found in report.past.items {
    expect printing.trail_text(report.past, found.item)
      == printing.trail_text(plain.past, found.item)
  }
}

fn outlooks(report: Report) -> List<(Text, Text, Int, Bool)> {
  report.open_entries
    .map(open => {
      (open.obligation.item, "{open.country}", Int(open.departure?.day else 0), open.is_left_behind)
    })
    .sorted()
}

fn is_accounted_for(
  item: Str,
  planned: Crossing,
  earlier: [Crossing],
  tour: Tour,
  today: Int,
) -> Bool {
  day = planned.date.day
  set_out = earlier.any(other => other.from == planned.to and other.items.has(item))
  was_there = clerk_on(day - 1, tour).lines.any(line => {
    line.item == item
      and line.country == planned.to
      and line.exit_day is none
      and line.next_day is none
  })

  was_lost = clerk_on(today, tour).lines.any(line => {
    line.item == item and line.is_written_off and line.day < day < (line.next_day else 32)
  })

  (was_there and not set_out) or was_lost or tour.stamps.any(stamp => {
    (stamp.date.day == day or stamp.date.day == day + 1)
      and stamp.direction is :entry(_)
      and stamp.country == planned.to
      and stamp.items.has(item)
  })
}

test "the crossings that lack a stamp are the clerk's" (steps: List<Step>, today: Day) {
  tour = build(steps)
  var expected = List<(Crossing, List<Text>)>()
  for day in 1..today {
    plan = tour.crossings.filter(planned => planned.date.day == day)
    for at, planned in plan {
      items = planned.items.keys()
        .filter(item => not is_accounted_for(item, planned, plan[..at], tour, today))
      if not items.is_empty() { expected.push((planned, items)) }
    }
  }

  report = Report.of(tour, march(today))
  expect report.unstamped.map(listed => (listed.crossing, listed.items)) == expected
}

test "a crossing whose day has passed changes no other finding, unless one landed today" (
  steps: List<Step>,
  today: Day,
) {
  entered = steps.filter_map(step => if step is :stamp_in(day, land, _, _, _) and day == today {
    land
  } else {
    none
  })

  landed = entered.filter(
    land => steps.any(step => step is :plan(day, _, to, _, _) and day == today - 1 and to == land)
  )

  // Yesterday's crossings, and any out of that country, tell a late landing from flying ahead.
  kept = steps.filter(step => {
    :plan(day, from, _, _, _) = step else return true
    day >= today or (day == today - 1 and not landed.is_empty()) or landed.has(from)
  })

  expect Report { ..Report.of(build(steps), march(today)), unstamped: [] }
    == Report { ..Report.of(build(kept), march(today)), unstamped: [] }
}

test "the nearest deadline comes first" (steps: List<Step>, today: Day) {
  expect Report.of(build(steps), march(today)).open_entries
    .map(open => open.obligation.deadline)
    .is_sorted()
}

test "a line is marked just if the report isn't all clear" (steps: List<Step>, today: Day) {
  report = Report.of(build(steps), march(today))
  expect printing.report_text(report).contains("\n! ") == not report.is_all_clear()
}

// An itinerary that's right by construction: each hop takes its load from wherever the first item
// is, leaving out any others that aren't there, and in the end everything goes home.
fn round_trip(hops: [(Land, Load)]) -> List<Crossing> {
  var places = Map.of_pairs([("cello", Land.gb), ("harp", Land.gb), ("tuba", Land.gb)])
  var plan = List<Crossing>()
  for (to, load) in hops + [(Land.gb, Load.whole), (Land.gb, Load.rest), (Land.gb, Load.whole)] {
    items = load.items.words().filter(item => places[item] != to)
    from = places[items.first() else continue]
    together = items.filter(item => places[item] == from)
    for item in together { places[item] = to }
    plan.push(crossing(plan.size + 1, from.code, to.code, together.join(" "), on: "B"))
  }

  plan
}

fn stamps_of(planned: Crossing) -> List<Stamp> {
  items = planned.items.keys().join(" ")
  day = planned.date.day
  [exit(day, planned.from, items, on: "B"), entry(day, planned.to, items, on: "B")]
}

fn forms_for(plan: [Crossing], form: Form) -> Size {
  plan.count(planned => match form {
    :exportation => planned.from == "GB"
    :reexportation => planned.from != "GB"
    :reimportation => planned.to == "GB"
    :importation => planned.to != "GB"
  })
}

type Hops = List<(Land, Load)> where it.size <= 12

test "a tour that follows its plan lacks no stamp, and one form too few is noticed" (
  hops: Hops,
  scarce: Form?,
) {
  plan = round_trip(hops)
  var tour = small_tour()
  for planned in plan { tour.plan(planned) }
  for form in Form.all {
    unused = max(forms_for(plan, form) - if scarce == form { 1 } else { 0 }, 0)
    tour.count_forms(FormCount { date: march(1), carnet: "B", form, unused })
  }

  short = Form.all.filter(form => scarce == form and forms_for(plan, form) > 0)
  for stamp in plan.flat_map(planned => stamps_of(planned)) {
    tour.add_stamp(stamp)
    report = Report.of(tour, stamp.date)
    expect report.missing_stamps.is_empty() and report.late_exits.is_empty()
    expect report.ending_abroad.is_empty()
    expect report.legs.all(leg => not leg.is_refused and leg.misplaced.is_empty())
    expect report.open_entries.all(open => open.departure is not none)
    lacking = report.stocks.filter(stock => stock.shortage() == 1 or stock.needs_recount)
    expect lacking.map(stock => stock.form) == short
    expect report.stocks.all(stock => stock.shortage() <= 1)
    expect report.is_all_clear()
      == (short.is_empty() and not report.open_entries.any(open => open.is_left_behind))
  }
}

// A crossing of a round trip, and the stamps that it takes. The plan may also list items that flew
// ahead, which aren't on those stamps.
data Journey { planned: Crossing, made: Crossing }

// How a crossing goes into the plan.
data Pace { waits_a_day: Bool, lists_those_ahead: Bool }

fn journeys(hops: [(Land, Load)], paces: [Pace]) -> List<Journey> {
  var places = Map.of(small_tour().homes.keys(), item => (item, Land.gb.code))
  var day = 1, found = List<Journey>()
  for at, hop in round_trip(hops) {
    pace = paces.get(at) else Pace { waits_a_day: false, lists_those_ahead: true }
    if pace.waits_a_day { day += 1 }
    for item in hop.items { places[item] = hop.to }
    made = Crossing { ..hop, date: march(day) }
    arrived = Set.of(places.keys().filter(item => places[item] == hop.to))
    listed = if pace.lists_those_ahead { arrived } else { hop.items }
    found.push(Journey { planned: Crossing { ..made, items: listed }, made })
  }

  found
}

test "just the stamps that are still to come are expected, however many crossings a day has" (
  hops: Hops,
  paces: List<Pace>,
) {
  trip = journeys(hops, paces)
  var tour = small_tour()
  for journey in trip { tour.plan(journey.planned) }

  // Journey n takes stamps 2n and 2n + 1.
  for latest, stamp in trip.flat_map(journey => stamps_of(journey.made)) {
    tour.add_stamp(stamp)
    report = Report.of(tour, stamp.date)
    expect report.missing_stamps.is_empty() and report.ending_abroad.is_empty()

    earlier = trip.count(journey => journey.made.date < stamp.date)
    expect report.legs.size == trip.size - earlier
    for at, leg in report.legs {
      expect leg.misplaced.is_empty()
      expect leg.needs_exit_stamp == (2 * (earlier + at) > latest)
      expect leg.needs_entry_stamp == (2 * (earlier + at) + 1 > latest)
    }

    to_come = trip[latest / 2 + 1..].map(journey => journey.made)
    for open in report.open_entries {
      way_out = to_come.first_where(next => next.items.has(open.obligation.item))
      expect open.departure == way_out?.date
    }
  }
}

// When a crossing is planned and stamped, in days after the one before it ended.
table Timing       | planned: Int | leaves: Int | lands: Int {
  at_once          | 0            | 0           | 0
  next_day         | 1            | 1           | 1
  overnight        | 0            | 0           | 1
  after_midnight   | 0            | 1           | 1
  dated_by_arrival | 1            | 0           | 1
}

test "just the forms that are still to be stamped are needed, after a night crossing too" (
  hops: Hops,
  timings: List<Timing>,
) {
  var tour = small_tour(), stamps = List<Stamp>(), day = 1
  for at, hop in round_trip(hops) {
    timing = timings.get(at) else :at_once
    tour.plan(Crossing { ..hop, date: march(day + timing.planned) })
    stamps.push(Stamp { ..stamps_of(hop)[0], date: march(day + timing.leaves) })
    stamps.push(Stamp { ..stamps_of(hop)[1], date: march(day + timing.lands) })
    day += timing.lands
  }

  for latest, stamp in stamps {
    tour.add_stamp(stamp)
    report = Report.of(tour, stamp.date)

    // Until it has its entry, a crossing whose day has passed needs attention, and takes no forms.
    planned = tour.crossings[latest / 2]
    if stamp.direction is :exit and planned.date < stamp.date {
      expect not report.is_all_clear()
      continue
    }

    for stock in report.stocks.filter(stock => stock.carnet == "B") {
      expect stock.needed == stamps[latest + 1..].count(next => form_of(next) == stock.form)
    }
  }
}

fn form_of(stamp: Stamp) -> Form? {
  match stamp.direction {
    :exit => if stamp.country == "GB" { :exportation } else { :reexportation }
    :entry(_) => if stamp.country == "GB" { :reimportation } else { :importation }
    :settlement(_, _) | :extension(_, _) => none
  }
}

// The crossings are two days apart, and one over the date line lands on the day before it left.
test "a count loses just the forms that were stamped after it, over the date line too" (
  hops: Hops,
  over_date_line: List<Bool>,
) {
  var stamped = small_tour(), stamps = List<Stamp>()
  trip = round_trip(hops)
  for at, hop in trip {
    day = 2 * at + 2
    lands = if over_date_line.get(at) == true { day - 1 } else { day }
    stamps.push(Stamp { ..stamps_of(hop)[0], date: march(day) })
    stamps.push(Stamp { ..stamps_of(hop)[1], date: march(lands) })
  }

  for stamp in stamps { stamped.add_stamp(stamp) }
  for at in 0..trip.size {
    var tour = copy stamped
    for form in Form.all {
      tour.count_forms(FormCount { date: march(2 * at + 2), carnet: "B", form, unused: 20 })
    }

    for stock in Report.of(tour, march(31)).stocks.filter(stock => stock.carnet == "B") {
      expect stock.unused == 20 - stamps[2 * at..].count(stamp => form_of(stamp) == stock.form)
    }
  }
}

test "the forms that are unused are the clerk's" (steps: List<Step>, today: Day) {
  uncounted = build(steps.filter(step => step is not :count(_, _, _, _)))
  lines = clerk_on(today, uncounted).lines
  for day in 16..=today {
    var tour = copy uncounted, used = List<Form?>()
    for form in Form.all {
      tour.count_forms(FormCount { date: march(day), carnet: "A", form, unused: steps.size })
    }

    for position, stamp in tour.stamps {
      is_over_date_line = stamp.date.day == day - 1
        and lines.any(line => line.next_stamp == position and line.exit_day == day)
        and stamp.direction is :entry(_)
      if stamp.carnet == "A" and (day <= stamp.date.day <= today or is_over_date_line) {
        used.push(form_of(stamp))
      }
    }

    for stock in Report.of(tour, march(today)).stocks.filter(stock => stock.carnet == "A") {
      expect stock.unused == steps.size - used.count(form => form == stock.form)
    }
  }
}
