// Compares whole reports with a plain model, on generated tours. The model goes through the tour a
// day at a time, as a clerk would, and calls none of the library's rules.
import ./generated { Day, Step, build }
import ./report { Report }
import ./samples { form_of, march }
import ./tour { Crossing, Form, FormCount, Stamp, Tour }

fn last_day(carnet: Str) -> Int {
  if carnet == "A" { 20 } else { 31 }
}

// A line in the clerk's register, for one visit. It's crossed out when that's closed.
data Line {
  item: Text,
  country: Text,
  carnet: Text,
  day: Int,
  deadline: Int = 31,
  is_open: Bool = true,
  exit_day: Int? = none,
  lacks_entry: Bool = false,
  is_late: Bool = false,
  is_written_off: Bool = false,
  // The day on which the item next turned up, and that stamp's position in the tour.
  next_day: Int? = none,
  next_stamp: Int? = none,
}

fn Line.is_flagged(self) -> Bool { @is_open and @next_day is not none }

fn Line.is_for(self, item: Str, stamp: Stamp) -> Bool {
  @item == item and @country == stamp.country and (@country == "GB" or @carnet == stamp.carnet)
}

// `outcomes` has each settlement and extension, with the items that it did and didn't apply to.
data Clerk { lines: List<Line>, outcomes: List<(Stamp, List<Text>, List<Text>)> = [] }

fn Clerk.note(edit self, position: Int, stamp: Stamp, item: Str) {
  day = Int(stamp.date.day)
  if stamp.direction is :exit
      and @lines.find_last_where(line => line.is_open and line.is_for(item, stamp)) is some(at) {
    edit line = @lines[at]
    line.is_open = false
    line.exit_day = day
    line.is_late =
      (line.country != "GB" and day > line.deadline) or day > (line.next_day else day) + 1
    return
  }

  for edit line in @lines {
    if line.item == item and line.next_day is none {
      line.next_day = day
      line.next_stamp = position
    }
  }

  visit = Line { item, country: stamp.country, carnet: stamp.carnet, day }
  if stamp.direction is :entry(until) {
    @lines.push(Line { ..visit, deadline: min(until?.day else 31, last_day(stamp.carnet)) })
  } else {
    @lines.push(Line { ..visit, is_open: false, exit_day: day, lacks_entry: true })
  }
}

// Returns false if there's nothing to settle, or to extend.
fn Clerk.apply(edit self, stamp: Stamp, item: Str) -> Bool {
  for edit line in @lines {
    if not line.is_for(item, stamp) { continue }
    if stamp.direction is :extension(until, _) {
      if line.country == "GB" or not line.is_open or line.next_day is not none { continue }
      line.deadline = min(until.day, last_day(line.carnet))
      return true
    }

    if stamp.direction is :settlement(:cleared, _) {
      if not (line.is_late or line.lacks_entry or line.is_flagged()) { continue }
      line.is_late = false
      line.lacks_entry = false
    } else {
      if line.next_day is not none or line.is_written_off { continue }
      line.is_written_off = true
    }

    line.is_open = false
    return true
  }

  false
}

fn clerk_on(today: Int, tour: Tour) -> Clerk {
  var clerk = Clerk {
    lines: tour.homes.keys().map(item => Line { item, country: "GB", carnet: "", day: 0 }),
  }

  for day in 1..=today {
    for position, stamp in tour.stamps {
      if stamp.date.day != day { continue }
      if stamp.direction is :settlement(_, _) | :extension(_, _) {
        var applied_to = List<Text>(), not_applied_to = List<Text>()
        for item in stamp.items {
          if clerk.apply(stamp, item) { applied_to.push(item) } else { not_applied_to.push(item) }
        }

        clerk.outcomes.push((stamp, applied_to, not_applied_to))
      } else {
        for item in stamp.items { clerk.note(position, stamp, item) }
      }
    }
  }

  clerk
}

test "obligations and missing stamps are the clerk's" (steps: List<Step>, today: Day) {
  tour = build(steps)
  report = Report.of(tour, march(today))
  clerk = clerk_on(today, tour)

  reported = report.open_entries.map(open => {
    owed = open.obligation
    (owed.item, "{open.country}", open.carnet, Int(owed.deadline.day), owed.seen_next is not none)
  })

  expect reported.sorted()
    == clerk.lines
      .filter(line => line.is_open and line.country != "GB")
      .map(line => (line.item, line.country, line.carnet, line.deadline, line.is_flagged()))
      .sorted()

  var exits = List<(Text, Text)>(), entries = List<(Text, Text)>()
  for missing in report.missing_stamps {
    if missing.gap is :exit(country, _) { exits.push((missing.item, country)) }
    if missing.gap is :entry(before) { entries.push((missing.item, before.country)) }
  }

  flagged = clerk.lines.filter(line => line.is_flagged()).map(line => (line.item, line.country))
  lacking = clerk.lines.filter(line => line.lacks_entry).map(line => (line.item, line.country))
  expect exits.sorted() == flagged.sorted() and entries.sorted() == lacking.sorted()
}

test "settlements and extensions, and the late exits that they leave, are the clerk's" (
  steps: List<Step>,
  today: Day,
) {
  tour = build(steps)
  report = Report.of(tour, march(today))
  clerk = clerk_on(today, tour)
  expect report.settlements.map(found => (found.stamp, found.applied_to, found.not_applied_to))
    == clerk.outcomes
  expect Set.of(report.late_exits.map(late => "{late.item} {late.exit.country}"))
    == Set.of(clerk.lines.filter(line => line.is_late).map(line => "{line.item} {line.country}"))
}

test "what the clerk has off the tour is expected nowhere" (steps: List<Step>, today: Day) {
  tour = build(steps)
  report = Report.of(tour, march(today))
  off = clerk_on(today, tour).lines
    .filter(line => line.is_written_off and line.next_day is none)
    .map(line => line.item)

  expect not report.missing_stamps.any(
    missing => missing.gap is :arrival(_) and off.has(missing.item)
  )
  expect not report.ending_abroad.any(end => off.has(end.item))
  for leg in report.legs {
    expect not leg.misplaced.any(wrong => off.has(wrong.item))
    expect leg.has_nothing_to_carry
      == (not leg.is_refused and leg.crossing.items.all(item => off.has(item)))
    expect not (leg.has_nothing_to_carry and (leg.needs_entry_stamp or leg.needs_exit_stamp))
  }
}

fn is_accounted_for(
  item: Str,
  planned: Crossing,
  earlier: [Crossing],
  tour: Tour,
  today: Int,
) -> Bool {
  day = planned.date.day
  set_out = earlier.any(other => other.from == planned.to and other.items.has(item))
  was_there = clerk_on(day - 1, tour).lines.any(line => {
    line.item == item
      and line.country == planned.to
      and line.exit_day is none
      and line.next_day is none
  })

  was_lost = clerk_on(today, tour).lines.any(line => {
    line.item == item and line.is_written_off and line.day < day < (line.next_day else 32)
  })

  (was_there and not set_out) or was_lost or tour.stamps.any(stamp => {
    (stamp.date.day == day or stamp.date.day == day + 1)
      and stamp.direction is :entry(_)
      and stamp.country == planned.to
      and stamp.items.has(item)
  })
}

test "the crossings that lack a stamp are the clerk's" (steps: List<Step>, today: Day) {
  tour = build(steps)
  var expected = List<(Crossing, List<Text>)>()
  for day in 1..today {
    plan = tour.crossings.filter(planned => planned.date.day == day)
    for at, planned in plan {
      items = planned.items.keys()
        .filter(item => not is_accounted_for(item, planned, plan[..at], tour, today))
      if not items.is_empty() { expected.push((planned, items)) }
    }
  }

  report = Report.of(tour, march(today))
  expect report.unstamped.map(listed => (listed.crossing, listed.items)) == expected
}

test "the forms that are unused are the clerk's" (steps: List<Step>, today: Day) {
  uncounted = build(steps.filter(step => step is not :count(_, _, _, _)))
  lines = clerk_on(today, uncounted).lines
  for day in 16..=today {
    var tour = copy uncounted, used = List<Form?>()
    for form in Form.all {
      tour.count_forms(FormCount { date: march(day), carnet: "A", form, unused: steps.size })
    }

    for position, stamp in tour.stamps {
      is_over_date_line = stamp.date.day == day - 1
        and lines.any(line => line.next_stamp == position and line.exit_day == day)
        and stamp.direction is :entry(_)
      if stamp.carnet == "A" and (day <= stamp.date.day <= today or is_over_date_line) {
        used.push(form_of(stamp))
      }
    }

    for stock in Report.of(tour, march(today)).stocks.filter(stock => stock.carnet == "A") {
      expect stock.unused == steps.size - used.count(form => form == stock.form)
    }
  }
}
