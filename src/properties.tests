// What has to hold of the report on any generated tour, however faulty. These need no model, since
// they set a report against itself, or against the report on a slightly different tour.
import ./generated { Day, Step, build }
import ./printing
import ./report { Report }
import ./samples { march }
import ./tour { Stamp }

test "the nearest deadline comes first" (steps: List<Step>, today: Day) {
  expect Report.of(build(steps), march(today)).open_entries
    .map(open => open.obligation.deadline)
    .is_sorted()
}

test "a line is marked just if the report isn't all clear" (steps: List<Step>, today: Day) {
  report = Report.of(build(steps), march(today))
  expect printing.report_text(report).contains("\n! ") == not report.is_all_clear()
}

test "a settlement or an extension changes nothing for the items that it doesn't apply to" (
  steps: List<Step>,
  today: Day,
) {
  report = Report.of(build(steps), march(today))
  var tour = build(steps.filter(step => step is :plan(_, _, _, _, _) | :count(_, _, _, _)))
  var outcomes = report.settlements
  for stamp in report.past.stamps + report.future_stamps {
    items = if stamp.crosses_border() { stamp.items } else { Set.of(outcomes.remove(0).applied_to) }
    if not items.is_empty() { tour.add_stamp(Stamp { ..stamp, items }) }
  }

  expect printing.report_text(Report { ..report, settlements: [], future_settlements: [] })
    == printing.report_text(Report { ..Report.of(tour, march(today)), settlements: [] })
}

test "an extension takes no form, and closes and moves nothing" (steps: List<Step>, today: Day) {
  // Which visit is cleared depends on which exits were late, and so on the deadlines.
  uncleared = steps.filter(step => step is not :clear(_, _, _, _))
  unextended = uncleared.filter(step => step is not :extend(_, _, _, _, _))
  report = Report.of(build(uncleared), march(today))
  plain = Report.of(build(unextended), march(today))

  expect report.stocks == plain.stocks and report.missing_stamps == plain.missing_stamps
  expect report.legs == plain.legs and report.unstamped == plain.unstamped
  expect outlooks(report) == outlooks(plain)
  for found in report.past.items {
    expect printing.trail_text(report.past, found.item)
      == printing.trail_text(plain.past, found.item)
  }
}

fn outlooks(report: Report) -> List<(Text, Text, Int, Bool)> {
  report.open_entries
    .map(open => {
      (open.obligation.item, "{open.country}", Int(open.departure?.day else 0), open.is_left_behind)
    })
    .sorted()
}

test "a crossing whose day has passed changes no other finding, unless one landed today" (
  steps: List<Step>,
  today: Day,
) {
  entered = steps.filter_map(step => if step is :stamp_in(day, land, _, _, _) and day == today {
    land
  } else {
    none
  })

  landed = entered.filter(
    land => steps.any(step => step is :plan(day, _, to, _, _) and day == today - 1 and to == land)
  )

  // Yesterday's crossings, and any out of that country, tell a late landing from flying ahead.
  kept = steps.filter(step => {
    :plan(day, from, _, _, _) = step else return true
    day >= today or (day == today - 1 and not landed.is_empty()) or landed.has(from)
  })

  expect Report { ..Report.of(build(steps), march(today)), unstamped: [] }
    == Report { ..Report.of(build(kept), march(today)), unstamped: [] }
}
