import ./generated { Day, Step, build }
import ./journal
import ./samples { cleared, crossing, entry, exit, extended, march, tour_with, writeoff }

// Returns the lines that are marked as problems on 10 March.
fn problems(lines: [Str]) -> List<Text> {
  goods = "carnet A home GB expires 2027-03-20\nitems A: cello, harp, tuba\n"
  text = report_text(Report.of(journal.parse(goods + lines.join("\n")), march(10)))
  text.lines().filter_map(line => line.strip_prefix("! ").map(rest => "{rest}"))
}

test "an item that's left behind and overdue" {
  lines = [
    "exit 2027-03-01 A GB: all",
    "entry 2027-03-01 A JP until 2027-03-09: all",
    "exit 2027-03-10 A JP: all except tuba",
  ]

  expect problems(lines) == [
    "JP since 2027-03-01 on carnet A, OVERDUE since 2027-03-09: left behind by the rest, and no way out is planned",
    "Entry to the next country, after the exit from JP on 2027-03-10",
    "Exit from JP on 2027-03-10, after the deadline of 2027-03-09",
  ]
}

test "stamps that are missing, out of order or in the future" {
  lines = [
    "forms 2027-03-01 A: export 0",
    "exit 2027-03-02 A JP: harp",
    "exit 2027-03-05 A GB: harp",
    "entry 2027-03-11 A GB: harp",
  ]

  expect problems(lines) == [
    "Entry to JP, before the exit on 2027-03-02",
    "Entry to the next country, after the exit from JP on 2027-03-02",
    "Exit from GB on 2027-03-05, after being seen in JP on 2027-03-02",
    "2027-03-11 entry to GB on carnet A",
    "A export: more were stamped than counted, so recount",
  ]
}

test "items that won't be at the border" {
  lines = [
    "forms 2027-03-10 A: import 1, reexport 1",
    "exit 2027-03-01 A GB: harp, tuba",
    "entry 2027-03-01 A KR: harp",
    "plan 2027-03-12 A JP to US: all",
  ]

  expect problems(lines).filter_map(line => line.strip_prefix("2027-03-12 JP to US on carnet A: "))
    == [
      "these will be at home in GB",
      "these will be in KR on carnet A",
      "these will be stamped out of GB, and not in anywhere",
    ]
}

test "a name can't send the terminal an escape" {
  tour = journal.parse(
    "carnet A\u{1b} home GB expires 2027-03-20\nitems A\u{1b}: \u{1b}[2J\nentry 2027-03-01 A\u{1b} JP: all"
  )
  text = report_text(Report.of(tour, march(10)))
  expect text.contains("\u{fffd}[2J") and not text.contains("\u{1b}")
}

// Cuts a line down to its dates, numbers and words in capitals, which include countries and
// carnets.
fn figures(line: Str) -> Text {
  line.words()
    .map(word => word.trim_chars(punctuation))
    .filter(word => word == word.upper_ascii())
    .join(" ")
}

const punctuation = ascii_set(",:")

// Returns a section's findings, each with its mark and its figures, and once for each of its items.
fn findings(text: Str, title: Str) -> Set<Text> {
  var found = Set<Text>()
  section = text.split_text("\n\n").first_where(part => part.starts_with(title)) else return found
  lines = section.lines()
  for at in 1..lines.size {
    if lines[at].starts_with("    ") { continue }
    if lines.get(at + 1) is some(items) and items.starts_with("    ") {
      for item in items.trim().split_text(", ") { found.add("{figures(lines[at])} {item}") }
    } else {
      found.add(figures(lines[at]))
    }
  }

  found
}

fn seen_figures(seen: Sighting) -> Text { "{seen.country} {seen.date}" }

test "each obligation is printed with its own deadline and outlook" (
  steps: List<Step>,
  today: Day,
) {
  report = Report.of(build(steps), march(today))
  expected = report.open_entries.map(open => {
    owed = open.obligation
    mark = if open.is_on_course() { "" } else { "! " }
    overdue = if owed.deadline.day < today { "OVERDUE " } else { "" }
    seen = owed.seen_next.map(next => "{seen_figures(next)} ") else ""
    departure = open.departure.map(date => "{date} ") else ""
    "{mark}{open.country} {open.entered} {open.carnet} {overdue}{owed.deadline} {seen}{departure}{owed.item}"
  })

  expect findings(report_text(report), "Open obligations") == Set.of(expected)
}

test "each stamp that's missing, late or in the future is printed" (steps: List<Step>, today: Day) {
  report = Report.of(build(steps), march(today))
  text = report_text(report)
  missing = report.missing_stamps.map(stamp => match stamp.gap {
    :exit(country, seen) => "! {country} {seen_figures(seen)} {stamp.item}"
    :entry(left) | :arrival(left) => "! {seen_figures(left)} {stamp.item}"
  })

  late = report.late_exits.map(found => match found.reason {
    :past_deadline(deadline) => "! {seen_figures(found.exit)} {deadline} {found.item}"
    :after_next_stamp(seen) => "! {seen_figures(found.exit)} {seen_figures(seen)} {found.item}"
  })

  future = report.future_stamps.flat_map(stamp => {
    stamp.items.map(item => "! {stamp.date} {stamp.country} {stamp.carnet} {item}")
  })

  expect findings(text, "Missing stamps") == Set.of(missing)
  expect findings(text, "Late exits") == Set.of(late)
  expect findings(text, "Stamps dated after today") == Set.of(future)
}

test "each crossing is printed with what will come of it" (steps: List<Step>, today: Day) {
  tour = build(steps)
  report = Report.of(tour, march(today))
  var expected = Set<Text>()
  for listed in report.unstamped {
    planned = listed.crossing
    for item in listed.items {
      expected.add("! {planned.date} {planned.from} {planned.to} {planned.carnet} {item}")
    }
  }

  for leg in report.legs {
    route = "{leg.crossing.date} {leg.crossing.from} {leg.crossing.to} {leg.crossing.carnet}"
    if leg.is_refused {
      expected.add("! {route} REFUSED")
    } else if leg.misplaced.is_empty() {
      expected.add(route)
    }

    for wrong in leg.misplaced {
      expected.add(match wrong.place {
        :home(country) | :left(country) => "! {route} {country} {wrong.item}"
        :abroad(country, carnet) => "! {route} {country} {carnet} {wrong.item}"
        :off_tour => panic("no crossing expects an item that's off the tour")
      })
    }
  }

  for end in report.ending_abroad {
    expected.add("! {end.country} {end.carnet} {tour.carnets[end.carnet].expires} {end.item}")
  }

  expect findings(report_text(report), "Itinerary") == expected
}

test "every crossing has lines of its own, in the plan's order" (steps: List<Step>, today: Day) {
  report = Report.of(build(steps), march(today))

  // A crossing has a line for each wrong place that its items will be in, or else just one.
  to_come = report.legs.flat_map(leg => {
    List.filled(max(Set.of(leg.misplaced.map(wrong => "{wrong.place}")).size, 1), leg.crossing)
  })

  expected = (report.unstamped.map(listed => listed.crossing) + to_come).map(planned => {
    "{planned.date} {planned.from} to {planned.to} on carnet {planned.carnet}"
  })

  (_, rest) = report_text(report).cut_text("\nItinerary\n")
  (printed, _) = (rest else "").cut_text("\n\n")
  routes =
    printed.lines().filter(line => line.contains(" to ")).map(line => "{line[2..].cut(':').0}")
  expect routes == expected
}

test "each count that isn't used is printed, and each kind of form that's there or needed" (
  steps: List<Step>,
  today: Day,
) {
  report = Report.of(build(steps), march(today))
  var expected = List<Text>()
  for step in steps {
    if step is :count(day, book, _, _) and day > today {
      expected.push_unique(
        "! {book.title}: the count of {march(day)} is dated after today, and isn't used"
      )
    }
  }

  for stock in report.stocks {
    name = "{stock.carnet} {stock.form.word}"
    balance = "{name}: {stock.unused} unused, {stock.needed} needed"
    if stock.needs_recount {
      expected.push("! {name}: more were stamped than counted, so recount")
    }

    if stock.runs_out is some(date) {
      expected.push("! {balance}, so {stock.needed - stock.unused} short from {date}")
    } else if stock.unused + stock.needed > 0 {
      expected.push("  {balance}")
    }
  }

  (_, rest) = report_text(report).cut_text("\nForms\n")
  (printed, _) = (rest else "").cut_text("\n\n")
  expect printed.lines().map(line => "{line}") == expected
}

test "an outlook and a crossing say in words whether all is well" {
  tour = journal.parse("""
    carnet A home GB expires 2027-03-20
    items A: cello, harp
    exit 2027-03-01 A GB: all
    entry 2027-03-01 A JP until 2027-03-10: all
    plan 2027-03-10 A GB to JP: harp
    plan 2027-03-10 A JP to GB: cello
    plan 2027-03-11 A JP to GB: harp
    """)

  text = report_text(Report.of(tour, march(10)))
  expect text.contains("leave by 2027-03-10: leaves on 2027-03-10\n    cello\n")
  expect text.contains("leave by 2027-03-10: leaves too late, on 2027-03-11\n    harp\n")
  expect text.contains("GB to JP on carnet A: already there\n")
  expect text.contains("2027-03-10 JP to GB on carnet A: allowed\n")
}

test "a border that's crossed twice in a day is printed twice" {
  there = crossing(12, "GB", "EU", "harp")
  tour = tour_with([], [there, crossing(12, "EU", "GB", "harp"), there])
  expect report_text(Report.of(tour, march(10))).contains("""
    Itinerary
      2027-03-12 GB to EU on carnet A: allowed
      2027-03-12 EU to GB on carnet A: allowed
      2027-03-12 GB to EU on carnet A: allowed

    """)
}

test "an unstamped border that's planned twice in a day is printed twice, with each one's items" {
  tour = tour_with([], [crossing(5, "GB", "EU", "tuba harp"), crossing(5, "GB", "EU", "cello")])
  expect report_text(Report.of(tour, march(10))).contains("""
    Itinerary
    ! 2027-03-05 GB to EU on carnet A: its day has passed, with no entry stamp
        tuba, harp
    ! 2027-03-05 GB to EU on carnet A: its day has passed, with no entry stamp
        cello

    """)
}

test "an exit that's dated after today is called an exit" {
  expect problems(["exit 2027-03-11 A GB: harp"]) == ["2027-03-11 exit from GB on carnet A"]
}

test "a trail shows an entry that's missing" {
  past = History.of(tour_with([exit(2, "JP", "harp")]), march(10))
  expect trail_text(past, "harp") == """
    Country  Entry    Exit
    GB       (home)   MISSING
    JP       MISSING  2027-03-02 on A

    """
}

test "each settlement has its own lines, by date and then as written, after the late exits" {
  tour = tour_with([
    writeoff(12, "JP", "tuba harp"),
    cleared(11, "JP", "harp"),
    cleared(11, "JP", "cello"),
    entry(11, "US", "cello"),
    writeoff(6, "JP", "cello"),
    cleared(6, "GB", "tuba"),
    cleared(6, "GB", "tuba harp cello"),
    cleared(2, "JP", "tuba cello", on: "B"),
    entry(1, "JP", "cello harp tuba", until: 2),
    exit(3, "JP", "cello"),
  ])

  expect report_text(Report.of(tour, march(10))).contains("""
    Late exits
    ! Exit from JP on 2027-03-03, after the deadline of 2027-03-02
        cello

    Settlements
    ! 2027-03-02 JP on carnet B, ref C-1: nothing to settle
        tuba, cello
      2027-03-06 JP on carnet A, ref D-1: written off
        cello
      2027-03-06 GB on carnet A, ref C-1: cleared
        tuba
      2027-03-06 GB on carnet A, ref C-1: cleared
        harp, cello
    ! 2027-03-06 GB on carnet A, ref C-1: nothing to settle
        tuba
    ! 2027-03-11 JP on carnet A, ref C-1: dated after today, and isn't used
        harp
    ! 2027-03-11 JP on carnet A, ref C-1: dated after today, and isn't used
        cello
    ! 2027-03-12 JP on carnet A, ref D-1: dated after today, and isn't used
        tuba, harp

    Stamps dated after today, which aren't counted
    ! 2027-03-11 entry to US on carnet A
        cello

    Lines marked
    """)
}

test "a trail shows a settlement only in place of what it settled" {
  tour = tour_with([
    writeoff(1, "GB", "harp"),
    exit(2, "JP", "harp"),
    writeoff(3, "JP", "harp"),
    entry(4, "US", "harp", until: 4),
    exit(5, "US", "harp"),
    cleared(6, "US", "harp"),
    exit(7, "CA", "harp"),
    writeoff(8, "CA", "harp"),
    cleared(9, "CA", "harp"),
  ])

  expect trail_text(History.of(tour, march(10)), "harp") == """
    Country  Entry               Exit
    GB       (home)              written off 2027-03-01
    JP       MISSING             2027-03-02 on A
    US       2027-03-04 on A     2027-03-05 on A
    CA       cleared 2027-03-09  2027-03-07 on A

    """
}

test "extensions are listed among the settlements, in the same order" {
  tour = tour_with([
    cleared(12, "JP", "harp"),
    extended(11, "JP", "harp", until: 19),
    entry(1, "JP", "cello harp"),
    extended(6, "JP", "tuba harp cello", until: 15),
    writeoff(6, "JP", "cello"),
    extended(6, "JP", "harp", until: 15),
  ])

  expect report_text(Report.of(tour, march(10))).contains("""
    Settlements
      2027-03-06 JP on carnet A, ref E-1: extended to 2027-03-15
        harp, cello
    ! 2027-03-06 JP on carnet A, ref E-1: nothing to extend
        tuba
      2027-03-06 JP on carnet A, ref D-1: written off
        cello
      2027-03-06 JP on carnet A, ref E-1: extended to 2027-03-15
        harp
    ! 2027-03-11 JP on carnet A, ref E-1: dated after today, and isn't used
        harp
    ! 2027-03-12 JP on carnet A, ref C-1: dated after today, and isn't used
        harp

    Lines marked
    """)
}

test "a trail doesn't show an extension" {
  stamps = [entry(1, "JP", "harp"), extended(2, "JP", "harp", until: 9)]
  expect trail_text(History.of(tour_with(stamps), march(10)), "harp")
    == trail_text(History.of(tour_with(stamps[..1]), march(10)), "harp")
}

test "an extension's line gives the real deadline, and the expiry only if that cuts it short" {
  (book, expires) = each(("A", 20), ("B", 31))
  (day, until) = (each(18, 21), each(18..=23))
  if until < day { return }
  tour = tour_with([
    entry(1, "JP", "harp", on: book),
    extended(day, "JP", "harp tuba", until, on: book),
    extended(23, "JP", "harp", until: 30, on: book),
  ])

  report = Report.of(tour, march(22))
  deadline = report.open_entries[0].obligation.deadline
  warning = if until > expires { ", but the carnet expires on {deadline}" } else { "" }
  expect report_text(report).contains("""
    Settlements
      {march(day)} JP on carnet {book}, ref E-1: extended to {march(until)}{warning}
        harp
    ! {march(day)} JP on carnet {book}, ref E-1: nothing to extend
        tuba
    ! 2027-03-23 JP on carnet {book}, ref E-1: dated after today, and isn't used
        harp
    """)
}
