import server/scenarios { CommandResult }
import ./command { carnet_a, expect_on }
import ./samples { crossing, entry, everything, exit, extended, march, report_in_japan, tour_with }

test "a tour that's planned to get home in time is all clear" {
  report = report_in_japan([], [crossing(15, "JP", "GB", everything)])
  expect report.is_all_clear()
  expect report.open_entries.map(open => open.departure) == [march(15), march(15), march(15)]
}

test "a tour that leaves after the deadline, or not at all, isn't all clear" {
  expect not report_in_japan([], [crossing(16, "JP", "GB", everything)]).is_all_clear()
  expect not report_in_japan([], [crossing(15, "JP", "GB", "cello harp")]).is_all_clear()
  expect not report_in_japan([], [crossing(15, "JP", "GB", everything)], today: 16).is_all_clear()
}

test "a refused crossing is no way out" {
  report = report_in_japan([], [crossing(21, "JP", "GB", everything)])
  expect report.legs[0].is_refused and report.open_entries.all(open => open.departure is none)
}

test "a day trip that's over is no way out of the country that it came back to" {
  report = report_in_japan(
    [
      exit(10, "JP", everything),
      entry(10, "KR", everything),
      exit(10, "KR", everything),
      entry(10, "JP", everything, until: 12),
    ],
    [
      crossing(10, "JP", "KR", everything),
      crossing(10, "KR", "JP", everything),
      crossing(15, "JP", "GB", everything),
    ],
  )

  expect report.open_entries.map(open => open.departure) == [march(15), march(15), march(15)]
  expect report.stocks[..4].map(stock => stock.needed) == [0, 0, 1, 1]
  expect not report.is_all_clear()
}

test "a cello that flew ahead can go on with the rest on the day that they catch up" {
  report = report_in_japan(
    [
      exit(8, "JP", "cello"),
      entry(8, "US", "cello"),
      exit(10, "JP", "harp tuba"),
      entry(10, "US", "harp tuba"),
      exit(10, "US", everything),
      entry(10, "CA", everything),
    ],
    [
      crossing(10, "JP", "US", everything),
      crossing(10, "US", "CA", everything),
      crossing(15, "CA", "GB", everything),
    ],
  )

  expect report.is_all_clear()
}

test "no plan clears the flag on an item that was seen in a new country" {
  report = report_in_japan(
    [exit(8, "JP", "cello harp"), entry(8, "US", everything)],
    [crossing(12, "US", "JP", everything), crossing(14, "JP", "GB", everything)],
  )

  flagged = report.open_entries[0]
  expect flagged.obligation.item == "tuba" and flagged.country == "JP" and flagged.departure is none
  expect report.missing_stamps.map(missing => missing.item) == ["tuba"]
}

test "the first of two visits stays flagged when only the second is stamped out" {
  report = report_in_japan(
    [entry(3, "US", "harp"), exit(4, "US", "harp"), entry(4, "JP", "harp"), exit(5, "JP", "harp")],
    [],
  )

  [open] =
    report.open_entries.filter(open => open.obligation.item == "harp") else panic("one is open")
  expect open.country == "JP" and open.entered == march(1)
  expect open.obligation.seen_next?.date == march(3)
}

test "an item that's seen in a new country only by an exit stamp is flagged in the old one" {
  report = report_in_japan([exit(5, "US", "harp")], [])
  flagged = report.open_entries.filter(open => open.obligation.seen_next?.country == "US")
  expect flagged.map(open => "{open.obligation.item} in {open.country}") == ["harp in JP"]
}

test "an item between borders is missing a stamp unless the plan has it arriving" {
  in_the_air = [exit(10, "JP", everything)]
  expect report_in_japan(in_the_air, [crossing(11, "JP", "GB", everything)]).is_all_clear()
  expect report_in_japan(in_the_air, []).missing_stamps.size == 3
}

test "an itinerary has to bring everything home" {
  report = report_in_japan(
    [],
    [crossing(12, "JP", "US", everything), crossing(14, "US", "GB", "cello harp")],
  )
  expect report.ending_abroad
    == [EndsAbroad { item: "tuba", carnet: "A", country: "US", expires: march(20) }]
  expect not report.is_all_clear()
}

test "a stamp dated after today is set aside, and pointed out" {
  report = report_in_japan([exit(11, "JP", "harp")], [crossing(15, "JP", "GB", everything)])
  expect report.open_entries.size == 3 and report.future_stamps.size == 1
  expect not report.is_all_clear()
}

test "each carnet's own home decides what's owed and which forms are needed" {
  var tour = tour_with([], [crossing(12, "GB", "US", "harp")])
  tour.add_carnet("C", "US", march(31))
  tour.add_item("C", "banjo")
  tour.add_stamp(exit(1, "US", "banjo", on: "C"))
  tour.add_stamp(entry(1, "GB", "banjo", on: "C"))
  tour.plan(crossing(12, "GB", "US", "banjo", on: "C"))

  report = Report.of(tour, march(10))
  expect report.open_entries.map(open => "{open.obligation.item} in {open.country}")
    == ["banjo in GB"]
  expect report.ending_abroad.map(end => end.item) == ["harp"]
  expect report.stocks
      .filter(stock => stock.needed > 0)
      .map(stock => "{stock.carnet} {stock.form.word}")
    == ["A export", "A import", "C reexport", "C reimport"]
}

test "the first and last dates that there are give a report" {
  first = Date.of(0, 1, 1) else panic("that's a date")
  last = Date.of(9999, 12, 31) else panic("that's a date")
  report = Report.of(
    tour_with([
      Stamp { ..entry(1, "JP", "harp"), date: first },
      Stamp { ..entry(1, "US", "harp"), date: first, direction: :entry(last) },
      Stamp { ..exit(1, "JP", "harp"), date: last },
    ]),
    last,
  )

  expect report.open_entries.map(open => open.obligation.deadline) == [march(20)]
  expect report.late_exits.size == 2 and not report.is_all_clear()
}

test "an extension isn't all clear if it's dated after today, or finds nothing for an item" {
  ahead = [exit(2, "JP", "cello"), entry(2, "GB", "cello")]
  plan = [crossing(15, "JP", "GB", everything)]
  expect report_in_japan(ahead + [extended(10, "JP", "harp", until: 18)], plan).is_all_clear()
  expect not report_in_japan(ahead + [extended(11, "JP", "harp", until: 18)], plan).is_all_clear()
  expect not report_in_japan(ahead + [extended(10, "JP", "harp cello", until: 18)], plan)
    .is_all_clear()
}

test "a mistyped year and a count that's too low are both pointed out" with scenarios {
  tour = carnet_a + """
    items A: cello
    forms 2027-03-01 A: export 0, import 1, reexport 1, reimport 1
    exit 2027-03-01 A GB: all
    entry 2027-03-01 A EU: all
    exit 2028-03-09 A EU: all
    plan 2027-03-20 A EU to GB: all
    """

  printed = """
    Customs report for 2027-03-10

    Open obligations
      EU since 2027-03-01 on carnet A, leave by 2027-12-31: leaves on 2027-03-20
        cello

    Stamps dated after today, which aren't counted
    ! 2028-03-09 exit from EU on carnet A
        cello

    Itinerary
      2027-03-20 EU to GB on carnet A: allowed

    Forms
    ! A export: more were stamped than counted, so recount
      A reexport: 1 unused, 1 needed
      A reimport: 1 unused, 1 needed

    Lines marked ! need attention.

    """

  expect_on("2027-03-10", tour, CommandResult { exit_code: 1, stdout: printed })
}

test "carnets with different homes are reported side by side" with scenarios {
  tour = carnet_a + """
    items A: harp
    carnet C home US expires 2027-06-30
    items C: banjo
    forms 2027-03-01 A: import 1, reexport 2, reimport 1
    forms 2027-03-01 C: export 1, import 1, reexport 1, reimport 1
    exit 2027-03-01 C US: all
    entry 2027-03-02 C GB: all
    plan 2027-03-12 C GB to US: all
    plan 2027-03-14 A EU to US: all
    plan 2027-03-20 A US to GB: all
    """

  printed = """
    Customs report for 2027-03-10

    Open obligations
      GB since 2027-03-02 on carnet C, leave by 2027-06-30: leaves on 2027-03-12
        banjo

    Itinerary
      2027-03-12 GB to US on carnet C: allowed
    ! 2027-03-14 EU to US on carnet A: these will be at home in GB
        harp
      2027-03-20 US to GB on carnet A: allowed

    Forms
      A import: 1 unused, 1 needed
      A reexport: 2 unused, 2 needed
      A reimport: 1 unused, 1 needed
      C reexport: 1 unused, 1 needed
      C reimport: 1 unused, 1 needed

    Lines marked ! need attention.

    """

  expect_on("2027-03-10", tour, CommandResult { exit_code: 1, stdout: printed })
}
