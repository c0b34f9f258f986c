// Which of today's crossings are still to be made, after day trips and night crossings too.
import server/scenarios { CommandResult }
import ./command { carnet_a, expect_on }
import ./samples { crossing, entry, exit, itinerary_from_japan, march, stamps_needed }
import ./tour { Stamp }

test "today's crossings need nothing once they're stamped" {
  stamps = [
    exit(10, "JP", "harp"),
    entry(10, "KR", "harp"),
    exit(10, "KR", "harp"),
    entry(10, "US", "harp"),
  ]
  itinerary = itinerary_from_japan(stamps, [
    crossing(10, "JP", "KR", "harp"),
    crossing(10, "KR", "US", "harp"),
  ])
  expect stamps_needed(itinerary) == [(false, false), (false, false)]
}

// The harp has been to KR and back today.
fn day_trip() -> List<Stamp> {
  [exit(10, "JP", "harp"), entry(10, "KR", "harp"), exit(10, "KR", "harp"), entry(10, "JP", "harp")]
}

test "one day trip doesn't stand for another, today or tomorrow" {
  day = each(10, 11)
  first = [crossing(10, "JP", "KR", "harp"), crossing(10, "KR", "JP", "harp")]
  second = [crossing(day, "JP", "KR", "harp"), crossing(day, "KR", "JP", "harp")]
  expect stamps_needed(itinerary_from_japan(day_trip(), first[..] + second))
    == [(false, false), (false, false), (true, true), (true, true)]
}

test "a day trip is still to come for an item that didn't go, and if it's planned for tomorrow" {
  (day, items) = each((10, "cello harp"), (11, "harp"))
  plan = [crossing(day, "JP", "KR", items), crossing(day, "KR", "JP", items)]
  expect stamps_needed(itinerary_from_japan(day_trip(), plan)) == [(true, true), (true, true)]
}

test "a crossing that's no longer in the plan doesn't stand for the way back" {
  expect stamps_needed(itinerary_from_japan(day_trip()[..2], [crossing(10, "KR", "JP", "harp")]))
    == [(true, true)]
}

test "entering a country from elsewhere doesn't stand for a crossing to it" {
  stamps = day_trip()[..3] + [entry(10, "US", "harp")]
  expect stamps_needed(itinerary_from_japan(stamps, [crossing(10, "US", "KR", "harp")]))
    == [(true, true)]
}

test "a trip to another country doesn't stand for today's crossing" with scenarios {
  tour = carnet_a + """
    items A: cello, harp
    forms 2027-03-01 A: export 1, import 2, reexport 2, reimport 1
    exit 2027-03-01 A GB: all
    entry 2027-03-01 A EU: all
    exit 2027-03-10 A EU: all
    entry 2027-03-10 A NO: all
    plan 2027-03-10 A EU to CH: all
    plan 2027-03-20 A NO to GB: all
    """

  printed = """
    Customs report for 2027-03-10

    Open obligations
    ! NO since 2027-03-10 on carnet A, leave by 2027-12-31: no way out is planned
        cello, harp

    Itinerary
    ! 2027-03-10 EU to CH on carnet A: these will be in NO on carnet A
        cello, harp
    ! 2027-03-20 NO to GB on carnet A: these will be in CH on carnet A
        cello, harp

    Forms
    ! A import: 0 unused, 1 needed, so 1 short from 2027-03-10
    ! A reexport: 1 unused, 2 needed, so 1 short from 2027-03-20
      A reimport: 1 unused, 1 needed

    Lines marked ! need attention.

    """

  expect_on("2027-03-10", tour, CommandResult { exit_code: 1, stdout: printed })
}

test "an exit on an earlier day doesn't stand for today's crossing" with scenarios {
  tour = carnet_a + """
    items A: cello, harp
    forms 2027-03-01 A: export 1, import 2, reexport 2, reimport 1
    exit 2027-03-01 A GB: all
    entry 2027-03-01 A EU: all
    exit 2027-03-08 A EU: all
    plan 2027-03-10 A CH to EU: all
    plan 2027-03-20 A EU to GB: all
    """

  printed = """
    Customs report for 2027-03-10

    Missing stamps
    ! Entry to the next country, after the exit from EU on 2027-03-08
        cello, harp

    Itinerary
    ! 2027-03-10 CH to EU on carnet A: these will be stamped out of EU, and not in anywhere
        cello, harp
      2027-03-20 EU to GB on carnet A: allowed

    Forms
      A import: 1 unused, 1 needed
    ! A reexport: 1 unused, 2 needed, so 1 short from 2027-03-20
      A reimport: 1 unused, 1 needed

    Lines marked ! need attention.

    """

  expect_on("2027-03-10", tour, CommandResult { exit_code: 1, stdout: printed })
}

test "an item on its way back hasn't got past that crossing" with scenarios {
  tour = carnet_a + """
    items A: cello, harp
    forms 2027-03-01 A: export 1, import 2, reexport 2, reimport 1
    exit 2027-03-01 A GB: all
    entry 2027-03-01 A EU: all
    exit 2027-03-10 A EU: all
    entry 2027-03-10 A CH: all
    exit 2027-03-10 A CH: all
    plan 2027-03-10 A CH to EU: all
    plan 2027-03-20 A EU to GB: all
    """

  printed = """
    Customs report for 2027-03-10

    Itinerary
      2027-03-10 CH to EU on carnet A: allowed
      2027-03-20 EU to GB on carnet A: allowed

    Forms
    ! A import: 0 unused, 1 needed, so 1 short from 2027-03-10
    ! A reexport: 0 unused, 1 needed, so 1 short from 2027-03-20
      A reimport: 1 unused, 1 needed

    Lines marked ! need attention.

    """

  expect_on("2027-03-10", tour, CommandResult { exit_code: 1, stdout: printed })
}

test "a day trip back is still to come after a crossing of any length, even an unplanned one" {
  ferry = [exit(each(2, 9), "JP", "harp"), entry(10, "KR", "harp")]
  plan = [crossing(10, "KR", "JP", "harp"), crossing(10, "JP", "KR", "harp")]
  expect stamps_needed(itinerary_from_japan(ferry, plan)) == [(true, true), (true, true)]
}

test "a day trip back is still to come if yesterday's crossing got both its stamps after midnight" {
  plan = [
    crossing(9, "JP", "KR", "harp"),
    crossing(10, "KR", "JP", "harp"),
    crossing(10, "JP", "KR", "harp"),
  ]
  expect stamps_needed(itinerary_from_japan(day_trip()[..2], plan)) == [(true, true), (true, true)]
}

test "an item that made yesterday's crossing can fly straight back ahead of the rest" {
  yesterday = day_trip().map(stamp => Stamp { ..stamp, date: march(9) })
  plan = [
    crossing(9, "JP", "KR", "harp"),
    crossing(10, "KR", "JP", "harp"),
    crossing(10, "JP", "KR", "harp"),
  ]
  expect stamps_needed(itinerary_from_japan(yesterday + day_trip()[..2], plan))
    == [(false, false), (false, false)]
}

test "a cello that flew ahead may come back today, or go on overnight" {
  (day, to) = each((10, "KR"), (9, "US"))
  stamps = [exit(day, "JP", "cello"), entry(10, to, "cello")]
  plan = [crossing(10, "KR", "JP", "cello"), crossing(10, "JP", to, "cello")]
  expect stamps_needed(itinerary_from_japan(stamps, plan)) == [(false, false), (false, false)]
}

test "a day trip after a night ferry is still to be made" with scenarios {
  tour = carnet_a + """
    items A: cello, harp
    forms 2027-03-01 A: export 1, import 2, reexport 2, reimport 1
    exit 2027-03-01 A GB: all
    entry 2027-03-01 A EU: all
    exit 2027-03-08 A EU: all
    entry 2027-03-09 A NO: all
    plan 2027-03-08 A EU to NO: all
    plan 2027-03-09 A NO to EU: all
    plan 2027-03-09 A EU to NO: all
    plan 2027-03-12 A NO to GB: all
    """

  printed = """
    Customs report for 2027-03-09

    Open obligations
      NO since 2027-03-09 on carnet A, leave by 2027-12-31: leaves on 2027-03-09
        cello, harp

    Itinerary
      2027-03-09 NO to EU on carnet A: allowed
      2027-03-09 EU to NO on carnet A: allowed
      2027-03-12 NO to GB on carnet A: allowed

    Forms
    ! A import: 0 unused, 2 needed, so 2 short from 2027-03-09
    ! A reexport: 1 unused, 3 needed, so 2 short from 2027-03-09
      A reimport: 1 unused, 1 needed

    Lines marked ! need attention.

    """

  expect_on("2027-03-09", tour, CommandResult { exit_code: 1, stdout: printed })
}

test "after a night ferry and a day trip's way out, the way back is still to be made"
    with scenarios {
  tour = carnet_a + """
    items A: cello, harp
    forms 2027-03-01 A: export 1, import 4, reexport 4, reimport 1
    exit 2027-03-01 A GB: all
    entry 2027-03-01 A EU: all
    exit 2027-03-08 A EU: all
    entry 2027-03-09 A NO: all
    exit 2027-03-09 A NO: all
    entry 2027-03-09 A EU: all
    plan 2027-03-08 A EU to NO: all
    plan 2027-03-09 A NO to EU: all
    plan 2027-03-09 A EU to NO: all
    plan 2027-03-12 A NO to GB: all
    """

  printed = """
    Customs report for 2027-03-09

    Open obligations
      EU since 2027-03-09 on carnet A, leave by 2027-12-31: leaves on 2027-03-09
        cello, harp

    Itinerary
      2027-03-09 NO to EU on carnet A: already there
      2027-03-09 EU to NO on carnet A: allowed
      2027-03-12 NO to GB on carnet A: allowed

    Forms
      A import: 1 unused, 1 needed
      A reexport: 2 unused, 2 needed
      A reimport: 1 unused, 1 needed

    All clear.

    """

  expect_on("2027-03-09", tour, CommandResult { stdout: printed })
}

test "a day trip needs its forms after a ferry that got both stamps after midnight" with scenarios {
  tour = carnet_a + """
    items A: cello, harp
    forms 2027-03-01 A: export 1, import 3, reexport 4, reimport 1
    plan 2027-03-08 A EU to NO: all
    plan 2027-03-09 A NO to EU: all
    plan 2027-03-09 A EU to NO: all
    plan 2027-03-12 A NO to GB: all
    exit 2027-03-01 A GB: all
    entry 2027-03-01 A EU: all
    exit 2027-03-09 A EU: all
    entry 2027-03-09 A NO: all
    """

  printed = """
    Customs report for 2027-03-09

    Open obligations
      NO since 2027-03-09 on carnet A, leave by 2027-12-31: leaves on 2027-03-09
        cello, harp

    Itinerary
      2027-03-09 NO to EU on carnet A: allowed
      2027-03-09 EU to NO on carnet A: allowed
      2027-03-12 NO to GB on carnet A: allowed

    Forms
    ! A import: 1 unused, 2 needed, so 1 short from 2027-03-09
      A reexport: 3 unused, 3 needed
      A reimport: 1 unused, 1 needed

    Lines marked ! need attention.

    """

  expect_on("2027-03-09", tour, CommandResult { exit_code: 1, stdout: printed })
}
