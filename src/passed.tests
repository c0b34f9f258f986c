import server/scenarios { CommandResult }
import ./command { carnet_a, expect_on }
import ./samples { cleared, crossing, entry, exit, march, tour_with, writeoff }

// Returns the items that lack a stamp for this crossing on 31 March.
fn lacking(planned: Crossing, stamps: [Stamp]) -> List<Text> {
  tour = tour_with(stamps, [planned])
  unstamped_crossings(tour, History.of(tour, march(31)), march(31)).flat_map(listed => listed.items)
}

fn to_japan() -> Crossing { crossing(5, "GB", "JP", "harp") }

test "an entry on a passed crossing's day or the next answers for it, on any carnet" {
  expect lacking(to_japan(), [entry(each(5, 6), "JP", "harp", on: each("A", "B"))]).is_empty()
}

test "no exit, other entry or later entry answers for a passed crossing" {
  stamp = each(
    exit(5, "GB", "harp"),
    exit(5, "JP", "harp"),
    entry(5, "US", "harp"),
    entry(5, "JP", "cello"),
    entry(7, "JP", "harp"),
  )

  expect lacking(to_japan(), [stamp]) == ["harp"]
}

test "an item that flew ahead has to be there still, as the day begins" {
  ahead = entry(2, "JP", "harp", on: "B")
  expect lacking(to_japan(), [ahead, exit(5, "JP", "harp", on: "B")]).is_empty()
  expect lacking(to_japan(), [ahead, exit(4, "JP", "harp", on: "B")]) == ["harp"]
  expect lacking(to_japan(), [ahead, entry(4, "US", "harp")]) == ["harp"]
}

test "an item at home needs no entry for a passed crossing home, unless it was stamped out" {
  way_home = crossing(5, "JP", "GB", "harp tuba")
  expect lacking(way_home, [exit(4, "GB", "tuba")]) == ["tuba"]
}

test "a crossing lacks its stamp even if its carnet had expired" {
  expect lacking(crossing(25, "GB", "JP", "harp"), []) == ["harp"]
}

test "today's crossing doesn't lack its stamp yet" {
  expect lacking(crossing(31, "GB", "JP", "harp"), []).is_empty()
}

test "the day after the last of February is the first of March" {
  date = Date.of(2027, 2, 28) else panic("that's a date")
  expect lacking(Crossing { ..to_japan(), date }, [entry(1, "JP", "harp")]).is_empty()
}

test "a write-off excuses the crossings between the days on which the item turned up" {
  stamps = [entry(3, "JP", "harp"), writeoff(each(3, 6, 9), "JP", "harp")]
  day = each(2..=10)
  planned = crossing(day, "JP", "US", "harp")
  expect lacking(planned, stamps).is_empty() == (3 < day)
  expect lacking(planned, stamps + [entry(9, "CA", "harp")]).is_empty() == (3 < day < 9)
}

test "a write-off excuses every passed crossing if the item never left home" {
  expect lacking(to_japan(), [writeoff(9, "GB", "harp")]).is_empty()
}

test "nothing is excused by being cleared, or by a write-off that found nothing" {
  settlement = each(cleared(9, "GB", "harp"), cleared(9, "JP", "harp"), writeoff(5, "JP", "harp"))
  expect lacking(to_japan(), [exit(8, "JP", "harp"), settlement]) == ["harp"]
}

test "a write-off doesn't stamp the item out of a crossing's destination" {
  stamps = [entry(2, "JP", "harp"), writeoff(3, "JP", "harp"), entry(5, "US", "harp")]
  expect lacking(to_japan(), stamps).is_empty()
}

// Returns the items that lack a stamp for the way home from JP, on 31 March.
fn not_home(plan: [Crossing], stamps: [Stamp] = []) -> List<Text> {
  tour = tour_with(stamps, plan)
  unstamped_crossings(tour, History.of(tour, march(31)), march(31))
    .filter(listed => listed.crossing.to == "GB")
    .flat_map(listed => listed.items)
}

test "a way back follows a crossing from there, of the same date and item, on any carnet" {
  back = crossing(5, "JP", "GB", "harp tuba")
  expect not_home([crossing(5, "GB", each("JP", "US"), "harp", on: "B"), back]) == ["harp"]
  expect not_home([back, to_japan()]).is_empty()
  expect not_home([back, to_japan(), back]) == ["harp"]
  expect not_home([crossing(each(4, 6), "GB", "JP", "harp"), back]).is_empty()
  expect not_home([crossing(5, "US", "JP", "harp"), back]).is_empty()
}

test "a write-off excuses the way back, unless the item turned up that day" {
  day_trip = [to_japan(), crossing(5, "JP", "GB", "harp")]
  expect not_home(day_trip, [writeoff(9, "GB", "harp")]).is_empty()
  expect not_home(day_trip, [entry(5, "JP", "harp"), writeoff(9, "JP", "harp")]) == ["harp"]
}

test "a crossing whose day has passed with no stamps needs attention" with scenarios {
  tour = carnet_a + """
    items A: cello, harp
    forms 2027-03-01 A: export 1, import 1, reexport 1, reimport 1
    plan 2027-03-05 A GB to JP: all
    plan 2027-03-20 A JP to GB: all
    """

  printed = """
    Customs report for 2027-03-10

    Itinerary
    ! 2027-03-05 GB to JP on carnet A: its day has passed, with no entry stamp
        cello, harp
      2027-03-20 JP to GB on carnet A: already there

    Forms
      A export: 1 unused, 0 needed
      A import: 1 unused, 0 needed
      A reexport: 1 unused, 0 needed
      A reimport: 1 unused, 0 needed

    Lines marked ! need attention.

    """

  expect_on("2027-03-10", tour, CommandResult { exit_code: 1, stdout: printed })
}

test "an item may make a crossing early or a day late, but no later" with scenarios {
  tour = carnet_a + """
    items A: cello, harp, oboe, tuba, viola
    forms 2027-02-01 A: export 4, import 4, reexport 1, reimport 1
    # A side trip that nobody had stamped.
    plan 2027-03-08 A EU to CH: harp, tuba
    plan 2027-03-08 A CH to EU: harp, tuba
    # The cello went well ahead, the oboe came a day late, and the viola two days late.
    plan 2027-03-01 A GB to EU: all
    exit 2027-02-10 A GB: cello
    entry 2027-02-10 A EU: cello
    exit 2027-03-01 A GB: harp, tuba
    entry 2027-03-01 A EU: harp, tuba
    exit 2027-03-02 A GB: oboe
    entry 2027-03-02 A EU: oboe
    exit 2027-03-03 A GB: viola
    entry 2027-03-03 A EU: viola
    plan 2027-03-20 A EU to GB: all
    """

  printed = """
    Customs report for 2027-03-09

    Open obligations
      EU since 2027-02-10 on carnet A, leave by 2027-12-31: leaves on 2027-03-20
        cello
      EU since 2027-03-01 on carnet A, leave by 2027-12-31: leaves on 2027-03-20
        harp, tuba
      EU since 2027-03-02 on carnet A, leave by 2027-12-31: leaves on 2027-03-20
        oboe
      EU since 2027-03-03 on carnet A, leave by 2027-12-31: leaves on 2027-03-20
        viola

    Itinerary
    ! 2027-03-01 GB to EU on carnet A: its day has passed, with no entry stamp
        viola
    ! 2027-03-08 EU to CH on carnet A: its day has passed, with no entry stamp
        harp, tuba
    ! 2027-03-08 CH to EU on carnet A: its day has passed, with no entry stamp
        harp, tuba
      2027-03-20 EU to GB on carnet A: allowed

    Forms
      A reexport: 1 unused, 1 needed
      A reimport: 1 unused, 1 needed

    Lines marked ! need attention.

    """

  expect_on("2027-03-09", tour, CommandResult { exit_code: 1, stdout: printed })
}

test "the way back from a day trip needs its entry" with scenarios {
  tour = carnet_a + """
    items A: cello, harp
    forms 2027-03-01 A: export 1, import 3, reexport 3, reimport 1
    exit 2027-03-01 A GB: all
    entry 2027-03-01 A EU: all
    plan 2027-03-05 A EU to CH: all
    plan 2027-03-05 A CH to EU: all
    plan 2027-03-06 A EU to GB: all
    exit 2027-03-05 A EU: harp
    entry 2027-03-05 A CH: all
    exit 2027-03-05 A CH: all
    entry 2027-03-05 A EU: harp
    exit 2027-03-06 A EU: all
    entry 2027-03-06 A GB: all
    """

  printed = """
    Customs report for 2027-03-10

    Itinerary
    ! 2027-03-05 CH to EU on carnet A: its day has passed, with no entry stamp
        cello

    Lines marked ! need attention.

    """

  expect_on("2027-03-10", tour, CommandResult { exit_code: 1, stdout: printed })
}

test "a cello that flew ahead to a day trip needs no entry on the way out" with scenarios {
  tour = carnet_a + """
    items A: cello, harp
    forms 2027-03-01 A: export 2, import 2, reexport 2, reimport 1
    plan 2027-03-05 A GB to EU: all
    plan 2027-03-05 A EU to GB: all
    exit 2027-03-03 A GB: cello
    entry 2027-03-03 A EU: cello
    exit 2027-03-05 A GB: harp
    entry 2027-03-05 A EU: harp
    exit 2027-03-05 A EU: all
    entry 2027-03-05 A GB: all
    """

  printed = """
    Customs report for 2027-03-10

    Forms
      A reexport: 1 unused, 0 needed

    All clear.

    """

  expect_on("2027-03-10", tour, CommandResult { stdout: printed })
}

test "a violin that's written off on a day trip still lacks its entry home" with scenarios {
  tour = carnet_a + """
    items A: cello, violin
    forms 2027-03-01 A: export 1, import 1, reexport 1, reimport 1
    plan 2027-03-05 A GB to EU: all
    plan 2027-03-05 A EU to GB: all
    exit 2027-03-05 A GB: all
    entry 2027-03-05 A EU: all
    exit 2027-03-05 A EU: cello
    entry 2027-03-05 A GB: cello
    writeoff 2027-03-08 A EU ref D-9: violin
    """

  printed = """
    Customs report for 2027-03-10

    Settlements
      2027-03-08 EU on carnet A, ref D-9: written off
        violin

    Itinerary
    ! 2027-03-05 EU to GB on carnet A: its day has passed, with no entry stamp
        violin

    Lines marked ! need attention.

    """

  expect_on("2027-03-10", tour, CommandResult { exit_code: 1, stdout: printed })
}
