import server/scenarios { CommandResult }
import ./command { expect_on }
import ./samples { crossing, entry, exit, itinerary_from_japan, march, stamps_needed, writeoff }

test "a crossing is allowed on the day that its carnet expires" {
  itinerary = itinerary_from_japan([], [crossing(20, "JP", "GB", "harp")])
  expect not itinerary.legs[0].is_refused and stamps_needed(itinerary) == [(true, true)]
  expect itinerary.first_moves["harp"] == FirstMove { move: :depart, date: march(20) }
  expect itinerary.places["harp"] == :home("GB") and itinerary.places["cello"] == :abroad("JP", "A")
}

test "a crossing is refused on the day after its carnet expires, and moves nothing" {
  itinerary = itinerary_from_japan([], [crossing(21, "JP", "GB", "harp")])
  expect itinerary.legs[0].is_refused and stamps_needed(itinerary) == [(false, false)]
  expect itinerary.first_moves.is_empty() and itinerary.places["harp"] == :abroad("JP", "A")
}

test "crossings count by date, from today on" {
  plan = [
    crossing(12, "US", "GB", "harp"),
    crossing(9, "JP", "KR", "harp"),
    crossing(10, "JP", "US", "harp"),
  ]
  itinerary = itinerary_from_japan([], plan)
  expect itinerary.legs.map(leg => leg.crossing) == [plan[2], plan[0]]
  expect itinerary.legs.all(leg => leg.misplaced.is_empty())
}

test "a cello that flew ahead is picked up on the next crossing" {
  plan = [crossing(12, "JP", "US", "cello harp"), crossing(15, "US", "GB", "cello harp")]
  itinerary = itinerary_from_japan([exit(8, "JP", "cello"), entry(8, "US", "cello")], plan)
  expect itinerary.legs.all(leg => leg.misplaced.is_empty())
  expect itinerary.first_moves["harp"].date == march(12)
  expect itinerary.first_moves["cello"].date == march(15)
}

test "an item that's in the air only needs its entry stamp" {
  itinerary = itinerary_from_japan([exit(10, "JP", "harp")], [crossing(11, "JP", "US", "harp")])
  expect stamps_needed(itinerary) == [(false, true)]
    and itinerary.first_moves["harp"].move == :arrive
}

test "an item that's somewhere else is reported once" {
  itinerary = itinerary_from_japan(
    [],
    [crossing(12, "JP", "US", "harp tuba"), crossing(15, "US", "GB", "harp tuba")],
  )
  expect itinerary.legs[0].misplaced == [Misplaced { item: "tuba", place: :home("GB") }]
  expect itinerary.legs[1].misplaced.is_empty()
}

test "an item can't leave on a carnet that it didn't enter on" {
  itinerary = itinerary_from_japan([], [crossing(25, "JP", "GB", "harp", on: "B")])
  expect itinerary.legs[0].misplaced == [Misplaced { item: "harp", place: :abroad("JP", "A") }]
  expect itinerary.first_moves["harp"].move == :misplaced
}

test "crossings skip an item that's off the tour, and one with no others has nothing to carry" {
  plan = [
    crossing(10, "JP", "US", "harp"),
    crossing(11, "US", "JP", "cello harp"),
    crossing(12, "JP", "GB", "cello harp"),
    crossing(21, "GB", "US", "harp"),
  ]
  itinerary = itinerary_from_japan([writeoff(5, "JP", "harp")], plan)
  expect stamps_needed(itinerary) == [(false, false), (false, false), (true, true), (false, false)]
  expect itinerary.legs.map(leg => leg.has_nothing_to_carry) == [true, false, false, false]
  expect itinerary.legs[3].is_refused and itinerary.legs.all(leg => leg.misplaced.is_empty())
  expect itinerary.places["harp"] == :off_tour and not itinerary.first_moves.has("harp")
}

test "crossings carry an item that was written off once it turns up again" {
  stamps = [writeoff(5, "JP", "harp"), each(entry(8, "US", "harp"), exit(8, "US", "harp"))]
  itinerary = itinerary_from_japan(stamps, [crossing(12, "US", "GB", "harp")])
  expect itinerary.places["harp"] == :home("GB") and not itinerary.legs[0].has_nothing_to_carry
}

test "an item ends abroad if its way home is a day after the carnet expires" with scenarios {
  tour = """
    carnet A home GB expires 2027-03-20
    items A: cello, harp
    forms 2027-03-01 A: export 1, import 1, reexport 1, reimport 1
    plan 2027-03-05 A GB to JP: all
    plan 2027-03-20 A JP to GB: cello
    plan 2027-03-21 A JP to GB: harp
    """

  printed = """
    Customs report for 2027-03-01

    Itinerary
      2027-03-05 GB to JP on carnet A: allowed
      2027-03-20 JP to GB on carnet A: allowed
    ! 2027-03-21 JP to GB on carnet A: REFUSED, as the carnet will have expired
    ! Ends in JP, on carnet A, which expires on 2027-03-20
        harp

    Forms
      A export: 1 unused, 1 needed
      A import: 1 unused, 1 needed
      A reexport: 1 unused, 1 needed
      A reimport: 1 unused, 1 needed

    Lines marked ! need attention.

    """

  expect_on("2027-03-01", tour, CommandResult { exit_code: 1, stdout: printed })
}
