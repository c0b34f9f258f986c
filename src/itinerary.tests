import ./samples { crossing, entry, exit, march, tour_with, writeoff }
import ./tour { Stamp }

// The cello and the harp have been in JP since 1 March, on carnet A, and today is the 10th.
fn from_japan(stamps: [Stamp], plan: [Crossing]) -> Itinerary {
  tour = tour_with([exit(1, "GB", "cello harp"), entry(1, "JP", "cello harp")] + stamps, plan)
  Itinerary.of(tour, History.of(tour, march(10)), march(10))
}

fn stamps_needed(itinerary: Itinerary) -> List<(Bool, Bool)> {
  itinerary.legs.map(leg => (leg.needs_exit_stamp, leg.needs_entry_stamp))
}

test "a crossing is allowed on the day that its carnet expires" {
  itinerary = from_japan([], [crossing(20, "JP", "GB", "harp")])
  expect not itinerary.legs[0].is_refused and stamps_needed(itinerary) == [(true, true)]
  expect itinerary.first_moves["harp"] == FirstMove { move: :depart, date: march(20) }
  expect itinerary.places["harp"] == :home("GB") and itinerary.places["cello"] == :abroad("JP", "A")
}

test "a day later it's refused, and moves nothing" {
  itinerary = from_japan([], [crossing(21, "JP", "GB", "harp")])
  expect itinerary.legs[0].is_refused and stamps_needed(itinerary) == [(false, false)]
  expect itinerary.first_moves.is_empty() and itinerary.places["harp"] == :abroad("JP", "A")
}

test "crossings count by date, from today on" {
  plan = [
    crossing(12, "US", "GB", "harp"),
    crossing(9, "JP", "KR", "harp"),
    crossing(10, "JP", "US", "harp"),
  ]
  itinerary = from_japan([], plan)
  expect itinerary.legs.map(leg => leg.crossing) == [plan[2], plan[0]]
  expect itinerary.legs.all(leg => leg.misplaced.is_empty())
}

test "a cello that flew ahead is picked up on the next crossing" {
  plan = [crossing(12, "JP", "US", "cello harp"), crossing(15, "US", "GB", "cello harp")]
  itinerary = from_japan([exit(8, "JP", "cello"), entry(8, "US", "cello")], plan)
  expect itinerary.legs.all(leg => leg.misplaced.is_empty())
  expect itinerary.first_moves["harp"].date == march(12)
  expect itinerary.first_moves["cello"].date == march(15)
}

test "an item that's in the air only needs its entry stamp" {
  itinerary = from_japan([exit(10, "JP", "harp")], [crossing(11, "JP", "US", "harp")])
  expect stamps_needed(itinerary) == [(false, true)]
    and itinerary.first_moves["harp"].move == :arrive
}

test "today's crossings need nothing once they're stamped" {
  stamps = [
    exit(10, "JP", "harp"),
    entry(10, "KR", "harp"),
    exit(10, "KR", "harp"),
    entry(10, "US", "harp"),
  ]
  itinerary =
    from_japan(stamps, [crossing(10, "JP", "KR", "harp"), crossing(10, "KR", "US", "harp")])
  expect stamps_needed(itinerary) == [(false, false), (false, false)]
}

// The harp has been to KR and back today.
fn day_trip() -> List<Stamp> {
  [exit(10, "JP", "harp"), entry(10, "KR", "harp"), exit(10, "KR", "harp"), entry(10, "JP", "harp")]
}

test "one day trip doesn't stand for another, today or tomorrow" {
  day = each(10, 11)
  first = [crossing(10, "JP", "KR", "harp"), crossing(10, "KR", "JP", "harp")]
  second = [crossing(day, "JP", "KR", "harp"), crossing(day, "KR", "JP", "harp")]
  expect stamps_needed(from_japan(day_trip(), first[..] + second))
    == [(false, false), (false, false), (true, true), (true, true)]
}

test "a day trip is still to come for an item that didn't go, and if it's planned for tomorrow" {
  (day, items) = each((10, "cello harp"), (11, "harp"))
  plan = [crossing(day, "JP", "KR", items), crossing(day, "KR", "JP", items)]
  expect stamps_needed(from_japan(day_trip(), plan)) == [(true, true), (true, true)]
}

test "a day trip back is still to come after a crossing of any length, even an unplanned one" {
  ferry = [exit(each(2, 9), "JP", "harp"), entry(10, "KR", "harp")]
  plan = [crossing(10, "KR", "JP", "harp"), crossing(10, "JP", "KR", "harp")]
  expect stamps_needed(from_japan(ferry, plan)) == [(true, true), (true, true)]
}

test "so it is when yesterday's crossing got both its stamps after midnight" {
  plan = [
    crossing(9, "JP", "KR", "harp"),
    crossing(10, "KR", "JP", "harp"),
    crossing(10, "JP", "KR", "harp"),
  ]
  expect stamps_needed(from_japan(day_trip()[..2], plan)) == [(true, true), (true, true)]
}

test "an item that made yesterday's crossing can fly straight back ahead of the rest" {
  yesterday = day_trip().map(stamp => Stamp { ..stamp, date: march(9) })
  plan = [
    crossing(9, "JP", "KR", "harp"),
    crossing(10, "KR", "JP", "harp"),
    crossing(10, "JP", "KR", "harp"),
  ]
  expect stamps_needed(from_japan(yesterday + day_trip()[..2], plan))
    == [(false, false), (false, false)]
}

test "a cello that flew ahead may come back today, or go on overnight" {
  (day, to) = each((10, "KR"), (9, "US"))
  stamps = [exit(day, "JP", "cello"), entry(10, to, "cello")]
  plan = [crossing(10, "KR", "JP", "cello"), crossing(10, "JP", to, "cello")]
  expect stamps_needed(from_japan(stamps, plan)) == [(false, false), (false, false)]
}

test "a crossing that's no longer in the plan doesn't stand for the way back" {
  expect stamps_needed(from_japan(day_trip()[..2], [crossing(10, "KR", "JP", "harp")]))
    == [(true, true)]
}

test "entering a country from elsewhere doesn't stand for a crossing to it" {
  stamps = day_trip()[..3] + [entry(10, "US", "harp")]
  expect stamps_needed(from_japan(stamps, [crossing(10, "US", "KR", "harp")])) == [(true, true)]
}

test "an item that's somewhere else is reported once" {
  itinerary =
    from_japan([], [crossing(12, "JP", "US", "harp tuba"), crossing(15, "US", "GB", "harp tuba")])
  expect itinerary.legs[0].misplaced == [Misplaced { item: "tuba", place: :home("GB") }]
  expect itinerary.legs[1].misplaced.is_empty()
}

test "an item can't leave on a carnet that it didn't enter on" {
  itinerary = from_japan([], [crossing(25, "JP", "GB", "harp", on: "B")])
  expect itinerary.legs[0].misplaced == [Misplaced { item: "harp", place: :abroad("JP", "A") }]
  expect itinerary.first_moves["harp"].move == :misplaced
}

test "crossings skip an item that's off the tour, and one with no others has nothing to carry" {
  plan = [
    crossing(10, "JP", "US", "harp"),
    crossing(11, "US", "JP", "cello harp"),
    crossing(12, "JP", "GB", "cello harp"),
    crossing(21, "GB", "US", "harp"),
  ]
  itinerary = from_japan([writeoff(5, "JP", "harp")], plan)
  expect stamps_needed(itinerary) == [(false, false), (false, false), (true, true), (false, false)]
  expect itinerary.legs.map(leg => leg.has_nothing_to_carry) == [true, false, false, false]
  expect itinerary.legs[3].is_refused and itinerary.legs.all(leg => leg.misplaced.is_empty())
  expect itinerary.places["harp"] == :off_tour and not itinerary.first_moves.has("harp")
}

test "it's back on the tour once it turns up again" {
  stamps = [writeoff(5, "JP", "harp"), each(entry(8, "US", "harp"), exit(8, "US", "harp"))]
  itinerary = from_japan(stamps, [crossing(12, "US", "GB", "harp")])
  expect itinerary.places["harp"] == :home("GB") and not itinerary.legs[0].has_nothing_to_carry
}
