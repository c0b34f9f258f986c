// What one crossing does to all of its items, and why that's what the forecast says of each.
part of itinerary

// What's known of the items between two crossings.
spec data Progress { places: Map<Text, Place>, first_moves: Map<Text, FirstMove> }

spec fn Progress.is_as_forecast(self, at: Int, ahead: Forecast) -> Bool {
  places_are_as_forecast(@places, at, ahead)
    and first_moves_are_as_forecast(@first_moves, at, ahead)
}

spec fn is_taken(
  item: Str,
  crossing: Crossing,
  due: Set<Text>,
  before: Progress,
  stamps: [Stamp],
) -> Bool {
  due.has(item) and before.places.get(item) is some(place) and takes(crossing, item, place, stamps)
}

// The item is across the border, and the leg asks for the stamps that it took to get there.
spec fn has_crossed(item: Str, leg: Leg, home: Country, before: Progress, after: Progress) -> Bool {
  place = before.places.get(item) else return false
  first = after.first_moves.get(item) else return false
  after.places.get(item) == forecast.destination(leg.crossing, home)
    and leg.needs_entry_stamp
    and (leg.needs_exit_stamp or place == :left(leg.crossing.from))
    and (is_ready(place, leg.crossing) or any wrong in leg.misplaced { wrong.item == item })
    and if before.first_moves.get(item) is some(known) {
      first == known
    } else {
      is_move_from(first, place, leg.crossing)
    }
}

spec fn is_untouched(item: Str, before: Progress, after: Progress) -> Bool {
  after.places.get(item) == before.places.get(item)
    and after.first_moves.get(item) == before.first_moves.get(item)
}

spec fn moves_what_it_takes(
  leg: Leg,
  due: Set<Text>,
  home: Country,
  before: Progress,
  after: Progress,
  stamps: [Stamp],
) -> Bool {
  every item: Text {
    if is_taken(item, leg.crossing, due, before, stamps) {
      has_crossed(item, leg, home, before, after)
    } else {
      is_untouched(item, before, after)
    }
  }
}

// Whatever the leg asks for or reports is on account of an item that it takes.
spec fn asks_for_no_more(leg: Leg, due: Set<Text>, before: Progress, stamps: [Stamp]) -> Bool {
  crossing = leg.crossing
  (if leg.needs_entry_stamp {
    any item in crossing.items { is_taken(item, crossing, due, before, stamps) }
  })
    and (if leg.needs_exit_stamp {
      any item in crossing.items {
        is_taken(item, crossing, due, before, stamps)
          and before.places[item] != :left(crossing.from)
      }
    })
    and every wrong in leg.misplaced {
      is_taken(wrong.item, crossing, due, before, stamps)
        and before.places[wrong.item] == wrong.place
        and not is_ready(wrong.place, crossing)
    }
}

proof fn leg_follows_forecast(
  leg: Leg,
  due: Set<Text>,
  home: Country,
  before: Progress,
  after: Progress,
  at: Int,
  ahead: Forecast,
) {
  require 0 <= at < ahead.remaining.size, identical(leg.crossing, ahead.remaining[at])
  require not leg.is_refused, forecast.is_allowed(leg.crossing, ahead.tour)
  require every item in leg.crossing.items { ahead.tour.homes.get(item) == home }
  require every item in leg.crossing.items { due.has(item) != ahead.has_got_past(item, at) }
  require leg.has_nothing_to_carry
    == every item in leg.crossing.items { before.places.get(item) == :off_tour }
  require before.is_as_forecast(at, ahead), asks_for_no_more(leg, due, before, ahead.stamps)
  require moves_what_it_takes(leg, due, home, before, after, ahead.stamps)
  claim leg_is_as_forecast(leg, at, ahead) and after.is_as_forecast(at + 1, ahead)

  prove every item, _ in ahead.tour.homes {
    ahead.moves(item, at) == is_taken(item, leg.crossing, due, before, ahead.stamps)
  }
}

proof fn refusal_follows_forecast(leg: Leg, before: Progress, at: Int, ahead: Forecast) {
  require 0 <= at < ahead.remaining.size, identical(leg.crossing, ahead.remaining[at])
  require leg.is_refused, not forecast.is_allowed(leg.crossing, ahead.tour)
  require not leg.needs_entry_stamp, not leg.needs_exit_stamp, leg.misplaced.is_empty()
  require not leg.has_nothing_to_carry, before.is_as_forecast(at, ahead)
  claim leg_is_as_forecast(leg, at, ahead) and before.is_as_forecast(at + 1, ahead)
}
