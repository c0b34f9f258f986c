// Plays the remaining crossings forward from where the stamps left each item.
part proofs/itinerary

import time { Date }
import ./forecast { Forecast, is_ready, takes }
import ./history { History }
import ./so_far
import ./tour { Country, Crossing, Stamp, Tour }
import ./trail { Trail, start_of, visit_is_as_tallied }

pub type Place =
  | home(Country)
  | abroad(Country, carnet: Text)
  // Stamped out of this country, and not yet into another.
  | left(Country)
  // Written off, and not seen since.
  | off_tour

// An item that won't be able to make a crossing as planned, and where it will be instead.
pub data Misplaced { item: Text, place: Place }

// A planned crossing, and what will come of it.
pub data Leg {
  crossing: Crossing,
  is_refused: Bool,
  // It isn't refused, but every item that it lists is off the tour.
  has_nothing_to_carry: Bool = false,
  needs_exit_stamp: Bool = false,
  needs_entry_stamp: Bool = false,
  misplaced: List<Misplaced> = [],
}

// What a crossing asks of one item.
pub type Move = depart | arrive | misplaced

pub data FirstMove { move: Move, date: Date }

pub data Itinerary {
  legs: List<Leg>,
  // How many of the first legs each item has got past, by today's stamps.
  legs_made: Map<Text, Size>,
  // The first move of each item that makes one. Only that move can end the item's present visit.
  first_moves: Map<Text, FirstMove>,
  // Where each item is after the last crossing.
  places: Map<Text, Place>,
}

// Checks the crossings that are planned for today or later, by date.
pub fn Itinerary.of(tour: Tour, past: History, today: Date) -> Itinerary {
  spec ahead = forecast_of(tour, past, today)
  proved require past.follows_items_of(tour)
  claim result.is_as_forecast(ahead) and skips_as_stamped(result.legs_made, ahead)
  claim so_far.are_all_todays(result.legs_made, ahead.remaining, today)
  claim every item, _ in result.first_moves { tour.homes.has(item) }

  // Second checks, which don't use the forecast. A crossing is refused just if its carnet will have
  // expired, and no item's way out of a country depends on one that's refused.
  claim every leg in result.legs { is_refused_just_if_expired(leg, tour) }
  claim every item, first in result.first_moves {
    any leg in result.legs { carries(leg, item, first.date) }
  }

  var places = present_places(past)
  var first_moves = Map<Text, FirstMove>(), legs = List<Leg>()
  remaining = remaining_crossings(tour, today)
  legs_made = so_far.crossings_made(tour.crossings, past, remaining, today)
  prove skips_as_stamped(legs_made, ahead)
  for at, crossing in remaining {
    // Each item is where the forecast has it before this crossing, which is why the leg is right.
    invariant Progress { places, first_moves }.is_as_forecast(at, ahead)
    invariant legs.size == at and every i, leg in legs { leg_is_as_forecast(leg, i, ahead) }
    invariant every item, _ in first_moves { tour.homes.has(item) }
    invariant every item, first in first_moves {
      any leg in legs { carries(leg, item, first.date) }
    }

    carnet = tour.carnets[crossing.carnet]
    prove identical(crossing, ahead.remaining[at])
    prove every item in crossing.items { tour.homes.get(item) == carnet.home }
    spec before = Progress { places, first_moves }
    if crossing.date > carnet.expires {
      legs.push(Leg { crossing, is_refused: true })
      proof refusal_follows_forecast(legs[at], before, at, ahead)
    } else {
      due = still_due(crossing, at, legs_made)
      legs.push(cross(crossing, due, carnet.home, past, edit places, edit first_moves))
      spec after = Progress { places, first_moves }
      proof leg_follows_forecast(legs[at], due, carnet.home, before, after, at, ahead)
    }
  }

  Itinerary { legs, legs_made, first_moves, places }
}

pub fn remaining_crossings(tour: Tour, today: Date) -> List<Crossing> {
  spec to_come = tour.crossings.filter(crossing => crossing.date >= today)
  claim is_permutation(result, to_come) and keeps_ties(result, to_come, (a, b) => a.date < b.date)
  claim every i in 1..result.size { result[i - 1].date <= result[i].date }
  claim every crossing in result {
    crossing.date >= today and any planned in tour.crossings { identical(crossing, planned) }
  }

  tour.crossings.filter(crossing => crossing.date >= today).sorted_by(crossing => crossing.date)
}

// Returns the items that haven't got past this crossing, which is at `at` among the remaining ones.
fn still_due(crossing: Crossing, at: Int, legs_made: Map<Text, Size>) -> Set<Text> {
  claim every item in crossing.items {
    legs_made.get(item) is some(count) and result.has(item) == (at >= count)
  }

  var due = Set<Text>()
  for item in crossing.items {
    if at >= legs_made[item] { due.add(item) }
  }

  due
}

fn present_places(past: History) -> Map<Text, Place> {
  claim every found in past.items {
    result.get(found.item) == forecast.stamped_place(past.ledger_of(found))
  }

  Map.of(past.items, found => (found.item, present_place(past.trail_of(found))))
}

fn present_place(trail: Trail) -> Place {
  proved require trail.is_sound()
  claim result == forecast.stamped_place(trail.ledger())

  spec last = trail.visits.size - 1
  proof visit_is_as_tallied(last, trail.visits, trail.ledger(), trail.stamps.size)
  prove forecast.last_sighting(trail.ledger(), trail.stamps.size) == start_of(trail.visits, last)
  visit = trail.visits.last() else panic("every item has a visit at home")
  if visit.written_off is not none { return :off_tour }
  if visit.exit is not none { return :left(visit.country) }
  if visit.country == trail.home { return :home(visit.country) }
  :abroad(visit.country, trail.stamps[visit.first_stamp()].carnet)
}

// Moves those of the crossing's items that are still `due` to make it. One that's misplaced is
// assumed to catch up, so that it's reported once, and not at every later border.
fn cross(
  crossing: Crossing,
  due: Set<Text>,
  home: Country,
  past: History,
  edit places: Map<Text, Place>,
  edit first_moves: Map<Text, FirstMove>,
) -> Leg {
  claim identical(result.crossing, crossing) and not result.is_refused
  claim result.has_nothing_to_carry
    == every item in crossing.items { (old places).get(item) == :off_tour }
  claim every item, first in first_moves {
    (old first_moves).get(item) == first
      or (crossing.items.has(item) and first.date == crossing.date)
  }

  spec before = Progress { places: old places, first_moves: old first_moves }
  claim moves_what_it_takes(
    result,
    due,
    home,
    before,
    Progress { places, first_moves },
    past.stamps,
  )
  claim asks_for_no_more(result, due, before, past.stamps)

  has_nothing_to_carry = crossing.items.all(item => places[item] is :off_tour)
  var leg = Leg { crossing, is_refused: false, has_nothing_to_carry }
  for item in crossing.items {
    invariant every other: Text {
      if is_taken(other, crossing, due, before, past.stamps) and not _rest.has(other) {
        has_crossed(other, leg, home, before, Progress { places, first_moves })
      } else {
        is_untouched(other, before, Progress { places, first_moves })
      }
    }

    if not due.has(item) { continue }
    move = move_for(item, places[item], crossing, past) else continue
    if move is :misplaced { leg.misplaced.push(Misplaced { item, place: places[item] }) }
    if move is not :arrive { leg.needs_exit_stamp = true }
    leg.needs_entry_stamp = true
    if not first_moves.has(item) { first_moves[item] = FirstMove { move, date: crossing.date } }
    places[item] = if crossing.to == home {
      :home(home)
    } else {
      :abroad(crossing.to, crossing.carnet)
    }
  }

  leg
}

// Returns none if the item is off the tour, or has already made the crossing, as when it flew
// ahead.
fn move_for(item: Str, place: Place, crossing: Crossing, past: History) -> Move? {
  claim if crossing.items.has(item) {
    (result is not none) == takes(crossing, item, place, past.stamps)
  }

  claim if result is some(move) { is_move_for(move, place, crossing) }

  match place {
    :off_tour => none
    :home(country) if country == crossing.from => :depart
    :abroad(country, carnet) if country == crossing.from and carnet == crossing.carnet => :depart
    :left(country) if country == crossing.from => :arrive
    :home(country) | :abroad(country, _) if country == crossing.to => none
    else => if has_passed_through(item, crossing, past) { none } else { :misplaced }
  }
}

// An item may reach today's destination by another route than the plan's, and go on from there.
fn has_passed_through(item: Str, crossing: Crossing, past: History) -> Bool {
  claim result == any stamp in past.stamps {
    stamp.date >= crossing.date
      and stamp.direction is :entry(_)
      and stamp.country == crossing.to
      and stamp.items.has(item)
  }

  that_day = past.stamps[past.stamps.partition_point(stamp => stamp.date < crossing.date)..]
  that_day.any(stamp => {
    stamp.direction is :entry(_) and stamp.country == crossing.to and stamp.items.has(item)
  })
}

pub spec fn forecast_of(tour: Tour, past: History, today: Date) -> Forecast {
  Forecast { tour, stamps: past.stamps, remaining: remaining_crossings(tour, today), today }
}

spec fn is_refused_just_if_expired(leg: Leg, tour: Tour) -> Bool {
  carnet = tour.carnets.get(leg.crossing.carnet) else return false
  leg.is_refused == (carnet.expires < leg.crossing.date)
}

spec fn carries(leg: Leg, item: Str, date: Date) -> Bool {
  not leg.is_refused and leg.crossing.date == date and leg.crossing.items.has(item)
}

pub spec fn Itinerary.is_as_forecast(self, ahead: Forecast) -> Bool {
  @legs.size == ahead.remaining.size
    and (every at, leg in @legs { leg_is_as_forecast(leg, at, ahead) })
    and first_moves_are_as_forecast(@first_moves, ahead.remaining.size, ahead)
    and places_are_as_forecast(@places, ahead.remaining.size, ahead)
}

// Each item has got past just the crossings that its stamps show, and has been at their
// destinations.
pub spec fn skips_as_stamped(legs_made: Map<Text, Size>, ahead: Forecast) -> Bool {
  every item, home in ahead.tour.homes {
    legs_made.get(item) is some(count) and so_far.is_as_stamped(count, ahead.travel_of(item, home))
  }
}

// A crossing needs an entry stamp just if it moves an item, and an exit stamp too unless all that
// it moves have theirs already. It reports just those that it moves from the wrong place.
pub spec fn leg_is_as_forecast(leg: Leg, at: Int, ahead: Forecast) -> Bool {
  crossing = ahead.remaining.get(at) else return false
  identical(leg.crossing, crossing)
    and leg.is_refused == not forecast.is_allowed(crossing, ahead.tour)
    and leg.has_nothing_to_carry
      == (not leg.is_refused
        and every item in crossing.items { ahead.place_before(item, at) == :off_tour })
    and leg.needs_entry_stamp == (any item in crossing.items { ahead.moves(item, at) })
    and leg.needs_exit_stamp == (any item in crossing.items {
      ahead.moves(item, at) and ahead.place_before(item, at) != :left(crossing.from)
    })
    and (every item in crossing.items {
      if ahead.moves(item, at)
          and ahead.place_before(item, at) is some(place)
          and not is_ready(place, crossing) {
        any wrong in leg.misplaced { wrong.item == item }
      }
    })
    and every wrong in leg.misplaced {
      ahead.moves(wrong.item, at)
        and ahead.place_before(wrong.item, at) == wrong.place
        and not is_ready(wrong.place, crossing)
    }
}

spec fn places_are_as_forecast(places: Map<Text, Place>, at: Int, ahead: Forecast) -> Bool {
  every item, _ in ahead.tour.homes {
    places.has(item) and places.get(item) == ahead.place_before(item, at)
  }
}

// An item's first move is on the first crossing that moves it, from where its stamps left it.
spec fn first_moves_are_as_forecast(
  first_moves: Map<Text, FirstMove>,
  until: Int,
  ahead: Forecast,
) -> Bool {
  every item, _ in ahead.tour.homes {
    if first_moves.get(item) is some(first) {
      any at in 0..until {
        ahead.stays_put(item, at)
          and ahead.moves(item, at)
          and ahead.place_before(item, 0) is some(place)
          and is_move_from(first, place, ahead.remaining[at])
      }
    } else {
      ahead.stays_put(item, until)
        and ahead.place_before(item, until) == ahead.place_before(item, 0)
    }
  }
}

spec fn is_move_from(first: FirstMove, place: Place, crossing: Crossing) -> Bool {
  first.date == crossing.date and is_move_for(first.move, place, crossing)
}

spec fn is_move_for(move: Move, place: Place, crossing: Crossing) -> Bool {
  match move {
    :depart => is_ready(place, crossing) and place is not :left(_)
    :arrive => is_ready(place, crossing) and place is :left(_)
    :misplaced => not is_ready(place, crossing)
  }
}
