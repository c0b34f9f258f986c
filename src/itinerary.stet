// Plays the remaining crossings forward from where the stamps left each item.
import time { Date }
import ./history { History, ItemHistory }
import ./tour { Country, Crossing, Tour }

pub type Place =
  | home(Country)
  | abroad(Country, carnet: Text)
  // Stamped out of this country, and not yet into another.
  | left(Country)

// An item that won't be able to make a crossing as planned, and where it will be instead.
pub data Misplaced { item: Text, place: Place }

// A planned crossing, and what will come of it.
pub data Leg {
  crossing: Crossing,
  is_refused: Bool,
  needs_exit_stamp: Bool = false,
  needs_entry_stamp: Bool = false,
  misplaced: List<Misplaced> = [],
}

// What a crossing asks of one item.
pub type Move = depart | arrive | misplaced

pub data FirstMove { move: Move, date: Date }

pub data Itinerary {
  legs: List<Leg>,
  // The first move of each item that makes one. Only that move can end the item's present stay.
  first_moves: Map<Text, FirstMove>,
  // Where each item is after the last crossing.
  places: Map<Text, Place>,
}

// Checks the crossings that are planned for today or later, by date.
pub fn Itinerary.of(tour: Tour, past: History, today: Date) -> Itinerary {
  claim result.legs.map(leg => leg.crossing) == remaining_crossings(tour, today)
  claim every leg in result.legs { is_refused_just_if_expired(leg, tour) }

  // No item's way out of a country depends on a carnet that will have expired.
  claim every item, first in result.first_moves {
    any leg in result.legs { carries(leg, item, first.date) }
  }

  var places = Map.of(past.items, found => (found.item, present_place(found, past)))
  var first_moves = Map<Text, FirstMove>(), legs = List<Leg>()
  remaining = remaining_crossings(tour, today)
  for at, crossing in remaining {
    invariant legs.map(leg => leg.crossing) == remaining[..at]
    invariant every leg in legs { is_refused_just_if_expired(leg, tour) }
    invariant every item, first in first_moves {
      any leg in legs { carries(leg, item, first.date) }
    }

    carnet = tour.carnets[crossing.carnet]
    if crossing.date > carnet.expires {
      legs.push(Leg { crossing, is_refused: true })
    } else {
      legs.push(cross(crossing, carnet.home, past, edit places, edit first_moves))
    }
  }

  Itinerary { legs, first_moves, places }
}

fn remaining_crossings(tour: Tour, today: Date) -> List<Crossing> {
  claim is_permutation(result, tour.crossings.filter(crossing => crossing.date >= today))
  claim every i in 1..result.size { result[i - 1].date <= result[i].date }

  tour.crossings.filter(crossing => crossing.date >= today).sorted_by(crossing => crossing.date)
}

fn present_place(found: ItemHistory, past: History) -> Place {
  stay = found.stays.last() else panic("every item has a stay at home")
  if stay.exit is not none { return :left(stay.country) }
  if stay.country == found.home { return :home(stay.country) }
  entry = stay.entry else panic("an open stay abroad began with an entry")
  :abroad(stay.country, past.stamps[entry].carnet)
}

// Moves the crossing's items. One that's misplaced is assumed to catch up, so that it's reported
// once, and not at every later border.
fn cross(
  crossing: Crossing,
  home: Country,
  past: History,
  edit places: Map<Text, Place>,
  edit first_moves: Map<Text, FirstMove>,
) -> Leg {
  claim identical(result.crossing, crossing) and not result.is_refused
  claim every item, first in first_moves {
    (old first_moves).get(item) == first
      or (crossing.items.has(item) and first.date == crossing.date)
  }

  var leg = Leg { crossing, is_refused: false }
  for item in crossing.items {
    move = move_for(item, places[item], crossing, past) else continue
    if move is :misplaced { leg.misplaced.push(Misplaced { item, place: places[item] }) }
    if move is not :arrive { leg.needs_exit_stamp = true }
    leg.needs_entry_stamp = true
    if not first_moves.has(item) { first_moves[item] = FirstMove { move, date: crossing.date } }
    places[item] = if crossing.to == home {
      :home(home)
    } else {
      :abroad(crossing.to, crossing.carnet)
    }
  }

  leg
}

// Returns none if the item has already made the crossing, as when it flew ahead.
fn move_for(item: Str, place: Place, crossing: Crossing, past: History) -> Move? {
  match place {
    :home(country) if country == crossing.from => :depart
    :abroad(country, carnet) if country == crossing.from and carnet == crossing.carnet => :depart
    :left(country) if country == crossing.from => :arrive
    :home(country) | :abroad(country, _) if country == crossing.to => none
    else => if has_passed_through(item, crossing, past) { none } else { :misplaced }
  }
}

// A truck can make today's crossing, and then another, before the report is run.
fn has_passed_through(item: Str, crossing: Crossing, past: History) -> Bool {
  that_day = past.stamps[past.stamps.partition_point(stamp => stamp.date < crossing.date)..]
  that_day.any(stamp => {
    stamp.direction is :entry(_) and stamp.country == crossing.to and stamp.items.has(item)
  })
}

spec fn is_refused_just_if_expired(leg: Leg, tour: Tour) -> Bool {
  carnet = tour.carnets.get(leg.crossing.carnet) else return false
  leg.is_refused == (carnet.expires < leg.crossing.date)
}

spec fn carries(leg: Leg, item: Str, date: Date) -> Bool {
  not leg.is_refused and leg.crossing.date == date and leg.crossing.items.has(item)
}
