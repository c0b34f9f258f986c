// Checks the crossings whose day has passed against the stamps.
import time { Date }
import ./forecast { is_accounted_for, lands }
import ./history { History }
import ./tally { ledger_of }
import ./tour { Country, Crossing, Stamp, Tour }
import ./trail { Trail }

// A crossing whose day has passed, and those of its items that no stamp or write-off accounts for.
pub data Unstamped { crossing: Crossing, items: List<Text> }

// A flight may land on the day after it's planned.
const landing_days = 1

// Returns them by date, and those of one day in the order entered.
pub fn unstamped_crossings(tour: Tour, past: History, today: Date) -> List<Unstamped> {
  proved require past.follows_items_of(tour)
  claim has_every_unstamped(result, tour, past.stamps, today)
  claim every listed in result { is_real(listed, tour, past.stamps, today) }

  positions = positions_of(past)
  departures = departures_of(tour.crossings)
  var unstamped = List<Unstamped>()
  for at, crossing in tour.crossings {
    invariant every listed in unstamped { is_real(listed, tour, past.stamps, today) }
    invariant every i in 0..at {
      tour.crossings[i].date >= today or reports(unstamped, i, tour, past.stamps)
    }

    if crossing.date >= today { continue }
    prove every item in crossing.items {
      any found in past.items { found.item == item }
    }

    items = unaccounted_items(tour.crossings, at, departures, past, positions)
    prove every item in crossing.items {
      items.has(item) == lacks_stamp(item, at, tour, past.stamps)
    }

    if not items.is_empty() { unstamped.push(Unstamped { crossing, items }) }
  }

  unstamped.sorted_by(listed => listed.crossing.date)
}

// Returns where each item is in the history.
fn positions_of(past: History) -> Map<Text, Size> {
  claim every at, found in past.items { result.get(found.item) == at }

  var positions = Map<Text, Size>()
  for at, found in past.items { positions[found.item] = at }
  positions
}

// The positions of the crossings that start from each country on each day.
type Departures = Map<(Date, Country), List<Size>>

fn departures_of(crossings: [Crossing]) -> Departures {
  claim are_departures(result, crossings, crossings.size)

  var departures: Departures = Map()
  for at, crossing in crossings {
    invariant are_departures(departures, crossings, at)

    departures.get_or_insert((crossing.date, crossing.from), []).push(at)
  }

  departures
}

fn unaccounted_items(
  crossings: [Crossing],
  at: Size,
  departures: Departures,
  past: History,
  positions: Map<Text, Size>,
) -> List<Text> {
  proved require at < crossings.size, are_departures(departures, crossings, crossings.size)
  proved require every i, found in past.items { positions.get(found.item) == i }
  claim every item in result { crossings[at].items.has(item) }
  claim every found in past.items {
    result.has(found.item)
      == (crossings[at].items.has(found.item)
        and not is_accounted_for(past.ledger_of(found), crossings, at))
  }

  crossing = crossings[at]
  var items = List<Text>()
  candidates = not_stamped_in(crossing, past.stamps)
  for done, item in candidates {
    invariant every found in past.items {
      items.has(found.item)
        == (candidates[..done].has(found.item)
          and not forecast.went_ahead(past.ledger_of(found), crossings, at)
          and not forecast.was_lost_on(crossing.date, past.ledger_of(found)))
    }

    trail = past.trail_of(past.items[positions[item]])
    went_ahead =
      was_there_already(trail, crossing) and not is_way_back(item, crossings, at, departures)
    if not went_ahead and not was_lost(trail, crossing.date) { items.push(item) }
  }

  items
}

// Returns the crossing's items that are on no entry to its destination, on its day or the next.
fn not_stamped_in(crossing: Crossing, stamps: [Stamp]) -> List<Text> {
  proved require history.is_by_date(stamps)
  claim every item: Text {
    result.has(item)
      == (crossing.items.has(item) and not any stamp in stamps { lands(item, stamp, crossing) })
  }

  var items = crossing.items.keys()
  for at in stamps.partition_point(stamp => stamp.date < crossing.date)..stamps.size {
    invariant every item: Text {
      items.has(item)
        == (crossing.items.has(item) and not any i in 0..at { lands(item, stamps[i], crossing) })
    }

    stamp = stamps[at]
    if time.days_between(crossing.date, stamp.date) > landing_days { break }
    if stamp.direction is :entry(_) and stamp.country == crossing.to {
      items.retain(item => not stamp.items.has(item))
    }
  }

  items
}

fn was_there_already(trail: Trail, crossing: Crossing) -> Bool {
  spec ledger = trail.ledger()
  proved require trail.is_sound()
  claim result == forecast.begins_day_in(crossing.to, ledger, crossing.date)

  at = trail.last_visit_before(crossing.date)
  has_left = trail.exit_date(at) is some(left) and left < crossing.date
  trail.visits[at].country == crossing.to and not has_left
}

// An earlier crossing of the same day was to take the item out of this one's destination.
fn is_way_back(item: Str, crossings: [Crossing], at: Size, departures: Departures) -> Bool {
  proved require are_departures(departures, crossings, crossings.size)
  claim result == forecast.is_way_back(item, crossings, at)

  ways_out = departures.get((crossings[at].date, crossings[at].to)) else return false
  ways_out.any(out => out < at and crossings[out].items.has(item))
}

// A write-off may come long after the loss, so it covers all the days between two sightings.
fn was_lost(trail: Trail, day: Date) -> Bool {
  spec ledger = trail.ledger()
  proved require trail.is_sound()
  claim result == forecast.was_lost_on(day, ledger)

  at = trail.last_visit_before(day)
  proof history.next_visit_is_next_sighting(at, trail.visits, ledger, trail.stamps.size)
  if trail.visits[at].written_off is none { return false }
  seen = trail.seen_after(at) else return true
  day < seen.date
}

spec fn are_departures(departures: Departures, crossings: [Crossing], until: Int) -> Bool {
  0 <= until <= crossings.size
    and (every key, listed in departures {
      every at in listed {
        at < until and key == (crossings[at].date, crossings[at].from)
      }
    })
    and every at in 0..until {
      departures.get((crossings[at].date, crossings[at].from)) is some(listed)
        and any own in listed { own == at }
    }
}

pub spec fn has_every_unstamped(
  unstamped: [Unstamped],
  tour: Tour,
  stamps: [Stamp],
  today: Date,
) -> Bool {
  every at, planned in tour.crossings {
    planned.date >= today or reports(unstamped, at, tour, stamps)
  }
}

spec fn reports(unstamped: [Unstamped], at: Int, tour: Tour, stamps: [Stamp]) -> Bool {
  planned = tour.crossings.get(at) else return false
  every item in planned.items {
    not lacks_stamp(item, at, tour, stamps) or any listed in unstamped {
      identical(listed.crossing, planned) and listed.items.has(item)
    }
  }
}

// The crossing was planned for a day that has passed, and each of these items does lack its stamp.
pub spec fn is_real(listed: Unstamped, tour: Tour, stamps: [Stamp], today: Date) -> Bool {
  listed.crossing.date < today
    and not listed.items.is_empty()
    and any at, planned in tour.crossings {
      identical(listed.crossing, planned) and every item in listed.items {
        planned.items.has(item) and lacks_stamp(item, at, tour, stamps)
      }
    }
}

spec fn lacks_stamp(item: Str, at: Int, tour: Tour, stamps: [Stamp]) -> Bool {
  tour.homes.get(item) is some(home)
    and not is_accounted_for(ledger_of(item, home, stamps, tour), tour.crossings, at)
}
