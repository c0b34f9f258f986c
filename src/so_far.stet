// Works out how far through today's plan each item has got. Where it is now doesn't tell, since a
// day trip ends where it began.
part proofs/so_far

import time { Date }
import ./forecast
import ./history { History }
import ./night_crossing
import ./tour { Country, Crossing }
import ./trail { Trail, Visit, start_of }
import ./travel { Travel, crossed_overnight }

// For each item, returns how many of the first `remaining` crossings it has made. Those are the
// ones from today on, by date. `all_crossings` has the passed ones too, and is in the order
// entered.
pub fn crossings_made(
  all_crossings: [Crossing],
  past: History,
  remaining: [Crossing],
  today: Date,
) -> Map<Text, Size> {
  claim are_all_todays(result, remaining, today)
  claim every found in past.items {
    result.get(found.item) is some(count) and is_as_stamped(count, Travel {
      ledger: past.ledger_of(found),
      all_crossings,
      remaining,
      today,
    })
  }

  Map.of(
    past.items,
    found => (found.item, count_made(past.trail_of(found), all_crossings, remaining, today)),
  )
}

// How far through its visits an item has been followed. Only the last visit before today can have
// ended in a night crossing.
data Position { visit: Size, left_overnight_for: Country? = none }

// An item that doesn't have to make a crossing flew ahead of it.
fn has_to_make(crossing: Crossing, here: Position, visits: [Visit]) -> Bool {
  is_elsewhere = visits[here.visit].country != crossing.to
  has_to_come_back = here.left_overnight_for == crossing.from
  is_elsewhere or has_to_come_back
}

// Follows the item's visits from the start of the day, and matches each of its crossings with a
// later step from one visit to the next, until there's one that it hasn't made.
fn count_made(trail: Trail, all_crossings: [Crossing], remaining: [Crossing], today: Date) -> Size {
  spec travel = Travel { ledger: trail.ledger(), all_crossings, remaining, today }
  proved require trail.is_sound()
  claim are_due(remaining, result, today)
  claim is_as_stamped(result, travel)

  visits = trail.visits
  is_on_its_way = trail.exit_date(visits.size - 1) == today
  last_before_today = trail.last_visit_before(today)
  var here = Position {
    visit: last_before_today,
    left_overnight_for: night_crossing.destination(trail, last_before_today, all_crossings, today),
  }

  var count: Size = 0
  for at, crossing in remaining {
    invariant is_position_before(at, here, visits, travel)
    invariant ends_at_last_stamped(count, at, travel)
    invariant has_been_at_destinations(at, travel)

    proof visit_is_as_stamped(visits, here.visit, travel)
    proof stops_for_good(at, remaining.size, travel)
    if crossing.date > today { break }
    if not crossing.items.has(trail.item) { continue }

    if has_to_make(crossing, here, visits) {
      next = next_arrival(visits, here.visit, crossing)
      proof next_arrival_is_first(visits, here.visit, next, crossing, travel)
      arrival = next else break
      here = Position { visit: arrival }
      proof visit_is_as_stamped(visits, here.visit, travel)
      count = at + 1
    } else if here.visit == visits.size - 1 and is_on_its_way {
      // It flew ahead, which only counts once it's known to have gone on.
      count = at + 1
    }
  }

  proof last_stamped_is_count(count, travel)
  count
}

// Returns the first visit after this one that the item came to by the crossing's route.
fn next_arrival(visits: [Visit], after: Size, crossing: Crossing) -> Size? {
  claim is_next_arrival(result, visits, after, crossing)

  for at in after + 1..visits.size {
    if visits[at - 1].country == crossing.from and visits[at].country == crossing.to { return at }
  }

  none
}

// The first `count` crossings are just those that the item's stamps show it to have got past.
pub spec fn is_as_stamped(count: Int, travel: Travel) -> Bool {
  (every at in 0..travel.remaining.size { (at < count) == travel.has_got_past(at) })
    and has_been_at_destinations(count, travel)
}

// A second check on `has_got_past`. However an item's stamps are matched with the crossings, it
// skips none to somewhere it hasn't been.
pub spec fn has_been_at_destinations(count: Int, travel: Travel) -> Bool {
  every at, crossing in travel.remaining {
    if at < count and crossing.items.has(travel.ledger.item) { travel.has_been_in(crossing.to) }
  }
}

// No crossing counts as made before its day.
pub spec fn are_all_todays(legs_made: Map<Text, Size>, remaining: [Crossing], today: Date) -> Bool {
  every _, count in legs_made { are_due(remaining, count, today) }
}

spec fn are_due(remaining: [Crossing], count: Int, today: Date) -> Bool {
  count <= remaining.size and every at in 0..count { remaining[at].date <= today }
}
