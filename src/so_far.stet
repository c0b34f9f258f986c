// Works out how far through today's plan each item has got. Where it is now doesn't tell, since a
// day trip ends where it began.
part proofs/so_far

import time { Date }
import ./forecast
import ./history { History }
import ./tour { Country, Crossing, Stamp }
import ./trail { Trail, Visit, start_of, visit_is_as_tallied }
import ./travel { Travel }

// For each item, returns how many of the first `remaining` crossings it has made. Those are the
// ones from today on, by date. `all_crossings` has the passed ones too, and is in the order
// entered.
pub fn crossings_made(
  all_crossings: [Crossing],
  past: History,
  remaining: [Crossing],
  today: Date,
) -> Map<Text, Size> {
  claim are_all_todays(result, remaining, today)
  claim every found in past.items {
    result.get(found.item) is some(count) and is_as_stamped(count, Travel {
      ledger: past.ledger_of(found),
      all_crossings,
      remaining,
      today,
    })
  }

  Map.of(
    past.items,
    found => (found.item, count_made(past.trail_of(found), all_crossings, remaining, today)),
  )
}

// Follows the item's visits from the start of the day, and matches each of its crossings with a
// later step from one visit to the next, until there's one that it hasn't made.
fn count_made(trail: Trail, all_crossings: [Crossing], remaining: [Crossing], today: Date) -> Size {
  spec travel = Travel { ledger: trail.ledger(), all_crossings, remaining, today }
  proved require trail.is_sound()
  claim are_due(remaining, result, today)
  claim is_as_stamped(result, travel)

  visits = trail.visits
  is_on_its_way = trail.exit_date(visits.size - 1) == today
  overnight = trail.last_visit_before(today)
  landed_in = night_crossing_to(trail, overnight, all_crossings, today)
  var here = overnight
  var count: Size = 0
  for at, crossing in remaining {
    invariant here < visits.size and start_of(visits, here) >= travel.overnight_visit()
    invariant travel.visit_before(at) == start_of(visits, here)
    invariant ends_at_last_stamped(count, at, travel)
    invariant has_been_at_destinations(at, travel)

    proof visit_is_as_stamped(visits, here, travel)
    proof stops_for_good(at, remaining.size, travel)
    if crossing.date > today { break }
    if not crossing.items.has(trail.item) { continue }

    // It flew ahead, unless it left overnight for where this crossing starts. Flying ahead only
    // makes the crossing once it's known to have gone on.
    if visits[here].country == crossing.to
        and not (here == overnight and landed_in == crossing.from) {
      if here == visits.size - 1 and is_on_its_way { count = at + 1 }
      continue
    }

    next = next_arrival(visits, here, crossing)
    proof next_arrival_is_first(visits, here, next, crossing, travel)
    here = next else break
    proof visit_is_as_stamped(visits, here, travel)
    count = at + 1
  }

  proof last_stamped_is_count(count, travel)
  count
}

// Returns where the item went from this visit, if it set out before today or was due to.
fn night_crossing_to(trail: Trail, here: Size, all_crossings: [Crossing], today: Date) -> Country? {
  spec ledger = trail.ledger()
  proved require trail.is_sound(), here < trail.visits.size
  claim every to: Country {
    (result == to)
      == travel.crossed_overnight(ledger, start_of(trail.visits, here), to, all_crossings, today)
  }

  proof visit_is_as_tallied(here, trail.visits, ledger, trail.stamps.size)
  proof history.next_visit_is_next_sighting(here, trail.visits, ledger, trail.stamps.size)
  visit = trail.visits[here]
  next = try trail.visits.get(here + 1)
  if trail.exit_date(here) is some(left) and left < today { return next.country }
  if next.entry is not none
      and was_due_to_cross(
        visit.country, next.country, trail.item, all_crossings, trail.stamps, today,
      ) {
    return next.country
  }

  none
}

// The item's last crossing of yesterday was by this route, and wasn't made by midnight. If it had
// been, and the item had then flown ahead, it would have left `to` more often than planned.
fn was_due_to_cross(
  from: Country,
  to: Country,
  item: Str,
  all_crossings: [Crossing],
  stamps: [Stamp],
  today: Date,
) -> Bool {
  claim result == travel.was_due_to_cross(from, to, item, all_crossings, stamps, today)

  last = all_crossings.find_last_where(
    crossing => time.days_between(crossing.date, today) == 1 and crossing.items.has(item)
  ) else return false
  all_crossings[last].from == from
    and all_crossings[last].to == to
    and not has_left_unplanned(to, item, all_crossings, stamps, today)
}

fn has_left_unplanned(
  country: Country,
  item: Str,
  all_crossings: [Crossing],
  stamps: [Stamp],
  today: Date,
) -> Bool {
  claim result == travel.has_left_unplanned(country, item, all_crossings, stamps, today)

  planned = all_crossings.count(crossing => {
    crossing.date < today and crossing.from == country and crossing.items.has(item)
  })

  stamped = stamps.count(stamp => {
    stamp.date < today
      and stamp.direction is :exit
      and stamp.country == country
      and stamp.items.has(item)
  })

  stamped > planned
}

// Returns the first visit after this one that the item came to by the crossing's route.
fn next_arrival(visits: [Visit], after: Size, crossing: Crossing) -> Size? {
  claim is_next_arrival(result, visits, after, crossing)

  for at in after + 1..visits.size {
    if visits[at - 1].country == crossing.from and visits[at].country == crossing.to { return at }
  }

  none
}

// The first `count` crossings are just those that the item's stamps show it to have got past.
pub spec fn is_as_stamped(count: Int, travel: Travel) -> Bool {
  (every at in 0..travel.remaining.size { (at < count) == travel.has_got_past(at) })
    and has_been_at_destinations(count, travel)
}

// However its stamps are matched with the plan, it skips no crossing to somewhere it hasn't been.
pub spec fn has_been_at_destinations(count: Int, travel: Travel) -> Bool {
  every at, crossing in travel.remaining {
    if at < count and crossing.items.has(travel.ledger.item) { travel.has_been_in(crossing.to) }
  }
}

// No crossing counts as made before its day.
pub spec fn are_all_todays(legs_made: Map<Text, Size>, remaining: [Crossing], today: Date) -> Bool {
  every _, count in legs_made { are_due(remaining, count, today) }
}

spec fn are_due(remaining: [Crossing], count: Int, today: Date) -> Bool {
  count <= remaining.size and every at in 0..count { remaining[at].date <= today }
}
