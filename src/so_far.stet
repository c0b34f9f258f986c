// Works out how far through today's plan each item has got. Where it is now doesn't tell, since a
// day trip ends where it began.
part proofs/so_far

import time { Date }
import ./forecast
import ./history { History }
import ./tour { Country, Crossing, Stamp }
import ./trail { Trail, Visit, start_of, visit_is_as_tallied }
import ./travel { Travel }

// For each item, returns how many crossings at the start of the plan are behind it. The plan is in
// order, from today on. `written` has all the tour's crossings, in the order entered.
pub fn crossings_behind(
  written: [Crossing],
  past: History,
  plan: [Crossing],
  today: Date,
) -> Map<Text, Size> {
  claim are_all_todays(result, plan, today)
  claim every found in past.items {
    result.get(found.item) is some(count)
      and is_as_stamped(count, Travel { ledger: past.ledger_of(found), written, plan, today })
  }

  Map.of(
    past.items,
    found => (found.item, count_behind(past.trail_of(found), written, plan, today)),
  )
}

// Follows the item's visits from the start of the day, and matches each of its crossings with a
// later step from one visit to the next, until there's one that it hasn't made.
fn count_behind(trail: Trail, written: [Crossing], plan: [Crossing], today: Date) -> Size {
  spec travel = Travel { ledger: trail.ledger(), written, plan, today }
  proved require trail.is_sound()
  claim are_due(plan, result, today)
  claim is_as_stamped(result, travel)

  visits = trail.visits
  is_on_its_way = trail.exit_date(visits.size - 1) == today
  overnight = trail.last_visit_before(today)
  landed_in = night_crossing_to(trail, overnight, written, today)
  var here = overnight
  var count: Size = 0
  for at, crossing in plan {
    invariant here < visits.size and start_of(visits, here) >= travel.overnight_visit()
    invariant travel.visit_before(at) == start_of(visits, here)
    invariant ends_at_last_stamped(count, at, travel)
    invariant has_been_at_destinations(at, travel)

    proof visit_is_as_stamped(visits, here, travel)
    proof stops_for_good(at, plan.size, travel)
    if crossing.date > today { break }
    if not crossing.items.has(trail.item) { continue }

    // It flew ahead, unless it left overnight for where this crossing starts. Flying ahead only
    // puts the crossing behind it once it's known to have gone on.
    if visits[here].country == crossing.to
        and not (here == overnight and landed_in == crossing.from) {
      if here == visits.size - 1 and is_on_its_way { count = at + 1 }
      continue
    }

    next = next_arrival(visits, here, crossing)
    proof next_arrival_is_first(visits, here, next, crossing, travel)
    here = next else break
    proof visit_is_as_stamped(visits, here, travel)
    count = at + 1
  }

  proof last_stamped_is_count(count, travel)
  count
}

// Returns where the item went from this visit, if it set out before today or was due to.
fn night_crossing_to(trail: Trail, here: Size, written: [Crossing], today: Date) -> Country? {
  spec ledger = trail.ledger()
  proved require trail.is_sound(), here < trail.visits.size
  claim every to: Country {
    (result == to)
      == travel.crossed_overnight(ledger, start_of(trail.visits, here), to, written, today)
  }

  proof visit_is_as_tallied(here, trail.visits, ledger, trail.stamps.size)
  proof history.next_visit_is_next_sighting(here, trail.visits, ledger, trail.stamps.size)
  visit = trail.visits[here]
  next = try trail.visits.get(here + 1)
  if trail.exit_date(here) is some(left) and left < today { return next.country }
  if next.entry is not none
      and was_due_to_cross(visit.country, next.country, trail.item, written, trail.stamps, today) {
    return next.country
  }

  none
}

// The item's last crossing of yesterday was by this route, and wasn't made by midnight. If it had
// been, and the item had then flown ahead, it would have left `to` more often than planned.
fn was_due_to_cross(
  from: Country,
  to: Country,
  item: Str,
  written: [Crossing],
  stamps: [Stamp],
  today: Date,
) -> Bool {
  claim result == travel.was_due_to_cross(from, to, item, written, stamps, today)

  last = written.find_last_where(
    crossing => time.days_between(crossing.date, today) == 1 and crossing.items.has(item)
  ) else return false
  written[last].from == from
    and written[last].to == to
    and not has_left_unplanned(to, item, written, stamps, today)
}

fn has_left_unplanned(
  country: Country,
  item: Str,
  written: [Crossing],
  stamps: [Stamp],
  today: Date,
) -> Bool {
  claim result == travel.has_left_unplanned(country, item, written, stamps, today)

  planned = written.count(crossing => {
    crossing.date < today and crossing.from == country and crossing.items.has(item)
  })

  stamped = stamps.count(stamp => {
    stamp.date < today
      and stamp.direction is :exit
      and stamp.country == country
      and stamp.items.has(item)
  })

  stamped > planned
}

// Returns the first visit after this one that the item came to by the crossing's route.
fn next_arrival(visits: [Visit], after: Size, crossing: Crossing) -> Size? {
  claim is_next_arrival(result, visits, after, crossing)

  for at in after + 1..visits.size {
    if visits[at - 1].country == crossing.from and visits[at].country == crossing.to { return at }
  }

  none
}

// The first `count` crossings are just those that the item's stamps show it to have got past.
pub spec fn is_as_stamped(count: Int, travel: Travel) -> Bool {
  (every at in 0..travel.plan.size { (at < count) == travel.has_got_past(at) })
    and has_been_at_destinations(count, travel)
}

// However its stamps are matched with the plan, it skips no crossing to somewhere it hasn't been.
pub spec fn has_been_at_destinations(count: Int, travel: Travel) -> Bool {
  every at, crossing in travel.plan {
    if at < count and crossing.items.has(travel.ledger.item) { travel.has_been_in(crossing.to) }
  }
}

// No crossing is written off before its day.
pub spec fn are_all_todays(behind: Map<Text, Size>, plan: [Crossing], today: Date) -> Bool {
  every _, count in behind { are_due(plan, count, today) }
}

spec fn are_due(plan: [Crossing], count: Int, today: Date) -> Bool {
  count <= plan.size and every at in 0..count { plan[at].date <= today }
}
