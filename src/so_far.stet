// Works out how far through today's plan each item has got. Where it is now doesn't tell, since a
// day trip ends where it began.
part proofs/so_far

import time { Date }
import ./forecast
import ./history { History, ItemHistory }
import ./tour { Country, Crossing }
import ./trail { Stay, start_of }
import ./travel { Travel }

// For each item, returns how many crossings at the start of the plan are behind it. The plan is in
// order, from today on.
pub fn crossings_behind(past: History, plan: [Crossing], today: Date) -> Map<Text, Size> {
  claim are_all_todays(result, plan, today)
  claim every found in past.items {
    result.get(found.item) is some(count)
      and is_as_stamped(count, Travel { ledger: past.ledger_of(found), plan, today })
  }

  Map.of(past.items, found => (found.item, count_behind(found, past, plan, today)))
}

// Follows the item's stays from the start of the day, and matches each of its crossings with a
// later step from one stay to the next, until there's one that it hasn't made.
fn count_behind(found: ItemHistory, past: History, plan: [Crossing], today: Date) -> Size {
  spec travel = Travel { ledger: past.ledger_of(found), plan, today }
  proved require is_trail_for(found.stays, travel)
  claim are_due(plan, result, today)
  claim is_as_stamped(result, travel)

  stays = found.stays
  is_on_its_way = stays[stays.size - 1].exit is some(exit) and past.stamps[exit].date == today
  var here = found.last_stay_before(today, past)
  var count: Size = 0
  for at, crossing in plan {
    invariant here < stays.size and start_of(stays, here) >= travel.overnight_visit()
    invariant travel.visit_before(at) == start_of(stays, here)
    invariant ends_at_last_stamped(count, at, travel)
    invariant has_been_at_destinations(at, travel)
    invariant every i in 0..at { plan[i].date <= today }

    proof stay_is_as_stamped(stays, here, travel)
    proof stops_for_good(at, plan.size, travel)
    if crossing.date > today { break }
    if not crossing.items.has(found.item) { continue }

    // It flew ahead. That only puts the crossing behind it once it's known to have gone on.
    if stays[here].country == crossing.to
        and not crossed_overnight(found, here, crossing.from, past, today) {
      if here == stays.size - 1 and is_on_its_way { count = at + 1 }
      continue
    }

    next = next_arrival(stays, here, crossing)
    proof next_arrival_is_first(stays, here, next, crossing, travel)
    here = next else break
    proof stay_is_as_stamped(stays, here, travel)
    count = at + 1
  }

  proof last_stamped_is_count(count, travel)
  count
}

// The item went straight from this stay to the country, and set out before today.
fn crossed_overnight(
  found: ItemHistory,
  here: Size,
  to: Country,
  past: History,
  today: Date,
) -> Bool {
  spec ledger = past.ledger_of(found)
  proved require trail.is_trail_of(found.stays, ledger), here < found.stays.size
  claim result == travel.crossed_overnight(ledger, start_of(found.stays, here), to, today)

  proof trail.stay_is_visit(here, found.stays, ledger, past.stamps.size)
  proof history.next_stay_is_next_sighting(here, found.stays, ledger, past.stamps.size)
  if found.stays.get(here + 1)?.country != to { return false }
  found.stays[here].exit is some(exit) and past.stamps[exit].date < today
}

// Returns the first stay after this one that the item came to by the crossing's route.
fn next_arrival(stays: [Stay], after: Size, crossing: Crossing) -> Size? {
  claim is_next_arrival(result, stays, after, crossing)

  for at in after + 1..stays.size {
    if stays[at - 1].country == crossing.from and stays[at].country == crossing.to { return at }
  }

  none
}

// The first `count` crossings are just those that the item's stamps show it to have got past.
pub spec fn is_as_stamped(count: Int, travel: Travel) -> Bool {
  (every at in 0..travel.plan.size { (at < count) == travel.has_got_past(at) })
    and has_been_at_destinations(count, travel)
}

// However its stamps are matched with the plan, it skips no crossing to somewhere it hasn't been.
pub spec fn has_been_at_destinations(count: Int, travel: Travel) -> Bool {
  every at, crossing in travel.plan {
    if at < count and crossing.items.has(travel.ledger.item) { travel.has_been_in(crossing.to) }
  }
}

// No crossing is written off before its day.
pub spec fn are_all_todays(behind: Map<Text, Size>, plan: [Crossing], today: Date) -> Bool {
  every _, count in behind { are_due(plan, count, today) }
}

spec fn are_due(plan: [Crossing], count: Int, today: Date) -> Bool {
  count <= plan.size and every at in 0..count { plan[at].date <= today }
}
