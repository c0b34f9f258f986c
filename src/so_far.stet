// Works out how far through today's plan each item has got. Where it is now doesn't tell, since a
// day trip ends where it began.
import time { Date }
import ./history { History, ItemHistory }
import ./tour { Crossing, Stamp }
import ./trail { Stay }

// For each item, returns how many crossings at the start of the plan are behind it. The plan is in
// order, from today on.
pub fn crossings_behind(past: History, plan: [Crossing], today: Date) -> Map<Text, Size> {
  claim are_all_todays(result, plan, today)

  Map.of(past.items, found => (found.item, count_behind(found, past.stamps, plan, today)))
}

// Follows the item's stays from the start of the day, and matches each of its crossings with a
// later step from one stay to the next, until there's one that it hasn't made.
fn count_behind(found: ItemHistory, stamps: [Stamp], plan: [Crossing], today: Date) -> Size {
  claim are_due(plan, result, today)

  stays = found.stays
  is_on_its_way = stays[stays.size - 1].exit is some(exit) and stamps[exit].date == today
  var here = stays.find_last_where(stay => {
    (stay.entry else stay.exit) is some(first) and stamps[first].date < today
  }) else 0

  var count: Size = 0
  for at, crossing in plan {
    if crossing.date > today { break }
    if not crossing.items.has(found.item) { continue }

    // It flew ahead. That only puts the crossing behind it once it's known to have gone on.
    if stays[here].country == crossing.to {
      if here == stays.size - 1 and is_on_its_way { count = at + 1 }
      continue
    }

    here = next_arrival(stays, here, crossing) else break
    count = at + 1
  }

  count
}

// Returns the first stay after this one that the item came to by the crossing's route.
fn next_arrival(stays: [Stay], after: Size, crossing: Crossing) -> Size? {
  for at in after + 1..stays.size {
    if stays[at - 1].country == crossing.from and stays[at].country == crossing.to { return at }
  }

  none
}

// No crossing is written off before its day.
pub spec fn are_all_todays(behind: Map<Text, Size>, plan: [Crossing], today: Date) -> Bool {
  every _, count in behind { are_due(plan, count, today) }
}

spec fn are_due(plan: [Crossing], count: Int, today: Date) -> Bool {
  count <= plan.size and every at in 0..count { plan[at].date <= today }
}
