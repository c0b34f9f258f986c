// Tells whether an item crossed a border overnight. Its stamps alone may not show that, since one
// that got them both after midnight looks just like one that flew ahead and set out again today.
import time { Date }
import ./history
import ./tour { Country, Crossing, Stamp }
import ./trail { Trail, start_of, visit_is_as_tallied }
import ./travel

// Returns where the item went from the visit at this position, if it set out before today or was
// due to. `all_crossings` includes those that have passed, and is in the order entered.
pub fn destination(trail: Trail, at: Size, all_crossings: [Crossing], today: Date) -> Country? {
  spec ledger = trail.ledger()
  proved require trail.is_sound(), at < trail.visits.size
  claim every to: Country {
    (result == to)
      == travel.crossed_overnight(ledger, start_of(trail.visits, at), to, all_crossings, today)
  }

  proof visit_is_as_tallied(at, trail.visits, ledger, trail.stamps.size)
  proof history.next_visit_is_next_sighting(at, trail.visits, ledger, trail.stamps.size)
  visit = trail.visits[at]
  next = try trail.visits.get(at + 1)
  if trail.exit_date(at) is some(left) and left < today { return next.country }
  if next.entry is not none
      and was_due_to_cross(
        visit.country, next.country, trail.item, all_crossings, trail.stamps, today,
      ) {
    return next.country
  }

  none
}

// The item's last crossing of yesterday was by this route, and wasn't made by midnight. If it had
// been, and the item had then flown ahead, it would have left `to` more often than planned.
fn was_due_to_cross(
  from: Country,
  to: Country,
  item: Str,
  all_crossings: [Crossing],
  stamps: [Stamp],
  today: Date,
) -> Bool {
  claim result == travel.was_due_to_cross(from, to, item, all_crossings, stamps, today)

  last = all_crossings.find_last_where(
    crossing => time.days_between(crossing.date, today) == 1 and crossing.items.has(item)
  ) else return false
  all_crossings[last].from == from
    and all_crossings[last].to == to
    and not has_left_unplanned(to, item, all_crossings, stamps, today)
}

fn has_left_unplanned(
  country: Country,
  item: Str,
  all_crossings: [Crossing],
  stamps: [Stamp],
  today: Date,
) -> Bool {
  claim result == travel.has_left_unplanned(country, item, all_crossings, stamps, today)

  planned = all_crossings.count(crossing => {
    crossing.date < today and crossing.from == country and crossing.items.has(item)
  })

  stamped = stamps.count(stamp => {
    stamp.date < today
      and stamp.direction is :exit
      and stamp.country == country
      and stamp.items.has(item)
  })

  stamped > planned
}
