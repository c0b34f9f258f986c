// Why following an item's stays comes to the same as following its stamps.
part of so_far

spec fn is_trail_for(stays: [Stay], travel: Travel) -> Bool {
  trail.is_trail_of(stays, travel.ledger) and history.is_by_date(travel.ledger.stamps)
}

// The item turns up just where a stay begins, and comes there from the stay before.
proof fn stays_are_visits(stays: [Stay], travel: Travel) {
  require is_trail_for(stays, travel)
  claim every at, stay in stays { travel.country_of(start_of(stays, at)) == stay.country }
  claim every at in 1..stays.size {
    travel.ledger.turns_up(start_of(stays, at))
      and forecast.last_sighting(travel.ledger, start_of(stays, at)) == start_of(stays, at - 1)
  }

  claim every visit in 0..travel.ledger.stamps.size {
    if travel.ledger.turns_up(visit) {
      any at in 1..stays.size { start_of(stays, at) == visit }
    }
  }

  prove every at in 1..stays.size {
    travel.ledger.turns_up(start_of(stays, at))
      and forecast.last_sighting(travel.ledger, start_of(stays, at)) == start_of(stays, at - 1)
  } by {
    history.next_stay_is_next_sighting(at - 1, stays, travel.ledger, travel.ledger.stamps.size)
  }
}

proof fn next_arrival_is_first(
  stays: [Stay],
  here: Int,
  next: Size?,
  crossing: Crossing,
  travel: Travel,
) {
  require is_trail_for(stays, travel), 0 <= here < stays.size
  require is_next_arrival(next, stays, here, crossing)
  claim travel.first_arrival(crossing, start_of(stays, here) + 1)
    == if next is some(at) { some(start_of(stays, at)) } else { none }
  claim if next is some(at) { start_of(stays, at) > start_of(stays, here) }

  stays_are_visits(stays, travel)
}

spec fn is_next_arrival(next: Size?, stays: [Stay], after: Int, crossing: Crossing) -> Bool {
  (if next is some(at) { after < at < stays.size and takes_route(stays, at, crossing) })
    and every at in after + 1..(next else stays.size) { not takes_route(stays, at, crossing) }
}

spec fn takes_route(stays: [Stay], at: Int, crossing: Crossing) -> Bool {
  stays.get(at - 1)?.country == crossing.from and stays.get(at)?.country == crossing.to
}

// What the code reads off a stay, from the overnight one on, is what the stamps say of its visit.
proof fn stay_is_as_stamped(stays: [Stay], here: Int, travel: Travel) {
  require is_trail_for(stays, travel), 0 <= here < stays.size
  require start_of(stays, here) >= travel.overnight_visit()
  claim travel.country_of(start_of(stays, here)) == stays[here].country
  claim travel.has_been_in(stays[here].country)
  claim travel.is_on_its_way_from(start_of(stays, here))
    == (here == stays.size - 1
      and stays[here].exit is some(exit)
      and travel.ledger.stamps[exit].date == travel.today)

  stays_are_visits(stays, travel)
  history.earlier_stamps_come_first(travel.today, travel.ledger.stamps)
}

// The item is past no crossing after one that it hasn't made.
proof fn stops_for_good(at: Int, until: Int, travel: Travel) {
  require at >= 0
  claim if travel.visit_before(at + 1) is none {
    every later in at..until { travel.visit_before(later + 1) is none }
  }

  decreases until - at

  if until > at { stops_for_good(at, until - 1, travel) }
}

// Of the crossings before `until`, the last that the stamps show is the one before `count`.
spec fn ends_at_last_stamped(count: Int, until: Int, travel: Travel) -> Bool {
  0 <= count <= until
    and (count == 0 or travel.is_stamped_past(count - 1))
    and every later in count..until { not travel.is_stamped_past(later) }
}

proof fn last_stamped_is_count(count: Int, travel: Travel) {
  require ends_at_last_stamped(count, travel.plan.size, travel)
  claim every at in 0..travel.plan.size { (at < count) == travel.has_got_past(at) }
}
