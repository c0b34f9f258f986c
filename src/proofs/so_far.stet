// Why following an item's visits comes to the same as following its stamps.
part of so_far

spec fn is_trail_for(visits: [Visit], travel: Travel) -> Bool {
  trail.is_trail_of(visits, travel.ledger) and history.is_by_date(travel.ledger.stamps)
}

// The stamps put the item here, just before the remaining crossing at `at`.
spec fn is_position_before(at: Int, here: Position, visits: [Visit], travel: Travel) -> Bool {
  start = start_of(visits, here.visit)
  here.visit < visits.size
    and start >= travel.overnight_visit()
    and travel.visit_before(at) == start
    and every to: Country {
      (here.left_overnight_for == to)
        == (start == travel.overnight_visit()
          and crossed_overnight(travel.ledger, start, to, travel.all_crossings, travel.today))
    }
}

// The item turns up just where a visit begins, and comes there from the visit before.
proof fn visits_follow_sightings(visits: [Visit], travel: Travel) {
  require is_trail_for(visits, travel)
  claim every at, visit in visits { travel.country_of(start_of(visits, at)) == visit.country }
  claim every at in 1..visits.size {
    travel.ledger.turns_up(start_of(visits, at))
      and forecast.last_sighting(travel.ledger, start_of(visits, at)) == start_of(visits, at - 1)
  }

  claim every start in 0..travel.ledger.stamps.size {
    if travel.ledger.turns_up(start) {
      any at in 1..visits.size { start_of(visits, at) == start }
    }
  }

  prove every at in 1..visits.size {
    travel.ledger.turns_up(start_of(visits, at))
      and forecast.last_sighting(travel.ledger, start_of(visits, at)) == start_of(visits, at - 1)
  } by {
    history.next_visit_is_next_sighting(at - 1, visits, travel.ledger, travel.ledger.stamps.size)
  }
}

proof fn next_arrival_is_first(
  visits: [Visit],
  here: Int,
  next: Size?,
  crossing: Crossing,
  travel: Travel,
) {
  require is_trail_for(visits, travel), 0 <= here < visits.size
  require is_next_arrival(next, visits, here, crossing)
  claim travel.first_arrival(crossing, start_of(visits, here) + 1)
    == if next is some(at) { some(start_of(visits, at)) } else { none }
  claim if next is some(at) { start_of(visits, at) > start_of(visits, here) }

  visits_follow_sightings(visits, travel)
}

spec fn is_next_arrival(next: Size?, visits: [Visit], after: Int, crossing: Crossing) -> Bool {
  (if next is some(at) {
    after < at < visits.size and takes_route(visits, at, crossing)
  }) and every at in after + 1..(next else visits.size) { not takes_route(visits, at, crossing) }
}

spec fn takes_route(visits: [Visit], at: Int, crossing: Crossing) -> Bool {
  visits.get(at - 1)?.country == crossing.from and visits.get(at)?.country == crossing.to
}

// What the code reads off a visit, from the overnight one on, is what the stamps say of it.
proof fn visit_is_as_stamped(visits: [Visit], here: Int, travel: Travel) {
  require is_trail_for(visits, travel), 0 <= here < visits.size
  require start_of(visits, here) >= travel.overnight_visit()
  claim travel.country_of(start_of(visits, here)) == visits[here].country
  claim travel.has_been_in(visits[here].country)
  claim travel.is_on_its_way_from(start_of(visits, here))
    == (here == visits.size - 1
      and visits[here].exit is some(exit)
      and travel.ledger.stamps[exit].date == travel.today)

  visits_follow_sightings(visits, travel)
  history.earlier_stamps_come_first(travel.today, travel.ledger.stamps)
}

// The item is past no crossing after one that it hasn't made.
proof fn stops_for_good(at: Int, until: Int, travel: Travel) {
  require at >= 0
  claim if travel.visit_before(at + 1) is none {
    every later in at..until { travel.visit_before(later + 1) is none }
  }

  decreases until - at

  if until > at { stops_for_good(at, until - 1, travel) }
}

// Of the crossings before `until`, the last that the stamps show is the one before `count`.
spec fn ends_at_last_stamped(count: Int, until: Int, travel: Travel) -> Bool {
  0 <= count <= until
    and (count == 0 or travel.is_stamped_past(count - 1))
    and every later in count..until { not travel.is_stamped_past(later) }
}

proof fn last_stamped_is_count(count: Int, travel: Travel) {
  require ends_at_last_stamped(count, travel.remaining.size, travel)
  claim every at in 0..travel.remaining.size { (at < count) == travel.has_got_past(at) }
}
