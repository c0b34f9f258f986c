// The terms in which claims say where the plan takes an item. They follow one item at a time, from
// its stamps on, and share no code with the itinerary. None of this is built into the program.
import time { Date }
import ./itinerary { Place }
import ./tally { Ledger }
import ./tour { Country, Crossing, Stamp, Tour }
import ./travel { Travel }

// The stamps up to today, and the crossings from today on, both in order.
pub spec data Forecast { tour: Tour, stamps: [Stamp], remaining: [Crossing], today: Date }

pub spec fn Forecast.has_got_past(self, item: Str, at: Int) -> Bool {
  @tour.homes.get(item) is some(home) and @travel_of(item, home).has_got_past(at)
}

pub spec fn Forecast.travel_of(self, item: Str, home: Country) -> Travel {
  Travel {
    ledger: @ledger_of(item, home),
    all_crossings: @tour.crossings,
    remaining: @remaining,
    today: @today,
  }
}

pub spec fn Forecast.ledger_of(self, item: Str, home: Country) -> Ledger {
  tally.ledger_of(item, home, @stamps, @tour)
}

// Where the item is just before the remaining crossing at this position.
pub spec fn Forecast.place_before(self, item: Str, at: Int) -> Place? {
  decreases at

  home = try @tour.homes.get(item)
  if at <= 0 { return stamped_place(@ledger_of(item, home)) }
  place = try @place_before(item, at - 1)
  crossing = @remaining.get(at - 1) else return place
  if is_allowed(crossing, @tour)
      and not @has_got_past(item, at - 1)
      and takes(crossing, item, place, @stamps) {
    destination(crossing, home)
  } else {
    place
  }
}

pub spec fn Forecast.moves(self, item: Str, at: Int) -> Bool {
  crossing = @remaining.get(at) else return false
  place = @place_before(item, at) else return false
  is_allowed(crossing, @tour)
    and not @has_got_past(item, at)
    and takes(crossing, item, place, @stamps)
}

pub spec fn Forecast.stays_put(self, item: Str, until: Int) -> Bool {
  every at in 0..until { not @moves(item, at) }
}

// This is the first crossing that moves the item, and it starts where the stamps left the item.
pub spec fn Forecast.picks_up(self, item: Str, at: Int) -> Bool {
  place = @place_before(item, 0) else return false
  @stays_put(item, at) and @moves(item, at) and is_ready(place, @remaining[at])
}

pub spec fn is_allowed(crossing: Crossing, tour: Tour) -> Bool {
  tour.carnets.get(crossing.carnet) is some(carnet) and crossing.date <= carnet.expires
}

// A crossing takes each item that it lists, except one that's off the tour or has already made it.
pub spec fn takes(crossing: Crossing, item: Str, place: Place, stamps: [Stamp]) -> Bool {
  crossing.items.has(item)
    and place is not :off_tour
    and (is_ready(place, crossing) or not has_made(crossing, item, place, stamps))
}

spec fn has_made(crossing: Crossing, item: Str, place: Place, stamps: [Stamp]) -> Bool {
  (place is :home(country) and country == crossing.to)
    or (place is :abroad(country, _) and country == crossing.to)
    or any stamp in stamps {
      stamp.date >= crossing.date
        and stamp.direction is :entry(_)
        and stamp.country == crossing.to
        and stamp.items.has(item)
    }
}

// The item is where the crossing starts, and abroad it's on the crossing's carnet.
pub spec fn is_ready(place: Place, crossing: Crossing) -> Bool {
  match place {
    :home(country) | :left(country) => country == crossing.from
    :abroad(country, carnet) => country == crossing.from and carnet == crossing.carnet
    :off_tour => false
  }
}

pub spec fn destination(crossing: Crossing, home: Country) -> Place {
  if crossing.to == home { :home(home) } else { :abroad(crossing.to, crossing.carnet) }
}

// The item is where it last turned up, unless it has been written off or stamped out there.
pub spec fn stamped_place(ledger: Ledger) -> Place {
  start = last_sighting(ledger, ledger.stamps.size)
  if ledger.is_written_off(start) { return :off_tour }
  country = ledger.stamps.get(start)?.country else ledger.home
  if ledger.exits(start) or ledger.exits_needed(start, ledger.stamps.size) == 0 {
    return :left(country)
  }

  if ledger.stamps.get(start) is some(entry) and country != ledger.home {
    :abroad(country, entry.carnet)
  } else {
    :home(ledger.home)
  }
}

pub spec fn last_sighting(ledger: Ledger, until: Int) -> Int {
  claim result == -1 or (0 <= result < until and ledger.turns_up(result))
  claim every at in result + 1..until { not ledger.turns_up(at) }
  decreases until

  if until <= 0 { return -1 }
  if ledger.turns_up(until - 1) { until - 1 } else { last_sighting(ledger, until - 1) }
}

pub proof fn unseen_visit_is_last(ledger: Ledger) {
  claim every start in -1..ledger.stamps.size {
    if (start == -1 or ledger.turns_up(start)) and ledger.is_unseen(start, ledger.stamps.size) {
      last_sighting(ledger, ledger.stamps.size) == start
    }
  }
}

// On a crossing whose day has passed, the item went ahead, or was lost, or else was stamped in on
// that day or the next, on any carnet. The crossings are in the order written.
pub spec fn is_accounted_for(ledger: Ledger, crossings: [Crossing], at: Int) -> Bool {
  crossing = crossings.get(at) else return false
  went_ahead(ledger, crossings, at)
    or was_lost_on(crossing.date, ledger)
    or any stamp in ledger.stamps { lands(ledger.item, stamp, crossing) }
}

pub spec fn went_ahead(ledger: Ledger, crossings: [Crossing], at: Int) -> Bool {
  crossing = crossings.get(at) else return false
  begins_day_in(crossing.to, ledger, crossing.date) and not is_way_back(ledger.item, crossings, at)
}

// A crossing of the same date, written earlier, starts from this one's destination and lists the
// item, on any carnet.
pub spec fn is_way_back(item: Str, crossings: [Crossing], at: Int) -> Bool {
  back = crossings.get(at) else return false
  any earlier, out in crossings {
    earlier < at and out.date == back.date and out.from == back.to and out.items.has(item)
  }
}

pub spec fn lands(item: Str, stamp: Stamp, crossing: Crossing) -> Bool {
  0 <= time.days_between(crossing.date, stamp.date) <= 1
    and stamp.direction is :entry(_)
    and stamp.country == crossing.to
    and stamp.items.has(item)
}

// By the stamps before this day, the item last turned up in the country, and wasn't stamped out.
pub spec fn begins_day_in(country: Country, ledger: Ledger, day: Date) -> Bool {
  until = stamps_before(day, ledger.stamps)
  start = last_sighting(ledger, until)
  country == (ledger.stamps.get(start)?.country else ledger.home)
    and every exit in 0..until { not ledger.ends_visit(start, exit) }
}

// A visit that began before this day was written off, and the item didn't turn up again by that
// day.
pub spec fn was_lost_on(day: Date, ledger: Ledger) -> Bool {
  start = last_sighting(ledger, stamps_before(day, ledger.stamps))
  ledger.is_written_off(start) and every at, stamp in ledger.stamps {
    if start < at and ledger.turns_up(at) { day < stamp.date }
  }
}

pub spec fn stamps_before(day: Date, stamps: [Stamp]) -> Int {
  stamps.count(stamp => stamp.date < day)
}
