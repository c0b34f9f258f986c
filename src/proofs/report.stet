// Why the report's findings are those that the tally and the forecast describe.
part of report

// The report's helpers make claims about the history and the itinerary that they're given. This
// turns those into the claims of `Report.of`, which are about the tour itself.
proof fn findings_follow_forecast(report: Report, itinerary: Itinerary, tour: Tour, today: Date) {
  spec past = report.past
  spec ahead = forecast_of(tour, past, today)

  require past.follows_items_of(tour), itinerary.is_as_forecast(ahead)
  require every item, _ in itinerary.first_moves { tour.homes.has(item) }
  require lists_every_obligation(report.open_entries, past)
  require every open in report.open_entries {
    is_as_stamped(open, past.stamps, tour) and departs_on_first_move(open, itinerary)
  }

  require lists_unplanned_arrivals(report.missing_stamps, past, itinerary)
  require lists_last_places(report.ending_abroad, itinerary)
  require every stock in report.stocks { forms.is_right(stock, tour, past, itinerary.legs, today) }

  claim lists_every_open_entry(report.open_entries, past.stamps, tour)
  claim every open in report.open_entries {
    has_own_deadline(open.obligation, past.stamps, tour)
  } by {
    deadline_is_its_own(open, past.stamps, tour)
  }

  claim every open in report.open_entries {
    departs_as_forecast(open, ahead) and has_real_departure(open, tour, today)
  } by {
    departure_follows_forecast(open, itinerary, ahead)
  }

  claim has_every_missing_arrival(report.missing_stamps, ahead)
  claim lists_what_ends_abroad(report.ending_abroad, ahead)
  claim every stock in report.stocks {
    (stock.runs_out is none) == forms.covers_forecast(stock, ahead)
  } by {
    forms.stock_follows_forecast(stock, past, itinerary.legs, ahead, today)
  }

  obligations_cover_open_entries(report.open_entries, past, tour)
  arrivals_follow_forecast(report.missing_stamps, past, itinerary, ahead)
  endings_follow_forecast(report.ending_abroad, itinerary, ahead)
}

proof fn obligations_cover_open_entries(listed: [OpenEntry], past: History, tour: Tour) {
  require lists_every_obligation(listed, past)
  require past.follows_items_of(tour)
  claim lists_every_open_entry(listed, past.stamps, tour)
}

proof fn deadline_is_its_own(open: OpenEntry, stamps: [Stamp], tour: Tour) {
  require is_as_stamped(open, stamps, tour)
  claim has_own_deadline(open.obligation, stamps, tour)
}

spec fn departs_on_first_move(open: OpenEntry, itinerary: Itinerary) -> Bool {
  first = itinerary.first_moves.get(open.obligation.item) else return open.departure is none
  if open.obligation.seen_next is none and first.move is :depart {
    open.departure == first.date
  } else {
    open.departure is none
  }
}

proof fn departure_follows_forecast(open: OpenEntry, itinerary: Itinerary, ahead: Forecast) {
  require itinerary.is_as_forecast(ahead), departs_on_first_move(open, itinerary)
  require is_as_stamped(open, ahead.stamps, ahead.tour)
  claim departs_as_forecast(open, ahead)

  spec item = open.obligation.item
  if open.obligation.seen_next is none {
    spec ledger = ahead.ledger_of(item, ahead.tour.homes[item])
    forecast.unseen_visit_is_last(ledger)
    tally.settled_entry_is_closed(ledger, :written_off, open.obligation.entry, ahead.stamps.size)
    prove forecast.last_sighting(ahead.ledger_of(item, ahead.tour.homes[item]), ahead.stamps.size)
      == open.obligation.entry
  }
}

spec fn is_arriving(item: Str, itinerary: Itinerary) -> Bool {
  itinerary.first_moves.get(item) is some(first) and first.move is :arrive
}

spec fn lists_unplanned_arrivals(
  missing: [MissingStamp],
  past: History,
  itinerary: Itinerary,
) -> Bool {
  (every found in past.items {
    is_arriving(found.item, itinerary)
      or gaps.has_any_missing_arrival(missing, past.ledger_of(found))
  })
    and every known in missing {
      if known.gap is :arrival(_) { not is_arriving(known.item, itinerary) }
    }
}

proof fn arrivals_follow_forecast(
  missing: [MissingStamp],
  past: History,
  itinerary: Itinerary,
  ahead: Forecast,
) {
  require itinerary.is_as_forecast(ahead),
    past.follows_items_of(ahead.tour),
    identical(ahead.stamps, past.stamps)
  require lists_unplanned_arrivals(missing, past, itinerary)
  claim has_every_missing_arrival(missing, ahead)

  prove every item, home in ahead.tour.homes {
    every exit in 0..ahead.stamps.size {
      if gaps.awaits_arrival(ahead.ledger_of(item, home), exit) {
        is_arriving(item, itinerary)
          == any at in 0..ahead.remaining.size { ahead.picks_up(item, at) }
      }
    }
  } by {
    last_exit_is_place(ahead.ledger_of(item, home))
  }
}

proof fn last_exit_is_place(ledger: Ledger) {
  claim every exit in 0..ledger.stamps.size {
    if gaps.awaits_arrival(ledger, exit) { forecast.stamped_place(ledger) is :left(_) }
  }

  spec start = forecast.last_sighting(ledger, ledger.stamps.size)
  prove every exit in 0..ledger.stamps.size {
    if ledger.closes(start, exit) { ledger.exits_needed(start, ledger.stamps.size) == 0 }
  } by {
    tally.stays_closed(ledger, start, exit + 1, ledger.stamps.size)
  }
}

spec fn lists_last_places(listed: [EndsAbroad], itinerary: Itinerary) -> Bool {
  (every end in listed {
    itinerary.first_moves.has(end.item)
      and itinerary.places.get(end.item) == :abroad(end.country, end.carnet)
  })
    and every item, _ in itinerary.first_moves {
      if itinerary.places.get(item) is some(:abroad(_, _)) {
        any end in listed { end.item == item }
      }
    }
}

proof fn endings_follow_forecast(listed: [EndsAbroad], itinerary: Itinerary, ahead: Forecast) {
  require itinerary.is_as_forecast(ahead), lists_last_places(listed, itinerary)
  require every item, _ in itinerary.first_moves { ahead.tour.homes.has(item) }
  claim lists_what_ends_abroad(listed, ahead)
}

proof fn on_course_leaves_in_time(
  listed: [OpenEntry],
  item: Str,
  home: Country,
  ahead: Forecast,
  today: Date,
) {
  require ahead.tour.homes.get(item) == home,
    every crossing in ahead.remaining { crossing.date >= today }
  require lists_every_open_entry(listed, ahead.stamps, ahead.tour)
  require every open in listed {
    is_as_stamped(open, ahead.stamps, ahead.tour)
      and departs_as_forecast(open, ahead)
      and open.departure is some(date)
      and date <= open.obligation.deadline
  }

  claim leaves_in_time(item, home, ahead, today)
}

proof fn ends_at_home(
  item: Str,
  home: Country,
  missing: [MissingStamp],
  ahead: Forecast,
  today: Date,
) {
  require ahead.tour.homes.get(item) == home, leaves_in_time(item, home, ahead, today)
  require missing.is_empty(),
    has_every_missing_arrival(missing, ahead),
    lists_what_ends_abroad([], ahead)
  claim ends_well(item, home, ahead)

  spec start = forecast.last_sighting(ahead.ledger_of(item, home), ahead.stamps.size)
  place_changes_by_moves(item, home, ahead, ahead.remaining.size)
  if forecast.stamped_place(ahead.ledger_of(item, home)) is :left(_) {
    closed_entry_has_an_exit(ahead.ledger_of(item, home), start, ahead.stamps.size)
    prove any exit in 0..ahead.stamps.size { ahead.ledger_of(item, home).ends_visit(start, exit) }
  }
}

proof fn place_changes_by_moves(item: Str, home: Country, ahead: Forecast, until: Int) {
  require ahead.tour.homes.get(item) == home, until >= 0
  claim ahead.place_before(item, until) is some(place)
    and if ahead.stays_put(item, until) {
      place == forecast.stamped_place(ahead.ledger_of(item, home))
    } else {
      place == :home(home) or place is :abroad(_, _)
    }

  decreases until

  if until > 0 { place_changes_by_moves(item, home, ahead, until - 1) }
}

proof fn closed_entry_has_an_exit(ledger: Ledger, entry: Int, until: Int) {
  require entry >= -1, until >= 0
  claim if ledger.exits_needed(entry, until) == 0 {
    any exit in 0..until {
      ledger.exits_needed(entry, exit) > 0 and ledger.exits_needed(entry, exit + 1) == 0
    }
  }

  decreases until

  if until > 0 { closed_entry_has_an_exit(ledger, entry, until - 1) }
}

proof fn no_item_is_misplaced(legs: [Leg], ahead: Forecast) {
  require legs.size == ahead.remaining.size
  require every at, leg in legs {
    leg_is_as_forecast(leg, at, ahead) and leg.misplaced.is_empty()
  }

  claim every item, _ in ahead.tour.homes { is_at_every_border(item, ahead) }
}

proof fn passed_crossings_were_made(tour: Tour, stamps: [Stamp], today: Date) {
  require passed.has_every_unstamped([], tour, stamps, today)
  claim every at, planned in tour.crossings {
    planned.date >= today or every item in planned.items {
      tour.homes.get(item) is some(home)
        and forecast.is_accounted_for(ledger_of(item, home, stamps, tour), tour.crossings, at)
    }
  }
}

proof fn ways_back_were_made(item: Str, home: Country, ahead: Forecast) {
  require ahead.tour.homes.get(item) == home
  require passed.has_every_unstamped([], ahead.tour, ahead.stamps, ahead.today)
  claim is_back_from_day_trips(item, ahead)
}

proof fn no_stamp_is_idle(listed: [outcomes.Outcome], past: History, tour: Tour) {
  require past.follows_items_of(tour), outcomes.has_every_outcome(listed, past)
  require every outcome in listed { outcome.not_applied_to.is_empty() }
  claim every item, home in tour.homes {
    has_no_idle_settlement(ledger_of(item, home, past.stamps, tour))
      and has_no_idle_extension(ledger_of(item, home, past.stamps, tour))
  }
}
