// The library's answer: all that the stage manager needs to know about a tour on one day.
part all_clear, proofs/report

import time { Date }
import ./forecast { Forecast }
import ./forms { Stock }
import ./gaps { LateExit, MissingStamp }
import ./history { History, Obligation }
import ./itinerary { Itinerary, Leg, forecast_of, leg_is_as_forecast, skips_as_stamped }
import ./outcomes
import ./passed { Unstamped }
import ./so_far
import ./stragglers
import ./tally { Ledger, ledger_of }
import ./tour { Country, FormCount, Stamp, Tour }

// An item that's officially inside a foreign country, and whether the plan gets it out.
pub data OpenEntry {
  obligation: Obligation,
  carnet: Text,
  country: Country,
  entered: Date,
  // The date of the planned crossing that will close this entry, if there is one.
  departure: Date?,
  // Most of the items that came in with it, or were there with it, have moved on without it.
  is_left_behind: Bool,
}

// An item that the last of its planned crossings leaves in a foreign country.
pub data EndsAbroad { item: Text, carnet: Text, country: Country, expires: Date }

pub data Report {
  today: Date,
  past: History,
  // The nearest deadline comes first.
  open_entries: List<OpenEntry>,
  missing_stamps: List<MissingStamp>,
  late_exits: List<LateExit>,
  // The settlements and extensions up to today, by date.
  settlements: List<outcomes.Outcome>,
  // The crossings whose day has passed without an entry stamp, by date.
  unstamped: List<Unstamped>,
  legs: List<Leg>,
  // How many of the first legs each item has got past, by today's stamps.
  legs_made: Map<Text, Size>,
  ending_abroad: List<EndsAbroad>,
  stocks: List<Stock>,
  // These are dated after today, and count for nothing in the rest of the report.
  future_stamps: List<Stamp>,
  future_settlements: List<Stamp>,  // with the extensions, by date
  future_counts: List<FormCount>,
}

// Most of these claims say exactly what one of the report's lists holds, in the terms of
// tally.stet, forecast.stet and travel.stet. The same slip in those terms and in the code would
// still be proved. So a claim that's marked as a second check rules out one harm again, in plainer
// terms of its own. Keep those, here and in other files, even though they follow from the exact
// claims.
pub fn Report.of(tour: Tour, today: Date) -> Report {
  spec stamps = result.past.stamps
  spec ahead = forecast_of(tour, result.past, today)

  // What's dated after today is set aside, and the other stamps are replayed.
  claim identical(result.past, History.of(tour, today))
  claim identical(
    result.future_stamps,
    tour.stamps.filter(stamp => stamp.date > today and stamp.direction is :entry(_) | :exit),
  )
  claim is_permutation(
    result.future_settlements,
    tour.stamps.filter(
      stamp => stamp.date > today and stamp.direction is :settlement(_, _) | :extension(_, _)
    ),
  )
  claim result.future_counts == tour.form_counts.filter(count => count.date > today)

  // The open entries are just those that still need an exit, with their flags and deadlines.
  claim lists_every_open_entry(result.open_entries, stamps, tour)
  claim every open in result.open_entries { is_as_stamped(open, stamps, tour) }
  claim every open in result.open_entries { departs_as_forecast(open, ahead) }

  // A caller who reads the obligations in `past` finds none that's missing from the open entries.
  claim lists_every_obligation(result.open_entries, result.past)

  // Second checks on deadlines and departures, which go straight to the stamps and the crossings.
  claim every open in result.open_entries { has_own_deadline(open.obligation, stamps, tour) }
  claim every open in result.open_entries { has_real_departure(open, tour, today) }

  // Every stamp that's missing or late is reported, and no other is.
  claim every item, home in tour.homes {
    gaps.has_every_missing_entry(result.missing_stamps, ahead.ledger_of(item, home))
      and gaps.has_every_missing_exit(result.missing_stamps, ahead.ledger_of(item, home))
  }

  claim has_every_missing_arrival(result.missing_stamps, ahead)
  claim every missing in result.missing_stamps {
    tour.homes.get(missing.item) is some(home)
      and gaps.is_real(missing, ahead.ledger_of(missing.item, home))
  }

  claim every item, home in tour.homes {
    gaps.has_every_late_exit(result.late_exits, ahead.ledger_of(item, home))
  }

  claim every late in result.late_exits {
    tour.homes.get(late.item) is some(home) and gaps.is_late(late, ahead.ledger_of(late.item, home))
  }

  // So is every item that no stamp accounts for, on a crossing whose day has passed.
  claim passed.has_every_unstamped(result.unstamped, tour, stamps, today)
  claim every listed in result.unstamped { passed.is_real(listed, tour, stamps, today) }

  // Every settlement and extension is listed, with just the items that it did and didn't apply to.
  claim outcomes.has_every_outcome(result.settlements, result.past)
  claim every outcome in result.settlements { outcomes.is_real(outcome, result.past) }

  // This gives the report's legs the second checks of `Itinerary.of`.
  claim identical(result.legs, Itinerary.of(tour, result.past, today).legs)

  // Every remaining crossing is checked against where its items will be.
  claim result.legs.size == ahead.remaining.size
  claim so_far.are_all_todays(result.legs_made, ahead.remaining, today)
  claim skips_as_stamped(result.legs_made, ahead)
  claim every at, leg in result.legs { leg_is_as_forecast(leg, at, ahead) }
  claim lists_what_ends_abroad(result.ending_abroad, ahead)

  // Every kind of form in every carnet is set against the crossings that move an item.
  claim forms.has_every_stock(result.stocks, tour)
  claim every stock in result.stocks {
    forms.is_right(stock, tour, result.past, result.legs, today)
  }

  // A second check on shortages, which counts from the forecast and not from the legs.
  claim every stock in result.stocks {
    (stock.runs_out is none) == forms.covers_forecast(stock, ahead)
  }

  past = History.of(tour, today)
  itinerary = Itinerary.of(tour, past, today)
  spec whole_itinerary = itinerary  // The report takes its legs.
  report = Report {
    today,
    past,
    open_entries: open_entries(past, itinerary),
    missing_stamps: missing_stamps(past, itinerary),
    late_exits: gaps.late_exits(past),
    settlements: outcomes.outcomes_of(past),
    unstamped: passed.unstamped_crossings(tour, past, today),
    legs: itinerary.legs,
    legs_made: itinerary.legs_made,
    ending_abroad: ending_abroad(itinerary, tour),
    stocks: forms.stocks(tour, past, itinerary.legs, today),
    future_stamps: tour.stamps.filter(stamp => stamp.date > today and stamp.crosses_border()),
    future_settlements: tour.stamps
      .filter(stamp => stamp.date > today and not stamp.crosses_border())
      .sorted_by(stamp => stamp.date),
    future_counts: tour.form_counts.filter(count => count.date > today),
  }

  proof findings_follow_forecast(report, whole_itinerary, tour, today)
  report
}

// An open entry is on course if a planned crossing will close it by its deadline.
pub fn OpenEntry.is_on_course(self) -> Bool {
  not @is_left_behind and @departure is some(date) and date <= @obligation.deadline
}

pub fn Report.is_all_clear(self) -> Bool {
  @open_entries.all(open => open.is_on_course())
    and @missing_stamps.is_empty()
    and @late_exits.is_empty()
    and @settlements.all(outcome => outcome.not_applied_to.is_empty())
    and @unstamped.is_empty()
    and @legs.all(leg => not leg.is_refused and leg.misplaced.is_empty())
    and @ending_abroad.is_empty()
    and @stocks.all(stock => stock.runs_out is none and not stock.needs_recount)
    and @future_stamps.is_empty()
    and @future_settlements.is_empty()
    and @future_counts.is_empty()
}

fn open_entries(past: History, itinerary: Itinerary) -> List<OpenEntry> {
  claim lists_every_obligation(result, past)
  claim every open in result {
    describes_its_entry(open, past.stamps)
      and departs_on_first_move(open, itinerary)
      and any found in past.items { found.obligations.has(open.obligation) }
  }

  left_behind = stragglers.entries_left_behind(past)
  past.items
    .flat_map(found => found.obligations)
    .map(
      owed => OpenEntry.of(owed, past.stamps[owed.entry], left_behind.has(owed.entry), itinerary)
    )
    .sorted_by(open => (open.obligation.deadline, open.obligation.entry))
}

fn OpenEntry.of(
  obligation: Obligation,
  entry: Stamp,
  has_tour_moved_on: Bool,
  itinerary: Itinerary,
) -> OpenEntry {
  claim result.obligation == obligation and departs_on_first_move(result, itinerary)
  claim result.carnet == entry.carnet
    and result.country == entry.country
    and result.entered == entry.date

  // No crossing can clear a flag, since the item is no longer there to be stamped out.
  is_there = obligation.seen_next is none
  first = itinerary.first_moves.get(obligation.item)
  OpenEntry {
    obligation,
    carnet: entry.carnet,
    country: entry.country,
    entered: entry.date,
    departure: if is_there and first is some(next) and next.move is :depart {
      next.date
    } else {
      none
    },
    is_left_behind: is_there and has_tour_moved_on,
  }
}

fn missing_stamps(past: History, itinerary: Itinerary) -> List<MissingStamp> {
  claim every found in past.items {
    gaps.has_every_missing_entry(result, past.ledger_of(found))
      and gaps.has_every_missing_exit(result, past.ledger_of(found))
  }

  claim every missing in result {
    any found in past.items {
      found.item == missing.item and gaps.is_real(missing, past.ledger_of(found))
    }
  }

  claim lists_unplanned_arrivals(result, past, itinerary)

  gaps.missing_stamps(past).filter(missing => not is_expected(missing, itinerary))
}

// An item that's on its way isn't missing a stamp, as long as the plan has it arriving.
fn is_expected(missing: MissingStamp, itinerary: Itinerary) -> Bool {
  missing.gap is :arrival(_) and itinerary.first_moves.get(missing.item)?.move == :arrive
}

fn ending_abroad(itinerary: Itinerary, tour: Tour) -> List<EndsAbroad> {
  claim lists_last_places(result, itinerary)

  var found = List<EndsAbroad>()
  for item, _ in itinerary.first_moves {
    :abroad(country, carnet) = itinerary.places[item] else continue
    found.push(EndsAbroad { item, carnet, country, expires: tour.carnets[carnet].expires })
  }

  found
}

spec fn lists_every_obligation(open_entries: [OpenEntry], past: History) -> Bool {
  every found in past.items {
    every owed in found.obligations {
      any open in open_entries { open.obligation == owed }
    }
  }
}

// Whatever a stamp lists is on the report for as long as that entry needs an exit.
spec fn lists_every_open_entry(open_entries: [OpenEntry], stamps: [Stamp], tour: Tour) -> Bool {
  every entry, stamp in stamps {
    every item in stamp.items {
      tour.homes.get(item) is some(home)
        and (if ledger_of(item, home, stamps, tour).is_still_inside(entry) {
          any open in open_entries {
            open.obligation.item == item and open.obligation.entry == entry
          }
        })
    }
  }
}

// The entry does still need an exit, and its flag and its deadline are those that the stamps give.
spec fn is_as_stamped(open: OpenEntry, stamps: [Stamp], tour: Tour) -> Bool {
  owed = open.obligation
  home = tour.homes.get(owed.item) else return false
  ledger = ledger_of(owed.item, home, stamps, tour)
  describes_its_entry(open, stamps)
    and history.is_open_entry(owed, ledger)
    and history.is_due_in_time(owed, ledger)
}

// Nobody is given longer than the carnet allows, or a date that was meant for another item or
// visit. It's the entry's own, unless an extension there listed the item before it entered anywhere
// again.
spec fn has_own_deadline(owed: Obligation, stamps: [Stamp], tour: Tour) -> Bool {
  entry = stamps.get(owed.entry) else return false
  carnet = tour.carnets.get(entry.carnet) else return false
  owed.deadline <= carnet.expires and any at in owed.entry..stamps.size {
    gives_until(owed.deadline, stamps[at], carnet.expires)
      and stamps[at].items.has(owed.item)
      and stamps[at].country == entry.country
      and stamps[at].carnet == entry.carnet
      and every between in owed.entry + 1..=at {
        not (stamps[between].direction is :entry(_) and stamps[between].items.has(owed.item))
      }
  }
}

spec fn gives_until(day: Date, stamp: Stamp, expires: Date) -> Bool {
  match stamp.direction {
    :entry(none) => day == expires
    :entry(some(until)) | :extension(until, _) => day == until or (day == expires and day < until)
    :exit | :settlement(_, _) => false
  }
}

spec fn describes_its_entry(open: OpenEntry, stamps: [Stamp]) -> Bool {
  entry = stamps.get(open.obligation.entry) else return false
  open.carnet == entry.carnet and open.country == entry.country and open.entered == entry.date
}

// The departure is the crossing that first moves the item, if that starts in the entry's country
// and on its carnet. A flagged entry has none.
spec fn departs_as_forecast(open: OpenEntry, ahead: Forecast) -> Bool {
  date = open.departure
    else return every at in 0..ahead.remaining.size { not is_way_out(open, at, ahead) }
  any at in 0..ahead.remaining.size {
    is_way_out(open, at, ahead) and ahead.remaining[at].date == date
  }
}

spec fn is_way_out(open: OpenEntry, at: Int, ahead: Forecast) -> Bool {
  item = open.obligation.item
  open.obligation.seen_next is none
    and ahead.stays_put(item, at)
    and ahead.moves(item, at)
    and ahead.remaining[at].from == open.country
    and ahead.remaining[at].carnet == open.carnet
}

// Nobody is told to count on a departure unless a crossing that's still to come takes that item out
// of that country, on that carnet, before the carnet has expired.
spec fn has_real_departure(open: OpenEntry, tour: Tour, today: Date) -> Bool {
  date = open.departure else return true
  open.obligation.seen_next is none and date >= today and any planned in tour.crossings {
    planned.date == date
      and planned.items.has(open.obligation.item)
      and planned.from == open.country
      and planned.to != open.country
      and planned.carnet == open.carnet
      and forecast.is_allowed(planned, tour)
  }
}

// An item that's stamped out and not in is reported just if the plan doesn't pick it up there.
spec fn has_every_missing_arrival(missing: [MissingStamp], ahead: Forecast) -> Bool {
  every item, home in ahead.tour.homes {
    every exit in 0..ahead.stamps.size {
      if gaps.awaits_arrival(ahead.ledger_of(item, home), exit) {
        gaps.reports_missing_arrival(missing, item, ahead.stamps, exit)
          != (any at in 0..ahead.remaining.size { ahead.picks_up(item, at) })
      }
    }
  }
}

// These are just the items that the plan moves, and leaves abroad.
spec fn lists_what_ends_abroad(listed: [EndsAbroad], ahead: Forecast) -> Bool {
  (every end in listed {
    not ahead.stays_put(end.item, ahead.remaining.size)
      and ahead.place_before(end.item, ahead.remaining.size) == :abroad(end.country, end.carnet)
  })
    and every item, _ in ahead.tour.homes {
      if not ahead.stays_put(item, ahead.remaining.size)
          and ahead.place_before(item, ahead.remaining.size) is some(:abroad(_, _)) {
        any end in listed { end.item == item }
      }
    }
}
