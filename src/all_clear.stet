// What "All clear" promises. These are about the tour itself, and not about the report's lists, so
// a finding that was dropped on the way to the verdict would break them.
part of report

pub proof fn all_clear_is_safe(tour: Tour, today: Date) {
  spec report = Report.of(tour, today)
  spec ahead = forecast_of(tour, report.past, today)

  require report.is_all_clear()

  claim every stamp in tour.stamps { stamp.date <= today }
  claim every count in tour.form_counts { count.date <= today }
  claim every planned in tour.crossings {
    planned.date < today or forecast.is_allowed(planned, tour)
  }

  claim every at, planned in tour.crossings {
    planned.date >= today or every item in planned.items {
      tour.homes.get(item) is some(home)
        and forecast.is_accounted_for(ahead.ledger_of(item, home), tour.crossings, at)
    }
  }

  claim every item, _ in tour.homes { is_back_from_day_trips(item, ahead) }
  claim every item, home in tour.homes { has_sound_stamps(ahead.ledger_of(item, home)) }
  claim every item, home in tour.homes { has_no_idle_settlement(ahead.ledger_of(item, home)) }
  claim every item, home in tour.homes { has_no_idle_extension(ahead.ledger_of(item, home)) }
  claim every item, home in tour.homes { leaves_in_time(item, home, ahead, today) }
  claim every item, _ in tour.homes { is_at_every_border(item, ahead) }
  claim every item, home in tour.homes { ends_well(item, home, ahead) }
  claim every stock in report.stocks {
    forms.covers_forecast(stock, ahead) and not stock.needs_recount
  }

  // The claims about crossings and borders are proved without these, but only after a long search.
  proof passed_crossings_were_made(tour, ahead.stamps, today)
  proof no_stamp_is_idle(report.settlements, report.past, tour)
  proof no_item_is_misplaced(report.legs, ahead)
  prove every item, home in tour.homes { leaves_in_time(item, home, ahead, today) } by {
    on_course_leaves_in_time(report.open_entries, item, home, ahead, today)
  }

  prove every item, home in tour.homes { is_back_from_day_trips(item, ahead) } by {
    ways_back_were_made(item, home, ahead)
  }

  prove every item, home in tour.homes { ends_well(item, home, ahead) } by {
    ends_at_home(item, home, report.missing_stamps, ahead, today)
  }
}

// A second check on `is_accounted_for`, which doesn't use its excuses. If the item was to leave a
// country and come back on a day that has passed, it has been stamped in there, unless a write-off
// lists it.
spec fn is_back_from_day_trips(item: Str, ahead: Forecast) -> Bool {
  every at, back in ahead.tour.crossings {
    every earlier, out in ahead.tour.crossings {
      if earlier < at
          and out.date == back.date
          and back.date < ahead.today
          and out.from == back.to
          and out.items.has(item)
          and back.items.has(item) {
        any stamp in ahead.stamps {
          forecast.lands(item, stamp, back)
            or (stamp.direction is :settlement(:written_off, _) and stamp.items.has(item))
        }
      }
    }
  }
}

// Every exit had an entry and was in time, and the item left nowhere without an exit, except on
// visits that were settled.
spec fn has_sound_stamps(ledger: Ledger) -> Bool {
  every start in -1..ledger.stamps.size {
    (not ledger.has_nothing_to_close(start) or ledger.is_cleared(start))
      and (if gaps.is_never_closed(ledger, start) { ledger.is_unseen(start, ledger.stamps.size) })
      and every exit in 0..ledger.stamps.size {
        if ledger.closes(start, exit) {
          not ledger.is_too_late(start, exit) or ledger.is_cleared(start)
        }
      }
  }
}

spec fn has_no_idle_settlement(ledger: Ledger) -> Bool {
  every at in 0..ledger.stamps.size { ledger.settlement(at) is none or ledger.settles_a_visit(at) }
}

spec fn has_no_idle_extension(ledger: Ledger) -> Bool {
  every at in 0..ledger.stamps.size { ledger.extension(at) is none or ledger.extends_a_visit(at) }
}

// If the item is abroad, a crossing that's still to come takes it out by its deadline.
spec fn leaves_in_time(item: Str, home: Country, ahead: Forecast, today: Date) -> Bool {
  every at, entry in ahead.stamps {
    if ahead.ledger_of(item, home).is_still_inside(at) {
      any way_out in 0..ahead.remaining.size {
        ahead.moves(item, way_out)
          and ahead.remaining[way_out].from == entry.country
          and ahead.remaining[way_out].carnet == entry.carnet
          and ahead.remaining[way_out].date >= today
          and ahead.ledger_of(item, home)
            .may_leave_on(ahead.remaining[way_out].date, at, ahead.stamps.size)
      }
    }
  }
}

spec fn ends_well(item: Str, home: Country, ahead: Forecast) -> Bool {
  place = ahead.place_before(item, ahead.remaining.size)
  place == :home(home) or place == :off_tour
}

spec fn is_at_every_border(item: Str, ahead: Forecast) -> Bool {
  every at, crossing in ahead.remaining {
    if ahead.moves(item, at) {
      ahead.place_before(item, at) is some(place) and forecast.is_ready(place, crossing)
    }
  }
}
