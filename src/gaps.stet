// Finds the stamps that a trail lacks, and the exits that came too late.
import time { Date }
import ./history { History, ItemHistory, Sighting, is_next_sighting, is_sighting_of, is_unseen }
import ./tally { turns_up, ends_visit, exits_needed, has_nothing_to_close, is_entry }
import ./tour { Carnet, Country, Stamp, Tour }
import ./trail { Stay }

pub data MissingStamp { item: Text, gap: Gap }

pub type Gap =
  // The item turned up somewhere else, and was never stamped out of this country.
  | exit(Country, seen_next: Sighting)
  // The item was stamped out, and had no entry to close.
  | entry(before: Sighting)
  // The item was stamped out, and hasn't been stamped in anywhere since.
  | arrival(after: Sighting)

// An exit that closed its entry, but that customs may still ask about.
pub data LateExit { item: Text, exit: Sighting, reason: Lateness }

pub type Lateness = past_deadline(Date) | after_next_stamp(Sighting)

// Stamps bear local dates, so a flight east over the date line can land the day before it left.
const date_line_days = 1

pub fn missing_stamps(past: History) -> List<MissingStamp> {
  claim every found in past.items {
    has_every_missing_entry(result, found.item, found.home, past.stamps)
      and has_every_missing_exit(result, found.item, found.home, past.stamps)
      and has_any_missing_arrival(result, found.item, found.home, past.stamps)
  }

  claim every missing in result {
    any found in past.items {
      found.item == missing.item and is_real(missing, found.home, past.stamps)
    }
  }

  past.items.flat_map(found => missing_for(found, past.stamps))
}

fn missing_for(found: ItemHistory, stamps: [Stamp]) -> List<MissingStamp> {
  proved require trail.is_trail_of(found.stays, found.item, found.home, stamps)
  claim has_every_missing_entry(result, found.item, found.home, stamps)
  claim has_every_missing_exit(result, found.item, found.home, stamps)
  claim has_any_missing_arrival(result, found.item, found.home, stamps)
  claim every missing in result {
    missing.item == found.item and is_real(missing, found.home, stamps)
  }

  item = found.item
  proof trail.visits_are_stays(found.stays, item, found.home, stamps)
  var missing = List<MissingStamp>()
  for at, stay in found.stays {
    invariant every i in 0..at {
      if found.stays[i].exit is none and i + 1 < found.stays.size {
        reports_missing_exit(missing, item, found.home, stamps, found.stays[i].entry else -1)
      }
    }

    invariant every i in 1..at {
      if found.stays[i].entry is none and found.stays[i].exit is some(exit) {
        reports_missing_entry(missing, item, stamps, exit)
      }
    }

    invariant if at == found.stays.size and found.stays[at - 1].exit is some(exit) {
      reports_missing_arrival(missing, item, stamps, exit)
    }

    proof history.next_stay_is_next_sighting(at, found.stays, item, found.home, stamps)
    seen_next = history.seen_after(at, found.stays, stamps)
    exit = stay.exit else {
      if stay.is_open() and seen_next is some(seen) {
        missing.push(MissingStamp { item, gap: :exit(stay.country, seen) })
      }

      continue
    }

    left = sighting(stamps[exit])
    is_first_stay = at == 0
    if stay.entry is none and not is_first_stay and stay.cleared is none {
      missing.push(MissingStamp { item, gap: :entry(left) })
    }

    if seen_next is none and stay.written_off is none {
      missing.push(MissingStamp { item, gap: :arrival(left) })
    }
  }

  proof history.next_stay_is_next_sighting(
    found.stays.size - 1,
    found.stays,
    item,
    found.home,
    stamps,
  )
  missing
}

pub fn late_exits(past: History, tour: Tour) -> List<LateExit> {
  claim every found in past.items {
    has_every_late_exit(result, found.item, found.home, past.stamps, tour)
  }

  claim every late in result {
    any found in past.items {
      found.item == late.item and is_late(late, found.home, past.stamps, tour)
    }
  }

  past.items.flat_map(found => late_for(found, past.stamps, tour))
}

fn late_for(found: ItemHistory, stamps: [Stamp], tour: Tour) -> List<LateExit> {
  proved require trail.is_trail_of(found.stays, found.item, found.home, stamps)
  proved require history.is_by_date(stamps)
  claim has_every_late_exit(result, found.item, found.home, stamps, tour)
  claim every late in result {
    late.item == found.item and is_late(late, found.home, stamps, tour)
  }

  item = found.item
  proof trail.visits_are_stays(found.stays, item, found.home, stamps)
  var late = List<LateExit>()
  for at, stay in found.stays {
    invariant every known in late {
      known.item == item and is_late(known, found.home, stamps, tour)
    }

    invariant every i in 0..at {
      if found.stays[i].exit is some(exit)
          and is_too_late(item, found.home, stamps, tour, trail.start_of(found.stays, i), exit) {
        reports_late_exit(late, item, stamps, exit)
      }
    }

    proof history.next_stay_is_next_sighting(at, found.stays, item, found.home, stamps)
    if stay.cleared is not none { continue }
    exit = stamps[stay.exit else continue]
    for reason in why_late(at, found.stays, found.home, stamps, tour.carnets) {
      late.push(LateExit { item, exit: sighting(exit), reason })
    }
  }

  late
}

// Returns the ways in which the exit from the stay at this position was late, if it has one.
pub fn why_late(
  at: Size,
  stays: [Stay],
  home: Country,
  stamps: [Stamp],
  carnets: Map<Text, Carnet>,
) -> List<Lateness> {
  stay = stays[at]
  left = stamps[stay.exit else return []].date
  var reasons = List<Lateness>()
  if stay.country != home and stay.entry is some(entry) {
    deadline = history.deadline(stamps[entry], carnets[stamps[entry].carnet].expires)
    if left > deadline { reasons.push(:past_deadline(deadline)) }
  }

  if history.seen_after(at, stays, stamps) is some(seen)
      and time.days_between(seen.date, left) > date_line_days {
    reasons.push(:after_next_stamp(seen))
  }

  reasons
}

fn sighting(stamp: Stamp) -> Sighting { Sighting { country: stamp.country, date: stamp.date } }

// An exit with nothing to close is reported as a missing entry.
pub spec fn has_every_missing_entry(
  missing: [MissingStamp],
  item: Str,
  home: Country,
  stamps: [Stamp],
) -> Bool {
  every exit in 0..stamps.size {
    if has_nothing_to_close(item, home, stamps, exit) {
      reports_missing_entry(missing, item, stamps, exit)
    }
  }
}

spec fn reports_missing_entry(
  missing: [MissingStamp],
  item: Str,
  stamps: [Stamp],
  exit: Int,
) -> Bool {
  any known in missing {
    known.item == item and known.gap is :entry(before) and is_sighting_of(before, stamps, exit)
  }
}

// An entry that still needs an exit, even at home, is missing one if the item has turned up since.
pub spec fn has_every_missing_exit(
  missing: [MissingStamp],
  item: Str,
  home: Country,
  stamps: [Stamp],
) -> Bool {
  every entry in -1..stamps.size {
    if is_never_closed(item, home, stamps, entry)
        and not is_unseen(item, home, stamps, entry, stamps.size) {
      reports_missing_exit(missing, item, home, stamps, entry)
    }
  }
}

spec fn reports_missing_exit(
  missing: [MissingStamp],
  item: Str,
  home: Country,
  stamps: [Stamp],
  entry: Int,
) -> Bool {
  any known in missing {
    known.item == item and is_exit_for(known.gap, item, home, stamps, entry)
  }
}

spec fn is_exit_for(gap: Gap, item: Str, home: Country, stamps: [Stamp], entry: Int) -> Bool {
  :exit(country, seen) = gap else return false
  country == (stamps.get(entry)?.country else home)
    and is_next_sighting(seen, item, home, stamps, entry)
}

pub spec fn is_never_closed(item: Str, home: Country, stamps: [Stamp], entry: Int) -> Bool {
  is_entry(item, stamps, entry) and exits_needed(item, home, stamps, entry, stamps.size) > 0
}

// An item whose last visit has ended is missing the entry that would begin its next.
pub spec fn has_any_missing_arrival(
  missing: [MissingStamp],
  item: Str,
  home: Country,
  stamps: [Stamp],
) -> Bool {
  every exit in 0..stamps.size {
    if ends_last_visit(item, home, stamps, exit) {
      reports_missing_arrival(missing, item, stamps, exit)
    }
  }
}

pub spec fn reports_missing_arrival(
  missing: [MissingStamp],
  item: Str,
  stamps: [Stamp],
  exit: Int,
) -> Bool {
  any known in missing {
    known.item == item and known.gap is :arrival(after) and is_sighting_of(after, stamps, exit)
  }
}

pub spec fn ends_last_visit(item: Str, home: Country, stamps: [Stamp], exit: Int) -> Bool {
  any start in -1..stamps.size {
    ends_visit(item, home, stamps, start, exit)
      and is_unseen(item, home, stamps, start, stamps.size)
  }
}

// The stamps do have this gap.
pub spec fn is_real(missing: MissingStamp, home: Country, stamps: [Stamp]) -> Bool {
  item = missing.item
  match missing.gap {
    :exit(_, _) => any entry in -1..stamps.size {
      is_never_closed(item, home, stamps, entry)
        and is_exit_for(missing.gap, item, home, stamps, entry)
    }
    :entry(before) => any exit in 0..stamps.size {
      has_nothing_to_close(item, home, stamps, exit) and is_sighting_of(before, stamps, exit)
    }
    :arrival(after) => any exit in 0..stamps.size {
      ends_last_visit(item, home, stamps, exit) and is_sighting_of(after, stamps, exit)
    }
  }
}

pub spec fn has_every_late_exit(
  late: [LateExit],
  item: Str,
  home: Country,
  stamps: [Stamp],
  tour: Tour,
) -> Bool {
  every start in -1..stamps.size {
    every exit in 0..stamps.size {
      if ends_visit(item, home, stamps, start, exit)
          and is_too_late(item, home, stamps, tour, start, exit) {
        reports_late_exit(late, item, stamps, exit)
      }
    }
  }
}

spec fn reports_late_exit(late: [LateExit], item: Str, stamps: [Stamp], exit: Int) -> Bool {
  any known in late {
    known.item == item and is_sighting_of(known.exit, stamps, exit)
  }
}

// The visit that began at `start` ended after its deadline, or over a day after another had begun.
pub spec fn is_too_late(
  item: Str,
  home: Country,
  stamps: [Stamp],
  tour: Tour,
  start: Int,
  exit: Int,
) -> Bool {
  left = stamps.get(exit) else return false
  (tally.enters(item, stamps, start)
      and left.country != home
      and not history.may_leave_on(left.date, start, stamps, tour))
    or any next in 0..stamps.size {
      start < next
        and turns_up(item, home, stamps, next)
        and time.days_between(stamps[next].date, left.date) > 1
    }
}

// The exit was too late, and the reason names the real deadline or the real next sighting.
pub spec fn is_late(late: LateExit, home: Country, stamps: [Stamp], tour: Tour) -> Bool {
  any start in -1..stamps.size {
    any exit in 0..stamps.size {
      ends_visit(late.item, home, stamps, start, exit)
        and is_sighting_of(late.exit, stamps, exit)
        and match late.reason {
          :past_deadline(last_day) => late.exit.country != home
            and start < exit
            and history.is_deadline_of(last_day, start, stamps, tour)
            and late.exit.date > last_day
          :after_next_stamp(seen) => is_next_sighting(seen, late.item, home, stamps, start)
            and time.days_between(seen.date, late.exit.date) > 1
        }
    }
  }
}
