// Finds the stamps that a trail lacks, and the exits that came too late.
import time { Date }
import ./date_line
import ./history { History, is_next_sighting, is_sighting_of }
import ./tally { Ledger }
import ./tour { Country, Stamp }
import ./trail { Sighting, Trail, Visit, endings_are_as_tallied, start_of, visit_is_as_tallied }

pub data MissingStamp { item: Text, gap: Gap }

pub type Gap =
  // The item turned up somewhere else, and was never stamped out of this country.
  | exit(Country, seen_next: Sighting)
  // The item was stamped out, and had no entry to close.
  | entry(before: Sighting)
  // The item was stamped out, and hasn't been stamped in anywhere since.
  | arrival(after: Sighting)

// An exit that closed its entry, but that customs may still ask about.
pub data LateExit { item: Text, exit: Sighting, reason: Lateness }

pub type Lateness = past_deadline(Date) | after_next_stamp(Sighting)

pub fn missing_stamps(past: History) -> List<MissingStamp> {
  claim every found in past.items {
    has_every_missing_entry(result, past.ledger_of(found))
      and has_every_missing_exit(result, past.ledger_of(found))
      and has_any_missing_arrival(result, past.ledger_of(found))
  }

  claim every missing in result {
    any found in past.items {
      found.item == missing.item and is_real(missing, past.ledger_of(found))
    }
  }

  past.items.flat_map(found => missing_for(past.trail_of(found)))
}

fn missing_for(trail: Trail) -> List<MissingStamp> {
  spec ledger = trail.ledger()
  proved require trail.is_sound()
  claim has_every_missing_entry(result, ledger)
  claim has_every_missing_exit(result, ledger)
  claim has_any_missing_arrival(result, ledger)
  claim every missing in result { missing.item == trail.item and is_real(missing, ledger) }

  item = trail.item
  stamps = trail.stamps
  proof endings_are_as_tallied(trail.visits, ledger)
  var missing = List<MissingStamp>()
  for at, visit in trail.visits {
    invariant every i in 0..at {
      if trail.visits[i].is_open() and i + 1 < trail.visits.size {
        reports_missing_exit(missing, ledger, trail.visits[i].entry else -1)
      }
    }

    invariant every i in 1..at {
      if trail.visits[i].entry is none
          and trail.visits[i].cleared is none
          and trail.visits[i].exit is some(exit) {
        reports_missing_entry(missing, item, stamps, exit)
      }
    }

    invariant if at == trail.visits.size
        and trail.visits[at - 1].written_off is none
        and trail.visits[at - 1].exit is some(exit) {
      reports_missing_arrival(missing, item, stamps, exit)
    }

    proof history.next_visit_is_next_sighting(at, trail.visits, ledger, stamps.size)
    seen_next = trail.seen_after(at)
    exit = visit.exit else {
      if visit.is_open() and seen_next is some(seen) {
        missing.push(MissingStamp { item, gap: :exit(visit.country, seen) })
      }

      continue
    }

    left = sighting(stamps[exit])
    if trail.lacks_entry(at) and visit.cleared is none {
      missing.push(MissingStamp { item, gap: :entry(left) })
    }

    if seen_next is none and visit.written_off is none {
      missing.push(MissingStamp { item, gap: :arrival(left) })
    }
  }

  prove every at in 0..trail.visits.size - 1 {
    not ledger.is_unseen(start_of(trail.visits, at), stamps.size)
  } by {
    visit_is_as_tallied(at, trail.visits, ledger, stamps.size)
  }

  missing
}

pub fn late_exits(past: History) -> List<LateExit> {
  claim every found in past.items { has_every_late_exit(result, past.ledger_of(found)) }

  claim every late in result {
    any found in past.items {
      found.item == late.item and is_late(late, past.ledger_of(found))
    }
  }

  past.items.flat_map(found => late_for(past.trail_of(found)))
}

fn late_for(trail: Trail) -> List<LateExit> {
  spec ledger = trail.ledger()
  proved require trail.is_sound()
  claim has_every_late_exit(result, ledger)
  claim every late in result { late.item == trail.item and is_late(late, ledger) }

  proof endings_are_as_tallied(trail.visits, ledger)
  var late = List<LateExit>()
  for at, visit in trail.visits {
    invariant every i in 0..at {
      if trail.visits[i].exit is some(exit)
          and trail.visits[i].cleared is none
          and ledger.is_too_late(start_of(trail.visits, i), exit) {
        reports_late_exit(late, trail.item, trail.stamps, exit)
      }
    }

    if visit.cleared is none { late.append(late_on(at, trail)) }
  }

  late
}

fn late_on(at: Size, trail: Trail) -> List<LateExit> {
  spec ledger = trail.ledger()
  proved require trail.is_sound()
  proved require at < trail.visits.size and trail.visits[at].cleared is none
  claim every late in result { late.item == trail.item and is_late(late, ledger) }
  claim if trail.visits[at].exit is some(exit)
      and ledger.is_too_late(start_of(trail.visits, at), exit) {
    reports_late_exit(result, trail.item, trail.stamps, exit)
  }

  proof visit_is_as_tallied(at, trail.visits, ledger, trail.stamps.size)
  proof history.next_visit_is_next_sighting(at, trail.visits, ledger, trail.stamps.size)
  proof lateness_is_as_tallied(at, trail.visits, ledger, trail.stamps.size)
  exit = trail.stamps[trail.visits[at].exit else return []]
  reasons = why_late(at, trail)
  prove if trail.seen_after(at) is some(seen) {
    is_next_sighting(seen, ledger, start_of(trail.visits, at))
  }

  late = reasons.map(reason => LateExit { item: trail.item, exit: sighting(exit), reason })
  prove late.is_empty() or (late[0].item == trail.item and late[0].exit == sighting(exit))
  late
}

// Returns the ways in which the exit from the visit at this position was late, if it has one.
pub fn why_late(at: Size, trail: Trail) -> List<Lateness> {
  claim result.is_empty() != ends_late(at, trail.visits, trail.ledger())

  left = trail.exit_date(at) else return []
  var reasons = List<Lateness>()
  if trail.visits[at].country != trail.home and trail.visits[at].entry is not none {
    deadline = trail.deadline(at)
    if left > deadline { reasons.push(:past_deadline(deadline)) }
  }

  if trail.seen_after(at) is some(seen) and not date_line.explains_exit(left, seen.date) {
    reasons.push(:after_next_stamp(seen))
  }

  reasons
}

fn sighting(stamp: Stamp) -> Sighting { Sighting { country: stamp.country, date: stamp.date } }

pub spec fn ends_late(at: Int, visits: [Visit], ledger: Ledger) -> Bool {
  stamps = ledger.stamps
  visit = visits.get(at) else return false
  left = stamps.get(visit.exit else -1) else return false
  (visit.country != ledger.home
      and stamps.get(visit.entry else -1) is some(entry)
      and not (ledger.carnets.get(entry.carnet) is some(carnet)
        and stamps.get(visit.extensions.last() else visit.entry else -1) is some(last_word)
        and left.date <= carnet.expires
        and (if last_word.direction is :entry(some(until)) | :extension(until, _) {
          left.date <= until
        })))
    or (stamps.get(start_of(visits, at + 1)) is some(next)
      and time.days_between(next.date, left.date) > 1)
}

pub proof fn lateness_is_as_tallied(at: Int, visits: [Visit], ledger: Ledger, end: Int) {
  require trail.is_trail_until(visits, ledger, end),
    0 <= at < visits.size,
    history.is_by_date(ledger.stamps)
  claim ends_late(at, visits, ledger)
    == (visits[at].exit is some(exit) and ledger.is_too_late(start_of(visits, at), exit))

  history.next_visit_is_next_sighting(at, visits, ledger, end)
}

// An exit with nothing to close is reported as a missing entry, until it's cleared.
pub spec fn has_every_missing_entry(missing: [MissingStamp], ledger: Ledger) -> Bool {
  every exit in 0..ledger.stamps.size {
    if ledger.has_nothing_to_close(exit) and not ledger.is_cleared(exit) {
      reports_missing_entry(missing, ledger.item, ledger.stamps, exit)
    }
  }
}

spec fn reports_missing_entry(
  missing: [MissingStamp],
  item: Str,
  stamps: [Stamp],
  exit: Int,
) -> Bool {
  any known in missing {
    known.item == item and known.gap is :entry(before) and is_sighting_of(before, stamps, exit)
  }
}

// An entry that still needs an exit, even at home, is missing one if the item has turned up since.
pub spec fn has_every_missing_exit(missing: [MissingStamp], ledger: Ledger) -> Bool {
  every entry in -1..ledger.stamps.size {
    if is_never_closed(ledger, entry) and not ledger.is_unseen(entry, ledger.stamps.size) {
      reports_missing_exit(missing, ledger, entry)
    }
  }
}

spec fn reports_missing_exit(missing: [MissingStamp], ledger: Ledger, entry: Int) -> Bool {
  any known in missing {
    known.item == ledger.item and is_exit_for(known.gap, ledger, entry)
  }
}

spec fn is_exit_for(gap: Gap, ledger: Ledger, entry: Int) -> Bool {
  :exit(country, seen) = gap else return false
  country == (ledger.stamps.get(entry)?.country else ledger.home)
    and is_next_sighting(seen, ledger, entry)
}

pub spec fn is_never_closed(ledger: Ledger, entry: Int) -> Bool {
  ledger.is_entry(entry) and ledger.exits_needed(entry, ledger.stamps.size) > 0
}

// An item whose last visit has ended is missing the entry that would begin its next, unless it's
// written off.
pub spec fn has_any_missing_arrival(missing: [MissingStamp], ledger: Ledger) -> Bool {
  every exit in 0..ledger.stamps.size {
    if awaits_arrival(ledger, exit) {
      reports_missing_arrival(missing, ledger.item, ledger.stamps, exit)
    }
  }
}

pub spec fn reports_missing_arrival(
  missing: [MissingStamp],
  item: Str,
  stamps: [Stamp],
  exit: Int,
) -> Bool {
  any known in missing {
    known.item == item and known.gap is :arrival(after) and is_sighting_of(after, stamps, exit)
  }
}

pub spec fn awaits_arrival(ledger: Ledger, exit: Int) -> Bool {
  any start in -1..ledger.stamps.size {
    ledger.ends_visit(start, exit)
      and ledger.is_unseen(start, ledger.stamps.size)
      and not ledger.is_written_off(start)
  }
}

// The stamps do have this gap.
pub spec fn is_real(missing: MissingStamp, ledger: Ledger) -> Bool {
  match missing.gap {
    :exit(_, _) => any entry in -1..ledger.stamps.size {
      is_never_closed(ledger, entry) and is_exit_for(missing.gap, ledger, entry)
    }
    :entry(before) => any exit in 0..ledger.stamps.size {
      ledger.has_nothing_to_close(exit)
        and not ledger.is_cleared(exit)
        and is_sighting_of(before, ledger.stamps, exit)
    }
    :arrival(after) => any exit in 0..ledger.stamps.size {
      awaits_arrival(ledger, exit) and is_sighting_of(after, ledger.stamps, exit)
    }
  }
}

pub spec fn has_every_late_exit(late: [LateExit], ledger: Ledger) -> Bool {
  every start in -1..ledger.stamps.size {
    every exit in 0..ledger.stamps.size {
      if ledger.ends_visit(start, exit)
          and ledger.is_too_late(start, exit)
          and not ledger.is_cleared(start) {
        reports_late_exit(late, ledger.item, ledger.stamps, exit)
      }
    }
  }
}

spec fn reports_late_exit(late: [LateExit], item: Str, stamps: [Stamp], exit: Int) -> Bool {
  any known in late {
    known.item == item and is_sighting_of(known.exit, stamps, exit)
  }
}

// The exit was too late and isn't cleared, and the reason names the real deadline or the real next
// sighting.
pub spec fn is_late(late: LateExit, ledger: Ledger) -> Bool {
  any start in -1..ledger.stamps.size {
    any exit in 0..ledger.stamps.size {
      ledger.ends_visit(start, exit)
        and not ledger.is_cleared(start)
        and is_sighting_of(late.exit, ledger.stamps, exit)
        and match late.reason {
          :past_deadline(last_day) => late.exit.country != ledger.home
            and start < exit
            and history.is_deadline_of(last_day, start, ledger, exit)
            and late.exit.date > last_day
          :after_next_stamp(seen) => is_next_sighting(seen, ledger, start)
            and time.days_between(seen.date, late.exit.date) > 1
        }
    }
  }
}
