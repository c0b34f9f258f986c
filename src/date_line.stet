// Finds the entries that look like landings from over the date line: for one of their items, the
// visit just before is closed by an exit that's dated the day after the entry.
import time
import ./forecast { last_sighting }
import ./history { History }
import ./tally { Ledger }
import ./trail { Trail, start_of, visit_is_as_tallied }

// Returns their positions in the history's stamps.
pub fn entries(past: History) -> Set<Size> {
  claim are_entries_of(result, past)

  var positions = Set<Size>()
  for found in past.items { positions.extend(entries_of(past.trail_of(found))) }
  positions
}

fn entries_of(trail: Trail) -> List<Size> {
  spec ledger = trail.ledger()
  proved require trail.is_sound()
  claim every at, _ in trail.stamps { result.has(at) == lands_before_leaving(at, ledger) }

  visits = trail.visits
  var positions = List<Size>()
  for i in 1..visits.size {
    invariant every at, _ in trail.stamps {
      positions.has(at)
        == (lands_before_leaving(at, ledger) and any done in 1..i { visits[done].entry == at })
    }

    proof visit_is_as_tallied(i - 1, visits, ledger, trail.stamps.size)
    proof history.next_visit_is_next_sighting(i - 1, visits, ledger, trail.stamps.size)
    entry = visits[i].entry else continue
    prove last_sighting(ledger, entry) == start_of(visits, i - 1)
    left = trail.exit_date(i - 1) else continue
    if time.days_between(trail.stamps[entry].date, left) == 1 { positions.push(entry) }
  }

  positions
}

pub spec fn are_entries_of(positions: Set<Size>, past: History) -> Bool {
  every at, _ in past.stamps { positions.has(at) == is_entry(at, past) }
}

pub spec fn is_entry(at: Int, past: History) -> Bool {
  any found in past.items { lands_before_leaving(at, past.ledger_of(found)) }
}

spec fn lands_before_leaving(entry: Int, ledger: Ledger) -> Bool {
  ledger.enters(entry) and any exit, stamp in ledger.stamps {
    ledger.ends_visit(last_sighting(ledger, entry), exit)
      and time.days_between(ledger.stamps[entry].date, stamp.date) == 1
  }
}
