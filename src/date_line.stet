// Stamps bear local dates, so a flight east over the date line lands on the day before it left.
// These are the two rules that allow for that: one for late exits, and one for counting forms.
import time { Date }
import ./forecast { last_sighting }
import ./history { History }
import ./tally { Ledger }
import ./trail { Trail, start_of, visit_is_as_tallied }

// The claims give this number for themselves, so that they'd catch a slip here.
const days_gained = 1

// An exit that's dated after the item's next sighting is late, unless the date line explains it.
pub fn explains_exit(left: Date, seen_next: Date) -> Bool {
  time.days_between(seen_next, left) <= days_gained
}

// Returns whether the stamp at this position was made since the start of the day. A landing from
// over the date line bears the date of the day before, but it came after that morning's count of
// forms. Missing it would promise a form that has been used.
pub fn was_stamped_since(day: Date, at: Size, past: History, landings: Set<Size>) -> Bool {
  date = past.stamps[at].date
  date >= day or (landings.has(at) and time.days_between(date, day) == days_gained)
}

// Returns the positions of the entries that look like landings from over the date line: for one of
// their items, the visit just before is closed by an exit that's dated the day after the entry.
pub fn landings_in(past: History) -> Set<Size> {
  claim are_landings_in(result, past)

  var positions = Set<Size>()
  for found in past.items { positions.extend(landings_on(past.trail_of(found))) }
  positions
}

fn landings_on(trail: Trail) -> List<Size> {
  spec ledger = trail.ledger()
  proved require trail.is_sound()
  claim every at, _ in trail.stamps { result.has(at) == lands_before_leaving(at, ledger) }

  visits = trail.visits
  var positions = List<Size>()
  for i in 1..visits.size {
    invariant every at, _ in trail.stamps {
      positions.has(at)
        == (lands_before_leaving(at, ledger) and any done in 1..i { visits[done].entry == at })
    }

    proof visit_is_as_tallied(i - 1, visits, ledger, trail.stamps.size)
    proof history.next_visit_is_next_sighting(i - 1, visits, ledger, trail.stamps.size)
    entry = visits[i].entry else continue
    prove last_sighting(ledger, entry) == start_of(visits, i - 1)
    left = trail.exit_date(i - 1) else continue
    if time.days_between(trail.stamps[entry].date, left) == days_gained { positions.push(entry) }
  }

  positions
}

pub spec fn are_landings_in(positions: Set<Size>, past: History) -> Bool {
  every at, _ in past.stamps { positions.has(at) == is_landing(at, past) }
}

pub spec fn is_landing(at: Int, past: History) -> Bool {
  any found in past.items { lands_before_leaving(at, past.ledger_of(found)) }
}

spec fn lands_before_leaving(entry: Int, ledger: Ledger) -> Bool {
  ledger.enters(entry) and any exit, stamp in ledger.stamps {
    ledger.ends_visit(last_sighting(ledger, entry), exit)
      and time.days_between(ledger.stamps[entry].date, stamp.date) == 1
  }
}
