// Finds the stamps that a trail lacks, and the exits that came too late.
import time { Date }
import ./history { History, Sighting }
import ./tour { Country, Stamp, Tour }

pub data MissingStamp { item: Text, gap: Gap }

pub type Gap =
  // The item turned up somewhere else, and was never stamped out of this country.
  | exit(Country, seen_next: Sighting)
  // The item was stamped out, and had no entry to close.
  | entry(before: Sighting)
  // The item was stamped out, and hasn't been stamped in anywhere since.
  | arrival(after: Sighting)

// An exit that closed its entry, but that customs may still ask about.
pub data LateExit { item: Text, exit: Sighting, reason: Lateness }

pub type Lateness = past_deadline(Date) | after_next_stamp(Sighting)

// Stamps bear local dates, so a flight east over the date line can land the day before it left.
const date_line_days = 1

pub fn missing_stamps(past: History) -> List<MissingStamp> {
  var missing = List<MissingStamp>()
  for found in past.items {
    item = found.item
    for at, stay in found.stays {
      seen_next = history.seen_after(at, found.stays, past.stamps)
      exit = stay.exit else {
        if seen_next is some(seen) {
          missing.push(MissingStamp { item, gap: :exit(stay.country, seen) })
        }

        continue
      }

      left = sighting(past.stamps[exit])
      is_first_stay = at == 0
      if stay.entry is none and not is_first_stay {
        missing.push(MissingStamp { item, gap: :entry(left) })
      }

      if seen_next is none { missing.push(MissingStamp { item, gap: :arrival(left) }) }
    }
  }

  missing
}

pub fn late_exits(past: History, tour: Tour) -> List<LateExit> {
  var late = List<LateExit>()
  for found in past.items {
    item = found.item
    for at, stay in found.stays {
      exit = sighting(past.stamps[stay.exit else continue])
      if stay.country != found.home and stay.entry is some(entry) {
        deadline =
          history.deadline(past.stamps[entry], tour.carnets[past.stamps[entry].carnet].expires)
        if exit.date > deadline {
          late.push(LateExit { item, exit, reason: :past_deadline(deadline) })
        }
      }

      seen = history.seen_after(at, found.stays, past.stamps) else continue
      if time.days_between(seen.date, exit.date) > date_line_days {
        late.push(LateExit { item, exit, reason: :after_next_stamp(seen) })
      }
    }
  }

  late
}

fn sighting(stamp: Stamp) -> Sighting { Sighting { country: stamp.country, date: stamp.date } }
