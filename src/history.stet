// What the stamps so far say about each item: where it has been, and what it still owes.
import time { Date }
import ./tour { Country, Stamp, Tour }
import ./trail { Stay }

// Where and when an item was stamped.
pub data Sighting { country: Country, date: Date }

// An entry abroad that no exit has closed. `entry` is a position in the History's stamps.
pub data Obligation {
  item: Text,
  entry: Size,
  deadline: Date,
  // If the item has turned up since without an exit stamp, this is where. It's then flagged.
  seen_next: Sighting?,
}

pub data ItemHistory { item: Text, home: Country, stays: List<Stay>, obligations: List<Obligation> }

pub type History {
  // The stamps up to today, by date.
  pub readonly stamps: List<Stamp>,
  pub readonly items: List<ItemHistory>,
}

// Stamps dated after today are left out, so that a mistyped year can't close an entry.
pub fn History.of(tour: Tour, today: Date) -> History {
  claim is_permutation(result.stamps, tour.stamps.filter(stamp => stamp.date <= today))
  claim every i in 1..result.stamps.size { result.stamps[i - 1].date <= result.stamps[i].date }
  claim every item, home in tour.homes {
    any found in result.items { found.item == item and found.home == home }
  }

  claim every found in result.items {
    found.stays == trail.replay(found.item, found.home, result.stamps)
  }

  claim every found in result.items {
    owes_every_open_entry(found.obligations, found.item, found.home, result.stamps)
      and every owed in found.obligations { is_due_in_time(owed, result.stamps, tour) }
  }

  stamps = tour.stamps.filter(stamp => stamp.date <= today).sorted_by(stamp => stamp.date)
  var items = List<ItemHistory>()
  for item, home in tour.homes { items.push(ItemHistory.of(item, home, stamps, tour)) }
  History { stamps, items }
}

fn ItemHistory.of(item: Str, home: Country, stamps: [Stamp], tour: Tour) -> ItemHistory {
  claim result.item == item and result.home == home
  claim result.stays == trail.replay(item, home, stamps)
  claim owes_every_open_entry(result.obligations, item, home, stamps)
  claim every owed in result.obligations { is_due_in_time(owed, stamps, tour) }

  stays = trail.replay(item, home, stamps)
  ItemHistory { item, home, stays, obligations: obligations_of(item, home, stays, stamps, tour) }
}

fn obligations_of(
  item: Str,
  home: Country,
  stays: [Stay],
  stamps: [Stamp],
  tour: Tour,
) -> List<Obligation> {
  claim every owed in result { is_due_in_time(owed, stamps, tour) }
  claim owes_open_stays(result, item, home, stays)

  var obligations = List<Obligation>()
  for at, stay in stays {
    if stay.country == home or stay.exit is not none { continue }
    entry = stay.entry else panic("an open stay abroad began with an entry")
    obligations.push(Obligation {
      item,
      entry,
      deadline: deadline(stamps[entry], tour.carnets[stamps[entry].carnet].expires),
      seen_next: seen_after(at, stays, stamps),
    })
  }

  obligations
}

// Returns the last day on which the items on this entry may leave.
pub fn deadline(entry: Stamp, expires: Date) -> Date {
  if entry.direction is :entry(some(until)) and until < expires { until } else { expires }
}

// Returns the stamp that began the next stay, if there is one.
pub fn seen_after(at: Size, stays: [Stay], stamps: [Stamp]) -> Sighting? {
  next = try stays.get(at + 1)
  first = next.entry else next.exit else panic("every stay but the first has a stamp")
  Sighting { country: next.country, date: stamps[first].date }
}

// An entry abroad that no later exit could close is an obligation, and it's flagged if the item has
// entered anywhere since.
spec fn owes_every_open_entry(
  obligations: [Obligation],
  item: Str,
  home: Country,
  stamps: [Stamp],
) -> Bool {
  every at in 0..stamps.size {
    if enters(stamps[at], item) and stamps[at].country != home and never_leaves(item, at, stamps) {
      any owed in obligations {
        owed.item == item and owed.entry == at and every later in at + 1..stamps.size {
          if enters(stamps[later], item) { owed.seen_next is not none }
        }
      }
    }
  }
}

spec fn enters(stamp: Stamp, item: Str) -> Bool {
  stamp.direction is :entry(_) and stamp.items.has(item)
}

spec fn never_leaves(item: Str, entry: Int, stamps: [Stamp]) -> Bool {
  every later in entry + 1..stamps.size {
    not (stamps[later].direction is :exit
      and stamps[later].items.has(item)
      and stamps[later].country == stamps[entry].country
      and stamps[later].carnet == stamps[entry].carnet)
  }
}

// Each open stay abroad is an obligation, which is flagged unless it's the last stay.
spec fn owes_open_stays(
  obligations: [Obligation],
  item: Str,
  home: Country,
  stays: [Stay],
) -> Bool {
  every at, stay in stays {
    if stay.country != home and stay.exit is none {
      any owed in obligations {
        owed.item == item
          and stay.entry == owed.entry
          and (owed.seen_next is none) == (at == stays.size - 1)
      }
    }
  }
}

// The deadline is the carnet's expiry or the officer's date, and is later than neither.
spec fn is_due_in_time(owed: Obligation, stamps: [Stamp], tour: Tour) -> Bool {
  entry = stamps.get(owed.entry) else return false
  carnet = tour.carnets.get(entry.carnet) else return false
  :entry(some(until)) = entry.direction else return owed.deadline == carnet.expires
  owed.deadline <= carnet.expires
    and owed.deadline <= until
    and (owed.deadline == carnet.expires or owed.deadline == until)
}
