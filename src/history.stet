// What the stamps so far say about each item: where it has been, and what it still owes.
import time { Date }
import ./forecast
import ./tally { Ledger, ledger_of }
import ./tour { Carnet, Country, Stamp, Tour }
import ./trail { Sighting, Trail, Visit }

// An entry abroad that nothing has closed. `entry` is a position in the History's stamps.
pub data Obligation {
  item: Text,
  entry: Size,
  deadline: Date,
  // If the item has turned up since without an exit stamp, this is where. It's then flagged.
  seen_next: Sighting?,
}

pub data ItemHistory {
  item: Text,
  home: Country,
  visits: List<Visit>,
  obligations: List<Obligation>,
}

pub type History {
  // The stamps up to today, by date.
  pub readonly stamps: List<Stamp>,
  pub readonly items: List<ItemHistory>,
  pub readonly carnets: Map<Text, Carnet>,
}
  claim is_by_date(@stamps)
  claim @items.all_distinct(found => found.item)
  claim every stamp in @stamps {
    every item in stamp.items {
      any found in @items { found.item == item }
    }
  }
  claim every found in @items {
    trail.is_trail_of(found.visits, found.ledger(@stamps, @carnets))
  }
  claim every found in @items {
    owes_just_open_entries(found.obligations, found.ledger(@stamps, @carnets))
  }

// Stamps dated after today are left out, so that a mistyped year can't close an entry.
pub fn History.of(tour: Tour, today: Date) -> History {
  claim is_permutation(result.stamps, tour.stamps.filter(stamp => stamp.date <= today))
  claim keeps_ties(
    result.stamps,
    tour.stamps.filter(stamp => stamp.date <= today),
    (a, b) => a.date < b.date,
  )
  claim result.follows_items_of(tour)
  claim every found in result.items {
    found.visits == trail.replay(found.item, found.home, result.stamps, tour.carnets)
  }

  claim every found in result.items {
    every owed in found.obligations { is_due_in_time(owed, result.ledger_of(found)) }
  }

  // A second check on History's `owes_just_open_entries`.
  claim every found in result.items {
    owes_every_open_entry(found.obligations, result.ledger_of(found))
  }

  stamps = tour.stamps.filter(stamp => stamp.date <= today).sorted_by(stamp => stamp.date)

  var items = List<ItemHistory>()
  for item, home in tour.homes { items.push(ItemHistory.of(item, home, stamps, tour)) }

  proof stamped_items_are_followed(stamps, items, tour)
  History { stamps, items, carnets: tour.carnets }
}

internal fn History.trail_of(self, found: ItemHistory) -> Trail {
  Trail {
    item: found.item,
    home: found.home,
    visits: found.visits,
    stamps: @stamps,
    carnets: @carnets,
  }
}

fn ItemHistory.of(item: Str, home: Country, stamps: [Stamp], tour: Tour) -> ItemHistory {
  spec ledger = ledger_of(item, home, stamps, tour)
  proved require is_by_date(stamps)
  claim result.item == item and result.home == home
  claim result.visits == trail.replay(item, home, stamps, tour.carnets)
  claim trail.is_trail_of(result.visits, ledger)
  claim owes_just_open_entries(result.obligations, ledger)
  claim owes_every_open_entry(result.obligations, ledger)
  claim every owed in result.obligations { is_due_in_time(owed, ledger) }

  visits = trail.replay(item, home, stamps, tour.carnets)
  obligations = obligations_of(Trail { item, home, visits, stamps, carnets: tour.carnets })
  proof unclosed_entries_are_owed(obligations, visits, ledger)
  ItemHistory { item, home, visits, obligations }
}

fn obligations_of(trail: Trail) -> List<Obligation> {
  spec ledger = trail.ledger()
  proved require trail.is_sound()
  claim owes_just_open_entries(result, ledger)
  claim every owed in result { is_due_in_time(owed, ledger) }
  claim owes_open_visits(result, trail.visits, ledger, trail.visits.size)

  var obligations = List<Obligation>()
  for at, visit in trail.visits {
    invariant every owed in obligations {
      any i in 1..at { trail.visits[i].entry == owed.entry }
    }

    invariant are_in_order(obligations)
    invariant owes_open_visits(obligations, trail.visits, ledger, at)

    if visit.country == trail.home or not visit.is_open() { continue }
    proof next_visit_is_next_sighting(at, trail.visits, ledger, trail.stamps.size)
    obligations.push(Obligation {
      item: trail.item,
      entry: visit.first_stamp(),
      deadline: trail.deadline(at),
      seen_next: trail.seen_after(at),
    })
  }

  obligations
}

spec fn ItemHistory.ledger(self, stamps: [Stamp], carnets: Map<Text, Carnet>) -> Ledger {
  Ledger { item: @item, home: @home, stamps, carnets }
}

internal spec fn History.ledger_of(self, found: ItemHistory) -> Ledger {
  found.ledger(@stamps, @carnets)
}

pub spec fn History.follows_items_of(self, tour: Tour) -> Bool {
  identical(@carnets, tour.carnets)
    and (every found in @items { tour.homes.get(found.item) == found.home })
    and every item, home in tour.homes {
      any found in @items { found.item == item and found.home == home }
    }
}

pub spec fn is_by_date(stamps: [Stamp]) -> Bool {
  every later in 0..stamps.size {
    every earlier in 0..later { stamps[earlier].date <= stamps[later].date }
  }
}

pub proof fn earlier_stamps_come_first(day: Date, stamps: [Stamp]) {
  require is_by_date(stamps)
  claim 0 <= forecast.stamps_before(day, stamps) <= stamps.size
  claim every at, stamp in stamps {
    (stamp.date < day) == (at < forecast.stamps_before(day, stamps))
  }

  if stamps.size > 0 { earlier_stamps_come_first(day, stamps[..stamps.size - 1]) }
}

// Every entry abroad that still needs an exit is an obligation, once, and nothing else is.
pub spec fn owes_just_open_entries(obligations: [Obligation], ledger: Ledger) -> Bool {
  (every owed in obligations { is_open_entry(owed, ledger) })
    and are_in_order(obligations)
    and every entry in 0..ledger.stamps.size {
      if ledger.is_still_inside(entry) {
        any owed in obligations { owed.entry == entry }
      }
    }
}

spec fn are_in_order(obligations: [Obligation]) -> Bool {
  every later in 0..obligations.size {
    every earlier in 0..later { obligations[earlier].entry < obligations[later].entry }
  }
}

pub spec fn is_open_entry(owed: Obligation, ledger: Ledger) -> Bool {
  owed.item == ledger.item
    and ledger.is_still_inside(owed.entry)
    and is_next_sighting(owed.seen_next, ledger, owed.entry)
}

// This is where the item first turned up after a stamp, or none if it hasn't.
pub spec fn is_next_sighting(seen: Sighting?, ledger: Ledger, after: Int) -> Bool {
  sighting = seen else return ledger.is_unseen(after, ledger.stamps.size)
  any next in after + 1..ledger.stamps.size {
    ledger.turns_up(next)
      and ledger.is_unseen(after, next)
      and is_sighting_of(sighting, ledger.stamps, next)
  }
}

pub spec fn is_sighting_of(seen: Sighting, stamps: [Stamp], at: Int) -> Bool {
  stamps.get(at) is some(stamp) and seen.country == stamp.country and seen.date == stamp.date
}

pub proof fn next_visit_is_next_sighting(at: Int, visits: [Visit], ledger: Ledger, end: Int) {
  require trail.is_trail_until(visits, ledger, end), 0 <= at < visits.size

  spec start = trail.start_of(visits, at)
  spec next = if at + 1 < visits.size { trail.start_of(visits, at + 1) } else { end }
  claim start < next and ledger.is_unseen(start, next)
  claim if at + 1 < visits.size {
    ledger.turns_up(next) and ledger.stamps[next].country == visits[at + 1].country
  }
}

proof fn stamped_items_are_followed(stamps: [Stamp], items: [ItemHistory], tour: Tour) {
  require every stamp in stamps {
    any entered in tour.stamps { identical(stamp, entered) }
  }

  require every item, _ in tour.homes {
    any found in items { found.item == item }
  }

  claim every stamp in stamps {
    every item in stamp.items {
      any found in items { found.item == item }
    }
  }
}

// A second check on `owes_just_open_entries`, which doesn't ask the tally which entries are closed
// or settled. An entry abroad that nothing later could close is an obligation, and it's flagged if
// the item has entered anywhere since. So no clearance lets off an item that's still inside.
spec fn owes_every_open_entry(obligations: [Obligation], ledger: Ledger) -> Bool {
  every at in 0..ledger.stamps.size {
    if ledger.enters(at) and ledger.stamps[at].country != ledger.home and never_leaves(at, ledger) {
      any owed in obligations {
        owed.item == ledger.item
          and owed.entry == at
          and every later in at + 1..ledger.stamps.size {
            if ledger.enters(later) { owed.seen_next is not none }
          }
      }
    }
  }
}

// It isn't stamped out or written off there, nor cleared there after turning up on another visit.
spec fn never_leaves(entry: Int, ledger: Ledger) -> Bool {
  stamps = ledger.stamps
  every later in entry + 1..stamps.size {
    if stamps[later].items.has(ledger.item)
        and stamps[later].country == stamps[entry].country
        and stamps[later].carnet == stamps[entry].carnet {
      stamps[later].direction is :entry(_)
        or (stamps[later].direction is :settlement(:cleared, _) and ledger.is_unseen(entry, later))
    }
  }
}

proof fn unclosed_entries_are_owed(obligations: [Obligation], visits: [Visit], ledger: Ledger) {
  require trail.is_trail_of(visits, ledger)
  require owes_open_visits(obligations, visits, ledger, visits.size)
  claim owes_every_open_entry(obligations, ledger)

  prove every i, visit in visits {
    if visit.country != ledger.home and visit.entry is some(entry) and never_leaves(entry, ledger) {
      visit.is_open()
    }
  } by {
    unclosed_visit_is_open(i, visits, ledger)
  }
}

proof fn unclosed_visit_is_open(i: Int, visits: [Visit], ledger: Ledger) {
  require trail.is_trail_of(visits, ledger), 0 <= i < visits.size
  claim if visits[i].country != ledger.home
      and visits[i].entry is some(entry)
      and never_leaves(entry, ledger) {
    visits[i].is_open()
  }

  next_visit_is_next_sighting(i, visits, ledger, ledger.stamps.size)
  prove trail.is_settled_soundly(visits, i, ledger) and trail.is_backed_by_stamps(visits[i], ledger)
}

// Each open visit abroad before `end` is an obligation, which is flagged unless it's the last
// visit.
spec fn owes_open_visits(
  obligations: [Obligation],
  visits: [Visit],
  ledger: Ledger,
  end: Int,
) -> Bool {
  every at, visit in visits {
    if at < end and visit.country != ledger.home and visit.is_open() {
      any owed in obligations {
        owed.item == ledger.item
          and visit.entry == owed.entry
          and (owed.seen_next is none) == (at == visits.size - 1)
      }
    }
  }
}

pub spec fn is_due_in_time(owed: Obligation, ledger: Ledger) -> Bool {
  is_deadline_of(owed.deadline, owed.entry, ledger, ledger.stamps.size)
}

// The deadline is the carnet's expiry or the officer's date as of `until`, and is later than
// neither.
pub spec fn is_deadline_of(last_day: Date, at: Int, ledger: Ledger, until: Int) -> Bool {
  entry = ledger.stamps.get(at) else return false
  carnet = ledger.carnets.get(entry.carnet) else return false
  ledger.may_leave_on(last_day, at, until)
    and (last_day == carnet.expires or ledger.officers_date(at, until) == last_day)
}
