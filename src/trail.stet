// Pairs one item's entries with its exits, and applies its settlements.
import ./gaps
import ./tally { Ledger }
import ./tour { Carnet, Country, Stamp }

// One visit to a country. `entry` and `exit` are positions in the list of stamps. A stay lacks an
// entry if it's the first one, at home, or if its exit had no entry to close.
pub data Stay {
  country: Country,
  entry: Size?,
  exit: Size?,
  // The positions of the settlements that applied to it, if any did.
  cleared: Size? = none,
  written_off: Size? = none,
}

// A settlement closes a stay only if no exit has.
pub fn Stay.closed_by(self) -> Size? { @exit else @cleared else @written_off }

pub fn Stay.is_open(self) -> Bool { @closed_by() is none }

// Returns an item's stays in the order in which they began, given all the tour's stamps in the
// order in which they were made. The last stay says where the item was last seen, so any other that
// is open is one that it left without a stamp.
pub fn replay(item: Str, home: Country, stamps: [Stamp], carnets: Map<Text, Carnet>) -> List<Stay> {
  spec ledger = Ledger { item, home, stamps, carnets }
  claim result.size > 0 and result[0].country == home and result[0].entry is none
  claim every stay in result { is_backed_by_stamps(stay, ledger) }
  claim uses_every_stamp(result, item, stamps)
  claim uses_no_stamp_twice(result)
  claim closes_latest_entries(result, home, stamps)
  claim begin_in_order(result)
  claim agree_with_tally(result, ledger, stamps.size)
  claim lack_entries_just_if_nothing_to_close(result, ledger)

  var stays: List<Stay> = [Stay { country: home, entry: none, exit: none }]
  for at, stamp in stamps {
    invariant every stay in stays { (stay.entry else -1) < at and (stay.exit else -1) < at }
    invariant every i in 1..stays.size { stays[i].entry is not none or stays[i].exit is not none }
    invariant stays.size > 0 and stays[0].country == home and stays[0].entry is none
    invariant every stay in stays { is_backed_by_stamps(stay, ledger) }
    invariant need_an_exit_for_each_open_stay(stays, ledger, at)
    invariant every stay in stays {
      if stay.exit is none { ledger.exits_needed(stay.entry else -1, at) > 0 }
    }

    invariant agree_with_tally(stays, ledger, at)

    if not stamp.items.has(item) { continue }
    match stamp.direction {
      :entry(_) => stays.push(Stay { country: stamp.country, entry: at, exit: none })
      :exit => stamp_out(edit stays, at, home, stamps)
      :settlement(:cleared, _) => clear(edit stays, at, home, stamps, carnets)
      :settlement(:written_off, _) => write_off(edit stays, at, home, stamps)
    }
  }

  stays
}

fn stamp_out(edit stays: List<Stay>, at: Size, home: Country, stamps: [Stamp]) {
  exit = stamps[at]
  latest = stays.find_last_where(stay => stay.is_open() and concerns(exit, stay, home, stamps))
  if latest is some(open) {
    stays[open].exit = at
  } else {
    stays.push(Stay { country: exit.country, entry: none, exit: at })
  }
}

fn clear(
  edit stays: List<Stay>,
  at: Size,
  home: Country,
  stamps: [Stamp],
  carnets: Map<Text, Carnet>,
) {
  for i in 0..stays.size {
    if stays[i].cleared is none
        and concerns(stamps[at], stays[i], home, stamps)
        and is_faulty(i, stays, home, stamps, carnets) {
      stays[i].cleared = at
      return
    }
  }
}

fn write_off(edit stays: List<Stay>, at: Size, home: Country, stamps: [Stamp]) {
  edit last = stays[stays.size - 1]
  if last.written_off is none and concerns(stamps[at], last, home, stamps) { last.written_off = at }
}

// The last stay isn't at fault for being open, since the item is still there.
fn is_faulty(
  at: Size,
  stays: [Stay],
  home: Country,
  stamps: [Stamp],
  carnets: Map<Text, Carnet>,
) -> Bool {
  if stays[at].is_open() { return at < stays.size - 1 }
  lacks_entry = at > 0 and stays[at].entry is none
  lacks_entry or not gaps.why_late(at, stays, home, stamps, carnets).is_empty()
}

// Nothing is owed at home, so an item can come back on one carnet and set out on another.
fn concerns(stamp: Stamp, stay: Stay, home: Country, stamps: [Stamp]) -> Bool {
  if stay.country != stamp.country { return false }
  stay.country == home
    or ((stay.entry else stay.exit) is some(first) and stamps[first].carnet == stamp.carnet)
}

// Both of a stay's stamps list the item and are from its country. The exit comes after the entry,
// and abroad it's on the same carnet.
pub spec fn is_backed_by_stamps(stay: Stay, ledger: Ledger) -> Bool {
  (stay.entry is not none or stay.exit is not none or stay.country == ledger.home)
    and (if stay.entry is some(entry) {
      entry < ledger.stamps.size
        and ledger.stamps[entry].direction is :entry(_)
        and ledger.stamps[entry].items.has(ledger.item)
        and ledger.stamps[entry].country == stay.country
    })
    and (if stay.exit is some(exit) {
      exit < ledger.stamps.size
        and ledger.stamps[exit].direction is :exit
        and ledger.stamps[exit].items.has(ledger.item)
        and ledger.stamps[exit].country == stay.country
    })
    and (if stay.entry is some(entry) and stay.exit is some(exit) {
      entry < exit
        and (stay.country == ledger.home
          or ledger.stamps[entry].carnet == ledger.stamps[exit].carnet)
    })
}

pub spec fn uses_every_stamp(stays: [Stay], item: Str, stamps: [Stamp]) -> Bool {
  every at, stamp in stamps {
    if stamp.items.has(item) {
      any stay in stays { stay.entry == at or stay.exit == at }
    }
  }
}

// Entries are in the order of their stamps, so none is there twice, and nor is any exit.
pub spec fn uses_no_stamp_twice(stays: [Stay]) -> Bool {
  every later in 0..stays.size {
    every earlier in 0..later {
      (if stays[earlier].entry is some(a) and stays[later].entry is some(b) { a < b })
        and (stays[earlier].exit is none or stays[earlier].exit != stays[later].exit)
    }
  }
}

// If an exit passed over a stay that it could have closed, it closed a later entry instead.
spec fn closes_latest_entries(stays: [Stay], home: Country, stamps: [Stamp]) -> Bool {
  every closed in 0..stays.size {
    every other in 0..stays.size {
      if stays[closed].exit is some(exit) and was_waiting_for(exit, stays, other, home, stamps) {
        other < closed and (stays[closed].entry is not none)
      }
    }
  }
}

// The stay at this position was open both before and after the exit, in its country and on its
// carnet. The first stay is open from the start.
spec fn was_waiting_for(
  exit: Size,
  stays: [Stay],
  at: Int,
  home: Country,
  stamps: [Stamp],
) -> Bool {
  stay = stays.get(at) else return false
  stamp = stamps.get(exit) else return false
  if stay.country != stamp.country or (stay.exit is some(own) and own <= exit) { return false }
  entry = stay.entry else return at == 0
  entry < exit and (stay.country == home or stamps[entry].carnet == stamp.carnet)
}

// Each stay but the first begins with a stamp, which is its exit if it has no entry.
pub spec fn begin_in_order(stays: [Stay]) -> Bool {
  every later in 1..stays.size {
    (stays[later].entry is not none or stays[later].exit is not none)
      and every earlier in 1..later { start_of(stays, earlier) < start_of(stays, later) }
  }
}

pub spec fn start_of(stays: [Stay], at: Int) -> Int {
  stay = stays.get(at) else return -1
  if at == 0 { -1 } else { stay.entry else stay.exit else -1 }
}

// Up to the stamp at `end`, each stay is open for just as long as its entry needs an exit.
pub spec fn agree_with_tally(stays: [Stay], ledger: Ledger, end: Int) -> Bool {
  every i, stay in stays {
    if i == 0 or stay.entry is not none {
      every until in 0..=end {
        (ledger.exits_needed(stay.entry else -1, until) > 0) == (until <= (stay.exit else end))
      }
    }
  }
}

pub spec fn lack_entries_just_if_nothing_to_close(stays: [Stay], ledger: Ledger) -> Bool {
  every i in 1..stays.size {
    if stays[i].exit is some(exit) {
      (stays[i].entry is none) == ledger.has_nothing_to_close(exit)
    }
  }
}

// An open stay needs an exit for itself, and one for each later stay that's open in the same place.
spec fn need_an_exit_for_each_open_stay(stays: [Stay], ledger: Ledger, until: Int) -> Bool {
  every i, stay in stays {
    if stay.exit is none {
      ledger.exits_needed(stay.entry else -1, until)
        == stays[i..].count(later => is_open_in(stay.entry else -1, later, ledger))
    }
  }
}

spec fn is_open_in(place: Int, stay: Stay, ledger: Ledger) -> Bool {
  stay.exit is none and ledger.is_same_place(stay.entry else -1, place)
}

// All that other modules' proofs need to know about a trail.
pub spec fn is_trail_of(stays: [Stay], ledger: Ledger) -> Bool {
  stays.size > 0
    and stays[0].country == ledger.home
    and stays[0].entry is none
    and (every stay in stays { is_backed_by_stamps(stay, ledger) })
    and uses_every_stamp(stays, ledger.item, ledger.stamps)
    and begin_in_order(stays)
    and agree_with_tally(stays, ledger, ledger.stamps.size)
    and lack_entries_just_if_nothing_to_close(stays, ledger)
}

// An exit ends a visit, by the tally, just if the two make up a stay.
pub proof fn visits_are_stays(stays: [Stay], ledger: Ledger) {
  require is_trail_of(stays, ledger)
  claim every i, stay in stays {
    if stay.exit is some(exit) { ledger.ends_visit(start_of(stays, i), exit) }
  }

  claim every start in -1..ledger.stamps.size {
    every exit in 0..ledger.stamps.size {
      if ledger.ends_visit(start, exit) {
        any i, stay in stays { start_of(stays, i) == start and stay.exit == exit }
      }
    }
  }
}
