// Pairs one item's entries with its exits, and applies its settlements and extensions.
part proofs/trail

import ./gaps
import ./history
import ./tally { Ledger }
import ./tour { Carnet, Country, Settlement, Stamp }

// One visit to a country. `entry` and `exit` are positions in the list of stamps. A stay lacks an
// entry if it's the first one, at home, or if its exit had no entry to close.
pub data Stay {
  country: Country,
  entry: Size?,
  exit: Size?,
  // The positions of the settlements that applied to it, if any did.
  cleared: Size? = none,
  written_off: Size? = none,
  // Those of the extensions that applied to it, in order. The last one counts.
  extensions: List<Size> = [],
}

// A settlement closes a stay only if no exit has.
pub fn Stay.closed_by(self) -> Size? { @exit else @cleared else @written_off }

pub fn Stay.is_open(self) -> Bool { @closed_by() is none }

// Returns an item's stays in the order in which they began, given all the tour's stamps in the
// order in which they were made. The last stay says where the item was last seen, so any other that
// is open is one that it left without a stamp.
pub fn replay(item: Str, home: Country, stamps: [Stamp], carnets: Map<Text, Carnet>) -> List<Stay> {
  spec ledger = Ledger { item, home, stamps, carnets }
  proved require history.is_by_date(stamps)
  claim is_trail_of(result, ledger)
  claim uses_no_stamp_twice(result)
  claim closes_latest_entries(result, home, stamps)

  var stays: List<Stay> = [Stay { country: home, entry: none, exit: none }]
  for at, stamp in stamps {
    invariant is_replayed(stays, ledger, at)

    proof unlisted_changes_nothing(stays, ledger, at)
    if not stamp.items.has(item) { continue }
    spec before = stays
    match stamp.direction {
      :entry(_) => {
        stays.push(Stay { country: stamp.country, entry: at, exit: none })
        proof entry_is_replayed(before, ledger, at)
      }
      :exit => {
        latest =
          stays.find_last_where(stay => stay.is_open() and concerns(stamp, stay, home, stamps))
        if latest is some(open) {
          stays[open].exit = at
          proof exit_is_replayed(before, open, ledger, at)
        } else {
          stays.push(Stay { country: stamp.country, entry: none, exit: at })
          proof lone_exit_is_replayed(before, ledger, at)
        }
      }
      :settlement(kind, _) => {
        found = stay_to_settle(kind, stamp, stays, home, stamps, carnets)
        if found is some(i) {
          match kind {
            :cleared => stays[i].cleared = at
            :written_off => stays[i].written_off = at
          }
        }

        proof settlement_is_replayed(before, stays, kind, found, ledger, at)
      }
      :extension(_, _) => {
        edit last = stays[stays.size - 1]
        if last.country != home and last.is_open() and concerns(stamp, last, home, stamps) {
          last.extensions.push(at)
        }

        proof extension_is_replayed(before, stays, ledger, at)
      }
    }
  }

  stays
}

fn stay_to_settle(
  kind: Settlement,
  stamp: Stamp,
  stays: [Stay],
  home: Country,
  stamps: [Stamp],
  carnets: Map<Text, Carnet>,
) -> Size? {
  claim if result is some(at) { can_settle(kind, stamp, at, stays, home, stamps, carnets) }
  claim every at in 0..(result else stays.size) {
    not can_settle(kind, stamp, at, stays, home, stamps, carnets)
  }

  match kind {
    :cleared => for at, stay in stays {
      if stay.cleared is none
          and concerns(stamp, stay, home, stamps)
          and is_faulty(at, stays, home, stamps, carnets) {
        return at
      }
    }
    :written_off => {
      last = stays.size - 1
      if stays[last].written_off is none and concerns(stamp, stays[last], home, stamps) {
        return last
      }
    }
  }

  none
}

// The last stay isn't at fault for being open, since the item is still there.
fn is_faulty(
  at: Size,
  stays: [Stay],
  home: Country,
  stamps: [Stamp],
  carnets: Map<Text, Carnet>,
) -> Bool {
  claim result == has_fault(at, stays, home, stamps, carnets)

  if stays[at].is_open() { return at < stays.size - 1 }
  lacks_entry = at > 0 and stays[at].entry is none
  lacks_entry or not gaps.why_late(at, stays, home, stamps, carnets).is_empty()
}

// Nothing is owed at home, so an item can come back on one carnet and set out on another.
fn concerns(stamp: Stamp, stay: Stay, home: Country, stamps: [Stamp]) -> Bool {
  claim result == is_in_place_of(stamp, stay, home, stamps)

  if stay.country != stamp.country { return false }
  stay.country == home
    or ((stay.entry else stay.exit) is some(first) and stamps[first].carnet == stamp.carnet)
}

// Both of a stay's stamps list the item and are from its country. The exit comes after the entry,
// and abroad it's on the same carnet.
pub spec fn is_backed_by_stamps(stay: Stay, ledger: Ledger) -> Bool {
  (stay.entry is not none or stay.exit is not none or stay.country == ledger.home)
    and (if stay.entry is some(entry) {
      entry < ledger.stamps.size
        and ledger.stamps[entry].direction is :entry(_)
        and ledger.stamps[entry].items.has(ledger.item)
        and ledger.stamps[entry].country == stay.country
    })
    and (if stay.exit is some(exit) {
      exit < ledger.stamps.size
        and ledger.stamps[exit].direction is :exit
        and ledger.stamps[exit].items.has(ledger.item)
        and ledger.stamps[exit].country == stay.country
    })
    and (if stay.entry is some(entry) and stay.exit is some(exit) {
      entry < exit
        and (stay.country == ledger.home
          or ledger.stamps[entry].carnet == ledger.stamps[exit].carnet)
    })
}

// A stay's settlements list the item, are for its place, and come after its stamps. So no exit
// closes an entry that one of them has closed, and nor does the other.
pub spec fn is_settled_soundly(stays: [Stay], i: Int, ledger: Ledger) -> Bool {
  stay = stays.get(i) else return false
  start = start_of(stays, i)
  (if stay.cleared is some(at) {
    ledger.settlement(at) == :cleared
      and ledger.is_same_place(start, at)
      and (stay.exit else start) < at
      and (if stay.exit is none {
        stay.written_off is none and i + 1 < stays.size and start_of(stays, i + 1) < at
      })
  })
    and (if stay.written_off is some(at) {
      ledger.settlement(at) == :written_off
        and ledger.is_same_place(start, at)
        and (stay.exit else start) < at
    })
}

pub spec fn uses_every_stamp(stays: [Stay], ledger: Ledger, end: Int) -> Bool {
  every at in 0..end {
    if ledger.enters(at) or ledger.exits(at) {
      any stay in stays { stay.entry == at or stay.exit == at }
    }
  }
}

// Entries are in the order of their stamps, so none is there twice, and nor is any exit or
// settlement.
pub spec fn uses_no_stamp_twice(stays: [Stay]) -> Bool {
  every later in 0..stays.size {
    every earlier in 0..later {
      (if stays[earlier].entry is some(a) and stays[later].entry is some(b) { a < b })
        and (stays[earlier].exit is none or stays[earlier].exit != stays[later].exit)
        and (stays[earlier].cleared is none or stays[earlier].cleared != stays[later].cleared)
        and (stays[earlier].written_off is none
          or stays[earlier].written_off != stays[later].written_off)
    }
  }
}

// If an exit passed over a stay that it could have closed, it closed a later entry instead.
spec fn closes_latest_entries(stays: [Stay], home: Country, stamps: [Stamp]) -> Bool {
  every closed in 0..stays.size {
    every other in 0..stays.size {
      if stays[closed].exit is some(exit) and was_waiting_for(exit, stays, other, home, stamps) {
        other < closed and (stays[closed].entry is not none)
      }
    }
  }
}

// The stay at this position was open both before and after the exit, in its country and on its
// carnet. The first stay is open from the start.
spec fn was_waiting_for(
  exit: Size,
  stays: [Stay],
  at: Int,
  home: Country,
  stamps: [Stamp],
) -> Bool {
  stay = stays.get(at) else return false
  stamp = stamps.get(exit) else return false
  if stay.country != stamp.country or (stay.closed_by() is some(own) and own <= exit) {
    return false
  }

  entry = stay.entry else return at == 0
  entry < exit and (stay.country == home or stamps[entry].carnet == stamp.carnet)
}

// Each stay but the first begins with a stamp, which is its exit if it has no entry.
pub spec fn begin_in_order(stays: [Stay]) -> Bool {
  every later in 1..stays.size {
    (stays[later].entry is not none or stays[later].exit is not none)
      and every earlier in 1..later { start_of(stays, earlier) < start_of(stays, later) }
  }
}

pub spec fn start_of(stays: [Stay], at: Int) -> Int {
  stay = stays.get(at) else return -1
  if at == 0 { -1 } else { stay.entry else stay.exit else -1 }
}

// Up to the stamp at `end`, each stay is open for just as long as its entry needs an exit.
pub spec fn agree_with_tally(stays: [Stay], ledger: Ledger, end: Int) -> Bool {
  every i, stay in stays {
    if i == 0 or stay.entry is not none {
      every until in 0..=end {
        (ledger.exits_needed(stay.entry else -1, until) > 0)
          == (until <= (stay.closed_by() else end))
      }
    }
  }
}

pub spec fn lack_entries_just_if_nothing_to_close(stays: [Stay], ledger: Ledger) -> Bool {
  every i in 1..stays.size {
    if stays[i].exit is some(exit) {
      (stays[i].entry is none) == ledger.has_nothing_to_close(exit)
    }
  }
}

// Up to the stamp at `end`, each stay has just the settlements that the tally gives its visit.
pub spec fn are_settled_by_tally(stays: [Stay], ledger: Ledger, end: Int) -> Bool {
  every i, stay in stays {
    every at in 0..end {
      ledger.settles(start_of(stays, i), at) == (stay.cleared == at or stay.written_off == at)
    }
  }
}

// Up to the stamp at `end`, the stay has just the extensions that the tally gives its visit, and
// ends with the one that counts.
pub spec fn is_extended_by_tally(stay: Stay, ledger: Ledger, end: Int) -> Bool {
  entry = stay.entry else -1
  (every at in stay.extensions { at < end and ledger.extends(entry, at) })
    and (every at in 0..end {
      if ledger.extends(entry, at) {
        any own in stay.extensions { own == at }
      }
    })
    and (stay.extensions.last() else entry) == ledger.last_word(entry, stay.exit else end)
}

// All that other modules' proofs need to know about a trail.
pub spec fn is_trail_of(stays: [Stay], ledger: Ledger) -> Bool {
  is_trail_until(stays, ledger, ledger.stamps.size)
}

pub spec fn is_trail_until(stays: [Stay], ledger: Ledger, end: Int) -> Bool {
  0 <= end <= ledger.stamps.size
    and stays.size > 0
    and stays[0].country == ledger.home
    and stays[0].entry is none
    and (every stay in stays { is_backed_by_stamps(stay, ledger) and is_before(end, stay) })
    and (every i in 0..stays.size { is_settled_soundly(stays, i, ledger) })
    and uses_every_stamp(stays, ledger, end)
    and begin_in_order(stays)
    and agree_with_tally(stays, ledger, end)
    and lack_entries_just_if_nothing_to_close(stays, ledger)
    and are_settled_by_tally(stays, ledger, end)
    and every stay in stays { is_extended_by_tally(stay, ledger, end) }
}

spec fn is_before(end: Int, stay: Stay) -> Bool {
  (stay.entry else -1) < end
    and (stay.exit else -1) < end
    and (stay.cleared else -1) < end
    and (stay.written_off else -1) < end
}
