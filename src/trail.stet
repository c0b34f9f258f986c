// Pairs one item's entries with its exits, and applies its settlements and extensions.
part proofs/trail

import time { Date }
import ./forecast
import ./gaps
import ./history
import ./tally { Ledger }
import ./tour { Carnet, Country, Settlement, Stamp }

// One visit to a country. `entry` and `exit` are positions in the list of stamps. A visit lacks an
// entry if it's the first one, at home, or if its exit had no entry to close.
pub data Visit {
  country: Country,
  entry: Size?,
  exit: Size?,
  // The positions of the settlements that applied to it, if any did.
  cleared: Size? = none,
  written_off: Size? = none,
  // Those of the extensions that applied to it, in order. The last one counts.
  extensions: List<Size> = [],
}

// A settlement closes a visit only if no exit has.
pub fn Visit.closed_by(self) -> Size? { @exit else @cleared else @written_off }

pub fn Visit.is_open(self) -> Bool { @closed_by() is none }

pub fn Visit.is_closed_by_write_off(self) -> Bool { @written_off is not none and @exit is none }

// Returns the position of the stamp on which the item turned up. The first visit, at home, has
// none.
pub fn Visit.first_stamp(self) -> Size {
  @entry else @exit else panic("every visit but the first has a stamp")
}

// Where and when an item was stamped.
pub data Sighting { country: Country, date: Date }

// One item's visits, with the stamps and carnets that they refer to. It only borrows them. Its
// methods name a visit by its position.
pub data Trail {
  item: Str,
  home: read Country,
  visits: [Visit],
  stamps: [Stamp],
  carnets: read Map<Text, Carnet>,
}

// The first visit, at home, needs no entry.
pub fn Trail.lacks_entry(self, at: Size) -> Bool { at > 0 and @visits[at].entry is none }

// Returns the last day for leaving a visit abroad. The officer's last word is the visit's last
// extension, or else its entry. Neither can outlast the carnet.
pub fn Trail.deadline(self, at: Size) -> Date {
  entry = @visits[at].first_stamp()
  expires = @carnets[@stamps[entry].carnet].expires
  last_word = @visits[at].extensions.last() else entry
  match @stamps[last_word].direction {
    :entry(some(until)) | :extension(until, _) if until < expires => until
    else => expires
  }
}

// Returns where and when the next visit began, if there is one.
pub fn Trail.seen_after(self, at: Size) -> Sighting? {
  next = try @visits.get(at + 1)
  Sighting { country: next.country, date: @stamps[next.first_stamp()].date }
}

pub fn Trail.exit_date(self, at: Size) -> Date? { @stamps[try @visits[at].exit].date }

// Returns the last visit that began before this day. The first began before any.
pub fn Trail.last_visit_before(self, day: Date) -> Size {
  proved require @is_sound()
  claim result < @visits.size
  claim start_of(@visits, result)
    == forecast.last_sighting(@ledger(), forecast.stamps_before(day, @stamps))

  proof history.earlier_stamps_come_first(day, @stamps)
  at = @visits[1..].partition_point(visit => @stamps[visit.first_stamp()].date < day)
  proof visit_is_as_tallied(at, @visits, @ledger(), @stamps.size)
  proof history.next_visit_is_next_sighting(at, @visits, @ledger(), @stamps.size)
  at
}

// Returns an item's visits in the order in which they began, given all the tour's stamps in the
// order in which they were made. The last visit says where the item was last seen, so any other
// that is open is one that it left without a stamp.
pub fn replay(
  item: Str,
  home: Country,
  stamps: [Stamp],
  carnets: Map<Text, Carnet>,
) -> List<Visit> {
  spec ledger = Ledger { item, home, stamps, carnets }
  proved require history.is_by_date(stamps)
  claim is_trail_of(result, ledger)
  claim uses_no_stamp_twice(result)
  claim closes_latest_entries(result, home, stamps)

  var visits: List<Visit> = [Visit { country: home, entry: none, exit: none }]
  for at, stamp in stamps {
    invariant is_replayed(visits, ledger, at)

    proof unlisted_changes_nothing(visits, ledger, at)
    if not stamp.items.has(item) { continue }
    spec before = visits
    trail = Trail { item, home, visits, stamps, carnets }
    match stamp.direction {
      :entry(_) => {
        visits.push(Visit { country: stamp.country, entry: at, exit: none })
        proof entry_is_replayed(before, ledger, at)
      }
      :exit => {
        if trail.visit_to_close(stamp) is some(open) {
          visits[open].exit = at
          proof exit_is_replayed(before, open, ledger, at)
        } else {
          visits.push(Visit { country: stamp.country, entry: none, exit: at })
          proof lone_exit_is_replayed(before, ledger, at)
        }
      }
      :settlement(kind, _) => {
        found = trail.visit_to_settle(kind, stamp)
        if found is some(i) {
          match kind {
            :cleared => visits[i].cleared = at
            :written_off => visits[i].written_off = at
          }
        }

        proof settlement_is_replayed(before, visits, kind, found, ledger, at)
      }
      :extension(_, _) => {
        if trail.visit_to_extend(stamp) is some(last) { visits[last].extensions.push(at) }
        proof extension_is_replayed(before, visits, ledger, at)
      }
    }
  }

  visits
}

fn Trail.visit_to_close(self, exit: Stamp) -> Size? {
  @visits.find_last_where(visit => visit.is_open() and @concerns(exit, visit))
}

fn Trail.visit_to_settle(self, kind: Settlement, stamp: Stamp) -> Size? {
  claim if result is some(at) { can_settle(kind, stamp, at, @visits, @ledger()) }
  claim every at in 0..(result else @visits.size) {
    not can_settle(kind, stamp, at, @visits, @ledger())
  }

  match kind {
    :cleared => for at, visit in @visits {
      if visit.cleared is none and @concerns(stamp, visit) and @is_faulty(at) { return at }
    }
    :written_off => {
      last = @visits.size - 1
      if @visits[last].written_off is none and @concerns(stamp, @visits[last]) { return last }
    }
  }

  none
}

fn Trail.visit_to_extend(self, extension: Stamp) -> Size? {
  last = @visits.size - 1
  visit = @visits[last]
  if visit.country != @home and visit.is_open() and @concerns(extension, visit) {
    last
  } else {
    none
  }
}

// The last visit isn't at fault for being open, since the item is still there.
fn Trail.is_faulty(self, at: Size) -> Bool {
  claim result == has_fault(at, @visits, @ledger())

  if @visits[at].is_open() { return at < @visits.size - 1 }
  @lacks_entry(at) or not gaps.why_late(at, self).is_empty()
}

// Nothing is owed at home, so an item can come back on one carnet and set out on another.
fn Trail.concerns(self, stamp: Stamp, visit: Visit) -> Bool {
  claim result == is_in_place_of(stamp, visit, @ledger())

  visit.country == stamp.country
    and (visit.country == @home or @stamps[visit.first_stamp()].carnet == stamp.carnet)
}

pub spec fn Trail.ledger(self) -> Ledger {
  Ledger { item: @item, home: @home, stamps: @stamps, carnets: @carnets }
}

// The stamps are in order, and these are the visits that they all add up to.
pub spec fn Trail.is_sound(self) -> Bool {
  history.is_by_date(@stamps) and is_trail_of(@visits, @ledger())
}

// Both of a visit's stamps list the item and are from its country. The exit comes after the entry,
// and abroad it's on the same carnet.
pub spec fn is_backed_by_stamps(visit: Visit, ledger: Ledger) -> Bool {
  (visit.entry is not none or visit.exit is not none or visit.country == ledger.home)
    and (if visit.entry is some(entry) {
      entry < ledger.stamps.size
        and ledger.stamps[entry].direction is :entry(_)
        and ledger.stamps[entry].items.has(ledger.item)
        and ledger.stamps[entry].country == visit.country
    })
    and (if visit.exit is some(exit) {
      exit < ledger.stamps.size
        and ledger.stamps[exit].direction is :exit
        and ledger.stamps[exit].items.has(ledger.item)
        and ledger.stamps[exit].country == visit.country
    })
    and (if visit.entry is some(entry) and visit.exit is some(exit) {
      entry < exit
        and (visit.country == ledger.home
          or ledger.stamps[entry].carnet == ledger.stamps[exit].carnet)
    })
}

// A visit's settlements list the item, are for its place, and come after its stamps. So no exit
// closes an entry that one of them has closed, and nor does the other.
pub spec fn is_settled_soundly(visits: [Visit], i: Int, ledger: Ledger) -> Bool {
  visit = visits.get(i) else return false
  start = start_of(visits, i)
  (if visit.cleared is some(at) {
    ledger.settlement(at) == :cleared
      and ledger.is_same_place(start, at)
      and (visit.exit else start) < at
      and (if visit.exit is none {
        visit.written_off is none and i + 1 < visits.size and start_of(visits, i + 1) < at
      })
  })
    and (if visit.written_off is some(at) {
      ledger.settlement(at) == :written_off
        and ledger.is_same_place(start, at)
        and (visit.exit else start) < at
    })
}

pub spec fn uses_every_stamp(visits: [Visit], ledger: Ledger, end: Int) -> Bool {
  every at in 0..end {
    if ledger.enters(at) or ledger.exits(at) {
      any visit in visits { visit.entry == at or visit.exit == at }
    }
  }
}

// Entries are in the order of their stamps, so none is there twice, and nor is any exit or
// settlement.
pub spec fn uses_no_stamp_twice(visits: [Visit]) -> Bool {
  every later in 0..visits.size {
    every earlier in 0..later {
      (if visits[earlier].entry is some(a) and visits[later].entry is some(b) { a < b })
        and (visits[earlier].exit is none or visits[earlier].exit != visits[later].exit)
        and (visits[earlier].cleared is none or visits[earlier].cleared != visits[later].cleared)
        and (visits[earlier].written_off is none
          or visits[earlier].written_off != visits[later].written_off)
    }
  }
}

// If an exit passed over a visit that it could have closed, it closed a later entry instead.
spec fn closes_latest_entries(visits: [Visit], home: Country, stamps: [Stamp]) -> Bool {
  every closed in 0..visits.size {
    every other in 0..visits.size {
      if visits[closed].exit is some(exit) and was_waiting_for(exit, visits, other, home, stamps) {
        other < closed and (visits[closed].entry is not none)
      }
    }
  }
}

// The visit at this position was open both before and after the exit, in its country and on its
// carnet. The first visit is open from the start.
spec fn was_waiting_for(
  exit: Size,
  visits: [Visit],
  at: Int,
  home: Country,
  stamps: [Stamp],
) -> Bool {
  visit = visits.get(at) else return false
  stamp = stamps.get(exit) else return false
  if visit.country != stamp.country or (visit.closed_by() is some(own) and own <= exit) {
    return false
  }

  entry = visit.entry else return at == 0
  entry < exit and (visit.country == home or stamps[entry].carnet == stamp.carnet)
}

// Each visit but the first begins with a stamp, which is its exit if it has no entry.
pub spec fn begin_in_order(visits: [Visit]) -> Bool {
  every later in 1..visits.size {
    (visits[later].entry is not none or visits[later].exit is not none)
      and every earlier in 1..later { start_of(visits, earlier) < start_of(visits, later) }
  }
}

pub spec fn start_of(visits: [Visit], at: Int) -> Int {
  visit = visits.get(at) else return -1
  if at == 0 { -1 } else { visit.entry else visit.exit else -1 }
}

// Up to the stamp at `end`, each visit is open for just as long as its entry needs an exit.
pub spec fn agree_with_tally(visits: [Visit], ledger: Ledger, end: Int) -> Bool {
  every i, visit in visits {
    if i == 0 or visit.entry is not none {
      every until in 0..=end {
        (ledger.exits_needed(visit.entry else -1, until) > 0)
          == (until <= (visit.closed_by() else end))
      }
    }
  }
}

pub spec fn lack_entries_just_if_nothing_to_close(visits: [Visit], ledger: Ledger) -> Bool {
  every i in 1..visits.size {
    if visits[i].exit is some(exit) {
      (visits[i].entry is none) == ledger.has_nothing_to_close(exit)
    }
  }
}

// Up to the stamp at `end`, each visit has just the settlements that the tally gives it.
pub spec fn are_settled_by_tally(visits: [Visit], ledger: Ledger, end: Int) -> Bool {
  every i, visit in visits {
    every at in 0..end {
      ledger.settles(start_of(visits, i), at) == (visit.cleared == at or visit.written_off == at)
    }
  }
}

// Up to the stamp at `end`, the visit has just the extensions that the tally gives it, and
// ends with the one that counts.
pub spec fn is_extended_by_tally(visit: Visit, ledger: Ledger, end: Int) -> Bool {
  entry = visit.entry else -1
  (every at in visit.extensions { at < end and ledger.extends(entry, at) })
    and (every at in 0..end {
      if ledger.extends(entry, at) {
        any own in visit.extensions { own == at }
      }
    })
    and (visit.extensions.last() else entry) == ledger.last_word(entry, visit.exit else end)
}

// All that other modules' proofs need to know about a trail.
pub spec fn is_trail_of(visits: [Visit], ledger: Ledger) -> Bool {
  is_trail_until(visits, ledger, ledger.stamps.size)
}

pub spec fn is_trail_until(visits: [Visit], ledger: Ledger, end: Int) -> Bool {
  0 <= end <= ledger.stamps.size
    and visits.size > 0
    and visits[0].country == ledger.home
    and visits[0].entry is none
    and (every visit in visits { is_backed_by_stamps(visit, ledger) and is_before(end, visit) })
    and (every i in 0..visits.size { is_settled_soundly(visits, i, ledger) })
    and uses_every_stamp(visits, ledger, end)
    and begin_in_order(visits)
    and agree_with_tally(visits, ledger, end)
    and lack_entries_just_if_nothing_to_close(visits, ledger)
    and are_settled_by_tally(visits, ledger, end)
    and every visit in visits { is_extended_by_tally(visit, ledger, end) }
}

spec fn is_before(end: Int, visit: Visit) -> Bool {
  (visit.entry else -1) < end
    and (visit.exit else -1) < end
    and (visit.cleared else -1) < end
    and (visit.written_off else -1) < end
}
