// The terms in which claims say what an item's stamps add up to. They just count entries and exits,
// and share nothing with the code that pairs them. None of this is built into the program.
//
// Stamps are named by their positions. Position -1 stands for being at home before the first stamp.
import time { Date }
import ./tour { Carnet, Country, Stamp, Tour }

// One item, with all the stamps in order. The carnets say which exits were late.
pub spec data Ledger { item: Str, home: Country, stamps: [Stamp], carnets: Map<Text, Carnet> }

pub spec fn ledger_of(item: Str, home: Country, stamps: [Stamp], tour: Tour) -> Ledger {
  Ledger { item, home, stamps, carnets: tour.carnets }
}

// An entry needs one exit, and each further entry to the same place puts one more ahead of that.
// Returns how many it still needs just before the stamp at `until`. Once that's 0, it's closed.
pub spec fn Ledger.exits_needed(self, entry: Int, until: Int) -> Int {
  claim result >= 0
  decreases until - entry

  if until <= entry + 1 { return 1 }
  needed = @exits_needed(entry, until - 1)
  if needed == 0 or not @is_same_place(entry, until - 1) { return needed }
  needed + Int(@enters(until - 1)) - Int(@exits(until - 1))
}

// This is an entry abroad, and it still needs an exit after the last stamp.
pub spec fn Ledger.is_still_inside(self, entry: Int) -> Bool {
  @enters(entry) and @stamps[entry].country != @home and @exits_needed(entry, @stamps.size) > 0
}

// This stamp shows the item on a new visit. Any other exit just closes an earlier one.
pub spec fn Ledger.turns_up(self, at: Int) -> Bool { @enters(at) or @has_nothing_to_close(at) }

// This is the last exit that the entry needed.
pub spec fn Ledger.closes(self, entry: Int, exit: Int) -> Bool {
  @is_entry(entry) and @exits_needed(entry, exit) > 0 and @exits_needed(entry, exit + 1) == 0
}

// The exit ends the visit that began at `start`, which is the exit itself if the visit has no
// entry.
pub spec fn Ledger.ends_visit(self, start: Int, exit: Int) -> Bool {
  @closes(start, exit) or (start == exit and @has_nothing_to_close(exit))
}

// This is an exit, and no earlier entry to its place still needs one.
pub spec fn Ledger.has_nothing_to_close(self, exit: Int) -> Bool {
  @exits(exit) and every entry in -1..exit {
    if @is_entry(entry) and @is_same_place(entry, exit) { @exits_needed(entry, exit) == 0 }
  }
}

pub spec fn Ledger.is_entry(self, at: Int) -> Bool { at == -1 or @enters(at) }

pub spec fn Ledger.enters(self, at: Int) -> Bool {
  @stamps.get(at) is some(stamp) and stamp.direction is :entry(_) and stamp.items.has(@item)
}

pub spec fn Ledger.exits(self, at: Int) -> Bool {
  @stamps.get(at) is some(stamp) and stamp.direction is :exit and stamp.items.has(@item)
}

// Both stamps are from home, or else they're from one country and on one carnet.
pub spec fn Ledger.is_same_place(self, first: Int, second: Int) -> Bool {
  @place_abroad(first) == @place_abroad(second)
}

spec fn Ledger.place_abroad(self, at: Int) -> (Country, Text)? {
  stamp = try @stamps.get(at)
  if stamp.country == @home { none } else { (stamp.country, stamp.carnet) }
}

pub spec fn Ledger.is_unseen(self, after: Int, until: Int) -> Bool {
  every at in after + 1..until { not @turns_up(at) }
}

// The visit that began at `start` ended after its deadline, or over a day after another had begun.
pub spec fn Ledger.is_too_late(self, start: Int, exit: Int) -> Bool {
  left = @stamps.get(exit) else return false
  (@enters(start) and left.country != @home and not @may_leave_on(left.date, start))
    or any next in 0..@stamps.size {
      start < next and @turns_up(next) and time.days_between(@stamps[next].date, left.date) > 1
    }
}

// Both the entry stamp and its carnet allow the items to stay until this day.
pub spec fn Ledger.may_leave_on(self, day: Date, at: Int) -> Bool {
  entry = @stamps.get(at) else return false
  carnet = @carnets.get(entry.carnet) else return false
  day <= carnet.expires and (if entry.direction is :entry(some(until)) { day <= until })
}
