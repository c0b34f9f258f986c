// The terms in which claims say what an item's stamps add up to. They just count entries and exits,
// and share nothing with the code that pairs them. None of this is built into the program.
//
// Stamps are named by their positions. Position -1 stands for being at home before the first stamp.
import ./tour { Country, Stamp }

// An entry needs one exit, and each further entry to the same place puts one more ahead of that.
// Returns how many it still needs just before the stamp at `until`. Once that's 0, it's closed.
pub spec fn exits_needed(item: Str, home: Country, stamps: [Stamp], entry: Int, until: Int) -> Int {
  claim result >= 0
  decreases until - entry

  if until <= entry + 1 { return 1 }
  needed = exits_needed(item, home, stamps, entry, until - 1)
  if needed == 0 or not is_same_place(entry, until - 1, home, stamps) { return needed }
  needed + Int(enters(item, stamps, until - 1)) - Int(exits(item, stamps, until - 1))
}

// This is an entry abroad, and it still needs an exit after the last stamp.
pub spec fn is_still_inside(item: Str, home: Country, stamps: [Stamp], entry: Int) -> Bool {
  enters(item, stamps, entry)
    and stamps[entry].country != home
    and exits_needed(item, home, stamps, entry, stamps.size) > 0
}

// This stamp shows the item on a new visit. Any other exit just closes an earlier one.
pub spec fn turns_up(item: Str, home: Country, stamps: [Stamp], at: Int) -> Bool {
  enters(item, stamps, at) or has_nothing_to_close(item, home, stamps, at)
}

// This is the last exit that the entry needed.
pub spec fn closes(item: Str, home: Country, stamps: [Stamp], entry: Int, exit: Int) -> Bool {
  is_entry(item, stamps, entry)
    and exits_needed(item, home, stamps, entry, exit) > 0
    and exits_needed(item, home, stamps, entry, exit + 1) == 0
}

// The exit ends the visit that began at `start`, which is the exit itself if the visit has no
// entry.
pub spec fn ends_visit(item: Str, home: Country, stamps: [Stamp], start: Int, exit: Int) -> Bool {
  closes(item, home, stamps, start, exit)
    or (start == exit and has_nothing_to_close(item, home, stamps, exit))
}

// This is an exit, and no earlier entry to its place still needs one.
pub spec fn has_nothing_to_close(item: Str, home: Country, stamps: [Stamp], exit: Int) -> Bool {
  exits(item, stamps, exit) and every entry in -1..exit {
    if is_entry(item, stamps, entry) and is_same_place(entry, exit, home, stamps) {
      exits_needed(item, home, stamps, entry, exit) == 0
    }
  }
}

pub spec fn is_entry(item: Str, stamps: [Stamp], at: Int) -> Bool {
  at == -1 or enters(item, stamps, at)
}

pub spec fn enters(item: Str, stamps: [Stamp], at: Int) -> Bool {
  stamps.get(at) is some(stamp) and stamp.direction is :entry(_) and stamp.items.has(item)
}

pub spec fn exits(item: Str, stamps: [Stamp], at: Int) -> Bool {
  stamps.get(at) is some(stamp) and stamp.direction is :exit and stamp.items.has(item)
}

// Both stamps are from home, or else they're from one country and on one carnet.
pub spec fn is_same_place(first: Int, second: Int, home: Country, stamps: [Stamp]) -> Bool {
  place_abroad(first, home, stamps) == place_abroad(second, home, stamps)
}

spec fn place_abroad(at: Int, home: Country, stamps: [Stamp]) -> (Country, Text)? {
  stamp = try stamps.get(at)
  if stamp.country == home { none } else { (stamp.country, stamp.carnet) }
}
