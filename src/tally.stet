// The terms in which claims say what an item's stamps add up to. They just count entries and exits,
// and share nothing with the code that pairs them. None of this is built into the program.
//
// Stamps are named by their positions. Position -1 stands for being at home before the first stamp.
// A visit is named by the stamp that began it. A settlement or an extension is judged on the tally
// before it, and changes the tally after it, so these terms call each other.
import time { Date }
import ./tour { Carnet, Country, Settlement, Stamp, Tour }

// One item, with all the stamps in order. The carnets say which exits were late.
pub spec data Ledger { item: Str, home: Country, stamps: [Stamp], carnets: Map<Text, Carnet> }

pub spec fn ledger_of(item: Str, home: Country, stamps: [Stamp], tour: Tour) -> Ledger {
  Ledger { item, home, stamps, carnets: tour.carnets }
}

// An entry needs one exit, and each further entry to the same place puts one more ahead of that.
// Settling an entry that's open does away with its exit. Returns how many it still needs just
// before the stamp at `until`. Once that's 0, it's closed.
pub spec fn Ledger.exits_needed(self, entry: Int, until: Int) -> Int {
  claim result >= 0
  decreases (until, 0)

  if until <= entry + 1 or until <= 0 { return 1 }
  at = until - 1
  needed = @exits_needed(entry, at)
  if needed == 0 or not @is_same_place(entry, at) { return needed }
  if @settlement(at) is none { return needed + Int(@enters(at)) - Int(@exits(at)) }
  if @settles(entry, at) { return 0 }
  needed - Int(any later in entry + 1..at { @settles(later, at) and @is_open(later, at) })
}

pub spec fn Ledger.is_open(self, entry: Int, until: Int) -> Bool {
  decreases (until, 1)

  @is_entry(entry) and @exits_needed(entry, until) > 0
}

// This is an entry abroad, and it still needs an exit after the last stamp.
pub spec fn Ledger.is_still_inside(self, entry: Int) -> Bool {
  @enters(entry) and @stamps[entry].country != @home and @exits_needed(entry, @stamps.size) > 0
}

// This stamp shows the item on a new visit. Any other exit just closes an earlier one.
pub spec fn Ledger.turns_up(self, at: Int) -> Bool {
  decreases (at, 2)

  @enters(at) or @has_nothing_to_close(at)
}

// This is the last exit that the entry needed.
pub spec fn Ledger.closes(self, entry: Int, exit: Int) -> Bool {
  decreases (exit + 1, 1)

  @is_entry(entry)
    and @exits(exit)
    and @exits_needed(entry, exit) > 0
    and @exits_needed(entry, exit + 1) == 0
}

// The exit ends the visit that began at `start`, which is the exit itself if the visit has no
// entry.
pub spec fn Ledger.ends_visit(self, start: Int, exit: Int) -> Bool {
  @closes(start, exit) or (start == exit and @has_nothing_to_close(exit))
}

// This is an exit, and no earlier entry to its place still needs one.
pub spec fn Ledger.has_nothing_to_close(self, exit: Int) -> Bool {
  decreases (exit, 1)

  @exits(exit) and every entry in -1..exit {
    if @is_entry(entry) and @is_same_place(entry, exit) { @exits_needed(entry, exit) == 0 }
  }
}

// The stamp at `at` is a settlement, and the earliest visit that it could settle began at `start`.
pub spec fn Ledger.settles(self, start: Int, at: Int) -> Bool {
  opaque

  decreases (at, 6)

  @could_settle(start, at) and every earlier in -1..start { not @could_settle(earlier, at) }
}

pub spec fn Ledger.could_settle(self, start: Int, at: Int) -> Bool {
  opaque

  decreases (at, 5)

  kind = @settlement(at) else return false
  start < at
    and (start == -1 or @turns_up(start))
    and @is_same_place(start, at)
    and not @was_settled(kind, start, at)
    and match kind {
      :cleared => @is_faulty(start, at)
      :written_off => @is_unseen(start, at)
    }
}

pub spec fn Ledger.settles_a_visit(self, at: Int) -> Bool {
  any start in -1..at { @settles(start, at) }
}

pub spec fn Ledger.was_settled(self, kind: Settlement, start: Int, until: Int) -> Bool {
  decreases (until, 0)

  any at in 0..until { @settlement(at) == kind and @settles(start, at) }
}

pub spec fn Ledger.is_cleared(self, start: Int) -> Bool {
  @was_settled(:cleared, start, @stamps.size)
}

pub spec fn Ledger.is_written_off(self, start: Int) -> Bool {
  @was_settled(:written_off, start, @stamps.size)
}

// The visit lacks its entry, is open though the item has turned up since, or has a late exit.
pub spec fn Ledger.is_faulty(self, start: Int, until: Int) -> Bool {
  decreases (until, 4)

  (0 <= start < until and @has_nothing_to_close(start))
    or (@is_open(start, until) and not @is_unseen(start, until))
    or any exit in 0..until { @closes(start, exit) and @is_too_late(start, exit) }
}

// The kind of the settlement at this position, if there's one that lists the item.
pub spec fn Ledger.settlement(self, at: Int) -> Settlement? {
  stamp = try @stamps.get(at)
  if stamp.direction is :settlement(kind, _) and stamp.items.has(@item) { kind } else { none }
}

// The last day on the extension at this position, if there's one that lists the item.
pub spec fn Ledger.extension(self, at: Int) -> Date? {
  stamp = try @stamps.get(at)
  if stamp.direction is :extension(until, _) and stamp.items.has(@item) { until } else { none }
}

// The stamp at `at` is an extension for this entry's place, abroad. By then, the item hasn't turned
// up again, and the entry is still open.
pub spec fn Ledger.extends(self, entry: Int, at: Int) -> Bool {
  opaque

  decreases (at, 2)

  @extension(at) is not none
    and entry < at
    and @enters(entry)
    and @stamps[entry].country != @home
    and @is_same_place(entry, at)
    and @is_unseen(entry, at)
    and @is_open(entry, at)
}

pub spec fn Ledger.extends_a_visit(self, at: Int) -> Bool {
  any entry in 0..at { @extends(entry, at) }
}

pub spec fn Ledger.applies(self, at: Int) -> Bool { @settles_a_visit(at) or @extends_a_visit(at) }

// The last stamp before `until` that extends the entry, or else the entry itself.
pub spec fn Ledger.last_word(self, entry: Int, until: Int) -> Int {
  claim result == entry or (0 <= result < until and @extends(entry, result))
  decreases (until, 0)

  if until <= 0 { return entry }
  if @extends(entry, until - 1) { until - 1 } else { @last_word(entry, until - 1) }
}

// The officer's last day for leaving, as it stands just before the stamp at `until`.
pub spec fn Ledger.officers_date(self, entry: Int, until: Int) -> Date? {
  decreases (until, 1)

  match (try @stamps.get(@last_word(entry, until))).direction {
    :entry(last_day) => last_day
    :extension(last_day, _) => last_day
    :exit | :settlement(_, _) => none
  }
}

pub spec fn Ledger.is_entry(self, at: Int) -> Bool { at == -1 or @enters(at) }

pub spec fn Ledger.enters(self, at: Int) -> Bool {
  @stamps.get(at) is some(stamp) and stamp.direction is :entry(_) and stamp.items.has(@item)
}

pub spec fn Ledger.exits(self, at: Int) -> Bool {
  @stamps.get(at) is some(stamp) and stamp.direction is :exit and stamp.items.has(@item)
}

// Both stamps are from home, or else they're from one country and on one carnet.
pub spec fn Ledger.is_same_place(self, first: Int, second: Int) -> Bool {
  @place_abroad(first) == @place_abroad(second)
}

spec fn Ledger.place_abroad(self, at: Int) -> (Country, Text)? {
  stamp = try @stamps.get(at)
  if stamp.country == @home { none } else { (stamp.country, stamp.carnet) }
}

pub spec fn Ledger.is_unseen(self, after: Int, until: Int) -> Bool {
  decreases (until, 0)

  every at in 0..until { at <= after or not @turns_up(at) }
}

// The visit that began at `start` ended after its deadline, or over a day after another had begun.
pub spec fn Ledger.is_too_late(self, start: Int, exit: Int) -> Bool {
  decreases (exit, 3)

  left = @stamps.get(exit) else return false
  (@enters(start) and left.country != @home and not @may_leave_on(left.date, start, exit))
    or any next in 0..exit {
      start < next and @turns_up(next) and time.days_between(@stamps[next].date, left.date) > 1
    }
}

// Both the entry stamp, as extended before `until`, and its carnet let the item stay until this
// day.
pub spec fn Ledger.may_leave_on(self, day: Date, at: Int, until: Int) -> Bool {
  decreases (until, 2)

  entry = @stamps.get(at) else return false
  carnet = @carnets.get(entry.carnet) else return false
  day <= carnet.expires and (if @officers_date(at, until) is some(last_day) { day <= last_day })
}

pub proof fn stays_closed(ledger: Ledger, entry: Int, since: Int, until: Int) {
  require since <= until
  claim if ledger.exits_needed(entry, since) == 0 { ledger.exits_needed(entry, until) == 0 }
  decreases until - since

  if since < until { stays_closed(ledger, entry, since, until - 1) }
}

pub proof fn settled_entry_is_closed(ledger: Ledger, kind: Settlement, entry: Int, until: Int) {
  claim if ledger.was_settled(kind, entry, until) { ledger.exits_needed(entry, until) == 0 }
}
