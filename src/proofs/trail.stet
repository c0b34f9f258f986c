// Why replaying the stamps one at a time gives the visits and settlements that the tally describes.
part of trail

spec fn is_replayed(stays: [Stay], ledger: Ledger, end: Int) -> Bool {
  is_trail_until(stays, ledger, end)
    and uses_no_stamp_twice(stays)
    and closes_latest_entries(stays, ledger.home, ledger.stamps)
    and need_an_exit_for_each_open_stay(stays, ledger, end)
}

// An open stay needs an exit for itself, and one for each later stay that's open in the same place.
spec fn need_an_exit_for_each_open_stay(stays: [Stay], ledger: Ledger, until: Int) -> Bool {
  every i, stay in stays {
    if stay.is_open() {
      ledger.exits_needed(stay.entry else -1, until)
        == stays[i..].count(later => is_open_in(stay.entry else -1, later, ledger))
    }
  }
}

spec fn is_open_in(place: Int, stay: Stay, ledger: Ledger) -> Bool {
  stay.is_open() and ledger.is_same_place(stay.entry else -1, place)
}

spec fn is_in_place_of(stamp: Stamp, stay: Stay, home: Country, stamps: [Stamp]) -> Bool {
  stay.country == stamp.country
    and (stay.country == home
      or stamps.get(stay.entry else stay.exit else -1)?.carnet == stamp.carnet)
}

spec fn can_settle(
  kind: Settlement,
  stamp: Stamp,
  at: Int,
  stays: [Stay],
  home: Country,
  stamps: [Stamp],
  carnets: Map<Text, Carnet>,
) -> Bool {
  stay = stays.get(at) else return false
  is_in_place_of(stamp, stay, home, stamps) and match kind {
    :cleared => stay.cleared is none and has_fault(at, stays, home, stamps, carnets)
    :written_off => stay.written_off is none and at == stays.size - 1
  }
}

spec fn has_fault(
  at: Int,
  stays: [Stay],
  home: Country,
  stamps: [Stamp],
  carnets: Map<Text, Carnet>,
) -> Bool {
  stay = stays.get(at) else return false
  if stay.is_open() { return at < stays.size - 1 }
  (at > 0 and stay.entry is none) or gaps.ends_late(at, stays, home, stamps, carnets)
}

// Each visit has a stay.
pub proof fn visits_have_stays(stays: [Stay], ledger: Ledger, end: Int) {
  require is_trail_until(stays, ledger, end)
  claim every start in -1..end {
    if start == -1 or ledger.turns_up(start) {
      any i in 0..stays.size { start_of(stays, i) == start }
    }
  }
}

// What the code reads off a stay is what the tally says of its visit.
pub proof fn stay_is_visit(i: Int, stays: [Stay], ledger: Ledger, end: Int) {
  require is_trail_until(stays, ledger, end), 0 <= i < stays.size

  spec start = start_of(stays, i)
  claim -1 <= start < end and (start == -1 or ledger.turns_up(start))
  claim ledger.is_open(start, end) == stays[i].is_open()
  claim ledger.has_nothing_to_close(start) == (i > 0 and stays[i].entry is none)
  claim ledger.is_unseen(start, end) == (i == stays.size - 1)
  claim ledger.was_settled(:cleared, start, end) == (stays[i].cleared is not none)
  claim ledger.was_settled(:written_off, start, end) == (stays[i].written_off is not none)
  claim every exit in 0..end { ledger.ends_visit(start, exit) == (stays[i].exit == exit) }

  history.next_stay_is_next_sighting(i, stays, ledger, end)
}

// An exit ends a visit, by the tally, just if the two make up a stay.
pub proof fn visits_are_stays(stays: [Stay], ledger: Ledger) {
  require is_trail_of(stays, ledger)
  claim every i, stay in stays {
    (if stay.exit is some(exit) { ledger.ends_visit(start_of(stays, i), exit) })
      and ledger.is_cleared(start_of(stays, i)) == (stay.cleared is not none)
      and ledger.is_written_off(start_of(stays, i)) == (stay.written_off is not none)
  }

  claim every start in -1..ledger.stamps.size {
    every exit in 0..ledger.stamps.size {
      if ledger.ends_visit(start, exit) {
        any i, stay in stays { start_of(stays, i) == start and stay.exit == exit }
      }
    }
  }
}

pub proof fn settlements_are_on_stays(stays: [Stay], ledger: Ledger) {
  require is_trail_of(stays, ledger)
  claim every at in 0..ledger.stamps.size {
    ledger.settles_a_visit(at) == any stay in stays { stay.cleared == at or stay.written_off == at }
  }
}

pub proof fn extensions_are_on_stays(stays: [Stay], ledger: Ledger) {
  require is_trail_of(stays, ledger)
  claim every at in 0..ledger.stamps.size {
    ledger.extends_a_visit(at) == any stay in stays {
      any own in stay.extensions { own == at }
    }
  }
}

proof fn fault_is_as_tallied(i: Int, stays: [Stay], ledger: Ledger, end: Int) {
  require is_trail_until(stays, ledger, end), 0 <= i < stays.size, history.is_by_date(ledger.stamps)
  claim ledger.is_faulty(start_of(stays, i), end)
    == has_fault(i, stays, ledger.home, ledger.stamps, ledger.carnets)

  stay_is_visit(i, stays, ledger, end)
  gaps.lateness_is_as_tallied(i, stays, ledger, end)
}

proof fn candidate_is_as_tallied(
  i: Int,
  stays: [Stay],
  kind: Settlement,
  ledger: Ledger,
  at: Size,
) {
  require is_trail_until(stays, ledger, at), 0 <= i < stays.size, history.is_by_date(ledger.stamps)
  require ledger.settlement(at) == kind
  claim ledger.could_settle(start_of(stays, i), at) == is_candidate(i, stays, kind, ledger, at)

  stay_is_visit(i, stays, ledger, at)
  fault_is_as_tallied(i, stays, ledger, at)
}

spec fn is_candidate(i: Int, stays: [Stay], kind: Settlement, ledger: Ledger, at: Int) -> Bool {
  ledger.stamps.get(at) is some(stamp)
    and can_settle(kind, stamp, i, stays, ledger.home, ledger.stamps, ledger.carnets)
}

// By the tally, the settlement at `at` settles this stay's visit, and no other.
spec fn settles_just(found: Size?, stays: [Stay], ledger: Ledger, at: Int) -> Bool {
  every start in -1..at {
    ledger.settles(start, at) == (found is some(i) and start == start_of(stays, i))
  }
}

proof fn choice_is_as_tallied(
  stays: [Stay],
  kind: Settlement,
  found: Size?,
  ledger: Ledger,
  at: Size,
) {
  require is_trail_until(stays, ledger, at),
    history.is_by_date(ledger.stamps),
    ledger.settlement(at) == kind
  require if found is some(i) { is_candidate(i, stays, kind, ledger, at) }
  require every i in 0..(found else stays.size) { not is_candidate(i, stays, kind, ledger, at) }
  claim settles_just(found, stays, ledger, at)

  visits_have_stays(stays, ledger, at)
  prove every i in 0..stays.size {
    ledger.could_settle(start_of(stays, i), at) == is_candidate(i, stays, kind, ledger, at)
  } by {
    candidate_is_as_tallied(i, stays, kind, ledger, at)
  }

  prove every start in -1..at {
    if ledger.could_settle(start, at) { found is some(i) and start_of(stays, i) <= start }
  }
}

proof fn only_settlements_settle(ledger: Ledger, at: Int) {
  require ledger.settlement(at) is none
  claim every start in -1..=at { not ledger.settles(start, at) }
}

proof fn later_visit_is_unsettled(ledger: Ledger, start: Int) {
  claim every at in 0..=start { not ledger.settles(start, at) }
}

proof fn unlisted_changes_nothing(stays: [Stay], ledger: Ledger, at: Size) {
  require is_replayed(stays, ledger, at), at < ledger.stamps.size
  claim if not ledger.stamps[at].items.has(ledger.item) { is_replayed(stays, ledger, at + 1) }
}

proof fn entry_is_replayed(stays: [Stay], ledger: Ledger, at: Size) {
  require is_replayed(stays, ledger, at), ledger.enters(at)

  spec after = stays + [Stay { country: ledger.stamps[at].country, entry: at, exit: none }]
  claim is_replayed(after, ledger, at + 1)

  only_settlements_settle(ledger, at)
}

proof fn lone_exit_is_replayed(stays: [Stay], ledger: Ledger, at: Size) {
  require is_replayed(stays, ledger, at), ledger.exits(at)
  require every stay in stays { not is_open_in(at, stay, ledger) }

  spec after = stays + [Stay { country: ledger.stamps[at].country, entry: none, exit: at }]
  claim is_replayed(after, ledger, at + 1)

  only_settlements_settle(ledger, at)
  later_visit_is_unsettled(ledger, at)
  prove ledger.has_nothing_to_close(at)
}

proof fn exit_is_replayed(stays: [Stay], open: Size, ledger: Ledger, at: Size) {
  require is_replayed(stays, ledger, at), ledger.exits(at)
  require open < stays.size, is_open_in(at, stays[open], ledger)
  require every i in open + 1..stays.size { not is_open_in(at, stays[i], ledger) }

  spec after = stays.with_item_at(open, Stay { ..stays[open], exit: at })
  claim is_replayed(after, ledger, at + 1)

  only_settlements_settle(ledger, at)
  prove stays[open + 1..].count(stay => is_open_in(stays[open].entry else -1, stay, ledger)) == 0
  prove ledger.exits_needed(stays[open].entry else -1, at) == 1
  closing_keeps_tally(stays, open, Stay { ..stays[open], exit: at }, ledger, at)
}

// If one stay is closed, each earlier one that's open in the same place needs one exit fewer.
proof fn closing_keeps_tally(stays: [Stay], open: Size, closed: Stay, ledger: Ledger, at: Size) {
  require open < stays.size, not closed.is_open()
  require need_an_exit_for_each_open_stay(stays, ledger, at)
  require every i, stay in stays {
    if i != open and stay.is_open() {
      ledger.exits_needed(stay.entry else -1, at + 1)
        == ledger.exits_needed(stay.entry else -1, at)
          - Int(i < open and is_open_in(stay.entry else -1, stays[open], ledger))
    }
  }

  spec after = stays.with_item_at(open, closed)
  claim need_an_exit_for_each_open_stay(after, ledger, at + 1)
  claim every stay in after {
    if stay.is_open() { ledger.exits_needed(stay.entry else -1, at + 1) > 0 }
  }
}

spec fn settled(stay: Stay, kind: Settlement, at: Size) -> Stay {
  match kind {
    :cleared => Stay { ..stay, cleared: at }
    :written_off => Stay { ..stay, written_off: at }
  }
}

proof fn settlement_is_replayed(
  stays: [Stay],
  after: [Stay],
  kind: Settlement,
  found: Size?,
  ledger: Ledger,
  at: Size,
) {
  require is_replayed(stays, ledger, at),
    history.is_by_date(ledger.stamps),
    ledger.settlement(at) == kind
  require if found is some(i) { is_candidate(i, stays, kind, ledger, at) }
  require every i in 0..(found else stays.size) { not is_candidate(i, stays, kind, ledger, at) }
  require after
    == if found is some(i) { stays.with_item_at(i, settled(stays[i], kind, at)) } else { stays }
  claim is_replayed(after, ledger, at + 1)

  choice_is_as_tallied(stays, kind, found, ledger, at)
  if found is some(i) { settling_is_replayed(stays, kind, i, ledger, at) }
}

proof fn settling_is_replayed(
  stays: [Stay],
  kind: Settlement,
  found: Size,
  ledger: Ledger,
  at: Size,
) {
  require is_replayed(stays, ledger, at), ledger.settlement(at) == kind
  require is_candidate(found, stays, kind, ledger, at), settles_just(found, stays, ledger, at)

  spec after = stays.with_item_at(found, settled(stays[found], kind, at))
  claim is_replayed(after, ledger, at + 1)

  stay_is_visit(found, stays, ledger, at)
  prove ledger.is_same_place(start_of(stays, found), at)
    and ledger.settles(start_of(stays, found), at)
  closing_keeps_tally(stays, found, settled(stays[found], kind, at), ledger, at)
}

proof fn extension_is_replayed(stays: [Stay], after: [Stay], ledger: Ledger, at: Size) {
  require is_replayed(stays, ledger, at), ledger.extension(at) is not none

  spec i = stays.size - 1
  spec applies = stays[i].country != ledger.home and is_open_in(at, stays[i], ledger)

  require after.size == stays.size
  require after == stays.with_item_at(i, Stay { ..stays[i], extensions: after[i].extensions })
  require after[i].extensions
    == if applies { stays[i].extensions + [at] } else { stays[i].extensions }

  claim is_replayed(after, ledger, at + 1)

  only_settlements_settle(ledger, at)
  prove every j, stay in stays {
    ledger.extends(stay.entry else -1, at) == (j == i and applies)
  } by {
    stay_is_visit(j, stays, ledger, at)
  }

  prove every j in 0..stays.size { start_of(after, j) == start_of(stays, j) }
}
