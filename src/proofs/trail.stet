// Why replaying the stamps one at a time gives the visits and settlements that the tally describes.
part of trail

spec fn is_replayed(visits: [Visit], ledger: Ledger, end: Int) -> Bool {
  is_trail_until(visits, ledger, end)
    and uses_no_stamp_twice(visits)
    and closes_latest_entries(visits, ledger.home, ledger.stamps)
    and need_an_exit_for_each_open_visit(visits, ledger, end)
}

// An open visit needs an exit for itself, and one for each later visit that's open in the same
// place.
spec fn need_an_exit_for_each_open_visit(visits: [Visit], ledger: Ledger, until: Int) -> Bool {
  every i, visit in visits {
    if visit.is_open() {
      ledger.exits_needed(visit.entry else -1, until)
        == visits[i..].count(later => is_open_in(visit.entry else -1, later, ledger))
    }
  }
}

spec fn is_open_in(place: Int, visit: Visit, ledger: Ledger) -> Bool {
  visit.is_open() and ledger.is_same_place(visit.entry else -1, place)
}

spec fn is_in_place_of(stamp: Stamp, visit: Visit, ledger: Ledger) -> Bool {
  visit.country == stamp.country
    and (visit.country == ledger.home
      or ledger.stamps.get(visit.entry else visit.exit else -1)?.carnet == stamp.carnet)
}

spec fn can_settle(
  kind: Settlement,
  stamp: Stamp,
  at: Int,
  visits: [Visit],
  ledger: Ledger,
) -> Bool {
  visit = visits.get(at) else return false
  is_in_place_of(stamp, visit, ledger) and match kind {
    :cleared => visit.cleared is none and has_fault(at, visits, ledger)
    :written_off => visit.written_off is none and at == visits.size - 1
  }
}

spec fn has_fault(at: Int, visits: [Visit], ledger: Ledger) -> Bool {
  visit = visits.get(at) else return false
  if visit.is_open() { return at < visits.size - 1 }
  (at > 0 and visit.entry is none) or gaps.ends_late(at, visits, ledger)
}

// A visit begins at home, and wherever the tally has the item turn up.
pub proof fn sightings_begin_visits(visits: [Visit], ledger: Ledger, end: Int) {
  require is_trail_until(visits, ledger, end)
  claim every start in -1..end {
    if start == -1 or ledger.turns_up(start) {
      any i in 0..visits.size { start_of(visits, i) == start }
    }
  }
}

// What the code reads off a visit is what the tally says of it.
pub proof fn visit_is_as_tallied(i: Int, visits: [Visit], ledger: Ledger, end: Int) {
  require is_trail_until(visits, ledger, end), 0 <= i < visits.size

  spec start = start_of(visits, i)
  claim -1 <= start < end and (start == -1 or ledger.turns_up(start))
  claim ledger.is_open(start, end) == visits[i].is_open()
  claim ledger.has_nothing_to_close(start) == (i > 0 and visits[i].entry is none)
  claim ledger.is_unseen(start, end) == (i == visits.size - 1)
  claim ledger.was_settled(:cleared, start, end) == (visits[i].cleared is not none)
  claim ledger.was_settled(:written_off, start, end) == (visits[i].written_off is not none)
  claim every exit in 0..end { ledger.ends_visit(start, exit) == (visits[i].exit == exit) }

  history.next_visit_is_next_sighting(i, visits, ledger, end)
}

// An exit ends a visit, by the tally, just if it's that visit's exit in the trail.
pub proof fn endings_are_as_tallied(visits: [Visit], ledger: Ledger) {
  require is_trail_of(visits, ledger)
  claim every i, visit in visits {
    (if visit.exit is some(exit) { ledger.ends_visit(start_of(visits, i), exit) })
      and ledger.is_cleared(start_of(visits, i)) == (visit.cleared is not none)
      and ledger.is_written_off(start_of(visits, i)) == (visit.written_off is not none)
  }

  claim every start in -1..ledger.stamps.size {
    every exit in 0..ledger.stamps.size {
      if ledger.ends_visit(start, exit) {
        any i, visit in visits { start_of(visits, i) == start and visit.exit == exit }
      }
    }
  }
}

pub proof fn settlements_are_on_visits(visits: [Visit], ledger: Ledger) {
  require is_trail_of(visits, ledger)
  claim every at in 0..ledger.stamps.size {
    ledger.settles_a_visit(at)
      == any visit in visits { visit.cleared == at or visit.written_off == at }
  }
}

pub proof fn extensions_are_on_visits(visits: [Visit], ledger: Ledger) {
  require is_trail_of(visits, ledger)
  claim every at in 0..ledger.stamps.size {
    ledger.extends_a_visit(at) == any visit in visits {
      any own in visit.extensions { own == at }
    }
  }
}

proof fn fault_is_as_tallied(i: Int, visits: [Visit], ledger: Ledger, end: Int) {
  require is_trail_until(visits, ledger, end),
    0 <= i < visits.size,
    history.is_by_date(ledger.stamps)
  claim ledger.is_faulty(start_of(visits, i), end) == has_fault(i, visits, ledger)

  visit_is_as_tallied(i, visits, ledger, end)
  gaps.lateness_is_as_tallied(i, visits, ledger, end)
}

proof fn candidate_is_as_tallied(
  i: Int,
  visits: [Visit],
  kind: Settlement,
  ledger: Ledger,
  at: Size,
) {
  require is_trail_until(visits, ledger, at),
    0 <= i < visits.size,
    history.is_by_date(ledger.stamps)
  require ledger.settlement(at) == kind
  claim ledger.could_settle(start_of(visits, i), at) == is_candidate(i, visits, kind, ledger, at)

  visit_is_as_tallied(i, visits, ledger, at)
  fault_is_as_tallied(i, visits, ledger, at)
}

spec fn is_candidate(i: Int, visits: [Visit], kind: Settlement, ledger: Ledger, at: Int) -> Bool {
  ledger.stamps.get(at) is some(stamp) and can_settle(kind, stamp, i, visits, ledger)
}

// By the tally, the settlement at `at` settles this visit, and no other.
spec fn settles_just(found: Size?, visits: [Visit], ledger: Ledger, at: Int) -> Bool {
  every start in -1..at {
    ledger.settles(start, at) == (found is some(i) and start == start_of(visits, i))
  }
}

proof fn choice_is_as_tallied(
  visits: [Visit],
  kind: Settlement,
  found: Size?,
  ledger: Ledger,
  at: Size,
) {
  require is_trail_until(visits, ledger, at),
    history.is_by_date(ledger.stamps),
    ledger.settlement(at) == kind
  require if found is some(i) { is_candidate(i, visits, kind, ledger, at) }
  require every i in 0..(found else visits.size) { not is_candidate(i, visits, kind, ledger, at) }
  claim settles_just(found, visits, ledger, at)

  sightings_begin_visits(visits, ledger, at)
  prove every i in 0..visits.size {
    ledger.could_settle(start_of(visits, i), at) == is_candidate(i, visits, kind, ledger, at)
  } by {
    candidate_is_as_tallied(i, visits, kind, ledger, at)
  }

  prove every start in -1..at {
    if ledger.could_settle(start, at) { found is some(i) and start_of(visits, i) <= start }
  }
}

proof fn only_settlements_settle(ledger: Ledger, at: Int) {
  require ledger.settlement(at) is none
  claim every start in -1..=at { not ledger.settles(start, at) }
}

proof fn later_visit_is_unsettled(ledger: Ledger, start: Int) {
  claim every at in 0..=start { not ledger.settles(start, at) }
}

proof fn unlisted_changes_nothing(visits: [Visit], ledger: Ledger, at: Size) {
  require is_replayed(visits, ledger, at), at < ledger.stamps.size
  claim if not ledger.stamps[at].items.has(ledger.item) { is_replayed(visits, ledger, at + 1) }
}

proof fn entry_is_replayed(visits: [Visit], ledger: Ledger, at: Size) {
  require is_replayed(visits, ledger, at), ledger.enters(at)

  spec after = visits + [Visit { country: ledger.stamps[at].country, entry: at, exit: none }]
  claim is_replayed(after, ledger, at + 1)

  only_settlements_settle(ledger, at)
}

proof fn lone_exit_is_replayed(visits: [Visit], ledger: Ledger, at: Size) {
  require is_replayed(visits, ledger, at), ledger.exits(at)
  require every visit in visits { not is_open_in(at, visit, ledger) }

  spec after = visits + [Visit { country: ledger.stamps[at].country, entry: none, exit: at }]
  claim is_replayed(after, ledger, at + 1)

  only_settlements_settle(ledger, at)
  later_visit_is_unsettled(ledger, at)
  prove ledger.has_nothing_to_close(at)
}

proof fn exit_is_replayed(visits: [Visit], open: Size, ledger: Ledger, at: Size) {
  require is_replayed(visits, ledger, at), ledger.exits(at)
  require open < visits.size, is_open_in(at, visits[open], ledger)
  require every i in open + 1..visits.size { not is_open_in(at, visits[i], ledger) }

  spec after = visits.with_item_at(open, Visit { ..visits[open], exit: at })
  claim is_replayed(after, ledger, at + 1)

  only_settlements_settle(ledger, at)
  prove visits[open + 1..].count(visit => is_open_in(visits[open].entry else -1, visit, ledger))
    == 0
  prove ledger.exits_needed(visits[open].entry else -1, at) == 1
  closing_keeps_tally(visits, open, Visit { ..visits[open], exit: at }, ledger, at)
}

// If one visit is closed, each earlier one that's open in the same place needs one exit fewer.
proof fn closing_keeps_tally(visits: [Visit], open: Size, closed: Visit, ledger: Ledger, at: Size) {
  require open < visits.size, not closed.is_open()
  require need_an_exit_for_each_open_visit(visits, ledger, at)
  require every i, visit in visits {
    if i != open and visit.is_open() {
      ledger.exits_needed(visit.entry else -1, at + 1)
        == ledger.exits_needed(visit.entry else -1, at)
          - Int(i < open and is_open_in(visit.entry else -1, visits[open], ledger))
    }
  }

  spec after = visits.with_item_at(open, closed)
  claim need_an_exit_for_each_open_visit(after, ledger, at + 1)
  claim every visit in after {
    if visit.is_open() { ledger.exits_needed(visit.entry else -1, at + 1) > 0 }
  }
}

spec fn settled(visit: Visit, kind: Settlement, at: Size) -> Visit {
  match kind {
    :cleared => Visit { ..visit, cleared: at }
    :written_off => Visit { ..visit, written_off: at }
  }
}

proof fn settlement_is_replayed(
  visits: [Visit],
  after: [Visit],
  kind: Settlement,
  found: Size?,
  ledger: Ledger,
  at: Size,
) {
  require is_replayed(visits, ledger, at),
    history.is_by_date(ledger.stamps),
    ledger.settlement(at) == kind
  require if found is some(i) { is_candidate(i, visits, kind, ledger, at) }
  require every i in 0..(found else visits.size) { not is_candidate(i, visits, kind, ledger, at) }
  require after
    == if found is some(i) { visits.with_item_at(i, settled(visits[i], kind, at)) } else { visits }
  claim is_replayed(after, ledger, at + 1)

  choice_is_as_tallied(visits, kind, found, ledger, at)
  if found is some(i) { settling_is_replayed(visits, kind, i, ledger, at) }
}

proof fn settling_is_replayed(
  visits: [Visit],
  kind: Settlement,
  found: Size,
  ledger: Ledger,
  at: Size,
) {
  require is_replayed(visits, ledger, at), ledger.settlement(at) == kind
  require is_candidate(found, visits, kind, ledger, at), settles_just(found, visits, ledger, at)

  spec after = visits.with_item_at(found, settled(visits[found], kind, at))
  claim is_replayed(after, ledger, at + 1)

  visit_is_as_tallied(found, visits, ledger, at)
  prove ledger.is_same_place(start_of(visits, found), at)
    and ledger.settles(start_of(visits, found), at)
  closing_keeps_tally(visits, found, settled(visits[found], kind, at), ledger, at)
}

proof fn extension_is_replayed(visits: [Visit], after: [Visit], ledger: Ledger, at: Size) {
  require is_replayed(visits, ledger, at), ledger.extension(at) is not none

  spec i = visits.size - 1
  spec applies = visits[i].country != ledger.home and is_open_in(at, visits[i], ledger)

  require after.size == visits.size
  require after == visits.with_item_at(i, Visit { ..visits[i], extensions: after[i].extensions })
  require after[i].extensions
    == if applies { visits[i].extensions + [at] } else { visits[i].extensions }

  claim is_replayed(after, ledger, at + 1)

  only_settlements_settle(ledger, at)
  prove every j, visit in visits {
    ledger.extends(visit.entry else -1, at) == (j == i and applies)
  } by {
    visit_is_as_tallied(j, visits, ledger, at)
  }

  prove every j in 0..visits.size { start_of(after, j) == start_of(visits, j) }
}
