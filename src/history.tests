import ./samples { cleared, entry, exit, extended, march, tour_with }

fn obligations(stamps: [Stamp], today: Int = 15) -> List<Obligation> {
  History.of(tour_with(stamps), march(today)).items.flat_map(found => found.obligations)
}

test "what's left off an exit is still owed" {
  stamps = [entry(1, "JP", "cello harp"), exit(5, "JP", "cello")]
  expect obligations(stamps)
    == [Obligation { item: "harp", entry: 0, deadline: march(20), seen_next: none }]
}

test "nothing is owed at home" {
  expect obligations([exit(1, "GB", "harp"), entry(2, "GB", "harp")]).is_empty()
}

test "an item that's seen in a new country stays flagged in the old one" {
  seen = each(entry(5, "US", "harp"), exit(5, "US", "harp"))
  owed = obligations([entry(1, "JP", "harp"), seen, exit(6, "US", "harp"), entry(6, "GB", "harp")])
  expect owed.size == 1 and owed[0].entry == 0
  expect owed[0].seen_next == Sighting { country: "US", date: march(5) }
}

test "the deadline is the officer's date or the carnet's expiry, whichever is first" {
  expect obligations([entry(1, "JP", "harp", until: 19)])[0].deadline == march(19)
  expect obligations([entry(1, "JP", "harp", until: 21)])[0].deadline == march(20)
  expect obligations([entry(1, "JP", "harp", on: "B")])[0].deadline == march(31)
}

test "stamps count by date, and those of one day in the order entered" {
  expect obligations([exit(5, "JP", "harp"), entry(1, "JP", "harp")]).is_empty()
  expect obligations([entry(1, "JP", "harp"), exit(1, "JP", "harp")]).is_empty()
  expect obligations([exit(1, "JP", "harp"), entry(1, "JP", "harp")]).size == 1
}

test "an exit dated after today closes nothing" {
  stamps = [entry(1, "JP", "harp"), exit(16, "JP", "harp")]
  expect obligations(stamps, today: 15).size == 1
  expect obligations(stamps, today: 16).is_empty()
}

test "a flagged entry is owed until the day that it's cleared" {
  stamps = [cleared(16, "JP", "harp"), entry(1, "JP", "harp"), entry(5, "GB", "harp")]
  expect obligations(stamps, today: 15).size == 1
  expect obligations(stamps, today: 16).is_empty()
}

fn deadlines(stamps: [Stamp], today: Int = 15) -> List<Int> {
  obligations(stamps, today).map(owed => Int(owed.deadline.day))
}

test "an extension changes the deadline for its own items, from its own day on" {
  stamps = [entry(1, "JP", "cello harp", until: 10), extended(16, "JP", "harp", until: 18)]
  expect deadlines(stamps, today: 15) == [10, 10]
  expect deadlines(stamps, today: 16) == [10, 18]
}

test "an extension stays with the visit that the item was then on, even once that's flagged" {
  stamps = [
    entry(1, "JP", "harp", until: 10),
    entry(2, "JP", "harp", until: 11),
    extended(3, "JP", "harp", until: 18),
    entry(3, "JP", "harp", until: 12),
  ]
  expect deadlines(stamps) == [10, 18, 12]
}

test "the last extension to apply counts, even if it's sooner" {
  stamps = [
    entry(1, "JP", "harp", until: each(10, none)),
    extended(4, "JP", "harp", until: 17),
    extended(4, "JP", "harp", until: 6),
    extended(3, "JP", "harp", until: 18),
    entry(5, "US", "harp"),
    extended(5, "JP", "harp", until: 19),
  ]
  expect deadlines(stamps) == [6, 20]
}

test "no extension gives longer than the carnet allows" {
  stamps = [entry(1, "JP", "harp", until: 10), extended(each(5, 22), "JP", "harp", until: 25)]
  expect deadlines(stamps, today: 23) == [20]
}
