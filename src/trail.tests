import ./samples { cleared, entry, exit, extended, small_tour, writeoff }

// Writes each visit as its country and the positions of its stamps, with a dash for none, and then
// those of its settlements and extensions.
fn trail(item: Str, stamps: [Stamp]) -> Text {
  replay(item, "GB", stamps, small_tour().carnets)
    .map(visit => {
      var text = "{visit.country} {position(visit.entry)}/{position(visit.exit)}"
      if visit.cleared is some(at) { text.add(" cleared {at}") }
      if visit.written_off is some(at) { text.add(" off {at}") }
      for at in visit.extensions { text.add(" extended {at}") }
      text
    })
    .join(", ")
}

fn position(at: Size?) -> Text {
  if at is some(number) { "{number}" } else { "-" }
}

test "an item with no stamps is at home" { expect trail("cello", []) == "GB -/-" }

test "an exit closes only the items listed on it" {
  stamps = [exit(1, "GB", "cello harp"), entry(1, "JP", "cello harp"), exit(5, "JP", "cello")]
  expect trail("cello", stamps) == "GB -/0, JP 1/2"
  expect trail("harp", stamps) == "GB -/0, JP 1/-"
}

test "an entry stays open when the item turns up in a new country" {
  stamps = [
    exit(1, "GB", "harp"),
    entry(1, "JP", "harp"),
    entry(5, "US", "harp"),
    exit(9, "US", "harp"),
  ]
  expect trail("harp", stamps) == "GB -/0, JP 1/-, US 2/3"
}

test "an exit closes one entry, the latest" {
  stamps = [
    entry(1, "JP", "harp"),
    entry(3, "US", "harp"),
    entry(5, "JP", "harp"),
    exit(7, "JP", "harp"),
  ]
  expect trail("harp", stamps) == "GB -/-, JP 0/-, US 1/-, JP 2/3"
}

test "an exit doesn't close an entry that comes after it, or one that's closed" {
  stamps = [
    exit(1, "JP", "harp"),
    entry(2, "JP", "harp"),
    exit(3, "JP", "harp"),
    exit(4, "JP", "harp"),
  ]
  expect trail("harp", stamps) == "GB -/-, JP -/0, JP 1/2, JP -/3"
}

test "abroad, an exit has to be on the carnet of its entry" {
  stamps = [entry(1, "JP", "harp"), exit(2, "JP", "harp", on: "B")]
  expect trail("harp", stamps) == "GB -/-, JP 0/-, JP -/1"
}

test "at home, an exit on any carnet closes the entry" {
  stamps = [exit(1, "GB", "harp"), entry(2, "GB", "harp"), exit(3, "GB", "harp", on: "B")]
  expect trail("harp", stamps) == "GB -/0, GB 1/2"
}

test "an exit that's stamped after the next entry doesn't move the item back" {
  stamps = [
    exit(1, "GB", "harp"),
    entry(1, "JP", "harp"),
    entry(4, "US", "harp"),
    exit(5, "JP", "harp"),
  ]
  expect trail("harp", stamps) == "GB -/0, JP 1/3, US 2/-"
}

test "clearing settles one visit, the earliest with any fault that isn't cleared yet" {
  stamps = [
    entry(1, "JP", "harp"),
    exit(1, "JP", "harp"),
    entry(2, "JP", "harp", until: 2),
    exit(3, "JP", "harp"),
    exit(4, "JP", "harp"),
    entry(5, "JP", "harp"),
    entry(6, "JP", "harp"),
  ]

  expected = [
    "GB -/-, JP 0/1, JP 2/3 cleared 7, JP -/4, JP 5/-, JP 6/-",
    "GB -/-, JP 0/1, JP 2/3 cleared 7, JP -/4 cleared 8, JP 5/-, JP 6/-",
    "GB -/-, JP 0/1, JP 2/3 cleared 7, JP -/4 cleared 8, JP 5/- cleared 9, JP 6/-",
    "GB -/-, JP 0/1, JP 2/3 cleared 7, JP -/4 cleared 8, JP 5/- cleared 9, JP 6/-",
  ]

  times = each(1..=4)
  expect trail("harp", stamps + List.filled(times, cleared(7, "JP", "harp"))) == expected[times - 1]
}

test "clearing concerns only its own items, its country and, abroad, its carnet" {
  other = each(
    cleared(3, "JP", "cello"),
    cleared(3, "KR", "harp"),
    cleared(3, "JP", "harp", on: "B"),
    cleared(3, "US", "harp"),
  )
  stamps = [entry(1, "JP", "harp cello"), exit(2, "US", "harp cello", on: "B")]
  expect trail("harp", stamps + [other]) == "GB -/-, JP 0/-, US -/1"
  expect trail(
    "harp",
    stamps + [cleared(3, "GB", "harp", on: "B"), cleared(3, "US", "harp", on: "B")],
  ) == "GB -/- cleared 2, JP 0/-, US -/1 cleared 3"
}

test "clearing is judged on what comes before it, even on the same day" {
  stamps = [entry(1, "JP", "harp"), cleared(5, "JP", "harp"), entry(5, "US", "harp")]
  expect trail("harp", stamps) == "GB -/-, JP 0/-, US 2/-"
}

test "an item that's still inside can't be cleared, even if it's overdue" {
  stamps = [entry(1, "JP", "harp", until: 2), cleared(5, "JP", "harp")]
  expect trail("harp", stamps) == "GB -/-, JP 0/-"
}

test "no exit closes an entry that was cleared" {
  stamps = [
    entry(1, "JP", "harp"),
    entry(2, "US", "harp"),
    cleared(3, "JP", "harp"),
    exit(4, "JP", "harp"),
  ]
  expect trail("harp", stamps) == "GB -/-, JP 0/- cleared 2, US 1/-, JP -/3"
}

test "a write-off applies where the item last turned up, stamped out or not, and only once" {
  lost = writeoff(9, "JP", "harp")
  expect trail("harp", [entry(1, "JP", "harp", until: 2), lost, lost]) == "GB -/-, JP 0/- off 1"
  expect trail("harp", [entry(1, "JP", "harp"), exit(2, "JP", "harp"), lost])
    == "GB -/-, JP 0/1 off 2"
  expect trail("harp", [exit(2, "JP", "harp"), lost]) == "GB -/-, JP -/0 off 1"
  expect trail("harp", [writeoff(9, "GB", "harp", on: "B")]) == "GB -/- off 0"
}

test "a write-off applies in no earlier country, on no other carnet and to no other item" {
  other = each(
    writeoff(3, "JP", "harp"),
    writeoff(3, "GB", "harp"),
    writeoff(3, "US", "harp", on: "B"),
    writeoff(3, "US", "cello"),
  )
  expect trail("harp", [entry(1, "JP", "harp"), entry(2, "US", "harp cello"), other])
    == "GB -/-, JP 0/-, US 1/-"
}

test "an exit after a write-off closes an older entry, or else the item has turned up again" {
  stamps = [
    entry(1, "JP", "harp"),
    entry(2, "JP", "harp"),
    writeoff(3, "JP", "harp"),
    exit(4, "JP", "harp"),
    exit(5, "JP", "harp"),
    writeoff(6, "JP", "harp"),
  ]
  expect trail("harp", stamps) == "GB -/-, JP 0/3, JP 1/- off 2, JP -/4 off 5"
}

test "a visit that a write-off closed has nothing to clear" {
  stamps = [
    entry(1, "JP", "harp"),
    writeoff(2, "JP", "harp"),
    entry(3, "US", "harp"),
    cleared(4, "JP", "harp"),
  ]
  expect trail("harp", stamps) == "GB -/-, JP 0/- off 1, US 2/-"
}

test "an extension applies to the visit that the item is on, even overdue, and leaves it open" {
  more = extended(5, "JP", "harp", until: 9)
  stamps = [entry(1, "JP", "harp"), entry(2, "JP", "harp", until: 3), more, more]
  expect trail("harp", stamps) == "GB -/-, JP 0/-, JP 1/- extended 2 extended 3"
  expect trail("harp", stamps + [exit(6, "JP", "harp"), entry(7, "JP", "harp")])
    == "GB -/-, JP 0/-, JP 1/4 extended 2 extended 3, JP 5/-"
}

test "an extension extends no visit elsewhere, on another carnet or of another item" {
  other = each(
    extended(3, "JP", "harp", until: 9),
    extended(3, "US", "harp", until: 9, on: "B"),
    extended(3, "US", "cello", until: 9),
  )
  expect trail("harp", [entry(1, "JP", "harp"), entry(2, "US", "harp cello"), other])
    == "GB -/-, JP 0/-, US 1/-"
}

test "there's nothing to extend at home, or before the entry" {
  at_home = extended(1, "GB", "harp", until: 9)
  expect trail("harp", [at_home, entry(1, "GB", "harp"), at_home]) == "GB -/-, GB 1/-"
  expect trail("harp", [extended(1, "JP", "harp", until: 9), entry(1, "JP", "harp")])
    == "GB -/-, JP 1/-"
}

test "there's nothing to extend once the last visit is closed, even if an older one there is open" {
  closing = each(exit(3, "JP", "harp"), writeoff(3, "JP", "harp"))
  stamps = [entry(1, "JP", "harp"), entry(2, "JP", "harp"), closing]
  expect trail("harp", stamps + [extended(3, "JP", "harp", until: 9)]) == trail("harp", stamps)
}
