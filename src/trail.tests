import ./samples { entry, exit }

// Writes each stay as its country and the positions of its stamps, with a dash for none.
fn trail(item: Str, stamps: [Stamp]) -> Text {
  replay(item, "GB", stamps)
    .map(stay => "{stay.country} {position(stay.entry)}/{position(stay.exit)}")
    .join(", ")
}

fn position(at: Size?) -> Text {
  if at is some(number) { "{number}" } else { "-" }
}

test "an item with no stamps is at home" { expect trail("cello", []) == "GB -/-" }

test "an exit closes only the items listed on it" {
  stamps = [exit(1, "GB", "cello harp"), entry(1, "JP", "cello harp"), exit(5, "JP", "cello")]
  expect trail("cello", stamps) == "GB -/0, JP 1/2"
  expect trail("harp", stamps) == "GB -/0, JP 1/-"
}

test "an entry stays open when the item turns up in a new country" {
  stamps = [
    exit(1, "GB", "harp"),
    entry(1, "JP", "harp"),
    entry(5, "US", "harp"),
    exit(9, "US", "harp"),
  ]
  expect trail("harp", stamps) == "GB -/0, JP 1/-, US 2/3"
}

test "an exit closes one entry, the latest" {
  stamps = [
    entry(1, "JP", "harp"),
    entry(3, "US", "harp"),
    entry(5, "JP", "harp"),
    exit(7, "JP", "harp"),
  ]
  expect trail("harp", stamps) == "GB -/-, JP 0/-, US 1/-, JP 2/3"
}

test "an exit doesn't close an entry that comes after it, or one that's closed" {
  stamps = [
    exit(1, "JP", "harp"),
    entry(2, "JP", "harp"),
    exit(3, "JP", "harp"),
    exit(4, "JP", "harp"),
  ]
  expect trail("harp", stamps) == "GB -/-, JP -/0, JP 1/2, JP -/3"
}

test "abroad, an exit has to be on the carnet of its entry" {
  stamps = [entry(1, "JP", "harp"), exit(2, "JP", "harp", on: "B")]
  expect trail("harp", stamps) == "GB -/-, JP 0/-, JP -/1"
}

test "at home, any carnet will do" {
  stamps = [exit(1, "GB", "harp"), entry(2, "GB", "harp"), exit(3, "GB", "harp", on: "B")]
  expect trail("harp", stamps) == "GB -/0, GB 1/2"
}

test "an exit that's stamped after the next entry doesn't move the item back" {
  stamps = [
    exit(1, "GB", "harp"),
    entry(1, "JP", "harp"),
    entry(4, "US", "harp"),
    exit(5, "JP", "harp"),
  ]
  expect trail("harp", stamps) == "GB -/0, JP 1/3, US 2/-"
}
