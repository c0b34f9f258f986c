import ./generated { Step, build }
import ./samples {
  cleared, crossing, entry, exit, extended, march, small_tour, tour_with, writeoff,
}

const goods = """
  carnet A home GB expires 2027-03-20
  items A: cello, harp, tuba
  carnet B home GB expires 2027-03-31 replaces A
  items B: cello, harp, tuba

  """

const travels = """
  # Off we go.
  forms 2027-03-01 A: export 1, reexport 0

  exit 2027-03-01 A GB: all
    entry  2027-03-01 A jp until 2027-03-15 : all except harp , tuba
  entry 2027-03-02 B JP: tuba,harp
  plan 2027-03-12 A JP to US: cello

  """

test "every kind of line is read" {
  var expected = tour_with(
    [
      exit(1, "GB", "cello harp tuba"),
      entry(1, "JP", "cello", until: 15),
      entry(2, "JP", "tuba harp", on: "B"),
    ],
    [crossing(12, "JP", "US", "cello")],
  )

  expected.count_forms(FormCount { date: march(1), carnet: "A", form: :exportation, unused: 1 })
  expected.count_forms(FormCount { date: march(1), carnet: "A", form: :reexportation, unused: 0 })
  expect parse(goods + travels) == expected
  expect parse(travels + goods) == expected
}

test "settlements and extensions are read in their places among the stamps" {
  lines = """
    cleared 2027-03-05 A eu ref C-1: all except harp
    extended 2027-03-05 A jp until 2027-03-09 ref E-1: tuba, cello
    exit 2027-03-05 A JP: cello
    writeoff 2027-03-05 B JP ref D-1: all
    """

  expect parse(goods + lines) == tour_with([
    cleared(5, "EU", "cello tuba"),
    extended(5, "JP", "tuba cello", until: 9),
    exit(5, "JP", "cello"),
    writeoff(5, "JP", "cello harp tuba", on: "B"),
  ])
}

// Writes a list of a small tour's items by name, or else by what it leaves out.
fn list_text(items: Set<Text>, by_name: Bool) -> Text {
  left_out = ["cello", "harp", "tuba"].filter(item => not items.has(item))
  if by_name { return items.keys().join(", ") }
  if left_out.is_empty() { "all" } else { "all except {left_out.join(", ")}" }
}

test "any tour that's written out is read back the same" (steps: List<Step>, by_name: Bool) {
  tour = build(steps)
  var text: Text = goods
  for stamp in tour.stamps {
    place = "{stamp.date} {stamp.carnet} {stamp.country}"
    text.add(match stamp.direction {
      :exit => "exit {place}"
      :entry(none) => "entry {place}"
      :entry(some(until)) => "entry {place} until {until}"
      :settlement(:cleared, reference) => "cleared {place} ref {reference}"
      :settlement(:written_off, reference) => "writeoff {place} ref {reference}"
      :extension(until, reference) => "extended {place} until {until} ref {reference}"
    })

    text.add(": {list_text(stamp.items, by_name)}\n")
  }

  for planned in tour.crossings {
    text.add("plan {planned.date} {planned.carnet} {planned.from} to {planned.to}")
    text.add(": {list_text(planned.items, by_name)}\n")
  }

  for count in tour.form_counts {
    word = ["export", "import", "reexport", "reimport"][Int(count.form)]
    text.add("forms {count.date} {count.carnet}: {word} {count.unused}\n")
  }

  expect parse(text) == tour
}

test "all means the items of that line's own carnet" {
  tour = parse(
    goods + """
      carnet C home us expires 2027-03-31
      items C: banjo
      exit 2027-03-01 C US: all
      plan 2027-03-02 C JP to US: all
      items C: fiddle
      """
  )

  expect tour.carnets["C"].home == "US"
  expect tour.stamps[0].items.keys() == ["banjo", "fiddle"]
  expect tour.crossings[0].items.keys() == ["banjo", "fiddle"]
}

test "a journal that was saved on Windows is read" {
  expect parse("\u{feff}" + goods.replace("\n", "\r\n")) == small_tour()
}

test "a line that ends in a bare carriage return can't hide the next" {
  before = each("# Off we go.", "items A: viola")
  expect parse(goods + "{before}\rentry 2027-03-01 A JP: harp") fails InvalidLine {
    line_number: 5,
    reason: "only LF or CR LF can end a line",
  }
}

test "a comment that ends in a line separator can't hide the next line" {
  text = goods + "# Off we go.\u{2028}entry 2027-03-01 A JP: harp"
  expect parse(text) fails InvalidLine { line_number: 5, .. }
}

test "whichever of Unicode's line breaks ends a line, the journal is read whole or refused" {
  ending = each("\n", "\r\n", "\r", "\u{b}", "\u{c}", "\u{85}", "\u{2028}", "\u{2029}")
  lines = (goods + travels).lines().map(line => "{line}")
  at = each(1..lines.size)
  tour = parse(lines[..at].join("\n") + ending + lines[at..].join("\n")) catch e {
    expect e.line_number == at and not ending.ends_with("\n")
    return
  }

  expect tour == parse(goods + travels)
}

test "an item's name may have spaces, signs and accents" {
  tour = parse(goods + "items A: flûte #2: case, all-weather cover")
  expect tour.homes.keys()[3..] == ["flûte #2: case", "all-weather cover"]
}

table BadLine | line: Str                                        | reason: Str {
  keyword     | "stamp 2027-03-01"                               | "a line begins with carnet, items, forms, exit, entry, plan, cleared, writeoff, extended or #"
  no_keyword  | ": cello"                                        | "a line begins with carnet, items, forms, exit, entry, plan, cleared, writeoff, extended or #"
  no_list     | "exit 2027-03-01 A GB"                           | "expected exit DATE CARNET COUNTRY: ITEMS"
  empty_list  | "exit 2027-03-01 A GB:"                          | "an item's name is missing"
  date        | "exit 2027-02-30 A GB: all"                      | "2027-02-30 isn't a date, such as 2027-03-01"
  country     | "exit 2027-03-01 A Japan: all"                   | "Japan isn't a two-letter country code"
  carnet      | "exit 2027-03-01 Z GB: all"                      | "there's no carnet Z"
  item        | "exit 2027-03-01 A GB: celo"                     | "celo isn't on carnet A"
  exception   | "exit 2027-03-01 A GB: all except celo"          | "celo isn't on carnet A"
  nothing     | "exit 2027-03-01 A GB: all except cello, harp, tuba" | "no items are listed"
  twice       | "exit 2027-03-01 A GB: harp, harp"               | "harp is listed twice"
  same_carnet | "carnet A home GB expires 2027-12-31"            | "there's already a carnet A"
  no_old      | "carnet C home GB expires 2027-12-31 replaces"   | "expected carnet NAME home COUNTRY expires DATE [replaces OLD]"
  unknown_old | "carnet C home GB expires 2027-12-31 replaces Z" | "there's no earlier carnet Z to replace"
  own_old     | "carnet C home GB expires 2027-12-31 replaces C" | "there's no earlier carnet C to replace"
  later_old   | "carnet C home GB expires 2027-12-31 replaces D\ncarnet D home GB expires 2027-12-31" | "there's no earlier carnet D to replace"
  foreign_old | "carnet C home US expires 2027-12-31 replaces A" | "carnet A has another home, GB"
  deadline    | "entry 2027-03-02 A JP until 2027-03-01: all"    | "the last day for leaving is before the entry"
  no_border   | "plan 2027-03-02 A JP to JP: all"                | "a crossing needs two different countries"
  reserved    | "items A: all"                                   | "an item can't be called all"
  all_except  | "items A: all except harp"                       | "an item can't be called all except harp"
  form        | "forms 2027-03-01 A: blue 1"                     | "a form is export, import, reexport or reimport, not blue"
  no_count    | "forms 2027-03-01 A: import"                     | "expected forms DATE CARNET: KIND COUNT, ..."
  negative    | "forms 2027-03-01 A: import -1"                  | "-1 isn't a number of forms"
  recounted   | "forms 2027-03-01 A: import 1, import 2"         | "import is counted twice"
  no_ref      | "cleared 2027-03-01 A JP: all"                   | "expected cleared DATE CARNET COUNTRY ref REF: ITEMS"
  empty_ref   | "writeoff 2027-03-01 A JP ref: all"              | "expected writeoff DATE CARNET COUNTRY ref REF: ITEMS"
  long_ref    | "writeoff 2027-03-01 A JP ref D 9: all"          | "expected writeoff DATE CARNET COUNTRY ref REF: ITEMS"
  settled     | "cleared 2027-03-01 A JP ref C-1: celo"          | "celo isn't on carnet A"
  no_until    | "extended 2027-03-02 A JP ref E-4: all"          | "expected extended DATE CARNET COUNTRY until DATE ref REF: ITEMS"
  only_until  | "extended 2027-03-02 A JP until 2027-03-09: all" | "expected extended DATE CARNET COUNTRY until DATE ref REF: ITEMS"
  too_soon    | "extended 2027-03-02 A JP until 2027-03-01 ref E-4: all" | "the last day for leaving is before the extension"
  extension   | "extended 2027-03-02 A JP until 2027-03-09 ref E-4: celo" | "celo isn't on carnet A"
}

test "a line that can't be read is refused, with its number and the reason" {
  bad = each(BadLine.all)
  expect parse(goods + bad.line) fails InvalidLine { line_number: 5, reason }
    and reason == bad.reason
}

test "a damaged journal is read, or refused at one of its lines" (position: u16, new_byte: u8?) {
  var bytes = concat([goods, travels])
  at = Int(position) % bytes.size
  if new_byte is some(byte) { bytes[at] = byte } else { bytes.truncate(at) }
  text = bytes.utf8_lossy()
  _ = parse(text) catch e { expect 1 <= e.line_number <= text.lines().size }
}
