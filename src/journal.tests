import ./samples { crossing, entry, exit, march, small_tour, tour_with }

const goods = """
  carnet A home GB expires 2027-03-20
  items A: cello, harp, tuba
  carnet B home GB expires 2027-03-31
  items B: cello, harp, tuba

  """

const travels = """
  # Off we go.
  forms 2027-03-01 A: export 1, reexport 0

  exit 2027-03-01 A GB: all
    entry  2027-03-01 A jp until 2027-03-15 : all except harp , tuba
  entry 2027-03-02 B JP: tuba,harp
  plan 2027-03-12 A JP to US: cello

  """

test "every kind of line is read" {
  var expected = tour_with(
    [
      exit(1, "GB", "cello harp tuba"),
      entry(1, "JP", "cello", until: 15),
      entry(2, "JP", "tuba harp", on: "B"),
    ],
    [crossing(12, "JP", "US", "cello")],
  )

  expected.count_forms(FormCount { date: march(1), carnet: "A", form: :exportation, unused: 1 })
  expected.count_forms(FormCount { date: march(1), carnet: "A", form: :reexportation, unused: 0 })
  expect parse(goods + travels) == expected
  expect parse(travels + goods) == expected
}

test "a journal that was saved on Windows is read" {
  expect parse("\u{feff}" + goods.replace("\n", "\r\n")) == small_tour()
}

test "an item's name may have spaces, signs and accents" {
  tour = parse(goods + "items A: flûte #2: case, all-weather cover")
  expect tour.homes.keys()[3..] == ["flûte #2: case", "all-weather cover"]
}

table BadLine | line: Str                                     | reason: Str {
  keyword     | "stamp 2027-03-01"                            | "a line begins with carnet, items, forms, exit, entry, plan or #"
  no_keyword  | ": cello"                                     | "a line begins with carnet, items, forms, exit, entry, plan or #"
  no_list     | "exit 2027-03-01 A GB"                        | "expected exit DATE CARNET COUNTRY: ITEMS"
  empty_list  | "exit 2027-03-01 A GB:"                       | "an item's name is missing"
  date        | "exit 2027-02-30 A GB: all"                   | "2027-02-30 isn't a date, such as 2027-03-01"
  country     | "exit 2027-03-01 A Japan: all"                | "Japan isn't a two-letter country code"
  carnet      | "exit 2027-03-01 Z GB: all"                   | "there's no carnet Z"
  item        | "exit 2027-03-01 A GB: celo"                  | "celo isn't on carnet A"
  exception   | "exit 2027-03-01 A GB: all except celo"       | "celo isn't on carnet A"
  nothing     | "exit 2027-03-01 A GB: all except cello, harp, tuba" | "no items are listed"
  twice       | "exit 2027-03-01 A GB: harp, harp"            | "harp is listed twice"
  same_carnet | "carnet A home GB expires 2027-12-31"         | "there's already a carnet A"
  deadline    | "entry 2027-03-02 A JP until 2027-03-01: all" | "the last day for leaving is before the entry"
  no_border   | "plan 2027-03-02 A JP to JP: all"             | "a crossing needs two different countries"
  reserved    | "items A: all"                                | "an item can't be called all"
  form        | "forms 2027-03-01 A: blue 1"                  | "a form is export, import, reexport or reimport, not blue"
  no_count    | "forms 2027-03-01 A: import"                  | "expected forms DATE CARNET: KIND COUNT, ..."
  negative    | "forms 2027-03-01 A: import -1"               | "-1 isn't a number of forms"
  recounted   | "forms 2027-03-01 A: import 1, import 2"      | "import is counted twice"
}

test "a line that can't be read is refused, with its number and the reason" {
  bad = each(BadLine.all)
  expect parse(goods + bad.line) fails InvalidLine { line_number: 5, reason }
    and reason == bad.reason
}

test "a damaged journal is read, or refused at one of its lines" (position: u16, new_byte: u8?) {
  var bytes = concat([goods, travels])
  at = Int(position) % bytes.size
  if new_byte is some(byte) { bytes[at] = byte } else { bytes.truncate(at) }
  text = bytes.utf8_lossy()
  _ = parse(text) catch e { expect 1 <= e.line_number <= text.lines().size }
}
