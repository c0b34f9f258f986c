// Reads a tour from a journal, which has one fact on each line. README.md gives the format.
import time { Date }
import ./tour { Country, Crossing, Direction, Form, FormCount, Mistake, Stamp, Tour }

pub data InvalidLine { line_number: Int, reason: Text }

InvalidLine is Shown {
  fn text(self) -> Text { "line {@line_number}: {@reason}" }
}

data Unreadable { reason: Text }

table Keyword | usage: Str                                      | lists_goods: Bool {
  carnet      | "carnet NAME home COUNTRY expires DATE [replaces OLD]" | true
  items       | "items CARNET: ITEM, ..."                       | true
  forms       | "forms DATE CARNET: KIND COUNT, ..."            | false
  exit        | "exit DATE CARNET COUNTRY: ITEMS"               | false
  entry       | "entry DATE CARNET COUNTRY [until DATE]: ITEMS" | false
  plan        | "plan DATE CARNET COUNTRY to COUNTRY: ITEMS"    | false
  cleared     | "cleared DATE CARNET COUNTRY ref REF: ITEMS"    | false
  writeoff    | "writeoff DATE CARNET COUNTRY ref REF: ITEMS"   | false
  extended    | "extended DATE CARNET COUNTRY until DATE ref REF: ITEMS" | false
}

// The carnets and their items are read first, so that "all" means the same on every line.
pub fn parse(text: Str) -> Tour fails InvalidLine {
  var tour = Tour.new()
  lines = text.trim_prefix("\u{feff}").lines()
  for reading_goods in [true, false] {
    for index, line in lines {
      // Whatever followed it would vanish into a comment or an item's name, stamps and all.
      if line.trim().chars.any(is_line_break) {
        fail InvalidLine { line_number: index + 1, reason: "only LF or CR LF can end a line" }
      }

      if line.is_blank() or line.trim_start().starts_with("#") { continue }
      read_line(edit tour, line, reading_goods) catch e {
        reason = match e {
          Unreadable(unreadable) => unreadable.reason
          Mistake(mistake) => mistake.text()
        }

        fail InvalidLine { line_number: index + 1, reason }
      }
    }
  }

  tour
}

// These are Unicode's, any of which an editor may show as the end of a line.
fn is_line_break(char: Char) -> Bool { char is '\n'..='\r' | '\u{85}' | '\u{2028}' | '\u{2029}' }

fn read_line(edit tour: Tour, line: Str, reading_goods: Bool) {
  (head, list) = line.cut(':')
  words = head.words().list()
  keyword = Keyword.from_name(words.first() else "") else fail Unreadable {
    reason: "a line begins with carnet, items, forms, exit, entry, plan, cleared, writeoff, extended or #",
  }

  if keyword.lists_goods != reading_goods { return }
  match (words[..], list) {
    (["carnet", name, "home", home, "expires", expires], none) =>
      tour.add_carnet(name, read_country(home), read_date(expires))
    (["carnet", name, "home", home, "expires", expires, "replaces", earlier], none) =>
      tour.add_carnet(name, read_country(home), read_date(expires), earlier)
    (["items", carnet], some(names)) => add_items(edit tour, carnet, names)
    (["forms", date, carnet], some(counts)) =>
      count_forms(edit tour, read_date(date), carnet, counts)
    (["exit", date, carnet, country], some(items)) =>
      add_stamp(edit tour, :exit, date, carnet, country, items)
    (["entry", date, carnet, country], some(items)) =>
      add_stamp(edit tour, :entry(none), date, carnet, country, items)
    (["entry", date, carnet, country, "until", until], some(items)) =>
      add_stamp(edit tour, :entry(read_date(until)), date, carnet, country, items)
    (["cleared", date, carnet, country, "ref", reference], some(items)) =>
      add_stamp(edit tour, :settlement(:cleared, reference), date, carnet, country, items)
    (["writeoff", date, carnet, country, "ref", reference], some(items)) =>
      add_stamp(edit tour, :settlement(:written_off, reference), date, carnet, country, items)
    (["extended", date, carnet, country, "until", until, "ref", reference], some(items)) =>
      add_stamp(edit tour, :extension(read_date(until), reference), date, carnet, country, items)
    (["plan", date, carnet, from, "to", to], some(items)) => tour.plan(Crossing {
      date: read_date(date),
      carnet,
      from: read_country(from),
      to: read_country(to),
      items: read_items(items, tour, carnet),
    })
    else => fail Unreadable { reason: "expected {keyword.usage}" }
  }
}

fn add_items(edit tour: Tour, carnet: Str, list: Str) {
  for name in read_names(list) {
    if name == "all" or exceptions(name) is not none {
      fail Unreadable { reason: "an item can't be called {name}" }
    }

    tour.add_item(carnet, name)
  }
}

fn count_forms(edit tour: Tour, date: Date, carnet: Str, list: Str) {
  var counted = Set<Form>()
  for part in list.split(',') {
    [word, digits] = part.words().list()
      else fail Unreadable { reason: "expected {Keyword.forms.usage}" }
    form = Form.all.first_where(kind => kind.word == word)
      else fail Unreadable { reason: "a form is export, import, reexport or reimport, not {word}" }

    if not counted.add(form) { fail Unreadable { reason: "{word} is counted twice" } }
    unused = read_count(digits) else fail Unreadable { reason: "{digits} isn't a number of forms" }
    tour.count_forms(FormCount { date, carnet, form, unused })
  }
}

fn add_stamp(
  edit tour: Tour,
  direction: Direction,
  date: Str,
  carnet: Str,
  country: Str,
  items: Str,
) {
  tour.add_stamp(Stamp {
    date: read_date(date),
    carnet,
    country: read_country(country),
    direction,
    items: read_items(items, tour, carnet),
  })
}

// Reads "all", "all except" and some names, or just names.
fn read_items(list: Str, tour: Tour, carnet: Str) -> Set<Text> {
  listed = tour.carnet(carnet).items
  if list.trim() == "all" { return listed }
  left_out = read_names(exceptions(list) else return read_names(list))

  // A misspelled exception would put the item on a stamp that it was left off.
  for item in left_out {
    if not listed.has(item) { fail Mistake.unlisted_item(item, carnet) }
  }

  listed.difference(left_out)
}

fn exceptions(list: Str) -> Str? { list.trim().strip_prefix("all except ") }

// A name that's there twice is refused, since it's probably a slip for another.
fn read_names(list: Str) -> Set<Text> {
  var names = Set<Text>()
  for part in list.split(',') {
    name = part.trim()
    if name.is_empty() { fail Unreadable { reason: "an item's name is missing" } }
    if not names.add(name) { fail Mistake.repeated_item(name) }
  }

  names
}

fn read_count(digits: Str) -> Size? { Size.of(try digits.to_int()) }

fn read_date(word: Str) -> Date {
  Date.parse(word) else fail Unreadable { reason: "{word} isn't a date, such as 2027-03-01" }
}

fn read_country(word: Str) -> Country {
  Country.of(word.upper_ascii())
    else fail Unreadable { reason: "{word} isn't a two-letter country code" }
}
