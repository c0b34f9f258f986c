// Which items are "left behind": first by examples, and then on generated tours.
import server/scenarios { CommandResult }
import ./command { carnet_a, expect_on }
import ./generated { Book, Few, Land }
import ./report { Report }
import ./samples {
  cleared, crossing, entry, everything, exit, march, report_in_japan, small_tour, tour_with,
  writeoff,
}
import ./tour { Tour }

test "a cello that flies ahead leaves nobody behind" {
  report = report_in_japan(
    [exit(8, "JP", "cello"), entry(8, "US", "cello")],
    [crossing(12, "JP", "US", everything), crossing(18, "US", "GB", everything)],
  )

  expect report.is_all_clear()
  expect report.open_entries.map(open => open.obligation.item) == ["harp", "tuba", "cello"]
}

test "an item that's left off both stamps is left behind, even if the plan passes by again" {
  report = report_in_japan(
    [exit(8, "JP", "cello harp"), entry(8, "US", "cello harp")],
    [crossing(12, "US", "JP", everything), crossing(14, "JP", "GB", everything)],
  )

  left_behind = report.open_entries.filter(open => open.is_left_behind)
  expect left_behind.map(open => open.obligation.item) == ["tuba"] and not report.is_all_clear()
}

test "a cello that flew ahead can be left behind too" {
  report = report_in_japan(
    [
      exit(3, "JP", "cello"),
      entry(3, "US", "cello"),
      exit(5, "JP", "harp tuba"),
      entry(5, "US", "harp tuba"),
      exit(8, "US", "harp tuba"),
      entry(8, "CA", "harp tuba"),
    ],
    [crossing(12, "CA", "US", everything), crossing(14, "US", "GB", everything)],
  )

  left_behind = report.open_entries.filter(open => open.is_left_behind)
  expect left_behind.map(open => open.obligation.item) == ["cello"] and not report.is_all_clear()
}

test "nobody is left behind by others who change carnets, or who leave their own home" {
  var tour = tour_with([
    entry(1, "JP", "cello"),
    entry(2, "JP", "harp tuba"),
    exit(3, "JP", "harp tuba"),
    entry(3, "JP", "harp tuba", on: "B"),
  ])

  tour.add_carnet("C", "JP", march(31))
  for item in ["biwa", "koto", "sho", "taiko"] { tour.add_item("C", item) }
  tour.add_stamp(exit(4, "JP", "biwa koto sho taiko", on: "C"))
  expect not Report.of(tour, march(10)).open_entries.any(open => open.is_left_behind)
}

test "a tuba that's left behind needs attention, though it will leave in time" with scenarios {
  tour = carnet_a + """
    items A: cello, harp, tuba
    forms 2027-03-01 A: export 1, import 1, reexport 2, reimport 2
    exit 2027-03-01 A GB: all
    entry 2027-03-02 A JP until 2027-03-19: all
    exit 2027-03-10 A JP: all except tuba
    entry 2027-03-10 A GB: all except tuba
    plan 2027-03-15 A JP to GB: tuba
    """

  printed = """
    Customs report for 2027-03-12

    Open obligations
    ! JP since 2027-03-02 on carnet A, leave by 2027-03-19: left behind by the rest, and leaves on 2027-03-15
        tuba

    Itinerary
      2027-03-15 JP to GB on carnet A: allowed

    Forms
      A reexport: 1 unused, 1 needed
      A reimport: 1 unused, 1 needed

    Lines marked ! need attention.

    """

  expect_on("2027-03-12", tour, CommandResult { exit_code: 1, stdout: printed })
}

test "the timpani aren't left behind once the rest have come back" with scenarios {
  tour = carnet_a + """
    items A: cello, harp, timpani
    exit 2027-03-01 A GB: all
    entry 2027-03-01 A EU: all
    exit 2027-03-05 A EU: cello, harp
    entry 2027-03-05 A CH: cello, harp
    exit 2027-03-06 A CH: cello, harp
    entry 2027-03-06 A EU: cello, harp
    forms 2027-03-07 A: import 1, reexport 2, reimport 1
    plan 2027-03-20 A EU to GB: all
    """

  printed = """
    Customs report for 2027-03-10

    Open obligations
      EU since 2027-03-01 on carnet A, leave by 2027-12-31: leaves on 2027-03-20
        timpani
      EU since 2027-03-06 on carnet A, leave by 2027-12-31: leaves on 2027-03-20
        cello, harp

    Itinerary
      2027-03-20 EU to GB on carnet A: allowed

    Forms
      A import: 1 unused, 0 needed
      A reexport: 2 unused, 1 needed
      A reimport: 1 unused, 1 needed

    All clear.

    """

  expect_on("2027-03-10", tour, CommandResult { stdout: printed })
}

test "the timpani aren't left behind when the rest move to a replacement carnet" with scenarios {
  tour = carnet_a + """
    items A: cello, harp, timpani
    forms 2027-03-01 A: export 1, import 1, reexport 2, reimport 1
    exit 2027-03-01 A GB: all
    entry 2027-03-01 A EU: all
    carnet B home GB expires 2028-12-31 replaces A
    items B: cello, harp
    forms 2027-03-01 B: import 1, reexport 1, reimport 1
    exit 2027-03-05 A EU: cello, harp
    entry 2027-03-05 B EU: cello, harp
    plan 2027-03-20 A EU to GB: timpani
    plan 2027-03-20 B EU to GB: all
    """

  printed = """
    Customs report for 2027-03-10

    Open obligations
      EU since 2027-03-01 on carnet A, leave by 2027-12-31: leaves on 2027-03-20
        timpani
      EU since 2027-03-05 on carnet B, leave by 2028-12-31: leaves on 2027-03-20
        cello, harp

    Itinerary
      2027-03-20 EU to GB on carnet A: allowed
      2027-03-20 EU to GB on carnet B: allowed

    Forms
      A reexport: 1 unused, 1 needed
      A reimport: 1 unused, 1 needed
      B reexport: 1 unused, 1 needed
      B reimport: 1 unused, 1 needed

    All clear.

    """

  expect_on("2027-03-10", tour, CommandResult { stdout: printed })
}

// Some of a party have left JP, either by an exit stamp or just by turning up in the US.
test "an item is left behind just if more than half of its party has moved on" {
  size = each(1..=6)
  gone = each(0..size)
  is_stamped_out = each(true, false)
  party = List.filled_by(size, n => "case{n}")
  var tour = Tour.new()
  tour.add_carnet("A", "GB", march(31))
  for item in party { tour.add_item("A", item) }
  tour.add_stamp(entry(1, "JP", party.join(" ")))
  for item in party[..gone] {
    tour.add_stamp(if is_stamped_out { exit(2, "JP", item) } else { entry(2, "US", item) })
  }

  behind = Report.of(tour, march(3)).open_entries.filter(open => open.is_left_behind)
  expect behind.map(open => open.obligation.item)[..]
    == if gone > size - gone { party[gone..] } else { [] }
}

// An item that visits JP. Those with the same `arrival` share a stamp, and a carnet of their own.
data Visitor { arrival: Few, fate: Fate }

type Fate =
  | stays
  | leaves
  | turns_up_elsewhere
  | left_before_the_rest_came
  | is_cleared
  | is_lost
  | is_lost_and_found_elsewhere
  | is_lost_after_leaving

type Visitors = List<Visitor> where it.size <= 9

test "whoever stays is left behind when most move on, however they came in" (visitors: Visitors) {
  var tour = Tour.new()
  for arrival in 0..=3 { tour.add_carnet("C{arrival}", "GB", march(31)) }
  for n, visitor in visitors { tour.add_item("C{visitor.arrival}", "case{n}") }

  for arrival in 0..=3 {
    carnet = "C{arrival}"
    var party = List<Text>()
    for n, visitor in visitors {
      if visitor.arrival != arrival { continue }
      match visitor.fate {
        :stays => {}
        :leaves => tour.add_stamp(exit(9, "JP", "case{n}", on: carnet))
        :turns_up_elsewhere => tour.add_stamp(entry(9, "US", "case{n}", on: carnet))
        :is_cleared => {
          tour.add_stamp(entry(8, "US", "case{n}", on: carnet))
          tour.add_stamp(cleared(9, "JP", "case{n}", on: carnet))
        }
        :is_lost => tour.add_stamp(writeoff(9, "JP", "case{n}", on: carnet))
        :is_lost_and_found_elsewhere => {
          tour.add_stamp(writeoff(8, "JP", "case{n}", on: carnet))
          tour.add_stamp(entry(9, "US", "case{n}", on: carnet))
        }
        :is_lost_after_leaving => {
          tour.add_stamp(exit(8, "JP", "case{n}", on: carnet))
          tour.add_stamp(writeoff(9, "JP", "case{n}", on: carnet))
        }
        :left_before_the_rest_came => {
          tour.add_stamp(entry(1, "JP", "case{n}", on: carnet))
          tour.add_stamp(exit(2, "JP", "case{n}", on: carnet))
          continue
        }
      }

      party.push("case{n}")
    }

    if not party.is_empty() {
      tour.add_stamp(entry(3 + arrival, "JP", party.join(" "), on: carnet))
    }
  }

  open_entries = Report.of(tour, march(10)).open_entries
  for n, visitor in visitors {
    own_party = visitors.filter(other => other.arrival == visitor.arrival)
    expect open_entries.any(open => open.obligation.item == "case{n}" and open.is_left_behind)
      == (visitor.fate is :stays and (most_moved_on(visitors) or most_moved_on(own_party)))
  }
}

fn most_moved_on(visitors: [Visitor]) -> Bool {
  visitors.count(
    visitor => visitor.fate is :leaves | :turns_up_elsewhere | :is_cleared | :is_lost_after_leaving
  ) > visitors.count(visitor => visitor.fate is :stays)
}

type Case = Int where 0 <= it <= 4
type Event = go(Land, Book, is_stamped_out: Bool) | get_lost
type Events = List<(List<Case>, Event)> where it.size <= 12

// A case's latest visit to a country. `came` and `went` are positions among the events.
data LatestVisit { came: Int, book: Book, went: Int? = none, is_lost: Bool = false }

fn LatestVisit.is_there(self) -> Bool { @went is none and not @is_lost }

// Moves five cases about, and sets "left behind" against where each of them really is.
test "a case is left behind just while most are really away, however often they come and go" (
  events: Events,
) {
  var tour = small_tour(), visits = Map<(Int, Land), LatestVisit>()
  var places = List.filled(5, Land.gb)
  for n in 0..5 {
    for book in Book.all { tour.add_item(book.title, "case{n}") }
    visits[(n, :gb)] = LatestVisit { came: -1, book: :a }
  }

  for at, (cases, event) in events {
    for n in Set.of(cases) {
      edit visit = visits[(n, places[n])]
      if visit.is_lost { continue }
      if event is :go(_, _, is_stamped_out) {
        if is_stamped_out {
          tour.add_stamp(exit(1, places[n].code, "case{n}", visit.book.title))
        }

        visit.went = at
      } else {
        tour.add_stamp(writeoff(1, places[n].code, "case{n}", visit.book.title))
        visit.is_lost = true
      }
    }

    if event is :go(land, book, _) and not cases.is_empty() {
      tour.add_stamp(entry(1, land.code, cases.map(n => "case{n}").join(" "), book.title))
      for n in cases {
        places[n] = land
        visits[(n, land)] = LatestVisit { came: at, book }
      }
    }
  }

  var expected = List<Text>()
  for n, land in places {
    own = visits[(n, land)]
    if land is :gb or not own.is_there() { continue }
    on_stamp = Set.of(events[own.came].0).map(other => visits[(other, land)])
    in_country = visits.filter_map((key, visit) => if key.1 == land { visit } else { none })
    if most_went(on_stamp, own.came) or most_went(in_country, own.came) { expected.push("case{n}") }
  }

  marked = Report.of(tour, march(1)).open_entries.filter(open => open.is_left_behind)
  expect marked.map(open => open.obligation.item).sorted() == expected
}

fn most_went(visits: [LatestVisit], since: Int) -> Bool {
  visits.count(visit => visit.went is some(at) and at > since)
    > visits.count(visit => visit.is_there())
}
