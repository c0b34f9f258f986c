// Moves five cases about, and sets "left behind" against where each of them really is.
import ./generated { Book, Land }
import ./report { Report }
import ./samples { entry, exit, march, small_tour, writeoff }

type Case = Int where 0 <= it <= 4
type Event = go(Land, Book, is_stamped_out: Bool) | get_lost
type Events = List<(List<Case>, Event)> where it.size <= 12

// A case's latest visit to a country. `came` and `went` are positions among the events.
data Visit { came: Int, book: Book, went: Int? = none, is_lost: Bool = false }

fn Visit.is_there(self) -> Bool { @went is none and not @is_lost }

test "a case is left behind just while most are really away, however often they come and go" (
  events: Events,
) {
  var tour = small_tour(), visits = Map<(Int, Land), Visit>()
  var places = List.filled(5, Land.gb)
  for n in 0..5 {
    for book in Book.all { tour.add_item(book.title, "case{n}") }
    visits[(n, :gb)] = Visit { came: -1, book: :a }
  }

  for at, (cases, event) in events {
    for n in Set.of(cases) {
      edit visit = visits[(n, places[n])]
      if visit.is_lost { continue }
      if event is :go(_, _, is_stamped_out) {
        if is_stamped_out {
          tour.add_stamp(exit(1, places[n].code, "case{n}", visit.book.title))
        }

        visit.went = at
      } else {
        tour.add_stamp(writeoff(1, places[n].code, "case{n}", visit.book.title))
        visit.is_lost = true
      }
    }

    if event is :go(land, book, _) and not cases.is_empty() {
      tour.add_stamp(entry(1, land.code, cases.map(n => "case{n}").join(" "), book.title))
      for n in cases {
        places[n] = land
        visits[(n, land)] = Visit { came: at, book }
      }
    }
  }

  var expected = List<Text>()
  for n, land in places {
    own = visits[(n, land)]
    if land is :gb or not own.is_there() { continue }
    on_stamp = Set.of(events[own.came].0).map(other => visits[(other, land)])
    in_country = visits.filter_map((key, visit) => if key.1 == land { visit } else { none })
    if most_went(on_stamp, own.came) or most_went(in_country, own.came) { expected.push("case{n}") }
  }

  marked = Report.of(tour, march(1)).open_entries.filter(open => open.is_left_behind)
  expect marked.map(open => open.obligation.item).sorted() == expected
}

fn most_went(visits: [Visit], since: Int) -> Bool {
  visits.count(visit => visit.went is some(at) and at > since)
    > visits.count(visit => visit.is_there())
}
