// These tests import the library by its name, so they see only what another program would.
import customs { Crossing, FormCount, Report, Stamp, Tour }
import time { Date }

fn march(day: Int) -> Date { Date.of(2027, 3, day) else panic("March has 31 days") }

const journal = """
  carnet A home GB expires 2027-03-31
  items A: cello
  forms 2027-03-01 A: reexport 1
  entry 2027-03-09 A JP until 2027-03-19: all
  plan 2027-03-20 A JP to GB: all
  """

test "another program can fill in a tour, and read its report" {
  var tour = Tour.new()
  tour.add_carnet("A", "GB", march(31))
  tour.add_item("A", "cello")
  items = tour.carnet("A").items
  tour.count_forms(FormCount { date: march(1), carnet: "A", form: :reexportation, unused: 1 })
  tour.add_stamp(Stamp {
    date: march(9),
    carnet: "A",
    country: "JP",
    direction: :entry(march(19)),
    items,
  })

  tour.plan(Crossing { date: march(20), carnet: "A", from: "JP", to: "GB", items })
  expect tour == customs.parse_journal(journal)

  report = Report.of(tour, march(10))
  expect report.open_entries.map(open => open.obligation.deadline) == [march(19)]
  expect report.missing_stamps[0].gap is :exit("GB", _)
  expect report.stocks.sum(stock => stock.shortage()) == 1 and not report.is_all_clear()
  expect customs.report_text(report).contains("leaves too late, on 2027-03-20")
}

test "another program can settle with customs, and see what came of it" {
  var tour = customs.parse_journal(journal)
  for kind in customs.Settlement.all {
    tour.add_stamp(Stamp { ..tour.stamps[0], direction: :settlement(kind, "D-9") })
  }

  report = Report.of(tour, march(10))
  [cleared, written_off] = report.settlements else panic("there are two")
  expect cleared.not_applied_to == ["cello"] and written_off.applied_to == ["cello"]
  expect report.open_entries.is_empty() and report.legs[0].has_nothing_to_carry
}

test "another program can record an extension, and see what came of it" {
  var tour = customs.parse_journal(journal)
  tour.add_stamp(Stamp { ..tour.stamps[0], direction: :extension(march(24), "E-4") })

  report = Report.of(tour, march(10))
  expect report.settlements.map(outcome => outcome.applied_to) == [["cello"]]
  expect report.open_entries.map(open => open.obligation.deadline) == [march(24)]
}

test "another program can tell what was refused" {
  var tour = Tour.new()
  expect tour.add_item("A", "cello") fails :unknown_carnet("A")
  for name in ["A", "B"] { tour.add_carnet(name, "GB", march(31)) }
  tour.add_item("A", "trunk")
  expect tour.add_item("B", "trunk") fails :on_other_carnet("trunk", "A")
  expect customs.parse_journal("\nitems A: cello") fails customs.InvalidLine { line_number: 2, .. }
}
