import ./generated { Few }
import ./samples { cleared, crossing, entry, exit, extended, march, tour_with, writeoff }
import ./tour { Crossing, Form, FormCount }

const everything = "cello harp tuba"

// Everything entered JP on 1 March, and may stay until the 15th. Carnet A had nine of each form.
fn in_japan(stamps: [Stamp], plan: [Crossing], today: Int = 10) -> Report {
  arrival = [exit(1, "GB", everything), entry(1, "JP", everything, until: 15)]
  var tour = tour_with(arrival + stamps, plan)
  for form in Form.all {
    tour.count_forms(FormCount { date: march(1), carnet: "A", form, unused: 9 })
  }

  Report.of(tour, march(today))
}

test "a tour that's planned to get home in time is all clear" {
  report = in_japan([], [crossing(15, "JP", "GB", everything)])
  expect report.is_all_clear()
  expect report.open_entries.map(open => open.departure) == [march(15), march(15), march(15)]
}

test "leaving after the deadline, or not at all, isn't" {
  expect not in_japan([], [crossing(16, "JP", "GB", everything)]).is_all_clear()
  expect not in_japan([], [crossing(15, "JP", "GB", "cello harp")]).is_all_clear()
  expect not in_japan([], [crossing(15, "JP", "GB", everything)], today: 16).is_all_clear()
}

test "a refused crossing is no way out" {
  report = in_japan([], [crossing(21, "JP", "GB", everything)])
  expect report.legs[0].is_refused and report.open_entries.all(open => open.departure is none)
}

test "a cello that flies ahead leaves nobody behind" {
  report = in_japan(
    [exit(8, "JP", "cello"), entry(8, "US", "cello")],
    [crossing(12, "JP", "US", everything), crossing(18, "US", "GB", everything)],
  )

  expect report.is_all_clear()
  expect report.open_entries.map(open => open.obligation.item) == ["harp", "tuba", "cello"]
}

test "a day trip that's over is no way out of the country that it came back to" {
  report = in_japan(
    [
      exit(10, "JP", everything),
      entry(10, "KR", everything),
      exit(10, "KR", everything),
      entry(10, "JP", everything, until: 12),
    ],
    [
      crossing(10, "JP", "KR", everything),
      crossing(10, "KR", "JP", everything),
      crossing(15, "JP", "GB", everything),
    ],
  )

  expect report.open_entries.map(open => open.departure) == [march(15), march(15), march(15)]
  expect report.stocks[..4].map(stock => stock.needed) == [0, 0, 1, 1]
  expect not report.is_all_clear()
}

test "a cello that flew ahead can go on with the rest on the day that they catch up" {
  report = in_japan(
    [
      exit(8, "JP", "cello"),
      entry(8, "US", "cello"),
      exit(10, "JP", "harp tuba"),
      entry(10, "US", "harp tuba"),
      exit(10, "US", everything),
      entry(10, "CA", everything),
    ],
    [
      crossing(10, "JP", "US", everything),
      crossing(10, "US", "CA", everything),
      crossing(15, "CA", "GB", everything),
    ],
  )

  expect report.is_all_clear()
}

test "an item that's left off both stamps is left behind, even if the plan passes by again" {
  report = in_japan(
    [exit(8, "JP", "cello harp"), entry(8, "US", "cello harp")],
    [crossing(12, "US", "JP", everything), crossing(14, "JP", "GB", everything)],
  )

  left_behind = report.open_entries.filter(open => open.is_left_behind)
  expect left_behind.map(open => open.obligation.item) == ["tuba"] and not report.is_all_clear()
}

test "a cello that flew ahead can be left behind too" {
  report = in_japan(
    [
      exit(3, "JP", "cello"),
      entry(3, "US", "cello"),
      exit(5, "JP", "harp tuba"),
      entry(5, "US", "harp tuba"),
      exit(8, "US", "harp tuba"),
      entry(8, "CA", "harp tuba"),
    ],
    [crossing(12, "CA", "US", everything), crossing(14, "US", "GB", everything)],
  )

  left_behind = report.open_entries.filter(open => open.is_left_behind)
  expect left_behind.map(open => open.obligation.item) == ["cello"] and not report.is_all_clear()
}

// Some of a party have left JP, either by an exit stamp or just by turning up in the US.
test "an item is left behind just if more than half of its party has moved on" {
  size = each(1..=6)
  gone = each(0..size)
  is_stamped_out = each(true, false)
  party = List.filled_by(size, n => "case{n}")
  var tour = Tour.new()
  tour.add_carnet("A", "GB", march(31))
  for item in party { tour.add_item("A", item) }
  tour.add_stamp(entry(1, "JP", party.join(" ")))
  for item in party[..gone] {
    tour.add_stamp(if is_stamped_out { exit(2, "JP", item) } else { entry(2, "US", item) })
  }

  behind = Report.of(tour, march(3)).open_entries.filter(open => open.is_left_behind)
  expect behind.map(open => open.obligation.item)[..]
    == if gone > size - gone { party[gone..] } else { [] }
}

// An item's visit to JP. Those with the same `arrival` share a stamp, and a carnet of their own.
data Visit { arrival: Few, outcome: Outcome }

type Outcome =
  | stays
  | leaves
  | turns_up_elsewhere
  | left_before_the_rest_came
  | is_cleared
  | is_lost
  | is_lost_and_found_elsewhere
  | is_lost_after_leaving

type Visits = List<Visit> where it.size <= 9

test "whoever stays is left behind when most move on, however they came in" (visits: Visits) {
  var tour = Tour.new()
  for arrival in 0..=3 { tour.add_carnet("C{arrival}", "GB", march(31)) }
  for n, visit in visits { tour.add_item("C{visit.arrival}", "case{n}") }

  for arrival in 0..=3 {
    carnet = "C{arrival}"
    var party = List<Text>()
    for n, visit in visits {
      if visit.arrival != arrival { continue }
      match visit.outcome {
        :stays => {}
        :leaves => tour.add_stamp(exit(9, "JP", "case{n}", on: carnet))
        :turns_up_elsewhere => tour.add_stamp(entry(9, "US", "case{n}", on: carnet))
        :is_cleared => {
          tour.add_stamp(entry(8, "US", "case{n}", on: carnet))
          tour.add_stamp(cleared(9, "JP", "case{n}", on: carnet))
        }
        :is_lost => tour.add_stamp(writeoff(9, "JP", "case{n}", on: carnet))
        :is_lost_and_found_elsewhere => {
          tour.add_stamp(writeoff(8, "JP", "case{n}", on: carnet))
          tour.add_stamp(entry(9, "US", "case{n}", on: carnet))
        }
        :is_lost_after_leaving => {
          tour.add_stamp(exit(8, "JP", "case{n}", on: carnet))
          tour.add_stamp(writeoff(9, "JP", "case{n}", on: carnet))
        }
        :left_before_the_rest_came => {
          tour.add_stamp(entry(1, "JP", "case{n}", on: carnet))
          tour.add_stamp(exit(2, "JP", "case{n}", on: carnet))
          continue
        }
      }

      party.push("case{n}")
    }

    if not party.is_empty() {
      tour.add_stamp(entry(3 + arrival, "JP", party.join(" "), on: carnet))
    }
  }

  open_entries = Report.of(tour, march(10)).open_entries
  for n, visit in visits {
    own_party = visits.filter(other => other.arrival == visit.arrival)
    expect open_entries.any(open => open.obligation.item == "case{n}" and open.is_left_behind)
      == (visit.outcome is :stays and (most_moved_on(visits) or most_moved_on(own_party)))
  }
}

fn most_moved_on(visits: [Visit]) -> Bool {
  visits.count(
    visit => visit.outcome is :leaves | :turns_up_elsewhere | :is_cleared | :is_lost_after_leaving
  ) > visits.count(visit => visit.outcome is :stays)
}

test "nobody is left behind by others who change carnets, or who leave their own home" {
  var tour = tour_with([
    entry(1, "JP", "cello"),
    entry(2, "JP", "harp tuba"),
    exit(3, "JP", "harp tuba"),
    entry(3, "JP", "harp tuba", on: "B"),
  ])

  tour.add_carnet("C", "JP", march(31))
  for item in ["biwa", "koto", "sho", "taiko"] { tour.add_item("C", item) }
  tour.add_stamp(exit(4, "JP", "biwa koto sho taiko", on: "C"))
  expect not Report.of(tour, march(10)).open_entries.any(open => open.is_left_behind)
}

test "no plan clears the flag on an item that was seen in a new country" {
  report = in_japan(
    [exit(8, "JP", "cello harp"), entry(8, "US", everything)],
    [crossing(12, "US", "JP", everything), crossing(14, "JP", "GB", everything)],
  )

  flagged = report.open_entries[0]
  expect flagged.obligation.item == "tuba" and flagged.country == "JP" and flagged.departure is none
  expect report.missing_stamps.map(missing => missing.item) == ["tuba"]
}

test "the first of two visits stays flagged when only the second is stamped out" {
  report = in_japan(
    [entry(3, "US", "harp"), exit(4, "US", "harp"), entry(4, "JP", "harp"), exit(5, "JP", "harp")],
    [],
  )

  [open] =
    report.open_entries.filter(open => open.obligation.item == "harp") else panic("one is open")
  expect open.country == "JP" and open.entered == march(1)
  expect open.obligation.seen_next?.date == march(3)
}

test "an item that's seen in a new country only by an exit stamp is flagged in the old one" {
  report = in_japan([exit(5, "US", "harp")], [])
  flagged = report.open_entries.filter(open => open.obligation.seen_next?.country == "US")
  expect flagged.map(open => "{open.obligation.item} in {open.country}") == ["harp in JP"]
}

test "an item between borders is missing a stamp unless the plan has it arriving" {
  in_the_air = [exit(10, "JP", everything)]
  expect in_japan(in_the_air, [crossing(11, "JP", "GB", everything)]).is_all_clear()
  expect in_japan(in_the_air, []).missing_stamps.size == 3
}

test "an itinerary has to bring everything home" {
  report =
    in_japan([], [crossing(12, "JP", "US", everything), crossing(14, "US", "GB", "cello harp")])
  expect report.ending_abroad
    == [EndsAbroad { item: "tuba", carnet: "A", country: "US", expires: march(20) }]
  expect not report.is_all_clear()
}

test "a stamp dated after today is set aside, and pointed out" {
  report = in_japan([exit(11, "JP", "harp")], [crossing(15, "JP", "GB", everything)])
  expect report.open_entries.size == 3 and report.future_stamps.size == 1
  expect not report.is_all_clear()
}

test "each carnet's own home decides what's owed and which forms are needed" {
  var tour = tour_with([], [crossing(12, "GB", "US", "harp")])
  tour.add_carnet("C", "US", march(31))
  tour.add_item("C", "banjo")
  tour.add_stamp(exit(1, "US", "banjo", on: "C"))
  tour.add_stamp(entry(1, "GB", "banjo", on: "C"))
  tour.plan(crossing(12, "GB", "US", "banjo", on: "C"))

  report = Report.of(tour, march(10))
  expect report.open_entries.map(open => "{open.obligation.item} in {open.country}")
    == ["banjo in GB"]
  expect report.ending_abroad.map(end => end.item) == ["harp"]
  expect report.stocks
      .filter(stock => stock.needed > 0)
      .map(stock => "{stock.carnet} {stock.form.word}")
    == ["A export", "A import", "C reexport", "C reimport"]
}

test "the first and last dates that there are give a report" {
  first = Date.of(0, 1, 1) else panic("that's a date")
  last = Date.of(9999, 12, 31) else panic("that's a date")
  report = Report.of(
    tour_with([
      Stamp { ..entry(1, "JP", "harp"), date: first },
      Stamp { ..entry(1, "US", "harp"), date: first, direction: :entry(last) },
      Stamp { ..exit(1, "JP", "harp"), date: last },
    ]),
    last,
  )

  expect report.open_entries.map(open => open.obligation.deadline) == [march(20)]
  expect report.late_exits.size == 2 and not report.is_all_clear()
}

test "an extension isn't all clear if it's dated after today, or finds nothing for an item" {
  ahead = [exit(2, "JP", "cello"), entry(2, "GB", "cello")]
  plan = [crossing(15, "JP", "GB", everything)]
  expect in_japan(ahead + [extended(10, "JP", "harp", until: 18)], plan).is_all_clear()
  expect not in_japan(ahead + [extended(11, "JP", "harp", until: 18)], plan).is_all_clear()
  expect not in_japan(ahead + [extended(10, "JP", "harp cello", until: 18)], plan).is_all_clear()
}
