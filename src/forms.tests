import server/scenarios { CommandResult }
import ./command { carnet_a, expect_on }
import ./history { History }
import ./itinerary { Itinerary }
import ./samples { cleared, crossing, entry, exit, march, tour_with, writeoff }
import ./tour { Crossing }

fn imports(day: Int, unused: Size, on: Str = "A") -> FormCount {
  FormCount { date: march(day), carnet: on, form: :importation, unused }
}

// The cello and the harp entered JP on 2 March, and today is the 10th. Returns carnet A's stocks.
fn stocks_in_japan(counts: [FormCount], plan: [Crossing]) -> List<Stock> {
  var tour = tour_with([exit(2, "GB", "cello harp"), entry(2, "JP", "cello harp")], plan)
  for count in counts { tour.count_forms(count) }
  past = History.of(tour, march(10))
  legs = Itinerary.of(tour, past, march(10)).legs
  stocks(tour, past, legs, march(10)).filter(stock => stock.carnet == "A")
}

fn import_stock(counts: [FormCount], plan: [Crossing] = []) -> Stock {
  stocks_in_japan(counts, plan)[Int(Form.importation)]
}

test "each side of a border takes its own kind of form" {
  plan = [
    crossing(11, "JP", "US", "harp"),
    crossing(12, "US", "CA", "harp"),
    crossing(13, "CA", "GB", "harp"),
  ]

  expect stocks_in_japan([], plan).map(stock => stock.needed) == [0, 2, 3, 1]
}

test "a cello that flies ahead takes forms of its own" {
  plan = [crossing(11, "JP", "US", "cello"), crossing(14, "JP", "US", "harp")]
  stock = import_stock([imports(1, 2)], plan)
  expect stock.unused == 1 and stock.shortage() == 1 and stock.runs_out == march(14)
  expect import_stock([imports(1, 3)], plan).runs_out is none
}

test "a refused crossing takes no forms" {
  expect stocks_in_japan([], [crossing(21, "JP", "US", "harp")]).all(stock => stock.needed == 0)
}

test "stamps are taken off a count from its own day on" {
  expect import_stock([imports(2, 5)]).unused == 4
  expect import_stock([imports(3, 5)]).unused == 5
}

test "a count loses an entry of the day before, if an item on it set out on the count's day" {
  (entered, left) = (each(3, 4), each(4, 5, 6))
  var tour = tour_with([
    exit(2, "GB", "cello"),
    exit(left, "GB", "harp", on: each("A", "B")),
    entry(entered, "US", "cello harp"),
  ])

  tour.count_forms(imports(5, 9))
  stock = stocks(tour, History.of(tour, march(10)), [], march(10))[Int(Form.importation)]
  expect stock.unused == if entered == 4 and left == 5 { 8 } else { 9 }
}

test "a settlement takes no form" {
  country: Country = each("GB", "JP")
  var tour = tour_with([cleared(2, country, "harp"), writeoff(2, country, "harp")])
  for form in Form.all { tour.count_forms(FormCount { ..imports(1, 5), form }) }
  expect stocks(tour, History.of(tour, march(10)), [], march(10))[..4]
    .all(stock => stock.unused == 5)
}

test "the latest count up to today is the one that's used" {
  expect import_stock([imports(5, 7), imports(1, 3), imports(11, 9)]).unused == 7
  expect import_stock([imports(5, 7), imports(5, 6), imports(6, 9, on: "B")]).unused == 6
}

test "forms that weren't counted aren't there" {
  stock = import_stock([], [crossing(11, "JP", "US", "harp")])
  expect stock.shortage() == 1 and not stock.needs_recount
}

test "a count that the stamps contradict has to be made again" {
  stock = import_stock([imports(1, 0)])
  expect stock.needs_recount and stock.unused == 0 and stock.shortage() == 0
  expect not import_stock([imports(1, 1)]).needs_recount
}

test "forms can only be counted in a known carnet" {
  expect import_stock([imports(1, 1, on: "Z")]) fails :unknown_carnet("Z")
}

test "a form count that's dated after today is pointed out, and isn't used" with scenarios {
  tour = carnet_a + """
    items A: cello, harp
    forms 2027-03-01 A: export 1, import 1, reexport 1, reimport 1
    forms 2028-03-01 A: import 0, reexport 0
    forms 2027-03-02 A: export 2
    forms 2028-03-01 A: reimport 0
    plan 2027-03-05 A GB to JP: all
    plan 2027-03-20 A JP to GB: all
    """

  printed = """
    Customs report for 2027-03-01

    Itinerary
      2027-03-05 GB to JP on carnet A: allowed
      2027-03-20 JP to GB on carnet A: allowed

    Forms
    ! A: the count of 2028-03-01 is dated after today, and isn't used
    ! A: the count of 2027-03-02 is dated after today, and isn't used
      A export: 1 unused, 1 needed
      A import: 1 unused, 1 needed
      A reexport: 1 unused, 1 needed
      A reimport: 1 unused, 1 needed

    Lines marked ! need attention.

    """

  expect_on("2027-03-01", tour, CommandResult { exit_code: 1, stdout: printed })
}

test "a form that was used across the date line is taken off the count" with scenarios {
  tour = carnet_a + """
    items A: cello, harp
    exit 2027-03-01 A GB: all
    entry 2027-03-02 A NZ: all
    forms 2027-03-16 A: import 1, reexport 3, reimport 1
    exit 2027-03-16 A NZ: all
    entry 2027-03-15 A US: all
    plan 2027-03-20 A US to CA: all
    plan 2027-03-25 A CA to GB: all
    """

  printed = """
    Customs report for 2027-03-17

    Open obligations
      US since 2027-03-15 on carnet A, leave by 2027-12-31: leaves on 2027-03-20
        cello, harp

    Itinerary
      2027-03-20 US to CA on carnet A: allowed
      2027-03-25 CA to GB on carnet A: allowed

    Forms
    ! A import: 0 unused, 1 needed, so 1 short from 2027-03-20
      A reexport: 2 unused, 2 needed
      A reimport: 1 unused, 1 needed

    Lines marked ! need attention.

    """

  expect_on("2027-03-17", tour, CommandResult { exit_code: 1, stdout: printed })
}
