import server/scenarios { CommandResult }
import ./command { carnet_a, expect_on }
import ./generated { Few }
import ./samples { crossing, entry, exit, extended, march, small_tour }

test "a carnet and its items are listed once" {
  var tour = small_tour()
  expect tour.add_carnet("A", "GB", march(1)) fails :repeated_carnet("A")
  expect tour.add_item("A", "cello") fails :repeated_item("cello")
  expect tour.add_item("Z", "cello") fails :unknown_carnet("Z")
  expect tour == small_tour()
}

test "a carnet can replace an earlier one with the same home, and so all that that one did" {
  var tour = small_tour()
  expect tour.add_carnet("C", "GB", march(31), replaces: "Z") fails :nothing_to_replace("Z")
  expect tour.add_carnet("C", "US", march(31), replaces: "B") fails :replaces_other_home("B", "GB")
  expect tour == small_tour()
  tour.add_carnet("C", "GB", march(31), replaces: "B")
  expect tour.carnet("C").replaces.keys() == ["A", "B"]
}

test "an item has one home" {
  var tour = small_tour()
  tour.add_carnet("C", "US", march(31))
  expect tour.add_item("C", "cello") fails :on_other_carnet("cello", "A")
  tour.add_item("C", "banjo")
  expect tour.homes["banjo"] == "US" and tour.carnet("C").items.size == 1
}

test "two carnets that replace the same one can't share a name" {
  var tour = small_tour()
  tour.add_carnet("C", "GB", march(31), replaces: "A")
  expect tour.add_item("C", "cello") fails :on_other_carnet("cello", "B")
}

// Carnet n replaces carnet olds[n], if that's an earlier one.
fn descends_from(carnet: Int, ancestor: Int, olds: [Few?; 4]) -> Bool {
  olds[carnet] is some(earlier)
    and earlier < carnet
    and (earlier == ancestor or descends_from(earlier, ancestor, olds))
}

test "a name is shared just along a chain of carnets, in whatever order they list it" (
  olds: [Few?; 4],
  listings: List<Few>,
) {
  var tour = Tour.new(), holders = List<Int>()
  for n, earlier in olds {
    if earlier is some(other) and other < n {
      tour.add_carnet("C{n}", "GB", march(31), replaces: "C{other}")
    } else {
      tour.add_carnet("C{n}", "GB", march(31))
    }
  }

  for n in listings {
    if holders.has(n) { continue }
    strangers = holders.filter(
      other => not descends_from(n, other, olds) and not descends_from(other, n, olds)
    )
    if strangers.is_empty() {
      tour.add_item("C{n}", "trunk")
      holders.push(n)
    } else {
      expect tour.add_item("C{n}", "trunk") fails :on_other_carnet("trunk", other)
        and strangers.any(stranger => other == "C{stranger}")
    }
  }
}

test "a stamp that can't be right is refused, and changes nothing" {
  var tour = small_tour()
  expect tour.add_stamp(exit(1, "GB", "cello", on: "Z")) fails :unknown_carnet("Z")
  expect tour.add_stamp(exit(1, "GB", "cello banjo")) fails :unlisted_item("banjo", "A")
  expect tour.add_stamp(exit(1, "GB", "")) fails :no_items
  expect tour.add_stamp(entry(2, "JP", "cello", until: 1)) fails :deadline_before_entry
  expect tour == small_tour()
}

test "a settlement needs a reference of one word" {
  var tour = small_tour()
  direction = Direction.settlement(each(Settlement.all), each("", " ", "C 17", "C-17\n"))
  expect tour.add_stamp(Stamp { ..exit(1, "GB", "cello"), direction }) fails :bad_reference
  expect tour == small_tour()
}

test "an extension needs a reference of one word, and its last day can't be before its own" {
  var tour = small_tour()
  direction = Direction.extension(march(9), each("", " ", "E 4", "E-4\n"))
  expect tour.add_stamp(Stamp { ..exit(1, "JP", "cello"), direction }) fails :bad_reference
  expect tour.add_stamp(extended(2, "JP", "cello", until: 1)) fails :deadline_before_extension
  expect tour == small_tour()

  // Carnet A has expired by then.
  tour.add_stamp(extended(25, "JP", "cello", until: 25))
  expect tour.stamps.size == 1
}

test "a crossing that can't be right is refused, and changes nothing" {
  var tour = small_tour()
  expect tour.plan(crossing(1, "GB", "JP", "banjo")) fails :unlisted_item("banjo", "A")
  expect tour.plan(crossing(1, "JP", "JP", "cello")) fails :no_border
  expect tour == small_tour()
}

test "stamps and crossings are kept even after the carnet has expired" {
  var tour = small_tour()
  tour.add_stamp(entry(25, "JP", "cello", until: 25))
  tour.plan(crossing(26, "JP", "GB", "cello"))
  expect tour.stamps.size == 1 and tour.crossings.size == 1
}

test "an item can move along a chain of carnets that replace each other" with scenarios {
  tour = """
    carnet A home GB expires 2027-03-15
    items A: cello, harp
    carnet B home GB expires 2027-03-31 replaces A
    items B: harp
    carnet C home GB expires 2027-12-31 replaces B
    items C: cello, harp
    forms 2027-03-01 C: import 1, reexport 1, reimport 1
    plan 2027-03-01 A GB to JP: all
    exit 2027-03-01 A GB: all
    entry 2027-03-02 A JP: all
    exit 2027-03-09 A JP: all
    entry 2027-03-09 C JP: all
    plan 2027-04-20 C JP to GB: all
    """

  printed = """
    Customs report for 2027-03-10

    Open obligations
      JP since 2027-03-09 on carnet C, leave by 2027-12-31: leaves on 2027-04-20
        cello, harp

    Itinerary
      2027-04-20 JP to GB on carnet C: allowed

    Forms
      C reexport: 1 unused, 1 needed
      C reimport: 1 unused, 1 needed

    All clear.

    """

  expect_on("2027-03-10", tour, CommandResult { stdout: printed })
}

test "two cases of one name don't pass for one" with scenarios {
  tour = carnet_a + """
    items A: cello, trunk
    forms 2027-03-01 A: export 1, import 1, reexport 1, reimport 1
    carnet B home GB expires 2027-12-31
    items B: trunk
    plan 2027-03-05 A GB to JP: all
    plan 2027-03-05 B GB to JP: all
    plan 2027-03-20 A JP to GB: all
    plan 2027-03-20 B JP to GB: all
    """

  stderr = "customs: line 5: trunk is also on carnet A, and neither replaces the other\n"
  expect_on("2027-03-01", tour, CommandResult { exit_code: 2, stderr })
}
