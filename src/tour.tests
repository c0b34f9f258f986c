import ./generated { Few }
import ./samples { crossing, entry, exit, extended, march, small_tour }

test "a carnet and its items are listed once" {
  var tour = small_tour()
  expect tour.add_carnet("A", "GB", march(1)) fails :repeated_carnet("A")
  expect tour.add_item("A", "cello") fails :repeated_item("cello")
  expect tour.add_item("Z", "cello") fails :unknown_carnet("Z")
  expect tour == small_tour()
}

test "a carnet can replace an earlier one with the same home, and so all that that one did" {
  var tour = small_tour()
  expect tour.add_carnet("C", "GB", march(31), replaces: "Z") fails :nothing_to_replace("Z")
  expect tour.add_carnet("C", "US", march(31), replaces: "B") fails :replaces_other_home("B", "GB")
  expect tour == small_tour()
  tour.add_carnet("C", "GB", march(31), replaces: "B")
  expect tour.carnet("C").replaces.keys() == ["A", "B"]
}

test "an item has one home" {
  var tour = small_tour()
  tour.add_carnet("C", "US", march(31))
  expect tour.add_item("C", "cello") fails :on_other_carnet("cello", "A")
  tour.add_item("C", "banjo")
  expect tour.homes["banjo"] == "US" and tour.carnet("C").items.size == 1
}

test "two carnets that replace the same one can't share a name" {
  var tour = small_tour()
  tour.add_carnet("C", "GB", march(31), replaces: "A")
  expect tour.add_item("C", "cello") fails :on_other_carnet("cello", "B")
}

// Carnet n replaces carnet olds[n], if that's an earlier one.
fn descends_from(carnet: Int, ancestor: Int, olds: [Few?; 4]) -> Bool {
  olds[carnet] is some(earlier)
    and earlier < carnet
    and (earlier == ancestor or descends_from(earlier, ancestor, olds))
}

test "a name is shared just along a chain of carnets, in whatever order they list it" (
  olds: [Few?; 4],
  listings: List<Few>,
) {
  var tour = Tour.new(), holders = List<Int>()
  for n, earlier in olds {
    if earlier is some(other) and other < n {
      tour.add_carnet("C{n}", "GB", march(31), replaces: "C{other}")
    } else {
      tour.add_carnet("C{n}", "GB", march(31))
    }
  }

  for n in listings {
    if holders.has(n) { continue }
    strangers = holders.filter(
      other => not descends_from(n, other, olds) and not descends_from(other, n, olds)
    )
    if strangers.is_empty() {
      tour.add_item("C{n}", "trunk")
      holders.push(n)
    } else {
      expect tour.add_item("C{n}", "trunk") fails :on_other_carnet("trunk", other)
        and strangers.any(stranger => other == "C{stranger}")
    }
  }
}

test "a stamp that can't be right is refused, and changes nothing" {
  var tour = small_tour()
  expect tour.add_stamp(exit(1, "GB", "cello", on: "Z")) fails :unknown_carnet("Z")
  expect tour.add_stamp(exit(1, "GB", "cello banjo")) fails :unlisted_item("banjo", "A")
  expect tour.add_stamp(exit(1, "GB", "")) fails :no_items
  expect tour.add_stamp(entry(2, "JP", "cello", until: 1)) fails :deadline_before_entry
  expect tour == small_tour()
}

test "a settlement needs a reference of one word" {
  var tour = small_tour()
  direction = Direction.settlement(each(Settlement.all), each("", " ", "C 17", "C-17\n"))
  expect tour.add_stamp(Stamp { ..exit(1, "GB", "cello"), direction }) fails :bad_reference
  expect tour == small_tour()
}

test "so does an extension, and its last day can't be before its own" {
  var tour = small_tour()
  direction = Direction.extension(march(9), each("", " ", "E 4", "E-4\n"))
  expect tour.add_stamp(Stamp { ..exit(1, "JP", "cello"), direction }) fails :bad_reference
  expect tour.add_stamp(extended(2, "JP", "cello", until: 1)) fails :deadline_before_extension
  expect tour == small_tour()

  // Carnet A has expired by then.
  tour.add_stamp(extended(25, "JP", "cello", until: 25))
  expect tour.stamps.size == 1
}

test "a crossing that can't be right is refused, and changes nothing" {
  var tour = small_tour()
  expect tour.plan(crossing(1, "GB", "JP", "banjo")) fails :unlisted_item("banjo", "A")
  expect tour.plan(crossing(1, "JP", "JP", "cello")) fails :no_border
  expect tour == small_tour()
}

test "stamps and crossings are kept even after the carnet has expired" {
  var tour = small_tour()
  tour.add_stamp(entry(25, "JP", "cello", until: 25))
  tour.plan(crossing(26, "JP", "GB", "cello"))
  expect tour.stamps.size == 1 and tour.crossings.size == 1
}
