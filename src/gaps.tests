import server/scenarios { CommandResult }
import ./command { carnet_a, expect_on }
import ./samples { cleared, entry, exit, extended, march, tour_with, writeoff }

fn at(country: Country, day: Int) -> Sighting { Sighting { country, date: march(day) } }

fn gaps(stamps: [Stamp]) -> List<Gap> {
  missing_stamps(History.of(tour_with(stamps), march(31))).map(missing => missing.gap)
}

fn lateness(stamps: [Stamp]) -> List<Lateness> {
  late_exits(History.of(tour_with(stamps), march(31))).map(late => late.reason)
}

// The harp is stamped out of GB and into JP on 1 March, and then gets these stamps.
fn harp_in_japan(stamps: [Stamp]) -> List<Stamp> {
  [exit(1, "GB", "harp"), entry(1, "JP", "harp", until: 10)] + stamps
}

test "a whole trip has no gaps, even if it leaves on the last day" {
  stamps = harp_in_japan([exit(10, "JP", "harp"), entry(10, "GB", "harp")])
  expect gaps(stamps).is_empty() and lateness(stamps).is_empty()
}

test "each of a trip's four stamps is missed if it's left out" {
  var stamps = harp_in_japan([exit(9, "JP", "harp"), entry(10, "GB", "harp")])
  expected: List<Gap> = [
    :exit("GB", at("JP", 1)),
    :entry(at("JP", 9)),
    :exit("JP", at("GB", 10)),
    :arrival(at("JP", 9)),
  ]

  left_out = each(0..4)
  _ = stamps.remove(left_out)
  expect gaps(stamps) == [expected[left_out]]
}

test "setting out again without having been stamped home is a gap" {
  stamps = harp_in_japan([exit(9, "JP", "harp"), exit(12, "GB", "harp"), entry(12, "US", "harp")])
  expect gaps(stamps) == [:entry(at("GB", 12))]
}

test "entering the same country twice shows that an exit is missing" {
  expect gaps(harp_in_japan([entry(5, "JP", "harp")])) == [:exit("JP", at("JP", 5))]
}

test "an exit after the deadline is late" {
  expect lateness(harp_in_japan([exit(11, "JP", "harp")])) == [:past_deadline(march(10))]
  expect lateness([entry(1, "JP", "harp"), exit(21, "JP", "harp")]) == [:past_deadline(march(20))]
}

test "there's no deadline for leaving home" {
  stamps = [exit(1, "GB", "harp"), entry(2, "GB", "harp"), exit(25, "GB", "harp", on: "B")]
  expect lateness(stamps).is_empty()
}

test "landing the day before leaving is neither a gap nor late" {
  stamps = harp_in_japan([exit(6, "JP", "harp"), entry(5, "US", "harp")])
  expect gaps(stamps).is_empty() and lateness(stamps).is_empty()
}

test "an exit that's stamped days after the next entry fills the gap, but is late" {
  stamps = harp_in_japan([entry(5, "US", "harp"), exit(7, "JP", "harp")])
  expect gaps(stamps).is_empty() and lateness(stamps) == [:after_next_stamp(at("US", 5))]
}

test "a visit that's cleared is late no more, even if it was so in both ways" {
  stamps = harp_in_japan([entry(5, "US", "harp"), exit(12, "JP", "harp")])
  expect lateness(stamps).size == 2
  expect lateness(stamps + [cleared(13, "JP", "harp")]).is_empty()
}

test "a cleared visit lacks neither its exit nor its entry, but the next entry is still missing" {
  stamps =
    harp_in_japan([exit(5, "US", "harp"), cleared(6, "JP", "harp"), cleared(6, "US", "harp")])
  expect gaps(stamps) == [:arrival(at("US", 5))]
}

test "an item that's written off owes no next entry, but its other findings stay until cleared" {
  stamps =
    harp_in_japan([exit(11, "JP", "harp"), exit(12, "JP", "harp"), writeoff(13, "JP", "harp")])
  expect gaps(stamps) == [:entry(at("JP", 12))] and lateness(stamps) == [:past_deadline(march(10))]

  settled = stamps + [cleared(14, "JP", "harp"), cleared(14, "JP", "harp")]
  expect gaps(settled).is_empty() and lateness(settled).is_empty()
}

test "an exit is judged by its visit's extension, as far as the carnet allows" {
  (until, last_day) = each((15, 15), (7, 7), (25, 20))
  stamps = harp_in_japan([extended(5, "JP", "harp", until)])
  expect lateness(stamps + [exit(last_day, "JP", "harp")]).is_empty()
  expect lateness(stamps + [exit(last_day + 1, "JP", "harp")]) == [:past_deadline(march(last_day))]
}

test "an extension excuses an exit only if it comes first" {
  more = extended(12, "JP", "harp", until: 15)
  expect lateness(harp_in_japan([more, exit(12, "JP", "harp")])).is_empty()
  expect lateness(harp_in_japan([exit(12, "JP", "harp"), more])) == [:past_deadline(march(10))]
}

test "an extension doesn't excuse an exit that's stamped days after the next entry" {
  more = extended(2, "JP", "harp", until: 15)
  stamps = harp_in_japan([more, entry(5, "US", "harp"), exit(12, "JP", "harp")])
  expect lateness(stamps) == [:after_next_stamp(at("US", 5))]
}

test "an exit from home is in time a day after the entry abroad, and late after two"
    with scenarios {
  tour = carnet_a + """
    items A: cello, harp, tuba
    forms 2027-03-01 A: export 2, import 1, reexport 1, reimport 1
    entry 2027-03-01 A EU: all
    exit 2027-03-02 A GB: cello
    exit 2027-03-03 A GB: harp
    exit 2027-03-10 A EU: all
    entry 2027-03-10 A GB: all
    """

  printed = """
    Customs report for 2027-03-12

    Missing stamps
    ! Exit from GB, before being seen in EU on 2027-03-01
        tuba

    Late exits
    ! Exit from GB on 2027-03-03, after being seen in EU on 2027-03-01
        harp

    Lines marked ! need attention.

    """

  expect_on("2027-03-12", tour, CommandResult { exit_code: 1, stdout: printed })
}
