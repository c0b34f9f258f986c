import ./journal
import ./samples { march }

// Returns the lines that are marked as problems on 10 March.
fn problems(lines: [Str]) -> List<Text> {
  goods = "carnet A home GB expires 2027-03-20\nitems A: cello, harp, tuba\n"
  text = report_text(Report.of(journal.parse(goods + lines.join("\n")), march(10)))
  text.lines().filter_map(line => line.strip_prefix("! ").map(rest => "{rest}"))
}

test "an item that's left behind and overdue" {
  lines = [
    "exit 2027-03-01 A GB: all",
    "entry 2027-03-01 A JP until 2027-03-09: all",
    "exit 2027-03-10 A JP: all except tuba",
  ]

  expect problems(lines) == [
    "JP since 2027-03-01 on carnet A, OVERDUE since 2027-03-09: left behind by the rest, and no way out is planned",
    "Entry to the next country, after the exit from JP on 2027-03-10",
    "Exit from JP on 2027-03-10, after the deadline of 2027-03-09",
  ]
}

test "stamps that are missing, out of order or in the future" {
  lines = [
    "forms 2027-03-01 A: export 0",
    "exit 2027-03-02 A JP: harp",
    "exit 2027-03-05 A GB: harp",
    "entry 2027-03-11 A GB: harp",
  ]

  expect problems(lines) == [
    "Entry to JP, before the exit on 2027-03-02",
    "Entry to the next country, after the exit from JP on 2027-03-02",
    "Exit from GB on 2027-03-05, after being seen in JP on 2027-03-02",
    "2027-03-11 entry to GB on carnet A",
    "A export: more were stamped than counted, so recount",
  ]
}

test "items that won't be at the border" {
  lines = [
    "forms 2027-03-10 A: import 1, reexport 1",
    "exit 2027-03-01 A GB: harp, tuba",
    "entry 2027-03-01 A KR: harp",
    "plan 2027-03-12 A JP to US: all",
  ]

  expect problems(lines).filter_map(line => line.strip_prefix("2027-03-12 JP to US on carnet A: "))
    == [
      "these will be at home in GB",
      "these will be in KR on carnet A",
      "these will be stamped out of GB, and not in anywhere",
    ]
}

test "a name can't send the terminal an escape" {
  tour = journal.parse(
    "carnet A\u{1b} home GB expires 2027-03-20\nitems A\u{1b}: \u{1b}[2J\nentry 2027-03-01 A\u{1b} JP: all"
  )
  text = report_text(Report.of(tour, march(10)))
  expect text.contains("\u{fffd}[2J") and not text.contains("\u{1b}")
}
