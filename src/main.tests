// These tests run the real main on a simulated machine.
import server/scenarios { CommandResult, run_command, write_file }
import ./command { carnet_a, expect_on, spring, with_tool }

const spring_report: Str = embed "../examples/spring.report"

test "a tour with problems exits with 1" with scenarios {
  with_tool(() => {
    expected = CommandResult { exit_code: 1, stdout: spring_report }
    expect run_command("spring.tour --today 2027-03-16") == expected
    expect run_command("- --today 2027-03-16", input: spring) == expected
  })
}

test "a tour with none exits with 0" with scenarios {
  with_tool(() => {
    expect run_command("- --today 2027-03-16", input: "")
      == CommandResult { stdout: "Customs report for 2027-03-16\n\nAll clear.\n" }
  })
}

test "a journal that can't be read exits with 2, and prints no report" with scenarios {
  with_tool(() => {
    expect run_command("x")
      == CommandResult { exit_code: 2, stderr: "customs: \"x\": no such file or folder\n" }
    expect run_command("-", input: "\nitems A: cello")
      == CommandResult { exit_code: 2, stderr: "customs: line 2: there's no carnet A\n" }

    write_file("latin1", [0xfb])
    expect run_command("latin1")
      == CommandResult { exit_code: 2, stderr: "customs: the journal isn't UTF-8 text\n" }
    expect run_command("spring.tour --today 2027-02-30").exit_code == 2
  })
}

test "one item's trail shows which stamps were paired" with scenarios {
  trail = """
    Country  Entry                Exit
    GB       (home)               2027-03-01 on GB-27
    EU       2027-03-01 on GB-27  MISSING
    JP       2027-03-09 on GB-27  (still there)

    """

  with_tool(() => {
    expect run_command("spring.tour --today 2027-03-16 --item piccolo")
      == CommandResult { stdout: trail }
    expect run_command("spring.tour --today 2027-03-16 --item kazoo")
      == CommandResult { exit_code: 2, stderr: "customs: kazoo isn't on any carnet\n" }
  })
}

test "the timpani aren't left behind once the rest have come back" with scenarios {
  tour = carnet_a + """
    items A: cello, harp, timpani
    exit 2027-03-01 A GB: all
    entry 2027-03-01 A EU: all
    exit 2027-03-05 A EU: cello, harp
    entry 2027-03-05 A CH: cello, harp
    exit 2027-03-06 A CH: cello, harp
    entry 2027-03-06 A EU: cello, harp
    forms 2027-03-07 A: import 1, reexport 2, reimport 1
    plan 2027-03-20 A EU to GB: all
    """

  printed = """
    Customs report for 2027-03-10

    Open obligations
      EU since 2027-03-01 on carnet A, leave by 2027-12-31: leaves on 2027-03-20
        timpani
      EU since 2027-03-06 on carnet A, leave by 2027-12-31: leaves on 2027-03-20
        cello, harp

    Itinerary
      2027-03-20 EU to GB on carnet A: allowed

    Forms
      A import: 1 unused, 0 needed
      A reexport: 2 unused, 1 needed
      A reimport: 1 unused, 1 needed

    All clear.

    """

  expect_on("2027-03-10", tour, CommandResult { stdout: printed })
}

test "nor are they when the rest move to a replacement carnet" with scenarios {
  tour = carnet_a + """
    items A: cello, harp, timpani
    forms 2027-03-01 A: export 1, import 1, reexport 2, reimport 1
    exit 2027-03-01 A GB: all
    entry 2027-03-01 A EU: all
    carnet B home GB expires 2028-12-31 replaces A
    items B: cello, harp
    forms 2027-03-01 B: import 1, reexport 1, reimport 1
    exit 2027-03-05 A EU: cello, harp
    entry 2027-03-05 B EU: cello, harp
    plan 2027-03-20 A EU to GB: timpani
    plan 2027-03-20 B EU to GB: all
    """

  printed = """
    Customs report for 2027-03-10

    Open obligations
      EU since 2027-03-01 on carnet A, leave by 2027-12-31: leaves on 2027-03-20
        timpani
      EU since 2027-03-05 on carnet B, leave by 2028-12-31: leaves on 2027-03-20
        cello, harp

    Itinerary
      2027-03-20 EU to GB on carnet A: allowed
      2027-03-20 EU to GB on carnet B: allowed

    Forms
      A reexport: 1 unused, 1 needed
      A reimport: 1 unused, 1 needed
      B reexport: 1 unused, 1 needed
      B reimport: 1 unused, 1 needed

    All clear.

    """

  expect_on("2027-03-10", tour, CommandResult { stdout: printed })
}
