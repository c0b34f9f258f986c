// The command's arguments, errors and exit codes. What it prints is tested with each subject.
import server/scenarios { CommandResult, run_command, write_file }
import ./command { spring, with_tool }

const readme: Str = embed "../README.md"
const spring_report: Str = embed "../examples/spring.report"

test "a tour with problems exits with 1" with scenarios {
  with_tool(() => {
    expected = CommandResult { exit_code: 1, stdout: spring_report }
    expect run_command("spring.tour --today 2027-03-16") == expected
    expect run_command("- --today 2027-03-16", input: spring) == expected
  })
}

test "a tour with no problems exits with 0" with scenarios {
  with_tool(() => {
    expect run_command("- --today 2027-03-16", input: "")
      == CommandResult { stdout: "Customs report for 2027-03-16\n\nAll clear.\n" }
  })
}

test "a journal that can't be read exits with 2, and prints no report" with scenarios {
  with_tool(() => {
    expect run_command("x")
      == CommandResult { exit_code: 2, stderr: "customs: \"x\": no such file or folder\n" }
    expect run_command("-", input: "\nitems A: cello")
      == CommandResult { exit_code: 2, stderr: "customs: line 2: there's no carnet A\n" }

    write_file("latin1", [0xfb])
    expect run_command("latin1")
      == CommandResult { exit_code: 2, stderr: "customs: the journal isn't UTF-8 text\n" }
    expect run_command("spring.tour --today 2027-02-30").exit_code == 2
  })
}

test "one item's trail shows which stamps were paired" with scenarios {
  trail = """
    Country  Entry                Exit
    GB       (home)               2027-03-01 on GB-27
    EU       2027-03-01 on GB-27  MISSING
    JP       2027-03-09 on GB-27  (still there)

    """

  with_tool(() => {
    expect run_command("spring.tour --today 2027-03-16 --item piccolo")
      == CommandResult { stdout: trail }
    expect run_command("spring.tour --today 2027-03-16 --item kazoo")
      == CommandResult { exit_code: 2, stderr: "customs: kazoo isn't on any carnet\n" }
  })
}

test "an item's trail follows it to a new carnet, and stops at today" with scenarios {
  tour = """
    carnet A home GB expires 2027-03-15
    items A: cello, cello case
    carnet B home GB expires 2028-03-15 replaces A
    items B: cello, cello case
    exit 2027-03-01 A GB: all
    entry 2027-03-02 A JP: all
    exit 2027-03-09 A JP: all
    entry 2027-03-09 B JP until 2027-03-20: all
    extended 2027-03-11 B JP until 2027-03-30 ref E-1: all
    exit 2027-03-13 B JP: all
    """

  printed = """
    Country  Entry            Exit
    GB       (home)           2027-03-01 on A
    JP       2027-03-02 on A  2027-03-09 on A
    JP       2027-03-09 on B  (still there)

    """

  with_tool(() => {
    write_file("japan.tour", tour)
    expect run_command("japan.tour --today 2027-03-12 --item 'cello case'")
      == CommandResult { stdout: printed }
  })
}

test "README.md's first report runs as shown, and is all clear with its `cleared` line"
    with scenarios {
  [_, journal_text, printed] = readme.split_text("```text\n")
      .map(block => "{block.cut_text("```").0}")
    else panic("README.md shows a journal and a report")
  clearance = "cleared 2027-03-10 A EU ref C-17: piccolo"
  arguments = "japan.tour --today 2027-03-10"
  expect readme.contains("out/customs {arguments}\n") and readme.contains(clearance)

  with_tool(() => {
    write_file("japan.tour", journal_text)
    expect run_command(arguments) == CommandResult { exit_code: 1, stdout: printed }
    write_file("japan.tour", journal_text + clearance)
    expect run_command(arguments).stdout.ends_with("All clear.\n")
  })
}
