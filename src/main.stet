// The command: reads a journal, and prints what the library makes of it.
import cli
import io
import system
import time { Date }
import zone
import ./history { History }
import ./journal
import ./printing
import ./report { Report }

// Checks an orchestra's customs stamps, and the rest of its tour. Exits with 1 if anything needs
// attention.
data Options {
  journal: cli.FileOrDash,
  today: Date?,  // report as of this day, and not the local date
  item: Text?,   // print this item's entries and exits, in place of the report
}

Options is cli.Cli {
  journal as "JOURNAL", today as "--today DATE", item as "--item NAME"
}

const all_clear: u8 = 0
const needs_attention: u8 = 1
const cannot_report: u8 = 2

fn main() -> u8 {
  options = cli.read<Options>("customs") catch e { return cli.report(e) }
  run(options) catch e {
    io.report(cannot_report, "customs: {system.unquoted_line("{e}")}")
  }
}

fn run(options: Options) -> u8 {
  // The exit code is the verdict of the report that was printed.
  claim if succeeds and options.item is none {
    any printing.report_text(report) returned text {
      io.printed() == text and (result == 0) == report.is_all_clear()
    }
  }

  bytes = io.reader_or_stdin(options.journal.path()).read_all()
  tour = journal.parse(bytes.utf8() else fail Problem.not_utf8)
  today = options.today else local_date()
  if options.item is some(item) {
    trail = printing.trail_text(History.of(tour, today), item) else fail Problem.unknown_item(item)
    io.write_stdout(trail)
    return all_clear
  }

  report = Report.of(tour, today)
  io.write_stdout(printing.report_text(report))
  if report.is_all_clear() { all_clear } else { needs_attention }
}

type Problem = not_utf8 | unknown_item(Text)

Problem is Shown {
  fn text(self) -> Text {
    match self {
      :not_utf8 => "the journal isn't UTF-8 text"
      :unknown_item(item) => "{item} isn't on any carnet"
    }
  }
}

fn local_date() -> Date { zone.local(system.time_zone()).to_local(Clock.now()).date }
