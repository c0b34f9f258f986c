// The command: reads a journal, and prints what the library makes of it.
import cli
import io
import system
import time { Date }
import zone
import ./journal
import ./printing
import ./report { Report }

// Checks an orchestra's customs stamps, and the rest of its tour. Exits with 1 if anything needs
// attention.
data Options {
  journal: cli.FileOrDash,
  today: Date?,  // report as of this day, and not the local date
}

Options is cli.Cli { journal as "JOURNAL", today as "--today DATE" }

const all_clear: u8 = 0
const needs_attention: u8 = 1
const cannot_report: u8 = 2

fn main() -> u8 {
  options = cli.read<Options>("customs") catch e { return cli.report(e) }
  run(options) catch e {
    io.report(cannot_report, "customs: {system.unquoted_line("{e}")}")
  }
}

fn run(options: Options) -> u8 {
  bytes = io.reader_or_stdin(options.journal.path()).read_all()
  tour = journal.parse(bytes.utf8() else fail NotUtf8 {})
  report = Report.of(tour, options.today else local_date())
  io.write_stdout(printing.report_text(report))
  if report.is_all_clear() { all_clear } else { needs_attention }
}

data NotUtf8 {}

NotUtf8 is Shown {
  fn text(self) -> Text { "the journal isn't UTF-8 text" }
}

fn local_date() -> Date { zone.local(system.time_zone()).to_local(Clock.now()).date }
