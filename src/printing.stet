// Puts a report, or one item's trail, into words.
import printf
import unicode
import ./gaps { Gap, LateExit }
import ./history { History }
import ./itinerary { Leg, Place }
import ./report { OpenEntry, Report }
import ./tour { Crossing, Stamp }
import ./trail { Sighting }

// Findings that read the same are printed once, with all of their items on the line below. But
// each crossing, settlement and extension has its own, since two can read the same. `source` tells
// them apart.
type Section { title: Str, findings: Map<Finding, List<Text>> = Map() }
data Finding { is_problem: Bool, text: Text, source: Int? }

fn Section.add(edit self, text: Str, items: [Text], is_problem: Bool = true, source: Int? = none) {
  @findings.get_or_insert(Finding { is_problem, text, source }, []).extend(items)
}

fn Section.text(self) -> Text {
  if @findings.is_empty() { return "" }
  var text = "\n{@title}\n"
  for finding, items in @findings {
    mark = if finding.is_problem { "!" } else { " " }
    text.add("{mark} {printf.replace_control_chars(finding.text)}\n")
    if not items.is_empty() {
      text.add("    {printf.replace_control_chars(items.join(", "))}\n")
    }
  }

  text
}

pub fn report_text(report: Report) -> Text {
  claim result.ends_with("All clear.\n") == report.is_all_clear()

  var open = Section { title: "Open obligations" }
  for entry in report.open_entries {
    open.add(obligation_text(entry, report), [entry.obligation.item], not entry.is_on_course())
  }

  var missing = Section { title: "Missing stamps" }
  for stamp in report.missing_stamps { missing.add(gap_text(stamp.gap), [stamp.item]) }

  var late = Section { title: "Late exits" }
  for exit in report.late_exits { late.add(lateness_text(exit), [exit.item]) }

  var future = Section { title: "Stamps dated after today, which aren't counted" }
  for stamp in report.future_stamps {
    side = if stamp.direction is :exit { "exit from" } else { "entry to" }
    future.add("{stamp.date} {side} {stamp.country} on carnet {stamp.carnet}", stamp.items.keys())
  }

  sections = [
    open,
    missing,
    late,
    settlements_section(report),
    future,
    itinerary_section(report),
    forms_section(report),
  ]
  verdict = if report.is_all_clear() { "All clear." } else { "Lines marked ! need attention." }
  "Customs report for {report.today}\n{sections.map(section => section.text()).join("")}\n{verdict}\n"
}

fn obligation_text(entry: OpenEntry, report: Report) -> Text {
  deadline = entry.obligation.deadline
  due = if deadline < report.today { "OVERDUE since {deadline}" } else { "leave by {deadline}" }
  "{entry.country} since {entry.entered} on carnet {entry.carnet}, {due}: {outlook_text(entry)}"
}

fn outlook_text(entry: OpenEntry) -> Text {
  if entry.obligation.seen_next is some(seen) { return "no exit stamp, but {seen_text(seen)}" }
  outlook: Text = match entry.departure {
    some(date) if date > entry.obligation.deadline => "leaves too late, on {date}"
    some(date) => "leaves on {date}"
    none => "no way out is planned"
  }

  if entry.is_left_behind { "left behind by the rest, and {outlook}" } else { outlook }
}

fn seen_text(seen: Sighting) -> Text { "seen in {seen.country} on {seen.date}" }

fn gap_text(gap: Gap) -> Text {
  match gap {
    :exit(country, seen) => "Exit from {country}, before being {seen_text(seen)}"
    :entry(exit) => "Entry to {exit.country}, before the exit on {exit.date}"
    :arrival(exit) => "Entry to the next country, after the exit from {exit.country} on {exit.date}"
  }
}

fn lateness_text(late: LateExit) -> Text {
  reason: Text = match late.reason {
    :past_deadline(deadline) => "after the deadline of {deadline}"
    :after_next_stamp(seen) => "after being {seen_text(seen)}"
  }

  "Exit from {late.exit.country} on {late.exit.date}, {reason}"
}

fn settlements_section(report: Report) -> Section {
  var section = Section { title: "Settlements" }
  for at, outcome in report.settlements {
    heading = heading_text(outcome.stamp)
    if not outcome.applied_to.is_empty() {
      effect = effect_text(outcome.stamp, report.past)
      section.add("{heading}: {effect}", outcome.applied_to, is_problem: false, source: at)
    }

    if not outcome.not_applied_to.is_empty() {
      verb = if outcome.stamp.direction is :extension(_, _) { "extend" } else { "settle" }
      section.add("{heading}: nothing to {verb}", outcome.not_applied_to, source: at)
    }
  }

  for at, stamp in report.future_settlements {
    heading = heading_text(stamp)
    section.add("{heading}: dated after today, and isn't used", stamp.items.keys(), source: at)
  }

  section
}

fn heading_text(stamp: Stamp) -> Text {
  match stamp.direction {
    :settlement(_, reference) | :extension(_, reference) =>
      "{stamp.date} {stamp.country} on carnet {stamp.carnet}, ref {reference}"
    :entry(_) | :exit => panic("only settlements and extensions have a reference")
  }
}

// Says what a settlement or an extension did for the items that it applied to.
fn effect_text(stamp: Stamp, past: History) -> Text {
  match stamp.direction {
    :settlement(kind, _) => kind.words
    :extension(until, _) => {
      expires = past.carnets[stamp.carnet].expires
      warning: Text = if until > expires { ", but the carnet expires on {expires}" } else { "" }
      "extended to {until}{warning}"
    }
    :entry(_) | :exit => panic("only settlements and extensions have an outcome")
  }
}

fn itinerary_section(report: Report) -> Section {
  var section = Section { title: "Itinerary" }
  for at, listed in report.unstamped {
    route = route_text(listed.crossing)
    section.add("{route}: its day has passed, with no entry stamp", listed.items, source: at)
  }

  for at, leg in report.legs { add_leg(edit section, at, leg) }
  for end in report.ending_abroad {
    section.add("Ends in {end.country}, on carnet {end.carnet}, which expires on {end.expires}", [
      end.item,
    ])
  }

  section
}

fn add_leg(edit section: Section, at: Int, leg: Leg) {
  route = route_text(leg.crossing)
  if leg.is_refused {
    return section.add("{route}: REFUSED, as the carnet will have expired", [], source: at)
  }

  if leg.misplaced.is_empty() {
    status = if leg.has_nothing_to_carry {
      "nothing to carry"
    } else if leg.needs_entry_stamp {
      "allowed"
    } else {
      "already there"
    }

    section.add("{route}: {status}", [], is_problem: false, source: at)
  }

  for misplaced in leg.misplaced {
    section.add(
      "{route}: these will be {place_text(misplaced.place)}",
      [misplaced.item],
      source: at,
    )
  }
}

fn route_text(crossing: Crossing) -> Text {
  "{crossing.date} {crossing.from} to {crossing.to} on carnet {crossing.carnet}"
}

fn place_text(place: Place) -> Text {
  match place {
    :home(country) => "at home in {country}"
    :abroad(country, carnet) => "in {country} on carnet {carnet}"
    :left(country) => "stamped out of {country}, and not in anywhere"
    :off_tour => "off the tour"
  }
}

fn forms_section(report: Report) -> Section {
  var section = Section { title: "Forms" }
  for count in report.future_counts {
    section.add(
      "{count.carnet}: the count of {count.date} is dated after today, and isn't used",
      [],
    )
  }

  for stock in report.stocks {
    name = "{stock.carnet} {stock.form.word}"
    if stock.needs_recount {
      section.add("{name}: more were stamped than counted, so recount", [])
    }

    balance = "{name}: {stock.unused} unused, {stock.needed} needed"
    if stock.runs_out is some(date) {
      section.add("{balance}, so {stock.shortage()} short from {date}", [])
    } else if stock.unused > 0 {
      section.add(balance, [], is_problem: false)
    }
  }

  section
}

// Returns a table of an item's visits, or none if the tour has no such item.
pub fn trail_text(past: History, item: Str) -> Text? {
  visits = (try past.items.first_where(found => found.item == item)).visits
  var rows: List<List<Text>> = [["Country", "Entry", "Exit"]]
  for at, visit in visits {
    entry = if at == 0 {
      "(home)"
    } else {
      stamp_text(visit.entry else visit.cleared, past.stamps, "MISSING")
    }

    exit = stamp_text(
      visit.closed_by(),
      past.stamps,
      if at == visits.size - 1 { "(still there)" } else { "MISSING" },
    )
    rows.push([visit.country, entry, exit])
  }

  unicode.format_table(rows, [])
}

fn stamp_text(position: Size?, stamps: [Stamp], if_none: Str) -> Text {
  stamp = stamps[position else return if_none]
  if stamp.direction is :settlement(kind, _) { return "{kind.words} {stamp.date}" }
  "{stamp.date} on {stamp.carnet}"
}
