// Replays the border stamps on an orchestra's carnets, and checks the rest of its tour. Fill in a
// Tour, or read one with `parse_journal`, and call `Report.of`.
pub module

import ./src/forms
import ./src/gaps
import ./src/history
import ./src/itinerary
import ./src/journal
import ./src/outcomes
import ./src/passed
import ./src/printing
import ./src/report
import ./src/tour
import ./src/trail

// What the stage manager enters.
pub type Tour = tour.Tour
pub type Carnet = tour.Carnet
pub type Country = tour.Country
pub type Stamp = tour.Stamp
pub type Direction = tour.Direction
pub type Settlement = tour.Settlement
pub type Crossing = tour.Crossing
pub type Form = tour.Form
pub type FormCount = tour.FormCount

// Why it may be refused.
pub type Mistake = tour.Mistake
pub type InvalidLine = journal.InvalidLine

// The report, and its findings.
pub type Report = report.Report
pub type OpenEntry = report.OpenEntry
pub type Obligation = history.Obligation
pub type Sighting = trail.Sighting
pub type MissingStamp = gaps.MissingStamp
pub type Gap = gaps.Gap
pub type LateExit = gaps.LateExit
pub type Lateness = gaps.Lateness
pub type Outcome = outcomes.Outcome
pub type Unstamped = passed.Unstamped
pub type Leg = itinerary.Leg
pub type Misplaced = itinerary.Misplaced
pub type Place = itinerary.Place
pub type EndsAbroad = report.EndsAbroad
pub type Stock = forms.Stock

// Each item's entries, paired with its exits.
pub type History = history.History
pub type ItemHistory = history.ItemHistory
pub type Visit = trail.Visit

// Reads a tour from a journal, whose format is in README.md.
pub fn parse_journal(text: Str) -> Tour fails InvalidLine { journal.parse(text) }

// Returns the report as the command prints it.
pub fn report_text(findings: Report) -> Text { printing.report_text(findings) }
