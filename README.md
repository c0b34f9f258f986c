# Touring Instrument Customs Trail

Replays the border stamps on an orchestra's carnets, and checks the rest of the tour. It reports
items that are still officially inside a country, missing stamps, departure deadlines, crossings
that an expired carnet rules out, and any shortage of forms. Findings can be settled with customs,
and deadlines extended. It's a library, with a small command.

    stet release -o out/customs
    out/customs examples/spring.tour --today 2027-03-16
    out/customs examples/spring.tour --today 2027-03-16 --item piccolo

The first run prints [this report](examples/spring.report) on [this journal](examples/spring.tour),
and the second prints one item's entries and exits. Without `--today`, it uses the local date. A
journal named `-` is standard input. The exit code is 0 if all is clear (or with `--item`), 1 if
anything needs attention, and 2 if there's no report, as for a line that can't be read.

## The journal
Each line is one fact, and a line that begins with `#` is a comment.

| Line | What it says |
|-|-|
| `carnet GB-27 home GB expires 2027-03-31` | There's a carnet, good through that day. |
| `carnet GB-28 home GB expires 2028-03-31 replaces GB-27` | It replaces one on an earlier line, with the same home. The old one can still be used. |
| `items GB-27: cello, cello case, harp` | Its items, on as many lines as you like, after its own. |
| `forms 2027-03-01 GB-27: export 1, import 4, reexport 4, reimport 1` | Its unused forms at the start of that day. Stamps from then on are taken off. |
| `exit 2027-03-01 GB-27 GB: all` | An exit stamp. |
| `entry 2027-03-02 GB-27 JP until 2027-03-19: all except harp` | An entry stamp. `until` is the officer's last day for leaving, if there is one. |
| `plan 2027-03-15 GB-27 JP to US: cello, cello case` | A planned crossing. |
| `cleared 2027-03-20 GB-27 EU ref C-17: piccolo` | Customs has accepted a visit's faulty stamps. `ref` is their reference, in one word. |
| `writeoff 2027-03-25 GB-27 JP ref D-9: violin` | The item is sold, lost or stolen, and any duty is paid. |
| `extended 2027-03-17 GB-27 JP until 2027-03-24 ref E-4: harp` | The officer has amended the last day for leaving. `until` can't be before the line's own date. |

Stamps and crossings count by date, and those of one day in the order written. A country is a
two-letter code, and a customs union is one country, such as EU. Each stamp takes one form: `export`
to leave home, `import` to enter another country, `reexport` to leave it and `reimport` to come home.
[NOTES.md](NOTES.md) has the finer rules.

A name may be on two carnets only if one replaces the other, directly or through a chain, and it's
then one item. Otherwise the line that lists it again is refused.

Once a crossing's day has passed, each item on it needs an entry to the destination, on any carnet,
dated that day or the next. It needs none if the stamps before that day leave it there, not stamped
out, and being at home counts. Any other item is reported until the stamp is entered, the plan is
corrected or a write-off excuses it. That check has two limits. One entry can answer for two crossings
on the same or neighbouring days. And the way back from a day trip needs no entry, as the item began
the day there.

## Settlements
`cleared` and `writeoff` take their places among the stamps, and are judged for each item on what
comes before them. They concern only visits to their country, which may be home, and abroad only those
on their carnet. They take no form and move nothing. No later exit closes an entry that they've closed.

**`cleared`** settles the item's earliest visit, not yet cleared, that has a late exit, lacks its
entry, or is still open though the item has turned up since. That visit is closed, and those findings
and its flag go. It doesn't excuse a missing entry to the next country, or an unstamped crossing.
It has a limit: you can't pick the visit, so a later one can't be cleared before an earlier one.

**`writeoff`** applies if that's where the item last turned up, stamped out or not, and it isn't off
the tour already. It closes that visit if it's open, even overdue. The item is then off the tour until
it turns up again.
- It owes no next entry, and the remaining crossings skip it. One that lists only such items takes no
  forms and, unless it's refused, reads `nothing to carry`.
- Passed crossings need no entry for it, if they're dated after the day when it turned up there, and
  before any day when it turns up again.
- Its other findings stay until they're cleared.
- `all` on a stamp still includes it, and can bring it back. So write `all except violin` from then on.

The report lists each settlement. One needs attention if it's dated after today, and so isn't used,
or if it found nothing to settle for an item. `--item` shows a settlement in place of the `MISSING` or
`(still there)` that it settled.

## Extensions
`extended` takes its place among the stamps as a settlement does, and is judged for each item on what
comes before it. It applies if the item last turned up in that country, abroad and on that carnet, and
that visit is still open, even overdue. `until` then becomes that visit's deadline, for open obligations
and for late exits. The last extension to apply counts, even if its `until` is sooner. But **no deadline
is later than the carnet's expiry,** whatever date the extension has.

The report lists it among the settlements, with the date that the officer wrote. It needs attention if
it's dated after today, and so isn't used, or if it found nothing to extend for an item. It takes no
form, closes nothing and moves nothing, and `--item` doesn't show it.

## The library
Add it to a program with `stet add DIR orchestra/customs`. [customs.stet](customs.stet) lists what it
offers. Fill in a `Tour` (src/tour.stet), or read one with `customs.parse_journal`, and ask for its
`Report` (src/report.stet). Only the command reads a file or the clock. A settlement is added as a
`Stamp` whose direction is `:settlement(:cleared, "C-17")` or `:settlement(:written_off, "D-9")`.
An extension's is `:extension(until, "E-4")`, and the report has it in `settlements` or
`future_settlements`.

```stet
import orchestra/customs { Report, Stamp, Tour }
import time { Date }

fn main() {
  today = Date.of(2027, 3, 9) else panic("that's a date")
  var tour = Tour.new()
  tour.add_carnet("GB-27", "GB", Date.of(2027, 12, 31) else panic("that's a date"))
  tour.add_item("GB-27", "cello")

  items = tour.carnet("GB-27").items
  tour.add_stamp(Stamp { date: today, carnet: "GB-27", country: "JP", direction: :entry(none), items })
  for open in Report.of(tour, today).open_entries {
    Console.print("{open.obligation.item} must leave {open.country} by {open.obligation.deadline}")
  }
}
```

## What's proved, and what's tested
These are proved for every `Tour` on which a report is returned, and for any day:
- **What's entered.** A `Tour` accepts a stamp, a settlement, an extension, a crossing or a count just
  if it's valid, and keeps it unchanged. The report follows every item that any of them lists. Stamps,
  settlements and extensions up to today, and crossings from today on, count by date, and those of one
  day in the order entered.
- **Shared names.** A carnet can replace just an earlier one with the same home. A carnet accepts
  a new name just if each other carnet that lists it replaces that one or is replaced by it, directly
  or through a chain. So no two unrelated carnets ever share a name.
- **Pairing.** An exit closes only items that are listed on it. Each is closed against one earlier
  entry, the latest that's open in that country and, abroad, on that carnet. No entry is closed twice.
- **Settlements.** Each settles just the visit that the rules above give it, if there is one. So it
  settles only the items that it lists, each for one visit at most, and no entry is closed by two
  settlements, or by one and an exit. Clearing ends no obligation unless the item had turned up on a
  later visit by then. Each is reported with just the items that it did and didn't settle, and those
  that are set aside are exactly the ones dated after today.
- **Extensions.** Each applies to just the visit that the rules above give it, if there is one. So it
  changes a deadline only for the items that it lists, and only for the visit that each was then on.
  Each is reported with just the items that it did and didn't extend, and those that are set aside are
  exactly the ones dated after today.
- **Open obligations.** They're exactly the entries abroad that no exit or settlement has closed, such
  as the first of two visits when only the second was stamped out. One is flagged just if the item has
  turned up since, by an entry or by an exit with nothing to close, and the flag names the first such
  stamp. An exit that closes an older entry flags nothing (see [NOTES.md](NOTES.md)).
- **Deadlines.** An obligation's deadline is the earlier of the officer's date and the carnet's expiry.
  The officer's date is that of the visit's last extension, or else its entry's. An exit is judged by
  the same deadline.
- **Departures.** An obligation has one just if it isn't flagged, and the next crossing that moves
  the item takes it out of that country, on that carnet, before the carnet has expired.
- **Missing stamps.** They're exactly these: the entry for an exit with nothing to close, unless
  it's cleared, the exit for a stay that's still open though the item has turned up since, and the next
  entry of an item that's stamped out, isn't off the tour, and that the plan doesn't pick up there.
- **Late exits.** They're exactly those after their deadline, or over a day after the item turned up
  on a later visit, unless they're cleared.
- **Crossings whose day has passed.** The items reported on each are exactly those that lack an entry
  by the rules above, including the one for write-offs.
- **The itinerary.** Every crossing from today on is refused exactly if its carnet will have expired.
  Otherwise it moves each item on it, and reports just those that won't be at its start. But it skips
  one that's already at its destination or entered it today, one that has got past it, and one that's
  off the tour. It has nothing to carry just if they're all off the tour. The items that the plan moves
  and leaves abroad are reported, and no others.
- **Today's crossings.** An item's crossings are matched, in order, with its stamps from where it
  last turned up before today. Each takes the next arrival by that route, or none if the item is at
  the destination already. The item has got past exactly those up to the last that it arrived by, or
  whose destination it has been stamped out of today without turning up anywhere else. It has been
  at the destination of each one that lists it, and none is a later day's.
- **Forms.** There's a stock for every carnet and kind. What's unused is the latest count up to today,
  less the entries and exits since, and never below 0. Each crossing that moves an item needs an entry
  form, and an exit form unless all that it moves are already stamped out of its start. A kind is said
  to run out just if more are needed than are unused, on the date of the first crossing that finds
  none. The counts that are set aside are exactly those dated after today.
- **"All clear"** is given only if no item is flagged, overdue or due to leave too late, no stamp is
  missing, late or in the future, no crossing whose day has passed lacks an entry, no crossing is
  refused, every item is at each border that it has to cross and ends at home or off the tour, no
  forms are short or need a recount, no count, settlement or extension is dated after today, and every
  settlement and extension has applied to each of its items (src/all_clear.stet). A fault that's settled
  doesn't count. The printed report ends with those words just if that's the verdict. A stamp is only
  known to be missing if another stamp or the plan shows it, so a whole trip that was neither planned
  nor entered isn't noticed.

The claims are at the top of `Report.of`. They're written in the terms of src/tally.stet,
src/forecast.stet and src/travel.stet, which share no code with what they check. Whether those terms
are the customs officer's rules can't be proved, so examples and a clerk's model (src/model.tests)
test that.

The proofs start at a `Tour`, and stop at the `Report` and its verdict. When the command prints a
report, its `run` is also proved to return 0 just if that report is all clear. These are only tested,
by examples and on generated tours:
- Reading the journal, and the command's arguments, local date and errors.
- The rest of the printed report, including its dates, figures and `!` marks, and `--item`.
- That "All clear" is given when nothing is wrong, and which items are "left behind".
- The order of the findings, that an obligation, a missing stamp, a settlement, an extension or an
  unstamped crossing is listed only once, the size of a shortage, and the expiry date shown for an item
  that ends abroad.
- That a report is always returned. Some indexes and lookups are checked at run time, and would stop
  the program if they failed.

A tour of 1,000 items, 2,000 crossings and 4,000 stamps takes about two seconds, and 900 MB. With 2,000
settlements or 1,500 extensions of every item, it takes up to 1.4 GB. Each `cleared` looks through the
item's earlier visits, so if all 2,000 find nothing to settle, it takes about 15 seconds.
