# Touring Instrument Customs Trail

This program checks an orchestra's customs paperwork while it's on tour. The instruments and cases
travel on a *carnet*, a customs document that lets the goods listed on it enter a country free of duty,
as long as they leave again in time. At each border, an officer stamps them out or in, and uses up one
of the carnet's forms. An item that misses an exit stamp is still officially inside that country, and
customs can ask for the duty on it.

The stage manager writes the items, the unused forms, the stamps and the planned crossings in a text
file, called the *journal*. The program then reports the items that are still officially inside a
country, missing stamps, departure deadlines, crossings that an expired carnet rules out, and any
shortage of forms. It's a library, with a small command.

## A first report
This orchestra has played in the EU and gone on to Japan, but the piccolo was left off the exit from the
EU. Save its journal as `japan.tour`, in this folder:

```text
carnet A home GB expires 2027-12-31
items A: cello, harp, piccolo
forms 2027-03-01 A: export 1, import 2, reexport 2, reimport 1
exit  2027-03-01 A GB: all
entry 2027-03-01 A EU: all
exit  2027-03-08 A EU: all except piccolo
entry 2027-03-09 A JP until 2027-03-19: all
plan  2027-03-18 A JP to GB: all
```

Build the command, and ask for the report as of 10 March:

```sh
stet release -o out/customs
out/customs japan.tour --today 2027-03-10
```

It prints this:

```text
Customs report for 2027-03-10

Open obligations
  JP since 2027-03-09 on carnet A, leave by 2027-03-19: leaves on 2027-03-18
    cello, harp, piccolo
! EU since 2027-03-01 on carnet A, leave by 2027-12-31: no exit stamp, but seen in JP on 2027-03-09
    piccolo

Missing stamps
! Exit from EU, before being seen in JP on 2027-03-09
    piccolo

Itinerary
  2027-03-18 JP to GB on carnet A: allowed

Forms
  A reexport: 1 unused, 1 needed
  A reimport: 1 unused, 1 needed

Lines marked ! need attention.
```

Each finding has its items on the line below it. An *open obligation* is an entry abroad that still
needs its exit. The one in Japan is on course, but the piccolo's in the EU is marked `!`, because the
piccolo has since been seen elsewhere. Once customs has accepted that it left, add the line
`cleared 2027-03-10 A EU ref C-17: piccolo`, and the report ends with "All clear".

Add `--item piccolo` to print one item's entries and exits in place of the report. Without `--today`,
the command uses the local date. A journal named `-` is standard input. The exit code is 0 if all is
clear (or with `--item`), 1 if anything needs attention, and 2 if there's no report, as for a line that
can't be read. There's also [a longer journal](examples/spring.tour), with
[its report](examples/spring.report).

## The journal
Each line is one fact, and a line that begins with `#` is a comment.

| Line | What it says |
|-|-|
| `carnet GB-27 home GB expires 2027-03-31` | There's a carnet, good through that day. |
| `carnet GB-28 home GB expires 2028-03-31 replaces GB-27` | It replaces one on an earlier line, with the same home. The old one can still be used. |
| `items GB-27: cello, cello case, harp` | Its items, on as many lines as you like, after its own. |
| `forms 2027-03-01 GB-27: export 1, import 4, reexport 4, reimport 1` | Its unused forms at the start of that day. Stamps from then on are taken off. |
| `exit 2027-03-01 GB-27 GB: all` | An exit stamp. |
| `entry 2027-03-02 GB-27 JP until 2027-03-19: all except harp` | An entry stamp. `until` is the officer's last day for leaving, if there is one. |
| `plan 2027-03-15 GB-27 JP to US: cello, cello case` | A planned crossing. |
| `cleared 2027-03-20 GB-27 EU ref C-17: piccolo` | Customs has accepted a visit's faulty stamps. `ref` is their reference, in one word. |
| `writeoff 2027-03-25 GB-27 JP ref D-9: violin` | The item is sold, lost or stolen, and any duty is paid. |
| `extended 2027-03-17 GB-27 JP until 2027-03-24 ref E-4: harp` | The officer has amended the last day for leaving. `until` can't be before the line's own date. |

Stamps and crossings count by date, and those of one day in the order written. A stamp or a form count
that's dated after today isn't used, and needs attention, so date a count today if the tour hasn't
begun. A country is a two-letter code, and a customs union is one country, such as EU.

An item *turns up* in a country when it's stamped in there, or is stamped out with no entry to close.
That begins a *visit*. An entry abroad is *flagged* if it's still open when the item next turns up.

Each stamp takes one form: `export` to leave home, `import` to enter another country, `reexport` to
leave it and `reimport` to come home. A planned crossing is refused if its carnet will have expired, and
it then moves nothing and takes no forms.

A flight east over the date line lands on the day before it left. So an entry dated the day before a
count is also taken off it if, for any of its items, the visit just before that entry is closed by an
exit dated the day of the count. That includes leaving home and coming home.

A name may be on two carnets only if one replaces the other, directly or through a chain, and it's
then one item. Otherwise the line that lists it again is refused.

Once a crossing's day has passed, each item on it needs an entry to the destination, on any carnet,
dated that day or the next. It needs none if the stamps before that day leave it there, not stamped
out, and being at home counts. But that's no excuse on the way back: when a crossing of the same date,
written earlier, starts from there and lists the item, on any carnet. An item that lacks its entry is
reported until the stamp is entered, the plan is corrected or a write-off excuses it.

[NOTES.md](NOTES.md) has the finer rules, such as when an item is "left behind".

## Settlements
A settlement records that customs has closed a matter, so that it no longer needs attention.
`cleared` and `writeoff` take their places among the stamps, and are judged for each item on what
comes before them. They concern only visits to their country, which may be home, and abroad only those
on their carnet. They take no form and move nothing. No later exit closes an entry that they've closed.

**`cleared`** settles the item's earliest visit, not yet cleared, that has a late exit, lacks its
entry, or is still open though the item has turned up since. That visit is closed, and those findings
and its flag go. It doesn't excuse a missing entry to the next country, or an unstamped crossing.

**`writeoff`** applies if that's where the item last turned up, stamped out or not, and it isn't off
the tour already. It closes that visit if it's open, even overdue. The item is then off the tour until
it turns up again.
- It owes no next entry, and the remaining crossings skip it. One that lists only such items takes no
  forms and, unless it's refused, reads `nothing to carry`.
- Passed crossings need no entry for it, if they're dated after the day when it turned up there, and
  before any day when it turns up again. So if it's written off on a day trip, take it off the way back.
- Its other findings stay until they're cleared.

The report lists each settlement. One needs attention if it's dated after today, and so isn't used,
or if it found nothing to settle for an item. `--item` shows a settlement in place of the `MISSING` or
`(still there)` that it settled.

## Extensions
An extension records that the officer has changed the last day for leaving.
`extended` takes its place among the stamps as a settlement does, and is judged for each item on what
comes before it. It applies if the item last turned up in that country, abroad and on that carnet, and
that visit is still open, even overdue. `until` then becomes that visit's deadline, for open obligations
and for late exits. The last extension to apply counts, even if its `until` is sooner. But **no deadline
is later than the carnet's expiry,** whatever date the extension has.

The report lists it among the settlements, with the date that the officer wrote. If that's after the
expiry, the line adds `but the carnet expires on` and that day. An extension needs attention only if
it's dated after today, and so isn't used, or if it found nothing to extend for an item. It takes no
form, closes nothing and moves nothing, and `--item` doesn't show it.

## Limits
The program knows only what the journal says. **"All clear" can still be given** in these cases:
- A trip was neither planned nor stamped.
- A planned crossing wasn't stamped, even a way back, but another entered the same country that day or
  the next. One entry can answer for two crossings.
- A day trip back follows a night crossing that got both its stamps after midnight, and the plan lacks
  that crossing, or an earlier one out of the country where it landed. The trip is then taken as made.
  So keep the passed crossings in the journal, and keep them true.
- An item was stamped out long ago and never in, and its next crossing starts from there. There's no
  limit in days, as freight may go by sea.

**Dates** can mislead it:
- A crossing whose day has passed takes no forms, even while it's under way. So between midnight and a
  night crossing's entry, the report says that too few are needed.
- Sea freight that's dated by its arrival can read "leaves too late". A crossing of several days should
  be dated by its arrival, but that date is also taken for its departure.
- The rule for the date line can count one unused form too few, as when the exit was only paperwork
  catching up. A count on a later day puts that right.
- If the dates put an item's visits in the wrong order, as a stop just before the date line can, it's
  taken to be in the wrong country. `cleared` can then end its obligation where it really is.

**Some lines** do more or less than you might expect:
- `all` includes items that are listed on later lines. So an item that's added in mid-tour is put on
  every earlier line that says `all` for its carnet, unless you change those to `all except` that item.
- `all` on a stamp still includes an item that's written off, and can bring it back. So write
  `all except violin` from then on.
- You can't pick the visit for `cleared`, so a later one can't be cleared before an earlier one.
- A `cleared` line that's pasted twice clears two visits, if two are at fault, though it has the same
  date and reference.
- An extension doesn't excuse "left behind". If most of the freight goes on, the rest needs attention
  until it leaves, even if it's extended and will leave in time.
- A move to a replacement carnet abroad can't be planned ahead. When it happens, enter an exit on the
  old carnet and an entry on the new.
- There are no transit forms. Passing through a country is an entry and an exit.

**A very large tour** needs a lot of memory. One of 1,000 items, 2,000 crossings and 4,000 stamps takes
about a second, and 900 MB. With 2,000 settlements or 1,500 extensions of every item, it takes up to two
seconds and 1.4 GB. Each `cleared` looks through the item's earlier visits, so if all 2,000 find nothing
to settle, it can take half a minute.

## The library
Add it to a program with `stet add DIR orchestra/customs`. [customs.stet](customs.stet) lists what it
offers. Fill in a `Tour` (src/tour.stet), or read one with `customs.parse_journal`, and ask for its
`Report` (src/report.stet). Only the command reads a file or the clock. A settlement is added as a
`Stamp` whose direction is `:settlement(:cleared, "C-17")` or `:settlement(:written_off, "D-9")`.
An extension's is `:extension(until, "E-4")`, and the report has it in `settlements` or
`future_settlements`.

```stet
import orchestra/customs { Report, Stamp, Tour }
import time { Date }

fn main() {
  today = Date.of(2027, 3, 9) else panic("that's a date")
  var tour = Tour.new()
  tour.add_carnet("GB-27", "GB", Date.of(2027, 12, 31) else panic("that's a date"))
  tour.add_item("GB-27", "cello")

  items = tour.carnet("GB-27").items
  tour.add_stamp(Stamp { date: today, carnet: "GB-27", country: "JP", direction: :entry(none), items })
  for open in Report.of(tour, today).open_entries {
    Console.print("{open.obligation.item} must leave {open.country} by {open.obligation.deadline}")
  }
}
```

## What's proved, and what's tested
These are proved of every report, for any tour and any day. The proofs go by the stamps and the plan,
and not by where the items really are, so the [limits](#limits) above still apply.
- **What's entered.** A `Tour` accepts every valid stamp, settlement, extension, crossing and count,
  keeps it unchanged, and refuses any other. The report follows every item that they list.
- **Dates.** Stamps, settlements, extensions and the remaining crossings count by date, and those of one
  day in the order entered. A stamp, settlement, extension or count is set aside just if it's dated
  after today.
- **Shared names.** A carnet can only replace an earlier one with the same home. Two carnets can share a
  name just if one replaces the other, directly or through a chain.
- **Pairing.** An exit closes only the items listed on it. For each, it closes the latest entry that's
  open in that country and, abroad, on that carnet. No entry is closed twice, by exits or settlements.
- **Settlements and extensions.** Each applies only to the items that it lists, and to the one visit
  that the rules above give it. The report says exactly which items it did and didn't apply to.
  `cleared` never ends an obligation unless the item has turned up on a later visit.
- **Open obligations.** They're exactly the entries abroad that no exit or settlement has closed. One is
  flagged just if the item has turned up since, and the flag says where and when it first did.
- **Deadlines.** A visit's deadline is the officer's date or the carnet's expiry, whichever is earlier.
  The officer's date comes from the visit's last extension, or else from its entry.
- **Planned departures.** An obligation is given a date for leaving just if it isn't flagged, and the
  next crossing that moves the item takes it out of that country, on that carnet.
- **Missing stamps.** Exactly these are reported, unless they're settled:
  - an entry, if an exit had none to close;
  - an exit, if an entry is still open though the item has turned up since;
  - the next entry of an item that's stamped out, unless its next crossing starts from that country.
- **Late exits.** An exit is reported just if it's after its deadline, or over a day after the item
  turned up on a later visit, and it isn't cleared.
- **Crossings whose day has passed.** Each reports exactly the items that lack an entry, by the rules
  under [The journal](#the-journal) and for write-offs.
- **The itinerary.** A crossing from today on is refused just if its carnet will have expired. Otherwise
  it moves its items, and reports exactly those that won't be at its start, on its carnet. It skips an
  item just if that's off the tour or has made the crossing already. It has nothing to carry just if
  they're all off the tour. The items that the plan moves and leaves abroad are reported, and no others.
- **Crossings already made.** An item has made a crossing if it will already be at the destination.
  Today's crossings are also matched with its stamps, by the rules in [NOTES.md](NOTES.md), so a day trip
  that's over isn't expected again. That never puts it past a crossing to somewhere it hasn't been.
- **Forms.** For each carnet and kind, what's unused is the latest count, less the entries and exits
  from that day on and the entries that the date-line rule adds, and never below 0. A crossing that moves
  anything needs an entry form. It needs an exit form too, unless all that it moves are stamped out
  already. A shortage is reported just if more are needed than are unused, from the first crossing that
  finds none.
- **"All clear"** is given only if all of these hold, leaving aside faults that are settled:
  - No item is flagged, overdue or due to leave too late.
  - No stamp is missing or late, and no crossing whose day has passed lacks an entry, the way back
    included.
  - No crossing is refused, and every item will be at each border that it has to cross.
  - Every item ends at home or off the tour.
  - No forms are short or need a recount.
  - Nothing is set aside for its date, and every settlement and extension applied to all its items.

  The printed report ends with those words, and the command returns 0, just if that's the verdict.

These are only tested, by examples and on generated tours:
- Reading the journal, including which items `all` stands for.
- That the rules for today's crossings and for the date line give the forms that a tour really needs
  and has left, after a night crossing too.
- The command's arguments, local date and errors.
- The rest of the printed report, including its dates, figures and `!` marks, and `--item`.
- Which items are "left behind" when the tour moves on, and that "All clear" is given when nothing is
  wrong.
- The order of the findings, and that an obligation, a missing stamp, a settlement, an extension or an
  unstamped crossing is listed only once.
- The size of a shortage, and the expiry date shown for an item that ends abroad.
- That there's always a report. Some indexes and lookups are checked at run time, and would stop the
  program if they failed.

## For the next programmer
`Report.of`, in src/report.stet, calls all the rest. src/trail.stet pairs an item's stamps into visits,
and other modules read those through its `Trail`. `.ci/run` runs the proofs and all the tests.

The claims are at the top of `Report.of`, and in src/tour.stet and src/all_clear.stet. They state the
rules in src/tally.stet, src/forecast.stet and src/travel.stet, which share no code with what they check.
That those are the customs officer's rules can't be proved, so examples and a clerk's model
(src/model.tests) test it. A claim that's marked as a *second check* overlaps another on purpose, to
catch a slip in those rules.

Most tests are beside the module that they're about, and so are the command's examples on that subject.
Settlements and extensions have files of their own. On generated tours, src/model.tests compares reports
with the clerk's, src/round_trips.tests follows faultless tours, and src/properties.tests checks what
needs no model.
