# Touring Instrument Customs Trail

Replays the border stamps on an orchestra's carnets, and checks the rest of the tour. It reports
items that are still officially inside a country, missing stamps, departure deadlines, crossings
that an expired carnet rules out, and any shortage of forms. It's a library, with a small command.

    stet release -o out/customs
    out/customs examples/spring.tour --today 2027-03-16
    out/customs examples/spring.tour --today 2027-03-16 --item piccolo

The first run prints [this report](examples/spring.report) on [this journal](examples/spring.tour),
and the second prints one item's entries and exits. Without `--today`, it uses the local date. A
journal named `-` is standard input. The exit code is 0 if all is clear (or with `--item`), 1 if
anything needs attention, and 2 if there's no report, as for a line that can't be read.

## The journal
Each line is one fact, and a line that begins with `#` is a comment.

| Line | What it says |
|-|-|
| `carnet GB-27 home GB expires 2027-03-31` | There's a carnet, good through that day. |
| `items GB-27: cello, cello case, harp` | Its items, on as many lines as you like, after its own. |
| `forms 2027-03-01 GB-27: export 1, import 4, reexport 4, reimport 1` | Its unused forms at the start of that day. Stamps from then on are taken off. |
| `exit 2027-03-01 GB-27 GB: all` | An exit stamp. |
| `entry 2027-03-02 GB-27 JP until 2027-03-19: all except harp` | An entry stamp. `until` is the officer's last day for leaving, if there is one. |
| `plan 2027-03-15 GB-27 JP to US: cello, cello case` | A planned crossing. |

Stamps and crossings count by date, and those of one day in the order written. A country is a
two-letter code, and a customs union is one country, such as EU. Each stamp takes one form: `export`
to leave home, `import` to enter another country, `reexport` to leave it and `reimport` to come home.
[NOTES.md](NOTES.md) has the finer rules.

## The library
Fill in a `Tour` (src/tour.stet), or read one with `journal.parse`, and ask for its `Report`
(src/report.stet). Nothing but src/main.stet reads a file or the clock.

```stet
import time { Date }
import /src/report { Report }
import /src/tour { Stamp, Tour }

fn main() {
  today = Date.of(2027, 3, 9) else panic("that's a date")
  var tour = Tour.new()
  tour.add_carnet("GB-27", "GB", Date.of(2027, 12, 31) else panic("that's a date"))
  tour.add_item("GB-27", "cello")

  items = tour.carnet("GB-27").items
  tour.add_stamp(Stamp { date: today, carnet: "GB-27", country: "JP", direction: :entry(none), items })
  for open in Report.of(tour, today).open_entries {
    Console.print("{open.obligation.item} must leave {open.country} by {open.obligation.deadline}")
  }
}
```

## What's proved, and what's tested
These are proved for every `Tour` on which a report is returned:
- An exit closes only items that are listed on it. Each is closed against one earlier entry, the
  latest that's open in that country and, abroad, on that carnet. No entry is closed twice, and an
  exit closes nothing only if there was nothing for it to close.
- If an item was stamped into a foreign country, and has no later exit there on that carnet, that
  entry is among the report's open obligations. It's flagged if the item has entered anywhere since.
- An obligation's deadline is the earlier of the officer's date and the carnet's expiry.
- Every crossing from today on is checked, and is refused exactly if its carnet will have expired.
- A kind of form that the plan needs is said to run out exactly if it needs more than the count,
  less those stamped since. Which count applies, and which forms a stamp or a crossing takes, is
  only tested.

The rest is only tested, by examples and on generated tours: the order of one day's stamps, the
remaining open obligations and flags (such as an entry that a later visit's exit passed over), that
nothing else is listed as open, missing stamps, late exits, where the plan takes each item, the
"all clear", reading the journal and printing the report.

A tour of 1,000 items and 4,000 stamps takes about a second, and 650 MB.
