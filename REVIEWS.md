# Reviews

## 2027-01-07, at b0d1e48
I found one bug, a false alarm. Every "All clear" that I thought wrong comes from a limit that's
written down, and those are listed below for the owner.

### What I tried
- 2,500 random tours with faultless stamps, split loads and several crossings a day, each reported
  after every stamp. The forms always came out exact, and nothing but "left behind" was ever marked.
- 10,000 random journals of stamps, plans, settlements and extensions on two carnets. None panicked.
  The exit code, the `!` marks and `--item` always agreed, and CR LF changed nothing.
- By hand: the date line, replacement carnets, repeated lines, odd names, dates and counts, a journal
  twice over or through a link, the report as a journal, a full disk, time zones, and README.md's
  example from another program.
- 1,000 items, with 120,000 lines of one item each, or with 2,000 crossings that lack all their entries
  or all their exits: 3 to 5 seconds, and up to 1.8 GB. README.md's slow case, 2,000 `cleared` lines
  that find nothing, took 28 seconds.

### Bug: an item is "left behind by the rest" while the rest are in the country with it
The timpani stay in the EU during a concert in Switzerland, and the others come back:

    carnet A home GB expires 2027-12-31
    items A: cello, harp, timpani
    forms 2027-03-01 A: export 1, import 4, reexport 4, reimport 1
    exit 2027-03-01 A GB: all
    entry 2027-03-01 A EU: all
    exit 2027-03-05 A EU: cello, harp
    entry 2027-03-05 A CH: cello, harp
    exit 2027-03-06 A CH: cello, harp
    entry 2027-03-06 A EU: cello, harp
    plan 2027-03-20 A EU to GB: all

**The right answer** with `--today 2027-03-10` is "All clear", and exit code 0. Every item is in the EU,
every stamp is there, and they all go home together in time. SPEC.md asks for items that are still
inside "after the tour has moved on", and NOTES.md needs more than half to "have gone". None is gone.

**The program** exits with 1, and prints:

    ! EU since 2027-03-01 on carnet A, leave by 2027-12-31: left behind by the rest, and leaves on 2027-03-20
        timpani

`cleared` finds nothing to settle, so the mark stays while the timpani do. If the first entry is split
into two lines, one for the timpani and one for the others, the same tour is "All clear".

It also happens when nothing has left the country. Keep the first five lines, and move the cello and
the harp to a replacement carnet, as NOTES.md says to. The timpani get the same line:

    carnet B home GB expires 2028-12-31 replaces A
    items B: cello, harp
    forms 2027-03-01 B: import 1, reexport 1, reimport 1
    exit 2027-03-05 A EU: cello, harp
    entry 2027-03-05 B EU: cello, harp
    plan 2027-03-20 A EU to GB: timpani
    plan 2027-03-20 B EU to GB: all

### For the owner to decide
Each of these follows a rule or a limit in README.md or NOTES.md, and could still hurt. I ran them all.

1. **A stop just before the date line puts the items in the wrong country.** They enter and leave NZ on
   the 16th, and land in the US on the 15th, all correctly stamped. Stamps count by date, so the report
   says that the US exit is missing, and that they were last seen leaving NZ. If the US flag is then
   `cleared`, the obligation and its deadline vanish while they're still there, against the point of
   rule 12. If it isn't, their real exit from the US is called late.
2. **An extension past the carnet's expiry is shown unmarked** (the open question in NOTES.md). With a
   carnet that expires on 2027-12-31, Settlements says `extended to 2028-01-31`, in a report that's all
   clear. The deadline is right, but nothing says that the longer date can't be relied on.
3. **A whole planned day trip can go unstamped, and be "All clear".** Plan EU to CH and back on both the
   4th and the 5th, and stamp only the 5th. Its entry answers for both days.
4. **So can the way back from a day trip.** Stamp only EU to CH, and plan another crossing to CH later.
   That reads `already there`, and takes no forms, and the items have no obligation in the EU.
5. **An item in transit is nowhere on the report, for any length of time.** A harp that was stamped out of
   the EU in March, and never in, is "All clear" in November if its next crossing is from the EU.
6. **A `cleared` line that's pasted twice clears two visits,** with the same date and reference. With
   two unstamped exits from the EU, one certificate then gives "All clear". And a single line that was
   meant for the later visit clears the earlier, though the later one does stay flagged.
7. **`all` on an entry brings back a stolen item without a word.** After a write-off of the cello in the
   EU, `exit … EU: all except cello` and `entry … US: all` put it in the US, and that's "All clear".
8. **An extension doesn't excuse "left behind".** If most of the freight goes on, the cases that the
   typhoon holds need attention until they leave, though they're extended and will leave in time.

## 2027-01-07, a second review, at cafdf8f
I found two bugs. In each, a correctly stamped tour is "All clear" though it's short of forms, against
rules 6 and 7 in NOTES.md.

### What I tried
- 3,000 random tours with overnight and four-day crossings, each reported after every stamp, against
  the forms that were really still to be used. Of 31,256 reports, 140 needed too few, all on tours with
  the pattern of bug 1. The others were exact, and all clear.
- The same tours with one item left off one, two or three stamps, 15,000 times. One or three were always
  noticed, and the wrong item was never blamed. Two went unnoticed 79 times in 6,000, only on tours that
  go back to a country within a day (points 3 and 4 above, and point 1 below).
- By hand: a recount in mid-tour, a report in mid-flight, sea freight against a deadline, a change to an
  item list, an extension written after its exit, and a write-off beside a passed crossing.
- The library from another program: an empty tour, the years 1 and 9999, the largest count, and names
  that no journal can hold, such as one with "All clear." on a line of its own. Nothing went wrong.
- Many carnets. With 60 crossings each, 120 took 0.1 seconds, and 1,000 took 7. A chain of 100
  replacements, each of 1,000 items, took 0.2.

### Bug 1: after an overnight crossing, a day trip back is taken as made before it has begun
The night ferry from Denmark lands in Oslo on the 9th. Later that day there's a concert in Sweden, and
the orchestra returns to Oslo:

    carnet A home GB expires 2027-12-31
    items A: cello, harp
    forms 2027-03-01 A: export 1, import 2, reexport 2, reimport 1
    exit 2027-03-01 A GB: all
    entry 2027-03-01 A EU: all
    exit 2027-03-08 A EU: all
    entry 2027-03-09 A NO: all
    plan 2027-03-08 A EU to NO: all
    plan 2027-03-09 A NO to EU: all
    plan 2027-03-09 A EU to NO: all
    plan 2027-03-12 A NO to GB: all

**The right answer** with `--today 2027-03-09` is that both of the day's crossings are still to be made,
so the carnet is 2 `import` and 2 `reexport` forms short from the 9th, with exit code 1. README.md lets
a crossing land the day after its date. The items didn't fly ahead to the EU: they were stamped out of
it before the day began, and haven't left NO.

**The program** exits with 0, and prints:

    Itinerary
      2027-03-09 NO to EU on carnet A: already there
      2027-03-09 EU to NO on carnet A: already there
      2027-03-12 NO to GB on carnet A: allowed

    Forms
      A reexport: 1 unused, 1 needed
      A reimport: 1 unused, 1 needed

    All clear.

It's still "All clear" after `exit 2027-03-09 A NO: all`, with no form to enter the EU. After the entry
to the EU, it says that "no way out is planned", and that they're `already there` in NO. If the ferry's
plan is dated the 9th, or the day trip goes to a third country, both shortages are reported.

### Bug 2: a form that's used across the date line is still counted as unused
The forms are counted in Auckland on the morning of the 16th, and one `import` is left. That day's
flight lands in Honolulu on the 15th, and uses it:

    carnet A home GB expires 2027-12-31
    items A: cello, harp
    exit 2027-03-01 A GB: all
    entry 2027-03-02 A NZ: all
    forms 2027-03-16 A: import 1, reexport 3, reimport 1
    exit 2027-03-16 A NZ: all
    entry 2027-03-15 A US: all
    plan 2027-03-20 A US to CA: all
    plan 2027-03-25 A CA to GB: all

**The right answer** with `--today 2027-03-17` is that there's no `import` form for Canada, or at least
a call for a recount, with exit code 1. Every line is true, and they're in the order that they happened.

**The program** prints `A import: 1 unused, 1 needed` and "All clear", and exits with 0. If the same
count is dated the 15th, it reports the shortage.

That does follow README.md's sum, which takes off the stamps "from that day on". I count it as a bug
because it breaks rule 6, on a flight that NOTES.md expressly allows for, and nothing warns of it. It
isn't point 1 above: there's no stop before the date line, and the items are in the right country.

### For the owner to decide
I ran each of these. The first four follow a rule in NOTES.md, and could still hurt.

1. **An item can miss both its EU stamps on a day trip, and be "All clear".** On the 5th, the cello is
   left off the exit from the EU and the entry back, but is stamped in and out of CH. On the 6th, all
   leave the EU for home. That exit is taken for the 5th's paperwork, so the flag goes, though both
   crossings were planned.
2. **Sea freight "leaves too late" when it doesn't.** NOTES.md says to date a long crossing by its
   arrival, but that date is also taken for the departure. With a deadline in JP of 19 March, a ship
   that sails on the 15th and lands on 20 April gives `leaves too late, on 2027-04-20`.
3. **A shortage can vanish during an overnight flight.** From midnight until the entry is written, the
   crossing has passed and takes no form. So Forms says `import: 1 unused, 1 needed`, unmarked, when two
   are needed. Other lines do need attention.
4. **One item is "left behind by the rest" with 50 others beside it.** A cello, its case and its bow
   come a day early on their own stamp, and the cello and the case go home early. The bow is marked.
5. **Adding an item puts it on every earlier stamp that says `all`.** After `items A: oboe` at the end of
   the journal, `--item oboe` shows stamps that it never had, and it owes an exit. README.md doesn't say
   that `all` includes items on later lines.
