# Reviews

## 2027-01-07, at b0d1e48
I found one bug, a false alarm. Every "All clear" that I thought wrong comes from a limit that's
written down, and those are listed below for the owner.

### What I tried
- 2,500 random tours with faultless stamps, split loads and several crossings a day, each reported
  after every stamp. The forms always came out exact, and nothing but "left behind" was ever marked.
- 10,000 random journals of stamps, plans, settlements and extensions on two carnets. None panicked.
  The exit code, the `!` marks and `--item` always agreed, and CR LF changed nothing.
- By hand: the date line, replacement carnets, repeated lines, odd names, dates and counts, a journal
  twice over or through a link, the report as a journal, a full disk, time zones, and README.md's
  example from another program.
- 1,000 items, with 120,000 lines of one item each, or with 2,000 crossings that lack all their entries
  or all their exits: 3 to 5 seconds, and up to 1.8 GB. README.md's slow case, 2,000 `cleared` lines
  that find nothing, took 28 seconds.

### Bug: an item is "left behind by the rest" while the rest are in the country with it
The timpani stay in the EU during a concert in Switzerland, and the others come back:

    carnet A home GB expires 2027-12-31
    items A: cello, harp, timpani
    forms 2027-03-01 A: export 1, import 4, reexport 4, reimport 1
    exit 2027-03-01 A GB: all
    entry 2027-03-01 A EU: all
    exit 2027-03-05 A EU: cello, harp
    entry 2027-03-05 A CH: cello, harp
    exit 2027-03-06 A CH: cello, harp
    entry 2027-03-06 A EU: cello, harp
    plan 2027-03-20 A EU to GB: all

**The right answer** with `--today 2027-03-10` is "All clear", and exit code 0. Every item is in the EU,
every stamp is there, and they all go home together in time. SPEC.md asks for items that are still
inside "after the tour has moved on", and NOTES.md needs more than half to "have gone". None is gone.

**The program** exits with 1, and prints:

    ! EU since 2027-03-01 on carnet A, leave by 2027-12-31: left behind by the rest, and leaves on 2027-03-20
        timpani

`cleared` finds nothing to settle, so the mark stays while the timpani do. If the first entry is split
into two lines, one for the timpani and one for the others, the same tour is "All clear".

It also happens when nothing has left the country. Keep the first five lines, and move the cello and
the harp to a replacement carnet, as NOTES.md says to. The timpani get the same line:

    carnet B home GB expires 2028-12-31 replaces A
    items B: cello, harp
    forms 2027-03-01 B: import 1, reexport 1, reimport 1
    exit 2027-03-05 A EU: cello, harp
    entry 2027-03-05 B EU: cello, harp
    plan 2027-03-20 A EU to GB: timpani
    plan 2027-03-20 B EU to GB: all

### For the owner to decide
Each of these follows a rule or a limit in README.md or NOTES.md, and could still hurt. I ran them all.

1. **A stop just before the date line puts the items in the wrong country.** They enter and leave NZ on
   the 16th, and land in the US on the 15th, all correctly stamped. Stamps count by date, so the report
   says that the US exit is missing, and that they were last seen leaving NZ. If the US flag is then
   `cleared`, the obligation and its deadline vanish while they're still there, against the point of
   rule 12. If it isn't, their real exit from the US is called late.
2. **An extension past the carnet's expiry is shown unmarked** (the open question in NOTES.md). With a
   carnet that expires on 2027-12-31, Settlements says `extended to 2028-01-31`, in a report that's all
   clear. The deadline is right, but nothing says that the longer date can't be relied on.
3. **A whole planned day trip can go unstamped, and be "All clear".** Plan EU to CH and back on both the
   4th and the 5th, and stamp only the 5th. Its entry answers for both days.
4. **So can the way back from a day trip.** Stamp only EU to CH, and plan another crossing to CH later.
   That reads `already there`, and takes no forms, and the items have no obligation in the EU.
5. **An item in transit is nowhere on the report, for any length of time.** A harp that was stamped out of
   the EU in March, and never in, is "All clear" in November if its next crossing is from the EU.
6. **A `cleared` line that's pasted twice clears two visits,** with the same date and reference. With
   two unstamped exits from the EU, one certificate then gives "All clear". And a single line that was
   meant for the later visit clears the earlier, though the later one does stay flagged.
7. **`all` on an entry brings back a stolen item without a word.** After a write-off of the cello in the
   EU, `exit … EU: all except cello` and `entry … US: all` put it in the US, and that's "All clear".
8. **An extension doesn't excuse "left behind".** If most of the freight goes on, the cases that the
   typhoon holds need attention until they leave, though they're extended and will leave in time.
