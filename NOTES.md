# Notes

## Open questions about the spec
- **Which entry does an exit close, if an item has two open in one country?** The latest, on the
  same carnet. The visit that lacks its exit stamp stays flagged.
- **What if an exit is stamped after the item was seen in the next country?** It's taken as
  paperwork catching up: it closes the old entry, and doesn't move the item. A day's difference is
  normal across the date line. Any more is reported as a late exit. So an exit from a country where
  an older entry is still open, home included, doesn't flag the country that the item is in.
  The alternative is to take it as a return, which flags that country and misses two more stamps.
- **Should that day's grace apply at every border?** It does, as the program knows no geography. So
  an entry to CH on the 5th, and then an exit from EU on the 6th, can be all clear. The alternative
  is to report every such exit as late, even on a flight from JP to US.
- **How long may an item be between borders?** Until its next planned crossing from the country that
  it left, as freight may go by sea. So a cello that flew ahead, and whose entry wasn't entered,
  isn't reported until the rest have crossed. The alternative is a limit of some days.
- **When has "the tour moved on"?** When most of an item's company has: see "left behind" below.
- **Are "unused forms" those at the start of the tour, or those left now?** Either. A count has a
  date, and the stamps from that day on are taken off it.
- **Is a carnet good on its expiry date?** Yes, through the end of that day.

## Rules that must always hold
1. An exit closes only the items listed on it.
2. Each of those is closed against exactly one earlier entry, in that country and on that carnet.
   If there's none, the entry stamp is reported as missing.
3. An item that was stamped into a country stays on the report until it's stamped out. If it turns
   up somewhere else first, it's flagged in the old country.
4. A planned crossing is refused if its carnet will have expired, and for no other reason.
5. We're never told that we have longer to leave than the entry stamp or the carnet allows.
6. We're never told that there are enough forms when the itinerary needs more than are left.
7. We're never told "All clear" while an item is flagged, overdue or due to leave too late, a stamp
   is missing, a crossing is refused, or forms are short.
8. We're never told "All clear" while an item lacks the stamp for a crossing whose day has passed,
   or a form count is being ignored for its date.
9. One name on two carnets is never taken for one item unless one carnet replaces the other.
10. An item has got past one of today's crossings only if it has been at that destination.

## Other rules
- Items are told apart by their exact names. Two carnets that both replace a third don't replace each
  other, so they can't share a name.
- Being at home is no obligation, and any carnet's exit will do there. A missing stamp at home is
  still reported.
- A second entry to the same country, or an exit on another carnet, flags the earlier entry too. To
  move to a replacement carnet abroad, enter an exit on the old one and an entry on the new. That
  can't be planned ahead.
- There are no transit forms. Passing through a country is an entry and an exit.
- A real stamp is never refused for its carnet's expiry. An exit after the deadline closes its
  entry, and stays on the report as a late exit.
- Stamps dated after today aren't counted, and are listed as a problem.
- Nor is a form count that's dated after today used, so before a tour, date it today. It needs
  attention, and comes first under Forms, once for each carnet and date, in the order written.
- Crossings that lack a stamp come first under Itinerary, by date and then as written, even if the
  carnet had expired. They move nothing, take no forms and change no other finding.
- An item is "left behind" if more than half of those on its entry stamp have moved on, or if
  more than half of the visiting items that have been in that country with it are now elsewhere.
  That needs attention even if its own departure is planned.
- An item that's stamped out, and not yet in, is missing a stamp unless its next planned crossing
  is from the country that it left. So date a crossing of several days by its arrival.
- A crossing skips items that are already at its destination, or that entered it today and went on.
- Today's crossings are matched, in order, with the borders that each item has crossed today, so a
  day trip that's over isn't expected again. An item that began the day at a crossing's destination
  is taken to have flown ahead, once it has gone on as planned.
- An item that won't be at a crossing's start, on its carnet, is reported there, and is then
  assumed to have caught up. That crossing doesn't close its entry.
- A refused crossing moves nothing and takes no forms. A shortage of forms refuses nothing.
- A kind of form that was never counted has none unused. If more have been stamped than the count
  allows, the report asks for a recount.
- An itinerary that leaves an item abroad needs attention.
- A journal's lines end in LF or CR LF. One with another line break inside it, such as a bare CR or
  U+2028, is refused, even as a comment.
