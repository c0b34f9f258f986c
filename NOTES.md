# Notes

## Rules that must always hold
1. An exit closes only the items listed on it.
2. Each of those is closed against exactly one earlier entry, in that country and, abroad, on that
   carnet. If there's none, the entry stamp is reported as missing, until that visit is cleared. No
   entry is ever closed twice, by exits or settlements.
3. An item that was stamped into a foreign country stays on the report until it's stamped out, or that
   visit is settled. If it turns up somewhere else first, it's flagged in the old country. While it's
   still inside, only an exit or a write-off takes it off, and being cleared never does.
4. A planned crossing is refused if its carnet will have expired, and for no other reason.
5. We're never told that we have longer to leave than the entry stamp or the carnet allows. An
   extension amends the date on the entry stamp, and never the carnet's.
6. We're never told that there are enough forms when the crossings from today on need more than are
   left, even after a flight over the date line, or after a night crossing if the passed crossings are
   in the plan. A crossing whose day has passed takes no forms, even while it's under way.
7. We're never told "All clear" while an item is flagged, overdue or due to leave too late, a stamp is
   missing, a crossing is refused, or forms are short. Nor are we while a form count, a settlement or an
   extension is dated after today, or a settlement or an extension lists an item for which it found
   nothing.
8. We're never told "All clear" while an item on a crossing whose day has passed has no entry to the
   destination on that day or the next. Only a write-off excuses it, or having begun the day there,
   which is no excuse on the way back. One entry can answer for two crossings.
9. One name on two carnets is never taken for one item unless one carnet replaces the other.
10. An item has got past one of today's crossings only if it has been at that destination.
11. A settlement or an extension applies only to the items listed on it, each for one visit at most. For
    an extension, that's the visit that the item was then on.
12. An item that's in a country now never counts as gone from it.

## Other rules
- Items are told apart by their exact names. Two carnets that both replace a third don't replace each
  other, so they can't share a name.
- If an item has two entries open in one country, an exit closes the latest on the same carnet. The
  visit that lacks its exit stamp stays flagged.
- An exit that's stamped after the item was seen in the next country is paperwork catching up. It
  closes the old entry, home included, and neither moves the item nor flags the country that it's in.
- Such an exit is late if it's more than a day after that sighting. The day is for the date line, and
  applies at every border. So an entry to CH on the 5th, and an exit from EU on the 6th, can be all
  clear.
- Being at home is no obligation, and any carnet's exit will do there. A missing stamp at home is
  still reported.
- A second entry to the same country, or an exit on another carnet, flags the earlier entry too. To
  move to a replacement carnet abroad, enter an exit on the old one and an entry on the new. That
  can't be planned ahead.
- There are no transit forms. Passing through a country is an entry and an exit.
- A real stamp is never refused for its carnet's expiry. An exit after the deadline closes its
  entry, and stays on the report as a late exit until it's cleared.
- Stamps dated after today aren't counted, and are listed as a problem.
- A form count that's dated after today isn't used, so before a tour, date it today. It needs
  attention, and comes first under Forms, once for each carnet and date, in the order written.
- Crossings that lack a stamp come first under Itinerary, by date and then as written, even if the
  carnet had expired. They move nothing, take no forms and change no other finding, except that they
  count as planned in telling a night crossing from flying ahead.
- An item that's stamped in on a day trip, and written off there, still lacks its entry for the way
  back, as it turned up that day. Take it off that crossing.
- The tour has moved on, and an item is "left behind", if more than half of those on its entry stamp
  have gone, or if more than half of the visiting items that have been in that country with it are
  now elsewhere. That needs attention even if its own departure is planned.
- An item that's stamped out, and not yet in, is missing a stamp unless its next planned crossing
  is from the country that it left. There's no limit in days, as freight may go by sea. So date a
  crossing of several days by its arrival. A cello that flew ahead, and whose entry wasn't entered,
  isn't reported until the day of that crossing has passed.
- A crossing skips items that are already at its destination, or that entered it today and went on.
- Today's crossings are matched, in order, with the borders that each item has crossed today, so a
  day trip that's over isn't expected again. An item that began the day at a crossing's destination
  is taken to have flown ahead, once it has gone on as planned.
- An item didn't fly ahead if it crossed overnight from that destination straight to the crossing's
  start. The crossing is then still to be made. Overnight means that it was stamped out before today, or
  else that it's stamped in today, its last crossing of yesterday has that route, and before today it
  had left the start no more often than planned. So keep the passed crossings in the journal, and true.
- An item that won't be at a crossing's start, on its carnet, is reported there, and is then
  assumed to have caught up. That crossing doesn't close its entry.
- A refused crossing moves nothing and takes no forms. A shortage of forms refuses nothing.
- A kind of form that was never counted has none unused. If more have been stamped than the count
  allows, the report asks for a recount.
- An itinerary that leaves an item abroad needs attention.
- A settlement counts among the stamps, by date and then as written, and is judged for each item on
  what comes before it. It concerns visits to its country and, abroad, on its carnet. A visit that
  lacks its entry is on its exit's carnet. A settlement takes no form, and isn't a sighting.
- `cleared` settles the earliest visit, not yet cleared, that has a late exit, lacks its entry, or is
  still open though the item has turned up since. It excuses neither a missing entry to the next
  country nor an unstamped crossing.
- `writeoff` applies where the item last turned up, unless it's off the tour already, and closes that
  visit if it's open. Until the item turns up again, it owes no next entry, and crossings skip it.
  Passed crossings need no entry for it between the two days on which it turned up, excluding both.
- An item that's written off on its first stay at home has been there all along. So it's excused from
  all passed crossings until it turns up again.
- An exit can't close an entry that a settlement has closed. It closes an older one, or else it lacks
  its entry, and the item has then turned up again.
- For "left behind", each item counts by its latest visit to that country, on any carnet. If a write-off
  closed that visit, it counts neither as staying nor as gone, nor in the total. One that was stamped
  out before the write-off still counts as gone.
- An extension counts among the stamps as a settlement does. It applies if the item last turned up in
  its country, abroad and on its carnet, and that visit is still open, even overdue. The last to apply
  takes the place of the entry's `until`, even if it's sooner. It takes no form, and closes and moves
  nothing, so an item that's extended can still be "left behind".
- A settlement or an extension is never refused for its carnet's expiry. In a journal, its reference
  can't hold a colon, since that begins the items.
- A journal's lines end in LF or CR LF. One with another line break inside it, such as a bare CR or
  U+2028, is refused, even as a comment.
