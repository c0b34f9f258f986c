# Notes

## Rules that must always hold
1. An exit closes only the items listed on it.
2. Each of those is closed against exactly one earlier entry, in that country and, abroad, on that
   carnet. If there's none, the entry stamp is reported as missing, until that visit is cleared. No
   entry is ever closed twice, by exits or settlements.
3. An item that was stamped into a foreign country stays on the report until it's stamped out, or that
   visit is settled. If it turns up somewhere else first, it's flagged in the old country. While it's
   still inside, only an exit or a write-off takes it off, and being cleared never does.
4. A planned crossing is refused if its carnet will have expired, and for no other reason.
5. We're never told that we have longer to leave than the entry stamp or the carnet allows. An
   extension amends the date on the entry stamp, and never the carnet's.
6. We're never told that there are enough forms when the crossings from today on need more than are
   left, even after a flight over the date line, or after a night crossing if the passed crossings are
   in the plan. A crossing whose day has passed takes no forms, even while it's under way.
7. We're never told "All clear" while an item is flagged, overdue or due to leave too late, a stamp is
   missing, a crossing is refused, or forms are short. Nor are we while a form count, a settlement or an
   extension is dated after today, or a settlement or an extension lists an item for which it found
   nothing.
8. We're never told "All clear" while an item on a crossing whose day has passed has no entry to the
   destination on that day or the next. Only a write-off excuses it, or having begun the day there,
   which is no excuse on the way back. One entry can answer for two crossings.
9. One name on two carnets is never taken for one item unless one carnet replaces the other.
10. An item has got past one of today's crossings only if it has been at that destination.
11. A settlement or an extension applies only to the items listed on it, each for one visit at most. For
    an extension, that's the visit that the item was then on.
12. An item that's in a country now never counts as gone from it.

## Other rules
Stamps:
- An exit that's stamped after the item was seen in the next country is paperwork catching up. It
  closes the old entry, home included, and neither moves the item nor flags the country that it's in.
  The day that it's allowed for the date line applies at every border. So an entry to CH on the 5th, and
  an exit from EU on the 6th, can be all clear.
- A missing stamp at home is reported, though being there is no obligation.
- A second entry to the same country, or an exit on another carnet, flags the earlier entry too.
- A stamp, a settlement or an extension is never refused for its carnet's expiry. An exit after the
  deadline still closes its entry.
- The tour has moved on, and an item is "left behind", if more than half of those on its entry stamp
  have gone, or if more than half of the visiting items that have been in that country with it are
  now elsewhere. That needs attention even if its own departure is planned. Each item counts by its
  latest visit to that country, on any carnet. If a write-off closed that visit, the item isn't counted
  at all, but one that was stamped out before the write-off counts as gone.

Crossings:
- Crossings that lack a stamp come first under Itinerary, by date and then as written, even if the
  carnet had expired. They move nothing and change no other finding, except that they count as planned
  in telling a night crossing from flying ahead.
- A cello that flew ahead, and whose entry wasn't entered, isn't reported until the day of that crossing
  has passed.
- A crossing skips an item that entered its destination today and went on. Today's crossings are also
  matched, in order, with the borders that each item has crossed today. An item that began the day at a
  crossing's destination is taken to have flown ahead, once it has gone on as planned.
- An item didn't fly ahead if it crossed overnight from that destination straight to the crossing's
  start. The crossing is then still to be made. Overnight means that it was stamped out before today, or
  else that it's stamped in today, its last crossing of yesterday has that route, and before today it
  had left the start no more often than planned.
- An item that won't be at a crossing's start, on its carnet, is assumed to have caught up after it's
  reported there. That crossing doesn't close its entry.

Forms:
- A form count that's dated after today comes first under Forms, once for each carnet and date, in the
  order written.
- A kind of form that was never counted has none unused. If more have been stamped than the count
  allows, the report asks for a recount.

Settlements:
- For a settlement, a visit that lacks its entry is on its exit's carnet.
- An item that's written off before it first leaves home has been there all along. So it's excused from
  all passed crossings until it turns up again.
- An exit that comes after a settlement has closed its entry closes an older one. If there's none, it
  lacks its entry, and the item has then turned up again.

The journal:
- Items are told apart by their exact names. Two carnets that both replace a third don't replace each
  other, so they can't share a name.
- A reference can't hold a colon, since that begins the items.
- Lines end in LF or CR LF. One with another line break inside it, such as a bare CR or U+2028, is
  refused, even as a comment.
