# Notes

## Open questions about the spec
- **Which entry does an exit close, if an item has two open in one country?** The latest, on the
  same carnet. The visit that lacks its exit stamp stays flagged.
- **What if an exit is stamped after the item was seen in the next country?** It's taken as
  paperwork catching up: it closes the old entry, and doesn't move the item. A day's difference is
  normal across the date line. Any more is reported as a late exit.
- **Are "unused forms" those at the start of the tour, or those left now?** Either. A count has a
  date, and the stamps from that day on are taken off it.
- **Is a carnet good on its expiry date?** Yes, through the end of that day.

## Rules that must always hold
1. An exit closes only the items listed on it.
2. Each of those is closed against exactly one earlier entry, in that country and on that carnet.
   If there's none, the entry stamp is reported as missing.
3. An item that was stamped into a country stays on the report until it's stamped out. If it turns
   up somewhere else first, it's flagged in the old country.
4. A planned crossing is refused if its carnet will have expired, and for no other reason.
5. We're never told that we have longer to leave than the entry stamp or the carnet allows.
6. We're never told that there are enough forms when the itinerary needs more than are left.
