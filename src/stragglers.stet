// Finds the items that are still in a country after the tour has moved on.
import ./history { History, ItemHistory }
import ./tour { Country }

// Returns the positions of the entry stamps whose remaining items have been left behind. Each is
// judged by the rest of its stamp, and also by all that have been in the country since, because an
// item that flew ahead has a stamp to itself. Both go by each item's latest visit to the country.
pub fn entries_left_behind(past: History) -> Set<Size> {
  var entries = Set<Size>(), in_country = Map<Country, Set<Text>>()
  for found in past.items {
    for owed in found.obligations.filter(owed => owed.seen_next is none) {
      entries.add(owed.entry)
      in_country.get_or_insert(past.stamps[owed.entry].country, Set()).add(found.item)
    }
  }

  var left_behind = Set<Size>()
  for country, present in in_country {
    var departures = Map<Text, Size>()
    for found in past.items {
      if gone_at(found, country) is some(at) { departures[found.item] = at }
    }

    for entry in entries {
      stamp = past.stamps[entry]
      if stamp.country != country { continue }
      gone = stamp.items.count(item => departures.has(item))
      still_there = stamp.items.count(item => present.has(item))
      gone_since = departures.count((_, at) => at > entry)
      if gone > still_there or gone_since > present.size { left_behind.add(entry) }
    }
  }

  left_behind
}

// Returns the position of the first stamp to show that the item's last visit to a foreign country
// was over, or none if it's still there, never went or had that visit closed by a write-off.
fn gone_at(found: ItemHistory, country: Country) -> Size? {
  if country == found.home { return none }
  at = try found.visits.find_last_where(visit => visit.country == country)

  // Such a visit says nothing about whether the tour has moved on.
  if found.visits[at].is_closed_by_write_off() { return none }
  exit = found.visits[at].exit
  next = found.visits.get(at + 1) else return exit
  seen = next.first_stamp()
  min(seen, exit else seen)
}
