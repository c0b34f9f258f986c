// Finds the items that are still in a country after the tour has moved on.
import ./history { History, ItemHistory }
import ./tour { Country }
import ./trail { Stay }

// Returns the positions of the entry stamps whose remaining items have been left behind. Each is
// judged by the rest of its stamp, and also by all that have been in the country since, because an
// item that flew ahead has a stamp to itself.
pub fn entries_left_behind(past: History) -> Set<Size> {
  var on_entry = Map<Size, Int>(), in_country = Map<Country, Int>()
  var written_off = Map<Size, Int>()
  for found in past.items {
    for owed in found.obligations.filter(owed => owed.seen_next is none) {
      on_entry.increment(owed.entry)
      in_country.increment(past.stamps[owed.entry].country)
    }

    for stay in found.stays {
      if is_closed_by_write_off(stay) and stay.entry is some(entry) { written_off.increment(entry) }
    }
  }

  departures = Map.of(in_country.keys(), country => {
    (country, past.items.filter_map(found => gone_at(found, country)))
  })

  var left_behind = Set<Size>()
  for entry, still_there in on_entry {
    stamp = past.stamps[entry]
    gone_since = departures[stamp.country].count(at => at > entry)
    total = stamp.items.size - (written_off.get(entry) else 0)
    if still_there * 2 < total or gone_since > in_country[stamp.country] { left_behind.add(entry) }
  }

  left_behind
}

// Returns the position of the first stamp to show that the item's last visit to a foreign country
// was over, or none if it's still there, never went or had that visit closed by a write-off.
fn gone_at(found: ItemHistory, country: Country) -> Size? {
  if country == found.home { return none }
  at = try found.stays.find_last_where(stay => stay.country == country)
  if is_closed_by_write_off(found.stays[at]) { return none }
  exit = found.stays[at].exit
  next = found.stays.get(at + 1) else return exit
  seen = next.entry else next.exit else panic("every stay but the first has a stamp")
  min(seen, exit else seen)
}

// Such a visit says nothing about whether the tour has moved on.
fn is_closed_by_write_off(stay: Stay) -> Bool { stay.written_off is not none and stay.exit is none }
