// Sets the forms that each carnet has left against those that the itinerary needs.
import time { Date }
import ./itinerary { Leg }
import ./tour { Country, Form, FormCount, Stamp, Tour }

// One kind of form in one carnet.
pub data Stock {
  carnet: Text,
  form: Form,
  unused: Int,
  needed: Int,
  // The date of the first crossing that will have no form, if there aren't enough.
  runs_out: Date?,
  // More has been stamped than the last count allows, so that count is wrong.
  needs_recount: Bool,
}

pub fn Stock.shortage(self) -> Int { max(@needed - @unused, 0) }

// Returns the stock of every kind of form in every carnet. `stamps` are those up to today.
pub fn stocks(tour: Tour, stamps: [Stamp], legs: [Leg], today: Date) -> List<Stock> {
  var found = List<Stock>()
  for name, carnet in tour.carnets {
    for form in Form.all {
      count = latest_count(tour.form_counts, name, form, today)
      found.push(Stock.of(name, carnet.home, form, count, stamps, legs))
    }
  }

  found
}

// Of two counts on one day, the one that was entered later wins.
fn latest_count(counts: [FormCount], carnet: Str, form: Form, today: Date) -> FormCount? {
  counts
    .filter(count => count.carnet == carnet and count.form == form and count.date <= today)
    .sorted_by(count => count.date)
    .last()
}

// Forms that were never counted are taken not to be there.
fn Stock.of(
  carnet: Str,
  home: Country,
  form: Form,
  count: FormCount?,
  stamps: [Stamp],
  legs: [Leg],
) -> Stock {
  claim result.needed == legs.count(leg => needs(leg, carnet, home, form))
  claim (result.runs_out is not none) == (result.needed > result.unused)

  // If there's said to be enough, the count covers what's been stamped since and what's to come.
  claim if result.needed > 0 and result.runs_out is none {
    count is some(counted) and result.needed + used_since(counted, home, stamps) <= counted.unused
  }

  // Nor is a shortage reported when the count does cover them.
  claim if count is some(counted) and result.runs_out is not none {
    result.needed + used_since(counted, home, stamps) > counted.unused
  }

  balance = if count is some(counted) {
    counted.unused - used_since(counted, home, stamps)
  } else {
    0
  }

  unused = max(balance, 0)
  dates = legs.filter(leg => needs(leg, carnet, home, form)).map(leg => leg.crossing.date)
  Stock {
    carnet,
    form,
    unused,
    needed: dates.size,
    runs_out: dates.get(unused),
    needs_recount: balance < 0,
  }
}

fn used_since(count: FormCount, home: Country, stamps: [Stamp]) -> Size {
  stamps.count(stamp => {
    stamp.carnet == count.carnet
      and stamp.date >= count.date
      and form_for(stamp.direction is :entry(_), stamp.country == home) == count.form
  })
}

fn needs(leg: Leg, carnet: Str, home: Country, form: Form) -> Bool {
  leg.crossing.carnet == carnet
    and ((leg.needs_exit_stamp and form_for(false, leg.crossing.from == home) == form)
      or (leg.needs_entry_stamp and form_for(true, leg.crossing.to == home) == form))
}

table form_for(is_entry: Bool, is_at_home: Bool) -> Form {
  false | true  => :exportation
  true  | false => :importation
  false | false => :reexportation
  true  | true  => :reimportation
}
