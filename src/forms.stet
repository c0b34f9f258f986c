// Sets the forms that each carnet has left against those that the itinerary needs.
import time { Date }
import ./date_line
import ./forecast { Forecast }
import ./history { History }
import ./itinerary { Leg }
import ./tour { Country, Form, FormCount, Tour }

// One kind of form in one carnet.
pub data Stock {
  carnet: Text,
  form: Form,
  unused: Int,
  needed: Int,
  // The date of the first crossing that will have no form, if there aren't enough.
  runs_out: Date?,
  // More has been stamped than the last count allows, so that count is wrong.
  needs_recount: Bool,
}

pub fn Stock.shortage(self) -> Int { max(@needed - @unused, 0) }

// Returns the stock of every kind of form in every carnet.
pub fn stocks(tour: Tour, past: History, legs: [Leg], today: Date) -> List<Stock> {
  claim has_every_stock(result, tour)
  claim every stock in result { is_right(stock, tour, past, legs, today) }

  landings = date_line.landings_in(past)
  var found = List<Stock>()
  for name, carnet in tour.carnets {
    for form in Form.all {
      count = latest_count(tour.form_counts, name, form, today)
      found.push(Stock.of(name, carnet.home, form, count, past, landings, legs))
    }
  }

  found
}

// Of two counts on one day, the one that was entered later wins.
fn latest_count(counts: [FormCount], carnet: Str, form: Form, today: Date) -> FormCount? {
  claim is_count_in_force(result, counts, carnet, form, today)

  counts
    .filter(count => count.carnet == carnet and count.form == form and count.date <= today)
    .sorted_by(count => count.date)
    .last()
}

// Forms that were never counted are taken not to be there.
fn Stock.of(
  carnet: Str,
  home: Country,
  form: Form,
  count: FormCount?,
  past: History,
  landings: Set<Size>,
  legs: [Leg],
) -> Stock {
  proved require date_line.are_landings_in(landings, past)
  claim result.carnet == carnet and result.form == form
  claim is_left_of(result, count, home, past) and meets_needs(result, home, legs)

  // A second check, which goes by the count itself, since `unused` stops at 0. If there's said to
  // be enough, the count covers what's been stamped since and what's to come.
  claim if result.needed > 0 and result.runs_out is none {
    count is some(counted)
      and result.needed + used_since(counted, home, past, landings) <= counted.unused
  }

  // Nor is a shortage reported when the count does cover them.
  claim if count is some(counted) and result.runs_out is not none {
    result.needed + used_since(counted, home, past, landings) > counted.unused
  }

  balance = if count is some(counted) {
    counted.unused - used_since(counted, home, past, landings)
  } else {
    0
  }

  unused = max(balance, 0)
  dates = legs.filter(leg => needs(leg, carnet, home, form)).map(leg => leg.crossing.date)
  proof filtered_item_has_a_source(legs, unused, leg => needs(leg, carnet, home, form))
  prove every end in 0..=legs.size {
    legs[..end].count(leg => needs(leg, carnet, home, form))
      == legs[..end].sum(leg => forms_for(leg, carnet, home, form))
  }

  Stock {
    carnet,
    form,
    unused,
    needed: dates.size,
    runs_out: dates.get(unused),
    needs_recount: balance < 0,
  }
}

fn used_since(count: FormCount, home: Country, past: History, landings: Set<Size>) -> Size {
  proved require date_line.are_landings_in(landings, past)
  claim result == taken_off(count, home, past, past.stamps.size)

  var used: Size = 0
  for at, stamp in past.stamps {
    if stamp.carnet != count.carnet or not stamp.crosses_border() { continue }
    if form_for(stamp.direction is :entry(_), stamp.country == home) != count.form { continue }
    if date_line.was_stamped_since(count.date, at, past, landings) { used += 1 }
  }

  used
}

fn needs(leg: Leg, carnet: Str, home: Country, form: Form) -> Bool {
  claim Int(result) == forms_for(leg, carnet, home, form)

  leg.crossing.carnet == carnet
    and ((leg.needs_exit_stamp and form_for(false, leg.crossing.from == home) == form)
      or (leg.needs_entry_stamp and form_for(true, leg.crossing.to == home) == form))
}

table form_for(is_entry: Bool, is_at_home: Bool) -> Form {
  false | true  => :exportation
  true  | false => :importation
  false | false => :reexportation
  true  | true  => :reimportation
}

pub spec fn has_every_stock(stocks: [Stock], tour: Tour) -> Bool {
  every name, _ in tour.carnets {
    every form: Form {
      any stock in stocks { stock.carnet == name and stock.form == form }
    }
  }
}

// The stock is made from the count that's in force, the stamps since, and these legs.
pub spec fn is_right(stock: Stock, tour: Tour, past: History, legs: [Leg], today: Date) -> Bool {
  carnet = tour.carnets.get(stock.carnet) else return false
  meets_needs(stock, carnet.home, legs) and any count: FormCount? {
    is_count_in_force(count, tour.form_counts, stock.carnet, stock.form, today)
      and is_left_of(stock, count, carnet.home, past)
  }
}

// No other count of this kind up to today is dated later, or was entered later on the same day.
spec fn is_count_in_force(
  count: FormCount?,
  counts: [FormCount],
  carnet: Str,
  form: Form,
  today: Date,
) -> Bool {
  made =
    counts.filter(other => other.carnet == carnet and other.form == form and other.date <= today)
  chosen = count else return made.is_empty()
  any at in 0..made.size {
    made[at] == chosen and every i, other in made {
      other.date < chosen.date or (other.date == chosen.date and i <= at)
    }
  }
}

spec fn is_left_of(stock: Stock, count: FormCount?, home: Country, past: History) -> Bool {
  counted = count else return stock.unused == 0 and not stock.needs_recount
  left = counted.unused - taken_off(counted, home, past, past.stamps.size)
  stock.unused == max(left, 0) and stock.needs_recount == (left < 0)
}

spec fn taken_off(count: FormCount, home: Country, past: History, until: Int) -> Int {
  range_list(0, until).count(at => is_taken_off(count, at, home, past))
}

spec fn is_taken_off(count: FormCount, at: Int, home: Country, past: History) -> Bool {
  stamp = past.stamps.get(at) else return false
  is_since = count.date <= stamp.date
    or (time.days_between(stamp.date, count.date) == 1 and date_line.is_landing(at, past))
  stamp.carnet == count.carnet and is_since and match stamp.direction {
    :exit => is_for_exit(count.form, stamp.country, home)
    :entry(_) => is_for_entry(count.form, stamp.country, home)
    :settlement(_, _) | :extension(_, _) => false
  }
}

// The forms run out just if more are needed than are unused, on the first leg that finds none left.
spec fn meets_needs(stock: Stock, home: Country, legs: [Leg]) -> Bool {
  stock.needed == needed_by(legs, stock, home)
    and if stock.runs_out is some(date) {
      stock.needed > stock.unused and any at in 0..legs.size {
        legs[at].crossing.date == date
          and needed_by(legs[..at], stock, home) == stock.unused
          and forms_for(legs[at], stock.carnet, home, stock.form) > 0
      }
    } else {
      stock.needed <= stock.unused
    }
}

spec fn needed_by(legs: [Leg], stock: Stock, home: Country) -> Int {
  legs.sum(leg => forms_for(leg, stock.carnet, home, stock.form))
}

// Each stamp that a leg needs takes one form, from the leg's own carnet.
spec fn forms_for(leg: Leg, carnet: Str, home: Country, form: Form) -> Int {
  if leg.crossing.carnet != carnet { return 0 }
  Int(leg.needs_exit_stamp and is_for_exit(form, leg.crossing.from, home))
    + Int(leg.needs_entry_stamp and is_for_entry(form, leg.crossing.to, home))
}

spec fn is_for_exit(form: Form, country: Country, home: Country) -> Bool {
  if country == home { form is :exportation } else { form is :reexportation }
}

spec fn is_for_entry(form: Form, country: Country, home: Country) -> Bool {
  if country == home { form is :reimportation } else { form is :importation }
}

// Counted from the forecast alone, the crossings that move an item need no more than are unused.
pub spec fn covers_forecast(stock: Stock, ahead: Forecast) -> Bool {
  carnet = ahead.tour.carnets.get(stock.carnet) else return false
  range_list(0, ahead.remaining.size).count(at => moves_on_form(stock, carnet.home, at, ahead))
    <= stock.unused
}

spec fn moves_on_form(stock: Stock, home: Country, at: Int, ahead: Forecast) -> Bool {
  crossing = ahead.remaining.get(at) else return false
  crossing.carnet == stock.carnet and any item in crossing.items {
    ahead.moves(item, at)
      and (is_for_entry(stock.form, crossing.to, home)
        or (is_for_exit(stock.form, crossing.from, home)
          and ahead.place_before(item, at) != :left(crossing.from)))
  }
}

pub proof fn stock_follows_forecast(
  stock: Stock,
  past: History,
  legs: [Leg],
  ahead: Forecast,
  today: Date,
) {
  require is_right(stock, ahead.tour, past, legs, today), legs.size == ahead.remaining.size
  require every at, leg in legs { itinerary.leg_is_as_forecast(leg, at, ahead) }
  claim (stock.runs_out is none) == covers_forecast(stock, ahead)

  spec home = ahead.tour.carnets[stock.carnet].home
  prove every at, leg in legs {
    forms_for(leg, stock.carnet, home, stock.form) == Int(moves_on_form(stock, home, at, ahead))
  }

  prove every end in 0..=legs.size {
    needed_by(legs[..end], stock, home)
      == range_list(0, end).count(at => moves_on_form(stock, home, at, ahead))
  }
}

proof fn filtered_item_has_a_source<T: Exact>(xs: [T], n: Int, keep: fn(T) -> Bool) {
  claim if 0 <= n < xs.count(keep) {
    any at in 0..xs.size {
      keep(xs[at]) and xs[..at].count(keep) == n and identical(xs[at], xs.filter(keep)[n])
    }
  }

  if xs.size > 0 { filtered_item_has_a_source(xs[..xs.size - 1], n, keep) }
}
