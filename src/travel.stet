// The terms in which claims say which of today's crossings an item has got past. They look only at
// its stamps, and share no code with src/so_far.stet. None of this is built into the program.
//
// A visit is named by the stamp on which the item turned up there, or by -1 for the first, at home.
import time { Date }
import ./forecast { last_sighting, stamps_before }
import ./tally { Ledger }
import ./tour { Country, Crossing, Stamp }

// One item, with the stamps up to today and the `remaining` crossings from today on, both by date.
// `all_crossings` has the passed ones too, and is in the order entered.
pub spec data Travel {
  ledger: Ledger,
  all_crossings: [Crossing],
  remaining: [Crossing],
  today: Date,
}

// The stamps show that the item has made the remaining crossing at this position, or a later one.
pub spec fn Travel.has_got_past(self, at: Int) -> Bool {
  opaque

  any last in at..@remaining.size { @is_stamped_past(last) }
}

// Either it arrived by this crossing, or it was there already and is now on its way out.
pub spec fn Travel.is_stamped_past(self, at: Int) -> Bool {
  crossing = @remaining.get(at) else return false
  visit = @visit_before(at + 1) else return false
  crossing.items.has(@ledger.item) and (@visit_before(at) != visit or @is_on_its_way_from(visit))
}

// The visit that the item is on, once it has made all of its crossings before this position. That's
// none if one of them is for a later day, or if the stamps don't show it.
pub spec fn Travel.visit_before(self, at: Int) -> Int? {
  decreases at

  if at <= 0 { return @overnight_visit() }
  visit = try @visit_before(at - 1)
  crossing = try @remaining.get(at - 1)
  if crossing.date > @today { return none }
  if not crossing.items.has(@ledger.item) or @flew_ahead(crossing, visit) { return visit }
  @first_arrival(crossing, visit + 1)
}

// This visit is to the crossing's destination, and the item didn't leave it overnight for the
// start.
spec fn Travel.flew_ahead(self, crossing: Crossing, visit: Int) -> Bool {
  @country_of(visit) == crossing.to
    and not (visit == @overnight_visit()
      and crossed_overnight(@ledger, visit, crossing.from, @all_crossings, @today))
}

// After this visit, the item next turned up in the country. Either it was stamped out before today,
// or it was stamped in for yesterday's crossing.
pub spec fn crossed_overnight(
  ledger: Ledger,
  visit: Int,
  to: Country,
  all_crossings: [Crossing],
  today: Date,
) -> Bool {
  from = ledger.stamps.get(visit)?.country else ledger.home
  had_left = any exit, stamp in ledger.stamps {
    ledger.ends_visit(visit, exit) and stamp.date < today
  }

  was_due = was_due_to_cross(from, to, ledger.item, all_crossings, ledger.stamps, today)
  any next, stamp in ledger.stamps {
    visit < next
      and ledger.turns_up(next)
      and ledger.is_unseen(visit, next)
      and stamp.country == to
      and (had_left or (was_due and ledger.enters(next)))
  }
}

// The item's last crossing of yesterday has this route, and it hasn't gone on from there unplanned.
pub spec fn was_due_to_cross(
  from: Country,
  to: Country,
  item: Str,
  all_crossings: [Crossing],
  stamps: [Stamp],
  today: Date,
) -> Bool {
  not has_left_unplanned(to, item, all_crossings, stamps, today) and any at, last in all_crossings {
    is_yesterdays(last, item, today)
      and last.from == from
      and last.to == to
      and every later in at + 1..all_crossings.size {
        not is_yesterdays(all_crossings[later], item, today)
      }
  }
}

// Before today, it was stamped out of the country more often than planned.
pub spec fn has_left_unplanned(
  country: Country,
  item: Str,
  all_crossings: [Crossing],
  stamps: [Stamp],
  today: Date,
) -> Bool {
  planned = all_crossings.count(
    crossing => crossing.date < today and crossing.from == country and crossing.items.has(item)
  )
  stamped = stamps.count(stamp => {
    stamp.date < today
      and stamp.direction is :exit
      and stamp.country == country
      and stamp.items.has(item)
  })

  stamped > planned
}

spec fn is_yesterdays(crossing: Crossing, item: Str, today: Date) -> Bool {
  time.days_between(crossing.date, today) == 1 and crossing.items.has(item)
}

// The first visit from this position on that the item came to by the crossing's route.
pub spec fn Travel.first_arrival(self, crossing: Crossing, from: Int) -> Int? {
  claim if result is some(visit) {
    from <= visit < @ledger.stamps.size and @arrives_by(crossing, visit)
  }

  claim every visit in from..(result else @ledger.stamps.size) { not @arrives_by(crossing, visit) }
  decreases @ledger.stamps.size - from

  if from >= @ledger.stamps.size { return none }
  if @arrives_by(crossing, from) { from } else { @first_arrival(crossing, from + 1) }
}

pub spec fn Travel.arrives_by(self, crossing: Crossing, visit: Int) -> Bool {
  @ledger.turns_up(visit)
    and @country_of(visit) == crossing.to
    and @country_of(last_sighting(@ledger, visit)) == crossing.from
}

// It was stamped out of this visit today, and hasn't turned up anywhere since that began.
pub spec fn Travel.is_on_its_way_from(self, visit: Int) -> Bool {
  @ledger.is_unseen(visit, @ledger.stamps.size) and any exit, stamp in @ledger.stamps {
    @ledger.ends_visit(visit, exit) and stamp.date == @today
  }
}

// Where the item last turned up before today.
pub spec fn Travel.overnight_visit(self) -> Int {
  last_sighting(@ledger, stamps_before(@today, @ledger.stamps))
}

pub spec fn Travel.country_of(self, visit: Int) -> Country {
  @ledger.stamps.get(visit)?.country else @ledger.home
}

// That's where the item last turned up before today, or it has a stamp from there since.
pub spec fn Travel.has_been_in(self, country: Country) -> Bool {
  @country_of(@overnight_visit()) == country or any stamp in @ledger.stamps {
    stamp.date >= @today and stamp.country == country and stamp.items.has(@ledger.item)
  }
}
