// What the stage manager enters: carnets and their items, forms, stamps, settlements and planned
// crossings. A Tour refuses what can't be right, such as an item that isn't on its carnet. A stamp
// that merely doesn't add up is a fact, so it's kept for the report to explain.
import time { Date }

// A country or a customs union, by its two-letter code, such as JP or EU.
pub type Country = Text where it.size == 2 and it.bytes.all(letter => letter is 'A'..='Z')

// A carnet is good through the whole of the day on which it expires.
pub data Carnet {
  home: Country,
  expires: Date,
  items: Set<Text> = Set(),
  // The carnets that it replaces, directly or through a chain. They can still be used.
  replaces: Set<Text> = Set(),
}

pub type Direction =
  // An entry may have a last day for leaving, which the customs officer writes on it.
  | entry(until: Date?)
  | exit
  // The items cross no border. The reference is customs' own, and is one word.
  | settlement(Settlement, reference: Text)
  // The officer amends the last day for leaving. The reference is as for a settlement.
  | extension(until: Date, reference: Text)

pub table Settlement | words: Str {
  cleared            | "cleared"      // Customs has accepted a visit's faulty stamps.
  written_off        | "written off"  // The item is sold, lost or stolen, and any duty is paid.
}

// What customs has recorded for some items. That includes a settlement or an extension, which takes
// its place among the entries and exits.
pub data Stamp {
  date: Date,
  carnet: Text,
  country: Country,
  direction: Direction,
  items: Set<Text>,
}

pub fn Stamp.crosses_border(self) -> Bool { @direction is :entry(_) | :exit }

pub data Crossing { date: Date, carnet: Text, from: Country, to: Country, items: Set<Text> }

// Each entry or exit uses up one form, whatever it lists.
pub table Form  | word: Str {
  exportation   | "export"    // leaving home
  importation   | "import"    // entering another country
  reexportation | "reexport"  // leaving that country
  reimportation | "reimport"  // coming home
}

// How many forms of one kind were unused at the start of a day.
pub data FormCount { date: Date, carnet: Text, form: Form, unused: Size }

pub type Mistake =
  | unknown_carnet(Text)
  | repeated_carnet(Text)
  | nothing_to_replace(Text)
  | replaces_other_home(carnet: Text, home: Country)
  | repeated_item(Text)
  | unlisted_item(item: Text, carnet: Text)
  | on_other_carnet(item: Text, carnet: Text)
  | no_items
  | deadline_before_entry
  | no_border
  | bad_reference
  | deadline_before_extension

Mistake is Shown {
  fn text(self) -> Text {
    match self {
      :unknown_carnet(name) => "there's no carnet {name}"
      :repeated_carnet(name) => "there's already a carnet {name}"
      :nothing_to_replace(name) => "there's no earlier carnet {name} to replace"
      :replaces_other_home(name, home) => "carnet {name} has another home, {home}"
      :repeated_item(item) => "{item} is listed twice"
      :unlisted_item(item, carnet) => "{item} isn't on carnet {carnet}"
      :on_other_carnet(item, carnet) =>
        "{item} is also on carnet {carnet}, and neither replaces the other"
      :no_items => "no items are listed"
      :deadline_before_entry => "the last day for leaving is before the entry"
      :no_border => "a crossing needs two different countries"
      :bad_reference => "a settlement needs a reference of one word"
      :deadline_before_extension => "the last day for leaving is before the extension"
    }
  }
}

pub type Tour {
  pub readonly carnets: Map<Text, Carnet> = Map(),
  // Every item, with its home country. An item on two carnets is one item.
  pub readonly homes: Map<Text, Country> = Map(),
  // These are in the order in which they were entered.
  pub readonly stamps: List<Stamp> = [],
  pub readonly crossings: List<Crossing> = [],
  pub readonly form_counts: List<FormCount> = [],
}
  // The report follows the items in `homes`, so nothing that's stamped or planned may be outside
  // it.
  claim every _, carnet in @carnets {
    every item in carnet.items { @homes.get(item) == carnet.home }
  }
  // It follows them by name, so two different cases mustn't share one.
  claim every name, carnet in @carnets {
    every item in carnet.items { may_list(item, name, @carnets) }
  }
  claim every _, carnet in @carnets {
    every earlier in carnet.replaces { @carnets.get(earlier)?.home == carnet.home }
  }
  claim every stamp in @stamps { are_listed(stamp.items, stamp.carnet, @carnets) }
  claim every crossing in @crossings {
    are_listed(crossing.items, crossing.carnet, @carnets) and crossing.from != crossing.to
  }

pub fn Tour.new() -> Tour { Tour {} }

pub fn Tour.carnet(self, name: Str) -> read Carnet fails Mistake {
  @carnets.get(name) else fail Mistake.unknown_carnet(name)
}

// It may replace a carnet that was added earlier, and has the same home.
pub fn Tour.add_carnet(edit self, name: Str, home: Country, expires: Date, replaces: Str? = none)
    fails Mistake {
  claim succeeds
    == (not (old @carnets).has(name)
      and (if replaces is some(earlier) { (old @carnets).get(earlier)?.home == home }))
  claim if fails { identical(self, old self) }
  claim if succeeds {
    @carnets.get(name) is some(added)
      and added.home == home
      and added.expires == expires
      and added.items.is_empty()
      and every other: Text {
        added.replaces.has(other)
          == (replaces is some(earlier)
            and (other == earlier or (old @carnets)[earlier].replaces.has(other)))
      }
  }

  claim every other: Text {
    other == name or @carnets.get(other) == (old @carnets).get(other)
  }

  claim identical(self, Tour { ..old self, carnets: @carnets })

  if @carnets.has(name) { fail Mistake.repeated_carnet(name) }
  var carnet = Carnet { home, expires }
  if replaces is some(earlier) {
    replaced = @carnets.get(earlier) else fail Mistake.nothing_to_replace(earlier)
    if replaced.home != home { fail Mistake.replaces_other_home(earlier, replaced.home) }
    carnet.replaces = replaced.replaces
    carnet.replaces.add(earlier)
  }

  @carnets[name] = carnet
}

pub fn Tour.add_item(edit self, carnet_name: Str, item: Str) fails Mistake {
  claim succeeds == may_add(item, carnet_name, old @carnets)
  claim if fails { identical(self, old self) }
  claim if succeeds {
    @carnets.get(carnet_name) is some(carnet) and carnet.items.has(item)
  }

  claim every name, before in old @carnets {
    @carnets.get(name) is some(after)
      and after.home == before.home
      and after.expires == before.expires
      and identical(after.replaces, before.replaces)
  }

  claim identical(self, Tour { ..old self, carnets: @carnets, homes: @homes })

  @check_new_item(carnet_name, item)
  edit carnet = @carnets[carnet_name]
  carnet.items.add(item)
  @homes[item] = carnet.home
}

fn Tour.check_new_item(self, carnet_name: Str, item: Str) {
  claim succeeds == may_add(item, carnet_name, @carnets)

  carnet = @carnet(carnet_name)
  if carnet.items.has(item) { fail Mistake.repeated_item(item) }
  if not @homes.has(item) { return }
  for name, other in @carnets {
    if other.items.has(item)
        and not carnet.replaces.has(name)
        and not other.replaces.has(carnet_name) {
      fail Mistake.on_other_carnet(item, name)
    }
  }
}

// A later count replaces an earlier one.
pub fn Tour.count_forms(edit self, take count: FormCount) fails Mistake {
  claim succeeds == @carnets.has(count.carnet)
  claim @form_counts == if succeeds { old @form_counts + [count] } else { old @form_counts }
  claim identical(self, Tour { ..old self, form_counts: @form_counts })

  _ = @carnet(count.carnet)
  @form_counts.push(count)
}

// Stamps can be added in any order, except that those of one day count in the order given.
pub fn Tour.add_stamp(edit self, take stamp: Stamp) fails Mistake {
  claim succeeds
    == (are_listed(stamp.items, stamp.carnet, @carnets)
      and (if stamp.direction is :entry(some(until)) { stamp.date <= until })
      and (if stamp.direction is :extension(until, _) { stamp.date <= until })
      and (if stamp.direction is :settlement(_, reference) | :extension(_, reference) {
        reference.size > 0 and every byte in reference.bytes { not byte.is_space() }
      }))

  claim identical(@stamps, if succeeds { old @stamps + [stamp] } else { old @stamps })
  claim identical(self, Tour { ..old self, stamps: @stamps })

  @check_items(stamp.carnet, stamp.items)
  if stamp.direction is :entry(some(until)) and until < stamp.date {
    fail Mistake.deadline_before_entry
  }

  if stamp.direction is :extension(until, _) and until < stamp.date {
    fail Mistake.deadline_before_extension
  }

  if stamp.direction is :settlement(_, reference) | :extension(_, reference)
      and not is_one_word(reference) {
    fail Mistake.bad_reference
  }

  @stamps.push(stamp)
}

fn is_one_word(text: Str) -> Bool {
  not text.is_empty() and not text.bytes.any(byte => byte.is_space())
}

// A crossing on an expired carnet is kept, so that the report can refuse it and show what follows.
pub fn Tour.plan(edit self, take crossing: Crossing) fails Mistake {
  claim succeeds
    == (are_listed(crossing.items, crossing.carnet, @carnets) and crossing.from != crossing.to)
  claim identical(@crossings, if succeeds { old @crossings + [crossing] } else { old @crossings })
  claim identical(self, Tour { ..old self, crossings: @crossings })

  @check_items(crossing.carnet, crossing.items)
  if crossing.from == crossing.to { fail Mistake.no_border }
  @crossings.push(crossing)
}

fn Tour.check_items(self, carnet_name: Str, items: Set<Text>) {
  claim succeeds == are_listed(items, carnet_name, @carnets)

  carnet = @carnet(carnet_name)
  if items.is_empty() { fail Mistake.no_items }
  for item in items {
    if not carnet.items.has(item) { fail Mistake.unlisted_item(item, carnet_name) }
  }
}

// There's at least one item, and they're all on this carnet.
spec fn are_listed(items: Set<Text>, carnet_name: Str, carnets: Map<Text, Carnet>) -> Bool {
  carnet = carnets.get(carnet_name) else return false
  not items.is_empty() and every item in items { carnet.items.has(item) }
}

spec fn may_add(item: Str, carnet_name: Str, carnets: Map<Text, Carnet>) -> Bool {
  carnet = carnets.get(carnet_name) else return false
  not carnet.items.has(item) and may_list(item, carnet_name, carnets)
}

// Any other carnet that lists the item replaces this one, or is replaced by it.
spec fn may_list(item: Str, carnet_name: Str, carnets: Map<Text, Carnet>) -> Bool {
  carnet = carnets.get(carnet_name) else return false
  every name, other in carnets {
    if name != carnet_name and other.items.has(item) {
      carnet.replaces.has(name) or other.replaces.has(carnet_name)
    }
  }
}
