// Says what came of each settlement and each extension.
import ./history { History, ItemHistory }
import ./tour { Stamp }
import ./trail

// A settlement or an extension, with its items in the order given.
pub data Outcome { stamp: Stamp, applied_to: List<Text>, not_applied_to: List<Text> }

// Returns them by date, and those of one day in the order entered.
pub fn outcomes_of(past: History) -> List<Outcome> {
  claim has_every_outcome(result, past)
  claim every outcome in result { is_real(outcome, past) }

  var applied = Map<Text, Set<Size>>()
  for i, found in past.items {
    invariant every done in 0..i { has_what_applied(applied, past.items[done], past) }

    proof trail.settlements_are_on_visits(found.visits, past.ledger_of(found))
    proof trail.extensions_are_on_visits(found.visits, past.ledger_of(found))
    applied[found.item] = stamps_applied_to(found)
  }

  var listed = List<Outcome>()
  for at, stamp in past.stamps {
    if not stamp.crosses_border() { listed.push(Outcome.of(at, past, applied)) }
  }

  listed
}

fn Outcome.of(at: Size, past: History, applied: Map<Text, Set<Size>>) -> Outcome {
  proved require every found in past.items { has_what_applied(applied, found, past) }
  claim is_outcome_of(result, at, past)

  items = past.stamps[at].items.keys()
  Outcome {
    stamp: past.stamps[at],
    applied_to: items.filter(item => applied[item].has(at)),
    not_applied_to: items.filter(item => not applied[item].has(at)),
  }
}

// Returns the positions of the settlements and extensions that applied to one of the item's visits.
fn stamps_applied_to(found: ItemHistory) -> Set<Size> {
  claim every at: Size {
    result.has(at) == any visit in found.visits {
      visit.cleared == at or visit.written_off == at or visit.extensions.has(at)
    }
  }

  var applied = Set<Size>()
  for visit in found.visits {
    if visit.cleared is some(at) { applied.add(at) }
    if visit.written_off is some(at) { applied.add(at) }
    applied.extend(visit.extensions)
  }

  applied
}

spec fn has_what_applied(applied: Map<Text, Set<Size>>, found: ItemHistory, past: History) -> Bool {
  applied.get(found.item) is some(positions)
    and every at, _ in past.stamps { positions.has(at) == past.ledger_of(found).applies(at) }
}

pub spec fn has_every_outcome(listed: [Outcome], past: History) -> Bool {
  every at, stamp in past.stamps {
    if stamp.direction is :settlement(_, _) | :extension(_, _) {
      any outcome in listed { is_outcome_of(outcome, at, past) }
    }
  }
}

pub spec fn is_real(outcome: Outcome, past: History) -> Bool {
  outcome.stamp.direction is :settlement(_, _) | :extension(_, _)
    and any at in 0..past.stamps.size { is_outcome_of(outcome, at, past) }
}

// Each of the stamp's items is in the list that the tally gives it, and no other item is in
// either.
spec fn is_outcome_of(outcome: Outcome, at: Int, past: History) -> Bool {
  stamp = past.stamps.get(at) else return false
  identical(outcome.stamp, stamp)
    and (every item in outcome.applied_to { stamp.items.has(item) })
    and (every item in outcome.not_applied_to { stamp.items.has(item) })
    and every found in past.items {
      if stamp.items.has(found.item) {
        outcome.applied_to.has(found.item) == past.ledger_of(found).applies(at)
          and outcome.not_applied_to.has(found.item) != outcome.applied_to.has(found.item)
      }
    }
}
