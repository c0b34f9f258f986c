// Says what came of each settlement.
import ./history { History }
import ./tour { Stamp }

// A settlement's items, in the order given. It changed nothing for those that are `unsettled`.
pub data Outcome { settlement: Stamp, settled: List<Text>, unsettled: List<Text> }

// Returns them by date, and those of one day in the order entered.
pub fn outcomes(past: History) -> List<Outcome> {
  applied = applied_settlements(past)
  var found = List<Outcome>()
  for at, stamp in past.stamps {
    if not stamp.is_settlement() { continue }
    items = stamp.items.keys()
    found.push(Outcome {
      settlement: stamp,
      settled: items.filter(item => applied.has((at, item))),
      unsettled: items.filter(item => not applied.has((at, item))),
    })
  }

  found
}

// Returns the position of each settlement with each item that it settled.
fn applied_settlements(past: History) -> Set<(Size, Text)> {
  var applied = Set<(Size, Text)>()
  for found in past.items {
    for stay in found.stays {
      if stay.cleared is some(at) { applied.add((at, found.item)) }
      if stay.written_off is some(at) { applied.add((at, found.item)) }
    }
  }

  applied
}
