// Follows a pump's flow through time, to find when it would be asked for too much.
import ./demand { total_demand }
import ./jet { Jet }
import ./layout { Name, Pump }

// A moment at which a pump is asked for more than it can give.
pub data Overload { pump: Name, time: Int }

// Finds the times at which a jet starts and leaves the pump with more than it can give.
pub fn overloads(pump: Pump, jets: [Jet]) -> List<Overload> {
  claim every found in result {
    found.pump == pump.name and total_demand(jets, :flow(pump, found.time)) > pump.capacity_ml_per_s
  }

  // Whenever the pump is overloaded, all the jets that it's driving were there at one of those
  // times.
  claim every time: Int {
    if total_demand(jets, :flow(pump, time)) > pump.capacity_ml_per_s {
      any found in result {
        found.time <= time and every jet in jets {
          if jet.cue.nozzle.pump == pump.name and jet.leaves_at() <= time {
            jet.leaves_at() <= found.time
          }
        }
      }
    }
  }

  changes = flow_changes(pump, jets)
  var found = List<Overload>(), flow = 0
  for done, (time, change) in changes {
    invariant flow == changes[..done].sum(each => each.1)
    invariant every each in found {
      each.pump == pump.name and flow_at(changes, each.time) > pump.capacity_ml_per_s
    }

    // The flow only goes up as a jet starts, so an overload dates from the last one that did.
    invariant every later: Int {
      if flow_at(changes[..done], later) > pump.capacity_ml_per_s {
        any each in found {
          each.time <= later and none_starts(changes[..done], each.time, later)
        }
      }
    }

    flow += change
    if change > 0 and flow > pump.capacity_ml_per_s {
      found.push(Overload { pump: pump.name, time })
    }
  }

  found
}

// Returns each change to the pump's flow as (time, amount), in order.
fn flow_changes(pump: Pump, jets: [Jet]) -> List<(Int, Int)> {
  claim is_in_order(result)
  claim every time: Int {
    flow_at(result, time) == total_demand(jets, :flow(pump, time))
  }

  claim every jet in jets {
    if jet.cue.nozzle.pump == pump.name { result.has((jet.leaves_at(), jet.flow_ml_per_s)) }
  }

  var changes = List<(Int, Int)>()
  for done, jet in jets {
    invariant every time: Int {
      flow_at(changes, time) == total_demand(jets[..done], :flow(pump, time))
    }

    if jet.cue.nozzle.pump != pump.name { continue }
    changes.push((jet.leaves_at(), jet.flow_ml_per_s))
    changes.push((jet.cue.peak_at, -jet.flow_ml_per_s))
  }

  // At the same moment, a jet that stops sorts before one that starts, and hands over its flow.
  changes.sort()
  changes
}

spec fn is_in_order(changes: [(Int, Int)]) -> Bool {
  every j, late in changes {
    every early in changes[..j] {
      early.0 < late.0 or (early.0 == late.0 and early.1 <= late.1)
    }
  }
}

spec fn flow_at(changes: [(Int, Int)], time: Int) -> Int {
  changes.sum(change => if change.0 <= time { change.1 } else { 0 })
}

spec fn none_starts(changes: [(Int, Int)], after: Int, until: Int) -> Bool {
  every change in changes { change.1 <= 0 or not after < change.0 <= until }
}
