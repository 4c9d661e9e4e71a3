// What jets take from the things that they have to share. Only claims use this.
import ./jet { Cue, Jet, Scale, is_made_anew, lower_is_smaller }
import ./layout { Layout, Name, Pump }

pub spec type Resource =
  | flow(Pump, Int)    // A pump at some time, in ml/s.
  | nozzle(Name, Int)  // A nozzle at some time, in jets.
  | water              // The basin, in microliters.

// Whether it's a pump or a nozzle, at `now` or later.
pub spec fn Resource.is_ahead_of(self, now: Int) -> Bool {
  match self {
    :flow(_, time) | :nozzle(_, time) => time >= now
    :water => false
  }
}

// No pump gives more than its capacity, and no nozzle runs two jets.
pub spec fn can_drive(layout: Layout, resource: Resource, amount: Int) -> Bool {
  match resource {
    :flow(pump, _) => not layout.pumps.has(pump) or amount <= pump.capacity_ml_per_s
    :nozzle(_, _) => amount <= 1
    :water => true
  }
}

pub spec fn demand(jet: Jet, resource: Resource) -> Int {
  claim result >= 0

  Cue { nozzle, peak_at, .. } = jet.cue
  match resource {
    :flow(pump, time) => {
      is_rising = peak_at - jet.rise_ms <= time < peak_at
      if nozzle.pump == pump.name and is_rising { jet.flow_ml_per_s } else { 0 }
    }
    :nozzle(name, time) => {
      Int(nozzle.name == name and peak_at - jet.rise_ms <= time < peak_at + jet.rise_ms)
    }
    :water => jet.flow_ml_per_s * jet.rise_ms
  }
}

pub spec fn total_demand(jets: [Jet], resource: Resource) -> Int {
  jets.sum(jet => demand(jet, resource))
}

// What the jets would take if they had another scale.
pub spec fn demand_at(jets: [Jet], scale: Scale, resource: Resource) -> Int {
  claim result >= 0

  jets.sum(jet => demand(Jet(jet.cue, scale), resource))
}

// Lowering a jet never makes it need more of anything, at any time.
proof fn lower_jet_takes_less(low: Jet, high: Jet, resource: Resource) {
  require low.cue == high.cue and low.scale <= high.scale
  claim demand(low, resource) <= demand(high, resource)

  lower_is_smaller(low, high)
}

pub proof fn lower_takes_less(jets: [Jet], low: Scale, high: Scale, resource: Resource) {
  require low <= high
  claim demand_at(jets, low, resource) <= demand_at(jets, high, resource)

  prove every jet in jets {
    demand(Jet(jet.cue, low), resource) <= demand(Jet(jet.cue, high), resource)
  } by {
    lower_jet_takes_less(Jet(jet.cue, low), Jet(jet.cue, high), resource)
  }
}

pub proof fn demand_at_own_scale(jets: [Jet], scale: Scale, resource: Resource) {
  require every jet in jets { jet.scale == scale }
  claim demand_at(jets, scale, resource) == total_demand(jets, resource)

  prove every jet in jets { Jet(jet.cue, scale) == jet } by { is_made_anew(jet) }
}
