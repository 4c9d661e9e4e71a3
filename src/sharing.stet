// Shares the pumps and the basin among figures that peak at the same moment. They all start at the
// lowest scale and rise in step, and each stops when it has what it asked for or something that it
// needs runs out. So it doesn't help to be cued first, unless there's too little for all to start.
part proofs/sharing

import ./demand { Resource, demand, demand_at, demand_at_own_scale, lower_takes_less, total_demand }
import ./figure { Figure, LoweredScale, Trim }
import ./jet { Jet, Scale, min_scale }
import ./layout { Pump }
import ./overload { Overload, overloads }
import ./report { Cause }

pub data Supply {
  pumps: List<Pump>,
  booked: List<Jet>,  // These were planned earlier, and keep the flow that they were given.
  spare_ul: Int,      // The water that the basin can give, after the booked jets have had theirs.
}

pub type Share = granted(Trim) | denied(Cause)

// The supply can't give this much more of the resource.
pub spec fn Supply.lacks(self, resource: Resource, amount: Int) -> Bool {
  match resource {
    :flow(pump, _) =>
      @pumps.has(pump) and total_demand(@booked, resource) + amount > pump.capacity_ml_per_s
    :nozzle(_, _) => false
    :water => amount > @spare_ul
  }
}

// What a figure takes if it has this share.
pub spec fn Share.demand(self, figure: Figure, resource: Resource) -> Int {
  if self is :granted(trim) { demand_at(figure.pending, trim.scale(), resource) } else { 0 }
}

pub spec fn shared_out(figures: [Figure], shares: [Share], resource: Resource) -> Int {
  require shares.size == figures.size

  range_list(0, figures.size).sum(index => shares[index].demand(figures[index], resource))
}

// Returns each figure's share.
pub fn share(supply: Supply, figures: [Figure]) -> List<Share> {
  claim result.size == figures.size

  // No share is above the trim that its figure came with.
  claim every index, given in result {
    if given is :granted(trim) { trim.scale() <= figures[index].trim.scale() }
  }

  // **Limits.** The shares take nothing that the supply doesn't have.
  claim every resource: Resource {
    amount = shared_out(figures, result, resource)
    amount == 0 or not supply.lacks(resource, amount)
  }

  jets = figures.flat_map(figure => figure.pending)
  if supply.shortage(jets).is_none() {
    shares: List<Share> = figures.map(figure => :granted(figure.trim))
    prove every resource: Resource {
      shared_out(figures, shares, resource) == total_demand(jets, resource)
    } by {
      whole_shares(figures, shares, resource)
    }

    return shares
  }

  var bids = supply.open_bids(figures)
  while bids.any(bid => bid.share is none) {
    invariant are_for(bids, figures) and supply.covers(bids)

    supply.raise(edit bids)
  }

  shares = bids.map(bid => bid.share else panic("every bid has been settled"))
  prove every resource: Resource {
    shared_out(figures, shares, resource) == bid_for(bids, resource)
  } by {
    shares_match_bids(figures, shares, bids, resource)
  }

  shares
}

// Starts each figure at the lowest scale, if there's enough left for it.
fn Supply.open_bids(self, figures: [Figure]) -> List<Bid> {
  claim are_for(result, figures) and @covers(result)

  var bids = List<Bid>()
  for index, figure in figures {
    invariant are_for(bids, figures[..index]) and @covers(bids)

    bids.push(Bid { wanted: figure })
    if @shortage_for(bids).holds_back(bids[index]) is some(cause) {
      bids[index].share = :denied(cause)
    }
  }

  bids
}

// Takes every bid that's still rising up one step, or settles it.
fn Supply.raise(self, edit bids: List<Bid>) {
  proved require @covers(bids)
  claim bids.size == (old bids).size
    and every index, bid in bids { bid.wanted == (old bids)[index].wanted }
  claim @covers(bids)

  for edit bid in bids { bid.raise() }
  spec raised = bids
  prove raised.size == (old bids).size
    and every index, bid in raised { bid.is_raised_from((old bids)[index]) }
  shortage = @shortage_for(bids)
  for edit bid in bids {
    if bid.share is none and shortage.holds_back(bid) is some(cause) { bid.step_back(cause) }
  }

  prove bids.size == raised.size and every index, bid in bids {
    was = (old bids)[index]
    bid.wanted == was.wanted
      and bid.is_denied() == was.is_denied()
      and if bid.share is none {
        bid == raised[index] and shortage.holds_back(raised[index]) is none
      } else {
        bid.scale == was.scale
      }
  }

  prove every resource: Resource {
    bid_for(bids, resource) == 0 or not @lacks(resource, bid_for(bids, resource))
  } by {
    if any bid in bids { bid.share is none and bid.demand(resource) > 0 } {
      prove not @lacks(resource, bid_for(raised, resource))
      lower_bids_take_less(bids, raised, resource)
    } else {
      smaller_bids_take_less(bids, old bids, resource)
    }
  }
}

// How far a figure has risen. It has no share until it stops.
type Bid { wanted: Figure, scale: Scale = min_scale, share: Share? = none }
  claim @scale <= @wanted.trim.scale()
  claim if @share is some(:granted(trim)) { trim.scale() == @scale }

fn Bid.jets(self) -> List<Jet> {
  claim every resource: Resource { total_demand(result, resource) == @demand(resource) }

  if @share is some(:denied(_)) { return [] }
  @wanted.pending.map(jet => Jet(jet.cue, @scale))
}

fn Bid.raise(edit self) {
  claim @is_raised_from(old self)

  if @share is not none { return }
  if @scale < @wanted.trim.scale() { @scale += 1 } else { @share = :granted(@wanted.trim) }
}

fn Bid.step_back(edit self, cause: Cause) {
  scale = LoweredScale.of(@scale - 1) else panic("the bid has just been raised")
  @scale = scale
  @share = :granted(:lowered(scale, cause))
}

data Shortage { overloads: List<Overload>, drains_basin: Bool }

fn Shortage.is_none(self) -> Bool { @overloads.is_empty() and not @drains_basin }

fn Shortage.starves(self, jet: Jet) -> Bool {
  @overloads.any(overload => {
    jet.is_pumping_at(overload.time) and jet.cue.nozzle.pump == overload.pump
  })
}

fn Shortage.holds_back(self, bid: Bid) -> Cause? {
  if bid.jets().any(jet => @starves(jet)) { :pump } else if @drains_basin { :basin } else { none }
}

fn Supply.shortage_for(self, bids: [Bid]) -> Shortage {
  claim every bid in bids {
    if result.holds_back(bid) is none {
      every resource: Resource {
        bid.demand(resource) == 0 or not @lacks(resource, bid_for(bids, resource))
      }
    }
  }

  jets = bids.flat_map(bid => bid.jets())
  prove every resource: Resource { total_demand(jets, resource) == bid_for(bids, resource) }
  prove every bid in bids {
    every jet in bid.jets() { jets.has(jet) }
  }

  shortage = @shortage(jets)
  prove every bid in bids {
    every resource: Resource {
      if bid.demand(resource) > 0 and @lacks(resource, bid_for(bids, resource)) {
        shortage.holds_back(bid) is not none
      }
    }
  } by {
    if resource is :flow(pump, time) {
      prove total_demand(bid.jets(), resource) > 0
      prove any jet in bid.jets() { demand(jet, resource) > 0 }
      prove any jet in bid.jets() { shortage.starves(jet) }
    }
  }

  shortage
}

fn Supply.shortage(self, jets: [Jet]) -> Shortage {
  claim result.drains_basin == @lacks(:water, total_demand(jets, :water))
  claim every pump in @pumps {
    every time: Int {
      if @lacks(:flow(pump, time), total_demand(jets, :flow(pump, time))) {
        not result.overloads.is_empty()
          and every jet in jets { demand(jet, :flow(pump, time)) == 0 or result.starves(jet) }
      }
    }
  }

  all_jets = @booked + jets
  Shortage {
    overloads: @pumps.flat_map(pump => overloads(pump, all_jets)),
    drains_basin: jets.sum(jet => jet.volume_ul()) > @spare_ul,
  }
}
