// Shares the pumps and the basin among figures that peak at the same moment. They all start at the
// lowest scale and rise in step, and each stops when it has what it asked for or something that it
// needs runs out. So it doesn't help to be cued first, unless there's too little for all to start.
part proofs/sharing

import ./demand { Resource, demand, demand_at, demand_at_own_scale, lower_takes_less, total_demand }
import ./figure { Figure, LoweredScale, Trim }
import ./jet { Jet, Scale, min_scale }
import ./layout { Pump }
import ./overload { Overload, overloads }
import ./report { Cause }

pub data Supply {
  pumps: List<Pump>,
  booked: List<Jet>,  // These were planned earlier, and keep the flow that they were given.
  spare_ul: Int,      // The water that the basin can give, after the booked jets have had theirs.
}

pub type Share = granted(Trim) | denied(Cause)

// The supply can't give this much more of the resource.
pub spec fn Supply.lacks(self, resource: Resource, amount: Int) -> Bool {
  match resource {
    :flow(pump, _) =>
      @pumps.has(pump) and total_demand(@booked, resource) + amount > pump.capacity_ml_per_s
    :nozzle(_, _) => false
    :water => amount > @spare_ul
  }
}

// What a figure takes if it has this share.
pub spec fn Share.demand(self, figure: Figure, resource: Resource) -> Int {
  if self is :granted(trim) { demand_at(figure.pending, trim.scale(), resource) } else { 0 }
}

pub spec fn shared_out(figures: [Figure], shares: [Share], resource: Resource) -> Int {
  require shares.size == figures.size

  range_list(0, figures.size).sum(index => shares[index].demand(figures[index], resource))
}

// What the figure would take if it had one step more than this share, but no more than `level`.
pub spec fn Share.demand_one_up(self, figure: Figure, level: Scale, resource: Resource) -> Int {
  if self is :granted(trim) {
    demand_at(figure.pending, min(trim.scale() + 1, level), resource)
  } else {
    0
  }
}

pub spec fn shared_one_up(
  figures: [Figure],
  shares: [Share],
  level: Scale,
  resource: Resource,
) -> Int {
  require shares.size == figures.size

  range_list(0, figures.size)
    .sum(index => shares[index].demand_one_up(figures[index], level, resource))
}

// The resource is of the kind that the cause names, and the figure would draw on it at this scale.
pub spec fn is_blamed(resource: Resource, cause: Cause, figure: Figure, scale: Scale) -> Bool {
  match resource {
    :flow(_, _) => cause == :pump and demand_at(figure.pending, scale, resource) > 0
    :nozzle(_, _) => false
    :water => cause == :basin
  }
}

// A figure is only held down by something that would run out if it took the next step, along with
// the others that are no higher. It's only denied if there isn't room for it at the lowest scale.
pub spec fn Supply.accounts_for(self, figures: [Figure], shares: [Share], index: Int) -> Bool {
  require shares.size == figures.size and 0 <= index < figures.size

  figure = figures[index]
  match shares[index] {
    :granted(trim) => trim == figure.trim
      or (trim is :lowered(scale, cause) and any resource: Resource {
        is_blamed(resource, cause, figure, scale + 1)
          and @lacks(resource, shared_one_up(figures, shares, scale + 1, resource))
      })
    :denied(cause) => any resource: Resource {
      own = demand_at(figure.pending, min_scale, resource)
      is_blamed(resource, cause, figure, min_scale)
        and @lacks(resource, own + shared_one_up(figures, shares, min_scale, resource))
    }
  }
}

// Returns each figure's share.
pub fn share(supply: Supply, figures: [Figure]) -> List<Share> {
  claim result.size == figures.size

  // No share is above the trim that its figure came with.
  claim every index, given in result {
    if given is :granted(trim) { trim.scale() <= figures[index].trim.scale() }
  }

  // **Limits.** The shares take nothing that the supply doesn't have.
  claim every resource: Resource {
    amount = shared_out(figures, result, resource)
    amount == 0 or not supply.lacks(resource, amount)
  }

  // **No lower than it has to be.** If there's enough for all, each gets what it came with.
  claim if every resource: Resource {
    not supply.lacks(resource, total_demand(figures.flat_map(figure => figure.pending), resource))
  } {
    every index, given in result { given == :granted(figures[index].trim) }
  }

  claim every index in 0..figures.size { supply.accounts_for(figures, result, index) }

  jets = figures.flat_map(figure => figure.pending)
  if supply.shortage(jets).is_none() {
    shares: List<Share> = figures.map(figure => :granted(figure.trim))
    prove every resource: Resource {
      shared_out(figures, shares, resource) == total_demand(jets, resource)
    } by {
      whole_shares(figures, shares, resource)
    }

    return shares
  }

  prove any resource: Resource { supply.lacks(resource, total_demand(jets, resource)) } by {
    if supply.shortage(jets).overloads.first() is some(found) {
      prove any pump in supply.pumps {
        supply.lacks(:flow(pump, found.time), total_demand(jets, :flow(pump, found.time)))
      }
    } else {
      prove supply.lacks(:water, total_demand(jets, :water))
    }
  }

  var bids = supply.open_bids(figures)
  while bids.any(bid => bid.share is none) {
    invariant are_for(bids, figures) and supply.covers(bids)
    invariant are_in_step(bids) and every bid in bids { supply.justifies(bid, bids) }

    supply.raise(edit bids)
  }

  shares = bids.map(bid => bid.share else panic("every bid has been settled"))
  prove every resource: Resource {
    shared_out(figures, shares, resource) == bid_for(bids, resource)
  } by {
    shares_match_bids(figures, shares, bids, resource)
  }

  prove every level: Scale {
    every resource: Resource {
      shared_one_up(figures, shares, level, resource) == bid_one_up(bids, level, resource)
    }
  } by {
    steps_match_bids(figures, shares, bids, level, resource)
  }

  shares
}

// Starts each figure at the lowest scale, if there's enough left for it.
fn Supply.open_bids(self, figures: [Figure]) -> List<Bid> {
  claim are_for(result, figures) and @covers(result)
  claim every bid in result { bid.scale == min_scale and @justifies(bid, result) }

  var bids = List<Bid>()
  for index, figure in figures {
    invariant every bid in bids { bid.scale == min_scale and @justifies(bid, bids) }

    spec earlier = bids
    bids.push(Bid { wanted: figure })
    if @shortage_for(bids).holds_back(bids[index]) is some(cause) {
      bids[index].share = :denied(cause)
    }

    prove bids == earlier + [bids[index]]
    prove every level: Scale {
      every resource: Resource {
        bid_one_up(earlier, level, resource) <= bid_one_up(bids, level, resource)
      }
    }

    prove @justifies(bids[index], bids)
  }

  bids
}

// Takes every bid that's still rising up one step, or settles it.
fn Supply.raise(self, edit bids: List<Bid>) {
  proved require @covers(bids) and are_in_step(bids) and every bid in bids { @justifies(bid, bids) }
  claim bids.size == (old bids).size
    and every index, bid in bids { bid.wanted == (old bids)[index].wanted }
  claim @covers(bids) and are_in_step(bids) and every bid in bids { @justifies(bid, bids) }

  for edit bid in bids { bid.raise() }
  spec raised = bids
  shortage = @shortage_for(bids)
  for edit bid in bids {
    if bid.share is none and shortage.holds_back(bid) is some(cause) { bid.step_back(cause) }
  }

  prove bids.size == raised.size and every index, bid in bids {
    was = raised[index]
    if was.share is none and shortage.holds_back(was) is some(cause) {
      bid.has_stepped_back(was, cause)
    } else {
      bid == was
    }
  }

  proof round_is_covered(self, old bids, raised, bids)
  proof round_is_justified(self, old bids, raised, bids)
}

// How far a figure has risen. It has no share until it stops.
type Bid { wanted: Figure, scale: Scale = min_scale, share: Share? = none }
  claim @scale <= @wanted.trim.scale()
  claim if @share is some(:granted(trim)) { trim.scale() == @scale }

fn Bid.jets(self) -> List<Jet> {
  claim every resource: Resource { total_demand(result, resource) == @demand(resource) }

  if @share is some(:denied(_)) { return [] }
  @wanted.pending.map(jet => Jet(jet.cue, @scale))
}

fn Bid.raise(edit self) {
  claim @is_raised_from(old self)

  if @share is not none { return }
  if @scale < @wanted.trim.scale() { @scale += 1 } else { @share = :granted(@wanted.trim) }
}

fn Bid.step_back(edit self, cause: Cause) {
  claim @has_stepped_back(old self, cause)

  scale = LoweredScale.of(@scale - 1) else panic("the bid has just been raised")
  @scale = scale
  @share = :granted(:lowered(scale, cause))
}

data Shortage { overloads: List<Overload>, drains_basin: Bool }

fn Shortage.is_none(self) -> Bool { @overloads.is_empty() and not @drains_basin }

fn Shortage.starves(self, jet: Jet) -> Bool {
  @overloads.any(overload => {
    jet.is_pumping_at(overload.time) and jet.cue.nozzle.pump == overload.pump
  })
}

fn Shortage.holds_back(self, bid: Bid) -> Cause? {
  if bid.jets().any(jet => @starves(jet)) { :pump } else if @drains_basin { :basin } else { none }
}

fn Supply.shortage_for(self, bids: [Bid]) -> Shortage {
  claim every bid in bids {
    bid.is_denied() or @rules_on(bid, bids, result.holds_back(bid))
  }

  jets = bids.flat_map(bid => bid.jets())
  prove every resource: Resource { total_demand(jets, resource) == bid_for(bids, resource) }
  prove every bid in bids {
    every jet in bid.jets() { jets.has(jet) }
  }

  shortage = @shortage(jets)
  prove every bid in bids {
    every resource: Resource {
      if bid.demand(resource) > 0 and @lacks(resource, bid_for(bids, resource)) {
        shortage.holds_back(bid) is not none
      }
    }
  } by {
    if resource is :flow(pump, time) {
      prove total_demand(bid.jets(), resource) > 0
      prove any jet in bid.jets() { demand(jet, resource) > 0 }
      prove any jet in bid.jets() { shortage.starves(jet) }
    }
  }

  prove every bid in bids {
    if not bid.is_denied() and shortage.holds_back(bid) is some(cause) { @stops(bid, bids, cause) }
  } by {
    if bid.jets().first_where(jet => shortage.starves(jet)) is some(jet) {
      prove any resource: Resource {
        resource is :flow(_, _)
          and demand(jet, resource) > 0
          and @lacks(resource, total_demand(jets, resource))
      }

      prove every resource: Resource {
        if demand(jet, resource) > 0 { total_demand(bid.jets(), resource) > 0 }
      }
    }
  }

  shortage
}

fn Supply.shortage(self, jets: [Jet]) -> Shortage {
  claim result.drains_basin == @lacks(:water, total_demand(jets, :water))
  claim every pump in @pumps {
    every time: Int {
      if @lacks(:flow(pump, time), total_demand(jets, :flow(pump, time))) {
        not result.overloads.is_empty()
          and every jet in jets { demand(jet, :flow(pump, time)) == 0 or result.starves(jet) }
      }
    }
  }

  claim every found in result.overloads {
    any pump in @pumps {
      pump.name == found.pump
        and @lacks(:flow(pump, found.time), total_demand(jets, :flow(pump, found.time)))
    }
  }

  claim every jet: Jet {
    if result.starves(jet) {
      any resource: Resource {
        resource is :flow(_, _)
          and demand(jet, resource) > 0
          and @lacks(resource, total_demand(jets, resource))
      }
    }
  }

  all_jets = @booked + jets
  Shortage {
    overloads: @pumps.flat_map(pump => overloads(pump, all_jets)),
    drains_basin: jets.sum(jet => jet.volume_ul()) > @spare_ul,
  }
}
