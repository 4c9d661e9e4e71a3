// The terms and lemmas that the proofs of sharing.stet use.
part of sharing

spec fn are_for(bids: [Bid], figures: [Figure]) -> Bool {
  bids.size == figures.size and every index, bid in bids { bid.wanted == figures[index] }
}

spec fn bid_for(bids: [Bid], resource: Resource) -> Int {
  claim result >= 0

  bids.sum(bid => bid.demand(resource))
}

spec fn Supply.covers(self, bids: [Bid]) -> Bool {
  every resource: Resource {
    bid_for(bids, resource) == 0 or not @lacks(resource, bid_for(bids, resource))
  }
}

spec fn Bid.is_denied(self) -> Bool { @share is some(:denied(_)) }

spec fn Bid.demand(self, resource: Resource) -> Int {
  claim result >= 0

  if @is_denied() { 0 } else { demand_at(@wanted.pending, @scale, resource) }
}

spec fn Bid.is_raised_from(self, was: Bid) -> Bool {
  if was.share is not none { return self == was }
  @wanted == was.wanted
    and if @share is none {
      @scale == was.scale + 1
    } else {
      @scale == was.scale and @share == :granted(@wanted.trim)
    }
}

spec fn Bid.has_stepped_back(self, was: Bid, cause: Cause) -> Bool {
  @wanted == was.wanted
    and @scale == was.scale - 1
    and @share is some(:granted(:lowered(_, given)))
    and given == cause
}

spec fn Bid.demand_one_up(self, level: Scale, resource: Resource) -> Int {
  claim result >= 0

  if @is_denied() { 0 } else { demand_at(@wanted.pending, min(@scale + 1, level), resource) }
}

spec fn bid_one_up(bids: [Bid], level: Scale, resource: Resource) -> Int {
  bids.sum(bid => bid.demand_one_up(level, resource))
}

// No bid is above one that's still rising.
spec fn are_in_step(bids: [Bid]) -> Bool {
  every bid in bids {
    bid.share is not none or every other in bids { other.scale <= bid.scale }
  }
}

// The bids as they stand overdraw something that this one needs.
spec fn Supply.stops(self, bid: Bid, bids: [Bid], cause: Cause) -> Bool {
  any resource: Resource {
    is_blamed(resource, cause, bid.wanted, bid.scale) and @lacks(resource, bid_for(bids, resource))
  }
}

spec fn Supply.lets_through(self, bid: Bid, bids: [Bid]) -> Bool {
  every resource: Resource {
    bid.demand(resource) == 0 or not @lacks(resource, bid_for(bids, resource))
  }
}

spec fn Supply.rules_on(self, bid: Bid, bids: [Bid], verdict: Cause?) -> Bool {
  if verdict is some(cause) { @stops(bid, bids, cause) } else { @lets_through(bid, bids) }
}

// A bid that has just been raised either stays there or steps back, for good reason.
spec fn Supply.decides(self, was: Bid, bid: Bid, raised: [Bid]) -> Bool {
  if was.share is not none { return bid == was }
  if bid.share is some(:granted(:lowered(_, cause))) {
    bid.has_stepped_back(was, cause) and @stops(was, raised, cause)
  } else {
    bid == was and @lets_through(was, raised)
  }
}

// This is what `share` claims of each figure, for a bid.
spec fn Supply.justifies(self, bid: Bid, bids: [Bid]) -> Bool {
  match bid.share {
    none => true
    some(:granted(trim)) => trim == bid.wanted.trim
      or (trim is :lowered(scale, cause) and any resource: Resource {
        is_blamed(resource, cause, bid.wanted, scale + 1)
          and @lacks(resource, bid_one_up(bids, scale + 1, resource))
      })
    some(:denied(cause)) => any resource: Resource {
      own = demand_at(bid.wanted.pending, min_scale, resource)
      is_blamed(resource, cause, bid.wanted, min_scale)
        and @lacks(resource, own + bid_one_up(bids, min_scale, resource))
    }
  }
}

spec fn Supply.is_round(self, before: [Bid], raised: [Bid], after: [Bid]) -> Bool {
  before.size == raised.size == after.size and every index, bid in raised {
    bid.is_raised_from(before[index]) and @decides(bid, after[index], raised)
  }
}

// If a bid that kept its step draws on a resource, there was enough for all the raised bids. If
// none does, no more is taken than before.
proof fn round_is_covered(supply: Supply, before: [Bid], raised: [Bid], after: [Bid]) {
  require supply.is_round(before, raised, after) and supply.covers(before)
  claim supply.covers(after)

  prove every resource: Resource {
    bid_for(after, resource) == 0 or not supply.lacks(resource, bid_for(after, resource))
  } by {
    if any bid in after { bid.share is none and bid.demand(resource) > 0 } {
      lower_bids_take_less(after, raised, resource)
    } else {
      smaller_bids_take_less(after, before, resource)
    }
  }
}

proof fn round_is_justified(supply: Supply, before: [Bid], raised: [Bid], after: [Bid]) {
  require supply.is_round(before, raised, after) and are_in_step(before)
  require every bid in before { supply.justifies(bid, before) }
  claim are_in_step(after) and every bid in after { supply.justifies(bid, after) }

  prove every level: Scale {
    every resource: Resource {
      bid_one_up(before, level, resource) <= bid_one_up(after, level, resource)
    }
  } by {
    higher_bids_want_more(before, after, level, resource)
  }

  prove every index, bid in after { supply.justifies(bid, after) } by {
    if raised[index].share is none and bid.share is some(:granted(:lowered(scale, cause))) {
      prove every resource: Resource {
        bid_for(raised, resource) <= bid_one_up(after, scale + 1, resource)
      } by {
        one_up_is_as_raised(raised, after, scale + 1, resource)
      }
    }
  }
}

proof fn higher_bids_want_more(low: [Bid], high: [Bid], level: Scale, resource: Resource) {
  require low.size == high.size
  require every index, bid in low {
    bid.wanted == high[index].wanted
      and bid.is_denied() == high[index].is_denied()
      and bid.scale <= high[index].scale
  }

  claim bid_one_up(low, level, resource) <= bid_one_up(high, level, resource)

  last = low.size - 1
  if last >= 0 {
    higher_bids_want_more(low[..last], high[..last], level, resource)
    lower_takes_less(
      low[last].wanted.pending,
      min(low[last].scale + 1, level),
      min(high[last].scale + 1, level),
      resource,
    )
  }
}

proof fn one_up_is_as_raised(raised: [Bid], after: [Bid], level: Scale, resource: Resource) {
  require raised.size == after.size
  require every index, bid in raised {
    bid.wanted == after[index].wanted
      and bid.is_denied() == after[index].is_denied()
      and bid.scale <= min(after[index].scale + 1, level)
  }

  claim bid_for(raised, resource) <= bid_one_up(after, level, resource)

  last = raised.size - 1
  if last >= 0 {
    one_up_is_as_raised(raised[..last], after[..last], level, resource)
    lower_takes_less(
      raised[last].wanted.pending,
      raised[last].scale,
      min(after[last].scale + 1, level),
      resource,
    )
  }
}

proof fn smaller_bids_take_less(low: [Bid], high: [Bid], resource: Resource) {
  require low.size == high.size
  require every index, bid in low { bid.demand(resource) <= high[index].demand(resource) }
  claim bid_for(low, resource) <= bid_for(high, resource)
}

proof fn lower_bids_take_less(low: [Bid], high: [Bid], resource: Resource) {
  require low.size == high.size
  require every index, bid in low {
    bid.wanted == high[index].wanted
      and bid.is_denied() == high[index].is_denied()
      and bid.scale <= high[index].scale
  }

  claim bid_for(low, resource) <= bid_for(high, resource)

  prove every index, bid in low { bid.demand(resource) <= high[index].demand(resource) } by {
    lower_takes_less(bid.wanted.pending, bid.scale, high[index].scale, resource)
  }
}

proof fn shares_match_bids(figures: [Figure], shares: [Share], bids: [Bid], resource: Resource) {
  require are_for(bids, figures) and shares.size == bids.size
  require every index, bid in bids { bid.share == shares[index] }
  claim shared_out(figures, shares, resource) == bid_for(bids, resource)

  last = bids.size - 1
  if last >= 0 {
    shares_match_bids(figures[..last], shares[..last], bids[..last], resource)
    prove shares[last].demand(figures[last], resource) == bids[last].demand(resource)
  }
}

proof fn whole_shares(figures: [Figure], shares: [Share], resource: Resource) {
  require shares.size == figures.size
  require every index, figure in figures { shares[index] == :granted(figure.trim) }
  claim shared_out(figures, shares, resource)
    == total_demand(figures.flat_map(figure => figure.pending), resource)

  last = figures.size - 1
  if last >= 0 {
    whole_shares(figures[..last], shares[..last], resource)
    demand_at_own_scale(figures[last].pending, figures[last].trim.scale(), resource)
  }
}

proof fn steps_match_bids(
  figures: [Figure],
  shares: [Share],
  bids: [Bid],
  level: Scale,
  resource: Resource,
) {
  require are_for(bids, figures) and shares.size == bids.size
  require every index, bid in bids { bid.share == shares[index] }
  claim shared_one_up(figures, shares, level, resource) == bid_one_up(bids, level, resource)

  last = bids.size - 1
  if last >= 0 {
    steps_match_bids(figures[..last], shares[..last], bids[..last], level, resource)
    prove shares[last].demand_one_up(figures[last], level, resource)
      == bids[last].demand_one_up(level, resource)
  }
}
