// The terms and lemmas that the proofs of sharing.stet use.
part of sharing

spec fn are_for(bids: [Bid], figures: [Figure]) -> Bool {
  bids.size == figures.size and every index, bid in bids { bid.wanted == figures[index] }
}

spec fn bid_for(bids: [Bid], resource: Resource) -> Int {
  claim result >= 0

  bids.sum(bid => bid.demand(resource))
}

spec fn Supply.covers(self, bids: [Bid]) -> Bool {
  every resource: Resource {
    bid_for(bids, resource) == 0 or not @lacks(resource, bid_for(bids, resource))
  }
}

spec fn Bid.is_denied(self) -> Bool { @share is some(:denied(_)) }

spec fn Bid.demand(self, resource: Resource) -> Int {
  claim result >= 0

  if @is_denied() { 0 } else { demand_at(@wanted.pending, @scale, resource) }
}

spec fn Bid.is_raised_from(self, was: Bid) -> Bool {
  if was.share is not none { return self == was }
  @wanted == was.wanted
    and if @share is none {
      @scale == was.scale + 1
    } else {
      @scale == was.scale and @share == :granted(@wanted.trim)
    }
}

proof fn smaller_bids_take_less(low: [Bid], high: [Bid], resource: Resource) {
  require low.size == high.size
  require every index, bid in low { bid.demand(resource) <= high[index].demand(resource) }
  claim bid_for(low, resource) <= bid_for(high, resource)
}

proof fn lower_bids_take_less(low: [Bid], high: [Bid], resource: Resource) {
  require low.size == high.size
  require every index, bid in low {
    bid.wanted == high[index].wanted
      and bid.is_denied() == high[index].is_denied()
      and bid.scale <= high[index].scale
  }

  claim bid_for(low, resource) <= bid_for(high, resource)

  prove every index, bid in low { bid.demand(resource) <= high[index].demand(resource) } by {
    lower_takes_less(bid.wanted.pending, bid.scale, high[index].scale, resource)
  }

  smaller_bids_take_less(low, high, resource)
}

proof fn shares_match_bids(figures: [Figure], shares: [Share], bids: [Bid], resource: Resource) {
  require are_for(bids, figures) and shares.size == bids.size
  require every index, bid in bids { bid.share == shares[index] }
  claim shared_out(figures, shares, resource) == bid_for(bids, resource)

  last = bids.size - 1
  if last >= 0 {
    shares_match_bids(figures[..last], shares[..last], bids[..last], resource)
    prove shares[last].demand(figures[last], resource) == bids[last].demand(resource)
  }
}

proof fn whole_shares(figures: [Figure], shares: [Share], resource: Resource) {
  require shares.size == figures.size
  require every index, figure in figures { shares[index] == :granted(figure.trim) }
  claim shared_out(figures, shares, resource)
    == total_demand(figures.flat_map(figure => figure.pending), resource)

  last = figures.size - 1
  if last >= 0 {
    whole_shares(figures[..last], shares[..last], resource)
    demand_at_own_scale(figures[last].pending, figures[last].trim.scale(), resource)
  }
}
