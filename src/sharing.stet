// Shares the pumps and the basin among figures that peak at the same moment. They all start at the
// lowest scale and rise in step, and each stops when it has what it asked for or something that it
// needs runs out. So it doesn't help to be cued first, unless there's too little for all to start.
import ./figure { Figure, LoweredScale, Trim }
import ./jet { Jet, Scale, min_scale }
import ./layout { Pump }
import ./overload { Overload, overloads }
import ./report { Cause }

pub data Supply {
  pumps: List<Pump>,
  booked: List<Jet>,  // These were planned earlier, and keep the flow that they were given.
  spare_ul: Int,      // The water that the basin can give, after the booked jets have had theirs.
}

pub type Share = granted(Trim) | denied(Cause)

// Returns each figure's share, which is never above the trim that it came with.
pub fn share(supply: Supply, figures: [Figure]) -> List<Share> {
  claim result.size == figures.size
  claim every index, given in result {
    if given is :granted(trim) { trim.scale() <= figures[index].trim.scale() }
  }

  if supply.shortage(figures.flat_map(figure => figure.pending)).is_none() {
    return figures.map(figure => :granted(figure.trim))
  }

  var bids = List<Bid>()
  for index, figure in figures {
    invariant bids.size == index and every at, bid in bids { bid.wanted == figures[at] }

    bids.push(Bid { wanted: figure })
    if supply.shortage_for(bids).holds_back(bids[index]) is some(cause) {
      bids[index].share = :denied(cause)
    }
  }

  while bids.any(bid => bid.share is none) {
    invariant bids.size == figures.size and every at, bid in bids { bid.wanted == figures[at] }

    for edit bid in bids { bid.raise() }
    shortage = supply.shortage_for(bids)
    for edit bid in bids {
      if bid.share is none and shortage.holds_back(bid) is some(cause) { bid.step_back(cause) }
    }
  }

  bids.map(bid => bid.share else panic("every bid has been settled"))
}

// How far a figure has risen. It has no share until it stops.
type Bid { wanted: Figure, scale: Scale = min_scale, share: Share? = none }
  claim @scale <= @wanted.trim.scale()
  claim if @share is some(:granted(trim)) { trim.scale() == @scale }

fn Bid.jets(self) -> List<Jet> {
  if @share is some(:denied(_)) { return [] }
  @wanted.pending.map(jet => Jet(jet.cue, @scale))
}

fn Bid.raise(edit self) {
  if @share is not none { return }
  if @scale < @wanted.trim.scale() { @scale += 1 } else { @share = :granted(@wanted.trim) }
}

fn Bid.step_back(edit self, cause: Cause) {
  scale = LoweredScale.of(@scale - 1) else panic("the bid has just been raised")
  @scale = scale
  @share = :granted(:lowered(scale, cause))
}

data Shortage { overloads: List<Overload>, drains_basin: Bool }

fn Shortage.is_none(self) -> Bool { @overloads.is_empty() and not @drains_basin }

fn Shortage.holds_back(self, bid: Bid) -> Cause? {
  is_starved = bid.jets().any(jet => @overloads.any(overload => {
    jet.is_pumping_at(overload.time) and jet.cue.nozzle.pump == overload.pump
  }))

  if is_starved { :pump } else if @drains_basin { :basin } else { none }
}

fn Supply.shortage_for(self, bids: [Bid]) -> Shortage {
  @shortage(bids.flat_map(bid => bid.jets()))
}

fn Supply.shortage(self, jets: [Jet]) -> Shortage {
  all_jets = @booked + jets
  Shortage {
    overloads: @pumps.flat_map(pump => overloads(pump, all_jets)),
    drains_basin: jets.sum(jet => jet.volume_ul()) > @spare_ul,
  }
}
