// The terms and lemmas that the proofs of stage.stet use.
part of stage

spec fn Stage.has_booked(self, jets: [Jet]) -> Bool {
  every resource: Resource {
    total_demand(jets, resource) == booked_demand(@figures, resource)
  }
}

spec fn Stage.is_lowered_alone(self, figure: Figure) -> Bool {
  figure.trim is not :lowered(_, _)
    or (figure.trim is :lowered(scale, cause) and @blocks_figure(figure, scale + 1, cause))
}

spec fn are_granted(granted: [Figure], figures: [Figure], shares: [Share]) -> Bool {
  shares.size == figures.size
    and every given in granted {
      any index, figure in figures {
        shares[index] == :granted(given.trim) and given.has_cues_of(figure)
      }
    }
    and every level: Scale {
      every resource: Resource {
        demand_one_up(granted, level, resource) == shared_one_up(figures, shares, level, resource)
      }
    }
}

spec fn is_denied(report: Report, figures: [Figure], shares: [Share]) -> Bool {
  shares.size == figures.size
    and report is :skipped(cue, cause)
    and any index, figure in figures { shares[index] == :denied(cause) and figure.owed(cue) > 0 }
}

// Two figures with the same cues are alike at any scale.
proof fn same_cues(stage: Stage, a: Figure, b: Figure) {
  require a.has_cues_of(b)
  claim every scale: Scale {
    every cause: Cause {
      stage.blocks_figure(a, scale, cause) == stage.blocks_figure(b, scale, cause)
    }
  }

  claim every scale: Scale {
    every resource: Resource {
      demand_at(a.pending, scale, resource) == demand_at(b.pending, scale, resource)
    }
  }

  claim every cue: Cue { a.owed(cue) == b.owed(cue) }
}

proof fn trim_is_accounted_for(
  stage: Stage,
  supply: Supply,
  possible: [Figure],
  shares: [Share],
  granted: [Figure],
  given: Figure,
) {
  require stage.has_booked(supply.booked)
    and supply.pumps == stage.layout.pumps
    and supply.spare_ul == stage.water.usable_ul() - total_demand(supply.booked, :water)
  require are_granted(granted, possible, shares) and granted.has(given)
  require every index, figure in possible {
    stage.is_lowered_alone(figure) and supply.accounts_for(possible, shares, index)
  }

  claim stage.accounts_for_trim(given, granted)

  prove every index, figure in possible {
    if shares[index] == :granted(given.trim) and given.has_cues_of(figure) {
      stage.accounts_for_trim(given, granted)
    }
  } by {
    same_cues(stage, given, figure)
  }
}

proof fn denial_is_accounted_for(
  stage: Stage,
  supply: Supply,
  asked: [Figure],
  possible: [Figure],
  shares: [Share],
  granted: [Figure],
  report: Report,
) {
  require stage.has_booked(supply.booked)
    and supply.pumps == stage.layout.pumps
    and supply.spare_ul == stage.water.usable_ul() - total_demand(supply.booked, :water)
  require are_granted(granted, possible, shares) and is_denied(report, possible, shares)
  require every index in 0..possible.size { supply.accounts_for(possible, shares, index) }
  require every figure in possible {
    any original in asked { figure.has_cues_of(original) }
  }

  claim stage.accounts_for_skip(report, asked, granted)

  prove every index, figure in possible {
    every original in asked {
      if report is :skipped(cue, cause)
          and shares[index] == :denied(cause)
          and figure.owed(cue) > 0
          and figure.has_cues_of(original) {
        stage.accounts_for_skip(report, asked, granted)
      }
    }
  } by {
    same_cues(stage, figure, original)
  }
}

spec fn is_clear_of(figure: Figure, booked: [Jet]) -> Bool {
  every jet in figure.pending {
    every other in booked { not jet.collides_with(other) }
  }
}

proof fn nozzle_is_free(figures: [Figure], booked: [Jet], resource: Resource) {
  require every figure in figures { is_clear_of(figure, booked) }
  claim if resource is :nozzle(_, _) {
    pending_demand(figures, resource) == 0 or total_demand(booked, resource) == 0
  }

  if resource is :nozzle(_, _) and booked.any(jet => demand(jet, resource) > 0) {
    prove every figure in figures {
      every jet in figure.pending { demand(jet, resource) == 0 }
    }
  }
}

// A figure's jets are all in the air at its peak, when a nozzle can only run one.
proof fn uses_nozzle_once(stage: Stage, figure: Figure, name: Name) {
  require stage.figures.has(figure)
  claim figure.pending.count(jet => jet.cue.nozzle.name == name) <= 1

  if figure.pending.first() is some(first) {
    spec resource = Resource.nozzle(name, first.cue.peak_at)
    prove every jet in figure.pending { demand(jet, resource) == Int(jet.cue.nozzle.name == name) }
  }
}
