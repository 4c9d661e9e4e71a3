// The account that's given of a cue, once nothing can change what happens to it.
import ./demand { Resource, demand }
import ./jet { Cue, FigureId, Jet }

// What kept a figure from going any higher. A summary lists these in this order.
pub type Cause =
  | wind     // Spray would have landed on a walkway.
  | pump     // A pump had no more flow to give.
  | basin    // The basin had no more water to give.
  | reach    // A nozzle can't throw that high, or is capped.
  | busy     // A nozzle was needed for another cue.
  | late     // There wasn't time to get there.
  | cut      // The designer cut the cue.
  | rewound  // The take ended first.

pub type Report = performed(Jet) | reduced(Jet, Cause) | skipped(Cue, Cause)

pub fn Report.cue(self) -> read Cue {
  match self {
    :performed(jet) | :reduced(jet, _) => jet.cue
    :skipped(cue, _) => cue
  }
}

pub fn Report.cause(self) -> Cause? {
  match self {
    :performed(_) => none
    :reduced(_, cause) | :skipped(_, cause) => cause
  }
}

// The jet that the report says was fired.
pub spec fn Report.jet(self) -> Jet? {
  match self {
    :performed(jet) | :reduced(jet, _) => jet
    :skipped(_, _) => none
  }
}

pub spec fn times_reported(reports: [Report], cue: Cue) -> Int {
  reports.count(report => report.cue() == cue)
}

// One of the figure's jets has been fired.
pub spec fn has_jet_of(reports: [Report], id: FigureId) -> Bool {
  any report in reports { report.jet() is some(jet) and jet.cue.figure_id() == id }
}

// One of the figure's cues has been skipped.
pub spec fn has_skip_of(reports: [Report], id: FigureId) -> Bool {
  any report in reports { report is :skipped(cue, _) and cue.figure_id() == id }
}

pub spec fn was_cut(reports: [Report], cue: Cue) -> Bool { reports.has(:skipped(cue, :cut)) }

// The reports skip cues for this cause, in order of number.
pub spec fn are_skips_in_order(reports: [Report], cause: Cause) -> Bool {
  every report in reports { report == :skipped(report.cue(), cause) }
    and every index in 1..reports.size {
      Int(reports[index - 1].cue().id) <= Int(reports[index].cue().id)
    }
}

// All the jets that were fired in one figure have the same scale.
pub spec fn is_symmetrical(reports: [Report]) -> Bool {
  every first in reports {
    every second in reports {
      if first.jet() is some(a)
          and second.jet() is some(b)
          and a.cue.figure_id() == b.cue.figure_id() {
        a.scale == b.scale
      }
    }
  }
}

// What the jets that were reported as fired have taken, or will take.
pub spec fn reported_demand(reports: [Report], resource: Resource) -> Int {
  reports.sum(report => if report.jet() is some(jet) { demand(jet, resource) } else { 0 })
}
