// Counts what has become of a take's cues.
import ./report { Cause, Report }

pub type Tally {
  pub readonly performed: Size = 0,
  pub readonly reduced: Size = 0,
  pub readonly skipped: Size = 0,
  pub readonly lopsided: Size = 0,  // The figures that the wind or a cap stopped half fired.
  by_cause: [Size; 8] = [0; 8],
}

pub fn Tally.new() -> Tally {
  claim result.is_of([]) and result.lopsided == 0

  Tally {}
}

// These are the counts of just those reports.
pub spec fn Tally.is_of(self, reports: [Report]) -> Bool {
  @performed == reports.count(report => report is :performed(_))
    and @reduced == reports.count(report => report is :reduced(_, _))
    and @skipped == reports.count(report => report is :skipped(_, _))
    and every cause: Cause {
      @caused_by(cause) == reports.count(report => report.cause() == cause)
    }
}

pub fn Tally.caused_by(self, cause: Cause) -> Size { @by_cause[Int(cause)] }

pub fn Tally.add(edit self, report: Report) {
  claim @performed == old @performed + Int(report is :performed(_))
    and @reduced == old @reduced + Int(report is :reduced(_, _))
    and @skipped == old @skipped + Int(report is :skipped(_, _))
  claim every cause: Cause {
    @caused_by(cause) == (old self).caused_by(cause) + Int(report.cause() == cause)
  }

  match report {
    :performed(_) => @performed += 1
    :reduced(_, _) => @reduced += 1
    :skipped(_, _) => @skipped += 1
  }

  if report.cause() is some(cause) { @by_cause[Int(cause)] += 1 }
}

pub fn Tally.add_lopsided(edit self) { @lopsided += 1 }
