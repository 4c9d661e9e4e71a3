// A figure is the jets of one symmetrical group that peak at the same moment. They have one scale
// between them. This is the only module that can fire a jet.
import ./jet { Cue, CueId, Jet, Scale }
import ./layout { Area }
import ./report { Cause, Report, times_reported }
import ./spray { Wind, stays_dry, wets_walkway }

pub type LoweredScale = Scale where it < 100
pub type Trim = full | lowered(LoweredScale, Cause)

pub fn Trim.scale(self) -> Scale {
  match self {
    :full => 100
    :lowered(scale, _) => scale
  }
}

// A jet that has been fired, and the wind that it was fired in.
pub type Shot { pub readonly jet: Jet, pub readonly wind: Wind }

pub type Figure {
  pub readonly trim: Trim,
  pub readonly pending: List<Jet>,
  pub readonly fired: List<Shot> = [],
}
  // **Symmetry.** All of a figure's jets are lowered by the same proportion, fired or not.
  claim every jet in @pending { jet.scale == @trim.scale() }
  claim every shot in @fired { shot.jet.scale == @trim.scale() }

// How many reports of this cue the figure has yet to make.
pub spec fn Figure.owed(self, id: CueId) -> Int { @pending.count(jet => jet.cue.id == id) }

// Returns the figure at its cues' full heights.
pub fn Figure.new(cues: [Cue]) -> Figure {
  claim result.fired.is_empty()
  claim every id: CueId { result.owed(id) == cues.count(cue => cue.id == id) }

  Figure { trim: :full, pending: cues.map(cue => Jet(cue, 100)) }
}

pub fn Figure.trimmed(self, trim: Trim) -> Figure {
  require @fired.is_empty()
  claim result.trim == trim and result.fired.is_empty()
  claim every id: CueId { result.owed(id) == @owed(id) }

  Figure { trim, pending: @pending.map(jet => Jet(jet.cue, trim.scale())) }
}

// Lowers the figure until none of its jets meets an obstacle. If it runs out of room, it fails with
// the last one.
pub fn Figure.lowered_past(self, obstacle: pure fn(Jet) -> Cause?) -> Figure fails Cause {
  require @fired.is_empty()
  claim if succeeds {
    result.fired.is_empty()
      and every jet in result.pending { obstacle(jet) is none }
      and every id: CueId { result.owed(id) == @owed(id) }
  }

  var figure = self
  loop {
    cause = figure.first_obstacle(obstacle) else return figure
    scale = LoweredScale.of(figure.trim.scale() - 1) else fail cause
    figure = figure.trimmed(:lowered(scale, cause))
  }
}

pub fn Figure.first_obstacle(self, obstacle: pure fn(Jet) -> Cause?) -> Cause? {
  claim if result is none {
    every jet in @pending { obstacle(jet) is none }
  }

  for jet in @pending {
    if obstacle(jet) is some(cause) { return cause }
  }

  none
}

// The reports to make if the jets that haven't been fired are given up.
pub fn Figure.skipped(self, cause: Cause) -> List<Report> {
  claim every id: CueId { times_reported(result, id) == @owed(id) }
  claim every report in result { report is :skipped(_, _) }

  @pending.map(jet => :skipped(jet.cue, cause))
}

fn Figure.skip(edit self, cause: Cause) -> List<Report> {
  claim @pending.is_empty() and @fired == old @fired
  claim every id: CueId { times_reported(result, id) == (old self).owed(id) }

  reports = @skipped(cause)
  @pending.clear()
  reports
}

// Fires the jets whose time has come. The wind may have changed since the figure was planned, so
// this checks it again. A lower jet is fired later, so there's still time to lower a figure that
// hasn't begun.
pub fn Figure.fire(edit self, now: Int, wind: Wind, walkways: [Area]) -> List<Report> {
  // **Dry walkways.** A jet is only fired if its spray misses every walkway in this wind.
  claim every shot in @fired {
    (old @fired).has(shot) or stays_dry(shot.jet, wind, walkways)
  }

  // **Reports.** A cue stops being pending exactly when it's reported.
  claim every id: CueId {
    @owed(id) + times_reported(result, id) == (old self).owed(id)
  }

  if @fired.is_empty() {
    self = @lowered_past(jet => wind_obstacle(jet, wind, walkways)) catch cause {
      return @skip(cause)
    }
  } else if @pending.any(jet => wets_walkway(jet, wind, walkways)) {
    return @skip(:wind)
  }

  @open_valves(now, wind)
}

fn Figure.open_valves(edit self, now: Int, wind: Wind) -> List<Report> {
  claim every shot in @fired { (old @fired).has(shot) or (old @pending).has(shot.jet) }
  claim every id: CueId {
    @owed(id) + times_reported(result, id) == (old self).owed(id)
  }

  var reports = List<Report>()
  while @pending.find_where(jet => jet.fires_at() <= now) is some(index) {
    invariant every jet in @pending { (old @pending).has(jet) }

    jet = @pending.remove(index)
    reports.push(report_of(jet, @trim))
    @fired.push(Shot { jet, wind })
  }

  reports
}

pub fn wind_obstacle(jet: Jet, wind: Wind, walkways: [Area]) -> Cause? {
  claim result is not none or stays_dry(jet, wind, walkways)

  if wets_walkway(jet, wind, walkways) { :wind } else { none }
}

fn report_of(jet: Jet, trim: Trim) -> Report {
  proved require jet.scale == trim.scale()
  claim result.cue() == jet.cue

  // A jet is called performed only at its full height, and reduced only below it.
  claim result == :performed(jet) or (result is :reduced(given, _) and given == jet)
  claim (result is :performed(_)) == (jet.height_mm == jet.cue.height_mm)

  match trim {
    :full => :performed(jet)
    :lowered(_, cause) => :reduced(jet, cause)
  }
}
