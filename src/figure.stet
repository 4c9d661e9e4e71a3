// A figure is the jets of one symmetrical group that peak at the same moment. They have one scale
// between them. This is the only module that can fire a jet.
import ./jet { Cue, Jet, Scale, lower_is_smaller }
import ./layout { Area }
import ./report { Cause, Report, times_reported }
import ./spray { Wind, stays_dry, wets_walkway }

pub type LoweredScale = Scale where it < 100
pub type Trim = full | lowered(LoweredScale, Cause)

pub fn Trim.scale(self) -> Scale {
  match self {
    :full => 100
    :lowered(scale, _) => scale
  }
}

// A jet that has been fired, and the wind that it was fired in.
pub type Shot { pub readonly jet: Jet, pub readonly wind: Wind }

pub type Figure {
  pub readonly trim: Trim,
  pub readonly pending: List<Jet>,
  pub readonly fired: List<Shot> = [],
}
  // **Symmetry.** All of a figure's jets are lowered by the same proportion, fired or not.
  claim every jet in @pending { jet.scale == @trim.scale() }
  claim every shot in @fired { shot.jet.scale == @trim.scale() }

// How many reports of this cue the figure has yet to make.
pub spec fn Figure.owed(self, cue: Cue) -> Int { @pending.count(jet => jet.cue == cue) }

pub spec fn Figure.times_fired(self, jet: Jet) -> Int { @fired.count(shot => shot.jet == jet) }

// None of the jets that are waiting should have been fired before `now`.
pub spec fn Figure.is_in_time(self, now: Int) -> Bool {
  every jet in @pending { jet.fires_at() >= now }
}

// If the report is of a jet, then that's a jet to be fired at this very time, and it's dry.
pub spec fn is_timely_and_dry(report: Report, now: Int, wind: Wind, walkways: [Area]) -> Bool {
  if report.jet() is some(jet) { jet.fires_at() == now and stays_dry(jet, wind, walkways) }
}

// Returns the figure at its cues' full heights.
pub fn Figure.new(cues: [Cue]) -> Figure {
  claim result.fired.is_empty()
  claim every cue: Cue { result.owed(cue) == cues.count_of(cue) }

  Figure { trim: :full, pending: cues.map(cue => Jet(cue, 100)) }
}

pub fn Figure.trimmed(self, trim: Trim) -> Figure {
  require @fired.is_empty()
  claim result.trim == trim and result.fired.is_empty()
  claim every cue: Cue { result.owed(cue) == @owed(cue) }
  claim every now: Int {
    if trim.scale() <= @trim.scale() and @is_in_time(now) { result.is_in_time(now) }
  }

  prove every jet in @pending {
    if trim.scale() <= jet.scale { Jet(jet.cue, trim.scale()).rise_ms <= jet.rise_ms }
  } by {
    lower_is_smaller(Jet(jet.cue, trim.scale()), jet)
  }

  Figure { trim, pending: @pending.map(jet => Jet(jet.cue, trim.scale())) }
}

// Lowers the figure until none of its jets meets an obstacle. If it runs out of room, it fails with
// the last one.
pub fn Figure.lowered_past(self, obstacle: pure fn(Jet) -> Cause?) -> Figure fails Cause {
  require @fired.is_empty()
  claim if succeeds {
    result.fired.is_empty()
      and every jet in result.pending { obstacle(jet) is none }
      and every cue: Cue { result.owed(cue) == @owed(cue) }
      and every now: Int {
        if @is_in_time(now) { result.is_in_time(now) }
      }
  }

  var figure = self
  loop {
    cause = figure.first_obstacle(obstacle) else return figure
    scale = LoweredScale.of(figure.trim.scale() - 1) else fail cause
    figure = figure.trimmed(:lowered(scale, cause))
  }
}

pub fn Figure.first_obstacle(self, obstacle: pure fn(Jet) -> Cause?) -> Cause? {
  claim if result is none {
    every jet in @pending { obstacle(jet) is none }
  }

  for jet in @pending {
    if obstacle(jet) is some(cause) { return cause }
  }

  none
}

// The reports to make if the jets that haven't been fired are given up.
pub fn Figure.skipped(self, cause: Cause) -> List<Report> {
  claim every cue: Cue { times_reported(result, cue) == @owed(cue) }
  claim every report in result { report is :skipped(_, _) }

  @pending.map(jet => :skipped(jet.cue, cause))
}

fn Figure.skip(edit self, cause: Cause) -> List<Report> {
  claim @pending.is_empty() and @fired == old @fired
  claim every cue: Cue { times_reported(result, cue) == (old self).owed(cue) }

  reports = @skipped(cause)
  @pending.clear()
  reports
}

// Fires the jets whose time has come. The wind may have changed since the figure was planned, so
// this checks it again. A lower jet is fired later, so there's still time to lower a figure that
// hasn't begun.
pub fn Figure.fire(edit self, now: Int, wind: Wind, walkways: [Area]) -> List<Report> {
  proved require @is_in_time(now)

  // **On time.** No jet is left behind, and the ones that are reported are just those fired now.
  claim @is_in_time(now + 1)
  claim every report in result { is_timely_and_dry(report, now, wind, walkways) }
  claim every jet: Jet {
    @times_fired(jet) == (old self).times_fired(jet) + result.count(report => report.jet() == jet)
  }

  // **Dry walkways.** A jet is only fired if its spray misses every walkway in this wind.
  claim every shot in @fired {
    (old @fired).has(shot) or stays_dry(shot.jet, wind, walkways)
  }

  // **Reports.** A cue stops being pending exactly when it's reported.
  claim every cue: Cue {
    @owed(cue) + times_reported(result, cue) == (old self).owed(cue)
  }

  if @fired.is_empty() {
    self = @lowered_past(jet => wind_obstacle(jet, wind, walkways)) catch cause {
      return @skip(cause)
    }
  } else if @pending.any(jet => wets_walkway(jet, wind, walkways)) {
    return @skip(:wind)
  }

  @open_valves(now, wind)
}

fn Figure.open_valves(edit self, now: Int, wind: Wind) -> List<Report> {
  claim @is_in_time(now + 1)
  claim every report in result {
    report.jet() is some(jet) and (old @pending).has(jet) and jet.fires_at() <= now
  }

  claim every jet: Jet {
    @times_fired(jet) == (old self).times_fired(jet) + result.count(report => report.jet() == jet)
  }

  claim every shot in @fired { (old @fired).has(shot) or (old @pending).has(shot.jet) }
  claim every cue: Cue {
    @owed(cue) + times_reported(result, cue) == (old self).owed(cue)
  }

  var reports = List<Report>()
  while @pending.find_where(jet => jet.fires_at() <= now) is some(index) {
    invariant every jet in @pending { (old @pending).has(jet) }

    jet = @pending.remove(index)
    reports.push(report_of(jet, @trim))
    @fired.push(Shot { jet, wind })
  }

  reports
}

pub fn wind_obstacle(jet: Jet, wind: Wind, walkways: [Area]) -> Cause? {
  claim result is not none or stays_dry(jet, wind, walkways)

  if wets_walkway(jet, wind, walkways) { :wind } else { none }
}

fn report_of(jet: Jet, trim: Trim) -> Report {
  proved require jet.scale == trim.scale()
  claim result.cue() == jet.cue

  // A jet is called performed only at its full height, and reduced only below it.
  claim result == :performed(jet) or (result is :reduced(given, _) and given == jet)
  claim (result is :performed(_)) == (jet.height_mm == jet.cue.height_mm)

  match trim {
    :full => :performed(jet)
    :lowered(_, cause) => :reduced(jet, cause)
  }
}
