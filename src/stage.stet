// The fountain at one moment: the wind, the water, and the figures that are about to be fired or
// are in the air.
import ./basin { Level, Water }
import ./figure { Figure, Shot, is_timely_and_dry, wind_obstacle }
import ./jet { Cue, Jet }
import ./layout { Layout, Nozzle }
import ./report { Cause, Report, times_reported }
import ./sharing { Supply }
import ./spray { Wind, stays_dry }

pub type Stage {
  pub readonly layout: Frozen<Layout>,
  pub readonly now: Int = 0,
  pub wind: Wind = Wind {},
  water: Water,
  figures: List<Figure> = [],
}
  // **On time.** The stage never gets past the time at which a jet has to be fired.
  claim every figure in @figures { figure.is_in_time(@now) }

// How many reports of this cue the figures have yet to make.
spec fn owed(figures: [Figure], cue: Cue) -> Int { figures.sum(figure => figure.owed(cue)) }

spec fn times_fired(figures: [Figure], jet: Jet) -> Int {
  figures.sum(figure => figure.times_fired(jet))
}

pub fn Stage.new(layout: Layout) -> Stage {
  Stage { layout: Frozen.of(layout), water: Water(layout.basin) }
}

// ## Planning

// Trims figures that peak at the same moment, and books what they need. Returns the reports of the
// cues that had to be skipped.
pub fn Stage.book(edit self, figures: [Figure]) -> List<Report> {
  require every figure in figures { figure.fired.is_empty() }
  claim every report in result { report is :skipped(_, _) }

  // **Reports.** Each cue is either booked or reported, and no earlier booking is lost.
  claim every cue: Cue {
    owed(@figures, cue) + times_reported(result, cue)
      == owed(old @figures, cue) + owed(figures, cue)
  }

  booked = @figures.flat_map(figure => figure.pending + figure.fired.map(shot => shot.jet))
  var reports = List<Report>(), possible = List<Figure>()
  for index, figure in figures {
    invariant every other in possible { other.is_in_time(@now) }
    invariant every cue: Cue {
      owed(possible, cue) + times_reported(reports, cue) == owed(figures[..index], cue)
    }

    lowered = figure.lowered_past(jet => @obstacle(jet, booked)) catch cause {
      reports.append(figure.skipped(cause))
      continue
    }

    possible.push(lowered)
  }

  spare_ul = @water.usable_ul() - booked.sum(jet => jet.volume_ul())
  shares = sharing.share(Supply { pumps: @layout.pumps, booked, spare_ul }, possible)
  for index, figure in possible {
    invariant every other in @figures { other.is_in_time(@now) }
    invariant every cue: Cue {
      owed(@figures, cue) + times_reported(reports, cue) + owed(possible[index..], cue)
        == owed(old @figures, cue) + owed(figures, cue)
    }

    match shares[index] {
      :granted(trim) => @figures.push(figure.trimmed(trim))
      :denied(cause) => reports.append(figure.skipped(cause))
    }
  }

  reports
}

// What would stop a jet even if it had the pumps to itself. A lower jet leaves later, lands sooner
// and sprays less far, so lowering one never runs it into a new obstacle.
fn Stage.obstacle(self, jet: Jet, booked: [Jet]) -> Cause? {
  if jet.height_mm > jet.cue.nozzle.max_height_mm { return :reach }
  if jet.fires_at() < @now { return :late }
  if booked.any(other => jet.collides_with(other)) { return :busy }
  wind_obstacle(jet, @wind, @layout.walkways)
}

// ## Playing

// When the figure's next jet is fired, or else when it ends.
fn next_event_of(figure: Figure) -> Int {
  claim figure.is_in_time(result)
  claim if figure.pending.is_empty() {
    every shot in figure.fired { shot.jet.lands_at() <= result }
  }

  if figure.pending.min_by(jet => jet.fires_at()) is some(first) { return first.fires_at() }
  last = figure.fired.max_by(shot => shot.jet.lands_at())
    else panic("a figure leaves the stage once it has no jets")
  last.jet.lands_at()
}

// Moves the time on to `limit`, or to the next event if that's sooner, so that no jet misses its
// cue. Returns whether an event is now due.
pub fn Stage.wait_until(edit self, limit: Int) -> Bool {
  require @now <= limit

  event_at = @figures.map(figure => next_event_of(figure)).min()
  time = min(event_at else limit, limit)
  @water.refill(time - @now)
  @now = time
  event_at == time
}

// Runs one of the events that are due now, and returns the reports that it gives rise to.
pub fn Stage.run_event(edit self) -> List<Report> {
  // **On time.** Each jet that's reported is fired at the time that its report gives, and is dry.
  claim every report in result { is_timely_and_dry(report, @now, @wind, @layout.walkways) }

  // Those are just the jets that go up, and none leaves the stage before it has landed.
  claim every jet: Jet {
    if jet.lands_at() > @now {
      times_fired(@figures, jet)
        == times_fired(old @figures, jet) + result.count(report => report.jet() == jet)
    }
  }

  // **Dry walkways.** Each new shot misses this fountain's walkways in the current wind.
  claim every figure in @figures {
    every shot in figure.fired {
      has_fired(old @figures, shot) or stays_dry(shot.jet, old @wind, old @layout.walkways)
    }
  }

  // **Reports.** A booked cue only stops being owed a report by getting one.
  claim every cue: Cue {
    owed(@figures, cue) + times_reported(result, cue) == owed(old @figures, cue)
  }

  index = @figures.find_where(figure => next_event_of(figure) <= @now) else return []
  if @figures[index].pending.is_empty() {
    ended = @figures.remove(index)
    @water.lose(ended.fired.sum(shot => @lost_ul(shot)))
    return []
  }

  reports = @figures[index].fire(@now, @wind, @layout.walkways)

  // A figure that was skipped whole has nothing in the air to wait for.
  if @figures[index].pending.is_empty() and @figures[index].fired.is_empty() {
    _ = @figures.remove(index)
  }

  reports
}

spec fn has_fired(figures: [Figure], shot: Shot) -> Bool {
  any figure in figures { figure.fired.has(shot) }
}

// ## Looking

pub fn Stage.height_mm(self, nozzle: Nozzle) -> Int {
  @figures.sum(figure => figure.fired.sum(shot => {
    if shot.jet.cue.nozzle.name == nozzle.name { shot.jet.height_at(@now) } else { 0 }
  }))
}

pub fn Stage.level(self) -> Level {
  @water.level(@figures.sum(figure => figure.fired.sum(shot => @away_ul(shot))))
}

// How much of a shot's water is out of the basin. All that returns does so as the jet lands.
fn Stage.away_ul(self, shot: Shot) -> Int {
  jet = shot.jet
  if @now >= jet.lands_at() { return @lost_ul(shot) }
  jet.flow_ml_per_s * (@now - jet.leaves_at()).clamp(0, jet.rise_ms)
}

fn Stage.lost_ul(self, shot: Shot) -> Int { spray.lost_ul(shot.jet, shot.wind, @layout.basin.area) }
