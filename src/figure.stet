// A figure is the jets of one symmetrical group that peak at the same moment. They have one scale
// between them. This is the only module that can fire a jet.
import ./caps { Caps, is_within_reach }
import ./demand { Resource, demand, demand_at, demand_at_own_scale, lower_takes_less, total_demand }
import ./jet { Cue, FigureId, Jet, Scale, is_made_anew, lower_is_smaller, min_scale }
import ./layout { Area }
import ./report { Cause, Report, reported_demand, times_reported }
import ./spray { Wind, comes_near, stays_dry, wets_walkway }

pub type LoweredScale = Scale where it < 100
pub type Trim = full | lowered(LoweredScale, Cause)

pub fn Trim.scale(self) -> Scale {
  match self {
    :full => 100
    :lowered(scale, _) => scale
  }
}

// The report is of a jet that has this trim, and gives its cause.
pub spec fn Trim.explains(self, report: Report) -> Bool {
  match report {
    :performed(jet) => self == :full and jet.scale == 100
    :reduced(jet, given) => self is :lowered(scale, cause) and jet.scale == scale and given == cause
    :skipped(_, _) => false
  }
}

// A jet that has been fired, and the wind that it was fired in.
pub type Shot { pub readonly jet: Jet, pub readonly wind: Wind }

// What came of a figure's turn on the stage.
pub data Event {
  reports: List<Report> = [],
  is_lopsided: Bool = false,  // The figure was stopped half fired.
}

pub type Figure {
  pub readonly trim: Trim,
  pub readonly pending: List<Jet>,
  pub readonly fired: List<Shot> = [],
}
  // **Symmetry.** All of a figure's jets are lowered by the same proportion, fired or not.
  claim every jet in @pending { jet.scale == @trim.scale() }
  claim every shot in @fired { shot.jet.scale == @trim.scale() }
  claim every a in @pending {
    every b in @pending { a.cue.figure_id() == b.cue.figure_id() }
  }

// How many reports of this cue the figure has yet to make.
pub spec fn Figure.owed(self, cue: Cue) -> Int { @pending.count(jet => jet.cue == cue) }

// One of the jets that are waiting belongs to this figure of the show.
pub spec fn Figure.plays(self, id: FigureId) -> Bool {
  any jet in @pending { jet.cue.figure_id() == id }
}

pub spec fn Figure.has_cues_of(self, other: Figure) -> Bool {
  @pending.size == other.pending.size
    and every index, jet in @pending { jet.cue == other.pending[index].cue }
}

pub spec fn Figure.pending_demand(self, resource: Resource) -> Int {
  claim result >= 0

  total_demand(@pending, resource)
}

pub spec fn Figure.fired_demand(self, resource: Resource) -> Int {
  claim result >= 0

  @fired.sum(shot => demand(shot.jet, resource))
}

pub spec fn Figure.times_fired(self, jet: Jet) -> Int { @fired.count(shot => shot.jet == jet) }

// None of the jets that are waiting should have been fired before `now`.
pub spec fn Figure.is_in_time(self, now: Int) -> Bool {
  every jet in @pending { jet.fires_at() >= now }
}

// If the report is of a jet, then that's a jet to be fired at this very time, and it's dry.
pub spec fn is_timely_and_dry(report: Report, now: Int, wind: Wind, walkways: [Area]) -> Bool {
  if report.jet() is some(jet) { jet.fires_at() == now and stays_dry(jet, wind, walkways) }
}

// If the report is of a jet, then its nozzle can throw that high under these caps.
pub spec fn keeps_to_caps(report: Report, caps: Caps) -> Bool {
  if report.jet() is some(jet) { is_within_reach(jet, caps) }
}

// Returns the figure at its cues' full heights.
pub fn Figure.new(cues: [Cue]) -> Figure {
  proved require every cue in cues { cue.figure_id() == cues[0].figure_id() }
  claim result.fired.is_empty() and result.trim == :full
  claim every cue: Cue { result.owed(cue) == cues.count_of(cue) }
  claim every id: FigureId {
    result.plays(id) == any cue in cues { cue.figure_id() == id }
  }

  claim every resource: Resource {
    if resource is :nozzle(name, _) {
      result.pending_demand(resource) <= cues.count(cue => cue.nozzle.name == name)
    }
  }

  Figure { trim: :full, pending: cues.map(cue => Jet(cue, 100)) }
}

// Whether this is the figure with that id, and none of its jets has been fired.
pub fn Figure.is_unfired(self, id: FigureId) -> Bool {
  claim result == (@fired.is_empty() and @plays(id))

  // The time is compared first only for speed. Making an id copies a name, and a crowded stage has
  // thousands of jets for other moments.
  @fired.is_empty()
    and @pending.any(jet => jet.cue.peak_at == id.peak_at and jet.cue.figure_id() == id)
}

pub fn Figure.trimmed(self, trim: Trim) -> Figure {
  require @fired.is_empty()
  claim result.trim == trim and result.fired.is_empty() and result.has_cues_of(self)
  claim every cue: Cue { result.owed(cue) == @owed(cue) }
  claim every scale: Scale {
    every resource: Resource {
      demand_at(result.pending, scale, resource) == demand_at(@pending, scale, resource)
    }
  }

  claim every resource: Resource {
    result.pending_demand(resource) == demand_at(@pending, trim.scale(), resource)
  }

  claim every resource: Resource {
    if trim.scale() <= @trim.scale() {
      result.pending_demand(resource) <= @pending_demand(resource)
    }
  } by {
    if trim.scale() <= @trim.scale() {
      lower_takes_less(@pending, trim.scale(), @trim.scale(), resource)
    }

    demand_at_own_scale(@pending, @trim.scale(), resource)
  }

  claim every now: Int {
    if trim.scale() <= @trim.scale() and @is_in_time(now) { result.is_in_time(now) }
  }

  prove every jet in @pending {
    if trim.scale() <= jet.scale { Jet(jet.cue, trim.scale()).rise_ms <= jet.rise_ms }
  } by {
    lower_is_smaller(Jet(jet.cue, trim.scale()), jet)
  }

  Figure { trim, pending: @pending.map(jet => Jet(jet.cue, trim.scale())) }
}

// At this scale, the obstacle would stop one of the jets that are waiting, for this cause.
pub spec fn Figure.meets(self, obstacle: fn(Jet) -> Cause?, scale: Scale, cause: Cause) -> Bool {
  any jet in @pending { obstacle(Jet(jet.cue, scale)) == cause }
}

// Lowers the figure until none of its jets meets an obstacle. If it runs out of room, it fails with
// the last one.
pub fn Figure.lowered_past(self, obstacle: pure fn(Jet) -> Cause?) -> Figure fails Cause {
  require @fired.is_empty()
  claim if succeeds {
    result.fired.is_empty()
      and result.has_cues_of(self)
      and every resource: Resource { result.pending_demand(resource) <= @pending_demand(resource) }
      and every jet in result.pending { obstacle(jet) is none }
      and every cue: Cue { result.owed(cue) == @owed(cue) }
      and every now: Int {
        if @is_in_time(now) { result.is_in_time(now) }
      }
  }

  // **No lower than it has to be.** Every scale that it passes over is ruled out, and the cause
  // that it gives is what ruled out the last of them.
  claim every scale: Scale {
    if scale <= @trim.scale() and (fails or scale > result.trim.scale()) {
      any cause: Cause { @meets(obstacle, scale, cause) }
    }
  }

  claim if fails cause { @meets(obstacle, min_scale, cause) }
  claim if succeeds {
    result == self
      or (result.trim is :lowered(scale, cause)
        and scale < @trim.scale()
        and @meets(obstacle, scale + 1, cause))
  }

  var figure = self
  loop {
    cause = figure.first_obstacle(obstacle) else return figure
    prove every jet in figure.pending { Jet(jet.cue, figure.trim.scale()) == jet } by {
      is_made_anew(jet)
    }

    scale = LoweredScale.of(figure.trim.scale() - 1) else fail cause
    figure = figure.trimmed(:lowered(scale, cause))
  }
}

pub fn Figure.first_obstacle(self, obstacle: pure fn(Jet) -> Cause?) -> Cause? {
  claim if result is none {
    every jet in @pending { obstacle(jet) is none }
  }

  claim if result is some(cause) {
    any jet in @pending { obstacle(jet) == cause }
  }

  for jet in @pending {
    if obstacle(jet) is some(cause) { return cause }
  }

  none
}

// The reports to make if the jets that haven't been fired are given up.
pub fn Figure.skipped(self, cause: Cause) -> List<Report> {
  claim every cue: Cue { times_reported(result, cue) == @owed(cue) }
  claim every report in result {
    report is :skipped(cue, given) and given == cause and @owed(cue) > 0
  }

  @pending.map(jet => :skipped(jet.cue, cause))
}

fn Figure.skip(edit self, cause: Cause) -> List<Report> {
  claim @pending.is_empty() and @fired == old @fired
  claim every resource: Resource { reported_demand(result, resource) == 0 }
  claim every cue: Cue { times_reported(result, cue) == (old self).owed(cue) }

  reports = @skipped(cause)
  @pending.clear()
  reports
}

// As the cause says, the jet would be too high for its nozzle, or would spray a walkway or very
// nearly.
spec fn is_ruled_out(jet: Jet, cause: Cause, wind: Wind, caps: Caps, walkways: [Area]) -> Bool {
  (cause == :reach and not is_within_reach(jet, caps))
    or (cause == :wind and comes_near(jet, wind, walkways))
}

// At this scale, the cause rules out one of the jets that are waiting.
pub spec fn Figure.is_ruled_out_at(
  self,
  scale: Scale,
  cause: Cause,
  wind: Wind,
  caps: Caps,
  walkways: [Area],
) -> Bool {
  any jet in @pending {
    is_ruled_out(Jet(jet.cue, scale), cause, wind, caps, walkways)
  }
}

// Firing has only lowered the figure from what it `was` for a wind or a cap that rules out the next
// step up, and only skipped it for one that rules out the lowest scale that it could still have.
pub spec fn Figure.only_yields_to_wind_or_cap(
  self,
  was: Figure,
  reports: [Report],
  wind: Wind,
  caps: Caps,
  walkways: [Area],
) -> Bool {
  is_lowered = was.fired.is_empty()
    and @trim is :lowered(scale, cause)
    and scale < was.trim.scale()
    and was.is_ruled_out_at(scale + 1, cause, wind, caps, walkways)
  lowest = if was.fired.is_empty() { min_scale } else { was.trim.scale() }
  (@trim == was.trim or is_lowered) and every report in reports {
    if report is :skipped(_, cause) {
      was.is_ruled_out_at(lowest, cause, wind, caps, walkways)
    } else {
      @trim.explains(report)
    }
  }
}

// Fires the jets whose time has come. The wind or a cap may have changed since the figure was
// planned, so this checks them again. A lower jet is fired later, so there's still time to lower a
// figure that hasn't begun.
pub fn Figure.fire(edit self, now: Int, wind: Wind, caps: Caps, walkways: [Area]) -> Event {
  proved require @is_in_time(now)

  // **On time.** No jet is left behind, and the ones that are reported are just those fired now.
  claim @is_in_time(now + 1)
  claim every report in result.reports { is_timely_and_dry(report, now, wind, walkways) }
  claim every jet: Jet {
    @times_fired(jet)
      == (old self).times_fired(jet) + result.reports.count(report => report.jet() == jet)
  }

  // **Dry walkways.** A jet is only fired if its spray misses every walkway in this wind.
  claim every shot in @fired {
    (old @fired).has(shot) or stays_dry(shot.jet, wind, walkways)
  }

  // **Caps.** No jet is fired above its cap, so no water leaves a nozzle that's shut off.
  claim every report in result.reports { keeps_to_caps(report, caps) }
  claim every shot in @fired {
    (old @fired).has(shot) or caps.at(shot.jet.cue.nozzle.name) != 0
  }

  // **Reports.** A cue stops being pending exactly when it's reported.
  claim every cue: Cue {
    @owed(cue) + times_reported(result.reports, cue) == (old self).owed(cue)
  }

  // **Symmetry.** What's reported is at the figure's scale, which is fixed once a jet has been
  // fired.
  claim every id: FigureId { (old self).plays(id) or not @plays(id) }
  claim (old @fired).is_empty() or (not @fired.is_empty() and @trim == old @trim)
  claim @fired.size == old @fired.size or any report in result.reports { report.jet() is not none }
  claim every report in result.reports {
    if report.jet() is some(jet) {
      jet.scale == @trim.scale() and not @fired.is_empty() and (old self).plays(jet.cue.figure_id())
    }
  }

  // **Together.** If one cue is skipped, so are all that were waiting.
  claim every report in result.reports {
    if report is :skipped(cue, _) {
      @pending.is_empty()
        and (old self).plays(cue.figure_id())
        and every other in result.reports { other is :skipped(_, _) }
    }
  }

  // **Limits.** Firing takes no more than was booked.
  claim every resource: Resource {
    @fired_demand(resource)
        == (old self).fired_demand(resource) + reported_demand(result.reports, resource)
      and @pending_demand(resource) + reported_demand(result.reports, resource)
        <= (old self).pending_demand(resource)
  }

  // **No lower than it has to be.**
  claim @only_yields_to_wind_or_cap(old self, result.reports, wind, caps, walkways)

  prove every jet in @pending { Jet(jet.cue, @trim.scale()) == jet } by { is_made_anew(jet) }
  if @fired.is_empty() {
    self = @lowered_past(jet => firing_obstacle(jet, wind, caps, walkways)) catch cause {
      return Event { reports: @skip(cause) }
    }
  } else if @first_obstacle(jet => firing_obstacle(jet, wind, caps, walkways)) is some(cause) {
    return Event { reports: @skip(cause), is_lopsided: true }
  }

  Event { reports: @open_valves(now, wind) }
}

fn Figure.open_valves(edit self, now: Int, wind: Wind) -> List<Report> {
  claim @is_in_time(now + 1)
  claim every report in result {
    report.jet() is some(jet) and (old @pending).has(jet) and jet.fires_at() <= now
  }

  claim every resource: Resource {
    @fired_demand(resource) == (old self).fired_demand(resource) + reported_demand(result, resource)
      and @pending_demand(resource) + reported_demand(result, resource)
        == (old self).pending_demand(resource)
  }

  claim every jet in @pending { (old @pending).has(jet) }
  claim @fired.size == old @fired.size + result.size
  claim @trim == old @trim and every report in result { @trim.explains(report) }

  claim every jet: Jet {
    @times_fired(jet) == (old self).times_fired(jet) + result.count(report => report.jet() == jet)
  }

  claim every shot in @fired { (old @fired).has(shot) or (old @pending).has(shot.jet) }
  claim every cue: Cue {
    @owed(cue) + times_reported(result, cue) == (old self).owed(cue)
  }

  var reports = List<Report>()
  while @pending.find_where(jet => jet.fires_at() <= now) is some(index) {
    invariant every jet in @pending { (old @pending).has(jet) }

    jet = @pending.remove(index)
    reports.push(report_of(jet, @trim))
    @fired.push(Shot { jet, wind })
  }

  reports
}

// What would stop a jet that has been planned. Reach comes first, as it does in planning.
fn firing_obstacle(jet: Jet, wind: Wind, caps: Caps, walkways: [Area]) -> Cause? {
  claim if result is some(cause) {
    is_ruled_out(jet, cause, wind, caps, walkways)
  } else {
    is_within_reach(jet, caps) and stays_dry(jet, wind, walkways)
  }

  if jet.height_mm > caps.reach_mm(jet.cue.nozzle.value) { return :reach }
  wind_obstacle(jet, wind, walkways)
}

pub fn wind_obstacle(jet: Jet, wind: Wind, walkways: [Area]) -> Cause? {
  claim result is not none or stays_dry(jet, wind, walkways)
  claim result is none or (result == :wind and comes_near(jet, wind, walkways))

  if wets_walkway(jet, wind, walkways) { :wind } else { none }
}

fn report_of(jet: Jet, trim: Trim) -> Report {
  proved require jet.scale == trim.scale()
  claim result.cue() == jet.cue and trim.explains(result)

  // A jet is called performed only at its full height, and reduced only below it.
  claim result == :performed(jet) or (result is :reduced(given, _) and given == jet)
  claim (result is :performed(_)) == (jet.height_mm == jet.cue.height_mm)

  match trim {
    :full => :performed(jet)
    :lowered(_, cause) => :reduced(jet, cause)
  }
}
