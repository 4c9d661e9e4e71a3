// The fountain at one moment: the wind, the caps, the water, and the figures that are about to be
// fired or are in the air.
part proofs/stage

import ./basin { Level, Water }
import ./caps { Caps, is_within_reach }
import ./demand { Resource, can_drive, demand, demand_at, total_demand }
import ./figure { Event, Figure, Shot, is_timely_and_dry, keeps_to_caps, wind_obstacle }
import ./jet { Cue, FigureId, Jet, Scale, min_scale }
import ./layout { Layout, Name, Nozzle }
import ./report {
  Cause, Report, has_jet_of, has_skip_of, is_symmetrical, reported_demand, times_reported,
}
import ./sharing { Share, Supply, is_blamed, shared_one_up, shared_out }
import ./spray { Wind, comes_near, stays_dry }

pub type Stage {
  pub readonly layout: Frozen<Layout>,
  pub readonly now: Int = 0,
  pub wind: Wind = Wind {},
  pub caps: Caps = Caps(),
  water: Water,
  pub readonly figures: List<Figure> = [],
}
  // **On time.** The stage never gets past the time at which a jet has to be fired.
  claim every figure in @figures { figure.is_in_time(@now) }

  // **Symmetry.** A group's cues for one moment are never split between two figures.
  claim every id: FigureId { playing(@figures, id) <= 1 }

  // **Limits.** There's enough of everything for all that's booked, at every moment.
  claim @water.basin == @layout.basin
  claim every resource: Resource {
    is_enough(@layout.value, @water, resource, booked_demand(@figures, resource))
  }

spec fn is_enough(layout: Layout, water: Water, resource: Resource, amount: Int) -> Bool {
  if resource is :water { amount <= water.usable_ul() } else { can_drive(layout, resource, amount) }
}

pub spec fn pending_demand(figures: [Figure], resource: Resource) -> Int {
  claim result >= 0

  figures.sum(figure => figure.pending_demand(resource))
}

pub spec fn fired_demand(figures: [Figure], resource: Resource) -> Int {
  claim result >= 0

  figures.sum(figure => figure.fired_demand(resource))
}

spec fn booked_demand(figures: [Figure], resource: Resource) -> Int {
  pending_demand(figures, resource) + fired_demand(figures, resource)
}

// How many reports of this cue the figures have yet to make.
pub spec fn owed(figures: [Figure], cue: Cue) -> Int { figures.sum(figure => figure.owed(cue)) }

pub spec fn playing(figures: [Figure], id: FigureId) -> Int {
  figures.count(figure => figure.plays(id))
}

// Some of the figure's jets have been fired, and others are waiting.
pub spec fn is_half_fired(figures: [Figure], id: FigureId) -> Bool {
  any figure in figures { figure.plays(id) and not figure.fired.is_empty() }
}

// Whatever is left of this jet's figure can no longer have any other scale than the jet's.
pub spec fn is_held_to(figures: [Figure], jet: Jet) -> Bool {
  every figure in figures {
    if figure.plays(jet.cue.figure_id()) {
      not figure.fired.is_empty() and figure.trim.scale() == jet.scale
    }
  }
}

spec fn times_fired(figures: [Figure], jet: Jet) -> Int {
  figures.sum(figure => figure.times_fired(jet))
}

pub proof fn owes_nothing_overdue(stage: Stage, cue: Cue) {
  require cue.peak_at <= stage.now
  claim owed(stage.figures, cue) == 0

  prove every figure in stage.figures { figure.owed(cue) == 0 }
}

pub proof fn plays_nothing_overdue(stage: Stage) {
  claim every id: FigureId { playing(stage.figures, id) == 0 or id.peak_at > stage.now }
}

pub fn Stage.new(layout: Frozen<Layout>) -> Stage { Stage { layout, water: Water(layout.basin) } }

// ## Planning

// Trims figures that peak at the same moment, and books what they need. Returns the reports of the
// cues that had to be skipped.
pub fn Stage.book(edit self, figures: [Figure]) -> List<Report> {
  require every figure in figures { figure.fired.is_empty() }
  proved require every figure in figures { figure.trim == :full }
  proved require every resource: Resource {
    if resource is :nozzle(_, _) { pending_demand(figures, resource) <= 1 }
  }

  proved require every id: FigureId { playing(@figures, id) + playing(figures, id) <= 1 }
  claim every report in result { report is :skipped(_, cause) and cause != :cut }
  claim every resource: Resource {
    fired_demand(@figures, resource) == fired_demand(old @figures, resource)
  }

  // **Together.** A figure is either booked or skipped, and never in part.
  claim every id: FigureId {
    playing(@figures, id) + Int(has_skip_of(result, id))
      <= playing(old @figures, id) + playing(figures, id)
  }

  claim every figure in @added_since(old self) { figure.fired.is_empty() }
  claim every jet: Jet {
    if is_held_to(old @figures, jet) and playing(figures, jet.cue.figure_id()) == 0 {
      is_held_to(@figures, jet)
    }
  }

  // **Reports.** Each cue is either booked or reported, and no earlier booking is lost.
  claim every cue: Cue {
    owed(@figures, cue) + times_reported(result, cue)
      == owed(old @figures, cue) + owed(figures, cue)
  }

  // **No lower than it has to be.** A figure is booked at full height, or else its cause rules out
  // the next step up. It's only skipped if its cause rules out the lowest scale.
  claim (old @figures).is_prefix_of(@figures)
  claim every figure in @added_since(old self) {
    (old self).accounts_for_trim(figure, @added_since(old self))
  }

  claim every report in result {
    (old self).accounts_for_skip(report, figures, @added_since(old self))
  }

  booked = @booked_jets()
  (possible, impossible) = @lower_each(figures, booked)
  prove every resource: Resource {
    if resource is :nozzle(_, _) {
      booked_demand(@figures, resource) + pending_demand(possible, resource) <= 1
    }
  } by {
    nozzle_is_free(possible, booked, resource)
  }

  spare_ul = @water.usable_ul() - booked.sum(jet => jet.volume_ul())
  prove spare_ul == @water.usable_ul() - total_demand(booked, :water)
  supply = Supply { pumps: @layout.pumps, booked, spare_ul }
  shares = sharing.share(supply, possible)
  (granted, denied) = grant(possible, shares)
  prove every figure in granted { @accounts_for_trim(figure, granted) } by {
    trim_is_accounted_for(self, supply, possible, shares, granted, figure)
  }

  prove every report in denied { @accounts_for_skip(report, figures, granted) } by {
    denial_is_accounted_for(self, supply, figures, possible, shares, granted, report)
  }

  prove every report in impossible { @accounts_for_skip(report, figures, granted) }
  prove every resource: Resource { fired_demand(granted, resource) == 0 }
  prove every resource: Resource {
    is_enough(
      @layout.value,
      @water,
      resource,
      booked_demand(@figures, resource) + pending_demand(granted, resource),
    )
  }

  spec added = granted
  @figures.append(granted)
  prove @added_since(old self) == added
  impossible + denied
}

// Gives up all that's set aside for a figure that hasn't been fired, and returns its cues.
pub fn Stage.withdraw(edit self, index: Int) -> List<Cue> {
  proved require 0 <= index < @figures.size and @figures[index].fired.is_empty()
  claim @figures == (old @figures).without(index)
  claim result == (old @figures)[index].pending.map(jet => jet.cue)
  claim every cue: Cue {
    owed(@figures, cue) + result.count_of(cue) == owed(old @figures, cue)
  }

  claim every resource: Resource {
    fired_demand(@figures, resource) == fired_demand(old @figures, resource)
  }

  claim every name: Name { result.count(cue => cue.nozzle.name == name) <= 1 }

  prove every name: Name {
    @figures[index].pending.count(jet => jet.cue.nozzle.name == name) <= 1
  } by {
    uses_nozzle_once(self, @figures[index], name)
  }

  @figures.remove(index).pending.map(jet => jet.cue)
}

// Nothing is set aside for this figure, and every other has just what it had `earlier`.
pub spec fn Stage.has_withdrawn(self, id: FigureId, earlier: Stage) -> Bool {
  playing(@figures, id) == 0
    and every figure in earlier.figures { figure.plays(id) or @figures.has(figure) }
}

fn Stage.booked_jets(self) -> List<Jet> {
  claim @has_booked(result)

  @figures.flat_map(figure => figure.pending + figure.fired.map(shot => shot.jet))
}

// Lowers each figure as if it had the pumps and the basin to itself, or else reports it as skipped.
fn Stage.lower_each(self, figures: [Figure], booked: [Jet]) -> (List<Figure>, List<Report>) {
  require every figure in figures { figure.fired.is_empty() }
  proved require @has_booked(booked) and every figure in figures { figure.trim == :full }
  claim every report in result.1 { report is :skipped(_, _) }
  claim every id: FigureId {
    playing(result.0, id) + Int(has_skip_of(result.1, id)) <= playing(figures, id)
  }

  claim every cue: Cue {
    owed(result.0, cue) + times_reported(result.1, cue) == owed(figures, cue)
  }

  claim every resource: Resource {
    pending_demand(result.0, resource) <= pending_demand(figures, resource)
  }

  claim every figure in result.0 {
    figure.fired.is_empty() and figure.is_in_time(@now) and is_clear_of(figure, booked)
  }

  claim every figure in result.0 {
    @is_lowered_alone(figure) and any original in figures { figure.has_cues_of(original) }
  }

  claim every report in result.1 {
    report is :skipped(cue, cause) and any figure in figures {
      figure.owed(cue) > 0 and @blocks_figure(figure, min_scale, cause)
    }
  }

  var possible = List<Figure>(), reports = List<Report>()
  for index, figure in figures {
    invariant every id: FigureId {
      playing(possible, id) + Int(has_skip_of(reports, id)) <= playing(figures[..index], id)
    }

    lowered = figure.lowered_past(jet => @obstacle(jet, booked)) catch cause {
      reports.append(figure.skipped(cause))
      continue
    }

    possible.push(lowered)
  }

  (possible, reports)
}

// Trims each figure to its share, or else reports it as skipped.
fn grant(figures: [Figure], shares: [Share]) -> (List<Figure>, List<Report>) {
  require every figure in figures { figure.fired.is_empty() }
  proved require shares.size == figures.size and every index, given in shares {
    if given is :granted(trim) { trim.scale() <= figures[index].trim.scale() }
  }

  claim every report in result.1 { report is :skipped(_, _) }
  claim every id: FigureId {
    playing(result.0, id) + Int(has_skip_of(result.1, id)) <= playing(figures, id)
  }

  claim every cue: Cue {
    owed(result.0, cue) + times_reported(result.1, cue) == owed(figures, cue)
  }

  claim every resource: Resource {
    pending_demand(result.0, resource) == shared_out(figures, shares, resource)
  }

  claim every resource: Resource {
    pending_demand(result.0, resource) <= pending_demand(figures, resource)
  }

  claim every figure in result.0 { figure.fired.is_empty() }
  claim every now: Int {
    if every figure in figures { figure.is_in_time(now) } {
      every figure in result.0 { figure.is_in_time(now) }
    }
  }

  claim are_granted(result.0, figures, shares)
  claim every report in result.1 { is_denied(report, figures, shares) }

  var granted = List<Figure>(), reports = List<Report>()
  for index, figure in figures {
    invariant every id: FigureId {
      playing(granted, id) + Int(has_skip_of(reports, id)) <= playing(figures[..index], id)
    }

    invariant every given in granted {
      any at, other in figures {
        shares[at] == :granted(given.trim) and given.has_cues_of(other)
      }
    }

    invariant every level: Scale {
      every resource: Resource {
        demand_one_up(granted, level, resource)
          == range_list(0, index).sum(at => shares[at].demand_one_up(figures[at], level, resource))
      }
    }

    invariant every resource: Resource {
      pending_demand(granted, resource)
        == range_list(0, index).sum(at => shares[at].demand(figures[at], resource))
    }

    invariant every resource: Resource {
      pending_demand(granted, resource) <= pending_demand(figures[..index], resource)
    }

    match shares[index] {
      :granted(trim) => granted.push(figure.trimmed(trim))
      :denied(cause) => reports.append(figure.skipped(cause))
    }
  }

  (granted, reports)
}

// What would stop a jet even if it had the pumps to itself. A lower jet leaves later, lands sooner
// and sprays less far, so lowering one never runs it into a new obstacle.
fn Stage.obstacle(self, jet: Jet, booked: [Jet]) -> Cause? {
  claim if @has_booked(booked) and result is some(cause) { @blocks(jet, cause) }
  claim if result is none {
    is_within_reach(jet, @caps)
      and jet.fires_at() >= @now
      and every other in booked { not jet.collides_with(other) }
  }

  prove every other in booked {
    if @has_booked(booked) and jet.collides_with(other) { @blocks(jet, :busy) }
  } by {
    spec resource = Resource.nozzle(jet.cue.nozzle.name, max(jet.leaves_at(), other.leaves_at()))
    prove total_demand(booked, resource) > 0
  }

  if jet.height_mm > @caps.reach_mm(jet.cue.nozzle.value) { return :reach }
  if jet.fires_at() < @now { return :late }
  if booked.any(other => jet.collides_with(other)) { return :busy }
  wind_obstacle(jet, @wind, @layout.walkways)
}

// ## What it means to be lowered for good reason

spec fn Stage.added_since(self, earlier: Stage) -> [Figure] {
  @figures[min(earlier.figures.size, @figures.size)..]
}

// The figure, which is one of those that are `added` to this stage, couldn't have had one step
// more.
spec fn Stage.accounts_for_trim(self, figure: Figure, added: [Figure]) -> Bool {
  :lowered(scale, cause) = figure.trim else return true
  @blocks_figure(figure, scale + 1, cause) or any resource: Resource {
    is_blamed(resource, cause, figure, scale + 1)
      and not @has_spare(resource, demand_one_up(added, scale + 1, resource))
  }
}

// The report is of a cue whose figure couldn't have had the lowest scale, beside those that are
// `added`.
spec fn Stage.accounts_for_skip(self, report: Report, asked: [Figure], added: [Figure]) -> Bool {
  :skipped(cue, cause) = report else return false
  any figure in asked {
    figure.owed(cue) > 0
      and (@blocks_figure(figure, min_scale, cause) or any resource: Resource {
        own = demand_at(figure.pending, min_scale, resource)
        is_blamed(resource, cause, figure, min_scale)
          and not @has_spare(resource, own + demand_one_up(added, min_scale, resource))
      })
  }
}

spec fn Stage.blocks_figure(self, figure: Figure, scale: Scale, cause: Cause) -> Bool {
  any jet in figure.pending { @blocks(Jet(jet.cue, scale), cause) }
}

// The cause would stop this jet even if no other was being planned.
spec fn Stage.blocks(self, jet: Jet, cause: Cause) -> Bool {
  Cue { nozzle, peak_at, .. } = jet.cue
  match cause {
    :reach => not is_within_reach(jet, @caps)
    :late => @now + nozzle.valve_delay_ms + jet.rise_ms > peak_at
    :busy => any time: Int {
      demand(jet, :nozzle(nozzle.name, time)) > 0 and not @has_spare(:nozzle(nozzle.name, time), 1)
    }
    :wind => comes_near(jet, @wind, @layout.walkways)
    :pump | :basin | :cut | :rewound => false
  }
}

spec fn Stage.has_spare(self, resource: Resource, amount: Int) -> Bool {
  is_enough(@layout.value, @water, resource, booked_demand(@figures, resource) + amount)
}

// What the figures would take if each had one step more, but none had more than `level`.
spec fn demand_one_up(figures: [Figure], level: Scale, resource: Resource) -> Int {
  figures.sum(figure => demand_at(figure.pending, min(figure.trim.scale() + 1, level), resource))
}

// ## Playing

// When the figure's next jet is fired, or else when it ends.
fn next_event_of(figure: Figure) -> Int {
  claim figure.is_in_time(result)
  claim if figure.pending.is_empty() {
    every shot in figure.fired { shot.jet.lands_at() <= result }
  }

  if figure.pending.min_by(jet => jet.fires_at()) is some(first) { return first.fires_at() }
  last = figure.fired.max_by(shot => shot.jet.lands_at())
    else panic("a figure leaves the stage once it has no jets")
  last.jet.lands_at()
}

// Moves the time on to `limit`, or to the next event if that's sooner, so that no jet misses its
// cue. Returns whether an event is now due.
pub fn Stage.wait_until(edit self, limit: Int) -> Bool {
  require @now <= limit
  claim old @now <= @now <= limit and (result or @now == limit)

  event_at = @figures.map(figure => next_event_of(figure)).min()
  time = min(event_at else limit, limit)
  @water.refill(time - @now)
  @now = time
  event_at == time
}

// Runs one of the events that are due now.
pub fn Stage.run_event(edit self) -> Event {
  // **On time.** Each jet that's reported is fired at the time that its report gives, and is dry.
  claim every report in result.reports { is_timely_and_dry(report, @now, @wind, @layout.walkways) }

  // **Caps.** None is above the cap that its nozzle has now.
  claim every report in result.reports { keeps_to_caps(report, @caps) }

  claim every report in result.reports { report is not :skipped(_, :cut) }

  // Those are just the jets that go up, and none leaves the stage before it has landed.
  claim every jet: Jet {
    if jet.lands_at() > @now {
      times_fired(@figures, jet)
        == times_fired(old @figures, jet) + result.reports.count(report => report.jet() == jet)
    }
  }

  // **Dry walkways.** Each new shot misses this fountain's walkways in the current wind.
  claim every figure in @figures {
    every shot in figure.fired {
      has_fired(old @figures, shot) or stays_dry(shot.jet, old @wind, old @layout.walkways)
    }
  }

  // **Reports.** A booked cue only stops being owed a report by getting one.
  claim every cue: Cue {
    owed(@figures, cue) + times_reported(result.reports, cue) == owed(old @figures, cue)
  }

  // **Limits.** The jets that are reported count against their pumps and nozzles until they land.
  claim every resource: Resource {
    if resource.is_ahead_of(@now) {
      fired_demand(@figures, resource)
        == fired_demand(old @figures, resource) + reported_demand(result.reports, resource)
    }
  }

  // **Symmetry.** The jets that are reported have the scale that their figure is held to from now
  // on.
  claim every id: FigureId { playing(@figures, id) <= playing(old @figures, id) }
  claim every jet: Jet {
    if is_held_to(old @figures, jet) { is_held_to(@figures, jet) }
  }

  claim every report in result.reports {
    if report.jet() is some(jet) {
      is_held_to(@figures, jet)
        and playing(old @figures, jet.cue.figure_id()) > 0
        and every other: Jet {
          if is_held_to(old @figures, other) and other.cue.figure_id() == jet.cue.figure_id() {
            other.scale == jet.scale
          }
        }
    }
  }

  claim is_symmetrical(result.reports)
  claim every id: FigureId {
    if is_half_fired(@figures, id) {
      is_half_fired(old @figures, id) or has_jet_of(result.reports, id)
    }
  }

  // **Together.** Nothing is left of a figure that's skipped, and none of it is fired then.
  claim every id: FigureId {
    if has_skip_of(result.reports, id) {
      playing(@figures, id) == 0
        and playing(old @figures, id) > 0
        and not has_jet_of(result.reports, id)
    }
  }

  // **No lower than it has to be.** Just one figure changes, and only the current wind or caps
  // lower it.
  claim (result.reports.is_empty() and @figures == old @figures) or any index, was in old @figures {
    if @figures.size == (old @figures).size {
      @figures == (old @figures).with_item_at(index, @figures[index])
        and @figures[index].only_yields_to_wind_or_cap(
          was, result.reports, @wind, @caps, @layout.walkways,
        )
    } else {
      @figures == (old @figures).without(index)
        and was.only_yields_to_wind_or_cap(was, result.reports, @wind, @caps, @layout.walkways)
    }
  }

  index = @figures.find_where(figure => next_event_of(figure) <= @now) else return Event {}
  if @figures[index].pending.is_empty() {
    ended = @figures.remove(index)
    lost_ul = ended.fired.sum(shot => @lost_ul(shot))
    prove lost_ul <= ended.fired_demand(:water)
    prove every resource: Resource {
      booked_demand(@figures, resource) + ended.fired_demand(resource)
        == booked_demand(old @figures, resource)
    }

    prove booked_demand(old @figures, :water) <= @water.usable_ul()
    prove every resource: Resource {
      if resource.is_ahead_of(@now) { ended.fired_demand(resource) == 0 }
    }

    @water.lose(lost_ul)
    return Event {}
  }

  event = @figures[index].fire(@now, @wind, @caps, @layout.walkways)
  prove every at, figure in old @figures {
    every id: FigureId {
      if figure.plays(id) and (old @figures)[index].plays(id) { at == index }
    }
  }

  // A figure that was skipped whole has nothing in the air to wait for.
  if @figures[index].pending.is_empty() and @figures[index].fired.is_empty() {
    _ = @figures.remove(index)
  }

  event
}

spec fn has_fired(figures: [Figure], shot: Shot) -> Bool {
  any figure in figures { figure.fired.has(shot) }
}

// ## Looking

pub fn Stage.pending_cues(self) -> List<Cue> {
  claim every cue: Cue { result.count_of(cue) == owed(@figures, cue) }

  @figures.flat_map(figure => figure.pending.map(jet => jet.cue))
}

pub fn Stage.height_mm(self, nozzle: Nozzle) -> Int {
  @figures.sum(figure => figure.fired.sum(shot => {
    if shot.jet.cue.nozzle.name == nozzle.name { shot.jet.height_at(@now) } else { 0 }
  }))
}

pub fn Stage.level(self) -> Level {
  // **Limits.** The basin is never under its minimum depth, or over its full one.
  claim result.is_within(@layout.basin)

  away_ul = @figures.sum(figure => @figure_away_ul(figure))
  prove 0 <= away_ul <= fired_demand(@figures, :water) <= @water.usable_ul()
  @water.level(away_ul)
}

fn Stage.figure_away_ul(self, figure: Figure) -> Int {
  claim 0 <= result <= figure.fired_demand(:water)

  figure.fired.sum(shot => @away_ul(shot))
}

// How much of a shot's water is out of the basin. All that returns does so as the jet lands.
fn Stage.away_ul(self, shot: Shot) -> Int {
  claim 0 <= result <= demand(shot.jet, :water)

  jet = shot.jet
  if @now >= jet.lands_at() { return @lost_ul(shot) }
  jet.flow_ml_per_s * (@now - jet.leaves_at()).clamp(0, jet.rise_ms)
}

fn Stage.lost_ul(self, shot: Shot) -> Int { spray.lost_ul(shot.jet, shot.wind, @layout.basin.area) }
