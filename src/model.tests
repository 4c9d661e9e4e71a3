// A slow, plain fountain, written from README.md and NOTES.md, that says what every report and poll
// should be. It lives through each millisecond, and works out every quantity for itself. Keep it
// that way, since a helper that it shared with the real code would hide its own mistakes.
import ./layout { Area, Layout, Name, Nozzle }
import ./report { Cause }
import ./spray { Wind }

// ## Physics

// A cue, at some percentage of its height.
data Burst { id: Int, nozzle: Nozzle, asked_mm: Int, peak_at: Int, percent: Int, rise_ms: Int }

fn Burst.at(self, percent: Int) -> Burst {
  height_mm = @asked_mm * percent / 100
  var rise_ms = (1000.0 * (F64(height_mm) / 4905.0).sqrt()).to_int_clamped(1, 4000) - 1
  while 4905 * rise_ms * rise_ms <= 1_000_000 * height_mm { rise_ms += 1 }
  Burst { ..self, percent, rise_ms }
}

fn Burst.height_mm(self) -> Int { @asked_mm * @percent / 100 }
fn Burst.fires_at(self) -> Int { @peak_at - @rise_ms - @nozzle.valve_delay_ms }
fn Burst.is_pumping(self, time: Int) -> Bool { 0 < @peak_at - time <= @rise_ms }

fn Burst.ul_per_ms(self) -> Int {
  (7854 * @nozzle.bore_mm.pow(2) * 981 * @rise_ms).ceil_div(1_000_000_000)
}

fn Burst.volume_ul(self) -> Int { @ul_per_ms() * @rise_ms }

// A rectangle of whole millimeters, which may be empty.
data Patch { west: Int, east: Int, south: Int, north: Int }

fn Patch.size(self) -> Int { max(@east - @west + 1, 0) * max(@north - @south + 1, 0) }

fn Patch.within(self, area: Area) -> Patch {
  Patch {
    west: max(@west, area.west),
    east: min(@east, area.east),
    south: max(@south, area.south),
    north: min(@north, area.north),
  }
}

fn Burst.spray(self, wind: Wind) -> Patch {
  scatter = (@height_mm() * @nozzle.spread_percent).ceil_div(100)
  Patch {
    west: @nozzle.x - scatter - @drift_mm(-wind.east),
    east: @nozzle.x + scatter + @drift_mm(wind.east),
    south: @nozzle.y - scatter - @drift_mm(-wind.north),
    north: @nozzle.y + scatter + @drift_mm(wind.north),
  }
}

fn Burst.drift_mm(self, speed: Int) -> Int {
  (max(speed, 0) * @nozzle.drift_percent * @rise_ms).ceil_div(50_000)
}

// ## The fountain

data Fired { burst: Burst, returns_ul: Int }

// A figure. Its `cause` is why it's no higher.
data Act { waiting: List<Burst>, fired: List<Fired> = [], cause: Cause? = none }

fn Act.at(self, percent: Int) -> Act {
  Act { ..self, waiting: @waiting.map(each => each.at(percent)) }
}

fn Act.percent(self) -> Int { @waiting[0].percent }
fn Act.bursts(self) -> List<Burst> { @waiting + @fired.map(fired => fired.burst) }

pub type Model {
  layout: Layout,
  pub readonly now: Int = 0,
  pub wind: Wind = Wind {},
  caps: List<(Text, Int)> = [],  // Every cap of this take, in the order that they were sent.
  pub readonly basin_ul: Int,

  // The water that has left the basin for acts that haven't ended. The mains don't replace it yet.
  lent_ul: Int = 0,
  admitted: List<Burst> = [],  // Each cue that got into its figure, at full height.
  held: List<Burst> = [],
  acts: List<Act> = [],

  sheet: List<Burst> = [],
  pub readonly forecasts: Map<Int, Wind> = Map(),

  // Each cue's report, in order of their numbers. It's empty until the report has been made, and
  // for a cue that was cut before this take.
  pub readonly reports: List<Text> = [],
  pub readonly cue_count: Int = 0,
}

pub fn Model.new(layout: Layout) -> Model {
  Model { layout, basin_ul: volume_at(layout, layout.basin.full_depth_mm) }
}

pub fn volume_at(layout: Layout, depth_mm: Int) -> Int {
  area = layout.basin.area
  depth_mm * (area.east - area.west) * (area.north - area.south)
}

fn group_of(burst: Burst) -> Name { burst.nozzle.group else burst.nozzle.name }

fn is_same_figure(a: Burst, b: Burst) -> Bool {
  a.peak_at == b.peak_at and group_of(a) == group_of(b)
}

pub fn Model.cue(edit self, nozzle: Nozzle, asked_mm: Int, peak_at: Int) {
  @reports.push("")
  burst = Burst { id: @reports.size, nozzle, asked_mm, peak_at, percent: 0, rise_ms: 0 }.at(100)
  @arrive(burst)
}

fn Model.arrive(edit self, burst: Burst) {
  @sheet.push(burst)
  @cue_count += 1
  mates = @admitted.filter(other => is_same_figure(other, burst))
  if burst.peak_at <= @now or mates.any(mate => @reports[mate.id - 1] != "") {
    @skip([burst], :late)
  } else if mates.any(mate => mate.nozzle == burst.nozzle) {
    @skip([burst], :busy)
  } else {
    // Whether or not its figure has been planned, all of that starts again.
    @acts.retain(act => not act.waiting.any(other => is_same_figure(other, burst)))
    @held = @held.filter(other => not is_same_figure(other, burst)) + mates + [burst]
    @held.sort_by(each => each.id)
    @admitted.push(burst)
  }
}

// Returns the numbers of the cues that it took off the sheet.
pub fn Model.cut(edit self, name: Str, peak_at: Int) -> List<Int> {
  named = @sheet.filter(each => {
    each.peak_at == peak_at and (each.nozzle.name == name or group_of(each) == name)
  })

  @sheet.retain(each => not named.has(each))
  for burst in named {
    mates = @admitted.filter(other => is_same_figure(other, burst))
    if not mates.has(burst) or mates.any(mate => @reports[mate.id - 1] != "") { continue }

    // It's as if it had never been cued, and the rest of its figure starts again.
    @acts.retain(act => not act.waiting.any(other => is_same_figure(other, burst)))
    @held = @held.filter(other => not is_same_figure(other, burst)) + mates
    @held.retain(other => other != burst)
    @held.sort_by(each => each.id)
    @admitted.retain(other => other != burst)
    @skip([burst], :cut)
  }

  named.map(each => each.id)
}

pub fn Model.cap(edit self, name: Str, height_mm: Int) { @caps.push((name, height_mm)) }

pub fn Model.forecast(edit self, wind: Wind, time: Int) {
  @forecasts[time] = wind
  if time == @now { @wind = wind }
}

// Ends this take, and returns a fresh fountain that has been given its sheet.
pub fn Model.rewind(edit self) -> Model {
  @skip(@admitted.filter(each => @reports[each.id - 1] == ""), :rewound)
  var next = Model(@layout)
  next.reports = @reports.map(_ => "")
  for burst in @sheet { next.arrive(burst) }
  for time, wind in @forecasts { next.forecast(wind, time) }
  next
}

pub fn Model.summary(self) -> Text {
  made = @reports.filter(report => report != "")
  var summary = "cues={@cue_count}"
  for outcome in ["performed", "reduced", "skipped"] {
    summary.add(" {outcome}={made.count(report => report.starts_with(outcome))}")
  }

  summary.add(" waiting={@cue_count - made.size} lopsided={@lopsided_figures().size}")
  for cause in ["wind", "pump", "basin", "reach", "busy", "late", "cut", "rewound"] {
    summary.add(" {cause}={made.count(report => report.ends_with("cause={cause}"))}")
  }

  summary
}

// The figures that an onlooker would see only part of, unless that's for a rewind.
fn Model.lopsided_figures(self) -> Set<(Name, Int)> {
  var seen = Set<(Name, Int)>(), missed = Set<(Name, Int)>()
  for burst in @admitted {
    report = @reports[burst.id - 1]
    if report.contains(" fired_at=") {
      seen.add((group_of(burst), burst.peak_at))
    } else if report.starts_with("skipped") and not report.ends_with("cause=rewound") {
      missed.add((group_of(burst), burst.peak_at))
    }
  }

  seen.intersection(missed)
}

pub fn Model.height_mm(self, nozzle: Nozzle) -> Int {
  for act in @acts {
    for Fired { burst, .. } in act.fired {
      from_peak = (@now - burst.peak_at).abs()
      if burst.nozzle == nozzle and from_peak < burst.rise_ms {
        return burst.height_mm() - burst.height_mm() * from_peak.pow(2) / burst.rise_ms.pow(2)
      }
    }
  }

  0
}

pub fn Model.live_until(edit self, time: Int) {
  while @now < time {
    @run_acts()
    while @held.filter(each => each.fires_at() <= @now).map(each => each.peak_at).min()
        is some(peak_at) {
      @plan(peak_at)
      @run_acts()
    }

    @move_water()
    @now += 1
    if @forecasts.get(@now) is some(wind) { @wind = wind }
  }
}

fn Model.move_water(edit self) {
  room_ul = volume_at(@layout, @layout.basin.full_depth_mm) - @basin_ul - @lent_ul
  var gained_ul = 0
  for act in @acts {
    for Fired { burst, returns_ul } in act.fired {
      if burst.is_pumping(@now) { gained_ul -= burst.ul_per_ms() }
      if @now + 1 == burst.peak_at + burst.rise_ms { gained_ul += returns_ul }
    }
  }

  @basin_ul += gained_ul + min(@layout.basin.refill_ml_per_s, room_ul)
  @lent_ul -= gained_ul
}

// ## Planning

fn Model.plan(edit self, peak_at: Int) {
  cues = @held.filter(each => each.peak_at == peak_at)
  @held.retain(each => each.peak_at != peak_at)

  // Each figure finds how high it could go by itself, and starts if there's enough for 20%.
  var wanted = List<Act>(), given = List<Act>(), groups = Set<Name>()
  for cue in cues {
    if not groups.add(group_of(cue)) { continue }
    whole = Act { waiting: cues.filter(other => group_of(other) == group_of(cue)) }
    act = lower(whole, burst => @obstacle(burst)) catch cause {
      @skip(whole.waiting, cause)
      continue
    }

    if @shortage(act.at(20), given + [act.at(20)]) is some(cause) {
      @skip(act.waiting, cause)
    } else {
      wanted.push(act)
      given.push(act.at(20))
    }
  }

  // Then all that are still rising try each step together.
  for percent in 21..=100 {
    rising = List
      .filled_by(given.size, index => index)
      .filter(index => given[index].percent() == percent - 1 and percent <= wanted[index].percent())
    var tried = copy given
    for index in rising { tried[index] = wanted[index].at(percent) }
    for index in rising {
      if @shortage(tried[index], tried) is some(cause) {
        given[index].cause = cause
      } else {
        given[index] = tried[index]
      }
    }
  }

  @acts.append(given)
}

fn lower(act: Act, obstacle: fn(Burst) -> Cause?) -> Act fails Cause {
  var cause = act.cause
  for percent in reverse 20..=act.percent() {
    lowered = Act { ..act.at(percent), cause }
    cause = lowered.waiting.filter_map(burst => obstacle(burst)).first() else return lowered
  }

  fail cause else panic("20% was tried")
}

fn Model.obstacle(self, burst: Burst) -> Cause? {
  if burst.height_mm() > burst.nozzle.max_height_mm or @is_over_cap(burst) { return :reach }
  if burst.fires_at() < @now { return :late }
  for other in @acts.flat_map(act => act.bursts()) {
    gap_ms = (other.peak_at - burst.peak_at).abs()
    if other.nozzle == burst.nozzle and gap_ms < other.rise_ms + burst.rise_ms { return :busy }
  }

  wetness(burst, @wind, @layout)
}

fn Model.is_over_cap(self, burst: Burst) -> Bool {
  latest = @caps.last_where(((name, _)) => name == burst.nozzle.name or name == group_of(burst))
  latest is some((_, height_mm)) and burst.height_mm() > height_mm
}

fn wetness(burst: Burst, wind: Wind, layout: Layout) -> Cause? {
  if layout.walkways.any(area => burst.spray(wind).within(area).size() > 0) { :wind } else { none }
}

// What `act` would run short of if all the `tried` acts, which include it, were added to the stage.
fn Model.shortage(self, act: Act, tried: [Act]) -> Cause? {
  bursts = (@acts + tried).flat_map(each => each.bursts())
  for burst in act.waiting {
    pump =
      @layout.pumps.first_where(each => each.name == burst.nozzle.pump) else panic("no such pump")
    sharers = bursts.filter(other => other.nozzle.pump == pump.name)
    for starter in sharers {
      time = starter.peak_at - starter.rise_ms
      load = sharers.sum(other => if other.is_pumping(time) { other.ul_per_ms() } else { 0 })
      if burst.is_pumping(time) and load > pump.capacity_ml_per_s { return :pump }
    }
  }

  left_ul = @basin_ul + @lent_ul - bursts.sum(burst => burst.volume_ul())
  if left_ul < volume_at(@layout, @layout.basin.min_depth_mm) { :basin } else { none }
}

// ## Firing

fn Model.run_acts(edit self) {
  for index in 0..@acts.size {
    if @acts[index].waiting.any(burst => burst.fires_at() == @now) {
      @acts[index] = @fire(@acts[index])
    }
  }

  for index in reverse 0..@acts.size {
    act = @acts[index]
    if act.waiting.is_empty()
        and act.fired.all(each => @now >= each.burst.peak_at + each.burst.rise_ms) {
      @lent_ul -= act.fired.sum(fired => fired.burst.volume_ul() - fired.returns_ul)
      @acts.remove(index)
    }
  }
}

fn Model.hindrance(self, burst: Burst) -> Cause? {
  if @is_over_cap(burst) { :reach } else { wetness(burst, @wind, @layout) }
}

fn Model.fire(edit self, planned: Act) -> Act {
  if not planned.fired.is_empty()
      and planned.waiting.filter_map(burst => @hindrance(burst)).first() is some(cause) {
    @skip(planned.waiting, cause)
    return Act { ..planned, waiting: [] }
  }

  var act = lower(planned, burst => @hindrance(burst)) catch cause {
    @skip(planned.waiting, cause)
    return Act { ..planned, waiting: [] }
  }

  for burst in act.waiting.filter(each => each.fires_at() == @now) {
    spray = burst.spray(@wind)
    caught = i128(burst.volume_ul() * 99 / 100) * i128(spray.within(@layout.basin.area).size())
    act.fired.push(Fired { burst, returns_ul: Int(caught / i128(spray.size())) })
    @reports[burst.id - 1] = if act.cause is some(cause) {
      given = "height_mm={burst.height_mm()} percent={burst.percent}"
      "reduced {asked(burst)} fired_at={@now} {given} cause={cause.name}"
    } else {
      "performed {asked(burst)} fired_at={@now}"
    }
  }

  act.waiting.retain(burst => burst.fires_at() != @now)
  act
}

fn Model.skip(edit self, bursts: [Burst], cause: Cause) {
  for burst in bursts {
    @reports[burst.id - 1] = "skipped {asked(burst)} cause={cause.name}"
  }
}

fn asked(burst: Burst) -> Text {
  "cue={burst.id} nozzle={burst.nozzle.name} peak_at={burst.peak_at} asked_mm={burst.asked_mm}"
}
