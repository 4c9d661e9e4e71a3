import math { pi }
import random
import ./clock { ShowTime }
import ./jet { CueId, Jet }
import ./layout { Area, Drawing, Height, Nozzle }
import ./model { Model, volume_at }
import ./random_shows { Command, Timed, Venue, random_layout, random_script, show_length }
import ./replies { report_line }
import ./report { Cause }
import ./samples { atrium }

// Takes a cue with the next number.
fn Show.add_next(edit self, nozzle: Frozen<Nozzle>, height_mm: Height, peak_at: ShowTime) -> Cue {
  cue = Cue { id: CueId(@cue_count + 1), nozzle, height_mm, peak_at }
  @add_cue(cue)
  cue
}

fn Show.cue(edit self, target: Str, height_mm: Height, peak_at: ShowTime) {
  for nozzle in @stage.layout.nozzles_named(target) { _ = @add_next(nozzle, height_mm, peak_at) }
}

// Plays on, and returns all the reports so far, in short.
fn Show.play_until(edit self, time: Int) -> List<Text> {
  while @step_toward(time) {}
  @all_reports().map(report => match report {
    :performed(jet) => "{jet.cue.nozzle.name} 100%"
    :reduced(jet, cause) => "{jet.cue.nozzle.name} {jet.scale}% {cause.name}"
    :skipped(cue, cause) => "{cue.nozzle.name} skipped {cause.name}"
  })
}

test "cues are performed in order of time, and then forgotten" {
  var show = Show(atrium())
  show.cue("wing-e", 2000, 9000)
  show.cue("geyser", 8000, 5000)
  expect show.play_until(6000) == ["geyser 100%"]
  expect show.play_until(10_000) == ["geyser 100%", "wing-e 100%"]
  expect show.backlog.next_time() is none
}

test "a group's separate cues make one figure, whatever their heights" {
  var show = Show(atrium())
  show.set_wind(Wind { east: 5000 })
  show.cue("wing-w", 1000, 5000)
  show.cue("wing-e", 3000, 5000)
  expect show.play_until(5000) == ["wing-e 72% wind", "wing-w 72% wind"]
  expect show.stage.layout.nozzles_named("wings").map(nozzle => show.stage.height_mm(nozzle.value))
    == [2160, 720]
}

test "a cue is planned in the wind of its own time" {
  var show = Show(atrium())
  show.set_wind(Wind { east: 30_000 })
  show.cue("wing-e", 3000, 5000)
  expect show.play_until(4167) == []
  show.set_wind(Wind {})
  expect show.play_until(4168) == ["wing-e 100%"]
}

test "a straggler can't join a figure that has been fired, but another group still has time" {
  var show = Show(atrium())
  show.cue("ring-n", 6000, 5000)
  expect show.play_until(4000) == ["ring-n 100%"]
  show.cue("ring-s", 1000, 5000)
  show.cue("wing-e", 1000, 5000)
  expect show.play_until(5000) == ["ring-n 100%", "ring-s skipped late", "wing-e 100%"]
}

test "a straggler can't bring back a figure that was skipped, in planning or in firing" {
  gale_at = each(0, 3300)
  var show = Show(atrium())
  show.cue("geyser", 12_000, 5000)
  show.cue("wing-e", 3000, 5000)
  _ = show.play_until(gale_at)
  show.set_wind(Wind { east: 30_000 })
  expect show.play_until(4200).has("wing-e skipped wind")
  show.set_wind(Wind {})
  show.cue("wings", 500, 5000)
  expect show.play_until(5000)[2..] == ["wing-e skipped late", "wing-w skipped late"]
}

test "a figure starts again from full height each time it's joined, but not for a repeat" {
  var show = Show(atrium())
  show.set_wind(Wind { north: 15_000 })
  show.cue("ring-n", 3000, 5000)
  expect show.play_until(4140) == []
  planned = copy show.stage.figures
  expect planned[0].trim is :lowered(_, :wind)

  show.cue("ring-n", 1000, 5000)
  expect show.play_until(4150) == ["ring-n skipped busy"] and show.stage.figures == planned

  // The wind keeps it low after the first newcomer, and has dropped by the second.
  show.cue("ring-e", 1000, 5000)
  expect show.play_until(4200).size == 1
  show.set_wind(Wind {})
  show.cue("ring-s", 1000, 5000)
  expect show.play_until(5000)[1..] == ["ring-n 84% late", "ring-e 84% late", "ring-s 84% late"]
}

test "a joined figure keeps its place in line for a pump that can't start them all" {
  var drawing = layout.atrium()
  drawing.pumps[0].capacity_ml_per_s = 3000
  drawing.nozzles[5].valve_delay_ms = 1000
  var show = Show(Layout(drawing))
  show.cue("wing-e", 500, 5000)
  show.cue("ring-n", 3000, 5000)
  expect show.play_until(3700) == ["wing-e 100%"]
  show.cue("geyser", 5000, 5000)
  show.cue("ring-s", 3000, 5000)
  expect show.play_until(5000)[1..] == ["geyser skipped pump", "ring-n 94% pump", "ring-s 94% pump"]
}

test "a repeated cue is skipped, and so is one whose moment has come" {
  var show = Show(atrium())
  show.cue("geyser", 8000, 5000)
  show.cue("geyser", 8000, 5000)
  expect show.play_until(5000) == ["geyser skipped busy", "geyser 100%"]
  show.cue("wing-e", 1000, each(0, 5000))
  expect show.play_until(5000)[2..] == ["wing-e skipped late"]
}

// ## Random shows
// These hold whole shows to the rules in NOTES.md. They judge by what callers are told, with
// physics of their own in floating point.

// Plays a script to the end of the show. `carry_out` is given each command once the show has got to
// its time, and `look` is called every `poll_ms`.
fn Show.play(
  edit self,
  script: [Timed],
  carry_out: fn(edit Show, Command),
  poll_ms: Int = show_length,
  look: fn(Show) = look_away,
) {
  var next = 0
  for time in 0..=show_length by poll_ms {
    while script.get(next) is some(timed) and timed.at <= time {
      while @step_toward(timed.at) {}
      carry_out(edit self, timed.command)
      next += 1
    }

    while @step_toward(time) {}
    look(self)
  }
}

fn look_away(_show: Show) {}

// A cue is for this show's own nozzle of that name.
fn Show.carry_out(edit self, command: Command) {
  match command {
    :cue(nozzle, height_mm, peak_at) => @cue(nozzle.name, height_mm, peak_at)
    :wind(wind) => @set_wind(wind)
    :cut(_, _) | :forecast(_, _) | :cap(_, _) => panic("only the server's scenes play whole takes")
  }
}

fn perform(
  fountain: Layout,
  script: [Timed],
  poll_ms: Int = show_length,
  look: fn(Show) = look_away,
) -> Show {
  var show = Show(fountain)
  show.play(script, Show.carry_out, poll_ms, look)
  show
}

fn Show.all_reports(self) -> List<Report> {
  @reports.page(0, @reports.size()).map(notice => notice.report)
}

fn Show.fired_jets(self) -> List<Jet> {
  @all_reports().filter_map(report => match report {
    :performed(jet) | :reduced(jet, _) => jet
    :skipped(_, _) => none
  })
}

fn rise_seconds(height_mm: Int) -> F64 { (2.0 * F64(height_mm) / 9810.0).sqrt() }

fn wind_at(script: [Timed], time: Int) -> Wind {
  var wind = Wind {}
  for timed in script {
    if timed.at <= time and timed.command is :wind(latest) { wind = latest }
  }

  wind
}

fn some_drop_lands_on(walkway: Area, nozzle: Nozzle, height_mm: Int, wind: Wind) -> Bool {
  scatter = F64(height_mm * nozzle.spread_percent) / 100.0
  for tenth in 0..=10 {
    seconds = 2.0 * rise_seconds(height_mm) * F64(tenth) / 10.0
    x = F64(nozzle.x) + F64(wind.east * nozzle.drift_percent) / 100.0 * seconds
    y = F64(nozzle.y) + F64(wind.north * nozzle.drift_percent) / 100.0 * seconds
    if F64(walkway.west) - scatter <= x <= F64(walkway.east) + scatter
        and F64(walkway.south) - scatter <= y <= F64(walkway.north) + scatter {
      return true
    }
  }

  false
}

fn flow_ml_per_s(jet: Jet, time: Int) -> F64 {
  nozzle = jet.cue.nozzle
  if time < jet.fires_at() + nozzle.valve_delay_ms or time >= jet.cue.peak_at { return 0.0 }
  pi / 4.0 * F64(nozzle.bore_mm).powi(2) * 9.81 * rise_seconds(jet.height_mm)
}

fn is_same_figure(a: Cue, b: Cue) -> Bool {
  a.peak_at == b.peak_at and a.nozzle.group_name() == b.nozzle.group_name()
}

test "every cue is reported once, and every jet is dry, on time and in step with its figure" (
  seed: u64,
) {
  var rng = random.new(seed)
  fountain = random_layout(edit rng, each(Venue.all))
  script = random_script(edit rng, fountain)
  show = perform(fountain, script)
  arrivals = script.filter(timed => timed.command is :cue(_, _, _)).map(timed => timed.at)
  expect show.all_reports().map(report => Int(report.cue().id)).sorted()
    == List.filled_by(arrivals.size, index => index + 1)

  jets = show.fired_jets()
  for jet in jets {
    nozzle = jet.cue.nozzle.value
    wind = wind_at(script, jet.fires_at())
    expect not fountain.walkways.any(area => some_drop_lands_on(area, nozzle, jet.height_mm, wind))
    expect jet.fires_at() >= arrivals[Int(jet.cue.id) - 1]
    expect jet.height_mm <= min(jet.cue.height_mm, nozzle.max_height_mm)
    expect jets.all(other => other.scale == jet.scale or not is_same_figure(jet.cue, other.cue))
  }
}

test "in a steady wind, a figure that's cued at once is fired whole or not at all" (seed: u64) {
  var rng = random.new(seed)
  fountain = random_layout(edit rng, each(Venue.all))
  var script: List<Timed> = [Timed { at: 0, command: :wind(Wind { east: rng.below(12_000) }) }]
  for beat in 0..16 {
    for nozzle in fountain.nozzles {
      script.push(Timed { at: 0, command: :cue(nozzle, 100 + rng.below(6000), beat * 600) })
    }
  }

  show = perform(fountain, script)
  jets = show.fired_jets()
  for report in show.all_reports() {
    if report is :skipped(cue, _) { expect not jets.any(jet => is_same_figure(jet.cue, cue)) }
  }
}

// Carries out a command, and adds its cue to `members` if that got into its figure. Any other cue
// has to have been a repeat, or have come after its moment or after a report of its figure.
fn Show.admit(edit self, command: Command, edit members: List<Cue>) {
  :cue(nozzle, height_mm, peak_at) = command else return @carry_out(command)
  before = @all_reports()
  cue = @add_next(nozzle, height_mm, peak_at)
  made = @all_reports()[before.size..]
  mates = members.filter(other => is_same_figure(other, cue))
  if peak_at <= @stage.now or before.any(report => mates.has(report.cue())) {
    expect made == [:skipped(cue, :late)]
  } else if mates.any(other => other.nozzle == nozzle) {
    expect made == [:skipped(cue, :busy)]
  } else {
    expect made == []
    members.push(cue)
  }
}

test "a cue shares its figure's fate, if it comes before any of that is fired or skipped" (
  seed: u64,
) {
  var rng = random.new(seed)
  fountain = random_layout(edit rng, each(Venue.all))
  script = random_script(edit rng, fountain)
  var show = Show(fountain), members = List<Cue>()
  show.play(script, (so_far, command) => so_far.admit(command, edit members))

  // A figure is only fired in part if the wind has changed since its first jet.
  jets = show.fired_jets()
  for report in show.all_reports() {
    if report is :skipped(cue, cause)
        and members.has(cue)
        and jets.first_where(jet => is_same_figure(jet.cue, cue)) is some(first) {
      expect cause == :wind
      expect script.any(
        timed => timed.command is :wind(_) and first.fires_at() < timed.at < cue.peak_at
      )
    }
  }
}

test "no pump, nozzle or basin is overdrawn" (seed: u64) {
  var rng = random.new(seed)
  fountain = random_layout(edit rng, each(Venue.all))
  show = perform(fountain, random_script(edit rng, fountain), 50, so_far => {
    depth = so_far.stage.level().depth_mm.units
    expect fountain.basin.min_depth_mm * 1000 <= depth <= fountain.basin.full_depth_mm * 1000
  })

  // A pump's load only goes up as a jet starts.
  jets = show.fired_jets()
  for jet in jets {
    nozzle = jet.cue.nozzle
    starts_at = jet.fires_at() + nozzle.valve_delay_ms
    pump = fountain.pumps.first_where(pump => pump.name == nozzle.pump) else panic("no pump")
    var load = 0.0
    for other in jets {
      if other.cue.nozzle.pump == pump.name { load += flow_ml_per_s(other, starts_at) }
      if other.cue.nozzle.name == nozzle.name and other.cue.id != jet.cue.id {
        gap = F64((jet.cue.peak_at - other.cue.peak_at).abs()) / 1000.0
        expect gap >= rise_seconds(jet.height_mm) + rise_seconds(other.height_mm)
      }
    }

    expect load <= F64(pump.capacity_ml_per_s)
  }
}

test "polling doesn't change the show, and sees on each beat just what was reported" (seed: u64) {
  var rng = random.new(seed)
  fountain = random_layout(edit rng, each(Venue.all))
  script = random_script(edit rng, fountain)
  unwatched = perform(fountain, script)
  jets = unwatched.fired_jets()
  watched = perform(fountain, script, 40, so_far => {
    stage = so_far.stage
    expect so_far.fired_jets() == jets.filter(jet => jet.fires_at() < stage.now)
    for nozzle in fountain.nozzles {
      own = jets.filter(jet => jet.cue.nozzle.name == nozzle.name)
      if own.first_where(jet => jet.cue.peak_at == stage.now) is some(jet) {
        expect stage.height_mm(nozzle.value) == jet.height_mm
      } else if own.all(
        jet => F64((jet.cue.peak_at - stage.now).abs() - 1) > 1000.0 * rise_seconds(jet.height_mm)
      ) {
        expect stage.height_mm(nozzle.value) == 0
      }
    }
  })

  expect watched.all_reports() == unwatched.all_reports()
  expect watched.stage.level() == unwatched.stage.level()
}

// The model decides each cue's percentage and cause, and follows the water by the microliter.
test "every report, height and basin level is the same as the plain model's" (seed: u64) {
  var rng = random.new(seed)
  fountain = random_layout(edit rng, each(Venue.all))
  script = random_script(edit rng, fountain)
  var model = Model(fountain), next = 0
  _ = perform(fountain, script, 125, show => {
    while script.get(next) is some(timed) and timed.at <= show.stage.now {
      model.live_until(timed.at)
      match timed.command {
        :cue(nozzle, height_mm, peak_at) => model.cue(nozzle.value, height_mm, peak_at)
        :wind(wind) => model.wind = wind
        else => panic("a random script has only cues and winds")
      }

      next += 1
    }

    model.live_until(show.stage.now)
    expect show.all_reports().sorted_by(report => Int(report.cue().id)).map(report_line)
      == model.reports.filter(report => report != "")
    expect fountain.nozzles.map(nozzle => show.stage.height_mm(nozzle.value))
      == fountain.nozzles.map(nozzle => model.height_mm(nozzle.value))
    expect show.stage.level().volume_ml == model.basin_ul / 1000
    expect show.stage.level().depth_mm.units == 1000 * model.basin_ul / volume_at(fountain, 1)
  })
}

test "random shows meet every outcome and every cause" {
  venue = each(Venue.all)
  var seen = Set<Text>()
  for seed in 0..200 {
    var rng = random.new(u64(seed))
    fountain = random_layout(edit rng, venue)
    show = perform(fountain, random_script(edit rng, fountain))
    seen.extend(show.all_reports().map(report => match report {
      :performed(_) => "performed"
      :reduced(_, cause) => "reduced {cause.name}"
      :skipped(_, cause) => "skipped {cause.name}"
    }))
  }

  expect seen.has("performed")

  // These scripts only cue, so the designer gives nothing up.
  causes = Cause.all.filter(cause => cause is not :cut | :rewound)
  expect causes.filter(cause => not seen.has("reduced {cause.name}")) == []
  expect causes.filter(cause => not seen.has("skipped {cause.name}")) == []
}

test "a show that's capped from the start is the same as one with shorter nozzles" (seed: u64) {
  var rng = random.new(seed)
  fountain = random_layout(edit rng, each(Venue.all))
  script = random_script(edit rng, fountain)
  var capped = Show(fountain), nozzles = List<Nozzle>()
  for nozzle in fountain.nozzles {
    cap = 100 + rng.below(2 * nozzle.max_height_mm)
    capped.set_cap([nozzle], cap)
    nozzles.push(Nozzle { ..nozzle.value, max_height_mm: min(cap, nozzle.max_height_mm) })
  }

  drawing = Drawing {
    basin: fountain.basin,
    walkways: fountain.walkways,
    pumps: fountain.pumps,
    nozzles,
  }

  capped.play(script, Show.carry_out)
  expect capped.all_reports().map(report_line)
    == perform(Layout(drawing), script).all_reports().map(report_line)
}
