// Random fountains, and scripts of commands to play on them, for other tests to use.
import random { Rng }
import ./caps { Cap }
import ./clock { ShowTime }
import ./layout { Area, Basin, Drawing, Height, Layout, Name, Nozzle, Pump }
import ./spray { Wind }

pub type Command =
  | cue(Frozen<Nozzle>, Height, ShowTime)
  | wind(Wind)
  | cut(Name, ShowTime)
  | forecast(Wind, ShowTime)
  | cap(Name, Cap)

// A script is a list of these, in order of time.
pub data Timed { at: Int, command: Command }

// By this time, every jet of a script has landed.
pub const show_length = 14_000

pub type Venue = atrium | anywhere

pub fn random_layout(edit rng: Rng, venue: Venue) -> Layout {
  match venue {
    :atrium => Layout(random_atrium(edit rng))
    :anywhere => Layout(random_drawing(edit rng))
  }
}

// The atrium, with weak or strong pumps, little or plenty of water, and mismatched valves.
fn random_atrium(edit rng: Rng) -> Drawing {
  var drawing = layout.atrium()
  for edit pump in drawing.pumps { pump.capacity_ml_per_s = 500 + rng.below(12_000) }
  for edit nozzle in drawing.nozzles {
    nozzle.valve_delay_ms = rng.below(3) * rng.below(501)
    if rng.below(4) == 0 { nozzle.pump = "outer" }
  }

  if rng.below(3) == 0 {
    for edit nozzle in drawing.nozzles {
      nozzle.x /= 5
      nozzle.y /= 5
    }

    drawing.basin.area = Area { west: -1500, east: 1500, south: -1500, north: 1500 }
    drawing.basin.min_depth_mm = 299
  }

  drawing.walkways.push(Area { west: 3000, east: 3500, south: 3000, north: 3500 })
  drawing
}

// Up to 12 nozzles that have nothing in common, in a basin that may be anywhere.
fn random_drawing(edit rng: Rng) -> Drawing {
  area = random_area(edit rng, rng.below(100_000) - 50_000, rng.below(100_000) - 50_000)
  full_depth_mm = 5 + rng.below(500)
  basin = Basin {
    area,
    full_depth_mm,
    min_depth_mm: full_depth_mm - 1 - rng.below(if rng.below(2) == 0 { 2 } else { full_depth_mm }),
    refill_ml_per_s: rng.below(3) * rng.below(2000),
  }

  // A walkway may lie on any side of the basin, or cross it.
  var walkways = List<Area>()
  for _ in 0..rng.below(6) {
    west = area.west + rng.below(20_000) - 10_000
    south = area.south + rng.below(20_000) - 10_000
    walkways.push(random_area(edit rng, west, south))
  }

  var pumps = List<Pump>()
  for index in 0..=rng.below(3) {
    capacity_ml_per_s = if rng.below(10) == 0 { 0 } else { rng.below(30_000) }
    pumps.push(Pump { name: "pump-{index}", capacity_ml_per_s })
  }

  var nozzles = List<Nozzle>()
  for index in 0..=rng.below(12) {
    group: Name? = if rng.below(3) == 0 { none } else { "group-{rng.below(3)}" }
    nozzles.push(Nozzle {
      name: "nozzle-{index}",
      group,
      pump: pumps[rng.below(pumps.size)].name,
      x: area.west + rng.below(area.east - area.west + 1),
      y: area.south + rng.below(area.north - area.south + 1),
      bore_mm: 1 + rng.below(if rng.below(10) == 0 { 200 } else { 30 }),
      max_height_mm: 100 + rng.below(12_000),
      valve_delay_ms: rng.below(3) * rng.below(501),
      spread_percent: random_percent(edit rng),
      drift_percent: random_percent(edit rng),
    })
  }

  Drawing { basin, walkways, pumps, nozzles }
}

fn random_area(edit rng: Rng, west: Int, south: Int) -> Area {
  Area { west, east: west + 1 + rng.below(5000), south, north: south + 1 + rng.below(5000) }
}

fn random_percent(edit rng: Rng) -> Int { [0, 100, rng.below(30), rng.below(101)][rng.below(4)] }

// It has only cues and winds. The cues come early, late and out of order, on few enough beats that
// they often meet.
pub fn random_script(edit rng: Rng, fountain: Layout) -> List<Timed> {
  targets = fountain.nozzles.flat_map(nozzle => [nozzle.name, nozzle.group_name()])
  var script = List<Timed>()
  for _ in 0..rng.below(50) {
    peak_at = 600 * rng.below(16)
    at = max(peak_at - rng.below(4000) + 200, 0)
    for nozzle in fountain.nozzles_named(targets[rng.below(targets.size)]) {
      tallest = if rng.below(30) == 0 { 49_900 } else { nozzle.max_height_mm }
      height_mm = 100 + rng.below(tallest)
      script.push(Timed { at, command: :cue(nozzle, height_mm, peak_at) })
    }
  }

  // Some beats trickle in a nozzle at a time, while they're being planned and fired.
  for _ in 0..rng.below(4) {
    peak_at = 600 * (4 + rng.below(12))
    for _ in 0..2 * fountain.nozzles.size {
      nozzle = fountain.nozzles[rng.below(fountain.nozzles.size)]
      height_mm = 100 + rng.below(nozzle.max_height_mm / (1 + rng.below(8)))
      script.push(Timed {
        at: peak_at - rng.below(2400),
        command: :cue(nozzle, height_mm, peak_at),
      })
    }
  }

  for _ in 0..rng.below(2) * rng.below(30) {
    wind = Wind { east: rng.below(24_000) - 12_000, north: rng.below(24_000) - 12_000 }
    script.push(Timed { at: rng.below(9000), command: :wind(wind) })
  }

  script.sorted_by(timed => timed.at)
}

// ## Takes

// One take's script, and when it's rewound.
pub data Take { script: List<Timed>, ends_at: Int }

// Each take cuts cues of its own and of earlier takes, before, while and after they're played.
pub fn random_takes(edit rng: Rng, fountain: Layout) -> List<Take> {
  var takes = List<Take>(), cued = List<(Frozen<Nozzle>, ShowTime)>()
  for index in 0..3 {
    var script = random_script(edit rng, fountain).filter(_ => index == 0 or rng.below(4) == 0)
    for timed in script {
      if timed.command is :cue(nozzle, _, peak_at) { cued.push((nozzle, peak_at)) }
    }

    for _ in 0..rng.below(1 + cued.size / 3) {
      (nozzle, peak_at) = cued[rng.below(cued.size)]
      name = if rng.below(3) == 0 { nozzle.group_name() } else { nozzle.name }
      at = max(peak_at - rng.below(2400) + 200, 0)
      script.push(Timed { at, command: :cut(name, peak_at) })
    }

    // These are often for the same time as each other, or for the present.
    for _ in 0..rng.below(12) {
      wind = Wind { east: rng.below(24_000) - 12_000, north: rng.below(24_000) - 12_000 }
      time = if rng.below(2) == 0 { 900 * rng.below(10) } else { rng.below(9000) }
      at = [0, time, rng.below(9000)][rng.below(3)]
      script.push(Timed { at, command: :forecast(wind, time) })
    }

    // Half of the takes have caps, which come while a cue is being planned and fired.
    for _ in 0..rng.below(2) * rng.below(1 + cued.size) {
      (nozzle, peak_at) = cued[rng.below(cued.size)]
      name = if rng.below(3) == 0 { nozzle.group_name() } else { nozzle.name }
      reach = nozzle.max_height_mm
      cap = [0, reach, 50_000, rng.below(reach), rng.below(reach)][rng.below(5)]
      script.push(Timed { at: max(peak_at - rng.below(2400), 0), command: :cap(name, cap) })
    }

    ends_at = if rng.below(2) == 0 { show_length } else { rng.below(10_000) }
    script.retain(timed => timed.at <= ends_at)
    takes.push(Take { script: script.sorted_by(timed => timed.at), ends_at })
  }

  takes
}
