// What the fountain is made of, and where its parts are. Lengths are in millimeters, with x running
// east and y north. The ranges are well beyond any mall's fountain.
import json { Json }

const max_nozzles = 64
const max_pumps = 64
const max_walkways = 64

pub type Name = Text
  where 1 <= it.size <= 32 and it.bytes.all(byte => byte is 'a'..='z' | '0'..='9' | '-'),
    "has to be 1 to 32 lower-case letters, digits and hyphens"

pub type Coordinate = Int where -100_000 <= it <= 100_000
pub type Height = Int where 100 <= it <= 50_000
pub type Percent = Int where 0 <= it <= 100

type Bore = Int where 1 <= it <= 200
type ValveDelay = Int where 0 <= it <= 1000
type Depth = Int where 0 <= it <= 5000
type Flow = Int where 0 <= it <= 1_000_000

// A rectangle of ground, which includes its edges.
pub data Area is Json { west: Coordinate, east: Coordinate, south: Coordinate, north: Coordinate }
  where west < east and south < north, "has to have west < east and south < north"

pub data Basin is Json {
  area: Area,
  full_depth_mm: Depth,
  min_depth_mm: Depth,  // Below this the pumps would draw air.
  refill_ml_per_s: Flow,
} where min_depth_mm < full_depth_mm, "has to have min_depth_mm < full_depth_mm"

pub data Pump is Json { name: Name, capacity_ml_per_s: Flow }

pub data Nozzle is Json {
  name: Name,
  group: Name? = none,
  pump: Name,
  x: Coordinate,
  y: Coordinate,
  bore_mm: Bore,
  max_height_mm: Height,
  valve_delay_ms: ValveDelay,
  spread_percent: Percent = 15,  // How far the spray scatters, as a share of the jet's height.
  drift_percent: Percent = 25,   // How fast the spray drifts, as a share of the wind's speed.
}

// A nozzle that isn't in a symmetrical group is a group by itself.
pub fn Nozzle.group_name(self) -> Name { @group else @name }

// A layout as its file has it, before the parts are checked against each other.
pub data Drawing is Json {
  basin: Basin,
  walkways: List<Area>,
  pumps: List<Pump>,
  nozzles: List<Nozzle>,
}

pub type Layout {
  pub readonly basin: Basin,
  pub readonly walkways: List<Area>,
  pub readonly pumps: List<Pump>,
  pub readonly nozzles: List<Frozen<Nozzle>>,
}
  // A nozzle without a pump would have no limit on its flow.
  claim every nozzle in @nozzles {
    any pump in @pumps { pump.name == nozzle.pump }
  }

  // A name stands for one nozzle, so cues for it can't be in two groups' figures.
  claim every a in @nozzles {
    every b in @nozzles { a.name != b.name or a == b }
  }

pub type Flaw =
  | too_many_nozzles
  | too_many_pumps
  | too_many_walkways
  | repeated_name(Name)
  | reserved_name(Name)
  | unknown_pump(Name)
  | outside_basin(Name)

pub Flaw is Shown {
  fn text(self) -> LogLine {
    match self {
      :too_many_nozzles => "a layout can have at most {max_nozzles} nozzles"
      :too_many_pumps => "a layout can have at most {max_pumps} pumps"
      :too_many_walkways => "a layout can have at most {max_walkways} walkways"
      :repeated_name(name) => "the name {name} is used twice"
      :reserved_name(name) => "a nozzle can't be named {name}, which JETS uses for the clock"
      :unknown_pump(name) => "there's no pump named {name}"
      :outside_basin(name) => "the nozzle {name} isn't in the basin"
    }
  }
}

pub fn Layout.new(drawing: Drawing) -> Layout {
  Drawing { basin, walkways, pumps, nozzles } = drawing
  if nozzles.size > max_nozzles { fail Flaw.too_many_nozzles }
  if pumps.size > max_pumps { fail Flaw.too_many_pumps }
  if walkways.size > max_walkways { fail Flaw.too_many_walkways }

  var pump_names = Set<Name>()
  for pump in pumps {
    if not pump_names.add(pump.name) { fail Flaw.repeated_name(pump.name) }
  }

  // A cue names a nozzle or a group, so those can't share a name.
  var targets = Set.of(nozzles.filter_map(nozzle => nozzle.group))
  for nozzle in nozzles {
    if not targets.add(nozzle.name) { fail Flaw.repeated_name(nozzle.name) }
    if nozzle.name == "time" { fail Flaw.reserved_name(nozzle.name) }
    if not pump_names.has(nozzle.pump) { fail Flaw.unknown_pump(nozzle.pump) }
    if not basin.area.contains(nozzle.x, nozzle.y) { fail Flaw.outside_basin(nozzle.name) }
  }

  Layout { basin, walkways, pumps, nozzles: nozzles.map(nozzle => Frozen.of(nozzle)) }
}

fn Area.contains(self, x: Int, y: Int) -> Bool { @west <= x <= @east and @south <= y <= @north }

pub spec fn Nozzle.is_called(self, name: Str) -> Bool {
  @name == name or (@group is some(group) and group == name)
}

// Returns the nozzle that has this name, or all the nozzles of the group that has it.
pub fn Layout.nozzles_named(self, name: Str) -> List<Frozen<Nozzle>> {
  claim result == @nozzles.filter(nozzle => nozzle.is_called(name))

  @nozzles.filter(nozzle => nozzle.name == name or nozzle.group_name() == name)
}

const atrium_json: [u8] = embed "../layouts/atrium.json"

// The fountain that's used when the designer doesn't supply one.
pub fn atrium() -> Drawing {
  json.decode_strict<Drawing>(atrium_json) catch e { panic("the built-in layout is bad: {e}") }
}
