// One burst of water, worked backward from its cue. The valve is fired, and water leaves the nozzle
// a valve delay later. The pump drives it until it peaks, and then it falls for as long as it rose.
import ./clock { ShowTime }
import ./layout { Height, Name, Nozzle }

const gravity = 9810  // in mm/s²

// A jet that would have to go any lower than this share of its cue isn't worth showing.
pub const min_scale = 20

// The percentage of its cued height that a jet is given.
pub type Scale = Int where min_scale <= it <= 100

pub type CueId = distinct Int

// A request for a nozzle to reach a height at a given moment.
pub data Cue { id: CueId, nozzle: Frozen<Nozzle>, height_mm: Height, peak_at: ShowTime }

// Each cue has a higher number than those before it.
pub spec fn is_in_order(cues: [Cue]) -> Bool {
  every late in 0..cues.size {
    every early in 0..late { Int(cues[early].id) < Int(cues[late].id) }
  }
}

// A group's cues for one moment belong to the same figure.
pub data FigureId { group: Name, peak_at: ShowTime }

pub fn Cue.figure_id(self) -> FigureId {
  FigureId { group: @nozzle.group_name(), peak_at: @peak_at }
}

// The two cues ask for the same nozzle at the same moment, so only one can stand.
pub fn Cue.is_rival_of(self, other: Cue) -> Bool {
  @peak_at == other.peak_at and @nozzle.name == other.nozzle.name
}

pub type Jet {
  pub readonly cue: Cue,
  pub readonly scale: Scale,
  pub readonly height_mm: Size,
  pub readonly rise_ms: Size,
  pub readonly flow_ml_per_s: Size,
}
  // Its height is the scale's share of the cued height, rounded down to a millimeter.
  claim @height_mm == @cue.height_mm * @scale / 100
  claim is_rise_time(@rise_ms, @height_mm)

  // Its flow is its bore's area times its launch speed, rounded up.
  claim @flow_ml_per_s
    == (7854 * @cue.nozzle.bore_mm * @cue.nozzle.bore_mm * 9810 * @rise_ms).ceil_div(10_000_000_000)

// Water that rises for t seconds gets to a height of g·t²/2. This says that it takes `ms` to get to
// `height_mm`, or up to a millisecond less.
spec fn is_rise_time(ms: Int, height_mm: Int) -> Bool {
  ms >= 1 and 9810 * (ms - 1) * (ms - 1) <= 2_000_000 * height_mm < 9810 * ms * ms
}

pub fn Jet.new(cue: Cue, scale: Scale) -> Jet {
  claim result.cue == cue and result.scale == scale

  height_mm = cue.height_mm * scale / 100

  // This rounds up, so that the wind never has longer to carry the spray than we predict.
  rise_ms = (2_000_000 * height_mm / gravity).isqrt() + 1

  // The flow is the bore's area, π/4·d², times the speed at which the water leaves, g·t.
  bore = cue.nozzle.bore_mm
  flow_ml_per_s = (7854 * bore * bore * gravity * rise_ms).ceil_div(10_000_000_000)

  Jet { cue, scale, height_mm, rise_ms, flow_ml_per_s }
}

pub fn Jet.fires_at(self) -> Int {
  // **On cue.** The valve is fired early enough, and no earlier, for the jet to peak on its cue.
  claim is_rise_time(@cue.peak_at - (result + @cue.nozzle.valve_delay_ms), @height_mm)

  @leaves_at() - @cue.nozzle.valve_delay_ms
}

// A lower jet is fired no sooner, and takes no more from its pump.
pub proof fn lower_is_smaller(low: Jet, high: Jet) {
  require low.cue == high.cue and low.scale <= high.scale
  claim low.height_mm <= high.height_mm and low.rise_ms <= high.rise_ms
  claim 0 < low.flow_ml_per_s <= high.flow_ml_per_s
}

// A cue and a scale are all that there is to a jet.
pub proof fn is_made_anew(jet: Jet) {
  claim Jet(jet.cue, jet.scale) == jet

  lower_is_smaller(jet, Jet(jet.cue, jet.scale))
}

pub fn Jet.leaves_at(self) -> Int { @cue.peak_at - @rise_ms }

pub fn Jet.lands_at(self) -> Int { @cue.peak_at + @rise_ms }

pub fn Jet.is_pumping_at(self, time: Int) -> Bool { @leaves_at() <= time < @cue.peak_at }

// Whether the two jets would be in the air over the same nozzle at once.
pub fn Jet.collides_with(self, other: Jet) -> Bool {
  @leaves_at() < other.lands_at()
    and other.leaves_at() < @lands_at()
    and @cue.nozzle.name == other.cue.nozzle.name
}

pub fn Jet.height_at(self, time: Int) -> Int {
  claim 0 <= result <= @cue.height_mm
  claim if time == @cue.peak_at { result == @height_mm }

  if time <= @leaves_at() or time >= @lands_at() { return 0 }
  from_peak = time - @cue.peak_at
  @height_mm - @height_mm * from_peak * from_peak / (@rise_ms * @rise_ms)
}

// All the water that the jet throws, in microliters.
pub fn Jet.volume_ul(self) -> Int { @flow_ml_per_s * @rise_ms }
