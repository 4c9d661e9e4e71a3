// Predicts where a jet's spray will land. Heavy drops fall straight back and fine ones drift for
// the whole flight, so the spray is a trail that runs downwind from the nozzle. Checking only where
// it ends would let a gale carry a jet "over" a walkway.
import ./jet { Jet }
import ./layout { Area }

const mist_percent = 1  // The share of a jet that evaporates, wherever it lands.

pub type WindSpeed = Int where -50_000 <= it <= 50_000  // in mm/s

// How fast the air is moving toward the east and toward the north.
pub data Wind { east: WindSpeed = 0, north: WindSpeed = 0 }

// The ground that the spray covers along one axis, including both ends.
data Span { low: Int, high: Int }

fn Span.size(self) -> Int { @high - @low + 1 }

fn Span.size_within(self, low: Int, high: Int) -> Int {
  max(min(@high, high) - max(@low, low) + 1, 0)
}

fn span(jet: Jet, origin: Int, wind: WindSpeed) -> Span {
  claim every ms in 0..=2 * jet.rise_ms {
    100_000 * result.low <= center(jet, origin, wind, ms) - scatter(jet)
      and center(jet, origin, wind, ms) + scatter(jet) <= 100_000 * result.high
  }

  claim 100_000 * result.low > lowest(jet, origin, wind) - margin
  claim 100_000 * result.high < highest(jet, origin, wind) + margin

  nozzle = jet.cue.nozzle
  spread = (jet.height_mm * nozzle.spread_percent).ceil_div(100)
  drift = (wind.abs() * nozzle.drift_percent * 2 * jet.rise_ms).ceil_div(100_000)
  if wind < 0 {
    Span { low: origin - drift - spread, high: origin + spread }
  } else {
    Span { low: origin - spread, high: origin + drift + spread }
  }
}

// The smallest rectangle that holds all of the spray.
data Footprint { x: Span, y: Span }

fn footprint(jet: Jet, wind: Wind) -> Footprint {
  nozzle = jet.cue.nozzle
  Footprint { x: span(jet, nozzle.x, wind.east), y: span(jet, nozzle.y, wind.north) }
}

fn Footprint.touches(self, area: Area) -> Bool {
  @x.low <= area.east and area.west <= @x.high and @y.low <= area.north and area.south <= @y.high
}

pub fn wets_walkway(jet: Jet, wind: Wind, walkways: [Area]) -> Bool {
  claim if result { comes_near(jet, wind, walkways) } else { stays_dry(jet, wind, walkways) }

  wet = footprint(jet, wind)
  walkways.any(walkway => wet.touches(walkway))
}

// How much of the jet's water never gets back to the basin, in microliters. The spray is taken to
// fall evenly on its footprint.
pub fn lost_ul(jet: Jet, wind: Wind, basin: Area) -> Int {
  claim 0 <= result <= jet.volume_ul()

  Footprint { x, y } = footprint(jet, wind)
  inside = x.size_within(basin.west, basin.east) * y.size_within(basin.south, basin.north)
  fallen = jet.volume_ul() * (100 - mist_percent) / 100
  returned = fallen.mul_div(inside, x.size() * y.size(), :floor)
    else panic("no more water returns than fell")

  jet.volume_ul() - returned
}

// ## What it means to stay dry
// These follow single drops and don't round, so their lengths are in 100,000ths of a millimeter.

// No drop lands on a walkway, however long the wind carries it and whichever way it scatters.
pub spec fn stays_dry(jet: Jet, wind: Wind, walkways: [Area]) -> Bool {
  every walkway in walkways {
    every ms in 0..=2 * jet.rise_ms {
      misses(center(jet, jet.cue.nozzle.x, wind.east, ms), scatter(jet), walkway.west, walkway.east)
        or misses(
          center(jet, jet.cue.nozzle.y, wind.north, ms),
          scatter(jet),
          walkway.south,
          walkway.north,
        )
    }
  }
}

// The rectangle around all of the drops is less than 2 mm from a walkway, which allows for
// rounding.
pub spec fn comes_near(jet: Jet, wind: Wind, walkways: [Area]) -> Bool {
  nozzle = jet.cue.nozzle
  any walkway in walkways {
    lowest(jet, nozzle.x, wind.east) - margin < 100_000 * walkway.east
      and highest(jet, nozzle.x, wind.east) + margin > 100_000 * walkway.west
      and lowest(jet, nozzle.y, wind.north) - margin < 100_000 * walkway.north
      and highest(jet, nozzle.y, wind.north) + margin > 100_000 * walkway.south
  }
}

const margin = 200_000

spec fn lowest(jet: Jet, origin: Int, wind: Int) -> Int {
  min(center(jet, origin, wind, 0), center(jet, origin, wind, 2 * jet.rise_ms)) - scatter(jet)
}

spec fn highest(jet: Jet, origin: Int, wind: Int) -> Int {
  max(center(jet, origin, wind, 0), center(jet, origin, wind, 2 * jet.rise_ms)) + scatter(jet)
}

// Where drops land on average, along one axis, if the wind carries them for `ms`.
spec fn center(jet: Jet, origin: Int, wind: Int, ms: Int) -> Int {
  100_000 * origin + wind * jet.cue.nozzle.drift_percent * ms
}

spec fn scatter(jet: Jet) -> Int { 1000 * jet.height_mm * jet.cue.nozzle.spread_percent }

spec fn misses(middle: Int, reach: Int, low_mm: Int, high_mm: Int) -> Bool {
  middle + reach < 100_000 * low_mm or middle - reach > 100_000 * high_mm
}
