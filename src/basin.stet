// The fountain's water, in microliters, which are cubic millimeters.
import ./layout { Basin }

// `total_ul` counts the water that's in the air too.
pub type Water { pub readonly basin: Basin, pub readonly total_ul: Int }
  claim @basin.min_depth_mm * surface_mm2(@basin)
    <= @total_ul
    <= @basin.full_depth_mm * surface_mm2(@basin)

pub fn Water.new(basin: Basin) -> Water {
  claim result.basin == basin

  Water { basin, total_ul: basin.full_depth_mm * surface_mm2(basin) }
}

// The mains top the basin up at a steady rate, until it's full.
pub fn Water.refill(edit self, ms: Size) {
  claim @basin == old @basin and @usable_ul() >= (old self).usable_ul()

  full_ul = @basin.full_depth_mm * surface_mm2(@basin)
  @total_ul = min(@total_ul + @basin.refill_ml_per_s * ms, full_ul)
}

pub fn Water.lose(edit self, ul: Size) {
  proved require ul <= @usable_ul()
  claim @basin == old @basin and @usable_ul() == (old self).usable_ul() - ul

  @total_ul -= ul
}

// How much there is above the minimum depth.
pub fn Water.usable_ul(self) -> Int { @total_ul - @basin.min_depth_mm * surface_mm2(@basin) }

pub type Millimeters = Decimal(3)

pub data Level { depth_mm: Millimeters, volume_ml: Int }

pub spec fn Level.is_within(self, basin: Basin) -> Bool {
  1000 * basin.min_depth_mm <= @depth_mm.units <= 1000 * basin.full_depth_mm
}

// The basin's level while `away_ul` of its water is out of it.
pub fn Water.level(self, away_ul: Int) -> Level {
  claim if 0 <= away_ul <= @usable_ul() { result.is_within(@basin) }

  volume_ul = @total_ul - away_ul
  Level {
    depth_mm: Millimeters.units(volume_ul * 1000 / surface_mm2(@basin)),
    volume_ml: volume_ul / 1000,
  }
}

fn surface_mm2(basin: Basin) -> Int {
  claim result > 0

  (basin.area.east - basin.area.west) * (basin.area.north - basin.area.south)
}
