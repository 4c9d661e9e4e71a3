import ./jet { Cue, Scale }
import ./samples { atrium, cue }

// It scatters 1.5 m, and is in the air for 2.856 s, so it drifts 714 mm for each m/s of wind.
fn geyser() -> Jet { Jet(cue(1, "geyser", 10_000, 5000), 100) }

test "spray trails downwind from the nozzle" {
  expect footprint(geyser(), Wind { east: 2000, north: -1000 })
    == Footprint { x: Span { low: -1500, high: 2928 }, y: Span { low: -2214, high: 1500 } }
}

test "spray that reaches a walkway's edge wets it" {
  walkways = atrium().walkways
  sign = each(-1, 1)
  expect not wets_walkway(geyser(), Wind { north: sign * 5600 }, walkways)
  expect wets_walkway(geyser(), Wind { north: sign * 5601 }, walkways)
  expect not wets_walkway(geyser(), Wind { east: sign * 9102 }, walkways)
  expect wets_walkway(geyser(), Wind { east: sign * 9103 }, walkways)
}

test "a gale doesn't carry a jet safely over a walkway" {
  expect wets_walkway(geyser(), Wind { east: 50_000 }, atrium().walkways)
}

test "mist is always lost, and so is spray that misses the basin" {
  volume = geyser().volume_ul()
  expect lost_ul(geyser(), Wind {}, atrium().basin.area) == volume.ceil_div(100)

  // This basin catches 1,501 of the footprint's 3,001 mm.
  east_half = Area { west: 0, east: 7000, south: -5000, north: 5000 }
  expect lost_ul(geyser(), Wind {}, east_half) == volume - volume * 99 / 100 * 1501 / 3001
}

test "a jet can't lose more water than it throws" (
  cue: Cue,
  scale: Scale,
  wind: Wind,
  basin: Area,
) {
  jet = Jet(cue, scale)
  expect 0 < lost_ul(jet, wind, basin) <= jet.volume_ul()
}
