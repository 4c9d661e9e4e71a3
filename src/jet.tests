import math { pi }
import ./samples { cue }

test "a jet is fired one rise time and one valve delay before its cue" {
  // Water takes 1.428 s to rise 10 m, and the geyser's valve takes 0.2 s.
  full = Jet(cue(1, "geyser", 10_000, 5000), 100)
  expect (full.fires_at(), full.leaves_at(), full.lands_at()) == (3372, 3572, 6428)

  // A quarter of the height takes half of the time.
  lowered = Jet(full.cue, 25)
  expect (lowered.height_mm, lowered.fires_at()) == (2500, 4086)
}

test "a jet's height follows a parabola" {
  jet = Jet(cue(1, "geyser", 10_000, 5000), 100)
  expect [0, 3572, 4286, 5000, 5714, 6428, 9000].map(time => jet.height_at(time))
    == [0, 0, 7500, 10_000, 7500, 0, 0]
}

test "flow agrees with Torricelli's law" (cue: Cue, scale: Scale) {
  jet = Jet(cue, scale)
  area_mm2 = pi / 4.0 * F64(cue.nozzle.bore_mm).powi(2)
  exact = area_mm2 * (2.0 * 9810.0 * F64(jet.height_mm)).sqrt() / 1000.0

  // The rise time is rounded up to a millisecond, which is worth 9.81 mm/s, and the flow to 1 ml/s.
  expect exact <= F64(jet.flow_ml_per_s) <= exact * 1.00001 + area_mm2 * 0.00981 + 1.0
}

test "a nozzle is free again as its jet lands" {
  first = Jet(cue(1, "geyser", 10_000, 5000), 100)
  expect first.collides_with(Jet(cue(2, "geyser", 10_000, 7855), 100))
  expect not first.collides_with(Jet(cue(2, "geyser", 10_000, 7856), 100))
  expect not first.collides_with(Jet(cue(2, "ring-n", 5000, 5000), 100))
}
