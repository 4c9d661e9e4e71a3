import ./samples { atrium }

fn Show.cue(edit self, target: Str, height_mm: Height, peak_at: ShowTime) {
  for nozzle in @stage.layout.nozzles_named(target) { _ = @add_cue(nozzle, height_mm, peak_at) }
}

// Plays on, and returns all the reports so far, in short.
fn Show.play_until(edit self, time: Int) -> List<Text> {
  while @step_toward(time) {}
  @reports_after(0, 100).map(report => match report {
    :performed(jet) => "{jet.cue.nozzle.name} 100%"
    :reduced(jet, cause) => "{jet.cue.nozzle.name} {jet.scale}% {cause.name}"
    :skipped(cue, cause) => "{cue.nozzle.name} skipped {cause.name}"
  })
}

test "cues are performed in order of time, and then forgotten" {
  var show = Show(atrium())
  show.cue("wing-e", 2000, 9000)
  show.cue("geyser", 8000, 5000)
  expect show.play_until(6000) == ["geyser 100%"]
  expect show.play_until(10_000) == ["geyser 100%", "wing-e 100%"]
  expect show.beats.is_empty() and show.agenda.is_empty()
}

test "a group's separate cues make one figure, whatever their heights" {
  var show = Show(atrium())
  show.set_wind(Wind { east: 5000 })
  show.cue("wing-w", 1000, 5000)
  show.cue("wing-e", 3000, 5000)
  expect show.play_until(5000) == ["wing-e 72% wind", "wing-w 72% wind"]
  expect show.stage.layout.nozzles_named("wings").map(nozzle => show.stage.height_mm(nozzle.value))
    == [2160, 720]
}

test "a cue is planned in the wind of its own time" {
  var show = Show(atrium())
  show.set_wind(Wind { east: 30_000 })
  show.cue("wing-e", 3000, 5000)
  expect show.play_until(4167) == []
  show.set_wind(Wind {})
  expect show.play_until(4168) == ["wing-e 100%"]
}

test "a straggler can't join its figure, but another group still has time" {
  var show = Show(atrium())
  show.cue("ring-n", 6000, 5000)
  expect show.play_until(4000) == ["ring-n 100%"]
  show.cue("ring-s", 1000, 5000)
  show.cue("wing-e", 1000, 5000)
  expect show.play_until(5000) == ["ring-n 100%", "ring-s skipped late", "wing-e 100%"]
}

test "a repeated cue is skipped, and so is one whose moment has come" {
  var show = Show(atrium())
  show.cue("geyser", 8000, 5000)
  show.cue("geyser", 8000, 5000)
  expect show.play_until(5000) == ["geyser skipped busy", "geyser 100%"]
  show.cue("wing-e", 1000, each(0, 5000))
  expect show.play_until(5000)[2..] == ["wing-e skipped late"]
}
