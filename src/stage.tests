import ./jet { Cue }
import ./replies { report_line }
import ./samples { atrium, cue }

fn Stage.book_one(edit self, cues: [Cue]) -> List<Text> { @book([Figure(cues)]).map(report_line) }

fn Stage.play_until(edit self, time: Int) -> List<Text> {
  var reports = List<Report>()
  while @wait_until(time) and @now < time { reports.append(@run_event().reports) }
  reports.map(report_line)
}

test "a jet borrows water from the basin, and the mains make up for its mist" {
  var stage = Stage(Frozen.of(atrium()))
  geyser = cue(1, "geyser", 10_000, 5000)
  expect stage.book_one([geyser]) == []
  expect stage.level() == Level { depth_mm: 300, volume_ml: 42_000_000 }

  expect stage.play_until(5000)
    == ["performed cue=1 nozzle=geyser peak_at=5000 asked_mm=10000 fired_at=3372"]
  expect stage.height_mm(geyser.nozzle.value) == 10_000
  expect stage.level() == Level { depth_mm: 299.929, volume_ml: 41_990_179 }

  expect stage.play_until(7428) == []
  expect stage.height_mm(geyser.nozzle.value) == 0
  expect stage.level().volume_ml == 42_000_000 - 99 + 20

  expect stage.play_until(60_000) == []
  expect stage.level().volume_ml == 42_000_000 and stage.figures.is_empty()
}

test "a cue that's out of a nozzle's reach is lowered to it" {
  var stage = Stage(Frozen.of(atrium()))
  expect stage.book_one([cue(1, "geyser", 24_000, 5000)]) == []
  expect stage.figures[0].trim == :lowered(50, :reach)
  expect stage.book_one([cue(2, "wing-e", 24_000, 5000)])
    == ["skipped cue=2 nozzle=wing-e peak_at=5000 asked_mm=24000 cause=reach"]
}

test "a late cue is lowered so that it still peaks on time" {
  var stage = Stage(Frozen.of(atrium()))
  expect stage.book_one([cue(1, "geyser", 10_000, 914)]) == []
  expect stage.play_until(1) == [
    "reduced cue=1 nozzle=geyser peak_at=914 asked_mm=10000 fired_at=0 height_mm=2500 percent=25 cause=late",
  ]
  expect stage.book_one([cue(2, "ring-n", 5000, 300)])
    == ["skipped cue=2 nozzle=ring-n peak_at=300 asked_mm=5000 cause=late"]
}

test "one busy nozzle holds its whole figure down" {
  var stage = Stage(Frozen.of(atrium()))
  expect stage.book_one([cue(1, "ring-n", 5000, 5000)]) == []  // It lands at 6010.
  expect stage.book_one([cue(2, "ring-n", 5000, 6515), cue(3, "ring-s", 5000, 6515)]) == []
  expect stage.figures[1].trim == :lowered(25, :busy)
}

test "a figure leaves the stage if a gust skips it after it was booked" {
  var stage = Stage(Frozen.of(atrium()))
  expect stage.book_one([cue(1, "geyser", 10_000, 5000)]) == []
  stage.wind = Wind { north: 30_000 }
  expect stage.play_until(3373)
    == ["skipped cue=1 nozzle=geyser peak_at=5000 asked_mm=10000 cause=wind"]
  expect stage.figures.is_empty()
}

test "a figure that was skipped in part ends when the rest has landed" {
  var drawing = layout.atrium()
  drawing.nozzles[6].valve_delay_ms = 1000
  var stage = Stage(Frozen.of(Layout(drawing)))
  cues = stage.layout.nozzles_named("wings")
    .map(nozzle => { Cue { ..cue(1, nozzle.name, 1000, 5000), nozzle } })
  expect stage.book_one(cues) == []
  expect stage.play_until(4000).size == 1
  stage.wind = Wind { east: 30_000 }
  expect stage.play_until(9000)
    == ["skipped cue=1 nozzle=wing-e peak_at=5000 asked_mm=1000 cause=wind"]
  expect stage.figures.is_empty()
}
