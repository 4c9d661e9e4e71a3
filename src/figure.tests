import ./replies { report_line }
import ./samples { atrium, cue }

// The west wing's valve is 70 ms slower than the east's, so it's fired first.
fn wings() -> Figure {
  Figure([cue(1, "wing-e", 3000, 5000), cue(2, "wing-w", 3000, 5000)])
}

fn Figure.fire_in(edit self, now: Int, wind: Wind) -> List<Text> {
  @fire(now, wind, Caps(), atrium().walkways).reports.map(report_line)
}

test "each jet is fired at its own time, and reported then" {
  var figure = wings()
  expect figure.fire_in(4096, Wind {}) == []
  expect figure.fire_in(4097, Wind {})
    == ["performed cue=2 nozzle=wing-w peak_at=5000 asked_mm=3000 fired_at=4097"]
  expect figure.fire_in(4167, Wind {})
    == ["performed cue=1 nozzle=wing-e peak_at=5000 asked_mm=3000 fired_at=4167"]
  expect figure.fire_in(5000, Wind {}) == []
}

test "a wind that threatens one jet lowers both, and they're fired later" {
  var figure = wings()
  wind = Wind { east: 5000 }
  expect figure.fire_in(4097, wind) == []
  expect figure.trim == :lowered(72, :wind)
  expect figure.fire_in(4216, wind) == [
    "reduced cue=2 nozzle=wing-w peak_at=5000 asked_mm=3000 fired_at=4216 height_mm=2160 percent=72 cause=wind",
  ]
  expect figure.pending.map(jet => jet.height_mm) == [2160]
}

test "a figure that can't be lowered enough is skipped whole" {
  var figure = wings()
  expect figure.fire_in(4097, Wind { east: 20_000 }) == [
    "skipped cue=1 nozzle=wing-e peak_at=5000 asked_mm=3000 cause=wind",
    "skipped cue=2 nozzle=wing-w peak_at=5000 asked_mm=3000 cause=wind",
  ]
  expect figure.fired.is_empty() and figure.pending.is_empty()
}

test "a gust after the first jet skips the rest, since they can't be lowered alone" {
  var figure = wings()
  expect figure.fire_in(4097, Wind {}).size == 1
  expect figure.fire_in(4167, Wind { east: 5000 })
    == ["skipped cue=1 nozzle=wing-e peak_at=5000 asked_mm=3000 cause=wind"]
  expect figure.fired.size == 1
}
