import ./layout { Height }
import ./samples { atrium, cue }

// At full height, the geyser takes 6,877 ml/s of the main pump, the ring 7,972, and the wings 1,738
// of the outer pump.
fn geyser() -> Figure { Figure([cue(1, "geyser", 10_000, 5000)]) }

fn group(name: Str, height_mm: Height) -> Figure {
  Figure(atrium().nozzles_named(name).map(nozzle => cue(2, nozzle.name, height_mm, 5000)))
}

fn ring() -> Figure { group("ring", 5000) }
fn wings() -> Figure { group("wings", 3000) }

fn main_pump(capacity_ml_per_s: Int, booked: List<Jet> = []) -> Supply {
  pumps = [Pump { name: "main", capacity_ml_per_s }, atrium().pumps[1]]
  Supply { pumps, booked, spare_ul: 1_000_000_000 }
}

test "a pump can be used to the last drop" {
  expect share(main_pump(6877), [geyser()]) == [:granted(:full)]
  expect share(main_pump(6876), [geyser()]) == [:granted(:lowered(99, :pump))]
}

test "figures on one pump are lowered alike, and those on another aren't touched" {
  // Flow goes as the square root of height, and (12,000 / 14,849)² is 65%.
  lowered = Share.granted(:lowered(65, :pump))
  expect share(main_pump(12_000), [geyser(), wings(), ring()])
    == [lowered, :granted(:full), lowered]
  expect share(main_pump(12_000), [ring(), geyser()]) == [lowered, lowered]
}

test "what one figure can't use goes to the others" {
  windblown = geyser().trimmed(:lowered(49, :wind))
  expect share(main_pump(12_000), [windblown, ring()])
    == [:granted(:lowered(49, :wind)), :granted(:lowered(81, :pump))]
}

test "if there's too little for both to start, the first to be cued gets it all" {
  expect share(main_pump(6000), [geyser(), ring()])
    == [:granted(:lowered(76, :pump)), :denied(:pump)]
}

test "a booked jet keeps its flow until it peaks" {
  // The ring's water leaves at 3990.
  expect share(main_pump(8000, [Jet(cue(3, "geyser", 10_000, 3990), 100)]), [ring()])
    == [:granted(:full)]
  expect share(main_pump(8000, [Jet(cue(3, "geyser", 10_000, 3991), 100)]), [ring()])
    == [:granted(:lowered(99, :pump))]
}

test "the basin is shared across pumps" {
  // The geyser throws 9.8 l and the wings 1.4 l. Volume goes as height.
  supply = Supply { ..main_pump(12_000), spare_ul: 5_650_000 }
  lowered = Share.granted(:lowered(50, :basin))
  expect share(supply, [geyser(), wings()]) == [lowered, lowered]
  expect share(Supply { ..supply, spare_ul: 0 }, [wings()]) == [:denied(:basin)]
}
