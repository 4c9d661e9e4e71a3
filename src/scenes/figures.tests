// A group's cues for one moment are lowered as one, however they arrive.
import tasks
import server/scenarios
import ./helpers { ask, counts, expect_reports, lines, send, with_server }

// ## Joining a planned figure

test "a cue joins its figure, though a tall cue has had that planned early" with scenarios {
  with_server(() => {
    _ = send("designer", lines([
      "CUE geyser 12000 5000",
      "CUE wing-e 500 5000",
      "STEP 3300",
      "CUE wing-w 500 5000",
      "STEP 1700",
    ]))
    expect send("viewer", "REPORTS 0\nJETS\n") == lines([
      "OK lines=3 next=3",
      "performed cue=1 nozzle=geyser peak_at=5000 asked_mm=12000 fired_at=3235",
      "performed cue=3 nozzle=wing-w peak_at=5000 asked_mm=500 fired_at=4560",
      "performed cue=2 nozzle=wing-e peak_at=5000 asked_mm=500 fired_at=4630",
      "OK time=5000 geyser=12000 ring-n=0 ring-e=0 ring-s=0 ring-w=0 wing-e=500 wing-w=500",
    ])
  })
}

test "a newcomer that would wet a walkway lowers its whole figure" with scenarios {
  expect_reports(
    [
      "WIND 5000 0",
      "CUE geyser 10000 5000",
      "CUE wing-w 3000 5000",
      "STEP 3500",
      "CUE wing-e 3000 5000",
      "STEP 1500",
    ],
    [
      "performed cue=1 nozzle=geyser peak_at=5000 asked_mm=10000 fired_at=3372",
      "reduced cue=2 nozzle=wing-w peak_at=5000 asked_mm=3000 fired_at=4216 height_mm=2160 percent=72 cause=wind",
      "reduced cue=3 nozzle=wing-e peak_at=5000 asked_mm=3000 fired_at=4286 height_mm=2160 percent=72 cause=wind",
    ],
  )
}

const tall_geyser = "performed cue=1 nozzle=geyser peak_at=5000 asked_mm=12000 fired_at=3235"

test "a newcomer that's short of time lowers its whole figure, or has it skipped" with scenarios {
  (at, first, second) = each(
    (
      4400,
      "reduced cue=3 nozzle=wing-w peak_at=5000 asked_mm=3000 fired_at=4404 height_mm=1110 percent=37 cause=late",
      "reduced cue=2 nozzle=wing-e peak_at=5000 asked_mm=500 fired_at=4755 height_mm=185 percent=37 cause=late",
    ),
    (
      4600,
      "skipped cue=2 nozzle=wing-e peak_at=5000 asked_mm=500 cause=late",
      "skipped cue=3 nozzle=wing-w peak_at=5000 asked_mm=3000 cause=late",
    ),
  )
  expect_reports(
    [
      "CUE geyser 12000 5000",
      "CUE wing-e 500 5000",
      "STEP {at}",
      "CUE wing-w 3000 5000",
      "STEP {5000 - at}",
    ],
    [tall_geyser, first, second],
  )
}

test "a joined figure gets the flow that others have left, and a repeat is busy" with scenarios {
  lowered = "peak_at=5000 asked_mm=3000 fired_at=4182 height_mm=2670 percent=89 cause=pump"
  expect_reports(
    [
      "CUE geyser 8000 5000",
      "CUE ring-n 3000 5000",
      "STEP 3600",
      "CUE ring 3000 5000",
      "STEP 1400",
    ],
    [
      "performed cue=1 nozzle=geyser peak_at=5000 asked_mm=8000 fired_at=3522",
      "skipped cue=3 nozzle=ring-n peak_at=5000 asked_mm=3000 cause=busy",
      "reduced cue=2 nozzle=ring-n {lowered}",
      "reduced cue=4 nozzle=ring-e {lowered}",
      "reduced cue=5 nozzle=ring-s {lowered}",
      "reduced cue=6 nozzle=ring-w {lowered}",
    ],
  )
}

test "a figure can be joined up to the millisecond of its first jet" with scenarios {
  (at, east) = each(
    (4097, "performed cue=3 nozzle=wing-e peak_at=5000 asked_mm=3000 fired_at=4167"),
    (4098, "skipped cue=3 nozzle=wing-e peak_at=5000 asked_mm=3000 cause=late"),
  )
  expect_reports(
    [
      "CUE geyser 12000 5000",
      "CUE wing-w 3000 5000",
      "STEP {at}",
      "CUE wing-e 3000 5000",
      "STEP {5000 - at}",
    ],
    [tall_geyser, "performed cue=2 nozzle=wing-w peak_at=5000 asked_mm=3000 fired_at=4097", east],
  )
}

// ## Callers who cue at once

test "callers who join a planned figure and step at once are all lowered alike" with scenarios {
  with_server(() => {
    _ = send("designer", "CUE geyser 8000 5000\nCUE ring-n 3000 5000\nSTEP 3600\n")
    _ = simulate(only: [], () => tasks.map(["ring-e", "ring-s", "ring-w"], nozzle => {
      send(nozzle, "CUE {nozzle} 3000 5000\nSTEP 100\n")
    }))

    _ = send("designer", "STEP 1100\n")
    reports = send("viewer", "REPORTS 0\n")
    expect reports.starts_with("OK lines=5 ") and reports.count("percent=89 cause=pump") == 4
  })
}

test "callers who cue and step at once each get their own cue, reported once" with scenarios {
  with_server(() => {
    nozzles = ["ring-n", "ring-e", "ring-s", "ring-w"]
    replies = simulate(only: [], () => tasks.map(nozzles, nozzle => {
      send(nozzle, "CUE {nozzle} 9000 3000\nSTEP 1000\n")
    }))

    reports = send("viewer", "REPORTS 0\n")
    expect reports.starts_with("OK lines=4 ")
    for index, reply in replies {
      id = reply.lines()[0].trim_prefix("OK ")
      expect reports.count(" {id} ") == 1 and reports.contains(" {id} nozzle={nozzles[index]} ")
    }

    // Any that came too late for the figure are skipped, and the rest are lowered alike.
    expect reports.count("percent=66 cause=reach") + reports.count("cause=late") == 4
  })
}

// ## Lopsided figures

test "a figure is lopsided if the wind stops it half fired, and counts once" with scenarios {
  (gale_at, expected) = each(
    (4000, "cues=5 performed=1 skipped=4 wind=4"),
    (4150, "cues=5 performed=2 skipped=3 lopsided=1 wind=3"),
    (4600, "cues=5 performed=5"),
  )
  with_server(() => {
    _ = ask(["CUE geyser 5000 5000", "CUE ring-n 3000 5000"])
    _ = ask(["CUE ring-e 2000 5000", "CUE ring-s 2000 5000", "CUE ring-w 2000 5000"])
    _ = ask(["STEP {gale_at}", "WIND 50000 0", "STEP 2000"])
    expect counts(1) == expected
  })
}

// The west wing is fired at 4097, and the east one is due at 4167.
test "a figure that a cap stops half fired is lopsided, and counts once" with scenarios {
  stopped = "cues=2 performed=1 skipped=1 lopsided=1 reach=1"
  (commands, expected): (List<Str>, Str) = each(
    (["STEP 4120", "CAP wing-e 1500", "STEP 880"], stopped),
    (["STEP 4120", "CAP wing-e 1500", "WIND 5000 0", "STEP 880"], stopped),
    (["STEP 4120", "CAP wing-w 0", "STEP 880"], "cues=2 performed=2"),
    (["STEP 4097", "CAP wing-e 0", "STEP 903"], "cues=2 skipped=2 reach=2"),
    (["STEP 4120", "CAP wing-e 0", "REWIND"], "cues=2 performed=1 skipped=1 rewound=1"),
  )
  with_server(() => {
    _ = ask(["CUE wings 3000 5000"])
    _ = ask(commands)
    expect counts(1) == expected
  })
}
