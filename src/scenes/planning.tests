// What's settled when a moment is planned, and which later changes still count.
import server/scenarios
import ./helpers { ask, counts, expect_reports, read_reports, with_server }

test "a forecast stops a jet up to the millisecond of its valve, and no later" with scenarios {
  (at, east, expected) = each(
    (
      4168,
      "performed cue=1 nozzle=wing-e peak_at=5000 asked_mm=3000 fired_at=4167",
      "cues=2 performed=2",
    ),
    (
      4167,
      "skipped cue=1 nozzle=wing-e peak_at=5000 asked_mm=3000 cause=wind",
      "cues=2 performed=1 skipped=1 lopsided=1 wind=1",
    ),
  )
  with_server(() => {
    _ = ask(["CUE wings 3000 5000", "FORECAST 20000 0 {at}", "STEP 5000"])
    expect read_reports()
      == ["performed cue=2 nozzle=wing-w peak_at=5000 asked_mm=3000 fired_at=4097", east]
    expect counts(1) == expected
  })
}

test "a cap that comes after planning gives no flow back" with scenarios {
  lowered = "peak_at=5000 asked_mm=6000 fired_at=4107 height_mm=3240 percent=54 cause=pump"
  expect_reports(
    ["CUE geyser 12000 5000", "CUE ring 6000 5000", "STEP 3300", "CAP geyser 0", "STEP 1700"],
    [
      "skipped cue=1 nozzle=geyser peak_at=5000 asked_mm=12000 cause=reach",
      "reduced cue=2 nozzle=ring-n {lowered}",
      "reduced cue=3 nozzle=ring-e {lowered}",
      "reduced cue=4 nozzle=ring-s {lowered}",
      "reduced cue=5 nozzle=ring-w {lowered}",
    ],
  )
}

test "twins that are cued a millisecond apart are two figures" with scenarios {
  expect_reports(
    ["CUE wing-w 3000 5000", "CUE wing-e 3000 5001", "WIND 5000 0", "STEP 5001"],
    [
      "performed cue=1 nozzle=wing-w peak_at=5000 asked_mm=3000 fired_at=4097",
      "reduced cue=2 nozzle=wing-e peak_at=5001 asked_mm=3000 fired_at=4287 height_mm=2160 percent=72 cause=wind",
    ],
  )
}

test "of two cues that overlap on a nozzle, the one that's planned first plays" with scenarios {
  expect_reports(
    ["CUE geyser 5000 5000", "CUE geyser 5000 6000", "STEP 9000"],
    [
      "performed cue=1 nozzle=geyser peak_at=5000 asked_mm=5000 fired_at=3790",
      "skipped cue=2 nozzle=geyser peak_at=6000 asked_mm=5000 cause=busy",
    ],
  )
}

test "a cue that's out of reach still has its moment planned early" with scenarios {
  expect_reports(
    ["CUE geyser 5000 5000", "CUE geyser 5000 6000", "CUE wing-e 30000 6000", "STEP 9000"],
    [
      "skipped cue=3 nozzle=wing-e peak_at=6000 asked_mm=30000 cause=reach",
      "skipped cue=1 nozzle=geyser peak_at=5000 asked_mm=5000 cause=busy",
      "performed cue=2 nozzle=geyser peak_at=6000 asked_mm=5000 fired_at=4790",
    ],
  )
}
