// Holding a nozzle down with CAP.
import tasks
import server/scenarios
import ./helpers {
  ask, counts, expect_reports, number_in, read_reports, reports_after, send, with_server,
}

const capped_geyser = "reduced cue=1 nozzle=geyser peak_at=5000 asked_mm=10000 fired_at=3693 height_mm=6000 percent=60 cause=reach"
const full_geyser = "performed cue=1 nozzle=geyser peak_at=5000 asked_mm=10000 fired_at=3372"

// Each report, from when its valve was fired, or else from its cause.
fn endings() -> List<Text> {
  read_reports().map(report => report.words().list()[5..].join(" "))
}

test "a cap lowers a cue as a shorter reach does, until a rewind lifts it" with scenarios {
  with_server(() => {
    expect ask(["CAP geyser 6000"]) == "OK time=0"
    expect ask(["CUE geyser 10000 5000", "STEP 5000", "JETS"]).contains(" geyser=6000 ")
    expect counts(1) == "cues=1 reduced=1 reach=1"
    _ = ask(["REWIND", "STEP 5000"])
    expect read_reports() == [capped_geyser, "{full_geyser} take=2"]
  })
}

test "a jet may be exactly at its cap, and a cap never adds reach" with scenarios {
  with_server(() => {
    _ = ask(["CAP geyser 6050", "CUE geyser 9000 5000", "CUE geyser 6050 10000"])
    _ = ask(["CAP ring 50000", "CUE ring 8000 15000", "STEP 15000"])
    expect endings()
      == ["fired_at=3691 height_mm=6030 percent=67 cause=reach", "fired_at=8689"]
        + List<Text>.filled(4, "fired_at=13813 height_mm=6000 percent=75 cause=reach")
    expect counts(1) == "cues=6 performed=1 reduced=5 reach=5"
  })
}

test "a cue is skipped if 20% is above its cap, and each cap replaces the last" with scenarios {
  with_server(() => {
    _ = ask(["CAP geyser 2000", "CUE geyser 10000 5000", "STEP 5000"])
    _ = ask(["CAP geyser 1999", "CUE geyser 10000 10000", "STEP 5000"])
    _ = ask(["CAP geyser 0", "CUE geyser 100 15000", "STEP 5000"])
    _ = ask(["CAP geyser 12000", "CUE geyser 10000 20000", "STEP 5000"])
    expect read_reports() == [
      "reduced cue=1 nozzle=geyser peak_at=5000 asked_mm=10000 fired_at=4161 height_mm=2000 percent=20 cause=reach",
      "skipped cue=2 nozzle=geyser peak_at=10000 asked_mm=10000 cause=reach",
      "skipped cue=3 nozzle=geyser peak_at=15000 asked_mm=100 cause=reach",
      "performed cue=4 nozzle=geyser peak_at=20000 asked_mm=10000 fired_at=18372",
    ]
  })
}

test "other figures get the flow that a capped nozzle leaves" with scenarios {
  with_server(() => {
    _ = ask(["CAP geyser 3000", "CUE geyser 12000 5000", "CUE ring 6000 5000", "STEP 5000"])
    expect endings()
      == List<Text>.filled(4, "fired_at=3882 height_mm=5280 percent=88 cause=pump")
        + ["fired_at=4017 height_mm=3000 percent=25 cause=reach"]
  })
}

test "one capped nozzle holds down each figure that it's cued in, and no other" with scenarios {
  with_server(() => {
    _ = ask(["CAP ring 0", "CAP ring-n 6000", "CAP ring-e 6000", "CAP ring-s 1500"])
    _ = ask(["CUE ring 3000 5000", "CUE ring 3000 10000", "CUT ring-w 10000", "STEP 10000"])
    expect counts(1) == "cues=8 reduced=3 skipped=5 reach=7 cut=1"
    expect ask(["JETS"]).contains(" ring-n=1500 ring-e=1500 ring-s=1500 ring-w=0 ")
    expect ask(["CUE ring-n 3000 15000", "STEP 5000", "JETS"]).contains(" ring-n=3000 ")
  })
}

test "a rejected cap changes nothing" with scenarios {
  with_server(() => {
    for line in ["CAP", "CAP geyser", "CAP geyser 1000 5000"] {
      expect ask([line]) == "ERR bad_arguments"
    }

    for height in ["low", "1.5", "-", "-+1"] {
      expect ask(["CAP geyser {height}"]) == "ERR bad_arguments"
    }

    for height in ["-1", "50001", "9".repeat(30), "-{"9".repeat(30)}"] {
      expect ask(["CAP geyser {height}"]) == "ERR out_of_range"
    }

    expect ask(["CAP moat 1000"]) == "ERR unknown_nozzle"
    _ = ask(["CUE geyser 10000 5000", "STEP 5000"])
    expect read_reports() == [full_geyser]
  })
}

// ## Caps that come while a figure is under way

test "a cap counts up to the millisecond that a valve is due, and no later" with scenarios {
  (at, report, height_mm) = each((3372, capped_geyser, 6000), (3373, full_geyser, 10_000))
  with_server(() => {
    expect ask(["CUE geyser 10000 5000", "STEP {at}", "CAP geyser 6000"]) == "OK time={at}"
    expect ask(["STEP {5000 - at}", "JETS"]).contains(" geyser={height_mm} ")
    expect read_reports() == [report]
  })
}

test "a cap lowers a planned figure, and lifting one doesn't raise it" with scenarios {
  (first, later) = each(("STATUS", "CAP wings 1500"), ("CAP wings 1500", "CAP wings 50000"))
  expect_reports(
    [first, "CUE geyser 10000 5000", "CUE wings 3000 5000", "STEP 3500", later, "STEP 1500"],
    [
      full_geyser,
      "reduced cue=3 nozzle=wing-w peak_at=5000 asked_mm=3000 fired_at=4326 height_mm=1500 percent=50 cause=reach",
      "reduced cue=2 nozzle=wing-e peak_at=5000 asked_mm=3000 fired_at=4396 height_mm=1500 percent=50 cause=reach",
    ],
  )
}

// The wings are planned with the geyser, at 3372, and the west one is due at 4097.
test "a planned figure goes by the caps that there are when its valve is due" with scenarios {
  (commands, expected) = each(
    (["CAP wing-e 0", "STEP 597", "CAP wing-e 3000"], "cues=3 performed=3"),
    (["CAP wing-e 0", "STEP 598", "CAP wing-e 3000"], "cues=3 performed=1 skipped=2 reach=2"),
    (["CAP wing-e 2000", "STEP 700", "CAP wing-w 599"], "cues=3 performed=1 skipped=2 reach=2"),
    (["CAP wing-e 2000", "STEP 700", "CAP wing-e 3000"], "cues=3 performed=1 reduced=2 reach=2"),
  )
  with_server(() => {
    _ = ask(["CUE geyser 10000 5000", "CUE wings 3000 5000", "STEP 3500"])
    _ = ask(commands)
    _ = ask(["STEP 2000"])
    expect counts(1) == expected
  })
}

// This wind alone would lower the wings to 2160 mm, for the east one's sake.
test "of a cap and a wind, the cause is what rules out the next step up" with scenarios {
  (cap, ending) = each(
    ("CAP wing-e 2190", "percent=72 cause=wind"),
    ("CAP wing-e 2160", "percent=72 cause=reach"),
    ("CAP wing-w 2160", "percent=72 cause=wind"),
    ("CAP wing-w 2159", "percent=71 cause=reach"),
  )
  with_server(() => {
    _ = ask(["CUE geyser 10000 5000", "CUE wings 3000 5000", "STEP {each(0, 3500)}"])
    _ = ask([cap, "WIND 5000 0", "STEP 5000"])
    expect reports_after(1).map(report => report.ends_with(ending)) == [true, true]
  })
}

// The north jet has been fired, and the east one is due before the south one.
test "a cap skips the rest of a half-fired figure" with scenarios {
  (cap, expected) = each(
    ("CAP ring-e 1999", "cues=3 performed=1 skipped=2 lopsided=1 reach=2"),
    ("CAP ring-s 999", "cues=3 performed=1 skipped=2 lopsided=1 reach=2"),
    ("CAP ring 2000", "cues=3 performed=3"),
    ("CAP ring-n 0", "cues=3 performed=3"),
  )
  with_server(() => {
    _ = ask(["CUE ring-n 3000 5000", "CUE ring-e 2000 5000", "CUE ring-s 1000 5000"])
    expect ask(["STEP 4150", cap, "STEP 850", "JETS"]).contains(" ring-n=3000 ")
    expect counts(1) == expected
  })
}

test "when callers cap, cue and step at once, no jet is above the cap that it was fired under"
    with scenarios {
  with_server(() => {
    _ = ask(["CUE geyser 10000 5000", "CUE wings 3000 5000"])
    scripts = [
      ["STEP 3500", "STEP 620", "STEP 880"],
      ["CAP wing-e 1500", "CAP geyser 6000"],
      ["CUE ring 3000 5000", "CAP ring 0"],
    ]
    replies = simulate(only: [], () => tasks.map_index(scripts.size, caller => {
      scripts[caller].map(line => send("caller-{caller}", "{line}\n"))
    }))

    reports = read_reports()
    expect reports.map(report => number_in(report, "cue")).sorted() == [1, 2, 3, 4, 5, 6, 7]
    for (name, cap, reply) in [
      ("wing-e", 1500, replies[1][0]),
      ("geyser", 6000, replies[1][1]),
      ("ring", 0, replies[2][1]),
    ] {
      for report in reports.filter(each => each.contains(" nozzle={name}")) {
        if report.starts_with("skipped") { continue }
        height = if report.starts_with("reduced") { "height_mm" } else { "asked_mm" }
        expect (number_in(report, height) <= cap)
          == (number_in(report, "fired_at") >= number_in(reply, "time"))
      }
    }
  })
}
