// Correcting the sheet, and playing it again.
import tasks
import server/scenarios { wait }
import ./helpers { ask, counts, lines, read_reports, reports_after, send, with_server }

// ## Summaries

test "a summary counts a take's cues so far" with scenarios {
  with_server(() => {
    expect counts(1) == ""
    _ = ask(["CUE geyser 10000 5000", "CUE wings 3000 5000", "WIND 5000 0", "STEP 4250"])
    expect counts(1) == "cues=3 performed=1 reduced=1 waiting=1 wind=1"
    _ = ask(["CUE wings 3000 5000", "STEP 750"])
    expect counts(1) == "cues=5 performed=1 reduced=2 skipped=2 wind=2 late=2"
    expect ask(["SUMMARY {each(-1, 0, 2)}"]) == "ERR out_of_range"
    expect send("a", "SUMMARY\nSUMMARY one\nSUMMARY 1 1\n") == "ERR bad_arguments\n".repeat(3)
  })
}

// ## Cuts

const wings_in_a_breeze = ["WIND 5000 0", "CUE geyser 10000 5000", "CUE wings 3000 5000"]

test "the rest of a figure is planned afresh without a cue that's cut" with scenarios {
  with_server(() => {
    _ = ask(wings_in_a_breeze)
    expect ask(["STEP 3500", "CUT wing-e 5000"]) == "OK cut=2"
    expect counts(1) == "cues=3 performed=1 skipped=1 waiting=1 cut=1"
    _ = ask(["STEP 1500"])
    expect reports_after(1) == [
      "skipped cue=2 nozzle=wing-e peak_at=5000 asked_mm=3000 cause=cut",
      "performed cue=3 nozzle=wing-w peak_at=5000 asked_mm=3000 fired_at=4097",
    ]
  })
}

test "a figure that's cut can be cued again" with scenarios {
  with_server(() => {
    _ = ask(wings_in_a_breeze)
    _ = ask(["STEP 3500", "CUT wings 5000", "CUE wings 2000 5000", "STEP 1500"])
    expect reports_after(1) == [
      "skipped cue=2 nozzle=wing-e peak_at=5000 asked_mm=3000 cause=cut",
      "skipped cue=3 nozzle=wing-w peak_at=5000 asked_mm=3000 cause=cut",
      "performed cue=5 nozzle=wing-w peak_at=5000 asked_mm=2000 fired_at=4241",
      "performed cue=4 nozzle=wing-e peak_at=5000 asked_mm=2000 fired_at=4311",
    ]
  })
}

test "a figure plays on if it's cut after a jet has been fired" with scenarios {
  with_server(() => {
    expect ask(["CUE wings 3000 5000", "STEP 4120", "CUT wings 5000"]) == "OK cut=1,2"
    _ = ask(["STEP 880"])
    expect read_reports() == [
      "performed cue=2 nozzle=wing-w peak_at=5000 asked_mm=3000 fired_at=4097",
      "performed cue=1 nozzle=wing-e peak_at=5000 asked_mm=3000 fired_at=4167",
    ]
    expect ask(["REWIND"]) == "OK take=2 cues=0 next=2"
  })
}

test "a cue that's cut no longer has its moment planned early" with scenarios {
  with_server(() => {
    _ = ask(wings_in_a_breeze)
    _ = ask(["CUT geyser 5000", "STEP 4000", "WIND 0 0", "STEP 1000"])
    expect counts(1) == "cues=3 performed=2 skipped=1 cut=1"
  })
}

test "a cut takes every cue that it names off the sheet, in order, and just once" with scenarios {
  with_server(() => {
    _ = ask(["CUE ring-w 3000 5000", "CUE ring 3000 5000", "CUE ring-w 3000 6000"])
    expect ask(["CUT ring 5000"]) == "OK cut=1,2,3,4,5"
    expect read_reports()
        .map(report => "{report.words().list()[1]} {report.cut_last(' ').1 else ""}")
      == [
        "cue=5 cause=busy", "cue=1 cause=cut", "cue=2 cause=cut", "cue=3 cause=cut",
        "cue=4 cause=cut",
      ]
    expect ask(["CUT ring 5000"]) == "ERR unknown_cue"
    expect ask(["CUT ring-n 6000"]) == "ERR unknown_cue"
    expect ask(["CUT moat 5000"]) == "ERR unknown_nozzle"
    expect ask(["CUT ring {each(-1, 1_000_000_000_001)}"]) == "ERR out_of_range"
    expect send("a", "CUT ring\nCUT ring soon\n") == "ERR bad_arguments\n".repeat(2)
  })
}

// ## Rewinds

test "a rewind plays the sheet again from a calm, still start" with scenarios {
  with_server(() => {
    _ = ask(["CUE geyser 10000 5000", "CUE wings 3000 5000", "WIND 5000 0", "STEP 5000"])
    expect ask(["REWIND"]) == "OK take=2 cues=3 next=3"
    expect send("viewer", "STATUS\nJETS\nBASIN\n") == lines([
      "OK time=0 clock=paused wind=0,0 cues=6 reported=3 take=2",
      "OK time=0 geyser=0 ring-n=0 ring-e=0 ring-s=0 ring-w=0 wing-e=0 wing-w=0",
      "OK time=0 depth_mm=300.000 volume_ml=42000000",
    ])

    _ = ask(["STEP 5000"])
    expect send("viewer", "REPORTS 3\nSUMMARY 1\nSUMMARY 0\nSUMMARY 3\nREWIND 1\n") == lines([
      "OK lines=3 next=6",
      "performed cue=1 nozzle=geyser peak_at=5000 asked_mm=10000 fired_at=3372 take=2",
      "performed cue=3 nozzle=wing-w peak_at=5000 asked_mm=3000 fired_at=4097 take=2",
      "performed cue=2 nozzle=wing-e peak_at=5000 asked_mm=3000 fired_at=4167 take=2",
      "OK take=1 cues=3 performed=1 reduced=2 skipped=0 waiting=0 lopsided=0 wind=2 pump=0 basin=0 reach=0 busy=0 late=0 cut=0 rewound=0",
      "ERR out_of_range",
      "ERR out_of_range",
      "ERR bad_arguments",
    ])
  })
}

test "a sheet that's corrected after one take is performed in the next" with scenarios {
  with_server(() => {
    _ = ask(["CUE ring 3000 5000", "CUE ring 3000 6000", "STEP 7000"])
    expect ask(["CUT ring 5000"]) == "OK cut=1,2,3,4"
    expect ask(["CUT ring 6000", "CUE ring 1200 5000"]) == "OK cue=9,10,11,12"
    expect ask(["CUE ring 1200 6000", "REWIND"]) == "OK take=2 cues=8 next=16"
    _ = ask(["STEP 7000"])
    expect counts(1) == "cues=16 performed=4 skipped=12 busy=4 late=8"
    expect counts(2) == "cues=8 performed=8"
    expect ask(["CUT ring 5500"]) == "ERR unknown_cue"
    expect ask(["CUT moat 5000"]) == "ERR unknown_nozzle"
    expect ask(["CUT ring 6000", "REWIND", "CUE geyser 1000 5000"]) == "OK cue=17"
  })
}

test "a rewind stops the clock, and the new take skips repeats at once" with scenarios {
  with_server(() => {
    _ = ask(["CUE geyser 1000 0", "CUE geyser 1000 90000", "CUE geyser 2000 90000", "PLAY"])
    expect ask(["REWIND"]) == "OK take=2 cues=3 next=3"
    wait(5s)
    expect ask(["STATUS"]) == "OK time=0 clock=paused wind=0,0 cues=6 reported=5 take=2"
    expect counts(2) == "cues=3 skipped=2 waiting=1 busy=1 late=1"
  })
}

test "callers who cue, cut and rewind at once lose no report, and nor does a watcher"
    with scenarios {
  with_server(() => {
    expect send("watcher", "WATCH 0\n") == "OK next=0\n"
    _ = ask(["CUE geyser 8000 5000", "CUE ring 3000 5000"])
    scripts = [
      ["STEP 3600", "CUT ring-n 5000", "CUE ring-n 2000 5000"],
      ["CUE wings 3000 5000", "REWIND", "STEP 4120"],
      ["FORECAST 5000 0 4120", "STEP 500", "REWIND"],
    ]
    _ = simulate(only: [], () => tasks.map_index(scripts.size, caller => {
      for line in scripts[caller] {
        expect send("caller-{caller}", "{line}\n").starts_with("OK ")
      }
    }))

    _ = ask(["STEP 5000"])
    reports = read_reports()
    expect send("watcher", "").lines() == reports.map(report => report[..])
    for number in 1..=3 {
      own = reports.filter(report => (report.cut_text(" take=").1 else "1") == "{number}")
      ids = Set.of(own.map(report => "{report.words().list()[1]}"))
      expect ids.size == own.size and counts(number).starts_with("cues={own.size} ")
    }

    expect ask(["STATUS"]).ends_with(" cues={reports.size} reported={reports.size} take=3")
  })
}

// ## Forecasts

test "a forecast blows from its time in every take, until another wind" with scenarios {
  with_server(() => {
    expect ask(["CUE wings 3000 5000", "FORECAST 5000 0 4120"]) == "OK forecasts=1"
    _ = ask(["STEP 5000"])
    expect counts(1) == "cues=2 performed=1 skipped=1 lopsided=1 wind=1"

    expect ask(["FORECAST 5000 0 4097"]) == "OK forecasts=2"
    expect ask(["REWIND", "STEP 4096", "STATUS"]).contains(" wind=0,0 ")
    expect ask(["STEP 1", "STATUS"]).contains(" wind=5000,0 ")
    _ = ask(["STEP 903"])
    lowered = " height_mm=2160 percent=72 cause=wind take=2"
    expect reports_after(2).map(report => report.ends_with(lowered)) == [true, true]
    expect counts(2) == "cues=2 reduced=2 wind=2"

    expect ask(["REWIND", "STEP 4097", "WIND 0 0", "FORECAST 0 0 4120"]) == "OK forecasts=2"
    _ = ask(["STEP 903"])
    expect counts(3) == "cues=2 performed=2"
  })
}

test "a figure gets the lull once the cue that had it planned early is cut" with scenarios {
  with_server(() => {
    _ = ask(["FORECAST 5000 0 0", "FORECAST 0 0 4000"])
    _ = ask(["CUE geyser 10000 5000", "CUE wings 3000 5000", "STEP 5000"])
    expect reports_after(1).map(report => report.contains(" percent=72 ")) == [true, true]
    expect ask(["REWIND", "STATUS"]).contains(" wind=5000,0 ")
    _ = ask(["CUT geyser 5000", "STEP 5000"])
    expect reports_after(3) == [
      "skipped cue=1 nozzle=geyser peak_at=5000 asked_mm=10000 cause=cut take=2",
      "performed cue=3 nozzle=wing-w peak_at=5000 asked_mm=3000 fired_at=4097 take=2",
      "performed cue=2 nozzle=wing-e peak_at=5000 asked_mm=3000 fired_at=4167 take=2",
    ]
  })
}

test "a forecast for the present applies at once, and one for the past waits" with scenarios {
  with_server(() => {
    expect ask(["STEP 1000", "FORECAST 1 2 1000", "STATUS"]).contains(" wind=1,2 ")
    expect ask(["FORECAST 3 4 999", "STEP 1", "STATUS"]).contains(" wind=1,2 ")
    expect ask(["FORECAST 5 6 1000", "STATUS"]).contains(" wind=1,2 ")
    expect ask(["REWIND", "STEP 999", "STATUS"]).contains(" wind=3,4 ")
    _ = ask(["PLAY"])
    wait(1s)
    expect ask(["STATUS"]).contains(" wind=5,6 ")

    expect send("a", "FORECAST 0 0\nFORECAST 0 calm 0\n") == "ERR bad_arguments\n".repeat(2)
    expect ask(["FORECAST {each("50001 0 0", "0 -50001 0", "0 0 -1", "0 0 1000000000001")}"])
      == "ERR out_of_range"
  })
}
