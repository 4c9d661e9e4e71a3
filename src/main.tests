// One whole rehearsal, and how the server starts. The other scenes are in scenes/, by subject.
import server/scenarios { send_sigterm, wait }
import ./scenes/helpers { field_names, lines, send, with_server }

test "a rehearsal: cue, step, poll and read the account" with scenarios {
  with_server(() => {
    sheet = [
      "CUE geyser 10000 5000",
      "CUE ring 5000 5000",
      "CUE wings 3000 8000",
      "CUE geyser 9000 12000",
    ]
    expect send("designer", lines(sheet))
      == lines(["OK cue=1", "OK cue=2,3,4,5", "OK cue=6,7", "OK cue=8"])

    expect send("designer", "STEP 5000\n") == "OK time=5000 clock=paused\n"
    expect send("viewer", "JETS\nBASIN\n") == lines([
      "OK time=5000 geyser=6500 ring-n=3250 ring-e=3250 ring-s=3250 ring-w=3250 wing-e=0 wing-w=0",
      "OK time=5000 depth_mm=299.916 volume_ml=41988379",
    ])

    _ = send("designer", lines(["WIND 5000 0", "STEP 4000", "WIND 0 -25000", "STEP 4000"]))
    expect send("viewer", "STATUS\nREPORTS 4\nREPORTS 8\nREPORTS 9\n") == lines([
      "OK time=13000 clock=paused wind=0,-25000 cues=8 reported=8",
      "OK lines=4 next=8",
      "reduced cue=5 nozzle=ring-w peak_at=5000 asked_mm=5000 fired_at=4106 height_mm=3250 percent=65 cause=pump",
      "reduced cue=7 nozzle=wing-w peak_at=8000 asked_mm=3000 fired_at=7216 height_mm=2160 percent=72 cause=wind",
      "reduced cue=6 nozzle=wing-e peak_at=8000 asked_mm=3000 fired_at=7286 height_mm=2160 percent=72 cause=wind",
      "skipped cue=8 nozzle=geyser peak_at=12000 asked_mm=9000 cause=wind",
      "OK lines=0 next=8",
      "ERR out_of_range",
    ])
  })
}

test "a server that can't start says why by its exit code, and leaves another alone"
    with scenarios {
  (arguments, exit_code) = each(
    ("--listen 127.0.0.1:8090", 1),
    ("", 2),
    ("--listen 127.0.0.1:8091 --layout missing.json", 2),
  )
  with_server(() => {
    second = scenarios.run_command(arguments)
    expect second.exit_code == exit_code and not second.stdout.contains("listening")
    expect send("a", "STATUS\n") == "OK time=0 clock=paused wind=0,0 cues=0 reported=0\n"
  })
}

// ## Layouts

const pond = """
  \{
    "basin": \{
      "area": \{"west": -1000, "east": 1000, "south": -1000, "north": 1000},
      "full_depth_mm": 200, "min_depth_mm": 100, "refill_ml_per_s": 0
    },
    "walkways": [\{"west": 1001, "east": 3000, "south": -1000, "north": 1000}],
    "pumps": [\{"name": "only", "capacity_ml_per_s": 5000}],
    "nozzles": [\{
      "name": "spout", "pump": "only", "x": 0, "y": 0,
      "bore_mm": 10, "max_height_mm": 5000, "valve_delay_ms": 0, "spread_percent": 50
    }]
  }
  """

test "a designer can rehearse on a layout of their own" with scenarios {
  settings = ["--listen", "127.0.0.1:8090", "--layout", "pond.json"]
  scenarios.run(main, settings: settings, files: [("pond.json", pond)], () => {
    expect send("a", "CUE spout 4000 1000\nSTEP 1000\nJETS\n")
      == lines(["OK cue=1", "OK time=1000 clock=paused", "OK time=1000 spout=2000"])
  })
}

// A misspelled "walkways" mustn't be taken for a fountain that has none.
test "the server doesn't start with a bad layout" with scenarios {
  (good, bad, blamed) = each(
    (`"walkways"`, `"walkway"`, "walkway"),
    (`"spread_percent"`, `"spread"`, "spread"),
    (`"east": 3000`, `"east": 0`, "west < east"),
    (`"pump": "only"`, `"pump": "other"`, "no pump named"),
  )
  scenarios.run(main, autostart: false, files: [("pond.json", pond.replace(good, bad))], () => {
    result = scenarios.run_command("--listen 127.0.0.1:8090 --layout pond.json")
    expect result.exit_code == 2 and result.stderr.contains(blamed)
  })
}

const atrium_json: [u8] = embed "../layouts/atrium.json"

// The atrium's file, with one of its names changed wherever it's used.
fn atrium_with(old_name: Str, new_name: Str) -> Text {
  atrium_json.utf8_lossy().replace("\"{old_name}\"", "\"{new_name}\"")
}

const own_layout = "--listen 127.0.0.1:8090 --layout own.json"

test "the server doesn't start with a nozzle named time" with scenarios {
  scenarios.run(
    main,
    autostart: false,
    files: [("own.json", atrium_with("geyser", "time"))],
    () => {
      process = scenarios.start_command(own_layout)
      wait(1s)
      expect process.exit_code() == 2
      expect process.stderr().contains("bad layout") and process.stderr().contains("time")
    },
  )
}

test "a group or a pump may be named time" with scenarios {
  (old_name, wings) = each(("wings", "time"), ("outer", "wings"))
  scenarios.run(
    main,
    autostart: false,
    files: [("own.json", atrium_with(old_name, "time"))],
    () => {
      _ = scenarios.start_command(own_layout)
      wait(1s)
      expect send("a", "CUE {wings} 3000 5000\n") == "OK cue=1,2\n"
    },
  )
}

// The names come from the server's own replies, so a field that's added later is tried too.
test "whatever a nozzle is called, no reply has two fields of one name" with scenarios {
  asked = "CUE geyser 20000 5000\nSTEP 5000\nWIND 0 0\nSTATUS\nJETS\nBASIN\nREPORTS 0\nWATCH 0\n"
  with_server(() => {
    names = Set.of(field_names(send("first", asked)))
    send_sigterm()
    expect names.has_all(Set.of(["time", "clock", "depth_mm", "lines", "cause"]))
    for name in names {
      scenarios.write_file("own.json", atrium_with("geyser", name))
      process = scenarios.start_command(own_layout)
      wait(1s)
      if process.exit_code() is some(code) {
        expect code == 2
        continue
      }

      replies = send(name, asked.replace("geyser", name))
      expect replies.contains(" {name}=12000 ")
      for reply in replies.lines() {
        fields = field_names(reply)
        expect fields.filter(field => fields.count(other => other == field) > 1) == []
      }

      process.signal(:term)
      expect process.wait_for_exit(5s) == 0
    }
  })
}
