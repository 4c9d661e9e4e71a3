// What a watcher is sent, and when its watch ends.
import net
import random
import server/scenarios { checkpoint, wait, write_bytes }
import ./helpers { ask, counts, lines, send, warnings, went_away, with_server }

test "a watcher is sent each report once, and can pick up where it left off" with scenarios {
  with_server(() => {
    first = "performed cue=1 nozzle=geyser peak_at=5000 asked_mm=10000 fired_at=3372"
    second = "performed cue=2 nozzle=geyser peak_at=300000 asked_mm=2500 fired_at=299086"
    expect send("watcher", "WATCH 1\nWATCH 0\n") == "ERR out_of_range\nOK next=0\n"
    _ = send("designer", "CUE geyser 10000 5000\nCUE geyser 2500 300000\nPLAY\n")
    expect send("watcher", "") == ""
    wait(3s)
    expect send("watcher", "") == lines([first])

    // The next command ends the watch.
    expect send("watcher", "WIND 0 0\n").starts_with("OK time=")
    expect send("other", "WATCH 1\n") == "OK next=1\n"
    expect send("idle", "WATCH 1\nWATCH 0\nREPORTS 1\n")
      == lines(["OK next=1", "OK next=0", first, "OK lines=0 next=1"])

    // A watcher isn't closed for being silent.
    wait(5m)
    expect send("other", "") == lines([second])
    expect send("watcher", "") == ""
  })
}

test "a watcher carries on across a rewind, which skips what was still to come" with scenarios {
  with_server(() => {
    expect send("watcher", "WATCH 0\n") == "OK next=0\n"
    _ = ask(["CUE geyser 10000 9000", "CUE wings 3000 5000", "STEP 4120"])
    expect ask(["REWIND"]) == "OK take=2 cues=3 next=3"
    _ = ask(["STEP 9000"])
    expect send("watcher", "") == lines([
      "performed cue=3 nozzle=wing-w peak_at=5000 asked_mm=3000 fired_at=4097",
      "skipped cue=1 nozzle=geyser peak_at=9000 asked_mm=10000 cause=rewound",
      "skipped cue=2 nozzle=wing-e peak_at=5000 asked_mm=3000 cause=rewound",
      "performed cue=3 nozzle=wing-w peak_at=5000 asked_mm=3000 fired_at=4097 take=2",
      "performed cue=2 nozzle=wing-e peak_at=5000 asked_mm=3000 fired_at=4167 take=2",
      "performed cue=1 nozzle=geyser peak_at=9000 asked_mm=10000 fired_at=7372 take=2",
    ])
    expect counts(1) == "cues=3 performed=1 skipped=2 rewound=2"
  })
}

test "a watcher that's slow to read gets every report, unless it sends a sheet meanwhile"
    with scenarios {
  with_server(() => {
    since = checkpoint()
    expect send("slow", "WATCH 0\n") == "OK next=0\n"
    deaf = net.connect("127.0.0.1", scenarios.port)
    deaf.add("WATCH 0\n")
    _ = send("designer", "CUE ring 100 0\n".repeat(1000))
    deaf.add("CUE geyser 3000 5000\n".repeat(1000))
    wait(10m)
    expect send("slow", "").count("cause=late\n") == 4000
    expect warnings(since) == [went_away(1)]
  })
}

test "a blank line doesn't end a watch" with scenarios {
  with_server(() => {
    expect send("watcher", "WATCH 0\n\n") == "OK next=0\n"
    _ = send("designer", "CUE geyser 10000 5000\nSTEP 5000\n")
    expect send("watcher", "")
      == "performed cue=1 nozzle=geyser peak_at=5000 asked_mm=10000 fired_at=3372\n"
  })
}

// The watcher types blank lines and then a command, a few bytes at a time, with long pauses.
test "a watch lasts until a whole command has arrived, and no longer" (seed: u64) with scenarios {
  var rng = random.new(seed), typed = ""
  for _ in 0..rng.below(4) { typed.add(["\n", "\r\n", " \t\n"][rng.below(3)]) }
  typed.add("WIND 0 0\r")

  var pieces = List<(Text, Duration)>(), at = 0
  while at < typed.size {
    end = min(at + 1 + rng.below(6), typed.size)
    pieces.push((typed[at..end], if rng.below(8) == 0 { 70s } else { 0s }))
    at = end
  }

  with_server(() => {
    expect send("watcher", "WATCH 0\n") == "OK next=0\n"
    for index, (piece, silence) in pieces {
      expect send("watcher", piece) == ""
      wait(silence)
      _ = send("designer-{index}", "CUE geyser 1000 0\n")
      expect send("watcher", "")
        == "skipped cue={index + 1} nozzle=geyser peak_at=0 asked_mm=1000 cause=late\n"
    }

    // Then it's an ordinary caller, who gets no reports and is closed for being silent.
    expect send("watcher", "\n") == "OK time=0\n"
    _ = send("designer", "CUE geyser 1000 0\n")
    last = write_bytes("watcher", "", 70s)
    expect last.bytes().is_empty() and last.is_closed()
  })
}
