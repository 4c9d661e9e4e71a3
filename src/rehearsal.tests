import ./protocol
import ./samples { atrium }

fn with_room_for(cue_limit: Size) -> Rehearsal { Rehearsal(atrium(), cue_limit) }

// There's no draft here, so a request that's rejected has to change nothing by itself.
fn Rehearsal.ask(edit self, line: Str) -> Text {
  now = Clock.monotonic()
  while not @catch_up(now) {}
  @run(protocol.parse(line), now) catch rejection { "ERR {rejection.name}" }
}

test "the limit counts every take's cues and each rewind, and cutting frees nothing" {
  var rehearsal = with_room_for(16)
  for time in [2000, 4000] { _ = rehearsal.ask("CUE ring 3000 {time}") }
  expect rehearsal.ask("REWIND") == "ERR too_many_cues"
  expect rehearsal.ask("STATUS").ends_with(" cues=8 reported=0")
  expect rehearsal.ask("CUT ring-n 2000") == "OK cut=1"
  expect rehearsal.ask("REWIND") == "OK take=2 cues=7 next=8"
  for time in [2000, 4000] { _ = rehearsal.ask("CUT ring {time}") }
  expect rehearsal.ask(each("CUE geyser 1000 5000", "REWIND", "FORECAST 0 0 1000"))
    == "ERR too_many_cues"
  expect rehearsal.ask("STATUS").ends_with(" cues=15 reported=15 take=2")
}

test "an empty sheet can't be rewound for ever" {
  var rehearsal = with_room_for(3)
  for number in 2..=4 {
    expect rehearsal.ask("REWIND") == "OK take={number} cues=0 next=0"
  }

  expect rehearsal.ask("REWIND") == "ERR too_many_cues"
}

test "a forecast counts toward the limit once, however often it's replaced or played" {
  var rehearsal = with_room_for(3)
  expect rehearsal.ask("FORECAST 1 0 1000") == "OK forecasts=1"
  expect rehearsal.ask("REWIND") == "OK take=2 cues=0 next=0"
  expect rehearsal.ask("FORECAST 2 0 2000") == "OK forecasts=2"
  expect rehearsal.ask("FORECAST 3 0 1000") == "OK forecasts=2"
  expect rehearsal.ask(each("CUE geyser 1000 5000", "REWIND", "FORECAST 4 0 0"))
    == "ERR too_many_cues"
  expect rehearsal.ask("STATUS").contains(" wind=0,0 ")
  _ = rehearsal.ask("STEP 1999")
  expect rehearsal.ask("STATUS").contains(" wind=3,0 ")
}

test "a cap takes no room, and can be set at the limit" {
  var rehearsal = with_room_for(1)
  expect rehearsal.ask("CAP ring 1000") == "OK time=0"
  expect rehearsal.ask("CUE geyser 1000 5000") == "OK cue=1"
  expect rehearsal.ask("CAP geyser 500") == "OK time=0"
  expect rehearsal.ask("STATUS").ends_with(" cues=1 reported=0")
}
