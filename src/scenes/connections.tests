// How lines are read and replies are sent, and how a connection ends.
import net
import random
import server/scenarios { checkpoint, send_sigterm, wait, write_bytes }
import ./helpers { ask, number_in, send, send_and_finish, warnings, went_away, with_server }

// ## Lines that close the connection

test "a line that isn't a command closes the connection" with scenarios {
  with_server(() => {
    unknown = write_bytes("a", "SPLASH\nPLAY\n", 1s)
    expect unknown.bytes() == "ERR unknown_command\n" and unknown.is_closed()

    long = write_bytes("b", "STEP {"0".repeat(300)}\n", 1s)
    expect long.bytes() == "ERR line_too_long\n" and long.is_closed()
  })
}

test "a command in lower case, a comment and a line that isn't UTF-8 are unknown" with scenarios {
  spoiled = concat(["CUE geyser", [0xFF], " 3000 5000\n"])
  with_server(() => {
    for index, line in [copy "status\n".bytes, copy "# intro\n".bytes, spoiled] {
      reply = write_bytes("caller-{index}", line, 1s)
      expect reply.bytes() == "ERR unknown_command\n" and reply.is_closed()
    }

    expect number_in(ask(["STATUS"]), "cues") == 0
  })
}

test "a number is out of range up to the line limit, and then its line is too long" with scenarios {
  with_server(() => {
    expect send("a", "STEP {"9".repeat(251)}\n") == "ERR out_of_range\n"
    long = write_bytes("a", "STEP {"9".repeat(252)}\n", 1s)
    expect long.bytes() == "ERR line_too_long\n" and long.is_closed()
  })
}

test "a last line with no newline is refused, unless it's blank" with scenarios {
  (last, reply) = each(("CUE geyser 10000 9000", "ERR unfinished_line\n"), ("   ", ""))
  with_server(() => {
    expect send_and_finish("CUE ring 3000 5000\n{last}") == "OK cue=1,2,3,4\n{reply}"
    expect send("other", "STATUS\n") == "OK time=0 clock=paused wind=0,0 cues=4 reported=0\n"
  })
}

test "a watcher's last line is refused too if it has no newline" with scenarios {
  with_server(() => {
    expect send_and_finish("WATCH 0\nSTAT") == "OK next=0\nERR unfinished_line\n"
  })
}

test "a web page's request isn't taken for an unfinished line" with scenarios {
  with_server(() => { expect send_and_finish("POST / HTTP/1.1\r\n\r\nPLAY") == "" })
}

// ## Sending a sheet before reading

// Lines of each kind, and their replies. Only the last has an error that closes the connection.
const exchanges: List<(Text, Text)> = [
  ("", ""),
  (" \t", ""),
  ("PAUSE", "OK time=0 clock=paused\n"),
  (" WIND 10 200 ", "OK time=0\n"),
  ("WATCH 0", "OK next=0\n"),
  ("WATCH 1", "ERR out_of_range\n"),
  ("CUE ring", "ERR bad_arguments\n"),
  ("SPLASH", "ERR unknown_command\n"),
]

test "wherever a sheet is cut off, each line that isn't blank gets its reply" (seed: u64)
    with scenarios {
  var rng = random.new(seed), sent = "", expected = "", is_open = true
  for _ in 0..rng.below(8) {
    (line, reply) = exchanges[rng.below(exchanges.size)]
    sent.add(line + ["\n", "\r\n"][rng.below(2)])
    if is_open { expected.add(reply) }
    if line == "SPLASH" { is_open = false }
  }

  whole = exchanges[rng.below(exchanges.size)].0 + "\r"
  with_server(() => {
    for size in 0..=whole.size {
      last = if is_open and not whole[..size].is_blank() { "ERR unfinished_line\n" } else { "" }
      expect send_and_finish(sent + whole[..size]) == expected + last
    }
  })
}

// The simulated network holds 64 KB each way, so these sheets and their replies are far too long to
// wait there. A watch may begin anywhere, with more reports to send than that too.
test "however much is sent before any is read, each line gets its reply in order" (seed: u64)
    with scenarios {
  var rng = random.new(seed), reports = "", sent = "", expected = "", is_open = true
  for id in 1..=1500 {
    reports.add("skipped cue={id} nozzle=geyser peak_at=0 asked_mm=100 cause=late\n")
  }

  jets = "OK time=0 geyser=0 ring-n=0 ring-e=0 ring-s=0 ring-w=0 wing-e=0 wing-w=0\n"
  for _ in 0..12 {
    wind = rng.below(1000)
    status = "OK time=0 clock=paused wind={wind},0 cues=1500 reported=1500\n"
    (text, replies, closes): (Text, Text, Bool) = match rng.below(30) {
      0 => ("SPLASH\n", "ERR unknown_command\n", true)
      1 => ("{"x".repeat([257, 300, 50_000][rng.below(3)])}\n", "ERR line_too_long\n", true)
      2..=5 => ("WATCH 0\n \n", "OK next=0\n{reports}", false)
      6..=11 => ("JETS\n".repeat(500), jets.repeat(500), false)
      12..=17 => ("STEP\r\n\n".repeat(500), "ERR bad_arguments\n".repeat(500), false)
      else => (
        "{"WIND {wind} 0".pad_end(256)}\r\nSTATUS\n".repeat(200),
        "OK time=0\n{status}".repeat(200),
        false,
      )
    }

    sent.add(text)
    if is_open { expected.add(replies) }
    if closes { is_open = false }
  }

  if rng.below(2) == 0 {
    sent.add("STAT")
    if is_open { expected.add("ERR unfinished_line\n") }
  }

  with_server(() => {
    since = checkpoint()
    _ = send("designer", "CUE geyser 100 0\n".repeat(1500))
    received = send_and_finish(sent)
    expect received.size == expected.size and received == expected
    expect warnings(since) == []
  })
}

// ## Leaving

test "a caller that falls silent is only warned of if it's partway through a line" with scenarios {
  (last, expected): (Str, List<Text>) = each(("", []), (" ", []), ("CUE gey", [went_away(2)]))
  with_server(() => {
    since = checkpoint()
    _ = send("designer", "CUE ring 3000 5000\nCUE moat 3000 5000\nSTATUS\n{last}")
    expect write_bytes("designer", "", 70s).is_closed()
    expect warnings(since) == expected
  })
}

test "a caller may take minutes to send its sheet, but is dropped if it then doesn't read"
    with scenarios {
  with_server(() => {
    since = checkpoint()
    sender = net.connect("127.0.0.1", scenarios.port)
    for _ in 0..5 {
      sender.add("CUE ring 3000 5000\n".repeat(4000))
      wait(50s)
    }

    expect warnings(since) == []
    wait(12s)
    expect warnings(since) == [went_away(number_in(ask(["STATUS"]), "cues") / 4)]
  })
}

test "a shutdown doesn't wait for an idle caller, a watcher or one that was refused"
    with scenarios {
  with_server(() => {
    refused = net.connect("127.0.0.1", scenarios.port)
    refused.add("SPLASH\n")
    expect send("watcher", "WATCH 0\n") == "OK next=0\n"
    expect send("a", "PLAY\n") == "OK time=0 clock=playing\n"
    since = checkpoint()
    send_sigterm()
    expect since.exit_codes() == [0]
    elapsed_ms = checkpoint().at - since.at
    expect elapsed_ms < 1000 and warnings(since) == []
    expect refused.next() == some(copy "ERR unknown_command\n".bytes)
  })
}
