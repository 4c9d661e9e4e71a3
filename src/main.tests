// These tests run the real main on a simulated network and clock, so a wait takes no time and a
// race can be repeated.
import server/scenarios { checkpoint, send_sigterm, wait, write_bytes }

fn with_server(scenario: fn()) {
  scenarios.run(main, settings: ["--listen", "127.0.0.1:8090"], scenario)
}

// Sends text on the named connection, which stays open, and returns what arrives within a second.
fn send(connection: Str, text: Str) -> Text {
  write_bytes(connection, text, 1s).bytes().utf8_lossy()
}

test "the clock only moves when it's played or stepped, and callers share it" with scenarios {
  with_server(() => {
    wait(5s)
    expect send("a", "STEP 250\n") == "OK time=250 clock=paused\n"
    began = checkpoint().at
    expect send("b", "PLAY\n") == "OK time=250 clock=playing\n"
    wait(900ms)
    second_play = 250 + checkpoint().at - began
    expect send("a", "PLAY\n") == "OK time={second_play} clock=playing\n"

    paused = 1250 + checkpoint().at - began
    expect send("a", "STEP 1000\nPAUSE\n")
      == "OK time={paused} clock=playing\nOK time={paused} clock=paused\n"
    wait(5s)
    expect send("b", "PAUSE\n") == "OK time={paused} clock=paused\n"
  })
}

test "a bad argument is rejected, and the connection carries on" with scenarios {
  with_server(() => {
    expect send("a", "STEP\nSTEP soon\nPLAY now\n") == "ERR bad_arguments\n".repeat(3)
    expect send("a", "STEP -1\nSTEP 1000000000001\n") == "ERR out_of_range\n".repeat(2)
    expect send("a", "\r\n STEP  1000000000000\r\n") == "OK time=1000000000000 clock=paused\n"
    expect send("a", "STEP 1\n") == "ERR out_of_range\n"
  })
}

test "a line that isn't a command closes the connection" with scenarios {
  with_server(() => {
    unknown = write_bytes("a", "SPLASH\nPLAY\n", 1s)
    expect unknown.bytes() == "ERR unknown_command\n" and unknown.is_closed()

    long = write_bytes("b", "STEP {"0".repeat(300)}\n", 1s)
    expect long.bytes() == "ERR line_too_long\n" and long.is_closed()
  })
}

test "a shutdown doesn't wait for an idle caller" with scenarios {
  with_server(() => {
    expect send("a", "PLAY\n") == "OK time=0 clock=playing\n"
    since = checkpoint()
    send_sigterm()
    expect since.exit_codes() == [0]
    elapsed_ms = checkpoint().at - since.at
    expect elapsed_ms < 1000
  })
}
