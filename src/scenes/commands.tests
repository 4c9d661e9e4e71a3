// The clock's commands, and the replies to a command that's rejected.
import server/scenarios { checkpoint, wait }
import ./helpers { lines, send, with_server }

// ## The clock

test "the clock only moves when it's played or stepped, and callers share it" with scenarios {
  with_server(() => {
    wait(5s)
    expect send("a", "STEP 250\n") == "OK time=250 clock=paused\n"
    began = checkpoint().at
    expect send("b", "PLAY\n") == "OK time=250 clock=playing\n"
    wait(900ms)
    second_play = 250 + checkpoint().at - began
    expect send("a", "PLAY\n") == "OK time={second_play} clock=playing\n"

    paused = 1250 + checkpoint().at - began
    expect send("a", "STEP 1000\nPAUSE\n")
      == "OK time={paused} clock=playing\nOK time={paused} clock=paused\n"
    wait(5s)
    expect send("b", "PAUSE\n") == "OK time={paused} clock=paused\n"
  })
}

test "a playing show goes on while nobody is connected, in the wind that it had" with scenarios {
  with_server(() => {
    var sheet = ""
    for beat in 1..=150 { sheet.add("CUE wing-e 3000 {beat * 2000}\n") }
    _ = send("designer", sheet + "PLAY\n")
    wait(10m)

    _ = send("viewer", "WIND 50000 0\n")
    first = send("viewer", "REPORTS 0\n")
    second = send("viewer", "REPORTS 100\n")
    expect first.starts_with("OK lines=100 next=100\n") and first.count("performed") == 100
    expect second.starts_with("OK lines=50 next=150\n") and second.count("performed") == 50
  })
}

// ## Rejections

test "a rejected cue isn't counted" with scenarios {
  with_server(() => {
    expect send("a", "CUE main 1000 5000\n") == "ERR unknown_nozzle\n"
    expect send("a", "CUE ring 1000\nCUE ring 1.5 5000\n") == "ERR bad_arguments\n".repeat(2)
    expect send("a", lines([
      "CUE ring 99 5000",
      "CUE ring 50001 5000",
      "CUE ring 100 -1",
      "WIND 0 50001",
    ])) == "ERR out_of_range\n".repeat(4)
    expect send("a", "STATUS\n") == "OK time=0 clock=paused wind=0,0 cues=0 reported=0\n"
  })
}

test "a bad argument is rejected, and the connection carries on" with scenarios {
  with_server(() => {
    expect send("a", "STEP\nSTEP soon\nPLAY now\n") == "ERR bad_arguments\n".repeat(3)
    expect send("a", "STEP -1\nSTEP 1000000000001\n") == "ERR out_of_range\n".repeat(2)
    expect send("a", "\r\n STEP  1000000000000\r\n") == "OK time=1000000000000 clock=paused\n"
    expect send("a", "STEP 1\n") == "ERR out_of_range\n"
  })
}

test "a whole number that's too long to hold is out of range in every command" with scenarios {
  commands = [
    "CUE geyser # 5000", "CUE geyser 3000 #", "CUT geyser #", "CAP geyser #", "WIND -# 0",
    "FORECAST 0 0 #", "STEP #", "SUMMARY #", "REPORTS #", "WATCH #",
  ]
  with_server(() => {
    expect send("a", lines(commands).replace("#", "99999999999999999999"))
      == "ERR out_of_range\n".repeat(commands.size)
    expect send("a", "STEP 99999999999999999999x\nSTEP 1.5\n") == "ERR bad_arguments\n".repeat(2)
    expect send("a", "STATUS\n") == "OK time=0 clock=paused wind=0,0 cues=0 reported=0\n"
  })
}
