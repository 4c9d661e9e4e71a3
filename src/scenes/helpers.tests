// What the scenes share. A scene runs the real main on a simulated network and clock, so a wait
// takes no time and a race can be repeated.
import server/fakes
import server/scenarios { Checkpoint, write_bytes }
import ../main

pub fn with_server(scenario: fn()) {
  scenarios.run(main.main, settings: ["--listen", "127.0.0.1:8090"], scenario)
}

// ## Sending

pub fn lines(texts: [Str]) -> Text { texts.join("\n") + "\n" }

// Sends text on the named connection, which stays open, and returns what arrives within a second.
pub fn send(connection: Str, text: Str) -> Text {
  write_bytes(connection, text, 1s).bytes().utf8_lossy()
}

// Sends commands from the designer, and returns the reply to the last of them.
pub fn ask(commands: [Str]) -> Text {
  replies = send("designer", lines(commands)).lines().map(line => "{line}")
  expect replies.size == commands.size
  replies[replies.size - 1]
}

// Sends text on a new connection and closes its sending half. Returns all that arrives until the
// server closes the other half, which has to be at once.
pub fn send_and_finish(text: Str) -> Text {
  began = Clock.monotonic()
  (replies, ended) = fakes.send_request(scenarios.port, text, half_close: true, read_delay_ms: 0)
  expect ended - began < 1s
  replies
}

// ## Reading replies

pub fn field_names(line: Str) -> List<Text> {
  line.words().filter(word => word.contains("=")).map(word => "{word.cut('=').0}")
}

pub fn number_in(line: Str, field: Str) -> Int {
  line.words().filter_map(word => word.strip_prefix("{field}=")?.to_int())[0]
}

// The counts in a take's summary that aren't 0.
pub fn counts(take_number: Int) -> Text {
  words = ask(["SUMMARY {take_number}"]).words().map(word => "{word}")
  expect words[..2] == ["OK", "take={take_number}"]
  words[2..].filter(word => not word.ends_with("=0")).join(" ")
}

// Reads every report, a page at a time.
pub fn read_reports() -> List<Text> {
  var reports = List<Text>()
  loop {
    reply = send("viewer", "REPORTS {reports.size}\n")
    page = reply.lines()[1..].map(line => "{line}")
    expect reply.starts_with("OK lines={page.size} next={reports.size + page.size}\n")
    if page.is_empty() { return reports }
    reports.append(page)
  }
}

// The reports after the first few.
pub fn reports_after(count: Int) -> List<Text> { copy read_reports()[count..] }

// Sends the commands to a fresh server, and checks all the reports that there are by then.
pub fn expect_reports(commands: [Str], reports: [Str]) {
  with_server(() => {
    _ = send("designer", lines(commands))
    expect send("viewer", "REPORTS 0\n")
      == "OK lines={reports.size} next={reports.size}\n" + lines(reports)
  })
}

// ## Reading the log

pub fn warnings(since: Checkpoint) -> List<Text> {
  since.log_lines().filter(line => line.contains("warn"))
}

pub fn went_away(count: Int) -> Text {
  "warn: a caller went away with {count} of its commands carried out"
}
