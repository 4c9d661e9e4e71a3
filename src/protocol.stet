// Parses a line into a request. README.md lists the commands.
import ./clock { ShowTime }

pub type Request = play | pause | step(ms: ShowTime) | status

// Why a request was rejected. The caller gets "ERR" and the case's name.
pub type Rejection = unknown_command | bad_arguments | out_of_range

pub fn parse(line: [u8]) -> Request {
  text = line.utf8() else fail Rejection.unknown_command
  match text.words().list() {
    ["PLAY"] => :play
    ["PAUSE"] => :pause
    ["STEP", ms] => :step(parse_time(ms))
    ["STATUS"] => :status
    [word, ..] if is_command(word) => fail Rejection.bad_arguments
    else => fail Rejection.unknown_command
  }
}

fn is_command(word: Str) -> Bool { word is "PLAY" | "PAUSE" | "STEP" | "STATUS" }

fn parse_number(word: Str) -> Int { word.to_int() else fail Rejection.bad_arguments }

fn parse_time(word: Str) -> ShowTime {
  ShowTime.of(parse_number(word)) else fail Rejection.out_of_range
}
