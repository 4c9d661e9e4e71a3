// Parses a line into a request. README.md lists the commands.
import ./caps { Cap }
import ./clock { ShowTime }
import ./layout { Height }
import ./spray { Wind, WindSpeed }

pub type Request =
  | cue(target: Text, height_mm: Height, peak_at: ShowTime)
  | cut(target: Text, peak_at: ShowTime)
  | cap(target: Text, height_mm: Cap)
  | wind(Wind)
  | forecast(Wind, begins_at: ShowTime)
  | play
  | pause
  | step(ms: ShowTime)
  | rewind
  | status
  | jets
  | basin
  | reports(after: Size)
  | watch(after: Size)
  | summary(take_number: Size)

// Every error that a caller can be sent.
pub type Rejection =
  | bad_arguments
  | out_of_range
  | unknown_nozzle
  | unknown_cue
  | too_many_cues

  // The connection is closed after each of these.
  | unknown_command
  | line_too_long
  | unfinished_line
  | too_many_connections

pub fn parse(line: [u8]) -> Request {
  text = line.utf8() else fail Rejection.unknown_command
  match text.words().list() {
    ["CUE", target, height, peak_at] => :cue(target, parse_height(height), parse_time(peak_at))
    ["CUT", target, peak_at] => :cut(target, parse_time(peak_at))
    ["CAP", target, height] => :cap(target, parse_cap(height))
    ["WIND", east, north] => :wind(parse_wind(east, north))
    ["FORECAST", east, north, time] => :forecast(parse_wind(east, north), parse_time(time))
    ["PLAY"] => :play
    ["PAUSE"] => :pause
    ["STEP", ms] => :step(parse_time(ms))
    ["REWIND"] => :rewind
    ["STATUS"] => :status
    ["JETS"] => :jets
    ["BASIN"] => :basin
    ["REPORTS", after] => :reports(parse_count(after))
    ["WATCH", after] => :watch(parse_count(after))
    ["SUMMARY", number] => :summary(parse_count(number))
    [word, ..] if is_command(word) => fail Rejection.bad_arguments
    else => fail Rejection.unknown_command
  }
}

fn is_command(word: Str) -> Bool {
  word is "CUE" | "WIND" | "PLAY" | "PAUSE" | "STEP" | "STATUS" | "JETS" | "BASIN" | "REPORTS"
    | "WATCH" | "SUMMARY" | "CUT" | "REWIND" | "FORECAST" | "CAP"
}

// A whole number that's too long for an Int is outside every range.
fn parse_number(word: Str) -> Int {
  if not is_whole_number(word) { fail Rejection.bad_arguments }
  word.to_int() else fail Rejection.out_of_range
}

fn is_whole_number(word: Str) -> Bool {
  digits = word.strip_prefix("-") else word.trim_prefix("+")
  not digits.is_empty() and digits.bytes.all(byte => byte.is_digit())
}

fn parse_count(word: Str) -> Size { Size.of(parse_number(word)) else fail Rejection.out_of_range }

fn parse_height(word: Str) -> Height {
  Height.of(parse_number(word)) else fail Rejection.out_of_range
}

fn parse_cap(word: Str) -> Cap { Cap.of(parse_number(word)) else fail Rejection.out_of_range }

fn parse_speed(word: Str) -> WindSpeed {
  WindSpeed.of(parse_number(word)) else fail Rejection.out_of_range
}

fn parse_wind(east: Str, north: Str) -> Wind {
  Wind { east: parse_speed(east), north: parse_speed(north) }
}

fn parse_time(word: Str) -> ShowTime {
  ShowTime.of(parse_number(word)) else fail Rejection.out_of_range
}
