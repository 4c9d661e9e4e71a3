// The show's clock, which the designer can play, pause and step forward. Each take has its own,
// which never goes back.

// A moment of the show, in milliseconds from its start. Callers can name one in the first 31 years.
pub type ShowTime = Int where 0 <= it <= 1_000_000_000_000

// The clock starts paused at 0, so that a cue sheet can be loaded before the show begins.
pub type ShowClock { position: Int = 0, playing_since: MonotonicTime? = none }

pub fn ShowClock.new() -> ShowClock { ShowClock {} }

pub fn ShowClock.is_playing(self) -> Bool { @playing_since is not none }

pub fn ShowClock.time(self, now: MonotonicTime) -> Int {
  since = @playing_since else return @position
  @position + (now - since).ms()
}

pub fn ShowClock.play(edit self, now: MonotonicTime) {
  if not @is_playing() { @playing_since = now }
}

pub fn ShowClock.pause(edit self, now: MonotonicTime) {
  @position = @time(now)
  @playing_since = none
}

pub data PastTheEnd {}

pub fn ShowClock.step(edit self, ms: ShowTime, now: MonotonicTime) {
  if ShowTime.of(@time(now) + ms) is none { fail PastTheEnd {} }
  @position += ms
}
