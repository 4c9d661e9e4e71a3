// Plays a take up to the clock, a few events at a time.
part of rehearsal

const events_per_change = 8  // Other connections have to wait while these run.

// Returns false if the show is still behind the clock.
pub fn Rehearsal.catch_up(edit self, now: MonotonicTime) -> Bool {
  claim not result or @show.stage.now == @clock.time(now)

  // It takes no cues but the opening's, and the clock only moves the show once they're all in.
  claim @opening == old @opening and @take_number() == (old self).take_number()
  claim @show.cue_count <= max(old @show.cue_count, @opening.size)
  claim @has_opened() or (not result and @show.stage.now == old @show.stage.now)

  // Only a forecast changes the wind, and nothing changes a cap.
  claim @keeps_wind_of(old self) and identical(@show.stage.caps, old @show.stage.caps)

  for _ in 0..events_per_change {
    invariant @keeps_wind_of(old self) and @show.stage.now >= old @show.stage.now

    if @opening.get(@show.cue_count) is some(cue) {
      @show.add_cue(cue)
    } else if not @step_toward(@clock.time(now)) {
      return true
    }
  }

  false
}

// The wind is as it was `earlier`, or else the clock has reached a forecast since.
spec fn Rehearsal.keeps_wind_of(self, earlier: Rehearsal) -> Bool {
  @show.stage.wind == earlier.show.stage.wind or any time: Int {
    earlier.show.stage.now < time <= @show.stage.now and @forecasts.at(time) == @show.stage.wind
  }
}

// Moves the show on to its next event or forecast, and returns false if it has got to `time`.
fn Rehearsal.step_toward(edit self, time: Int) -> Bool {
  claim old @show.stage.now <= @show.stage.now <= time and result == (@show.stage.now < time)
  claim @show.cues == old @show.cues
  claim every other: Int { @forecasts.at(other) == (old @forecasts).at(other) }

  // **Forecasts.** None is passed over, and its wind begins before anything that's due at its time.
  claim every passed: Int {
    if old @show.stage.now < passed < @show.stage.now { @forecasts.at(passed) is none }
  }

  claim if @show.stage.now > old @show.stage.now and @forecasts.at(@show.stage.now) is some(wind) {
    @show.stage.wind == wind and @show.reports.items == old @show.reports.items
  } else {
    @show.stage.wind == old @show.stage.wind
  }

  _ = @show.step_toward(min(@forecasts.next_time() else time, time))
  if @forecasts.reach(@show.stage.now) is some(wind) { @show.set_wind(wind) }
  @show.stage.now < time
}
