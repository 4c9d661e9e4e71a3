// What each request does to the rehearsal. The replies are worded in replies.stet.
part of rehearsal

const reports_per_page = 100

// Carries out a request, and returns its reply. `catch_up` has to have returned true first.
pub fn Rehearsal.run(edit self, request: Request, now: MonotonicTime) -> Text {
  proved require @has_opened()

  // **Polling** changes nothing.
  claim if request is :status | :jets | :basin | :reports(_) | :watch(_) | :summary(_) {
    identical(self, old self)
  }

  // Only a REWIND that's accepted ends a take.
  claim @take_number() == (old self).take_number() + Int(succeeds and request is :rewind)

  // After a take's opening, cues come only from a CUE that's accepted, which takes one for each
  // nozzle that it names.
  claim if succeeds and request is :cue(target, height_mm, peak_at) {
    are_cues_for(
      @show.cues[old @show.cue_count..],
      target,
      height_mm,
      peak_at,
      @show.stage.layout.nozzles,
    )
  } else if succeeds and request is :rewind {
    @show.cues.is_empty()
  } else {
    @show.cues == old @show.cues
  }

  claim if succeeds and request is :wind(wind) {
    @show.stage.wind == wind
  } else if succeeds and request is :rewind {
    @show.stage.wind == (@forecasts.at(0) else Wind {})
  } else if succeeds and request is :forecast(wind, time) and time == @show.stage.now {
    @show.stage.wind == wind
  } else {
    @show.stage.wind == old @show.stage.wind
  }

  // **Caps.** A CAP is only rejected if it names no nozzle, and only a REWIND lifts them otherwise.
  claim if request is :cap(target, cap) {
    named = (old @show.stage.layout.nozzles).filter(nozzle => nozzle.is_called(target))
    fails == named.is_empty()
      and @show.stage.caps.has_put(named, cap, old @show.stage.caps)
      and @room() == (old self).room()
  } else if succeeds and request is :rewind {
    every name: Name { @show.stage.caps.at(name) is none }
  } else {
    identical(@show.stage.caps, old @show.stage.caps)
  }

  match request {
    :cue(target, height_mm, peak_at) => @add_cues(target, height_mm, peak_at)
    :cut(target, peak_at) => @cut_cues(target, peak_at)
    :cap(target, cap) => @cap_nozzles(target, cap)
    :wind(wind) => {
      @show.set_wind(wind)
      replies.done_at(@show.stage.now)
    }
    :forecast(wind, time) => @add_forecast(wind, time)
    :play => {
      @clock.play(now)
      @clock_reply(now)
    }
    :pause => {
      @clock.pause(now)
      @clock_reply(now)
    }
    :step(ms) => {
      @clock.step(ms, now) catch _ { fail Rejection.out_of_range }
      @clock_reply(now)
    }
    :rewind => @rewind()
    :status => replies.status(@status(now))
    :jets => replies.jets(@show.stage)
    :basin => replies.basin(@show.stage)
    :reports(after) => {
      @check_position(after)
      replies.page(@show.reports.page(after, reports_per_page), after)
    }
    :watch(after) => {
      @check_position(after)
      replies.watching(after)
    }
    :summary(take_number) => @summarize(take_number)
  }
}

spec fn are_cues_for(
  cues: [Cue],
  target: Str,
  height_mm: Height,
  peak_at: ShowTime,
  nozzles: [Frozen<Nozzle>],
) -> Bool {
  cues.map(cue => cue.nozzle) == nozzles.filter(nozzle => nozzle.is_called(target))
    and every cue in cues { cue.height_mm == height_mm and cue.peak_at == peak_at }
}

// ## Cues, cuts and caps

// Returns the nozzle or the group that a command names.
fn Rehearsal.find_nozzles(self, target: Str) -> List<Frozen<Nozzle>> {
  nozzles = @show.stage.layout.nozzles_named(target)
  if nozzles.is_empty() { fail Rejection.unknown_nozzle }
  nozzles
}

// A group's name stands for one cue for each of its nozzles.
fn Rehearsal.add_cues(edit self, target: Str, height_mm: Height, peak_at: ShowTime) -> Text {
  proved require @has_opened()
  claim @show.stage.wind == old @show.stage.wind and @show.stage.layout == old @show.stage.layout
  claim if succeeds {
    are_cues_for(
      @show.cues[old @show.cue_count..],
      target,
      height_mm,
      peak_at,
      @show.stage.layout.nozzles,
    )
  } else {
    @show.cues == old @show.cues
  }

  // It's only rejected if it names no nozzle, or there's no room for its cues.
  spec named = (old @show.stage.layout.nozzles).filter(nozzle => nozzle.is_called(target))
  claim fails == (named.is_empty() or named.size > (old self).room())

  nozzles = @find_nozzles(target)
  if nozzles.size > @room() { fail Rejection.too_many_cues }

  var ids = List<CueId>()
  for done, nozzle in nozzles {
    spec taken = @show.cues[old @show.cue_count..]

    invariant taken.size == done and every index, cue in taken {
      cue.nozzle == nozzles[index] and cue.height_mm == height_mm and cue.peak_at == peak_at
    }

    cue = @sheet.add(nozzle, height_mm, peak_at)
    @show.add_cue(cue)
    ids.push(cue.id)
  }

  replies.cued(ids)
}

fn Rehearsal.cut_cues(edit self, target: Str, peak_at: ShowTime) -> Text {
  claim @show.cues == old @show.cues and @show.stage.wind == old @show.stage.wind

  nozzles = @find_nozzles(target)
  cues = @sheet.cut(nozzles, peak_at)
  if cues.is_empty() { fail Rejection.unknown_cue }

  // allow(slow-guard): it's one more pass over the cues that were just gathered.
  @show.cut(cues[0].figure_id(), cues)
  replies.cut(cues.map(cue => cue.id))
}

fn Rehearsal.cap_nozzles(edit self, target: Str, cap: Cap) -> Text {
  @show.set_cap(@find_nozzles(target), cap)
  replies.done_at(@show.stage.now)
}

// ## Takes

fn Rehearsal.add_forecast(edit self, wind: Wind, time: ShowTime) -> Text {
  claim fails == ((old @forecasts).at(time) is none and (old self).room() == 0)
  claim fails or @forecasts.at(time) == wind

  if @forecasts.at(time) is none and @room() == 0 { fail Rejection.too_many_cues }
  @forecasts.put(time, wind)
  if time == @show.stage.now { @show.set_wind(wind) }
  replies.forecasts(@forecasts.size())
}

fn Rehearsal.rewind(edit self) -> Text {
  proved require @has_opened()

  // This is tested first, so that a rewind that's rejected costs nothing.
  if @sheet.cue_count() + 1 > @room() { fail Rejection.too_many_cues }

  // allow(slow-guard): it's one more pass over the cues that were just gathered.
  @begin_take(@sheet.cues())
  replies.rewound(@take_number(), @opening.size, @show.reports.earlier_count)
}

// The sheet is only tested, so what the proofs need of its cues is checked here.
fn Rehearsal.begin_take(edit self, take opening: List<Cue>) {
  proved require @has_opened()
  require opening.size < @room()
  require every index in 1..opening.size { Int(opening[index - 1].id) < Int(opening[index].id) }
  require every cue in opening {
    Int(cue.id) <= @sheet.last_number and @show.stage.layout.nozzles.has(cue.nozzle)
  }

  claim @take_number() == (old self).take_number() + 1 and @show.cues.is_empty()
  claim @show.stage.now == 0 and @show.stage.wind == (@forecasts.at(0) else Wind {})

  @clock = ShowClock()
  @show.rewind()
  @opening = Frozen.of(opening)
  if @forecasts.rewind() is some(wind) { @show.set_wind(wind) }
}

// ## Polling

fn Rehearsal.clock_reply(self, now: MonotonicTime) -> Text {
  replies.clock(@clock.time(now), @clock.is_playing())
}

fn Rehearsal.status(self, now: MonotonicTime) -> Status {
  Status {
    time: @clock.time(now),
    is_playing: @clock.is_playing(),
    wind: @show.stage.wind,
    cue_count: @cue_count(),
    report_count: @show.reports.size(),
    take_number: @take_number(),
  }
}

// A caller who is ahead of the reports has kept its place from an earlier run, and would miss some.
fn Rehearsal.check_position(self, after: Size) {
  if after > @show.reports.size() { fail Rejection.out_of_range }
}

fn Rehearsal.summarize(self, take_number: Size) -> Text {
  tally = @show.reports.tally_of(take_number) else fail Rejection.out_of_range
  waiting = if take_number == @take_number() { @cue_count() - @show.reports.size() } else { 0 }
  replies.summary(take_number, tally, waiting)
}
