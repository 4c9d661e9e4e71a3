// The state that all connections share, and what each request does to it. A request runs on a
// draft, so one that's rejected changes nothing.
import shared_state { SharedState }
import ./clock { ShowClock }
import ./protocol { Rejection, Request }

pub shared port Shared = SharedState<Rehearsal>

pub type Rehearsal { clock: ShowClock = ShowClock() }

pub fn new() -> SharedState<Rehearsal> { shared_state.new(Rehearsal {}) }

// Carries out a request, and returns its reply.
pub fn answer(request: Request) -> Text {
  shared_state.change(Shared, (rehearsal, _) => rehearsal.run(request, Clock.monotonic()))
}

fn Rehearsal.run(edit self, request: Request, now: MonotonicTime) -> Text {
  match request {
    :play => @clock.play(now)
    :pause => @clock.pause(now)
    :step(ms) => @clock.step(ms, now) catch _ { fail Rejection.out_of_range }
    :status => {}
  }

  "OK time={@clock.time(now)} clock={if @clock.is_playing() { "playing" } else { "paused" }}"
}
