// The one rehearsal that all connections share. A request runs on a draft of it, so one that's
// rejected changes nothing.
import shared_state { SharedState }
import tasks
import ./account { Notice }
import ./layout { Layout }
import ./protocol { Request }
import ./rehearsal { Rehearsal }

const reports_per_batch = 20  // Every watcher may be holding this many at once.
const keep_up_interval = 20ms

pub const report_added = tasks.Notify.new()

pub shared port Shared = SharedState<Rehearsal>

pub fn new(layout: Layout, cue_limit: Size) -> SharedState<Rehearsal> {
  shared_state.new(Rehearsal(layout, cue_limit), Rehearsal.visit_tables)
}

// Carries out a request, and returns its reply, or none if the task was canceled first.
pub fn answer(request: Request) -> Text? {
  once_caught_up((rehearsal, now) => rehearsal.run(request, now))
}

pub fn report_count() -> Size {
  shared_state.read(Shared, rehearsal => rehearsal.show.reports.size())
}

// Returns the next few of the reports that follow the first `after`.
pub fn next_reports(after: Size) -> List<Notice> {
  shared_state.read(Shared, rehearsal => rehearsal.show.reports.page(after, reports_per_batch))
}

// Plays the show while nobody is asking. Otherwise the next request would have all of that to do
// first, and would take effect late, since the clock runs on meanwhile. A panic here ends the
// server, which is better than every request meeting it from then on.
pub fn keep_up() {
  while tasks.sleep(keep_up_interval) is :woke { _ = once_caught_up((_, _) => true) }
}

// The show is played up to the clock before anything looks at it or changes it.
fn once_caught_up<R: Owned, E>(action: pure fn(edit Rehearsal, MonotonicTime) -> R fails E) -> R?
    fails E {
  loop {
    result = shared_state.change(Shared, (rehearsal, tx) => {
      now = Clock.monotonic()
      reported = rehearsal.show.reports.size()
      outcome = if rehearsal.catch_up(now) { some(action(edit rehearsal, now)) } else { none }
      if rehearsal.show.reports.size() > reported { tx.wake_all(report_added) }
      outcome
    })

    if result is not none or not tasks.yield_now() { return result }
  }
}
