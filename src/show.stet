// Takes cues, holds each until its moment has to be planned, and keeps the reports. Time moves from
// one event to the next, so the show is the same however often it's looked at.
import shared_state { Table, Visitor }
import ./agenda { Agenda, Entry }
import ./clock { ShowTime }
import ./column { Column }
import ./demand { Resource }
import ./figure { Figure }
import ./jet { Cue, CueId, Jet }
import ./layout { Height, Layout, Name, Nozzle }
import ./report { Cause, Report }
import ./spray { Wind }
import ./stage { Stage, owed, pending_demand }

// The cues that peak at one moment.
type Beat {
  waiting: List<Cue> = [],
  plan_at: Int? = none,  // When the first waiting cue would be fired at its full height.
  planned_groups: List<Name> = [],
}
  claim every name: Name { @waiting.count(cue => cue.nozzle.name == name) <= 1 }

pub type Show {
  pub readonly stage: Stage,
  pub readonly cue_count: Size = 0,
  beats: Table<Int, Beat> = Table(),

  // When to look at each beat. A beat is listed for each plan_at that it has had,
  // and for its peak, when it's forgotten.
  agenda: Agenda = Agenda(),
  reports: Column<Report> = Column(),
}

pub fn Show.new(layout: Layout) -> Show { Show { stage: Stage(layout) } }

pub fn Show.visit_tables(edit self, edit visitor: Visitor) {
  @beats.visit(edit visitor)
  @agenda.visit(edit visitor)
  @reports.visit(edit visitor)
}

pub fn Show.set_wind(edit self, wind: Wind) { @stage.wind = wind }

// ## Cues

pub fn Show.add_cue(
  edit self,
  nozzle: Frozen<Nozzle>,
  height_mm: Height,
  peak_at: ShowTime,
) -> CueId {
  @cue_count += 1
  cue = Cue { id: CueId(@cue_count), nozzle, height_mm, peak_at }
  if @reason_to_skip(cue) is some(cause) { @reports.push(:skipped(cue, cause)) } else { @hold(cue) }

  cue.id
}

fn Show.reason_to_skip(self, cue: Cue) -> Cause? {
  if cue.peak_at <= @stage.now { return :late }
  beat = try @beats.get(cue.peak_at)

  // Planned by itself, a straggler could get a different scale from the rest of its figure.
  if beat.planned_groups.has(cue.nozzle.group_name()) { return :late }
  if beat.waiting.any(other => other.nozzle.name == cue.nozzle.name) { return :busy }

  none
}

fn Show.hold(edit self, cue: Cue) {
  proved require @reason_to_skip(cue) is none

  if not @beats.has(cue.peak_at) {
    @agenda.push(Entry { time: cue.peak_at, peak_at: cue.peak_at })
  }

  edit beat = @beats.get_or_insert(cue.peak_at, Beat {})
  beat.waiting.push(cue)

  plan_at = max(Jet(cue, 100).fires_at(), @stage.now)
  if beat.plan_at is some(earlier) and earlier <= plan_at { return }
  beat.plan_at = plan_at
  @agenda.push(Entry { time: plan_at, peak_at: cue.peak_at })
}

// ## Time

// Runs the next event before `time` and returns true. If there's none, it moves the show on to
// `time` and returns false. What's due at `time` itself is left, so that all the cues that arrive
// in one millisecond, or while the clock is paused, are planned together.
pub fn Show.step_toward(edit self, time: Int) -> Bool {
  is_stage_due = @stage.wait_until(min(@agenda.first()?.time else time, time))
  if @stage.now == time { return false }

  if is_stage_due {
    @record(@stage.run_event())
  } else {
    entry = @agenda.pop() else panic("only the agenda can have stopped the wait")
    @visit_beat(entry.peak_at)
  }

  true
}

fn Show.visit_beat(edit self, peak_at: Int) {
  if @stage.now == peak_at { return @beats.remove(peak_at) }
  edit beat = @beats.at_to_edit(peak_at)
  if beat.plan_at != @stage.now { return }

  figures = gather(beat.waiting)
  groups = beat.waiting.map(cue => cue.nozzle.group_name())
  beat = Beat { planned_groups: beat.planned_groups + groups }
  @record(@stage.book(figures))
}

// Makes a figure of each group's cues.
fn gather(cues: [Cue]) -> List<Figure> {
  claim every figure in result { figure.fired.is_empty() and figure.trim == :full }
  claim every resource: Resource {
    if resource is :nozzle(name, _) {
      pending_demand(result, resource) <= cues.count(cue => cue.nozzle.name == name)
    }
  }

  groups = cues.group_by(cue => cue.nozzle.group_name())
  figures = groups.map((_, members) => Figure(members))
  spec entries = groups.entry_list()
  prove figures.size == entries.size
    and every index, figure in figures { figure == Figure(entries[index].value) }
  prove every resource: Resource {
    if resource is :nozzle(name, _) {
      pending_demand(figures, resource) <= cues.count(cue => cue.nozzle.name == name)
    }
  } by {
    if resource is :nozzle(name, _) {
      sum_by_groups(
        cues,
        cue => cue.nozzle.group_name(),
        groups,
        cue => Int(cue.nozzle.name == name),
      )
      prove pending_demand(figures, resource)
        <= entries.sum(entry => entry.value.count(cue => cue.nozzle.name == name))
      prove every entry in entries {
        entry.value.count(cue => cue.nozzle.name == name)
          == entry.value.sum(cue => Int(cue.nozzle.name == name))
      }

      prove cues.count(cue => cue.nozzle.name == name)
        == cues.sum(cue => Int(cue.nozzle.name == name))
    }
  }

  figures
}

// ## Reports

fn Show.record(edit self, take reports: List<Report>) {
  for report in take reports { @reports.push(report) }
}

pub fn Show.report_count(self) -> Size { @reports.size }

// Returns up to `limit` reports, leaving out the first `after`.
pub fn Show.reports_after(self, after: Size, limit: Size) -> List<Report> {
  claim result == @reports.items[min(after, @reports.size)..min(after + limit, @reports.size)]

  var page = List<Report>()
  for index in after..after + min(max(@reports.size - after, 0), limit) {
    page.push(@reports.at(index))
  }

  page
}
