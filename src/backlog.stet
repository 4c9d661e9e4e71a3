// Holds each cue until its moment has to be planned.
import shared_state { Table, Visitor }
import ./agenda { Agenda, Entry }
import ./jet { Cue, FigureId, Jet }
import ./layout { Name }

// The cues that peak at one moment.
type Beat {
  waiting: List<Cue> = [],
  plan_at: Int? = none,  // When the first waiting cue would be fired at its full height.
  planned_groups: List<Name> = [],
}
  claim has_no_nozzle_twice(@waiting)
  claim @waiting.is_empty() == (@plan_at is none)
  claim every cue in @waiting { not @planned_groups.has(cue.figure_id().group) }

pub spec fn has_no_nozzle_twice(cues: [Cue]) -> Bool {
  every name: Name { cues.count(cue => cue.nozzle.name == name) <= 1 }
}

pub type Backlog {
  beats: Table<Int, Beat> = Table(),

  // When to look at each beat, which goes by the time of its peak. A beat is listed for each
  // plan_at that it has had, and for its peak, when it's forgotten.
  agenda: Agenda<Int> = Agenda(),
}
  // A cue waits in its own beat, which is on the agenda for some time before it peaks.
  claim every peak_at: Int {
    if @beats.get(peak_at) is some(beat) and not beat.waiting.is_empty() {
      beat.plan_at is some(time)
        and time < peak_at
        and @agenda.count_of(Entry { time, subject: peak_at }) > 0
        and every cue in beat.waiting { cue.peak_at == peak_at }
    }
  }

// How many times this cue is being held.
pub spec fn Backlog.owed(self, cue: Cue) -> Int {
  claim result >= 0

  beat = @beats.get(cue.peak_at) else return 0
  beat.waiting.count_of(cue)
}

// Whether this figure has been handed over for planning, and hasn't been taken back or forgotten.
pub fn Backlog.has_planned(self, id: FigureId) -> Bool {
  @beats.get(id.peak_at) is some(beat) and beat.planned_groups.has(id.group)
}

// Nothing should have been looked at before `now`.
pub spec fn Backlog.is_in_time(self, now: Int) -> Bool {
  every entry: Entry<Int> { @agenda.count_of(entry) == 0 or entry.time >= now }
}

// Each cue will be planned by the time that it has to be fired at its full height, or else at once.
pub spec fn Backlog.plans_early_enough(self, now: Int) -> Bool {
  every peak_at: Int {
    if @beats.get(peak_at) is some(beat) and beat.plan_at is some(time) {
      every cue in beat.waiting { time <= max(Jet(cue, 100).fires_at(), now) }
    }
  }
}

pub proof fn holds_nothing_overdue(backlog: Backlog, now: Int, cue: Cue) {
  require backlog.is_in_time(now) and cue.peak_at <= now
  claim backlog.owed(cue) == 0
}

// A figure's cues are never held while it's planned.
pub proof fn holds_nothing_planned(backlog: Backlog, cue: Cue) {
  require backlog.has_planned(cue.figure_id())
  claim backlog.owed(cue) == 0
}

pub fn Backlog.new() -> Backlog {
  claim every id: FigureId { not result.has_planned(id) }
  claim result.is_in_time(0)
    and result.plans_early_enough(0)
    and every cue: Cue { result.owed(cue) == 0 }

  Backlog {}
}

pub fn Backlog.visit_tables(edit self, edit visitor: Visitor) {
  claim every cue: Cue { @owed(cue) == (old self).owed(cue) }
  claim every id: FigureId { @has_planned(id) == (old self).has_planned(id) }
  claim every now: Int { @is_in_time(now) == (old self).is_in_time(now) }

  claim every now: Int {
    @plans_early_enough(now) == (old self).plans_early_enough(now)
  }

  @beats.visit(edit visitor)
  @agenda.visit(edit visitor)
}

pub fn Backlog.holds_rival_of(self, cue: Cue) -> Bool {
  claim result == any other: Cue { @owed(other) > 0 and other.is_rival_of(cue) }

  @beats.get(cue.peak_at) is some(beat) and beat.waiting.any(other => other.is_rival_of(cue))
}

pub fn Backlog.held_cues(self) -> List<Cue> {
  claim every cue: Cue { result.count_of(cue) == @owed(cue) }

  var cues = List<Cue>()
  peaks = @agenda.subjects()
  for peak_at in peaks {
    invariant every cue: Cue {
      cues.count_of(cue)
        == if peaks.has(cue.peak_at) and not _rest.has(cue.peak_at) { @owed(cue) } else { 0 }
    }

    if @beats.get(peak_at) is some(beat) { cues.extend(beat.waiting) }
  }

  cues
}

pub fn Backlog.hold(edit self, cue: Cue, now: Int) {
  proved require @is_in_time(now) and @plans_early_enough(now) and cue.peak_at > now
  proved require not @has_planned(cue.figure_id()) and not @holds_rival_of(cue)
  claim @is_in_time(now) and @plans_early_enough(now)
  claim every other: Cue { @owed(other) == (old self).owed(other) + Int(other == cue) }
  claim every id: FigureId { @has_planned(id) == (old self).has_planned(id) }

  prove if @beats.get(cue.peak_at) is some(found) {
    every other in found.waiting { @owed(other) > 0 and other.nozzle.name != cue.nozzle.name }
  }

  if not @beats.has(cue.peak_at) {
    @agenda.push(Entry { time: cue.peak_at, subject: cue.peak_at })
  }

  edit beat = @beats.get_or_insert(cue.peak_at, Beat {})
  beat.waiting.push(cue)

  plan_at = max(Jet(cue, 100).fires_at(), now)
  if beat.plan_at is some(earlier) and earlier <= plan_at { return }
  beat.plan_at = plan_at
  @agenda.push(Entry { time: plan_at, subject: cue.peak_at })
}

// Holds a planned figure's cues again, as if they had just arrived.
pub fn Backlog.take_back(edit self, id: FigureId, cues: [Cue], now: Int) {
  proved require @is_in_time(now) and @plans_early_enough(now) and id.peak_at > now
  proved require @has_planned(id) and has_no_nozzle_twice(cues)
  proved require every cue in cues { cue.figure_id() == id and not @holds_rival_of(cue) }
  claim @is_in_time(now) and @plans_early_enough(now)
  claim every cue: Cue { @owed(cue) == (old self).owed(cue) + cues.count_of(cue) }
  claim every other: FigureId {
    @has_planned(other) == ((old self).has_planned(other) and other != id)
  }

  @beats.at_to_edit(id.peak_at).planned_groups.retain(group => group != id.group)
  for done, cue in cues {
    invariant @is_in_time(now) and @plans_early_enough(now)
    invariant every other: Cue {
      @owed(other) == (old self).owed(other) + cues[..done].count_of(other)
    }

    invariant every other: FigureId {
      @has_planned(other) == ((old self).has_planned(other) and other != id)
    }

    @hold(cue, now)
  }
}

// When the first of these cues would be fired at its full height, unless that has passed.
fn planning_time(cues: [Cue], now: Int) -> Int? {
  claim (result is none) == cues.is_empty()
  claim if result is some(time) {
    every cue in cues { time <= max(Jet(cue, 100).fires_at(), now) }
      and any cue in cues { time == max(Jet(cue, 100).fires_at(), now) }
  }

  cues.map(cue => max(Jet(cue, 100).fires_at(), now)).min()
}

// Stops holding these cues, and returns those that it held, in order of number. The rest of their
// moment is planned as if they had never been cued.
pub fn Backlog.release(edit self, peak_at: Int, cues: [Cue], now: Int) -> List<Cue> {
  proved require @is_in_time(now) and @plans_early_enough(now)
  claim @is_in_time(now) and @plans_early_enough(now)
  claim every id: FigureId { @has_planned(id) == (old self).has_planned(id) }
  claim every cue: Cue { @owed(cue) + result.count_of(cue) == (old self).owed(cue) }
  claim every cue in result { cues.has(cue) }
  claim every index in 1..result.size { Int(result[index - 1].id) <= Int(result[index].id) }
  claim every cue in cues { cue.peak_at != peak_at or @owed(cue) == 0 }

  beat = @beats.get(peak_at) else return []
  released = beat.waiting.filter(cue => cues.has(cue))
  kept = beat.waiting.filter(cue => not cues.has(cue))
  prove every name: Name {
    kept.count(cue => cue.nozzle.name == name) <= beat.waiting.count(cue => cue.nozzle.name == name)
  }

  prove every cue: Cue {
    kept.count_of(cue) + released.count_of(cue) == beat.waiting.count_of(cue)
  }

  prove every cue in kept { beat.waiting.has(cue) }
  prove kept.is_empty() or now < peak_at

  plan_at = planning_time(kept, now)
  if plan_at != beat.plan_at and plan_at is some(time) {
    @agenda.push(Entry { time, subject: peak_at })
  }

  @beats.put(peak_at, Beat { ..beat, waiting: kept, plan_at })

  released.sorted_by(cue => Int(cue.id))
}

// When `take_due` next has to be called.
pub fn Backlog.next_time(self) -> Int? {
  claim every now: Int { @is_in_time(now) == (now <= (result else now)) }

  @agenda.first()?.time
}

// Looks at the next beat on the agenda, and returns its cues if it's time to plan them. They're in
// the order that they were cued, even if some have been taken back since.
pub fn Backlog.take_due(edit self, now: Int) -> List<Cue> {
  proved require @next_time() == now and @plans_early_enough(now)
  claim @is_in_time(now) and @plans_early_enough(now) and has_no_nozzle_twice(result)
  claim every cue: Cue { @owed(cue) + result.count_of(cue) == (old self).owed(cue) }

  // A figure isn't handed over while it's planned, and goes with all of its cues that are held.
  claim every cue in result {
    cue.peak_at == result[0].peak_at
      and cue.peak_at > now
      and not (old self).has_planned(cue.figure_id())
  }

  claim every id: FigureId {
    if id.peak_at > now {
      @has_planned(id)
        == ((old self).has_planned(id) or any cue in result { cue.figure_id() == id })
    }
  }

  Entry { subject: peak_at, .. } = @agenda.pop() else panic("a beat is due")
  if now == peak_at {
    @beats.remove(peak_at)
    return []
  }

  edit beat = @beats.at_to_edit(peak_at)
  if beat.plan_at != now { return [] }

  Beat { waiting, planned_groups, .. } = replace(edit beat, Beat {})
  beat.planned_groups = planned_groups + waiting.map(cue => cue.nozzle.group_name())
  waiting.sorted_by(cue => Int(cue.id))
}
