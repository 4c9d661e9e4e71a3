// Takes cues, has them planned and played when their time comes, and keeps the reports. Time moves
// from one event to the next, so the show is the same however often it's looked at.
part proofs/show

import shared_state { Visitor }
import ./account { Account, reports_of }
import ./backlog { Backlog, holds_nothing_overdue, holds_nothing_planned }
import ./caps { Cap }
import ./demand { Resource, can_drive }
import ./figure { Event, Figure, is_timely_and_dry, keeps_to_caps }
import ./jet { Cue, FigureId, Jet, is_in_order }
import ./layout { Layout, Name, Nozzle }
import ./report {
  Cause, Report, are_skips_in_order, was_cut, has_jet_of, has_skip_of, is_symmetrical,
  reported_demand, times_reported,
}
import ./spray { Wind }
import ./stage {
  Stage, fired_demand, is_half_fired, is_held_to, owed, owes_nothing_overdue, pending_demand,
  playing, plays_nothing_overdue,
}

pub type Show {
  pub readonly stage: Stage,
  pub readonly cue_count: Size = 0,
  pub readonly cues: ProofOnly<List<Cue>> = proof_only([]),  // All that have been taken.
  pub readonly reports: Account = Account(),
  backlog: Backlog = Backlog(),
}
  claim @cues.size == @cue_count and is_in_order(@cues)
  claim every cue in @cues { @stage.layout.nozzles.has(cue.nozzle) }
  claim @backlog.is_in_time(@stage.now) and @backlog.plans_early_enough(@stage.now)

  // **Reports.** Each cue that has been taken is held, booked or reported, and no other cue is.
  claim every cue: Cue {
    @backlog.owed(cue) + owed(@stage.figures, cue) + times_reported(@reports.items, cue)
      == @cues.count_of(cue)
  }

  // **Symmetry.** All the jets that a group fires for one moment have the same scale. That lasts,
  // since the rest of their figure is held to it, and none of its cues are let in once it's fired.
  claim is_symmetrical(@reports.items)
  claim every id: FigureId { playing(@stage.figures, id) == 0 or @backlog.has_planned(id) }
  claim every report in @reports.items {
    if report.jet() is some(jet) {
      is_held_to(@stage.figures, jet)
        and (jet.cue.peak_at <= @stage.now or @backlog.has_planned(jet.cue.figure_id()))
    }
  }

  // **Together.** A planned figure that can't be joined has been fired, or has no cue left.
  claim every id: FigureId {
    if id.peak_at > @stage.now and @backlog.has_planned(id) {
      any cue in @cues { cue.figure_id() == id and not was_cut(@reports.items, cue) }
    }
  }
  claim every id: FigureId {
    if is_half_fired(@stage.figures, id) { has_jet_of(@reports.items, id) }
  }

  // **Limits.** By the reports, no pump or nozzle is overloaded at any time in the whole show.
  claim every resource: Resource {
    can_drive(@stage.layout.value, resource, reported_demand(@reports.items, resource))
  }
  claim every resource: Resource {
    if resource.is_ahead_of(@stage.now) {
      reported_demand(@reports.items, resource) == fired_demand(@stage.figures, resource)
    }
  }

  // A report is never changed or withdrawn. If it's of a jet, it's made at the time that it gives
  // for the firing, and the jet is dry in the wind of that time, and within the caps of that time.
  claim every pub method { @reports.continues(old @reports) }
  claim every pub method except [rewind] {
    @reports.take_number == old @reports.take_number
      and @reports.earlier_count == old @reports.earlier_count
      and (old @reports.items).is_prefix_of(@reports.items)
      and every report in @reports_since(old self) {
        is_timely_and_dry(report, @stage.now, @stage.wind, @stage.layout.walkways)
          and keeps_to_caps(report, @stage.caps)
      }
  }

  claim every pub method { @stage.layout == old @stage.layout }
  claim every pub method except [set_cap, rewind] { identical(@stage.caps, old @stage.caps) }

// The reports that this take has made since it was `earlier`. The type's claims say that those from
// before are unchanged.
spec fn Show.reports_since(self, earlier: Show) -> [Report] {
  @reports.items[min(earlier.reports.items.size, @reports.items.size)..]
}

// **Exactly once.** No cue has two reports, none is without one once its moment has come, and there
// are no other reports.
pub proof fn each_cue_is_reported_once(show: Show) {
  claim every cue in show.cues {
    times = show.reports.items.count(report => report.cue().id == cue.id)
    times == 1 or (times == 0 and cue.peak_at > show.stage.now)
  }

  claim every report in show.reports.items { show.cues.has(report.cue()) }

  prove every report in show.reports.items { show.cues.has(report.cue()) } by {
    prove times_reported(show.reports.items, report.cue()) > 0
  }

  prove every cue in show.cues {
    times = show.reports.items.count(report => report.cue().id == cue.id)
    times == 1 or (times == 0 and cue.peak_at > show.stage.now)
  } by {
    taken_once(show.cues, cue)
    prove every report in show.reports.items {
      (report.cue().id == cue.id) == (report.cue() == cue)
    }

    prove show.reports.items.count(report => report.cue().id == cue.id)
      == times_reported(show.reports.items, cue)
    prove owed(show.stage.figures, cue) >= 0

    // Once its moment has come, it can't be held or booked, so it has been reported.
    if cue.peak_at <= show.stage.now {
      holds_nothing_overdue(show.backlog, show.stage.now, cue)
      owes_nothing_overdue(show.stage, cue)
    }
  }
}

pub fn Show.new(layout: Layout) -> Show { Show { stage: Stage(Frozen.of(layout)) } }

pub fn Show.visit_tables(edit self, edit visitor: Visitor) {
  @backlog.visit_tables(edit visitor)
  @reports.visit(edit visitor)
}

pub fn Show.set_wind(edit self, wind: Wind) { @stage.wind = wind }

pub fn Show.set_cap(edit self, nozzles: [Frozen<Nozzle>], cap: Cap) {
  claim @stage.caps.has_put(nozzles, cap, old @stage.caps)

  // By itself, a cap changes nothing that has been planned or fired, and makes no report.
  claim @stage.figures == old @stage.figures and identical(@reports, old @reports)

  @stage.caps.put(nozzles, cap)
}

// ## Cues

pub fn Show.add_cue(edit self, new: Cue) {
  proved require @stage.layout.nozzles.has(new.nozzle)
  proved require every cue in @cues { Int(cue.id) < Int(new.id) }
  claim @cues == old @cues + [new]

  // **Together.** It's only skipped at once if its moment has come, it's a repeat, or its figure
  // has been fired or skipped.
  claim @reports_since(old self).is_empty()
    or new.peak_at <= @stage.now
    or (old self).awaits_rival_of(new)
    or has_jet_of(old @reports.items, new.figure_id())
    or (old self).has_finished(new.figure_id())

  claim @reports_since(old self).is_empty()
    or any cause: Cause { @reports_since(old self) == [Report.skipped(new, cause)] }

  // A cue that's skipped leaves the stage alone. Any other takes off its own figure, and no other.
  claim if @reports_since(old self).is_empty() {
    @stage.has_withdrawn(new.figure_id(), old @stage)
  } else {
    @stage == old @stage
  }

  refusal = @make_way_for(new)
  @cue_count += 1
  @cues = proof_only(@cues + [new])
  if refusal is some(cause) {
    @reports.push(:skipped(new, cause))
  } else {
    @backlog.hold(new, @stage.now)
  }
}

// Returns why the cue can't be held, if it can't. Planned by itself, a cue could get a different
// scale from the rest of its figure, so a planned figure goes back to be held with it.
fn Show.make_way_for(edit self, cue: Cue) -> Cause? {
  proved require @stage.layout.nozzles.has(cue.nozzle)
  claim @cues == old @cues and @reports.items == old @reports.items and @stage.now == old @stage.now
  claim @stage.wind == old @stage.wind and @stage.layout == old @stage.layout
  claim if result is none {
    cue.peak_at > @stage.now
      and not @backlog.has_planned(cue.figure_id())
      and not @backlog.holds_rival_of(cue)
  } else if result == :late {
    cue.peak_at <= @stage.now
      or has_jet_of(@reports.items, cue.figure_id())
      or @has_finished(cue.figure_id())
  } else {
    result == :busy and @awaits_rival_of(cue)
  }

  claim (result == :late)
    == (cue.peak_at <= @stage.now
      or ((old @backlog).has_planned(cue.figure_id())
        and not (old @stage.figures).any(figure => figure.is_unfired(cue.figure_id()))))

  claim if result is none {
    @stage.has_withdrawn(cue.figure_id(), old @stage)
  } else {
    @stage == old @stage
  }

  if cue.peak_at <= @stage.now { return :late }

  proof owed_cues_are_awaited(self)
  id = cue.figure_id()
  if @backlog.has_planned(id) {
    // If it isn't found here, the reports show that it has been fired or skipped.
    proof planned_figure_is_known(self, id)
    proof no_rival_is_held(self, cue)
    index = @stage.figures.find_where(figure => figure.is_unfired(id)) else return :late
    proof booked_cues_are_awaited(self, @stage.figures[index])
    if @stage.figures[index].pending.any(jet => jet.cue.is_rival_of(cue)) { return :busy }
    @backlog.take_back(id, @stage.withdraw(index), @stage.now)
  }

  if @backlog.holds_rival_of(cue) { :busy } else { none }
}

// Gives up these cues of one figure, if it hasn't been fired or skipped. The rest of a planned
// figure goes back to be held, as it does when it's joined.
pub fn Show.cut(edit self, id: FigureId, cues: [Cue]) {
  require every cue in cues { cue.figure_id() == id }
  claim @cues == old @cues and @stage.now == old @stage.now and @stage.wind == old @stage.wind

  // **Cutting.** It skips no other cues, and leaves none of these waiting unless a jet has been
  // fired.
  claim are_skips_in_order(@reports_since(old self), :cut)
  claim every report in @reports_since(old self) { cues.has(report.cue()) }
  claim if has_jet_of(old @reports.items, id) {
    @reports_since(old self).is_empty()
  } else {
    every cue in cues { not @awaits(cue) }
  }

  // It takes off its own figure and no other, and that can be cued again.
  claim if @reports_since(old self).is_empty() {
    @stage == old @stage
  } else {
    @stage.has_withdrawn(id, old @stage) and not @backlog.has_planned(id)
  }

  if not @reopen(id, cues) { return }
  released = @backlog.release(id.peak_at, cues, @stage.now)
  skips: List<Report> = released.map(cue => :skipped(cue, :cut))
  proof skips_stand_for_cut_cues(skips, released, cues, id)
  proof unplayed_figure_owes_nothing(@stage.figures, id)
  @reports.append(skips)
}

// Holds a planned figure again if it's unfired and has any of these cues. Returns false if it
// stays planned.
fn Show.reopen(edit self, id: FigureId, cues: [Cue]) -> Bool {
  proved require every cue in cues { cue.figure_id() == id }
  claim @cues == old @cues and identical(@reports, old @reports)
  claim @stage.now == old @stage.now and @stage.wind == old @stage.wind
  claim @stage.layout == old @stage.layout
  claim if result {
    not @backlog.has_planned(id) and @stage.has_withdrawn(id, old @stage)
  } else {
    has_jet_of(@reports.items, id) or every cue in cues { not @awaits(cue) }
  }

  claim if result and has_jet_of(@reports.items, id) {
    every cue in cues { @backlog.owed(cue) == 0 }
  }

  claim @stage == old @stage or (result and any cue in cues { @backlog.owed(cue) > 0 })

  if not @backlog.has_planned(id) { return true }

  proof plays_nothing_overdue(@stage)
  proof planned_cues_are_pending(self, id)
  index = @stage.figures.find_where(figure => figure.is_unfired(id)) else return false
  proof booked_cues_are_awaited(self, @stage.figures[index])
  prove not has_jet_of(@reports.items, id)
  prove every at, figure in @stage.figures { at == index or not figure.plays(id) }
  if not @stage.figures[index].pending.any(jet => cues.has(jet.cue)) { return false }
  @backlog.take_back(id, @stage.withdraw(index), @stage.now)
  true
}

// The cue has been taken, and has had no report yet.
spec fn Show.awaits(self, cue: Cue) -> Bool {
  @cues.has(cue) and times_reported(@reports.items, cue) == 0
}

spec fn Show.awaits_rival_of(self, cue: Cue) -> Bool {
  any other: Cue { @awaits(other) and other.is_rival_of(cue) }
}

// The figure has had cues that weren't cut, and every one of its cues has been reported.
spec fn Show.has_finished(self, id: FigureId) -> Bool {
  @cues.any(cue => cue.figure_id() == id and not was_cut(@reports.items, cue)) and every cue: Cue {
    if cue.figure_id() == id { not @awaits(cue) }
  }
}

// ## Takes

// The reports of the take before this one.
spec fn Show.last_take(self) -> [Report] { reports_of(@reports.notices, @reports.take_number - 1) }

// A take's reports are those that it had `earlier`, and then skips for the rewind, in order.
spec fn ends_rewound(reports: [Report], earlier: [Report]) -> Bool {
  earlier.is_prefix_of(reports) and are_skips_in_order(reports[earlier.size..], :rewound)
}

// Ends this take, and begins the next one, which has no cues yet.
pub fn Show.rewind(edit self) {
  // **Exactly once.** Each cue of the take that ends has had one report in it, and no other cue
  // has.
  claim every cue: Cue {
    times_reported(@last_take(), cue) == (old @cues).count_of(cue)
  }

  claim ends_rewound(@last_take(), old @reports.items)

  // **A fresh start.** Apart from the earlier takes' reports, it's just as a new show is.
  claim identical(self, Show { stage: Stage(old @stage.layout), reports: @reports })
  claim @reports.take_number == old @reports.take_number + 1 and @reports.items.is_empty()
  claim @reports.earlier_count == old @reports.earlier_count + old @cue_count

  unreported = (@backlog.held_cues() + @stage.pending_cues()).sorted_by(cue => Int(cue.id))

  var account = replace(edit @reports, Account())
  skip_as_rewound(edit account, unreported)
  proof one_report_each(account.items, @cues)
  account.begin_take()
  self = Show { stage: Stage(@stage.layout), reports: account }
}

fn skip_as_rewound(edit account: Account, cues: [Cue]) {
  proved require every index in 1..cues.size { Int(cues[index - 1].id) <= Int(cues[index].id) }
  claim account.continues(old account) and account.take_number == (old account).take_number
  claim account.earlier_count == (old account).earlier_count
  claim ends_rewound(account.items, old account.items)
  claim every cue: Cue {
    times_reported(account.items, cue)
      == times_reported(old account.items, cue) + cues.count_of(cue)
  }

  for done, cue in cues {
    invariant account.items
      == old account.items + cues[..done].map(each => Report.skipped(each, :rewound))

    account.push(:skipped(cue, :rewound))
  }
}

// ## Time

// Runs the next event before `time` and returns true. If there's none, it moves the show on to
// `time` and returns false. What's due at `time` itself is left, so that all the cues that arrive
// in one millisecond, or while the clock is paused, are planned together.
pub fn Show.step_toward(edit self, time: Int) -> Bool {
  claim old @stage.now <= @stage.now <= time and result == (@stage.now < time)
  claim @stage.wind == old @stage.wind and @cues == old @cues

  // A cue that came in time for its full height isn't made late by being held.
  claim every cue: Cue {
    if (old @backlog).owed(cue) > 0 { @stage.now <= max(Jet(cue, 100).fires_at(), old @stage.now) }
  }

  // **Together.** When a cue is skipped, so are all those of its figure that were still waiting.
  claim every id: FigureId {
    made = @reports_since(old self)
    if has_skip_of(made, id) { @has_finished(id) and not has_jet_of(made, id) }
  } by {
    if has_skip_of(@reports_since(old self), id) { unplayed_figure_has_finished(self, id) }
  }

  is_stage_due = @stage.wait_until(min(@backlog.next_time() else time, time))
  if @stage.now == time { return false }

  if is_stage_due { @play_event() } else { @plan_beat() }
  true
}

// Each figure that's skipped in these reports has left the stage, and they fire none of it.
spec fn Show.has_dropped_skipped(self, made: [Report]) -> Bool {
  every id: FigureId {
    if has_skip_of(made, id) {
      id.peak_at > @stage.now
        and @backlog.has_planned(id)
        and playing(@stage.figures, id) == 0
        and not has_jet_of(made, id)
    }
  }
}

fn Show.play_event(edit self) {
  claim (old @reports.items).is_prefix_of(@reports.items)
    and every report in @reports_since(old self) {
      is_timely_and_dry(report, @stage.now, @stage.wind, @stage.layout.walkways)
        and keeps_to_caps(report, @stage.caps)
    }

  claim @has_dropped_skipped(@reports_since(old self))

  proof plays_nothing_overdue(@stage)
  Event { reports: made, is_lopsided } = @stage.run_event()
  prove every resource: Resource {
    resource is :water or resource.is_ahead_of(@stage.now) or reported_demand(made, resource) == 0
  }

  @reports.append(made)
  if is_lopsided { @reports.add_lopsided() }
}

fn Show.plan_beat(edit self) {
  proved require @backlog.next_time() == @stage.now
  claim @has_dropped_skipped(@reports_since(old self))

  proof plays_nothing_overdue(@stage)
  due = @backlog.take_due(@stage.now)
  if due.is_empty() { return }
  prove every cue in due { @cues.has(cue) } by {
    prove due.count_of(cue) > 0 and owed(@stage.figures, cue) >= 0
  }

  skipped = @stage.book(gather(due))
  prove every resource: Resource { reported_demand(skipped, resource) == 0 }
  prove every cue in due { times_reported(@reports.items, cue) == 0 } by {
    prove due.count_of(cue) > 0 and owed(old @stage.figures, cue) >= 0
    taken_once(@cues, cue)
  }

  @reports.append(skipped)
  prove every cue: Cue {
    was_cut(@reports.items, cue) == was_cut(old @reports.items, cue)
  }

  prove every cue in due { not was_cut(@reports.items, cue) }
}

// Makes a figure of each group's cues.
fn gather(cues: [Cue]) -> List<Figure> {
  proved require every cue in cues { cue.peak_at == cues[0].peak_at }
  claim every figure in result { figure.fired.is_empty() and figure.trim == :full }
  claim every resource: Resource {
    if resource is :nozzle(name, _) {
      pending_demand(result, resource) <= cues.count(cue => cue.nozzle.name == name)
    }
  }

  claim every cue: Cue { owed(result, cue) == cues.count_of(cue) }

  // A figure has all of one group's cues, and no others.
  claim every id: FigureId {
    playing(result, id) <= Int(any cue in cues { cue.figure_id() == id })
  }

  groups = cues.group_by(cue => cue.nozzle.group_name())
  var figures = List<Figure>()
  for _, members in groups { figures.push(Figure(members)) }
  proof gathered_demand(cues, groups, figures)
  proof gathered_cues_are_owed(cues, groups, figures)
  proof gathered_figures_are_whole(cues, groups, figures)
  figures
}
