// The lemmas that the proofs of show.stet use.
part of show

// A planned figure is on the stage and unfired, unless the reports say otherwise.
proof fn planned_figure_is_known(show: Show, id: FigureId) {
  require id.peak_at > show.stage.now and show.backlog.has_planned(id)
  claim show.stage.figures.any(figure => figure.is_unfired(id))
    or has_jet_of(show.reports.items, id)
    or show.has_finished(id)

  if playing(show.stage.figures, id) == 0 { unplayed_figure_has_finished(show, id) }
}

proof fn unplayed_figure_has_finished(show: Show, id: FigureId) {
  require id.peak_at > show.stage.now and show.backlog.has_planned(id)
  require playing(show.stage.figures, id) == 0
  claim show.has_finished(id)

  prove every cue: Cue {
    if cue.figure_id() == id { not show.awaits(cue) }
  } by {
    if cue.figure_id() == id {
      holds_nothing_planned(show.backlog, cue)
      prove every figure in show.stage.figures { figure.owed(cue) == 0 }
    }
  }
}

proof fn owed_cues_are_awaited(show: Show) {
  claim every cue: Cue {
    show.awaits(cue) == (show.backlog.owed(cue) + owed(show.stage.figures, cue) > 0)
  }
}

// A booked cue is awaited, and no cue that's held is its rival.
proof fn booked_cues_are_awaited(show: Show, figure: Figure) {
  require show.stage.figures.has(figure)
  claim every jet in figure.pending {
    show.awaits(jet.cue) and not show.backlog.holds_rival_of(jet.cue)
  }

  prove every jet in figure.pending {
    show.awaits(jet.cue) and show.backlog.has_planned(jet.cue.figure_id())
  } by {
    prove owed(show.stage.figures, jet.cue) > 0
      and playing(show.stage.figures, jet.cue.figure_id()) > 0
  }

  prove every jet in figure.pending { not show.backlog.holds_rival_of(jet.cue) } by {
    no_rival_is_held(show, jet.cue)
  }
}

// A rival has the same nozzle, so it would belong to the same planned figure.
proof fn no_rival_is_held(show: Show, cue: Cue) {
  require show.stage.layout.nozzles.has(cue.nozzle) and show.backlog.has_planned(cue.figure_id())
  claim not show.backlog.holds_rival_of(cue)

  owed_cues_are_awaited(show)
  prove every other: Cue { not other.is_rival_of(cue) or show.backlog.owed(other) == 0 } by {
    if other.is_rival_of(cue) and show.awaits(other) {
      prove other.nozzle == cue.nozzle
      holds_nothing_planned(show.backlog, other)
    }
  }
}

// No two cues have one number.
proof fn taken_once(cues: [Cue], cue: Cue) {
  require is_in_order(cues) and cues.has(cue)
  claim cues.count_of(cue) == 1 and every other in cues { other.id != cue.id or other == cue }
}

proof fn one_report_each(reports: [Report], cues: [Cue]) {
  require every cue: Cue { times_reported(reports, cue) == cues.count_of(cue) }
  claim reports.size == cues.size

  spec reported = reports.map(report => report.cue())
  prove every cue: Cue { reported.count_of(cue) == times_reported(reports, cue) }
  prove is_permutation(reported, cues)
}

// Until a planned figure has had a jet fired, each cue that it awaits is booked in it.
proof fn planned_cues_are_pending(show: Show, id: FigureId) {
  require show.backlog.has_planned(id)
  claim has_jet_of(show.reports.items, id) or every cue: Cue {
    if cue.figure_id() == id and show.awaits(cue) {
      any figure in show.stage.figures { figure.is_unfired(id) and figure.owed(cue) > 0 }
    }
  }

  prove every cue: Cue {
    if cue.figure_id() == id and show.awaits(cue) {
      any figure in show.stage.figures { figure.plays(id) and figure.owed(cue) > 0 }
    }
  } by {
    holds_nothing_planned(show.backlog, cue)
  }
}
