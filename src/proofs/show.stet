// The terms and lemmas that the proofs of show.stet use.
part of show

// A planned figure is on the stage and unfired, unless the reports say otherwise.
proof fn planned_figure_is_known(show: Show, id: FigureId) {
  require id.peak_at > show.stage.now and show.backlog.has_planned(id)
  claim show.stage.figures.any(figure => figure.is_unfired(id))
    or has_jet_of(show.reports.items, id)
    or show.has_finished(id)

  if playing(show.stage.figures, id) == 0 { unplayed_figure_has_finished(show, id) }
}

proof fn unplayed_figure_has_finished(show: Show, id: FigureId) {
  require id.peak_at > show.stage.now and show.backlog.has_planned(id)
  require playing(show.stage.figures, id) == 0
  claim show.has_finished(id)

  prove every cue: Cue {
    if cue.figure_id() == id { not show.awaits(cue) }
  } by {
    if cue.figure_id() == id {
      holds_nothing_planned(show.backlog, cue)
      prove every figure in show.stage.figures { figure.owed(cue) == 0 }
    }
  }
}

proof fn owed_cues_are_awaited(show: Show) {
  claim every cue: Cue {
    show.awaits(cue) == (show.backlog.owed(cue) + owed(show.stage.figures, cue) > 0)
  }
}

// A booked cue is awaited, and no cue that's held is its rival.
proof fn booked_cues_are_awaited(show: Show, figure: Figure) {
  require show.stage.figures.has(figure)
  claim every jet in figure.pending {
    show.awaits(jet.cue) and not show.backlog.holds_rival_of(jet.cue)
  }

  prove every jet in figure.pending {
    show.awaits(jet.cue) and show.backlog.has_planned(jet.cue.figure_id())
  } by {
    prove owed(show.stage.figures, jet.cue) > 0
      and playing(show.stage.figures, jet.cue.figure_id()) > 0
  }

  prove every jet in figure.pending { not show.backlog.holds_rival_of(jet.cue) } by {
    no_rival_is_held(show, jet.cue)
  }
}

// A rival has the same nozzle, so it would belong to the same planned figure.
proof fn no_rival_is_held(show: Show, cue: Cue) {
  require show.stage.layout.nozzles.has(cue.nozzle) and show.backlog.has_planned(cue.figure_id())
  claim not show.backlog.holds_rival_of(cue)

  owed_cues_are_awaited(show)
  prove every other: Cue { not other.is_rival_of(cue) or show.backlog.owed(other) == 0 } by {
    if other.is_rival_of(cue) and show.awaits(other) {
      prove other.nozzle == cue.nozzle
      holds_nothing_planned(show.backlog, other)
    }
  }
}

// No two cues have one number.
proof fn taken_once(cues: [Cue], cue: Cue) {
  require is_in_order(cues) and cues.has(cue)
  claim cues.count_of(cue) == 1 and every other in cues { other.id != cue.id or other == cue }
}

proof fn one_report_each(reports: [Report], cues: [Cue]) {
  require every cue: Cue { times_reported(reports, cue) == cues.count_of(cue) }
  claim reports.size == cues.size

  spec reported = reports.map(report => report.cue())
  prove every cue: Cue { reported.count_of(cue) == times_reported(reports, cue) }
  prove is_permutation(reported, cues)
}

// Until a planned figure has had a jet fired, each cue that it awaits is booked in it.
proof fn planned_cues_are_pending(show: Show, id: FigureId) {
  require show.backlog.has_planned(id)
  claim has_jet_of(show.reports.items, id) or every cue: Cue {
    if cue.figure_id() == id and show.awaits(cue) {
      any figure in show.stage.figures { figure.is_unfired(id) and figure.owed(cue) > 0 }
    }
  }

  prove every cue: Cue {
    if cue.figure_id() == id and show.awaits(cue) {
      any figure in show.stage.figures { figure.plays(id) and figure.owed(cue) > 0 }
    }
  } by {
    holds_nothing_planned(show.backlog, cue)
  }
}

// ## Cutting

// The cues that are released are some of those that were named, and each gets one skip.
proof fn skips_stand_for_cut_cues(skips: [Report], released: [Cue], named: [Cue], id: FigureId) {
  require skips == released.map(cue => Report.skipped(cue, :cut))
  require every cue in named { cue.figure_id() == id } and every cue in released { named.has(cue) }
  claim every cue: Cue { times_reported(skips, cue) == released.count_of(cue) }
  claim every resource: Resource { reported_demand(skips, resource) == 0 }
  claim every cue: Cue {
    if was_cut(skips, cue) { cue.figure_id() == id }
  }

  claim every cue in released { cue.figure_id() == id and released.count_of(cue) > 0 }
  claim if released.first() is some(first) { released.count_of(first) > 0 and named.has(first) }
}

proof fn unplayed_figure_owes_nothing(figures: [Figure], id: FigureId) {
  require playing(figures, id) == 0
  claim every cue: Cue {
    if cue.figure_id() == id { owed(figures, cue) == 0 }
  }
}

// ## Gathering

// The groups are the cues of one moment, split by group, and each has been made into a figure.
spec fn are_gathered(cues: [Cue], groups: Map<Name, List<Cue>>, figures: [Figure]) -> Bool {
  entries = groups.entry_list()
  figures.size == entries.size
    and every cue in cues {
      cue.peak_at == cues[0].peak_at and groups.has(cue.nozzle.group_name())
    }
    and every name, members in groups {
      identical(members, cues.filter(cue => cue.nozzle.group_name() == name))
    }
    and every index, figure in figures { is_made_of(figure, entries[index].value) }
}

spec fn is_made_of(figure: Figure, cues: [Cue]) -> Bool {
  every cue: Cue { figure.owed(cue) == cues.count_of(cue) }
    and every id: FigureId {
      figure.plays(id) == any cue in cues { cue.figure_id() == id }
    }
    and every resource: Resource {
      if resource is :nozzle(name, _) {
        figure.pending_demand(resource) <= cues.count(cue => cue.nozzle.name == name)
      }
    }
}

proof fn gathered_demand(cues: [Cue], groups: Map<Name, List<Cue>>, figures: [Figure]) {
  require are_gathered(cues, groups, figures)
  claim every resource: Resource {
    if resource is :nozzle(name, _) {
      pending_demand(figures, resource) <= cues.count(cue => cue.nozzle.name == name)
    }
  } by {
    if resource is :nozzle(name, _) {
      sum_by_groups(
        cues,
        cue => cue.nozzle.group_name(),
        groups,
        cue => Int(cue.nozzle.name == name),
      )
    }
  }
}

proof fn gathered_cues_are_owed(cues: [Cue], groups: Map<Name, List<Cue>>, figures: [Figure]) {
  require are_gathered(cues, groups, figures)
  claim every cue: Cue { owed(figures, cue) == cues.count_of(cue) } by {
    spec entries = groups.entry_list()
    sum_by_groups(cues, each => each.nozzle.group_name(), groups, each => Int(each == cue))
    prove owed(figures, cue) == entries.sum(entry => entry.value.count_of(cue))
    prove every entry in entries {
      entry.value.count_of(cue) == entry.value.sum(each => Int(each == cue))
    }
  }
}

proof fn gathered_figures_are_whole(cues: [Cue], groups: Map<Name, List<Cue>>, figures: [Figure]) {
  require are_gathered(cues, groups, figures)
  claim every id: FigureId {
    playing(figures, id) <= Int(any cue in cues { cue.figure_id() == id })
  }

  spec entries = groups.entry_list()
  prove every entry in entries {
    every cue in entry.value {
      cue.figure_id() == FigureId { group: entry.key, peak_at: cues[0].peak_at }
    }
  }

  prove every index, figure in figures {
    every id: FigureId {
      if figure.plays(id) {
        entries[index].key == id.group and any cue in cues { cue.figure_id() == id }
      }
    }
  }

  prove every id: FigureId { playing(figures, id) <= 1 } by {
    prove every i, a in figures {
      every j, b in figures {
        if a.plays(id) and b.plays(id) { i == j }
      }
    }
  }
}
