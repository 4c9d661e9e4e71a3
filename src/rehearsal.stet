// A rehearsal is the sheet, and the take that's being played. This file has its state and the rules
// that always hold of that, and its parts have what changes it.
part catching_up, commands

import shared_state { Visitor }
import ./caps { Cap }
import ./clock { ShowClock, ShowTime }
import ./forecasts { Forecasts }
import ./jet { Cue, CueId, is_in_order }
import ./layout { Height, Layout, Name, Nozzle }
import ./protocol { Rejection, Request }
import ./replies { Status }
import ./sheet { Sheet }
import ./show { Show }
import ./spray { Wind }

pub type Rehearsal {
  sheet: Sheet = Sheet(),
  forecasts: Forecasts = Forecasts(),
  clock: ShowClock = ShowClock(),
  pub readonly show: Show,

  // The sheet's cues as this take began. They arrive a few at a time, before any other request is
  // carried out, since one draft with all of them would need more memory than is set aside.
  opening: Frozen<List<Cue>> = Frozen.of([]),
  cue_limit: Size,
}
  claim every cue in @show.cues { Int(cue.id) <= @sheet.last_number }
  claim @room() >= 0 and @forecasts.now == @show.stage.now

  // A take's first cues are those of its opening.
  claim every index in 0..min(@show.cue_count, @opening.size) {
    @show.cues[index] == @opening[index]
  }
  claim is_in_order(@opening.value) and every cue in @opening.value {
    Int(cue.id) <= @sheet.last_number and @show.stage.layout.nozzles.has(cue.nozzle)
  }

  // No request changes or withdraws a report, or loses a cue of a take that goes on.
  claim every method {
    @show.reports.continues(old @show.reports)
      and (@take_number() > (old self).take_number() or (old @show.cues).is_prefix_of(@show.cues))
  }

pub spec fn Rehearsal.has_opened(self) -> Bool { @show.cue_count >= @opening.size }

fn Rehearsal.take_number(self) -> Size { @show.reports.take_number }

// All takes' cues. Each of an earlier take's has had one report.
fn Rehearsal.cue_count(self) -> Int {
  @show.reports.earlier_count + max(@show.cue_count, @opening.size)
}

// What's left of the limit, which each rewind and each forecast counts toward too.
fn Rehearsal.room(self) -> Int {
  @cue_limit - @cue_count() - (@take_number() - 1) - @forecasts.size()
}

pub fn Rehearsal.visit_tables(edit self, edit visitor: Visitor) {
  @sheet.visit_tables(edit visitor)
  @forecasts.visit_tables(edit visitor)
  @show.visit_tables(edit visitor)
}

pub fn Rehearsal.new(layout: Layout, cue_limit: Size) -> Rehearsal {
  Rehearsal { show: Show(layout), cue_limit }
}
