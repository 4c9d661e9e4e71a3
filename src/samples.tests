// Cues for the built-in fountain, for other tests to use.
import ./clock { ShowTime }
import ./jet { Cue, CueId }
import ./layout { Height, Layout }

pub fn atrium() -> Layout { Layout(layout.atrium()) }

pub fn cue(id: Int, nozzle: Str, height_mm: Height, peak_at: ShowTime) -> Cue {
  Cue { id: CueId(id), nozzle: atrium().nozzles_named(nozzle)[0], height_mm, peak_at }
}
