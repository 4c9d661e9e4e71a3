// Numbers each cue that's accepted, and keeps it until it's cut, whatever becomes of it in a take.
import shared_state { Table, Visitor }
import ./clock { ShowTime }
import ./jet { Cue, CueId }
import ./layout { Height, Nozzle }

// A nozzle at one moment, and the rest of a cue for it.
data Slot { nozzle: Frozen<Nozzle>, peak_at: ShowTime }
data Line { id: CueId, height_mm: Height }

// A slot can be cued any number of times, so its cues are a chain, from the latest back.
pub type Sheet {
  latest: Table<Slot, Line> = Table(),
  before: Table<CueId, Line> = Table(),
  pub readonly last_number: Size = 0,
}

pub fn Sheet.new() -> Sheet { Sheet {} }

pub fn Sheet.visit_tables(edit self, edit visitor: Visitor) {
  @latest.visit(edit visitor)
  @before.visit(edit visitor)
}

pub fn Sheet.add(edit self, nozzle: Frozen<Nozzle>, height_mm: Height, peak_at: ShowTime) -> Cue {
  claim @last_number == old @last_number + 1
  claim result == Cue { id: CueId(@last_number), nozzle, height_mm, peak_at }

  @last_number += 1
  id = CueId(@last_number)
  slot = Slot { nozzle, peak_at }
  if @latest.get(slot) is some(line) { @before.put(id, line) }
  @latest.put(slot, Line { id, height_mm })
  Cue { id, nozzle, height_mm, peak_at }
}

// Removes every cue of these nozzles for that moment, and returns them in order of number.
pub fn Sheet.cut(edit self, nozzles: [Frozen<Nozzle>], peak_at: ShowTime) -> List<Cue> {
  claim @last_number == old @last_number

  slots = nozzles.map(nozzle => Slot { nozzle, peak_at })
  cues = @cues_in(slots)
  for slot in slots { @latest.remove(slot) }
  for cue in cues { @before.remove(cue.id) }
  cues
}

pub fn Sheet.cue_count(self) -> Int { @latest.size() + @before.size() }

// Returns all the cues, in order of number.
pub fn Sheet.cues(self) -> List<Cue> { @cues_in(@latest.keys()) }

fn Sheet.cues_in(self, slots: [Slot]) -> List<Cue> {
  var cues = List<Cue>()
  for slot in slots {
    var next: Line? = @latest.get(slot)
    while next is some(Line { id, height_mm }) {
      cues.push(Cue { id, nozzle: slot.nozzle, height_mm, peak_at: slot.peak_at })
      next = @before.get(id)
    }
  }

  cues.sort_by_int(cue => Int(cue.id))
  cues
}
