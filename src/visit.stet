// Keeps count of what each connection has had carried out and of the input that it holds, and warns
// when one ends badly. The counts are kept outside the connections' tasks, since a panic or a limit
// can stop those.
import logging

pub shared port Register = Visits { begin, count_command, has_room, set_held, end }

data Counts { carried_out: Int = 0, held_bytes: Int = 0 }

pub type Visits {
  last_id: Int = 0,
  counts: Map<Int, Counts> = Map(),
  spare_bytes: Int,  // How much more input they may hold between them.
}

pub fn Visits.new(max_held_bytes: Size) -> Visits { Visits { spare_bytes: max_held_bytes } }

fn Visits.begin(edit self) -> Int {
  @last_id += 1
  @counts[@last_id] = Counts {}
  @last_id
}

fn Visits.count_command(edit self, id: Int) { @counts[id].carried_out += 1 }

fn Visits.has_room(self) -> Bool { @spare_bytes > 0 }

fn Visits.set_held(edit self, id: Int, bytes: Size) {
  @spare_bytes += replace(edit @counts[id].held_bytes, bytes) - bytes
}

// Returns how many commands were carried out, or none if the visit has ended already.
fn Visits.end(edit self, id: Int) -> Int? {
  counts = try @counts.swap_remove(id)
  @spare_bytes += counts.held_bytes
  counts.carried_out
}

// However a visit ends, that's logged, unless it's by `end_quietly`.
pub unique type Visit { id: Int } cleanup end_with_warning(id)

pub fn Visit.new() -> Visit { Visit { id: Register.begin() } }

pub fn Visit.count_command(self) { Register.count_command(@id) }

pub fn Visit.set_held(self, bytes: Size) { Register.set_held(@id, bytes) }

pub fn Visit.end_quietly(take self) {
  _ = Register.end(@id)
  @cancel_cleanup()
}

fn end_with_warning(id: Int) {
  count = Register.end(id) else return
  logging.warn("a caller went away with {count} of its commands carried out")
}
