// Keeps count of what each connection has had carried out, and warns when one ends badly. The
// counts are kept outside the connections' tasks, since a panic or a limit can stop those.
import logging

pub shared port Register = Visits { begin, count_command, end }

pub type Visits { last_id: Int = 0, counts: Map<Int, Int> = Map() }

pub fn Visits.new() -> Visits { Visits {} }

fn Visits.begin(edit self) -> Int {
  @last_id += 1
  @counts[@last_id] = 0
  @last_id
}

fn Visits.count_command(edit self, id: Int) { @counts[id] += 1 }

// Returns how many commands were carried out, or none if the visit has ended already.
fn Visits.end(edit self, id: Int) -> Int? { @counts.swap_remove(id) }

// However a visit ends, that's logged, unless it's by `end_quietly`.
pub unique type Visit { id: Int } cleanup end_with_warning(id)

pub fn Visit.new() -> Visit { Visit { id: Register.begin() } }

pub fn Visit.count_command(self) { Register.count_command(@id) }

pub fn Visit.end_quietly(take self) {
  _ = Register.end(@id)
  @cancel_cleanup()
}

fn end_with_warning(id: Int) {
  count = Register.end(id) else return
  logging.warn("a caller went away with {count} of its commands carried out")
}
