// A binary heap of things to do, each at its own time. It does the work of shared_state's
// PriorityQueue, which has no claims, so that a proof can show that nothing is passed over.
import shared_state { Visitor }
import ./column { Column }

pub data Entry<T> { time: Int, subject: T }

// Of two entries for the same time, the one with the lower subject is taken first.
fn Entry.is_before<T: Ordered>(self, other: Entry<T>) -> Bool {
  @time < other.time or (@time == other.time and @subject < other.subject)
}

pub type Agenda<T: Plain + Ordered + Key> { heap: Column<Entry<T>> = Column() }
  claim is_heap(@heap.items)

fn parent(index: Int) -> Int { (index - 1) / 2 }

spec fn is_heap<T>(entries: [Entry<T>]) -> Bool {
  every index in 1..entries.size { entries[(index - 1) / 2].time <= entries[index].time }
}

proof fn root_is_earliest<T>(entries: [Entry<T>], index: Int) {
  require is_heap(entries) and 0 <= index < entries.size
  claim entries[0].time <= entries[index].time

  if index > 0 { root_is_earliest(entries, (index - 1) / 2) }
}

pub spec fn Agenda.count_of(self, entry: Entry<T>) -> Int { @heap.items.count_of(entry) }

pub fn Agenda.new<T: Plain + Ordered + Key>() -> Agenda<T> {
  claim every entry: Entry<T> { result.count_of(entry) == 0 }

  Agenda {}
}

pub fn Agenda.visit(edit self, edit visitor: Visitor) {
  claim every entry: Entry<T> { @count_of(entry) == (old self).count_of(entry) }

  @heap.visit(edit visitor)
}

pub fn Agenda.first(self) -> Entry<T>? {
  claim if result is some(first) { @count_of(first) > 0 }
  claim every entry: Entry<T> {
    if @count_of(entry) > 0 { result is some(first) and first.time <= entry.time }
  }

  prove every index, entry in @heap.items { @heap.items[0].time <= entry.time } by {
    root_is_earliest(@heap.items, index)
  }

  if @heap.size == 0 { none } else { @heap.at(0) }
}

pub fn Agenda.subjects(self) -> Set<T> {
  claim every entry: Entry<T> { @count_of(entry) == 0 or result.has(entry.subject) }

  var subjects = Set<T>()
  for index in 0..@heap.size { _ = subjects.add(@heap.at(index).subject) }
  subjects
}

pub fn Agenda.push(edit self, new: Entry<T>) {
  claim every entry: Entry<T> {
    @count_of(entry) == (old self).count_of(entry) + Int(entry == new)
  }

  var hole = @heap.size
  @heap.push(new)
  while hole > 0 {
    spec items = @heap.items

    invariant 0 <= hole < @heap.size and items[hole] == new
    invariant every index in 1..items.size {
      (index == hole or items[(index - 1) / 2].time <= items[index].time)
        and (hole == 0
          or (index - 1) / 2 != hole
          or items[(hole - 1) / 2].time <= items[index].time)
    }

    above = @heap.at(parent(hole))
    if not new.is_before(above) { return }
    @heap.set(hole, above)
    hole = parent(hole)
    @heap.set(hole, new)
  }
}

pub fn Agenda.pop(edit self) -> Entry<T>? {
  claim result == (old self).first()
  claim every entry: Entry<T> {
    @count_of(entry) == (old self).count_of(entry) - Int(result == entry)
  }

  first = try @first()
  last = @heap.at(@heap.size - 1)
  @heap.remove_last()
  if @heap.size == 0 { return first }

  // The last entry takes the first one's place, and sinks. It's only written where it comes to
  // rest.
  var hole = 0
  spec whole = @heap.items.with_item_at(0, last)
  while 2 * hole + 1 < @heap.size {
    invariant 0 <= hole < @heap.size
    invariant every entry: Entry<T> {
      @heap.items.count_of(entry) - Int(@heap.items[hole] == entry) + Int(last == entry)
        == whole.count_of(entry)
    }

    invariant is_heap(@heap.items) and (hole == 0 or @heap.items[(hole - 1) / 2].time <= last.time)

    var child = 2 * hole + 1, below = @heap.at(child)
    if child + 1 < @heap.size {
      right = @heap.at(child + 1)
      if right.is_before(below) {
        child += 1
        below = right
      }
    }

    if not below.is_before(last) { break }
    @heap.set(hole, below)
    hole = child
  }

  @heap.set(hole, last)
  first
}
