// A binary heap of the times at which to look at a beat. It does the work of shared_state's
// PriorityQueue, which has no claims, so that a proof can show that no beat is passed over.
import shared_state { Visitor }
import ./column { Column }

pub data Entry { time: Int, peak_at: Int }

// Of two entries for the same time, the one whose beat peaks first is taken first.
fn Entry.is_before(self, other: Entry) -> Bool {
  @time < other.time or (@time == other.time and @peak_at < other.peak_at)
}

pub type Agenda { heap: Column<Entry> = Column() }
  claim is_heap(@heap.items)

fn parent(index: Int) -> Int { (index - 1) / 2 }

spec fn is_heap(entries: [Entry]) -> Bool {
  every index in 1..entries.size { entries[(index - 1) / 2].time <= entries[index].time }
}

proof fn root_is_earliest(entries: [Entry], index: Int) {
  require is_heap(entries) and 0 <= index < entries.size
  claim entries[0].time <= entries[index].time

  if index > 0 { root_is_earliest(entries, (index - 1) / 2) }
}

pub spec fn Agenda.count_of(self, entry: Entry) -> Int { @heap.items.count_of(entry) }

pub fn Agenda.new() -> Agenda {
  claim every entry: Entry { result.count_of(entry) == 0 }

  Agenda {}
}

pub fn Agenda.visit(edit self, edit visitor: Visitor) {
  claim every entry: Entry { @count_of(entry) == (old self).count_of(entry) }

  @heap.visit(edit visitor)
}

pub fn Agenda.first(self) -> Entry? {
  claim if result is some(first) { @count_of(first) > 0 }
  claim every entry: Entry {
    if @count_of(entry) > 0 { result is some(first) and first.time <= entry.time }
  }

  prove every index, entry in @heap.items { @heap.items[0].time <= entry.time } by {
    root_is_earliest(@heap.items, index)
  }

  if @heap.size == 0 { none } else { @heap.at(0) }
}

// The moments that are on the agenda.
pub fn Agenda.peaks(self) -> Set<Int> {
  claim every entry: Entry { @count_of(entry) == 0 or result.has(entry.peak_at) }

  var peaks = Set<Int>()
  for index in 0..@heap.size { _ = peaks.add(@heap.at(index).peak_at) }
  peaks
}

pub fn Agenda.push(edit self, new: Entry) {
  claim every entry: Entry {
    @count_of(entry) == (old self).count_of(entry) + Int(entry == new)
  }

  var hole = @heap.size
  @heap.push(new)
  while hole > 0 {
    spec items = @heap.items

    invariant 0 <= hole < @heap.size and items[hole] == new
    invariant every index in 1..items.size {
      (index == hole or items[(index - 1) / 2].time <= items[index].time)
        and (hole == 0
          or (index - 1) / 2 != hole
          or items[(hole - 1) / 2].time <= items[index].time)
    }

    above = @heap.at(parent(hole))
    if not new.is_before(above) { return }
    @heap.set(hole, above)
    hole = parent(hole)
    @heap.set(hole, new)
  }
}

pub fn Agenda.pop(edit self) -> Entry? {
  claim result == (old self).first()
  claim every entry: Entry {
    @count_of(entry) == (old self).count_of(entry) - Int(result == entry)
  }

  first = try @first()
  last = @heap.at(@heap.size - 1)
  @heap.remove_last()
  if @heap.size == 0 { return first }

  // The last entry takes the first one's place, and sinks. It's only written where it comes to
  // rest.
  var hole = 0
  spec whole = @heap.items.with_item_at(0, last)
  while 2 * hole + 1 < @heap.size {
    invariant 0 <= hole < @heap.size
    invariant every entry: Entry {
      @heap.items.count_of(entry) - Int(@heap.items[hole] == entry) + Int(last == entry)
        == whole.count_of(entry)
    }

    invariant is_heap(@heap.items) and (hole == 0 or @heap.items[(hole - 1) / 2].time <= last.time)

    var child = 2 * hole + 1, below = @heap.at(child)
    if child + 1 < @heap.size {
      right = @heap.at(child + 1)
      if right.is_before(below) {
        child += 1
        below = right
      }
    }

    if not below.is_before(last) { break }
    @heap.set(hole, below)
    hole = child
  }

  @heap.set(hole, last)
  first
}
