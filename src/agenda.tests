type Small = Int where 0 <= it <= 3
type Step = push(Small, Small) | pop

test "entries come out by time, and then by peak" (steps: List<Step>) {
  var agenda = Agenda(), sorted = List<(Int, Int)>()
  for step in steps {
    match step {
      :push(time, peak_at) => {
        agenda.push(Entry { time, peak_at })
        sorted.push((time, peak_at))
        sorted.sort()
      }
      :pop => {
        expect agenda.pop().map(entry => (entry.time, entry.peak_at)) == sorted.first()
        if not sorted.is_empty() { sorted.remove(0) }
      }
    }
  }
}

test "a long agenda comes out in order, however it went in" {
  stride = each(1, -1, 0, 389)
  times = List.filled_by(1000, index => index * stride % 997)
  var agenda = Agenda()
  for time in times { agenda.push(Entry { time, peak_at: 0 }) }
  for time in times.sorted() { expect agenda.pop()?.time == time }
  expect agenda.pop() is none
}
