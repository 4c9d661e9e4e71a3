type Small = Int where 0 <= it <= 3
type Step = push(Small, Small) | pop

test "entries come out by time, and then by subject" (steps: List<Step>) {
  var agenda = Agenda<Int>(), sorted = List<(Int, Int)>()
  for step in steps {
    match step {
      :push(time, subject) => {
        agenda.push(Entry { time, subject })
        sorted.push((time, subject))
        sorted.sort()
      }
      :pop => {
        expect agenda.pop().map(entry => (entry.time, entry.subject)) == sorted.first()
        if not sorted.is_empty() { sorted.remove(0) }
      }
    }
  }
}

test "a long agenda comes out in order, however it went in" {
  stride = each(1, -1, 0, 389)
  times = List.filled_by(1000, index => index * stride % 997)
  var agenda = Agenda<Int>()
  for time in times { agenda.push(Entry { time, subject: 0 }) }
  for time in times.sorted() { expect agenda.pop()?.time == time }
  expect agenda.pop() is none
}
