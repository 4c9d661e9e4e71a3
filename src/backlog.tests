import ./samples { cue }

test "a beat is handed over when its first jet would be fired, and forgotten at its peak" {
  (wing, geyser) = (cue(1, "wing-e", 3000, 5000), cue(2, "geyser", 10_000, 5000))
  var backlog = Backlog(), visits = List<(Int, List<Cue>)>()
  backlog.hold(wing, 0)
  backlog.hold(geyser, 0)
  while backlog.next_time() is some(now) { visits.push((now, backlog.take_due(now))) }
  expect visits == [(3372, [wing, geyser]), (4167, []), (5000, [])]
  expect backlog.beats.is_empty()
}
