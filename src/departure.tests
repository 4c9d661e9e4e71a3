import sim
import system { FakeLog }
import ./held_lines { HeldInput, HeldLines, Room }

test "a connection that panics gets the warning, and gives back the room that it held"
    with CommandCounts = Counts(), HeldInput = Room(1), Log = FakeLog() {
  sim.allow_panics(1)
  tasks.isolated(() => {
    progress = Progress()
    var held = HeldLines()
    held.add("STATUS\n")
    progress.count_command()
    if not HeldInput.has_room() { panic("a bug") }
  }) catch _ {}

  expect Log.lines.filter(line => line.contains("warn"))
    == ["warn: a caller went away with 1 of its commands carried out"]
  expect HeldInput.has_room()
}
