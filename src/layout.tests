fn names(layout: Layout, target: Str) -> List<Text> {
  layout.nozzles_named(target).map(nozzle => nozzle.name)
}

test "a name stands for one nozzle or a whole group" {
  layout = Layout(atrium())
  expect names(layout, "geyser") == ["geyser"]
  expect names(layout, "wing-e") == ["wing-e"]
  expect names(layout, "wings") == ["wing-e", "wing-w"]
  expect names(layout, "main") == []
}

fn with_nozzle(nozzle: Nozzle) -> Layout {
  Layout(Drawing { ..atrium(), nozzles: atrium().nozzles + [nozzle] })
}

test "a layout's parts have to agree with each other" {
  geyser = atrium().nozzles[0]
  spare = Nozzle { ..geyser, name: "spare" }
  expect with_nozzle(spare).nozzles.size == 8
  expect with_nozzle(geyser) fails :repeated_name("geyser")
  expect with_nozzle(Nozzle { ..spare, name: "ring" }) fails :repeated_name("ring")
  expect with_nozzle(Nozzle { ..spare, group: "geyser" }) fails :repeated_name("geyser")
  expect with_nozzle(Nozzle { ..spare, pump: "third" }) fails :unknown_pump("third")
  expect with_nozzle(Nozzle { ..spare, x: 7001 }) fails :outside_basin("spare")

  pumps = atrium().pumps + atrium().pumps
  expect Layout(Drawing { ..atrium(), pumps }) fails :repeated_name("main")
}

test "a layout's size is limited" {
  nozzles = List.filled(65, atrium().nozzles[0])
  expect Layout(Drawing { ..atrium(), nozzles }) fails :too_many_nozzles

  pumps = List.filled(65, atrium().pumps[0])
  expect Layout(Drawing { ..atrium(), pumps }) fails :too_many_pumps

  walkways = List.filled(65, atrium().walkways[0])
  expect Layout(Drawing { ..atrium(), walkways }) fails :too_many_walkways
}
