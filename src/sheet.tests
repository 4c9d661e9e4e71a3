import ./samples { atrium }

type Target = ring | ring_n | ring_e | geyser
type Small = Int where 0 <= it <= 2
type Step = add(Target, Height, Small) | cut(Target, Small)

fn Target.nozzles(self) -> List<Frozen<Nozzle>> { atrium().nozzles_named(@name.replace("_", "-")) }

test "a sheet is a list of cues in order of number" (steps: List<Step>) {
  var sheet = Sheet(), listed = List<Cue>(), added = 0
  for step in steps {
    match step {
      :add(target, height_mm, peak_at) => for nozzle in target.nozzles() {
        added += 1
        listed.push(Cue { id: CueId(added), nozzle, height_mm, peak_at })
        expect sheet.add(nozzle, height_mm, peak_at) == listed.last()
      }
      :cut(target, peak_at) => {
        nozzles = target.nozzles()
        named = listed.filter(cue => nozzles.has(cue.nozzle) and cue.peak_at == peak_at)
        expect sheet.cut(nozzles, peak_at) == named
        listed.retain(cue => not named.has(cue))
      }
    }

    expect sheet.cues() == listed and sheet.cue_count() == listed.size
  }
}
