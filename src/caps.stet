// The heights that fouled nozzles are held down to. A cap counts as a shorter reach does.
import ./jet { Jet }
import ./layout { Name, Nozzle }

pub type Cap = Int where 0 <= it <= 50_000  // in mm

// Every request copies the stage, so the map is shared.
pub type Caps { by_nozzle: Frozen<Map<Name, Cap>> = Frozen.of(Map()) }

pub fn Caps.new() -> Caps {
  claim every name: Name { result.at(name) is none }

  Caps {}
}

pub fn Caps.at(self, name: Name) -> Cap? { @by_nozzle.value.get(name) }

// These nozzles have this cap, and every other has what it had `earlier`.
pub spec fn Caps.has_put(self, nozzles: [Frozen<Nozzle>], cap: Cap, earlier: Caps) -> Bool {
  every name: Name {
    if nozzles.any(nozzle => nozzle.name == name) {
      @at(name) == cap
    } else {
      @at(name) == earlier.at(name)
    }
  }
}

pub fn Caps.put(edit self, nozzles: [Frozen<Nozzle>], cap: Cap) {
  claim @has_put(nozzles, cap, old self)

  var by_nozzle = copy @by_nozzle.value
  for nozzle in nozzles { by_nozzle[nozzle.name] = cap }
  @by_nozzle = Frozen.of(by_nozzle)
}

// How high the nozzle can throw. A cap never adds to that.
pub fn Caps.reach_mm(self, nozzle: Nozzle) -> Int {
  cap = @at(nozzle.name) else return nozzle.max_height_mm
  min(cap, nozzle.max_height_mm)
}

// The jet is no higher than its nozzle's own reach, or than any cap that the nozzle has.
pub spec fn is_within_reach(jet: Jet, caps: Caps) -> Bool {
  nozzle = jet.cue.nozzle
  jet.height_mm <= nozzle.max_height_mm
    and if caps.at(nozzle.name) is some(cap) { jet.height_mm <= cap }
}
