// The winds that every take has, each from its own time. A rewind only has to look at those that
// the clock has passed, however many there are.
import shared_state { Table, Visitor }
import ./agenda { Agenda, Entry }
import ./column { Column }
import ./spray { Wind }

pub type Forecasts {
  winds: Table<Int, Wind> = Table(),
  ahead: Agenda = Agenda(),
  passed: Column<Int> = Column(),
}

// A forecast is of no moment but its own.
fn entry_for(time: Int) -> Entry { Entry { time, peak_at: time } }

pub fn Forecasts.new() -> Forecasts { Forecasts {} }

pub fn Forecasts.visit_tables(edit self, edit visitor: Visitor) {
  @winds.visit(edit visitor)
  @ahead.visit(edit visitor)
  @passed.visit(edit visitor)
}

pub fn Forecasts.size(self) -> Size { @winds.size() }

pub fn Forecasts.at(self, time: Int) -> Wind? { @winds.get(time) }

pub fn Forecasts.put(edit self, time: Int, wind: Wind, now: Int) {
  if not @winds.has(time) {
    if time > now { @ahead.push(entry_for(time)) } else { @passed.push(time) }
  }

  @winds.put(time, wind)
}

pub fn Forecasts.next_time(self) -> Int? { @ahead.first()?.time }

// Returns the wind that begins as the clock reaches `now`, if it hasn't already begun.
pub fn Forecasts.reach(edit self, now: Int) -> Wind? {
  if @next_time() != now { return none }
  _ = @ahead.pop()
  @passed.push(now)
  @at(now)
}

// Puts all the forecasts ahead again.
pub fn Forecasts.rewind(edit self) {
  passed = replace(edit @passed, Column())
  for index in 0..passed.size { @ahead.push(entry_for(passed.at(index))) }
}
