// The winds that every take has, each from its own time. A rewind only has to look at those that
// the clock has passed, however many there are.
import shared_state { Table, Visitor }
import ./agenda { Agenda, Entry }
import ./clock { ShowTime }
import ./column { Column }
import ./spray { Wind }

pub type Forecasts {
  winds: Table<Int, Wind> = Table(),
  pub readonly now: Int = 0,
  ahead: Agenda<()> = Agenda(),  // An entry needs only its time, by which its wind is found.
  passed: Column<Int> = Column(),
}
  // Each forecast's time is listed once, on its own side of `now`.
  claim every entry: Entry<()> {
    @ahead.count_of(entry) == Int(@winds.has(entry.time) and entry.time > @now)
  }
  claim every time: Int {
    @passed.items.count_of(time) == Int(@winds.has(time) and time <= @now)
  }
  claim @now >= 0 and every time: Int { time >= 0 or not @winds.has(time) }

  claim every pub method except [put] {
    @size() == (old self).size() and every time: Int { @at(time) == (old self).at(time) }
  }

fn entry_for(time: Int) -> Entry<()> { Entry { time, subject: () } }

pub fn Forecasts.new() -> Forecasts {
  claim result.now == 0 and result.size() == 0

  Forecasts {}
}

pub fn Forecasts.visit_tables(edit self, edit visitor: Visitor) {
  @winds.visit(edit visitor)
  @ahead.visit(edit visitor)
  @passed.visit(edit visitor)
}

pub fn Forecasts.size(self) -> Size { @winds.size() }

pub fn Forecasts.at(self, time: Int) -> Wind? { @winds.get(time) }

pub fn Forecasts.put(edit self, time: ShowTime, wind: Wind) {
  claim @at(time) == wind and @size() == (old self).size() + Int((old self).at(time) is none)
  claim every other: Int { other == time or @at(other) == (old self).at(other) }

  if not @winds.has(time) {
    if time > @now { @ahead.push(entry_for(time)) } else { @passed.push(time) }
  }

  @winds.put(time, wind)
}

pub fn Forecasts.next_time(self) -> Int? {
  claim if result is some(next) { next > @now and @at(next) is not none }
  claim every time: Int {
    if time > @now and @at(time) is not none { result is some(next) and next <= time }
  } by {
    prove if time > @now and @winds.has(time) { @ahead.count_of(entry_for(time)) > 0 }
  }

  @ahead.first()?.time
}

// Moves on to `time`, and returns the wind that begins as it gets there.
pub fn Forecasts.reach(edit self, time: Int) -> Wind? {
  proved require @now <= time <= (@next_time() else time)
  claim @now == time and result == if time > old @now { @at(time) } else { none }

  is_due = @next_time() == time
  @now = time
  if not is_due { return none }
  _ = @ahead.pop()
  @passed.push(time)
  @winds.get(time)
}

// Goes back to 0, and returns the wind that begins then. Each later forecast is ahead again.
pub fn Forecasts.rewind(edit self) -> Wind? {
  claim @now == 0 and result == @at(0)

  passed = replace(edit @passed, Column())
  for index in 0..passed.size {
    spec done = passed.items[..index]

    invariant every entry: Entry<()> {
      @ahead.count_of(entry)
        == (old @ahead).count_of(entry) + if entry.time > 0 { done.count_of(entry.time) } else { 0 }
    }

    invariant every time: Int {
      @passed.items.count_of(time) == if time > 0 { 0 } else { done.count_of(time) }
    }

    time = passed.at(index)
    if time > 0 { @ahead.push(entry_for(time)) } else { @passed.push(time) }
  }

  @now = 0
  @at(0)
}
