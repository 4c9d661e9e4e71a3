// Keeps the reports of all takes in one growing list, and counts each take's.
import shared_state { Visitor }
import ./column { Column }
import ./jet { Cue, Jet, is_made_anew, min_scale }
import ./report { Cause, Report }
import ./tally { Tally }

// A report, and the take that it was made in.
pub data Notice { take_number: Int, report: Report }

// A notice as it's stored, in half the room. Its jet is worked out again when it's read.
data Row { cue: Cue, outcome: Outcome, take_number: u32 }
type Outcome = performed(ByteScale) | reduced(ByteScale, Cause) | skipped(Cause)
type ByteScale = u8 where min_scale <= it <= 100

fn Outcome.of(report: Report) -> Outcome {
  match report {
    :performed(jet) => :performed(u8(jet.scale))
    :reduced(jet, cause) => :reduced(u8(jet.scale), cause)
    :skipped(_, cause) => :skipped(cause)
  }
}

spec fn Row.stores(self, notice: Notice) -> Bool {
  @cue == notice.report.cue()
    and @outcome == Outcome.of(notice.report)
    and @take_number == notice.take_number
}

fn Row.report(self) -> Report {
  match @outcome {
    :performed(scale) => :performed(Jet(@cue, Int(scale)))
    :reduced(scale, cause) => :reduced(Jet(@cue, Int(scale)), cause)
    :skipped(cause) => :skipped(@cue, cause)
  }
}

pub type Account {
  rows: Column<Row> = Column(),
  pub readonly notices: ProofOnly<List<Notice>> = proof_only([]),

  // The take that's being played, and its reports, which follow those of all earlier takes.
  pub readonly take_number: Size = 1,
  pub readonly earlier_count: Size = 0,
  pub readonly items: ProofOnly<List<Report>> = proof_only([]),
  tally: Tally = Tally(),
  earlier_tallies: Column<Tally> = Column(),
}
  claim @notices.size == @rows.size and @rows.size == @earlier_count + @items.size
  claim every index, notice in @notices { @rows.items[index].stores(notice) }
  claim every notice in @notices { notice.take_number <= @take_number }
  claim reports_of(@notices, @take_number) == @items

  claim @tally.is_of(@items) and @earlier_tallies.size == @take_number - 1
  claim every index, tally in @earlier_tallies.items {
    tally.is_of(reports_of(@notices, index + 1))
  }

  // No report is changed or withdrawn, and none is added to a take that has ended.
  claim every pub method { @continues(old self) }
  claim every pub method except [begin_take] {
    @take_number == old @take_number and @earlier_count == old @earlier_count
  }

pub spec fn reports_of(notices: [Notice], take_number: Int) -> [Report] {
  notices.filter(notice => notice.take_number == take_number).map(notice => notice.report)
}

pub spec fn Account.continues(self, earlier: Account) -> Bool {
  earlier.notices.is_prefix_of(@notices)
    and @take_number >= earlier.take_number
    and every notice in @notices[earlier.notices.size..] {
      notice.take_number >= earlier.take_number
    }
}

pub fn Account.new() -> Account {
  claim result.notices.is_empty() and result.take_number == 1

  Account {}
}

pub fn Account.visit(edit self, edit visitor: Visitor) {
  claim @items == old @items

  @rows.visit(edit visitor)
  @earlier_tallies.visit(edit visitor)
}

// How many reports all takes have made.
pub fn Account.size(self) -> Size {
  claim result == @notices.size

  @rows.size
}

pub fn Account.push(edit self, report: Report) {
  claim @items == old @items + [report]

  @rows.push(Row { cue: report.cue(), outcome: Outcome.of(report), take_number: u32(@take_number) })
  @tally.add(report)
  @notices = proof_only(@notices + [Notice { take_number: @take_number, report }])
  @items = proof_only(@items + [report])
}

pub fn Account.append(edit self, reports: [Report]) {
  claim @items == old @items + reports

  for report in reports { @push(report) }
}

pub fn Account.add_lopsided(edit self) {
  claim @items == old @items

  @tally.add_lopsided()
}

pub fn Account.begin_take(edit self) {
  claim @take_number == old @take_number + 1 and @items.is_empty() and @notices == old @notices
  claim @earlier_count == @notices.size

  @earlier_tallies.push(replace(edit @tally, Tally()))
  @take_number += 1
  @earlier_count = @rows.size
  @items = proof_only([])
}

pub fn Account.tally_of(self, take_number: Int) -> Tally? {
  claim (result is not none) == (1 <= take_number <= @take_number)
  claim if result is some(tally) { tally.is_of(reports_of(@notices, take_number)) }

  if take_number == @take_number { return @tally }
  if 1 <= take_number < @take_number { @earlier_tallies.at(take_number - 1) } else { none }
}

fn Account.at(self, index: Int) -> Notice {
  proved require 0 <= index < @notices.size
  claim result == @notices[index] by {
    if @notices[index].report.jet() is some(jet) { is_made_anew(jet) }
  }

  row = @rows.at(index)
  Notice { take_number: row.take_number, report: row.report() }
}

// Returns up to `limit` notices, leaving out the first `after`.
pub fn Account.page(self, after: Size, limit: Size) -> List<Notice> {
  claim result == @notices[min(after, @notices.size)..min(after + limit, @notices.size)]

  var page = List<Notice>()
  for index in after..after + min(max(@size() - after, 0), limit) { page.push(@at(index)) }
  page
}
