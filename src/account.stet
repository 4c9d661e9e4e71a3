// Keeps the reports, in the order that they were made, and counts them.
import shared_state { Visitor }
import ./column { Column }
import ./jet { Cue, Jet, is_made_anew, min_scale }
import ./report { Cause, Report }
import ./tally { Tally }

// A report as it's stored, in half the room. Its jet is worked out again when it's read.
data Row { cue: Cue, outcome: Outcome }
type Outcome = performed(ByteScale) | reduced(ByteScale, Cause) | skipped(Cause)
type ByteScale = u8 where min_scale <= it <= 100

fn Row.of(report: Report) -> Row {
  outcome: Outcome = match report {
    :performed(jet) => :performed(u8(jet.scale))
    :reduced(jet, cause) => :reduced(u8(jet.scale), cause)
    :skipped(_, cause) => :skipped(cause)
  }

  Row { cue: report.cue(), outcome }
}

fn Row.report(self) -> Report {
  match @outcome {
    :performed(scale) => :performed(Jet(@cue, Int(scale)))
    :reduced(scale, cause) => :reduced(Jet(@cue, Int(scale)), cause)
    :skipped(cause) => :skipped(@cue, cause)
  }
}

pub type Account {
  rows: Column<Row> = Column(),
  pub readonly items: ProofOnly<List<Report>> = proof_only([]),
  pub readonly tally: Tally = Tally(),
}
  claim @items.size == @rows.size
  claim every index, report in @items { @rows.items[index] == Row.of(report) }
  claim @tally.is_of(@items)

pub fn Account.new() -> Account {
  claim result.items.is_empty()

  Account {}
}

pub fn Account.visit(edit self, edit visitor: Visitor) {
  claim @items == old @items

  @rows.visit(edit visitor)
}

pub fn Account.size(self) -> Size {
  claim result == @items.size

  @rows.size
}

pub fn Account.push(edit self, report: Report) {
  claim @items == old @items + [report]

  @rows.push(Row.of(report))
  @tally.add(report)
  @items = proof_only(@items + [report])
}

pub fn Account.append(edit self, reports: [Report]) {
  claim @items == old @items + reports

  for report in reports { @push(report) }
}

pub fn Account.add_lopsided(edit self) {
  claim @items == old @items

  @tally.add_lopsided()
}

fn Account.at(self, index: Int) -> Report {
  proved require 0 <= index < @items.size
  claim result == @items[index] by {
    if @items[index].jet() is some(jet) { is_made_anew(jet) }
  }

  @rows.at(index).report()
}

// Returns up to `limit` reports, leaving out the first `after`.
pub fn Account.page(self, after: Size, limit: Size) -> List<Report> {
  claim result == @items[min(after, @items.size)..min(after + limit, @items.size)]

  var page = List<Report>()
  for index in after..after + min(max(@size() - after, 0), limit) { page.push(@at(index)) }
  page
}
