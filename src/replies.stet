// The wording of every line that a caller is sent. README.md has examples.
import ./account { Notice }
import ./jet { Cue, CueId }
import ./protocol { Rejection }
import ./report { Cause, Report }
import ./spray { Wind }
import ./stage { Stage }
import ./tally { Tally }

pub fn error(rejection: Rejection) -> Text { "ERR {rejection.name}" }

// ## The sheet

pub fn cued(ids: [CueId]) -> Text { "OK cue={listed(ids)}" }

pub fn cut(ids: [CueId]) -> Text { "OK cut={listed(ids)}" }

fn listed(ids: [CueId]) -> Text { ids.map(id => "{Int(id)}").join(",") }

pub fn forecasts(count: Int) -> Text { "OK forecasts={count}" }

pub fn rewound(take_number: Int, cue_count: Int, next_report: Int) -> Text {
  "OK take={take_number} cues={cue_count} next={next_report}"
}

// ## The clock and the fountain

// For a command that takes effect at once.
pub fn done_at(time: Int) -> Text { "OK time={time}" }

pub fn clock(time: Int, is_playing: Bool) -> Text {
  "OK time={time} clock={if is_playing { "playing" } else { "paused" }}"
}

pub data Status {
  time: Int,
  is_playing: Bool,
  wind: Wind,
  cue_count: Int,
  report_count: Int,
  take_number: Int,
}

pub fn status(given: Status) -> Text {
  Status { time, is_playing, wind, cue_count, report_count, take_number } = given
  totals = "cues={cue_count} reported={report_count}"
  in_take("{clock(time, is_playing)} wind={wind.east},{wind.north} {totals}", take_number)
}

pub fn jets(stage: Stage) -> Text {
  var reply = "OK time={stage.now}"
  for nozzle in stage.layout.nozzles { reply.add(" {nozzle.name}={stage.height_mm(nozzle.value)}") }
  reply
}

pub fn basin(stage: Stage) -> Text {
  level = stage.level()
  "OK time={stage.now} depth_mm={level.depth_mm} volume_ml={level.volume_ml}"
}

// ## Reports

pub fn page(notices: [Notice], after: Int) -> Text {
  var reply = "OK lines={notices.size} next={after + notices.size}"
  for notice in notices {
    reply.push('\n')
    reply.add(notice_line(notice))
  }

  reply
}

pub fn watching(after: Int) -> Text { "OK next={after}" }

pub fn notice_line(notice: Notice) -> Text {
  in_take(report_line(notice.report), notice.take_number)
}

pub fn report_line(report: Report) -> Text {
  Cue { id, nozzle, height_mm, peak_at } = report.cue()
  asked = "cue={Int(id)} nozzle={nozzle.name} peak_at={peak_at} asked_mm={height_mm}"
  match report {
    :performed(jet) => "performed {asked} fired_at={jet.fires_at()}"
    :reduced(jet, cause) => {
      given = "height_mm={jet.height_mm} percent={jet.scale}"
      "reduced {asked} fired_at={jet.fires_at()} {given} cause={cause.name}"
    }
    :skipped(_, cause) => "skipped {asked} cause={cause.name}"
  }
}

// For a take that has `waiting` cues still to report.
pub fn summary(take_number: Int, tally: Tally, waiting: Int) -> Text {
  Tally { performed, reduced, skipped, lopsided, .. } = tally
  cues = performed + reduced + skipped + waiting
  outcomes = "performed={performed} reduced={reduced} skipped={skipped} waiting={waiting}"
  causes = Cause.all.map(cause => "{cause.name}={tally.caused_by(cause)}")
  "OK take={take_number} cues={cues} {outcomes} lopsided={lopsided} {causes.join(" ")}"
}

// From take 2 on, a line ends with the number of its take.
fn in_take(take line: Text, take_number: Int) -> Text {
  if take_number > 1 { line.add(" take={take_number}") }
  line
}
