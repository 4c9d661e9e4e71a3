// Plays random shows through the server, and holds each reply and report to the plain model.
import json
import random
import server/scenarios
import ../layout { Drawing, Layout }
import ../main
import ../model { Model, volume_at }
import ../random_shows {
  Command, Take, Timed, Venue, random_layout, random_script, random_takes, show_length,
}
import ./helpers { field_names, read_reports, send }

// Requests for the server, and what the plain model says that it has to reply and report.
type Transcript {
  fountain: Layout,
  model: Model,
  ended: List<Model> = [],  // The earlier takes.
  requests: List<Text> = [],
  replies: List<Text> = [],
}

fn Transcript.new(fountain: Layout) -> Transcript {
  Transcript { fountain, model: Model(fountain) }
}

fn Transcript.add(edit self, request: Str, reply: Str) {
  @requests.push(request)
  @replies.push(reply)
}

fn take_suffix(index: Int) -> Text {
  if index == 0 { "" } else { " take={index + 1}" }
}

fn Transcript.poll(edit self) {
  now = @model.now
  heights = @fountain.nozzles.map(nozzle => "{nozzle.name}={@model.height_mm(nozzle.value)}")
  @add("JETS", "OK time={now} {heights.join(" ")}")

  microns = 1000 * @model.basin_ul / volume_at(@fountain, 1)
  depth = "{microns / 1000}.{(microns % 1000).zero_pad(3)}"
  @add("BASIN", "OK time={now} depth_mm={depth} volume_ml={@model.basin_ul / 1000}")

  cues = @ended.sum(each => each.cue_count) + @model.cue_count
  reported = cues - @model.cue_count + @model.reports.count(report => report != "")
  totals = "cues={cues} reported={reported}{take_suffix(@ended.size)}"
  @add("STATUS", "OK time={now} clock=paused wind={@model.wind.east},{@model.wind.north} {totals}")
}

// A rejected request throws away a draft that has been played forward, which mustn't show.
fn Transcript.step_to(edit self, time: Int) {
  @add("STEP {time - @model.now}", "OK time={time} clock=paused")
  @add("CUE nowhere 1000 0", "ERR unknown_nozzle")
  @model.live_until(time)
}

fn Transcript.carry_out(edit self, command: Command) {
  match command {
    :cue(nozzle, height_mm, peak_at) => {
      @model.cue(nozzle.value, height_mm, peak_at)
      @add("CUE {nozzle.name} {height_mm} {peak_at}", "OK cue={@model.reports.size}")
    }
    :wind(wind) => {
      @model.wind = wind
      @add("WIND {wind.east} {wind.north}", "OK time={@model.now}")
    }
    :cut(name, peak_at) => {
      ids = @model.cut(name, peak_at).map(id => "{id}")
      reply = if ids.is_empty() { "ERR unknown_cue" } else { "OK cut={ids.join(",")}" }
      @add("CUT {name} {peak_at}", reply)
    }
    :forecast(wind, time) => {
      @model.forecast(wind, time)
      @add("FORECAST {wind.east} {wind.north} {time}", "OK forecasts={@model.forecasts.size}")
    }
    :cap(name, height_mm) => {
      @model.cap(name, height_mm)
      @add("CAP {name} {height_mm}", "OK time={@model.now}")
    }
  }

  @poll()
}

fn Transcript.play(edit self, given: Take) {
  for Timed { at, command } in given.script {
    @step_to(at)
    @carry_out(command)
  }

  @step_to(given.ends_at)
}

fn Transcript.rewind(edit self) {
  next = @model.rewind()
  @ended.push(replace(edit @model, next))
  made = @ended.sum(each => each.reports.count(report => report != ""))
  @add("REWIND", "OK take={@ended.size + 1} cues={@model.cue_count} next={made}")
  @add("CUE nowhere 1000 0", "ERR unknown_nozzle")
  @poll()
}

// This covers what the proofs don't: the layout file, the commands' words and the replies' text.
fn Transcript.check_on_server(self) {
  drawing = Drawing {
    basin: @fountain.basin,
    walkways: @fountain.walkways,
    pumps: @fountain.pumps,
    nozzles: @fountain.nozzles.map(nozzle => nozzle.value),
  }

  settings = ["--listen", "127.0.0.1:8090", "--layout", "random.json"]
  scenarios.run(
    main.main,
    settings: settings,
    files: [("random.json", json.encode(drawing))],
    () => {
      expect send("designer", @requests.join("\n") + "\n") == @replies.join("\n") + "\n"

      // Each take's reports follow the last one's, and end with those that were rewound, in order.
      var reports = read_reports()
      for index, model in @ended + [copy @model] {
        expected =
          model.reports.filter(report => report != "").map(report => report + take_suffix(index))
        later = reports.split_off(expected.size)
        expect reports.sorted() == expected.sorted()
        rewound = expected.filter(report => report.contains("cause=rewound"))
        expect reports.last_items(rewound.size) == rewound
        expect send("designer", "SUMMARY {index + 1}\n")
          == "OK take={index + 1} {model.summary()}\n"
        reports = later
      }

      expect reports == []
    },
  )
}

// ## Tests

test "over the wire, a random show is just as the plain model has it" (seed: u64) with scenarios {
  var rng = random.new(seed)
  fountain = random_layout(edit rng, each(Venue.all))
  var transcript = Transcript(fountain)
  transcript.play(Take { script: random_script(edit rng, fountain), ends_at: show_length })
  transcript.check_on_server()
}

fn random_rehearsal(seed: u64, venue: Venue) -> Transcript {
  var rng = random.new(seed)
  fountain = random_layout(edit rng, venue)
  var transcript = Transcript(fountain)
  for index, next in random_takes(edit rng, fountain) {
    if index > 0 { transcript.rewind() }
    transcript.play(next)
  }

  transcript
}

// The model plays each take on a fresh fountain that's given the sheet.
test "over the wire, random takes are just as the plain model has them" (seed: u64) with scenarios {
  random_rehearsal(seed, each(Venue.all)).check_on_server()
}

test "a summary of random takes has something to count in each field" {
  var seen = Set<Text>()
  for seed in 0..20 {
    for model in random_rehearsal(u64(seed), :atrium).ended {
      seen.extend(
        model.summary()
          .words()
          .filter(word => not word.ends_with("=0"))
          .map(word => "{word.cut('=').0}")
      )
    }
  }

  // Nothing is left waiting in a take that has ended.
  expect field_names(Model(Layout(layout.atrium())).summary()).filter(name => not seen.has(name))
    == ["waiting"]
}
