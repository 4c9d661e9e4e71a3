# Mall Fountain Controller

A simulated show fountain, for rehearsing without soaking anyone. You send it cues over TCP, each asking a nozzle to reach a height at a given moment. It fires each valve early enough to peak on cue, lowers or drops what the pumps or the wind won't allow, and gives an account of every cue.

## Running it

    stet build
    tmp/main --listen 127.0.0.1:9000

That runs the built-in fountain, which has a `geyser`, a `ring` of four jets on the same pump, and two `wings` near the walkways. For your own, copy layouts/atrium.json and add `--layout FILE`. Connect with any line client, such as `nc 127.0.0.1 9000`. What you type is marked `>` here:

    > CUE geyser 10000 5000
    OK cue=1
    > CUE wings 3000 5000
    OK cue=2,3
    > WIND 5000 0
    OK time=0
    > STEP 5000
    OK time=5000 clock=paused
    > JETS
    OK time=5000 geyser=10000 ring-n=0 ring-e=0 ring-s=0 ring-w=0 wing-e=2160 wing-w=2160
    > BASIN
    OK time=5000 depth_mm=299.922 volume_ml=41989200
    > REPORTS 0
    OK lines=3 next=3
    performed cue=1 nozzle=geyser peak_at=5000 asked_mm=10000 fired_at=3372
    reduced cue=3 nozzle=wing-w peak_at=5000 asked_mm=3000 fired_at=4216 height_mm=2160 percent=72 cause=wind
    reduced cue=2 nozzle=wing-e peak_at=5000 asked_mm=3000 fired_at=4286 height_mm=2160 percent=72 cause=wind

Only the east wing was near to wetting anyone, but its twin is lowered with it.

All callers share one fountain. There's no sign-in, so listen only where you trust everyone. Nothing is saved when the server stops.

### Loading a sheet

**A sender has to read its replies.** They say which lines were rejected, and a caller that hangs up with any unread can't always be heard to the end. This loads a file that has a command on each line, and prints the replies:

    nc -N 127.0.0.1 9000 < sheet.txt

So does this, in bash, if your `nc` has no `-N`:

    { grep . sheet.txt >&3 & head -n "$(grep -c . sheet.txt)" <&3; } 3<>/dev/tcp/127.0.0.1/9000

If a caller hangs up without reading, either all of its lines are carried out, or the server logs one warning on standard error:

    warn: a caller went away with 358 of its commands carried out

A caller that reads all of its replies and then closes causes no warning.

You can send a whole sheet before you read, up to **a sixteenth of the memory that the server may use**. That's 32 MB if it may use 512 MB, and callers who do it at the same time share it. Past that, the server takes no more until you read. A caller that has left its replies to pile up is dropped, with that warning, once a minute passes in which it reads nothing and no more of its lines are taken. There's no limit if you read as you send.

## Commands

Numbers are whole. Lengths are in millimeters, and times are in milliseconds on the show's clock, which **starts paused at 0** so that you can load a cue sheet first.

| Command | What it does |
|-|-|
| `CUE name height time` | Asks a nozzle, or each nozzle of a group, to peak at that height (100 to 50,000) and time. Returns the cues' numbers. |
| `CUT name time` | Takes every cue of a nozzle or a group for that moment off the sheet. Returns their numbers. |
| `CAP name height` | Holds a nozzle, or each nozzle of a group, down to that height (0 to 50,000) from now on. Returns the time. |
| `WIND east north` | Sets the wind from now on, in mm/s toward the east and the north (each within ±50,000). |
| `FORECAST east north time` | Puts a wind on the sheet, to begin at that time in every take. Returns how many there are. |
| `REWIND` | Ends the take, and starts the next. Returns its number, how many cues it has, and how many reports earlier takes made. |
| `PLAY`, `PAUSE` | Runs the clock in real time, or stops it. |
| `STEP ms` | Moves the clock forward, and plays all that falls in between. |
| `JETS` | Gives each jet's height. |
| `BASIN` | Gives the basin's depth and volume. |
| `STATUS` | Gives the clock, the wind, and how many cues have been taken and reported in all takes. |
| `SUMMARY take` | Counts what has become of one take's cues so far. |
| `REPORTS n` | Lists up to 100 reports, after the first n. Pass its `next` to get the following ones. |
| `WATCH n` | Sends every report after the first n, and then each new one as it's made, until your next command. |

A reply begins with `OK`, or is `ERR` and one of `bad_arguments`, `out_of_range`, `unknown_nozzle`, `unknown_cue` and `too_many_cues`. A whole number outside its range is `out_of_range`, at any length that fits on a line. A run takes a million cues if it may use 512 MB. If its machine, its container or `STET_MEMORY` allows less, it takes 2,048 for each MB after the first 8, which is 16,384 in 16 MB. That counts every take's cues, cut or not, and one for each rewind and each forecast. A rejected command changes nothing, and a rejected cue gets no number and no report. The connection is closed after `ERR unknown_command`, `ERR line_too_long` (256 bytes), `ERR unfinished_line` and `ERR too_many_connections`, and after a minute's silence unless it's watching.

The server lets in 80 callers, and two more for each MB that it may use, if it can open that many files. That's 112 in 16 MB, and 1,104 in 512 MB. Any more get `ERR too_many_connections` as they connect. A watcher that's let in gets every report, however slowly it reads.

Every command needs its newline. If you close your sending half after a last line that has none, it may have been cut short, so it isn't carried out. It gets `ERR unfinished_line`, unless it's blank.

A cue is reported when its valve is fired, or when it's given up. A `reduced` or `skipped` report has a cause:

| Cause | Meaning |
|-|-|
| `wind` | Spray would have landed on a walkway. |
| `pump` | A pump had no more flow to give. |
| `basin` | The basin would have gone below its minimum depth. |
| `reach` | A nozzle can't throw that high, or is capped. |
| `busy` | A nozzle was needed for another cue. |
| `late` | The cue came too late. |
| `cut` | You cut it. |
| `rewound` | Its take was rewound first. |

A group's cues for one moment are a *figure*. They're lowered as one, so the cause may lie with another of its jets. You can add a cue to a figure until one of its jets has been fired or it has been skipped, and the whole figure is then planned afresh.

## Takes

The *sheet* has every cue that was accepted and hasn't been cut, whatever became of it, and every forecast. A *take* is one playing of it, and the server starts in take 1. To carry on from the example above:

    > CUT wings 5000
    OK cut=2,3
    > CUE wings 2000 5000
    OK cue=4,5
    > FORECAST 5000 0 0
    OK forecasts=1
    > REWIND
    OK take=2 cues=3 next=5
    > STEP 5000
    OK time=5000 clock=paused
    > SUMMARY 2
    OK take=2 cues=3 performed=3 reduced=0 skipped=0 waiting=0 lopsided=0 wind=0 pump=0 basin=0 reach=0 busy=0 late=0 cut=0 rewound=0

- **`REWIND`** skips each unreported cue as `rewound`, in order of number. The next take starts paused at 0, calm, with no jets, no caps and a full basin, and the sheet's cues arrive afresh with their old numbers. Reports stay one growing list, so `REPORTS` and `WATCH` carry on. From take 2 on, `STATUS` and each report end with `take=N`.
- **`CUT`** also skips those of its cues that are unreported, in order, and the rest of their figure is planned afresh. If that figure has had a jet fired, or has been skipped, only the sheet changes.
- **A `FORECAST`** begins as the clock reaches its time, before anything that's due then, and lasts until the next forecast or `WIND`. One for the present applies at once, and one for the past only in later takes. Another for the same time replaces it. A `WIND` never goes on the sheet.
- **In a `SUMMARY`,** `waiting` counts unreported cues, each cause counts reduced and skipped cues together, and `lopsided` counts the figures that the wind or a cap stopped half fired.

## Caps

To rehearse a fouled nozzle, cap it. On a fresh server:

    > CUE geyser 10000 5000
    OK cue=1
    > STEP 3000
    OK time=3000 clock=paused
    > CAP geyser 6000
    OK time=3000
    > STEP 2000
    OK time=5000 clock=paused
    > REPORTS 0
    OK lines=1 next=1
    reduced cue=1 nozzle=geyser peak_at=5000 asked_mm=10000 fired_at=3693 height_mm=6000 percent=60 cause=reach

- **A cap counts as a shorter reach does.** A figure that would go above it is lowered, or skipped if even 20% is too high. A jet may be exactly at the cap, and a cap of 0 shuts the nozzle off.
- **It applies to earlier cues too.** It's looked at when a cue is planned, and again when its valve is due. A jet whose valve has been fired plays on, and if the rest of its figure no longer fits, that's skipped and the figure counts as `lopsided`.
- **Another cap replaces it.** One at or above the nozzle's reach lifts it, and never adds reach. That doesn't by itself raise a cue that has been lowered.
- **It never goes on the sheet,** so `REWIND` lifts them all, and it doesn't count toward the limit.

## The model

- **Flight.** Water leaves a nozzle one valve delay after it's fired, and rises and falls under gravity alone. It draws on its pump until it peaks, at its bore's area times its launch speed.
- **Spray** scatters by `spread_percent` of the jet's height (15 unless a nozzle sets it), and drifts at `drift_percent` of the wind's speed (25) for up to the whole flight. The rectangle around all of that has to miss every walkway.
- **Pumps.** Figures that peak at the same moment share a pump evenly, and what one can't use goes to the others. Those that were planned earlier keep what they were given.
- **The basin** loses 1% of each jet as mist, and any spray that falls outside it. It's refilled at a steady rate.
- **A layout** has up to 64 each of nozzles, pumps and walkways. No nozzle may be named `time`, which `JETS` uses for the clock. The basin and the walkways are rectangles, with x running east and y north.

NOTES.md has the finer rules.

## What's proved

These hold in every take, for any layout and any sequence of commands. Most are claims on `Show` in src/show.stet, or on `Stage` in src/stage.stet.

- **Dry walkways.** No jet is fired, or reported as `performed` or `reduced`, unless all of its predicted spray misses every walkway in the wind at the moment that it's fired. A wind that begins after that isn't allowed for, even if it was forecast.
- **Caps.** No jet is fired, or reported as `performed` or `reduced`, above its nozzle's reach or the cap that its nozzle has at that moment. A well-formed `CAP` for a nozzle or a group is always accepted, caps just those nozzles, and doesn't count toward the cue limit. A `REWIND` lifts all caps, and nothing else changes one.
- **Symmetry.** All the jets that a group fires for one moment get the same percentage of their cued heights, rounded down to a millimeter, however their cues arrived. A figure can still be stopped half fired.
- **Together.** When a waiting cue is skipped, other than by a cut, so are all those of its figure that were still waiting. A new cue is only skipped on arrival if:
  - its moment has come,
  - its nozzle already has an unreported cue for that moment, or
  - its figure has had a jet fired, or has been skipped. Cutting a figure doesn't count as skipping it.
- **Joining.** A cue that joins a planned figure frees all that was set aside for that figure, and other figures keep what they were given. A cue that's skipped on arrival changes nothing that has been planned.
- **Cutting.** A cut skips its unreported cues, in order of number, and no others. If it skips any, it frees all that was set aside for their figure, which can be cued again, and other figures keep what they were given. Once the figure has had a jet fired, a cut changes no report and no plan.
- **Exactly once.** Each cue of a take gets just one report in that take, by the time that the show reaches its moment or is rewound. There are no other reports, and none is changed, withdrawn or added to a take that has ended. A page of reports is the next stretch of them, in order. A `CUE` that's accepted adds one cue for each nozzle that it names, and nothing else adds any once a take has its cues from the sheet.
- **Rewinding.** The cues that were unreported are skipped as `rewound`, in order of number. The next take's jets, water and plans start just as a new server's do, and it's calm unless there's a forecast for time 0.
- **Forecasts.** The show never passes over a forecast that's on the sheet, and its wind begins before any report that's due at its time. Nothing else changes the wind but `WIND`, `REWIND` and a `FORECAST` for the present.
- **Summaries.** A take's count of each outcome and each cause is that of its reports.
- **On cue.** Each `performed` or `reduced` report is of a jet that's fired at the time that the report gives, and no other jet is fired. That time allows for its valve delay and its rise, to within a millisecond. It's never higher than its cue, and it's called `performed` only at its full height.
- **Limits.** At no time do the fired jets ask a pump for more than its capacity, or a nozzle for two jets. The basin's depth is always between its minimum and full depths.
- **Each cause was true when it was decided.** Apart from cuts, rewinds and the skips on arrival above, a figure is only lowered or skipped at two points:
  - In planning, it's only lowered if its cause rules out 1% more, and only skipped if its cause rules out 20%. `pump`, `basin` and `busy` count all that's set aside for figures planned earlier. `pump` and `basin` also count the moment's other figures as each taking 1% more, up to the same percentage. Waiting to be planned never makes a cue late.
  - In firing, the same holds for the wind and the caps of that time, but a half-fired figure is skipped if they rule out the height that it has. Otherwise it keeps the percentage and the cause that it was planned with.

  A cause may have gone by the time that the jet goes up. So a figure can be `reduced` for `pump` although the jet that it shared with was then capped. To allow for rounding, `wind` may be given for spray that would miss a walkway by under 2 mm.
- **Polling.** Answering `STATUS`, `JETS`, `BASIN`, `SUMMARY`, `REPORTS` or `WATCH` changes nothing, once the show has been played up to the clock.

The proofs start at a parsed request and stop at a report or a level, before it's put into words. They leave out the sheet: the rules on cuts, takes and forecasts are proved for the cues and winds that the show is handed, and that it's handed the right ones is only tested. They take the model's formulas as given, and don't rule out a panic, running out of memory or a loop that never ends.

## What's only tested

- Reading commands and layout files, wording replies, and sending them, including a watcher's place in the reports.
- The warning when a caller goes away, and how much a caller can send before it reads.
- Keeping cues and forecasts on the sheet from take to take, and handing the show the cues that a `CUT` names or a take begins with. It's checked on every call that a cut's cues are of one figure, and that a take's are in order of number and within the limit.
- That a take gives the same outcomes, heights and levels as a fresh server that's given its sheet.
- A summary's `cues`, `waiting` and `lopsided`, the totals in `STATUS`, and when a rewind is rejected.
- The clock, playing the show up to it before each request, and that it makes no difference how often that's done.
- That a command takes effect when it's sent, even if nobody has been polling.
- That there's enough memory to plan and report every cue that's taken, however many callers are watching or have stopped reading.
- The heights that `JETS` gives.
- That a show that's capped from the start is the same as one with shorter nozzles.
- The basin's exact level, from the water that was thrown, lost and refilled.
- That a figure stays skipped when a further cue comes for it.
- That a figure isn't planned sooner than NOTES.md says, even after a cut, or looked at again before one of its valves is due.
- Which figures come first when there's too little for all to start, and which cause is named when several apply.

Random shows are played on the atrium and on random fountains of up to 12 nozzles. Every report, height and level has to match a separately written model (src/model.tests), both directly and through the server on a simulated network, and the rules are checked again with physics in floating point. Random takes, with cuts, forecasts and caps, are played through the server, and the model plays each on a fresh fountain. Scripts run the built server on 64 nozzles: with a million cues, with as many jets booked as there's room for, with figures that are joined a nozzle at a time, with little memory, and in real time. They also use up the limit with cuts, forecasts and rewinds, and cap a million cues. Others hang up on random sheets, send 32 MB before reading, and fill every connection beside a full sheet. slow/never_reading.py takes a minute, and is run by hand.
