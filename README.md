# Mall Fountain Controller

This is a simulated show fountain, on which a designer can rehearse a show without soaking anyone. You send it *cues* over TCP, and each cue asks a nozzle to reach a height at a given moment. It fires each valve early enough for the jet to peak on cue, and it lowers or drops whatever the pumps or the wind won't allow. It then reports what became of every cue.

## Rehearsing a show

Build the server, and start it:

    stet build
    tmp/main --listen 127.0.0.1:9000

That runs the built-in fountain, which has a `geyser`, a `ring` of four jets on the same pump, and two `wings` near the walkways. To rehearse on your own fountain, edit a copy of layouts/atrium.json and add `--layout FILE`. The server exits with 2 if an option or the layout is bad, and with 1 if it can't listen.

Connect with any line client, such as `nc 127.0.0.1 9000`. Lengths are in millimeters, and times are in milliseconds on the show's clock. That clock starts paused at 0, so you can send your cues first. What you type is marked `>` here. This example cues the geyser and the wings for five seconds in, sets a breeze, and steps to that moment on a fresh server:

    > CUE geyser 10000 5000
    OK cue=1
    > CUE wings 3000 5000
    OK cue=2,3
    > WIND 5000 0
    OK time=0
    > STEP 5000
    OK time=5000 clock=paused
    > JETS
    OK time=5000 geyser=10000 ring-n=0 ring-e=0 ring-s=0 ring-w=0 wing-e=2160 wing-w=2160
    > BASIN
    OK time=5000 depth_mm=299.922 volume_ml=41989200
    > REPORTS 0
    OK lines=3 next=3
    performed cue=1 nozzle=geyser peak_at=5000 asked_mm=10000 fired_at=3372
    reduced cue=3 nozzle=wing-w peak_at=5000 asked_mm=3000 fired_at=4216 height_mm=2160 percent=72 cause=wind
    reduced cue=2 nozzle=wing-e peak_at=5000 asked_mm=3000 fired_at=4286 height_mm=2160 percent=72 cause=wind

Only the east wing was near to wetting anyone, but its twin was lowered with it.

All callers share one fountain. There's no sign-in, so listen only where you trust everyone. Nothing is saved when the server stops.

## What happens to a cue

A group's cues for exactly the same millisecond are a *figure*, and a nozzle with no group makes a figure by itself. A figure's jets are all lowered by the same proportion. Cues for different moments, as in a chase around the ring, are separate figures, even if they're in the air at once.

1. **It waits.** Nothing is set aside for a cue when it's accepted.
2. **It's planned.** The cues that are waiting for one moment are planned together, at the time when the first of their valves would have to be fired for its full height, or at once if that time has passed. In the example above, the geyser has the wings planned at 3372. Planning lowers each figure in steps of 1% until it fits the wind, the caps, the time and the water that there are then, and sets aside what it needs. A figure that would have to go under 20% of its cued height is skipped.
3. **It's checked again when a valve is due.** A wind or a cap that has come since can lower or skip the figure, but a lull or a lifted cap doesn't by itself raise it. A valve that has been fired can't be called back, even before its water leaves, so a half-fired figure can't be lowered. If any of the rest no longer fits, all of the rest is skipped, and the figure counts as *lopsided*.
4. **It's reported** as `performed` or `reduced` when its valve is fired, or as `skipped` when it's given up.

You can add a cue to a figure until one of its jets has been fired or it has been skipped, and the whole figure is then planned afresh.

A `reduced` or `skipped` report has a cause, which is what ruled out the next step up, or what ruled out 20%. It may lie with another jet of the figure.

| Cause | Meaning |
|-|-|
| `wind` | Spray would have landed on a walkway. |
| `pump` | A pump had no more flow to give. |
| `basin` | The basin would have gone below its minimum depth. |
| `reach` | A nozzle can't throw that high, or is capped. |
| `busy` | A nozzle was needed for another cue. |
| `late` | The cue came too late. |
| `cut` | You cut it. |
| `rewound` | Its take was rewound first. |

## Correcting a show, and playing it again

The *sheet* has every cue that was accepted and hasn't been cut, whatever became of it, and every forecast of the wind. A *take* is one playing of the sheet, and the server starts in take 1. This carries on from the first example. It lowers the wings, puts the breeze on the sheet, and plays a second take:

    > CUT wings 5000
    OK cut=2,3
    > CUE wings 2000 5000
    OK cue=4,5
    > FORECAST 5000 0 0
    OK forecasts=1
    > REWIND
    OK take=2 cues=3 next=5
    > STEP 5000
    OK time=5000 clock=paused
    > SUMMARY 2
    OK take=2 cues=3 performed=3 reduced=0 skipped=0 waiting=0 lopsided=0 wind=0 pump=0 basin=0 reach=0 busy=0 late=0 cut=0 rewound=0

- **`REWIND`** skips each unreported cue as `rewound`, in order of number. The next take starts paused at 0, calm, with no jets, no caps and a full basin, and the sheet's cues arrive afresh with their old numbers. Reports stay one growing list, so `REPORTS` and `WATCH` carry on. From take 2 on, `STATUS` and each report end with `take=N`.
- **`CUT`** also skips those of its cues that are unreported, in order, and the rest of their figure is planned afresh. If that figure has had a jet fired, or has been skipped, only the sheet changes.
- **A `FORECAST`** begins as the clock reaches its time, before anything that's due then, and lasts until the next forecast or `WIND`. One for the present applies at once, and one for the past only in later takes. Another for the same time replaces it. A `WIND` never goes on the sheet.
- **In a `SUMMARY`,** `waiting` counts unreported cues, each cause counts reduced and skipped cues together, and `lopsided` counts the figures that the wind or a cap stopped half fired.

## Capping a nozzle

To rehearse with a fouled nozzle, cap its height. This example starts on a fresh server:

    > CUE geyser 10000 5000
    OK cue=1
    > STEP 3000
    OK time=3000 clock=paused
    > CAP geyser 6000
    OK time=3000
    > STEP 2000
    OK time=5000 clock=paused
    > REPORTS 0
    OK lines=1 next=1
    reduced cue=1 nozzle=geyser peak_at=5000 asked_mm=10000 fired_at=3693 height_mm=6000 percent=60 cause=reach

- **A cap counts as a shorter reach does.** A jet may be exactly at its cap, and a cap of 0 shuts the nozzle off.
- **It applies to earlier cues too,** unless their valves have been fired. So a cap on a nozzle that has been fired doesn't stop the rest of its figure.
- **It holds down the whole of any figure that its nozzle is cued in.** To play a group without that nozzle, cut the nozzle's cues.
- **Another cap replaces it.** One at or above the nozzle's reach lifts it, and never adds reach.
- **It never goes on the sheet,** so `REWIND` lifts every cap.

## Loading a sheet from a file

This sends a file that has a command on each line, and prints all the replies:

    nc -N 127.0.0.1 9000 < sheet.txt

If you have no `nc`, or yours has no `-N`, this does the same:

```sh
python3 -c 'import socket, sys
server = socket.create_connection(("127.0.0.1", 9000))
server.sendall(sys.stdin.buffer.read())
server.shutdown(socket.SHUT_WR)
sys.stdout.writelines(server.makefile())' < sheet.txt
```

The file may have blank lines, CRLF line endings and any command, but its last line needs a newline. The Python command sends the whole file before it reads, so it's for files up to the size given under [Limits](#limits).

**A sender has to read its replies.** They say which lines were rejected, and a caller that hangs up with any unread can't always be heard to the end. If a caller does that, either all of its lines are carried out, or the server logs one warning on standard error:

    warn: a caller went away with 358 of its commands carried out

A caller that reads all of its replies and then closes causes no warning.

## Commands

Each command is one line, and its numbers are whole.

| Command | What it does |
|-|-|
| `CUE name height time` | Asks a nozzle, or each nozzle of a group, to peak at that height (100 to 50,000) and time. Returns the cues' numbers. |
| `CUT name time` | Takes every cue of a nozzle or a group for that moment off the sheet. Returns their numbers. |
| `CAP name height` | Holds a nozzle, or each nozzle of a group, down to that height (0 to 50,000) from now on. Returns the time. |
| `WIND east north` | Sets the wind from now on, in mm/s toward the east and the north (each within ±50,000). |
| `FORECAST east north time` | Puts a wind on the sheet, to begin at that time in every take. Returns how many there are. |
| `REWIND` | Ends the take, and starts the next. Returns its number, how many cues it has, and how many reports earlier takes made. |
| `PLAY`, `PAUSE` | Runs the clock in real time, or stops it. |
| `STEP ms` | Moves the clock forward, and plays all that falls in between. |
| `JETS` | Gives each jet's height. |
| `BASIN` | Gives the basin's depth and volume. |
| `STATUS` | Gives the clock, the wind, and how many cues have been taken and reported in all takes. |
| `SUMMARY take` | Counts what has become of one take's cues so far. |
| `REPORTS n` | Lists up to 100 reports, after the first n. Pass its `next` to get the following ones. |
| `WATCH n` | Sends every report after the first n, and then each new one as it's made, until your next command. |

### Errors

A reply begins with `OK`, or else it's `ERR` and one of these names. A rejected command changes nothing, and a rejected cue gets no number and no report.

| Error | Meaning | The connection |
|-|-|-|
| `bad_arguments` | The command has too few or too many words, or a number that isn't whole. | carries on |
| `out_of_range` | A whole number is outside its range, at any length that fits on a line. | carries on |
| `unknown_nozzle` | No nozzle or group has that name. | carries on |
| `unknown_cue` | The sheet has no such cue to cut. | carries on |
| `too_many_cues` | The command would go past the limit on cues. | carries on |
| `unknown_command` | The line isn't a command. | is closed |
| `line_too_long` | The line is past the limit on its length. | is closed |
| `unfinished_line` | You closed your sending half after a line that isn't blank and has no newline. It may have been cut short, so it isn't carried out. | is closed |
| `too_many_connections` | The server was full as you connected. | is closed |

### Limits

Three of the limits depend on how much memory the server may use, which is set by its machine, its container or `STET_MEMORY`.

| What's limited | The limit | In 16 MB | In 512 MB |
|-|-|-|-|
| Cues in one run | 2,048 for each MB after the first 8, up to a million | 16,384 | 1,000,000 |
| Callers at once | 80, and two more for each MB, if the server can open that many files | 112 | 1,104 |
| Lines that are sent before reading | A sixteenth of the memory, shared among all callers | 1 MB | 32 MB |

- **The limit on cues** counts every take's cues, cut or not, and one for each rewind and each forecast. Caps don't count.
- **Past the limit on sending before reading,** the server takes no more until you read. There's no limit if you read as you send.
- **A line** can have up to 256 bytes.
- **A caller that's silent for a minute** is closed, unless it's watching.
- **A caller that has left its replies to pile up** is dropped, with the warning above, once a minute passes in which it reads nothing and no more of its lines are taken. But a watcher that's let in gets every report, however slowly it reads.

## The model

- **Flight.** Water leaves a nozzle one valve delay after it's fired, and rises and falls under gravity alone. It draws on its pump until it peaks, at its bore's area times its launch speed.
- **Spray** scatters by `spread_percent` of the jet's height (15 unless a nozzle sets it), and drifts at `drift_percent` of the wind's speed (25) for up to the whole flight. The rectangle around all of that has to miss every walkway.
- **Pumps.** Figures that peak at the same moment share a pump evenly, and what one can't use goes to the others. Those that were planned earlier keep what they were given.
- **The basin** loses 1% of each jet as mist, and any spray that falls outside it. It's refilled at a steady rate.
- **A layout** has up to 64 each of nozzles, pumps and walkways. No nozzle may be named `time`, which `JETS` uses for the clock. The basin and the walkways are rectangles, with x running east and y north.

NOTES.md has the finer rules.

## What's proved

The compiler proves that these rules hold in every take, for any layout and any sequence of commands. Most are claims on `Show` in src/show.stet, or on `Stage` in src/stage.stet.

- **Dry walkways.** No jet is fired, or reported as `performed` or `reduced`, unless all of its predicted spray misses every walkway in the wind at the moment that it's fired. A wind that begins after that isn't allowed for, even if it was forecast.
- **Caps.** No jet is fired, or reported as `performed` or `reduced`, above its nozzle's reach or the cap that its nozzle has at that moment. A well-formed `CAP` for a nozzle or a group is always accepted, caps just those nozzles, and doesn't count toward the cue limit. A `REWIND` lifts all caps, and nothing else changes one.
- **Symmetry.** All the jets that a group fires for one moment get the same percentage of their cued heights, rounded down to a millimeter, however their cues arrived. A figure can still be stopped half fired.
- **Together.** When a waiting cue is skipped, other than by a cut, so are all those of its figure that were still waiting. A new cue is only skipped on arrival if:
  - its moment has come,
  - its nozzle already has an unreported cue for that moment, or
  - its figure has had a jet fired, or has been skipped. Cutting a figure doesn't count as skipping it.
- **Joining.** A cue that joins a planned figure frees all that was set aside for that figure, and other figures keep what they were given. A cue that's skipped on arrival changes nothing that has been planned.
- **Cutting.** A cut skips its unreported cues, in order of number, and no others. If it skips any, it frees all that was set aside for their figure, which can be cued again, and other figures keep what they were given. Once the figure has had a jet fired, a cut changes no report and no plan.
- **Exactly once.** Each cue of a take gets just one report in that take, by the time that the show reaches its moment or is rewound. There are no other reports, and none is changed, withdrawn or added to a take that has ended. A page of reports is the next stretch of them, in order. A `CUE` that's accepted adds one cue for each nozzle that it names, and nothing else adds any once a take has its cues from the sheet.
- **Rewinding.** The cues that were unreported are skipped as `rewound`, in order of number. The next take's jets, water and plans start just as a new server's do, and it's calm unless there's a forecast for time 0.
- **Forecasts.** The show never passes over a forecast that's on the sheet, and its wind begins before any report that's due at its time. Nothing else changes the wind but `WIND`, `REWIND` and a `FORECAST` for the present.
- **Summaries.** A take's count of each outcome and each cause is that of its reports.
- **On cue.** Each `performed` or `reduced` report is of a jet that's fired at the time that the report gives, and no other jet is fired. That time allows for its valve delay and its rise, to within a millisecond. It's never higher than its cue, and it's called `performed` only at its full height.
- **Limits.** At no time do the fired jets ask a pump for more than its capacity, or a nozzle for two jets. The basin's depth is always between its minimum and full depths.
- **Each cause was true when it was decided.** Apart from cuts, rewinds and the skips on arrival above, a figure is only lowered or skipped at two points:
  - In planning, it's only lowered if its cause rules out 1% more, and only skipped if its cause rules out 20%. `pump`, `basin` and `busy` count all that's set aside for figures planned earlier. `pump` and `basin` also count the moment's other figures as each taking 1% more, up to the same percentage. Waiting to be planned never makes a cue late.
  - In firing, the same holds for the wind and the caps of that time, but a half-fired figure is skipped if they rule out the height that it has. Otherwise it keeps the percentage and the cause that it was planned with.

  A cause may have gone by the time that the jet goes up. So a figure can be `reduced` for `pump` although the jet that it shared with was then capped. To allow for rounding, `wind` may be given for spray that would miss a walkway by under 2 mm.
- **Polling.** Answering `STATUS`, `JETS`, `BASIN`, `SUMMARY`, `REPORTS` or `WATCH` changes nothing, once the show has been played up to the clock.

The proofs start at a parsed request and stop at a report or a level, before it's put into words. They leave out the sheet: the rules on cuts, takes and forecasts are proved for the cues and winds that the show is handed, and that it's handed the right ones is only tested. They take the model's formulas as given, and don't rule out a panic, running out of memory or a loop that never ends.

## What's only tested

These jobs have tests, and no proof.

**Talking to callers**
- The server reads commands and layout files, words its replies and sends them, and keeps each watcher's place in the reports.
- It warns when a caller goes away, and limits how much a caller can send before it reads.
- It has enough memory to plan and report every cue that's taken, however many callers are watching or have stopped reading.

**The clock**
- The show is played up to the clock before each request, and it makes no difference how often that's done.
- A command takes effect when it's sent, even if nobody has been polling.

**The sheet and its takes**
- Cues and forecasts stay on the sheet from take to take, and the show is handed the cues that a `CUT` names or a take begins with. It's checked on every call that a cut's cues are of one figure, and that a take's are in order of number and within the limit.
- A take gives the same outcomes, heights and levels as a fresh server that's given its sheet.
- A rewind is only rejected if there's no room for it.
- A summary's `cues`, `waiting` and `lopsided` are right, and so are the totals in `STATUS`.

**The show**
- `JETS` gives the right heights, and the basin's exact level follows from the water that was thrown, lost and refilled.
- A show that's capped from the start is the same as one with shorter nozzles.
- A figure stays skipped when a further cue comes for it.
- A figure isn't planned sooner than is said above, even after a cut, or looked at again before one of its valves is due.
- When there's too little for all figures to start, the right ones come first, and when several causes apply, the right one is named.

### How they're tested

`stet test` plays random shows on the built-in fountain and on random ones of up to 12 nozzles. Every report, height and level has to match a separately written model (src/model.tests), both directly and through the server on a simulated network. The rules are then checked again with physics in floating point. Random takes, with cuts, forecasts and caps, are played through the server, and the model plays each on a fresh fountain.

`stet test --scripts` also runs the built server on real sockets, with the scripts in test/.

| Subject | Script | What it tries |
|-|-|-|
| Large shows | largest.py | It plays a million cues on the largest layout. |
| | joining.py | It joins a figure of 64 nozzles one at a time. |
| | takes.py | It uses up the limit with cuts, forecasts and rewinds. |
| | caps.py | It caps a million cues. |
| Memory | crowded_stage.py | It books as many jets at once as there can be. |
| | small_machine.py | It fills servers that have 16 to 42 MB. |
| Callers | run.stet | It has a hundred callers step the clock at once. |
| | watchers.py | It fills every connection beside a full sheet. |
| | long_sheets.py | It sends 32 MB before it reads. |
| | hanging_up.py | It hangs up on random sheets, and looks for the warning. |
| Real time | unwatched.py | It sends commands after long silences in a playing show. |
| This page | readme.py | It runs the examples and the Python command as they're shown. |

slow/never_reading.py waits for a caller that never reads to be dropped. That takes a minute, so it's run by hand.
