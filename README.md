# Mall Fountain Controller

A simulated show fountain, for rehearsing without soaking anyone. You send it cues over TCP, each asking a nozzle to reach a height at a given moment. It fires each valve early enough to peak on cue, lowers or drops what the pumps or the wind won't allow, and gives an account of every cue.

## Running it

    stet build
    tmp/main --listen 127.0.0.1:9000

That runs the built-in fountain, which has a `geyser`, a `ring` of four jets on the same pump, and two `wings` near the walkways. For your own, copy layouts/atrium.json and add `--layout FILE`. Connect with any line client, such as `nc 127.0.0.1 9000`. What you type is marked `>` here:

    > CUE geyser 10000 5000
    OK cue=1
    > CUE wings 3000 5000
    OK cue=2,3
    > WIND 5000 0
    OK time=0
    > STEP 5000
    OK time=5000 clock=paused
    > JETS
    OK time=5000 geyser=10000 ring-n=0 ring-e=0 ring-s=0 ring-w=0 wing-e=2160 wing-w=2160
    > BASIN
    OK time=5000 depth_mm=299.922 volume_ml=41989200
    > REPORTS 0
    OK lines=3 next=3
    performed cue=1 nozzle=geyser peak_at=5000 asked_mm=10000 fired_at=3372
    reduced cue=3 nozzle=wing-w peak_at=5000 asked_mm=3000 fired_at=4216 height_mm=2160 percent=72 cause=wind
    reduced cue=2 nozzle=wing-e peak_at=5000 asked_mm=3000 fired_at=4286 height_mm=2160 percent=72 cause=wind

Only the east wing was near to wetting anyone, but its twin is lowered with it.

All callers share one fountain. There's no sign-in, so listen only where you trust everyone. Nothing is saved, and you start a new rehearsal by restarting the server.

## Commands

Numbers are whole. Lengths are in millimeters, and times are in milliseconds on the show's clock, which **starts paused at 0** so that you can load a cue sheet first.

| Command | What it does |
|-|-|
| `CUE name height time` | Asks a nozzle, or each nozzle of a group, to peak at that height (100 to 50,000) and time. Returns the cues' numbers. |
| `WIND east north` | Sets the wind from now on, in mm/s toward the east and the north (each within ±50,000). |
| `PLAY`, `PAUSE` | Runs the clock in real time, or stops it. |
| `STEP ms` | Moves the clock forward, and plays all that falls in between. |
| `JETS` | Gives each jet's height. |
| `BASIN` | Gives the basin's depth and volume. |
| `STATUS` | Gives the clock, the wind, and how many cues have been taken and reported. |
| `REPORTS n` | Lists up to 100 reports, after the first n. Pass its `next` to get the following ones. |
| `WATCH n` | Sends every report after the first n, and then each new one as it's made, until your next command. |

A reply begins with `OK`, or is `ERR` and one of `bad_arguments`, `out_of_range`, `unknown_nozzle` and `too_many_cues` (a run takes a million, in about 400 MB). A rejected command changes nothing, and a rejected cue gets no number and no report. The connection is closed after `ERR unknown_command`, `ERR line_too_long` (256 bytes) and `ERR too_many_connections`, and after a minute's silence unless it's watching.

A cue is reported when its valve is fired, or when it's given up. A `reduced` or `skipped` report has a cause:

| Cause | Meaning |
|-|-|
| `wind` | Spray would have landed on a walkway. |
| `pump` | A pump had no more flow to give. |
| `basin` | The basin would have gone below its minimum depth. |
| `reach` | A nozzle can't throw that high. |
| `busy` | A nozzle was needed for another cue. |
| `late` | The cue came too late. |

A group's cues for one moment are a *figure*. They're lowered as one, so the cause may lie with another of its jets.

## The model

- **Flight.** Water leaves a nozzle one valve delay after it's fired, and rises and falls under gravity alone. It draws on its pump until it peaks, at its bore's area times its launch speed.
- **Spray** scatters by `spread_percent` of the jet's height (15 unless a nozzle sets it), and drifts at `drift_percent` of the wind's speed (25) for up to the whole flight. The rectangle around all of that has to miss every walkway.
- **Pumps.** Figures that peak at the same moment share a pump evenly, and what one can't use goes to the others. Those that were planned earlier keep what they were given.
- **The basin** loses 1% of each jet as mist, and any spray that falls outside it. It's refilled at a steady rate.
- **A layout** has up to 64 each of nozzles, pumps and walkways. The basin and the walkways are rectangles, with x running east and y north.

NOTES.md has the finer rules, and the open questions.

## What's proved

- A jet is never fired unless all of its predicted spray misses every walkway, in the wind at the moment that it's fired.
- All the jets of a figure get the same percentage of their cued heights, rounded down to a millimeter. Gathering cues into figures is only tested.
- Planning and firing a figure never loses a cue or reports one twice: each is either still waiting to be fired, or has had one report. Holding cues until they're planned, keeping the reports and sending them are only tested.
- A jet's firing time allows for its valve delay and its rise, to within a millisecond, and it's never higher than its cue. That the valve is fired at that time is only tested.

The rest is only tested. That includes the limits of the pumps, the nozzles and the basin, that polling changes nothing, and that a jet isn't lowered or skipped without need, which only has examples. Random shows are checked against separately written physics, and a script plays a million cues through the built server.
