# Reviews

## 2027-01-09, a second look (b66652a)

**No bug found.** The code hasn't changed since the review below, so this one looked where that didn't: at real time, the pumps and the basin, and how a sheet gets to the server.

### What was tried
All of it was on the built server.
- 120 random shows under `PLAY`, with a watcher, and with pauses, steps, cues, cuts, winds and caps as they ran. Half were in a second take. Each was stepped through again on a fresh server, and every report, height and level was the same.
- 2,000 random shows on weak pumps and shallow basins. A separate checker worked out each pump's load, the basin's volume to about a milliliter, and the summary's outcomes and causes. Each show gave the same reports when its layout and winds were turned a quarter turn, with its steps split and no polls.
- Commands sent a byte at a time, a typo halfway through a long sheet, slow readers, a full listener, a watcher that waited over a minute, a server that was frozen for 15 s, and playing past 10¹² ms.
- Fourteen shapes of run, in 17 sizes of memory from 16 to 137 MB. They had repeats cut all at once, up to ten takes, passed forecasts, and a crowded stage with a full sheet. Every cue was reported.
- Ten shows of a million cues, held back by wind, pumps, the basin or busy nozzles. Eight took under 20 s to work out, and the other two are in case 6.

### For the owner to decide
Each of these was seen, on a fresh server with the built-in fountain unless it says otherwise. The first is the nearest to a bug.

1. **A caller that sends a 4 MB sheet before it reads any reply is cut off.** Send `CUE ring 3000 T` for T = 2000, 4000 and so on, 170,000 times, then close the sending half, and then read. Each side waits for the other for a minute. The connection is then reset with no `ERR`, and 58,120 of the 680,000 cues stay on the sheet. 150,000 lines took a second, and a caller that reads as it sends can load a million cues. Rule 8 in NOTES.md promises a reply to every line. I didn't count this as a bug, since it's the server library's limit on a caller that doesn't read, and it's logged. Should such a caller be served, or README.md say to read while sending?
2. **A sheet that's sent without waiting for replies is cut short in silence.** Put `CUE geyser 3000 T` in a file for 1,000 such times, and run `cat sheet > /dev/tcp/127.0.0.1/9000` in bash. It exits with 0, nothing is logged, and `STATUS` has `cues=358`. A sheet of 300 lines loads whole, so this works until the show grows. Rule 8 only covers a caller that stays to read.
3. **A cue that can never be played changes which other cue is.** `CUE geyser 5000 5000`, `CUE geyser 5000 6000`, `STEP 9000` performs cue 1, and skips cue 2 as `busy`. With `CUE wing-e 30000 6000` before the step, which is skipped for `reach`, it's cue 1 that's `busy` and cue 2 that's performed. The impossible height had its moment planned first, and no report points to it.
4. **One millisecond decides whether a pump is shared.** `CUE ring 6000 5000`, `CUE geyser 12000 5000`, `STEP 9000` gives both 54%. With the geyser at 5001, it gets 100%, and the ring gets 26%, though the ring was cued first and peaks first.
5. **A cut can be accepted, and the jet still be fired.** `CUE wings 3000 5000`, `STEP 4120`, `CUT wing-e 5000`, `STEP 880`. The reply is `OK cut=1`, and that jet is fired 47 ms later, since its twin had been. The ticket asked for that, but the reply is the same as for a cut that worked.
6. **A very long chase on weak pumps takes minutes to step through.** Take 64 nozzles of 10 mm, each on its own pump of 700 ml/s, and cue them in turn to 5,000 mm every 40 ms, a million times. One `STEP` over those 11 hours took 6 minutes, and the next command waited for all of that. On four pumps of 3,000 ml/s it took 71 s.
7. **A long session runs out of takes, and the sheet can't be read back.** With `STET_MEMORY=64M` and 10,000 cues, the eleventh `REWIND` is `ERR too_many_cues`. Only a restart makes room, and no command lists the sheet as it has been corrected.

## 2027-01-09, after `CAP` (66cf90b)

**No bug found.**

### What was tried
All of it was on the built server.
- 1,500 random rehearsals of three takes each, with cues, cuts, caps, winds and forecasts, on the atrium and on layouts at the ends of their ranges, some near 10¹² ms. A separate checker looked at caps, walkways, firing times, symmetry, `JETS`, `lopsided` and one report for each cue, and compared a fourth take with a fresh server.
- Caps sent and lifted around planning and firing, on half-fired figures, and on a full sheet.
- Odd lines: CRLF, tabs, signs, huge numbers, bad UTF-8, the 256-byte edge, no last newline, and HTTP. Layout files that were cut short, doubled, misspelled, linked or piped in.
- Eight callers cueing, cutting, capping and rewinding at once, with a watcher. A caller that never reads, a minute's silence, a stop while busy, and a restart.
- Ten shapes of sheet, each up to the limit, in 18 sizes of memory from 16 to 512 MB. A million cues took at most 12 s to load and play. A ten-minute chase on 64 pumps that were short of flow took 4 s to work out.

### For the owner to decide
Each of these was seen, and follows the rules as they're written or needs an unlikely load. The cases are on a fresh server, with the built-in fountain unless they say otherwise.

1. **A forecast wind doesn't stop a jet that's fired just before it.** `CUE wings 3000 5000`, `FORECAST 20000 0 4168`, `STEP 5000`. Both wings are `performed`. The east one is fired at 4167, and its water leaves at 4217, into a wind that carries spray nearly 8 m toward a walkway 2 m away. No report or summary shows that. Should the prediction use the forecasts, or a report warn of it?
2. **A cap that comes after planning gives no flow back.** `CUE geyser 12000 5000`, `CUE ring 6000 5000`, `STEP 3300`, `CAP geyser 0`, `STEP 1700`. The geyser is skipped, and the ring is `reduced` to 54% for `pump`, though it has the pump to itself. With the cap sent at 0, the ring is `performed`.
3. **A cap that's lifted in good time can still lose a cue.** `CAP wings 0`, `CUE geyser 10000 5000`, `CUE wings 3000 5000`, `STEP 3500`, `CAP wings 50000`, `STEP 1500`. Both wings are skipped as `reach`, though they're clear 597 ms before their first valve is due. The geyser had them planned early.
4. **A cap can leave a figure lopsided without the summary saying so.** `CUE wings 3000 5000`, `STEP 4120`, `CAP wing-e 2999`, `STEP 880`. `JETS` has `wing-e=0 wing-w=3000`, and `SUMMARY 1` has `lopsided=0`. This is the open question in NOTES.md.
5. **One shut nozzle stops its whole group.** After `CAP ring-n 0`, all four cues of `CUE ring 3000 5000` are skipped. The way round it is `CUT`, which also takes the cue out of later takes, where the cap is gone.
6. **Twins that are cued 1 ms apart aren't lowered together.** `CUE wing-w 3000 5000`, `CUE wing-e 3000 5001`, `WIND 5000 0`, `STEP 5000` gives `wing-e=2160 wing-w=3000`.
7. **A restart loses the sheet, and a watcher may not notice.** If it comes back with `WATCH 3` once the new run has three reports, it's accepted, and never gets those three.
8. **`PAUSE` waits for the show to be worked out.** It took 5 s after a `STEP 40000` over 16,000 cues that crowded 64 pumps.
9. **The cue limit leaves no memory for hundreds of watchers.** With `STET_MEMORY=16M`, 16,384 cues and 300 callers on `WATCH 0`, a `STEP` over the whole show ran out of memory. The caller who stepped and 65 watchers were cut off with no `ERR`. The server and its reports survived, and 200 watchers were fine.
10. **Two small mismatches.** In 16 MB a run takes 16,384 cues, half of README.md's "about 2,000 for each MB", which leaves out the first 8 MB. And a height of 99999999999999999999 is `out_of_range` for `CAP`, but `bad_arguments` for `CUE`.
