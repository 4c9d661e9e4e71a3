# Reviews

## 2027-01-09, after `CAP` (66cf90b)

**No bug found.**

### What was tried
All of it was on the built server.
- 1,500 random rehearsals of three takes each, with cues, cuts, caps, winds and forecasts, on the atrium and on layouts at the ends of their ranges, some near 10¹² ms. A separate checker looked at caps, walkways, firing times, symmetry, `JETS`, `lopsided` and one report for each cue, and compared a fourth take with a fresh server.
- Caps sent and lifted around planning and firing, on half-fired figures, and on a full sheet.
- Odd lines: CRLF, tabs, signs, huge numbers, bad UTF-8, the 256-byte edge, no last newline, and HTTP. Layout files that were cut short, doubled, misspelled, linked or piped in.
- Eight callers cueing, cutting, capping and rewinding at once, with a watcher. A caller that never reads, a minute's silence, a stop while busy, and a restart.
- Ten shapes of sheet, each up to the limit, in 18 sizes of memory from 16 to 512 MB. A million cues took at most 12 s to load and play. A ten-minute chase on 64 pumps that were short of flow took 4 s to work out.

### For the owner to decide
Each of these was seen, and follows the rules as they're written or needs an unlikely load. The cases are on a fresh server, with the built-in fountain unless they say otherwise.

1. **A forecast wind doesn't stop a jet that's fired just before it.** `CUE wings 3000 5000`, `FORECAST 20000 0 4168`, `STEP 5000`. Both wings are `performed`. The east one is fired at 4167, and its water leaves at 4217, into a wind that carries spray nearly 8 m toward a walkway 2 m away. No report or summary shows that. Should the prediction use the forecasts, or a report warn of it?
2. **A cap that comes after planning gives no flow back.** `CUE geyser 12000 5000`, `CUE ring 6000 5000`, `STEP 3300`, `CAP geyser 0`, `STEP 1700`. The geyser is skipped, and the ring is `reduced` to 54% for `pump`, though it has the pump to itself. With the cap sent at 0, the ring is `performed`.
3. **A cap that's lifted in good time can still lose a cue.** `CAP wings 0`, `CUE geyser 10000 5000`, `CUE wings 3000 5000`, `STEP 3500`, `CAP wings 50000`, `STEP 1500`. Both wings are skipped as `reach`, though they're clear 597 ms before their first valve is due. The geyser had them planned early.
4. **A cap can leave a figure lopsided without the summary saying so.** `CUE wings 3000 5000`, `STEP 4120`, `CAP wing-e 2999`, `STEP 880`. `JETS` has `wing-e=0 wing-w=3000`, and `SUMMARY 1` has `lopsided=0`. This is the open question in NOTES.md.
5. **One shut nozzle stops its whole group.** After `CAP ring-n 0`, all four cues of `CUE ring 3000 5000` are skipped. The way round it is `CUT`, which also takes the cue out of later takes, where the cap is gone.
6. **Twins that are cued 1 ms apart aren't lowered together.** `CUE wing-w 3000 5000`, `CUE wing-e 3000 5001`, `WIND 5000 0`, `STEP 5000` gives `wing-e=2160 wing-w=3000`.
7. **A restart loses the sheet, and a watcher may not notice.** If it comes back with `WATCH 3` once the new run has three reports, it's accepted, and never gets those three.
8. **`PAUSE` waits for the show to be worked out.** It took 5 s after a `STEP 40000` over 16,000 cues that crowded 64 pumps.
9. **The cue limit leaves no memory for hundreds of watchers.** With `STET_MEMORY=16M`, 16,384 cues and 300 callers on `WATCH 0`, a `STEP` over the whole show ran out of memory. The caller who stepped and 65 watchers were cut off with no `ERR`. The server and its reports survived, and 200 watchers were fine.
10. **Two small mismatches.** In 16 MB a run takes 16,384 cues, half of README.md's "about 2,000 for each MB", which leaves out the first 8 MB. And a height of 99999999999999999999 is `out_of_range` for `CAP`, but `bad_arguments` for `CUE`.
