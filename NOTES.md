# Notes

## Rules that must always hold
These hold in every take.

1. No jet is fired if its predicted spray would land on a walkway.
2. Jets in a symmetrical group are always lowered together by the same proportion. Unless it's cut, a cue is never parted from its figure while none of that figure has been fired or skipped.
3. Each cue of a take is reported exactly once in that take, as performed, reduced or skipped, however it's cut or rewound. No report is changed or withdrawn, and a watcher that's let in and keeps reading gets every one.
4. A jet that's fired peaks on its cue, unless its take is rewound first. It's never higher than was asked, or than the cap that its nozzle has as its valve is fired.
5. No pump is asked for more than it can give, no nozzle runs two jets at once, and the basin never falls below its minimum depth.
6. Polling doesn't change the show.
7. Nothing carries over a rewind but the sheet: a take gives the same outcomes, heights and levels as a fresh server given that sheet.
8. A sheet is never partly loaded without an error to its sender or a warning in the log. A caller that closes only its sending half gets a reply to every line that isn't blank, up to any error that closes the connection, so long as it sends no more before it reads than README.md allows. One that begins as HTTP, TLS or STUN does is closed with no reply.
9. Callers who don't read can't take the memory that the show needs.

## Other rules

### Planning
- A cue that's too late for its full height is lowered so that it peaks on time, and its figure is lowered with it.
- A figure that's joined, or has a cue cut, starts again from full height, as if all of its cues had just arrived, so it can end up higher, lower or skipped. They keep their numbers, which still say what was cued first. A cue that's cut no longer bears on when its moment is planned.
- A further cue for a figure that has had a jet fired, or has been skipped, is skipped as `late`. Until then, a second cue for the same nozzle and moment is skipped as `busy`.
- A nozzle is busy from when its water leaves until it lands. Of two cues that overlap there, the one that was planned first keeps its height.
- If a pump or the basin can't give all of a moment's figures 20%, those that were cued first get it.
- Figures that share a pump or the basin try each step together, and all those that it would overdraw stop there, even if one of them could have had the step alone. So a small jet stops at the same step as a large one on its pump.
- The basin sets aside all the water that a figure throws, from when it's planned until its last jet lands. The mains only start to replace what it lost after that.
- When both a cap and the wind rule out a height, the cause comes from the first-cued jet that either one stops, and is `reach` if both stop that jet.

### The clock and the sheet
- What's due at a millisecond happens as the clock moves past it, so a cue, a wind or a cap that's sent at that very time still counts.
- A `WIND` that's sent at the very time of a forecast overrides it. A forecast for time 0 is already blowing when a take starts.
- The clock can't be stepped, and a cue or a forecast can't be set, past 10¹² ms.
- If a show takes the machine longer to work out than to play, no command is carried out until it has caught up, not even `PAUSE`.
- A new cue's number is one more than the highest so far, whatever has been cut or rewound.
- The sheet's repeats, and its cues for time 0, are skipped as each take starts. Those reports are the new take's, so they come after the `next` that `REWIND` gives.
- Replacing a forecast takes no more room, so it can be done at the limit.

### Callers
- Blank lines are ignored.
- `REPORTS` and `WATCH` reject an n that's above the number of reports.
- The line limit comes first, so a number that takes its line past 256 bytes gets `ERR line_too_long`, and not `ERR out_of_range`.
- While a caller's replies are waiting to be read, its later lines are held, and not carried out.
- After an error that closes the connection, the server waits up to a minute for the caller to close too, and drops whatever it sends.
- A caller that has been let in never loses its place to a newcomer, even if it has sent nothing yet.
- A watch ends if the caller closes its sending half.
- A watcher isn't dropped for not reading, since TCP can't tell that from reading slowly, unless it has sent 4 KB or more since its `WATCH`.
- The warning that a caller went away counts the commands that got `OK`. It's also logged if the caller left an `ERR` unread, or its connection ended partway through a line. A reset can hide lines that never arrived, so it may be logged although all were carried out.
- A watcher that hangs up with only reports unread causes no warning. Nor does a caller that's closed for a minute's silence after a whole line.
