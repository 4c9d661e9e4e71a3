# Notes

## Open questions
- **Does rule 8 cover a caller that begins as HTTP, TLS or STUN does?** We take that as an error that closes the connection, and it gets no reply at all, since a web page could have sent it. The alternative is to turn that check off, and answer `ERR unknown_command`.

## Rules that must always hold
1. No jet is fired if its predicted spray would land on a walkway.
2. Jets in a symmetrical group are always lowered together by the same proportion.
3. Each cue is reported exactly once, as performed, reduced or skipped.
4. A jet that's fired peaks on its cue, and never higher than was asked.
5. No pump is asked for more than it can give, no nozzle runs two jets at once, and the basin never falls below its minimum depth.
6. Polling doesn't change the show.
7. A cue is never parted from its figure while none of that figure has been fired or skipped: they're lowered by one proportion, or skipped, together.
8. A caller that closes only its sending half gets a reply to every line that isn't blank, up to any error that closes the connection.

## Other rules
- A figure is a group's cues for exactly the same millisecond, with no wider window. Cues for different moments, as in a chase around a ring, are trimmed separately, even if they're in the air at once.
- A moment's cues are planned together, in the wind of the time when the first of them would be fired at full height, however early the tallest makes that. A later wind can lower or skip them, but a lull alone doesn't raise them again.
- When the wind changes on a half-fired figure, dry walkways come first. If any of the rest would now wet one, they're all skipped.
- A valve that has been fired can't be called back, even if the wind changes before its water leaves.
- Figures are lowered in steps of 1%, and one that would have to go under 20% of its cued height is skipped. A report's cause is what ruled out the next step up, or for a skipped figure, what ruled out 20%.
- A cue that's too late for its full height is lowered so that it peaks on time, and its figure is lowered with it.
- A cue joins its figure even if that has been planned, as often as that happens. The figure gives up all that was set aside for it, and is planned afresh from full height, as if all of its cues had just arrived. They keep their numbers, which still say what was cued first. So a newcomer can have its whole figure lowered or skipped. Other planned figures keep what they were given.
- Once a jet of a figure has been fired, or the figure has been skipped, a further cue for it is skipped as `late`.
- Until then, a second cue for the same nozzle and moment is skipped as `busy`, and leaves the figure alone.
- A nozzle is busy from when its water leaves until it lands. Of two cues that overlap there, the one that was planned first keeps its height.
- If a pump or the basin can't give all of a moment's figures 20%, those that were cued first get it.
- Figures that share a pump or the basin try each step together, and all those that it would overdraw stop there, even if one of them could have had the step alone. So a small jet stops at the same step as a large one on its pump.
- The basin sets aside all the water that a figure throws, from when it's planned until its last jet lands. The mains only start to replace what it lost after that.
- What's due at a millisecond happens as the clock moves past it, so a cue or a wind that's sent at that very time still counts.
- The clock can't be stepped, and a cue can't be set, past 10¹² ms.
- If a show takes the machine longer to work out than to play, no command is carried out until it has caught up, not even `PAUSE`. It's been seen on 64 pumps, with 200 moments a second that were short of flow and planned seconds ahead.
- A watch ends if the caller closes its sending half.
- Blank lines are ignored. `REPORTS` and `WATCH` reject an n that's above the number of reports.
