# Notes

## Open questions
- **Which jets of a group are lowered "together"?** Those that are cued to peak at the same moment, which we call a *figure*. Cues for different moments, as in a chase around a ring, are trimmed separately, even if they're in the air at once.
- **What if the wind changes when a figure is half fired?** That can only happen if its jets have different heights or valve delays. The rest can't be lowered without breaking the proportion, so if any of them would now wet a walkway, they're all skipped.
- **How low is too low?** A figure that would have to go under 20% of its cued height is skipped.

## Rules that must always hold
1. No jet is fired if its predicted spray would land on a walkway.
2. Jets in a symmetrical group are always lowered together by the same proportion.
3. Each cue is reported exactly once, as performed, reduced or skipped.
4. A jet that's fired peaks on its cue, and never higher than was asked.
5. No pump is asked for more than it can give, no nozzle runs two jets at once, and the basin never falls below its minimum depth.
6. Polling doesn't change the show.
