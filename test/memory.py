#!/usr/bin/env python3
"""Every cue that the built server takes gets its report, however much memory the show needs."""
from harness import crowded_cues, cue_lines, fountain, server


def play_to_the_end(caller, taken):
    assert caller.ask("STEP 1000000000000").startswith("OK")
    assert caller.ask("STATUS").endswith(f"cues={taken} reported={taken}")


def rehearse(layout, cues):
    with server(layout) as caller:
        assert caller.ask_all(cue_lines(cues))[-1] == f"OK cue={len(cues)}"
        play_to_the_end(caller, len(cues))


# The one pump can just give each tiny jet 20%, at which a nozzle has room for one every 128 ms.
rehearse(fountain(pumps=1, capacity_ml_per_s=3150), crowded_cues(60, gap_ms=128))
