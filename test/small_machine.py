#!/usr/bin/env python3
"""A server that's short of memory only takes the cues that it has room to report."""
import itertools

from harness import cue_lines, fountain, server


def fill_and_play(memory_mb, cue):
    """Sends cue(0), cue(1) and so on until they're rejected, and returns how many were taken."""
    with server(fountain(pumps=1, capacity_ml_per_s=1_000_000), memory_mb) as caller:
        taken = 0
        for start in itertools.count(step=5000):
            replies = caller.ask_all(cue_lines(map(cue, range(start, start + 5000))))
            taken += sum(reply.startswith("OK cue=") for reply in replies)
            if replies[-1] == "ERR too_many_cues":
                break
            assert taken == start + 5000, replies[-1]

        assert caller.ask("STEP 1000000000000").startswith("OK")
        assert caller.ask("STATUS").endswith(f"cues={taken} reported={taken}")
        return taken


fill_and_play(32, lambda i: (i % 64, 1000, 5000 + 40 * i))
