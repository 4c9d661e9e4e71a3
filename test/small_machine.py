#!/usr/bin/env python3
"""A server that's short of memory only takes the cues that it has room to report."""
import itertools

from harness import cue_lines, fountain, server


def fill_and_play(memory_mb, cue):
    """Sends cue(0), cue(1) and so on until they're rejected, and returns how many were taken."""
    with server(fountain(pumps=1, capacity_ml_per_s=1_000_000), memory_mb) as caller:
        taken = 0
        for start in itertools.count(step=5000):
            replies = caller.ask_all(cue_lines(map(cue, range(start, start + 5000))))
            taken += sum(reply.startswith("OK cue=") for reply in replies)
            if replies[-1] == "ERR too_many_cues":
                break
            assert taken == start + 5000, replies[-1]

        assert caller.ask("STEP 1000000000000").startswith("OK")
        assert caller.ask("STATUS").endswith(f"cues={taken} reported={taken}")
        return taken


# Each of these fills the server's tables in different proportions.
SHEETS = {
    "a beat for each cue": lambda i: (i % 64, 1000, 5000 + 40 * i),
    "every nozzle on each beat": lambda i: (i % 64, 1000, 5000 + 2000 * (i // 64)),
    "a taller second cue on each beat": lambda i: (1 + i % 2, [500, 5000][i % 2], 5000 * (i // 2)),
    "all too late": lambda i: (i % 64, 1000, 0),
}

# A table grows by doubling, so these are spread over more than a factor of two.
for memory_mb in [16, 21, 27, 32, 34, 42]:
    for title, cue in SHEETS.items():
        print(f"{title}, in {memory_mb} MB", flush=True)
        assert fill_and_play(memory_mb, cue) >= 1000 * memory_mb
