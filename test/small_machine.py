#!/usr/bin/env python3
"""A server that's short of memory only takes the cues that it has room to report."""
import itertools

from harness import END, cue_limit, cue_lines, fountain, run, server


def cut_lines(cues):
    return [f"CUT nozzle-{nozzle} {at}" for nozzle, _, at in cues]


def beats(count):
    return [SHEETS["a beat for each cue"](i) for i in range(count)]


# Each of these fills the server's tables in different proportions.
SHEETS = {
    "a beat for each cue": lambda i: (i % 64, 1000, 5000 + 40 * i),
    "every nozzle on each beat": lambda i: (i % 64, 1000, 5000 + 2000 * (i // 64)),
    "a taller second cue on each beat": lambda i: (1 + i % 2, [500, 5000][i % 2], 5000 * (i // 2)),
    "all too late": lambda i: (i % 64, 1000, 0),
}

PLAY_ALL = f"STEP {END}"
TAKES = {
    "rewound unplayed": lambda n: cue_lines(beats(n // 2 - 1)) + ["REWIND"],
    "rewound after playing": lambda n: cue_lines(beats(n // 2 - 1)) + [PLAY_ALL, "REWIND"],
    "all cut": lambda n: cue_lines(beats(n - 1)) + cut_lines(beats(n - 1)) + ["REWIND"],
    "only forecasts": lambda n: [f"FORECAST 0 0 {i}" for i in range(n - 1)] + [PLAY_ALL, "REWIND"],
    "only rewinds": lambda n: ["REWIND"] * n,
}


def fill_with_cues(memory_mb, title):
    """Sends that sheet's cues until they're rejected."""
    cue = SHEETS[title]
    with server(fountain(pumps=1, capacity_ml_per_s=1_000_000), memory_mb) as caller:
        taken = 0
        for start in itertools.count(step=5000):
            replies = caller.ask_all(cue_lines(map(cue, range(start, start + 5000))))
            taken += sum(reply.startswith("OK cue=") for reply in replies)
            if replies[-1] == "ERR too_many_cues":
                break
            assert taken == start + 5000, replies[-1]

        caller.play_to_the_end(taken)
        assert taken >= 1000 * memory_mb


def fill_with_takes(memory_mb, title):
    """Sends those takes' lines for the server's limit, which they have to use up."""
    lines = TAKES[title](cue_limit(memory_mb))
    with server(fountain(pumps=1, capacity_ml_per_s=1_000_000), memory_mb) as caller:
        assert all(reply.startswith("OK") for reply in caller.ask_all(lines))
        assert caller.ask_all(["REWIND", "REWIND"])[-1] == "ERR too_many_cues"
        caller.play_to_the_end(caller.count("cues"), caller.count("take"))


# A table grows by doubling, so these are spread over more than a factor of two.
for memory_mb in [16, 21, 27, 32, 34, 42]:
    for title in SHEETS:
        run(fill_with_cues, memory_mb, title)
    for title in TAKES:
        run(fill_with_takes, memory_mb, title)
