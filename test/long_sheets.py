#!/usr/bin/env python3
"""A caller may send a long sheet before it reads any reply."""
from harness import ATRIUM, Caller, every_two_seconds, server, warnings


def a_sheet_of_four_megabytes():
    with server(ATRIUM) as viewer:
        replies = Caller().ask_all_at_once(every_two_seconds("ring", 170_000))
        assert replies == [f"OK cue={n},{n + 1},{n + 2},{n + 3}" for n in range(1, 680_000, 4)]
        assert viewer.count("cues") == 680_000


def a_sheet_of_a_million_cues():
    with server(ATRIUM, memory_mb=512) as viewer:
        replies = Caller().ask_all_at_once(every_two_seconds("geyser", 1_000_000))
        assert replies == [f"OK cue={i + 1}" for i in range(1_000_000)]
        summary = viewer.ask_all(["STEP 2000000000", "SUMMARY 1"])[1]
        assert " cues=1000000 " in summary and " waiting=0 " in summary


for check in [a_sheet_of_four_megabytes, a_sheet_of_a_million_cues]:
    print(check.__name__, flush=True)
    check()
    assert warnings() == []
