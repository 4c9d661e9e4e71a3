#!/usr/bin/env python3
"""Rewinds, cuts and forecasts on the built server, as far as the limit allows."""
from harness import ATRIUM, END, MAX_CUES, run, server

HALF = MAX_CUES // 2


def half_the_limit_is_rewound():
    with server(ATRIUM, memory_mb=512) as caller:
        caller.ask_all([f"CUE ring 3000 {2000 * beat}" for beat in range(1, 125_001)])
        assert caller.ask("REWIND") == "ERR too_many_cues"
        assert caller.ask("STATUS").endswith(" cues=500000 reported=0")
        assert caller.ask("CUT ring-n 2000") == "OK cut=1"
        assert caller.ask("REWIND") == "OK take=2 cues=499999 next=500000"
        assert caller.ask("FORECAST 0 0 1000") == "ERR too_many_cues"
        caller.play_to_the_end(cues=999_999, take=2)
        assert " cues=500000 performed=0 reduced=0 skipped=500000 " in caller.ask("SUMMARY 1")


def one_cut_takes_every_cue():
    with server(ATRIUM, memory_mb=512) as caller:
        caller.ask_all(["CUE ring 3000 5000"] * (MAX_CUES // 4))
        assert caller.ask("CUT ring 5000") == "OK cut=" + ",".join(str(i + 1) for i in range(MAX_CUES))
        assert caller.ask("SUMMARY 1").endswith(f" busy={MAX_CUES - 4} late=0 cut=4 rewound=0")


def rewinds_do_not_revisit_cuts_or_forecasts():
    with server(ATRIUM, memory_mb=512) as caller:
        count = MAX_CUES // 4
        caller.ask_all([f"CUE geyser 1000 {5000 * (i + 1)}" for i in range(count)])
        replies = caller.ask_all([f"CUT geyser {5000 * (i + 1)}" for i in range(count)])
        assert replies[-1] == f"OK cut={count}"
        caller.ask_all([f"FORECAST {i % 1000} 0 {i}" for i in reversed(range(count))])
        caller.ask(f"STEP {END}")
        assert " wind=999,0 " in caller.ask("STATUS")
        assert caller.ask_all(["REWIND"] * HALF)[-1] == f"OK take={HALF + 1} cues=0 next={count}"
        assert caller.ask("REWIND") == "ERR too_many_cues"
        assert " wind=123,0 " in caller.ask_all(["STEP 123", "STATUS"])[1]


run(half_the_limit_is_rewound)
run(one_cut_takes_every_cue)
run(rewinds_do_not_revisit_cuts_or_forecasts)
