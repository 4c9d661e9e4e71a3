#!/usr/bin/env python3
"""A caller may send a long sheet before it reads any reply."""
import concurrent.futures

from harness import ATRIUM, MAX_CUES, Caller, cue_limit, every_two_seconds, run, server, soon, warnings


def a_sheet_of_four_megabytes():
    with server(ATRIUM) as viewer:
        replies = Caller().ask_all_at_once(every_two_seconds("ring", 170_000))
        assert replies == [f"OK cue={n},{n + 1},{n + 2},{n + 3}" for n in range(1, 680_000, 4)]
        assert viewer.count("cues") == 680_000
    assert warnings() == []


def a_sheet_of_a_million_cues():
    with server(ATRIUM, memory_mb=512) as viewer:
        replies = Caller().ask_all_at_once(every_two_seconds("geyser", MAX_CUES))
        assert replies == [f"OK cue={i + 1}" for i in range(MAX_CUES)]
        viewer.play_to_the_end(MAX_CUES)
        summary = viewer.ask("SUMMARY 1")
        assert f" cues={MAX_CUES} " in summary and " waiting=0 " in summary
    assert warnings() == []


def the_limit_holds_beside_a_full_sheet():
    """The first lines' replies fill the network, so that all of the rest have to be held."""
    lines = ["JETS"] * 100_000 + ["STATUS".ljust(255)] * (32 << 12)
    with server(ATRIUM, memory_mb=512) as viewer:
        viewer.ask_all(every_two_seconds("geyser", MAX_CUES))
        for _ in range(2):
            replies = Caller().ask_all_at_once(lines)
            assert len(replies) == len(lines) and replies[-1].endswith(f" cues={MAX_CUES} reported=0")
    assert warnings() == []


def callers_who_do_not_read_leave_room_for_the_show():
    for memory_mb, count in [(16, 1), (16, 90), (34, 20), (128, 20)]:
        limit = cue_limit(memory_mb)
        with server(ATRIUM, memory_mb) as designer:
            deaf = [Caller() for _ in range(count)]
            with concurrent.futures.ThreadPoolExecutor(count) as pool:
                list(pool.map(lambda caller: caller.flood(b"JETS\n" * 10_000), deaf))
            assert designer.ask_all(every_two_seconds("geyser", limit))[-1] == f"OK cue={limit}"
            designer.play_to_the_end(limit)
            assert warnings() == []

            # What they held is free for others once they've gone.
            for caller in deaf:
                caller.close()
            assert soon(lambda: len(warnings()) == count)
            lines = ["JETS"] * (memory_mb * 10_000)
            assert len(Caller().ask_all_at_once(lines)) == len(lines)


run(a_sheet_of_four_megabytes)
run(a_sheet_of_a_million_cues)
run(the_limit_holds_beside_a_full_sheet)
run(callers_who_do_not_read_leave_room_for_the_show)
