#!/usr/bin/env python3
"""Caps on the built server: all 64 nozzles at once, on a full sheet, and more often than the limit."""
from harness import MAX_CUES, fountain, run, server

BEATS = MAX_CUES // 64


def one_group():
    layout = fountain(pumps=64, capacity_ml_per_s=1_000_000)
    for nozzle in layout["nozzles"]:
        nozzle["group"] = "all"
        nozzle["valve_delay_ms"] = 0
    return layout


def a_million_cues_are_capped():
    with server(one_group(), memory_mb=512) as caller:
        caller.ask_all([f"CUE all 10000 {5000 * (beat + 1)}" for beat in range(BEATS)])
        assert caller.ask("CUE all 10000 5000") == "ERR too_many_cues"

        # Only the last jet of each figure is too high, at every step down to 20%.
        assert caller.ask_all(["CAP all 50000", "CAP nozzle-63 2000"]) == ["OK time=0"] * 2
        caller.ask(f"STEP {5000 * BEATS}")
        assert caller.ask("JETS").count("=2000") == 64
        summary = caller.ask("SUMMARY 1")
        assert f" reduced={MAX_CUES} " in summary and f" reach={MAX_CUES} " in summary


def caps_take_no_room():
    """In 16 MB, the limit is 16,384 cues."""
    with server(one_group(), memory_mb=16) as caller:
        lines = [f"CAP all {i % 50_001}" for i in range(50_000)] + ["CAP nozzle-0 500"]
        assert set(caller.ask_all(lines)) == {"OK time=0"}
        replies = caller.ask_all(["CUE all 1000 5000", "STEP 5000", "JETS"])
        assert replies[2].split()[2:] == [f"nozzle-{i}=500" for i in range(64)]


run(a_million_cues_are_capped)
run(caps_take_no_room)
