#!/usr/bin/env python3
"""Runs the built server at its limits: the largest layout, with a million cues waiting at once."""
import collections
import time

from harness import MAX_CUES, crowded_cues, cue_lines, fountain, run, server

NOZZLES = 64


def largest_layout():
    """Two of the pumps do all the work, and can't run their nozzles at much more than 4 m."""
    layout = fountain(pumps=64, capacity_ml_per_s=23_000)
    layout["walkways"] = [layout["basin"]["area"] | {"west": 90_000 + i} for i in range(64)]
    for i, nozzle in enumerate(layout["nozzles"]):
        nozzle.update(pump=f"pump-{i % 2}", x=1000 * i, valve_delay_ms=1000 - i)
    return layout


def rehearse(caller, cues):
    """Plays all the cues in one step, and checks that each is reported once."""
    began = time.monotonic()
    replies = caller.ask_all(cue_lines(cues))
    assert replies == [f"OK cue={i + 1}" for i in range(len(cues))]
    loaded = time.monotonic()

    caller.play_to_the_end(len(cues))
    played = time.monotonic()

    assert caller.ask("WATCH 0") == "OK next=0"
    outcomes, ids = collections.Counter(), set()
    for _ in cues:
        outcome, cue, _ = caller.read().split(" ", 2)
        outcomes[outcome] += 1
        ids.add(cue)
    assert ids == {f"cue={i + 1}" for i in range(len(cues))}
    assert caller.ask("JETS").count("=0") == NOZZLES
    assert " depth_mm=5000.000 " in caller.ask("BASIN")
    print(f"  loaded in {loaded - began:.1f} s, played in {played - loaded:.1f} s, {outcomes}")
    return outcomes


def a_long_show():
    """Every nozzle is cued on every beat, and on one beat in 50 the pumps can't keep up."""
    beats = range(MAX_CUES // NOZZLES)
    cues = [(n, 3000 if b % 50 else 8000, 5000 * (b + 1)) for b in beats for n in range(NOZZLES)]
    with server(largest_layout()) as caller:
        outcomes = rehearse(caller, cues)
        assert outcomes["reduced"] == NOZZLES * len(beats[::50]) and outcomes["skipped"] == 0
        assert caller.ask("CUE nozzle-0 1000 5000") == "ERR too_many_cues"


def a_crowded_stage():
    with server(largest_layout()) as caller:
        rehearse(caller, crowded_cues(150, gap_ms=130))


def a_beat_for_each_cue():
    cues = [(i % NOZZLES, 1000, 5000 + 40 * i) for i in range(MAX_CUES)]
    with server(largest_layout()) as caller:
        assert rehearse(caller, cues) == {"performed": MAX_CUES}


run(a_long_show)
run(a_crowded_stage)
run(a_beat_for_each_cue)
