#!/usr/bin/env python3
"""Every cue gets its report, even with as many jets booked at once as there can be."""
import math
import random

from harness import crowded_cues, cue_lines, fountain, run, server


def rehearse(layout, cues):
    with server(layout) as caller:
        assert caller.ask_all(cue_lines(cues))[-1] == f"OK cue={len(cues)}"
        caller.play_to_the_end(len(cues))


def any_full_stage_is_played(seed):
    """Packs each nozzle with the shortest jets that there are, on pumps that can just start them."""
    rng = random.Random(seed)
    pumps, bore_mm = rng.choice([1, 1, 2, 8, 64]), rng.randint(2, 60)
    flow = math.ceil(0.7854 * bore_mm**2 * 9.81 * 0.064)  # A jet of 20 mm rises for 64 ms.
    layout = fountain(pumps, flow * math.ceil(63 / pumps), bore_mm)
    layout["nozzles"][0]["max_height_mm"] = rng.choice([100, 50_000])
    if rng.random() < 0.25:
        for nozzle in layout["nozzles"][1:]:
            nozzle["group"] = f"group-{rng.randrange(16)}"
    rehearse(layout, crowded_cues(rng.randint(40, 60), gap_ms=128))


def one_weak_pump_fills_the_stage():
    """It can just give each tiny jet 20%, at which a nozzle has room for one every 128 ms."""
    rehearse(fountain(pumps=1, capacity_ml_per_s=3150), crowded_cues(60, gap_ms=128))


for seed in range(12):
    run(any_full_stage_is_played, seed)
run(one_weak_pump_fills_the_stage)
