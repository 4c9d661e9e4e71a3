#!/usr/bin/env python3
"""The largest figure that there can be is joined a nozzle at a time, and is still lowered as one."""
from harness import fountain, server

NOZZLES = 64
BEATS = 100

layout = fountain(pumps=2, capacity_ml_per_s=23_000)
for nozzle in layout["nozzles"]:
    nozzle.update(group="all", max_height_mm=6000)

# Each cue is too late for its full height, so the figure is planned again at once. The nozzles'
# reach keeps it too low to be fired until all have joined.
lines = []
for beat in range(1, BEATS + 1):
    lines.append("STEP 7500")
    for nozzle in range(NOZZLES):
        lines += [f"CUE nozzle-{nozzle} 12000 {10_000 * beat}", "STEP 1"]
    lines.append(f"STEP {2500 - NOZZLES}")

with server(layout) as caller:
    assert all(reply.startswith("OK") for reply in caller.ask_all(lines))
    assert caller.ask("STATUS").endswith(f"cues={BEATS * NOZZLES} reported={BEATS * NOZZLES}")
    assert caller.ask("WATCH 0") == "OK next=0"
    for _ in range(BEATS * NOZZLES):
        # Each of a pump's 32 jets can have 718 ml/s, which is enough for 4.2 m.
        report = caller.read()
        assert report.endswith(" height_mm=4200 percent=35 cause=pump"), report
