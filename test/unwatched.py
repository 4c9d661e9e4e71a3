#!/usr/bin/env python3
"""A command takes effect when it's sent, even if the show has played on with nobody polling.

Work takes no time in a scene, so only the built server can show this.
"""
import time

from harness import crowded_cues, cue_lines, fountain, server

LAYOUT = fountain(pumps=64, capacity_ml_per_s=50)
SILENCE_MS = 6000


def now_ms():
    return 1000 * time.monotonic()


def load(caller, gap_ms, length_ms):
    """Loads a show, and steps to where its stage has filled up."""
    caller.ask_all(cue_lines(crowded_cues(length_ms // gap_ms, gap_ms)) + ["STEP 5000", "STATUS"])


def busy_show():
    """Finds a show that keeps this machine about a tenth busy, and the work that a silence is."""
    for gap_ms in [800, 500, 400, 300, 220, 170, 130]:
        with server(LAYOUT) as caller:
            load(caller, gap_ms, 2 * SILENCE_MS)
            began = now_ms()
            caller.ask_all([f"STEP {SILENCE_MS}", "STATUS"])
            work_ms = now_ms() - began
        if work_ms > SILENCE_MS / 10:
            break
    return gap_ms, work_ms


def time_of(reply):
    return int(reply.split()[1].removeprefix("time="))


# These are the commands whose outcome depends on when they're carried out, and one of the polls.
COMMANDS = ["CUE nozzle-1 100 0", "JETS", "WIND 50000 0", "PAUSE"]

gap_ms, work_ms = busy_show()
with server(LAYOUT) as caller:
    load(caller, gap_ms, (len(COMMANDS) + 2) * SILENCE_MS)
    clock_offset = time_of(caller.ask("PLAY")) - now_ms()
    for command in COMMANDS:
        time.sleep(SILENCE_MS / 1000)
        sent_at = clock_offset + now_ms()
        reply = caller.ask(command)
        assert reply.startswith("OK "), reply

        # A cue's reply has no time in it, but it was taken by the time that the reply came.
        done_at = clock_offset + now_ms() if command.startswith("CUE") else time_of(reply)
        late_ms = done_at - sent_at
        assert abs(late_ms) < work_ms / 2, f"{command} came {late_ms:.0f} ms late"
