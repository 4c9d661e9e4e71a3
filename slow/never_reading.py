#!/usr/bin/env python3
"""A caller that goes past the limit and never reads is dropped after a minute, with one warning.

Run it from an empty folder, with PROGRAM and PORT set as they are for the scripts in test/.
"""
import pathlib
import sys
import time

sys.path.insert(0, str(pathlib.Path(__file__).parent.parent / "test"))
from harness import ATRIUM, Caller, encode, every_two_seconds, server, soon, warnings

with server(ATRIUM, memory_mb=512):
    sender = Caller()
    sender.flood(encode(every_two_seconds("geyser", 100_000)))
    time.sleep(50)
    assert warnings() == []
    assert soon(warnings)
    loaded = Caller().count("cues")
assert warnings() == [loaded]
