#!/usr/bin/env python3
"""The examples in README.md run as they're shown, and so does its command for loading a sheet."""
import os
import pathlib
import re
import subprocess

from harness import ATRIUM, Caller, run, server, warnings

README = (pathlib.Path(__file__).parent.parent / "README.md").read_text()


def conversations():
    """Each one has the lines of an example on a fresh server, and of those that carry on from it."""
    found = []
    for introduction, example in re.findall(r"(.*)\n\n(    > .*\n(?:    .*\n)*)", README):
        if introduction.endswith("on a fresh server:"):
            found.append([])
        found[-1] += [line.strip() for line in example.splitlines()]
    return found


def the_examples_run_as_shown():
    assert conversations()
    for lines in conversations():
        with server(ATRIUM):
            replies = Caller().ask_all_at_once(line[2:] for line in lines if line.startswith("> "))
            assert replies == [line for line in lines if not line.startswith("> ")], replies


def a_sheet_is_loaded(ending):
    newline = {"LF": "\n", "CRLF": "\r\n"}[ending]
    command = re.search(r"```sh\n(.*?)```", README, re.DOTALL)[1].replace("9000", os.environ["PORT"])
    lines = ["CUE geyser 10000 5000", "   ", "", "CUE moat 1000 5000", "STEP 5000", "REPORTS 0"]
    pathlib.Path("sheet.txt").write_bytes("".join(line + newline for line in lines).encode())
    with server(ATRIUM):
        printed = subprocess.check_output(command, shell=True, text=True, timeout=60)
    assert warnings() == []
    assert printed.splitlines() == [
        "OK cue=1",
        "ERR unknown_nozzle",
        "OK time=5000 clock=paused",
        "OK lines=1 next=1",
        "performed cue=1 nozzle=geyser peak_at=5000 asked_mm=10000 fired_at=3372",
    ], printed


run(the_examples_run_as_shown)
run(a_sheet_is_loaded, "LF")
run(a_sheet_is_loaded, "CRLF")
