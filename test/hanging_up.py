#!/usr/bin/env python3
"""A caller that hangs up has all of its lines carried out, or else the log has one warning.

It's the system's TCP that resets a caller who leaves replies unread, so this needs real sockets.
"""
import random
import socket
import time

from harness import ATRIUM, Caller, encode, every_two_seconds, run, server, soon, warnings


def a_sheet_is_sent_and_left(times):
    with server(ATRIUM) as viewer:
        sender = Caller()
        sender.socket.sendall(encode(every_two_seconds("geyser", times)))
        sender.close()
        assert soon(lambda: warnings() or viewer.count("cues") == times), viewer.ask("STATUS")
        loaded = viewer.count("cues")
    assert warnings() == [loaded] or (loaded == times and warnings() == [])


def a_sheet_is_sent_and_its_replies_read():
    with server(ATRIUM) as viewer:
        sender = Caller()
        assert sender.ask_all(every_two_seconds("geyser", 1000))[-1] == "OK cue=1000"
        sender.close()
        assert viewer.count("cues") == 1000
    assert warnings() == []


def random_sheet(rng):
    """Returns its bytes, how many replies it's owed, and whether any of those is an error."""
    lines = every_two_seconds("geyser", rng.choice([1, 10, 300, 1000, 20_000]))
    at = rng.randint(0, len(lines))
    match rng.choice(["sound", "watched", "rejected", "garbled", "unfinished"]):
        case "sound":
            return encode(lines), len(lines), False
        case "watched":
            return encode(["WATCH 0"] + lines), len(lines) + 1, False
        case "rejected":
            lines.insert(at, rng.choice(["CUE geyser high 5000", "CUE moat 3000 5000"]))
            return encode(lines), len(lines), True
        case "garbled":
            lines.insert(at, rng.choice(["SPLASH", "CUE " + "x" * 300]))
            return encode(lines), at + 1, True
        case "unfinished":
            return encode(lines)[:-1], len(lines), True


def any_sheet_is_left_unread(seed):
    rng = random.Random(seed)
    sheet, _, has_error = random_sheet(rng)
    with server(ATRIUM) as viewer:
        sender = Caller()
        sender.socket.sendall(sheet)
        time.sleep(rng.choice([0, 0, 0.001, 0.1]))
        if sheet.endswith(b"\n") and rng.random() < 0.3:
            sender.socket.recv(1)
        sender.close()
        is_whole = lambda: not has_error and viewer.count("cues") == sheet.count(b"CUE")
        assert soon(lambda: warnings() or is_whole()), viewer.ask("STATUS")
        carried_out = viewer.count("cues") + sheet.startswith(b"WATCH")
    assert warnings() == [carried_out] or (warnings() == [] and not has_error)


def any_sheet_is_heard_out(seed):
    rng = random.Random(seed)
    sheet, replies, has_error = random_sheet(rng)
    with server(ATRIUM) as viewer:
        sender = Caller()
        sender.socket.sendall(sheet)
        if not sheet.endswith(b"\n") or rng.random() < 0.5:
            sender.socket.shutdown(socket.SHUT_WR)
        time.sleep(rng.choice([0, 0.1]))
        assert [sender.read()[:3] for _ in range(replies)].count("OK ") == replies - has_error
        sender.close()
        viewer.ask("STATUS")
    assert warnings() == []


def a_watcher_leaves(reports, last_lines):
    with server(ATRIUM) as viewer:
        viewer.ask_all(every_two_seconds("geyser", reports) + ["STEP 1000000000"])
        watcher = Caller()
        assert watcher.ask("WATCH 0") == "OK next=0"
        time.sleep(0.1)
        watcher.socket.sendall(encode(every_two_seconds("geyser", last_lines)))
        watcher.close()
        assert soon(lambda: warnings() or viewer.count("cues") == reports + last_lines)
        loaded = viewer.count("cues") - reports
    assert (loaded == last_lines and warnings() == []) or (last_lines and warnings() == [1 + loaded])


run(a_sheet_is_sent_and_left, 1000)
run(a_sheet_is_sent_and_left, 100_000)
run(a_sheet_is_sent_and_its_replies_read)
for seed in range(100):
    run(any_sheet_is_left_unread, seed)
    run(any_sheet_is_heard_out, seed)
for reports in [0, 1000, 100_000]:
    for last_lines in [0, 1, 1000]:
        run(a_watcher_leaves, reports, last_lines)
