#!/usr/bin/env python3
"""A caller that hangs up has all of its lines carried out, or else the log has one warning.

It's the system's TCP that resets a caller who leaves replies unread, so this needs real sockets.
"""
from harness import ATRIUM, Caller, encode, every_two_seconds, server, soon, warnings


def a_sheet_is_sent_and_left(times):
    with server(ATRIUM) as viewer:
        sender = Caller()
        sender.socket.sendall(encode(every_two_seconds("geyser", times)))
        sender.close()
        assert soon(lambda: warnings() or viewer.count("cues") == times), viewer.ask("STATUS")
        loaded = viewer.count("cues")
    assert warnings() == [loaded] or (loaded == times and warnings() == [])


def a_sheet_is_sent_and_its_replies_read():
    with server(ATRIUM) as viewer:
        sender = Caller()
        assert sender.ask_all(every_two_seconds("geyser", 1000))[-1] == "OK cue=1000"
        sender.close()
        assert viewer.count("cues") == 1000
    assert warnings() == []


a_sheet_is_sent_and_left(1000)
a_sheet_is_sent_and_left(100_000)
a_sheet_is_sent_and_its_replies_read()
