#!/usr/bin/env python3
"""Each watcher gets every report, or is turned away as it connects."""
import selectors
import zlib

from harness import ATRIUM, Caller, every_two_seconds, server

TURNED_AWAY = "ERR too_many_connections"


def let_in(count):
    """Connects that many watchers at once, and returns those that weren't turned away."""
    callers, watchers = [Caller() for _ in range(count)], []
    for caller in callers:
        caller.socket.sendall(b"WATCH 0\n")
    for caller in callers:
        reply = caller.read()
        if reply == TURNED_AWAY:
            assert caller.replies.read() == ""
            caller.close()
        else:
            assert reply == "OK next=0", reply
            watchers.append(caller)
    return watchers


def read_reports(watchers, count):
    """Reads from all at once, and returns a checksum of each one's first `count` reports."""
    left, sums = dict.fromkeys(watchers, count), dict.fromkeys(watchers, 0)
    with selectors.DefaultSelector() as selector:
        for watcher in watchers:
            selector.register(watcher.socket, selectors.EVENT_READ, watcher)
        while selector.get_map():
            ready = selector.select(timeout=60)
            assert ready, "a watcher is missing reports"
            for key, _ in ready:
                watcher, data = key.data, key.fileobj.recv(1 << 20)
                assert data, "a watcher was cut off"
                left[watcher] -= data.count(b"\n")
                sums[watcher] = zlib.crc32(data, sums[watcher])
                if left[watcher] <= 0:
                    selector.unregister(key.fileobj)
    return list(sums.values())


def checksum_of_pages(caller, count):
    checksum = 0
    for after in range(0, count, 100):
        caller.ask(f"REPORTS {after}")
        for _ in range(min(100, count - after)):
            checksum = zlib.crc32(f"{caller.read()}\n".encode(), checksum)
    return checksum


def a_crowd_watches_a_full_sheet(count):
    with server(ATRIUM, memory_mb=16) as designer:
        assert designer.ask_all(every_two_seconds("geyser", 16_384))[-1] == "OK cue=16384"
        watchers = let_in(count)
        assert len(watchers) >= 100
        assert designer.ask("STEP 40000000") == "OK time=40000000 clock=paused"
        assert set(read_reports(watchers, 16_384)) == {checksum_of_pages(designer, 16_384)}


a_crowd_watches_a_full_sheet(300)
a_crowd_watches_a_full_sheet(500)
