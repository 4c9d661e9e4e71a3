#!/usr/bin/env python3
"""Each watcher gets every report, or is turned away as it connects."""
import concurrent.futures
import contextlib
import random
import resource
import selectors
import zlib

from harness import ATRIUM, END, Caller, crowded_cues, cue_limit, every_two_seconds, fountain
from harness import run, server, soon, warnings

TURNED_AWAY = "ERR too_many_connections"

# A crowd can take more than the 1,024 files that a process often starts with.
resource.setrlimit(resource.RLIMIT_NOFILE, (4096, resource.getrlimit(resource.RLIMIT_NOFILE)[1]))


def first_line(caller):
    """Reads no further, so that the reports can be read from the socket itself."""
    line = b""
    while byte := caller.socket.recv(1).strip(b"\n"):
        line += byte
    return line.decode()


def let_in(count):
    """Connects that many watchers at once, and returns those that weren't turned away."""
    callers, watchers = [Caller() for _ in range(count)], []
    for caller in callers:
        caller.socket.sendall(b"WATCH 0\n")
    for caller in callers:
        reply = first_line(caller)
        if reply == TURNED_AWAY:
            assert caller.replies.read() == ""
            caller.close()
        else:
            assert reply == "OK next=0", reply
            watchers.append(caller)
    return watchers


def read_reports(watchers, count):
    """Reads from all at once, and returns a checksum of each one's first `count` reports."""
    left, sums = dict.fromkeys(watchers, count), dict.fromkeys(watchers, 0)
    with selectors.DefaultSelector() as selector:
        for watcher in watchers:
            selector.register(watcher.socket, selectors.EVENT_READ, watcher)
        while selector.get_map():
            ready = selector.select(timeout=60)
            assert ready, "a watcher is missing reports"
            for key, _ in ready:
                watcher, data = key.data, key.fileobj.recv(1 << 20)
                assert data, "a watcher was cut off"
                left[watcher] -= data.count(b"\n")
                sums[watcher] = zlib.crc32(data, sums[watcher])
                if left[watcher] <= 0:
                    selector.unregister(key.fileobj)
    return list(sums.values())


def checksum_of_pages(caller, count):
    checksum = 0
    for after in range(0, count, 100):
        caller.ask(f"REPORTS {after}")
        for _ in range(min(100, count - after)):
            checksum = zlib.crc32(f"{caller.read()}\n".encode(), checksum)
    return checksum


def is_let_in():
    with contextlib.closing(Caller()) as caller:
        return caller.ask("PAUSE") != TURNED_AWAY


def a_place_is_only_free_once_its_caller_has_gone():
    with server(ATRIUM, memory_mb=16) as first:
        callers = [first] + [Caller() for _ in range(111)]
        assert {caller.ask("PAUSE") for caller in callers} == {"OK time=0 clock=paused"}
        assert Caller().read() == TURNED_AWAY
        first.close()
        assert soon(is_let_in)


def a_crowd_watches_a_full_sheet(count):
    limit = cue_limit(16)
    with server(ATRIUM, memory_mb=16) as designer:
        assert designer.ask_all(every_two_seconds("geyser", limit))[-1] == f"OK cue={limit}"
        watchers = let_in(count)
        assert len(watchers) >= 100
        assert designer.ask("STEP 40000000") == "OK time=40000000 clock=paused"
        assert set(read_reports(watchers, limit)) == {checksum_of_pages(designer, limit)}


def long_name(nozzle):
    return f"nozzle-{nozzle}-".ljust(32, "x")


def any_crowd_leaves_room_for_the_show(seed):
    """Fills the sheet and every connection, with the longest reports, and callers who don't read."""
    rng = random.Random(seed)
    memory_mb = rng.choice([16, 16, 17, 21, 25, 33])
    limit = cue_limit(memory_mb)
    layout = fountain(pumps=1, capacity_ml_per_s=3150)
    for index, nozzle in enumerate(layout["nozzles"]):
        nozzle["name"] = long_name(index)

    # It has a page of late cues, then perhaps a very crowded stage, and the rest is a long chase.
    cues = [(0, 50_000, 0)] * 100 + crowded_cues(rng.choice([0, 40]), gap_ms=128)
    cues += [(i % 64, 50_000, 10**11 + 4000 * i) for i in range(limit - len(cues))]
    with server(layout, memory_mb) as designer:
        replies = designer.ask_all([f"CUE {long_name(n)} {height} {at}" for n, height, at in cues])
        assert replies[-1] == f"OK cue={limit}"
        crowd = let_in(40 * memory_mb)
        rng.shuffle(crowd)
        watchers, others = crowd[:20], crowd[20:]
        deaf = others[: rng.choice([0, 10, len(others)])]
        flood = rng.choice([b"JETS\n", b"REPORTS 0\n", b"STATUS\n"]) * 10_000
        with concurrent.futures.ThreadPoolExecutor(200) as pool:
            list(pool.map(lambda caller: caller.flood(flood), deaf))

        assert designer.ask(f"STEP {END}").startswith("OK")
        watchers += others[len(deaf) :][: rng.choice([0, len(others)])]
        assert set(read_reports(watchers, limit)) == {checksum_of_pages(designer, limit)}
        assert warnings() == []
        for caller in crowd:
            caller.close()


run(a_place_is_only_free_once_its_caller_has_gone)
run(a_crowd_watches_a_full_sheet, 300)
run(a_crowd_watches_a_full_sheet, 500)
for seed in range(8):
    run(any_crowd_leaves_room_for_the_show, seed)
