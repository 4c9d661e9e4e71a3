"""Starts the built server and talks to it, for the scripts in this folder."""
import contextlib
import json
import os
import pathlib
import re
import socket
import subprocess
import sys
import threading
import time

ATRIUM = json.loads((pathlib.Path(__file__).parent.parent / "layouts/atrium.json").read_text())
LOG = pathlib.Path("server.log")

MAX_CUES = 1_000_000
END = 1_000_000_000_000  # The last millisecond of the show's clock.


def cue_limit(memory_mb):
    """How many cues README.md says that a server takes in that much memory."""
    return min((memory_mb - 8) * 2048, MAX_CUES)


class Caller:
    def __init__(self):
        self.socket = socket.create_connection(("127.0.0.1", int(os.environ["PORT"])), timeout=300)
        self.replies = self.socket.makefile()

    def read(self):
        return self.replies.readline().rstrip("\n")

    def ask_all(self, lines):
        sender = threading.Thread(target=self.socket.sendall, args=(encode(lines),), daemon=True)
        sender.start()
        replies = [self.read() for _ in lines]
        sender.join()
        return replies

    def ask(self, line):
        return self.ask_all([line])[0]

    def ask_all_at_once(self, lines):
        """Sends every line and closes the sending half, and only then reads."""
        self.socket.sendall(encode(lines))
        self.socket.shutdown(socket.SHUT_WR)
        return self.replies.read().splitlines()

    def flood(self, data):
        """Sends it again and again without reading, until the server takes no more."""
        self.socket.settimeout(1)
        with contextlib.suppress(TimeoutError):
            while True:
                self.socket.sendall(data)

    def count(self, field):
        return int(re.search(rf" {field}=(\d+)", self.ask("STATUS"))[1])

    def play_to_the_end(self, cues, take=1):
        """Steps a show that's at time 0 to its end, and checks that all the cues were reported."""
        assert self.ask(f"STEP {END}") == f"OK time={END} clock=paused"
        status = self.ask("STATUS")
        suffix = f" take={take}" if take > 1 else ""
        assert status.endswith(f" cues={cues} reported={cues}{suffix}"), status

    def close(self):
        self.replies.close()
        self.socket.close()


def encode(lines):
    return "".join(line + "\n" for line in lines).encode()


def warnings():
    """The count in each warning that the server has logged."""
    lines = LOG.read_text().splitlines()
    return [int(re.search(r"\d+", line)[0]) for line in lines if line.startswith("warn")]


def soon(test, seconds=20):
    deadline = time.monotonic() + seconds
    while not test():
        if time.monotonic() > deadline:
            return False
        time.sleep(0.01)
    return True


def run(check, *arguments):
    """Runs one check. It's named first, so that a failure can be run again."""
    print(check.__name__, *arguments, flush=True)
    began = time.monotonic()
    check(*arguments)
    print(f"  passed in {time.monotonic() - began:.1f} s", flush=True)


@contextlib.contextmanager
def server(layout, memory_mb=None):
    with open("layout.json", "w") as file:
        json.dump(layout, file)
    address = f"127.0.0.1:{os.environ['PORT']}"
    command = [os.environ["PROGRAM"], "--listen", address, "--layout", "layout.json"]
    limit = {"STET_MEMORY": f"{memory_mb}M"} if memory_mb else {}
    with LOG.open("w") as log:
        process = subprocess.Popen(command, stdout=subprocess.PIPE, stderr=log, env=os.environ | limit)
    with process:
        try:
            assert process.stdout.readline().startswith(b"listening")
            yield Caller()
        finally:
            process.terminate()
            process.wait()
            sys.stderr.write(LOG.read_text())
    assert process.returncode == 0


def fountain(pumps, capacity_ml_per_s, bore_mm=10):
    """64 nozzles that take turns at the pumps, far from any walkway. The first has a slow valve."""
    return {
        "basin": {
            "area": {"west": -100_000, "east": 100_000, "south": -100_000, "north": 100_000},
            "full_depth_mm": 5000,
            "min_depth_mm": 0,
            "refill_ml_per_s": 1_000_000,
        },
        "walkways": [],
        "pumps": [{"name": f"pump-{i}", "capacity_ml_per_s": capacity_ml_per_s} for i in range(pumps)],
        "nozzles": [
            {
                "name": f"nozzle-{i}",
                "pump": f"pump-{i % pumps}",
                "x": 0,
                "y": 0,
                "bore_mm": bore_mm,
                "max_height_mm": 50_000,
                "valve_delay_ms": 0 if i else 1000,
            }
            for i in range(64)
        ],
    }


def cue_lines(cues):
    return [f"CUE nozzle-{nozzle} {height} {at}" for nozzle, height, at in cues]


def every_two_seconds(name, times):
    return [f"CUE {name} 3000 {2000 * (i + 1)}" for i in range(times)]


def crowded_cues(beats, gap_ms):
    """A tall cue has each beat planned seconds ahead, which crowds the stage with tiny jets."""
    return [(n, 100 if n else 50_000, 5000 + gap_ms * b) for b in range(beats) for n in range(64)]
