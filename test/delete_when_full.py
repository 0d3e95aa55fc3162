#!/usr/bin/env python3
"""Deletes machines on the built server, under a memory limit."""
import contextlib
import random
import time

from pieces import fill, piece
from server import Server


def room_on(server):
    """Returns how many steps of one piece there's memory for."""
    steps = len(server.send(*piece("gauge", 200, 4_999)))
    assert server.send("DELETE gauge") == ["OK"]
    return steps


def crash_while_deleting(server, name, delay):
    """Returns whether the machine is gone. If it isn't, it has to be whole."""
    queries = [f"COURSE {name} {step}" for step in range(2, 6_000, 37)]
    courses = server.send(*queries)
    with server.connect() as caller:
        caller.write(f"DELETE {name}")
        time.sleep(delay)
        server.restart()

    if name not in server.send("LIST")[0]:
        return True
    assert server.send(*queries) == courses
    return False


def check_piece_that_fills_memory(is_restarted):
    with Server("64M") as server:
        assert not server.knit(piece("m", 200, 4_999))
        if is_restarted:
            server.restart()
        assert server.send("DELETE m", "LIST") == ["OK", []]
        assert server.knit(piece("m", 200, 1_000))


def check_longest_piece():
    with Server("128M") as server:
        assert server.knit(piece("m", 50, 19_999))
        replies = server.send("DELETE m", "NEW m 5", "CHART m", "COURSE m 20000")
        assert replies == ["OK", "OK", [], "ERR missing there's no pass at that step"]
        server.restart()
        assert server.send("INSPECT m") == [["loops 0 secure 0 live 0 undone 0"]]


def check_while_compacting():
    """The store compacts its log a little in each change, and a full server has no room to do that to cables."""
    with Server("20M") as server:
        assert server.knit(piece("small", 300, 3))
        names = fill(server, random.Random(0))
        with contextlib.suppress(ConnectionResetError):
            for _ in range(5_000):
                server.send("BREAK small 1", "MEND small")

        assert server.send(*(f"DELETE {name}" for name in names), "LIST") == ["OK"] * len(names) + [[]]


def check_any_machine(seed):
    """Each on a full server can be deleted, and leaves neither fabric nor memory behind."""
    rng = random.Random(seed)
    with Server("40M") as server:
        room = room_on(server)
        names = fill(server, rng, cable_rows=72)

        # Each has a turn at going first, while the server is still full.
        for name in names[seed:] + names[:seed]:
            print(f"seed {seed}: deleting {name}", flush=True)
            is_gone = rng.random() < 0.5 and crash_while_deleting(server, name, rng.uniform(0, 0.01))
            assert is_gone or server.send(f"DELETE {name}") == ["OK"]

        assert server.send("LIST") == [[]] and room_on(server) > room * 0.9
        for name in names:
            assert server.send(f"NEW {name} 5", f"CHART {name}") == ["OK", []]


check_piece_that_fills_memory(is_restarted=False)
check_piece_that_fills_memory(is_restarted=True)
check_longest_piece()
check_while_compacting()
for seed in range(5):
    check_any_machine(seed)
