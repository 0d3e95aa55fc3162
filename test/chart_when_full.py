#!/usr/bin/env python3
"""Fetches small charts from the built server, under a memory limit."""
import random
import time

from pieces import fill, piece
from server import Server


def chart(server, words):
    began = time.monotonic()
    [lines] = server.send(f"CHART {words}")
    took = time.monotonic() - began
    assert isinstance(lines, list) and took < 3, f"CHART {words}: {str(lines)[:80]} after {took:.1f} s"
    return lines


with Server("64M") as server:
    assert server.knit(piece("c", 500, 19_001, "f1-4"))
    assert chart(server, "c 2 2") == ["oooo  2 > red", "1234  needles 1-4"]
    assert server.knit(["DROP c f2"])
    assert chart(server, "c 2 2")[0] == "o:oo  2 > red"

with Server("200M") as server:
    assert server.knit(piece("a", 500, 2_000))
    assert not all(server.knit(piece(name, 500, 2_000)) for name in "bc")
    assert chart(server, "a 2 2")[0] == "o" * 500 + "  2 > red"


def crowded(name):
    """Its charts have the most to work out: four loops on every needle, decreases, and ladders."""
    both = "f1-500 b1-500"
    lines = piece(name, 500, 2, both)
    works = [f"tuck {both}"] * 3 + [f"knit {both}"] * 10 + ["knit f1-500 tuck b1-500"] * 4
    for row, work in enumerate(works):
        if "tuck b" in work:
            lines.append(f"TRANSFER {name} b1-500")
        lines.append(f"PASS {name} {'left' if row % 2 else 'right'} 1 {work}")
    return lines + [f"DROP {name} {both}"]


# This is the lowest limit that there can be.
with Server("16M") as server:
    assert server.knit(crowded("crowded")) and not server.knit(piece("filler", 200, 2_000))
    for start in range(1, 25):
        assert chart(server, f"crowded {start} {start + 9}")

longest = piece("longest", 50, 19_998) + ["DROP longest f1-25"]

# Any ten steps of any machine on a full server are charted just as they are with memory to spare.
for seed, memory, first in [(0, "24M", crowded("crowded")), (1, "44M", longest)]:
    rng = random.Random(seed)
    with Server(memory) as server:
        assert server.knit(first)
        ranges = []
        for name in fill(server, rng):
            starts = [1, 7, 15] + [rng.randint(1, most) for most in (30, 100, 1_000, 20_000)]
            ranges += [f"{name} {start} {start + size - 1}" for start in starts for size in (1, 10)]

        charts = [chart(server, words) for words in ranges]
        server.memory = "1G"
        server.restart()
        assert [chart(server, words) for words in ranges] == charts
