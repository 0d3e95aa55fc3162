#!/usr/bin/env python3
"""Fetches small charts from the built server, under a memory limit."""
import random
import time

from pieces import crowded, fill, piece
from server import Server


def chart(server, words):
    began = time.monotonic()
    [lines] = server.send(f"CHART {words}")
    took = time.monotonic() - began
    assert isinstance(lines, list) and took < 3, f"CHART {words}: {str(lines)[:80]} after {took:.1f} s"
    return lines


def check_row_of_long_piece():
    with Server("64M") as server:
        assert server.knit(piece("c", 500, 19_001, "f1-4"))
        assert chart(server, "c 2 2") == ["oooo  2 > red", "1234  needles 1-4"]
        assert server.knit(["DROP c f2"])
        assert chart(server, "c 2 2")[0] == "o:oo  2 > red"


def check_row_of_full_machine():
    with Server("200M") as server:
        assert server.knit(piece("a", 500, 2_000))
        assert not all(server.knit(piece(name, 500, 2_000)) for name in "bc")
        assert chart(server, "a 2 2")[0] == "o" * 500 + "  2 > red"


def check_lowest_limit():
    with Server("16M") as server:
        assert server.knit(crowded("crowded")) and not server.knit(piece("filler", 200, 2_000))
        for start in range(1, 25):
            assert chart(server, f"crowded {start} {start + 9}")


def check_any_ten_steps(seed, memory, first_piece):
    """Those of any machine on a full server are charted just as they are with memory to spare."""
    rng = random.Random(seed)
    with Server(memory) as server:
        assert server.knit(first_piece)
        ranges = []
        for name in fill(server, rng):
            starts = [1, 7, 15] + [rng.randint(1, most) for most in (30, 100, 1_000, 20_000)]
            ranges += [f"{name} {start} {start + size - 1}" for start in starts for size in (1, 10)]

        charts = [chart(server, words) for words in ranges]
        server.memory = "1G"
        server.restart()
        assert [chart(server, words) for words in ranges] == charts


check_row_of_long_piece()
check_row_of_full_machine()
check_lowest_limit()
check_any_ten_steps(0, "24M", crowded("crowded"))
check_any_ten_steps(1, "44M", piece("longest", 50, 19_998) + ["DROP longest f1-25"])
