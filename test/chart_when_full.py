#!/usr/bin/env python3
"""Fetches small charts from the built server, under a memory limit."""
import time

from limited import Server, piece


def chart(server, words):
    began = time.monotonic()
    [lines] = server.send(f"CHART {words}")
    took = time.monotonic() - began
    assert isinstance(lines, list) and took < 3, f"CHART {words}: {str(lines)[:80]} after {took:.1f} s"
    return lines


with Server("64M") as server:
    assert server.knit(piece("c", 500, 19_001, "f1-4"))
    assert chart(server, "c 2 2") == ["oooo  2 > red", "1234  needles 1-4"]
    assert server.knit(["DROP c f2"])
    assert chart(server, "c 2 2")[0] == "o:oo  2 > red"

with Server("200M") as server:
    assert server.knit(piece("a", 500, 2_000))
    assert not all(server.knit(piece(name, 500, 2_000)) for name in "bc")
    assert chart(server, "a 2 2")[0] == "o" * 500 + "  2 > red"
