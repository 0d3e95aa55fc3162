#!/usr/bin/env python3
"""Deletes machines on the built server, under a memory limit."""
from limited import Server, piece

for is_restarted in (False, True):
    with Server("64M") as server:
        assert not server.knit(piece("m", 200, 4_999))
        if is_restarted:
            server.restart()
        assert server.send("DELETE m", "LIST") == ["OK", []]
        assert server.knit(piece("m", 200, 1_000))

with Server("128M") as server:
    assert server.knit(piece("m", 50, 19_999))
    replies = server.send("DELETE m", "NEW m 5", "CHART m", "COURSE m 20000")
    assert replies == ["OK", "OK", [], "ERR missing there's no pass at that step"]
    server.restart()
    assert server.send("INSPECT m") == [["loops 0 secure 0 live 0 undone 0"]]
