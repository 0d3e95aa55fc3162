#!/usr/bin/env python3
"""Fills a machine's quotas on the built server, kills the server, and reads everything back."""
import contextlib
import time

from server import Server


@contextlib.contextmanager
def timed(what):
    began = time.monotonic()
    yield
    print(f"{what}: {time.monotonic() - began:.2f} s", flush=True)


def check_million_stitches(server):
    with timed("a million stitches"), server.connect() as caller:
        caller.run("NEW wide 500", "THREAD wide 1 red")
        caller.run("PASS wide right 1 " + " ".join(f"tuck {bed}{n}" for bed in "fb" for n in range(1, 501)))
        caller.run(*(f"PASS wide {'right' if row % 2 else 'left'} 1 knit f1-500 b1-500" for row in range(999)))
        assert caller.ask("PASS wide right 1 knit f1").startswith("ERR full")
        assert caller.ask("RACK wide 8").startswith("ERR stretch")

    with timed("their chart"), server.connect() as caller:
        chart = caller.listing("CHART wide")
        assert len(chart) == 2001 and chart[0] == "|" * 500 + "  1001 < red front"
        assert len(caller.listing("NEEDLES wide")) == 1000 and len(caller.listing("COURSE wide 1001")) == 1001

    with timed("a restart"):
        server.restart()

    with server.connect() as caller:
        assert caller.listing("CHART wide") == chart
        assert "loops 1000000 on-needles 1000 held 999000 dropped 0" in caller.listing("STATUS wide")
        caller.run("DELETE wide")


def check_every_widening(caller):
    """This takes all 20,000 steps, and every widening that a machine can have."""
    queries = ["NEEDLES long", "COURSE long 19501", "CHART long", "INSPECT long"]
    with timed("a long, narrow piece"):
        caller.run("NEW long 1", "THREAD long 1 red", "PASS long right 1 tuck f1")
        caller.run(*(f"PASS long {'right' if row % 2 else 'left'} 1 knit f1" for row in range(19_499)))
        fabric = [caller.listing(query) for query in queries]

    with timed("its widenings"):
        caller.run(*(f"WIDEN long {width}" for width in range(2, 501)))
        assert caller.listing("STATUS long")[:2] == ["step 20000", "needles 500"]
        assert [caller.listing(query) for query in queries] == fabric

    caller.run("DELETE long")


with Server() as server:
    check_million_stitches(server)
    with server.connect() as caller:
        check_every_widening(caller)
        assert caller.listing("LIST") == []
        server.shut_down()
