#!/usr/bin/env python3
"""Inspects and charts the deepest ladders and the most that a machine can have, on the built server."""
import time

from server import Server

ALL = "f1-500 b1-500"


def listing(caller, other, query):
    """Returns the query's lines, and how many replies the other caller got before they began."""
    began, served = time.monotonic(), 0
    caller.write(query)
    while not caller.has_reply():
        other.listing("LIST")
        served += 1

    lines = caller.read_reply(query)
    took = time.monotonic() - began
    print(f"{query}: {took:.2f} s, with {served} replies to another caller", flush=True)
    assert isinstance(lines, list) and took < 5, str(lines)[:80]
    return lines, served


def check_deepest_ladders(caller, other):
    """This takes all 20,000 steps, and nearly all of the million needles."""
    caller.run("NEW deep 50", "THREAD deep 1 red", "PASS deep right 1 tuck f1-50")
    caller.run(*(f"PASS deep {'right' if row % 2 else 'left'} 1 knit f1-50" for row in range(19_996)))
    caller.run("DROP deep f1-25", "FASTEN deep 1 f26-50")
    assert listing(caller, other, "INSPECT deep")[0] == ["loops 999850 secure 499925 live 0 undone 499925"] + [
        f"ladder step 19999 f{n} loops 19997 down-to-step 2" for n in range(1, 26)
    ]
    chart, served = listing(caller, other, "CHART deep")
    assert sum(row.count(":") for row in chart) == 499_925 and served > 2
    assert listing(caller, other, "CHART deep 2 2")[0][0] == ":" * 25 + "o" * 25 + "  2 > red"
    caller.run("DELETE deep")


def check_most_ladders(caller, other):
    caller.run("NEW many 500", "THREAD many 1 red")
    for _ in range(499):
        caller.run(f"PASS many right 1 tuck {ALL}", f"DROP many {ALL}")
    caller.run(f"PASS many right 1 tuck {ALL}", f"FASTEN many 1 {ALL}")
    lines, served = listing(caller, other, "INSPECT many")
    assert lines[0] == "loops 500000 secure 1000 live 0 undone 499000" and served > 2
    assert len(lines) == 499_001 and lines[-1] == "ladder step 999 b500 loops 1 down-to-step 998"
    assert listing(caller, other, "CHART many")[0][0] == "*" * 500 + "  1001 fasten red front"


with Server() as server, server.connect() as caller, server.connect() as other:
    check_deepest_ladders(caller, other)
    check_most_ladders(caller, other)
