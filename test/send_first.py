#!/usr/bin/env python3
"""Sends the built server all of a very long pattern before reading a reply, as the README does.

Then kills the server, and sends the pattern again with one more step.
"""
from server import Server

# It names a million needles, one at a time, and asks what each pass did.
needles = [f"{bed}{number}" for bed in "fb" for number in range(1, 501)]
pattern = ["NEW wide 500", "AT 1 THREAD wide 1 red"]
for step in range(2, 1002):
    action = "tuck" if step == 2 else "knit"
    work = " ".join(f"{action} {needle}" for needle in needles)
    pattern += [f"AT {step} PASS wide {'left' if step % 2 else 'right'} 1 {work}", f"COURSE wide {step}"]


def replies_to(server, lines):
    with server.connect(timeout=45) as caller:
        caller.write(*lines, "QUIT")
        return caller.read_until_closed()


def check_first_sending(server):
    replies = replies_to(server, pattern)
    expected = ["OK", "OK step 1"]
    for step in range(2, 1002):
        expected += [f"OK step {step} empty-passes 0", "OK 1001"]
    assert [line for line in replies if line.startswith(("OK", "ERR"))] == expected
    assert len(replies) == len(expected) + 1000 * 1001


def check_second_sending(server):
    replies = replies_to(server, pattern + ["AT 1002 CUT wide 1"])
    refusals = [line for line in replies if line.startswith("ERR")]
    assert refusals == ["ERR exists a machine already has that name"] + ["ERR place the next step is 1002"] * 1001
    assert replies[-1] == "OK step 1002"


with Server() as server:
    check_first_sending(server)
    server.restart()
    check_second_sending(server)
