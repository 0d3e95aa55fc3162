#!/usr/bin/env python3
"""Inspects and charts the deepest ladders and the most that a machine can have, on the built server."""
import os
import select
import socket
import subprocess
import time

PORT = int(os.environ["PORT"])
ALL = "f1-500 b1-500"


def connect():
    return socket.create_connection(("127.0.0.1", PORT), timeout=60)


def ask(caller, line):
    caller.write(line + "\n")
    caller.flush()


def read_reply(caller):
    reply = caller.readline().rstrip("\n")
    assert reply.startswith("OK"), reply
    return reply


def read_listing(caller):
    return [caller.readline().rstrip("\n") for _ in range(int(read_reply(caller).split()[1]))]


def run(*lines):
    for line in lines:
        ask(client, line)
        read_reply(client)


def listing(line):
    """Returns the query's lines, and how many replies another caller got before they began."""
    began, served = time.monotonic(), 0
    ask(client, line)
    while not select.select([client_socket], [], [], 0)[0]:
        ask(other, "LIST")
        read_listing(other)
        served += 1

    lines = read_listing(client)
    took = time.monotonic() - began
    print(f"{line}: {took:.2f} s, with {served} replies to another caller", flush=True)
    assert took < 5
    return lines, served


command = [os.environ["PROGRAM"], "--listen", f"127.0.0.1:{PORT}"]
server = subprocess.Popen(command, stdout=subprocess.PIPE)
try:
    assert server.stdout.readline().startswith(b"listening")
    client_socket = connect()
    client, other = client_socket.makefile("rw"), connect().makefile("rw")

    # This takes all 20,000 steps, and nearly all of the million needles.
    run("NEW deep 50", "THREAD deep 1 red", "PASS deep right 1 tuck f1-50")
    run(*(f"PASS deep {'right' if row % 2 else 'left'} 1 knit f1-50" for row in range(19_996)))
    run("DROP deep f1-25", "FASTEN deep 1 f26-50")
    assert listing("INSPECT deep")[0] == ["loops 999850 secure 499925 live 0 undone 499925"] + [
        f"ladder step 19999 f{n} loops 19997 down-to-step 2" for n in range(1, 26)
    ]
    chart, served = listing("CHART deep")
    assert sum(row.count(":") for row in chart) == 499_925 and served > 2
    assert listing("CHART deep 2 2")[0][0] == ":" * 25 + "o" * 25 + "  2 > red"
    run("DELETE deep")

    run("NEW many 500", "THREAD many 1 red")
    for _ in range(499):
        run(f"PASS many right 1 tuck {ALL}", f"DROP many {ALL}")
    run(f"PASS many right 1 tuck {ALL}", f"FASTEN many 1 {ALL}")
    lines, served = listing("INSPECT many")
    assert lines[0] == "loops 500000 secure 1000 live 0 undone 499000" and served > 2
    assert len(lines) == 499_001 and lines[-1] == "ladder step 999 b500 loops 1 down-to-step 998"
    assert listing("CHART many")[0][0] == "*" * 500 + "  1001 fasten red front"
finally:
    server.kill()
