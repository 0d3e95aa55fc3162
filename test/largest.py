#!/usr/bin/env python3
"""Fills a machine's quotas on the built server, kills the server, and reads everything back."""
import os
import socket
import subprocess
import time

PORT = int(os.environ["PORT"])


def start():
    command = [os.environ["PROGRAM"], "--listen", f"127.0.0.1:{PORT}"]
    server = subprocess.Popen(command, stdout=subprocess.PIPE)
    assert server.stdout.readline().startswith(b"listening")
    return server, socket.create_connection(("127.0.0.1", PORT), timeout=60).makefile("rw")


def send(line):
    client.write(line + "\n")
    client.flush()
    return client.readline().rstrip("\n")


def run(line):
    reply = send(line)
    assert reply.startswith("OK"), f"{line[:60]}: {reply}"
    return reply


def listing(line):
    return [client.readline().rstrip("\n") for _ in range(int(run(line).split()[1]))]


def report(what):
    global since
    print(f"{what}: {time.monotonic() - since:.2f} s", flush=True)
    since = time.monotonic()


since = time.monotonic()
server, client = start()
try:
    run("NEW wide 500")
    run("THREAD wide 1 red")
    run("PASS wide right 1 " + " ".join(f"tuck {bed}{n}" for bed in "fb" for n in range(1, 501)))
    for row in range(999):
        run(f"PASS wide {'right' if row % 2 else 'left'} 1 knit f1-500 b1-500")
    assert send("PASS wide right 1 knit f1").startswith("ERR full")
    assert send("RACK wide 8").startswith("ERR stretch")
    report("a million stitches")

    chart = listing("CHART wide")
    assert len(chart) == 2001 and chart[0] == "|" * 500 + "  1001 < red front"
    assert len(listing("NEEDLES wide")) == 1000 and len(listing("COURSE wide 1001")) == 1001
    report("their chart")

    server.kill()
    server.wait()
    server, client = start()
    assert listing("CHART wide") == chart
    assert "loops 1000000 on-needles 1000 held 999000 dropped 0" in listing("STATUS wide")
    report("a restart")

    run("DELETE wide")

    # This takes all 20,000 steps, and every widening that a machine can have.
    run("NEW long 1")
    run("THREAD long 1 red")
    run("PASS long right 1 tuck f1")
    for row in range(19_499):
        run(f"PASS long {'right' if row % 2 else 'left'} 1 knit f1")
    queries = ["NEEDLES long", "COURSE long 19501", "CHART long", "INSPECT long"]
    fabric = [listing(query) for query in queries]
    report("a long, narrow piece")

    for width in range(2, 501):
        run(f"WIDEN long {width}")
    assert listing("STATUS long")[:2] == ["step 20000", "needles 500"]
    assert [listing(query) for query in queries] == fabric
    report("its widenings")

    run("DELETE long")
    assert listing("LIST") == []
    server.terminate()
    assert server.wait(timeout=30) == 0
finally:
    server.kill()
