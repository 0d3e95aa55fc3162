#!/usr/bin/env python3
"""Sends the built server files as editors save them, and then closes the sending side."""
import socket

from server import Server

UNENDED = "ERR syntax the last line had no line ending, and wasn't run"

LINES = ["# A b\u00e9ret", "CUT x 1", "", " \t", "  NEW x", " # Done", "quit ", "LIST"]
REPLIES = {
    "CUT x 1": "ERR missing there's no such machine",
    "NEW x": "ERR syntax expected NEW machine needles",
    "LIST": "OK 0",
}


def send_file(server, contents):
    with server.connect(timeout=30) as caller:
        caller.socket.sendall(contents)
        caller.socket.shutdown(socket.SHUT_WR)
        return caller.read_until_closed()


def check_last_pass(server):
    replies = send_file(server, b"NEW n 20\nTHREAD n 1 moss\nPASS n right 1 tuck f1-4")
    assert replies == ["OK", "OK step 1", UNENDED], replies
    assert send_file(server, b"STATUS n\n")[1] == "step 1"


def expected_replies(text):
    *ended, last = [line.strip() for line in text.split("\n")]
    ran = ended[:ended.index("quit")] if "quit" in ended else ended
    replies = [REPLIES[line] for line in ran if line in REPLIES]
    is_silent = "quit" in ended or last in ("", "quit") or last.startswith("#")
    return replies if is_silent else replies + [UNENDED]


def check_every_cut(server):
    """However a file is saved, and wherever it ends, each request gets one reply."""
    for encoding in ("utf-8", "utf-8-sig"):
        for ending in ("\n", "\r\n"):
            for first in range(len(LINES)):
                whole = ending.join(LINES[first:] + [""])
                for size in range(len(whole) + 1):
                    contents = whole[:size].encode(encoding)
                    replies = send_file(server, contents)
                    assert replies == expected_replies(whole[:size]), (contents, replies)


def check_odd_starts(server):
    longest = b"CUT x 1".ljust(16384)
    assert send_file(server, longest.decode().encode("utf-8-sig") + b"\n") == [REPLIES["CUT x 1"]]
    assert send_file(server, b"\xef\xbb") == [UNENDED]

    # A web page can make a browser send this, and it's closed without a word.
    assert send_file(server, b"POST / HTTP/1.1\r\nHost: x\r\n\r\nNEW web 5\n") == []


with Server() as server:
    check_every_cut(server)
    check_odd_starts(server)
    check_last_pass(server)
