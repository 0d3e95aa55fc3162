#!/usr/bin/env python3
"""Sends the built server files as editors save them, and then closes the sending side."""
import os
import socket
import subprocess

PORT = int(os.environ["PORT"])
UNENDED = "ERR syntax the last line had no line ending, and wasn't run"


def send_file(contents):
    with socket.create_connection(("127.0.0.1", PORT), timeout=30) as client:
        client.sendall(contents)
        client.shutdown(socket.SHUT_WR)
        return client.makefile().read().splitlines()


def check_last_pass():
    replies = send_file(b"NEW n 20\nTHREAD n 1 moss\nPASS n right 1 tuck f1-4")
    assert replies == ["OK", "OK step 1", UNENDED], replies
    assert send_file(b"STATUS n\n")[1] == "step 1"


command = [os.environ["PROGRAM"], "--listen", f"127.0.0.1:{PORT}"]
server = subprocess.Popen(command, stdout=subprocess.PIPE)
try:
    assert server.stdout.readline().startswith(b"listening")
    check_last_pass()
finally:
    server.kill()
