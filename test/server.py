"""Starts the built server, and talks to it. The Python scripts import this."""
import os
import select
import socket
import subprocess
import tempfile

PORT = int(os.environ["PORT"])
QUERIES = ("LIST", "STATUS", "NEEDLES", "COURSE", "CHART", "INSPECT")


class Server:
    """Begins with an empty data folder. `memory` is its limit, such as "64M"."""

    def __init__(self, memory=None):
        self.memory, self.folder = memory, tempfile.TemporaryDirectory(dir=".")

    def __enter__(self):
        self.start()
        return self

    def __exit__(self, *_):
        self.kill()
        self.folder.cleanup()

    def start(self):
        command = [os.environ["PROGRAM"], "--listen", f"127.0.0.1:{PORT}"]
        settings = {**os.environ, "STET_MEMORY": self.memory} if self.memory else None
        self.process = subprocess.Popen(command, stdout=subprocess.PIPE, env=settings, cwd=self.folder.name)
        assert self.process.stdout.readline().startswith(b"listening")

    def kill(self):
        self.process.kill()
        self.process.wait()

    def restart(self):
        self.kill()
        self.start()

    def shut_down(self):
        self.process.terminate()
        assert self.process.wait(timeout=30) == 0

    def connect(self, timeout=60):
        return Caller(socket.create_connection(("127.0.0.1", PORT), timeout))

    def send(self, *lines):
        """Returns the replies on a new connection, through any ERR down."""
        replies = []
        with self.connect() as caller:
            for line in lines:
                replies.append(reply := caller.ask(line))
                if isinstance(reply, str) and reply.startswith("ERR down"):
                    break
        return replies

    def knit(self, lines):
        """Returns whether there was room for every line. None may be refused for another reason."""
        *earlier, last = self.send(*lines)
        assert all(reply.startswith("OK") for reply in earlier)
        assert last.startswith(("OK", "BROKE", "ERR down")), last
        return not last.startswith("ERR")


class Caller:
    """One connection."""

    def __init__(self, connection):
        self.socket, self.replies = connection, connection.makefile()

    def __enter__(self):
        return self

    def __exit__(self, *_):
        self.replies.close()
        self.socket.close()

    def write(self, *lines):
        self.socket.sendall("".join(f"{line}\n" for line in lines).encode())

    def has_reply(self):
        return bool(select.select([self.socket], [], [], 0)[0])

    def read_reply(self, line):
        """Returns the reply to that line. If it's a query's listing, that's a list of its lines."""
        reply = self.replies.readline().rstrip("\n")
        if line.startswith(QUERIES) and reply.startswith("OK"):
            return [self.replies.readline().rstrip("\n") for _ in range(int(reply[3:]))]
        return reply

    def read_until_closed(self):
        return self.replies.read().splitlines()

    def ask(self, line):
        self.write(line)
        return self.read_reply(line)

    def run(self, *lines):
        """Each command has to be accepted."""
        for line in lines:
            reply = self.ask(line)
            assert reply.startswith("OK"), f"{line[:60]}: {reply}"

    def listing(self, query):
        """The query has to be answered."""
        lines = self.ask(query)
        assert isinstance(lines, list), f"{query}: {lines}"
        return lines
