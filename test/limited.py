"""The built server under a memory limit, and pieces to fill it with. Other scripts import this."""
import os
import socket
import subprocess
import tempfile

PORT = int(os.environ["PORT"])
QUERIES = ("LIST", "STATUS", "NEEDLES", "COURSE", "CHART", "INSPECT")


class Server:
    """Begins with an empty data folder."""

    def __init__(self, memory):
        self.memory, self.folder = memory, tempfile.TemporaryDirectory(dir=".")

    def __enter__(self):
        self.start()
        return self

    def __exit__(self, *_):
        self.kill()
        self.folder.cleanup()

    def start(self):
        command = [os.environ["PROGRAM"], "--listen", f"127.0.0.1:{PORT}"]
        settings = {**os.environ, "STET_MEMORY": self.memory}
        self.process = subprocess.Popen(command, stdout=subprocess.PIPE, env=settings, cwd=self.folder.name)
        assert self.process.stdout.readline().startswith(b"listening")

    def kill(self):
        self.process.kill()
        self.process.wait()

    def restart(self):
        self.kill()
        self.start()

    def connect(self):
        return socket.create_connection(("127.0.0.1", PORT), timeout=60)

    def send(self, *lines):
        """Returns the replies on a new connection, through any ERR down. A query's is a list of lines."""
        replies = []
        with self.connect() as connection, connection.makefile("rw") as client:
            for line in lines:
                client.write(line + "\n")
                client.flush()
                reply = client.readline().rstrip("\n")
                if line.startswith(QUERIES) and reply.startswith("OK"):
                    replies.append([client.readline().rstrip("\n") for _ in range(int(reply[3:]))])
                else:
                    replies.append(reply)
                if reply.startswith("ERR down"):
                    break
        return replies

    def knit(self, lines):
        """Returns whether there was room for every line. None may be refused for another reason."""
        *earlier, last = self.send(*lines)
        assert all(reply.startswith("OK") for reply in earlier)
        assert last.startswith(("OK", "BROKE", "ERR down")), last
        return not last.startswith("ERR")


def piece(name, width, rows, needles=None):
    needles = needles or f"f1-{width}"
    start = [f"NEW {name} {width}", f"THREAD {name} 1 red 8", f"PASS {name} right 1 tuck {needles}"]
    return start + [f"PASS {name} {'right' if row % 2 else 'left'} 1 knit {needles}" for row in range(rows - 1)]
