#!/usr/bin/env python3
# Runs the built tool, $PROGRAM, against servers that answer an upload at once, and hang up with its
# body unread. Whether a reply is early depends on the system's buffers, so this takes a real socket.
import hashlib
import http.server
import json
import os
import pathlib
import subprocess
import threading
import time

MIB = 1 << 20


# It stores a key's first upload and loses the reply. Each path then treats the repeats its own way.
class Archive(http.server.BaseHTTPRequestHandler):
    protocol_version = "HTTP/1.1"
    calls, keys, stored_parts = 0, [], 0

    def do_HEAD(self):
        self.reply(200)

    def do_POST(self):
        self.close_connection = True
        is_repeat = self.headers["Idempotency-Key"] in Archive.keys
        Archive.keys.append(self.headers["Idempotency-Key"])
        assert len(self.headers.get_all("Content-Type")) == 1
        size = int(self.headers["Content-Length"])
        if not is_repeat and self.path != "/never-reads":
            Archive.stored_parts += self.rfile.read(size).count(b'filename="')
            return

        if self.path == "/slow":
            for at in range(0, size, MIB):
                self.rfile.read(min(MIB, size - at))
                time.sleep(0.2)
        self.reply(429 if self.path == "/busy" and len(Archive.keys) == 3 else 201)

    def reply(self, status):
        Archive.calls += 1
        self.send_response(status)
        if status == 429:
            self.send_header("Retry-After", 1)
        self.send_header("Quota-Files-Remaining", 100)
        self.send_header("Quota-Files-Limit", 100)
        self.send_header("Quota-Reset", 1)
        self.send_header("Content-Length", 0)
        self.end_headers()

    def log_message(self, *_):
        pass


server = http.server.ThreadingHTTPServer(("127.0.0.1", int(os.environ["PORT"])), Archive)
threading.Thread(target=server.serve_forever, daemon=True).start()


# Returns the exit code and the summary's last line.
def upload(folder, path, *options):
    Archive.calls, Archive.stored_parts = 0, 0
    url = f"http://127.0.0.1:{server.server_port}{path}"
    command = [os.environ["PROGRAM"], folder, url, "--log", f"{folder}-{path[1:]}.log", *options]
    run = subprocess.run(command, capture_output=True, text=True, timeout=120)
    return run.returncode, run.stdout.splitlines()[-1]


def expect(actual, expected):
    assert actual == expected, f"expected {str(expected)[:500]}, but got {str(actual)[:500]}"


# Returns each file's SHA-256, by name.
def fill(folder, sizes):
    os.mkdir(folder)
    files = {f"{i:02}.tif": os.urandom(size) for i, size in enumerate(sizes)}
    for name, contents in files.items():
        pathlib.Path(folder, name).write_bytes(contents)
    return {name: hashlib.sha256(contents).hexdigest() for name, contents in files.items()}


def last_record(log):
    return json.loads(pathlib.Path(log).read_text().splitlines()[-1])


# An early success to a repeat is an acceptance like any other.
digests = fill("scans", [MIB] * 20)
expect(upload("scans", "/in", "--tries", "2"), (0, "20 sent, 0 skipped, 0 failed"))
expect((len(set(Archive.keys)), Archive.stored_parts), (1, 20))
expect(last_record("scans-in.log")["sha256"], digests)
for name in digests:
    os.utime(f"scans/{name}", (5, 5))
expect((upload("scans", "/in"), Archive.calls), ((0, "0 sent, 20 skipped, 0 failed"), 0))

# So it is in a later run, and for the largest request.
digests = fill("video", [32 * MIB] * 2)
expect(upload("video", "/in", "--tries", "1"), (1, "0 sent, 0 skipped, 2 failed"))
expect((upload("video", "/in", "--tries", "1"), Archive.stored_parts), ((0, "2 sent, 0 skipped, 0 failed"), 0))
expect(last_record("video-in.log")["sha256"], digests)

# A larger one stays in doubt.
fill("film", [64 * MIB + 1])
expect(upload("film", "/in", "--tries", "2"), (1, "0 sent, 0 skipped, 1 failed"))

# A server that never read the first try doesn't have the files, whatever it says.
Archive.keys = []
for _ in range(2):
    expect(upload("scans", "/never-reads", "--tries", "3"), (1, "0 sent, 0 skipped, 20 failed"))
expect(Archive.keys, Archive.keys[:1] * 6)

# A repeat may take longer than --timeout, so long as the server isn't silent for that long.
Archive.keys = []
expect(upload("scans", "/slow", "--tries", "2", "--timeout", "3s"), (0, "20 sent, 0 skipped, 0 failed"))
expect(len(Archive.keys), 2)

# A try from memory that's refused is made from memory again, and uses no try.
Archive.keys = []
expect(upload("scans", "/busy", "--tries", "2"), (0, "20 sent, 0 skipped, 0 failed"))
expect(Archive.keys, Archive.keys[:1] * 4)
