#!/usr/bin/env python3
# Runs the built tool, $PROGRAM, against a server on a real socket and a real clock. The server reads
# the forms with Python's own parser.
import email
import http.server
import json
import math
import os
import pathlib
import resource
import shutil
import subprocess
import threading
import time

FILE_LIMIT, BYTE_LIMIT, WINDOW = 2000, 1 << 32, 1
HUGE = 1 << 30


class Archive(http.server.BaseHTTPRequestHandler):
    protocol_version = "HTTP/1.1"
    files_left = bytes_left = resets_at = quiet_until = refusals = 0
    stored, uploads, broken_rules = [], [], []

    def do_HEAD(self):
        self.begin()
        if self.path == "/eject":  # The folder has been listed by now.
            for path in pathlib.Path("card").glob("*.tif"):
                path.unlink()
        if time.monotonic() >= Archive.resets_at:
            Archive.files_left, Archive.bytes_left = FILE_LIMIT, BYTE_LIMIT
            Archive.resets_at = time.monotonic() + WINDOW
        self.reply(200)

    def do_POST(self):
        self.begin()
        size = int(self.headers["Content-Length"])
        if self.path == "/small":  # Like a proxy, this answers without reading the body.
            self.close_connection = True
            return self.reply(413, b"too large")

        parts = self.read_parts(size)
        Archive.uploads.append([name for name, _ in parts])
        if len(parts) > Archive.files_left or size > Archive.bytes_left:
            Archive.broken_rules.append("over the burst")
        if Archive.refusals > 0:
            Archive.refusals -= 1
            Archive.quiet_until = time.monotonic() + 2
            return self.reply(429, retry_after=2)

        Archive.files_left -= len(parts)
        Archive.bytes_left -= size
        if any(contents == b"bad" for _, contents in parts):
            return self.reply(422, b"not a scan")
        Archive.stored += parts
        self.reply(201)

    def begin(self):
        if time.monotonic() < Archive.quiet_until:
            Archive.broken_rules.append("before the reset")

    # The huge file is all zeros, which are counted and not kept.
    def read_parts(self, size):
        if size < HUGE:
            body = self.rfile.read(size)
        else:
            pieces = (self.rfile.read(min(1 << 20, size - at)) for at in range(0, size, 1 << 20))
            body = b"".join(piece.replace(b"\0", b"") if piece != bytes(len(piece)) else b"" for piece in pieces)
            assert size - len(body) == HUGE
        form = email.message_from_bytes(f"Content-Type: {self.headers['Content-Type']}\r\n\r\n".encode() + body)
        return [(part.get_filename(), part.get_payload(decode=True)) for part in form.get_payload()]

    def reply(self, status, body=b"", retry_after=None):
        self.send_response(status)
        self.send_header("Quota-Files-Remaining", Archive.files_left)
        self.send_header("Quota-Files-Limit", FILE_LIMIT)
        self.send_header("Quota-Bytes-Remaining", Archive.bytes_left)
        self.send_header("Quota-Bytes-Limit", BYTE_LIMIT)
        self.send_header("Quota-Reset", max(math.ceil(Archive.resets_at - time.monotonic()), 0))
        if retry_after:
            self.send_header("Retry-After", retry_after)
        self.send_header("Content-Length", len(body))
        self.end_headers()
        self.wfile.write(body)

    def log_message(self, *_):
        pass


server = http.server.ThreadingHTTPServer(("127.0.0.1", int(os.environ["PORT"])), Archive)
threading.Thread(target=server.serve_forever, daemon=True).start()


def upload(folder, path, *options):
    url = f"http://127.0.0.1:{server.server_port}{path}"
    run = subprocess.run([os.environ["PROGRAM"], folder, url, *options], capture_output=True, text=True, timeout=120)
    assert not Archive.broken_rules, Archive.broken_rules
    return run.returncode, run.stdout


def expect(actual, expected):
    assert actual == expected, f"expected {str(expected)[:500]}, but got {str(actual)[:500]}"


# A file of 1 GiB is streamed. This comes first, because a child's peak memory includes its parent's.
os.mkdir("video")
with open("video/huge", "wb") as huge:
    huge.truncate(HUGE)
expect(upload("video", "/in"), (0, "1 sent, 0 skipped, 0 failed\n"))

# So it is when its time has changed, and it's compared with what was sent.
os.utime("video/huge", (5, 5))
expect(upload("video", "/in"), (0, "0 sent, 1 skipped, 0 failed\n"))
assert resource.getrusage(resource.RUSAGE_CHILDREN).ru_maxrss < 200 * 1024

# A server's early answer is heard, even though it stops reading.
expect(upload("video", "/small", "--log", "small.log"), (1, "failed huge: HTTP 413: too large\n0 sent, 0 skipped, 1 failed\n"))

# If all of a large batch vanishes, the memory that it takes isn't the square of its size.
os.mkdir("card")
for i in range(FILE_LIMIT):
    pathlib.Path("card", f"{i:0200}.tif").touch()
time.sleep(WINDOW)  # The batch gets a full burst.
code, summary = upload("card", "/eject", "--batch", str(FILE_LIMIT))
expect((code, summary.splitlines()[-1]), (1, f"0 sent, 0 skipped, {FILE_LIMIT} failed"))
assert resource.getrusage(resource.RUSAGE_CHILDREN).ru_maxrss < 200 * 1024

# Thousands of files take several bursts, and meet a refusal and a rejection.
Archive.stored, Archive.uploads, Archive.refusals = [], [], 1
files = {f"box {i // 100:02}/{i:04}.tif": os.urandom(i % 700) + b"\r\n--" for i in range(5000)}
for name, contents in {**files, "notes": b"bad"}.items():
    path = pathlib.Path("scans", name)
    path.parent.mkdir(parents=True, exist_ok=True)
    path.write_bytes(contents)

failure = "failed notes: HTTP 422: not a scan\n"
expect(upload("scans", "/in", "--batch", "100"), (1, failure + "5000 sent, 0 skipped, 1 failed\n"))
expect(upload("scans", "/in"), (1, failure + "0 sent, 5000 skipped, 1 failed\n"))
expect(Archive.stored, list(files.items()))

records = [json.loads(line) for line in open("scans/.upload-log.jsonl")][1:]
expect([[file["name"] for file in record["files"]] for record in records if record["type"] == "request"], Archive.uploads)

# In a copy of the folder, every time differs, and only the file whose last byte does has changed.
shutil.copytree("scans", "copy", copy_function=shutil.copyfile)
edited = "box 49/4999.tif"
pathlib.Path("copy", edited).write_bytes(files[edited][:-1] + b"!")
failure = f"failed {edited}: it has changed since it was accepted\n" + failure
expect(upload("copy", "/in"), (1, failure + "0 sent, 4999 skipped, 2 failed\n"))
expect(Archive.stored, list(files.items()))

# Junk in every box is left out and the batches stay full, and the next run has patterns of its own.
Archive.stored, Archive.uploads = [], []
for name in files:
    pathlib.Path("scans", name + ".tmp").touch()
for box in pathlib.Path("scans").glob("box *"):
    (box / "Icon\r").touch()
shutil.copytree("copy", "scans/.Trashes")
time.sleep(WINDOW)  # What the earlier runs left of a burst would cut a batch short.
junk = ["--log", "junk.log", "--batch", "100", "--exclude", "Icon?", "--exclude", ".Trashes", "--exclude", "notes"]
expect(upload("scans", "/in", *junk, "--exclude", "*.tmp"), (0, "5000 sent, 0 skipped, 0 failed, 5052 excluded\n"))
expect(Archive.stored, list(files.items()))
expect([len(names) for names in Archive.uploads], [100] * 50)
expect(upload("scans", "/in", *junk, "--exclude", "box ?1"), (0, "4500 sent, 4500 skipped, 0 failed, 52 excluded\n"))
