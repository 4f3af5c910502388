#!/usr/bin/env python3
# Runs the built tool, $PROGRAM, with a token and a profile, against a server on a real socket and a
# real clock that counts every request.
import email
import http.server
import json
import math
import os
import pathlib
import subprocess
import threading
import time

PROFILE = {
    "field": "upload",
    "ask": "/limits?for=uploads",
    "requests": ["X-RateLimit-Remaining", "X-RateLimit-Limit"],
    "reset": "X-RateLimit-Reset",
}


class Archive(http.server.BaseHTTPRequestHandler):
    protocol_version = "HTTP/1.1"
    limit, window, left, resets_at = 3, 2, 0, 0
    token, after_upload = "s3cret", None
    calls, broken_rules = [], []

    def do_GET(self):
        if self.admits(self.path):
            self.reply(200, b"{}")

    def do_POST(self):
        body = self.rfile.read(int(self.headers["Content-Length"]))
        form = email.message_from_bytes(f"Content-Type: {self.headers['Content-Type']}\r\n\r\n".encode() + body)
        parts = form.get_payload()
        if any(part.get_param("name", header="Content-Disposition") != "upload" for part in parts):
            Archive.broken_rules.append("another field")
        if self.admits(" ".join(part.get_filename() for part in parts)):
            if Archive.after_upload:
                Archive.after_upload()
            self.reply(201)

    def admits(self, call):
        if time.time() >= Archive.resets_at:
            Archive.left, Archive.resets_at = Archive.limit, math.ceil(time.time() + Archive.window)
        if Archive.left == 0:
            Archive.broken_rules.append("no request was left")
        Archive.left = max(Archive.left - 1, 0)

        given = self.headers["Authorization"]
        is_admitted = given == f"Bearer {Archive.token}"
        Archive.calls.append(call if is_admitted else 401)
        if not is_admitted:
            self.reply(401, f"{given} has expired".encode())
        return is_admitted

    def reply(self, status, body=b""):
        self.send_response(status)
        self.send_header("x-ratelimit-remaining", Archive.left)
        self.send_header("x-ratelimit-limit", Archive.limit)
        self.send_header("x-ratelimit-reset", Archive.resets_at)
        self.send_header("Content-Length", len(body))
        self.end_headers()
        self.wfile.write(body)

    def log_message(self, *_):
        pass


server = http.server.ThreadingHTTPServer(("127.0.0.1", int(os.environ["PORT"])), Archive)
threading.Thread(target=server.serve_forever, daemon=True).start()


# Returns the run's output, and the calls that the server saw.
def upload(folder, token_file, batch):
    Archive.calls = []
    url = f"http://localhost:{server.server_port}/in?team=7"
    options = ["--token-file", token_file, "--profile", "profile.json", "--batch", str(batch)]
    run = subprocess.run([os.environ["PROGRAM"], folder, url, *options], capture_output=True, text=True, timeout=120)
    assert not Archive.broken_rules, Archive.broken_rules
    written = run.stdout + run.stderr + pathlib.Path(folder, ".upload-log.jsonl").read_text()
    assert "s3cret" not in written, written
    return run.stdout, Archive.calls


def expect(actual, expected):
    assert actual == expected, f"expected {str(expected)[:500]}, but got {str(actual)[:500]}"


def write(path, text):
    pathlib.Path(path).parent.mkdir(parents=True, exist_ok=True)
    pathlib.Path(path).write_text(text)


write("profile.json", json.dumps(PROFILE))
ask = PROFILE["ask"]

# The first run ends with no request left, so the second waits, and then has to wait again.
write("card/token.txt", "s3cret\n")
for name in "ab":
    write(f"card/{name}", name)
expect(upload("card", "card/token.txt", 1), ("2 sent, 0 skipped, 0 failed\n", [ask, "a", "b"]))
for name in "cde":
    write(f"card/{name}", name)
expect(upload("card", "card/token.txt", 1), ("3 sent, 2 skipped, 0 failed\n", [ask, "c", "d", ask, "e"]))


# The token is renewed after each upload, by a rename over its file, or over a link to it.
def renew(path, is_link):
    Archive.token += "+"
    if is_link:
        write(f"secrets/{len(Archive.token)}", Archive.token)
        os.symlink(os.path.abspath(f"secrets/{len(Archive.token)}"), "next")
    else:
        write("next", Archive.token)
    os.rename("next", path)


Archive.limit, Archive.resets_at = 1000, 0
for folder, path, is_link in [("one", "one/key", False), ("two", "key", False), ("three", "three/key", True), ("four", "link", True)]:
    for name in "ab":
        write(f"{folder}/{name}", name)
    renew(path, is_link)
    Archive.after_upload = lambda: renew(path, is_link)
    expect(upload(folder, path, 1), ("2 sent, 0 skipped, 0 failed\n", [ask, "a", 401, "b"]))

# Thousands of files take several bursts, with a token of the largest size.
Archive.limit, Archive.window, Archive.resets_at, Archive.after_upload = 20, 1, 0, None
Archive.token = "s3cret".ljust(16384 - len("Bearer "), "x")
write("key", Archive.token)
names = [f"{i:04}.tif" for i in range(5000)]
for name in names:
    write(f"scans/{name}", name)
summary, calls = upload("scans", "key", 100)
expect(summary, "5000 sent, 0 skipped, 0 failed\n")
expect(" ".join(call for call in calls if call != ask).split(), names)

write("scans/late", "late")
Archive.token = "another"
expect(upload("scans", "key", 100), ("failed late: HTTP 401: Bearer [token] has expired\n0 sent, 5000 skipped, 1 failed\n", [401]))
