# What the scripts share: a server on a real socket, a way to run the built tool, $PROGRAM, against
# it, and cases that can't affect each other.
import email
import http.server
import multiprocessing
import os
import pathlib
import subprocess
import threading


# Runs a function at once, in an empty folder and a process of its own. Its server ends with it, and
# the peak memory of its children, which includes their parent's, owes nothing to another case.
def case(story):
    def run():
        os.mkdir(story.__name__)
        os.chdir(story.__name__)
        story()

    process = multiprocessing.get_context("fork").Process(target=run, name=story.__name__)
    process.start()
    process.join()
    expect(process.exitcode, 0)


def expect(actual, expected):
    assert actual == expected, f"expected {str(expected)[:500]}, but got {str(actual)[:500]}"


# Makes the folders that it needs. `files` has the bytes or the text of each, by name.
def write_files(folder, files):
    for name, contents in files.items():
        path = pathlib.Path(folder, name)
        path.parent.mkdir(parents=True, exist_ok=True)
        path.write_bytes(contents if isinstance(contents, bytes) else contents.encode())


# One request to a Server.
class Call(http.server.BaseHTTPRequestHandler):
    def setup(self):
        super().setup()
        self.protocol_version = "HTTP/1.0" if self.server.closes_to_end_reply else "HTTP/1.1"

    def do_GET(self):
        if self.command != self.server.ask_method:
            self.server.broken_rules.append(f"an ask was a {self.command}")
        self.server.on_ask(self)

    do_HEAD = do_GET

    def do_POST(self):
        self.size = int(self.headers["Content-Length"])
        self.server.on_upload(self)

    def read_body(self):
        return self.rfile.read(self.size)

    # Reads a form with Python's own parser.
    def parts_in(self, body):
        head = f"Content-Type: {self.headers['Content-Type']}\r\n\r\n"
        return email.message_from_bytes(head.encode() + body).get_payload()

    def reply(self, status, body=b"", retry_after=None):
        self.send_response(status)
        for name, value in self.server.quota_headers().items():
            self.send_header(name, value)
        if retry_after:
            self.send_header("Retry-After", retry_after)
        if not self.server.closes_to_end_reply:
            self.send_header("Content-Length", len(body))
        self.end_headers()
        self.wfile.write(body)

    def log_message(self, *_):
        pass


# It serves from the moment that it's made. A script adds `on_upload`, and may replace the quota.
class Server(http.server.ThreadingHTTPServer):
    host, ask_method = "127.0.0.1", "HEAD"
    closes_to_end_reply = False

    def __init__(self, tls=None):
        super().__init__(("127.0.0.1", int(os.environ["PORT"])), Call)
        self.origin = f"{'https' if tls else 'http'}://{self.host}:{self.server_port}"
        self.broken_rules = []
        if tls:
            self.socket = tls.wrap_socket(self.socket, server_side=True)
        threading.Thread(target=self.serve_forever, daemon=True).start()

    def quota_headers(self):
        return {"Quota-Files-Remaining": 100, "Quota-Files-Limit": 100, "Quota-Reset": 1}

    def on_ask(self, call):
        call.reply(200)

    # Runs the tool, and expects it to break none of the server's rules.
    def run_tool(self, folder, *options, path="/in", env={}):
        command = [os.environ["PROGRAM"], folder, self.origin + path, *options]
        run = subprocess.run(command, env=os.environ | env, capture_output=True, text=True, timeout=120)
        expect(self.broken_rules, [])
        return run

    # Returns the exit code and the summary.
    def upload(self, folder, *options, **settings):
        run = self.run_tool(folder, *options, **settings)
        return run.returncode, run.stdout
