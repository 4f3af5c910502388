#!/usr/bin/env python3
# Runs the built tool, $PROGRAM, against an https server with a certificate of its own. Like many
# small servers, it ends a reply by closing the connection, with no length and no close_notify.
import http.server
import os
import pathlib
import ssl
import subprocess
import threading


class Archive(http.server.BaseHTTPRequestHandler):
    def do_HEAD(self):
        self.reply(200)

    def do_POST(self):
        if b"blurred" in self.rfile.read(int(self.headers["Content-Length"])):
            return self.reply(422, b"not a scan")
        self.reply(201, b"thanks")

    def reply(self, status, body=b""):
        self.send_response(status)
        for name in ["Quota-Files-Remaining", "Quota-Files-Limit", "Quota-Reset"]:
            self.send_header(name, 9)
        self.end_headers()
        self.wfile.write(body)

    def log_message(self, *_):
        pass


subprocess.run(
    "openssl req -x509 -newkey rsa:2048 -nodes -keyout key.pem -out cert.pem -days 2 -subj /CN=archive"
    " -addext subjectAltName=IP:127.0.0.1 -addext basicConstraints=critical,CA:FALSE".split(),
    check=True,
    capture_output=True,
)
tls = ssl.SSLContext(ssl.PROTOCOL_TLS_SERVER)
tls.load_cert_chain("cert.pem", "key.pem")
server = http.server.ThreadingHTTPServer(("127.0.0.1", int(os.environ["PORT"])), Archive)
server.socket = tls.wrap_socket(server.socket, server_side=True)
threading.Thread(target=server.serve_forever, daemon=True).start()


def upload(**settings):
    command = [os.environ["PROGRAM"], "scans", f"https://127.0.0.1:{server.server_port}/in", "--tries", "1"]
    return subprocess.run(command, env=os.environ | settings, capture_output=True, text=True, timeout=120).stdout


os.mkdir("scans")
pathlib.Path("scans/a").write_text("sharp")
pathlib.Path("scans/b").write_text("blurred")

summary = upload()
assert summary.endswith("certificate isn't trusted\n0 sent, 0 skipped, 2 failed\n"), summary

summary = upload(SSL_CERT_FILE=os.path.abspath("cert.pem"))
assert summary == "failed b: HTTP 422: not a scan\n1 sent, 0 skipped, 1 failed\n", summary
