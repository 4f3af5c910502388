# A server to try the tool against. It takes 2 files in 3 seconds, and throws them away.
#
#     python3 demo/server.py PORT
import http.server
import math
import sys
import time

LIMIT, WINDOW = 2, 3


class Demo(http.server.BaseHTTPRequestHandler):
    left = resets_at = 0

    def do_HEAD(self):
        self.take(0, 200)

    def do_POST(self):
        body = self.rfile.read(int(self.headers["Content-Length"]))
        self.take(body.count(b'; filename="'), 201)

    def take(self, files, status):
        now = time.monotonic()
        if now >= Demo.resets_at:
            Demo.left, Demo.resets_at = LIMIT, now + WINDOW
        has_room = files <= Demo.left
        if has_room:
            Demo.left -= files

        self.send_response(status if has_room else 429)
        self.send_header("Quota-Files-Remaining", Demo.left)
        self.send_header("Quota-Files-Limit", LIMIT)
        self.send_header("Quota-Reset", min(math.ceil(Demo.resets_at - now), WINDOW))
        self.send_header("Content-Length", 0)
        self.end_headers()

    def log_message(self, *_):
        pass


http.server.HTTPServer(("127.0.0.1", int(sys.argv[1])), Demo).serve_forever()
