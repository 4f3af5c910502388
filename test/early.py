#!/usr/bin/env python3
# Runs the built tool against servers that answer an upload at once, and hang up with its body
# unread. Whether a reply is early depends on the system's buffers, so this takes a real socket.
import hashlib
import json
import os
import pathlib
import time

from harness import Server, case, expect, write_files

MIB = 1 << 20


# It stores a key's first upload and loses the reply, and then answers its repeats early.
class EarlyServer(Server):
    def __init__(self):
        self.asks, self.keys, self.stored_parts = 0, [], 0
        super().__init__()

    def on_ask(self, call):
        self.asks += 1
        call.reply(200)

    def on_upload(self, call):
        call.close_connection = True
        is_repeat = call.headers["Idempotency-Key"] in self.keys
        self.keys.append(call.headers["Idempotency-Key"])
        expect(len(call.headers.get_all("Content-Type")), 1)
        if is_repeat:
            self.on_repeat(call)
        else:
            self.on_first_try(call)

    def on_first_try(self, call):
        self.stored_parts += call.read_body().count(b'filename="')

    def on_repeat(self, call):
        call.reply(201)

    def expect_counts(self, options, code, counts):
        run = self.run_tool("scans", *options.split())
        expect((run.returncode, run.stdout.splitlines()[-1]), (code, counts))


# Returns each file's SHA-256, by name.
def write_scans(sizes):
    files = {f"{i:02}.tif": os.urandom(size) for i, size in enumerate(sizes)}
    write_files("scans", files)
    return {name: hashlib.sha256(contents).hexdigest() for name, contents in files.items()}


def last_record():
    return json.loads(pathlib.Path("scans/.upload-log.jsonl").read_text().splitlines()[-1])


@case
def an_early_success_to_a_repeat_is_an_acceptance_like_any_other():
    server, digests = EarlyServer(), write_scans([MIB] * 20)
    server.expect_counts("--tries 2", 0, "20 sent, 0 skipped, 0 failed")
    expect((len(set(server.keys)), server.stored_parts), (1, 20))
    expect(last_record()["sha256"], digests)

    for name in digests:
        os.utime(f"scans/{name}", (5, 5))
    calls = (server.asks, len(server.keys))
    server.expect_counts("", 0, "0 sent, 20 skipped, 0 failed")
    expect((server.asks, len(server.keys)), calls)


@case
def a_rerun_settles_the_largest_request_that_fits_in_memory():
    server, digests = EarlyServer(), write_scans([32 * MIB] * 2)
    server.expect_counts("--tries 1", 1, "0 sent, 0 skipped, 2 failed")
    stored_parts = server.stored_parts
    server.expect_counts("--tries 1", 0, "2 sent, 0 skipped, 0 failed")
    expect((server.stored_parts, last_record()["sha256"]), (stored_parts, digests))


@case
def a_request_that_is_too_large_for_memory_stays_in_doubt():
    write_scans([64 * MIB + 1])
    EarlyServer().expect_counts("--tries 2", 1, "0 sent, 0 skipped, 1 failed")


@case
def a_server_that_never_read_the_first_try_is_not_believed():
    class NeverReads(EarlyServer):
        def on_first_try(self, call):
            call.reply(201)

    server = NeverReads()
    write_scans([MIB] * 20)
    for _ in range(2):
        server.expect_counts("--tries 3", 1, "0 sent, 0 skipped, 20 failed")
    expect(server.keys, server.keys[:1] * 6)


@case
def a_repeat_may_outlast_the_timeout_if_no_silence_does():
    class Slow(EarlyServer):
        def on_repeat(self, call):
            for at in range(0, call.size, MIB):
                call.rfile.read(min(MIB, call.size - at))
                time.sleep(0.2)
            call.reply(201)

    server = Slow()
    write_scans([MIB] * 20)
    server.expect_counts("--tries 2 --timeout 3s", 0, "20 sent, 0 skipped, 0 failed")
    expect(len(server.keys), 2)


@case
def a_refused_try_from_memory_is_made_from_memory_again():
    class Busy(EarlyServer):
        def on_repeat(self, call):
            if len(self.keys) == 3:
                return call.reply(429, retry_after=1)
            call.reply(201)

    server = Busy()
    write_scans([MIB] * 20)
    server.expect_counts("--tries 2", 0, "20 sent, 0 skipped, 0 failed")
    expect(server.keys, server.keys[:1] * 4)
