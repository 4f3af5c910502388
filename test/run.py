#!/usr/bin/env python3
# Runs the built tool on large folders, against a server that enforces its quota by a real clock.
import json
import math
import os
import pathlib
import resource
import shutil
import time

from harness import Server, case, expect, write_files

FILE_LIMIT, BYTE_LIMIT, WINDOW = 2000, 1 << 32, 1
HUGE = 1 << 30


class Archive(Server):
    def __init__(self, refusals=0):
        self.refusals = refusals
        self.files_left = self.bytes_left = self.resets_at = self.quiet_until = 0
        self.stored, self.uploads = [], []
        super().__init__()

    def quota_headers(self):
        return {
            "Quota-Files-Remaining": self.files_left,
            "Quota-Files-Limit": FILE_LIMIT,
            "Quota-Bytes-Remaining": self.bytes_left,
            "Quota-Bytes-Limit": BYTE_LIMIT,
            "Quota-Reset": max(math.ceil(self.resets_at - time.monotonic()), 0),
        }

    def on_ask(self, call):
        self.check_quiet()
        if time.monotonic() >= self.resets_at:
            self.files_left, self.bytes_left = FILE_LIMIT, BYTE_LIMIT
            self.resets_at = time.monotonic() + WINDOW
        call.reply(200)

    def on_upload(self, call):
        self.check_quiet()
        body = call.read_body() if call.size < HUGE else read_without_zeros(call)
        parts = [(part.get_filename(), part.get_payload(decode=True)) for part in call.parts_in(body)]
        self.uploads.append([name for name, _ in parts])
        if len(parts) > self.files_left or call.size > self.bytes_left:
            self.broken_rules.append("over the burst")
        if self.refusals > 0:
            self.refusals -= 1
            self.quiet_until = time.monotonic() + 2
            return call.reply(429, retry_after=2)

        self.files_left -= len(parts)
        self.bytes_left -= call.size
        if any(contents == b"bad" for _, contents in parts):
            return call.reply(422, b"not a scan")
        self.stored += parts
        call.reply(201)

    def check_quiet(self):
        if time.monotonic() < self.quiet_until:
            self.broken_rules.append("before the reset")


# The huge file is all zeros, which are counted and not kept.
def read_without_zeros(call):
    pieces = (call.rfile.read(min(1 << 20, call.size - at)) for at in range(0, call.size, 1 << 20))
    body = b"".join(piece.replace(b"\0", b"") if piece != bytes(len(piece)) else b"" for piece in pieces)
    expect(call.size - len(body), HUGE)
    return body


def write_huge_video():
    write_files("video", {"huge": b""})
    os.truncate("video/huge", HUGE)


# Fills scans/ with 50 boxes of 100 files, and notes that the server rejects. Returns the good files.
def write_scans():
    files = {f"box {i // 100:02}/{i:04}.tif": os.urandom(i % 700) + b"\r\n--" for i in range(5000)}
    write_files("scans", files | {"notes": b"bad"})
    return files


BAD_NOTES = "failed notes: HTTP 422: not a scan\n"


def expect_little_memory():
    assert resource.getrusage(resource.RUSAGE_CHILDREN).ru_maxrss < 200 * 1024


@case
def a_huge_file_is_streamed_to_send_it_and_to_compare_it():
    archive = Archive()
    write_huge_video()
    expect(archive.upload("video"), (0, "1 sent, 0 skipped, 0 failed\n"))

    os.utime("video/huge", (5, 5))
    expect(archive.upload("video"), (0, "0 sent, 1 skipped, 0 failed\n"))
    expect_little_memory()


@case
def an_error_is_heard_though_the_server_stops_reading():
    class Proxy(Archive):
        def on_upload(self, call):
            call.close_connection = True
            call.reply(413, b"too large")

    write_huge_video()
    expect(Proxy().upload("video"), (1, "failed huge: HTTP 413: too large\n0 sent, 0 skipped, 1 failed\n"))


@case
def a_large_batch_that_vanishes_takes_little_memory():
    class Ejector(Archive):
        def on_ask(self, call):  # The folder has been listed by now.
            for path in pathlib.Path("card").glob("*.tif"):
                path.unlink()
            super().on_ask(call)

    write_files("card", {f"{i:0200}.tif": b"" for i in range(FILE_LIMIT)})
    code, summary = Ejector().upload("card", "--batch", str(FILE_LIMIT))
    expect((code, summary.splitlines()[-1]), (1, f"0 sent, 0 skipped, {FILE_LIMIT} failed"))
    expect_little_memory()


@case
def thousands_of_files_take_several_bursts_and_meet_a_refusal_and_a_rejection():
    archive, files = Archive(refusals=1), write_scans()
    expect(archive.upload("scans", "--batch", "100"), (1, BAD_NOTES + "5000 sent, 0 skipped, 1 failed\n"))
    expect(archive.upload("scans"), (1, BAD_NOTES + "0 sent, 5000 skipped, 1 failed\n"))
    expect(archive.stored, list(files.items()))

    records = [json.loads(line) for line in open("scans/.upload-log.jsonl")][1:]
    requests = [record for record in records if record["type"] == "request"]
    expect([[file["name"] for file in request["files"]] for request in requests], archive.uploads)


@case
def in_a_copied_folder_only_a_file_with_other_contents_has_changed():
    archive, files = Archive(), write_scans()
    archive.upload("scans", "--batch", "100")
    shutil.copytree("scans", "copy", copy_function=shutil.copyfile)  # This gives every file a new time.
    edited = "box 49/4999.tif"
    write_files("copy", {edited: files[edited][:-1] + b"!"})

    failures = f"failed {edited}: it has changed since it was accepted\n" + BAD_NOTES
    expect(archive.upload("copy"), (1, failures + "0 sent, 4999 skipped, 2 failed\n"))
    expect(archive.stored, list(files.items()))


@case
def junk_is_left_out_of_full_batches_for_one_run():
    archive, files = Archive(), write_scans()
    write_files("scans", {f"{name}.tmp": b"" for name in files})
    write_files("scans", {f"box {i:02}/Icon\r": b"" for i in range(50)})
    write_files("scans/.Trashes", files)

    junk = ["--batch", "100", "--exclude", "Icon?", "--exclude", ".Trashes", "--exclude", "notes"]
    expect(archive.upload("scans", *junk, "--exclude", "*.tmp"), (0, "5000 sent, 0 skipped, 0 failed, 5052 excluded\n"))
    expect(archive.stored, list(files.items()))
    expect([len(names) for names in archive.uploads], [100] * 50)
    expect(archive.upload("scans", *junk, "--exclude", "box ?1"), (0, "4500 sent, 4500 skipped, 0 failed, 52 excluded\n"))
