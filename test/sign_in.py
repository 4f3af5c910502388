#!/usr/bin/env python3
# Runs the built tool with a token and a profile, against a server that counts every request by a
# real clock.
import json
import math
import os
import pathlib
import time

from harness import Server, case, expect, write_files

ASK = "/limits?for=uploads"
PROFILE = {
    "field": "upload",
    "ask": ASK,
    "requests": ["X-RateLimit-Remaining", "X-RateLimit-Limit"],
    "reset": "X-RateLimit-Reset",
}


class Archive(Server):
    host, ask_method = "localhost", "GET"

    def __init__(self, limit, window):
        self.limit, self.window, self.left, self.resets_at = limit, window, 0, 0
        self.token, self.after_upload, self.calls = "s3cret", None, []
        super().__init__()

    def quota_headers(self):
        return {"x-ratelimit-remaining": self.left, "x-ratelimit-limit": self.limit, "x-ratelimit-reset": self.resets_at}

    def on_ask(self, call):
        if self.admits(call, call.path):
            call.reply(200, b"{}")

    def on_upload(self, call):
        parts = call.parts_in(call.read_body())
        if any(part.get_param("name", header="Content-Disposition") != "upload" for part in parts):
            self.broken_rules.append("another field")
        if self.admits(call, " ".join(part.get_filename() for part in parts)):
            if self.after_upload:
                self.after_upload()
            call.reply(201)

    def admits(self, call, description):
        if time.time() >= self.resets_at:
            self.left, self.resets_at = self.limit, math.ceil(time.time() + self.window)
        if self.left == 0:
            self.broken_rules.append("no request was left")
        self.left = max(self.left - 1, 0)

        given = call.headers["Authorization"]
        is_admitted = given == f"Bearer {self.token}"
        self.calls.append(description if is_admitted else 401)
        if not is_admitted:
            call.reply(401, f"{given} has expired".encode())
        return is_admitted

    # Returns the run's summary, and the calls that the server saw. The token mustn't get out.
    def upload_signed_in(self, folder, token_file, batch):
        self.calls = []
        write_files(".", {"profile.json": json.dumps(PROFILE)})
        options = ["--token-file", token_file, "--profile", "profile.json", "--batch", str(batch)]
        run = self.run_tool(folder, *options, path="/in?team=7")
        written = run.stdout + run.stderr + pathlib.Path(folder, ".upload-log.jsonl").read_text()
        assert "s3cret" not in written, written
        return run.stdout, self.calls


def write_named(folder, names):
    write_files(folder, {name: name for name in names})


@case
def a_rerun_waits_for_the_requests_that_the_first_run_used_up():
    archive = Archive(limit=3, window=2)
    write_files("card", {"token.txt": "s3cret\n"})
    write_named("card", "ab")
    expect(archive.upload_signed_in("card", "card/token.txt", 1), ("2 sent, 0 skipped, 0 failed\n", [ASK, "a", "b"]))

    write_named("card", "cde")
    expect(archive.upload_signed_in("card", "card/token.txt", 1), ("3 sent, 2 skipped, 0 failed\n", [ASK, "c", "d", ASK, "e"]))


@case
def a_token_is_renewed_by_a_rename_over_its_file_or_over_a_link_to_it():
    archive = Archive(limit=1000, window=2)

    def renew(path, is_link):
        archive.token += "+"
        secret = f"secrets/{len(archive.token)}" if is_link else "next"
        write_files(".", {secret: archive.token})
        if is_link:
            os.symlink(os.path.abspath(secret), "next")
        os.rename("next", path)

    for folder, path, is_link in [("one", "one/key", False), ("two", "key", False), ("three", "three/key", True), ("four", "link", True)]:
        write_named(folder, "ab")
        renew(path, is_link)
        archive.after_upload = lambda: renew(path, is_link)
        expect(archive.upload_signed_in(folder, path, 1), ("2 sent, 0 skipped, 0 failed\n", [ASK, "a", 401, "b"]))


@case
def the_largest_token_signs_thousands_of_files_in_and_is_hidden_once_it_expires():
    archive = Archive(limit=20, window=1)
    archive.token = "s3cret".ljust(16384 - len("Bearer "), "x")
    write_files(".", {"key": archive.token})
    names = [f"{i:04}.tif" for i in range(5000)]
    write_named("scans", names)
    summary, calls = archive.upload_signed_in("scans", "key", 100)
    expect(summary, "5000 sent, 0 skipped, 0 failed\n")
    expect(" ".join(call for call in calls if call != ASK).split(), names)

    write_named("scans", ["late"])
    archive.token = "another"
    failure = "failed late: HTTP 401: Bearer [token] has expired\n"
    expect(archive.upload_signed_in("scans", "key", 100), (failure + "0 sent, 5000 skipped, 1 failed\n", [401]))
