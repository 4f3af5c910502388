// These tests run the real main, for what concerns a run as a whole. Those for each rule are in
// runs/, with the helpers and the fake servers.
import tasks
import server/scenarios {
  Behavior, CommandResult, Peers, peer_address, power_loss, read_file, run_command, set_disk_fault,
  set_peer_behavior, start_command, wait, write_file,
}
import ./runs/archive { Archive }
import ./runs/old_logs {
  acceptance_line, endless_wait_line, not_stored_line, old_heading, old_url, other_heading,
  request_line, unread_line, wait_line,
}
import ./runs/story {
  changed, command, expect_bad_setting, expect_each_stored_once, interrupt, kill_after, log_path,
  make_link, read_log, upload, with_scans, write_log,
}

with scenarios, Peers = Archive {}

const x_headers = `{"files": ["X-Files-Remaining", "X-Files-Limit"], "reset": "X-Reset",`
  + `"bytes": ["X-Bytes-Remaining", "X-Bytes-Limit"]}`

test "files go several to a request, and a rerun sends only the new ones" {
  with_scans("a b c", () => {
    expect upload("--batch 2") == CommandResult { stdout: "3 sent, 0 skipped, 0 failed\n" }
    write_file("scans/d", "d")
    expect upload() == CommandResult { stdout: "1 sent, 3 skipped, 0 failed\n" }
    expect Peers.batches() == ["a b", "c", "d"]
    expect Peers.stored.all(file => file.1 == file.0.bytes)
  })
}

test "a link that was planted as the log doesn't lead a write out of the folder" {
  with_scans("a", () => {
    write_file("profile", "")
    make_link("../profile", "scans/.upload-log.jsonl")
    run = upload()
    expect read_file("profile") == ""
    expect run.exit_code == 2 and run.stderr.starts_with("bulk-upload: can't open the log: ")
  })
}

test "nothing is sent if the log is damaged" {
  with_scans("a", () => {
    _ = upload()
    log = read_log()
    write_file(log_path, log.replace(`"request"`, `"requesT"`))
    expect upload()
      == CommandResult { exit_code: 2, stderr: "bulk-upload: the log is damaged at line 2\n" }
    expect Peers.uploads.size == 1
  })
}

test "nothing is sent or erased if the log's last lines are all damaged" {
  with_scans("a", () => {
    _ = upload()
    log = read_log()
    damaged = log.replace(`"key"`, `"keY"`)
    write_file(log_path, damaged)
    expect upload()
      == CommandResult { exit_code: 2, stderr: "bulk-upload: the log is damaged at line 2\n" }
    expect Peers.uploads.size == 1 and read_file(log_path) == damaged
  })
}

test "a request isn't forgotten if an editor drops the log's last line break" {
  with_scans("a", () => {
    Peers.mishaps = [:lost_reply]
    _ = upload("--tries 1")
    log = read_log()
    write_file(log_path, log.trim_end())
    expect upload().stdout == "1 sent, 0 skipped, 0 failed\n"
    expect upload().stdout == "0 sent, 1 skipped, 0 failed\n"
    expect Peers.stored_names() == ["a"]
  })
}

test "a mistyped address doesn't tie up the log" {
  with_scans("a", () => {
    Peers.mishaps = [:not_found]
    expect run_command("scans {peer_address("archive")}/inn").exit_code == 1
    expect upload() == CommandResult { stdout: "1 sent, 0 skipped, 0 failed\n" }
    expect run_command("scans {peer_address("archive")}/inn").exit_code == 2
  })
}

test "a log that takes a new URL keeps its wait" {
  with_scans("a", () => {
    Peers.crowding = [true]
    kill_after(20s, "scans {peer_address("archive")}/in?token=old")

    expect upload() == CommandResult {
      stdout: "1 sent, 0 skipped, 0 failed\n",
      stderr: "waiting 41s for the server, as it asked an earlier run to\n",
    }
  })
}

test "an old log takes a new URL if its request wasn't stored" {
  with_scans("", () => {
    write_log([other_heading, request_line(["a.txt"]), not_stored_line("HTTP 404")])
    expect run_command("scans {old_url}")
      == CommandResult { stdout: "0 sent, 0 skipped, 0 failed\n" }
  })
}

test "an old log with a file in doubt is refused for a new URL" {
  with_scans("a.txt", () => {
    write_log([other_heading, request_line(["a.txt"])])
    expect run_command("{each("", "--resend")} scans {old_url}") == CommandResult {
      exit_code: 2,
      stderr: "bulk-upload: the log is for another URL, so choose a new one with --log\n",
    }
  })
}

test "a log of the user's choice isn't uploaded" {
  with_scans("a", () => {
    expect upload("--log scans/my.log").stdout == "1 sent, 0 skipped, 0 failed\n"
    expect read_file(log_path) is none
  })
}

test "a run that can't start exits with 2" {
  with_scans("a", () => {
    _ = upload()
    for arguments in ["scans ftp://x", "nowhere http://x", "scans http://other", "scans"] {
      expect run_command(arguments).exit_code == 2
    }

    expect upload("--batch 0").exit_code == 2 and upload("--log scans/a").exit_code == 2
  })
}

test "Ctrl-C during a wait prints the summary" {
  with_scans("a b", () => {
    Peers.file_limit = 1
    run = start_command(command())
    wait(20s)
    interrupt(run)
    expect run.stdout() == "failed b: interrupted\n1 sent, 0 skipped, 1 failed\n"
  })
}

test "whatever fails, a rerun ends with each good file stored once" {
  with_scans("a b bad c", () => {
    (Peers.is_heard, Peers.file_limit) = (false, 3)
    _ = simulate(() => upload("--batch 2"))

    expect upload().stdout.starts_with("failed bad: HTTP 422: not a scan\n")
    power_loss()
    expect upload().stdout == "failed bad: HTTP 422: not a scan\n0 sent, 3 skipped, 1 failed\n"
    expect_each_stored_once(["a", "b", "c"])
  })
}

test "two runs at once don't send a file twice" {
  with_scans("a b c", () => {
    runs = simulate(only: [], () => tasks.map_index(2, _ => upload("--batch 1")))
    expect runs.any(run => run.exit_code == 0)
    expect runs.all(
      run => run.exit_code == 0 or run.stderr.contains("another run is using the log")
    )
    expect_each_stored_once(["a", "b", "c"])
  })
}

test "nothing is sent that can't be logged" {
  with_scans("a", () => {
    Peers.crowding = [true]
    run = start_command(command())
    wait(20s)
    set_disk_fault(:full)
    expect run.wait_for_exit(1m) == 1
    expect run.stdout().starts_with("failed a: can't write the log: ")
    expect Peers.uploads.size == 1
    set_disk_fault(:ok)
  })
}

test "a profile names the quota's headers, and a typo in it lifts no limit" {
  with_scans("a b c", () => {
    (Peers.prefix, Peers.file_limit) = ("x", 2)
    write_file("profile", x_headers.replace("X-Bytes", "X-Byte"))
    expect upload(each("", "--profile profile")).stdout
      .starts_with("failed a: the server gave no quota: HTTP 200\n")

    write_file("profile", x_headers)
    expect upload("--profile profile").stdout == "3 sent, 0 skipped, 0 failed\n"
    expect Peers.batches() == ["a b", "c"]
  })
}

test "a bad profile stops a run before it starts" {
  with_scans("a", () => {
    arguments = command("--profile profile")
    expect_bad_setting(arguments, "--profile: profile: no such file or folder")
    write_file("profile", "s3cret\n")
    expect_bad_setting(arguments, "--profile: it isn't a JSON object")
    write_file("profile", `{"token": "s3cret"}`)
    expect_bad_setting(arguments, "--profile: `token` isn't a known key")
    write_file("profile", `{"field": "upload", "requests": ["X-RateLimit-Remaining"]}`)
    expect_bad_setting(
      arguments,
      "--profile: `requests` has to be two different header names, for what remains and for the limit",
    )
  })
}

test "a profile names the parts, and a long name counts toward the bytes" {
  with_scans("a b c", () => {
    (Peers.field, Peers.byte_limit) = ("scan".repeat(100), 1300)
    write_file("profile", "\{\"field\": \"{Peers.field}\"}")
    expect upload("--profile profile").stdout == "3 sent, 0 skipped, 0 failed\n"
    expect Peers.batches() == ["a b", "c"]
  })
}

test "a profile's ask is a GET of its path, without the URL's path or query" {
  with_scans("a b c", () => {
    path = each("/limits", "/api/quotä")
    (Peers.ask_path, Peers.file_limit) = (path, 2)
    arguments = "scans {peer_address("archive")}/in?team=7"
    expect run_command(arguments).stdout.starts_with("failed a: the server gave no quota: HTTP 405")

    write_file("profile", "\{\"ask\": \"{path}\"}")
    expect run_command("{arguments} --profile profile").stdout == "3 sent, 0 skipped, 0 failed\n"
    expect Peers.quota_requests == 2
  })
}

test "a GET that gives no quota has its body as the reason" {
  with_scans("a", () => {
    write_file("profile", `{"ask": "/limits"}`)
    set_peer_behavior("archive", Behavior { response: :status(404), body: "no such page" })
    expect upload("--profile profile").stdout.lines()[0]
      == "failed a: the server gave no quota: HTTP 404: no such page"
  })
}

test "a log opens if it took a gateway's 503 for not stored, or milliseconds for seconds" {
  with_scans("", () => {
    second_key = "1c0e3f52-6b7d-4e19-9a44-0d5f2b8c7e61"
    write_log([
      old_heading,
      request_line(["a.txt"]),
      wait_line,
      not_stored_line("HTTP 503: Backend fetch failed"),
      request_line(["a.txt"], second_key),
      endless_wait_line,
      acceptance_line(digested: ["a.txt"], second_key),
    ])

    write_file("scans/a.txt", "one")
    expect run_command("scans {old_url}")
      == CommandResult { stdout: "0 sent, 1 skipped, 0 failed\n" }
  })
}

test "a log opens if a request went unread, and was accepted under a new field" {
  with_scans("", () => {
    write_log([
      old_heading,
      request_line(["a.txt"]),
      unread_line,
      `{"type":"field","name":"scan"}`,
      acceptance_line(digested: ["a.txt"]),
    ])

    write_file("scans/a.txt", "one")
    expect run_command("scans {old_url}")
      == CommandResult { stdout: "0 sent, 1 skipped, 0 failed\n" }
  })
}

test "a log is damaged if it says that a request went unread after it ended" {
  with_scans("", () => {
    acceptance = acceptance_line(digested: ["a.txt"])
    write_log([old_heading, request_line(["a.txt"]), acceptance, unread_line])
    write_file("scans/a.txt", "one")
    expect run_command("scans {old_url}")
      == CommandResult { exit_code: 2, stderr: "bulk-upload: the log is damaged at line 4\n" }
  })
}

test "a request whose acceptance was cut short is still open" {
  with_scans("", () => {
    cut_short = `{"type":"accepted","key":"87bd1825-2f88-`
    write_file(log_path, [old_heading, request_line(["a.txt"]), cut_short].join("\n"))
    write_file("scans/a.txt", "one more")
    run = run_command("scans {old_url}")
    expect run.exit_code == 1 and run.stderr.contains("--resend") and run.stdout == """
      failed a.txt: its request can't be repeated: a.txt: it changed after it was listed (it may have arrived)
      0 sent, 0 skipped, 1 failed

      """
  })
}
