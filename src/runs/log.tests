// Where the log is kept, which URL it's for, and which logs open.
import server/scenarios {
  CommandResult, Peers, peer_address, read_file, run_command, set_disk_fault, start_command, wait,
  write_file,
}
import ./archive { Archive }
import ./old_logs {
  acceptance_line, endless_wait_line, not_stored_line, old_heading, old_url, other_heading,
  request_line, unread_line, wait_line,
}
import ./story {
  changed, command, kill_after, log_path, make_link, read_log, upload, with_scans, write_log,
}

with scenarios, Peers = Archive {}

test "a log of the user's choice isn't uploaded" {
  with_scans("a", () => {
    expect upload("--log scans/my.log").stdout == "1 sent, 0 skipped, 0 failed\n"
    expect read_file(log_path) is none
  })
}

test "a link that was planted as the log doesn't lead a write out of the folder" {
  with_scans("a", () => {
    write_file("profile", "")
    make_link("../profile", "scans/.upload-log.jsonl")
    run = upload()
    expect read_file("profile") == ""
    expect run.exit_code == 2 and run.stderr.starts_with("bulk-upload: can't open the log: ")
  })
}

test "nothing is sent that can't be logged" {
  with_scans("a", () => {
    Peers.crowding = [true]
    run = start_command(command())
    wait(20s)
    set_disk_fault(:full)
    expect run.wait_for_exit(1m) == 1
    expect run.stdout().starts_with("failed a: can't write the log: ")
    expect Peers.uploads.size == 1
    set_disk_fault(:ok)
  })
}

test "nothing is sent if the log is damaged" {
  with_scans("a", () => {
    _ = upload()
    log = read_log()
    write_file(log_path, log.replace(`"request"`, `"requesT"`))
    expect upload()
      == CommandResult { exit_code: 2, stderr: "bulk-upload: the log is damaged at line 2\n" }
    expect Peers.uploads.size == 1
  })
}

test "nothing is sent or erased if the log's last lines are all damaged" {
  with_scans("a", () => {
    _ = upload()
    log = read_log()
    damaged = log.replace(`"key"`, `"keY"`)
    write_file(log_path, damaged)
    expect upload()
      == CommandResult { exit_code: 2, stderr: "bulk-upload: the log is damaged at line 2\n" }
    expect Peers.uploads.size == 1 and read_file(log_path) == damaged
  })
}

test "a request isn't forgotten if an editor drops the log's last line break" {
  with_scans("a", () => {
    Peers.mishaps = [:lost_reply]
    _ = upload("--tries 1")
    log = read_log()
    write_file(log_path, log.trim_end())
    expect upload().stdout == "1 sent, 0 skipped, 0 failed\n"
    expect upload().stdout == "0 sent, 1 skipped, 0 failed\n"
    expect Peers.stored_names() == ["a"]
  })
}

test "a request whose acceptance was cut short is still open" {
  with_scans("", () => {
    cut_short = `{"type":"accepted","key":"87bd1825-2f88-`
    write_file(log_path, [old_heading, request_line(["a.txt"]), cut_short].join("\n"))
    write_file("scans/a.txt", "one more")
    run = run_command("scans {old_url}")
    expect run.exit_code == 1 and run.stderr.contains("--resend") and run.stdout == """
      failed a.txt: its request can't be repeated: a.txt: it changed after it was listed (it may have arrived)
      0 sent, 0 skipped, 1 failed

      """
  })
}

test "a log is damaged if it says that a request went unread after it ended" {
  with_scans("", () => {
    acceptance = acceptance_line(digested: ["a.txt"])
    write_log([old_heading, request_line(["a.txt"]), acceptance, unread_line])
    write_file("scans/a.txt", "one")
    expect run_command("scans {old_url}")
      == CommandResult { exit_code: 2, stderr: "bulk-upload: the log is damaged at line 4\n" }
  })
}

test "a log opens if it took a gateway's 503 for not stored, or milliseconds for seconds" {
  with_scans("", () => {
    second_key = "1c0e3f52-6b7d-4e19-9a44-0d5f2b8c7e61"
    write_log([
      old_heading,
      request_line(["a.txt"]),
      wait_line,
      not_stored_line("HTTP 503: Backend fetch failed"),
      request_line(["a.txt"], second_key),
      endless_wait_line,
      acceptance_line(digested: ["a.txt"], second_key),
    ])

    write_file("scans/a.txt", "one")
    expect run_command("scans {old_url}")
      == CommandResult { stdout: "0 sent, 1 skipped, 0 failed\n" }
  })
}

test "a log opens if a request went unread, and was accepted under a new field" {
  with_scans("", () => {
    write_log([
      old_heading,
      request_line(["a.txt"]),
      unread_line,
      `{"type":"field","name":"scan"}`,
      acceptance_line(digested: ["a.txt"]),
    ])

    write_file("scans/a.txt", "one")
    expect run_command("scans {old_url}")
      == CommandResult { stdout: "0 sent, 1 skipped, 0 failed\n" }
  })
}

test "a mistyped address doesn't tie up the log" {
  with_scans("a", () => {
    Peers.mishaps = [:not_found]
    expect run_command("scans {peer_address("archive")}/inn").exit_code == 1
    expect upload() == CommandResult { stdout: "1 sent, 0 skipped, 0 failed\n" }
    expect run_command("scans {peer_address("archive")}/inn").exit_code == 2
  })
}

test "a log that takes a new URL keeps its wait" {
  with_scans("a", () => {
    Peers.crowding = [true]
    kill_after(20s, "scans {peer_address("archive")}/in?token=old")

    expect upload() == CommandResult {
      stdout: "1 sent, 0 skipped, 0 failed\n",
      stderr: "waiting 41s for the server, as it asked an earlier run to\n",
    }
  })
}

test "an old log takes a new URL if its request wasn't stored" {
  with_scans("", () => {
    write_log([other_heading, request_line(["a.txt"]), not_stored_line("HTTP 404")])
    expect run_command("scans {old_url}")
      == CommandResult { stdout: "0 sent, 0 skipped, 0 failed\n" }
  })
}

test "an old log with a file in doubt is refused for a new URL" {
  with_scans("a.txt", () => {
    write_log([other_heading, request_line(["a.txt"])])
    expect run_command("{each("", "--resend")} scans {old_url}") == CommandResult {
      exit_code: 2,
      stderr: "bulk-upload: the log is for another URL, so choose a new one with --log\n",
    }
  })
}
