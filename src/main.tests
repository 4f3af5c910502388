// These tests run the real main, for what concerns a run as a whole. Those for each rule are in
// runs/, with the helpers and the fake servers.
import tasks
import server/scenarios {
  Behavior, CommandResult, Peers, checkpoint, peer_address, power_loss, read_file, run_command,
  set_disk_fault, set_peer_behavior, start_command, wait, write_file,
}
import ./runs/archive { Archive }
import ./runs/old_logs {
  acceptance_line, endless_wait_line, not_stored_line, old_heading, old_url, other_heading,
  request_line, unread_line, wait_line,
}
import ./runs/story {
  Attempt, ample_quota, changed, command, count_requests, expect_bad_setting,
  expect_each_stored_once, expect_true_summary, interrupt, kill_after, log_path, logged_requests,
  make_link, rate_limited, read_log, upload, with_scans, write_log, write_one_and_two,
}

with scenarios, Peers = Archive {}

const x_headers = `{"files": ["X-Files-Remaining", "X-Files-Limit"], "reset": "X-Reset",`
  + `"bytes": ["X-Bytes-Remaining", "X-Bytes-Limit"]}`

fn require_token() {
  Peers.token = "s3cret"
  write_file("key", "s3cret\n")
}

fn expect_no_token(run: CommandResult) {
  log = read_log()
  expect not [run.stdout, run.stderr, log].any(
    text => text.contains("s3") or text.contains("fresh")
  )
}

test "files go several to a request, and a rerun sends only the new ones" {
  with_scans("a b c", () => {
    expect upload("--batch 2") == CommandResult { stdout: "3 sent, 0 skipped, 0 failed\n" }
    write_file("scans/d", "d")
    expect upload() == CommandResult { stdout: "1 sent, 3 skipped, 0 failed\n" }
    expect Peers.batches() == ["a b", "c", "d"]
    expect Peers.stored.all(file => file.1 == file.0.bytes)
  })
}

test "a link that was planted as the log doesn't lead a write out of the folder" {
  with_scans("a", () => {
    write_file("profile", "")
    make_link("../profile", "scans/.upload-log.jsonl")
    run = upload()
    expect read_file("profile") == ""
    expect run.exit_code == 2 and run.stderr.starts_with("bulk-upload: can't open the log: ")
  })
}

test "nothing is sent if the log is damaged" {
  with_scans("a", () => {
    _ = upload()
    log = read_log()
    write_file(log_path, log.replace(`"request"`, `"requesT"`))
    expect upload()
      == CommandResult { exit_code: 2, stderr: "bulk-upload: the log is damaged at line 2\n" }
    expect Peers.uploads.size == 1
  })
}

test "nothing is sent or erased if the log's last lines are all damaged" {
  with_scans("a", () => {
    _ = upload()
    log = read_log()
    damaged = log.replace(`"key"`, `"keY"`)
    write_file(log_path, damaged)
    expect upload()
      == CommandResult { exit_code: 2, stderr: "bulk-upload: the log is damaged at line 2\n" }
    expect Peers.uploads.size == 1 and read_file(log_path) == damaged
  })
}

test "a request isn't forgotten if an editor drops the log's last line break" {
  with_scans("a", () => {
    Peers.mishaps = [:lost_reply]
    _ = upload("--tries 1")
    log = read_log()
    write_file(log_path, log.trim_end())
    expect upload().stdout == "1 sent, 0 skipped, 0 failed\n"
    expect upload().stdout == "0 sent, 1 skipped, 0 failed\n"
    expect Peers.stored_names() == ["a"]
  })
}

test "a mistyped address doesn't tie up the log" {
  with_scans("a", () => {
    Peers.mishaps = [:not_found]
    expect run_command("scans {peer_address("archive")}/inn").exit_code == 1
    expect upload() == CommandResult { stdout: "1 sent, 0 skipped, 0 failed\n" }
    expect run_command("scans {peer_address("archive")}/inn").exit_code == 2
  })
}

test "a log that takes a new URL keeps its wait" {
  with_scans("a", () => {
    Peers.crowding = [true]
    kill_after(20s, "scans {peer_address("archive")}/in?token=old")

    expect upload() == CommandResult {
      stdout: "1 sent, 0 skipped, 0 failed\n",
      stderr: "waiting 41s for the server, as it asked an earlier run to\n",
    }
  })
}

test "an old log takes a new URL if its request wasn't stored" {
  with_scans("", () => {
    write_log([other_heading, request_line(["a.txt"]), not_stored_line("HTTP 404")])
    expect run_command("scans {old_url}")
      == CommandResult { stdout: "0 sent, 0 skipped, 0 failed\n" }
  })
}

test "an old log with a file in doubt is refused for a new URL" {
  with_scans("a.txt", () => {
    write_log([other_heading, request_line(["a.txt"])])
    expect run_command("{each("", "--resend")} scans {old_url}") == CommandResult {
      exit_code: 2,
      stderr: "bulk-upload: the log is for another URL, so choose a new one with --log\n",
    }
  })
}

test "a log of the user's choice isn't uploaded" {
  with_scans("a", () => {
    expect upload("--log scans/my.log").stdout == "1 sent, 0 skipped, 0 failed\n"
    expect read_file(log_path) is none
  })
}

test "a run that can't start exits with 2" {
  with_scans("a", () => {
    _ = upload()
    for arguments in ["scans ftp://x", "nowhere http://x", "scans http://other", "scans"] {
      expect run_command(arguments).exit_code == 2
    }

    expect upload("--batch 0").exit_code == 2 and upload("--log scans/a").exit_code == 2
  })
}

test "Ctrl-C during a wait prints the summary" {
  with_scans("a b", () => {
    Peers.file_limit = 1
    run = start_command(command())
    wait(20s)
    interrupt(run)
    expect run.stdout() == "failed b: interrupted\n1 sent, 0 skipped, 1 failed\n"
  })
}

test "whatever fails, a rerun ends with each good file stored once" {
  with_scans("a b bad c", () => {
    (Peers.is_heard, Peers.file_limit) = (false, 3)
    _ = simulate(() => upload("--batch 2"))

    expect upload().stdout.starts_with("failed bad: HTTP 422: not a scan\n")
    power_loss()
    expect upload().stdout == "failed bad: HTTP 422: not a scan\n0 sent, 3 skipped, 1 failed\n"
    expect_each_stored_once(["a", "b", "c"])
  })
}

test "two runs at once don't send a file twice" {
  with_scans("a b c", () => {
    runs = simulate(only: [], () => tasks.map_index(2, _ => upload("--batch 1")))
    expect runs.any(run => run.exit_code == 0)
    expect runs.all(
      run => run.exit_code == 0 or run.stderr.contains("another run is using the log")
    )
    expect_each_stored_once(["a", "b", "c"])
  })
}

test "nothing is sent that can't be logged" {
  with_scans("a", () => {
    Peers.crowding = [true]
    run = start_command(command())
    wait(20s)
    set_disk_fault(:full)
    expect run.wait_for_exit(1m) == 1
    expect run.stdout().starts_with("failed a: can't write the log: ")
    expect Peers.uploads.size == 1
    set_disk_fault(:ok)
  })
}

test "a profile names the quota's headers, and a typo in it lifts no limit" {
  with_scans("a b c", () => {
    (Peers.prefix, Peers.file_limit) = ("x", 2)
    write_file("profile", x_headers.replace("X-Bytes", "X-Byte"))
    expect upload(each("", "--profile profile")).stdout
      .starts_with("failed a: the server gave no quota: HTTP 200\n")

    write_file("profile", x_headers)
    expect upload("--profile profile").stdout == "3 sent, 0 skipped, 0 failed\n"
    expect Peers.batches() == ["a b", "c"]
  })
}

test "a bad profile stops a run before it starts" {
  with_scans("a", () => {
    arguments = command("--profile profile")
    expect_bad_setting(arguments, "--profile: profile: no such file or folder")
    write_file("profile", "s3cret\n")
    expect_bad_setting(arguments, "--profile: it isn't a JSON object")
    write_file("profile", `{"token": "s3cret"}`)
    expect_bad_setting(arguments, "--profile: `token` isn't a known key")
    write_file("profile", `{"field": "upload", "requests": ["X-RateLimit-Remaining"]}`)
    expect_bad_setting(
      arguments,
      "--profile: `requests` has to be two different header names, for what remains and for the limit",
    )
  })
}

test "a profile names the parts, and a long name counts toward the bytes" {
  with_scans("a b c", () => {
    (Peers.field, Peers.byte_limit) = ("scan".repeat(100), 1300)
    write_file("profile", "\{\"field\": \"{Peers.field}\"}")
    expect upload("--profile profile").stdout == "3 sent, 0 skipped, 0 failed\n"
    expect Peers.batches() == ["a b", "c"]
  })
}

test "a profile's ask is a GET of its path, without the URL's path or query" {
  with_scans("a b c", () => {
    path = each("/limits", "/api/quotä")
    (Peers.ask_path, Peers.file_limit) = (path, 2)
    arguments = "scans {peer_address("archive")}/in?team=7"
    expect run_command(arguments).stdout.starts_with("failed a: the server gave no quota: HTTP 405")

    write_file("profile", "\{\"ask\": \"{path}\"}")
    expect run_command("{arguments} --profile profile").stdout == "3 sent, 0 skipped, 0 failed\n"
    expect Peers.quota_requests == 2
  })
}

test "a GET that gives no quota has its body as the reason" {
  with_scans("a", () => {
    write_file("profile", `{"ask": "/limits"}`)
    set_peer_behavior("archive", Behavior { response: :status(404), body: "no such page" })
    expect upload("--profile profile").stdout.lines()[0]
      == "failed a: the server gave no quota: HTTP 404: no such page"
  })
}

test "every request has the token, with a profile or without" {
  with_scans("a b c", () => {
    require_token()
    if each(false, true) { count_requests(3, 2s) } else { write_file("profile", "\{}") }
    expect upload("--batch 1 --token-file key --profile profile").stdout
      == "3 sent, 0 skipped, 0 failed\n"
    expect Peers.credentials.size == Peers.call_times.size
    expect Peers.credentials.all(given => given == "Bearer s3cret")
  })
}

test "a profile puts the bare token in a header of its own" {
  with_scans("a", () => {
    require_token()
    Peers.token_header = "x-api-key"
    write_file("profile", `{"token_header": "X-Api-Key"}`)
    expect upload("--token-file key --profile profile").exit_code == 0
    expect Peers.credentials == ["s3cret", "s3cret"]
  })
}

test "a bad token stops a run before it starts" {
  with_scans("a", () => {
    arguments = command("--token-file key")
    expect_bad_setting(arguments, "--token-file: key: no such file or folder")
    write_file("key", "s3cret\nX-Other: 1\n")
    expect_bad_setting(
      arguments,
      "--token-file: it has to hold one token, of visible ASCII characters",
    )

    write_file("key", "s3cret\n")
    expect_bad_setting(
      "--token-file key scans http://archive.example/upload",
      "--token-file: it needs https://, unless the host is localhost, 127.0.0.1 or [::1]",
    )

    write_file("profile", `{"token_header": "X-Api-Key"}`)
    expect_bad_setting(command("--profile profile"), "--profile: `token_header` needs --token-file")
  })
}

test "a reply that quotes the token is printed and logged without it" {
  with_scans("b.txt", () => {
    require_token()
    padding = "x".repeat(each(0, 993))
    (Peers.token_header, Peers.rejection) = ("x-api-key", "{padding}key s3cret may not store this")
    write_file("scans/a.txt", "bad")
    write_file("profile", `{"token_header": "X-Api-Key"}`)

    run = upload("--token-file key --profile profile")
    reason = if padding.is_empty() {
      "key [token] may not store this"
    } else {
      "{padding}key [token]"
    }

    expect run.exit_code == 1
      and run.stdout == "failed a.txt: HTTP 422: {reason}\n1 sent, 0 skipped, 1 failed\n"
    expect_no_token(run)
  })
}

test "a token is hidden in the answer to an ask, and in what's said of a wait" {
  with_scans("a", () => {
    require_token()
    write_file("profile", `{"ask": "/limits"}`)
    refusal = Behavior { response: :status(429), headers: [("retry-after", "5")], body: "s3cret!" }
    set_peer_behavior("archive", refusal)
    run = start_command(command("--token-file key --profile profile"))
    wait(1s)
    set_peer_behavior("archive", Behavior { response: :status(403), body: "s3cret?" })

    expect run.wait_for_exit(1m) == 1
    expect run.stderr() == "waiting 5s for the server (HTTP 429: [token]!)\n"
    expect run.stdout().starts_with("failed a: the server gave no quota: HTTP 403: [token]?\n")
  })
}

test "a request whose reply was lost is repeated under its key with a new token" {
  with_scans("", () => {
    write_one_and_two()
    require_token()
    Peers.mishaps = [:lost_reply]
    run = start_command(command("--token-file key --tries 2"))
    wait(200ms)
    Peers.token = "fresh"
    write_file("key", "fresh\n")

    expect run.wait_for_exit(1m) == 0 and run.stdout() == "2 sent, 0 skipped, 0 failed\n"
    expect Peers.credentials.map(given => given.trim_prefix("Bearer "))
      == ["s3cret", "s3cret", "s3cret", "fresh", "fresh"]
    expect Peers.uploads.size == 2 and Peers.uploads[0] == Peers.uploads[1]
    expect Peers.stored_names() == ["a.txt", "b.txt"]
  })
}

test "a 401 to a first try or to a repeat is mended by a new token, and uses no try" {
  with_scans("a b", () => {
    require_token()
    is_repeat = each(false, true)
    if is_repeat {
      Peers.mishaps = [:lost_reply]
      _ = upload("--token-file key --tries 1")
    }

    run = start_command(command("--token-file key --tries 1 --rate 1"))
    wait(500ms)  // The quota has been asked for, and the upload is waiting its turn.
    Peers.token = "fresh"
    write_file("key", "fresh\n")

    expect run.wait_for_exit(1m) == 0 and Peers.stored_names() == ["a", "b"]
    expect logged_requests().size == if is_repeat { 1 } else { 2 }
    expect_no_token(CommandResult { stdout: run.stdout(), stderr: run.stderr() })
  })
}

test "a run stops once the file has no token but those that have had a 401" {
  with_scans("a", () => {
    require_token()
    Peers.mishaps = [:lost_reply]
    run = start_command(command("--token-file key --rate 1"))
    wait(1500ms)  // The upload has been stored.
    Peers.token = "another"
    write_file("key", "fresh\n")
    scenarios.wait_for(5s, () => Peers.credentials.size == 3)
    wait(500ms)
    write_file("key", each("s3cret", "fresh", "", "two words"))

    expect run.wait_for_exit(1m) == 1 and Peers.credentials[3..] == ["Bearer fresh"]
    expect run.stdout()
      == "failed a: the server gave no quota: HTTP 401 (it may have arrived)\n"
        + "0 sent, 0 skipped, 1 failed\n"

    write_file("key", "another")
    expect upload("--token-file key").stdout == "1 sent, 0 skipped, 0 failed\n"
    expect Peers.uploads[0] == Peers.uploads[1] and Peers.stored_names() == ["a"]
  })
}

test "an expired token is hidden after a new one has been taken up, and isn't tried again" {
  with_scans("a", () => {
    require_token()
    write_file("profile", `{"ask": "/limits"}`)
    expired = Behavior { response: :status(401), headers: ample_quota, body: "not s3cret or fresh" }
    set_peer_behavior("archive", Behavior { ..expired, delay: 1s })
    since = checkpoint()
    run = start_command(command("--token-file key --profile profile"))
    wait(500ms)
    is_renewed = each(false, true)
    if is_renewed { write_file("key", "fresh") }

    expect run.wait_for_exit(1m) == 1
    expect run.stdout().lines()[0]
      == "failed a: HTTP 401: not [token] or {if is_renewed { "[token]" } else { "fresh" }}"
    expect since.outgoing_calls("").size == if is_renewed { 2 } else { 1 }
  })
}

test "a token file in the folder is left out of the upload and the summary" {
  with_scans("", () => {
    write_file("scans/token.txt", "s3cret\n")
    write_file("profile", rate_limited.replace(`"ask"`, `"token_header": "X-Api-Key", "ask"`))
    expect run_command("--token-file scans/token.txt --profile profile --log log scans {old_url}")
      == CommandResult { stdout: "0 sent, 0 skipped, 0 failed\n" }

    Peers.token = "s3cret"
    write_file("scans/a", "a")
    expect upload("--token-file ./scans/token.txt").stdout == "1 sent, 0 skipped, 0 failed\n"
    expect Peers.batches() == ["a"]
  })
}

test "an open request that has the token file isn't repeated" {
  with_scans("a key", () => {
    Peers.mishaps = [:lost_request]
    _ = upload("--tries 1")
    Peers.token = "key"
    expect upload("--token-file scans/key").stdout == """
      failed a: its request can't be repeated: key: it's the token file (it may have arrived)
      0 sent, 0 skipped, 1 failed

      """
    expect upload("--token-file scans/key --resend").exit_code == 0
    expect Peers.batches() == ["a key", "a"]
  })
}

test "excluded files are left out of the batches, for that run alone" {
  with_scans("a.tif b.tmp c.tif", () => {
    write_file("scans/Icon\r", "")
    expect upload("--batch 2 --exclude '*.tmp' --exclude 'Icon?'")
      == CommandResult { stdout: "2 sent, 0 skipped, 0 failed, 2 excluded\n" }
    expect upload("--exclude 'Icon?' --exclude 'a.*'")
      == CommandResult { stdout: "1 sent, 1 skipped, 0 failed, 2 excluded\n" }
    expect Peers.batches() == ["a.tif c.tif", "b.tmp"]

    since = checkpoint()
    expect upload("--exclude 'Icon?'")
      == CommandResult { stdout: "0 sent, 3 skipped, 0 failed, 1 excluded\n" }
    expect since.outgoing_calls("").is_empty()
  })
}

test "a pattern applies at any depth, and to hidden files" {
  with_scans(".DS_Store .tmp", () => {
    for name in [".DS_Store", "a.tmp"] { write_file("scans/box 1/{name}", "x") }
    expect run_command("--exclude .DS_Store --exclude '*.tmp' scans {old_url}")
      == CommandResult { stdout: "0 sent, 0 skipped, 0 failed, 4 excluded\n" }
  })
}

test "an excluded folder counts as one, whatever it holds" {
  with_scans(".Trashes/501/a.tif .Trashes/b.txt .Trashes/c.txt café[1].txt", () => {
    options = "--exclude .Trashes --exclude '*.tif' --exclude 'caf?[1].txt'"
    expect run_command("{options} scans {old_url}")
      == CommandResult { stdout: "0 sent, 0 skipped, 0 failed, 2 excluded\n" }
  })
}

test "an accepted file that has changed doesn't fail while it's excluded, and isn't forgotten" {
  with_scans("", () => {
    write_log([old_heading, request_line(["a.txt"]), acceptance_line(digested: [])])
    write_file("scans/a.txt", "one more")
    expect run_command("--exclude 'a.*' --exclude '*.txt' --exclude '.*' scans {old_url}")
      == CommandResult { stdout: "0 sent, 0 skipped, 0 failed, 1 excluded\n" }

    near_misses = "--exclude A.TXT --exclude scans --exclude a --exclude 'a.txt?'"
    expect run_command("{near_misses} scans {old_url}") == CommandResult {
      exit_code: 1,
      stdout: "failed a.txt: {changed}\n0 sent, 0 skipped, 1 failed, 0 excluded\n",
    }
  })
}

test "a pattern may begin with a dash" {
  with_scans("-old a", () => {
    expect upload("--exclude '-*'").stdout == "1 sent, 0 skipped, 0 failed, 1 excluded\n"
  })
}

test "a pattern that's empty or has a slash stops a run before it starts" {
  with_scans("a", () => {
    pattern = each("", "box 1/a.tmp", "box/", "/")
    expect_bad_setting(
      command("--exclude a --exclude '{pattern}'"),
      "--exclude: can't be empty or have a / (see --help)",
    )
  })
}

test "an open request that has an excluded file waits for a run without the pattern" {
  with_scans("a junk/b", () => {
    Peers.mishaps = [:lost_reply]
    _ = upload("--tries 1")
    write_file("scans/c", "c")
    run = upload("--exclude {each("b", "junk")}")
    expect run.exit_code == 1 and run.stdout == """
      failed a: its request can't be repeated: junk/b: it's excluded (it may have arrived)
      1 sent, 0 skipped, 1 failed, 1 excluded

      """
    expect Peers.batches() == ["a junk/b", "c"]

    expect upload() == CommandResult { stdout: "2 sent, 1 skipped, 0 failed\n" }
    expect Peers.uploads[2] == Peers.uploads[0] and Peers.stored_names() == ["a", "junk/b", "c"]
  })
}

test "--resend sends the rest of an open request without its excluded file" {
  with_scans("a b", () => {
    Peers.mishaps = [:lost_request]
    _ = upload("--tries 1")
    expect upload("--exclude b --resend")
      == CommandResult { stdout: "1 sent, 0 skipped, 0 failed, 1 excluded\n" }
    expect upload() == CommandResult { stdout: "1 sent, 1 skipped, 0 failed\n" }
    expect Peers.batches() == ["a b", "a", "b"] and Peers.uploads == logged_requests()
  })
}

test "an open request with only excluded files keeps its key, and holds up no run" {
  with_scans("a.tmp b.tmp", () => {
    Peers.mishaps = [:lost_reply, :too_many]
    kill_after(20s, command())

    since = checkpoint()
    expect upload("--exclude '*.tmp' {each("", "--resend")}")
      == CommandResult { stdout: "0 sent, 0 skipped, 0 failed, 2 excluded\n" }
    expect since.outgoing_calls("").is_empty()

    expect upload().stdout == "2 sent, 0 skipped, 0 failed\n"
    expect logged_requests().size == 1 and Peers.stored_names() == ["a.tmp", "b.tmp"]
  })
}

// What a pattern leaves out of "a b.tmp bad box/c box/d.tmp".
table Exclusion | pattern: Str | names: Str {
  first         | "a"          | "a"
  junk          | "*.tmp"      | "b.tmp box/d.tmp"
  box           | "b?x"        | "box/c box/d.tmp"
  most          | "b*"         | "b.tmp bad box/c box/d.tmp"
}

type Exclusions = List<Exclusion> where it.size <= 2

type ExcludingAttempts = List<(Attempt, Exclusions)> where it.size <= 3

test "whatever is lost, no request has an excluded file, and no file is stored twice" (
  attempts: ExcludingAttempts,
) {
  names = "a b.tmp bad box/c box/d.tmp"
  with_scans(names, () => {
    for (attempt, exclusions) in attempts {
      (Peers.mishaps, Peers.quotas_to_state) = (attempt.mishaps, attempt.quotas_to_state)
      Peers.last_words = Map()
      earlier = Peers.uploads.size
      options = exclusions.map(exclusion => "--exclude '{exclusion.pattern}'").join(" ")
      run = upload("--batch {attempt.batch} --tries {attempt.tries} {options}")

      for name in names.words() {
        if exclusions.any(exclusion => exclusion.names.words().has(name)) {
          expect not Peers.uploads[earlier..].any(sent => sent.1.has(name))
          expect not run.stdout.contains("failed {name}: ")
        } else {
          expect_true_summary(run, name)
        }
      }
    }

    (Peers.mishaps, Peers.quotas_to_state, Peers.last_words) = ([], none, Map())
    expect_true_summary(upload(), names)
    expect_each_stored_once(["a", "b.tmp", "box/c", "box/d.tmp"])
  })
}

test "a log opens if it took a gateway's 503 for not stored, or milliseconds for seconds" {
  with_scans("", () => {
    second_key = "1c0e3f52-6b7d-4e19-9a44-0d5f2b8c7e61"
    write_log([
      old_heading,
      request_line(["a.txt"]),
      wait_line,
      not_stored_line("HTTP 503: Backend fetch failed"),
      request_line(["a.txt"], second_key),
      endless_wait_line,
      acceptance_line(digested: ["a.txt"], second_key),
    ])

    write_file("scans/a.txt", "one")
    expect run_command("scans {old_url}")
      == CommandResult { stdout: "0 sent, 1 skipped, 0 failed\n" }
  })
}

test "an old log's open request outlasts a --resend that excludes all of it" {
  with_scans("", () => {
    write_log([old_heading, request_line(["a.txt", "b.tmp"]), wait_line])
    write_file("scans/a.txt", "one")
    write_file("scans/b.tmp", "two")
    expect run_command("--resend --exclude '*.txt' --exclude '*.tmp' scans {old_url}")
      == CommandResult { stdout: "0 sent, 0 skipped, 0 failed, 2 excluded\n" }

    run = run_command("--exclude '*.tmp' scans {old_url}")
    expect run.exit_code == 1 and run.stderr.contains("--resend") and run.stdout == """
      failed a.txt: its request can't be repeated: b.tmp: it's excluded (it may have arrived)
      0 sent, 0 skipped, 1 failed, 1 excluded

      """
  })
}

test "a log opens if a request went unread, and was accepted under a new field" {
  with_scans("", () => {
    write_log([
      old_heading,
      request_line(["a.txt"]),
      unread_line,
      `{"type":"field","name":"scan"}`,
      acceptance_line(digested: ["a.txt"]),
    ])

    write_file("scans/a.txt", "one")
    expect run_command("scans {old_url}")
      == CommandResult { stdout: "0 sent, 1 skipped, 0 failed\n" }
  })
}

test "a log is damaged if it says that a request went unread after it ended" {
  with_scans("", () => {
    acceptance = acceptance_line(digested: ["a.txt"])
    write_log([old_heading, request_line(["a.txt"]), acceptance, unread_line])
    write_file("scans/a.txt", "one")
    expect run_command("scans {old_url}")
      == CommandResult { exit_code: 2, stderr: "bulk-upload: the log is damaged at line 4\n" }
  })
}

test "a request whose acceptance was cut short is still open" {
  with_scans("", () => {
    cut_short = `{"type":"accepted","key":"87bd1825-2f88-`
    write_file(log_path, [old_heading, request_line(["a.txt"]), cut_short].join("\n"))
    write_file("scans/a.txt", "one more")
    run = run_command("scans {old_url}")
    expect run.exit_code == 1 and run.stderr.contains("--resend") and run.stdout == """
      failed a.txt: its request can't be repeated: a.txt: it changed after it was listed (it may have arrived)
      0 sent, 0 skipped, 1 failed

      """
  })
}
