// Rule 7 of NOTES.md: a token only leaves in its header, and is renewed after a 401.
import server/scenarios {
  Behavior, CommandResult, Peers, checkpoint, run_command, set_peer_behavior, start_command, wait,
  write_file,
}
import ./archive { Archive }
import ./old_logs { old_url }
import ./story {
  ample_quota, command, count_requests, expect_bad_setting, logged_requests, rate_limited, read_log,
  upload, with_scans, write_one_and_two,
}

with scenarios, Peers = Archive {}

fn require_token() {
  Peers.token = "s3cret"
  write_file("key", "s3cret\n")
}

fn expect_no_token(run: CommandResult) {
  log = read_log()
  expect not [run.stdout, run.stderr, log].any(
    text => text.contains("s3") or text.contains("fresh")
  )
}

test "every request has the token, with a profile or without" {
  with_scans("a b c", () => {
    require_token()
    if each(false, true) { count_requests(3, 2s) } else { write_file("profile", "\{}") }
    expect upload("--batch 1 --token-file key --profile profile").stdout
      == "3 sent, 0 skipped, 0 failed\n"
    expect Peers.credentials.size == Peers.call_times.size
    expect Peers.credentials.all(given => given == "Bearer s3cret")
  })
}

test "a profile puts the bare token in a header of its own" {
  with_scans("a", () => {
    require_token()
    Peers.token_header = "x-api-key"
    write_file("profile", `{"token_header": "X-Api-Key"}`)
    expect upload("--token-file key --profile profile").exit_code == 0
    expect Peers.credentials == ["s3cret", "s3cret"]
  })
}

test "a bad token stops a run before it starts" {
  with_scans("a", () => {
    arguments = command("--token-file key")
    expect_bad_setting(arguments, "--token-file: key: no such file or folder")
    write_file("key", "s3cret\nX-Other: 1\n")
    expect_bad_setting(
      arguments,
      "--token-file: it has to hold one token, of visible ASCII characters",
    )

    write_file("key", "s3cret\n")
    expect_bad_setting(
      "--token-file key scans http://archive.example/upload",
      "--token-file: it needs https://, unless the host is localhost, 127.0.0.1 or [::1]",
    )

    write_file("profile", `{"token_header": "X-Api-Key"}`)
    expect_bad_setting(command("--profile profile"), "--profile: `token_header` needs --token-file")
  })
}

test "a reply that quotes the token is printed and logged without it" {
  with_scans("b.txt", () => {
    require_token()
    padding = "x".repeat(each(0, 993))
    (Peers.token_header, Peers.rejection) = ("x-api-key", "{padding}key s3cret may not store this")
    write_file("scans/a.txt", "bad")
    write_file("profile", `{"token_header": "X-Api-Key"}`)

    run = upload("--token-file key --profile profile")
    reason = if padding.is_empty() {
      "key [token] may not store this"
    } else {
      "{padding}key [token]"
    }

    expect run.exit_code == 1
      and run.stdout == "failed a.txt: HTTP 422: {reason}\n1 sent, 0 skipped, 1 failed\n"
    expect_no_token(run)
  })
}

test "a token is hidden in the answer to an ask, and in what's said of a wait" {
  with_scans("a", () => {
    require_token()
    write_file("profile", `{"ask": "/limits"}`)
    refusal = Behavior { response: :status(429), headers: [("retry-after", "5")], body: "s3cret!" }
    set_peer_behavior("archive", refusal)
    run = start_command(command("--token-file key --profile profile"))
    wait(1s)
    set_peer_behavior("archive", Behavior { response: :status(403), body: "s3cret?" })

    expect run.wait_for_exit(1m) == 1
    expect run.stderr() == "waiting 5s for the server (HTTP 429: [token]!)\n"
    expect run.stdout().starts_with("failed a: the server gave no quota: HTTP 403: [token]?\n")
  })
}

test "an expired token is hidden after a new one has been taken up, and isn't tried again" {
  with_scans("a", () => {
    require_token()
    write_file("profile", `{"ask": "/limits"}`)
    expired = Behavior { response: :status(401), headers: ample_quota, body: "not s3cret or fresh" }
    set_peer_behavior("archive", Behavior { ..expired, delay: 1s })
    since = checkpoint()
    run = start_command(command("--token-file key --profile profile"))
    wait(500ms)
    is_renewed = each(false, true)
    if is_renewed { write_file("key", "fresh") }

    expect run.wait_for_exit(1m) == 1
    expect run.stdout().lines()[0]
      == "failed a: HTTP 401: not [token] or {if is_renewed { "[token]" } else { "fresh" }}"
    expect since.outgoing_calls("").size == if is_renewed { 2 } else { 1 }
  })
}

test "a request whose reply was lost is repeated under its key with a new token" {
  with_scans("", () => {
    write_one_and_two()
    require_token()
    Peers.mishaps = [:lost_reply]
    run = start_command(command("--token-file key --tries 2"))
    wait(200ms)
    Peers.token = "fresh"
    write_file("key", "fresh\n")

    expect run.wait_for_exit(1m) == 0 and run.stdout() == "2 sent, 0 skipped, 0 failed\n"
    expect Peers.credentials.map(given => given.trim_prefix("Bearer "))
      == ["s3cret", "s3cret", "s3cret", "fresh", "fresh"]
    expect Peers.uploads.size == 2 and Peers.uploads[0] == Peers.uploads[1]
    expect Peers.stored_names() == ["a.txt", "b.txt"]
  })
}

test "a 401 to a first try or to a repeat is mended by a new token, and uses no try" {
  with_scans("a b", () => {
    require_token()
    is_repeat = each(false, true)
    if is_repeat {
      Peers.mishaps = [:lost_reply]
      _ = upload("--token-file key --tries 1")
    }

    run = start_command(command("--token-file key --tries 1 --rate 1"))
    wait(500ms)  // The quota has been asked for, and the upload is waiting its turn.
    Peers.token = "fresh"
    write_file("key", "fresh\n")

    expect run.wait_for_exit(1m) == 0 and Peers.stored_names() == ["a", "b"]
    expect logged_requests().size == if is_repeat { 1 } else { 2 }
    expect_no_token(CommandResult { stdout: run.stdout(), stderr: run.stderr() })
  })
}

test "a run stops once the file has no token but those that have had a 401" {
  with_scans("a", () => {
    require_token()
    Peers.mishaps = [:lost_reply]
    run = start_command(command("--token-file key --rate 1"))
    wait(1500ms)  // The upload has been stored.
    Peers.token = "another"
    write_file("key", "fresh\n")
    scenarios.wait_for(5s, () => Peers.credentials.size == 3)
    wait(500ms)
    write_file("key", each("s3cret", "fresh", "", "two words"))

    expect run.wait_for_exit(1m) == 1 and Peers.credentials[3..] == ["Bearer fresh"]
    expect run.stdout()
      == "failed a: the server gave no quota: HTTP 401 (it may have arrived)\n"
        + "0 sent, 0 skipped, 1 failed\n"

    write_file("key", "another")
    expect upload("--token-file key").stdout == "1 sent, 0 skipped, 0 failed\n"
    expect Peers.uploads[0] == Peers.uploads[1] and Peers.stored_names() == ["a"]
  })
}

test "a token file in the folder is left out of the upload and the summary" {
  with_scans("", () => {
    write_file("scans/token.txt", "s3cret\n")
    write_file("profile", rate_limited.replace(`"ask"`, `"token_header": "X-Api-Key", "ask"`))
    expect run_command("--token-file scans/token.txt --profile profile --log log scans {old_url}")
      == CommandResult { stdout: "0 sent, 0 skipped, 0 failed\n" }

    Peers.token = "s3cret"
    write_file("scans/a", "a")
    expect upload("--token-file ./scans/token.txt").stdout == "1 sent, 0 skipped, 0 failed\n"
    expect Peers.batches() == ["a"]
  })
}

test "an open request that has the token file isn't repeated" {
  with_scans("a key", () => {
    Peers.mishaps = [:lost_request]
    _ = upload("--tries 1")
    Peers.token = "key"
    expect upload("--token-file scans/key").stdout == """
      failed a: its request can't be repeated: key: it's the token file (it may have arrived)
      0 sent, 0 skipped, 1 failed

      """
    expect upload("--token-file scans/key --resend").exit_code == 0
    expect Peers.batches() == ["a key", "a"]
  })
}
