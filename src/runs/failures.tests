// Rule 4 of NOTES.md: each file is counted once, and one that fails has its reason.
import server/scenarios {
  Behavior, CommandResult, Peers, run_command, set_peer_behavior, start_command, wait, write_file,
}
import ./archive { Archive, Mishap }
import ./old_logs { acceptance_line, old_heading, old_url, request_line }
import ./story {
  ample_quota, changed, command, logged_requests, make_link, upload, with_scans, write_log,
}

with scenarios, Peers = Archive {}

test "a rejected file fails with the server's reason, and the rest of its batch is sent" {
  with_scans("a bad c d", () => {
    Peers.file_limit = 100
    expect upload() == CommandResult {
      exit_code: 1,
      stdout: "failed bad: HTTP 422: not a scan\n3 sent, 0 skipped, 1 failed\n",
    }

    expect Peers.batches() == ["a bad c d", "a bad", "a", "bad", "c d"]

    write_file("scans/bad", "mended")
    expect upload().stdout == "1 sent, 3 skipped, 0 failed\n"
  })
}

test "a gateway's 400 to a first try halves the batch, and leaves nothing in doubt" {
  with_scans("a b", () => {
    Peers.mishaps = [:bad_request, :bad_request]
    expect upload().stdout == "failed a: HTTP 400: bad_request\n1 sent, 0 skipped, 1 failed\n"
    expect Peers.batches() == ["a b", "a", "b"]
  })
}

test "a server that takes nothing from us stops the run" {
  with_scans("a b", () => {
    set_peer_behavior("archive", Behavior {
      response: :status(401),
      headers: ample_quota,
      body: "who?",
    })

    expect upload("--batch 1").stdout
      == "failed a: HTTP 401: who?\nfailed b: HTTP 401: who?\n0 sent, 0 skipped, 2 failed\n"
  })
}

test "a file fails with the reason of the last reply that it got" {
  with_scans("a", () => {
    mishap = each(Mishap.bad_gateway, Mishap.too_slow, Mishap.forbidden, Mishap.not_found)
    Peers.mishaps = [:lost_reply, mishap]
    is_repeat = each(true, false)
    if not is_repeat { _ = Peers.mishaps.remove(0) }

    doubt = if is_repeat or mishap is :bad_gateway | :too_slow {
      " (it may have arrived)"
    } else {
      ""
    }

    expect upload("--tries {Peers.mishaps.size}").stdout
      == "failed a: HTTP {mishap.status}: {mishap.name}{doubt}\n0 sent, 0 skipped, 1 failed\n"
  })
}

test "the server's reason isn't lost if it then gives no quota" {
  with_scans("a b", () => {
    (Peers.mishaps, Peers.quotas_to_state) = ([:forbidden], 1)
    reason = "the server gave no quota: HTTP 200, after HTTP 403: forbidden"
    expect upload().stdout
      == "failed a: {reason}\nfailed b: {reason}\n0 sent, 0 skipped, 2 failed\n"
  })
}

test "the server's reason isn't lost if the last try gets no reply" {
  with_scans("a", () => {
    Peers.mishaps = [:unavailable, :lost_request]
    expect upload("--tries 2").stdout
      .lines()[0]
      .ends_with("without a response, after HTTP 503: unavailable (it may have arrived)")
  })
}

test "a long reason is cut" {
  with_scans("a", () => {
    set_peer_behavior("archive", Behavior {
      response: :status(422),
      headers: ample_quota,
      body: "x".repeat(999) + "é".repeat(5000),
    })

    expect upload().stdout.lines()[0] == "failed a: HTTP 422: {"x".repeat(999)}"
  })
}

test "a file that can't be put in a form doesn't hold up the others" {
  with_scans("a b%22 c", () => {
    expect upload().stdout
      == "failed b%22: a form can't carry its name\n2 sent, 0 skipped, 1 failed\n"
  })
}

test "an entry that isn't a file is counted as failed" {
  with_scans("a c", () => {
    make_link("a", "scans/b")
    expect upload() == CommandResult {
      exit_code: 1,
      stdout: "failed b: it isn't a regular file\n2 sent, 0 skipped, 1 failed\n",
    }
  })
}

test "a file that changes while the run waits fails, and the rest of its batch is sent" {
  with_scans("a b c", () => {
    Peers.crowding = [true]
    run = start_command(command())
    wait(20s)
    write_file("scans/b", "longer")

    expect run.wait_for_exit(1m) == 1
    expect run.stdout() == "failed b: it changed after it was listed\n2 sent, 0 skipped, 1 failed\n"
    expect Peers.stored_names() == ["a", "c"]
  })
}

test "if a body breaks off, the quota is asked for again, and the other files are sent" {
  with_scans("a b", () => {
    run = start_command(command("--rate 1"))
    wait(500ms)  // The form has been made, and is waiting its turn.
    write_file("scans/b", "longer")

    expect run.wait_for_exit(1m) == 1
    expect run.stdout() == "failed b: it changed after it was listed\n1 sent, 0 skipped, 1 failed\n"
    expect logged_requests().map(request => request.1.join(" ")) == ["a b", "a"]
    expect Peers.quota_requests == 2 and Peers.batches() == ["a"]
  })
}

test "a tree is reported in order of whole name, without its logs and its junk" {
  with_scans("a/deep/.upload-log.jsonl a/deep/t.tmp a/junk/1.txt a/junk/2.tmp", () => {
    names: [Str] = ["a b/x.txt", "a.txt", "a/.hidden", "a/deep/er/y.txt", "a0.txt", "z.txt"]
    write_log([old_heading, request_line(names), acceptance_line(digested: names)])
    for name in names {
      write_file("scans/{name}", if name == "a/.hidden" { "one" } else { "uno" })
    }

    failures = names.filter(name => name != "a/.hidden").map(name => "failed {name}: {changed}\n")
    expect run_command("--exclude '*.tmp' --exclude junk scans {old_url}") == CommandResult {
      exit_code: 1,
      stdout: failures.join("") + "0 sent, 1 skipped, 5 failed, 2 excluded\n",
    }
  })
}
