// Rule 2 of NOTES.md: after a refusal, nothing is sent before its reset, even by a rerun.
import server/scenarios {
  Behavior, CommandResult, Peers, checkpoint, power_loss, set_peer, set_peer_behavior,
  start_command, wait, write_file,
}
import ./archive { Archive, Pair }
import ./old_logs { endless_wait_line }
import ./story {
  command, interrupt, kill_after, log_path, logged_records, read_log, stop, upload, with_scans,
}

with scenarios, Peers = Archive {}

// Answers every call with this status, and a quota of one pair that's reset in 5 seconds.
fn state_quota(status: Int, pair: Pair, remaining: Int, limit: Int) {
  set_peer_behavior("archive", Behavior {
    response: :status(status),
    headers: [
      ("quota-{pair.name}-remaining", "{remaining}"),
      ("quota-{pair.name}-limit", "{limit}"),
      ("quota-reset", "5"),
    ],
  })
}

test "a refused batch is sent after the reset" {
  with_scans("a b", () => {
    Peers.crowding = [true]
    expect upload() == CommandResult {
      stdout: "2 sent, 0 skipped, 0 failed\n",
      stderr: "waiting 60s for the server (HTTP 429: over quota)\n",
    }

    expect Peers.batches() == ["a b", "a b"] and Peers.stored_names() == ["a", "b"]
  })
}

test "a rerun waits out the refusal that a killed run got" {
  with_scans("a", () => {
    Peers.crowding = [true]
    kill_after(20s, command())

    expect upload().stdout == "1 sent, 0 skipped, 0 failed\n"
    expect Peers.resets_at - Peers.window < Peers.quiet_until + 1s  // It wasn't late either.
  })
}

test "a refusal for quota is waited out whatever its status, by a rerun too" {
  with_scans("a b", () => {
    (Peers.crowding, Peers.left_by_crowd) = ([true], 1)
    Peers.refusal_status = each(403, 413, 503, 507)
    if each(false, true) { kill_after(20s, command()) }

    expect upload().stdout == "2 sent, 0 skipped, 0 failed\n"
    expect Peers.resets_at - Peers.window < Peers.quiet_until + 1s
  })
}

test "a refusal outlasts any number of runs that are stopped during it, with --resend or not" {
  with_scans("a", () => {
    Peers.mishaps = [:lost_reply, :too_many]
    options = each("", "--resend")
    for run_options in ["", options, options] {
      run = start_command(command(run_options))
      wait(10s)
      stop(run, each(:kill, :int))
      power_loss()
    }

    expect Peers.uploads.size == 2 and Peers.quiet_until > Clock.now()
    expect upload().stdout == "1 sent, 0 skipped, 0 failed\n"
  })
}

test "each way to give a refusal's time is obeyed to the second, by a rerun too" {
  with_scans("a", () => {
    // The server's clock is years behind.
    date: (Text, Text) = ("date", "Mon, 01 Mar 2021 12:00:00 GMT")
    time: Text = each("90", "89.5", "90, 90", "5,90", "Mon, 01 Mar 2021 12:01:30 GMT")
    (status, header) = each((429, "quota-reset"), (429, "retry-after"), (503, "retry-after"))
    set_peer_behavior("archive", Behavior {
      response: :status(status),
      headers: [date, (header, time)],
    })

    since = checkpoint()
    var run = start_command(command())
    wait(30s)
    if each(false, true) {
      stop(run)
      run = start_command(command())
    }

    wait(59900ms)
    expect since.outgoing_calls("").size == 1
    wait(200ms)
    expect since.outgoing_calls("").size == 2
    interrupt(run)
  })
}

test "a reset in Unix milliseconds is obeyed to the second, by a rerun too" {
  with_scans("a", () => {
    set_peer_behavior("archive", Behavior {
      response: :status(429),
      headers: [("date", "Mon, 01 Mar 2021 12:00:00 GMT"), ("quota-reset", "1614600002000")],
    })

    since = checkpoint()
    var run = start_command(command())
    wait(1s)
    expect run.stderr().starts_with("waiting 2s for the server")
    if each(false, true) {
      stop(run)
      run = start_command(command())
    }

    set_peer("archive", :ok)
    wait(900ms)
    expect since.outgoing_calls("").size == 1
    expect run.wait_for_exit(500ms) == 0
  })
}

test "a reset that's ages away is still obeyed, by a rerun too" {
  with_scans("a", () => {
    seconds = each("9007199255", "9223372036854775807", "99999999999999999999999")
    set_peer_behavior("archive", Behavior {
      response: :status(429),
      headers: [("retry-after", seconds)],
    })

    since = checkpoint()
    for _ in 0..2 {
      run = start_command(command())
      wait(48h)
      interrupt(run)
    }

    expect since.outgoing_calls("").size == 1
  })
}

test "a wait that's logged stands however long it is, until its line is deleted" {
  with_scans("a", () => {
    _ = upload()
    write_file("scans/b", "b")
    log = read_log()
    write_file(log_path, "{log}{endless_wait_line}\n")

    since = checkpoint()
    run = upload()  // The limiter gives up on a wait that it can't ever see the end of.
    expect run.exit_code == 1 and run.stderr.contains("as it asked an earlier run to")
    expect since.outgoing_calls("").is_empty()

    write_file(log_path, log)
    expect upload() == CommandResult { stdout: "1 sent, 1 skipped, 0 failed\n" }
  })
}

test "a 429 that gives no time is backed off from, and given up on" {
  with_scans("a", () => {
    set_peer_behavior("archive", Behavior { response: :status(429) })
    since = checkpoint()
    expect upload("--tries 3").stdout.starts_with("failed a: the server gave no quota: HTTP 429\n")
    expect since.outgoing_calls("").size == 3
  })
}

test "a HEAD that's turned away with nothing remaining is waited out each time, by a rerun too" {
  with_scans("a", () => {
    state_quota(each(403, 413, 503, 507), each(Pair.all), remaining: 0, limit: 900)
    since = checkpoint()
    var run = start_command(command("--tries 1"))
    wait(1s)
    if each(false, true) {
      stop(run)
      run = start_command(command("--tries 1"))
    }

    wait(3900ms)
    expect since.outgoing_calls("").size == 1
    wait(200ms)
    expect since.outgoing_calls("").size == 2

    state_quota(200, :files, remaining: 9, limit: 9)
    expect run.wait_for_exit(6s) == 0 and run.stdout() == "1 sent, 0 skipped, 0 failed\n"
  })
}

test "any other HEAD leaves a rerun nothing to wait for" {
  with_scans("a", () => {
    (status, remaining) = each((200, 0), (500, 0), (403, 1))
    state_quota(status, :bytes, remaining, limit: 900)
    kill_after(1s, command())
    expect logged_records().is_empty()
  })
}

test "a HEAD that's turned away by a limit of 0 isn't waited out for ever" {
  with_scans("a b", () => {
    pair = each(Pair.all)
    state_quota(each(403, 503), pair, remaining: 0, limit: 0)
    since = checkpoint()
    reason = "the server's quota is 0 {pair.name} at most"
    expect upload().stdout
      == "failed a: {reason}\nfailed b: {reason}\n0 sent, 0 skipped, 2 failed\n"
    expect since.outgoing_calls("").size == 1
  })
}
