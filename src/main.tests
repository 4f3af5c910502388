// These tests run the real main, for what concerns a run as a whole. Those for each rule are in
// runs/, with the helpers and the fake servers.
import tasks
import server/scenarios {
  CommandResult, Peers, power_loss, run_command, start_command, wait, write_file,
}
import ./runs/archive { Archive }
import ./runs/story { command, expect_each_stored_once, interrupt, upload, with_scans }

with scenarios, Peers = Archive {}

test "files go several to a request, and a rerun sends only the new ones" {
  with_scans("a b c", () => {
    expect upload("--batch 2") == CommandResult { stdout: "3 sent, 0 skipped, 0 failed\n" }
    write_file("scans/d", "d")
    expect upload() == CommandResult { stdout: "1 sent, 3 skipped, 0 failed\n" }
    expect Peers.batches() == ["a b", "c", "d"]
    expect Peers.stored.all(file => file.1 == file.0.bytes)
  })
}

test "a run that can't start exits with 2" {
  with_scans("a", () => {
    _ = upload()
    for arguments in ["scans ftp://x", "nowhere http://x", "scans http://other", "scans"] {
      expect run_command(arguments).exit_code == 2
    }

    expect upload("--batch 0").exit_code == 2 and upload("--log scans/a").exit_code == 2
  })
}

test "Ctrl-C during a wait prints the summary" {
  with_scans("a b", () => {
    Peers.file_limit = 1
    run = start_command(command())
    wait(20s)
    interrupt(run)
    expect run.stdout() == "failed b: interrupted\n1 sent, 0 skipped, 1 failed\n"
  })
}

test "whatever fails, a rerun ends with each good file stored once" {
  with_scans("a b bad c", () => {
    (Peers.is_heard, Peers.file_limit) = (false, 3)
    _ = simulate(() => upload("--batch 2"))

    expect upload().stdout.starts_with("failed bad: HTTP 422: not a scan\n")
    power_loss()
    expect upload().stdout == "failed bad: HTTP 422: not a scan\n0 sent, 3 skipped, 1 failed\n"
    expect_each_stored_once(["a", "b", "c"])
  })
}

test "two runs at once don't send a file twice" {
  with_scans("a b c", () => {
    runs = simulate(only: [], () => tasks.map_index(2, _ => upload("--batch 1")))
    expect runs.any(run => run.exit_code == 0)
    expect runs.all(
      run => run.exit_code == 0 or run.stderr.contains("another run is using the log")
    )
    expect_each_stored_once(["a", "b", "c"])
  })
}
