// Rule 6 of NOTES.md: a file that may have arrived is only sent again under the same key.
import server/scenarios {
  CommandResult, Peers, remove_file, run_command, start_command, wait, write_file,
}
import ./archive { Archive, Mishap }
import ./old_logs { old_heading, old_url, request_line }
import ./story {
  Attempt, command, expect_each_stored_once, expect_true_summary, interrupt, logged_records,
  logged_requests, upload, with_scans, write_log, write_one_and_two,
}

with scenarios, Peers = Archive {}

test "a request whose reply is lost is repeated under its key, even after a refusal" {
  with_scans("a b", () => {
    (Peers.replies_to_lose, Peers.crowding) = (1, [false, true])
    expect upload().stdout == "2 sent, 0 skipped, 0 failed\n"
    expect Peers.batches() == ["a b", "a b", "a b"] and Peers.stored_names() == ["a", "b"]
    expect logged_requests().size == 1
  })
}

test "a request that's never answered fails, and the next run repeats it" {
  with_scans("a b c", () => {
    Peers.replies_to_lose = 2
    run = upload("--batch 2 --tries 2")
    expect run.exit_code == 1 and run.stdout.count("(it may have arrived)") == 2
    expect run.stdout.ends_with("1 sent, 0 skipped, 2 failed\n")

    expect upload("--batch 1").stdout == "2 sent, 1 skipped, 0 failed\n"
    expect Peers.batches() == ["a b", "a b", "c", "a b"]
    expect Peers.stored_names() == ["a", "b", "c"]
  })
}

test "a refusal of a repeat doesn't use up a try" {
  with_scans("a", () => {
    Peers.mishaps = [:lost_reply, :too_many, :too_many]
    expect upload("--tries 2").stdout == "1 sent, 0 skipped, 0 failed\n"
  })
}

test "a repeat only waits for as many bytes as it really takes" {
  with_scans("a b", () => {
    Peers.mishaps = [:lost_request]
    _ = upload("--tries 1")
    fits = each(true, false)
    Peers.byte_limit = Peers.bodies.values()[0].size - if fits { 0 } else { 1 }

    wait(Peers.window)
    expect upload().exit_code == if fits { 0 } else { 1 }
    expect Peers.uploads.size == if fits { 2 } else { 1 }
  })
}

test "a repeat that's barred stops the run, and its files are still in doubt" {
  with_scans("a b c", () => {
    Peers.mishaps = [:lost_reply, :unauthorized]
    expect upload("--batch 2").stdout == """
      failed a: HTTP 401: unauthorized (it may have arrived)
      failed b: HTTP 401: unauthorized (it may have arrived)
      failed c: HTTP 401: unauthorized
      0 sent, 0 skipped, 3 failed

      """
  })
}

test "a repeat that's rejected is settled, and its good files are sent" {
  with_scans("a bad", () => {
    Peers.mishaps = [:lost_reply]
    if each(false, true) { _ = upload("--tries 1") }  // Then it's the next run that repeats it.
    expect upload().stdout == "failed bad: HTTP 422: not a scan\n1 sent, 0 skipped, 1 failed\n"
    expect Peers.batches() == ["a bad", "a bad", "a", "bad"]
  })
}

test "no reply that was given without a look at the key settles a repeat" {
  with_scans("a b", () => {
    mishap = each(Mishap.all)
    Peers.mishaps = [:lost_reply, mishap]

    // The repeat is made by the same run, or by the next.
    tries = each(2, 1)
    for _ in 0..2 { _ = upload("--tries {tries}") }

    expect upload().exit_code == 0
    expect Peers.batches() == ["a b", "a b", "a b"] and Peers.stored_names() == ["a", "b"]
    expect logged_requests().size == 1
  })
}

test "a sign-in page's 200 leaves a request in doubt, and a rerun repeats it" {
  with_scans("", () => {
    write_one_and_two()
    Peers.uploads_before_page = 1
    run = upload("--batch 1")
    expect run.exit_code == 1 and run.stdout == """
      failed b.txt: the server gave no quota: HTTP 200, after HTTP 200: sign_in_page (it may have arrived)
      1 sent, 0 skipped, 1 failed

      """
    expect Peers.quota_requests == 2

    Peers.uploads_before_page = none
    expect upload("--batch 1") == CommandResult { stdout: "1 sent, 1 skipped, 0 failed\n" }
    expect Peers.batches() == ["a.txt", "b.txt", "b.txt"] and Peers.uploads[1] == Peers.uploads[2]
    expect Peers.stored_names() == ["a.txt", "b.txt"]
  })
}

test "a gateway's 400 to a repeat doesn't get files stored twice" {
  with_scans("", () => {
    write_one_and_two()
    Peers.mishaps = [:lost_reply, :bad_request]
    expect upload() == CommandResult { stdout: "2 sent, 0 skipped, 0 failed\n" }
    expect Peers.uploads.size == 3 and Peers.uploads.all(sent => sent == Peers.uploads[0])
    expect Peers.stored_names() == ["a.txt", "b.txt"]
  })
}

test "a gateway's 503 with Retry-After leaves a request in doubt, and uses a try" {
  with_scans("a.txt b.txt", () => {
    Peers.mishaps = [:gave_up, :gave_up, :gave_up]
    run = upload("--tries 3")
    expect run.exit_code == 1 and run.stdout == """
      failed a.txt: HTTP 503: gave_up (it may have arrived)
      failed b.txt: HTTP 503: gave_up (it may have arrived)
      0 sent, 0 skipped, 2 failed

      """
    expect Peers.uploads.size == 3

    expect upload().stdout == "2 sent, 0 skipped, 0 failed\n"
    expect Peers.uploads.size == 4 and Peers.uploads.all(sent => sent == Peers.uploads[0])
    expect Peers.stored_names() == ["a.txt", "b.txt"]
  })
}

type Attempts = List<Attempt> where it.size <= 3

test "whatever a gateway answers, each summary is true, and no file is stored twice" (
  attempts: Attempts,
) {
  names = "a b bad c d"
  with_scans(names, () => {
    for attempt in attempts {
      (Peers.mishaps, Peers.quotas_to_state) = (attempt.mishaps, attempt.quotas_to_state)
      Peers.last_words = Map()
      expect_true_summary(upload("--batch {attempt.batch} --tries {attempt.tries}"), names)
    }

    (Peers.mishaps, Peers.quotas_to_state, Peers.last_words) = ([], none, Map())
    expect_true_summary(upload(), names)
    expect_each_stored_once(["a", "b", "c", "d"])
  })
}

test "a repeat that's rejected for a new field keeps its key" {
  with_scans("a b", () => {
    Peers.mishaps = [:lost_reply]
    _ = upload("--tries 1")
    write_file("profile", `{"field": "typo"}`)
    for _ in 0..2 {
      expect upload("--tries 1 --profile profile").stdout
        .starts_with("failed a: HTTP 400: no file (it may have arrived)\n")
    }

    expect upload().stdout == "2 sent, 0 skipped, 0 failed\n"
    expect Peers.uploads.size == 4 and Peers.uploads.all(sent => sent == Peers.uploads[0])
    expect Peers.stored_names() == ["a", "b"]
  })
}

test "a repeat under the field that it was made with is still settled by a rejection" {
  with_scans("a bad", () => {
    (Peers.field, Peers.mishaps) = ("scan", [:lost_reply])
    write_file("profile", `{"field": "scan"}`)
    _ = upload("--tries 1 --profile profile")
    expect upload("--profile profile").stdout
      == "failed bad: HTTP 422: not a scan\n1 sent, 0 skipped, 1 failed\n"
  })
}

test "files that may have arrived aren't put in a new request if theirs can't be repeated" {
  with_scans("a b", () => {
    Peers.replies_to_lose = 1
    _ = upload("--tries 1")
    match each(0..3) {
      0 => write_file("scans/b", "longer")
      1 => remove_file("scans/b")
      else => Peers.file_limit = 1
    }

    wait(Peers.window)  // A new limit applies from the next reset.
    expect upload().stdout.starts_with("failed a: its request can't be repeated: ")
    expect Peers.uploads.size == 1
  })
}

test "of the files that hold up a repeat, the token file is named before an excluded one" {
  with_scans("", () => {
    write_log([old_heading, request_line(["a.tmp", "b.txt", "key.txt"])])
    write_file("scans/a.tmp", "one")
    write_file("scans/b.txt", "two")
    write_file("scans/key.txt", "k3y")
    run = run_command("--token-file scans/key.txt --exclude '*.tmp' scans {old_url}")
    expect run.exit_code == 1 and run.stderr.contains("--resend") and run.stdout == """
      failed b.txt: its request can't be repeated: key.txt: it's the token file (it may have arrived)
      0 sent, 0 skipped, 1 failed, 1 excluded

      """
  })
}

test "--resend sends files that may have arrived in new requests, and no others" {
  with_scans("a b c", () => {
    Peers.replies_to_lose = 1
    expect upload("--tries 1 --batch 2").stderr.contains("--resend")
    remove_file("scans/b")
    expect upload("--resend") == CommandResult { stdout: "1 sent, 1 skipped, 0 failed\n" }
    expect Peers.batches() == ["a b", "c", "a"] and Peers.uploads == logged_requests()
  })
}

test "Ctrl-C while a request waits its turn doesn't leave it in doubt" {
  with_scans("a", () => {
    run = start_command(command("--rate 1"))
    wait(500ms)
    interrupt(run)
    expect run.stdout() == "failed a: interrupted\n0 sent, 0 skipped, 1 failed\n"
    expect logged_records().last() is some(:not_stored(_))
  })
}
