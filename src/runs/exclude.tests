// Rule 8 of NOTES.md: no request carries an excluded file, and the log forgets none.
import server/scenarios { CommandResult, Peers, checkpoint, run_command, write_file }
import ./archive { Archive }
import ./old_logs { acceptance_line, old_heading, old_url, request_line, wait_line }
import ./story {
  Attempt, changed, command, expect_bad_setting, expect_each_stored_once, expect_true_summary,
  kill_after, logged_requests, upload, with_scans, write_log,
}

with scenarios, Peers = Archive {}

test "excluded files are left out of the batches, for that run alone" {
  with_scans("a.tif b.tmp c.tif", () => {
    write_file("scans/Icon\r", "")
    expect upload("--batch 2 --exclude '*.tmp' --exclude 'Icon?'")
      == CommandResult { stdout: "2 sent, 0 skipped, 0 failed, 2 excluded\n" }
    expect upload("--exclude 'Icon?' --exclude 'a.*'")
      == CommandResult { stdout: "1 sent, 1 skipped, 0 failed, 2 excluded\n" }
    expect Peers.batches() == ["a.tif c.tif", "b.tmp"]

    since = checkpoint()
    expect upload("--exclude 'Icon?'")
      == CommandResult { stdout: "0 sent, 3 skipped, 0 failed, 1 excluded\n" }
    expect since.outgoing_calls("").is_empty()
  })
}

test "a pattern applies at any depth, and to hidden files" {
  with_scans(".DS_Store .tmp", () => {
    for name in [".DS_Store", "a.tmp"] { write_file("scans/box 1/{name}", "x") }
    expect run_command("--exclude .DS_Store --exclude '*.tmp' scans {old_url}")
      == CommandResult { stdout: "0 sent, 0 skipped, 0 failed, 4 excluded\n" }
  })
}

test "an excluded folder counts as one, whatever it holds" {
  with_scans(".Trashes/501/a.tif .Trashes/b.txt .Trashes/c.txt café[1].txt", () => {
    options = "--exclude .Trashes --exclude '*.tif' --exclude 'caf?[1].txt'"
    expect run_command("{options} scans {old_url}")
      == CommandResult { stdout: "0 sent, 0 skipped, 0 failed, 2 excluded\n" }
  })
}

test "a carriage return in a pattern leaves out a Mac's Icon file, and not a folder named Icons" {
  with_scans("Icons/a", () => {
    write_file("scans/Icon\r", "")
    expect upload("--exclude 'Icon\r'").stdout == "1 sent, 0 skipped, 0 failed, 1 excluded\n"
    expect Peers.stored_names() == ["Icons/a"]
  })
}

test "a pattern may begin with a dash" {
  with_scans("-old a", () => {
    expect upload("--exclude '-*'").stdout == "1 sent, 0 skipped, 0 failed, 1 excluded\n"
  })
}

test "a pattern that's empty or has a slash stops a run before it starts" {
  with_scans("a", () => {
    pattern = each("", "box 1/a.tmp", "box/", "/")
    expect_bad_setting(
      command("--exclude a --exclude '{pattern}'"),
      "--exclude: can't be empty or have a / (see --help)",
    )
  })
}

test "an accepted file that has changed doesn't fail while it's excluded, and isn't forgotten" {
  with_scans("", () => {
    write_log([old_heading, request_line(["a.txt"]), acceptance_line(digested: [])])
    write_file("scans/a.txt", "one more")
    expect run_command("--exclude 'a.*' --exclude '*.txt' --exclude '.*' scans {old_url}")
      == CommandResult { stdout: "0 sent, 0 skipped, 0 failed, 1 excluded\n" }

    near_misses = "--exclude A.TXT --exclude scans --exclude a --exclude 'a.txt?'"
    expect run_command("{near_misses} scans {old_url}") == CommandResult {
      exit_code: 1,
      stdout: "failed a.txt: {changed}\n0 sent, 0 skipped, 1 failed, 0 excluded\n",
    }
  })
}

test "an open request that has an excluded file waits for a run without the pattern" {
  with_scans("a junk/b", () => {
    Peers.mishaps = [:lost_reply]
    _ = upload("--tries 1")
    write_file("scans/c", "c")
    run = upload("--exclude {each("b", "junk")}")
    expect run.exit_code == 1 and run.stdout == """
      failed a: its request can't be repeated: junk/b: it's excluded (it may have arrived)
      1 sent, 0 skipped, 1 failed, 1 excluded

      """
    expect Peers.batches() == ["a junk/b", "c"]

    expect upload() == CommandResult { stdout: "2 sent, 1 skipped, 0 failed\n" }
    expect Peers.uploads[2] == Peers.uploads[0] and Peers.stored_names() == ["a", "junk/b", "c"]
  })
}

test "--resend sends the rest of an open request without its excluded file" {
  with_scans("a b", () => {
    Peers.mishaps = [:lost_request]
    _ = upload("--tries 1")
    expect upload("--exclude b --resend")
      == CommandResult { stdout: "1 sent, 0 skipped, 0 failed, 1 excluded\n" }
    expect upload() == CommandResult { stdout: "1 sent, 1 skipped, 0 failed\n" }
    expect Peers.batches() == ["a b", "a", "b"] and Peers.uploads == logged_requests()
  })
}

test "an open request with only excluded files keeps its key, and holds up no run" {
  with_scans("a.tmp b.tmp", () => {
    Peers.mishaps = [:lost_reply, :too_many]
    kill_after(20s, command())

    since = checkpoint()
    expect upload("--exclude '*.tmp' {each("", "--resend")}")
      == CommandResult { stdout: "0 sent, 0 skipped, 0 failed, 2 excluded\n" }
    expect since.outgoing_calls("").is_empty()

    expect upload().stdout == "2 sent, 0 skipped, 0 failed\n"
    expect logged_requests().size == 1 and Peers.stored_names() == ["a.tmp", "b.tmp"]
  })
}

test "an old log's open request outlasts a --resend that excludes all of it" {
  with_scans("", () => {
    write_log([old_heading, request_line(["a.txt", "b.tmp"]), wait_line])
    write_file("scans/a.txt", "one")
    write_file("scans/b.tmp", "two")
    expect run_command("--resend --exclude '*.txt' --exclude '*.tmp' scans {old_url}")
      == CommandResult { stdout: "0 sent, 0 skipped, 0 failed, 2 excluded\n" }

    run = run_command("--exclude '*.tmp' scans {old_url}")
    expect run.exit_code == 1 and run.stderr.contains("--resend") and run.stdout == """
      failed a.txt: its request can't be repeated: b.tmp: it's excluded (it may have arrived)
      0 sent, 0 skipped, 1 failed, 1 excluded

      """
  })
}

// What a pattern leaves out of "a b.tmp bad box/c box/d.tmp".
table Exclusion | pattern: Str | names: Str {
  first         | "a"          | "a"
  junk          | "*.tmp"      | "b.tmp box/d.tmp"
  box           | "b?x"        | "box/c box/d.tmp"
  most          | "b*"         | "b.tmp bad box/c box/d.tmp"
}

type Exclusions = List<Exclusion> where it.size <= 2

type ExcludingAttempts = List<(Attempt, Exclusions)> where it.size <= 3

test "whatever is lost, no request has an excluded file, and no file is stored twice" (
  attempts: ExcludingAttempts,
) {
  names = "a b.tmp bad box/c box/d.tmp"
  with_scans(names, () => {
    for (attempt, exclusions) in attempts {
      (Peers.mishaps, Peers.quotas_to_state) = (attempt.mishaps, attempt.quotas_to_state)
      Peers.last_words = Map()
      earlier = Peers.uploads.size
      options = exclusions.map(exclusion => "--exclude '{exclusion.pattern}'").join(" ")
      run = upload("--batch {attempt.batch} --tries {attempt.tries} {options}")

      for name in names.words() {
        if exclusions.any(exclusion => exclusion.names.words().has(name)) {
          expect not Peers.uploads[earlier..].any(sent => sent.1.has(name))
          expect not run.stdout.contains("failed {name}: ")
        } else {
          expect_true_summary(run, name)
        }
      }
    }

    (Peers.mishaps, Peers.quotas_to_state, Peers.last_words) = ([], none, Map())
    expect_true_summary(upload(), names)
    expect_each_stored_once(["a", "b.tmp", "box/c", "box/d.tmp"])
  })
}
