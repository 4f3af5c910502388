// Rule 3 of NOTES.md: a file only counts as sent or skipped if the server has those contents.
import file_details
import system
import server/scenarios {
  CommandResult, Peers, checkpoint, main_host, peer_address, remove_file, run_command, wait,
  write_file,
}
import ./archive { Archive }
import ./old_logs { acceptance_line, old_heading, old_url, request_line }
import ./story { Mishaps, changed, make_link, upload, with_scans, write_log, write_one_and_two }

with scenarios, Peers = Archive {}

fn set_time(path: Path, seconds: Int) {
  time = system.FileTime.from_seconds(seconds)
  main_host().edit_disk((edit disk) => {
    with Fs, Disk, FileInfo, FileControl = edit disk {
      file_details.set_times(path, time, time) catch e { panic("{e}") }
    }
  })
}

test "an accepted file fails while its contents differ, and is skipped if only its time does" {
  with_scans("", () => {
    write_one_and_two()
    _ = upload()
    wait(1s)
    write_file("scans/a.txt", each("uno", "one more"))
    write_file("scans/b.txt", "two")
    since = checkpoint()
    expect upload() == CommandResult {
      exit_code: 1,
      stdout: "failed a.txt: {changed}\n0 sent, 1 skipped, 1 failed\n",
    }

    write_file("scans/a.txt", "one")
    expect upload() == CommandResult { stdout: "0 sent, 2 skipped, 0 failed\n" }
    expect since.outgoing_calls("").is_empty()
  })
}

test "a second card with the first one's names and log isn't taken to have been sent" {
  with_scans("a b", () => {
    _ = upload("--log card.log")
    wait(1s)
    for name in ["a", "b", "c"] { write_file("second/{name}", "2") }
    expect run_command("second {peer_address("archive")}/in --log card.log") == CommandResult {
      exit_code: 1,
      stdout: "failed a: {changed}\nfailed b: {changed}\n1 sent, 0 skipped, 2 failed\n",
    }
  })
}

test "a link in place of an accepted file isn't skipped" {
  with_scans("a b", () => {
    _ = upload()
    remove_file("scans/b")
    make_link("a", "scans/b")
    expect upload() == CommandResult {
      exit_code: 1,
      stdout: "failed b: it isn't a regular file\n0 sent, 1 skipped, 1 failed\n",
    }
  })
}

test "a file with the logged size and time isn't read, and any other fails if it can't be" {
  with_scans("a b", () => {
    for name in ["a", "b"] { set_time("scans/{name}", 5) }
    _ = upload()
    set_time("scans/b", 6)
    main_host().edit_disk((edit disk) => {
      with Fs, Disk, FileInfo, FileControl = edit disk {
        for name in ["a", "b"] {
          file_details.chmod("scans/{name}", 0) catch e { panic("{e}") }
        }
      }
    })

    run = upload()
    expect run.stdout.starts_with("failed b: ") and run.stdout.contains("denied")
    expect run.stdout.ends_with("\n0 sent, 1 skipped, 1 failed\n")
  })
}

test "a file that an old log accepted has changed if its size or its time has" {
  with_scans("", () => {
    write_log([old_heading, request_line(["a.txt"]), acceptance_line(digested: [])])
    write_file("scans/a.txt", each("one more", "uno", "one"))
    expect run_command("{each("", "--resend")} scans {old_url}") == CommandResult {
      exit_code: 1,
      stdout: "failed a.txt: {changed}\n0 sent, 0 skipped, 1 failed\n",
    }

    write_file("scans/a.txt", "one")
    set_time("scans/a.txt", 1_700_000_000)
    expect run_command("scans {old_url}")
      == CommandResult { stdout: "0 sent, 1 skipped, 0 failed\n" }
  })
}

// What a name is on one of the cards that share a log. A copy differs from its original in time.
type Entry = absent | link | file(contents: Contents, is_copy: Bool)

data Card { entries: [Entry; 3], mishaps: Mishaps }

type Cards = List<Card> where it.size <= 4

table Contents | text: Str {
  one          | "one"
  uno          | "uno"
  longer       | "one more"
  empty        | ""
}

test "however files change between runs, just those that the server has as they are pass" (
  cards: Cards,
) {
  names = ["a", "b", "c"]
  with_scans("", () => {
    for number, card in cards {
      write_file("{number}/label", "label")  // This makes the folder.
      for at, name in names {
        match card.entries[at] {
          :absent => {}
          :link => make_link("label", "./{number}/{name}")
          :file(contents, is_copy) => {
            write_file("{number}/{name}", contents.text)
            set_time("./{number}/{name}", Int(contents) + if is_copy { 100 } else { 0 })
          }
        }
      }

      Peers.mishaps = card.mishaps
      run = run_command("{number} {peer_address("archive")}/in --log log --tries 1 --batch 2")
      for at, name in names {
        is_stored = card.entries[at] is :file(contents, _)
          and Peers.stored.has((name, copy contents.text.bytes))
        match run.stdout.lines().first_where(line => line.starts_with("failed {name}: ")) {
          none => expect is_stored or card.entries[at] is :absent
          some(line) => expect not is_stored or line.ends_with("(it may have arrived)")
        }
      }

      expect run.exit_code == if run.stdout.starts_with("failed") { 1 } else { 0 }
    }

    expect Set.of(Peers.stored_names()).size == Peers.stored.size
  })
}
