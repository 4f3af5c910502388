// Rules 1 and 5 of NOTES.md: a request keeps to the quota, and has the parts that the log lists.
import server/scenarios { CommandResult, Peers, set_peer, write_file }
import ./archive { Archive, Pair }
import ./story { FileLimit, log_path, logged_requests, upload, with_scans, write_one_and_two }

with scenarios, Peers = Archive {}

test "once the burst is used up, the rest wait for the reset" {
  with_scans("a b c d e f g", () => {
    expect upload("--batch 3") == CommandResult {
      stdout: "7 sent, 0 skipped, 0 failed\n",
      stderr: "waiting 60s for the quota to reset\n",
    }

    expect Peers.batches() == ["a b c", "d e", "f g"]
  })
}

test "a batch is cut by bytes too, and a file that's over a full burst fails" {
  with_scans("d", () => {
    write_file("scans/a", "x".repeat(60_000))
    write_file("scans/b", "x".repeat(100_000))
    write_file("scans/c", "x".repeat(60_000))
    run = upload()
    expect run.exit_code == 1 and run.stdout == """
      failed b: it takes 100187 bytes, and the server's quota is 100000 at most
      3 sent, 0 skipped, 1 failed

      """
    expect Peers.batches() == ["a", "c d"]
  })
}

test "a limit that an upload's reply leaves out is asked for, and still holds" {
  with_scans("", () => {
    write_one_and_two()
    (Peers.file_limit, Peers.byte_limit, Peers.window) = (100, 300, 2s)
    Peers.pairs_left_out = [:bytes, :bytes]
    expect upload("--batch 1") == CommandResult {
      stdout: "2 sent, 0 skipped, 0 failed\n",
      stderr: "waiting 2s for the quota to reset\n",
    }

    expect Peers.batches() == ["a.txt", "b.txt"] and Peers.quota_requests == 3
  })
}

test "no file goes to a server that states no quota" {
  with_scans("a", () => {
    set_peer("archive", :status(404))
    expect upload() == CommandResult {
      exit_code: 1,
      stdout: "failed a: the server gave no quota: HTTP 404\n0 sent, 0 skipped, 1 failed\n",
    }
  })
}

test "a server that's down is given up on" {
  with_scans("a", () => {
    set_peer("archive", :down)
    run = upload()
    expect run.exit_code == 1 and run.stdout.starts_with("failed a: the server gave no quota: ")
  })
}

data Scan { padding: u8, is_bad: Bool, is_huge: Bool }

type ByteLimit = Int where 500 <= it <= 2000

test "under any quota, good files are stored once, and the log lists each request's parts" (
  scans: List<Scan>,
  file_limit: FileLimit,
  byte_limit: ByteLimit,
  batch: FileLimit,
  crowding: List<Bool>,
  pairs_left_out: List<Pair?>,
) {
  with_scans("", () => {
    (Peers.file_limit, Peers.byte_limit, Peers.crowding) = (file_limit, byte_limit, crowding)
    Peers.pairs_left_out = pairs_left_out
    write_file(log_path, "")  // This makes the folder.
    var good = List<(Text, List<u8>)>(), failed = List<Text>()
    for index, scan in scans {
      name = index.zero_pad(4)
      padding = "x".repeat(if scan.is_huge { byte_limit } else { scan.padding })
      contents = if scan.is_bad { "bad{padding}" } else { padding }
      write_file("scans/{name}", contents)
      if scan.is_bad or scan.is_huge {
        failed.push("failed {name}")
      } else {
        good.push((name, contents.into_bytes()))
      }
    }

    run = upload("--batch {batch}")
    expect Peers.stored == good
    expect run.stdout.lines().map(line => "{line.cut(':').0}")
      == failed + ["{good.size} sent, 0 skipped, {failed.size} failed"]
    expect run.exit_code == if failed.is_empty() { 0 } else { 1 }
    expect Peers.uploads == logged_requests()
    expect Peers.uploads.all(request => request.1.size <= batch)
  })
}
