// Rule 1 of NOTES.md, for a server that counts requests.
import server/scenarios {
  Behavior, FakeResponse, Peers, checkpoint, set_peer_behavior, start_command, wait, write_file,
}
import ./archive { Archive, Mishap }
import ./scripted { Scripted }
import ./story {
  Attempt, Tries, command, count_requests, expect_each_stored_once, expect_true_summary, interrupt,
  rate_limited, upload, with_scans,
}

with scenarios, Peers = Archive {}

// Returns the headers of a reply that leaves none of 5 requests until the reset.
fn no_request(reset: Int) -> List<(Text, Text)> {
  [("x-ratelimit-remaining", "0"), ("x-ratelimit-limit", "5"), ("x-ratelimit-reset", "{reset}")]
}

// Answers every call with this status, and with no request left until the reset.
fn state_no_request(status: Int, reset: Int) {
  set_peer_behavior("archive", Behavior { response: :status(status), headers: no_request(reset) })
}

test "with no request left, nothing is sent until the reset, not even an ask" {
  with_scans("a b c", () => {
    count_requests(3, 2s)
    run = upload("--batch 1 --profile profile")
    expect run.exit_code == 0 and run.stdout == "3 sent, 0 skipped, 0 failed\n"
    expect run.stderr.count("waiting") == 1
    expect Peers.batches() == ["a", "b", "c"] and Peers.call_seconds() == [0, 0, 0, 2, 2]
  })
}

test "a request that gets no answer uses one too" {
  with_scans("a", () => {
    count_requests(3, 60s)
    (Peers.mishaps, Peers.asks_lost) =
      ([each(Mishap.lost_reply, Mishap.bad_gateway)], [false, true])
    Peers.quotas_to_state = 1
    run = start_command(command("--profile profile"))
    wait(59s)
    expect Peers.call_times.size == 3 and run.stderr().count("for the quota to reset") == 1

    Peers.quotas_to_state = none
    expect run.wait_for_exit(5s) == 0 and Peers.call_times.size == 5
  })
}

test "an ask that's lost after an upload with no count uses a request too" {
  with_scans("a b", () => {
    count_requests(3, 60s)
    if each(false, true) {
      Peers.ask_path = none
      write_file("profile", rate_limited.replace(`"ask": "/limits",`, ""))
    }

    (Peers.counts_left_out, Peers.asks_lost) = ([false, true], [false, true])
    expect upload("--batch 1 --profile profile").stdout == "2 sent, 0 skipped, 0 failed\n"
  })
}

test "a run that uses the last request ends at once, and a rerun waits for the reset" {
  with_scans("a b", () => {
    count_requests(3, 60s)
    for summary in ["2 sent, 0 skipped, 0 failed\n", "0 sent, 2 skipped, 0 failed\n"] {
      run = start_command(command("--batch 1 --profile profile"))
      expect run.wait_for_exit(1s) == 0 and run.stdout() == summary and run.stderr() == ""
    }

    write_file("scans/c", "c")
    expect upload("--profile profile").stdout == "1 sent, 2 skipped, 0 failed\n"
    expect Peers.call_seconds()[3] is 60..=62
  })
}

test "a rerun waits too if the last request got no answer, or broke off" {
  with_scans("a", () => {
    count_requests(2, 60s)
    run = start_command(command("--tries 1 --rate 1 --profile profile"))
    wait(500ms)
    if each(false, true) { Peers.mishaps = [:lost_reply] } else { write_file("scans/a", "longer") }
    expect run.wait_for_exit(2s) == 1

    since = checkpoint()
    rerun = start_command(command("--profile profile"))
    wait(55s)
    expect since.outgoing_calls("").is_empty() and rerun.wait_for_exit(10s) == 0
  })
}

test "a reply with no request remaining holds up a rerun, even if it gives no quota" {
  with_scans("a", () => {
    write_file("profile", rate_limited)
    headers: List<(Text, Text)> = [("x-ratelimit-remaining", "0"), ("x-ratelimit-reset", "60")]
    set_peer_behavior("archive", Behavior { headers })
    expect upload("--profile profile").stdout.starts_with("failed a: the server gave no quota: ")

    since = checkpoint()
    rerun = start_command(command("--profile profile"))
    wait(59s)
    expect since.outgoing_calls("").is_empty() and rerun.wait_for_exit(2s) == 1
  })
}

test "the reset of the requests doesn't cut short a longer refusal, for a rerun either" {
  with_scans("a", () => {
    write_file("profile", rate_limited)
    set_peer_behavior("archive", Behavior {
      response: :status(503),
      headers: [
        ("x-ratelimit-remaining", "0"),
        ("x-ratelimit-reset", "60"),
        ("retry-after", "900"),
      ],
    })

    since = checkpoint()
    for _ in 0..3 {
      run = start_command(command("--profile profile"))
      wait(each(10s, 200s))
      interrupt(run)
    }

    expect since.outgoing_calls("").size == 1
  })
}

type Losses = List<Bool> where it.size <= 4

type RequestLimit = Int where 2 <= it <= 5

test "whatever is lost, a run keeps to the requests that remain, and stores no file twice" (
  limit: RequestLimit,
  attempt: Attempt,
  asks_lost: Losses,
  counts_left_out: Losses,
) {
  names = "a b bad c d"
  with_scans(names, () => {
    count_requests(limit, 60s)
    Peers.mishaps = attempt.mishaps

    // Until the first count, the tool can't know what remains.
    (Peers.asks_lost, Peers.counts_left_out) = ([false] + asks_lost, [false] + counts_left_out)
    run = upload("--batch {attempt.batch} --tries {attempt.tries} --profile profile")
    expect_true_summary(run, names)

    (Peers.mishaps, Peers.asks_lost, Peers.counts_left_out) = ([], [], [])
    Peers.last_words = Map()
    wait(Peers.window)
    expect_true_summary(upload("--profile profile"), names)
    expect_each_stored_once(["a", "b", "c", "d"])
  })
}

test "a limit of fewer than 2 requests stops the run at once" {
  with_scans("a b", () => {
    write_file("profile", rate_limited)
    set_peer_behavior("archive", Behavior {
      response: :status(each(200, 403, 429)),
      headers: [
        ("x-ratelimit-remaining", each("0", "1")),
        ("x-ratelimit-limit", each("0", "1")),
        ("x-ratelimit-reset", "60"),
      ],
    })

    since = checkpoint()
    run = start_command(command("--profile profile"))
    reason = "the server's quota has too few requests"
    expect run.wait_for_exit(1s) == 1 and since.outgoing_calls("").size == 1
    expect run.stdout() == "failed a: {reason}\nfailed b: {reason}\n0 sent, 0 skipped, 2 failed\n"
  })
}

test "if requests come back one at a time, the wait is doubled until an ask leaves one" {
  with_scans("a b c d e f", () => {
    count_requests(5, 2s)
    Peers.trickles = true
    run = start_command(command("--batch 1 --profile profile"))
    wait(20s)
    expect Peers.call_seconds() == [0, 0, 0, 0, 0, 2, 6, 6, 8, 12, 12]
    expect Peers.quota_requests == 5 and Peers.stored.size == 6
    expect run.wait_for_exit(1s) == 0 and run.stdout() == "6 sent, 0 skipped, 0 failed\n"
  })
}

test "after --tries asks in a row that waited and left no request, the run stops" {
  with_scans("a", () => {
    write_file("profile", rate_limited)
    state_no_request(200, reset: 2)
    since = checkpoint()
    run = start_command(command("--tries 4 --profile profile"))
    wait(3s)
    state_no_request(200, reset: 9)  // That's later than twice the 4 seconds before it.

    wait(29s)
    expect since.outgoing_calls("").size == 4
    expect run.wait_for_exit(2s) == 1 and since.outgoing_calls("").size == 5
    expect run.stdout()
      == "failed a: the server's quota has too few requests\n0 sent, 0 skipped, 1 failed\n"
    expect run.stderr().lines().map(line => line.words().list()[1]).join(" ") == "2s 4s 9s 18s"
  })
}

test "a refusal ends a row of asks that left no request" with Peers = Scripted {} {
  with_scans("a.txt", () => {
    write_file("profile", rate_limited)
    Peers.replies = [200, 200, 429, 200, 200].map(status => FakeResponse {
      status,
      headers: no_request(reset: 1),
    })

    run = upload("--tries 2 --profile profile")
    expect Peers.calls() == ["GET 0", "GET 1", "GET 3", "GET 4", "GET 6"]
    expect run.exit_code == 1 and run.stdout == """
      failed a.txt: the server's quota has too few requests
      0 sent, 0 skipped, 1 failed

      """
  })
}

test "an ask that's refused with no request left is only waited out, however often" {
  with_scans("a", () => {
    write_file("profile", rate_limited)
    state_no_request(each(403, 429, 503), reset: 2)
    since = checkpoint()
    run = start_command(command("--tries 1 --profile profile"))
    wait(9s)
    interrupt(run)
    expect since.outgoing_calls("").size == 5
  })
}

type Seconds = Int where 1 <= it <= 3

type Crowds = List<Bool> where it.size <= 8

test "however requests come back, a run sends its files or says why not, and never asks on and on" (
  limit: RequestLimit,
  window: Seconds,
  trickles: Bool,
  crowds: Crowds,
  tries: Tries,
) {
  with_scans("a b c d e f", () => {
    count_requests(limit, 1s * window)
    (Peers.trickles, Peers.asks_crowded) = (trickles, crowds)
    run = start_command(command("--batch 1 --tries {tries} --profile profile"))
    wait(3m)
    expect Peers.quota_requests <= 1 + tries * (Peers.uploads.size + 1)

    unsent = "a b c d e f".words().list()[Peers.stored.size..]
    expect run.wait_for_exit(1s) == if unsent.is_empty() { 0 } else { 1 }
    expect run.stdout()
      == unsent.map(name => "failed {name}: the server's quota has too few requests\n").join("")
        + "{Peers.stored.size} sent, 0 skipped, {unsent.size} failed\n"
    if tries == 3 and not crowds.has(true) { expect unsent.is_empty() }
  })
}
