// Helpers for the tests that run the real main against a fake server, on a simulated disk, network
// and clock.
import file_details
import json
import unix
import server/scenarios {
  CommandResult, HostProcess, Peers, checkpoint, main_host, peer_address, read_file, run_command,
  start_command, wait, write_file,
}
import ../ledger
import ../main
import ./archive { Archive, Mishap }

with scenarios, Peers = Archive {}

// Runs a story in which scans/ has a file for each of the names, which holds its own name.
pub fn with_scans(names: Str, story: fn()) {
  _ = peer_address("archive")
  scenarios.run(main.main, autostart: false, () => {
    for name in names.words() { write_file("scans/{name}", name) }
    story()
  })
}

pub fn command(options: Str = "") -> Text { "scans {peer_address("archive")}/in {options}" }

pub fn upload(options: Str = "") -> CommandResult { run_command(command(options)) }

// Sends the run a signal, and waits for it to end.
pub fn stop(run: HostProcess, signal: unix.SignalKind = :kill) {
  run.signal(signal)
  _ = run.wait_for_exit(1s)
}

// Starts a run, and kills it after this long.
pub fn kill_after(time: Duration, arguments: Str) {
  run = start_command(arguments)
  wait(time)
  stop(run)
}

// Presses Ctrl-C, and expects the run to end at once.
pub fn interrupt(run: HostProcess) {
  stop(run, :int)
  expect run.exit_code() == 130
}

pub fn write_one_and_two() {
  write_file("scans/a.txt", "one")
  write_file("scans/b.txt", "two")
}

pub fn make_link(target: Path, link: Path) {
  main_host().edit_disk((edit disk) => {
    with Fs, Disk, FileInfo, FileControl = edit disk {
      file_details.make_symlink(target, link) catch e { panic("{e}") }
    }
  })
}

pub const log_path = "scans/.upload-log.jsonl"

pub fn read_log() -> Text { read_file(log_path) else panic("there's no log") }

pub fn write_log(lines: [Str]) { write_file(log_path, lines.join("\n") + "\n") }

pub fn logged_records() -> List<ledger.Record> {
  read_log()
    .lines()[1..]
    .map(line => json.try_decode<ledger.Record>(line) else panic("a bad record"))
}

// Returns the key and the names of each request in the log, as the fake keeps them.
pub fn logged_requests() -> List<(Text, List<Text>)> {
  logged_records().filter_map(record => {
    :request(request) = record else return none
    ("{request.key}", request.files.map(file => file.name))
  })
}

pub const ample_quota: List<(Text, Text)> = [
  ("quota-files-remaining", "9"),
  ("quota-files-limit", "9"),
  ("quota-reset", "9"),
]

pub const rate_limited = `{"field": "upload", "ask": "/limits", "reset": "X-RateLimit-Reset",`
  + `"requests": ["X-RateLimit-Remaining", "X-RateLimit-Limit"]}`

// Makes the server count requests, and writes a profile for it.
pub fn count_requests(limit: Int, window: Duration) {
  (Peers.request_limit, Peers.window, Peers.file_limit) = (limit, window, 100)
  (Peers.field, Peers.ask_path) = ("upload", "/limits")
  write_file("profile", rate_limited)
}

pub const changed = "it has changed since it was accepted"

// Expects a run to stop with this message, before any request and before it makes a log.
pub fn expect_bad_setting(arguments: Str, message: Str) {
  since = checkpoint()
  expect run_command(arguments)
    == CommandResult { exit_code: 2, stderr: "bulk-upload: {message}\n" }
  expect since.outgoing_calls("").is_empty() and read_file(log_path) is none
}

// The summary has to agree with what the server holds, for each file that it doesn't put in doubt.
// A failed file has the last thing that the server said of it.
pub fn expect_true_summary(run: CommandResult, names: Str) {
  lines = run.stdout.lines()
  for name in names.words() {
    copies = Peers.stored_names().count(stored => stored == name)
    match lines.first_where(line => line.starts_with("failed {name}: ")) {
      none => expect copies == 1
      some(line) => {
        expect copies == 0 or (copies == 1 and line.ends_with("(it may have arrived)"))
        if Peers.last_words.get(name) is some(words) { expect line.contains(words) }
      }
    }
  }
}

pub fn expect_each_stored_once(names: [Str]) {
  expect Peers.stored_names().sorted().join(" ") == names.join(" ")
  expect logged_requests().size > 0 and Peers.uploads.all(sent => logged_requests().has(sent))
}

// A generated run: what goes wrong at the server, and the options.
pub data Attempt { mishaps: Mishaps, batch: FileLimit, tries: Tries, quotas_to_state: FileLimit? }

pub type FileLimit = Int where 1 <= it <= 6

pub type Mishaps = List<Mishap?> where it.size <= 6

pub type Tries = Int where 1 <= it <= 3
