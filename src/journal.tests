import system { FakeDisk }
import uuid
import ./folder { File }

with Fs, Disk, FileInfo, FileControl = FakeDisk.new()

const address = "https://archive.example/in?token=hush"

fn reopened() -> Ledger { open("log", address).ledger }

// Writes a log in which the file "a" is accepted, and returns its lines.
fn write_log() -> List<Text> {
  var journal = open("log", address)
  file = File { name: "a", size: 3, modified: system.FileTime.from_seconds(5) }
  journal.add(:request(ledger.Request { key: uuid.nil, files: [file] }))
  journal.add(:accepted(ledger.Acceptance { key: uuid.nil, reason: "HTTP 200" }))
  io.read_text("log").lines().map(line => "{line}\n")
}

test "a log is read back, and doesn't give the address away" {
  expect not write_log().any(line => line.contains("hush"))
  expect reopened().accepted.keys() == ["a"]
}

// A system only gives times whose nanoseconds are within a second.
type Nanos = Int where 0 <= it < 1_000_000_000
data Listed { name: Text, size: Size, seconds: Int, nanos: Nanos }

type Step =
  | request(Listed, List<Listed>)
  | accept
  | reject
  | abandon
  | unread
  | wait(ledger.Wait)
  | field(ledger.Field)

fn Listed.file(self) -> File {
  modified = system.FileTime { seconds: @seconds, subsecond_nanos: @nanos }
  File { name: @name, size: @size, modified }
}

// Writes a log with those of the steps that it allows. Returns its ledger before any record, and
// after each.
fn write_steps(steps: [Step], reason: Str) -> List<Ledger> {
  var journal = open("log", address), history: List<Ledger> = [ledger.new()]
  for step in steps {
    oldest = ledger.Ending { key: journal.ledger.open.keys().first() else uuid.nil, reason }
    record: Record = match step {
      :request(first, others) => :request(ledger.Request {
        key: uuid.v4(Random.bytes(16)),
        files: [first.file()] + others.map(other => other.file()),
      })
      :accept => :accepted(ledger.Acceptance {
        key: oldest.key,
        reason,
        sha256: Map.of(journal.ledger.open.get(oldest.key) else [], file => (file.name, reason)),
      })
      :reject => :not_stored(oldest)
      :abandon => :abandoned(oldest)
      :unread => :unread(ledger.Unread { key: oldest.key })
      :wait(wait) => :wait(wait)
      :field(field) => :field(field)
    }

    if not journal.ledger.allows(record) { continue }
    journal.add(record)
    history.push(journal.ledger)
  }

  history
}

test "any records that are added read back as the same ledger" (steps: List<Step>, reason: Text) {
  history = write_steps(steps, reason)
  expect reopened() == history.last()
}

// Each item of `spoils` is for one record, counting back from the last.
test "a log loses no record but a spoiled last one, or else it's refused and left alone" (
  steps: List<Step>,
  spoils: List<Bool>,
  has_last_break: Bool,
) {
  history = write_steps(steps, "")
  var lines: List<Text> = io.read_text("log").lines().map(line => "{line}")
  var whole_records = lines.size - 1
  for back, is_spoiled in spoils.first_items(lines.size - 1) {
    if not is_spoiled { continue }
    lines[lines.size - 1 - back].insert(1, "?")
    whole_records = lines.size - 2 - back
  }

  text = lines.join("\n") + if has_last_break { "\n" } else { "" }
  io.save("log", text)
  if whole_records < lines.size - 2 {
    expect reopened() fails Problem.damaged(whole_records + 2)
    expect io.read_text("log") == text
  } else {
    expect reopened() == history[whole_records]
    expect io.read_text("log") == lines[..whole_records + 1].join("\n") + "\n"
  }
}

test "a log that's cut anywhere keeps its whole records, and can be added to" {
  lines = write_log()
  whole = lines.join("")
  for size in 0..whole.size {
    io.save("log", whole.bytes[..size])

    // A record is whole without its line break.
    has_request = size >= lines[0].size + lines[1].size - 1
    is_accepted = size == whole.size - 1
    expect reopened().accepted.size == if is_accepted { 1 } else { 0 }
    expect reopened().open.size == if has_request and not is_accepted { 1 } else { 0 }
    var journal = open("log", address)
    journal.add(:wait(ledger.Wait { from: Moment.epoch(), seconds: 9 }))
    _ = take journal
    expect reopened().wait_left(Moment.epoch()) == 9s
  }
}

test "a log with a bad line in the middle, or a file accepted twice, is refused" {
  lines = write_log()
  io.save("log", "{lines[0]}oops\n{lines[1]}")
  expect reopened() fails Problem.damaged(2)
  io.save("log", "{lines.join("")}{lines[2]}")
  expect reopened() fails Problem.damaged(4)
}

test "a file that isn't a log is left alone" {
  text = each("notes", "my notes\nand more\n", "\{\}\n")
  io.save("log", text)
  expect reopened() fails Problem.not_a_log
  expect io.read_text("log") == text
}

test "another server's log is refused" {
  _ = write_log()
  expect open("log", "https://mirror.example/in") fails Problem.other_server
}

test "a log takes a new address just if no file is accepted or in doubt, and forgets nothing" (
  steps: List<Step>,
  has_last_break: Bool,
) {
  known = write_steps(steps, "").last() else panic("there's always the first ledger")
  text = io.read_text("log").trim_end() + if has_last_break { "\n" } else { "" }
  io.save("log", text)
  mirror = "https://mirror.example/in"
  if not known.accepted.is_empty() or not known.open.is_empty() {
    expect open("log", mirror) fails Problem.other_server
    expect io.read_text("log") == text
    return
  }

  var journal = open("log", mirror)
  expect journal.ledger == known
  _ = take journal

  // Once a file is in doubt, the log is the new address's alone.
  journal = open("log", mirror)
  expect journal.ledger == known
  file = File { name: "a", size: 3, modified: system.FileTime.from_seconds(5) }
  journal.add(:request(ledger.Request { key: uuid.nil, files: [file] }))
  _ = take journal
  expect reopened() fails Problem.other_server
}

test "a damaged log isn't taken over by a new address" {
  lines = write_log()
  io.save("log", "{lines[0]}oops\n{lines[2]}")
  expect open("log", "https://mirror.example/in") fails Problem.other_server
}

test "only one run has a log at a time" {
  first = open("log", address)
  expect reopened() fails io.Error { reason: :busy, .. }
  _ = take first
}

// Leaves the log as a run does that's killed just after the sync of `line` has failed. The line
// reads back until the power is cut, but no later sync saves it.
fn add_with_failed_sync(line: Str) {
  file = io.open_to_write("log")
  file.add(line)
  Fs.failing_syncs = 1
  expect file.sync() fails io.Error { .. }
  Fs.lose_added_bytes()
}

test "a log whose heading failed to sync survives a power cut" {
  lines = write_log()
  io.save("log", "")
  add_with_failed_sync(lines[0])
  _ = write_log()
  Fs.restart(0)
  expect reopened().accepted.keys() == ["a"]
}

test "whichever line failed to sync, a power cut loses nothing that the next run knew or added" (
  steps: List<Step>,
  power_cut: u8,
) {
  _ = write_steps(steps, "")
  var lines = io.read_text("log").lines().map(line => "{line}\n")
  last = lines.pop() else panic("a log has a heading")
  io.save("log", lines.join(""))
  add_with_failed_sync(last)

  history = write_steps([:wait(ledger.Wait { from: Moment.epoch(), seconds: 9 })], "")
  Fs.restart(power_cut)
  expect reopened() == history.last()
}
