import system { FakeDisk }
import uuid
import ./folder { File }

with Fs, Disk, FileInfo, FileControl = FakeDisk.new()

const address = "https://archive.example/in?token=hush"

fn reopened() -> Ledger { open("log", address).ledger }

// Writes a log in which the file "a" is accepted, and returns its lines.
fn write_log() -> List<Text> {
  var journal = open("log", address)
  file = File { name: "a", size: 3, modified: system.FileTime.from_seconds(5) }
  journal.add(:request(ledger.Request { key: uuid.nil, files: [file] }))
  journal.add(:accepted(ledger.Ending { key: uuid.nil, reason: "HTTP 200" }))
  io.read_text("log").lines().map(line => "{line}\n")
}

test "a log is read back, and doesn't give the address away" {
  expect not write_log().any(line => line.contains("hush"))
  expect reopened().accepted.keys() == ["a"]
}

// A system only gives times whose nanoseconds are within a second.
type Nanos = Int where 0 <= it < 1_000_000_000
data Listed { name: Text, size: Size, seconds: Int, nanos: Nanos }
type Step = request(Listed, List<Listed>) | accept | reject | abandon | wait(ledger.Wait)

fn Listed.file(self) -> File {
  modified = system.FileTime { seconds: @seconds, subsecond_nanos: @nanos }
  File { name: @name, size: @size, modified }
}

test "any records that are added read back as the same ledger" (steps: List<Step>, reason: Text) {
  var journal = open("log", address)
  for step in steps {
    oldest = ledger.Ending { key: journal.ledger.open.keys().first() else uuid.nil, reason }
    record: Record = match step {
      :request(first, others) => :request(ledger.Request {
        key: uuid.v4(Random.bytes(16)),
        files: [first.file()] + others.map(other => other.file()),
      })
      :accept => :accepted(oldest)
      :reject => :not_stored(oldest)
      :abandon => :abandoned(oldest)
      :wait(wait) => :wait(wait)
    }

    if journal.ledger.allows(record) { journal.add(record) }
  }

  written = copy journal.ledger
  _ = take journal
  expect reopened() == written
}

test "a log that's cut anywhere keeps its whole records, and can be added to" {
  lines = write_log()
  whole = lines.join("")
  for size in 0..whole.size {
    io.save("log", whole.bytes[..size])
    expect reopened().accepted.is_empty()
    expect reopened().open.size == if size >= lines[0].size + lines[1].size { 1 } else { 0 }
    var journal = open("log", address)
    journal.add(:wait(ledger.Wait { from: Moment.epoch(), seconds: 9 }))
    _ = take journal
    expect reopened().wait_left(Moment.epoch()) == 9s
  }
}

test "a log with a bad line in the middle, or a file accepted twice, is refused" {
  lines = write_log()
  io.save("log", "{lines[0]}oops\n{lines[1]}")
  expect reopened() fails Problem.damaged(2)
  io.save("log", "{lines.join("")}{lines[2]}")
  expect reopened() fails Problem.damaged(4)
}

test "a file that isn't a log is left alone" {
  text = each("notes", "my notes\nand more\n", "\{\}\n")
  io.save("log", text)
  expect reopened() fails Problem.not_a_log
  expect io.read_text("log") == text
}

test "another server's log is refused" {
  _ = write_log()
  expect open("log", "https://mirror.example/in") fails Problem.other_server
}

test "only one run has a log at a time" {
  first = open("log", address)
  expect reopened() fails io.Error { reason: :busy, .. }
  _ = take first
}
