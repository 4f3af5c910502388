// Keeps the ledger in a file: a heading, and then a line of JSON for each record.
import codec
import io
import json { Json }
import sha256
import ./ledger { Ledger, Record }

// An address may have a secret in its query, so the log only has its hash.
data Heading is Json { upload_log_for: Text }

pub type Problem = not_a_log | other_server | damaged(line: Int)

// Other runs are locked out of the file for as long as this lasts.
pub unique type Journal { file: io.Appender, pub readonly ledger: Ledger }

// Opens or creates the log of the uploads to `address`.
pub fn open(path: Path, address: Str) -> Journal {
  heading = Heading { upload_log_for: codec.hex(sha256.sha256(address)) }
  first_line = "{json.encode(heading)}\n"

  old_file = io.open_appender(path, wait: 0s)
  bytes = old_file.file.read_all()
  whole = if is_unfinished(bytes, first_line) { first_line.bytes } else { bytes[..] }
  (old_first_line, after) = whole.cut('\n')
  old_heading = decode<Heading>(old_first_line) else fail Problem.not_a_log
  records = after else []
  (replayed, end) = replay(records) catch damage {
    fail if old_heading == heading { damage } else { Problem.other_server }
  }

  // Another address, such as a mistyped one, only has a hold on the log if it may have some files.
  if old_heading != heading and not (replayed.accepted.is_empty() and replayed.open.is_empty()) {
    fail Problem.other_server
  }

  // An editor or a crash may have left out the last line break.
  kept = concat([concat([first_line, records[..end]]).trim_end(), "\n"])

  // A line whose sync failed in an earlier run may read back and yet never reach the disk, so the
  // log is written afresh. Another run may take its turn at the new file before this one does.
  io.save(path, kept)
  file = io.open_appender(path, wait: 0s)
  if file.file.read_all() != kept { fail file.file.error(:busy) }

  Journal { file, ledger: replayed }
}

// Whether this is what a crash can leave of writing `line` to an empty file.
fn is_unfinished(bytes: [u8], line: [u8]) -> Bool {
  if bytes.size > line.size or bytes == line { return false }
  for at, byte in bytes {
    if byte != line[at] and byte != 0 { return false }
  }

  true
}

// Returns the ledger, and where the last whole record ends. Each record is synced before the next
// is written, so a crash can only spoil the last line, and any other bad line is damage.
fn replay(records: [u8]) -> (Ledger, Size) {
  var replayed = ledger.new(), rest = records, line_number = 1
  while not rest.is_empty() {
    line_number += 1
    (line, after) = rest.cut('\n')
    later_lines = after else []
    record = decode<Record>(line) else {
      if later_lines.trim().is_empty() { break }
      fail Problem.damaged(line_number)
    }

    if not replayed.allows(record) { fail Problem.damaged(line_number) }
    replayed.apply(record)
    rest = later_lines
  }

  (replayed, records.size - rest.size)
}

fn decode<T: Json + Owned>(line: [u8]) -> T? { json.try_decode<T>(try line.utf8()) }

// The ledger only takes a record once that's on the disk.
pub fn Journal.add(edit self, record: Record) {
  claim before io.Appender.add(_, line) { line == "{json.encode(record)}\n".bytes }
  claim if succeeds {
    io.Appender.add.calls.size == 1 and io.Appender.add never failed
  }

  claim if succeeds {
    after io.Appender.add returned _ { io.Appender.sync returned _ }
  }

  claim if fails { identical(@ledger, old @ledger) }

  if not @ledger.allows(record) { panic("the record contradicts the log") }

  // Even a run that has been interrupted records what became of its last request.
  as_cleanup(() => {
    @file.add("{json.encode(record)}\n")
    @file.sync()
  })

  @ledger.apply(record)
}
