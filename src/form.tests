import file_details
import system { FakeDisk }
import unix

with Fs, Disk, FileInfo, FileControl = FakeDisk.new()

const field = "scans[]"
const key = uuid.dns_namespace

fn scans() -> io.Folder { io.Folder.open_or_create("scans") }

fn saved(name: Str, contents: [u8]) -> File {
  scans().save(name, contents)
  stat = scans().stat(name) else panic("it was just saved")
  File { name, size: stat.size, modified: stat.modified }
}

fn Form.body(edit self, from: Size = 0) -> List<u8> {
  var body = List<u8>(), at = from
  while @next(edit at) is some(piece) { body.append(piece) }
  body
}

fn sized(size: Size, name: Str = "a") -> File {
  File { name, size, modified: system.FileTime.from_seconds(0) }
}

test "a form's parts are its files, in order, and fit the size that was planned" (
  first: List<u8>,
  others: List<List<u8>>,
) {
  var contents = copy others
  contents.insert(0, first)
  var files = List<File>()
  for index, bytes in contents { files.push(saved("scan \"é\" {index}", bytes)) }

  var form = open(scans(), files, field, key)
  body = form.body()
  parts = multipart.read_with_files(form.encoded.content_type, body).files
  expect parts.map(part => part.header.client_file_name) == files.map(file => file.name)
  expect parts.map(part => part.content) == contents
  expect parts.all(part => part.header.field_name == field)
  expect body.size == form.encoded.size
  expect form.body() == body  // A body can be started again.
  sent = form.digests()
  for index, file in files {
    digest = codec.hex(sha256.sha256(contents[index]))
    expect sent.get(file.name) == digest and digest_of(scans(), file) == digest
  }

  expect body.size <= files.sum(file => size_alone(file, field))
}

test "the same key gives the same bytes, and another key another boundary" {
  files = [saved("a", "one"), saved("b", "two")]
  var first = open(scans(), files, field, key), repeat = open(scans(), files, field, key)
  var other = open(scans(), files, field, uuid.max_value)
  expect first.body() == repeat.body() and first.body() != other.body()
}

test "a file that has changed or gone since it was listed is named" {
  files = [saved("a", "one"), saved("b", "two")]
  name = each("a", "b")
  _ = saved(name, "longer")
  expect open(scans(), files, field, key) fails Unsendable {
    name,
    reason: "it changed after it was listed",
  }

  scans().remove(name)
  expect open(scans(), files, field, key) fails Unsendable { .. }
}

// A disk on which another program resizes a file during each read.
type BusyDisk { writer: io.File, new_size: Size }

BusyDisk is Disk {
  fn read_at(self, file: system.OpenFile, at: Int, edit into: [u8]) -> Disk.read_at {
    @writer.resize(@new_size) catch e { panic("{e}") }
    Disk.read_at(file, at, edit into)
  }

  forward open, open_like, open_to_change, open_above, save_target, draft, draft_in_turn
  forward draft_like, create_to_replace, publish, copy_range, read_at_yielding, write_at, sync
  forward sync_yielding, resize, reserve, truncate_and_reopen, size, stat_file, lock, is_locked
  forward sync_parent, unlink, keep_open, free_space, close, real_path
}

test "a buffered file that grows or shrinks while it's read is named" {
  files = [saved("a", "one"), saved("b", "two")]
  with Disk = BusyDisk { writer: io.open_to_write("scans/a"), new_size: each(2, 4) } {
    expect open(scans(), files, field, key) fails Unsendable {
      name: "a",
      reason: "it changed after it was listed",
    }
  }
}

test "a file that's rewritten at the same size has changed too" {
  files = [saved("a", "one"), saved("b", "two")]
  name = each("a", "b")
  Fs.time += 1_000_000_000
  _ = saved(name, "six")
  expect open(scans(), files, field, key) fails Unsendable {
    name,
    reason: "it changed after it was listed",
  }
}

test "a file that has changed since it was listed has no digest" {
  file = saved("a", "one")
  _ = saved("a", each("", "longer"))
  expect digest_of(scans(), file) fails Unsendable {
    name: "a",
    reason: "it changed after it was listed",
  }
}

test "a form never ends if its last file changes on the way" {
  var form = open(scans(), [saved("a", "one")], field, key)
  var at: Size = 0
  _ = form.next(edit at)
  scans().append_lines("a", "more\n")
  expect form.body(from: at) fails Unsendable { name: "a", .. }
}

// A failure is taken to mean that the server didn't get the whole request.
test "a form doesn't fail once all of it has been given out" {
  var form = open(scans(), [saved("a", each("", "one"))], field, key)
  var at: Size = 0
  while at < form.encoded.size { expect form.next(edit at) is not none }
  scans().append_lines("a", "more\n")
  expect form.next(edit at) is none
}

test "a name that a server would read differently is refused" {
  name = each("a\\", "a%22", "bell\u{7}", "a\nb", "Icon\r")
  expect size_alone(sized(1, name), field) fails Unsendable { .. }
}

table NamePiece   | text: Str {
  letter          | "a"
  accent          | "é"
  space           | " "
  tab             | "\t"
  quote           | "\""
  backslash       | "\\"
  semicolon       | ";"
  percent         | "%"
  quote_code      | "22"
  newline_code    | "0A"
  newline         | "\n"
  carriage_return | "\r"
}

test "a part has its file's name, whatever that is, or else the file is refused" (
  pieces: List<NamePiece>,
) {
  name = "x" + pieces.first_items(6).map(piece => piece.text).join("")
  files = [saved(name, "one"), saved("{name}.", "two")]
  var form = open(scans(), files, field, key) catch _ {
    expect ["\\", "%22", "\n", "\r"].any(piece => name.contains(piece))
    return
  }

  body = form.body()
  parts = multipart.read_with_files(form.encoded.content_type, body).files
  expect parts.map(part => part.header.client_file_name) == files.map(file => file.name)
  expect body.size <= files.sum(file => size_alone(file, field))
}

test "only the last file of a form may be too large for memory" {
  expect capacity([sized(1), sized(1 << 40), sized(1)]) == 2
  expect capacity([sized(1 << 40), sized(1)]) == 1
  expect capacity([sized(16 << 20), sized(16 << 20), sized(1), sized(1)]) == 3
}

// Lists a folder whose one file has this size, as a sparse file on a large file system can.
fn listed_with_size(size: Int) -> folder.Listing {
  _ = saved("a", "")
  found = file_details.metadata("scans/a", false) else panic("it was just saved")
  FileInfo.stat.answer_next(:ok(unix.Metadata { ..found, size }))
  folder.list(scans(), none)
}

test "a file that's too large for any form is counted as failed" {
  listing = listed_with_size(each((1 << 56) + 1, 1 << 56))
  expect listing.files.is_empty()
    and listing.obstacles.get("a")?.reason() == "it's too large for a form"
}

type SizeBits = Int where 48 <= it <= 63

test "a file of any size is either counted as failed, or can go in a form behind another" (
  bits: SizeBits,
  shortfall: u8,
) {
  listing = listed_with_size(Int((i128(1) << bits) - 1 - i128(shortfall)))
  [file] = listing.files else {
    expect listing.names() == ["a"] and bits > 50
    return
  }

  expect size_alone(file, field) > file.size
  parts: [multipart.Part] = [:file(field, "first", content_type, [0; 1000])]
  expect multipart.encode_streamed(parts, field, "a", content_type, file.size).size > file.size
}
