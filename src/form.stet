// Turns a batch of files into the body of a request.
import clock
import codec
import io
import multipart
import random
import sha256 { Sha256 }
import uuid
import ./folder { File }
import ./quota { Cost }

const content_type = "application/octet-stream"

// A form streams its last file, and holds the others in memory, which get this much of it.
const max_buffered_bytes = 32 << 20

const changed = "it changed after it was listed"

// The file with this name can't be put in a form, or can't be read as it was listed.
pub data Unsendable { name: Text, reason: Text }

// Whether any server will read this as it's spelled, if it's the name of a part.
pub fn can_be_field(name: Str) -> Bool {
  _ = multipart.encode_streamed([], name, "a", content_type, 0) catch _ { return false }
  name.bytes.all(c => c >= ' ' and c is not ('"' | '\\'))
}

// Returns the size of a form that has only this file. A form with several is a little smaller than
// the sum of theirs, since it has just one ending.
pub fn size_alone(file: File, field: Str) -> Size {
  // A line break would be sent as %0A or %0D, which can't be told from a name that has those.
  if file.name.has('\n') or file.name.has('\r') { fail bad_name(file) }

  form = multipart.encode_streamed([], field, file.name, content_type, file.size) catch _ {
    fail bad_name(file)
  }

  form.size
}

fn bad_name(file: File) -> Unsendable {
  Unsendable { name: file.name, reason: "a form can't carry its name" }
}

// Returns how many of the first files one form can hold.
pub fn capacity(files: [File]) -> Size {
  claim result <= files.size and (result > 0 or files.is_empty())

  var buffered = 0
  for index, file in files {
    if buffered > max_buffered_bytes { return index }
    buffered += file.size
  }

  files.size
}

// The form's boundary is drawn from the request's key, so that a repeat of the request has the same
// bytes, as a server that compares them expects.
type KeyedRandom { rng: random.Rng }

KeyedRandom is clock.Random {
  fn below(edit self, n: Int) -> Int { @rng.below(n) }
  fn bytes(edit self, n: Int) -> List<u8> { @rng.bytes(n) }
}

// `last_hash` has as much of the streamed file as has been given out.
pub type Form {
  pub readonly encoded: multipart.StreamedForm,
  pub readonly files: List<File>,
  buffered_digests: Map<Text, Text>,
  last: File,
  last_handle: io.File,
  last_hash: Sha256 = Sha256.new(),
}

pub fn Form.cost(self) -> Cost { Cost { files: @files.size, bytes: @encoded.size } }

// Returns the SHA-256 of each file's part, by name. It's only right once the whole body has gone.
pub fn Form.digests(self) -> Map<Text, Text> {
  var digests = @buffered_digests
  digests[@last.name] = codec.hex(@last_hash.digest())
  digests
}

// Returns the digest that a form would give the file.
pub fn digest_of(folder: io.Folder, file: File) -> Text {
  reading(file, () => {
    handle = folder.open(file.name)
    var hash = Sha256.new(), at: Size = 0
    while handle.next_at(edit at) is some(piece) {
      check_unchanged(handle, file)
      hash.add(piece)
    }

    check_unchanged(handle, file)
    codec.hex(hash.digest())
  })
}

// Whether each part is in `field`, with the name and the size of the file at its position.
spec fn are_parts_for(parts: [multipart.Part], files: [File], field: Str) -> Bool {
  parts.size <= files.size and every at, part in parts {
    part is :file(part_field, name, _, bytes)
      and part_field == field
      and name == files[at].name
      and bytes.size == files[at].size
  }
}

// Makes a form with one part for each file, in order.
pub fn open(folder: io.Folder, files: [File], field: Str, key: uuid.Uuid) -> Form {
  require not files.is_empty()
  claim if succeeds { result.files == files }

  // The form is what the encoder made of a part for each file, with its name and size, in order.
  claim if succeeds {
    last multipart.encode_streamed(parts, last_field, last_name, _, last_size) returned encoded
      and encoded == result.encoded
      and parts.size == files.size - 1
      and are_parts_for(parts, files, field)
      and last_field == field
      and last_name == files[parts.size].name
      and last_size == files[parts.size].size
  }

  for file in files { _ = size_alone(file, field) }  // This says which name is at fault.

  last = files[files.size - 1]
  contents = files[..files.size - 1].map(file => reading(file, () => read_whole(folder, file)))
  prove every at, bytes in contents { bytes.size == files[at].size }

  last_handle = reading(last, () => {
    handle = folder.open(last.name)
    check_unchanged(handle, last)
    handle
  })

  var parts = List<multipart.Part>(), buffered_digests = Map<Text, Text>()
  for index, bytes in contents {
    invariant parts.size == index and are_parts_for(parts, files, field)

    buffered_digests[files[index].name] = codec.hex(sha256.sha256(bytes))
    parts.push(:file(field, files[index].name, content_type, bytes))
  }

  var keyed = KeyedRandom { rng: random.new(key.high ^ key.low) }
  with Random = edit keyed {
    encoded = multipart.encode_streamed(parts, field, last.name, content_type, last.size) catch e {
      panic("the names were checked, but the form can't be encoded: {e}")
    }

    Form { encoded, files, buffered_digests, last, last_handle }
  }
}

// Returns the next piece of the body. If the streamed file changes, this fails before the form's
// end, so the server never gets a whole request with a mix of two versions.
pub fn Form.next(edit self, edit at: Size) -> List<u8>? {
  claim if succeeds {
    after io.File.next_at returned _ { is_seen_unchanged(@last) }
  }

  @encoded.next(edit at, (edit file_at) => reading(@last, () => {
    if file_at == 0 { @last_hash = Sha256.new() }
    piece = @last_handle.next_at(edit file_at)
    check_unchanged(@last_handle, @last)
    if piece is some(bytes) { @last_hash.add(bytes) }
    piece
  }))
}

// Returns all of the body at once.
pub fn Form.whole(edit self) -> List<u8> {
  claim if succeeds { result.size == @encoded.size }

  var body = List<u8>(), at: Size = 0
  while @next(edit at) is some(piece) { body.append(piece) }
  if body.size != @encoded.size { fail Unsendable { name: @last.name, reason: changed } }
  body
}

// Whether a look at an open file has shown the size and the time that were listed.
spec fn is_seen_unchanged(file: File) -> Bool {
  any io.File.stat returned stat { stat.size == file.size and stat.modified == file.modified }
}

fn read_whole(folder: io.Folder, file: File) -> List<u8> {
  claim if succeeds {
    after io.File.read_exact returned _ { is_seen_unchanged(file) }
  }

  claim if succeeds { result.size == file.size }

  handle = folder.open(file.name)
  check_unchanged(handle, file)
  bytes = handle.read_exact(0, file.size) else fail handle.error(:changed)
  check_unchanged(handle, file)
  bytes
}

fn check_unchanged(handle: io.File, file: File) {
  if not file.matches(handle.stat()) { fail handle.error(:changed) }
}

fn reading<T: Owned>(file: File, work: fn() -> T fails io.Error) -> T {
  work() catch e {
    reason = if e.reason is :changed { changed } else { e.unquoted() }
    fail Unsendable { name: file.name, reason }
  }
}
