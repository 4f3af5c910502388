// The log's records, and what they add up to.
import json { Json }
import uuid { Uuid }
import ./folder { File }

pub type Record =
  | request(Request)      // It's about to be sent.
  | accepted(Acceptance)  // The server has stored its files.
  | not_stored(Ending)    // The server has stored none of them.
  | abandoned(Ending)     // Nobody knows, and the user has chosen to send them afresh.
  | unread(Unread)        // Its first try got a success before its body had all been sent.
  | wait(Wait)            // The server asked to be left alone.
  | field(Field)          // The parts of later uploads have this name.

pub data Request { key: Uuid, files: List<File> } where not files.is_empty()
pub data Ending { key: Uuid, reason: Text }
pub data Unread { key: Uuid }
pub data Wait { from: Moment, seconds: Int }
pub data Field { name: Text }

// The name of the parts, unless a record gives another.
pub const default_field = "file"

// `sha256` has the digest of what was sent, by file name. Older logs have none.
pub data Acceptance { key: Uuid, reason: Text, sha256: Map<Text, Text> = Map() }

pub Record is Json {
  tag = :member("type")
  is_saved = true
}

// A file as it was when it was sent.
pub data Accepted { file: File, digest: Text? }

// A request is open from its record until one that ends it, and its files may have arrived.
// `key_of` has the open request that each such file is in. `field_changed` has each request that
// was open when the field changed, so that its tries may differ. `unread` has each whose first try
// got an early success.
pub type Ledger {
  pub readonly accepted: Map<Text, Accepted> = Map(),
  pub readonly open: Map<Uuid, List<File>> = Map(),
  key_of: Map<Text, Uuid> = Map(),
  pub readonly wait: Wait? = none,
  pub readonly field: Text = default_field,
  pub readonly field_changed: Set<Uuid> = Set(),
  pub readonly unread: Set<Uuid> = Set(),
}
  // No file is in two open requests, and no accepted file is in any.
  claim every key, files in @open {
    every file in files {
      @key_of.get(file.name) == key and not @accepted.has(file.name)
    }
  }

pub fn new() -> Ledger { Ledger {} }

// Whether the file may go in a new request.
pub fn Ledger.is_unsent(self, name: Str) -> Bool {
  not @accepted.has(name) and not @key_of.has(name)
}

pub fn Ledger.is_in_doubt(self, name: Str) -> Bool {
  claim every _, files in @open {
    if files.any(file => file.name == name) { result }
  }

  @key_of.has(name)
}

pub fn Ledger.allows(self, record: Record) -> Bool {
  match record {
    :request(request) =>
      not @open.has(request.key) and request.files.all(file => @is_unsent(file.name))
    :accepted(acceptance) => @open.has(acceptance.key)
    :not_stored(ending) | :abandoned(ending) => @open.has(ending.key)
    :unread(unread) => @open.has(unread.key)
    :wait(_) | :field(_) => true
  }
}

pub fn Ledger.apply(edit self, record: Record) {
  require @allows(record)

  // What has been accepted stays as it is.
  claim every name, file in old @accepted { @accepted.get(name) == file }

  // Files are only accepted by a record that says so, and they're just those of its request.
  claim if record is :accepted(acceptance) {
    every name: Text {
      @accepted.has(name)
        == ((old @accepted).has(name) or (old @open)[acceptance.key].any(file => file.name == name))
    }
  } else {
    identical(@accepted, old @accepted)
  }

  // A request stays open, with the files that its record lists, until a record ends it.
  claim every key: Uuid {
    @open.get(key) == match record {
      :request(request) if request.key == key => some(request.files)
      :accepted(acceptance) if acceptance.key == key => none
      :not_stored(ending) | :abandoned(ending) if ending.key == key => none
      else => (old @open).get(key)
    }
  }

  // A wait stands until the next wait or new request.
  claim @wait == match record {
    :wait(wait) => some(wait)
    :request(_) => none
    else => old @wait
  }

  // A request that was open when the field changed is marked for good.
  claim every key: Uuid {
    @field_changed.has(key)
      == ((old @field_changed).has(key) or (record is :field(_) and @open.has(key)))
  }

  // So is one whose first try went unread.
  claim every key: Uuid {
    @unread.has(key)
      == ((old @unread).has(key) or (record is :unread(unread) and unread.key == key))
  }

  match record {
    :request(request) => {
      for file in request.files { @key_of[file.name] = request.key }
      @open[request.key] = request.files
      @wait = none  // A request is only made once the wait is over.
    }
    :accepted(acceptance) => {
      files = @close(acceptance.key)
      for at, file in files {
        invariant every name: Text {
          @accepted.has(name)
            == ((old @accepted).has(name) or files[..at].any(done => done.name == name))
        }

        @accepted[file.name] = Accepted { file, digest: acceptance.sha256.get(file.name) }
      }
    }
    :not_stored(ending) | :abandoned(ending) => _ = @close(ending.key)
    :unread(unread) => @unread.add(unread.key)
    :wait(wait) => @wait = wait
    :field(field) => {
      @field = field.name
      @field_changed.extend(@open.keys())
    }
  }
}

fn Ledger.close(edit self, key: Uuid) -> List<File> {
  files = @open.swap_remove(key) else panic("only an open request is ended")
  for file in files { _ = @key_of.swap_remove(file.name) }
  files
}

// Returns what's left of the server's latest wait. If the clock has been set back to before it
// began, that's all of it.
pub fn Ledger.wait_left(self, now: Moment) -> Duration {
  claim if @wait is some(wait) and now >= wait.from {
    result + (now - wait.from) >= Duration.from_seconds(wait.seconds)
  }

  claim if @wait is some(wait) and now < wait.from { result >= Duration.from_seconds(wait.seconds) }

  // A rerun waits no longer than it has to.
  claim if result > 0s {
    @wait is some(wait) and result + max(now - wait.from, 0s) <= Duration.from_seconds(wait.seconds)
  }

  wait = @wait else return 0s
  max(Duration.from_seconds(wait.seconds) - max(now - wait.from, 0s), 0s)
}
