// Settles the requests that may have arrived, by repeating each under its key.
part of uploader

// No request whose files come to more than this is sent from memory.
const max_memory_bytes = 64 << 20

// Repeats a request that may have arrived, until the server says what became of it. A reply such as
// a 429 or a 401 says nothing of the earlier tries, so the request stays open after one. Nor does a
// rejection, if they may have had another field. `first_failure` is why this run's first try
// failed, or none if an earlier run made the request.
fn Run.settle(edit self, key: Uuid, first_failure: Text?) {
  var tries = @choices.new_tries(), kind = TryKind.repeat
  if first_failure is some(reason) and not tries.wait() { return @leave_in_doubt(key, reason) }

  loop {
    answer = @repeat(key, kind) else return
    next = @kind_after(kind, answer, key)
    match answer.verdict {
      :accepted => return
      :rejected if not @journal.ledger.field_changed.has(key) => {
        files = copy @files_of(key)
        @journal.add(:not_stored(Ending { key, reason: answer.reason }))
        return @narrow_down(files, answer.reason)
      }
      :refused => {}  // It has a wait of its own, and uses no try.
      :barred => if not @server.has_new_token(answer) { fail Stopped { reason: answer.reason } }
      :unknown | :rejected | :denied | :not_taken => {
        can_go_on = tries.wait() or is_owed(kind, next)
        if not can_go_on { return @leave_in_doubt(key, answer.reason) }
      }
    }

    kind = next
  }
}

// A streamed try can't tell whose an early success is, so one from memory follows it. A try that's
// turned down is made the same way again.
fn Run.kind_after(self, kind: TryKind, answer: Reply, key: Uuid) -> TryKind {
  if answer.verdict is not :unknown { return kind }
  needs_memory = answer.is_early_success() and @can_settle_from_memory(key)
  if needs_memory { :repeat_from_memory } else { :repeat }
}

// The try that reads a streamed one's early success is made even if no tries are left.
fn is_owed(latest: TryKind, next: TryKind) -> Bool {
  latest is :repeat and next is :repeat_from_memory
}

fn Run.can_settle_from_memory(self, key: Uuid) -> Bool {
  @files_of(key).sum(file => file.size) <= max_memory_bytes and not @journal.ledger.unread.has(key)
}

fn Run.leave_in_doubt(edit self, key: Uuid, reason: Str) {
  @mark_failed(copy @files_of(key), reason)
}

// Sends an open request again, once there's room for all of it. If it can't be sent as it was, its
// files fail and this returns none.
fn Run.repeat(edit self, key: Uuid, kind: TryKind) -> Reply? {
  files = copy @files_of(key)
  {
    var body = @form_with_room(key, files)
    some(@post(key, edit body, kind))
  } catch e {
    obstacle = match e {
      OverQuota(over) => over.reason
      form.Unsendable(unsendable) => "{unsendable.name}: {unsendable.reason}"
      else => fail e
    }

    @mark_failed(files, "its request can't be repeated: {obstacle}")
    none
  }
}
