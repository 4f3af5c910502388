// Repeats a request that may have arrived, under its key.
part of uploader

// No request whose files come to more than this is sent from memory.
const max_memory_bytes = 64 << 20

// Repeats a request that may have arrived, until the server says what became of it. A reply such as
// a 429 or a 401 says nothing of the earlier tries, so the request stays open after one. Nor does a
// rejection, if they may have had another field. `first_failure` is why this run's first try
// failed, or none if an earlier run made the request.
fn Run.settle(edit self, key: Uuid, take first_failure: Text?) {
  var failure = first_failure
  var tries = @choices.new_tries()
  var next = TryKind.repeat
  var is_owed_try = false
  loop {
    if failure is some(reason) and not tries.wait() and not is_owed_try {
      return @mark_failed(copy @files_of(key), reason)
    }

    answer = @repeat(key, next) else return

    // A streamed try can't tell whose an early success is, so one from memory has to follow it,
    // even if no tries are left.
    needs_memory = answer.is_early_success() and @can_settle_from_memory(key)
    is_owed_try = needs_memory and next is :repeat
    if answer.verdict is :unknown {
      next = if needs_memory { :repeat_from_memory } else { :repeat }
    }

    match answer.verdict {
      :accepted => return
      :rejected if not @journal.ledger.renamed.has(key) => {
        files = copy @files_of(key)
        @journal.add(:not_stored(Ending { key, reason: answer.reason }))
        return @narrow_down(files, answer.reason)
      }
      :refused => failure = none
      :barred if @server.has_new_token(answer) => failure = none
      :barred => fail Stopped { reason: answer.reason }
      :unknown | :rejected | :denied | :not_taken => failure = answer.reason
    }
  }
}

fn Run.can_settle_from_memory(self, key: Uuid) -> Bool {
  @journal.ledger.open.get(key) is some(files)
    and files.sum(file => file.size) <= max_memory_bytes
    and not @journal.ledger.unread.has(key)
}

// Sends an open request again, once there's room for all of it. If it can't be sent as it was, its
// files fail and this returns none.
fn Run.repeat(edit self, key: Uuid, kind: TryKind) -> Reply? {
  files = copy @files_of(key)
  {
    var body = @form_with_room(key, files)
    some(@post(key, edit body, kind))
  } catch e {
    obstacle = match e {
      OverQuota(over) => over.reason
      form.Unsendable(unsendable) => "{unsendable.name}: {unsendable.reason}"
      else => fail e
    }

    // A name that couldn't be looked up has its reason already.
    seen = files.filter(file => not @unseen.has(file.name))
    @mark_failed(seen, "its request can't be repeated: {obstacle}")
    none
  }
}
