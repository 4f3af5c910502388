// Puts files in new requests, as many at a time as the quota allows.
part of uploader

// Sends the files in order, in batches that are as large as the quota allows.
fn Run.send_new(edit self, files: [File]) {
  var rest = files, tries = @choices.new_tries()
  while not rest.is_empty() {
    size = @next_batch_size(rest) catch e {
      match e {
        OverQuota(over) => @mark_failed(rest[..1], over.reason)
        form.Unsendable(unsendable) => @mark_failed(rest[..1], unsendable.reason)
        else => fail e
      }

      rest = rest[1..]
      continue
    }

    if @send_batch(rest[..size], edit tries) {
      rest = rest[size..]
      tries.reset()
    }
  }
}

// Waits until there's room for the first file, and returns how many there's room for.
fn Run.next_batch_size(edit self, files: [File]) -> Size {
  field = @server.profile.field
  first_cost = Cost { files: 1, bytes: form.size_alone(files[0], field) }
  latest = room.wait_for(first_cost, edit @server, edit @journal, @choices)

  candidates = files.first_items(@choices.max_batch)
  var sizes = List<Size>()
  for file in candidates[..form.capacity(candidates)] {
    sizes.push(form.size_alone(file, field) catch _ { break })  // It fails once it comes first.
  }

  latest.batch_size(sizes)
}

// Returns false if the files have to be batched again, by a quota that may have changed.
fn Run.send_batch(edit self, files: [File], edit tries: Backoff) -> Bool {
  // A batch is only taken up again by halves, so the recursion is shallow however many files fail.
  claim never uses Run.send_new except [Run.narrow_down]

  key = uuid.v4(Random.bytes(16))
  answer = @post_new(key, files) catch e {
    match e {
      OverQuota(over) => @mark_failed(files, over.reason)
      form.Unsendable(unsendable) => @narrow_down(files, unsendable.reason)
      else => fail e
    }

    return true
  }

  ending = Ending { key, reason: answer.reason }
  match answer.verdict {
    :accepted => {}  // `post` has recorded it.
    :unknown => @settle(key, first_failure: answer.reason)
    :rejected | :denied => {
      @journal.add(:not_stored(ending))
      @narrow_down(files, answer.reason)
    }
    :refused | :not_taken | :barred => {
      @journal.add(:not_stored(ending))
      can_go_on = answer.verdict is :refused
        or @server.has_new_token(answer)
        or (answer.verdict is :not_taken and tries.wait())
      if not can_go_on { fail Stopped { reason: answer.reason } }
      return false
    }
  }

  true
}

// Logs a new request, and sends it once. If its body breaks off, it's recorded as not stored.
fn Run.post_new(edit self, key: Uuid, files: [File]) -> Reply {
  var body = @form_with_room(key, files)
  @log_request(key, files)
  @post(key, edit body, :first) catch form.Unsendable(unsendable) {
    @journal.add(:not_stored(Ending { key, reason: "{unsendable.name}: {unsendable.reason}" }))
    fail unsendable
  }
}

fn Run.log_request(edit self, key: Uuid, files: [File]) {
  // This record clears the log's wait, and the quota is only known while there's none.
  proved require @server.quota is not none
  claim if succeeds { not (old @journal.ledger.open).has(key) }
  claim if succeeds { @journal.ledger.open.get(key) == files }

  @journal.add(:request(Request { key, files }))
}

// A batch fails whole, so halve it until the files at fault are alone.
fn Run.narrow_down(edit self, files: [File], reason: Str) {
  if files.size == 1 { return @mark_failed(files, reason) }
  @send_new(files[..files.size / 2])
  @send_new(files[files.size / 2..])
}
