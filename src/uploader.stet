// Sends a folder's files, and logs each request before it's sent. batches.stet makes the new
// requests, and repeats.stet settles those that may have arrived. Both send them by `Run.post`.
part batches, repeats

import backoff { Backoff }
import io
import tasks
import uuid { Uuid }
import ./changes
import ./choices { Choices }
import ./folder { File, Listing }
import ./form { Form }
import ./journal { Journal }
import ./ledger { Acceptance, Ending, Field, Request, Unread }
import ./quota { Cost }
import ./reply { Reply, Try, TryKind }
import ./room { OverQuota, Stopped }
import ./server { Server }
import ./summary { Summary }
import ./waits

// `reasons` says why each file failed, for those whose turn came. `last_errors` has the server's
// latest reply to a failed upload of each file, other than a refusal, which is just waited out.
unique type Run {
  folder: io.Folder,
  listing: read Listing,
  server: Server,
  journal: Journal,
  choices: Choices,
  reasons: Map<Text, Text>,
  last_errors: Map<Text, Text> = Map(),
}

spec fn is_rejected(key: Uuid) -> Bool {
  last Server.upload(_, _, key, _) returned answer and answer.verdict is :rejected
}

// It's this run's newest request, and each upload that may have arrived came before it was logged.
spec fn has_never_arrived(key: Uuid) -> Bool {
  last Run.log_request(_, newest, _) returned _
    and newest == key
    and after Server.upload returned answer {
      answer.verdict is not (:accepted | :unknown) or Run.log_request called
    }
}

pub fn upload(
  take folder: io.Folder,
  listing: Listing,
  take server: Server,
  take journal: Journal,
  choices: Choices,
) -> Summary {
  claim never uses Server.upload except [Run.post]
  claim never uses Server.ask_quota except [room.ask]

  claim result.sent + result.skipped + result.failed.size
    == listing.files.size + listing.obstacles.count((_, obstacle) => obstacle.cause.is_failure)
  claim result.excluded == if listing.patterns.is_empty() { none } else { some(listing.excluded) }

  // No request carries an excluded file, whether it's new or an earlier run left it open.
  claim before Server.upload(_, body, _, _) {
    every file in body.files { not listing.patterns.cover(file.name) }
  }

  // A request is only recorded as accepted on the server's word.
  claim before Journal.add(_, record) {
    if record is :accepted(acceptance) {
      last Server.upload(_, _, acceptance.key, _) returned answer and answer.verdict is :accepted
    }
  }

  // A request is only recorded as not stored if the server has just rejected it, or if no try of it
  // can have arrived.
  claim before Journal.add(_, record) {
    if record is :not_stored(ending) { is_rejected(ending.key) or has_never_arrived(ending.key) }
  }

  // A new field can't cost a file its key.
  claim before Journal.add(log, record) {
    if record is :not_stored(ending) and log.ledger.field_changed.has(ending.key) {
      has_never_arrived(ending.key)
    }
  }

  // No early reply settles a request whose first try the server didn't read.
  claim before Journal.add(log, record) {
    if record is :accepted(acceptance) and log.ledger.unread.has(acceptance.key) {
      last Server.upload returned answer and not answer.is_early
    }
  }

  // Only the user gives up on a request.
  claim before Journal.add(_, record) {
    if record is :abandoned(_) { choices.resends }
  }

  // A wait that an earlier run logged is taken up before any call, or any change to the log.
  claim before Server.ask_quota(_) { waits.resume returned _ }
  claim before Server.upload(_, _, _, _) { waits.resume returned _ }
  claim before Journal.add(_, _) { waits.resume returned _ }

  earlier = Set.of(journal.ledger.accepted.keys())
  findings = changes.find(folder, listing.files, journal.ledger.accepted)
  var run = Run { folder, listing, server, journal, choices, reasons: findings.failed }

  var why_stopped: Text? = none
  run.send_listed() catch e {
    why_stopped = match e {
      Stopped(stopped) => if tasks.is_canceled() { "interrupted" } else { stopped.reason }
      io.Error(error) => "can't write the log: {error.unquoted()}"
    }
  }

  outcome = summary.of(
    listing.names(),
    earlier,
    findings.unchanged,
    run.journal.ledger,
    name => run.reason_for(name, why_stopped),
  )

  if listing.patterns.is_empty() { return outcome }
  Summary { ..outcome, excluded: listing.excluded }
}

// Whatever made a file fail in the end, the user is told what the server said of it.
fn Run.reason_for(self, name: Str, why_stopped: Text?) -> Text {
  obstacle = @listing.obstacles.get(name)

  // The run may have found out more than the listing did, but not of a name that it can't look up.
  found = if obstacle?.cause == :unseen { none } else { @reasons.get(name) }
  reason = found else obstacle?.reason() else why_stopped else panic("a file failed for no reason")
  error = @last_errors.get(name) else return reason
  if error == reason { reason } else { "{reason}, after {error}" }
}

fn Run.send_listed(edit self) {
  files = @listing.files
  wait = waits.resume(edit @server, @journal)

  // A request with only excluded files is left for a later run, so it keeps its key.
  open_keys = @journal.ledger.open.keys().filter(key => {
    @files_of(key).any(file => not @listing.patterns.cover(file.name))
  })

  if not open_keys.is_empty() or files.any(file => @journal.ledger.is_unsent(file.name)) {
    waits.tell(wait, "the server, as it asked an earlier run to")
  }

  field = @server.profile.field
  if field != @journal.ledger.field { @journal.add(:field(Field { name: field })) }

  for key in open_keys {
    if @choices.resends {
      @journal.add(:abandoned(Ending { key, reason: "--resend" }))
    } else {
      @settle(key, first_failure: none)
    }
  }

  // A file that has just failed in a repeat isn't tried again until the next run.
  @send_new(
    files.filter(file => @journal.ledger.is_unsent(file.name) and not @reasons.has(file.name))
  )
}

// Makes a request's form, and waits until the quota has room for its real size. A new batch was
// planned to fit, so only a repeat should have to wait here.
fn Run.form_with_room(edit self, key: Uuid, files: [File]) -> Form {
  claim if succeeds { @server.has_room_for(result) and result.files == files }
  claim if succeeds {
    every file in result.files { @listing.obstacles.get(file.name)?.cause != :token_file }
  }

  claim @journal.ledger.open == old @journal.ledger.open

  // A request can't go without one of its files, under the same key.
  if @listing.first_barred(files) is some((name, cause)) {
    fail form.Unsendable { name, reason: cause.words }
  }

  body = form.open(@folder, files, @server.profile.field, key)
  _ = room.wait_for(body.cost(), edit @server, edit @journal, @choices)
  body
}

// Sends an open request once, and records it if it's accepted.
fn Run.post(edit self, key: Uuid, edit body: Form, kind: TryKind) -> Reply {
  proved require @server.has_room_for(body)
  proved require @journal.ledger.open.get(key) == body.files
  claim before Server.upload(_, sent, sent_key, sent_try) {
    sent_key == key
      and sent.files == old body.files
      and sent_try == Try { kind, follows_unread: (old @journal.ledger.unread).has(key) }
  }

  claim Server.upload.calls.size <= 1 and Server.ask_quota never called
  claim Journal.add failed _ or after Server.upload returned answer { waits.is_logged(answer) }
  claim Journal.add failed _
    or after Server.upload returned _ { waits.note_spent_requests returned _ }

  // An acceptance is recorded.
  claim if succeeds and (any Server.upload returned answer { answer.verdict is :accepted }) {
    every file in body.files { @journal.ledger.accepted.has(file.name) }
  }

  // An early success to a first try is logged.
  claim if succeeds
      and kind is :first
      and (any Server.upload returned answer { answer.is_early_success() }) {
    @journal.ledger.unread.has(key)
  }

  // After that, no early reply counts as a rejection.
  claim if succeeds and result.verdict is :rejected and @journal.ledger.unread.has(key) {
    not result.is_early
  }

  this_try = Try { kind, follows_unread: @journal.ledger.unread.has(key) }
  answer = @server.upload(edit body, key, this_try) catch unsendable {
    waits.note_spent_requests(edit @journal, @server)
    fail unsendable
  }

  @record_reply(key, body, kind, answer)
  @server.renew_token(answer)
  answer
}

// Logs what an upload's reply says, and keeps its words for the summary.
fn Run.record_reply(edit self, key: Uuid, body: Form, kind: TryKind, answer: Reply) {
  proved require @journal.ledger.open.get(key) == body.files
  claim if succeeds and answer.verdict is :accepted {
    every file in body.files { @journal.ledger.accepted.has(file.name) }
  }

  claim if succeeds {
    @journal.ledger.unread.has(key)
      == ((old @journal.ledger.unread).has(key) or (kind is :first and answer.is_early_success()))
  }

  if kind is :first and answer.is_early_success() { @journal.add(:unread(Unread { key })) }
  if answer.status is not none and answer.verdict is not (:accepted | :refused) {
    for file in body.files { @last_errors[file.name] = answer.reason }
  }

  // The waits go before an acceptance, so that a run that's killed in between doesn't lose them.
  waits.note_reply(edit @journal, answer)
  waits.note_spent_requests(edit @journal, @server)
  if answer.verdict is :accepted {
    @journal.add(:accepted(Acceptance { key, reason: answer.reason, sha256: body.digests() }))
  }
}

fn Run.files_of(self, key: Uuid) -> [File] {
  @journal.ledger.open.get(key) else panic("the request isn't open")
}

fn Run.mark_failed(edit self, files: [File], reason: Str) {
  for file in files { @reasons[file.name] = reason }
}
