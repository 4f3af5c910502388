// Asks for the server's quota, and waits until it has room for a request.
import backoff { Backoff }
import tasks
import ./choices { Choices }
import ./journal { Journal }
import ./quota { Cost, Quota }
import ./reply { Reply }
import ./server { Server }
import ./waits

// Nothing more can be sent in this run.
pub data Stopped { reason: Text }

// Not even a full burst has room for the request.
pub data OverQuota { reason: Text }

const too_few_requests = "the server's quota has too few requests"

// Returns the latest quota once it has room, however many resets that takes.
pub fn wait_for(cost: Cost, edit server: Server, edit journal: Journal, choices: Choices) -> Quota {
  claim if succeeds { server.quota == result and result.has_room_for(cost) }

  // It sends no file, and logs nothing but waits.
  claim Server.upload never called
  claim before Journal.add(_, record) { record is :wait(_) }
  claim journal.ledger.open == old journal.ledger.open

  loop {
    invariant journal.ledger.open == old journal.ledger.open

    latest = current_quota(edit server, edit journal, choices)
    if latest.has_room_for(cost) { return latest }
    if latest.why_never(cost) is some(reason) { fail OverQuota { reason } }
    waits.tell(server.pause_until_reset(), "the quota to reset")
  }
}

// Returns the latest quota. If there's none, it asks until there is.
fn current_quota(edit server: Server, edit journal: Journal, choices: Choices) -> Quota {
  claim if succeeds { server.quota == result }
  claim journal.ledger.open == old journal.ledger.open

  var tries = choices.new_tries()
  check_can_go_on(server)
  loop {
    invariant journal.ledger.open == old journal.ledger.open

    if server.quota is some(latest) { return latest }
    answer = ask_with_longer_waits(edit server, edit journal, choices)
    check_can_go_on(server)
    if server.quota is none and not server.has_new_token(answer) { back_off(answer, edit tries) }
  }
}

fn check_can_go_on(server: Server) {
  if tasks.is_canceled() { fail Stopped { reason: "interrupted" } }
  if server.tally.has_too_few() { fail Stopped { reason: too_few_requests } }
}

// A server may give requests back one at a time, so that an ask uses up the one that it waited for.
// Each time that happens, this waits twice as long and asks again. It returns any other answer.
fn ask_with_longer_waits(edit server: Server, edit journal: Journal, choices: Choices) -> Reply {
  claim journal.ledger.open == old journal.ledger.open

  var waited = server.delay_for_request()
  for asks in 1..=choices.max_tries {
    invariant journal.ledger.open == old journal.ledger.open

    answer = ask(edit server, edit journal)
    latest = server.quota else return answer
    if waited == 0s or not latest.has_no_request() or server.has_new_token(answer) { return answer }
    if asks == choices.max_tries { break }

    waited = max(waited * 2, latest.reset)
    server.pause(waited)
    waits.tell(waited, "the quota to have more requests")
    check_can_go_on(server)
  }

  fail Stopped { reason: too_few_requests }
}

// Follows an ask that left no quota to go by. It stops the run if another wouldn't help.
fn back_off(answer: Reply, edit tries: Backoff) {
  // A refusal has a wait of its own, and uses no try.
  if answer.verdict is :refused { return }

  // This is a refusal too, but waiting only helps if the reset will give something back.
  if answer.spent_quota(quota.least_cost) is some(spent) {
    reason = spent.why_closed() else return
    fail Stopped { reason }
  }

  // Whoever answers with a success and no quota would only do so again.
  is_success = answer.status is some(200 | 201 | 202 | 204)
  if is_success or answer.verdict is not (:unknown | :not_taken) or not tries.wait() {
    fail no_quota(answer)
  }
}

// Asks once, and logs any wait. It stops the run if the token is refused and there's no new one.
fn ask(edit server: Server, edit journal: Journal) -> Reply {
  claim journal.ledger.open == old journal.ledger.open
  claim before Server.ask_quota(_) { Server.pause_for_requests returned _ }
  claim Server.ask_quota.calls.size <= 1 and Server.upload never called
  claim Journal.add failed _ or after Server.ask_quota returned answer { waits.is_logged(answer) }
  claim Journal.add failed _
    or after Server.ask_quota returned _ { waits.note_spent_requests returned _ }

  waits.tell(server.pause_for_requests(), "the quota to reset")
  answer = server.ask_quota()
  waits.note_reply(edit journal, answer)
  waits.note_spent_requests(edit journal, server)

  server.renew_token(answer)
  if answer.status == 401 and server.token is not none and not server.has_new_token(answer) {
    fail if answer.quota is none { no_quota(answer) } else { Stopped { reason: answer.reason } }
  }

  answer
}

fn no_quota(answer: Reply) -> Stopped {
  Stopped { reason: "the server gave no quota: {answer.reason}" }
}
