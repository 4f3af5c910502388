// What the result of a call means for the upload.
import web
import ./quota { Cost, RequestCount, Names, Quota }
import ./token { Token }

// The rest of a long body, such as an error page, is left out of a reason.
const max_reason_bytes = 1000

// Returns how much of a body is needed for a reason.
pub fn max_body(token: Token?) -> Int {
  token?.bytes_needed(max_reason_bytes) else max_reason_bytes
}

pub type Verdict =
  | accepted  // The server has stored all of the request's files.
  | refused  // It has stored none, and has said when to come back.
  | rejected  // It has stored none, because of what the request holds.
  | denied  // It has stored none, perhaps because of the files, and perhaps without a look at them.
  | barred  // It takes no files from us at this address.
  | not_taken  // It has stored none, and another try may work.
  | unknown  // It may have stored them.

// A body is streamed, unless it's a repeat that has to be sent from memory.
pub type TryKind = first | repeat | repeat_from_memory

// One sending of a request. With `follows_unread`, the request's first try got an early success.
pub data Try { kind: TryKind, follows_unread: Bool = false }

// `Cost` is what the upload would take from the quota.
pub type Call = ask | upload(Cost, Try)

// For an ask, that's the least that any upload would.
fn Call.cost(self) -> Cost {
  if self is :upload(cost, _) { cost } else { quota.least_cost }
}

// `status` is none if the server didn't answer. `wait` is how long it asked to be left alone. An
// early reply came before the request's body had all been sent.
pub data Reply {
  verdict: Verdict,
  reason: Text,
  status: u16? = none,
  quota: Quota? = none,
  count: RequestCount = RequestCount {},
  wait: Duration? = none,
  is_early: Bool = false,
}

// If the body was streamed, the HTTP client keeps back such a reply's status and headers.
pub fn Reply.is_early_success(self) -> Bool { @is_early and @status is none | some(200..=299) }

// Whether an upload's result rules out that the server stored its files. A gateway may give any 5xx
// after it has passed them on, so only the server's own can.
pub spec fn is_turned_down(sent: web.SendResult, names: Names) -> Bool {
  sent is :not_sent(_) | :invalid(_)
    or sent.status() is some(400..=407 | 409..=499)
    or (sent is :response(response)
      and response.status is 503 | 507
      and response.headers.has("retry-after")
      and is_from_server(sent, names))
}

// Whether a call was answered by the server itself, as a quota header shows.
pub spec fn is_from_server(sent: web.SendResult, names: Names) -> Bool {
  sent is :response(response)
    and (response.headers.has(names.files.remaining)
      or response.headers.has(names.files.limit)
      or response.headers.has(names.bytes.remaining)
      or response.headers.has(names.bytes.limit)
      or (names.requests is some(pair)
        and (response.headers.has(pair.remaining) or response.headers.has(pair.limit)))
      or response.headers.has(names.reset))
}

// Whether a call was answered early by a server that has said yes to files which it never had.
spec fn is_said_blind(sent: web.SendResult, call: Call) -> Bool {
  sent is :response(response)
    and response.upload_incomplete
    and call is :upload(_, this_try)
    and (this_try.follows_unread or (this_try.kind is :first and 200 <= response.status <= 299))
}

// Whether `wait` is as long as an error's Retry-After, and as a 429's reset.
pub spec fn covers_refusal(
  wait: Duration?,
  sent: web.SendResult,
  names: Names,
  now: Moment,
) -> Bool {
  if sent is :response(response) and response.status >= 400 {
    quota.covers_times(wait, response.headers, "retry-after", :retry_after, now)
      and (response.status != 429
        or quota.covers_times(wait, response.headers, names.reset, :reset, now))
  } else {
    true
  }
}

// Whether a request that was turned away by a quota with no room for it waits for that to reset.
pub spec fn Reply.covers_reset(self, cost: Cost) -> Bool {
  if @status is some(403 | 413 | 429 | 503 | 507)
      and @quota is some(stated)
      and not stated.has_room_for(cost) {
    @wait is some(wait) and wait >= stated.reset
  } else {
    true
  }
}

// Returns the reply's quota if that may be why the call was turned away, though it got no 429.
pub fn Reply.spent_quota(self, cost: Cost) -> Quota? {
  stated = try @quota
  if @status is some(403 | 413 | 503 | 507) and not stated.has_room_for(cost) {
    stated
  } else {
    none
  }
}

pub fn of(sent: web.SendResult, names: Names, token: Token?, call: Call, now: Moment) -> Reply {
  claim result.status == sent.status()
  claim if sent is :lost(:early_success(_)) { result.is_early_success() }
  claim if sent is :response(response) { result.is_early == response.upload_incomplete }
  claim if result.verdict is :accepted { sent.status() is some(status) and 200 <= status <= 299 }
  claim if result.verdict is :rejected { sent.status() is some(400 | 415 | 422) }
  claim if result.verdict is :accepted | :rejected { is_from_server(sent, names) }
  claim if is_from_server(sent, names) and sent.status() is some(200 | 201 | 202 | 204) {
    result.verdict is :accepted or is_said_blind(sent, call)
  }

  claim if is_said_blind(sent, call) { result.verdict is not (:accepted | :rejected) }
  claim if call is :upload(_, _) and result.verdict is not (:accepted | :unknown) {
    is_turned_down(sent, names)
  }

  claim if result.verdict is :refused { result.wait is not none }
  claim result.quota
    == if sent is :response(response) {
      quota.of_headers(response.headers, names, now)
    } else {
      none
    }

  claim if sent is :response(response) {
    result.count == quota.count_in(response.headers, names, now)
  }

  claim covers_refusal(result.wait, sent, names, now) and result.covers_reset(call.cost())
  claim if sent.status() == 429 and sent.shows_not_done() and result.wait is not none {
    result.verdict is :refused
  }

  :response(response) = sent else {
    verdict = verdict_of(sent.status(), :anyone, call, sent.shows_not_done(), names_time: false)
    is_early = sent is :lost(:early_success(_))
    return Reply { verdict, reason: sent.describe(), status: sent.status(), is_early }
  }

  asked = wait_asked(response, names, now)
  source = source_of(response, names, call)
  var answer = Reply {
    verdict: verdict_of(response.status, source, call, sent.shows_not_done(), asked is not none),
    reason: reason_in(response, token),
    status: response.status,
    quota: quota.of_headers(response.headers, names, now),
    count: quota.count_in(response.headers, names, now),
    wait: asked,
    is_early: response.upload_incomplete,
  }

  // Such a status has other causes too, and an upload that was turned down may itself have used up
  // the quota. So the reset is waited for, but the upload isn't tried without end.
  if answer.spent_quota(call.cost()) is some(spent) {
    answer.wait = max(spent.reset, asked else spent.reset)
  }

  answer
}

// Whose word a reply is.
type Source =
  | server  // It has a quota header.
  | blind   // It has one, but it's early, and the server has never read the request's files.
  | anyone  // It has none, so it may be from something in between, which hasn't looked at the key.

// A server that has said yes to files which it never had can't be believed until it reads them.
fn source_of(response: web.Response, names: Names, call: Call) -> Source {
  if not quota.has_any_header(response.headers, names) { return :anyone }
  :upload(_, this_try) = call else return :server
  is_unread = this_try.follows_unread or (this_try.kind is :first and response.status is 200..=299)
  if response.upload_incomplete and is_unread { :blind } else { :server }
}

// Any other 2xx is unknown, since a 207, for one, says that some files may have failed. So is a
// redirect, which may lead to a page of thanks or to one for signing in. So is anyone's 5xx to an
// upload, since a gateway that gives up on a slow server may name a time, though the files arrived.
table verdict_of(
  status: u16?,
  source: Source,
  call: Call,
  is_not_done: Bool,
  names_time: Bool,
) -> Verdict {
  some(200 | 201 | 202 | 204)       | :server | _             | _     | _    => :accepted
  some(200..=299 | 400 | 415 | 422) | :blind  | _             | _     | _    => :unknown
  some(500..=65535)                 | :anyone | :upload(_, _) | _     | _    => :unknown
  _                                 | _       | _             | false | _    => :unknown
  some(403 | 413 | 429 | 503 | 507) | _       | _             | _     | true => :refused
  some(400 | 415 | 422)             | :server | _             | _     | _    => :rejected
  some(401 | 404 | 405 | 410)       | _       | _             | _     | _    => :barred
  some(429)                         | _       | _             | _     | _    => :not_taken
  some(400..=499)                   | _       | _             | _     | _    => :denied
  _                                 | _       | _             | _     | _    => :not_taken
}

// A rejection settles a repeat, so it can't have a status that may only mean "not now".
claim every status: u16?, source: Source, call: Call {
  if verdict_of(status, source, call, true, names_time: true) is :refused {
    verdict_of(status, source, call, true, names_time: false) is not :rejected
  }
}

// If a 429 gives two times, the later one counts.
fn wait_asked(response: web.Response, names: Names, now: Moment) -> Duration? {
  if response.status < 400 { return none }
  retry_after = quota.wait_in(response.headers, "retry-after", :retry_after, now)
  if response.status != 429 { return retry_after }
  reset = quota.wait_in(response.headers, names.reset, :reset, now) else return retry_after
  max(reset, retry_after else reset)
}

// This is the only place where a reply's own words are read, so no token gets past it.
fn reason_in(response: web.Response, token: Token?) -> Text {
  shown = token?.hide_in(response.body, max_reason_bytes) else copy response.body
  body = shown.trim_partial_char().utf8_lossy()
  words = body.words().list().join(" ")
  if words.is_empty() { "HTTP {response.status}" } else { "HTTP {response.status}: {words}" }
}
