// The only way to the server. Each call waits its turn, and each reply replaces the known quota.
import rate_limit
import uuid
import web
import ./form { Form }
import ./profile { Profile }
import ./quota { Cost, Quota, shortest_wait }
import ./reply { Call, Reply, Try, TryKind }
import ./tally { Tally }
import ./token { Token }

pub locked port Pace = rate_limit.Limiter

// `quota` is the latest reply's. It's none if that had none, if an upload's left out a limit, and
// after any wait, so the tool never guesses what's left. `replied_at` is when that reply came.
pub type Server {
  site: web.Site,
  origin: web.Site,
  timeout: Duration,
  pub readonly profile: Profile,
  pub readonly token: Token?,
  pub readonly quota: Quota? = none,
  replied_at: MonotonicTime = MonotonicTime.distant_past(),
  pub readonly tally: Tally = tally.new(),
  paused_until: MonotonicTime = MonotonicTime.distant_past(),
}
  // No quota outlasts a later call or a pause.
  claim every method {
    @quota is none
      or (Pace.pause never called
        and ((@quota == old @quota
            and web.Client.send never called
            and web.Client.open never called
            and web.Client.upload never called)
          or (last reply.of returned answer and answer.quota == @quota)))
  }

pub fn at(url: Url, timeout: Duration, profile: Profile, token: Token?) -> Server {
  claim if succeeds { result.quota is none }

  Server { site: web.site(url), origin: web.origin_site(url), timeout, profile, token }
}

// Whether `answer` is what a call's result means, so that the claims of `reply.of` hold of it.
spec fn Server.is_read_from(self, answer: Reply, sent: web.SendResult, call: Call) -> Bool {
  any Clock.now returned now { answer == reply.of(sent, @profile.names, @token, call, now) }
}

spec fn is_counted(answer: Reply) -> Bool {
  any Tally.heed(_, count, _) returned _ { count == answer.count }
}

// Whether a call has the latest token, and can't take it anywhere but to this server.
spec fn Server.is_signed_in(self, api: web.Client, call: web.Request) -> Bool {
  identical(api.auth, @token?.auth)
    and (identical(api.site, @site) or identical(api.site, @origin))
    and call.max_redirects == 0
}

// Whether a request is left, or the next call has to wait for their reset.
pub spec fn Server.is_paced(self) -> Bool { @tally.left > 0 or @paused_until >= @tally.resets_at }

// Asks for the quota. This sends no files and no body, so all that it needs is a request.
pub fn Server.ask_quota(edit self) -> Reply {
  proved require @is_paced()
  claim before web.Client.send(_, _, call) {
    call.method == (if (old @profile).ask is none { "HEAD" } else { "GET" }) and call.body is :empty
  }

  claim before web.Client.send(_, _, _) { web.Client.send never called }
  claim before web.Client.send(api, _, call) { (old self).is_signed_in(api, call) }
  claim before web.Client.send(_, _, _) { rate_limit.wait_for_turn returned _ }
  claim after Server.send_ask returned sent { @is_read_from(result, sent, :ask) }

  // It uses a request, whatever comes of it, and then the tally takes the reply's count.
  claim before Server.send_ask(_) { Tally.use_one.calls.size == 1 }
  claim after Server.send_ask returned _ { is_counted(result) }

  // If it's turned away with nothing remaining, it waits for the reset.
  claim result.covers_reset(Cost { files: 1, bytes: 1 })
  claim if result.wait is some(wait) {
    any Pace.pause(duration) returned _ { duration >= wait }
  }

  rate_limit.wait_for_turn(Pace) catch _ { return interrupted() }
  @tally.use_one(Clock.monotonic())
  @heed(@send_ask(), :ask)
}

// A GET's success is judged by its headers, as a HEAD's is, so its body isn't waited for.
fn Server.send_ask(self) -> web.SendResult {
  claim if @profile.ask is none { last web.Client.send returned sent and result == sent }
  claim after web.Client.open returned opened { result == :response(opened.response) }
  claim after web.Client.open failed sent { result == sent }

  // On a reused connection, the client would repeat a lost call, which the tally wouldn't see.
  var headers = List<(Str, Str)>()
  if @profile.names.requests is not none { headers.push(("connection", "close")) }

  head = web.Request { method: "HEAD", headers, truncate_body: true }
  path = @profile.ask else return @client(@site).send("/", head)
  call = web.Request {
    headers,
    max_body: reply.max_body(@token),
    truncate_body: true,
    allow_close_delimited: true,
  }

  opened = @client(@origin).open(path, call) catch sent { return sent }
  :response(opened.response)
}

pub spec fn Server.has_room_for(self, form: Form) -> Bool {
  @quota is some(latest)
    and latest.has_room_for(Cost { files: form.files.size, bytes: form.encoded.size })
}

// Sends the form once. If it fails, the server didn't get a whole request.
pub fn Server.upload(edit self, edit form: Form, key: uuid.Uuid, this_try: Try) -> Reply {
  proved require @has_room_for(form)

  // It makes at most one call, and that has this form and key, and goes to this server.
  claim Server.send_form.calls.size <= 1
  claim never uses web.Client.upload except [Server.send_form]
  claim never uses web.Client.send except [Server.send_form]
  claim before Server.send_form(server, body, sent_key, kind) {
    identical((server.token, server.site, server.origin), old (@token, @site, @origin))
      and identical(body, old form)
      and sent_key == key
      and kind == this_try.kind
  }

  // The call waits its turn and uses a request, and then the tally takes the reply's count.
  claim before Server.send_form(_, _, _, _) { rate_limit.wait_for_turn returned _ }
  claim before Server.send_form(_, _, _, _) { Tally.use_one.calls.size == 1 }
  claim if succeeds {
    after Server.send_form returned _ { is_counted(result) }
  }

  // It only fails if the body broke off. Otherwise it returns what the call's result means.
  claim if fails { Server.send_form failed _ }
  claim if succeeds {
    after Server.send_form returned sent {
      @is_read_from(result, sent, :upload(form.cost(), this_try))
    }
  }

  // Only the server's own success is an acceptance, and only its 400, 415 or 422 is a rejection.
  claim if succeeds and result.verdict is :accepted {
    last Server.send_form returned sent and sent.status() is some(status) and 200 <= status <= 299
  }

  claim if succeeds and result.verdict is :rejected {
    last Server.send_form returned sent and sent.status() is some(400 | 415 | 422)
  }

  claim if succeeds and result.verdict is :accepted | :rejected {
    last Server.send_form returned sent and reply.is_from_server(sent, @profile.names)
  }

  // No early reply is either of those if the first try got an early success.
  claim if succeeds and result.is_early and this_try.follows_unread {
    result.verdict is not (:accepted | :rejected)
  }

  claim if succeeds and result.is_early_success() and this_try.kind is :first {
    result.verdict is not (:accepted | :rejected)
  }

  // The files are only said not to have been stored if the result rules that out.
  claim if succeeds and result.verdict is not (:accepted | :unknown) {
    every Server.send_form returned sent { reply.is_turned_down(sent, @profile.names) }
  }

  // If it's turned away with no room, its wait covers the reset. Later calls keep to any wait.
  claim if succeeds {
    result.covers_reset(Cost { files: form.files.size, bytes: form.encoded.size })
  }

  claim if succeeds and result.wait is some(wait) {
    any Pace.pause(duration) returned _ { duration >= wait }
  }

  // No upload's reply lifts a limit. Only the answer to `ask_quota` can.
  claim if old @quota is some(known) and @quota is some(latest) {
    (known.files is none or latest.files is not none)
      and (known.bytes is none or latest.bytes is not none)
  }

  rate_limit.wait_for_turn(Pace) catch _ { return interrupted() }
  earlier = @quota.take()  // Even a request that breaks off may have used some of it.
  @tally.use_one(Clock.monotonic())

  sent = @send_form(edit form, key, this_try.kind)
  answer = @heed(sent, :upload(form.cost(), this_try))
  if earlier is some(known) and @quota is some(latest) and latest.drops_limit_of(known) {
    @quota = none
  }

  answer
}

spec fn has_key(call: web.Request, key: uuid.Uuid) -> Bool {
  any header in call.headers { header.0 == "idempotency-key" and header.1 == "{key}" }
}

// The HTTP client only hands over the headers of an early success if the body is in memory. But the
// timeout is then for the whole call, and not for each silence, so that won't do for every upload.
fn Server.send_form(self, edit form: Form, key: uuid.Uuid, kind: TryKind) -> web.SendResult {
  // The client's `upload` begins with a `send` of its own, so these two cover both ways to send.
  claim before web.Client.send(api, _, call) { @is_signed_in(api, call) and has_key(call, key) }
  claim before web.Client.send(_, _, _) { web.Client.send never called }

  claim before web.Client.upload(_, _, _, size, _, _) { size == old form.encoded.size }
  claim before web.Client.send(_, _, call) {
    kind is not :repeat_from_memory
      or (call.body is :bytes(_, bytes)
        and Form.whole returned bytes
        and bytes.size == old form.encoded.size)
  }

  claim if succeeds and kind is :repeat_from_memory {
    last web.Client.send returned sent and result == sent
  }

  claim if succeeds and kind is not :repeat_from_memory {
    last web.Client.upload returned sent and result == sent
  }

  // It only fails if the body broke off, so that the server can't have got all of it.
  claim if fails {
    web.Client.upload failed _ or (Form.whole failed _ and web.Client.send never called)
  }

  content_type = copy form.encoded.content_type  // The call can't borrow from a form that it edits.
  call = web.Request {
    method: "POST",
    headers: [("content-type", content_type), ("idempotency-key", "{key}")],
    effect: :once,
    max_body: reply.max_body(@token),
    truncate_body: true,
    allow_close_delimited: true,  // The body is only a reason, so even part of one is of use.
  }

  if kind is :repeat_from_memory {
    body = form.whole()
    return @client(@site).send("/", web.Request { ..call, body: :bytes(content_type, body) })
  }

  @client(@site).upload("/", call, form.encoded.size, source: (edit at) => form.next(edit at))
}

// Reads the token again, if this reply says that it has expired.
pub fn Server.renew_token(edit self, answer: Reply) {
  if answer.status == 401 and edit @token is some(token) { token.renew() }
}

// Whether the reply was a 401 that has been mended by a new token.
pub fn Server.has_new_token(self, answer: Reply) -> Bool {
  answer.status == 401 and @token?.is_refused == false
}

// Sends nothing for this long.
pub fn Server.pause(edit self, wait: Duration) { @pause_from(Clock.monotonic(), wait) }

fn Server.pause_from(edit self, now: MonotonicTime, wait: Duration) {
  Pace.pause(wait)
  @paused_until = max(@paused_until, now + wait)
  @quota = none
}

// Sends nothing until there's a request to use. Returns how long that is from now, or 0s if an
// earlier pause covers it.
pub fn Server.pause_for_requests(edit self) -> Duration {
  claim @is_paced()
  claim any Pace.pause(duration) returned _ {
    any Clock.monotonic returned moment { duration == @tally.wait_left(moment) }
  }

  is_covered = @paused_until >= @tally.resets_at
  now = Clock.monotonic()
  wait = @tally.wait_left(now)
  @pause_from(now, wait)
  if is_covered { 0s } else { wait }
}

// Returns how long the next call has to wait for a request, from the end of the latest one.
pub fn Server.delay_for_request(self) -> Duration { @tally.wait_left(@replied_at).round_up(1s) }

// Sends nothing until the latest quota is reset. Returns how long that is from now.
pub fn Server.pause_until_reset(edit self) -> Duration {
  latest = @quota else return 0s
  wait = max(@replied_at + max(latest.reset, shortest_wait) - Clock.monotonic(), 0s)
  @pause(wait)
  wait
}

fn Server.heed(edit self, sent: web.SendResult, call: Call) -> Reply {
  claim is_counted(result)
  claim if result.wait is some(wait) {
    any Pace.pause(duration) returned _ { duration >= wait }
  }

  answer = reply.of(sent, @profile.names, @token, call, Clock.now())
  @quota = answer.quota
  @replied_at = Clock.monotonic()
  @tally.heed(answer.count, @replied_at)
  if answer.wait is some(wait) { @pause(max(wait, shortest_wait)) }
  answer
}

fn Server.client(self, site: web.Site) -> web.Client {
  web.Client { site, auth: @token?.auth, timeout: @timeout }
}

fn interrupted() -> Reply { Reply { verdict: :not_taken, reason: "interrupted" } }
