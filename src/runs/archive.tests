// A fake collection server, written from the protocol in README.md. It fails the test if the tool
// breaks its quota.
import multipart
import time
import server/scenarios { FakeResponse, PeerRequest, Peers }

// What a gateway in front of the server may do with an upload. It never looks at the key, and it
// gives its own reply even if it passed the upload on. A status of 0 is no reply, and a bare reply
// has no quota headers.
pub table Mishap | is_passed_on: Bool | status: Int | is_bare: Bool | retry_after: Int? {
  lost_reply     | true               | 0           | false         | none
  partial        | true               | 207         | false         | none
  see_other      | true               | 303         | false         | none
  bad_gateway    | true               | 502         | false         | none
  gave_up        | true               | 503         | true          | 1
  lost_request   | false              | 0           | false         | none
  unauthorized   | false              | 401         | false         | none
  forbidden      | false              | 403         | false         | none
  not_found      | false              | 404         | false         | none
  too_slow       | false              | 408         | false         | none
  conflict       | false              | 409         | false         | none
  too_large      | false              | 413         | false         | none
  too_many       | false              | 429         | false         | none
  unavailable    | false              | 503         | false         | none
  sign_in_page   | false              | 200         | true          | none
  bad_request    | false              | 400         | true          | none
}

pub type Pair = files | bytes

pub shared data Archive {
  file_limit: Int = 5,
  byte_limit: Int = 100_000,
  window: Duration = 60s,

  // Each item is for one upload. If it's true, another client has just used up the quota, but
  // for `left_by_crowd` files.
  crowding: List<Bool> = [],
  left_by_crowd: Int = 0,

  // The status for an upload that's over the quota.
  refusal_status: Int = 429,

  // This many uploads are carried out, and then get no reply.
  replies_to_lose: Int = 0,

  // Each item is for one upload.
  mishaps: List<Mishap?> = [],

  // Each item is for one upload, and is the pair of headers that its reply leaves out.
  pairs_left_out: List<Pair?> = [],

  // If it's set, only this many more replies state the quota, as when the server then goes down.
  quotas_to_state: Int? = none,

  // If it's set, a sign-in page answers every call once there have been this many uploads.
  uploads_before_page: Int? = none,

  // It rejects an upload whose parts have another name, without a look at the key.
  field: Text = "file",

  // If it's set, the quota is asked for by a GET of this path, and a HEAD gets a bare 405.
  ask_path: Text? = none,

  // If it's set, every call counts, and replies have X-RateLimit- headers in place of the others.
  request_limit: Int? = none,

  // If it's set, the requests come back one to a window, and the reset names the next one. It's
  // then given in Unix milliseconds.
  trickles: Bool = false,

  // Each item is for one call that asks for the quota. If it's true, the call gets no reply.
  asks_lost: List<Bool> = [],

  // Each item is for one ask. If it's true, another client has just taken all but one request.
  asks_crowded: List<Bool> = [],

  // Each item is for one reply that would count requests. If it's true, it only has the reset.
  counts_left_out: List<Bool> = [],

  // If it's set, every call has to have the token, and any other gets a bare 401 that quotes it.
  token: Text? = none,
  token_header: Text = "authorization",

  // What it says of a file whose contents begin with "bad".
  rejection: Text = "not a scan",

  // What the names of its quota headers begin with.
  prefix: Text = "quota",

  // If calls may be lost or late, the fake can't tell what the tool has heard.
  is_heard: Bool = true,

  // The names and contents that were stored, and each upload's key and names.
  stored: List<(Text, List<u8>)> = [],
  uploads: List<(Text, List<Text>)> = [],
  quota_requests: Int = 0,
  call_times: List<Moment> = [],
  credentials: List<Text> = [],

  // For each name, the latest reply to an upload of it, other than one that says when to come back.
  last_words: Map<Text, Text> = Map(),

  bodies: Map<Text, List<u8>> = Map(),
  stored_keys: Set<Text> = Set(),
  files_left: Int = 0,
  bytes_left: Int = 0,
  requests_left: Int = 0,
  resets_at: Moment = Moment.epoch(),
  told: (Int, Int) = (0, 0),
  quiet_until: Moment = Moment.epoch(),
}

pub Archive is Peers {
  fn respond(edit self, request: PeerRequest) -> FakeResponse {
    if @is_heard { expect request.at >= @quiet_until }
    if @trickles and not @call_times.is_empty() {
      while request.at >= @resets_at {
        @requests_left = min(@requests_left + 1, @request_limit else 0)
        @resets_at += @window
      }
    } else if request.at >= @resets_at {
      (@files_left, @bytes_left, @resets_at) = (@file_limit, @byte_limit, request.at + @window)
      @requests_left = @request_limit else 0
    }

    @call_times.push(request.at)
    if @request_limit is not none {
      if @is_heard { expect @requests_left > 0 }
      @requests_left = max(@requests_left - 1, 0)
    }

    if @refusal_of_token(request) is some(response) { return response }
    is_upload = request.route[0] == "POST"
    if not is_upload {
      if @ask_path is some(path) {
        if request.route[0] == "HEAD" { return FakeResponse { status: 405 } }
        expect request.route.join("/") == "GET{path}" and request.query.is_empty()
      }

      @quota_requests += 1
      if not @asks_crowded.is_empty() and @asks_crowded.remove(0) { @requests_left = 0 }
      if not @asks_lost.is_empty() and @asks_lost.remove(0) { return FakeResponse { status: 0 } }
    }

    if @uploads_before_page is some(count) and @uploads.size >= count {
      if not is_upload { return FakeResponse {} }
      @mishaps = [:sign_in_page]
    }

    is_bare = is_upload and @mishaps.first() is some(some(mishap)) and mishap.is_bare
    var response = if is_upload { @receive(request) } else { FakeResponse {} }
    if is_bare { return response }
    if @quotas_to_state is some(count) {
      if count == 0 { return response }
      @quotas_to_state = count - 1
    }

    reset = (@resets_at - request.at).round_up(1s)
    unix_reset = @resets_at.micros().ceil_div(1_000_000)
    if response.status == 429 or response.status == @refusal_status {
      @quiet_until = if @request_limit is none {
        request.at + reset
      } else {
        Moment.from_seconds(unix_reset)
      }
    }

    @told = (@files_left, @bytes_left)
    response.headers = [
      ("{@prefix}-files-remaining", "{@files_left}"),
      ("{@prefix}-files-limit", "{@file_limit}"),
      ("{@prefix}-bytes-remaining", "{@bytes_left}"),
      ("{@prefix}-bytes-limit", "{@byte_limit}"),
      ("{@prefix}-reset", "{reset.seconds()}"),
    ]

    if @request_limit is some(limit) {
      response.headers = [
        ("X-RateLimit-Remaining", "{@requests_left}"),
        ("X-RateLimit-Limit", "{limit}"),
        ("X-RateLimit-Reset", "{unix_reset}"),
      ]

      if @trickles {
        date = Moment.from_seconds(request.at.seconds())
        response.headers[2].1 = "{(date + reset).ms()}"
        response.headers.push(("date", time.format_http(date)))
      }

      if not @counts_left_out.is_empty() and @counts_left_out.remove(0) {
        response.headers.remove_range(0, 2)
      }
    }

    if is_upload and not @pairs_left_out.is_empty() and @pairs_left_out.remove(0) is some(pair) {
      response.headers.retain(header => not header.0.starts_with("{@prefix}-{pair.name}-"))
    }

    response
  }
}

fn Archive.refusal_of_token(edit self, request: PeerRequest) -> FakeResponse? {
  if @token is none or @token_header != "authorization" {
    expect request.header("authorization") is none
  }

  token = try @token
  given = request.header(@token_header) else "nothing"
  @credentials.push(given)
  if given == (if @token_header == "authorization" { "Bearer {token}" } else { token }) {
    return none
  }

  FakeResponse { status: 401, body: "{given} has expired" }
}

fn Archive.receive(edit self, request: PeerRequest) -> FakeResponse {
  body = request.binary_body else copy request.body.bytes
  form = multipart.read_with_files(request.header("content-type"), body) catch e { panic("{e}") }
  names = form.files.map(file => file.header.client_file_name)
  key = request.header("idempotency-key") else panic("every upload has a key")
  @uploads.push((key, names))
  if @is_heard { expect 1 <= names.size <= @told.0 and body.size <= @told.1 }
  if form.files.any(file => file.header.field_name != @field) {
    return FakeResponse { status: 400, body: "no {@field}" }
  }

  expect @bodies.get_or_insert(key, body) == body  // A repeat has the same bytes.

  upcoming = if @mishaps.is_empty() { none } else { @mishaps.remove(0) }
  response = if upcoming is some(mishap) {
    if mishap.is_passed_on { _ = @store(key, form, body.size) }
    var own = FakeResponse { status: mishap.status, body: mishap.name }
    if mishap.retry_after is some(seconds) {
      own.headers.push(("retry-after", "{seconds}"))
      @quiet_until = request.at + 1s * seconds
    }

    own
  } else {
    @store(key, form, body.size)
  }

  if response.status != 0 and (response.status != 429 or @quotas_to_state == 0) {
    for name in names {
      @last_words[name] = "HTTP {response.status}: {response.body}"
    }
  }

  response
}

fn Archive.store(edit self, key: Str, form: multipart.Form, body_size: Int) -> FakeResponse {
  if not @crowding.is_empty() and @crowding.remove(0) { @files_left = @left_by_crowd }
  if form.files.size > @files_left or body_size > @bytes_left {
    return FakeResponse { status: @refusal_status, body: "over quota" }
  }

  @files_left -= form.files.size
  @bytes_left -= body_size
  if form.files.any(file => file.content.starts_with("bad")) {
    return FakeResponse { status: 422, body: @rejection }
  }

  if not @stored_keys.has(key) {
    @stored_keys.add(key)
    for file in form.files { @stored.push((file.header.client_file_name, file.content)) }
  }

  if @replies_to_lose > 0 {
    @replies_to_lose -= 1
    return FakeResponse { status: 0 }
  }

  FakeResponse { status: 201, body: "stored" }
}

pub fn Archive.stored_names(self) -> List<Text> { @stored.map(file => file.0) }

// Returns each upload's names, as in "a b".
pub fn Archive.batches(self) -> List<Text> { @uploads.map(upload => upload.1.join(" ")) }

// Returns the whole seconds from the first call to each.
pub fn Archive.call_seconds(self) -> List<Int> {
  @call_times.map(at => (at - @call_times[0]).seconds())
}
