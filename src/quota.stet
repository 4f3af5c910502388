// The server's quota, as the headers of one reply state it.
import time
import web

// A server that names a time that has already come isn't asked again in a tight loop.
pub const shortest_wait = 1s

// One thing that the server counts: how much of it is left, and how much a full burst has.
pub data Allowance { remaining: Int, limit: Int }

// An allowance is none if the server doesn't count that. `reset` runs from the time of the reply.
pub data Quota {
  files: Allowance?,
  bytes: Allowance?,
  requests: Allowance? = none,
  reset: Duration,
}

// As much as a reply says of the requests that are left, even if that makes no quota.
pub data RequestCount { remaining: Int? = none, limit: Int? = none, reset: Duration? = none }

// The headers of one allowance. If it's required, a reply that lacks them gives no quota.
pub data Pair { remaining: Text, limit: Text, is_required: Bool = false }

// The names of the quota's headers, which match in any case.
pub data Names {
  files: Pair = Pair { remaining: "quota-files-remaining", limit: "quota-files-limit" },
  bytes: Pair = Pair { remaining: "quota-bytes-remaining", limit: "quota-bytes-limit" },
  requests: Pair? = none,
  reset: Text = "quota-reset",
}

// What a request takes from the quota. `bytes` covers its whole body, and not just the files.
pub data Cost { files: Int, bytes: Int }

// A quota with no room for this has no files, no bytes or no requests remaining.
pub const least_cost = Cost { files: 1, bytes: 1 }

pub fn Quota.has_room_for(self, cost: Cost) -> Bool {
  claim if result and @files is some(files) { cost.files <= files.remaining }
  claim if result and @bytes is some(bytes) { cost.bytes <= bytes.remaining }
  claim if result and @requests is some(requests) { requests.remaining >= 1 }
  claim if not result {
    (@files is some(files) and files.remaining < cost.files)
      or (@bytes is some(bytes) and bytes.remaining < cost.bytes)
      or (@requests is some(requests) and requests.remaining < 1)
  }

  not (@files is some(files) and cost.files > files.remaining)
    and not (@bytes is some(bytes) and cost.bytes > bytes.remaining)
    and not @has_no_request()
}

pub fn Quota.has_no_request(self) -> Bool {
  @requests is some(requests) and requests.remaining <= 0
}

pub fn Quota.drops_limit_of(self, earlier: Quota) -> Bool {
  (@files is none and earlier.files is not none) or (@bytes is none and earlier.bytes is not none)
}

// Returns the reason if not even a full burst has room, so that waiting wouldn't help.
pub fn Quota.why_never(self, cost: Cost) -> Text? {
  if @files is some(files) and cost.files > files.limit {
    return "the server's quota is {files.limit.with_noun("file", "files")} at most"
  }

  if @bytes is some(bytes) and cost.bytes > bytes.limit {
    return "it takes {cost.bytes} bytes, and the server's quota is {bytes.limit} at most"
  }

  none
}

// Returns the reason if a full burst is empty, so that no file can ever be sent.
pub fn Quota.why_closed(self) -> Text? {
  if @files?.limit == 0 { return "the server's quota is 0 files at most" }
  if @bytes?.limit == 0 { return "the server's quota is 0 bytes at most" }
  none
}

// Returns how many of the first files go in the next request, given the bytes that each takes.
pub fn Quota.batch_size(self, sizes: [Size]) -> Size {
  claim result <= sizes.size
  claim if result > 0 and @files is some(files) { result <= files.remaining }
  claim if result > 0 and @bytes is some(bytes) { sizes[..result].sum() <= bytes.remaining }

  // The burst isn't wasted: one more file would have been too much.
  claim if result < sizes.size {
    (@files is some(files) and result + 1 > files.remaining)
      or (@bytes is some(bytes) and sizes[..result + 1].sum() > bytes.remaining)
      or (@requests is some(requests) and requests.remaining < 1)
  }

  var total = 0
  for count, size in sizes {
    if not @has_room_for(Cost { files: count + 1, bytes: total + size }) { return count }
    total += size
  }

  sizes.size
}

// Whether a reply has any of the quota's headers, even one that can't be read.
pub fn has_any_header(headers: web.Headers, names: Names) -> Bool {
  has_either(headers, names.files)
    or has_either(headers, names.bytes)
    or (names.requests is some(pair) and has_either(headers, pair))
    or headers.has(names.reset)
}

fn has_either(headers: web.Headers, pair: Pair) -> Bool {
  headers.has(pair.remaining) or headers.has(pair.limit)
}

data Unreadable {}

// Whether each header with this name can be read, and has at least this much.
spec fn each_has(headers: web.Headers, name: Str, needed: Int) -> Bool {
  every value in headers.all(name) { value.parse_digits(10) is some(stated) and needed <= stated }
}

// Returns none unless the headers state a quota, and all of it can be read.
pub fn of_headers(headers: web.Headers, names: Names, now: Moment) -> Quota? {
  // Whatever the quota has room for is within all that the headers say is left.
  claim every cost: Cost {
    if result is some(found) and found.has_room_for(cost) {
      each_has(headers, names.files.remaining, cost.files)
        and each_has(headers, names.bytes.remaining, cost.bytes)
        and (if names.requests is some(pair) { each_has(headers, pair.remaining, 1) } else { true })
    }
  }

  claim if result is some(found) { wait_in(headers, names.reset, :reset, now) == found.reset }

  // A typo in a profile can't lift a limit.
  claim if result is some(found) {
    (found.files is not none or not names.files.is_required)
      and (found.bytes is not none or not names.bytes.is_required)
      and (found.requests is not none or not (names.requests?.is_required else false))
  }

  files = allowance(headers, names.files) catch _ { return none }
  bytes = allowance(headers, names.bytes) catch _ { return none }
  requests = if names.requests is some(pair) {
    allowance(headers, pair) catch _ { return none }
  } else {
    none
  }

  if files is none and bytes is none and requests is none { return none }
  Quota { files, bytes, requests, reset: try wait_in(headers, names.reset, :reset, now) }
}

pub fn count_in(headers: web.Headers, names: Names, now: Moment) -> RequestCount {
  // If the headers can be read, the count is the least of them.
  claim every needed: Int {
    if names.requests is some(pair) and headers.all(pair.remaining).size > 0 {
      each_has(headers, pair.remaining, needed)
        == (result.remaining is some(left) and needed <= left)
    }
  }

  claim if names.requests is not none {
    covers_times(result.reset, headers, names.reset, :reset, now)
  }

  pair = names.requests else return RequestCount {}
  RequestCount {
    remaining: amount(headers, pair.remaining) catch _ { none },
    limit: amount(headers, pair.limit) catch _ { none },
    reset: wait_in(headers, names.reset, :reset, now),
  }
}

fn allowance(headers: web.Headers, pair: Pair) -> Allowance? {
  match (amount(headers, pair.remaining), amount(headers, pair.limit)) {
    (some(remaining), some(limit)) => Allowance { remaining, limit }
    (none, none) if not pair.is_required => none
    else => fail Unreadable {}
  }
}

// If a header is repeated, as when a proxy adds a quota of its own, the strictest one counts.
fn amount(headers: web.Headers, name: Str) -> Int? {
  headers.all(name).map(value => value.parse_digits(10) else fail Unreadable {}).min()
}

// A reset may be a Unix time, which Retry-After can't.
pub type TimeKind = reset | retry_after

const first_unix_time = 1_000_000_000
const first_unix_time_in_ms = 1_000_000_000_000

// The wait that one time in a header gives, with no upper limit.
pub spec fn time_given(value: Str, kind: TimeKind, headers: web.Headers, now: Moment) -> Duration? {
  server_now = time.parse_http(headers.get("date") else "", now) else now
  if kind is :reset and unix_time(value) is some(since_epoch) {
    max(since_epoch - (server_now - Moment.epoch()), 0s)
  } else {
    time.parse_retry_after(value, server_now, forever)
  }
}

spec fn covers_time(
  wait: Duration?,
  value: Str,
  kind: TimeKind,
  headers: web.Headers,
  now: Moment,
) -> Bool {
  if time_given(value, kind, headers, now) is some(given) {
    wait is some(length) and length >= given
  }
}

// Whether `wait` is as long as each time that a header with this name gives, alone or among commas.
pub spec fn covers_times(
  wait: Duration?,
  headers: web.Headers,
  name: Str,
  kind: TimeKind,
  now: Moment,
) -> Bool {
  every value in headers.all(name) {
    covers_time(wait, value, kind, headers, now) and every piece in value.split(',').list() {
      covers_time(wait, piece.trim(), kind, headers, now)
    }
  }
}

// Reads a header that holds seconds, an HTTP date or a Unix time. Those two are measured from the
// reply's own Date, because this machine's clock may be ahead of the server's.
pub fn wait_in(headers: web.Headers, name: Str, kind: TimeKind, now: Moment) -> Duration? {
  claim covers_times(result, headers, name, kind, now)

  // The wait is no longer than the server asked for.
  claim if result is some(wait) {
    any value in headers.all(name) {
      any text in possible_times(value) { time_given(text, kind, headers, now) == wait }
    }
  }

  headers.all(name).filter_map(value => latest_time(value, kind, headers, now)).max()
}

fn latest_time(value: Str, kind: TimeKind, headers: web.Headers, now: Moment) -> Duration? {
  claim covers_time(result, value, kind, headers, now)
  claim every piece in value.split(',').list() {
    covers_time(result, piece.trim(), kind, headers, now)
  }

  claim if result is some(wait) {
    any text in possible_times(value) { time_given(text, kind, headers, now) == wait }
  }

  sent_at = time.parse_http(headers.get("date") else "", now) else now
  possible_times(value).filter_map(text => wait_until(text, kind, sent_at)).max()
}

fn wait_until(text: Str, kind: TimeKind, sent_at: Moment) -> Duration? {
  if kind is :reset and unix_time(text) is some(since_epoch) {
    return max(since_epoch - (sent_at - Moment.epoch()), 0s)
  }

  time.parse_retry_after(text, sent_at, forever)
}

// Returns the time since 1970, rounded up to a second, or none if the text isn't a Unix time.
fn unix_time(text: Str) -> Duration? {
  // With no time to measure a date from, this only takes a number. It cuts a large one short.
  _ = try time.parse_retry_after(text, none, forever)
  (whole, fraction) = text.cut('.')
  number = whole.parse_digits(10) else Int.max_value()  // It can only be too large for an Int.
  if number < first_unix_time { return none }
  (seconds, ms) = if number < first_unix_time_in_ms {
    (number, 0)
  } else {
    (number / 1000, number % 1000)
  }

  has_fraction = ms > 0 or (fraction is some(digits) and digits.bytes.any(digit => digit != '0'))
  Duration.from_seconds(seconds) + if has_fraction { 1s } else { 0s }
}

// A proxy may join a repeated header's values by commas. A date has a comma of its own, so each two
// neighbors are tried together too.
fn possible_times(value: Str) -> List<Text> {
  claim result.has(value)
  claim every piece in value.split(',').list() { result.has(piece.trim()) }

  pieces = value.split(',').list()
  var texts: List<Text> = [value]
  for at, piece in pieces {
    texts.push(piece.trim())
    if at > 0 {
      texts.push("{pieces[at - 1].trim_start()},{piece.trim_end()}")
    }
  }

  texts
}
