const one_file = Cost { files: 1, bytes: 200 }

fn reply_to(status: u16, headers: [(Str, Str)] = [], body: Str = "") -> Reply {
  read(web.reply(status, body, headers))
}

fn read(sent: web.SendResult, names: Names = Names {}) -> Reply {
  of(sent, names, none, :upload(one_file, Try { kind: :first }), Moment.epoch())
}

test "what each status means, with no quota header" {
  for status in [u16(200), 201, 202, 204] { expect reply_to(status).verdict == :unknown }
  for status in [u16(400), 415, 422] { expect reply_to(status).verdict == :denied }
  for status in [u16(207), 303, 307, 408, 500, 502, 503, 504] {
    expect reply_to(status).verdict == :unknown
  }

  for status in [u16(401), 404, 405] { expect reply_to(status).verdict == :barred }
  for status in [u16(403), 409, 413] { expect reply_to(status).verdict == :denied }
  expect reply_to(429).verdict == :not_taken
}

test "any one quota header makes a success or a rejection the server's own" {
  name = each("Files-Remaining", "Files-Limit", "Bytes-Remaining", "Bytes-Limit", "Reset")
  header = "Quota-{name}"
  headers: [(Str, Str)] = [(header, each("9", "unreadable"))]
  for status in [u16(200), 201, 202, 204] { expect reply_to(status, headers).verdict == :accepted }
  for status in [u16(400), 415, 422] { expect reply_to(status, headers).verdict == :rejected }
  expect reply_to(200, [("retry-after", "9")]).verdict == :unknown
}

test "only the names in use make a reply the server's own, or give a refusal's reset" {
  names = Names { files: quota.Pair { remaining: "Left", limit: "Most" }, reset: "At" }
  for name in ["left", "most", "at", "quota-bytes-limit"] {
    expect read(web.reply(201, "", [(name, "9")]), names).verdict == :accepted
  }

  for name in ["quota-files-remaining", "quota-files-limit", "quota-reset"] {
    expect read(web.reply(201, "", [(name, "9")]), names).verdict == :unknown
  }

  expect read(web.reply(429, "", [("at", "7"), ("quota-reset", "9")]), names).wait == 7s
}

test "a refusal waits for the later of its two times" {
  expect reply_to(429, [("retry-after", "7")]).wait == 7s
  expect reply_to(429, [("quota-reset", "9")]).wait == 9s
  expect reply_to(429, [("retry-after", "7"), ("quota-reset", "9")]).wait == 9s
  expect reply_to(429, [("retry-after", "11"), ("quota-reset", "9")]).wait == 11s
}

test "a refusal's reset may be a Unix time, and its Retry-After is still seconds" {
  date: (Str, Str) = ("date", "Sun, 09 Sep 2001 01:46:40 GMT")
  expect reply_to(429, [date, ("quota-reset", "1000000009")]).wait == 9s
  expect reply_to(429, [date, ("retry-after", "1000000000")]).wait == 1_000_000_000s
}

test "a status that says when to come back is a refusal" {
  sent = web.reply(each(403, 413, 429, 503, 507), "", [("retry-after", "7")])
  expect of(sent, Names {}, none, :ask, Moment.epoch()).verdict == :refused
  expect reply_to(each(403, 413, 429), [("retry-after", "7")]).verdict == :refused
  expect reply_to(each(503, 507), [("retry-after", "7"), ("quota-reset", "9")]).verdict == :refused
}

test "a 5xx with no quota header leaves an upload in doubt, and its time is still obeyed" {
  (time, wait) = each(("7", some(7s)), ("soon", none))
  answer = reply_to(each(503, 504, 507), [("retry-after", time)])
  expect answer.verdict == :unknown and answer.wait == wait
}

test "the reset that comes with any other reply isn't a wait" {
  expect reply_to(each(200, 422, 500), [("quota-reset", "9")]).wait is none
}

test "another status only waits for the reset if its quota has no room, and isn't tried for ever" {
  (status, left) = (each(u16(403), 413, 422, 500, 503, 507), each("199", "200"))
  answer = reply_to(status, [
    ("quota-bytes-remaining", left),
    ("quota-bytes-limit", "900"),
    ("quota-reset", "9"),
  ])

  expect answer.wait == if left == "200" or status is 422 | 500 { none } else { some(9s) }
  expect answer.verdict == reply_to(status, [("quota-reset", "9")]).verdict
}

test "an early reply settles nothing once the first try has got an early success" {
  (status, usual) = each((u16(201), Verdict.accepted), (u16(422), Verdict.rejected))
  :response(whole) = web.reply(status, "", [("quota-reset", "9")]) else panic("it's a response")
  early = web.Response { ..whole, upload_incomplete: true }
  this_try = Try { kind: each(TryKind.all), follows_unread: each(false, true) }
  call = Call.upload(one_file, this_try)

  is_blind = this_try.follows_unread or (this_try.kind is :first and status == 201)
  expect of(:response(whole), Names {}, none, call, Moment.epoch()).verdict == usual
  expect of(:response(early), Names {}, none, call, Moment.epoch()).verdict
    == if is_blind { :unknown } else { usual }
}

test "a call with no reply may have arrived, unless it was never sent" {
  expect read(:timed_out).verdict == :unknown
  expect read(:lost(:no_response)).verdict == :unknown
  expect read(:not_sent(:timed_out)).verdict == :not_taken
}

test "the reason is the status and the body, on one line" {
  expect reply_to(422, body: "not a\r\n  scan\n").reason == "HTTP 422: not a scan"
  expect reply_to(422).reason == "HTTP 422"
}
