const noon = Moment.from_seconds(1_803_902_400)  // Mon, 01 Mar 2027 12:00:00 GMT

fn quota_in(fields: [(Str, Str)], names: Names = Names {}) -> Quota? {
  of_headers(web.Headers.of(fields), names, noon)
}

fn left(files: Int, bytes: Int) -> Quota {
  Quota {
    files: Allowance { remaining: files, limit: 10 },
    bytes: Allowance { remaining: bytes, limit: 1000 },
    reset: 30s,
  }
}

test "a quota is read from its five headers" {
  expect quota_in([
    ("Quota-Files-Remaining", "3"),
    ("Quota-Files-Limit", "10"),
    ("quota-bytes-remaining", "250"),
    ("quota-bytes-limit", "1000"),
    ("Quota-Reset", "30"),
  ]) == left(3, 250)
}

test "a server may count just one of files and bytes" {
  expect quota_in([
    ("quota-bytes-remaining", "0"),
    ("quota-bytes-limit", "9"),
    ("quota-reset", "1"),
  ]) == Quota { files: none, bytes: Allowance { remaining: 0, limit: 9 }, reset: 1s }
}

test "a header that can't be read isn't taken to mean that there's no limit" {
  expect quota_in([
    ("quota-files-remaining", "3"),
    ("quota-files-limit", "10"),
    ("quota-bytes-remaining", each("", "-1", "1.5", "many", "é", "99999999999999999999")),
    ("quota-bytes-limit", "1000"),
    ("quota-reset", "30"),
  ]) is none
}

test "part of a quota isn't a quota" {
  expect quota_in([]) is none
  expect quota_in([("quota-reset", "30")]) is none
  expect quota_in([("quota-files-remaining", "3"), ("quota-reset", "30")]) is none
  expect quota_in([("quota-files-remaining", "3"), ("quota-files-limit", "10")]) is none
}

test "a pair that a profile names is required, and its usual headers mean nothing" {
  names = Names { files: Pair { remaining: "Left", limit: "Most", is_required: true }, reset: "At" }
  usual: List<(Str, Str)> = [
    ("quota-files-remaining", "1"),
    ("quota-files-limit", "1"),
    ("quota-bytes-remaining", "250"),
    ("quota-bytes-limit", "1000"),
    ("quota-reset", "1"),
  ]

  expect quota_in(usual + [("LEFT", "3"), ("most", "10"), ("at", "30")], names) == left(3, 250)
  expect quota_in(usual + [("at", "30")], names) is none
  expect quota_in(usual + [("left", "3"), ("most", "10")], names) is none
}

test "a count of requests makes a quota by itself, which has no room once they're used" {
  names = Names { requests: Pair { remaining: "Left", limit: "Most", is_required: true } }
  remaining = each(0, 1)
  found = quota_in([("left", "{remaining}"), ("most", "3"), ("quota-reset", "30")], names)
    else panic("there's no quota")
  expect found.has_room_for(Cost { files: 500, bytes: 1 << 40 }) == (remaining == 1)
  expect found.batch_size([9, 9]) == 2 * remaining
}

test "the strictest of repeated headers counts" {
  expect quota_in([
    ("quota-files-remaining", "7"),
    ("quota-files-remaining", "3"),
    ("quota-files-limit", "10"),
    ("quota-reset", "5"),
    ("quota-reset", "30"),
  ]) == Quota { files: Allowance { remaining: 3, limit: 10 }, bytes: none, reset: 30s }
}

test "a date or a Unix time is measured by the server's clock, if it gave one" {
  reset: (Str, Str) = ("quota-reset", each("Mon, 01 Mar 2027 12:01:00 GMT", "1803902460"))
  date: (Str, Str) = ("date", "Mon, 01 Mar 2027 11:50:00 GMT")
  expect wait_in(web.Headers.of([reset]), "quota-reset", :reset, noon) == 1m
  expect wait_in(web.Headers.of([reset, date]), "quota-reset", :reset, noon) == 11m
}

fn reset_in(value: Str) -> Duration? {
  wait_in(web.Headers.of([("quota-reset", value)]), "quota-reset", :reset, noon)
}

test "a reset of a billion or more is a Unix time" {
  expect reset_in("1803902460") == 60s and reset_in("1803902460.000") == 60s
  expect reset_in("1803902460.2") == 61s
  expect reset_in("1000000000") == 0s
  expect reset_in("999999999") == 999_999_999s and reset_in("999999999.5") == 1_000_000_000s
  expect reset_in("1803902460s") is none and reset_in("1803902460.x") is none
  expect reset_in(each("9223372036854775807", "99999999999999999999999")) is some(wait)
    and wait > 1_000_000h
}

test "from a trillion up, a reset is in milliseconds, and Retry-After is still seconds" {
  expect reset_in("1803902460001") == 61s and reset_in("1000000000000") == 0s
  expect reset_in("999999999999") == 1s * (999_999_999_999 - noon.seconds())
  headers = web.Headers.of([("retry-after", "1803902460000")])
  expect wait_in(headers, "retry-after", :retry_after, noon)
    == time.parse_retry_after("1803902460000", noon, forever)
}

type Spelling = seconds | date | unix_time | unix_ms
data Time { seconds: u16, spelling: Spelling, is_on_own_line: Bool, has_space: Bool }

test "the latest of a header's times counts, however they're joined" (times: List<Time>) {
  var values = List<Text>()
  for given in times {
    wait = Duration.from_seconds(given.seconds)
    text: Text = match given.spelling {
      :seconds => "{given.seconds}"
      :date => time.format_http(noon + wait)
      :unix_time => "{(noon + wait).seconds()}"
      :unix_ms => "{(noon + wait).ms()}"
    }

    if given.is_on_own_line or values.is_empty() {
      values.push(text)
    } else {
      values[values.size - 1].add(if given.has_space { ", {text}" } else { ",{text}" })
    }
  }

  headers = web.Headers.of(values.map(value => ("quota-reset", value[..])))
  expect wait_in(headers, "quota-reset", :reset, noon)
    == times.map(given => Duration.from_seconds(given.seconds)).max()
}

// From when a Unix time first has 10 digits, to the year 9999.
type UnixSeconds = Int where 1_000_000_000 <= it <= 250_000_000_000
type Ahead = Int where -100_000 <= it <= 1_000_000_000

test "however a reset's moment is spelled, the wait ends in the second that's at or after it" (
  server_seconds: UnixSeconds,
  ms_ahead: Ahead,
) {
  server_now = Moment.from_seconds(server_seconds + 101)
  reset = server_now + Duration.from_ms(ms_ahead)
  spellings: List<Text> = [
    "{reset.seconds()}.{(reset.ms() % 1000).zero_pad(3)}",
    "{reset.ms()}",
    "{reset.ms()}.0",
    "{reset.ms() - 1}.5",
  ]

  for spelling in spellings {
    headers = web.Headers.of([("date", time.format_http(server_now)), ("quota-reset", spelling)])
    expect wait_in(headers, "quota-reset", :reset, noon) == max(reset - server_now, 0s).round_up(1s)
  }
}

test "a wait is never shortened" {
  expect wait_in(web.Headers.of([("retry-after", "2592000")]), "retry-after", :retry_after, noon)
    == 720h
  expect wait_in(web.Headers.of([("retry-after", "1.2")]), "retry-after", :retry_after, noon) == 2s
}

test "a batch ends at whichever allowance runs out first" {
  expect left(2, 1000).batch_size([100, 100, 100]) == 2
  expect left(9, 200).batch_size([100, 100, 1]) == 2
  expect left(9, 199).batch_size([100, 100, 1]) == 1
  expect left(0, 1000).batch_size([0]) == 0
  expect left(9, 1000).batch_size([]) == 0
}

test "only what's over a full burst can never be sent" {
  expect left(0, 0).why_never(Cost { files: 10, bytes: 1000 }) is none
  expect left(0, 0).why_never(Cost { files: 11, bytes: 1 })
    == "the server's quota is 10 files at most"
  expect left(0, 0).why_never(Cost { files: 1, bytes: 1001 })
    == "it takes 1001 bytes, and the server's quota is 1000 at most"
}
