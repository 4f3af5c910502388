// These tests script the server's bytes, on a simulated network and clock.
import client
import fake_net
import io
import system { Disks, FakeDisk }
import tasks
import test_peers { with_peers }
import ./folder

with fake_net,
  Http = client.new_pool(quiet: true),
  Fs, Disk, Disks, FileInfo, FileControl = FakeDisk.new()

with Pace = rate_limit.Limiter.new(rate_limit.WindowLimit { n: 100, per: 1s })

fn response(status: Int, headers: [Str]) -> Text {
  lines = headers.map(header => "{header}\r\n").join("")
  "HTTP/1.1 {status} X\r\n{lines}content-length: 0\r\nconnection: close\r\n\r\n"
}

fn files_left(count: Int) -> Text {
  response(200, ["quota-files-remaining: {count}", "quota-files-limit: 5", "quota-reset: 60"])
}

fn one_file() -> Form {
  Fs.files["scans/a"] = "one".bytes
  scans = io.Folder.open_to_read("scans")
  form.open(scans, folder.list(scans, none).files, "file", uuid.nil)
}

fn Server.upload_one(edit self) -> Reply {
  var body = one_file()
  @upload(edit body, uuid.nil, Try { kind: :first })
}

// Gives these responses in turn. Returns each request's method, and the second in which it came.
fn play(
  responses: [Text],
  work: concurrent fn(edit Server) fails form.Unsendable | io.Error,
  profile: Profile = Profile {},
) -> List<Text> {
  var heard = List<Text>()
  run = with_peers(
    1000h,
    [test_peers.Server { port: 80 }],
    [],
    (event, received) => {
      request = test_peers.read_http_message(edit received) else return []
      script = [test_peers.send(0, responses[heard.size]), test_peers.Step { action: :close }]
      heard.push("{request.cut(' ').0} {event.at_ms / 1000}")
      copy script
    },
    () => {
      var server = at("http://archive:80/in", 10s, profile, none) catch e { panic("{e}") }
      work(edit server) catch e { panic("{e}") }
      true
    },
  )

  expect run.result == true and heard.size == responses.size
  heard
}

test "after a refusal, the next request goes at the reset time" {
  seconds = each(1, 37, 200_000)
  refusal = response(429, ["{each("retry-after", "quota-reset")}: {seconds}"])
  heard = play([files_left(1), refusal, files_left(5), files_left(4)], (edit server) => {
    _ = server.ask_quota()
    expect server.upload_one().verdict == :refused
    expect server.quota is none
    _ = server.ask_quota()
    expect server.upload_one().verdict == :accepted
  })

  expect heard == ["HEAD 0", "POST 0", "HEAD {seconds}", "POST {seconds}"]
}

test "a refusal's time is kept if its body is too long, or breaks off" {
  head = "HTTP/1.1 429 X\r\nretry-after: 37\r\ncontent-length: 5000\r\nconnection: close\r\n\r\n"
  heard = play([files_left(1), head + "x".repeat(each(5000, 10)), files_left(5)], (edit server) => {
    _ = server.ask_quota()
    expect server.upload_one().verdict == :refused
    _ = server.ask_quota()
  })

  expect heard == ["HEAD 0", "POST 0", "HEAD 37"]
}

test "a success is heard if its body is too long, and is in doubt if that breaks off" {
  head = "HTTP/1.1 201 X\r\nquota-reset: 9\r\ncontent-length: 5000\r\nconnection: close\r\n\r\n"
  (size, verdict) = each((5000, reply.Verdict.accepted), (10, reply.Verdict.unknown))
  _ = play([files_left(1), head + "x".repeat(size)], (edit server) => {
    _ = server.ask_quota()
    expect server.upload_one().verdict == verdict
  })
}

test "a refusal whose time has already come is followed by a short wait" {
  heard = play([response(429, ["retry-after: 0"]), files_left(5)], (edit server) => {
    expect server.ask_quota().verdict == :refused
    _ = server.ask_quota()
  })

  expect heard == ["HEAD 0", "HEAD 1"]
}

test "a reset is counted from the reply that gave it" {
  heard = play([files_left(0), files_left(5)], (edit server) => {
    _ = server.ask_quota()
    _ = tasks.sleep(20s)
    expect server.pause_until_reset() == 40s
    _ = server.ask_quota()
  })

  expect heard == ["HEAD 0", "HEAD 60"]
}

test "the quota is forgotten if a reply has none, or is lost" {
  _ = play([files_left(5), each(response(200, []), "")], (edit server) => {
    _ = server.ask_quota()
    expect server.quota is not none
    _ = server.upload_one()
    expect server.quota is none
  })
}

test "a limit that an upload's reply leaves out is only lifted by asking" {
  both = response(200, [
    "quota-files-remaining: 5",
    "quota-files-limit: 5",
    "quota-bytes-remaining: 900",
    "quota-bytes-limit: 900",
    "quota-reset: 60",
  ])

  _ = play([both, files_left(4), files_left(4), files_left(3)], (edit server) => {
    _ = server.ask_quota()
    _ = server.upload_one()
    expect server.quota is none
    _ = server.ask_quota()
    _ = server.upload_one()
    expect server.quota is some(Quota { bytes: none, .. })
  })
}

test "the quota is forgotten if an upload breaks off" {
  _ = play([files_left(5)], (edit server) => {
    _ = server.ask_quota()
    var body = one_file()
    io.append_lines("scans/a", "more\n")
    expect server.upload(edit body, uuid.nil, Try { kind: :first }) fails form.Unsendable { .. }
    expect server.quota is none
  })
}

test "a GET's answer is judged by its headers, whatever becomes of its body" {
  quota_lines = "quota-files-remaining: 3\r\nquota-files-limit: 5\r\nquota-reset: 60\r\n"
  rest = "content-length: 5000\r\nconnection: close\r\n\r\n" + "x".repeat(each(5000, 10))
  responses = [
    "HTTP/1.1 429 X\r\nretry-after: 37\r\n{rest}",
    "HTTP/1.1 200 X\r\n{quota_lines}{rest}",
  ]
  heard = play(responses, profile: Profile { ask: "/limits" }, work: (edit server) => {
    expect server.ask_quota().verdict == :refused
    _ = server.ask_quota()
    expect server.quota?.files?.remaining == 3
  })

  expect heard == ["GET 0", "GET 37"]
}
