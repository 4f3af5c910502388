// This test runs the real main against a server that keeps a connection open unless it's told to
// close it. The HTTP client repeats no call to a scene's peers, so this one has a socket of its
// own.
import net
import tasks
import server/scenarios { run_command, write_file }
import ../main

with scenarios, Calls = CountingServer {}

// It allows 4 requests in 8 seconds. A status of 0 is no reply, and a 502 has no quota header.
shared data CountingServer {
  statuses: List<Int> = [],
  heard: List<(Text, Moment)> = [],
  left: Int = 0,
  resets_at: Moment = Moment.epoch(),
}

port Calls {
  reply_to(method: Str) -> Text?
}

CountingServer is Calls {
  fn reply_to(edit self, method: Str) -> Text? {
    now = Clock.now()
    @heard.push((method, now))
    if now >= @resets_at { (@left, @resets_at) = (4, now + 8s) }
    expect @left > 0 and not @statuses.is_empty()
    @left -= 1

    status = @statuses.remove(0)
    if status == 0 { return none }
    reset = (@resets_at - now).round_up(1s).seconds()
    quota = if status == 502 { "" } else { "left: {@left}\r\nmost: 4\r\nreset: {reset}\r\n" }
    "HTTP/1.1 {status} X\r\n{quota}content-length: 0\r\n\r\n"
  }
}

fn answer(client: net.Conn) {
  loop {
    var request = List<u8>()
    while not request.ends_with(if request.starts_with("POST") { "--\r\n" } else { "\r\n\r\n" }) {
      request.append(client.next() else return)
    }

    client.add(Calls.reply_to(request.cut(' ').0.utf8_lossy()) else return)
    if request.lower_ascii().contains("connection: close") { return }
  }
}

fn serve() {
  listener = net.listen("127.0.0.1", 8100) catch e { panic("{e}") }
  tasks.workers(
    max_tasks: 4,
    () => listener.next_client(),
    client => {
      answer(client) catch _ {}
    },
  )
}

// The HTTP client would repeat the third ask by itself, if that had the second one's connection.
test "an ask that's lost on a reused connection isn't repeated uncounted" {
  scenarios.run(main.main, autostart: false, beside: serve, scene: () => {
    (ask, more_keys) = each(("GET", `, "ask": "/limits"`), ("HEAD", ""))
    write_file("profile", `{"requests": ["Left", "Most"], "reset": "Reset"` + more_keys + "}")
    write_file("scans/a", "a")
    Calls.statuses = [200, 502, 502, 0, 200, 201]

    run = run_command("scans http://127.0.0.1:8100/in --profile profile")
    expect run.stdout == "1 sent, 0 skipped, 0 failed\n"
    expect Calls.heard.map(call => call.0).join(" ") == "{ask} POST {ask} {ask} {ask} POST"
    expect Calls.heard.count(call => call.1 < Calls.heard[0].1 + 8s) == 4
  })
}
