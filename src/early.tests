// These tests run the real main against a server that may answer an upload before it has read the
// body. A scene's own peers never do, so this one has a socket of its own.
import net
import tasks
import server/scenarios { CommandResult, run_command, write_file }
import ./main

with scenarios, Uploads = Archive {}

// What the server does with an upload. A status of 0 is no reply, and a bare reply has no quota
// headers.
table Handling | reads: Bool | stores: Bool | status: Int | is_bare: Bool {
  stored       | true        | true         | 201         | false
  lost_reply   | true        | true         | 0           | false
  lost_request | true        | false        | 0           | false
  early        | false       | false        | 201         | false
  early_page   | false       | false        | 200         | true
  early_error  | false       | false        | 502         | true
}

// Once `script` is used up, it answers a key that it has seen early, and stores any other upload.
shared data Archive {
  script: List<Handling> = [],
  keys: List<Text> = [],
  handled: List<Handling> = [],
}

port Uploads {
  handle(key: Str) -> Handling
}

Archive is Uploads {
  fn handle(edit self, key: Str) -> Handling {
    usual: Handling = if @keys.has(key) { :early } else { :stored }
    handling = if @script.is_empty() { usual } else { @script.remove(0) }
    @keys.push(key)
    @handled.push(handling)
    handling
  }
}

fn response(status: Int, is_bare: Bool) -> Text {
  quota = "quota-files-remaining: 9\r\nquota-files-limit: 9\r\nquota-reset: 9\r\n"
  "HTTP/1.1 {status} X\r\n{if is_bare { "" } else { quota }}content-length: 0\r\nconnection: close\r\n\r\n"
}

fn answer(client: net.Conn) {
  var received = List<u8>()
  while not received.contains("\r\n\r\n") { received.append(client.next() else return) }
  if received.starts_with("HEAD") { return client.add(response(200, is_bare: false)) }

  (_, some(key_on)) = received.cut_bytes("idempotency-key: ") else panic("every upload has a key")
  handling = Uploads.handle(key_on.cut('\r').0.utf8_lossy())
  while handling.reads and not received.ends_with("--\r\n") {
    received.append(client.next() else return)
  }

  if handling.status != 0 { client.add(response(handling.status, handling.is_bare)) }
}

fn serve() {
  listener = net.listen("127.0.0.1", 8100) catch e { panic("{e}") }
  tasks.workers(
    max_tasks: 4,
    () => listener.next_client(),
    client => {
      answer(client) catch _ {}
    },
  )
}

// Runs a story in which scans/ has one file, which is too large to wait in a socket's buffers.
fn with_scan(story: fn()) {
  scenarios.run(main.main, autostart: false, beside: serve, scene: () => {
    write_file("scans/a", "x".repeat(200_000))
    story()
  })
}

fn upload(tries: Int) -> CommandResult {
  run_command("scans http://127.0.0.1:8100/in --tries {tries}")
}

type Tries = Int where 1 <= it <= 3
type Script = List<Handling> where it.size <= 3
type Attempts = List<(Script, Tries)> where 1 <= it.size <= 3

test "an early success settles a repeat just if it's the server's own, and the first try had none" (
  attempts: Attempts,
) {
  with_scan(() => {
    for (script, tries) in attempts + [([], 1)] {
      Uploads.script = script
      run = upload(tries)

      handled = copy Uploads.handled
      counts_early = handled[0] is not (:early | :early_page)
      if run.exit_code == 0 {
        expect handled.has(:stored) or (counts_early and handled.last() is some(:early))
      } else {
        expect run.stdout.ends_with("(it may have arrived)\n0 sent, 0 skipped, 1 failed\n")
        expect not handled.has(:stored) and not (counts_early and handled.last() is some(:early))
      }

      expect Set.of(Uploads.keys).size == 1
    }
  })
}
