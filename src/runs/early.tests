// These tests run the real main against a server that may answer an upload before it has read the
// body. A scene's own peers never do, so this one has a socket of its own.
import net
import tasks
import server/scenarios { CommandResult, run_command, wait, write_file }
import ../main

with scenarios, Uploads = EarlyServer {}

// What the server does with an upload. A status of 0 is no reply, and a bare reply has no quota
// headers.
table Handling    | reads: Bool | stores: Bool | status: Int | is_bare: Bool {
  stored          | true        | true         | 201         | false
  lost_reply      | true        | true         | 0           | false
  lost_request    | true        | false        | 0           | false
  early           | false       | false        | 201         | false
  early_page      | false       | false        | 200         | true
  early_error     | false       | false        | 502         | true
  early_rejection | false       | false        | 422         | false
  early_refusal   | false       | false        | 429         | false
}

// Once `script` is used up, it answers a key that it has seen early, and stores any other upload.
shared data EarlyServer {
  script: List<Handling> = [],
  keys: List<Text> = [],
  handled: List<Handling> = [],
}

port Uploads {
  handle(key: Str) -> Handling
}

EarlyServer is Uploads {
  fn handle(edit self, key: Str) -> Handling {
    usual: Handling = if @keys.has(key) { :early } else { :stored }
    handling = if @script.is_empty() { usual } else { @script.remove(0) }
    @keys.push(key)
    @handled.push(handling)
    handling
  }
}

fn response(status: Int, is_bare: Bool) -> Text {
  quota = "quota-files-remaining: 9\r\nquota-files-limit: 9\r\nquota-reset: 9\r\n"
  headers = if is_bare { "" } else if status == 429 { "{quota}retry-after: 1\r\n" } else { quota }
  "HTTP/1.1 {status} X\r\n{headers}content-length: 0\r\nconnection: close\r\n\r\n"
}

fn answer(client: net.Conn) {
  var received = List<u8>()
  while not received.contains("\r\n\r\n") { received.append(client.next() else return) }
  if received.starts_with("HEAD") { return client.add(response(200, is_bare: false)) }

  (_, some(key_on)) = received.cut_bytes("idempotency-key: ") else panic("every upload has a key")
  handling = Uploads.handle(key_on.cut('\r').0.utf8_lossy())
  while handling.reads and not received.ends_with("--\r\n") {
    received.append(client.next() else return)
  }

  if handling.status != 0 { client.add(response(handling.status, handling.is_bare)) }

  // Unlike on Linux, a reset here discards a reply that hasn't been read yet. So this only stops
  // reading until the tool gives up writing, and it's test/early.py that hangs up at once.
  if not handling.reads { _ = tasks.sleep(2s) }
}

fn serve() {
  listener = net.listen("127.0.0.1", 8100) catch e { panic("{e}") }
  tasks.workers(
    max_tasks: 4,
    () => listener.next_client(),
    client => {
      answer(client) catch _ {}
    },
  )
}

// This is too large to wait in a socket's buffers.
const contents: Text = "x".repeat(200_000)

// Runs a story in which scans/ has one file.
fn with_scan(story: fn()) {
  scenarios.run(main.main, autostart: false, beside: serve, scene: () => {
    write_file("scans/a", contents)
    story()
  })
}

fn upload(tries: Int) -> CommandResult {
  run_command("scans http://127.0.0.1:8100/in --tries {tries} --timeout 1s")
}

const sent = "1 sent, 0 skipped, 0 failed\n"

test "an early success to a repeat is accepted, by a rerun too, and even on the last try" {
  with_scan(() => {
    Uploads.script = [:lost_reply]
    tries = each(1, 2, 3)
    if tries == 1 { expect upload(1).exit_code == 1 }
    expect upload(tries) == CommandResult { stdout: sent }
    expect Uploads.handled == [:lost_reply, :early, :early] and Set.of(Uploads.keys).size == 1

    wait(1s)
    write_file("scans/a", contents)
    expect upload(1).stdout == "0 sent, 1 skipped, 0 failed\n"
  })
}

test "a try from memory that's refused is made from memory again, and uses no try" {
  with_scan(() => {
    Uploads.script = [:lost_reply, :early, :early_refusal, :early]
    expect upload(2).stdout == sent
    expect Uploads.keys.size == 4 and Set.of(Uploads.keys).size == 1
  })
}

test "a first try that's refused early is made again as a new request" {
  with_scan(() => {
    Uploads.script = [:early_refusal]
    expect upload(1).stdout == sent
    expect Uploads.handled == [:early_refusal, :stored] and Set.of(Uploads.keys).size == 2
  })
}

test "an early success with no quota header settles nothing, and uses a try" {
  with_scan(() => {
    Uploads.script = [:lost_reply, :early_page, :early_page, :early_page]
    expect upload(3).stdout.starts_with("failed a: HTTP 200 (it may have arrived)\n")
    expect Uploads.handled.size == 3
  })
}

test "if the first try got an early success, only a try that's read settles the request" {
  with_scan(() => {
    Uploads.script = [each(:early, :early_page), :early, :early_rejection, :early]
    for _ in 0..2 { expect upload(2).stdout.contains("(it may have arrived)") }

    Uploads.script = [:stored]
    expect upload(1).stdout == sent and Uploads.keys.size == 5 and Set.of(Uploads.keys).size == 1
  })
}

test "any other repeat is still settled by an early rejection" {
  with_scan(() => {
    Uploads.script = [:lost_request, :early_rejection]
    expect upload(2).stdout == "failed a: HTTP 422\n0 sent, 0 skipped, 1 failed\n"
  })
}

type Tries = Int where 1 <= it <= 3

// A rejection would end the request, and leave later runs to make another.
type Script = List<Handling> where it.size <= 3 and not it.has(:early_rejection)
type Attempts = List<(Script, Tries)> where 1 <= it.size <= 3

test "an early success settles a repeat just if it's the server's own, and the first try had none" (
  attempts: Attempts,
) {
  with_scan(() => {
    for (script, tries) in attempts + [([], 1)] {
      Uploads.script = script
      run = upload(tries)

      // A refusal of a first try ends its request, so the one to follow is the first that got past.
      refused = Uploads.handled.find_where(handling => handling is not :early_refusal)
        else panic("a refusal is always waited out")
      handled = copy Uploads.handled[refused..]
      counts_early = handled[0] is not (:early | :early_page)
      if run.exit_code == 0 {
        expect handled.has(:stored) or (counts_early and handled.last() is some(:early))
      } else {
        expect run.stdout.ends_with("(it may have arrived)\n0 sent, 0 skipped, 1 failed\n")
        expect not handled.has(:stored) and not (counts_early and handled.last() is some(:early))
      }

      expect Set.of(Uploads.keys[refused..]).size == 1 and Set.of(Uploads.keys).size == refused + 1
    }
  })
}
