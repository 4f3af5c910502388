// bulk-upload FOLDER URL
//
// Sends a folder's files to a server as form uploads, within the quota that the server states.
import cli
import client
import io
import rate_limit
import settings
import sockets
import system
import web
import ./choices { AtLeastOne, Choices }
import ./exclude { Patterns }
import ./folder
import ./journal
import ./profile { Profile }
import ./server { Pace }
import ./summary { Summary }
import ./token { Token }
import ./uploader

// No code goes around the functions whose claims say what may be sent and logged.
claim never uses network except [server.Server.upload, server.Server.ask_quota]
claim never uses web.Client.upload except [server.Server.upload]
claim never uses server.Server.upload except [uploader.upload]
claim never uses server.Server.ask_quota except [uploader.upload]
claim never uses journal.Journal.add except [uploader.upload]

// Uploads the files in FOLDER to URL, within the server's quota.
data Options {
  folder: cli.File,
  url: cli.Setting,
  log: cli.File?,          // keep the log here, in place of FOLDER/.upload-log.jsonl
  token_file: cli.File?,   // sign in with the token in this file
  profile: cli.File?,      // a JSON file that describes the server
  exclude: Excludes,       // leave out what has this name, in which * and ? are wildcards
  batch: AtLeastOne = 20,  // the most files in a request
  rate: Rate = 50,         // the most requests in a second
  tries: AtLeastOne = 6,   // how often to try a request that fails
  timeout: Timeout = 60s,  // how long the server may be silent
  resend: Bool,            // send files that may have arrived as if they hadn't
}

Options is cli.Cli {
  folder as "FOLDER"
  url as "URL"
  exclude as "--exclude PATTERN"
}

// The rule is on the list, since an AnyText with a rule of its own can't begin with a dash.
type Excludes = List<cli.AnyText>
  where it.all(pattern => not pattern.text().is_empty() and not pattern.text().has('/')),
    "can't be empty or have a /"

type Rate = Int where 1 <= it <= 0x7fff_ffff
type Timeout = Duration where it > 0s, "must be more than 0s"

// The run can't begin, and nothing has been sent.
data CannotStart { message: Text }

const bad_url = "URL has to be an http:// or https:// address"

const in_doubt_advice = """
  Some files may have arrived. A rerun repeats their requests, which is safe. If that doesn't help,
  --resend sends them afresh, and the server may then have them twice.
  """

fn read_profile(path: Path) -> Profile {
  profile.parse(io.read(path)) catch e {
    reason = match e {
      io.Error(error) => error.unquoted()
      profile.Invalid(invalid) => invalid.reason
    }

    fail CannotStart { message: "--profile: {reason}" }
  }
}

fn read_token(file: cli.File?, header: Text?, url: Url) -> Token? {
  path = file?.path() else {
    if header is none { return none }
    fail CannotStart { message: "--profile: `token_header` needs --token-file" }
  }

  token.open(path, header, url) catch e { fail CannotStart { message: "--token-file: {e.reason}" } }
}

fn open_journal(path: Path, address: Str) -> journal.Journal {
  journal.open(path, address) catch e {
    message = match e {
      io.Error { reason: :busy, .. } => "another run is using the log"
      io.Error(error) => "can't open the log: {error.unquoted()}"
      journal.Problem(:not_a_log) => "the file for the log holds something else"
      journal.Problem(:other_server) => "the log is for another URL, so choose a new one with --log"
      journal.Problem(:damaged(line)) => "the log is damaged at line {line}"
    }

    fail CannotStart { message }
  }
}

fn run(options: Options) -> Summary {
  url = settings.parse_url(options.url.setting()) else fail CannotStart { message: bad_url }
  described = if options.profile is some(file) { read_profile(file.path()) } else { Profile {} }
  signer = read_token(options.token_file, described.token_header, url)
  destination = server.at(url, options.timeout, described, signer) catch _ {
    fail CannotStart { message: bad_url }
  }

  top = io.Folder.open_to_read(options.folder.path())

  // Someone else may have filled the folder, so a link there mustn't lead the log out of it.
  log_path = options.log?.path()
    else options.folder.path().inside(folder.log_name)
    else panic("the log's name is a plain one")
  log = open_journal(log_path, options.url.text())
  patterns = Patterns(options.exclude.map(pattern => pattern.text()))
  listing = folder.list(top, io.stat(log_path), options.token_file?.path(), patterns)

  choices = Choices { max_batch: options.batch, max_tries: options.tries, resends: options.resend }
  limiter = rate_limit.Limiter.new(rate_limit.WindowLimit { n: options.rate, per: 1s })
  with Pace = take limiter, Http = client.new_pool(quiet: true) {
    uploader.upload(top, listing, destination, log, choices)
  }
}

fn run_and_report(options: Options) -> u8 {
  outcome = run(options) catch e {
    message = match e {
      CannotStart(cannot) => cannot.message
      io.Error(error) => error.unquoted()
    }

    return io.report(2, "bulk-upload: {system.unquoted_line(message)}")
  }

  as_cleanup(() => io.write_stdout(outcome.text())) catch e {
    return io.report(3, "bulk-upload: the summary was lost: {e}")
  }

  if outcome.failed.any(failure => failure.is_in_doubt) { io.print_error(in_doubt_advice) }
  if outcome.failed.is_empty() { 0 } else { 1 }
}

// A wait may last hours, so Ctrl-C ends the run early, and still gets its summary.
fn main() -> u8 {
  options = cli.read<Options>("bulk-upload") catch e { return cli.report(e) }
  (exit_code, received) = sockets.until_signal([:int, :term], 5s, () => run_and_report(options))
  if received is some(signal) { Signals.exit_with_signal(signal) }
  exit_code
}
