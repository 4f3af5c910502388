// Keeps the server's waits in the log, so that a rerun keeps to them, and tells the user of them.
import io
import printf
import ./journal { Journal }
import ./ledger { Ledger, Wait }
import ./reply { Reply }
import ./server { Pace, Server }

// Whether all of a reply's wait is in the log. Under `after`, it starts no sooner than the reply.
pub spec fn is_logged(answer: Reply) -> Bool {
  answer.wait is none
    or any Journal.add(_, record) returned _ {
      record is :wait(logged)
        and answer.wait is some(wait)
        and Duration.from_seconds(logged.seconds) >= wait
        and Clock.now returned logged.from
    }
}

spec fn has_same_requests(ledger: Ledger, earlier: Ledger) -> Bool {
  identical(ledger.open, earlier.open) and identical(ledger.unread, earlier.unread)
}

// Sends nothing for what's left of the wait that an earlier run logged. Returns how long that is.
pub fn resume(edit server: Server, journal: Journal) -> Duration {
  claim any Pace.pause(duration) returned _ {
    any Clock.now returned now { duration == journal.ledger.wait_left(now) }
  }

  wait = journal.ledger.wait_left(Clock.now())
  server.pause(wait)
  wait
}

// The server's module has already paused. This makes the next run wait too, if this one is killed.
pub fn note_reply(edit journal: Journal, answer: Reply) {
  claim has_same_requests(journal.ledger, old journal.ledger)

  wait = answer.wait else return
  log(edit journal, wait, Clock.now())
  tell(wait, "the server ({answer.reason})")
}

// With no request left, the next run has to wait, though this one may have nothing more to send.
pub fn note_spent_requests(edit journal: Journal, server: Server) {
  claim has_same_requests(journal.ledger, old journal.ledger)

  // The log's wait covers the tally's, and is no shorter than it was.
  claim if succeeds {
    any Clock.now returned now {
      journal.ledger.wait_left(now) >= (old journal.ledger).wait_left(now)
        and any Clock.monotonic returned moment {
          journal.ledger.wait_left(now) >= server.tally.wait_left(moment)
        }
    }
  }

  wait = server.tally.wait_left(Clock.monotonic())
  now = Clock.now()
  if wait > journal.ledger.wait_left(now) { log(edit journal, wait, now) }
}

fn log(edit journal: Journal, wait: Duration, from: Moment) {
  claim has_same_requests(journal.ledger, old journal.ledger)

  journal.add(:wait(Wait { from, seconds: wait.micros().ceil_div(1_000_000) }))
}

pub fn tell(wait: Duration, what: Str) {
  if wait <= 0s { return }
  io.print_error(printf.replace_control_chars("waiting {wait.round_up(1s)} for {what}"))
}
