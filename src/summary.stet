// What became of each file. It's read off the ledger, so it can't disagree with the log.
import printf
import ./ledger { Ledger }

// A file in doubt is in a request whose outcome the server never gave.
pub data Failure { name: Text, reason: Text, is_in_doubt: Bool }

// `excluded` is none if the run had no patterns.
pub data Summary {
  sent: Size = 0,
  skipped: Size = 0,
  failed: List<Failure> = [],
  excluded: Size? = none,
}

// `earlier` has the files that had been accepted when the run began, and `unchanged` those of them
// that were found to be as they were sent.
pub fn of(
  names: [Text],
  earlier: Set<Text>,
  unchanged: Set<Text>,
  ledger: Ledger,
  reason_for: fn(Str) -> Text,
) -> Summary {
  claim result.sent + result.skipped + result.failed.size == names.size
  claim result.sent == names.count(name => ledger.accepted.has(name) and not earlier.has(name))
  claim result.failed.map(failure => failure.name) == names.filter(name => {
    not ledger.accepted.has(name) or (earlier.has(name) and not unchanged.has(name))
  })

  // A file that may have arrived is never reported as if it hadn't.
  claim every failure in result.failed { failure.is_in_doubt == ledger.is_in_doubt(failure.name) }

  var summary = Summary {}
  for name in names {
    if not ledger.accepted.has(name) or (earlier.has(name) and not unchanged.has(name)) {
      is_in_doubt = ledger.is_in_doubt(name)
      summary.failed.push(Failure { name, reason: reason_for(name), is_in_doubt })
    } else if earlier.has(name) {
      summary.skipped += 1
    } else {
      summary.sent += 1
    }
  }

  summary
}

// Names and reasons come from other people, so they're kept from forging a line.
pub fn Summary.text(self) -> Text {
  var text = ""
  for failure in @failed {
    doubt = if failure.is_in_doubt { " (it may have arrived)" } else { "" }
    text.add(printf.replace_control_chars("failed {failure.name}: {failure.reason}{doubt}"))
    text.add("\n")
  }

  text.add("{@sent} sent, {@skipped} skipped, {@failed.size} failed")
  if @excluded is some(count) { text.add(", {count} excluded") }
  text + "\n"
}
