// Compares the files that the log has as accepted with what's in the folder now.
import io
import tasks
import ./folder { File }
import ./form
import ./ledger { Accepted }

// `failed` has the reason for each accepted file that isn't known to be as it was sent.
pub data Findings { unchanged: Set<Text>, failed: Map<Text, Text> }

pub fn find(folder: io.Folder, files: [File], accepted: Map<Text, Accepted>) -> Findings {
  claim every name in result.unchanged {
    any is_as_accepted(_, file, logged) returned true {
      file.name == name and accepted.get(name) == logged
    }
  }

  var unchanged = Set<Text>(), failed = Map<Text, Text>()
  for file in files {
    logged = accepted.get(file.name) else continue
    is_same = is_as_accepted(folder, file, logged) catch unreadable {
      failed[file.name] = if tasks.is_canceled() { "interrupted" } else { unreadable.reason }
      continue
    }

    if is_same {
      unchanged.add(file.name)
    } else {
      failed[file.name] = "it has changed since it was accepted"
    }
  }

  Findings { unchanged, failed }
}

// A file with the logged size and time is trusted unread.
fn is_as_accepted(folder: io.Folder, file: File, accepted: Accepted) -> Bool {
  claim if file == accepted.file { succeeds and result and form.digest_of never called }
  claim if succeeds and result and file != accepted.file {
    accepted.digest is some(digest) and form.digest_of(_, file) returned digest
  }

  if file == accepted.file { return true }
  digest = accepted.digest else return false
  file.size == accepted.file.size and form.digest_of(folder, file) == digest
}
