// Finds the files to send.
must only panic explicitly

import file_details
import io
import json { Json }
import system
import ./exclude { Patterns }

// The log's name, unless the user chooses another.
pub const log_name = ".upload-log.jsonl"

// A sparse file can be larger than a Size, which has to hold a form's other parts too.
type SendableSize = Int where 0 <= it <= 1 << 55

// A file as it was when the folder was listed. `name` is its path below the folder.
pub data File is Json { name: Text, size: Size, modified: system.FileTime }

pub fn File.matches(self, stat: io.Stat) -> Bool {
  stat.size == @size and stat.modified == @modified
}

// `unusable` has the name of each entry that can't be sent, and the reason. `unseen` has those of
// them that couldn't be looked up. `token_names` has the token file's names, which are neither
// files nor unusable. Nor are the `excluded` entries, which are only counted.
pub data Listing {
  files: List<File> = [],
  unusable: Map<Text, Text> = Map(),
  unseen: Set<Text> = Set(),
  token_names: Set<Text> = Set(),
  excluded: Size = 0,
}

// Returns the name of each file and each unusable entry, in order.
pub fn Listing.names(self) -> List<Text> {
  claim result.size == @files.size + @unusable.size
  claim every file in @files { result.has(file.name) }
  claim every name, _ in @unusable { result.has(name) }

  (@files.map(file => file.name) + @unusable.keys()).sorted()
}

// Lists the files in a folder and below it, in order of name. It leaves out this run's log, and
// those of other runs that have the usual name, and the token file. It enters no excluded folder.
pub fn list(
  folder: io.Folder,
  log: io.Stat?,
  token_file: Path? = none,
  patterns: Patterns = Patterns([]),
) -> Listing {
  claim if succeeds {
    every file in result.files { not patterns.cover(file.name) }
  }

  // The token file may be replaced during the walk, so it's looked at before and after.
  var listing = Listing {}, token_ids = identities(token_file)
  entries = listing.walk(folder, patterns)
  token_ids.append(identities(token_file))
  for entry in entries {
    if entry.stat.kind is :folder {
      if patterns.cover(entry.name) { listing.excluded += 1 }
      continue
    }

    if is_log(entry, log) { continue }

    if token_ids.has((entry.stat.device, entry.stat.inode)) {
      listing.token_names.add(entry.name)
    } else if patterns.cover(entry.name) {
      listing.excluded += 1
    } else if entry.stat.kind is not :file {
      listing.unusable[entry.name] = "it isn't a regular file"
    } else if SendableSize.of(entry.stat.size) is some(size) {
      listing.files.push(File { name: entry.name, size, modified: entry.stat.modified })
    } else {
      listing.unusable[entry.name] = "it's too large for a form"
    }
  }

  listing
}

// Returns the entries that can be looked up, in order of name, and counts each other name. The
// library's own walk won't do on a damaged card. It passes over what's said to be missing, and
// gives up a whole folder for any other failed lookup.
fn Listing.walk(edit self, folder: io.Folder, patterns: Patterns) -> List<io.Entry> {
  var entries = @entries_in(folder, "", patterns), at = 0
  while entries.get(at) is some(entry) {
    at += 1
    if entry.stat.kind is not :folder or patterns.cover(entry.name) { continue }
    below = @entries_in(folder.subfolder(entry.name), "{entry.name}/", patterns) catch e {
      if e.reason is :canceled { fail e }
      @unusable[entry.name] = "can't list the folder: {e.unquoted()}"
      continue
    }

    entries.append(below)
  }

  entries.sort_by(entry => entry.name[..])
  entries
}

// Does that for one folder, whose entries' names begin with `prefix`.
fn Listing.entries_in(
  edit self,
  folder: io.Folder,
  prefix: Str,
  patterns: Patterns,
) -> List<io.Entry> {
  var entries = List<io.Entry>()
  for own_name in folder.list_names() {
    name: Text = "{prefix}{own_name}"
    stat = look_up(folder, own_name) catch e {
      if patterns.cover(name) {
        @excluded += 1
      } else {
        @unusable[name] = "it can't be looked up: {e.unquoted()}"
        @unseen.add(name)
      }

      continue
    }

    entries.push(io.Entry { name, stat })
  }

  entries
}

fn look_up(folder: io.Folder, name: Str) -> io.Stat {
  folder.stat(name) else fail folder.error(name, :missing)
}

// Returns the device and the inode of what the path names, and of what it leads to if it's a link.
fn identities(path: Path?) -> List<(Int, Int)> {
  file = path else return []
  [false, true]
    .filter_map(follow => file_details.metadata(file, follow))
    .map(found => (found.device, found.inode))
}

fn is_log(entry: io.Entry, log: io.Stat?) -> Bool {
  entry.name == log_name
    or entry.name.ends_with("/{log_name}")
    or (log is some(stat) and stat.is_same_file(entry.stat))
}
