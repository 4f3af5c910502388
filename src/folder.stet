// Finds the files to send.
must only panic explicitly

import file_details
import io
import json { Json }
import system
import ./exclude { Patterns }

// The log's name, unless the user chooses another.
pub const log_name = ".upload-log.jsonl"

// A sparse file can be larger than a Size, which has to hold a form's other parts too.
type SendableSize = Int where 0 <= it <= 1 << 55

// A file as it was when the folder was listed. `name` is its path below the folder.
pub data File is Json { name: Text, size: Size, modified: system.FileTime }

pub fn File.matches(self, stat: io.Stat) -> Bool {
  stat.size == @size and stat.modified == @modified
}

// Why a name isn't sent, and whether it then counts as failed. If several names keep a request from
// being repeated, the user is told of the one whose cause comes first here.
pub table Cause | words: Str                  | is_failure: Bool {
  token_file    | "it's the token file"       | false
  excluded      | "it's excluded"             | false
  unseen        | "it can't be looked up"     | true
  unlisted      | "can't list the folder"     | true
  not_regular   | "it isn't a regular file"   | true
  too_large     | "it's too large for a form" | true
}

// No other name can go unsent without the run failing.
claim every cause: Cause { cause.is_failure or cause is :token_file | :excluded }

// `detail` is what the system said, if the cause is an error.
pub data Obstacle { cause: Cause, detail: Text? = none }

pub fn Obstacle.reason(self) -> Text {
  if @detail is some(detail) { "{@cause.words}: {detail}" } else { @cause.words }
}

// `obstacles` has each name that isn't one of the `files`, apart from the logs, the subfolders that
// were entered, and the `excluded` entries. Those are only counted, as there may be very many.
pub data Listing {
  files: List<File> = [],
  obstacles: Map<Text, Obstacle> = Map(),
  excluded: Size = 0,
  patterns: Patterns,
}

// Returns the name of each file, and each other name that counts as failed, in order.
pub fn Listing.names(self) -> List<Text> {
  claim result.size == @files.size + @obstacles.count((_, obstacle) => obstacle.cause.is_failure)
  claim every file in @files { result.has(file.name) }
  claim every name, obstacle in @obstacles {
    if obstacle.cause.is_failure { result.has(name) }
  }

  var names = @files.map(file => file.name)
  for name, obstacle in @obstacles {
    if obstacle.cause.is_failure { names.push(name) }
  }

  names.sorted()
}

// A request that an earlier run left open may have a name that this run mustn't even open. Returns
// that name, and why.
pub fn Listing.first_barred(self, files: [File]) -> (Text, Cause)? {
  claim if result is none {
    every file in files {
      not @patterns.cover(file.name)
        and @obstacles.get(file.name)?.cause is not some(:token_file | :unseen)
    }
  }

  barred = files.filter_map(file => @bar_on(file.name).map(cause => (copy file.name, cause)))
  barred.min_by(((_, cause)) => Int(cause))
}

// Nothing is known of an unseen name, not even whether it's the token file. Excluded names aren't
// kept, and those in an excluded folder weren't even listed, so the patterns are asked.
fn Listing.bar_on(self, name: Str) -> Cause? {
  cause = @obstacles.get(name)?.cause
  if cause is some(:token_file | :unseen) { return cause }
  if @patterns.cover(name) { :excluded } else { none }
}

// Lists the files in a folder and below it, in order of name. It leaves out this run's log, and
// those of other runs that have the usual name, and the token file. It enters no excluded folder.
pub fn list(
  folder: io.Folder,
  log: io.Stat?,
  token_file: Path? = none,
  patterns: Patterns = Patterns([]),
) -> Listing {
  claim if succeeds {
    result.patterns == patterns and every file in result.files { not patterns.cover(file.name) }
  }

  // The token file may be replaced during the walk, so it's looked at before and after.
  var token_ids = identities(token_file)
  entries = walk(folder, patterns)
  token_ids.append(identities(token_file))

  var listing = Listing { patterns }
  for entry in entries {
    match entry.fate(log, token_ids) {
      :sent(file) => listing.files.push(file)
      :held_back(obstacle) => listing.obstacles[entry.name] = obstacle
      :excluded => listing.excluded += 1
      :ignored => {}
    }
  }

  listing.files.sort_by(file => file.name[..])
  listing
}

// A name that a folder lists, and what the walk found under it.
data Entry { name: Text, is_excluded: Bool, found: Found }
type Found = stat(io.Stat) | error(Obstacle)
type Fate = sent(File) | held_back(Obstacle) | excluded | ignored

// The logs and the token file are in no count, even if they're excluded. Nothing else that's
// excluded fails.
fn Entry.fate(self, log: io.Stat?, token_ids: [(Int, Int)]) -> Fate {
  claim if result is :sent(file) { file.name == @name and not @is_excluded }

  if @found is :stat(stat) and stat.kind is not :folder {
    if is_log(@name, stat, log) { return :ignored }
    if token_ids.has((stat.device, stat.inode)) { return held_back(:token_file) }
  }

  if @is_excluded { return :excluded }
  match @found {
    :error(obstacle) => :held_back(obstacle)
    :stat(stat) if stat.kind is :folder => :ignored
    :stat(stat) if stat.kind is not :file => held_back(:not_regular)
    :stat(stat) => {
      size = SendableSize.of(stat.size) else return held_back(:too_large)
      :sent(File { name: @name, size, modified: stat.modified })
    }
  }
}

fn held_back(cause: Cause) -> Fate { :held_back(Obstacle { cause }) }

spec fn are_matched(entries: [Entry], patterns: Patterns) -> Bool {
  every entry in entries { entry.is_excluded == patterns.cover(entry.name) }
}

// Returns an entry for each name in the folder, or in one below it that isn't excluded. The
// library's own walk won't do on a damaged card. It passes over what's said to be missing, and
// gives up a whole folder for any other failed lookup.
fn walk(folder: io.Folder, patterns: Patterns) -> List<Entry> {
  claim if succeeds { are_matched(result, patterns) }

  var entries = entries_in(folder, "", patterns), next = 0
  while entries.get(next) is some(entry) {
    at = next
    next += 1
    :stat(stat) = entry.found else continue
    if stat.kind is not :folder or entry.is_excluded { continue }
    below = entries_in(folder.subfolder(entry.name), "{entry.name}/", patterns) catch e {
      if e.reason is :canceled { fail e }
      entries[at].found = :error(Obstacle { cause: :unlisted, detail: e.unquoted() })
      continue
    }

    entries.append(below)
  }

  entries
}

// Does that for one folder, whose entries' names begin with `prefix`.
fn entries_in(folder: io.Folder, prefix: Str, patterns: Patterns) -> List<Entry> {
  claim if succeeds { are_matched(result, patterns) }

  var entries = List<Entry>()
  for own_name in folder.list_names() {
    name: Text = "{prefix}{own_name}"
    is_excluded = patterns.cover(name)
    found = Found.stat(look_up(folder, own_name)) catch e {
      :error(Obstacle { cause: :unseen, detail: e.unquoted() })
    }

    entries.push(Entry { name, is_excluded, found })
  }

  entries
}

fn look_up(folder: io.Folder, name: Str) -> io.Stat {
  folder.stat(name) else fail folder.error(name, :missing)
}

// Returns the device and the inode of what the path names, and of what it leads to if it's a link.
fn identities(path: Path?) -> List<(Int, Int)> {
  file = path else return []
  [false, true]
    .filter_map(follow => file_details.metadata(file, follow))
    .map(found => (found.device, found.inode))
}

fn is_log(name: Str, stat: io.Stat, log: io.Stat?) -> Bool {
  name == log_name
    or name.ends_with("/{log_name}")
    or (log is some(own_log) and own_log.is_same_file(stat))
}
