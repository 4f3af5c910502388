import file_details
import system { FakeDisk, FsError }
import ./damage { Damage }

with Fs, Disk, FileInfo, FileControl = FakeDisk.new()

fn listed(log: io.Stat? = none) -> Listing { list(io.Folder.open_to_read("scans"), log) }

fn Listing.names_with(self, cause: Cause) -> List<Text> {
  @obstacles.keys().filter(name => @obstacles[name].cause == cause).sorted()
}

test "files are listed at any depth, in order, with hidden and empty ones" {
  for name in ["b", "a/z", ".hidden", "a/deep/y"] { Fs.files["scans/{name}"] = [] }
  Fs.files["scans/b"] = "four".bytes
  expect listed().files.map(file => "{file.name} {file.size}")
    == [".hidden 0", "a/deep/y 0", "a/z 0", "b 4"]
}

test "logs are left out" {
  for name in ["a", log_name, "old/{log_name}", "my.log"] { Fs.files["scans/{name}"] = [] }
  expect listed(io.stat("scans/my.log")).files.map(file => file.name) == ["a"]
}

test "a link isn't followed, and a folder that can't be read isn't passed over in silence" {
  for name in ["secret", "scans/a", "scans/locked/b"] { Fs.files[name] = [] }
  file_details.make_symlink("../secret", "scans/link")
  file_details.chmod("scans/locked", 0)

  listing = listed()
  expect listing.files.map(file => file.name) == ["a"]
  expect listing.names_with(:unlisted) == ["locked"]
    and listing.names_with(:not_regular) == ["link"]
  expect listing.obstacles.size == 2
}

test "a token file is left out under each of its names, and so is a link that's given for it" {
  for name in ["a", "keys/token", "token"] { Fs.files["scans/{name}"] = [] }
  file_details.make_hard_link("scans/keys/token", "scans/copy")
  file_details.make_symlink("keys/token", "scans/link")

  listing = list(io.Folder.open_to_read("scans"), none, "scans/link")
  expect listing.names() == ["a", "token"]
  expect listing.names_with(:token_file) == ["copy", "keys/token", "link"]
}

fn listed_without(patterns: List<Text>, log: io.Stat? = none, token_file: Path? = none) -> Listing {
  list(io.Folder.open_to_read("scans"), log, token_file, Patterns(patterns))
}

test "an excluded link or folder counts as one, even if it's empty or can't be read" {
  for name in ["a", "box/b", "box/x.full/c", "box/x.full/x.d", "x.locked/e"] {
    Fs.files["scans/{name}"] = []
  }

  io.make_folders("scans/x.empty")
  file_details.make_symlink("a", "scans/x.link")
  file_details.chmod("scans/x.locked", 0)

  listing = listed_without(["x.*", "*.link"])
  expect listing.names() == ["a", "box/b"] and listing.excluded == 4
}

test "the logs and the token file aren't counted as excluded" {
  for name in ["a", log_name, "my.log", "token"] { Fs.files["scans/{name}"] = [] }
  listing = listed_without(["*"], io.stat("scans/my.log"), "scans/token")
  expect listing.names().is_empty() and listing.excluded == 1
}

// Each entry of a card, in order of name, and the folder that it's in.
table Place | path: Str    | is_folder: Bool | parent: Str {
  first     | "a"          | false           | ""
  box       | "box"        | true            | ""
  beside    | "box.b"      | false           | ""
  inner     | "box/c"      | false           | "box"
  deep      | "box/deep"   | true            | "box"
  deepest   | "box/deep/d" | false           | "box/deep"
  last      | "z"          | false           | ""
}

fn Place.own_name(self) -> Str { @path.split('/').last() else panic("a path has a name") }

// No disk says that the run was canceled.
type Fault = FsError where it is not :canceled
type Faults = List<(Place, Fault)> where it.size <= 3
type Places = List<Place> where it.size <= 2

test "whatever a damaged card answers, each name that it lists counts once" (
  lookups: Faults,
  listings: Faults,
  excluded: Places,
) {
  for place in Place.all {
    if not place.is_folder { Fs.files["scans/{place.path}"] = [] }
  }

  var damage = Damage {}
  for (place, fault) in lookups { damage.lookups[place.own_name()] = fault }
  for (place, fault) in listings {
    inside = Place.all.first_where(other => other.parent == place.path) else continue
    damage.listings[inside.own_name()] = fault
  }

  listing = with Fs, FileInfo = damage {
    listed_without(excluded.map(place => "{place.own_name()}"))
  }

  var entered: List<Text> = [""], files = List<Text>(), failed = 0, left_out = 0
  for place in Place.all {
    if not entered.has(place.parent) { continue }
    reason = listing.obstacles.get(place.path)?.reason() else ""
    if excluded.has(place) {
      left_out += 1
    } else if damage.lookups.has(place.own_name()) {
      expect reason.starts_with("it can't be looked up")
      failed += 1
    } else if not place.is_folder {
      files.push(place.path)
    } else if listings.any(fault => fault.0 == place) {
      expect reason.starts_with("can't list the folder")
      failed += 1
    } else {
      entered.push(place.path)
    }
  }

  expect listing.files.map(file => file.name) == files
  expect listing.names().size == files.size + failed
  expect listing.excluded == left_out
}
