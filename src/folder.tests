import file_details
import system { FakeDisk }

with Fs, Disk, FileInfo, FileControl = FakeDisk.new()

fn listed(log: io.Stat? = none) -> Listing { list(io.Folder.open_to_read("scans"), log) }

test "files are listed at any depth, in order, with hidden and empty ones" {
  for name in ["b", "a/z", ".hidden", "a/deep/y"] { Fs.files["scans/{name}"] = [] }
  Fs.files["scans/b"] = "four".bytes
  expect listed().files.map(file => "{file.name} {file.size}")
    == [".hidden 0", "a/deep/y 0", "a/z 0", "b 4"]
}

test "logs are left out" {
  for name in ["a", log_name, "old/{log_name}", "my.log"] { Fs.files["scans/{name}"] = [] }
  expect listed(io.stat("scans/my.log")).files.map(file => file.name) == ["a"]
}

test "a link isn't followed, and a folder that can't be read isn't passed over in silence" {
  for name in ["secret", "scans/a", "scans/locked/b"] { Fs.files[name] = [] }
  file_details.make_symlink("../secret", "scans/link")
  file_details.chmod("scans/locked", 0)

  listing = listed()
  expect listing.files.map(file => file.name) == ["a"]
  expect listing.unusable.keys() == ["locked", "link"]
}

test "a token file is left out under each of its names, and so is a link that's given for it" {
  for name in ["a", "keys/token", "token"] { Fs.files["scans/{name}"] = [] }
  file_details.make_hard_link("scans/keys/token", "scans/copy")
  file_details.make_symlink("keys/token", "scans/link")

  listing = list(io.Folder.open_to_read("scans"), none, "scans/link")
  expect listing.names() == ["a", "token"]
  expect listing.token_names == Set.of(["copy", "keys/token", "link"])
}

fn listed_without(patterns: List<Text>, log: io.Stat? = none, token_file: Path? = none) -> Listing {
  list(io.Folder.open_to_read("scans"), log, token_file, Patterns(patterns))
}

test "an excluded link or folder counts as one, even if it's empty or can't be read" {
  for name in ["a", "box/b", "box/x.full/c", "box/x.full/x.d", "x.locked/e"] {
    Fs.files["scans/{name}"] = []
  }

  io.make_folders("scans/x.empty")
  file_details.make_symlink("a", "scans/x.link")
  file_details.chmod("scans/x.locked", 0)

  listing = listed_without(["x.*", "*.link"])
  expect listing.names() == ["a", "box/b"] and listing.excluded == 4
}

test "the logs and the token file aren't counted as excluded" {
  for name in ["a", log_name, "my.log", "token"] { Fs.files["scans/{name}"] = [] }
  listing = listed_without(["*"], io.stat("scans/my.log"), "scans/token")
  expect listing.names().is_empty() and listing.excluded == 1
}
