// A damaged card, whose folders list names that then can't be looked up, or can't be listed in turn.
import system { At, FsError }

// Each fault is for every entry whose own name is the key.
pub data Damage { lookups: Map<Text, FsError> = Map(), listings: Map<Text, FsError> = Map() }

pub Damage is Fs {
  fn stat_path(self, at: At) -> Fs.stat_path {
    if @lookups.get(own_name(at)) is some(error) { return :failed(error) }
    Fs.stat_path(at)
  }

  fn list(self, at: At) -> Fs.list {
    if @listings.get(own_name(at)) is some(error) { return :failed(error) }
    Fs.list(at)
  }

  // As the real one does, this leaves out what's missing, and fails for any other fault.
  fn list_with_stat(self, at: At) -> Fs.list_with_stat {
    if @listings.get(own_name(at)) is some(error) { return :failed(error) }
    result = Fs.list_with_stat(at)
    :ok(entries) = result else return result
    for entry in entries {
      if @lookups.get(entry.name) is some(error) and error is not :missing { return :failed(error) }
    }

    :ok(entries.filter(entry => not @lookups.has(entry.name)))
  }

  forward begin, read, write, prefetch, mkdir, mkdir_above, rename, remove
}

fn own_name(at: At) -> Text {
  :below(_, names) = at else return ""
  (first, last) = names.cut_last('/')
  system.decode_file_name(last else first)
}
