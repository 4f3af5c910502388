// A damaged card, whose folders list names that then can't be looked up, or can't be listed in
// turn.
import system { At, FsError }

// Each key is an entry's own name. A fault in `listings` is for the folder that holds that entry.
pub data Damage { lookups: Map<Text, FsError> = Map(), listings: Map<Text, FsError> = Map() }

pub Damage is Fs {
  fn list(self, at: At) -> Fs.list {
    result = Fs.list(at)
    :ok(names) = result else return result
    error = names.filter_map(name => @listings.get(name)).first() else return result
    :failed(error)
  }

  forward begin,
    read,
    write,
    list_with_stat,
    stat_path,
    prefetch,
    mkdir,
    mkdir_above,
    rename,
    remove
}

pub Damage is FileInfo {
  fn stat(self, at: At, follow: Bool) -> FileInfo.stat {
    if @lookups.get(own_name(at)) is some(error) { return :failed(error) }
    FileInfo.stat(at, follow)
  }

  forward stat_of, id_of, open_parent, read_folder, read_names, read_link_in, disk_space
  forward get_attribute, read_attributes, check_access, has_writer_in, real_path_of, take_cause
  forward forget_causes, are_new_files_private
}

fn own_name(at: At) -> Text {
  :below(_, names) = at else return ""
  (first, last) = names.cut_last('/')
  system.decode_file_name(last else first)
}
