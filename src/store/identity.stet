// Finds a store's files in its folder, and tells whether they're still the ones that were loaded.
part of store

type Role = history | head | cut

table path_of(store: Path, role: Role) -> Path {
  _ | :history => "{store}/history"
  _ | :head    => "{store}/head"
  _ | :cut     => "{store}/cut"
}

// Where one of a store's files is in its folder, and how it stood, or none if it was missing.
data StoreFile { name: Text, stat: io.Stat? }

// An open store. Its files are reached through `folder`, so a command keeps to one store even if
// `path` comes to name another. `history` and `head` are as this run found them, or last left them.
data Store { path: Path, folder: io.Folder, history: StoreFile, head: StoreFile }

fn Store.new(path: Path, take folder: io.Folder) -> Store {
  (history, head) = (locate(path, folder, :history), locate(path, folder, :head))
  Store { path, folder, history, head }
}

// Fails if anyone else has replaced or changed either file. The lock only keeps out our own
// writers, and not a restore.
fn Store.confirm(self) {
  if locate(@path, @folder, :history) != @history or locate(@path, @folder, :head) != @head {
    fail Problem.changed
  }
}

// Records how a file stands after this run has written it, so that `confirm` doesn't take that
// write for a stranger's. Nothing is recorded of `cut`.
fn Store.record_write(edit self, name: Str, stat: io.Stat) {
  if name == @history.name { @history.stat = stat } else if name == @head.name { @head.stat = stat }
}

fn locate(path: Path, folder: io.Folder, role: Role) -> StoreFile {
  found = folder.stat(role.name)
  if found?.kind != :link { return StoreFile { name: role.name, stat: found } }
  name = follow(path, folder, role)
  StoreFile { name, stat: folder.stat(name) }
}

// Returns where a link leads in the folder, since an io.Folder follows none by itself.
fn follow(path: Path, folder: io.Folder, role: Role) -> Text {
  name = role.name
  target = io.real_path(path_of(path, role)) catch io.Error { reason: :missing, .. } {
    return system.decode_file_name(file_details.link_target_in(folder, name))
  }

  // That went by the path, so it's only right if the path still leads here.
  top = io.real_path(path)
  if not is_same_file(io.stat(path), folder.stat()) { fail folder.error(name, :changed) }
  target.strip_prefix("{top}/") else fail folder.error(name, :denied)
}

fn is_same_file(first: io.Stat?, second: io.Stat?) -> Bool {
  first is some(one) and second is some(other) and one.is_same_file(other)
}
