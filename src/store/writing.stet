// The steps by which a store's files are written.
part of store

spec fn is_at(store: Store, file: io.File, target: StoreFile) -> Bool {
  if store.folder.name_of(target.name) returns name { file.name == name }
}

spec fn is_history(file: io.File) -> Bool {
  any Store.new(_, _) returned store { is_at(store, file, store.history) }
}

// Whether this run has read the history's bytes from `start` to `end`, added just those to `cut`,
// with a newline if they lack one, and synced them.
spec fn has_kept(store: Store, loaded: io.File, start: Size, end: Size) -> Bool {
  any io.File.read_exact(file, at, count) returned some(tail) {
    file.name == loaded.name
      and at == start
      and at + count == end
      and any locate(_, _, role) returned target {
        role == :cut and any io.Appender.sync(cut) returned _ {
          is_at(store, cut.file, target)
            and cut.added == tail + if tail.last() == '\n' { [] } else { ['\n'] }
        }
      }
  }
}

// Moves whatever the history has from `start` on to the end of `cut`.
fn move_to_cut(edit store: Store, loaded: io.File, start: Size, on_moved: fn(Size)) {
  // Whatever is cut off is already safe in `cut`, and there's no other way to lose it.
  claim before cut_back(writer, file, size) {
    any io.File.size(measured) returned end {
      measured.name == file.name and has_kept(writer, file, size, end)
    }
  }

  claim never uses files except [
    files.read,
    io.Folder.create_new,
    Store.open_to_add,
    io.Appender.add,
    io.Appender.sync,
    cut_back,
  ]

  end = loaded.size()
  store.confirm()
  if end <= start { return }
  keep(edit store, loaded, start, end)
  on_moved(end - start)
  cut_back(edit store, loaded, start)
}

// Adds the loaded history's bytes from `start` to `end` to the end of `cut`, durably.
fn keep(edit store: Store, loaded: io.File, start: Size, end: Size) {
  claim if succeeds { has_kept(old store, loaded, start, end) }

  var tail = loaded.read_exact(start, end - start) else fail loaded.error(:changed)
  if tail.last() != '\n' { tail.push('\n') }

  // A link to one of the store's other files would keep nothing.
  target = locate(store.path, store.folder, :cut)
  if is_same_file(target.stat, store.history.stat) or is_same_file(target.stat, store.head.stat) {
    fail Problem.linked_cut
  }

  // It gets the history's permissions, so that the same people can read it and add to it.
  if target.stat is none {
    _ = store.folder.create_new(target.name, replacing: store.history.name)
  }

  var cut = store.open_to_add(target.name)
  cut.add(tail)
  cut.sync()
}

// Replaces the history with a copy of its first bytes. The loaded file itself is never cut. Even if
// it has no other name now, a store that it was shared with may still have a reader in it, or get
// it back in a power cut.
fn cut_back(edit store: Store, loaded: io.File, size: Size) {
  claim never uses files except [files.read, Store.save]
  claim before Store.save(_, name, bytes) {
    name == (old store).history.name
      and last io.File.read_exact(at: 0, size: size) returned some(read)
      and bytes == read
  }

  store.save(store.history.name, loaded.read_exact(0, size) else fail Problem.changed)
}

// Adds the commits that `head` doesn't cover yet to the store's history, and saves a head that
// does. Fails if anyone else has written to either file.
fn save_commits(edit store: Store, head: Head, history: History) {
  claim never uses files except [
    files.read,
    Store.open_to_add,
    io.Appender.add,
    io.Appender.sync,
    save_head,
  ]

  // The file stays open and locked until the head is saved.
  var appender = store.open_to_add(store.history.name)
  store.confirm()
  if appender.size != head.bytes { fail Problem.changed }
  bytes = append(edit appender, head, history)

  // Our own write would hide one that came just before it, but for the size.
  written = appender.file.stat()
  if written.size != bytes { fail Problem.changed }
  store.record_write(store.history.name, written)
  save_head(edit store, Head { commits: history.size(), bytes })
}

// Writes the commits that `head` doesn't cover yet, and returns the file's new size.
fn append(edit appender: io.Appender, head: Head, history: History) -> Size {
  // The lines go just where the head ends, nothing cuts them off, and the sync comes last.
  proved require appender.size == head.bytes
  claim io.Appender.cut_to never called
  claim before io.Appender.add(_, _) { io.Appender.sync never called }
  claim before io.Appender.sync(_) { io.Appender.add returned _ }
  claim if succeeds { io.Appender.sync returned _ }

  appender.add(commit_lines(history, head.commits))
  appender.sync()
  appender.size
}

fn save_head(edit store: Store, head: Head) {
  claim never uses files except [files.read, Store.save]
  claim if succeeds { Store.save(name: store.head.name) returned _ }
  claim before Store.save(_, name, _) { name == (old store).head.name }

  store.save(store.head.name, head_line(head))

  // A file that was put in during the rename may have undone this.
  store.confirm()
}

// Gives the name a new file with these bytes, atomically and durably.
fn Store.save(edit self, name: Str, bytes: [u8]) {
  claim if succeeds { file_changes.PendingFile.commit returned _ }
  claim before file_changes.PendingFile.commit_unsynced(_) {
    system.OpenFile.write_at(at: 0, data: bytes) returned _
      and system.Disk.sync(whole: true) returned :done
      and Store.confirm returned _
  }

  claim never uses files except [
    files.read,
    file_changes.with_uncommitted_file_in,
    file_changes.PendingFile.commit_unsynced,
    file_changes.PendingFile.commit,
    system.OpenFile.write_at,
    system.Disk.sync,
  ]

  options = file_changes.SaveOptions { mode: 0o666 }
  written = file_changes.with_uncommitted_file_in(@folder, name, options, draft => {
    saved = write_draft(draft.file, bytes) catch reason { fail @folder.error(name, reason) }

    // Nothing slow comes between this look and the rename. Only then is the name synced.
    @confirm()
    draft.commit_unsynced()
    draft.commit()
    saved
  })

  @record_write(name, written)
}

// Opens one of the store's files to add to it. If the file has other names, as after `cp -al`, its
// name here first goes to a copy, so that no other store sees what's then written.
fn Store.open_to_add(edit self, name: Str) -> io.Appender {
  claim never uses files except [files.read, Store.save, io.Folder.open_appender]

  // No file is written in place until it's this store's alone.
  claim before io.Folder.open_appender(_, opened, _, _, _, _) {
    opened == name
      and last file_details.metadata_in(path: name) returned found
      and ((found?.links else 0) <= 1 or Store.save(name: name) returned _)
  }

  claim before Store.save(_, saved, bytes) {
    saved == name and last io.Folder.read(path: name) returned read and bytes == read
  }

  links = file_details.metadata_in(@folder, name)?.links else 0
  if links > 1 { @save(name, @folder.read(name)) }
  @folder.open_appender(name)
}

fn write_draft(file: system.OpenFile, bytes: [u8]) -> io.Stat {
  file.write_at(0, bytes)
  if system.Disk.sync(file, whole: true) is :failed(reason) { fail reason }
  match system.Disk.stat_file(file) {
    :ok(stat) => stat
    :failed(reason) => fail reason
  }
}
