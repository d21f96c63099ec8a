// Keeps a history in a folder, in these files:
//
// - `history` has a line for each commit.
// - `head` says how much of that file is committed. Replacing it is what commits a batch, so
//   any flaw before that point is damage. What's past it may be an unfinished write, or commits
//   that are newer than a restored head.
// - `cut` gets whatever a writer finds past that point. It's for the owner, and is never read.
//
// Each line of `history` and `head` is a checksum, a space and some JSON. Writers take turns.
// Readers take no lock, since a file's bytes never change: it's added to, or else replaced.
import crc
import file_changes
import file_details
import io
import json { Json }
import system
import ./history { History, extends }
import ./transaction { Record }

data Head { commits: Size, bytes: Size }
Head is Json { is_saved = true }

pub type Problem = not_a_store | bad_head | bad_commit(number: Int) | linked_cut | changed

pub data NoSuchCommit { number: Int, last: Size }

type Part = history | head | cut

table path_of(store: Path, part: Part) -> Path {
  _ | :history => "{store}/history"
  _ | :head    => "{store}/head"
  _ | :cut     => "{store}/cut"
}

// Where one of a store's files is in its folder, and how it stood, or none if it was missing.
data Place { name: Text, stat: io.Stat? }

// An open store. Its files are reached through `folder`, so a command keeps to one store even if
// `path` comes to name another. `history` and `head` are as this run found them, or last left them.
data Store { path: Path, folder: io.Folder, history: Place, head: Place }

fn Store.new(path: Path, take folder: io.Folder) -> Store {
  (history, head) = (locate(path, folder, :history), locate(path, folder, :head))
  Store { path, folder, history, head }
}

// Fails if anyone else has replaced or changed either file. The lock only keeps out our own
// writers, and not a restore.
fn Store.confirm(self) {
  if locate(@path, @folder, :history) != @history or locate(@path, @folder, :head) != @head {
    fail Problem.changed
  }
}

// Gives the name a new file with these bytes, atomically and durably, and returns how it stands.
fn Store.save(self, name: Str, bytes: [u8]) -> io.Stat {
  claim if succeeds { file_changes.PendingFile.commit returned _ }
  claim before file_changes.PendingFile.commit_unsynced(_) {
    system.OpenFile.write_at(at: 0, data: bytes) returned _
      and system.Disk.sync(whole: true) returned :done
      and Store.confirm returned _
  }

  claim never uses files except [
    files.read,
    file_changes.with_uncommitted_file_in,
    file_changes.PendingFile.commit_unsynced,
    file_changes.PendingFile.commit,
    system.OpenFile.write_at,
    system.Disk.sync,
  ]

  options = file_changes.SaveOptions { mode: 0o666 }
  file_changes.with_uncommitted_file_in(@folder, name, options, draft => {
    saved = write_draft(draft.file, bytes) catch reason { fail @folder.error(name, reason) }

    // Nothing slow comes between this look and the rename. Only then is the name synced.
    @confirm()
    draft.commit_unsynced()
    draft.commit()
    saved
  })
}

// If the file has other names, as after `cp -al`, this gives its name here to a copy, so that no
// other store sees what's then written. Returns how the file stands.
fn Store.unshare(self, place: Place) -> io.Stat? {
  claim if succeeds {
    last file_details.metadata_in(path: place.name) returned found
      and ((found?.links else 0) <= 1 or Store.save(name: place.name) returned _)
  }

  claim before Store.save(_, name, bytes) {
    name == place.name and last io.Folder.read(path: name) returned read and bytes == read
  }

  links = file_details.metadata_in(@folder, place.name)?.links else 0
  if links > 1 { @save(place.name, @folder.read(place.name)) } else { place.stat }
}

fn write_draft(file: system.OpenFile, bytes: [u8]) -> io.Stat {
  file.write_at(0, bytes)
  if system.Disk.sync(file, whole: true) is :failed(reason) { fail reason }
  match system.Disk.stat_file(file) {
    :ok(stat) => stat
    :failed(reason) => fail reason
  }
}

fn locate(path: Path, folder: io.Folder, part: Part) -> Place {
  found = folder.stat(part.name)
  if found?.kind != :link { return Place { name: part.name, stat: found } }
  name = follow(path, folder, part)
  Place { name, stat: folder.stat(name) }
}

// Returns where a link leads in the folder, since an io.Folder follows none by itself.
fn follow(path: Path, folder: io.Folder, part: Part) -> Text {
  name = part.name
  target = io.real_path(path_of(path, part)) catch io.Error { reason: :missing, .. } {
    return system.decode_file_name(file_details.link_target_in(folder, name))
  }

  // That went by the path, so it's only right if the path still leads here.
  top = io.real_path(path)
  if not is_same_file(io.stat(path), folder.stat()) { fail folder.error(name, :changed) }
  target.strip_prefix("{top}/") else fail folder.error(name, :denied)
}

fn is_same_file(first: io.Stat?, second: io.Stat?) -> Bool {
  first is some(one) and second is some(other) and one.is_same_file(other)
}

// Whether this run has taken the lock that keeps out every other writer of the store.
spec fn has_turn(store: io.Folder) -> Bool {
  any io.Folder.lock(folder, _, shared) returned _ { folder.name == store.name and not shared }
}

spec fn is_at(store: Store, file: io.File, place: Place) -> Bool {
  if store.folder.name_of(place.name) returns name { file.name == name }
}

spec fn is_history(log: io.File) -> Bool {
  any Store.new(_, _) returned store { is_at(store, log, store.history) }
}

// Whether this run has read the log's bytes from `start` to `end`, added just those to `cut`, with
// a newline if they lack one, and synced them.
spec fn has_kept(store: Store, log: io.File, start: Size, end: Size) -> Bool {
  any io.File.read_exact(file, at, count) returned some(tail) {
    file.name == log.name
      and at == start
      and at + count == end
      and any locate(_, _, part) returned place {
        part == :cut and any io.Appender.sync(cut) returned _ {
          is_at(store, cut.file, place)
            and cut.added == tail + if tail.last() == '\n' { [] } else { ['\n'] }
        }
      }
  }
}

// Makes an empty store, unless the folder already has one.
pub fn create(path: Path) {
  claim before Store.save(_, _, _) { read_head failed Problem.not_a_store }

  // Whatever has become of the head, a history with anything in it is never started afresh.
  claim before Store.save(_, _, _) {
    any Store.new(_, _) returned found { (found.history.stat?.size else 0) <= 0 }
  }

  claim before Store.new(_, folder) { has_turn(folder) }
  claim io.Folder.open_or_create.calls.size <= 1
  claim never uses files except [
    files.read,
    io.Folder.open_or_create,
    io.Folder.lock,
    io.Folder.sync,
    Store.save,
  ]

  folder = io.Folder.open_or_create(path)
  _lock = folder.lock()
  var store = Store(path, folder)
  _ = read_head(store) catch Problem.not_a_store {
    store.history.stat = store.save(store.history.name, [])
    return save_head(edit store, Head { commits: 0, bytes: 0 })
  }
}

// Returns the history as it was just after commit `at`, or all of it.
pub fn load(path: Path, at: Size? = none) -> History {
  claim never uses files except [files.read, io.Folder.sync]
  claim if succeeds {
    last read_head returned head and result.commits.size == (at else head.commits)
  }

  folder = io.Folder.open_to_read(path) catch io.Error { reason: :missing, .. } {
    fail Problem.not_a_store
  }

  store = Store(path, folder)
  head = read_head(store)
  count = at else head.commits
  if count > head.commits { fail NoSuchCommit { number: count, last: head.commits } }
  replay(store.folder.open(store.history.name), head, count)
}

// Lets `change` add commits to the history, and saves them all, or none if it fails. If it moves
// bytes to `cut`, it sets `moved` to their number, even if it goes on to fail.
pub fn update<T: Owned, E>(
  path: Path,
  edit moved: Size,
  change: fn(edit History) -> T fails E,
) -> T {
  // A head never covers bytes that a power cut could lose, and success means that it's saved.
  claim before save_head(_, _) { append returned _ }
  claim before append(log, _, _) { is_history(log.file) }
  claim before io.Appender.add(_, _) { append never returned _ }
  claim if succeeds { save_head returned _ }

  // Only what no head covers is ever cut off, and never the new lines or any of `cut`.
  claim before cut_back(_, log, size) {
    is_history(log)
      and last read_head returned found
      and size == found.bytes
      and append never called
  }

  // Whatever is cut off is already safe in `cut`, and a writer has no other way to lose it.
  claim never uses Store.save except [Store.unshare, cut_back, save_head]
  claim before cut_back(store, log, size) {
    any io.File.size(file) returned end {
      file.name == log.name and has_kept(store, log, size, end)
    }
  }

  // Nothing is written by its path, which may have come to name another store.
  claim io.Folder.open_to_edit.calls.size <= 1
  claim never uses files except [
    files.read,
    io.Folder.open_to_edit,
    io.Folder.lock,
    io.Folder.sync,
    io.Folder.create_new,
    io.Folder.open_appender,
    io.Appender.add,
    io.Appender.sync,
    Store.save,
  ]

  // No file is written in place until it's this store's alone.
  claim before io.Folder.open_appender(_, name, _, _, _, _) {
    any Store.unshare(_, place) returned _ { place.name == name }
  }

  // A writer waits for its turn before it looks at the store.
  claim before Store.new(_, folder) { has_turn(folder) }

  // What's saved begins with all that was there, and the new head covers all of it.
  claim before append(_, from, now) {
    last read_head returned found
      and from == found
      and last replay returned was
      and was.commits.size == from.commits
      and extends(now.commits, was.commits)
  }

  claim before save_head(_, saved) {
    last append(_, _, now) returned size
      and saved.commits == now.commits.size
      and saved.bytes == size
  }

  folder = io.Folder.open_to_edit(path) catch io.Error { reason: :missing, .. } {
    fail Problem.not_a_store
  }

  _lock = folder.lock()
  var store = Store(path, folder)
  head = read_head(store)
  loaded = store.folder.open(store.history.name)
  var history = replay(loaded, head, head.commits)

  // A reader can do without the last line's newline, but the next line can't.
  if head.bytes > 0 and loaded.read_exact(head.bytes - 1, 1) != ['\n'] {
    fail Problem.bad_commit(head.commits)
  }

  outcome = change(edit history)

  size = loaded.size()
  store.confirm()
  if size > head.bytes {
    keep(store, loaded, head.bytes, size)
    moved = size - head.bytes
    store.history.stat = cut_back(store, loaded, head.bytes)
  }

  store.history.stat = store.unshare(store.history)
  var log = store.folder.open_appender(store.history.name)
  store.confirm()
  if log.size != head.bytes { fail Problem.changed }
  bytes = append(edit log, head, history)

  // Our own write would hide one that came just before it, but for the size.
  written = log.file.stat()
  if written.size != bytes { fail Problem.changed }
  store.history.stat = written
  save_head(edit store, Head { commits: history.size(), bytes })
  outcome
}

// Replaces the history with a copy of the log's first bytes, and returns how that stands. The log
// itself is never cut. Even if it has no other name now, a store that it was shared with may still
// have a reader in it, or get it back in a power cut.
fn cut_back(store: Store, log: io.File, size: Size) -> io.Stat {
  claim before Store.save(_, name, bytes) {
    name == store.history.name
      and last io.File.read_exact(at: 0, size: size) returned some(read)
      and bytes == read
  }

  store.save(store.history.name, log.read_exact(0, size) else fail Problem.changed)
}

// Adds the log's bytes from `start` to `end` to the end of `cut`, durably.
fn keep(store: Store, log: io.File, start: Size, end: Size) {
  claim if succeeds { has_kept(store, log, start, end) }

  var tail = log.read_exact(start, end - start) else fail log.error(:changed)
  if tail.last() != '\n' { tail.push('\n') }

  // A link to one of the store's other files would keep nothing.
  place = locate(store.path, store.folder, :cut)
  if is_same_file(place.stat, store.history.stat) or is_same_file(place.stat, store.head.stat) {
    fail Problem.linked_cut
  }

  // It gets the history's permissions, so that the same people can read it and add to it.
  if place.stat is none {
    _ = store.folder.create_new(place.name, replacing: store.history.name)
  }

  _ = store.unshare(place)
  var cut = store.folder.open_appender(place.name)
  cut.add(tail)
  cut.sync()
}

// Writes the commits that `head` doesn't cover yet, and returns the file's new size.
fn append(edit log: io.Appender, head: Head, history: History) -> Size {
  // The lines go just where the head ends, nothing cuts them off, and the sync comes last.
  proved require log.size == head.bytes
  claim io.Appender.cut_to never called
  claim before io.Appender.add(_, _) { io.Appender.sync never called }
  claim before io.Appender.sync(_) { io.Appender.add returned _ }
  claim if succeeds { io.Appender.sync returned _ }

  var lines = ""
  for index in head.commits..history.size() {
    lines.add(seal(json.encode(Record { number: index + 1, transaction: history.commits[index] })))
  }

  log.add(lines)
  log.sync()
  log.size
}

fn save_head(edit store: Store, head: Head) {
  claim if succeeds { Store.save(name: store.head.name) returned _ }
  claim before Store.save(_, name, _) { name == (old store).head.name }

  store.head.stat = store.save(store.head.name, seal(json.encode(head)))

  // A file that was put in during the rename may have undone this.
  store.confirm()
}

fn read_head(store: Store) -> Head {
  claim if succeeds { io.Folder.sync(path: "") returned _ }
  claim before io.Folder.sync(_, _) { io.Folder.read(path: store.head.name) returned _ }

  // A store that has lost its head mustn't be taken for an empty folder. A new store gets its head
  // before its first commit, so looking at the history first never takes one for damaged.
  has_commits = store.history.stat is some(log) and log.size > 0
  line = store.folder.read(store.head.name) catch io.Error { reason: :missing, .. } {
    fail if has_commits { Problem.bad_head } else { Problem.not_a_store }
  }

  // A writer may have been killed before its new head was durable. Nobody may be told of a version
  // that a power cut could still undo, or its number could be given to a different text.
  store.folder.sync()

  sealed = line.strip_suffix("\n") else fail Problem.bad_head
  body = unseal(sealed) else fail Problem.bad_head
  json.decode_saved<Head>(body) catch _ { fail Problem.bad_head }
}

// Reads the first `count` commits, and checks that each may follow those before it.
fn replay(file: io.File, head: Head, count: Size) -> History {
  claim if succeeds { result.commits.size == count }

  var history = History(), log = file.reader(max_bytes: head.bytes)
  for number in 1..=count {
    damage = Problem.bad_commit(number)
    line = log.read_until('\n') else fail damage
    body = unseal(line) else fail damage
    record = json.decode_saved<Record>(body) catch _ { fail damage }
    if record.number != number { fail damage }
    history.add(record.transaction) catch _ { fail damage }
  }

  if count == head.commits and log.position() != head.bytes { fail Problem.bad_commit(count) }
  history
}

fn checksum(body: [u8]) -> Text { Int(crc.crc32(0, body)).hex(8) }

fn seal(body: Str) -> Text { "{checksum(body)} {body}\n" }

// Takes a line without its newline, and returns none if it fails its checksum.
fn unseal(line: [u8]) -> [u8]? {
  (sum, some(body)) = line.cut(' ') else return none
  if sum == checksum(body).bytes { body } else { none }
}
