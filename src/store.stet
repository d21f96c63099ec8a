// Keeps a history in a folder, in these files:
//
// - `history` has a line for each commit.
// - `head` says how much of that file is committed. Replacing it is what commits a batch, so
//   any flaw before that point is damage. What's past it may be an unfinished write, or commits
//   that are newer than a restored head.
// - `cut` gets whatever a writer finds past that point. It's for the owner, and is never loaded.
//
// Writers take turns. Readers take no lock, since a file's bytes never change: it's added to, or
// else replaced.
part store/format, store/identity, store/writing

import crc
import file_changes
import file_details
import io
import json { Json }
import system
import ./history { History, extends }
import ./transaction { Record }

pub type Problem = not_a_store | bad_head | bad_commit(number: Int) | linked_cut | changed

pub data NoSuchCommit { number: Int, last: Size }

// Whether this run has taken the lock that keeps out every other writer of the store.
spec fn has_turn(store: io.Folder) -> Bool {
  any io.Folder.lock(folder, _, shared) returned _ { folder.name == store.name and not shared }
}

// Makes an empty store, unless the folder already has one.
pub fn create(path: Path) {
  claim before Store.save(_, _, _) { read_head failed Problem.not_a_store }

  // Whatever has become of the head, a history with anything in it is never started afresh.
  claim before Store.save(_, _, _) {
    any Store.new(_, _) returned found { (found.history.stat?.size else 0) <= 0 }
  }

  claim before Store.new(_, folder) { has_turn(folder) }
  claim io.Folder.open_or_create.calls.size <= 1
  claim never uses files except [
    files.read,
    io.Folder.open_or_create,
    io.Folder.lock,
    io.Folder.sync,
    Store.save,
  ]

  folder = io.Folder.open_or_create(path)
  _lock = folder.lock()
  var store = Store(path, folder)
  _ = read_head(store) catch Problem.not_a_store {
    store.save(store.history.name, [])
    return save_head(edit store, Head { commits: 0, bytes: 0 })
  }
}

// Returns the history as it was just after commit `at`, or all of it.
pub fn load(path: Path, at: Size? = none) -> History {
  claim never uses files except [files.read, io.Folder.sync]
  claim if succeeds {
    last read_head returned head and result.commits.size == (at else head.commits)
  }

  folder = io.Folder.open_to_read(path) catch io.Error { reason: :missing, .. } {
    fail Problem.not_a_store
  }

  store = Store(path, folder)
  head = read_head(store)
  count = at else head.commits
  if count > head.commits { fail NoSuchCommit { number: count, last: head.commits } }
  replay(store.folder.open(store.history.name), head, count)
}

// Lets `change` add commits to the history, and saves them all, or none if it fails. Any bytes past
// the head go to `cut` first. `on_moved` is given their number once they're safe there, while this
// run still has the lock.
pub fn update<T: Owned, E>(
  path: Path,
  on_moved: fn(Size),
  change: fn(edit History) -> T fails E,
) -> T {
  // A writer waits for its turn before it looks at the store.
  claim before Store.new(_, folder) { has_turn(folder) }

  // It writes only in these two steps, and never by a path, which may come to name another store.
  claim io.Folder.open_to_edit.calls.size <= 1
  claim never uses files except [
    files.read,
    io.Folder.open_to_edit,
    io.Folder.lock,
    io.Folder.sync,
    move_to_cut,
    save_commits,
  ]

  // Only what no head covers is ever cut off, and never the new lines or any of `cut`.
  claim before cut_back(_, file, size) {
    is_history(file)
      and last read_head returned found
      and size == found.bytes
      and append never called
  }

  // What's saved begins with all that was there, and nothing is added after it.
  claim before append(appender, from, now) {
    is_history(appender.file)
      and last read_head returned found
      and from == found
      and last replay returned was
      and was.commits.size == from.commits
      and extends(now.commits, was.commits)
  }

  claim before io.Appender.add(_, _) { append never returned _ }

  // The new head covers all of that, once it's synced. Success means that the head is saved.
  claim before save_head(_, saved) {
    last append(_, _, now) returned size
      and saved.commits == now.commits.size
      and saved.bytes == size
  }

  claim if succeeds { save_head returned _ }

  folder = io.Folder.open_to_edit(path) catch io.Error { reason: :missing, .. } {
    fail Problem.not_a_store
  }

  _lock = folder.lock()
  var store = Store(path, folder)
  head = read_head(store)
  loaded = store.folder.open(store.history.name)
  var history = replay_to_extend(loaded, head)
  outcome = change(edit history)

  move_to_cut(edit store, loaded, head.bytes, on_moved)
  save_commits(edit store, head, history)
  outcome
}

fn read_head(store: Store) -> Head {
  claim if succeeds { io.Folder.sync(path: "") returned _ }
  claim before io.Folder.sync(_, _) { io.Folder.read(path: store.head.name) returned _ }

  // A store that has lost its head mustn't be taken for an empty folder. A new store gets its head
  // before its first commit, so looking at the history first never takes one for damaged.
  has_commits = store.history.stat is some(found) and found.size > 0
  line = store.folder.read(store.head.name) catch io.Error { reason: :missing, .. } {
    fail if has_commits { Problem.bad_head } else { Problem.not_a_store }
  }

  // A writer may have been killed before its new head was durable. Nobody may be told of a version
  // that a power cut could still undo, or its number could be given to a different text.
  store.folder.sync()

  parse_head(line)
}
