// Keeps a history in a folder, in these files:
//
// - `history` has a line for each commit.
// - `head` says how much of that file is committed. Replacing it is what commits a batch, so
//   any flaw before that point is damage. What's past it may be an unfinished write, or commits
//   that are newer than a restored head.
// - `cut` gets whatever a writer finds past that point. It's for the owner, and is never read.
//
// Each line of `history` and `head` is a checksum, a space and some JSON. Writers take turns.
// Readers take no lock, since the bytes that a head covers never change.
import crc
import io
import json { Json }
import ./history { History, extends }
import ./transaction { Transaction, Version }

data Head { commits: Size, bytes: Size }
Head is Json { is_saved = true }

pub data Record { number: Version, transaction: Transaction }
pub Record is Json { is_saved = true }

pub type Problem = not_a_store | bad_head | bad_commit(number: Int) | linked_cut

pub data NoSuchCommit { number: Int, last: Size }

fn history_file(folder: Path) -> Path { "{folder}/history" }

fn head_file(folder: Path) -> Path { "{folder}/head" }

fn cut_file(folder: Path) -> Path { "{folder}/cut" }

// With the slash, a lock is on the folder itself, and makes no file if that's missing.
fn lock_path(folder: Path) -> Path { "{folder}/" }

// Whether this run has taken the lock that keeps out every other writer of the store.
spec fn has_turn(folder: Path) -> Bool { io.lock(lock_path(folder), shared: false) returned _ }

// Whether this run has read the log's bytes from `start` on, added just those to `cut`, with a
// newline if they lack one, and synced them.
spec fn has_kept(folder: Path, log: io.Appender, start: Size) -> Bool {
  any io.File.read_exact(file, at, count) returned some(tail) {
    file.name == log.file.name
      and at == start
      and at + count == log.size
      and any io.Appender.sync(cut) returned _ {
        cut.file.name == cut_file(folder).display()
          and cut.added == tail + if tail.last() == '\n' { [] } else { ['\n'] }
      }
  }
}

// Makes an empty store, unless the folder already has one.
pub fn create(folder: Path) {
  claim before io.save(_, _, _) { read_head failed Problem.not_a_store }

  // Whatever has become of the head, a history with anything in it is never started afresh.
  claim before io.save(_, _, _) {
    last io.stat(history_file(folder)) returned found and (found?.size else 0) <= 0
  }

  claim before read_head(_) { has_turn(folder) }

  io.make_folders(folder)
  _lock = io.lock(lock_path(folder))
  _ = read_head(folder) catch Problem.not_a_store {
    io.save(history_file(folder), [])
    return save_head(folder, Head { commits: 0, bytes: 0 })
  }
}

// Returns the history as it was just after commit `at`, or all of it.
pub fn load(folder: Path, at: Size? = none) -> History {
  claim never uses files except [files.read, io.sync]
  claim if succeeds {
    last read_head returned head and result.commits.size == (at else head.commits)
  }

  head = read_head(folder)
  count = at else head.commits
  if count > head.commits { fail NoSuchCommit { number: count, last: head.commits } }
  replay(folder, head, count)
}

// Lets `change` add commits to the history, and saves them all, or none if it fails. If it moves
// bytes to `cut`, it sets `moved` to their number, even if it goes on to fail.
pub fn update<T: Owned, E>(
  folder: Path,
  edit moved: Size,
  change: fn(edit History) -> T fails E,
) -> T {
  // A head never covers bytes that a power cut could lose, and success means that it's saved.
  claim before save_head(_, _) { append returned _ }
  claim before append(log, _, _) { log.file.name == history_file(folder).display() }
  claim before io.Appender.add(_, _) { append never returned _ }
  claim if succeeds { save_head returned _ }

  // Only what no head covers is ever cut off, and never the new lines or any of `cut`.
  claim before io.Appender.cut_to(log, size) {
    log.file.name == history_file(folder).display()
      and last read_head returned found
      and size == found.bytes
      and append never called
  }

  // Whatever is cut off is already safe in `cut`, and a writer has no other way to lose it.
  claim before io.Appender.cut_to(log, size) { log.size <= size or has_kept(folder, log, size) }
  claim never uses files except [
    files.read,
    io.lock,
    io.sync,
    io.create_new,
    io.open_appender,
    io.Appender.add,
    io.Appender.sync,
    io.Appender.cut_to,
    save_head,
  ]

  // A writer waits for its turn before it looks at the store.
  claim before read_head(_) { has_turn(folder) }

  // What's saved begins with all that was there, and the new head covers all of it.
  claim before append(_, from, now) {
    last read_head returned found
      and from == found
      and last replay returned was
      and was.commits.size == from.commits
      and extends(now.commits, was.commits)
  }

  claim before save_head(_, saved) {
    last append(_, _, now) returned size
      and saved.commits == now.commits.size
      and saved.bytes == size
  }

  _lock = io.lock(lock_path(folder)) catch io.Error { reason: :missing, .. } {
    fail Problem.not_a_store
  }

  head = read_head(folder)
  var history = replay(folder, head, head.commits)
  outcome = change(edit history)

  var log = io.open_appender(history_file(folder))
  excess = log.size - head.bytes
  if excess > 0 { keep(folder, log, head.bytes) }
  log.cut_to(head.bytes)
  moved = excess

  bytes = append(edit log, head, history)
  save_head(folder, Head { commits: history.size(), bytes })
  outcome
}

// Adds the log's bytes from `start` on to the end of `cut`, durably.
fn keep(folder: Path, log: io.Appender, start: Size) {
  claim if succeeds { has_kept(folder, log, start) }

  var tail = log.file.read_exact(start, log.size - start) else fail log.file.error(:changed)
  if tail.last() != '\n' { tail.push('\n') }

  // A link to one of the store's other files would keep nothing.
  path = cut_file(folder)
  if io.is_same_file(path, history_file(folder)) or io.is_same_file(path, head_file(folder)) {
    fail Problem.linked_cut
  }

  // It gets the history's permissions, so that the same people can read it and add to it.
  _ = io.create_new(path, replacing: history_file(folder)) catch io.Error { reason: :exists, .. } {}
  var cut = io.open_appender(path)
  cut.add(tail)
  cut.sync()
}

// Writes the commits that `head` doesn't cover yet, and returns the file's new size.
fn append(edit log: io.Appender, head: Head, history: History) -> Size {
  // The lines go just where the head ends, nothing cuts them off, and the sync comes last.
  proved require log.size == head.bytes
  claim io.Appender.cut_to never called
  claim before io.Appender.add(_, _) { io.Appender.sync never called }
  claim before io.Appender.sync(_) { io.Appender.add returned _ }
  claim if succeeds { io.Appender.sync returned _ }

  var lines = ""
  for index in head.commits..history.size() {
    lines.add(seal(json.encode(Record { number: index + 1, transaction: history.commits[index] })))
  }

  log.add(lines)
  log.sync()
  log.size
}

fn save_head(folder: Path, head: Head) {
  claim if succeeds { io.save(head_file(folder), durable: true) returned _ }

  io.save(head_file(folder), seal(json.encode(head)))
}

fn read_head(folder: Path) -> Head {
  claim if succeeds { io.sync(folder) returned _ }
  claim before io.sync(_) { io.read(head_file(folder)) returned _ }

  // A store that has lost its head mustn't be taken for an empty folder. A new store gets its head
  // before its first commit, so looking in this order never takes one for damaged.
  has_commits = io.stat(history_file(folder)) is some(log) and log.size > 0
  line = io.read(head_file(folder)) catch io.Error { reason: :missing, .. } {
    fail if has_commits { Problem.bad_head } else { Problem.not_a_store }
  }

  // A writer may have been killed before its new head was durable. Nobody may be told of a version
  // that a power cut could still undo, or its number could be given to a different text.
  io.sync(folder)

  sealed = line.strip_suffix("\n") else fail Problem.bad_head
  body = unseal(sealed) else fail Problem.bad_head
  json.decode_saved<Head>(body) catch _ { fail Problem.bad_head }
}

// Reads the first `count` commits, and checks that each may follow those before it.
fn replay(folder: Path, head: Head, count: Size) -> History {
  claim if succeeds { result.commits.size == count }

  var history = History(), log = io.open(history_file(folder)).into_reader(max_bytes: head.bytes)
  for number in 1..=count {
    damage = Problem.bad_commit(number)
    line = log.read_until('\n') else fail damage
    body = unseal(line) else fail damage
    record = json.decode_saved<Record>(body) catch _ { fail damage }
    if record.number != number { fail damage }
    history.add(record.transaction) catch _ { fail damage }
  }

  if count == head.commits and log.position() != head.bytes { fail Problem.bad_commit(count) }
  history
}

fn checksum(body: [u8]) -> Text { Int(crc.crc32(0, body)).hex(8) }

fn seal(body: Str) -> Text { "{checksum(body)} {body}\n" }

// Takes a line without its newline, and returns none if it fails its checksum.
fn unseal(line: [u8]) -> [u8]? {
  (sum, some(body)) = line.cut(' ') else return none
  if sum == checksum(body).bytes { body } else { none }
}
