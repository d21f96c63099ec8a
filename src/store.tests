import file_details
import system { FakeDisk }
import ./samples { correcting, editing, leave_past_head, translating }
import ./transaction { Transaction, Version }

with Fs, Disk, FileInfo, FileControl = FakeDisk.new()

fn first_commits() -> List<Transaction> {
  [editing([("bags/fee", 0, :en("Free\n"))]), translating([("bags/fee", 1, "Free\n", "مجانا")])]
}

fn next_commit() -> Transaction { editing([("bags/fee", 1, :removed)]) }

fn add(transactions: [Transaction]) {
  update(
    "s",
    _ => {},
    (edit history) => for transaction in transactions { history.add_stored(transaction) },
  )
}

fn make_store() {
  create("s")
  add(first_commits())
}

test "what's committed is read back, whole or up to a commit" {
  make_store()
  create("s")
  expect load("s").commits == first_commits()
  expect load("s", at: 1).commits == first_commits()[..1]
  expect load("s", at: 0).size() == 0
  expect load("s", at: 3) fails NoSuchCommit { number: 3, last: 2 }
}

test "a folder isn't a store until it's made one" {
  if each(true, false) { io.make_folders("s") }
  expect load("s") fails Problem.not_a_store
  expect add(first_commits()) fails Problem.not_a_store
  expect Fs.files.is_empty()
}

test "an unfinished write is ignored, even if its line is whole, and then cut off" {
  make_store()
  lost = Record { number: 3, transaction: editing([("bags/pets", 0, :en("Never committed"))]) }
  tail = seal(json.encode(lost))
  leave_past_head("s", tail.bytes[..each(1, 30, tail.size)])
  expect load("s").commits == first_commits()

  add([next_commit()])
  expect load("s").commits == first_commits() + [next_commit()]
}

// The bytes as `cut` should have them.
fn ended(bytes: [u8]) -> List<u8> {
  concat([bytes, if bytes.is_empty() or bytes.ends_with("\n") { "" } else { "\n" }])
}

test "whatever is past the head is added to whatever cut has" (
  earlier: List<u8>?,
  tails: List<List<u8>>,
) {
  make_store()
  if earlier is some(bytes) { io.save("s/cut", bytes) }
  var expected = copy earlier
  for tail in tails {
    committed = io.read("s/history")
    leave_past_head("s", tail)
    add([])
    if not tail.is_empty() { expected = concat([expected else [], ended(tail)]) }
    expect Fs.files.get("s/cut") == expected
    expect io.read("s/history") == committed
  }
}

test "nothing is cut if the disk can't keep it, and the next try keeps it through a power cut" {
  make_store()
  leave_past_head("s", "saved work\n")
  (history, head) = (io.read("s/history"), io.read("s/head"))
  io.save("s/cut", "earlier\n")
  if each(true, false) { Fs.free_bytes = 5 } else { Fs.syncs_before_failure = 1 }
  expect add([next_commit()]) fails io.Error { .. }
  expect io.read("s/history") == history and io.read("s/head") == head
  expect io.read_text("s/cut") == "earlier\n"

  (Fs.free_bytes, Fs.syncs_before_failure) = (1_000_000, none)
  add([next_commit()])
  Disk.restart(0)
  expect io.read_text("s/cut") == "earlier\nsaved work\n"
}

test "a cut that's a link to the history or the head keeps nothing, so nothing is cut" {
  make_store()
  leave_past_head("s", "saved work\n")
  (history, head) = (io.read("s/history"), io.read("s/head"))
  file_details.make_symlink(each("history", "head"), "s/cut")
  expect add([next_commit()]) fails Problem.linked_cut
  expect io.read("s/history") == history and io.read("s/head") == head
}

// Commits the transaction to s, and calls `meanwhile` between loading the store and writing to it.
fn add_while<E>(transaction: Transaction, meanwhile: fn() fails E) {
  update(
    "s",
    _ => {},
    (edit history) => {
      meanwhile()
      history.add_stored(transaction)
    },
  )
}

// Makes a store, staged, whose history is longer than the one that `make_store` makes.
fn stage_longer() -> List<Transaction> {
  commits = [editing([("bags/fee", 0, :en("Fee ".repeat(100)))])]
  create("s")
  add(commits)
  io.rename("s", "staged")
  commits
}

test "a commit stays with the store that it loaded, when another takes that one's name" {
  staged = stage_longer()
  make_store()
  add_while(next_commit(), () => {
    io.rename("s", "old")
    io.rename("staged", "s")
  })

  expect load("s").commits == staged
  expect load("old").commits == first_commits() + [next_commit()]
}

test "a commit fails, and changes nothing, if another store's files are moved in under it" {
  staged = stage_longer()
  make_store()
  expect add_while(
    next_commit(),
    () => for name in ["history", "head"] { io.rename("staged/{name}", "s/{name}") },
  ) fails

  expect load("s").commits == staged and not io.exists("s/cut")
}

test "a store's files may be links to other places in its folder" {
  make_store()
  leave_past_head("s", "saved work\n")
  history = io.read("s/history")
  io.make_folders("s/kept")
  if each(false, true) { io.save("s/kept/cut", "") }
  for name in ["history", "head"] { io.rename("s/{name}", "s/kept/{name}") }
  kept: Path = each("kept", "../s/kept", "/here/s/kept")
  file_details.make_symlink("{kept}/history", "s/history")
  file_details.make_symlink("{kept}/head", "s/head")
  file_details.make_symlink("kept/cut", "s/cut")
  expect load("s").commits == first_commits() and io.read("s/kept/history") == history

  add([next_commit()])
  expect load("s").commits == first_commits() + [next_commit()]
  expect load("s/kept").size() == 3 and io.read_text("s/kept/cut") == "saved work\n"
}

test "any changed byte or lost end is reported, and nothing is written over it" {
  make_store()
  for name in ["history", "head"] {
    path: Path = "s/{name}"
    good = io.read(path)
    for at in 0..good.size {
      var flipped = copy good
      flipped[at] ^= 1
      for bad in [flipped, copy good[..at]] {
        io.save(path, bad)
        expect load("s") fails Problem.bad_head | Problem.bad_commit(_)
        expect add([next_commit()]) fails Problem.bad_head | Problem.bad_commit(_)
        expect io.read(path) == bad
      }
    }

    io.save(path, good)
  }
}

test "the commits before a damaged one can still be read" {
  make_store()
  io.save("s/history", io.read_text("s/history").replace("omar", "oman"))
  expect load("s") fails Problem.bad_commit(2)
  expect load("s", at: 1).size() == 1
}

test "a store that lost its head isn't started afresh" {
  make_store()
  io.remove("s/head")
  expect create("s") fails Problem.bad_head
  expect io.read("s/history").size > 0
}

test "a head that's a link to nothing doesn't let init erase the history" {
  make_store()
  history = io.read("s/history")
  io.remove("s/head")
  file_details.make_symlink("gone", "s/head")
  expect create("s") fails Problem.bad_head
  expect load("s") fails Problem.bad_head
  expect io.read("s/history") == history
}

fn line_of(number: Version, transaction: Transaction) -> Text {
  seal(json.encode(Record { number, transaction }))
}

// Writes a store whose checksums are all right, whatever its lines say.
fn forge(lines: [Text], commits: Size) {
  io.make_folders("s")
  history = lines.join("")
  io.save("s/history", history)
  io.save("s/head", seal(json.encode(Head { commits, bytes: history.size })))
}

test "a line with a good checksum still has to be the next commit, and keep the rules" {
  [written, translated] = first_commits() else panic("there are two")
  forge([line_of(1, written), line_of(2, translated)], 2)
  expect load("s").commits == first_commits()

  forge(
    [
      line_of(1, written),
      each(
        line_of(1, translated),
        line_of(3, translated),
        line_of(2, written),
        line_of(2, editing([("bags/fee", 0, :en("Ten"))])),
        line_of(2, translating([("bags/fee", 1, "Ten", "عشرة")])),
        line_of(2, correcting(1, [("bags/fee", 1, "Free\n", "مجانا")])),
        seal(json.encode(Record { number: 2, transaction: translated }).replace("مجانا", " ")),
        seal("not JSON"),
      ),
    ],
    2,
  )
  expect load("s") fails Problem.bad_commit(2)
  expect add([next_commit()]) fails Problem.bad_commit(2)
  expect load("s", at: 1).commits == [written]
}

test "a head with a good checksum still has to agree with the history" {
  [written, translated] = first_commits() else panic("there are two")
  count = each(0, 1, 3)
  forge([line_of(1, written), line_of(2, translated)], count)
  expect load("s") fails Problem.bad_commit(_)
  expect add([next_commit()]) fails Problem.bad_commit(_)

  io.save("s/head", seal(`{"commits":2}`))
  expect load("s") fails Problem.bad_head
}

test "wherever the head and the history end, a commit is read back or else changes nothing" {
  [written, translated] = first_commits() else panic("there are two")
  whole = (line_of(1, written) + line_of(2, translated)).into_bytes()
  (commits, bytes) = (each(0..=2), each(0..=whole.size))
  history = whole[..each(bytes, whole.size)]
  io.make_folders("s")
  io.save("s/history", history)
  io.save("s/head", seal(json.encode(Head { commits, bytes })))
  before = copy Fs.files

  added: List<Transaction> = each([], [editing([("bags/pets", 0, :en("None"))])])
  add(added) catch Problem.bad_commit(_) {
    expect Fs.files == before
    return
  }

  expect load("s").commits == first_commits()[..commits] + added
}

test "a store that lost its history isn't taken for an empty one" {
  make_store()
  io.remove("s/history")
  create("s")
  expect load("s") fails io.Error { reason: :missing, .. }
  expect add(first_commits()) fails io.Error { reason: :missing, .. }
  expect not io.exists("s/history")
}

// The first release wrote these. The other tests read only what the same code has just written.
const saved_head = `b5c21e18 {"commits":3,"bytes":471}`

const saved_lines: List<Text> = [
  `40c57753 {"number":1,"transaction":{"author":"mona","changes":{"bags/fee":{"to":{"en":"Free\n"}}},"after":{},"translations":[]}}`,
  `35b3418a {"number":2,"transaction":{"author":"omar","changes":{},"after":{},"translations":[{"passage":"bags/fee","version":1,"en":"Free\n","ar":"مجانا"}]}}`,
  `31a8fb11 {"number":3,"transaction":{"author":"mona","changes":{"bags/fee":{"base":1,"to":"removed"},"desk/pay":{"to":{"ar":"ادفع"}}},"after":{"bags/fee":1},"translations":[]}}`,
]

test "a store from the first release is still read" {
  io.make_folders("s")
  io.save("s/head", "{saved_head}\n")
  io.save("s/history", saved_lines.join("\n") + "\n")
  third =
    editing([("bags/fee", 1, :removed), ("desk/pay", 0, :ar("ادفع"))], after: [("bags/fee", 1)])
  expect load("s").commits == first_commits() + [third]
}
