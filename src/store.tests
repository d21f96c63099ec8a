import system { FakeDisk }
import ./samples { editing, translating }

with Fs, Disk, FileInfo, FileControl = FakeDisk.new()

fn first_commits() -> List<Transaction> {
  [editing([("bags/fee", 0, :en("Free\n"))]), translating([("bags/fee", 1, "Free\n", "مجانا")])]
}

fn next_commit() -> Transaction { editing([("bags/fee", 1, :removed)]) }

fn add(transactions: [Transaction]) {
  update("s", (edit history) => for transaction in transactions { history.add(transaction) })
}

fn fill() {
  create("s")
  add(first_commits())
}

test "what's committed is read back, whole or up to a commit" {
  fill()
  create("s")
  expect load("s").commits == first_commits()
  expect load("s", at: 1).commits == first_commits()[..1]
  expect load("s", at: 0).size() == 0
  expect load("s", at: 3) fails NoSuchCommit { number: 3, last: 2 }
}

test "a folder isn't a store until it's made one" {
  if each(true, false) { io.make_folders("s") }
  expect load("s") fails Problem.not_a_store
  expect add(first_commits()) fails Problem.not_a_store
  expect Fs.files.is_empty()
}

test "an unfinished write is ignored, even if its line is whole, and then written over" {
  fill()
  lost = Record { number: 3, transaction: editing([("bags/pets", 0, :en("Never committed"))]) }
  tail = seal(json.encode(lost))
  io.save("s/history", io.read("s/history") + tail.bytes[..each(1, 30, tail.size)])
  expect load("s").commits == first_commits()

  add([next_commit()])
  expect load("s").commits == first_commits() + [next_commit()]
}

test "any changed byte or lost end is reported, and nothing is written over it" {
  fill()
  for name in ["history", "head"] {
    path: Path = "s/{name}"
    good = io.read(path)
    for at in 0..good.size {
      var flipped = copy good
      flipped[at] ^= 1
      for bad in [flipped, copy good[..at]] {
        io.save(path, bad)
        expect load("s") fails Problem.bad_head | Problem.bad_commit(_)
        expect add([next_commit()]) fails Problem.bad_head | Problem.bad_commit(_)
        expect io.read(path) == bad
      }
    }

    io.save(path, good)
  }
}

test "the commits before a damaged one can still be read" {
  fill()
  io.save("s/history", io.read_text("s/history").replace("omar", "oman"))
  expect load("s") fails Problem.bad_commit(2)
  expect load("s", at: 1).size() == 1
}

test "a store that lost its head isn't started afresh" {
  fill()
  io.remove("s/head")
  expect create("s") fails Problem.bad_head
  expect io.read("s/history").size > 0
}
