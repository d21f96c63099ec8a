// The lines of `history` and `head`. Each is a checksum, a space and some JSON.
part of store

data Head { commits: Size, bytes: Size }
Head is Json { is_saved = true }

fn head_line(head: Head) -> Text { seal(json.encode(head)) }

fn parse_head(line: [u8]) -> Head {
  sealed = line.strip_suffix("\n") else fail Problem.bad_head
  body = unseal(sealed) else fail Problem.bad_head
  json.decode_saved<Head>(body) catch _ { fail Problem.bad_head }
}

// Returns a line for each commit after the first `count`.
fn commit_lines(history: History, count: Size) -> Text {
  var lines = ""
  for index in count..history.size() {
    lines.add(seal(json.encode(Record { number: index + 1, transaction: history.commits[index] })))
  }

  lines
}

// Reads the first `count` commits, and checks that each may follow those before it.
fn replay(file: io.File, head: Head, count: Size) -> History {
  claim if succeeds { result.commits.size == count }

  var history = History(), reader = file.reader(max_bytes: head.bytes)
  for number in 1..=count {
    damage = Problem.bad_commit(number)
    line = reader.read_until('\n') else fail damage
    body = unseal(line) else fail damage
    record = json.decode_saved<Record>(body) catch _ { fail damage }
    if record.number != number { fail damage }
    history.add_stored(record.transaction) catch _ { fail damage }
  }

  if count == head.commits and reader.position() != head.bytes { fail Problem.bad_commit(count) }
  history
}

// Reads all the commits, for a writer. A reader can do without the last line's newline, but the
// next line can't.
fn replay_to_extend(file: io.File, head: Head) -> History {
  history = replay(file, head, head.commits)
  if head.bytes > 0 and file.read_exact(head.bytes - 1, 1) != ['\n'] {
    fail Problem.bad_commit(head.commits)
  }

  history
}

fn checksum(body: [u8]) -> Text { Int(crc.crc32(0, body)).hex(8) }

fn seal(body: Str) -> Text { "{checksum(body)} {body}\n" }

// Takes a line without its newline, and returns none if it fails its checksum.
fn unseal(line: [u8]) -> [u8]? {
  (sum, some(body)) = line.cut(' ') else return none
  if sum == checksum(body).bytes { body } else { none }
}
