// The input of one `commit` command: a transaction on each line.
part proofs/batch

import json { Json }
import ./history {
  History, Refusal, extends, meets_new_rules, is_ascending, is_edit, is_repeat, is_replaced,
  is_replaced_by,
}
import ./release { is_ready }
import ./transaction { Passage, Transaction, Version, is_plain, is_visible }

pub data Line { number: Int, transaction: Transaction }
pub data MalformedLine { number: Int, reason: Text }
pub data RefusedLine { number: Int, reason: Refusal }

// `commits` has each transaction's number, `released` the edits that they made public, and
// `replaced` the versions that they replaced.
pub data Receipt { commits: List<Version>, released: List<Version>, replaced: List<Replaced> = [] }
pub Receipt is Json { omits_defaults = true }

pub data Replaced { passage: Passage, version: Version }

pub fn parse(input: [u8]) -> List<Line> {
  var lines = List<Line>(), number = 0
  for text in input.split('\n') {
    number += 1
    if text.trim().is_empty() { continue }
    parsed = transaction.parse(text) catch e { fail MalformedLine { number, reason: e.reason } }
    lines.push(Line { number, transaction: parsed })
  }

  // A script that died before it wrote anything mustn't seem to have succeeded.
  if lines.is_empty() {
    fail MalformedLine { number: 1, reason: "there's nothing to commit" }
  }

  lines
}

// Commits the lines in order, or fails with the first that's refused. The lines before that one
// stay in the history, so the caller mustn't save it.
pub fn commit(edit history: History, lines: [Line]) -> Receipt {
  spec start = old history.commits
  claim succeeds == every index in 0..lines.size { is_accepted(start, lines, index) }
  claim if fails RefusedLine { number, .. } {
    any index, line in lines {
      line.number == number and is_first_refused(start, lines, index)
    }
  }

  claim if succeeds { identical(history.commits, with_lines(start, lines)) }

  // Nothing that's added could show readers a passage in just one language.
  claim every index, added in history.commits {
    every pair in added.translations {
      index < start.size or is_visible(pair.en) == is_visible(pair.ar)
    }
  }

  // A name that hides anything is never added, unless the history had that passage already.
  claim every added in history.commits {
    every passage, _ in added.changes {
      is_plain(passage.char_list()) or any earlier in start { earlier.changes.has(passage) }
    }
  }

  // Each line's number in the receipt is that of a commit which equals it.
  claim if succeeds {
    result.commits.size == lines.size and every index, number in result.commits {
      number <= history.size() and history.commits[number - 1] == lines[index].transaction
    }
  }

  // The receipt has just the edits that these lines made public, once each and oldest first.
  claim if succeeds {
    is_ascending(result.released) and every number: Version {
      result.released.has(number)
        == (is_edit(history.commits, number)
          and is_ready(history.commits, number)
          and not is_ready(start, number))
    }
  }

  // It has just the versions that these lines replaced, once each.
  claim if succeeds {
    result.replaced.all_distinct(row => row) and every row: Replaced {
      result.replaced.has(row)
        == (is_replaced(history.commits, row.passage, row.version)
          and not is_replaced(start, row.passage, row.version))
    }
  }

  last = history.size()
  was_released = release.released(history)
  var commits = List<Version>()
  for index, line in lines {
    invariant identical(history.commits, with_lines(start, lines[..index]))
    invariant every earlier in 0..index { is_accepted(start, lines, earlier) }
    invariant commits.size == index and every earlier, number in commits {
      number <= history.size() and history.commits[number - 1] == lines[earlier].transaction
    }

    commits.push(history.commit_new(line.transaction) catch reason {
      fail RefusedLine { number: line.number, reason }
    })
  }

  released = release.released(history).keys().filter(number => {
    not was_released.has(number) and not history.commits[number - 1].changes.is_empty()
  })

  prove every row: Replaced {
    is_replaced_after(history.commits, last, row)
      == (is_replaced(history.commits, row.passage, row.version)
        and not is_replaced(start, row.passage, row.version))
  } by {
    newly_replaced(start, history.commits, row)
  }

  Receipt { commits, released, replaced: replaced_since(history, last) }
}

spec fn is_replaced_after(commits: [Transaction], last: Int, row: Replaced) -> Bool {
  any later in last + 1..=commits.size { is_replaced_by(commits, row.passage, row.version, later) }
}

// Returns what the commits after `last` replaced, in order of version and then of name.
fn replaced_since(history: History, last: Size) -> List<Replaced> {
  spec commits = history.commits
  proved require last <= history.size()
  claim every row: Replaced { result.has(row) == is_replaced_after(commits, last, row) }
  claim result.all_distinct(row => row)

  // Most batches don't use `replace`, and needn't look through the history.
  if not history.commits[last..].any(added => added.changes.any((_, change) => change.replace)) {
    return []
  }

  var rows = List<Replaced>()
  for index in 0..history.size() {
    invariant every row: Replaced {
      rows.has(row) == (row.version <= index and is_replaced_after(commits, last, row))
    }

    invariant rows.all_distinct(row => row)

    version: Version = index + 1
    replaced_by = release.replacements(history, version)
    for passage, later in replaced_by {
      invariant every row: Replaced {
        rows.has(row)
          == (is_replaced_after(commits, last, row)
            and (row.version <= index or (row.version == version and not _rest.has(row.passage))))
      }

      invariant rows.all_distinct(row => row)

      if later > last { rows.push(Replaced { passage, version }) }
    }
  }

  rows
}

// The commits, followed by each line that doesn't repeat one of them or an earlier line.
pub spec fn with_lines(commits: [Transaction], lines: [Line]) -> [Transaction] {
  claim extends(result, commits)

  last = lines.last() else return commits
  earlier = with_lines(commits, lines[..lines.size - 1])
  if is_repeat(earlier, last.transaction) { earlier } else { earlier + [last.transaction] }
}

// Whether this line may follow the commits and the lines before it.
pub spec fn is_accepted(commits: [Transaction], lines: [Line], index: Int) -> Bool {
  if not 0 <= index < lines.size { return false }
  earlier = with_lines(commits, lines[..index])
  sent = lines[index].transaction
  is_repeat(earlier, sent) or meets_new_rules(earlier, sent)
}

pub spec fn is_first_refused(commits: [Transaction], lines: [Line], index: Int) -> Bool {
  not is_accepted(commits, lines, index)
    and every earlier in 0..index { is_accepted(commits, lines, earlier) }
}
