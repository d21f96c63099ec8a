// The input of one `commit` command: a transaction on each line.
import json { Json }
import ./history { History, Refusal }
import ./release
import ./transaction { Transaction, Version }

pub data Line { number: Int, transaction: Transaction }
pub data MalformedLine { number: Int, reason: Text }
pub data RefusedLine { number: Int, reason: Refusal }

// `commits` has each transaction's number, and `released` the edits that they made public.
pub data Receipt { commits: List<Version>, released: List<Version> }
pub Receipt is Json

pub fn parse(input: [u8]) -> List<Line> {
  var lines = List<Line>(), number = 0
  for text in input.split('\n') {
    number += 1
    if text.trim().is_empty() { continue }
    parsed = transaction.parse(text) catch e { fail MalformedLine { number, reason: e.reason } }
    lines.push(Line { number, transaction: parsed })
  }

  // A script that died before it wrote anything mustn't seem to have succeeded.
  if lines.is_empty() {
    fail MalformedLine { number: 1, reason: "there's nothing to commit" }
  }

  lines
}

pub fn commit(edit history: History, lines: [Line]) -> Receipt {
  was_released = release.released(history)
  var commits = List<Version>()
  for line in lines {
    commits.push(history.commit(line.transaction) catch reason {
      fail RefusedLine { number: line.number, reason }
    })
  }

  released = release.released(history).keys().filter(number => {
    not was_released.has(number) and not history.commits[number - 1].changes.is_empty()
  })

  Receipt { commits, released }
}
