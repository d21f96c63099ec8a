// Short ways for tests to write transactions and histories, and to tear a store.
import io
import ./history { History }
import ./transaction { Change, Content, Filled, Passage, Transaction, Translation, Version }

// An edit that changes each passage from a base version, where 0 stands for none.
pub fn editing(
  changes: [(Passage, Int, Content)],
  after: [(Passage, Version)] = [],
) -> Transaction {
  Transaction {
    author: "mona",
    changes: Map.of(
      changes,
      ((passage, base, to)) => (passage, Change { base: Version.of(base), to }),
    ),
    after: Map.of_pairs(after),
  }
}

// Like `editing`, with `replace` on every change.
pub fn replacing(changes: [(Passage, Int, Content)]) -> Transaction {
  var transaction = editing(changes)
  for _, edit change in transaction.changes { change.replace = true }
  transaction
}

// A translator's commit. Each row has a passage, its version, the English and the Arabic.
pub fn translating(rows: [(Passage, Version, Filled, Filled)]) -> Transaction {
  Transaction {
    author: "omar",
    translations: rows.map(((passage, version, en, ar)) => Translation {
      passage,
      version,
      en,
      ar,
    }),
  }
}

// Like `translating`, with every pair correcting that commit's.
pub fn correcting(number: Version, rows: [(Passage, Version, Filled, Filled)]) -> Transaction {
  var transaction = translating(rows)
  for edit pair in transaction.translations { pair.corrects = number }
  transaction
}

pub fn history_of(transactions: [Transaction]) -> History {
  var history = History()
  for transaction in transactions { history.add_stored(transaction) }
  history
}

// Adds bytes that the head doesn't cover to the store's history, in place and durably.
pub fn leave_past_head(store: Str, bytes: [u8]) {
  file = io.open_to_write("./{store}/history")
  file.add(bytes)
  file.sync()
}
