// The rules for a new commit. A load checks only the stored ones, since earlier releases had fewer.
part of history

// Whether a transaction that isn't a repeat may be committed next.
pub spec fn meets_new_rules(commits: [Transaction], transaction: Transaction) -> Bool {
  is_legible(transaction)
    and has_plain_names(commits, transaction)
    and corrects_own(commits, transaction)
    and meets_stored_rules(commits, transaction)
}

// Returns the first fault in this order. The author comes last, since a wrong `corrects` may name
// anyone's commit.
fn History.new_refusal(self, transaction: Transaction) -> Refusal? {
  claim (result is none) == meets_new_rules(@commits, transaction)

  if blank_refusal(transaction) is some(reason) { return reason }
  if @name_refusal(transaction) is some(reason) { return reason }
  if @stored_refusal(transaction) is some(reason) { return reason }
  @author_refusal(transaction)
}

// Whether the author and the new texts can be seen. A stored version may be invisible, and then its
// translation has to be too, so that it neither holds its edit for good nor shows one language.
spec fn is_legible(transaction: Transaction) -> Bool {
  is_visible(transaction.author)
    and (every _, change in transaction.changes { not change.to.is_invisible() })
    and every pair in transaction.translations { is_visible(pair.en) == is_visible(pair.ar) }
}

fn blank_refusal(transaction: Transaction) -> Refusal? {
  claim (result is none) == is_legible(transaction)

  if not is_visible(transaction.author) { return :blank_author }
  for passage, change in transaction.changes {
    if change.to.is_invisible() { return :blank_text(passage) }
  }

  for pair in transaction.translations {
    if is_visible(pair.en) != is_visible(pair.ar) {
      return :one_language(pair.passage, pair.version)
    }
  }

  none
}

// Whether each passage that the transaction starts has a plain name.
spec fn has_plain_names(commits: [Transaction], transaction: Transaction) -> Bool {
  every passage, _ in transaction.changes {
    is_plain(passage.char_list()) or any commit in commits { commit.changes.has(passage) }
  }
}

fn History.name_refusal(self, transaction: Transaction) -> Refusal? {
  claim (result is none) == has_plain_names(@commits, transaction)

  for passage, _ in transaction.changes {
    if @latest(passage) is none and hidden_char(passage) is some(character) {
      return :hidden_in_name(passage, character)
    }
  }

  none
}

// Whether each commit that the transaction's pairs correct has the same author.
spec fn corrects_own(commits: [Transaction], transaction: Transaction) -> Bool {
  every pair in transaction.translations {
    if pair.corrects is some(number) and number <= commits.size {
      commits[number - 1].author == transaction.author
    }
  }
}

fn History.author_refusal(self, transaction: Transaction) -> Refusal? {
  claim (result is none) == corrects_own(@commits, transaction)

  for pair in transaction.translations {
    number = pair.corrects else continue
    if @commits.get(number - 1) is some(corrected) and corrected.author != transaction.author {
      return :not_theirs(pair.passage, pair.version, corrected.author)
    }
  }

  none
}
