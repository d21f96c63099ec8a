// Every transaction that has been committed, in order, and the two sets of rules for another.
//
// - The stored rules hold for every commit. A load checks them again, by `add_stored`, so a
//   stricter one would keep old stores from opening.
// - The new rules are for what's committed from now on, by `commit_new`. They include the stored
//   ones, and a stricter rule goes here.
part history/definitions, history/indexes, history/new_rules, history/stored_rules
part promises/history, proofs/history

import ./transaction {
  Change, Passage, Transaction, Translation, Version, hidden_char, is_plain, is_visible,
}

pub type History {
  // Commit n is at index n - 1.
  pub readonly commits: List<Transaction> = [],
  // Each passage's versions, oldest first.
  versions: Map<Passage, List<Version>> = Map(),
  // Just those that were committed with `replace`.
  replacing: Map<Passage, List<Version>> = Map(),
  // Where each version's current translation is.
  translated: Map<(Passage, Version), PairLocation> = Map(),
  // The commit of each pair that has since been corrected, so that its repeat is still found.
  corrected: Map<Turn, Version> = Map(),
}
  // A passage's versions form one line: each was written by someone who read the one before it.
  claim every index, commit in @commits {
    every passage, change in commit.changes { is_latest(@commits, index, passage, change.base) }
  }

  // An edit relies only on versions that came before it.
  claim every index, commit in @commits {
    every passage, version in commit.after {
      version <= index and has_version(@commits, passage, version)
    }
  }

  // Every translation was made from the very text of the version that it names.
  claim every commit in @commits {
    every translation in commit.translations { matches_source(@commits, translation) }
  }

  // A version's translations form one line too: each but the first names the one before it.
  claim every index, commit in @commits {
    are_distinct(commit.translations)
      and every translation in commit.translations { follows_last(@commits, index, translation) }
  }

  // The indexes agree with the commits.
  claim every passage: Passage {
    lists_versions(@commits, passage, versions_of(@versions, passage))
  }
  claim every passage: Passage {
    lists_replacing(@commits, passage, versions_of(@replacing, passage))
  }
  claim every index, commit in @commits {
    every translation in commit.translations {
      @translated.get(key_of(translation)) is some(at)
        and index <= at.index
        and (index == at.index or @corrected.get(turn_of(translation)) == index + 1)
    }
  }
  claim every key, at in @translated { has_pair_at(@commits, at, key) }

  // No method changes or drops a commit.
  claim every method { extends(@commits, old @commits) }

pub fn History.new() -> History { History {} }

// Returns the number of the last commit, or 0 if there's none.
pub fn History.size(self) -> Size {
  claim result == @commits.size

  @commits.size
}

pub fn History.latest(self, passage: Passage) -> Version? {
  claim is_latest(@commits, @commits.size, passage, result)

  (try @versions.get(passage)).last()
}

// Returns the change that made this version of the passage, if there is such a version.
pub fn History.change(self, passage: Passage, version: Version) -> read Change? {
  (try @commits.get(version - 1)).changes.get(passage)
}

// Returns the version's current translation, which is its last correction if it has any.
pub fn History.translation(self, passage: Passage, version: Version) -> read Translation? {
  claim (result is not none) == is_translated(@commits, passage, version)
  claim if result is some(found) {
    found.passage == passage
      and found.version == version
      and matches_source(@commits, found)
      and every pair: Translation {
        (key_of(pair) == key_of(found) and is_current(@commits, pair))
          == (pair == found.for_readers())
      }
  }

  at = try @translated.get((passage, version))
  @commits[at.index].translations[at.position]
}

// Returns the edit that replaced this version of the passage, if one did.
pub fn History.replacement(self, passage: Passage, version: Version) -> Version? {
  claim (result is not none) == is_replaced(@commits, passage, version)
  claim every later: Version {
    (result == later) == is_replaced_by(@commits, passage, version, later)
  }

  later = try first_after(try @replacing.get(passage), version)
  source = try @change(passage, version)
  if source.to is :removed or @translated.has((passage, version)) { none } else { later }
}

// Returns the number of the commit that equals this transaction. There's at most one, because
// committing a transaction makes its bases stale, and its pairs' `corrects` too.
pub fn History.find(self, transaction: Transaction) -> Version? {
  claim if result is some(number) {
    number <= @commits.size and @commits[number - 1] == transaction
  }

  claim every index, commit in @commits {
    if commit == transaction { result == index + 1 }
  }

  number = try @rival(transaction)
  if @commits.get(number - 1) == transaction { number } else { none }
}

pub type Refusal =
  | stale_base(passage: Passage, latest: Version?)
  | nothing_to_remove(passage: Passage)
  | no_such_version(passage: Passage, version: Version)
  | different_source(passage: Passage, version: Version)
  | already_translated(passage: Passage, version: Version)
  | nothing_to_correct(passage: Passage, version: Version)
  | stale_correction(passage: Passage, version: Version, current: Version)
  | corrected_twice(passage: Passage, version: Version)
  | not_theirs(passage: Passage, version: Version, translator: Text)
  | replaced(passage: Passage, version: Version, later: Version)
  | blank_author
  | blank_text(passage: Passage)
  | one_language(passage: Passage, version: Version)
  | hidden_in_name(passage: Passage, character: Char)

// Adds a transaction that a store already has as the next commit, or fails with a Refusal.
pub fn History.add_stored(edit self, take transaction: Transaction) {
  claim succeeds == meets_stored_rules(old @commits, old transaction)
  claim if succeeds { identical(@commits, old @commits + [old transaction]) }
  claim if fails { identical(self, old self) }

  if @stored_refusal(transaction) is some(reason) { fail reason }
  @push(transaction)
}

// Adds a transaction that a writer has sent, and returns its number, or fails with a Refusal. A
// repeat gets its old number and isn't added, so a script that never got its answer can try again.
pub fn History.commit_new(edit self, take transaction: Transaction) -> Version {
  spec was_sent = is_repeat(old @commits, old transaction)
  claim succeeds == (was_sent or meets_new_rules(old @commits, old transaction))
  claim if succeeds {
    result <= @commits.size and @commits[result - 1] == old transaction
  }

  claim if was_sent or fails { identical(self, old self) }
  claim if succeeds and not was_sent { identical(@commits, old @commits + [old transaction]) }

  // Nobody adds a pair for a version that someone else was the last to translate.
  claim if succeeds and not was_sent {
    every pair in (old transaction).translations {
      every index, earlier in old @commits {
        if is_last_to_translate(old @commits, index, pair) {
          earlier.author == (old transaction).author
        }
      }
    }
  }

  if @find(transaction) is some(number) { return number }
  if @new_refusal(transaction) is some(reason) { fail reason }
  @push(transaction)
  @size()
}
