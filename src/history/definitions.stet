// The terms in which claims speak of a list of commits. None of this runs.
part of history

pub spec fn extends(commits: [Transaction], earlier: [Transaction]) -> Bool {
  earlier.size <= commits.size and identical(commits[..earlier.size], earlier)
}

// Whether the commit exists, and is an editor's and not a translator's.
pub spec fn is_edit(commits: [Transaction], number: Int) -> Bool {
  1 <= number <= commits.size and not commits[number - 1].changes.is_empty()
}

pub spec fn has_version(commits: [Transaction], passage: Passage, version: Int) -> Bool {
  1 <= version <= commits.size and commits[version - 1].changes.has(passage)
}

pub spec fn has_text(commits: [Transaction], passage: Passage, version: Int) -> Bool {
  has_version(commits, passage, version)
    and commits[version - 1].changes[passage].to is not :removed
}

// Whether `version` is the passage's newest in the first `count` commits, or none if it has none.
pub spec fn is_latest(
  commits: [Transaction],
  count: Int,
  passage: Passage,
  version: Version?,
) -> Bool {
  (if version is some(number) {
    number <= count and has_version(commits, passage, number)
  } else {
    true
  })
    and every index, commit in commits {
      if (version else 0) <= index < count { not commit.changes.has(passage) }
    }
}

// Whether the versions are oldest first, with none repeated.
pub spec fn is_ascending(versions: [Version]) -> Bool {
  every later, version in versions {
    every earlier in 0..later { versions[earlier] < version }
  }
}

pub spec fn is_repeat(commits: [Transaction], transaction: Transaction) -> Bool {
  any commit in commits { commit == transaction }
}

// Whether the translation names a version, and has that version's text in that version's language.
pub spec fn matches_source(commits: [Transaction], translation: Translation) -> Bool {
  has_version(commits, translation.passage, translation.version)
    and match commits[translation.version - 1].changes[translation.passage].to {
      :en(text) => translation.en == text
      :ar(text) => translation.ar == text
      :removed => false
    }
}

pub spec fn is_translated(commits: [Transaction], passage: Passage, version: Int) -> Bool {
  any commit in commits { translates(commit, passage, version) }
}

pub spec fn translates(commit: Transaction, passage: Passage, version: Int) -> Bool {
  any translation in commit.translations {
    translation.passage == passage and translation.version == version
  }
}

// Whether the pair's `corrects` is the last of the first `count` commits to translate its version,
// or none if none of them does.
spec fn follows_last(commits: [Transaction], count: Int, pair: Translation) -> Bool {
  (if pair.corrects is some(number) {
    number <= count
      and number <= commits.size
      and translates(commits[number - 1], pair.passage, pair.version)
  } else {
    true
  })
    and every index, commit in commits {
      if (pair.corrects else 0) <= index < count {
        not translates(commit, pair.passage, pair.version)
      }
    }
}

// Whether the commit at this index translated the pair's version, and no later one did.
spec fn is_last_to_translate(commits: [Transaction], index: Int, pair: Translation) -> Bool {
  0 <= index < commits.size
    and translates(commits[index], pair.passage, pair.version)
    and every later in index + 1..commits.size {
      not translates(commits[later], pair.passage, pair.version)
    }
}

spec fn are_distinct(translations: [Translation]) -> Bool {
  every later, translation in translations {
    every earlier in 0..later { key_of(translations[earlier]) != key_of(translation) }
  }
}

// Whether a translator committed this wording for the version, and no later commit corrected it.
pub spec fn is_current(commits: [Transaction], pair: Translation) -> Bool {
  any index, commit in commits {
    (any translation in commit.translations { translation.for_readers() == pair })
      and every later in index + 1..commits.size {
        not translates(commits[later], pair.passage, pair.version)
      }
  }
}

pub spec fn is_replacing(commits: [Transaction], passage: Passage, version: Int) -> Bool {
  has_version(commits, passage, version) and commits[version - 1].changes[passage].replace
}

// Whether the later edit replaced this version. A replaced version can't be translated, so one that
// has a translation had it in time, and one that has none went to the first `replace` after it.
pub spec fn is_replaced_by(
  commits: [Transaction],
  passage: Passage,
  version: Int,
  later: Int,
) -> Bool {
  has_text(commits, passage, version)
    and not is_translated(commits, passage, version)
    and version < later
    and is_replacing(commits, passage, later)
    and every between in version + 1..later { not is_replacing(commits, passage, between) }
}

pub spec fn is_replaced(commits: [Transaction], passage: Passage, version: Int) -> Bool {
  any later in 1..=commits.size { is_replaced_by(commits, passage, version, later) }
}
