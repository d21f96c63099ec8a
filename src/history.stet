// Every transaction that has been committed, in order, and the rules for accepting another.
import ./transaction { Change, Passage, Transaction, Version }

pub type History {
  // Commit n is at index n - 1.
  pub readonly commits: List<Transaction> = [],
  // Each passage's versions, oldest first.
  versions: Map<Passage, List<Version>> = Map(),
}
  // A passage's versions form one line: each was written by someone who read the one before it.
  claim every index, commit in @commits {
    every passage, change in commit.changes { is_latest(@commits, index, passage, change.base) }
  }

  // An edit relies only on versions that came before it.
  claim every index, commit in @commits {
    every passage, version in commit.after {
      version <= index and has_version(@commits, passage, version)
    }
  }

  claim every passage: Passage {
    is_latest(@commits, @commits.size, passage, last_version(@versions, passage))
  }

pub spec fn has_version(commits: [Transaction], passage: Passage, version: Int) -> Bool {
  1 <= version <= commits.size and commits[version - 1].changes.has(passage)
}

// Whether `version` is the passage's newest in the first `count` commits, or none if it has none.
pub spec fn is_latest(
  commits: [Transaction],
  count: Int,
  passage: Passage,
  version: Version?,
) -> Bool {
  (if version is some(number) {
    number <= count and has_version(commits, passage, number)
  } else {
    true
  })
    and every index, commit in commits {
      if (version else 0) <= index < count { not commit.changes.has(passage) }
    }
}

fn last_version(versions: Map<Passage, List<Version>>, passage: Passage) -> Version? {
  (try versions.get(passage)).last()
}

pub type Refusal =
  | stale_base(passage: Passage, latest: Version?)
  | nothing_to_remove(passage: Passage)
  | no_such_version(passage: Passage, version: Version)

pub fn History.new() -> History { History {} }

// Returns the number of the last commit, or 0 if there's none.
pub fn History.size(self) -> Size { @commits.size }

pub fn History.latest(self, passage: Passage) -> Version? {
  claim is_latest(@commits, @commits.size, passage, result)

  last_version(@versions, passage)
}

// Returns the change that made this version of the passage, if there is such a version.
pub fn History.change(self, passage: Passage, version: Version) -> read Change? {
  (try @commits.get(version - 1)).changes.get(passage)
}

fn History.change_refusal(self, passage: Passage, change: Change) -> Refusal? {
  latest = @latest(passage)
  if change.base != latest { return :stale_base(passage, latest) }

  has_text =
    latest is some(version) and @change(passage, version) is some(last) and last.to is not :removed
  if change.to is :removed and not has_text { return :nothing_to_remove(passage) }
  none
}

fn History.refusal(self, transaction: Transaction) -> Refusal? {
  claim if result is none {
    every passage, change in transaction.changes {
      is_latest(@commits, @commits.size, passage, change.base)
    }
  }

  claim if result is none {
    every passage, version in transaction.after { has_version(@commits, passage, version) }
  }

  for passage, change in transaction.changes {
    if @change_refusal(passage, change) is some(reason) { return reason }
  }

  for passage, version in transaction.after {
    if @change(passage, version) is none { return :no_such_version(passage, version) }
  }

  none
}

// Adds the transaction as the next commit, or fails with a Refusal.
pub fn History.add(edit self, take transaction: Transaction) {
  claim if succeeds { identical(@commits, old @commits + [old transaction]) }
  claim if fails { identical(self, old self) }

  if @refusal(transaction) is some(reason) { fail reason }

  add_versions(edit @versions, transaction.changes, @commits.size + 1)
  @commits.push(transaction)
}

fn add_versions(
  edit versions: Map<Passage, List<Version>>,
  changes: Map<Passage, Change>,
  version: Version,
) {
  claim every passage: Passage {
    last_version(versions, passage)
      == if changes.has(passage) { version } else { last_version(old versions, passage) }
  }

  for passage, _ in changes { versions.get_or_insert(passage, []).push(version) }
}
