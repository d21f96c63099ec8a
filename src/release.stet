// Which edits are public. That's worked out from the history and never stored, so there's no step
// between a commit and its release for a crash to interrupt.
part promises/release, proofs/release

import ./history {
  History, extends, has_text, has_version, meets_stored_rules, is_ascending, is_replaced,
  is_replaced_by, is_translated,
}
import ./transaction { Passage, Transaction, Version }

// Whether neither the commit nor any edit that it waits for lacks a translation that's needed.
pub spec fn is_ready(commits: [Transaction], number: Int) -> Bool {
  opaque

  claim if result { 1 <= number <= commits.size }

  1 <= number <= commits.size and every other in 1..=commits.size {
    if rests_on(commits, number, other) { is_complete(commits, other) }
  }
}

// Whether each of the commit's own texts is translated or replaced.
pub spec fn is_complete(commits: [Transaction], number: Int) -> Bool {
  1 <= number <= commits.size and every passage, _ in commits[number - 1].changes {
    not lacks_translation(commits, passage, number)
  }
}

// Whether the later edit changes a passage that the earlier one changed, or names it in `after`.
pub spec fn builds_on(commits: [Transaction], later: Int, earlier: Int) -> Bool {
  1 <= earlier < later <= commits.size
    and ((any passage, _ in commits[later - 1].changes { has_version(commits, passage, earlier) })
      or any _, version in commits[later - 1].after { version == earlier })
}

// Whether the later edit replaced one of the earlier one's texts.
pub spec fn replaces(commits: [Transaction], later: Int, earlier: Int) -> Bool {
  1 <= earlier <= commits.size and any passage, _ in commits[earlier - 1].changes {
    is_replaced_by(commits, passage, earlier, later)
  }
}

// Whether the edit builds on the other, or the other replaced one of its texts.
pub spec fn waits_for(commits: [Transaction], number: Int, other: Int) -> Bool {
  claim if result { 1 <= number <= commits.size and 1 <= other <= commits.size }

  builds_on(commits, number, other) or replaces(commits, other, number)
}

// Whether the edit is the other, or waits for it through any number of edits. Waiting can go in a
// circle, since a replacement builds on what it replaced.
pub spec fn rests_on(commits: [Transaction], number: Int, other: Int) -> Bool {
  opaque

  any steps: Steps { reaches(commits, number, other, steps.count) }
}

spec data Steps { count: Int }

spec fn reaches(commits: [Transaction], number: Int, other: Int, steps: Int) -> Bool {
  decreases steps

  number == other
    or (steps > 0 and any middle in 1..=commits.size {
      reaches(commits, number, middle, steps - 1) and waits_for(commits, middle, other)
    })
}

// Returns the numbers of the commits that nothing holds back. A translator's commit is one of them.
pub fn released(history: History) -> Set<Version> {
  claim every number: Version { result.has(number) == is_ready(history.commits, number) }
  claim is_ascending(result.keys())

  is_held = held_flags(history)
  var ready = Set<Version>()
  for index in 0..history.size() {
    invariant every number: Version {
      ready.has(number) == (number <= index and not is_held[number - 1])
    }

    invariant is_ascending(ready.keys())

    if not is_held[index] { _ = ready.add(index + 1) }
  }

  ready
}

// Starts from the edits that lack a translation, and spreads to whatever waits for a held edit.
// Commit n is at index n - 1.
fn held_flags(history: History) -> List<Bool> {
  spec commits = history.commits
  claim result.size == commits.size
  claim every number in 1..=commits.size { result[number - 1] == not is_ready(commits, number) }

  var is_held = List.filled(history.size(), false), pending = List<Version>()
  var waiters = List.filled(history.size(), List<Version>())
  for index in 0..history.size() {
    invariant is_held.size == commits.size and waiters.size == commits.size
    invariant every number in 1..=commits.size {
      is_held[number - 1] == (number <= index and not is_complete(commits, number))
    }

    invariant every number: Version {
      pending.has(number) == (number <= index and is_held[number - 1])
    }

    invariant every other in 1..=commits.size {
      every number: Version {
        waiters[other - 1].has(number)
          == (number <= index
            and is_complete(commits, number)
            and is_parent_or_replacer(commits, number, other))
      }
    }

    number: Version = index + 1
    if untranslated(history, number).is_empty() {
      add_waiter(edit waiters, parents_and_replacers(history, number), number)
    } else {
      is_held[index] = true
      pending.push(number)
    }
  }

  prove every number in 1..=commits.size {
    if is_held[number - 1] { not is_ready(commits, number) }
  } by {
    ready_is_complete(commits, number)
  }

  prove every other in 1..=commits.size {
    every number in waiters[other - 1] {
      number <= commits.size and (is_ready(commits, other) or not is_ready(commits, number))
    }
  } by {
    parent_or_replacer_is_waited_for(history, number, other)
    waited_for_is_ready(commits, number, other)
  }

  while pending.pop() is some(held) {
    invariant every number in pending { number <= commits.size and is_held[number - 1] }
    invariant every number in 1..=commits.size {
      if is_held[number - 1] { not is_ready(commits, number) } else { is_complete(commits, number) }
    }

    invariant every other: Version {
      if other <= commits.size and is_held[other - 1] and not pending.has(other) {
        every number in waiters[other - 1] { is_held[number - 1] }
      }
    }

    hold(edit is_held, edit pending, waiters[held - 1])
  }

  prove every number in 1..=commits.size { is_held[number - 1] or is_ready(commits, number) } by {
    free_edits_are_ready(history, is_held, number)
  }

  is_held
}

fn add_waiter(edit waiters: List<List<Version>>, others: [Version], waiter: Version) {
  proved require every other in others { other <= waiters.size }
  claim waiters.size == (old waiters).size
  claim every at in 0..waiters.size {
    every number: Version {
      waiters[at].has(number)
        == ((old waiters)[at].has(number)
          or (number == waiter and any other in others { other == at + 1 }))
    }
  }

  for other in others { waiters[other - 1].push(waiter) }
}

// Marks the edits as held, and adds those that weren't yet to `pending`.
fn hold(edit is_held: List<Bool>, edit pending: List<Version>, edits: [Version]) {
  proved require every number in edits { number <= is_held.size }
  claim is_held.size == (old is_held).size
  claim every at in 0..is_held.size {
    is_held[at] == ((old is_held)[at] or any number in edits { number == at + 1 })
  }

  claim every number: Version {
    pending.has(number)
      == ((old pending).has(number) or (edits.has(number) and not (old is_held)[number - 1]))
  }

  for number in edits {
    if not is_held[number - 1] {
      is_held[number - 1] = true
      pending.push(number)
    }
  }
}

// Returns this edit's parents, and the edits that replaced its texts. A search need follow only
// these, since they lead to all the others that it waits for.
pub fn parents_and_replacers(history: History, number: Version) -> List<Version> {
  proved require number <= history.size()
  claim every other: Version {
    result.has(other) == is_parent_or_replacer(history.commits, number, other)
  }

  claim every other in result { other <= history.size() }

  commit = history.commits[number - 1]
  parents(commit) + commit.changes.filter_map((passage, _) => history.replacement(passage, number))
}

pub spec fn is_parent_or_replacer(commits: [Transaction], number: Int, other: Int) -> Bool {
  1 <= number <= commits.size
    and (is_parent(commits[number - 1], other) or replaces(commits, other, number))
}

// Returns the edits that this one builds on directly: those of its bases, and of its `after`.
pub fn parents(commit: Transaction) -> List<Version> {
  claim every parent in result { is_parent(commit, parent) }
  claim every _, change in commit.changes {
    if change.base is some(base) { result.has(base) }
  }

  claim every _, version in commit.after { result.has(version) }

  commit.changes.filter_map((_, change) => change.base) + commit.after.values()
}

pub spec fn is_parent(commit: Transaction, parent: Int) -> Bool {
  (any _, change in commit.changes { change.base is some(base) and base == parent })
    or any _, version in commit.after { version == parent }
}

// Returns the passages of this edit that still need a translation.
pub fn untranslated(history: History, number: Version) -> List<Passage> {
  proved require number <= history.size()
  claim every passage: Passage {
    result.has(passage) == lacks_translation(history.commits, passage, number)
  }

  claim result.is_empty() == is_complete(history.commits, number)
  claim result.all_distinct(passage => passage)

  var missing = List<Passage>()
  for passage, change in history.commits[number - 1].changes {
    if change.to is not :removed
        and history.translation(passage, number) is none
        and history.replacement(passage, number) is none {
      missing.push(passage)
    }
  }

  missing
}

// Returns the passages of this edit that were replaced, in order of name, and the edits that did
// it.
pub fn replacements(history: History, number: Version) -> Map<Passage, Version> {
  proved require number <= history.size()
  claim lists_replacements(history.commits, number, result)

  found = history.commits[number - 1].changes.filter_map((passage, _) => {
    (passage, try history.replacement(passage, number))
  })

  prove every passage: Passage, later: Version {
    found.has((passage, later)) == is_replaced_by(history.commits, passage, number, later)
  }

  prove every passage: Passage, later: Version {
    found.sorted().has((passage, later)) == found.has((passage, later))
  }

  Map.of_pairs(found.sorted())
}

pub spec fn lists_replacements(
  commits: [Transaction],
  number: Int,
  found: Map<Passage, Version>,
) -> Bool {
  every passage: Passage, later: Version {
    (found.get(passage) == later) == is_replaced_by(commits, passage, number, later)
  }
}

pub spec fn lacks_translation(commits: [Transaction], passage: Passage, version: Int) -> Bool {
  has_text(commits, passage, version)
    and not is_translated(commits, passage, version)
    and not is_replaced(commits, passage, version)
}
