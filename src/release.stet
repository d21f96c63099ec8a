// Which edits are public. That's worked out from the history and never stored, so there's no step
// between a commit and its release for a crash to interrupt.
import ./history {
  History, extends, has_text, has_version, is_ascending, is_replaced, is_replaced_by, is_translated,
}
import ./transaction { Passage, Transaction, Version }

// Whether neither the commit nor any edit that it waits for lacks a translation that's needed.
pub spec fn is_ready(commits: [Transaction], number: Int) -> Bool {
  1 <= number <= commits.size and every other in 1..=commits.size {
    if rests_on(commits, number, other) { is_complete(commits, other) }
  }
}

// Whether each of the commit's own texts is translated or replaced.
pub spec fn is_complete(commits: [Transaction], number: Int) -> Bool {
  1 <= number <= commits.size and every passage, _ in commits[number - 1].changes {
    not lacks_translation(commits, passage, number)
  }
}

// Whether the later edit changes a passage that the earlier one changed, or names it in `after`.
pub spec fn builds_on(commits: [Transaction], later: Int, earlier: Int) -> Bool {
  1 <= earlier < later <= commits.size
    and ((any passage, _ in commits[later - 1].changes { has_version(commits, passage, earlier) })
      or any _, version in commits[later - 1].after { version == earlier })
}

// Whether the later edit replaced one of the earlier one's texts.
pub spec fn replaces(commits: [Transaction], later: Int, earlier: Int) -> Bool {
  1 <= earlier <= commits.size and any passage, _ in commits[earlier - 1].changes {
    is_replaced_by(commits, passage, earlier, later)
  }
}

pub spec fn waits_for(commits: [Transaction], number: Int, other: Int) -> Bool {
  builds_on(commits, number, other) or replaces(commits, other, number)
}

// Whether the edit is the other, or waits for it through any number of edits. Waiting can go in a
// circle, since a replacement builds on what it replaced.
pub spec fn rests_on(commits: [Transaction], number: Int, other: Int) -> Bool {
  any steps: Steps { reaches(commits, number, other, steps.count) }
}

spec data Steps { count: Int }

spec fn reaches(commits: [Transaction], number: Int, other: Int, steps: Int) -> Bool {
  decreases steps

  number == other
    or (steps > 0 and any middle in 1..=commits.size {
      reaches(commits, number, middle, steps - 1) and waits_for(commits, middle, other)
    })
}

// Returns the numbers of the commits that nothing holds back. A translator's commit is one of them.
pub fn released(history: History) -> Set<Version> {
  claim every number: Version { result.has(number) == is_ready(history.commits, number) }
  claim is_ascending(result.keys())

  is_held = held_flags(history)
  var ready = Set<Version>()
  for index in 0..history.size() {
    if not is_held[index] { _ = ready.add(index + 1) }
  }

  ready
}

// Starts from the edits that lack a translation, and spreads to whatever waits for a held edit.
// Commit n is at index n - 1.
fn held_flags(history: History) -> List<Bool> {
  var is_held = List.filled(history.size(), false), pending = List<Version>()
  var waiters = List.filled(history.size(), List<Version>())
  for number in 1..=history.size() {
    if untranslated(history, number).is_empty() {
      for other in awaited(history, number) { waiters[other - 1].push(number) }
    } else {
      is_held[number - 1] = true
      pending.push(number)
    }
  }

  while pending.pop() is some(held) {
    for waiter in waiters[held - 1] {
      if not is_held[waiter - 1] {
        is_held[waiter - 1] = true
        pending.push(waiter)
      }
    }
  }

  is_held
}

// Returns the edits that this one waits for directly: its parents, and those that replaced its
// texts.
pub fn awaited(history: History, number: Version) -> List<Version> {
  proved require number <= history.size()

  commit = history.commits[number - 1]
  parents(commit) + commit.changes.filter_map((passage, _) => history.replacement(passage, number))
}

// Returns the edits that this one builds on directly: those of its bases, and of its `after`.
pub fn parents(commit: Transaction) -> List<Version> {
  claim every parent in result { is_parent(commit, parent) }
  claim every _, change in commit.changes {
    if change.base is some(base) { result.has(base) }
  }

  claim every _, version in commit.after { result.has(version) }

  commit.changes.filter_map((_, change) => change.base) + commit.after.values()
}

pub spec fn is_parent(commit: Transaction, parent: Int) -> Bool {
  (any _, change in commit.changes { change.base is some(base) and base == parent })
    or any _, version in commit.after { version == parent }
}

// Returns the passages of this edit that still need a translation.
pub fn untranslated(history: History, number: Version) -> List<Passage> {
  proved require number <= history.size()
  claim every passage: Passage {
    result.has(passage) == lacks_translation(history.commits, passage, number)
  }

  claim result.is_empty() == is_complete(history.commits, number)
  claim result.all_distinct(passage => passage)

  var missing = List<Passage>()
  for passage, change in history.commits[number - 1].changes {
    if change.to is not :removed
        and history.translation(passage, number) is none
        and history.replacement(passage, number) is none {
      missing.push(passage)
    }
  }

  missing
}

// Returns the passages of this edit that were replaced, in order of name, and the edits that did
// it.
pub fn replacements(history: History, number: Version) -> Map<Passage, Version> {
  proved require number <= history.size()
  claim lists_replacements(history.commits, number, result)

  found = history.commits[number - 1].changes.filter_map((passage, _) => {
    (passage, try history.replacement(passage, number))
  })

  Map.of_pairs(found.sorted())
}

pub spec fn lists_replacements(
  commits: [Transaction],
  number: Int,
  found: Map<Passage, Version>,
) -> Bool {
  every passage: Passage, later: Version {
    (found.get(passage) == later) == is_replaced_by(commits, passage, number, later)
  }
}

pub spec fn lacks_translation(commits: [Transaction], passage: Passage, version: Int) -> Bool {
  has_text(commits, passage, version)
    and not is_translated(commits, passage, version)
    and not is_replaced(commits, passage, version)
}

// A passage's versions become ready in order.
pub proof fn older_is_ready(commits: [Transaction], passage: Passage, older: Int, newer: Int) {
  claim if older <= newer
      and has_version(commits, passage, older)
      and has_version(commits, passage, newer)
      and is_ready(commits, newer) {
    is_ready(commits, older)
  }
}

// Any older version of a passage comes before its base, so only the base needs to be looked at.
pub proof fn parents_are_enough(history: History, number: Version) {
  require number <= history.size()

  spec commits = history.commits
  claim if every parent in 1..number {
    if is_parent(commits[number - 1], parent) { is_ready(commits, parent) }
  } {
    every earlier in 1..number {
      if builds_on(commits, number, earlier) { is_ready(commits, earlier) }
    }
  }

  prove every passage, change in commits[number - 1].changes {
    every earlier in 1..number {
      if has_version(commits, passage, earlier) {
        change.base is some(base)
          and base < number
          and is_parent(commits[number - 1], base)
          and (is_ready(commits, earlier) or not is_ready(commits, base))
      }
    }
  }
}

// No later commit takes a released edit back from readers.
pub proof fn stays_ready(commits: [Transaction], next: Transaction, number: Int) {
  decreases number
  claim if is_ready(commits, number) { is_ready(commits + [next], number) }

  if not is_ready(commits, number) { return }
  longer = commits + [next]

  prove every earlier in 1..number {
    if is_ready(commits, earlier) { is_ready(longer, earlier) }
  } by {
    stays_ready(commits, next, earlier)
  }
}

// Whatever else is committed, an edit is released exactly when the texts that were missing from it
// and from the edits that it rests on have all been translated. Those are what `todo EDIT` lists.
pub proof fn missing_texts_release(now: [Transaction], later: [Transaction], number: Version) {
  require extends(later, now) and number <= now.size
  claim is_ready(later, number) == every passage: Passage, version: Version {
    if rests_on(now, number, version) and lacks_translation(now, passage, version) {
      is_translated(later, passage, version)
    }
  }

  prove every version in 1..=number {
    if is_ready(later, number) and rests_on(now, number, version) { is_ready(later, version) }
  } by {
    ready_all_the_way_down(now, later, number, version)
  }

  ready_from_the_bottom_up(now, later, number, number)
}

proof fn ready_all_the_way_down(
  now: [Transaction],
  later: [Transaction],
  number: Int,
  version: Int,
) {
  decreases number - version
  require extends(later, now)
  claim if is_ready(later, number) and rests_on(now, number, version) { is_ready(later, version) }

  prove every middle in version + 1..=number {
    if is_ready(later, number) and rests_on(now, number, middle) { is_ready(later, middle) }
  } by {
    ready_all_the_way_down(now, later, number, middle)
  }
}

proof fn ready_from_the_bottom_up(
  now: [Transaction],
  later: [Transaction],
  number: Version,
  middle: Version,
) {
  decreases middle
  require extends(later, now) and middle <= number <= now.size

  spec is_done = every passage: Passage, version: Version {
    if rests_on(now, number, version) and lacks_translation(now, passage, version) {
      is_translated(later, passage, version)
    }
  }

  claim if is_done and rests_on(now, number, middle) { is_ready(later, middle) }

  if not (is_done and rests_on(now, number, middle)) { return }
  prove every earlier in 1..middle {
    if builds_on(later, middle, earlier) { is_ready(later, earlier) }
  } by {
    ready_from_the_bottom_up(now, later, number, earlier)
  }
}
