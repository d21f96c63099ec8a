// What holds back each edit that isn't public yet.
import json { Json }
import ./history { History, has_version, is_ascending }
import ./release { builds_on, is_parent, is_ready, lacks_translation, rests_on }
import ./transaction { Filled, Passage, Transaction, Version }

// `waits_for` has the held edits that this one builds on directly, oldest first.
pub data Held {
  number: Version,
  author: Filled,
  untranslated: List<Passage>,
  waits_for: List<Version>,
}

pub Held is Json { number as "edit" }

// Returns the held edits, oldest first.
pub fn all(history: History) -> List<Held> {
  claim every held in result { explains(history, held) }
  claim every number in 1..=history.size() {
    is_ready(history.commits, number) or any held in result { held.number == number }
  }

  claim is_oldest_first(result)

  ready = release.released(history)
  var found = List<Held>()
  for index in 0..history.size() {
    if not ready.has(index + 1) { found.push(explain(history, index + 1, ready)) }
  }

  found
}

pub spec fn is_oldest_first(edits: [Held]) -> Bool {
  every later, held in edits {
    every earlier in 0..later { edits[earlier].number < held.number }
  }
}

// Whether the edit is really held, has at least one reason, and has all the true ones and no other.
pub spec fn explains(history: History, held: Held) -> Bool {
  held.number <= history.size()
    and not is_ready(history.commits, held.number)
    and held.untranslated.size + held.waits_for.size > 0
    and (every passage: Passage {
      held.untranslated.has(passage) == lacks_translation(history.commits, passage, held.number)
    })
    and held.untranslated.all_distinct(passage => passage)
    and (every earlier in held.waits_for {
      builds_on(history.commits, held.number, earlier) and not is_ready(history.commits, earlier)
    })
    and (every earlier: Version {
      held.waits_for.has(earlier)
        == (is_parent(history.commits[held.number - 1], earlier)
          and not is_ready(history.commits, earlier))
    })
    and is_ascending(held.waits_for)
}

fn explain(history: History, number: Version, ready: Set<Version>) -> Held {
  proved require number <= history.size() and not ready.has(number)
  proved require every other: Version { ready.has(other) == is_ready(history.commits, other) }
  claim result.number == number and explains(history, result)

  proof release.parents_are_enough(history, number)
  commit = history.commits[number - 1]
  direct = release.parents(commit)
  prove every parent in direct { builds_on(history.commits, number, parent) }
  waits_for = Set.of(direct.filter(parent => not ready.has(parent))).keys().sorted()
  prove every parent: Version { direct.has(parent) == is_parent(commit, parent) }
  prove every parent: Version {
    waits_for.has(parent) == (direct.has(parent) and not ready.has(parent))
  }

  prove is_ascending(waits_for)
  untranslated = release.untranslated(history, number).sorted()
  prove untranslated.all_distinct(passage => passage)
  Held { number, author: commit.author, untranslated, waits_for }
}

// Returns the edit, if it's held, and every held edit that it builds on, however indirectly. Their
// untranslated passages are all that its release needs.
pub fn of_edit(history: History, number: Version) -> List<Held> {
  proved require number <= history.size()
  spec commits = history.commits
  claim every held in result {
    explains(history, held) and rests_on(commits, number, held.number)
  }

  claim every earlier in 1..=number {
    if rests_on(commits, number, earlier) and not is_ready(commits, earlier) {
      any held in result { held.number == earlier }
    }
  }

  claim is_oldest_first(result)

  var needed = Set.of([number]), found = List<Held>()

  // An edit waits only for older ones, so one pass from the newest finds them all.
  edits = all(history)
  for index, held in reverse edits {
    invariant needed.has(number) and every other in needed { rests_on(commits, number, other) }
    invariant every other in found { edits[index..].has(other) and needed.has(other.number) }
    invariant every other in edits[index..] {
      if needed.has(other.number) {
        found.has(other) and every earlier in other.waits_for { needed.has(earlier) }
      }
    }

    invariant every later, other in found {
      every earlier in 0..later { found[earlier].number > other.number }
    }

    if needed.has(held.number) {
      needed.extend(held.waits_for)
      found.push(held)
    }
  }

  // An edit with a held parent is held itself, so the pass has met it.
  prove every child: Version, parent: Version {
    if child <= commits.size
        and is_parent(commits[child - 1], parent)
        and not is_ready(commits, parent) {
      any held in edits { held.number == child and held.waits_for.has(parent) }
    }
  } by {
    prove builds_on(commits, child, parent)
    prove not is_ready(commits, child)
  }

  prove is_closed(commits, needed)
  prove every earlier: Version {
    if rests_on(commits, number, earlier) and not is_ready(commits, earlier) { needed.has(earlier) }
  } by {
    parents_reach_all(history, needed, number, earlier)
  }

  found.reversed()
}

// Whether the set has every held parent of each of its held edits.
spec fn is_closed(commits: [Transaction], edits: Set<Version>) -> Bool {
  every child: Version, parent: Version {
    if child <= commits.size
        and edits.has(child)
        and is_parent(commits[child - 1], parent)
        and not is_ready(commits, parent) {
      edits.has(parent)
    }
  }
}

// Following only the parents that are held reaches every held edit that the later one rests on.
proof fn parents_reach_all(
  history: History,
  edits: Set<Version>,
  later: Version,
  earlier: Version,
) {
  decreases later - earlier
  require is_closed(history.commits, edits)

  spec commits = history.commits
  claim if edits.has(later)
      and rests_on(commits, later, earlier)
      and not is_ready(commits, earlier) {
    edits.has(earlier)
  }

  prove every middle: Version {
    if earlier < middle <= later
        and edits.has(later)
        and rests_on(commits, later, middle)
        and builds_on(commits, middle, earlier)
        and not is_ready(commits, earlier) {
      edits.has(earlier)
    }
  } by {
    parents_reach_all(history, edits, later, middle)
    bases_reach_all(history, edits, middle, earlier)
  }
}

// An older version of a passage is reached by way of each later one's base.
proof fn bases_reach_all(history: History, edits: Set<Version>, later: Version, earlier: Version) {
  decreases later
  require is_closed(history.commits, edits)

  spec commits = history.commits
  claim if edits.has(later)
      and builds_on(commits, later, earlier)
      and not is_ready(commits, earlier) {
    edits.has(earlier)
  }

  if not (edits.has(later)
      and builds_on(commits, later, earlier)
      and not is_ready(commits, earlier)) {
    return
  }

  prove every passage, change in commits[later - 1].changes {
    if has_version(commits, passage, earlier) { edits.has(earlier) }
  } by {
    if change.base is some(base) { bases_reach_all(history, edits, base, earlier) }
  }
}
