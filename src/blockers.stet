// What holds back each edit that isn't public yet.
import json { Json }
import ./history { History, is_ascending }
import ./release {
  builds_on, is_parent_or_replacer, is_parent, is_ready, lacks_translation, lists_replacements,
  rests_on,
}
import ./transaction { Filled, Passage, Transaction, Version }

// `held_parents` has the held edits that this one builds on directly, oldest first. `replaced_by`
// has the edit that replaced each of its replaced texts. It waits for both, though only the first
// is printed as `waits_for`.
pub data Held {
  number: Version,
  author: Filled,
  untranslated: List<Passage>,
  held_parents: List<Version>,
  replaced_by: Map<Passage, Version> = Map(),
}

pub Held is Json {
  number as "edit"
  held_parents as "waits_for"
  omits_defaults = true
}

// Returns the held edits, oldest first.
pub fn all(history: History) -> List<Held> {
  claim every held in result { explains(history, held) }
  claim every number in 1..=history.size() {
    is_ready(history.commits, number) or any held in result { held.number == number }
  }

  claim is_oldest_first(result)

  ready = release.released(history)
  var found = List<Held>()
  for index in 0..history.size() {
    if not ready.has(index + 1) { found.push(explain(history, index + 1, ready)) }
  }

  found
}

pub spec fn is_oldest_first(edits: [Held]) -> Bool {
  every later, held in edits {
    every earlier in 0..later { edits[earlier].number < held.number }
  }
}

// Whether the edit is really held, has at least one reason, and has all the true ones and no other.
pub spec fn explains(history: History, held: Held) -> Bool {
  held.number <= history.size()
    and not is_ready(history.commits, held.number)
    and held.untranslated.size + held.held_parents.size + held.replaced_by.size > 0
    and (every passage: Passage {
      held.untranslated.has(passage) == lacks_translation(history.commits, passage, held.number)
    })
    and held.untranslated.all_distinct(passage => passage)
    and (every earlier in held.held_parents {
      builds_on(history.commits, held.number, earlier) and not is_ready(history.commits, earlier)
    })
    and (every earlier: Version {
      held.held_parents.has(earlier)
        == (is_parent(history.commits[held.number - 1], earlier)
          and not is_ready(history.commits, earlier))
    })
    and is_ascending(held.held_parents)
    and lists_replacements(history.commits, held.number, held.replaced_by)
    and every _, later in held.replaced_by { not is_ready(history.commits, later) }
}

fn explain(history: History, number: Version, ready: Set<Version>) -> Held {
  proved require number <= history.size() and not ready.has(number)
  proved require every other: Version { ready.has(other) == is_ready(history.commits, other) }
  claim result.number == number and explains(history, result)

  proof release.held_has_reason(history, number)
  commit = history.commits[number - 1]
  direct = release.parents(commit)
  prove every parent in direct { builds_on(history.commits, number, parent) }
  held_parents = Set.of(direct.filter(parent => not ready.has(parent))).keys().sorted()
  prove every parent: Version { direct.has(parent) == is_parent(commit, parent) }
  prove every parent: Version {
    held_parents.has(parent) == (direct.has(parent) and not ready.has(parent))
  }

  prove is_ascending(held_parents)
  untranslated = release.untranslated(history, number).sorted()
  prove untranslated.all_distinct(passage => passage)
  replaced_by = release.replacements(history, number)
  prove every later: Version {
    release.replaces(history.commits, later, number)
      == any _, other in replaced_by { other == later }
  }

  prove every passage, later in replaced_by { not is_ready(history.commits, later) } by {
    release.released_together(history.commits, history.commits, passage, number, later)
  }

  prove every parent in held_parents { direct.has(parent) }
  prove untranslated.size + held_parents.size + replaced_by.size > 0
  Held { number, author: commit.author, untranslated, held_parents, replaced_by }
}

// Returns the edit, if it's held, and every held edit that it waits for, however indirectly. Their
// untranslated passages are all that its release needs.
pub fn of_edit(history: History, number: Version) -> List<Held> {
  proved require number <= history.size()
  spec commits = history.commits
  claim every held in result {
    explains(history, held) and rests_on(commits, number, held.number)
  }

  claim every other in 1..=commits.size {
    if rests_on(commits, number, other) and not is_ready(commits, other) {
      any held in result { held.number == other }
    }
  }

  claim is_oldest_first(result)

  ready = release.released(history)
  needed = held_under(history, number, ready)
  var found = List<Held>()
  for index in 0..history.size() {
    if needed.has(index + 1) { found.push(explain(history, index + 1, ready)) }
  }

  found
}

// A released edit waits for no held one, so the search stops there.
fn held_under(history: History, number: Version, ready: Set<Version>) -> Set<Version> {
  spec commits = history.commits
  proved require number <= history.size()
  proved require every other: Version { ready.has(other) == is_ready(commits, other) }
  claim every other in 1..=commits.size {
    result.has(other) == (rests_on(commits, number, other) and not is_ready(commits, other))
  }

  proof release.rests_on_itself(commits, number)
  var needed = Set<Version>(), pending: List<Version> = [number]
  while pending.pop() is some(next) {
    invariant every other in pending { other <= commits.size and rests_on(commits, number, other) }
    invariant every other in needed { rests_on(commits, number, other) and not ready.has(other) }
    invariant ready.has(number) or needed.has(number) or pending.has(number)
    invariant every member: Version, other: Version {
      if needed.has(member) and is_parent_or_replacer(commits, member, other) {
        ready.has(other) or needed.has(other) or pending.has(other)
      }
    }

    prove every other: Version {
      if is_parent_or_replacer(commits, next, other) { rests_on(commits, number, other) }
    } by {
      release.parent_or_replacer_is_waited_for(history, next, other)
      release.rests_on_next(commits, number, next, other)
    }

    if not ready.has(next) and needed.add(next) {
      pending.append(release.parents_and_replacers(history, next))
    }
  }

  prove every other in 1..=commits.size {
    if rests_on(commits, number, other) { is_ready(commits, other) or needed.has(other) }
  } by {
    release.search_is_done(history, needed, number, other)
  }

  needed
}
