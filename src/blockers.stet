// What holds back each edit that isn't public yet.
import json { Json }
import ./history { History }
import ./release { builds_on, is_ready, lacks_translation }
import ./transaction { Filled, Passage, Version }

// `waits_for` has the held edits that this one builds on directly, oldest first.
pub data Held {
  number: Version,
  author: Filled,
  untranslated: List<Passage>,
  waits_for: List<Version>,
}

pub Held is Json { number as "edit" }

// Returns the held edits, oldest first.
pub fn all(history: History) -> List<Held> {
  claim every held in result { explains(history, held) }
  claim every number in 1..=history.size() {
    is_ready(history.commits, number) or any held in result { held.number == number }
  }

  ready = release.released(history)
  var found = List<Held>()
  for index in 0..history.size() {
    if not ready.has(index + 1) { found.push(explain(history, index + 1, ready)) }
  }

  found
}

// Whether the edit is really held, has at least one reason, and has only true ones.
pub spec fn explains(history: History, held: Held) -> Bool {
  held.number <= history.size()
    and not is_ready(history.commits, held.number)
    and held.untranslated.size + held.waits_for.size > 0
    and (every passage: Passage {
      held.untranslated.has(passage) == lacks_translation(history.commits, passage, held.number)
    })
    and every earlier in held.waits_for {
      builds_on(history.commits, held.number, earlier) and not is_ready(history.commits, earlier)
    }
}

fn explain(history: History, number: Version, ready: Set<Version>) -> Held {
  proved require number <= history.size() and not ready.has(number)
  proved require every other: Version { ready.has(other) == is_ready(history.commits, other) }
  claim result.number == number and explains(history, result)

  proof release.parents_are_enough(history, number)
  commit = history.commits[number - 1]
  direct = release.parents(commit)
  prove every parent in direct { builds_on(history.commits, number, parent) }
  waits_for = Set.of(direct.filter(parent => not ready.has(parent))).keys().sorted()
  Held {
    number,
    author: commit.author,
    untranslated: release.untranslated(history, number).sorted(),
    waits_for,
  }
}

// Returns the edit, if it's held, and every held edit that it builds on, however indirectly. Their
// untranslated passages are all that its release needs.
pub fn of_edit(history: History, number: Version) -> List<Held> {
  var needed = Set.of([number]), found = List<Held>()

  // An edit waits only for older ones, so one pass from the newest finds them all.
  for held in reverse all(history) {
    if needed.has(held.number) {
      needed.extend(held.waits_for)
      found.push(held)
    }
  }

  found.reversed()
}
