// What README.md promises of releases, beyond any one call's claims.
part of release

// An edit and the one that replaced its text are released by the same commit. At no point up to
// `later` is one ready without the other, or has the replaced text a translation to show readers.
pub proof fn released_together(
  now: [Transaction],
  later: [Transaction],
  passage: Passage,
  version: Version,
  replacer: Version,
) {
  require extends(later, now) and is_replaced_by(later, passage, version, replacer)
  claim is_ready(now, version) == is_ready(now, replacer)
  claim not is_translated(now, passage, version)

  if replacer <= now.size {
    prove is_replaced_by(now, passage, version, replacer)

    // Each waits for the other.
    prove replaces(now, replacer, version) and builds_on(now, replacer, version)
    waited_for_is_ready(now, version, replacer)
  } else if version <= now.size {
    // Until it's replaced, the text holds its own edit back.
    prove lacks_translation(now, passage, version)
  }
}

// No later commit takes a released edit back from readers.
pub proof fn stays_ready(commits: [Transaction], next: Transaction, number: Int) {
  claim if is_ready(commits, number) { is_ready(commits + [next], number) }

  longer = commits + [next]

  // A ready edit has nothing left to replace, so it never comes to wait for more.
  prove every member in 1..=longer.size {
    if is_ready(commits, member) {
      is_complete(longer, member) and every other in 1..=longer.size {
        if waits_for(longer, member, other) { is_ready(commits, other) }
      }
    }
  } by {
    ready_is_complete(commits, member)
    prove every other in 1..=longer.size {
      if waits_for(longer, member, other) { is_ready(commits, other) }
    } by {
      waited_for_is_ready(commits, member, other)
    }
  }

  all_are_ready(longer, member => is_ready(commits, member), number)
}

// An edit that's fully translated, along with all that it builds on, is never held. Where nothing
// has been replaced, no other is released.
pub proof fn translated_is_ready(commits: [Transaction], number: Int) {
  decreases number
  claim if is_translated_throughout(commits, number) { is_ready(commits, number) }
  claim if is_ready(commits, number)
      and every passage: Passage, version: Version { not is_replaced(commits, passage, version) } {
    is_translated_throughout(commits, number)
  }

  all_are_ready(commits, member => is_translated_throughout(commits, member), number)
  prove every earlier in 1..number {
    if is_ready(commits, number)
        and builds_on(commits, number, earlier)
        and every passage: Passage, version: Version {
          not is_replaced(commits, passage, version)
        } {
      is_translated_throughout(commits, earlier)
    }
  } by {
    waited_for_is_ready(commits, number, earlier)
    translated_is_ready(commits, earlier)
  }
}

// Whether the commit and everything that it builds on are fully translated.
pub spec fn is_translated_throughout(commits: [Transaction], number: Int) -> Bool {
  decreases number

  is_fully_translated(commits, number) and every earlier in 1..number {
    if builds_on(commits, number, earlier) { is_translated_throughout(commits, earlier) }
  }
}

pub spec fn is_fully_translated(commits: [Transaction], number: Int) -> Bool {
  1 <= number <= commits.size and every passage, change in commits[number - 1].changes {
    change.to is :removed or is_translated(commits, passage, number)
  }
}

// A correction never changes which edits are released. After a translator's commit, an edit is
// released exactly when the pairs without `corrects` supply all that it was missing.
pub proof fn corrections_release_nothing(
  now: History,
  later: History,
  next: Transaction,
  number: Version,
) {
  require meets_stored_rules(now.commits, next) and next.changes.is_empty() and number <= now.size()
  require identical(later.commits, now.commits + [next])
  claim is_ready(later.commits, number) == every passage: Passage, version: Version {
    if rests_on(now.commits, number, version) and lacks_translation(now.commits, passage, version) {
      any pair in next.translations {
        pair.corrects is none and pair.passage == passage and pair.version == version
      }
    }
  }

  claim if every pair in next.translations { pair.corrects is not none } {
    is_ready(later.commits, number) == is_ready(now.commits, number)
  }

  prove every passage: Passage, version: Version, replacer: Version {
    is_replaced_by(later.commits, passage, version, replacer)
      == is_replaced_by(now.commits, passage, version, replacer)
  }

  missing_texts_release(now.commits, later.commits, number)
}

// Whatever else is committed, so long as it replaces nothing, an edit is released exactly when the
// texts that were missing from it and from the edits that it rests on have all been translated.
// Those are what `todo EDIT` lists.
pub proof fn missing_texts_release(now: [Transaction], later: [Transaction], number: Version) {
  require extends(later, now) and number <= now.size
  require every passage: Passage, version: Version, replacer: Version {
    is_replaced_by(later, passage, version, replacer)
      == is_replaced_by(now, passage, version, replacer)
  }

  claim is_ready(later, number) == every passage: Passage, version: Version {
    if rests_on(now, number, version) and lacks_translation(now, passage, version) {
      is_translated(later, passage, version)
    }
  }

  prove every other in 1..=later.size {
    rests_on(later, number, other) == (other <= now.size and rests_on(now, number, other))
  } by {
    rests_on_the_same(now, later, number, other)
  }
}
