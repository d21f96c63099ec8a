// What README.md promises of replacements, corrections and repeats, beyond any one call's claims.
part of history

// A commit with `replace` replaces each earlier version that, just then, has text, has no
// translation and isn't replaced already. Nothing else is replaced, and no commit undoes a
// replacement.
pub proof fn replaces_just_then(
  commits: [Transaction],
  next: Transaction,
  passage: Passage,
  version: Version,
  later: Version,
) {
  require meets_stored_rules(commits, next)
  claim is_replaced_by(commits + [next], passage, version, later)
    == (is_replaced_by(commits, passage, version, later)
      or (later == commits.size + 1
        and next.changes.get(passage) is some(change)
        and change.replace
        and has_text(commits, passage, version)
        and not is_translated(commits, passage, version)
        and not is_replaced(commits, passage, version)))

  prove every number in version + 1..=commits.size {
    if has_text(commits, passage, version)
        and not is_translated(commits, passage, version)
        and is_replacing(commits, passage, number) {
      is_replaced(commits, passage, version)
    }
  } by {
    some_is_first(commits, passage, version, number)
  }
}

// Each pair of a commit becomes its version's one current translation. Every other version keeps
// the one that it had.
pub proof fn takes_its_place(commits: [Transaction], next: Transaction, pair: Translation) {
  claim is_current(commits + [next], pair)
    == if translates(next, pair.passage, pair.version) {
      any translation in next.translations { translation.for_readers() == pair }
    } else {
      is_current(commits, pair)
    }
}

// Whatever has happened since, a transaction that has been committed can't be added again, and so
// can't bring back a wording that was corrected.
pub proof fn never_added_twice(history: History, transaction: Transaction) {
  claim if is_repeat(history.commits, transaction) {
    not meets_stored_rules(history.commits, transaction)
  }
}
