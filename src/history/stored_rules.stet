// The rules that every commit keeps, whichever release wrote it.
part of history

// Whether the transaction may be stored next after these commits.
pub spec fn meets_stored_rules(commits: [Transaction], transaction: Transaction) -> Bool {
  (every passage, change in transaction.changes { may_change(commits, passage, change) })
    and (every passage, version in transaction.after { has_version(commits, passage, version) })
    and are_distinct(transaction.translations)
    and every translation in transaction.translations { may_translate(commits, translation) }
}

pub spec fn may_change(commits: [Transaction], passage: Passage, change: Change) -> Bool {
  is_latest(commits, commits.size, passage, change.base)
    and (change.to is not :removed or has_text(commits, passage, change.base else 0))
}

spec fn may_translate(commits: [Transaction], translation: Translation) -> Bool {
  matches_source(commits, translation)
    and follows_last(commits, commits.size, translation)
    and not is_replaced(commits, translation.passage, translation.version)
}

// Returns the first fault in the changes, or else in `after`, or else in the translations.
fn History.stored_refusal(self, transaction: Transaction) -> Refusal? {
  claim (result is none) == meets_stored_rules(@commits, transaction)

  for passage, change in transaction.changes {
    if @change_refusal(passage, change) is some(reason) { return reason }
  }

  for passage, version in transaction.after {
    if @change(passage, version) is none { return :no_such_version(passage, version) }
  }

  @translations_refusal(transaction.translations)
}

fn History.change_refusal(self, passage: Passage, change: Change) -> Refusal? {
  claim (result is none) == may_change(@commits, passage, change)

  latest = @latest(passage)
  if change.base != latest { return :stale_base(passage, latest) }

  is_there =
    latest is some(version) and @change(passage, version) is some(last) and last.to is not :removed
  if change.to is :removed and not is_there { return :nothing_to_remove(passage) }
  none
}

fn History.translation_refusal(self, translation: Translation) -> Refusal? {
  claim (result is none) == may_translate(@commits, translation)

  (passage, version) = key_of(translation)
  source = @change(passage, version) else return :no_such_version(passage, version)
  if @replacement(passage, version) is some(later) { return :replaced(passage, version, later) }
  if not translation.was_made_from(source.to) { return :different_source(passage, version) }

  current: Version? = @translated.get((passage, version)).map(at => at.index + 1)
  if translation.corrects == current { return none }
  number = current else return :nothing_to_correct(passage, version)
  if translation.corrects is none { return :already_translated(passage, version) }
  :stale_correction(passage, version, number)
}

fn History.translations_refusal(self, translations: [Translation]) -> Refusal? {
  claim (result is none)
    == (are_distinct(translations)
      and every translation in translations { may_translate(@commits, translation) })

  var seen = Set<(Passage, Version)>()
  for position, translation in translations {
    invariant every key: (Passage, Version) {
      seen.has(key) == any earlier in translations[..position] { key_of(earlier) == key }
    }

    invariant are_distinct(translations[..position])

    if @translation_refusal(translation) is some(reason) { return reason }
    if seen.add(key_of(translation)) { continue }
    (passage, version) = key_of(translation)
    if translation.corrects is none { return :already_translated(passage, version) }
    return :corrected_twice(passage, version)
  }

  none
}
