// Every transaction that has been committed, in order, and the two sets of rules for another.
//
// - The stored rules hold for every commit. A load checks them again, by `add_stored`, so a
//   stricter one would keep old stores from opening.
// - The new rules are for what's committed from now on, by `commit_new`. They include the stored
//   ones, and a stricter rule goes here.
part promises/history, proofs/history

import ./transaction {
  Change, Passage, Transaction, Translation, Version, hidden_char, is_plain, is_visible,
}

// Where a pair is: the index of its commit, and its position in that commit.
data PairLocation { index: Size, position: Size }

// A passage, its version and a pair's `corrects`. No two committed pairs have the same.
type Turn = (Passage, Version, Version?)

pub type History {
  // Commit n is at index n - 1.
  pub readonly commits: List<Transaction> = [],
  // Each passage's versions, oldest first.
  versions: Map<Passage, List<Version>> = Map(),
  // Just those that were committed with `replace`.
  replacing: Map<Passage, List<Version>> = Map(),
  // Where each version's current translation is.
  translated: Map<(Passage, Version), PairLocation> = Map(),
  // The commit of each pair that has since been corrected, so that its repeat is still found.
  corrected: Map<Turn, Version> = Map(),
}
  // A passage's versions form one line: each was written by someone who read the one before it.
  claim every index, commit in @commits {
    every passage, change in commit.changes { is_latest(@commits, index, passage, change.base) }
  }

  // An edit relies only on versions that came before it.
  claim every index, commit in @commits {
    every passage, version in commit.after {
      version <= index and has_version(@commits, passage, version)
    }
  }

  // Every translation was made from the very text of the version that it names.
  claim every commit in @commits {
    every translation in commit.translations { matches_source(@commits, translation) }
  }

  // A version's translations form one line too: each but the first names the one before it.
  claim every index, commit in @commits {
    are_distinct(commit.translations)
      and every translation in commit.translations { follows_last(@commits, index, translation) }
  }

  // The indexes agree with the commits.
  claim every passage: Passage {
    lists_versions(@commits, passage, versions_of(@versions, passage))
  }
  claim every passage: Passage {
    lists_replacing(@commits, passage, versions_of(@replacing, passage))
  }
  claim every index, commit in @commits {
    every translation in commit.translations {
      @translated.get(key_of(translation)) is some(at)
        and index <= at.index
        and (index == at.index or @corrected.get(turn_of(translation)) == index + 1)
    }
  }
  claim every key, at in @translated { has_pair_at(@commits, at, key) }

  // No method changes or drops a commit.
  claim every method { extends(@commits, old @commits) }

pub spec fn extends(commits: [Transaction], earlier: [Transaction]) -> Bool {
  earlier.size <= commits.size and identical(commits[..earlier.size], earlier)
}

// Whether the commit exists, and is an editor's and not a translator's.
pub spec fn is_edit(commits: [Transaction], number: Int) -> Bool {
  1 <= number <= commits.size and not commits[number - 1].changes.is_empty()
}

pub spec fn has_version(commits: [Transaction], passage: Passage, version: Int) -> Bool {
  1 <= version <= commits.size and commits[version - 1].changes.has(passage)
}

// Whether `version` is the passage's newest in the first `count` commits, or none if it has none.
pub spec fn is_latest(
  commits: [Transaction],
  count: Int,
  passage: Passage,
  version: Version?,
) -> Bool {
  (if version is some(number) {
    number <= count and has_version(commits, passage, number)
  } else {
    true
  })
    and every index, commit in commits {
      if (version else 0) <= index < count { not commit.changes.has(passage) }
    }
}

// Whether the list has every version of the passage and no other, oldest first.
spec fn lists_versions(commits: [Transaction], passage: Passage, versions: [Version]) -> Bool {
  (every version in versions { has_version(commits, passage, version) })
    and (every index, commit in commits {
      if commit.changes.has(passage) {
        any version in versions { version == index + 1 }
      }
    })
    and is_ascending(versions)
}

spec fn lists_replacing(commits: [Transaction], passage: Passage, versions: [Version]) -> Bool {
  (every version in versions { is_replacing(commits, passage, version) })
    and (every number in 1..=commits.size {
      if is_replacing(commits, passage, number) {
        any version in versions { version == number }
      }
    })
    and is_ascending(versions)
}

// Whether the versions are oldest first, with none repeated.
pub spec fn is_ascending(versions: [Version]) -> Bool {
  every later, version in versions {
    every earlier in 0..later { versions[earlier] < version }
  }
}

spec fn versions_of(versions: Map<Passage, List<Version>>, passage: Passage) -> [Version] {
  if versions.get(passage) is some(found) { found } else { [] }
}

// Whether there's a translation of that version at that location.
spec fn has_pair_at(commits: [Transaction], at: PairLocation, key: (Passage, Version)) -> Bool {
  at.index < commits.size
    and at.position < commits[at.index].translations.size
    and key_of(commits[at.index].translations[at.position]) == key
}

// Whether the translation names a version, and has that version's text in that version's language.
pub spec fn matches_source(commits: [Transaction], translation: Translation) -> Bool {
  has_version(commits, translation.passage, translation.version)
    and match commits[translation.version - 1].changes[translation.passage].to {
      :en(text) => translation.en == text
      :ar(text) => translation.ar == text
      :removed => false
    }
}

pub spec fn is_translated(commits: [Transaction], passage: Passage, version: Int) -> Bool {
  any commit in commits { translates(commit, passage, version) }
}

pub spec fn translates(commit: Transaction, passage: Passage, version: Int) -> Bool {
  any translation in commit.translations {
    translation.passage == passage and translation.version == version
  }
}

// Whether the pair's `corrects` is the last of the first `count` commits to translate its version,
// or none if none of them does.
spec fn follows_last(commits: [Transaction], count: Int, pair: Translation) -> Bool {
  (if pair.corrects is some(number) {
    number <= count
      and number <= commits.size
      and translates(commits[number - 1], pair.passage, pair.version)
  } else {
    true
  })
    and every index, commit in commits {
      if (pair.corrects else 0) <= index < count {
        not translates(commit, pair.passage, pair.version)
      }
    }
}

// Whether a translator committed this wording for the version, and no later commit corrected it.
pub spec fn is_current(commits: [Transaction], pair: Translation) -> Bool {
  any index, commit in commits {
    (any translation in commit.translations { translation.for_readers() == pair })
      and every later in index + 1..commits.size {
        not translates(commits[later], pair.passage, pair.version)
      }
  }
}

pub spec fn is_replacing(commits: [Transaction], passage: Passage, version: Int) -> Bool {
  has_version(commits, passage, version) and commits[version - 1].changes[passage].replace
}

// Whether the later edit replaced this version. A replaced version can't be translated, so one that
// has a translation had it in time, and one that has none went to the first `replace` after it.
pub spec fn is_replaced_by(
  commits: [Transaction],
  passage: Passage,
  version: Int,
  later: Int,
) -> Bool {
  has_text(commits, passage, version)
    and not is_translated(commits, passage, version)
    and version < later
    and is_replacing(commits, passage, later)
    and every between in version + 1..later { not is_replacing(commits, passage, between) }
}

pub spec fn is_replaced(commits: [Transaction], passage: Passage, version: Int) -> Bool {
  any later in 1..=commits.size { is_replaced_by(commits, passage, version, later) }
}

fn key_of(translation: Translation) -> (Passage, Version) {
  claim result.0 == translation.passage and result.1 == translation.version

  (translation.passage, translation.version)
}

fn turn_of(translation: Translation) -> Turn {
  (translation.passage, translation.version, translation.corrects)
}

pub type Refusal =
  | stale_base(passage: Passage, latest: Version?)
  | nothing_to_remove(passage: Passage)
  | no_such_version(passage: Passage, version: Version)
  | different_source(passage: Passage, version: Version)
  | already_translated(passage: Passage, version: Version)
  | nothing_to_correct(passage: Passage, version: Version)
  | stale_correction(passage: Passage, version: Version, current: Version)
  | corrected_twice(passage: Passage, version: Version)
  | not_theirs(passage: Passage, version: Version, translator: Text)
  | replaced(passage: Passage, version: Version, later: Version)
  | blank_author
  | blank_text(passage: Passage)
  | one_language(passage: Passage, version: Version)
  | hidden_in_name(passage: Passage, character: Char)

pub fn History.new() -> History { History {} }

// Returns the number of the last commit, or 0 if there's none.
pub fn History.size(self) -> Size {
  claim result == @commits.size

  @commits.size
}

pub fn History.latest(self, passage: Passage) -> Version? {
  claim is_latest(@commits, @commits.size, passage, result)

  (try @versions.get(passage)).last()
}

// Returns the change that made this version of the passage, if there is such a version.
pub fn History.change(self, passage: Passage, version: Version) -> read Change? {
  (try @commits.get(version - 1)).changes.get(passage)
}

// Returns the version's current translation, which is its last correction if it has any.
pub fn History.translation(self, passage: Passage, version: Version) -> read Translation? {
  claim (result is not none) == is_translated(@commits, passage, version)
  claim if result is some(found) {
    found.passage == passage
      and found.version == version
      and matches_source(@commits, found)
      and every pair: Translation {
        (key_of(pair) == key_of(found) and is_current(@commits, pair))
          == (pair == found.for_readers())
      }
  }

  at = try @translated.get((passage, version))
  @commits[at.index].translations[at.position]
}

// Returns the edit that replaced this version of the passage, if one did.
pub fn History.replacement(self, passage: Passage, version: Version) -> Version? {
  claim (result is not none) == is_replaced(@commits, passage, version)
  claim every later: Version {
    (result == later) == is_replaced_by(@commits, passage, version, later)
  }

  later = try first_after(try @replacing.get(passage), version)
  source = try @change(passage, version)
  if source.to is :removed or @translated.has((passage, version)) { none } else { later }
}

fn History.change_refusal(self, passage: Passage, change: Change) -> Refusal? {
  claim (result is none) == may_change(@commits, passage, change)

  latest = @latest(passage)
  if change.base != latest { return :stale_base(passage, latest) }

  is_there =
    latest is some(version) and @change(passage, version) is some(last) and last.to is not :removed
  if change.to is :removed and not is_there { return :nothing_to_remove(passage) }
  none
}

fn History.translation_refusal(self, translation: Translation) -> Refusal? {
  claim (result is none) == may_translate(@commits, translation)

  (passage, version) = key_of(translation)
  source = @change(passage, version) else return :no_such_version(passage, version)
  if @replacement(passage, version) is some(later) { return :replaced(passage, version, later) }
  if not translation.was_made_from(source.to) { return :different_source(passage, version) }

  current: Version? = @translated.get((passage, version)).map(at => at.index + 1)
  if translation.corrects == current { return none }
  number = current else return :nothing_to_correct(passage, version)
  if translation.corrects is none { return :already_translated(passage, version) }
  :stale_correction(passage, version, number)
}

fn History.translations_refusal(self, translations: [Translation]) -> Refusal? {
  claim (result is none)
    == (are_distinct(translations)
      and every translation in translations { may_translate(@commits, translation) })

  var seen = Set<(Passage, Version)>()
  for position, translation in translations {
    invariant every key: (Passage, Version) {
      seen.has(key) == any earlier in translations[..position] { key_of(earlier) == key }
    }

    invariant are_distinct(translations[..position])

    if @translation_refusal(translation) is some(reason) { return reason }
    if seen.add(key_of(translation)) { continue }
    (passage, version) = key_of(translation)
    if translation.corrects is none { return :already_translated(passage, version) }
    return :corrected_twice(passage, version)
  }

  none
}

spec fn are_distinct(translations: [Translation]) -> Bool {
  every later, translation in translations {
    every earlier in 0..later { key_of(translations[earlier]) != key_of(translation) }
  }
}

// Whether the transaction may be stored next after these commits.
pub spec fn meets_stored_rules(commits: [Transaction], transaction: Transaction) -> Bool {
  (every passage, change in transaction.changes { may_change(commits, passage, change) })
    and (every passage, version in transaction.after { has_version(commits, passage, version) })
    and are_distinct(transaction.translations)
    and every translation in transaction.translations { may_translate(commits, translation) }
}

spec fn may_translate(commits: [Transaction], translation: Translation) -> Bool {
  matches_source(commits, translation)
    and follows_last(commits, commits.size, translation)
    and not is_replaced(commits, translation.passage, translation.version)
}

pub spec fn may_change(commits: [Transaction], passage: Passage, change: Change) -> Bool {
  is_latest(commits, commits.size, passage, change.base)
    and (change.to is not :removed or has_text(commits, passage, change.base else 0))
}

pub spec fn has_text(commits: [Transaction], passage: Passage, version: Int) -> Bool {
  has_version(commits, passage, version)
    and commits[version - 1].changes[passage].to is not :removed
}

fn History.stored_refusal(self, transaction: Transaction) -> Refusal? {
  claim (result is none) == meets_stored_rules(@commits, transaction)

  for passage, change in transaction.changes {
    if @change_refusal(passage, change) is some(reason) { return reason }
  }

  for passage, version in transaction.after {
    if @change(passage, version) is none { return :no_such_version(passage, version) }
  }

  @translations_refusal(transaction.translations)
}

// Adds a transaction that a store already has as the next commit, or fails with a Refusal.
pub fn History.add_stored(edit self, take transaction: Transaction) {
  claim succeeds == meets_stored_rules(old @commits, old transaction)
  claim if succeeds { identical(@commits, old @commits + [old transaction]) }
  claim if fails { identical(self, old self) }

  if @stored_refusal(transaction) is some(reason) { fail reason }
  @push(transaction)
}

// Adds the next commit, and brings the indexes up to date.
fn History.push(edit self, take transaction: Transaction) {
  proved require meets_stored_rules(@commits, transaction)
  claim identical(@commits, old @commits + [old transaction])

  // A pair that's been corrected has a different turn from the one that's current.
  prove every index, commit in @commits {
    every translation in commit.translations {
      if @translated.get(key_of(translation)) is some(at) {
        current = @commits[at.index].translations[at.position]
        if index == at.index {
          current == translation
        } else {
          current.corrects != translation.corrects
        }
      }
    }
  }

  prove every translation in transaction.translations {
    if @translated.get(key_of(translation)) is some(at) { translation.corrects == at.index + 1 }
  }

  add_versions(edit @versions, transaction.changes, @commits.size + 1, _ => true)
  add_versions(edit @replacing, transaction.changes, @commits.size + 1, change => change.replace)
  add_corrected(edit @corrected, transaction.translations, @translated, @commits)
  add_locations(edit @translated, transaction.translations, @commits.size)
  @commits.push(transaction)
}

// Returns the number of the commit that equals this transaction. There's at most one, because
// committing a transaction makes its bases stale, and its pairs' `corrects` too.
pub fn History.find(self, transaction: Transaction) -> Version? {
  claim if result is some(number) {
    number <= @commits.size and @commits[number - 1] == transaction
  }

  claim every index, commit in @commits {
    if commit == transaction { result == index + 1 }
  }

  number = try @rival(transaction)
  if @commits.get(number - 1) == transaction { number } else { none }
}

// Returns the commit that has already taken the place of the transaction's first item.
fn History.rival(self, transaction: Transaction) -> Version? {
  claim every index, commit in @commits {
    if commit == transaction { result == index + 1 }
  }

  for passage, change in transaction.changes { return @successor(passage, change.base) }

  first = try transaction.translations.first()
  at = try @translated.get(key_of(first))
  current = @commits[at.index].translations[at.position]
  if current.corrects == first.corrects { at.index + 1 } else { @corrected.get(turn_of(first)) }
}

// Returns the version of the passage that was written over this base, if there's one yet.
fn History.successor(self, passage: Passage, base: Version?) -> Version? {
  claim every index, commit in @commits {
    if commit.changes.get(passage) is some(change) and change.base == base { result == index + 1 }
  }

  first_after(try @versions.get(passage), base else 0)
}

fn first_after(versions: [Version], number: Int) -> Version? {
  versions.get(versions.partition_point(version => version <= number))
}

pub spec fn is_repeat(commits: [Transaction], transaction: Transaction) -> Bool {
  any commit in commits { commit == transaction }
}

// Whether the author and the new texts can be seen. A stored version may be invisible, and then its
// translation has to be too, so that it neither holds its edit for good nor shows one language.
spec fn is_legible(transaction: Transaction) -> Bool {
  is_visible(transaction.author)
    and (every _, change in transaction.changes { not change.to.is_invisible() })
    and every pair in transaction.translations { is_visible(pair.en) == is_visible(pair.ar) }
}

fn blank_refusal(transaction: Transaction) -> Refusal? {
  claim (result is none) == is_legible(transaction)

  if not is_visible(transaction.author) { return :blank_author }
  for passage, change in transaction.changes {
    if change.to.is_invisible() { return :blank_text(passage) }
  }

  for pair in transaction.translations {
    if is_visible(pair.en) != is_visible(pair.ar) {
      return :one_language(pair.passage, pair.version)
    }
  }

  none
}

// Whether each passage that the transaction starts has a plain name.
spec fn has_plain_names(commits: [Transaction], transaction: Transaction) -> Bool {
  every passage, _ in transaction.changes {
    is_plain(passage.char_list()) or any commit in commits { commit.changes.has(passage) }
  }
}

fn History.name_refusal(self, transaction: Transaction) -> Refusal? {
  claim (result is none) == has_plain_names(@commits, transaction)

  for passage, _ in transaction.changes {
    if @latest(passage) is none and hidden_char(passage) is some(character) {
      return :hidden_in_name(passage, character)
    }
  }

  none
}

// Whether each commit that the transaction's pairs correct has the same author.
spec fn corrects_own(commits: [Transaction], transaction: Transaction) -> Bool {
  every pair in transaction.translations {
    if pair.corrects is some(number) and number <= commits.size {
      commits[number - 1].author == transaction.author
    }
  }
}

fn History.author_refusal(self, transaction: Transaction) -> Refusal? {
  claim (result is none) == corrects_own(@commits, transaction)

  for pair in transaction.translations {
    number = pair.corrects else continue
    if @commits.get(number - 1) is some(corrected) and corrected.author != transaction.author {
      return :not_theirs(pair.passage, pair.version, corrected.author)
    }
  }

  none
}

// Whether the commit at this index translated the pair's version, and no later one did.
spec fn is_last_to_translate(commits: [Transaction], index: Int, pair: Translation) -> Bool {
  0 <= index < commits.size
    and translates(commits[index], pair.passage, pair.version)
    and every later in index + 1..commits.size {
      not translates(commits[later], pair.passage, pair.version)
    }
}

// Whether a transaction that isn't a repeat may be committed next.
pub spec fn meets_new_rules(commits: [Transaction], transaction: Transaction) -> Bool {
  is_legible(transaction)
    and has_plain_names(commits, transaction)
    and corrects_own(commits, transaction)
    and meets_stored_rules(commits, transaction)
}

// Returns the first fault in this order. The author comes last, since a wrong `corrects` may name
// anyone's commit.
fn History.new_refusal(self, transaction: Transaction) -> Refusal? {
  claim (result is none) == meets_new_rules(@commits, transaction)

  if blank_refusal(transaction) is some(reason) { return reason }
  if @name_refusal(transaction) is some(reason) { return reason }
  if @stored_refusal(transaction) is some(reason) { return reason }
  @author_refusal(transaction)
}

// Adds a transaction that a writer has sent, and returns its number, or fails with a Refusal. A
// repeat gets its old number and isn't added, so a script that never got its answer can try again.
pub fn History.commit_new(edit self, take transaction: Transaction) -> Version {
  spec was_sent = is_repeat(old @commits, old transaction)
  claim succeeds == (was_sent or meets_new_rules(old @commits, old transaction))
  claim if succeeds {
    result <= @commits.size and @commits[result - 1] == old transaction
  }

  claim if was_sent or fails { identical(self, old self) }
  claim if succeeds and not was_sent { identical(@commits, old @commits + [old transaction]) }

  // Nobody adds a pair for a version that someone else was the last to translate.
  claim if succeeds and not was_sent {
    every pair in (old transaction).translations {
      every index, earlier in old @commits {
        if is_last_to_translate(old @commits, index, pair) {
          earlier.author == (old transaction).author
        }
      }
    }
  }

  if @find(transaction) is some(number) { return number }
  if @new_refusal(transaction) is some(reason) { fail reason }
  @push(transaction)
  @size()
}

// Adds the version to the list of each passage whose change is one to list.
fn add_versions(
  edit versions: Map<Passage, List<Version>>,
  changes: Map<Passage, Change>,
  version: Version,
  is_listed: pure fn(Change) -> Bool,
) {
  claim every passage: Passage {
    versions_of(versions, passage)
      == versions_of(old versions, passage)
        + if changes.get(passage) is some(change) and is_listed(change) { [version] } else { [] }
  }

  for passage, change in changes {
    if is_listed(change) { versions.get_or_insert(passage, []).push(version) }
  }
}

// Records the pairs that these translations correct, which `locations` still has as current.
fn add_corrected(
  edit corrected: Map<Turn, Version>,
  translations: [Translation],
  locations: Map<(Passage, Version), PairLocation>,
  commits: [Transaction],
) {
  proved require are_distinct(translations)
  proved require every key, at in locations { has_pair_at(commits, at, key) }
  claim every translation in translations {
    if translation.corrects is some(number) and locations.get(key_of(translation)) is some(at) {
      corrected.get(turn_of(commits[at.index].translations[at.position])) == number
    }
  }

  claim every turn: Turn {
    corrected.get(turn) == (old corrected).get(turn)
      or (locations.get((turn.0, turn.1)) is some(at)
        and turn == turn_of(commits[at.index].translations[at.position])
        and any translation in translations { key_of(translation) == (turn.0, turn.1) })
  }

  for translation in translations {
    number = translation.corrects else continue
    at = locations[key_of(translation)]
    corrected[turn_of(commits[at.index].translations[at.position])] = number
  }
}

fn add_locations(
  edit locations: Map<(Passage, Version), PairLocation>,
  translations: [Translation],
  index: Size,
) {
  proved require are_distinct(translations)
  claim every position, translation in translations {
    locations.get(key_of(translation)) == PairLocation { index, position }
  }

  claim every key: (Passage, Version) {
    locations.get(key) == (old locations).get(key)
      or any translation in translations { key_of(translation) == key }
  }

  for position, translation in translations {
    locations[key_of(translation)] = PairLocation { index, position }
  }
}
