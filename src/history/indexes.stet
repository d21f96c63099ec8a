// The indexes by which a History answers without searching its commits.
part of history

// Where a pair is: the index of its commit, and its position in that commit.
data PairLocation { index: Size, position: Size }

// A passage, its version and a pair's `corrects`. No two committed pairs have the same.
type Turn = (Passage, Version, Version?)

fn key_of(translation: Translation) -> (Passage, Version) {
  claim result.0 == translation.passage and result.1 == translation.version

  (translation.passage, translation.version)
}

fn turn_of(translation: Translation) -> Turn {
  (translation.passage, translation.version, translation.corrects)
}

// Whether the list has every version of the passage and no other, oldest first.
spec fn lists_versions(commits: [Transaction], passage: Passage, versions: [Version]) -> Bool {
  (every version in versions { has_version(commits, passage, version) })
    and (every index, commit in commits {
      if commit.changes.has(passage) {
        any version in versions { version == index + 1 }
      }
    })
    and is_ascending(versions)
}

spec fn lists_replacing(commits: [Transaction], passage: Passage, versions: [Version]) -> Bool {
  (every version in versions { is_replacing(commits, passage, version) })
    and (every number in 1..=commits.size {
      if is_replacing(commits, passage, number) {
        any version in versions { version == number }
      }
    })
    and is_ascending(versions)
}

spec fn versions_of(versions: Map<Passage, List<Version>>, passage: Passage) -> [Version] {
  if versions.get(passage) is some(found) { found } else { [] }
}

// Whether there's a translation of that version at that location.
spec fn has_pair_at(commits: [Transaction], at: PairLocation, key: (Passage, Version)) -> Bool {
  at.index < commits.size
    and at.position < commits[at.index].translations.size
    and key_of(commits[at.index].translations[at.position]) == key
}

// Adds the next commit, and brings the indexes up to date.
fn History.push(edit self, take transaction: Transaction) {
  proved require meets_stored_rules(@commits, transaction)
  claim identical(@commits, old @commits + [old transaction])

  // A pair that's been corrected has a different turn from the one that's current.
  prove every index, commit in @commits {
    every translation in commit.translations {
      if @translated.get(key_of(translation)) is some(at) {
        current = @commits[at.index].translations[at.position]
        if index == at.index {
          current == translation
        } else {
          current.corrects != translation.corrects
        }
      }
    }
  }

  prove every translation in transaction.translations {
    if @translated.get(key_of(translation)) is some(at) { translation.corrects == at.index + 1 }
  }

  add_versions(edit @versions, transaction.changes, @commits.size + 1, _ => true)
  add_versions(edit @replacing, transaction.changes, @commits.size + 1, change => change.replace)
  add_corrected(edit @corrected, transaction.translations, @translated, @commits)
  add_locations(edit @translated, transaction.translations, @commits.size)
  @commits.push(transaction)
}

// Adds the version to the list of each passage whose change is one to list.
fn add_versions(
  edit versions: Map<Passage, List<Version>>,
  changes: Map<Passage, Change>,
  version: Version,
  is_listed: pure fn(Change) -> Bool,
) {
  claim every passage: Passage {
    versions_of(versions, passage)
      == versions_of(old versions, passage)
        + if changes.get(passage) is some(change) and is_listed(change) { [version] } else { [] }
  }

  for passage, change in changes {
    if is_listed(change) { versions.get_or_insert(passage, []).push(version) }
  }
}

// Records the pairs that these translations correct, which `locations` still has as current.
fn add_corrected(
  edit corrected: Map<Turn, Version>,
  translations: [Translation],
  locations: Map<(Passage, Version), PairLocation>,
  commits: [Transaction],
) {
  proved require are_distinct(translations)
  proved require every key, at in locations { has_pair_at(commits, at, key) }
  claim every translation in translations {
    if translation.corrects is some(number) and locations.get(key_of(translation)) is some(at) {
      corrected.get(turn_of(commits[at.index].translations[at.position])) == number
    }
  }

  claim every turn: Turn {
    corrected.get(turn) == (old corrected).get(turn)
      or (locations.get((turn.0, turn.1)) is some(at)
        and turn == turn_of(commits[at.index].translations[at.position])
        and any translation in translations { key_of(translation) == (turn.0, turn.1) })
  }

  for translation in translations {
    number = translation.corrects else continue
    at = locations[key_of(translation)]
    corrected[turn_of(commits[at.index].translations[at.position])] = number
  }
}

fn add_locations(
  edit locations: Map<(Passage, Version), PairLocation>,
  translations: [Translation],
  index: Size,
) {
  proved require are_distinct(translations)
  claim every position, translation in translations {
    locations.get(key_of(translation)) == PairLocation { index, position }
  }

  claim every key: (Passage, Version) {
    locations.get(key) == (old locations).get(key)
      or any translation in translations { key_of(translation) == key }
  }

  for position, translation in translations {
    locations[key_of(translation)] = PairLocation { index, position }
  }
}

// Returns the commit that has already taken the place of the transaction's first item.
fn History.rival(self, transaction: Transaction) -> Version? {
  claim every index, commit in @commits {
    if commit == transaction { result == index + 1 }
  }

  for passage, change in transaction.changes { return @successor(passage, change.base) }

  first = try transaction.translations.first()
  at = try @translated.get(key_of(first))
  current = @commits[at.index].translations[at.position]
  if current.corrects == first.corrects { at.index + 1 } else { @corrected.get(turn_of(first)) }
}

// Returns the version of the passage that was written over this base, if there's one yet.
fn History.successor(self, passage: Passage, base: Version?) -> Version? {
  claim every index, commit in @commits {
    if commit.changes.get(passage) is some(change) and change.base == base { result == index + 1 }
  }

  first_after(try @versions.get(passage), base else 0)
}

fn first_after(versions: [Version], number: Int) -> Version? {
  versions.get(versions.partition_point(version => version <= number))
}
