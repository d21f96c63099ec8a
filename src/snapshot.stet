// What readers get: the newest released version of each passage, in both languages.
import ./history {
  History, has_text, has_version, is_current, is_replaced, is_replaced_by, is_translated,
  matches_source,
}
import ./release { is_ready }
import ./transaction { Passage, Transaction, Translation, Version, page_of }

pub type Snapshot = Map<Passage, Translation>

pub fn of(history: History) -> Snapshot {
  spec commits = history.commits

  // Each pair is the last that a translator committed, for that very version of that passage.
  claim every passage, pair in result {
    pair.passage == passage and matches_source(commits, pair) and is_current(commits, pair)
  }

  // No text that was replaced is among them.
  claim every passage, pair in result { not is_replaced(commits, passage, pair.version) }

  // Readers get each passage's newest ready version, unless that version removes it.
  claim every passage, pair in result { is_newest_ready(commits, passage, pair.version) }
  claim every passage: Passage, version: Version {
    if is_newest_ready(commits, passage, version) {
      result.has(passage) == has_text(commits, passage, version)
    }
  }

  claim every pair: Translation {
    (result.get(pair.passage) == pair) == is_public(commits, pair)
  }

  // Nobody sees half of an edit: all its passages have caught up with it, or none has.
  claim every passage: Passage, version: Version {
    if has_version(commits, passage, version) {
      has_caught_up(commits, result, passage, version) == is_ready(commits, version)
    }
  }

  versions = public_versions(history)
  pairs = pairs_at(history, versions)

  prove every passage: Passage, version: Version {
    is_newest_ready(commits, passage, version) == (versions.get(passage) == version)
  }

  // The newest ready version wasn't replaced, or its replacement would be ready too.
  prove every passage: Passage, version: Version {
    if is_newest_ready(commits, passage, version) and has_text(commits, passage, version) {
      is_translated(commits, passage, version)
    }
  } by {
    release.ready_is_complete(commits, version)
    prove every later in 1..=commits.size {
      not is_replaced_by(commits, passage, version, later)
    } by {
      if is_replaced_by(commits, passage, version, later) {
        release.released_together(commits, commits, passage, version, later)
      }
    }
  }

  // A passage's versions become ready in order, so a newer one never shows a held edit's work.
  prove every passage: Passage, version: Version {
    if has_version(commits, passage, version) {
      is_ready(commits, version) == (version <= (versions.get(passage) else 0))
    }
  } by {
    release.older_is_ready(commits, passage, version, versions.get(passage) else 0)
  }

  pairs
}

// A version that removes its passage has no translation, and so is left out.
fn pairs_at(history: History, versions: Map<Passage, Version>) -> Snapshot {
  claim every passage, pair in result {
    pair.passage == passage
      and versions.get(passage) == pair.version
      and matches_source(history.commits, pair)
      and is_current(history.commits, pair)
  }

  claim every passage, version in versions {
    if is_translated(history.commits, passage, version) { result.has(passage) }
  }

  var pairs = Snapshot()
  for passage, version in versions {
    if history.translation(passage, version) is some(pair) { pairs[passage] = pair.for_readers() }
  }

  pairs
}

// Whether this is the current translation of its passage's newest ready version.
pub spec fn is_public(commits: [Transaction], pair: Translation) -> Bool {
  is_newest_ready(commits, pair.passage, pair.version) and is_current(commits, pair)
}

pub spec fn is_newest_ready(commits: [Transaction], passage: Passage, version: Int) -> Bool {
  has_version(commits, passage, version)
    and is_ready(commits, version)
    and every later in version + 1..=commits.size {
      not (has_version(commits, passage, later) and is_ready(commits, later))
    }
}

// Whether readers see the passage as of this version or a later one, which may be its removal.
pub spec fn has_caught_up(
  commits: [Transaction],
  pairs: Snapshot,
  passage: Passage,
  version: Int,
) -> Bool {
  if pairs.get(passage) is some(pair) { return pair.version >= version }
  any removal in version..=commits.size {
    is_newest_ready(commits, passage, removal) and not has_text(commits, passage, removal)
  }
}

fn public_versions(history: History) -> Map<Passage, Version> {
  spec commits = history.commits
  claim every passage, version in result { is_newest_ready(commits, passage, version) }
  claim every passage: Passage, version: Version {
    if has_version(commits, passage, version) and is_ready(commits, version) {
      result.get(passage) is some(newest) and newest >= version
    }
  }

  ready = release.released(history)
  var versions = Map<Passage, Version>()
  for index, commit in history.commits {
    invariant every passage, version in versions {
      version <= index and has_version(commits, passage, version) and is_ready(commits, version)
    }

    invariant every passage: Passage, version: Version {
      if version <= index
          and has_version(commits, passage, version)
          and is_ready(commits, version) {
        versions.get(passage) is some(newest) and newest >= version
      }
    }

    if ready.has(index + 1) { set_versions(edit versions, commit, index + 1) }
  }

  versions
}

fn set_versions(edit versions: Map<Passage, Version>, commit: Transaction, version: Version) {
  claim every passage: Passage {
    versions.get(passage)
      == if commit.changes.has(passage) { version } else { (old versions).get(passage) }
  }

  for passage, _ in commit.changes { versions[passage] = version }
}

pub type Pages = Map<Text, List<Translation>>

// Groups the pairs by page. Pages and their passages are in order of name.
pub fn pages(pairs: Snapshot) -> Pages {
  proved require every passage, pair in pairs { pair.passage == passage }
  claim is_laid_out(result)
  claim every pair: Translation { shows(result, pair) == (pairs.get(pair.passage) == pair) }

  var by_page = Pages()
  sorted = pairs.values().sorted_by(pair => (page_of(pair.passage), pair.passage[..]))
  for index, pair in sorted {
    invariant is_laid_out(by_page)
    invariant every other: Translation { shows(by_page, other) == sorted[..index].has(other) }

    by_page.get_or_insert(page_of(pair.passage), []).push(pair)
  }

  by_page
}

pub spec fn shows(by_page: Pages, pair: Translation) -> Bool {
  by_page.get(page_of(pair.passage)) is some(page) and page.has(pair)
}

// Whether no page is empty, and each has only its own passages, once each and in order of name.
pub spec fn is_laid_out(by_page: Pages) -> Bool {
  every name, page in by_page {
    not page.is_empty() and every later, pair in page {
      page_of(pair.passage) == name
        and every earlier in 0..later { page[earlier].passage < pair.passage }
    }
  }
}
