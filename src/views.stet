// What each command that only reads prints: lines of JSON, or the rows that become them.
import json { Json }
import ./blockers { Held, explains, is_oldest_first }
import ./history { History, has_text, has_version, is_edit, is_latest, is_replaced, matches_source }
import ./release { is_ready, lacks_translation, rests_on }
import ./snapshot { Pages, is_laid_out, is_newest_ready, is_public, shows }
import ./transaction {
  Content, Filled, Language, Passage, Record, Transaction, Translation, Version, page_of,
}

pub type NotFound = public_page(Text) | edit_number(Version)

// `snapshot` is the last commit that counts, which `--at` takes to give the same answer again.
data Reading { snapshot: Size, pages: Pages }
Reading is Json

// Gives every public page if there are no names.
pub fn read(history: History, names: [Text]) -> Text {
  claim succeeds == every name in names { has_public_page(history.commits, name) }
  claim if succeeds { json.means(result, reading(history, names)) }

  "{json.encode(reading(history, names))}\n"
}

fn reading(history: History, names: [Text]) -> Reading {
  spec commits = history.commits
  claim succeeds == every name in names { has_public_page(commits, name) }
  claim if succeeds {
    result.snapshot == commits.size and is_laid_out(result.pages)
  }

  // It has every public pair of the pages that were asked for, and nothing else.
  claim if succeeds {
    every pair: Translation {
      shows(result.pages, pair) == (is_public(commits, pair) and is_asked_for(names, pair.passage))
    }
  }

  // No pair mixes two versions.
  claim if succeeds {
    every _, page in result.pages {
      every pair in page { matches_source(commits, pair) }
    }
  }

  // A correction is shown like any other pair.
  claim if succeeds {
    every pair: Translation {
      if shows(result.pages, pair) { pair.corrects is none }
    }
  }

  // No text that was replaced is shown.
  claim if succeeds {
    every pair: Translation {
      if shows(result.pages, pair) { not is_replaced(commits, pair.passage, pair.version) }
    }
  }

  // Nobody who's shown one passage of an edit is left without another that they asked for.
  claim if succeeds {
    every seen: Translation, version: Version, other: Passage {
      if shows(result.pages, seen)
          and version <= seen.version
          and has_version(commits, seen.passage, version)
          and has_version(commits, other, version)
          and is_asked_for(names, other) {
        is_up_to(commits, result.pages, other, version)
      }
    }
  }

  var pages = snapshot.pages(snapshot.of(history))
  for name in names {
    if not pages.has(name) { fail NotFound.public_page(name) }
  }

  wanted = Set.of(names)
  if not wanted.is_empty() { pages.retain((name, _) => wanted.has(name)) }
  Reading { snapshot: history.size(), pages }
}

spec fn has_public_page(commits: [Transaction], name: Text) -> Bool {
  any pair: Translation { is_public(commits, pair) and page_of(pair.passage) == name }
}

spec fn is_asked_for(names: [Text], passage: Passage) -> Bool {
  names.is_empty() or any name in names { name == page_of(passage) }
}

// Whether the pages have this version of the passage or a later one, unless it's been removed
// since.
spec fn is_up_to(commits: [Transaction], pages: Pages, passage: Passage, version: Int) -> Bool {
  (any pair: Translation {
    pair.passage == passage and pair.version >= version and shows(pages, pair)
  })
    or any removal in version..=commits.size {
      is_newest_ready(commits, passage, removal) and not has_text(commits, passage, removal)
    }
}

pub data Draft { passage: Passage, version: Version, content: Content, released: Bool }
pub Draft is Json

// Gives each passage's latest version, which is the base for the next change to it. That's why
// removed passages are included.
pub fn drafts(history: History, pages: [Text]) -> List<Draft> {
  spec commits = history.commits
  claim every row: Draft {
    result.has(row) == (is_draft(commits, row) and is_asked_for(pages, row.passage))
  }

  claim result.all_distinct(row => row.passage)

  wanted = Set.of(pages)
  ready = release.released(history)
  var rows = List<Draft>()
  for index, commit in history.commits {
    invariant every row: Draft {
      rows.has(row)
        == (is_draft(commits, row) and is_asked_for(pages, row.passage) and row.version <= index)
    }

    invariant rows.all_distinct(row => row.passage)

    version: Version = index + 1
    for passage, change in commit.changes {
      invariant every row: Draft {
        rows.has(row)
          == (is_draft(commits, row)
            and is_asked_for(pages, row.passage)
            and (row.version <= index or (row.version == version and not _rest.has(row.passage))))
      }

      invariant rows.all_distinct(row => row.passage)

      is_wanted = wanted.is_empty() or wanted.has(page_of(passage))
      if is_wanted and history.latest(passage) == version {
        rows.push(Draft { passage, version, content: change.to, released: ready.has(version) })
      }
    }
  }

  rows.sort_by(row => (page_of(row.passage), row.passage[..]))
  rows
}

// Whether the row has its passage's latest version, with that version's own content and state.
spec fn is_draft(commits: [Transaction], row: Draft) -> Bool {
  is_latest(commits, commits.size, row.passage, row.version)
    and row.content == commits[row.version - 1].changes[row.passage].to
    and row.released == is_ready(commits, row.version)
}

// Gives every held edit, or just those that keep one edit from readers.
pub fn held(history: History, number: Version?) -> List<Held> {
  spec commits = history.commits
  claim fails == (number is some(wanted) and not is_edit(commits, wanted))
  claim if succeeds {
    is_oldest_first(result) and every row in result { explains(history, row) }
  }

  claim if succeeds {
    every other in 1..=commits.size {
      (any row in result { row.number == other })
        == (not is_ready(commits, other) and is_needed_by(commits, number, other))
    }
  }

  wanted = number else return blockers.all(history)
  exists = history.commits.get(wanted - 1) is some(commit) and not commit.changes.is_empty()
  if not exists { fail NotFound.edit_number(wanted) }
  blockers.of_edit(history, wanted)
}

// Whether the edit that was asked about rests on the other. If none was, every edit counts.
spec fn is_needed_by(commits: [Transaction], number: Version?, other: Int) -> Bool {
  if number is some(wanted) { rests_on(commits, wanted, other) } else { true }
}

// A Translation with one language left for the translator to fill in.
pub data Job { passage: Passage, version: Version, en: Filled? = none, ar: Filled? = none }
pub Job is Json

pub fn jobs(history: History, number: Version?, into: Language?) -> List<Job> {
  spec commits = history.commits
  claim fails == (number is some(wanted) and not is_edit(commits, wanted))

  // No text that the release needs is left out, and no translator is given one that it doesn't.
  claim if succeeds {
    every job: Job {
      result.has(job) == (is_job(commits, job, into) and is_needed_by(commits, number, job.version))
    }
  }

  claim if succeeds { result.all_distinct(job => job) }

  var rows = List<Job>()
  edits = held(history, number)
  for index, waiting in edits {
    invariant every job: Job {
      rows.has(job)
        == (is_job(commits, job, into)
          and any done in edits[..index] { done.number == job.version })
    }

    add_jobs(edit rows, history, waiting, into)
  }

  rows
}

fn add_jobs(edit rows: List<Job>, history: History, waiting: Held, into: Language?) {
  proved require explains(history, waiting)
  proved require rows.all_distinct(job => job)
    and every job in rows { job.version != waiting.number }
  claim rows.all_distinct(job => job)
  claim every job: Job {
    rows.has(job)
      == ((old rows).has(job)
        or (is_job(history.commits, job, into) and job.version == waiting.number))
  }

  version = waiting.number
  for index, passage in waiting.untranslated {
    invariant every job: Job {
      rows.has(job)
        == ((old rows).has(job)
          or (is_job(history.commits, job, into)
            and job.version == version
            and waiting.untranslated[..index].has(job.passage)))
    }

    invariant rows.all_distinct(job => job)

    change = history.change(passage, version) else panic("an edit's passage has its version")
    match change.to {
      :en(text) => if into != :en { rows.push(Job { passage, version, en: text }) }
      :ar(text) => if into != :ar { rows.push(Job { passage, version, ar: text }) }
      :removed => panic("a removal needs no translation")
    }
  }
}

// Whether the job has the text of a version that lacks a translation into the language, if one is
// given, and has nothing in its other language.
spec fn is_job(commits: [Transaction], job: Job, into: Language?) -> Bool {
  lacks_translation(commits, job.passage, job.version)
    and match commits[job.version - 1].changes[job.passage].to {
      :en(text) => job.en == text and job.ar is none and (into else :ar) == :ar
      :ar(text) => job.ar == text and job.en is none and (into else :en) == :en
      :removed => false
    }
}

// Gives every commit, or those that change or translate one passage.
pub fn log(history: History, passage: Passage?) -> Text {
  var text = ""
  for index, commit in history.commits {
    if passage is some(wanted) and not commit.touches(wanted) { continue }
    text.add(json_lines([Record { number: index + 1, transaction: commit }]))
  }

  text
}

pub fn json_lines<T: Json>(rows: [T]) -> Text {
  var text = ""
  for row in rows { text.add("{json.encode(row)}\n") }
  text
}
