// What editors and translators commit. Each transaction is one line of JSON.
import json { Json }
import unicode

pub type Language = en | ar

// A passage is named PAGE/NAME, as in baggage/allowance. Stored names are read as this type too, so
// the stricter rule for new ones is in History.new_refusal.
pub type Passage = Text where is_passage(it), "must be PAGE/NAME"

fn is_passage(text: Str) -> Bool {
  (page, some(name)) = text.cut('/') else return false
  not page.is_empty() and not name.is_empty()
}

pub fn page_of(passage: Passage) -> Str {
  claim not result.has('/') and (result.bytes + ['/']).is_prefix_of(passage.bytes)

  passage.cut('/').0
}

// Stored commits are read as this type too, so a stricter rule goes in History.new_refusal.
pub type Filled = Text where not unicode.trim(it).is_empty(), "can't be blank"

// Whether the character is anything but white space, a control or a mark that isn't drawn.
pub fn is_visible_char(c: Char) -> Bool {
  not (c.is_space() or unicode.category(c) == :control or unicode.is_default_ignorable(c))
}

pub fn is_visible(text: Str) -> Bool { text.chars.any(c => is_visible_char(c)) }

// Whether a reader can see all of a name: what isn't visible is just a space between two words.
pub spec fn is_plain(name: [Char]) -> Bool {
  every at in 0..name.size { is_visible_char(name[at]) or is_gap(name, at) }
}

spec fn is_gap(name: [Char], at: Int) -> Bool {
  0 < at < name.size - 1
    and name[at] == ' '
    and is_visible_char(name[at - 1])
    and is_visible_char(name[at + 1])
    and name[at - 1] != '/'
    and name[at + 1] != '/'
}

// Returns the first character that a new passage's name may not have.
pub fn hidden_char(passage: Passage) -> Char? {
  claim (result is none) == is_plain(passage.char_list())

  name = passage.char_list()
  for at, c in name {
    invariant every earlier in 0..at { is_visible_char(name[earlier]) or is_gap(name, earlier) }

    if is_visible_char(c) { continue }
    if c != ' ' or not is_in_word(name.get(at - 1)) or not is_in_word(name.get(at + 1)) { return c }
  }

  none
}

fn is_in_word(neighbor: Char?) -> Bool { neighbor is some(c) and is_visible_char(c) and c != '/' }

// Commits are numbered from 1, and a version of a passage has the number of the edit that made it.
pub type Version = Int where it >= 1

// What an edit makes of a passage: its text in one language, or nothing.
pub type Content = en(Filled) | ar(Filled) | removed

pub fn Content.is_invisible(self) -> Bool {
  match self {
    :en(text) | :ar(text) => not is_visible(text)
    :removed => false
  }
}

// `base` is the version that the editor read, or none for a passage that has never existed.
// `replace` asks for the passage's earlier texts to be dropped if they're still untranslated.
pub data Change { base: Version? = none, to: Content, replace: Bool = false }

// A change that doesn't use `replace` is saved and logged without it.
pub Change is Json { omits_defaults = true }

// One version of a passage in both languages. One text is what the translator read, and the other
// is what they wrote. A correction has the commit whose pair it takes the place of in `corrects`.
pub data Translation {
  passage: Passage,
  version: Version,
  en: Filled,
  ar: Filled,
  corrects: Version? = none,
}

// Returns the pair as readers get it, with no sign of whether it's a correction.
pub fn Translation.for_readers(self) -> Translation {
  claim result.passage == @passage and result.version == @version
  claim result.en == @en and result.ar == @ar and result.corrects is none

  Translation { ..self, corrects: none }
}

pub fn Translation.was_made_from(self, source: Content) -> Bool {
  match source {
    :en(text) => @en == text
    :ar(text) => @ar == text
    :removed => false
  }
}

// An edit has `changes`, and a translator's commit has `translations`. `after` names versions of
// passages that an edit relies on, and that it mustn't be public without.
pub data Transaction {
  author: Filled,
  changes: Map<Passage, Change> = Map(),
  after: Map<Passage, Version> = Map(),
  translations: List<Translation> = [],
}
  where changes.is_empty() != translations.is_empty(),
    "needs changes or translations, but not both",
    after.is_empty() or translations.is_empty(), "only an edit can have `after`"

pub Transaction is Json

pub fn Transaction.touches(self, passage: Passage) -> Bool {
  @changes.has(passage) or @translations.any(translation => translation.passage == passage)
}

// A transaction and its commit's number, as the store saves it and `log` prints it.
pub data Record { number: Version, transaction: Transaction }
pub Record is Json { is_saved = true }

pub data Malformed { reason: Text }

pub fn parse(line: [u8]) -> Transaction {
  json.decode_strict<Transaction>(line) catch e {
    // The reader only sees this line, so where it names one, it isn't the batch's.
    described = "{e.reason}"
    reason = described.trim_prefix("line 1: ")

    // The error's own text hides a Map's keys, and so wouldn't name the passage.
    fail Malformed { reason: if e.path.is_empty() { reason } else { "{e.path}: {reason}" } }
  }
}
