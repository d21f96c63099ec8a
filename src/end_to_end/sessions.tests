// Runs the real main beside the model, on generated sessions of good, repeated and spoiled commits.
import server/scenarios { CommandResult, run_command }
import ./machine { with_store }
import ./model { Cell, Commit, Kind, Model, Pair, Slot, Stray, Write, refuses }

// A u8 picks one of the things that there are at that point, such as a version or a commit.
type Step =
  | change(first: (Slot, Kind), others: Few<(Slot, Kind)>, after: Few<(Slot, u8)>)
  | remove(u8)
  | replace(first: (Slot, Kind), others: Few<(Slot, Kind, Bool)>, after: Few<(Slot, u8)>)
  | replace_waiting(u8, Kind)
  | translate_replaced(u8)
  | translate(first: u8, others: Few<u8>)
  | translate_all_but(u8?)
  | correct(first: (u8, Wording), others: Few<(u8, Wording)>)
  | correct_any(text: u8, commit: u8)
  | repeat(u8)
  | spoil(Step, Flaw)

// A correction has new wording, or that of the version's first translation.
type Wording = fresh | original

// Most of these get a transaction refused, but that's for the model to say.
type Flaw =
  | other_author
  | other_text
  | older_version
  | newer_version
  | removal
  | other_replace
  | pasted_name(Stray)
  | unknown_after(Slot)
  | swapped_languages
  | pair_twice
  | older_corrects
  | newer_corrects
  | no_corrects
  | reversed

type Few<T> = List<T> where it.size <= 2
type Batch = List<Step> where 1 <= it.size <= 3
type Session = List<Batch> where it.size <= 24
type Steps = List<Step> where it.size <= 24

fn pick<T: Copy>(items: [T], choice: u8) -> T? {
  if items.is_empty() { none } else { items[Int(choice) % items.size] }
}

// Every text names its language, passage and version, so no two can be mistaken for each other.
fn text_for(kind: Kind, slot: Slot, version: Int) -> Text {
  if kind == :removed { "" } else { "{kind.name} {slot.name} {version}" }
}

// Returns the step's transaction, or none if there's nothing for it to do.
fn transaction_for(model: Model, step: Step) -> Commit? {
  waiting = model.waiting().map(cell => (cell.write.slot, cell.version))
  texts = model.cells().filter(cell => cell.write.kind != :removed)
  match step {
    :change(first, others, after) =>
      editing(model, ([first] + others).map(((slot, kind)) => (slot, kind, false)), after)
    :replace((slot, kind), others, after) => editing(model, [(slot, kind, true)] + others, after)
    :replace_waiting(choice, kind) =>
      editing(model, [((try pick(waiting, choice)).0, kind, true)], [])
    :translate_replaced(choice) => {
      row = try pick(model.replaced(), choice)
      translating([(row.cell.write.slot, row.cell.version)])
    }
    :remove(choice) => {
      // This may pick a passage that has been removed already.
      cell = try pick(Slot.all.filter_map(slot => model.versions(slot).last()), choice)
      write = Write { slot: cell.write.slot, base: cell.version, kind: :removed, text: "" }
      Commit { author: "lee", writes: [write] }
    }
    :translate(first, others) =>
      translating(([first] + others).filter_map(choice => pick(waiting, choice)))
    :translate_all_but(choice) => {
      left_out = if choice is some(number) { pick(waiting, number) } else { none }
      translating(waiting.filter(version => version != left_out))
    }
    :correct(first, others) => {
      // A text that has no translation gets its first, so some of these transactions are mixed.
      cell = try pick(
        texts.filter(cell => model.pair(cell.write.slot, cell.version) is not none),
        first.0,
      )
      pairs =
        others.filter_map(((choice, wording)) => next_pair(model, try pick(texts, choice), wording))

      // It's sent by the last pair's translator. The others may be someone else's.
      last = next_pair(model, cell, first.1)
      Commit { author: model.commits[last.corrects - 1].author, pairs: pairs + [last] }
    }
    :correct_any(choice, number) => {
      // This may name any commit, even its own, for a version that may have no translation.
      pair = next_pair(model, try pick(texts, choice), :fresh)
      Commit {
        author: "omar",
        pairs: [Pair { ..pair, corrects: Int(number) % (model.commits.size + 1) + 1 }],
      }
    }
    :repeat(choice) => pick(model.commits, choice)
    :spoil(inner, flaw) => spoiled(try transaction_for(model, inner), flaw)
  }
}

// Each Bool says whether that change has `replace`.
fn editing(model: Model, wanted: [(Slot, Kind, Bool)], after: [(Slot, u8)]) -> Commit? {
  var commit = Commit { author: "mona" }
  for slot, (kind, replace) in Map.of(wanted, change => (change.0, (change.1, change.2))) {
    latest = model.versions(slot).last()
    if kind == :removed and (latest?.write.kind else :removed) == :removed { continue }
    text = text_for(kind, slot, model.commits.size + 1)
    commit.writes.push(Write { slot, base: latest?.version else 0, kind, text, replace })
  }

  for slot, choice in Map.of_pairs(after) {
    if pick(model.versions(slot), choice) is some(cell) { commit.after.push((slot, cell.version)) }
  }

  if commit.writes.is_empty() { none } else { commit }
}

fn translating(versions: [(Slot, Int)]) -> Commit? {
  if versions.is_empty() { return none }
  pairs = Set.of(versions).map(((slot, version)) => Pair {
    slot,
    version,
    en: text_for(:en, slot, version),
    ar: text_for(:ar, slot, version),
  })

  Commit { author: if pairs[0].version % 2 == 0 { "sara" } else { "omar" }, pairs }
}

fn next_pair(model: Model, cell: Cell, wording: Wording) -> Pair {
  (slot, version) = (cell.write.slot, cell.version)
  var pair = Pair {
    slot,
    version,
    en: text_for(:en, slot, version),
    ar: text_for(:ar, slot, version),
  }

  if model.pair(slot, version) is some((last, _)) { pair.corrects = last }
  edit translated = if cell.write.kind == :en { pair.ar } else { pair.en }
  if wording == :fresh { translated.add(" as of {model.commits.size + 1}") }
  pair
}

// Flaws go in the last item, so that a check which stops at the first would miss them.
fn spoiled(take commit: Commit, flaw: Flaw) -> Commit {
  if flaw == :other_author { commit.author.add(" again") }
  if flaw == :reversed {
    commit.writes.reverse()
    commit.after.reverse()
    commit.pairs.reverse()
  }

  if commit.writes.pop() is some(write) {
    commit.writes.push(match flaw {
      :other_text => Write { ..write, kind: :en, text: "{write.text}!" }
      :older_version => Write { ..write, base: max(write.base - 1, 0) }
      :newer_version => Write { ..write, base: write.base + 1 }
      :removal => Write { ..write, kind: :removed, text: "" }
      :other_replace => Write { ..write, replace: not write.replace }
      :pasted_name(stray) => Write { ..write, base: 0, stray }
      else => write
    })

    if flaw is :unknown_after(slot) { commit.after = [(slot, write.base + 1)] }
  }

  if commit.pairs.pop() is some(pair) {
    if flaw == :pair_twice { commit.pairs.push(pair) }
    commit.pairs.push(match flaw {
      :other_text => Pair { ..pair, ar: "{pair.ar}!" }
      :older_version => Pair { ..pair, version: max(pair.version - 1, 1) }
      :newer_version => Pair { ..pair, version: pair.version + 1 }
      :swapped_languages => Pair { ..pair, en: pair.ar, ar: pair.en }
      :older_corrects => Pair { ..pair, corrects: max(pair.corrects - 1, 1) }
      :newer_corrects => Pair { ..pair, corrects: pair.corrects + 1 }
      :no_corrects => Pair { ..pair, corrects: 0 }
      else => pair
    })
  }

  commit
}

// Each line is written as if those before it had been committed.
fn lines_for(take model: Model, batch: Batch) -> List<Commit> {
  var lines = List<Commit>()
  for step in batch {
    line = transaction_for(model, step) else continue
    _ = model.commit([line])
    lines.push(line)
  }

  lines
}

fn send(edit model: Model, lines: [Commit]) {
  if lines.is_empty() { return }
  input = lines.map(line => line.json()).join("\n")
  expect run_command("s commit", input: input) == model.commit(lines)
}

fn expect_releases(model: Model) {
  expect run_command("s read") == model.read([])
  expect run_command("s todo") == model.todo(none, none)
  expect run_command("s blockers") == model.blockers(none)
  for number in 1..=model.commits.size + 1 {
    expect run_command("s todo {number}") == model.todo(number, none)
    expect run_command("s blockers {number}") == model.blockers(number)
  }
}

test "receipts, refusals, pages, jobs and blockers agree with the model after every batch" (
  session: Session,
) with scenarios {
  with_store([], () => {
    var model = Model {}
    for batch in session {
      send(edit model, lines_for(model, batch))
      expect_releases(model)
    }

    // Sending everything again changes nothing.
    send(edit model, copy model.commits)
    expect_releases(model)
  })
}

// A page that's named twice is still given once, and "seats" is a page that never exists.
fn page_choices() -> List<List<Text>> {
  [[], ["bags"], ["bags-extra"], ["مقاعد"], ["desk", "bags", "desk"], ["bags", "seats"]]
}

// `at` is the option that asks for the model's point in the history, or else is empty.
fn expect_views(model: Model, at: Str) {
  for names in page_choices() {
    expect run_command("s read {names.join(" ")} {at}") == model.read(names)
    expect run_command("s drafts {names.join(" ")} {at}") == model.drafts(names)
  }

  expect run_command("s log {at}") == model.log(none)
  for slot in Slot.all {
    expect run_command("s log {slot.passage} {at}") == model.log(slot)
  }

  expect run_command("s blockers {at}") == model.blockers(none)
  if model.edits().last() is some(number) {
    expect run_command("s blockers {number} {at}") == model.blockers(number)
  }
}

// With one line in each command, there's a moment just after every commit at which to read.
test "--at gives what was shown just after that commit, whatever has happened since" (steps: Steps)
    with scenarios {
  with_store([], () => {
    var model = Model {}, shown: List<CommandResult> = [run_command("s read")]
    for step in steps {
      send(edit model, lines_for(model, [step]))
      if model.commits.size == shown.size { shown.push(run_command("s read")) }
    }

    for count, reading in shown {
      expect run_command("s read --at {count}") == reading
      expect_views(Model { commits: model.commits[..count] }, "--at {count}")
    }

    last = model.commits.size
    for command in ["read", "drafts", "blockers", "log"] {
      expect run_command("s {command} --at {last + 1}")
        == refuses("there's no commit {last + 1}: the store has {last}")
    }
  })
}

test "named pages, drafts, the log and one language's jobs agree with the model" (session: Session)
    with scenarios {
  with_store([], () => {
    var model = Model {}
    for batch in session {
      send(edit model, lines_for(model, batch))
      expect_views(model, "")
      for into in [Kind.en, :ar] {
        expect run_command("s todo --into {into.name}") == model.todo(none, into)
        number = model.edits().last() else continue
        expect run_command("s todo {number} --into {into.name}") == model.todo(number, into)
      }
    }
  })
}
