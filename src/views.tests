// Compares receipts and views with a slow model of the spec, on generated histories.
import ./batch
import ./samples { editing, translating }
import ./transaction { Transaction }

table Slot | passage: Passage | page: Str {
  fee      | "bags/fee"       | "bags"
  size     | "bags/size"      | "bags"
  pay      | "desk/pay"       | "desk"
}

type Kind = en | ar | removed

// A translator's numbers each pick one of the versions that are waiting.
type Step = change(first: (Slot, Kind), second: (Slot, Kind)?, after: Slot?) | translate(u8, u8?)

// One version of one passage. `after` is the edit that its transaction relies on.
data Cell { slot: Slot, version: Version, kind: Kind, after: Version?, is_translated: Bool = false }

fn Cell.text(self, language: Str) -> Text { "{language} {@slot.name} {@version}" }
fn Cell.is_waiting(self) -> Bool { @kind != :removed and not @is_translated }
fn Cell.label(self) -> Text { "\"passage\":\"{@slot.passage}\",\"version\":{@version}" }
fn Cell.field(self, language: Str) -> Text { "\"{language}\":\"{@text(language)}\"" }

data Model { cells: List<Cell> = [], commits: Int = 0 }

fn Model.latest(self, slot: Slot) -> Cell? { @cells.filter(cell => cell.slot == slot).last() }

// Returns the edit, and all that it builds on.
fn Model.ancestry(self, version: Int) -> Set<Int> {
  var found = Set.of([version])
  for cell in reverse @cells {
    if not found.has(cell.version) { continue }
    if cell.after is some(relied_on) { _ = found.add(relied_on) }
    for older in @cells {
      if older.slot == cell.slot and older.version < cell.version { _ = found.add(older.version) }
    }
  }

  found
}

fn Model.waiting_for(self, version: Int) -> List<Cell> {
  edits = @ancestry(version)
  @cells.filter(cell => cell.is_waiting() and edits.has(cell.version))
}

fn Model.edits(self) -> List<Int> { Set.of(@cells.map(cell => Int(cell.version))).keys() }

fn Model.public_edits(self) -> List<Int> {
  @edits().filter(version => @waiting_for(version).is_empty())
}

fn Model.reading(self) -> Text {
  public = @public_edits()
  var pages = List<Text>()
  for page in ["bags", "desk"] {
    var pairs = List<Text>()
    for slot in Slot.all.filter(slot => slot.page == page) {
      versions = @cells.filter(cell => cell.slot == slot and public.has(cell.version))
      if versions.last() is some(cell) and cell.kind != :removed {
        pairs.push("\{{cell.label()},{cell.field("en")},{cell.field("ar")}}")
      }
    }

    if not pairs.is_empty() { pages.push("\"{page}\":[{pairs.join(",")}]") }
  }

  "\{\"snapshot\":{@commits},\"pages\":\{{pages.join(",")}}}\n"
}

fn job_lines(cells: [Cell]) -> Text {
  cells
    .sorted_by(cell => (cell.version, Int(cell.slot)))
    .map(cell => "\{{cell.label()},{cell.field(cell.kind.name)}}\n")
    .join("")
}

// Takes the step, and returns it as a transaction. Returns none if there's nothing for it to do.
fn Model.take_step(edit self, step: Step) -> Transaction? {
  made = match step {
    :change(first, second, after) => try @change([first, second else first], after)
    :translate(first, second) => try @translate([first, second else first])
  }

  @commits += 1
  made
}

fn Model.change(edit self, wanted: [(Slot, Kind)], after: Slot?) -> Transaction? {
  relied_on = if after is some(slot) { @latest(slot) } else { none }
  var changes = List<(Passage, Int, Content)>()
  for slot, kind in Map.of_pairs(wanted) {
    base = @latest(slot)
    if kind == :removed and (base?.kind else :removed) == :removed { continue }
    cell = Cell { slot, version: @commits + 1, kind, after: relied_on?.version }
    content: Content = match kind {
      :en => :en(cell.text("en"))
      :ar => :ar(cell.text("ar"))
      :removed => :removed
    }

    changes.push((slot.passage, base?.version else 0, content))
    @cells.push(cell)
  }

  if changes.is_empty() { return none }
  cell = relied_on else return editing(changes)
  editing(changes, after: [(cell.slot.passage, cell.version)])
}

fn Model.translate(edit self, picks: [u8]) -> Transaction? {
  waiting = @cells.filter(cell => cell.is_waiting())
  if waiting.is_empty() { return none }
  chosen = Set.of(picks.map(pick => Int(pick) % waiting.size)).map(index => waiting[index])
  for edit cell in @cells {
    if chosen.has(cell) { cell.is_translated = true }
  }

  translating(
    chosen.map(cell => (cell.slot.passage, cell.version, cell.text("en"), cell.text("ar")))
  )
}

type Steps = List<Step> where it.size <= 24

test "receipts, pages, jobs and blockers agree with the model after every commit" (steps: Steps) {
  var model = Model {}, history = History(), sent = List<batch.Line>()
  for step in steps {
    was_public = model.public_edits()
    made = model.take_step(step) else continue
    line = batch.Line { number: 1, transaction: made }
    receipt = batch.commit(edit history, [line])
    sent.push(line)

    public = model.public_edits()
    expect receipt.commits.map(number => Int(number)) == [model.commits]
    expect receipt.released.map(number => Int(number))
      == public.filter(number => not was_public.has(number))
    expect read(history, []) == model.reading()
    expect json_lines(jobs(history, none, none))
      == job_lines(model.cells.filter(cell => cell.is_waiting()))
    for number in model.edits() {
      expect json_lines(jobs(history, Version.of(number), none))
        == job_lines(model.waiting_for(number))
      expect held(history, Version.of(number)).map(blocker => Int(blocker.number))
        == model.ancestry(number).keys().filter(other => not public.has(other)).sorted()
    }
  }

  // Sending everything again changes nothing.
  again = batch.commit(edit history, sent)
  expect again.released == [] and history.size() == model.commits
  for index, number in again.commits { expect number == index + 1 }
}
