// A slow model of the command, written from the spec. It shares no code with the program: it keeps
// its own transactions, searches them afresh for each answer, and writes its JSON by hand.
import server/scenarios { CommandResult }

// These are in the order that readers get them, which isn't that of their whole names.
pub table Slot | passage: Str      | page: Str {
  cabin        | "bags/cabin/size" | "bags"
  fee          | "bags/fee"        | "bags"
  size         | "bags/size"       | "bags"
  extra        | "bags-extra/fee"  | "bags-extra"
  pay          | "desk/pay"        | "desk"
  exit         | "مقاعد/مخرج"      | "مقاعد"
}

pub type Kind = en | ar | removed

// What may have been pasted in at the end of a name, where it can't be seen.
pub table Stray    | text: Str  | code: Str {
  space            | " "        | "0020"
  no_break_space   | "\u{a0}"   | "00A0"
  zero_width_space | "\u{200b}" | "200B"
}

// A base of 0 stands for none.
pub data Write {
  slot: Slot,
  base: Int,
  kind: Kind,
  text: Text,
  stray: Stray? = none,
  replace: Bool = false,
}

// A `corrects` of 0 stands for none.
pub data Pair { slot: Slot, version: Int, en: Text, ar: Text, corrects: Int = 0 }

pub data Commit {
  author: Text,
  writes: List<Write> = [],
  after: List<(Slot, Int)> = [],
  pairs: List<Pair> = [],
}

// One version of one passage.
pub data Cell { version: Int, write: Write }

// A version, and the edit that replaced it.
pub data Replaced { cell: Cell, later: Int }

pub data Model { commits: List<Commit> = [] }

fn label(slot: Slot, version: Int) -> Text {
  "\"passage\":\"{slot.passage}\",\"version\":{version}"
}

fn object(fields: [Text]) -> Text { "\{{fields.join(",")}}" }
fn array(items: [Text]) -> Text { "[{items.join(",")}]" }
fn numbers(items: [Int]) -> Text { array(items.map(number => "{number}")) }

fn Write.name(self) -> Text { "{@slot.passage}{@stray?.text else ""}" }

fn Write.field(self) -> Text { "\"{@kind.name}\":\"{@text}\"" }

fn Write.content(self) -> Text {
  if @kind == :removed { `"removed"` } else { object([@field()]) }
}

fn Write.json(self) -> Text {
  base: Text = if @base == 0 { "" } else { "\"base\":{@base}," }
  flag = if @replace { `,"replace":true` } else { "" }
  "\"{@name()}\":\{{base}\"to\":{@content()}{flag}}"
}

fn Pair.wording(self) -> Text { "{label(@slot, @version)},\"en\":\"{@en}\",\"ar\":\"{@ar}\"" }

fn Pair.json(self) -> Text {
  object(if @corrects == 0 { [@wording()] } else { [@wording(), "\"corrects\":{@corrects}"] })
}

pub fn Commit.json(self) -> Text {
  object([
    "\"author\":\"{@author}\"",
    "\"changes\":{object(@writes.map(write => write.json()))}",
    "\"after\":{object(@after.map(((slot, version)) => "\"{slot.passage}\":{version}"))}",
    "\"translations\":{array(@pairs.map(pair => pair.json()))}",
  ])
}

// The order of a JSON object's keys doesn't count.
fn Commit.in_order(self) -> Commit {
  Commit {
    ..self,
    writes: @writes.sorted_by(write => Int(write.slot)),
    after: @after.sorted_by(((slot, _)) => Int(slot)),
  }
}

pub fn prints(lines: [Text]) -> CommandResult {
  CommandResult { stdout: lines.map(line => "{line}\n").join("") }
}

pub fn refuses(message: Str) -> CommandResult {
  CommandResult { exit_code: 1, stderr: "tandem: {message}\n" }
}

// Returns every version of every passage, oldest first.
pub fn Model.cells(self) -> List<Cell> {
  var cells = List<Cell>()
  for index, commit in @commits {
    for write in commit.in_order().writes { cells.push(Cell { version: index + 1, write }) }
  }

  cells
}

pub fn Model.versions(self, slot: Slot) -> List<Cell> {
  @cells().filter(cell => cell.write.slot == slot)
}

// Returns the last commit to translate the version, and its pair.
pub fn Model.pair(self, slot: Slot, version: Int) -> (Int, Pair)? {
  for index, commit in reverse @commits {
    for pair in commit.pairs {
      if pair.slot == slot and pair.version == version { return (index + 1, pair) }
    }
  }

  none
}

// Goes through the commits, and returns the texts that are left waiting and those that were
// replaced.
fn Model.backlog(self) -> (List<Cell>, List<Replaced>) {
  var waiting = List<Cell>(), replaced = List<Replaced>()
  for index, commit in @commits {
    for pair in commit.pairs {
      waiting.retain(cell => cell.write.slot != pair.slot or cell.version != pair.version)
    }

    for write in commit.in_order().writes {
      if write.replace {
        for cell in waiting {
          if cell.write.slot == write.slot { replaced.push(Replaced { cell, later: index + 1 }) }
        }

        waiting.retain(cell => cell.write.slot != write.slot)
      }

      if write.kind != :removed { waiting.push(Cell { version: index + 1, write }) }
    }
  }

  (waiting, replaced)
}

pub fn Model.waiting(self) -> List<Cell> { @backlog().0 }

pub fn Model.replaced(self) -> List<Replaced> {
  @backlog().1.sorted_by(row => (row.cell.version, row.cell.write.slot.passage))
}

pub fn Model.edits(self) -> List<Int> { Set.of(@cells().map(cell => cell.version)).keys() }

// Returns the edit, and all that it waits for.
fn Model.all_waited_for(self, version: Int) -> Set<Int> {
  (cells, replaced) = (@cells(), @replaced())
  var found = Set.of([version]), known = 0
  while found.size > known {
    known = found.size
    for cell in reverse cells {
      if not found.has(cell.version) { continue }
      for (_, relied_on) in @commits[cell.version - 1].after { _ = found.add(relied_on) }
      for older in cells {
        if older.write.slot == cell.write.slot and older.version < cell.version {
          _ = found.add(older.version)
        }
      }
    }

    for row in replaced {
      if found.has(row.cell.version) { _ = found.add(row.later) }
    }
  }

  found
}

fn Model.public_edits(self) -> List<Int> {
  unfinished = Set.of(@waiting().map(cell => cell.version))
  @edits().filter(version => not @all_waited_for(version).has_any(unfinished))
}

fn Model.refusal(self, commit: Commit) -> Text? {
  // A model starts empty, so a name with a stray character is always a new one.
  for write in commit.writes {
    stray = write.stray else continue
    return "the new name \"{write.name()}\" has a hidden character, U+{stray.code}"
  }

  for write in commit.writes {
    passage = write.slot.passage
    latest = @versions(write.slot).last()
    if write.base != (latest?.version else 0) {
      cell = latest else return "{passage} is new, so it can't have a base"
      return "the base of {passage} must be its latest version, {cell.version}"
    }

    if write.kind == :removed and (latest?.write.kind else :removed) == :removed {
      return "{passage} isn't there to remove"
    }
  }

  for (slot, version) in commit.after {
    if not @versions(slot).any(cell => cell.version == version) {
      return "{slot.passage} has no version {version}"
    }
  }

  for index, pair in commit.pairs {
    Pair { slot, version, en, ar, corrects } = pair
    versions = @versions(slot)
    cell = versions.first_where(cell => cell.version == version)
      else return "{slot.passage} has no version {version}"
    for row in @replaced() {
      if row.cell == cell {
        return "version {version} of {slot.passage} was replaced by edit {row.later}"
      }
    }

    if not [(Kind.en, en), (Kind.ar, ar)].has((cell.write.kind, cell.write.text)) {
      return "that isn't the text of version {version} of {slot.passage}"
    }

    is_twice = commit.pairs[..index].any(other => other.slot == slot and other.version == version)
    name = "version {version} of {slot.passage}"
    if corrects == 0 {
      if is_twice or @pair(slot, version) is not none { return "{name} is already translated" }
      continue
    }

    (last, _) = @pair(slot, version) else return "{name} has no translation to correct"
    if corrects != last {
      return "`corrects` must be {last}, the commit that last translated {name}"
    }

    if is_twice { return "{name} is corrected twice in one transaction" }
  }

  // Nothing else is wrong, so each pair's version is either untranslated or being corrected.
  for pair in commit.pairs {
    (last, _) = @pair(pair.slot, pair.version) else continue
    owner = @commits[last - 1].author
    if owner != commit.author {
      return "only \"{owner}\" may correct their translation of version {pair.version} of {pair.slot.passage}"
    }
  }

  none
}

fn Model.number_of(self, commit: Commit) -> Int? {
  1 + try @commits.find_where(earlier => earlier.in_order() == commit.in_order())
}

pub fn Model.commit(edit self, lines: [Commit]) -> CommandResult {
  var next = copy self, given = List<Int>()
  for index, line in lines {
    if next.number_of(line) is none {
      if next.refusal(line) is some(reason) { return refuses("line {index + 1}: {reason}") }
      next.commits.push(line)
    }

    given.push(next.number_of(line) else panic("it has been committed"))
  }

  (was_public, was_replaced) = (@public_edits(), @replaced())
  self = next
  released = @public_edits().filter(number => not was_public.has(number))
  replaced = @replaced()
    .filter(row => not was_replaced.has(row))
    .map(row => { object([label(row.cell.write.slot, row.cell.version)]) })

  var fields: List<Text> = ["\"commits\":{numbers(given)}", "\"released\":{numbers(released)}"]
  if not replaced.is_empty() { fields.push("\"replaced\":{array(replaced)}") }
  prints([object(fields)])
}

pub fn Model.read(self, names: [Text]) -> CommandResult {
  public = @public_edits()
  var pages = Map<Text, List<Text>>()
  for slot in Slot.all {
    cell = @versions(slot).filter(cell => public.has(cell.version)).last() else continue
    if cell.write.kind == :removed { continue }
    (_, pair) = @pair(slot, cell.version) else panic("a public version is translated")
    pages.get_or_insert(slot.page, []).push(object([pair.wording()]))
  }

  for name in names {
    if not pages.has(name) { return refuses("no page named {name} is public") }
  }

  pages.retain((name, _) => names.is_empty() or names.has(name))
  shown = object(pages.map((name, pairs) => "\"{name}\":{array(pairs)}"))
  prints(["\{\"snapshot\":{@commits.size},\"pages\":{shown}}"])
}

pub fn Model.drafts(self, names: [Text]) -> CommandResult {
  public = @public_edits()
  var rows = List<Text>()
  for slot in Slot.all.filter(slot => names.is_empty() or names.has(slot.page)) {
    cell = @versions(slot).last() else continue
    rows.push(object([
      label(slot, cell.version),
      "\"content\":{cell.write.content()}",
      "\"released\":{public.has(cell.version)}",
    ]))
  }

  prints(rows)
}

// Returns the edits that a command about this number is concerned with, or none if it isn't one.
fn Model.scope(self, number: Int?) -> List<Int>? {
  wanted = number else return @edits()
  if @edits().has(wanted) { @all_waited_for(wanted).keys().sorted() } else { none }
}

// An edit's missing texts are in order of their whole names.
fn Model.gaps(self, version: Int) -> List<Cell> {
  @waiting().filter(cell => cell.version == version).sorted_by(cell => cell.write.slot.passage)
}

pub fn Model.todo(self, number: Int?, into: Kind?) -> CommandResult {
  edits = @scope(number) else return refuses("there's no edit {number else 0}")
  cells = edits.flat_map(version => @gaps(version)).filter(cell => cell.write.kind != into)
  prints(cells.map(cell => object([label(cell.write.slot, cell.version), cell.write.field()])))
}

pub fn Model.blockers(self, number: Int?) -> CommandResult {
  edits = @scope(number) else return refuses("there's no edit {number else 0}")
  public = @public_edits()
  held = edits.filter(version => not public.has(version))
  prints(held.map(version => {
    commit = @commits[version - 1]
    waits_for = held.filter(other => {
      commit.writes.any(write => write.base == other) or commit.after.any(named => named.1 == other)
    })

    replaced_by = @replaced()
      .filter(row => row.cell.version == version)
      .map(row => { "\"{row.cell.write.slot.passage}\":{row.later}" })

    var fields: List<Text> = [
      "\"edit\":{version}",
      "\"author\":\"{commit.author}\"",
      "\"untranslated\":{array(@gaps(version).map(cell => "\"{cell.write.slot.passage}\""))}",
      "\"waits_for\":{numbers(waits_for)}",
    ]
    if not replaced_by.is_empty() { fields.push("\"replaced_by\":{object(replaced_by)}") }
    object(fields)
  }))
}

pub fn Model.log(self, slot: Slot?) -> CommandResult {
  var rows = List<Text>()
  for index, commit in @commits {
    touched = commit.writes.map(write => write.slot) + commit.pairs.map(pair => pair.slot)
    if slot is some(wanted) and not touched.has(wanted) { continue }
    rows.push("\{\"number\":{index + 1},\"transaction\":{commit.json()}}")
  }

  prints(rows)
}
