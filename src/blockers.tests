import ./samples { editing, history_of, replacing, translating }

fn backlog() -> History {
  history_of([
    editing([
      ("bags/fee", 0, :en("Free")),
      ("bags/size", 0, :en("Small")),
      ("bags/pets", 0, :en("No")),
    ]),
    editing([("seats/exit", 0, :ar("مخرج"))]),
    editing([("bags/fee", 1, :en("Ten")), ("bags/size", 1, :removed)]),
    editing([("desk/pay", 0, :en("Pay"))], after: [("bags/fee", 3)]),
    translating([("bags/pets", 1, "No", "لا"), ("bags/fee", 3, "Ten", "عشرة")]),
  ])
}

test "each held edit is listed with its own gaps, and the edits that it waits for" {
  expect all(backlog()) == [
    Held { number: 1, author: "mona", untranslated: ["bags/fee", "bags/size"], held_parents: [] },
    Held { number: 2, author: "mona", untranslated: ["seats/exit"], held_parents: [] },
    Held { number: 3, author: "mona", untranslated: [], held_parents: [1] },
    Held { number: 4, author: "mona", untranslated: ["desk/pay"], held_parents: [3] },
  ]
}

test "one edit's blockers include indirect ones, and leave out the rest" {
  expect of_edit(backlog(), 4).map(held => held.number) == [1, 3, 4]
  expect of_edit(backlog(), 2).map(held => held.number) == [2]
  expect of_edit(backlog(), 5) == []
}

fn with_replacements() -> History {
  history_of([
    editing([
      ("bags/size", 0, :en("Small")),
      ("bags/fee", 0, :en("600")),
      ("bags/pets", 0, :en("No")),
    ]),
    editing([("seats/exit", 0, :en("Exit"))]),
    editing([("desk/pay", 0, :en("Pay"))], after: [("bags/fee", 1)]),
    replacing([("bags/size", 1, :removed)]),
    replacing([("bags/fee", 1, :en("60")), ("seats/exit", 2, :en("Door"))]),
  ])
}

test "replaced texts are listed in order of name, and aren't untranslated" {
  first = all(with_replacements())[0]
  expect first.untranslated == ["bags/pets"] and first.held_parents == []
  expect first.replaced_by.map((passage, later) => "{passage} {later}")
    == ["bags/fee 5", "bags/size 4"]
}

test "one edit's blockers include its replacements, and all that those wait for" {
  expect of_edit(with_replacements(), each(1, 2, 4, 5)).map(held => held.number) == [1, 2, 4, 5]
  expect of_edit(with_replacements(), 3).map(held => held.number) == [1, 2, 3, 4, 5]
}
