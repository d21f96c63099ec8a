import ./samples { editing, history_of, translating }

fn backlog() -> History {
  history_of([
    editing([
      ("bags/fee", 0, :en("Free")),
      ("bags/size", 0, :en("Small")),
      ("bags/pets", 0, :en("No")),
    ]),
    editing([("seats/exit", 0, :ar("مخرج"))]),
    editing([("bags/fee", 1, :en("Ten")), ("bags/size", 1, :removed)]),
    editing([("desk/pay", 0, :en("Pay"))], after: [("bags/fee", 3)]),
    translating([("bags/pets", 1, "No", "لا"), ("bags/fee", 3, "Ten", "عشرة")]),
  ])
}

test "each held edit is listed with its own gaps, and the edits that it waits for" {
  expect all(backlog()) == [
    Held { number: 1, author: "mona", untranslated: ["bags/fee", "bags/size"], waits_for: [] },
    Held { number: 2, author: "mona", untranslated: ["seats/exit"], waits_for: [] },
    Held { number: 3, author: "mona", untranslated: [], waits_for: [1] },
    Held { number: 4, author: "mona", untranslated: ["desk/pay"], waits_for: [3] },
  ]
}

test "one edit's blockers include indirect ones, and leave out the rest" {
  expect of_edit(backlog(), 4).map(held => held.number) == [1, 3, 4]
  expect of_edit(backlog(), 2).map(held => held.number) == [2]
  expect of_edit(backlog(), 5) == []
}
