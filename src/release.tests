import ./samples { editing, history_of, replacing, translating }

fn held(history: History) -> List<Int> {
  ready = released(history)
  var numbers = List<Int>()
  for number in 1..=history.size() {
    if not ready.has(number) { numbers.push(number) }
  }

  numbers
}

test "an edit is held until its last passage is translated, and holds up no stranger" {
  var history = history_of([
    editing([("bags/fee", 0, :en("Free")), ("checkin/bags", 0, :ar("حقيبة"))]),
    editing([("bags/size", 0, :en("Small"))]),
    translating([("bags/fee", 1, "Free", "مجانا"), ("bags/size", 2, "Small", "صغيرة")]),
  ])
  expect held(history) == [1]

  history.add_stored(translating([("checkin/bags", 1, "A bag", "حقيبة")]))
  expect held(history) == []
}

test "edits that build on a held one go out with it" {
  var history = history_of([
    editing([("bags/fee", 0, :en("Free"))]),
    editing([("bags/fee", 1, :ar("مئة")), ("bags/size", 0, :en("Small"))]),
    editing([("checkin/bags", 0, :en("Pay"))], after: [("bags/size", 2)]),
    translating([
      ("bags/fee", 2, "100", "مئة"),
      ("bags/size", 2, "Small", "صغيرة"),
      ("checkin/bags", 3, "Pay", "ادفع"),
    ]),
  ])
  expect held(history) == [1, 2, 3]

  history.add_stored(translating([("bags/fee", 1, "Free", "مجانا")]))
  expect held(history) == []
}

test "a removal needs no translation, but waits for its transaction and its base" {
  history = history_of([
    editing([("bags/fee", 0, :en("Free")), ("bags/pets", 0, :en("No"))]),
    translating([("bags/fee", 1, "Free", "مجانا"), ("bags/pets", 1, "No", "لا")]),
    editing([("bags/pets", 1, :removed)]),
    editing([("bags/fee", 1, :removed), ("bags/size", 0, :en("Small"))]),
    editing([("bags/size", 4, :removed)]),
  ])
  expect held(history) == [4, 5]
}

test "an edit goes out with its replacement, once the other passages of both are translated" {
  var history = history_of([
    editing([("bags/fee", 0, :en("600")), ("desk/pay", 0, :en("Pay"))]),
    replacing([("bags/fee", 1, :en("60"))]),
    replacing([("bags/fee", 2, :en("6")), ("bags/size", 0, :en("Small"))]),
  ])
  var jobs = [
    translating([("desk/pay", 1, "Pay", "ادفع")]),
    translating([("bags/fee", 3, "6", "ستة")]),
    translating([("bags/size", 3, "Small", "صغيرة")]),
  ]
  jobs.swap(each(0..3), 2)
  for job in jobs {
    expect held(history) == [1, 2, 3]
    history.add_stored(job)
  }

  expect held(history) == []
}

test "an edit waits for all that its replacement builds on, and so do those that build on it" {
  var history = history_of([
    editing([("bags/fee", 0, :en("600"))]),
    editing([("desk/pay", 0, :en("Pay"))], after: [("bags/fee", 1)]),
    editing([("seats/exit", 0, :en("Exit"))]),
    replacing([("bags/fee", 1, :removed)]),
    editing([("seats/exit", 3, :en("Door")), ("help/fees", 0, :en("Help"))]),
    replacing([("desk/pay", 2, :removed), ("help/fees", 5, :removed)]),
    translating([("seats/exit", 5, "Door", "باب")]),
  ])
  expect held(history) == [2, 3, 5, 6]

  history.add_stored(replacing([("seats/exit", 5, :removed)]))
  expect held(history) == []
}

test "a translated version isn't replaced, so it doesn't wait for the edit that has replace" {
  var history = history_of([
    editing([("bags/fee", 0, :en("600")), ("desk/pay", 0, :en("Pay"))]),
    translating([("bags/fee", 1, "600", "ستمئة")]),
    replacing([("bags/fee", 1, :en("60"))]),
  ])
  expect held(history) == [1, 3]

  history.add_stored(translating([("desk/pay", 1, "Pay", "ادفع")]))
  expect held(history) == [3]
}
