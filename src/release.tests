import ./samples { editing, history_of, translating }

fn held(history: History) -> List<Int> {
  ready = released(history)
  var numbers = List<Int>()
  for number in 1..=history.size() {
    if not ready.has(number) { numbers.push(number) }
  }

  numbers
}

test "an edit is held until its last passage is translated, and holds up no stranger" {
  var history = history_of([
    editing([("bags/fee", 0, :en("Free")), ("checkin/bags", 0, :ar("حقيبة"))]),
    editing([("bags/size", 0, :en("Small"))]),
    translating([("bags/fee", 1, "Free", "مجانا"), ("bags/size", 2, "Small", "صغيرة")]),
  ])
  expect held(history) == [1]

  history.add(translating([("checkin/bags", 1, "A bag", "حقيبة")]))
  expect held(history) == []
}

test "edits that build on a held one go out with it" {
  var history = history_of([
    editing([("bags/fee", 0, :en("Free"))]),
    editing([("bags/fee", 1, :ar("مئة")), ("bags/size", 0, :en("Small"))]),
    editing([("checkin/bags", 0, :en("Pay"))], after: [("bags/size", 2)]),
    translating([
      ("bags/fee", 2, "100", "مئة"),
      ("bags/size", 2, "Small", "صغيرة"),
      ("checkin/bags", 3, "Pay", "ادفع"),
    ]),
  ])
  expect held(history) == [1, 2, 3]

  history.add(translating([("bags/fee", 1, "Free", "مجانا")]))
  expect held(history) == []
}

test "a removal needs no translation, but waits for its transaction and its base" {
  history = history_of([
    editing([("bags/fee", 0, :en("Free")), ("bags/pets", 0, :en("No"))]),
    translating([("bags/fee", 1, "Free", "مجانا"), ("bags/pets", 1, "No", "لا")]),
    editing([("bags/pets", 1, :removed)]),
    editing([("bags/fee", 1, :removed), ("bags/size", 0, :en("Small"))]),
    editing([("bags/size", 4, :removed)]),
  ])
  expect held(history) == [4, 5]
}
