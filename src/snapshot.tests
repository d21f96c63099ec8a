import ./samples { correcting, editing, history_of, translating }
import ./transaction { Content }

fn shown(history: History) -> List<Text> {
  pages(of(history))
    .values()
    .flat_map(page => page.map(pair => "{pair.passage} {pair.en} {pair.ar}"))
}

test "readers keep the old pairs until the whole edit is translated" {
  var history = history_of([
    editing([("bags/fee", 0, :en("Free")), ("bags/pets", 0, :ar("لا"))]),
    translating([("bags/fee", 1, "Free", "مجانا"), ("bags/pets", 1, "No", "لا")]),
    editing([("bags/fee", 1, :ar("مئة")), ("bags/pets", 1, :removed), ("desk/pay", 0, :en("Pay"))]),
    translating([("bags/fee", 3, "100", "مئة")]),
  ])
  expect shown(history) == ["bags/fee Free مجانا", "bags/pets No لا"]

  history.add_stored(translating([("desk/pay", 3, "Pay", "ادفع")]))
  expect shown(history) == ["bags/fee 100 مئة", "desk/pay Pay ادفع"]
}

test "a late translation releases its own version, and isn't paired with the newer text" {
  history = history_of([
    editing([("bags/fee", 0, :en("Free"))]),
    editing([("bags/fee", 1, :en("Ten"))]),
    translating([("bags/fee", 1, "Free", "مجانا")]),
  ])
  expect shown(history) == ["bags/fee Free مجانا"]
}

test "a correction is shown just where the old pair would have been" {
  var history = history_of([
    editing([("bags/fee", 0, :en("50"))]),
    editing([("bags/fee", 1, :en("60"))]),
    editing([("bags/fee", 2, :en("70")), ("desk/pay", 0, :en("Pay"))]),
    translating([
      ("bags/fee", 1, "50", "٥٠٠"),
      ("bags/fee", 2, "60", "٦٠٠"),
      ("bags/fee", 3, "70", "٧٠٠"),
    ]),
  ])

  // Version 1 is superseded, and version 3 is held.
  history.add_stored(correcting(4, [("bags/fee", 1, "50", "٥٠"), ("bags/fee", 3, "70", "٧٠")]))
  expect shown(history) == ["bags/fee 60 ٦٠٠"]

  history.add_stored(correcting(4, [("bags/fee", 2, "60", "٦٠")]))
  expect of(history).values()
    == [Translation { passage: "bags/fee", version: 2, en: "60", ar: "٦٠" }]

  history.add_stored(translating([("desk/pay", 3, "Pay", "ادفع")]))
  expect shown(history) == ["bags/fee 70 ٧٠", "desk/pay Pay ادفع"]
}

test "pages and passages are in order of name" {
  names: List<Passage> = ["bags-extra/a", "bags/b", "bags/a"]
  history = history_of([
    editing(names.map(name => (name, 0, Content.en("x")))),
    translating(names.map(name => (name, 1, "x", "y"))),
  ])
  expect shown(history) == ["bags/a x y", "bags/b x y", "bags-extra/a x y"]
}
