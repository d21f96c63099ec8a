import ./samples { correcting, editing, history_of, replacing, translating }

test "a version has its edit's number, whichever language it's in" {
  history = history_of([
    editing([("bags/fee", 0, :en("Free")), ("bags/size", 0, :en("Small"))]),
    editing([("bags/fee", 1, :ar("مئة"))]),
  ])
  expect history.latest("bags/fee") == 2 and history.latest("bags/size") == 1
  expect history.latest("bags/pets") is none
}

test "an editor who didn't read the latest version is refused, and nothing is kept" {
  var history =
    history_of([editing([("bags/fee", 0, :en("Free"))]), editing([("bags/fee", 1, :ar("مئة"))])])
  late = editing([("bags/size", 0, :en("Small")), ("bags/fee", each(0, 1, 3), :en("Ten"))])
  expect history.add_stored(late) fails :stale_base("bags/fee", 2)
  expect history.size() == 2 and history.latest("bags/size") is none
}

test "only a passage that's there can be removed, and it can come back" {
  var history = history_of([editing([("bags/fee", 0, :en("Free"))])])
  expect history.add_stored(editing([("bags/size", 0, :removed)])) fails :nothing_to_remove(
    "bags/size"
  )
  history.add_stored(editing([("bags/fee", 1, :removed)]))
  expect history.add_stored(editing([("bags/fee", 2, :removed)])) fails :nothing_to_remove(
    "bags/fee"
  )
  expect history.add_stored(editing([("bags/fee", 0, :en("Ten"))])) fails :stale_base("bags/fee", 2)
  history.add_stored(editing([("bags/fee", 2, :en("Ten"))]))
  expect history.latest("bags/fee") == 3
}

test "an edit can't rely on another passage's version, itself or the future" {
  var history =
    history_of([editing([("bags/fee", 0, :en("Free"))]), editing([("bags/size", 0, :en("Small"))])])
  version = each(2, 3, Int.max_value())
  early = editing([("bags/fee", 1, :en("Ten"))], after: [("bags/fee", version)])
  expect history.add_stored(early) fails :no_such_version("bags/fee", _)
}

fn fee_changed_twice() -> History {
  history_of([editing([("bags/fee", 0, :en("Free"))]), editing([("bags/fee", 1, :ar("مئة"))])])
}

test "a translation stays with the version that was read, even if that isn't the latest" {
  var history = fee_changed_twice()
  history.add_stored(translating([("bags/fee", 1, "Free", "مجانا")]))
  expect history.translation("bags/fee", 1) is some(found) and found.ar == "مجانا"
  expect history.translation("bags/fee", 2) is none
}

test "a translation of other text than its version's is refused" {
  var history = fee_changed_twice()
  expect history.add_stored(translating([
    ("bags/fee", 2, "Free", "مجانا"),
  ])) fails :different_source("bags/fee", 2)
  expect history.add_stored(translating([("bags/fee", 3, "Free", "مجانا")])) fails :no_such_version(
    "bags/fee",
    3,
  )

  history.add_stored(editing([("bags/fee", 2, :removed)]))
  expect history.add_stored(translating([
    ("bags/fee", 3, "Hundred", "مئة"),
  ])) fails :different_source("bags/fee", 3)
}

test "without corrects, a version is translated only once" {
  var history = fee_changed_twice()
  expect history.add_stored(translating([
    ("bags/fee", 2, "100", "مئة"),
    ("bags/fee", 2, "Ten", "مئة"),
  ])) fails :already_translated("bags/fee", 2)
  expect history.translation("bags/fee", 2) is none

  history.add_stored(translating([("bags/fee", 2, "100", "مئة")]))
  expect history.add_stored(translating([("bags/fee", 2, "Ten", "مئة")])) fails :already_translated(
    "bags/fee",
    2,
  )
}

test "a correction has to name the commit that gave the current translation" {
  var history = fee_changed_twice()
  expect history.add_stored(correcting(each(1, 3), [
    ("bags/fee", 2, "100", "مئة"),
  ])) fails :nothing_to_correct("bags/fee", 2)

  history.add_stored(translating([("bags/fee", 2, "1000", "مئة")]))
  history.add_stored(correcting(3, [("bags/fee", 2, "10", "مئة")]))
  late = correcting(each(2, 3, 5, Int.max_value()), [("bags/fee", 2, "100", "مئة")])
  expect history.add_stored(late) fails :stale_correction("bags/fee", 2, 4)
  expect history.translation("bags/fee", 2)?.en == "10"

  history.add_stored(correcting(4, [("bags/fee", 2, "100", "مئة")]))
  expect history.translation("bags/fee", 2)?.en == "100" and history.latest("bags/fee") == 2
}

test "a correction can't change the editor's text, or have a version twice" {
  var history = fee_changed_twice()
  history.add_stored(translating([("bags/fee", 1, "Free", "مئة")]))
  expect history.add_stored(correcting(3, [("bags/fee", 1, "100", "مئة")])) fails :different_source(
    "bags/fee",
    1,
  )

  twice =
    correcting(3, [("bags/fee", 1, "Free", "مجانا"), ("bags/fee", 1, "Free", each("مجانا", "حر"))])
  expect history.add_stored(twice) fails :corrected_twice("bags/fee", 1)

  // A pair can't correct another in its own transaction.
  var both = translating([("bags/fee", 2, "1000", "مئة"), ("bags/fee", 2, "100", "مئة")])
  both.translations[1].corrects = 4
  expect history.add_stored(both) fails :nothing_to_correct("bags/fee", 2)
  expect history.size() == 3
}

test "a transaction that's sent again gets its old number, however much has happened since" {
  sent = [
    editing([("bags/fee", 0, :en("Free")), ("bags/size", 0, :en("Small"))]),
    editing([("bags/fee", 1, :en("Ten"))]),
    translating([("bags/fee", 2, "Ten", "عشرة"), ("bags/fee", 1, "Free", "مجانا")]),
    editing([("bags/fee", 2, :en("Free"))]),
  ]
  var history = history_of(sent)
  for index, again in sent { expect history.commit_new(again) == index + 1 }

  reordered = editing([("bags/size", 0, :en("Small")), ("bags/fee", 0, :en("Free"))])
  expect history.commit_new(reordered) == 1 and history.size() == 4
  expect history.commit_new(editing([("bags/fee", 1, :en("Nine"))])) fails :stale_base(
    "bags/fee",
    4,
  )
}

test "a repeat gets its old number after its wording is corrected, and has to match in corrects" {
  sent = [
    editing([("bags/fee", 0, :en("60"))]),
    translating([("bags/fee", 1, "60", "٦٠٠")]),
    correcting(2, [("bags/fee", 1, "60", "٦٠")]),
    correcting(3, [("bags/fee", 1, "60", "٦٠٠")]),
    correcting(4, [("bags/fee", 1, "60", "٦٠")]),
    correcting(5, [("bags/fee", 1, "60", "٦٠")]),
  ]
  var history = History()
  for index, transaction in sent { expect history.commit_new(transaction) == index + 1 }
  for index, again in sent {
    expect history.commit_new(again) == index + 1
    expect history.size() == 6 and history.translation("bags/fee", 1)?.ar == "٦٠"
  }

  other_number = correcting(each(2, 4, 5), [("bags/fee", 1, "60", "٦٠٠")])
  expect history.commit_new(other_number) fails :stale_correction("bags/fee", 1, 6)
  no_number = translating([("bags/fee", 1, "60", "٦٠")])
  expect history.commit_new(no_number) fails :already_translated("bags/fee", 1)
}

test "an edit replaces just the earlier texts that are untranslated and not replaced already" {
  history = history_of([
    replacing([("bags/fee", 0, :en("One")), ("bags/size", 0, :en("Small"))]),
    editing([("bags/fee", 1, :removed)]),
    editing([("bags/fee", 2, :en("Three"))]),
    translating([("bags/fee", 3, "Three", "ثلاثة")]),
    editing([("bags/fee", 3, :ar("خمسة"))]),
    replacing([("bags/fee", 5, :en("Six"))]),
    replacing([("bags/fee", 6, :removed)]),
    editing([("bags/fee", 7, :en("Eight"))]),
  ])
  for version in 1..=9 {
    expect history.replacement("bags/fee", version) == match version {
      1 | 5 => 6
      6 => 7
      else => none
    }
  }

  expect history.replacement("bags/size", 1) is none
}

test "a replaced version can't be translated, but can be named in after" {
  var history = fee_changed_twice()
  history.add_stored(replacing([("bags/fee", 2, :en("Ten"))]))
  late =
    translating([("bags/fee", 3, "Ten", "عشرة"), ("bags/fee", 1, each("Free", "Other"), "مجانا")])
  expect history.add_stored(late) fails :replaced("bags/fee", 1, 3)
  expect history.translation("bags/fee", 3) is none

  history.add_stored(editing([("desk/pay", 0, :en("Pay"))], after: [("bags/fee", 1)]))
  expect history.add_stored(replacing([("bags/fee", 2, :en("Nine"))])) fails :stale_base(
    "bags/fee",
    3,
  )
}

test "a new transaction is refused for a blank, a name, a stored rule or its author, in that order" {
  var history = fee_changed_twice()
  history.add_stored(translating([("bags/fee", 1, "Free", "مئة")]))

  var sent = editing([("bags/fee", 1, :en("Ten")), ("bags/fee ", 0, :en("\u{200f}"))])
  expect history.commit_new(sent) fails :blank_text("bags/fee ")
  sent = editing([("bags/fee", 1, :en("Ten")), ("bags/fee ", 0, :en("Ten"))])
  expect history.commit_new(sent) fails :hidden_in_name("bags/fee ", ' ')

  sent = correcting(3, [("bags/fee", 1, "Free", "مجانا"), ("bags/fee", 2, "100", "مئة")])
  sent.author = "sara"
  expect history.commit_new(sent) fails :nothing_to_correct("bags/fee", 2)
  sent.translations[1].corrects = none
  expect history.commit_new(sent) fails :not_theirs("bags/fee", 1, "omar")

  // A store may have it all the same.
  history.add_stored(sent)
}
