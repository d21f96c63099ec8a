import ./samples { editing, history_of }

test "a version has its edit's number, whichever language it's in" {
  history = history_of([
    editing([("bags/fee", 0, :en("Free")), ("bags/size", 0, :en("Small"))]),
    editing([("bags/fee", 1, :ar("مئة"))]),
  ])
  expect history.latest("bags/fee") == 2 and history.latest("bags/size") == 1
  expect history.latest("bags/pets") is none
}

test "an editor who didn't read the latest version is refused, and nothing is kept" {
  var history =
    history_of([editing([("bags/fee", 0, :en("Free"))]), editing([("bags/fee", 1, :ar("مئة"))])])
  late = editing([("bags/size", 0, :en("Small")), ("bags/fee", each(0, 1, 3), :en("Ten"))])
  expect history.add(late) fails :stale_base("bags/fee", 2)
  expect history.size() == 2 and history.latest("bags/size") is none
}

test "only a passage that's there can be removed, and it can come back" {
  var history = history_of([editing([("bags/fee", 0, :en("Free"))])])
  expect history.add(editing([("bags/size", 0, :removed)])) fails :nothing_to_remove("bags/size")
  history.add(editing([("bags/fee", 1, :removed)]))
  expect history.add(editing([("bags/fee", 2, :removed)])) fails :nothing_to_remove("bags/fee")
  expect history.add(editing([("bags/fee", 0, :en("Ten"))])) fails :stale_base("bags/fee", 2)
  history.add(editing([("bags/fee", 2, :en("Ten"))]))
  expect history.latest("bags/fee") == 3
}

test "an edit can't rely on another passage's version, itself or the future" {
  var history =
    history_of([editing([("bags/fee", 0, :en("Free"))]), editing([("bags/size", 0, :en("Small"))])])
  version = each(2, 3, Int.max_value())
  early = editing([("bags/fee", 1, :en("Ten"))], after: [("bags/fee", version)])
  expect history.add(early) fails :no_such_version("bags/fee", _)
}
