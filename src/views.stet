// What each command that only reads prints, as lines of JSON.
import json { Json }
import ./history { History }
import ./snapshot
import ./transaction { Translation }

pub type NotFound = public_page(Text)

// `snapshot` is the last commit that counts, which `--at` takes to give the same answer again.
data Reading { snapshot: Size, pages: Map<Text, List<Translation>> }
Reading is Json

// Gives every public page if there are no names.
pub fn read(history: History, names: [Text]) -> Text {
  var pages = snapshot.pages(snapshot.of(history))
  for name in names {
    if not pages.has(name) { fail NotFound.public_page(name) }
  }

  wanted = Set.of(names)
  if not wanted.is_empty() { pages.retain((name, _) => wanted.has(name)) }
  json_lines([Reading { snapshot: history.size(), pages }])
}

pub fn json_lines<T: Json>(rows: [T]) -> Text {
  var text = ""
  for row in rows { text.add("{json.encode(row)}\n") }
  text
}
