// A lemma about which edit replaced a text.
part of history

proof fn some_is_first(commits: [Transaction], passage: Passage, version: Version, later: Int) {
  decreases later
  require has_text(commits, passage, version) and not is_translated(commits, passage, version)
  claim if version < later and is_replacing(commits, passage, later) {
    is_replaced(commits, passage, version)
  }

  prove every between in version + 1..later {
    if is_replacing(commits, passage, between) { is_replaced(commits, passage, version) }
  } by {
    some_is_first(commits, passage, version, between)
  }
}
