// A lemma about what a batch replaced.
part of batch

proof fn newly_replaced(start: [Transaction], commits: [Transaction], row: Replaced) {
  require extends(commits, start)
  claim is_replaced_after(commits, start.size, row)
    == (is_replaced(commits, row.passage, row.version)
      and not is_replaced(start, row.passage, row.version))
}
