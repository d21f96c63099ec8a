// Kills, power cuts and failing disks.
import server/scenarios { check_all_or_nothing, power_loss, run_command }
import ./fixtures {
  bags_page, desk_page, older_head, past_older_head, raise_fee, translate_fee, translate_pay,
  unfinished_write, write_drop, write_fee,
}
import ./machine { commit, expect_files, reading, tear, with_files, with_machine, with_store }

test "whatever fails, a batch is saved whole or not at all" with scenarios {
  with_store([write_fee], () => {
    if each(false, true) { tear("s", unfinished_write) }
    input = [translate_fee, translate_pay, raise_fee].join("\n")

    // A second try moves what the first left unfinished, so `cut` may differ. The next test has it.
    check_all_or_nothing("s commit", input: input, reads: ["s read", "s log"], ignored_files: [
      "s/cut",
    ])
  })
}

test "whatever fails, what was past the head is still in the history, or else is in cut"
    with scenarios {
  tail = past_older_head
  earlier = each("", "an earlier cut\n")
  with_files(older_head, () => {
    if earlier != "" { scenarios.write_file("s/cut", earlier) }
    simulate(() => { _ = commit([write_drop]) })
    if each(false, true) { expect commit([write_drop]).exit_code == 0 }
    power_loss()

    cut = scenarios.read_file_bytes("s/cut") else []
    expect cut.starts_with(earlier)
    if not cut.contains(tail) { expect_files(older_head) }
  })
}

test "whatever fails, init makes a whole store or none" with scenarios {
  with_machine(() => check_all_or_nothing("s init", reads: ["s read"]))
}

test "what a reader was shown survives a power cut, even if its writer died" with scenarios {
  with_store([write_fee, translate_fee], () => {
    simulate(() => { _ = commit([translate_pay]) })
    shown = run_command("s read")
    expect shown == reading(2, []) or shown == reading(3, [bags_page, desk_page])
    power_loss()
    expect run_command("s read") == shown
  })
}
