// What a commit does with bytes that the head doesn't cover.
import server/scenarios { CommandResult, run_command }
import ./fixtures {
  Stored, head_before_newline, older_head, past_older_head, unfinished_write, write_drop, write_fee,
}
import ./machine { commit, complains, expect_files, moved, prints, tear, with_files, with_store }

test "commits that an older head doesn't cover are moved to cut, and the writer is told"
    with scenarios {
  resize = `{"author":"lee","changes":{"bags/cabin size":{"base":3,"to":{"en":"56 cm"}}}}`
  with_files(older_head, () => {
    expect commit([resize])
      == complains(1, "line 1: bags/cabin size is new, so it can't have a base")
    expect scenarios.read_file("s/cut") is none
    expect_files(older_head)

    outcome = commit([write_drop])
    expect scenarios.read_file("s/cut") == past_older_head
    expect outcome
      == CommandResult { ..prints([`{"commits":[2],"released":[]}`]), stderr: moved(300) }

    // Now there's nothing to cut.
    expect commit([write_drop]) == prints([`{"commits":[2],"released":[]}`])
    expect scenarios.read_file("s/cut") == past_older_head
  })
}

test "the newline that ends a cut isn't counted, and a repeat cuts too" with scenarios {
  with_store([write_fee], () => {
    expect scenarios.read_file("s/cut") is none
    tear("s", unfinished_write)
    expect commit([write_fee]).stderr == moved(1100)
    expect scenarios.read_file("s/cut") == unfinished_write + "\n"
  })
}

test "a commit that fails after it has cut still says what it moved" with scenarios {
  with_files(older_head, () => {
    scenarios.main_host().edit_disk((edit disk) => { disk.max_file_size = 500 })
    outcome = commit([write_drop.replace("Drop", "Drop ".repeat(100))])
    expect outcome.exit_code == 3 and outcome.stderr.starts_with(moved(300))
    expect scenarios.read_file("s/cut") == past_older_head
    expect_files(Stored { ..older_head, history: older_head.history[..1] })
  })
}

test "a commit that can't keep what it would cut changes nothing" with scenarios {
  with_files(older_head, () => {
    scenarios.write_file("s/cut/in-the-way", "x\n")
    outcome = commit([write_drop])
    expect outcome.exit_code == 3 and outcome.stdout == "" and outcome.stderr.contains("s/cut")
    expect_files(older_head)
  })
}

test "a store whose head ends just before a newline is still read, but takes no commit"
    with scenarios {
  repeat = `{"author":"mona","changes":{"bags/fee":{"to":{"en":"Fee 900"}}}}`
  with_files(head_before_newline, () => {
    expect commit([each(write_drop, repeat)])
      == complains(3, "the store's history is damaged at commit 1")
    expect_files(head_before_newline)
    expect scenarios.read_file("s/cut") is none
    expect run_command("s drafts")
      == prints([`{"passage":"bags/fee","version":1,"content":{"en":"Fee 900"},"released":false}`])
  })
}
