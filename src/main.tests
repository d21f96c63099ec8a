// Runs the real main on a simulated machine. end_to_end/ has more such tests, by topic.
import tasks
import server/scenarios {
  CommandResult, check_all_or_nothing, check_concurrent, power_loss, run_command,
}
import ./end_to_end/fixtures {
  Stored, bags_page, desk_page, head_before_newline, older_head, past_older_head, raise_fee,
  starting, translate_fee, translate_pay, unfinished_write, with_corrects, with_replace, write_drop,
  write_fee,
}
import ./end_to_end/machine {
  commit, complains, expect_files, moved, prints, reading, tear, with_files, with_machine,
  with_store,
}

test "two pages go public with the last translation, and old snapshots stay as they were"
    with scenarios {
  with_store([], () => {
    expect commit([write_fee, "", translate_fee]) == prints([`{"commits":[1,2],"released":[]}`])
    expect run_command("s read") == reading(2, [])

    expect commit([translate_pay, raise_fee]) == prints([`{"commits":[3,4],"released":[1]}`])
    expect run_command("s read") == reading(4, [bags_page, desk_page])
    expect run_command("s read desk") == reading(4, [desk_page])
    expect run_command("s read --at 2") == reading(2, [])
    expect run_command("s read bags --at 2") == complains(1, "no page named bags is public")
    expect run_command("s read --at 5") == complains(1, "there's no commit 5: the store has 4")
  })
}

test "a batch that's sent again gets the same numbers" with scenarios {
  with_store([write_fee, raise_fee], () => {
    expect commit([write_fee, raise_fee]) == prints([`{"commits":[1,2],"released":[]}`])
    expect run_command("s read") == reading(2, [])
  })
}

test "one bad line keeps the whole batch out" with scenarios {
  with_store([write_fee, translate_fee], () => {
    for (line, exit_code, message) in [
      (raise_fee.replace(`"base":1,`, ""), 1, "the base of bags/fee must be its latest version, 1"),
      (raise_fee.replace("fee", "pets"), 1, "bags/pets is new, so it can't have a base"),
      (`{"author":"a","changes":{"a/b":{"to":"removed"}}}`, 1, "a/b isn't there to remove"),
      (translate_fee.replace(":1", ":2"), 1, "bags/fee has no version 2"),
      (translate_fee.replace("Free", "Ten"), 1, "that isn't the text of version 1 of bags/fee"),
      (translate_fee.replace("omar", "sara"), 1, "version 1 of bags/fee is already translated"),
      (translate_fee.replace("مجانا", " "), 2, "translations[0].ar: can't be blank"),
    ] {
      expect commit([translate_pay, line]) == complains(u8(exit_code), "line 2: {message}")
    }

    expect commit([translate_pay, raise_fee[..30]]).exit_code == 2
    expect commit([]) == complains(2, "line 1: there's nothing to commit")
    expect run_command("s read") == reading(2, [])
  })
}

test "a misspelled field is reported on its own line, with a suggestion" with scenarios {
  with_store([], () => {
    expect commit(["", "", `{"autor":"mona"}`])
      == complains(2, "line 3: autor: autor isn't allowed here. Did you mean author?")
  })
}

test "a missing or damaged store is reported" with scenarios {
  with_store([write_fee], () => {
    expect run_command("typo read") == complains(3, "there's no store there: `init` makes one")
    scenarios.write_file("s/history", "")
    expect run_command("s read") == complains(3, "the store's history is damaged at commit 1")
    scenarios.write_file("s/head", "")
    expect run_command("s init") == complains(3, "the store's head file is damaged or missing")
  })
}

test "commits that an older head doesn't cover are moved to cut, and the writer is told"
    with scenarios {
  resize = `{"author":"lee","changes":{"bags/cabin size":{"base":3,"to":{"en":"56 cm"}}}}`
  with_files(older_head, () => {
    expect commit([resize])
      == complains(1, "line 1: bags/cabin size is new, so it can't have a base")
    expect scenarios.read_file("s/cut") is none
    expect_files(older_head)

    outcome = commit([write_drop])
    expect scenarios.read_file("s/cut") == past_older_head
    expect outcome
      == CommandResult { ..prints([`{"commits":[2],"released":[]}`]), stderr: moved(300) }

    // Now there's nothing to cut.
    expect commit([write_drop]) == prints([`{"commits":[2],"released":[]}`])
    expect scenarios.read_file("s/cut") == past_older_head
  })
}

test "the newline that ends a cut isn't counted, and a repeat cuts too" with scenarios {
  with_store([write_fee], () => {
    expect scenarios.read_file("s/cut") is none
    tear("s", unfinished_write)
    expect commit([write_fee]).stderr == moved(1100)
    expect scenarios.read_file("s/cut") == unfinished_write + "\n"
  })
}

test "a commit that fails after it has cut still says what it moved" with scenarios {
  with_files(older_head, () => {
    scenarios.main_host().edit_disk((edit disk) => { disk.max_file_size = 500 })
    outcome = commit([write_drop.replace("Drop", "Drop ".repeat(100))])
    expect outcome.exit_code == 3 and outcome.stderr.starts_with(moved(300))
    expect scenarios.read_file("s/cut") == past_older_head
    expect_files(Stored { ..older_head, history: older_head.history[..1] })
  })
}

test "a commit that can't keep what it would cut changes nothing" with scenarios {
  with_files(older_head, () => {
    scenarios.write_file("s/cut/in-the-way", "x\n")
    outcome = commit([write_drop])
    expect outcome.exit_code == 3 and outcome.stdout == "" and outcome.stderr.contains("s/cut")
    expect_files(older_head)
  })
}

test "a store whose head ends just before a newline is still read, but takes no commit"
    with scenarios {
  repeat = `{"author":"mona","changes":{"bags/fee":{"to":{"en":"Fee 900"}}}}`
  with_files(head_before_newline, () => {
    expect commit([each(write_drop, repeat)])
      == complains(3, "the store's history is damaged at commit 1")
    expect_files(head_before_newline)
    expect scenarios.read_file("s/cut") is none
    expect run_command("s drafts")
      == prints([`{"passage":"bags/fee","version":1,"content":{"en":"Fee 900"},"released":false}`])
  })
}

test "whatever fails, a batch is saved whole or not at all" with scenarios {
  with_store([write_fee], () => {
    if each(false, true) { tear("s", unfinished_write) }
    input = [translate_fee, translate_pay, raise_fee].join("\n")

    // A second try moves what the first left unfinished, so `cut` may differ. The next test has it.
    check_all_or_nothing("s commit", input: input, reads: ["s read", "s log"], ignored_files: [
      "s/cut",
    ])
  })
}

test "whatever fails, what was past the head is still in the history, or else is in cut"
    with scenarios {
  tail = past_older_head
  earlier = each("", "an earlier cut\n")
  with_files(older_head, () => {
    if earlier != "" { scenarios.write_file("s/cut", earlier) }
    simulate(() => { _ = commit([write_drop]) })
    if each(false, true) { expect commit([write_drop]).exit_code == 0 }
    power_loss()

    cut = scenarios.read_file_bytes("s/cut") else []
    expect cut.starts_with(earlier)
    if not cut.contains(tail) { expect_files(older_head) }
  })
}

test "whatever fails, init makes a whole store or none" with scenarios {
  with_machine(() => check_all_or_nothing("s init", reads: ["s read"]))
}

test "what a reader was shown survives a power cut, even if its writer died" with scenarios {
  with_store([write_fee, translate_fee], () => {
    simulate(() => { _ = commit([translate_pay]) })
    shown = run_command("s read")
    expect shown == reading(2, []) or shown == reading(3, [bags_page, desk_page])
    power_loss()
    expect run_command("s read") == shown
  })
}

table Job     | arguments: Str | input: Str {
  raise       | "s commit"     | raise_fee
  rival_raise | "s commit"     | `{"author":"lee","changes":{"bags/fee":{"base":1,"to":{"ar":"مئة"}}}}`
  translate   | "s commit"     | translate_pay
  read        | "s read"       | ""
  init        | "s init"       | ""
}

test "two commands at once act as if one ran after the other" with scenarios {
  set_time_limit(120s)
  (first, second) = (each(Job.all), each(Job.all))
  with_store([write_fee, translate_fee], () => {
    tear("s", unfinished_write)
    check_concurrent(
      first.arguments,
      second.arguments,
      reads: ["s log"],
      first_input: first.input,
      second_input: second.input,
    )
  })
}

test "a reader never takes a store that's being made for a damaged one" with scenarios {
  with_machine(() => {
    results = simulate(only: [], () => tasks.map_index(2, index => {
      if index == 0 { return run_command("s read") }
      expect run_command("s init") == CommandResult {}
      commit([write_fee])
    }))

    no_store = complains(3, "there's no store there: `init` makes one")
    expect [no_store, reading(0, []), reading(1, [])].has(results[0])
    expect results[1] == prints([`{"commits":[1],"released":[]}`])
  })
}

test "of three editors who read the same version, one wins" with scenarios {
  with_store([write_fee], () => {
    results = simulate(only: [], () => {
      tasks.map_index(3, editor => commit([raise_fee.replace("Ten", "Fee {editor}")]))
    })

    winner = results.find(prints([`{"commits":[2],"released":[]}`])) else panic("nobody won")
    stale = complains(1, "line 1: the base of bags/fee must be its latest version, 2")
    expect results.count(result => result == stale) == 2
    expect run_command("s drafts bags").stdout.contains("Fee {winner}")
  })
}

test "of translators who race to finish an edit, none is overwritten and one is told of its release"
    with scenarios {
  rival_pay = translate_pay.replace("Pay", "Settle")
  with_store([write_fee], () => {
    lines: List<Text> = [translate_fee, translate_pay, rival_pay]
    results = simulate(only: [], () => tasks.map_index(3, index => commit([lines[index]])))

    late = complains(1, "line 1: version 1 of desk/pay is already translated")
    expect results.count(result => result == prints([`{"commits":[2],"released":[]}`])) == 1
    expect results.count(result => result == prints([`{"commits":[3],"released":[1]}`])) == 1
    expect results[1] == late or results[2] == late

    desk = desk_page.replace("Pay", if results[1] == late { "Settle" } else { "Pay" })
    expect run_command("s read") == reading(3, [bags_page, desk])
  })
}

test "of a translation and a replacement that race, just one takes the version" with scenarios {
  with_store([write_fee, translate_pay], () => {
    lines: List<Text> = [translate_fee, with_replace(raise_fee, "true")]
    results = simulate(only: [], () => tasks.map_index(2, index => commit([lines[index]])))

    if results[0].exit_code == 0 {
      expect results
        == [prints([`{"commits":[3],"released":[1]}`]), prints([`{"commits":[4],"released":[]}`])]
      expect run_command("s read") == reading(4, [bags_page, desk_page])
    } else {
      expect results == [
        complains(1, "line 1: version 1 of bags/fee was replaced by edit 3"),
        prints([`{"commits":[3],"released":[],"replaced":[{"passage":"bags/fee","version":1}]}`]),
      ]
      expect run_command("s read") == reading(3, [])
    }
  })
}

test "of two corrections that race each other and a repeat of the slip, just one is shown"
    with scenarios {
  with_store([write_fee, translate_fee, translate_pay], () => {
    results = simulate(only: [], () => tasks.map_index(3, index => {
      if index == 2 { return commit([translate_pay]) }
      commit([with_corrects(translate_pay, "3").replace("Pay", "Pay {index}")])
    }))

    winner = results.find(prints([`{"commits":[4],"released":[]}`])) else panic("nobody won")
    expect results[1 - winner] == complains(
      1,
      "line 1: `corrects` must be 4, the commit that last translated version 1 of desk/pay",
    )
    expect results[2] == prints([`{"commits":[3],"released":[]}`])
    expect run_command("s read")
      == reading(4, [bags_page, desk_page.replace("Pay", "Pay {winner}")])
  })
}

test "of writers who race past an older head, one moves the bytes and is told" with scenarios {
  with_files(older_head, () => {
    results =
      simulate(only: [], () => tasks.map_index(3, index => commit([starting("new/{index}")])))
    expect results.all(result => result.exit_code == 0)
    expect results.map(result => result.stderr).join("") == moved(300)
    expect scenarios.read_file("s/cut") == past_older_head
  })
}

test "a transaction that races its own repeat is committed once" with scenarios {
  with_store([write_fee], () => {
    results = simulate(only: [], () => tasks.map_index(3, _ => commit([raise_fee])))
    expect results.all(result => result == prints([`{"commits":[2],"released":[]}`]))
    expect run_command("s read") == reading(2, [])
  })
}
