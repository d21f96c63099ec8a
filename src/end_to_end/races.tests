// Commands that run at once.
import tasks
import server/scenarios { CommandResult, check_concurrent, run_command }
import ./fixtures {
  bags_page, desk_page, older_head, past_older_head, raise_fee, starting, translate_fee,
  translate_pay, unfinished_write, with_corrects, with_replace, write_fee,
}
import ./machine {
  commit, complains, moved, prints, reading, tear, with_files, with_machine, with_store,
}

table Job     | arguments: Str | input: Str {
  raise       | "s commit"     | raise_fee
  rival_raise | "s commit"     | `{"author":"lee","changes":{"bags/fee":{"base":1,"to":{"ar":"مئة"}}}}`
  translate   | "s commit"     | translate_pay
  read        | "s read"       | ""
  init        | "s init"       | ""
}

test "two commands at once act as if one ran after the other" with scenarios {
  set_time_limit(120s)
  (first, second) = (each(Job.all), each(Job.all))
  with_store([write_fee, translate_fee], () => {
    tear("s", unfinished_write)
    check_concurrent(
      first.arguments,
      second.arguments,
      reads: ["s log"],
      first_input: first.input,
      second_input: second.input,
    )
  })
}

test "a reader never takes a store that's being made for a damaged one" with scenarios {
  with_machine(() => {
    results = simulate(only: [], () => tasks.map_index(2, index => {
      if index == 0 { return run_command("s read") }
      expect run_command("s init") == CommandResult {}
      commit([write_fee])
    }))

    no_store = complains(3, "there's no store there: `init` makes one")
    expect [no_store, reading(0, []), reading(1, [])].has(results[0])
    expect results[1] == prints([`{"commits":[1],"released":[]}`])
  })
}

test "of three editors who read the same version, one wins" with scenarios {
  with_store([write_fee], () => {
    results = simulate(only: [], () => {
      tasks.map_index(3, editor => commit([raise_fee.replace("Ten", "Fee {editor}")]))
    })

    winner = results.find(prints([`{"commits":[2],"released":[]}`])) else panic("nobody won")
    stale = complains(1, "line 1: the base of bags/fee must be its latest version, 2")
    expect results.count(result => result == stale) == 2
    expect run_command("s drafts bags").stdout.contains("Fee {winner}")
  })
}

test "of translators who race to finish an edit, none is overwritten and one is told of its release"
    with scenarios {
  rival_pay = translate_pay.replace("Pay", "Settle")
  with_store([write_fee], () => {
    lines: List<Text> = [translate_fee, translate_pay, rival_pay]
    results = simulate(only: [], () => tasks.map_index(3, index => commit([lines[index]])))

    late = complains(1, "line 1: version 1 of desk/pay is already translated")
    expect results.count(result => result == prints([`{"commits":[2],"released":[]}`])) == 1
    expect results.count(result => result == prints([`{"commits":[3],"released":[1]}`])) == 1
    expect results[1] == late or results[2] == late

    desk = desk_page.replace("Pay", if results[1] == late { "Settle" } else { "Pay" })
    expect run_command("s read") == reading(3, [bags_page, desk])
  })
}

test "of a translation and a replacement that race, just one takes the version" with scenarios {
  with_store([write_fee, translate_pay], () => {
    lines: List<Text> = [translate_fee, with_replace(raise_fee, "true")]
    results = simulate(only: [], () => tasks.map_index(2, index => commit([lines[index]])))

    if results[0].exit_code == 0 {
      expect results
        == [prints([`{"commits":[3],"released":[1]}`]), prints([`{"commits":[4],"released":[]}`])]
      expect run_command("s read") == reading(4, [bags_page, desk_page])
    } else {
      expect results == [
        complains(1, "line 1: version 1 of bags/fee was replaced by edit 3"),
        prints([`{"commits":[3],"released":[],"replaced":[{"passage":"bags/fee","version":1}]}`]),
      ]
      expect run_command("s read") == reading(3, [])
    }
  })
}

test "of two corrections that race each other and a repeat of the slip, just one is shown"
    with scenarios {
  with_store([write_fee, translate_fee, translate_pay], () => {
    results = simulate(only: [], () => tasks.map_index(3, index => {
      if index == 2 { return commit([translate_pay]) }
      commit([with_corrects(translate_pay, "3").replace("Pay", "Pay {index}")])
    }))

    winner = results.find(prints([`{"commits":[4],"released":[]}`])) else panic("nobody won")
    expect results[1 - winner] == complains(
      1,
      "line 1: `corrects` must be 4, the commit that last translated version 1 of desk/pay",
    )
    expect results[2] == prints([`{"commits":[3],"released":[]}`])
    expect run_command("s read")
      == reading(4, [bags_page, desk_page.replace("Pay", "Pay {winner}")])
  })
}

test "of writers who race past an older head, one moves the bytes and is told" with scenarios {
  with_files(older_head, () => {
    results =
      simulate(only: [], () => tasks.map_index(3, index => commit([starting("new/{index}")])))
    expect results.all(result => result.exit_code == 0)
    expect results.map(result => result.stderr).join("") == moved(300)
    expect scenarios.read_file("s/cut") == past_older_head
  })
}

test "a transaction that races its own repeat is committed once" with scenarios {
  with_store([write_fee], () => {
    results = simulate(only: [], () => tasks.map_index(3, _ => commit([raise_fee])))
    expect results.all(result => result == prints([`{"commits":[2],"released":[]}`]))
    expect run_command("s read") == reading(2, [])
  })
}
