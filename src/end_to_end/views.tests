// What `drafts`, `todo`, `blockers` and `log` print.
import server/scenarios { CommandResult, run_command }
import ./fixtures { raise_fee, translate_fee, translate_pay, write_fee }
import ./machine { commit, complains, prints, with_store }

test "editors are shown the latest versions, public or not" with scenarios {
  remove_pay = `{"author":"lee","changes":{"desk/pay":{"base":1,"to":"removed"}}}`
  with_store([write_fee, translate_fee, translate_pay, remove_pay, raise_fee], () => {
    expect run_command("s drafts") == prints([
      `{"passage":"bags/fee","version":5,"content":{"en":"Ten"},"released":false}`,
      `{"passage":"desk/pay","version":4,"content":"removed","released":true}`,
    ])
    expect run_command("s drafts desk --at 1")
      == prints([`{"passage":"desk/pay","version":1,"content":{"ar":"ادفع"},"released":false}`])
    expect run_command("s drafts seats") == CommandResult {}
  })
}

test "translators are shown every version that lacks a translation" with scenarios {
  free = `{"passage":"bags/fee","version":1,"en":"Free"}`
  pay = `{"passage":"desk/pay","version":1,"ar":"ادفع"}`
  ten = `{"passage":"bags/fee","version":2,"en":"Ten"}`
  with_store([write_fee, raise_fee], () => {
    expect run_command("s todo") == prints([free, pay, ten])
    expect run_command("s todo 1") == prints([free, pay])
    expect run_command("s todo --into ar") == prints([free, ten])
    expect run_command("s todo 2 --into en") == prints([pay])
    expect run_command("s todo --into fr").exit_code == 2
  })
}

test "blockers are listed for every held edit, or for one" with scenarios {
  first = `{"edit":1,"author":"mona","untranslated":["desk/pay"],"waits_for":[]}`
  third = `{"edit":3,"author":"mona","untranslated":["bags/fee"],"waits_for":[1]}`
  with_store([write_fee, translate_fee, raise_fee], () => {
    expect run_command(each("s blockers", "s blockers 3")) == prints([first, third])
    expect run_command(each("s blockers 1", "s blockers --at 2")) == prints([first])
    expect run_command("s blockers 2") == complains(1, "there's no edit 2")
    expect run_command("s blockers 4") == complains(1, "there's no edit 4")

    expect commit([translate_pay]).exit_code == 0
    expect run_command("s blockers 1") == CommandResult {}
  })
}

test "the log has every commit, or one passage's" with scenarios {
  with_store([write_fee, translate_fee, translate_pay], () => {
    expect run_command("s log").stdout.lines().size == 3
    expect run_command("s log desk/pay") == prints([
      `{"number":1,"transaction":{"author":"mona","changes":{"bags/fee":{"to":{"en":"Free"}},"desk/pay":{"to":{"ar":"ادفع"}}},"after":{},"translations":[]}}`,
      `{"number":3,"transaction":{"author":"sara","changes":{},"after":{},"translations":[{"passage":"desk/pay","version":1,"en":"Pay","ar":"ادفع"}]}}`,
    ])
  })
}
