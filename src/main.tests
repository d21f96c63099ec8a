// Runs the real main on a simulated machine. end_to_end/ has more such tests, by topic.
import server/scenarios { run_command }
import ./end_to_end/fixtures {
  bags_page, desk_page, raise_fee, translate_fee, translate_pay, write_fee,
}
import ./end_to_end/machine { commit, complains, prints, reading, with_store }

test "two pages go public with the last translation, and old snapshots stay as they were"
    with scenarios {
  with_store([], () => {
    expect commit([write_fee, "", translate_fee]) == prints([`{"commits":[1,2],"released":[]}`])
    expect run_command("s read") == reading(2, [])

    expect commit([translate_pay, raise_fee]) == prints([`{"commits":[3,4],"released":[1]}`])
    expect run_command("s read") == reading(4, [bags_page, desk_page])
    expect run_command("s read desk") == reading(4, [desk_page])
    expect run_command("s read --at 2") == reading(2, [])
    expect run_command("s read bags --at 2") == complains(1, "no page named bags is public")
    expect run_command("s read --at 5") == complains(1, "there's no commit 5: the store has 4")
  })
}

test "a batch that's sent again gets the same numbers" with scenarios {
  with_store([write_fee, raise_fee], () => {
    expect commit([write_fee, raise_fee]) == prints([`{"commits":[1,2],"released":[]}`])
    expect run_command("s read") == reading(2, [])
  })
}

test "one bad line keeps the whole batch out" with scenarios {
  with_store([write_fee, translate_fee], () => {
    for (line, exit_code, message) in [
      (raise_fee.replace(`"base":1,`, ""), 1, "the base of bags/fee must be its latest version, 1"),
      (raise_fee.replace("fee", "pets"), 1, "bags/pets is new, so it can't have a base"),
      (`{"author":"a","changes":{"a/b":{"to":"removed"}}}`, 1, "a/b isn't there to remove"),
      (translate_fee.replace(":1", ":2"), 1, "bags/fee has no version 2"),
      (translate_fee.replace("Free", "Ten"), 1, "that isn't the text of version 1 of bags/fee"),
      (translate_fee.replace("omar", "sara"), 1, "version 1 of bags/fee is already translated"),
      (translate_fee.replace("مجانا", " "), 2, "translations[0].ar: can't be blank"),
    ] {
      expect commit([translate_pay, line]) == complains(u8(exit_code), "line 2: {message}")
    }

    expect commit([translate_pay, raise_fee[..30]]).exit_code == 2
    expect commit([]) == complains(2, "line 1: there's nothing to commit")
    expect run_command("s read") == reading(2, [])
  })
}

test "a misspelled field is reported on its own line, with a suggestion" with scenarios {
  with_store([], () => {
    expect commit(["", "", `{"autor":"mona"}`])
      == complains(2, "line 3: autor: autor isn't allowed here. Did you mean author?")
  })
}

test "a missing or damaged store is reported" with scenarios {
  with_store([write_fee], () => {
    expect run_command("typo read") == complains(3, "there's no store there: `init` makes one")
    scenarios.write_file("s/history", "")
    expect run_command("s read") == complains(3, "the store's history is damaged at commit 1")
    scenarios.write_file("s/head", "")
    expect run_command("s init") == complains(3, "the store's head file is damaged or missing")
  })
}
