// Edits with `replace`, which drop texts that are still untranslated.
import server/scenarios { run_command }
import ./fixtures { raise_fee, translate_fee, with_replace, write_fee, wrong_fees }
import ./machine { commit, complains, prints, with_files, with_store }

test "replace is logged only if it's true, and a repeat has to match in it" with scenarios {
  is_replacing = each(false, true)
  (sent, other) =
    (with_replace(raise_fee, "{is_replacing}"), with_replace(raise_fee, "{not is_replacing}"))
  with_store([write_fee, translate_fee, sent], () => {
    shown = if is_replacing { `,"replace":true` } else { "" }
    expect run_command("s log").stdout.lines()[2]
      == `{"number":3,"transaction":{"author":"mona","changes":{"bags/fee":{"base":1,"to":{"en":"Ten"}SHOWN}},"after":{},"translations":[]}}`.replace(
        "SHOWN",
        shown,
      )

    repeated = prints([`{"commits":[3],"released":[]}`])
    stale = complains(1, "line 1: the base of bags/fee must be its latest version, 3")
    expect commit([sent]) == repeated
    expect commit([other]) == stale
    expect commit([raise_fee]) == if is_replacing { stale } else { repeated }
    expect commit([with_replace(raise_fee, each(`"true"`, "1"))]).exit_code == 2
  })
}

const replace_fee =
  `{"author":"sara","changes":{"bags/fee":{"base":4,"to":{"en":"Fee 60"},"replace":true}}}`

test "a fee is replaced before it's translated, and readers never get the wrong ones"
    with scenarios {
  with_files(wrong_fees, () => {
    expect commit([
      replace_fee,
      `{"author":"omar","translations":[{"passage":"checkin/pay","version":3,"en":"Pay at the desk","ar":"ادفع عند المكتب"}]}`,
    ])
      == prints([
        `{"commits":[6,7],"released":[],"replaced":[{"passage":"bags/fee","version":3},{"passage":"bags/fee","version":4}]}`,
      ])

    expect run_command("s blockers 3") == prints([
      `{"edit":3,"author":"mona","untranslated":[],"waits_for":[],"replaced_by":{"bags/fee":6}}`,
      `{"edit":4,"author":"lee","untranslated":[],"waits_for":[3],"replaced_by":{"bags/fee":6}}`,
      `{"edit":6,"author":"sara","untranslated":["bags/fee"],"waits_for":[4]}`,
    ])

    expect run_command("s todo 5") == prints([
      `{"passage":"help/fees","version":5,"ar":"انظر الرسوم"}`,
      `{"passage":"bags/fee","version":6,"en":"Fee 60"}`,
    ])

    expect commit([
      `{"author":"omar","translations":[{"passage":"bags/fee","version":3,"en":"Fee 600","ar":"الرسم 600"}]}`,
    ]) == complains(1, "line 1: version 3 of bags/fee was replaced by edit 6")

    expect commit([
      replace_fee,
      `{"author":"omar","translations":[{"passage":"bags/fee","version":6,"en":"Fee 60","ar":"الرسم 60"}]}`,
    ]) == prints([`{"commits":[6,8],"released":[3,4,6]}`])

    expect run_command("s read") == prints([
      `{"snapshot":8,"pages":{"bags":[{"passage":"bags/fee","version":6,"en":"Fee 60","ar":"الرسم 60"}],"checkin":[{"passage":"checkin/pay","version":3,"en":"Pay at the desk","ar":"ادفع عند المكتب"}]}}`,
    ])

    expect commit([
      `{"author":"lee","changes":{"help/fees":{"base":5,"to":"removed","replace":true}}}`,
      `{"author":"mona","changes":{"bags/fee":{"base":6,"to":{"en":"Fee 70"}},"bags/size":{"to":{"en":"55 cm"},"replace":true}}}`,
      `{"author":"omar","translations":[{"passage":"bags/fee","version":10,"en":"Fee 70","ar":"الرسم 70"}]}`,
      `{"author":"sara","changes":{"bags/fee":{"base":10,"to":{"en":"Fee 75"},"replace":true}}}`,
      `{"author":"omar","translations":[{"passage":"bags/size","version":10,"en":"55 cm","ar":"55 سم"}]}`,
      `{"author":"lee","changes":{"help/fees":{"base":9,"to":{"en":"See fees"},"replace":false}}}`,
    ])
      == prints([
        `{"commits":[9,10,11,12,13,14],"released":[5,9,10],"replaced":[{"passage":"help/fees","version":5}]}`,
      ])

    expect run_command("s log help/fees") == prints([
      `{"number":5,"transaction":{"author":"lee","changes":{"help/fees":{"to":{"ar":"انظر الرسوم"}}},"after":{"bags/fee":3},"translations":[]}}`,
      `{"number":9,"transaction":{"author":"lee","changes":{"help/fees":{"base":5,"to":"removed","replace":true}},"after":{},"translations":[]}}`,
      `{"number":14,"transaction":{"author":"lee","changes":{"help/fees":{"base":9,"to":{"en":"See fees"}}},"after":{},"translations":[]}}`,
    ])

    // The replacement doesn't count before it was made.
    expect run_command("s blockers 3 --at 5") == prints([
      `{"edit":3,"author":"mona","untranslated":["bags/fee","checkin/pay"],"waits_for":[]}`,
    ])
    for at in 0..=14 {
      shown = run_command("s read --at {at}").stdout
      expect not shown.contains("Fee 600") and not shown.contains("Fee 660")
      expect shown.contains("Pay at the desk") == (at >= 8)
    }
  })
}
