// Pairs with `corrects`, which take the place of a translation.
import server/scenarios { CommandResult, run_command }
import ./fixtures {
  fee_sixty, slips, taken_over, translate_fee, translate_pay, with_corrects, write_fee,
}
import ./machine { commit, complains, expect_files, prints, reading, with_files, with_store }

test "slips are corrected, old snapshots stay as they were, and no repeat undoes a correction"
    with scenarios {
  with_files(slips, () => {
    expect commit([
      `{"author":"omar","translations":[{"passage":"bags/fee","version":1,"en":"Fee 60","ar":"الرسم 60","corrects":2},{"passage":"bags/limit","version":1,"en":"One bag","ar":"حقيبة واحدة","corrects":2}]}`,
    ]) == prints([`{"commits":[5],"released":[]}`])

    expect run_command("s read") == prints([
      `{"snapshot":5,"pages":{"bags":[{"passage":"bags/fee","version":1,"en":"Fee 60","ar":"الرسم 60"},{"passage":"bags/limit","version":1,"en":"One bag","ar":"حقيبة واحدة"}]}}`,
    ])

    expect run_command("s read bags --at 4") == prints([
      `{"snapshot":4,"pages":{"bags":[{"passage":"bags/fee","version":1,"en":"Fee 60","ar":"الرسم 600"},{"passage":"bags/limit","version":1,"en":"One bag","ar":"حقيبتان"}]}}`,
    ])

    expect commit([
      `{"author":"omar","translations":[{"passage":"bags/limit","version":1,"en":"One bag","ar":"حقيبة واحدة فقط","corrects":2}]}`,
    ])
      == complains(
        1,
        "line 1: `corrects` must be 5, the commit that last translated version 1 of bags/limit",
      )

    expect commit([
      `{"author":"omar","translations":[{"passage":"bags/limit","version":1,"en":"Two bags","ar":"حقيبتان","corrects":5}]}`,
    ]) == complains(1, "line 1: that isn't the text of version 1 of bags/limit")

    expect commit([
      `{"author":"omar","translations":[{"passage":"checkin/drop","version":3,"en":"Drop your bag","ar":"سلّم حقيبتك","corrects":4},{"passage":"bags/fee","version":3,"en":"Fee 70","ar":"الرسم 70"}]}`,
      `{"author":"omar","translations":[{"passage":"checkin/drop","version":3,"en":"Drop off your bag","ar":"سلّم حقيبتك","corrects":6}]}`,
      `{"author":"omar","translations":[{"passage":"bags/fee","version":1,"en":"Fee 60","ar":"الرسم 600"},{"passage":"bags/limit","version":1,"en":"One bag","ar":"حقيبتان"}]}`,
      `{"author":"omar","translations":[{"passage":"checkin/drop","version":3,"en":"Drop your bag","ar":"سلّم حقيبتك","corrects":4},{"passage":"bags/fee","version":3,"en":"Fee 70","ar":"الرسم 70"}]}`,
    ]) == prints([`{"commits":[6,7,2,6],"released":[3]}`])

    expect run_command("s read") == prints([
      `{"snapshot":7,"pages":{"bags":[{"passage":"bags/fee","version":3,"en":"Fee 70","ar":"الرسم 70"},{"passage":"bags/limit","version":1,"en":"One bag","ar":"حقيبة واحدة"}],"checkin":[{"passage":"checkin/drop","version":3,"en":"Drop off your bag","ar":"سلّم حقيبتك"}]}}`,
    ])

    expect run_command("s log checkin/drop") == prints([
      `{"number":3,"transaction":{"author":"lee","changes":{"bags/fee":{"base":1,"to":{"en":"Fee 70"}},"checkin/drop":{"to":{"ar":"سلّم حقيبتك"}}},"after":{},"translations":[]}}`,
      `{"number":4,"transaction":{"author":"omar","changes":{},"after":{},"translations":[{"passage":"checkin/drop","version":3,"en":"Drop yuor bag","ar":"سلّم حقيبتك"}]}}`,
      `{"number":6,"transaction":{"author":"omar","changes":{},"after":{},"translations":[{"passage":"checkin/drop","version":3,"en":"Drop your bag","ar":"سلّم حقيبتك","corrects":4},{"passage":"bags/fee","version":3,"en":"Fee 70","ar":"الرسم 70"}]}}`,
      `{"number":7,"transaction":{"author":"omar","changes":{},"after":{},"translations":[{"passage":"checkin/drop","version":3,"en":"Drop off your bag","ar":"سلّم حقيبتك","corrects":6}]}}`,
    ])
  })
}

test "a bad correction keeps its batch out" with scenarios {
  correction = with_corrects(translate_fee, "2")
  with_store([write_fee, translate_fee], () => {
    for (line, message) in [
      (with_corrects(translate_pay, "2"), "version 1 of desk/pay has no translation to correct"),
      (
        correction.replace("omar", "sara"),
        "`corrects` must be 3, the commit that last translated version 1 of bags/fee",
      ),
      (
        with_corrects(translate_fee, "3").replace("مجانا", `\u200f`),
        "version 1 of bags/fee would be blank in one language",
      ),
    ] {
      expect commit([correction, line]) == complains(1, "line 2: {message}")
    }

    expect commit([correction, with_corrects(translate_fee, each(`"3"`, "0"))]).exit_code == 2
    expect commit([correction.replace("مجانا", " ")]).exit_code == 2
    expect run_command("s read") == reading(2, [])
  })
}

fn correcting_sixty(author: Str, arabic: Str, number: Int) -> Text {
  `{"author":"WHO","translations":[{"passage":"bags/fee","version":1,"en":"Fee 60","ar":"TEXT","corrects":NUMBER}]}`
    .replace("WHO", author)
    .replace("TEXT", arabic)
    .replace("NUMBER", "{number}")
}

fn belongs_to(line: Int, author: Str) -> CommandResult {
  complains(
    1,
    "line {line}: only \"{author}\" may correct their translation of version 1 of bags/fee",
  )
}

test "only its translator may correct a translation, and anyone else keeps their batch out"
    with scenarios {
  other = each("sara", "mona", "Omar", "omar ", "\u{43e}mar")
  with_files(fee_sixty, () => {
    expect commit([correcting_sixty(other, "الرسم 600", 2)]) == belongs_to(1, "omar")
    own = correcting_sixty("omar", "الرسوم 60", 2)
    expect commit([own, correcting_sixty(other, "الرسم 600", 3)]) == belongs_to(2, "omar")
    expect_files(fee_sixty)

    expect commit([own]) == prints([`{"commits":[3],"released":[]}`])
  })
}

test "a stored correction of another's pair is still read and repeated, and the pair is its corrector's"
    with scenarios {
  with_files(taken_over, () => {
    expect commit([
      correcting_sixty("sara", "الرسم 600", 2),
      correcting_sixty("sara", "الرسم ٦٠", 3),
    ]) == prints([`{"commits":[3,4],"released":[]}`])
    expect commit([correcting_sixty("omar", "الرسم 60", 4)]) == belongs_to(1, "sara")
    expect run_command("s read --at 3")
      == reading(3, [`"bags":[{"passage":"bags/fee","version":1,"en":"Fee 60","ar":"الرسم 600"}]`])
  })
}
