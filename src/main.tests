// These tests run the real main on a simulated machine.
import tasks
import server/scenarios {
  CommandResult, check_all_or_nothing, check_concurrent, power_loss, run_command,
}
import ./end_to_end/fixtures {
  Stored, bags_page, desk_page, fee_fifty, fee_sixty, head_before_newline, invisible_fee, marked,
  marked_name, older_head, past_older_head, raise_fee, slips, starting, taken_over, translate_fee,
  translate_pay, with_corrects, with_replace, write_drop, write_fee, wrong_fees,
}
import ./end_to_end/machine {
  commit, complains, expect_files, moved, prints, reading, with_files, with_machine, with_store,
}

test "two pages go public with the last translation, and old snapshots stay as they were"
    with scenarios {
  with_store([], () => {
    expect commit([write_fee, "", translate_fee]) == prints([`{"commits":[1,2],"released":[]}`])
    expect run_command("s read") == reading(2, [])

    expect commit([translate_pay, raise_fee]) == prints([`{"commits":[3,4],"released":[1]}`])
    expect run_command("s read") == reading(4, [bags_page, desk_page])
    expect run_command("s read desk") == reading(4, [desk_page])
    expect run_command("s read --at 2") == reading(2, [])
    expect run_command("s read bags --at 2") == complains(1, "no page named bags is public")
    expect run_command("s read --at 5") == complains(1, "there's no commit 5: the store has 4")
  })
}

test "a batch that's sent again gets the same numbers" with scenarios {
  with_store([write_fee, raise_fee], () => {
    expect commit([write_fee, raise_fee]) == prints([`{"commits":[1,2],"released":[]}`])
    expect run_command("s read") == reading(2, [])
  })
}

test "one bad line keeps the whole batch out" with scenarios {
  with_store([write_fee, translate_fee], () => {
    for (line, exit_code, message) in [
      (raise_fee.replace(`"base":1,`, ""), 1, "the base of bags/fee must be its latest version, 1"),
      (raise_fee.replace("fee", "pets"), 1, "bags/pets is new, so it can't have a base"),
      (`{"author":"a","changes":{"a/b":{"to":"removed"}}}`, 1, "a/b isn't there to remove"),
      (translate_fee.replace(":1", ":2"), 1, "bags/fee has no version 2"),
      (translate_fee.replace("Free", "Ten"), 1, "that isn't the text of version 1 of bags/fee"),
      (translate_fee.replace("omar", "sara"), 1, "version 1 of bags/fee is already translated"),
      (translate_fee.replace("مجانا", " "), 2, "translations[0].ar: can't be blank"),
    ] {
      expect commit([translate_pay, line]) == complains(u8(exit_code), "line 2: {message}")
    }

    expect commit([translate_pay, raise_fee[..30]]).exit_code == 2
    expect commit([]) == complains(2, "line 1: there's nothing to commit")
    expect run_command("s read") == reading(2, [])
  })
}

test "a misspelled field is reported on its own line, with a suggestion" with scenarios {
  with_store([], () => {
    expect commit(["", "", `{"autor":"mona"}`])
      == complains(2, "line 3: autor: autor isn't allowed here. Did you mean author?")
  })
}

test "a lone direction mark isn't a translation" with scenarios {
  with_store([write_fee, translate_pay], () => {
    expect commit([translate_fee.replace("مجانا", `\u200f`)])
      == complains(1, "line 1: version 1 of bags/fee would be blank in one language")
    expect run_command("s read") == reading(2, [])
    expect commit([translate_fee]) == prints([`{"commits":[3],"released":[1]}`])
  })
}

// Characters that show nothing by themselves, though they aren't white space.
table Mark         | escape: Str {
  right_to_left    | `\u200f`
  left_to_right    | `\u200e`
  arabic_letter    | `\u061c`
  isolate          | `\u2067`
  end_of_embedding | `\u202c`
  zero_width_space | `\u200b`
  joiner           | `\u200d`
  byte_order       | `\ufeff`
  soft_hyphen      | `\u00ad`
  selector         | `\ufe0f`
  filler           | `\u3164`
  tag              | `\udb40\udc41`
  null             | `\u0000`
  delete           | `\u007f`
}

type Marks = List<Mark> where 1 <= it.size <= 4

test "marks alone are never a text or an author, but may go with any character that's seen" (
  marks: Marks,
  is_spaced: Bool,
) with scenarios {
  blank = marks.map(mark => mark.escape).join(if is_spaced { ` \u00a0` } else { "" })
  seen = "{blank}{each("a", "ب", "٣", "-", "🧳")}{blank}"
  with_store([write_fee], () => {
    for (line, word, message) in [
      (translate_fee, "مجانا", "version 1 of bags/fee would be blank in one language"),
      (translate_pay, "Pay", "version 1 of desk/pay would be blank in one language"),
      (raise_fee, "Ten", "the text of bags/fee can't be blank"),
      (write_fee.replace("/", "/new-"), "ادفع", "the text of desk/new-pay can't be blank"),
      (write_fee.replace("/", "/other-"), "mona", "the author can't be blank"),
    ] {
      expect commit([line.replace(word, blank)]) == complains(1, "line 1: {message}")
      expect commit([line.replace(word, seen)]).exit_code == 0
    }
  })
}

test "invisible text that an earlier release accepted is still read, repeated and translated"
    with scenarios {
  write_mark = `{"author":"mona","changes":{"bags/fee":{"to":{"en":"\u200e"}}}}`
  with_files(invisible_fee, () => {
    expect commit([write_mark]) == prints([`{"commits":[1],"released":[]}`])

    one_sided = translate_fee.replace("Free", `\u200e`)
    expect commit([one_sided])
      == complains(1, "line 1: version 1 of bags/fee would be blank in one language")
    expect commit([one_sided.replace("مجانا", `\u200f`)])
      == prints([`{"commits":[2],"released":[1]}`])
  })
}

fn hidden(line: Int, name: Str, code: Str) -> CommandResult {
  complains(1, "line {line}: the new name \"{name}\" has a hidden character, U+{code}")
}

test "a name with a hidden character doesn't start a second passage" with scenarios {
  with_files(fee_fifty, () => {
    expect commit([starting(`bags/fee\u200f`)]) == hidden(1, `bags/fee\xe2\x80\x8f`, "200F")
    expect commit([starting("bags/fee ")]) == hidden(1, "bags/fee ", "0020")
    expect commit([starting("bags/cabin size"), starting("bags /fee")])
      == hidden(2, "bags /fee", "0020")
    for (name, code) in [("bags/ fee", "0020"), ("bags/a  b", "0020"), ("bags/a\u{a0}b", "00A0")] {
      expect commit([starting(name)]) == hidden(1, name, code)
    }

    expect_files(fee_fifty)

    weight = `{"author":"sara","changes":{"حقائب/وزن الحقيبة":{"to":{"ar":"\u200f23 كغ"}}}}`
    expect commit([weight, starting("bags/cabin size")])
      == prints([`{"commits":[3,4],"released":[]}`])
  })
}

test "a passage that already has a hidden character in its name is used like any other"
    with scenarios {
  fifty = `{"passage":"bags/fee","version":1,"en":"Fee 50","ar":"الرسم 50"}`
  sixty = marked(`{"passage":"bags/feeMARK","version":3,"en":"Fee 60","ar":"الرسم 60"}`)
  removal = marked(`{"author":"mona","changes":{"bags/feeMARK":{"base":3,"to":"removed"}}}`)
  with_files(marked_name, () => {
    expect run_command("s read") == reading(4, ["\"bags\":[{fifty},{sixty}]"])
    expect commit([starting(`bags/fee\u200f`), removal])
      == prints([`{"commits":[3,5],"released":[5]}`])
    expect run_command("s read bags") == reading(5, ["\"bags\":[{fifty}]"])

    expect commit([
      marked(`{"author":"lee","changes":{"bags/feeMARK":{"base":5,"to":{"en":"Back"}}}}`),
      marked(`{"author":"lee","changes":{"bags/feeMARK":{"base":6,"to":{"en":"Ten"}}}}`),
      marked(translate_fee.replace("fee", "feeMARK").replace(":1", ":6").replace("Free", "Back")),
      marked(`{"author":"lee","changes":{"a/b":{"to":{"en":"B"}}},"after":{"bags/feeMARK":6}}`),
    ]) == prints([`{"commits":[6,7,8,9],"released":[6]}`])

    // It's no excuse for another such name.
    expect commit([starting(`bags/fee\u200f/more`)])
      == hidden(1, `bags/fee\xe2\x80\x8f/more`, "200F")
  })
}

// What names are drawn from. `other` is white space, a control or a mark.
type Piece = seen(Sign) | slash | space | other(Blank) | mark(Mark)
type Pieces = List<Piece> where it.size <= 4

table Sign | text: Str {
  latin    | "a"
  arabic   | "ب"
  dash     | "-"
  suitcase | "🧳"
}

table Blank   | escape: Str {
  tab         | `\t`
  newline     | `\n`
  no_break    | `\u00a0`
  thin        | `\u2009`
  ideographic | `\u3000`
}

fn Piece.json(self) -> Text {
  match self {
    :seen(sign) => sign.text
    :slash => "/"
    :space => " "
    :other(blank) => blank.escape
    :mark(mark) => mark.escape
  }
}

test "a new name is accepted just if each of its parts is words with one space between them" (
  pieces: Pieces,
) with scenarios {
  drawn = pieces.map(piece => piece.json()).join("")
  name = each("{drawn}/fee", "a{drawn}b/fee", "bags/{drawn}", "bags/a{drawn}b")
  is_malformed = name.starts_with("/") or name == "bags/"
  has_odd_space = name.split('/').any(part => part != "" and part.split(' ').has(""))
  is_hidden = has_odd_space or pieces.any(piece => piece is :other(_) | :mark(_))

  // The name comes second, so that a check which stops at the first would miss it.
  line = starting(name).replace(`"changes":{`, `"changes":{"desk/pay":{"to":{"en":"Pay"}},`)
  with_store([], () => {
    outcome = commit([line])
    expect outcome.exit_code == if is_malformed { 2 } else if is_hidden { 1 } else { 0 }
    expect outcome.stderr.contains("line 1: the new name") == (outcome.exit_code == 1)
    expect run_command("s drafts").stdout.lines().size == if outcome.exit_code == 0 { 2 } else { 0 }
  })
}

test "a missing or damaged store is reported" with scenarios {
  with_store([write_fee], () => {
    expect run_command("typo read") == complains(3, "there's no store there: `init` makes one")
    scenarios.write_file("s/history", "")
    expect run_command("s read") == complains(3, "the store's history is damaged at commit 1")
    scenarios.write_file("s/head", "")
    expect run_command("s init") == complains(3, "the store's head file is damaged or missing")
  })
}

test "editors are shown the latest versions, public or not" with scenarios {
  remove_pay = `{"author":"lee","changes":{"desk/pay":{"base":1,"to":"removed"}}}`
  with_store([write_fee, translate_fee, translate_pay, remove_pay, raise_fee], () => {
    expect run_command("s drafts") == prints([
      `{"passage":"bags/fee","version":5,"content":{"en":"Ten"},"released":false}`,
      `{"passage":"desk/pay","version":4,"content":"removed","released":true}`,
    ])
    expect run_command("s drafts desk --at 1")
      == prints([`{"passage":"desk/pay","version":1,"content":{"ar":"ادفع"},"released":false}`])
    expect run_command("s drafts seats") == CommandResult {}
  })
}

test "translators are shown every version that lacks a translation" with scenarios {
  free = `{"passage":"bags/fee","version":1,"en":"Free"}`
  pay = `{"passage":"desk/pay","version":1,"ar":"ادفع"}`
  ten = `{"passage":"bags/fee","version":2,"en":"Ten"}`
  with_store([write_fee, raise_fee], () => {
    expect run_command("s todo") == prints([free, pay, ten])
    expect run_command("s todo 1") == prints([free, pay])
    expect run_command("s todo --into ar") == prints([free, ten])
    expect run_command("s todo 2 --into en") == prints([pay])
    expect run_command("s todo --into fr").exit_code == 2
  })
}

test "blockers are listed for every held edit, or for one" with scenarios {
  first = `{"edit":1,"author":"mona","untranslated":["desk/pay"],"waits_for":[]}`
  third = `{"edit":3,"author":"mona","untranslated":["bags/fee"],"waits_for":[1]}`
  with_store([write_fee, translate_fee, raise_fee], () => {
    expect run_command(each("s blockers", "s blockers 3")) == prints([first, third])
    expect run_command(each("s blockers 1", "s blockers --at 2")) == prints([first])
    expect run_command("s blockers 2") == complains(1, "there's no edit 2")
    expect run_command("s blockers 4") == complains(1, "there's no edit 4")

    expect commit([translate_pay]).exit_code == 0
    expect run_command("s blockers 1") == CommandResult {}
  })
}

test "the log has every commit, or one passage's" with scenarios {
  with_store([write_fee, translate_fee, translate_pay], () => {
    expect run_command("s log").stdout.lines().size == 3
    expect run_command("s log desk/pay") == prints([
      `{"number":1,"transaction":{"author":"mona","changes":{"bags/fee":{"to":{"en":"Free"}},"desk/pay":{"to":{"ar":"ادفع"}}},"after":{},"translations":[]}}`,
      `{"number":3,"transaction":{"author":"sara","changes":{},"after":{},"translations":[{"passage":"desk/pay","version":1,"en":"Pay","ar":"ادفع"}]}}`,
    ])
  })
}

test "replace is logged only if it's true, and a repeat has to match in it" with scenarios {
  is_replacing = each(false, true)
  (sent, other) =
    (with_replace(raise_fee, "{is_replacing}"), with_replace(raise_fee, "{not is_replacing}"))
  with_store([write_fee, translate_fee, sent], () => {
    shown = if is_replacing { `,"replace":true` } else { "" }
    expect run_command("s log").stdout.lines()[2]
      == `{"number":3,"transaction":{"author":"mona","changes":{"bags/fee":{"base":1,"to":{"en":"Ten"}SHOWN}},"after":{},"translations":[]}}`.replace(
        "SHOWN",
        shown,
      )

    repeated = prints([`{"commits":[3],"released":[]}`])
    stale = complains(1, "line 1: the base of bags/fee must be its latest version, 3")
    expect commit([sent]) == repeated
    expect commit([other]) == stale
    expect commit([raise_fee]) == if is_replacing { stale } else { repeated }
    expect commit([with_replace(raise_fee, each(`"true"`, "1"))]).exit_code == 2
  })
}

const replace_fee =
  `{"author":"sara","changes":{"bags/fee":{"base":4,"to":{"en":"Fee 60"},"replace":true}}}`

test "a fee is replaced before it's translated, and readers never get the wrong ones"
    with scenarios {
  with_files(wrong_fees, () => {
    expect commit([
      replace_fee,
      `{"author":"omar","translations":[{"passage":"checkin/pay","version":3,"en":"Pay at the desk","ar":"ادفع عند المكتب"}]}`,
    ])
      == prints([
        `{"commits":[6,7],"released":[],"replaced":[{"passage":"bags/fee","version":3},{"passage":"bags/fee","version":4}]}`,
      ])

    expect run_command("s blockers 3") == prints([
      `{"edit":3,"author":"mona","untranslated":[],"waits_for":[],"replaced_by":{"bags/fee":6}}`,
      `{"edit":4,"author":"lee","untranslated":[],"waits_for":[3],"replaced_by":{"bags/fee":6}}`,
      `{"edit":6,"author":"sara","untranslated":["bags/fee"],"waits_for":[4]}`,
    ])

    expect run_command("s todo 5") == prints([
      `{"passage":"help/fees","version":5,"ar":"انظر الرسوم"}`,
      `{"passage":"bags/fee","version":6,"en":"Fee 60"}`,
    ])

    expect commit([
      `{"author":"omar","translations":[{"passage":"bags/fee","version":3,"en":"Fee 600","ar":"الرسم 600"}]}`,
    ]) == complains(1, "line 1: version 3 of bags/fee was replaced by edit 6")

    expect commit([
      replace_fee,
      `{"author":"omar","translations":[{"passage":"bags/fee","version":6,"en":"Fee 60","ar":"الرسم 60"}]}`,
    ]) == prints([`{"commits":[6,8],"released":[3,4,6]}`])

    expect run_command("s read") == prints([
      `{"snapshot":8,"pages":{"bags":[{"passage":"bags/fee","version":6,"en":"Fee 60","ar":"الرسم 60"}],"checkin":[{"passage":"checkin/pay","version":3,"en":"Pay at the desk","ar":"ادفع عند المكتب"}]}}`,
    ])

    expect commit([
      `{"author":"lee","changes":{"help/fees":{"base":5,"to":"removed","replace":true}}}`,
      `{"author":"mona","changes":{"bags/fee":{"base":6,"to":{"en":"Fee 70"}},"bags/size":{"to":{"en":"55 cm"},"replace":true}}}`,
      `{"author":"omar","translations":[{"passage":"bags/fee","version":10,"en":"Fee 70","ar":"الرسم 70"}]}`,
      `{"author":"sara","changes":{"bags/fee":{"base":10,"to":{"en":"Fee 75"},"replace":true}}}`,
      `{"author":"omar","translations":[{"passage":"bags/size","version":10,"en":"55 cm","ar":"55 سم"}]}`,
      `{"author":"lee","changes":{"help/fees":{"base":9,"to":{"en":"See fees"},"replace":false}}}`,
    ])
      == prints([
        `{"commits":[9,10,11,12,13,14],"released":[5,9,10],"replaced":[{"passage":"help/fees","version":5}]}`,
      ])

    expect run_command("s log help/fees") == prints([
      `{"number":5,"transaction":{"author":"lee","changes":{"help/fees":{"to":{"ar":"انظر الرسوم"}}},"after":{"bags/fee":3},"translations":[]}}`,
      `{"number":9,"transaction":{"author":"lee","changes":{"help/fees":{"base":5,"to":"removed","replace":true}},"after":{},"translations":[]}}`,
      `{"number":14,"transaction":{"author":"lee","changes":{"help/fees":{"base":9,"to":{"en":"See fees"}}},"after":{},"translations":[]}}`,
    ])

    // The replacement doesn't count before it was made.
    expect run_command("s blockers 3 --at 5") == prints([
      `{"edit":3,"author":"mona","untranslated":["bags/fee","checkin/pay"],"waits_for":[]}`,
    ])
    for at in 0..=14 {
      shown = run_command("s read --at {at}").stdout
      expect not shown.contains("Fee 600") and not shown.contains("Fee 660")
      expect shown.contains("Pay at the desk") == (at >= 8)
    }
  })
}

test "slips are corrected, old snapshots stay as they were, and no repeat undoes a correction"
    with scenarios {
  with_files(slips, () => {
    expect commit([
      `{"author":"omar","translations":[{"passage":"bags/fee","version":1,"en":"Fee 60","ar":"الرسم 60","corrects":2},{"passage":"bags/limit","version":1,"en":"One bag","ar":"حقيبة واحدة","corrects":2}]}`,
    ]) == prints([`{"commits":[5],"released":[]}`])

    expect run_command("s read") == prints([
      `{"snapshot":5,"pages":{"bags":[{"passage":"bags/fee","version":1,"en":"Fee 60","ar":"الرسم 60"},{"passage":"bags/limit","version":1,"en":"One bag","ar":"حقيبة واحدة"}]}}`,
    ])

    expect run_command("s read bags --at 4") == prints([
      `{"snapshot":4,"pages":{"bags":[{"passage":"bags/fee","version":1,"en":"Fee 60","ar":"الرسم 600"},{"passage":"bags/limit","version":1,"en":"One bag","ar":"حقيبتان"}]}}`,
    ])

    expect commit([
      `{"author":"omar","translations":[{"passage":"bags/limit","version":1,"en":"One bag","ar":"حقيبة واحدة فقط","corrects":2}]}`,
    ])
      == complains(
        1,
        "line 1: `corrects` must be 5, the commit that last translated version 1 of bags/limit",
      )

    expect commit([
      `{"author":"omar","translations":[{"passage":"bags/limit","version":1,"en":"Two bags","ar":"حقيبتان","corrects":5}]}`,
    ]) == complains(1, "line 1: that isn't the text of version 1 of bags/limit")

    expect commit([
      `{"author":"omar","translations":[{"passage":"checkin/drop","version":3,"en":"Drop your bag","ar":"سلّم حقيبتك","corrects":4},{"passage":"bags/fee","version":3,"en":"Fee 70","ar":"الرسم 70"}]}`,
      `{"author":"omar","translations":[{"passage":"checkin/drop","version":3,"en":"Drop off your bag","ar":"سلّم حقيبتك","corrects":6}]}`,
      `{"author":"omar","translations":[{"passage":"bags/fee","version":1,"en":"Fee 60","ar":"الرسم 600"},{"passage":"bags/limit","version":1,"en":"One bag","ar":"حقيبتان"}]}`,
      `{"author":"omar","translations":[{"passage":"checkin/drop","version":3,"en":"Drop your bag","ar":"سلّم حقيبتك","corrects":4},{"passage":"bags/fee","version":3,"en":"Fee 70","ar":"الرسم 70"}]}`,
    ]) == prints([`{"commits":[6,7,2,6],"released":[3]}`])

    expect run_command("s read") == prints([
      `{"snapshot":7,"pages":{"bags":[{"passage":"bags/fee","version":3,"en":"Fee 70","ar":"الرسم 70"},{"passage":"bags/limit","version":1,"en":"One bag","ar":"حقيبة واحدة"}],"checkin":[{"passage":"checkin/drop","version":3,"en":"Drop off your bag","ar":"سلّم حقيبتك"}]}}`,
    ])

    expect run_command("s log checkin/drop") == prints([
      `{"number":3,"transaction":{"author":"lee","changes":{"bags/fee":{"base":1,"to":{"en":"Fee 70"}},"checkin/drop":{"to":{"ar":"سلّم حقيبتك"}}},"after":{},"translations":[]}}`,
      `{"number":4,"transaction":{"author":"omar","changes":{},"after":{},"translations":[{"passage":"checkin/drop","version":3,"en":"Drop yuor bag","ar":"سلّم حقيبتك"}]}}`,
      `{"number":6,"transaction":{"author":"omar","changes":{},"after":{},"translations":[{"passage":"checkin/drop","version":3,"en":"Drop your bag","ar":"سلّم حقيبتك","corrects":4},{"passage":"bags/fee","version":3,"en":"Fee 70","ar":"الرسم 70"}]}}`,
      `{"number":7,"transaction":{"author":"omar","changes":{},"after":{},"translations":[{"passage":"checkin/drop","version":3,"en":"Drop off your bag","ar":"سلّم حقيبتك","corrects":6}]}}`,
    ])
  })
}

test "a bad correction keeps its batch out" with scenarios {
  correction = with_corrects(translate_fee, "2")
  with_store([write_fee, translate_fee], () => {
    for (line, message) in [
      (with_corrects(translate_pay, "2"), "version 1 of desk/pay has no translation to correct"),
      (
        correction.replace("omar", "sara"),
        "`corrects` must be 3, the commit that last translated version 1 of bags/fee",
      ),
      (
        with_corrects(translate_fee, "3").replace("مجانا", `\u200f`),
        "version 1 of bags/fee would be blank in one language",
      ),
    ] {
      expect commit([correction, line]) == complains(1, "line 2: {message}")
    }

    expect commit([correction, with_corrects(translate_fee, each(`"3"`, "0"))]).exit_code == 2
    expect commit([correction.replace("مجانا", " ")]).exit_code == 2
    expect run_command("s read") == reading(2, [])
  })
}

fn correcting_sixty(author: Str, arabic: Str, number: Int) -> Text {
  `{"author":"WHO","translations":[{"passage":"bags/fee","version":1,"en":"Fee 60","ar":"TEXT","corrects":NUMBER}]}`
    .replace("WHO", author)
    .replace("TEXT", arabic)
    .replace("NUMBER", "{number}")
}

fn belongs_to(line: Int, author: Str) -> CommandResult {
  complains(
    1,
    "line {line}: only \"{author}\" may correct their translation of version 1 of bags/fee",
  )
}

test "only its translator may correct a translation, and anyone else keeps their batch out"
    with scenarios {
  other = each("sara", "mona", "Omar", "omar ", "\u{43e}mar")
  with_files(fee_sixty, () => {
    expect commit([correcting_sixty(other, "الرسم 600", 2)]) == belongs_to(1, "omar")
    own = correcting_sixty("omar", "الرسوم 60", 2)
    expect commit([own, correcting_sixty(other, "الرسم 600", 3)]) == belongs_to(2, "omar")
    expect_files(fee_sixty)

    expect commit([own]) == prints([`{"commits":[3],"released":[]}`])
  })
}

test "a stored correction of another's pair is still read and repeated, and the pair is its corrector's"
    with scenarios {
  with_files(taken_over, () => {
    expect commit([
      correcting_sixty("sara", "الرسم 600", 2),
      correcting_sixty("sara", "الرسم ٦٠", 3),
    ]) == prints([`{"commits":[3,4],"released":[]}`])
    expect commit([correcting_sixty("omar", "الرسم 60", 4)]) == belongs_to(1, "sara")
    expect run_command("s read --at 3")
      == reading(3, [`"bags":[{"passage":"bags/fee","version":1,"en":"Fee 60","ar":"الرسم 600"}]`])
  })
}

test "commits that an older head doesn't cover are moved to cut, and the writer is told"
    with scenarios {
  resize = `{"author":"lee","changes":{"bags/cabin size":{"base":3,"to":{"en":"56 cm"}}}}`
  with_files(older_head, () => {
    expect commit([resize])
      == complains(1, "line 1: bags/cabin size is new, so it can't have a base")
    expect scenarios.read_file("s/cut") is none
    expect_files(older_head)

    outcome = commit([write_drop])
    expect scenarios.read_file("s/cut") == past_older_head
    expect outcome
      == CommandResult { ..prints([`{"commits":[2],"released":[]}`]), stderr: moved(300) }

    // Now there's nothing to cut.
    expect commit([write_drop]) == prints([`{"commits":[2],"released":[]}`])
    expect scenarios.read_file("s/cut") == past_older_head
  })
}

test "the newline that ends a cut isn't counted, and a repeat cuts too" with scenarios {
  with_store([write_fee], () => {
    expect scenarios.read_file("s/cut") is none
    leave_unfinished_write()
    expect commit([write_fee]).stderr == moved(1100)
    expect scenarios.read_file("s/cut") == "unfinished ".repeat(100) + "\n"
  })
}

test "a commit that fails after it has cut still says what it moved" with scenarios {
  with_files(older_head, () => {
    scenarios.main_host().edit_disk((edit disk) => { disk.max_file_size = 500 })
    outcome = commit([write_drop.replace("Drop", "Drop ".repeat(100))])
    expect outcome.exit_code == 3 and outcome.stderr.starts_with(moved(300))
    expect scenarios.read_file("s/cut") == past_older_head
    expect_files(Stored { ..older_head, history: older_head.history[..1] })
  })
}

test "a commit that can't keep what it would cut changes nothing" with scenarios {
  with_files(older_head, () => {
    scenarios.write_file("s/cut/in-the-way", "x\n")
    outcome = commit([write_drop])
    expect outcome.exit_code == 3 and outcome.stdout == "" and outcome.stderr.contains("s/cut")
    expect_files(older_head)
  })
}

test "a store whose head ends just before a newline is still read, but takes no commit"
    with scenarios {
  repeat = `{"author":"mona","changes":{"bags/fee":{"to":{"en":"Fee 900"}}}}`
  with_files(head_before_newline, () => {
    expect commit([each(write_drop, repeat)])
      == complains(3, "the store's history is damaged at commit 1")
    expect_files(head_before_newline)
    expect scenarios.read_file("s/cut") is none
    expect run_command("s drafts")
      == prints([`{"passage":"bags/fee","version":1,"content":{"en":"Fee 900"},"released":false}`])
  })
}

// Leaves what a writer that was killed halfway would have.
fn leave_unfinished_write() {
  committed = scenarios.read_file("s/history") else panic("the store has a history")
  scenarios.write_file("s/history", committed + "unfinished ".repeat(100))
}

test "whatever fails, a batch is saved whole or not at all" with scenarios {
  with_store([write_fee], () => {
    if each(false, true) { leave_unfinished_write() }
    input = [translate_fee, translate_pay, raise_fee].join("\n")

    // A second try moves what the first left unfinished, so `cut` may differ. The next test has it.
    check_all_or_nothing("s commit", input: input, reads: ["s read", "s log"], ignored_files: [
      "s/cut",
    ])
  })
}

test "whatever fails, what was past the head is still in the history, or else is in cut"
    with scenarios {
  tail = past_older_head
  earlier = each("", "an earlier cut\n")
  with_files(older_head, () => {
    if earlier != "" { scenarios.write_file("s/cut", earlier) }
    simulate(() => { _ = commit([write_drop]) })
    if each(false, true) { expect commit([write_drop]).exit_code == 0 }
    power_loss()

    cut = scenarios.read_file_bytes("s/cut") else []
    expect cut.starts_with(earlier)
    if not cut.contains(tail) { expect_files(older_head) }
  })
}

test "whatever fails, init makes a whole store or none" with scenarios {
  with_machine(() => check_all_or_nothing("s init", reads: ["s read"]))
}

test "what a reader was shown survives a power cut, even if its writer died" with scenarios {
  with_store([write_fee, translate_fee], () => {
    simulate(() => { _ = commit([translate_pay]) })
    shown = run_command("s read")
    expect shown == reading(2, []) or shown == reading(3, [bags_page, desk_page])
    power_loss()
    expect run_command("s read") == shown
  })
}

table Job     | arguments: Str | input: Str {
  raise       | "s commit"     | raise_fee
  rival_raise | "s commit"     | `{"author":"lee","changes":{"bags/fee":{"base":1,"to":{"ar":"مئة"}}}}`
  translate   | "s commit"     | translate_pay
  read        | "s read"       | ""
  init        | "s init"       | ""
}

test "two commands at once act as if one ran after the other" with scenarios {
  set_time_limit(120s)
  (first, second) = (each(Job.all), each(Job.all))
  with_store([write_fee, translate_fee], () => {
    leave_unfinished_write()
    check_concurrent(
      first.arguments,
      second.arguments,
      reads: ["s log"],
      first_input: first.input,
      second_input: second.input,
    )
  })
}

test "a reader never takes a store that's being made for a damaged one" with scenarios {
  with_machine(() => {
    results = simulate(only: [], () => tasks.map_index(2, index => {
      if index == 0 { return run_command("s read") }
      expect run_command("s init") == CommandResult {}
      commit([write_fee])
    }))

    no_store = complains(3, "there's no store there: `init` makes one")
    expect [no_store, reading(0, []), reading(1, [])].has(results[0])
    expect results[1] == prints([`{"commits":[1],"released":[]}`])
  })
}

test "of three editors who read the same version, one wins" with scenarios {
  with_store([write_fee], () => {
    results = simulate(only: [], () => {
      tasks.map_index(3, editor => commit([raise_fee.replace("Ten", "Fee {editor}")]))
    })

    winner = results.find(prints([`{"commits":[2],"released":[]}`])) else panic("nobody won")
    stale = complains(1, "line 1: the base of bags/fee must be its latest version, 2")
    expect results.count(result => result == stale) == 2
    expect run_command("s drafts bags").stdout.contains("Fee {winner}")
  })
}

test "of translators who race to finish an edit, none is overwritten and one is told of its release"
    with scenarios {
  rival_pay = translate_pay.replace("Pay", "Settle")
  with_store([write_fee], () => {
    lines: List<Text> = [translate_fee, translate_pay, rival_pay]
    results = simulate(only: [], () => tasks.map_index(3, index => commit([lines[index]])))

    late = complains(1, "line 1: version 1 of desk/pay is already translated")
    expect results.count(result => result == prints([`{"commits":[2],"released":[]}`])) == 1
    expect results.count(result => result == prints([`{"commits":[3],"released":[1]}`])) == 1
    expect results[1] == late or results[2] == late

    desk = desk_page.replace("Pay", if results[1] == late { "Settle" } else { "Pay" })
    expect run_command("s read") == reading(3, [bags_page, desk])
  })
}

test "of a translation and a replacement that race, just one takes the version" with scenarios {
  with_store([write_fee, translate_pay], () => {
    lines: List<Text> = [translate_fee, with_replace(raise_fee, "true")]
    results = simulate(only: [], () => tasks.map_index(2, index => commit([lines[index]])))

    if results[0].exit_code == 0 {
      expect results
        == [prints([`{"commits":[3],"released":[1]}`]), prints([`{"commits":[4],"released":[]}`])]
      expect run_command("s read") == reading(4, [bags_page, desk_page])
    } else {
      expect results == [
        complains(1, "line 1: version 1 of bags/fee was replaced by edit 3"),
        prints([`{"commits":[3],"released":[],"replaced":[{"passage":"bags/fee","version":1}]}`]),
      ]
      expect run_command("s read") == reading(3, [])
    }
  })
}

test "of two corrections that race each other and a repeat of the slip, just one is shown"
    with scenarios {
  with_store([write_fee, translate_fee, translate_pay], () => {
    results = simulate(only: [], () => tasks.map_index(3, index => {
      if index == 2 { return commit([translate_pay]) }
      commit([with_corrects(translate_pay, "3").replace("Pay", "Pay {index}")])
    }))

    winner = results.find(prints([`{"commits":[4],"released":[]}`])) else panic("nobody won")
    expect results[1 - winner] == complains(
      1,
      "line 1: `corrects` must be 4, the commit that last translated version 1 of desk/pay",
    )
    expect results[2] == prints([`{"commits":[3],"released":[]}`])
    expect run_command("s read")
      == reading(4, [bags_page, desk_page.replace("Pay", "Pay {winner}")])
  })
}

test "of writers who race past an older head, one moves the bytes and is told" with scenarios {
  with_files(older_head, () => {
    results =
      simulate(only: [], () => tasks.map_index(3, index => commit([starting("new/{index}")])))
    expect results.all(result => result.exit_code == 0)
    expect results.map(result => result.stderr).join("") == moved(300)
    expect scenarios.read_file("s/cut") == past_older_head
  })
}

test "a transaction that races its own repeat is committed once" with scenarios {
  with_store([write_fee], () => {
    results = simulate(only: [], () => tasks.map_index(3, _ => commit([raise_fee])))
    expect results.all(result => result == prints([`{"commits":[2],"released":[]}`]))
    expect run_command("s read") == reading(2, [])
  })
}
