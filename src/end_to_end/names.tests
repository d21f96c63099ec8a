// Hidden characters in names, and texts and authors that can't be seen.
import server/scenarios { CommandResult, run_command }
import ./fixtures {
  fee_fifty, invisible_fee, marked, marked_name, raise_fee, starting, translate_fee, translate_pay,
  write_fee,
}
import ./machine { commit, complains, expect_files, prints, reading, with_files, with_store }

test "a lone direction mark isn't a translation" with scenarios {
  with_store([write_fee, translate_pay], () => {
    expect commit([translate_fee.replace("مجانا", `\u200f`)])
      == complains(1, "line 1: version 1 of bags/fee would be blank in one language")
    expect run_command("s read") == reading(2, [])
    expect commit([translate_fee]) == prints([`{"commits":[3],"released":[1]}`])
  })
}

// Characters that show nothing by themselves, though they aren't white space.
table Mark         | escape: Str {
  right_to_left    | `\u200f`
  left_to_right    | `\u200e`
  arabic_letter    | `\u061c`
  isolate          | `\u2067`
  end_of_embedding | `\u202c`
  zero_width_space | `\u200b`
  joiner           | `\u200d`
  byte_order       | `\ufeff`
  soft_hyphen      | `\u00ad`
  selector         | `\ufe0f`
  filler           | `\u3164`
  tag              | `\udb40\udc41`
  null             | `\u0000`
  delete           | `\u007f`
}

type Marks = List<Mark> where 1 <= it.size <= 4

test "marks alone are never a text or an author, but may go with any character that's seen" (
  marks: Marks,
  is_spaced: Bool,
) with scenarios {
  blank = marks.map(mark => mark.escape).join(if is_spaced { ` \u00a0` } else { "" })
  seen = "{blank}{each("a", "ب", "٣", "-", "🧳")}{blank}"
  with_store([write_fee], () => {
    for (line, word, message) in [
      (translate_fee, "مجانا", "version 1 of bags/fee would be blank in one language"),
      (translate_pay, "Pay", "version 1 of desk/pay would be blank in one language"),
      (raise_fee, "Ten", "the text of bags/fee can't be blank"),
      (write_fee.replace("/", "/new-"), "ادفع", "the text of desk/new-pay can't be blank"),
      (write_fee.replace("/", "/other-"), "mona", "the author can't be blank"),
    ] {
      expect commit([line.replace(word, blank)]) == complains(1, "line 1: {message}")
      expect commit([line.replace(word, seen)]).exit_code == 0
    }
  })
}

test "invisible text that an earlier release accepted is still read, repeated and translated"
    with scenarios {
  write_mark = `{"author":"mona","changes":{"bags/fee":{"to":{"en":"\u200e"}}}}`
  with_files(invisible_fee, () => {
    expect commit([write_mark]) == prints([`{"commits":[1],"released":[]}`])

    one_sided = translate_fee.replace("Free", `\u200e`)
    expect commit([one_sided])
      == complains(1, "line 1: version 1 of bags/fee would be blank in one language")
    expect commit([one_sided.replace("مجانا", `\u200f`)])
      == prints([`{"commits":[2],"released":[1]}`])
  })
}

fn hidden(line: Int, name: Str, code: Str) -> CommandResult {
  complains(1, "line {line}: the new name \"{name}\" has a hidden character, U+{code}")
}

test "a name with a hidden character doesn't start a second passage" with scenarios {
  with_files(fee_fifty, () => {
    expect commit([starting(`bags/fee\u200f`)]) == hidden(1, `bags/fee\xe2\x80\x8f`, "200F")
    expect commit([starting("bags/fee ")]) == hidden(1, "bags/fee ", "0020")
    expect commit([starting("bags/cabin size"), starting("bags /fee")])
      == hidden(2, "bags /fee", "0020")
    for (name, code) in [("bags/ fee", "0020"), ("bags/a  b", "0020"), ("bags/a\u{a0}b", "00A0")] {
      expect commit([starting(name)]) == hidden(1, name, code)
    }

    expect_files(fee_fifty)

    weight = `{"author":"sara","changes":{"حقائب/وزن الحقيبة":{"to":{"ar":"\u200f23 كغ"}}}}`
    expect commit([weight, starting("bags/cabin size")])
      == prints([`{"commits":[3,4],"released":[]}`])
  })
}

test "a passage that already has a hidden character in its name is used like any other"
    with scenarios {
  fifty = `{"passage":"bags/fee","version":1,"en":"Fee 50","ar":"الرسم 50"}`
  sixty = marked(`{"passage":"bags/feeMARK","version":3,"en":"Fee 60","ar":"الرسم 60"}`)
  removal = marked(`{"author":"mona","changes":{"bags/feeMARK":{"base":3,"to":"removed"}}}`)
  with_files(marked_name, () => {
    expect run_command("s read") == reading(4, ["\"bags\":[{fifty},{sixty}]"])
    expect commit([starting(`bags/fee\u200f`), removal])
      == prints([`{"commits":[3,5],"released":[5]}`])
    expect run_command("s read bags") == reading(5, ["\"bags\":[{fifty}]"])

    expect commit([
      marked(`{"author":"lee","changes":{"bags/feeMARK":{"base":5,"to":{"en":"Back"}}}}`),
      marked(`{"author":"lee","changes":{"bags/feeMARK":{"base":6,"to":{"en":"Ten"}}}}`),
      marked(translate_fee.replace("fee", "feeMARK").replace(":1", ":6").replace("Free", "Back")),
      marked(`{"author":"lee","changes":{"a/b":{"to":{"en":"B"}}},"after":{"bags/feeMARK":6}}`),
    ]) == prints([`{"commits":[6,7,8,9],"released":[6]}`])

    // It's no excuse for another such name.
    expect commit([starting(`bags/fee\u200f/more`)])
      == hidden(1, `bags/fee\xe2\x80\x8f/more`, "200F")
  })
}

// What names are drawn from. `other` is white space, a control or a mark.
type Piece = seen(Sign) | slash | space | other(Blank) | mark(Mark)
type Pieces = List<Piece> where it.size <= 4

table Sign | text: Str {
  latin    | "a"
  arabic   | "ب"
  dash     | "-"
  suitcase | "🧳"
}

table Blank   | escape: Str {
  tab         | `\t`
  newline     | `\n`
  no_break    | `\u00a0`
  thin        | `\u2009`
  ideographic | `\u3000`
}

fn Piece.json(self) -> Text {
  match self {
    :seen(sign) => sign.text
    :slash => "/"
    :space => " "
    :other(blank) => blank.escape
    :mark(mark) => mark.escape
  }
}

test "a new name is accepted just if each of its parts is words with one space between them" (
  pieces: Pieces,
) with scenarios {
  drawn = pieces.map(piece => piece.json()).join("")
  name = each("{drawn}/fee", "a{drawn}b/fee", "bags/{drawn}", "bags/a{drawn}b")
  is_malformed = name.starts_with("/") or name == "bags/"
  has_odd_space = name.split('/').any(part => part != "" and part.split(' ').has(""))
  is_hidden = has_odd_space or pieces.any(piece => piece is :other(_) | :mark(_))

  // The name comes second, so that a check which stops at the first would miss it.
  line = starting(name).replace(`"changes":{`, `"changes":{"desk/pay":{"to":{"en":"Pay"}},`)
  with_store([], () => {
    outcome = commit([line])
    expect outcome.exit_code == if is_malformed { 2 } else if is_hidden { 1 } else { 0 }
    expect outcome.stderr.contains("line 1: the new name") == (outcome.exit_code == 1)
    expect run_command("s drafts").stdout.lines().size == if outcome.exit_code == 0 { 2 } else { 0 }
  })
}
