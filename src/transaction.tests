import json

fn complaint(line: Str) -> Text {
  _ = parse(line) catch e { return e.reason }
  "accepted"
}

test "an edit writes in either language, or removes" {
  parsed = parse(
    `{"author":"mona","changes":{"bags/fee":{"to":{"ar":"مجانا"}},"bags/old":{"base":2,"to":"removed"}},"after":{"fares/light":1}}`
  )
  expect parsed.changes.get("bags/fee") == Change { to: :ar("مجانا") }
  expect parsed.changes.get("bags/old") == Change { base: 2, to: :removed }
  expect parsed.after.get("fares/light") == 1
}

test "a translation is made from the text in its source's language" {
  pair = Translation { passage: "bags/fee", version: 1, en: "Free", ar: "مجانا" }
  expect pair.was_made_from(:en("Free")) and pair.was_made_from(:ar("مجانا"))
  expect not pair.was_made_from(each(:en("free"), :en("مجانا"), :ar("Free"), :removed))
}

test "a page's name ends at the first slash" { expect page_of("bags/cabin/size") == "bags" }

test "a malformed transaction is refused, with the reason" {
  for (line, reason) in [
    (`{"author":"a"}`, "needs changes or translations"),
    (`{"author":" ","changes":{"p/a":{"to":"removed"}}}`, "can't be blank"),
    (`{"author":"a","changes":{"p/a":{"to":{"ar":"\u00a0\n"}}}}`, "can't be blank"),
    (`{"author":"a","changes":{"p/a":{"to":{"fr":"x"}}}}`, "p/a"),
    (`{"author":"a","changes":{"p/a":{"to":{"en":"x","ar":"y"}}}}`, "p/a"),
    (`{"author":"a","changes":{"p/a":{"base":0,"to":"removed"}}}`, "base"),
    (`{"author":"a","changes":{"p/a":{"bsae":1,"to":"removed"}}}`, "bsae"),
    (`{"author":"a","changes":{"p/a":{"to":"removed","replace":"true"}}}`, "replace"),
    (`{"author":"a","changes":{"p/a":{"to":"removed","replace":1}}}`, "replace"),
    (`{"author":"a","changes":{"p/a":{"to":"removed","replace":null}}}`, "replace"),
    (`{"author":"a","changes":{"p":{"to":"removed"}}}`, "PAGE/NAME"),
    (`{"author":"a","changes":{"/a":{"to":"removed"}}}`, "PAGE/NAME"),
    (`{"author":"a","changes":{"p/":{"to":"removed"}}}`, "PAGE/NAME"),
    (`{"author":"a","changes":{"p/a":{"to":{"en":"x"}},"p/a":{"to":{"en":"y"}}}}`, "twice"),
    (`{"author":"a","translations":[{"passage":"p/a","version":1,"en":"x"}]}`, "ar"),
    (
      `{"author":"a","after":{"p/b":1},"translations":[{"passage":"p/a","version":1,"en":"x","ar":"y"}]}`,
      "only an edit",
    ),
    (
      `{"author":"a","changes":{"p/b":{"to":"removed"}},"translations":[{"passage":"p/a","version":1,"en":"x","ar":"y"}]}`,
      "not both",
    ),
  ] {
    expect complaint(line).contains(reason)
  }
}

// Between them, these have every field, at every depth.
const full_lines: List<Text> = [
  `{"author":"a","changes":{"p/a":{"base":1,"to":{"en":"x"},"replace":true}},"after":{"p/b":1}}`,
  `{"author":"a","translations":[{"passage":"p/a","version":1,"en":"x","ar":"y","corrects":2}]}`,
]

test "whichever byte is wrong, a complaint leaves it to the batch to say which line it's on" {
  for line in full_lines {
    for at in 0..line.size {
      for wrong in ["", "z", "zzzzzz", "\r", `\n`, `"`] {
        expect not complaint(line[..at] + wrong + line[at + 1..]).contains("line")
      }
    }
  }
}

test "a misspelled field is named at any depth, and so is the one that was meant" {
  for (field, path) in [
    ("author", ""),
    ("after", ""),
    ("base", "changes.p/a."),
    ("replace", "changes.p/a."),
    ("corrects", "translations[0]."),
  ] {
    line = full_lines.first_where(line => line.contains(field)) else panic("one of them has it")
    expect complaint(line.replace(field, "{field}x"))
      == "{path}{field}x: {field}x isn't allowed here. Did you mean {field}?"
  }

  // What the sender wrote is given back as it was.
  expect complaint(`{"changes":{"line 1: p/a":{"bsae":1}}}`)
    == "changes.line 1: p/a.bsae: bsae isn't allowed here. Did you mean base?"
}

test "corrects is a commit's number, and null is the same as none" {
  line =
    `{"author":"a","translations":[{"passage":"p/a","version":1,"en":"x","ar":"y","corrects":N}]}`
  expect parse(line.replace("N", "2")).translations[0].corrects == 2
  expect parse(line.replace("N", "null")).translations[0].corrects is none
  expect complaint(line.replace("N", each(`"2"`, "0", "-1", "2.5", "true"))).contains("corrects")
}

test "a transaction reads back from one line" (transaction: Transaction) {
  line = json.encode(transaction)
  expect not line.has('\n') and parse(line) == transaction
}
