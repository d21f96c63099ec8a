// Transactions and stores that the tests in this folder, and main.tests, begin with.

pub const write_fee =
  `{"author":"mona","changes":{"bags/fee":{"to":{"en":"Free"}},"desk/pay":{"to":{"ar":"ادفع"}}}}`

pub const translate_fee =
  `{"author":"omar","translations":[{"passage":"bags/fee","version":1,"en":"Free","ar":"مجانا"}]}`

pub const translate_pay =
  `{"author":"sara","translations":[{"passage":"desk/pay","version":1,"en":"Pay","ar":"ادفع"}]}`

pub const raise_fee = `{"author":"mona","changes":{"bags/fee":{"base":1,"to":{"en":"Ten"}}}}`

pub const write_drop = `{"author":"lee","changes":{"checkin/drop":{"to":{"en":"Drop your bag"}}}}`

// An edit with no base. The name is as JSON spells it.
pub fn starting(name: Str) -> Text {
  `{"author":"lee","changes":{"NAME":{"to":{"en":"Fee 60"}}}}`.replace("NAME", name)
}

// The edit, with this JSON as the `replace` of its last change.
pub fn with_replace(line: Str, value: Str) -> Text {
  "{line.trim_suffix("}}}")},\"replace\":{value}}}}"
}

// The translator's commit, with this JSON as the `corrects` of its last pair.
pub fn with_corrects(line: Str, value: Str) -> Text {
  "{line.trim_suffix("}]}")},\"corrects\":{value}}]}"
}

// What `read` gives once `write_fee` is translated.
pub const bags_page = `"bags":[{"passage":"bags/fee","version":1,"en":"Free","ar":"مجانا"}]`
pub const desk_page = `"desk":[{"passage":"desk/pay","version":1,"en":"Pay","ar":"ادفع"}]`

// What a writer that was killed halfway might have left past the head.
pub const unfinished_write = "unfinished ".repeat(100)

// The lines of a store's two files.
pub data Stored { history: List<Text>, head: Text }

pub fn text_of(lines: [Text]) -> Text { lines.map(line => "{line}\n").join("") }

// bags/fee is public as "Fee 50".
pub const fee_fifty = Stored {
  history: [
    `831796f6 {"number":1,"transaction":{"author":"mona","changes":{"bags/fee":{"to":{"en":"Fee 50"}}},"after":{},"translations":[]}}`,
    `7bd19843 {"number":2,"transaction":{"author":"omar","changes":{},"after":{},"translations":[{"passage":"bags/fee","version":1,"en":"Fee 50","ar":"الرسم 50"}]}}`,
  ],
  head: `7a4f79fd {"commits":2,"bytes":294}`,
}

pub fn marked(text: Str) -> Text { text.replace("MARK", "\u{200f}") }

// An earlier release then accepted a name with U+200F in it.
pub const marked_name = Stored {
  history: fee_fifty.history
    + [
      `2be890ee {"number":3,"transaction":{"author":"lee","changes":{"bags/feeMARK":{"to":{"en":"Fee 60"}}},"after":{},"translations":[]}}`,
      `609c95ff {"number":4,"transaction":{"author":"omar","changes":{},"after":{},"translations":[{"passage":"bags/feeMARK","version":3,"en":"Fee 60","ar":"الرسم 60"}]}}`,
    ].map(line => marked(line)),
  head: `501b9c35 {"commits":4,"bytes":593}`,
}

// Edits 3 and 4 get the fee wrong, and edit 5 relies on edit 3.
pub const wrong_fees = Stored {
  history: fee_fifty.history + [
    `5524677a {"number":3,"transaction":{"author":"mona","changes":{"bags/fee":{"base":1,"to":{"en":"Fee 600"}},"checkin/pay":{"to":{"en":"Pay at the desk"}}},"after":{},"translations":[]}}`,
    `ffbbcbab {"number":4,"transaction":{"author":"lee","changes":{"bags/fee":{"base":3,"to":{"en":"Fee 660"}}},"after":{},"translations":[]}}`,
    `40af4420 {"number":5,"transaction":{"author":"lee","changes":{"help/fees":{"to":{"ar":"انظر الرسوم"}}},"after":{"bags/fee":3},"translations":[]}}`,
  ],
  head: `6d8398c2 {"commits":5,"bytes":773}`,
}

// Three commits, and a head from when there was one.
pub const older_head = Stored {
  history: fee_fifty.history + [
    `f7fa185c {"number":3,"transaction":{"author":"mona","changes":{"bags/cabin size":{"to":{"en":"55 cm"}}},"after":{},"translations":[]}}`,
  ],
  head: `ad606264 {"commits":1,"bytes":129}`,
}

pub const past_older_head = text_of(older_head.history[1..])

// The one commit is a byte longer than the head says.
pub const head_before_newline = Stored {
  history: [
    `869805aa {"number":1,"transaction":{"author":"mona","changes":{"bags/fee":{"to":{"en":"Fee 900"}}},"after":{},"translations":[]}}`,
  ],
  head: `ad606264 {"commits":1,"bytes":129}`,
}

// An earlier release accepted a text that's just U+200E.
pub const invisible_fee = Stored {
  history: [
    `2da68473 {"number":1,"transaction":{"author":"mona","changes":{"bags/fee":{"to":{"en":"MARK"}}},"after":{},"translations":[]}}`,
  ].map(line => line.replace("MARK", "\u{200e}")),
  head: `2af87eab {"commits":1,"bytes":126}`,
}

// Omar has made three slips. Two are public, and the third is in held edit 3.
pub const slips = Stored {
  history: [
    `3baaa0a0 {"number":1,"transaction":{"author":"mona","changes":{"bags/fee":{"to":{"en":"Fee 60"}},"bags/limit":{"to":{"en":"One bag"}}},"after":{},"translations":[]}}`,
    `49d77cda {"number":2,"transaction":{"author":"omar","changes":{},"after":{},"translations":[{"passage":"bags/fee","version":1,"en":"Fee 60","ar":"الرسم 600"},{"passage":"bags/limit","version":1,"en":"One bag","ar":"حقيبتان"}]}}`,
    `013c4b27 {"number":3,"transaction":{"author":"lee","changes":{"bags/fee":{"base":1,"to":{"en":"Fee 70"}},"checkin/drop":{"to":{"ar":"سلّم حقيبتك"}}},"after":{},"translations":[]}}`,
    `b59e7da9 {"number":4,"transaction":{"author":"omar","changes":{},"after":{},"translations":[{"passage":"checkin/drop","version":3,"en":"Drop yuor bag","ar":"سلّم حقيبتك"}]}}`,
  ],
  head: `d0fd6d4a {"commits":4,"bytes":780}`,
}

// bags/fee is public as "Fee 60", and Omar translated it.
pub const fee_sixty = Stored {
  history: [
    `d976a996 {"number":1,"transaction":{"author":"mona","changes":{"bags/fee":{"to":{"en":"Fee 60"}}},"after":{},"translations":[]}}`,
    `48e785f9 {"number":2,"transaction":{"author":"omar","changes":{},"after":{},"translations":[{"passage":"bags/fee","version":1,"en":"Fee 60","ar":"الرسم 60"}]}}`,
  ],
  head: `7a4f79fd {"commits":2,"bytes":294}`,
}

// An earlier release then let Sara correct Omar's pair.
pub const taken_over = Stored {
  history: fee_sixty.history + [
    `96bae9bb {"number":3,"transaction":{"author":"sara","changes":{},"after":{},"translations":[{"passage":"bags/fee","version":1,"en":"Fee 60","ar":"الرسم 600","corrects":2}]}}`,
  ],
  head: `87f47c9a {"commits":3,"bytes":473}`,
}

// Edit 1 is public. Edit 3 lacks a translation, and edit 4 waits for it. Edit 6 lacks one too.
pub const backlog = Stored {
  history: [
    `7d873021 {"number":1,"transaction":{"author":"mona","changes":{"bags/fee":{"to":{"en":"Fee 60"}},"bags/pets":{"to":{"ar":"لا حيوانات"}}},"after":{},"translations":[]}}`,
    `d8799d08 {"number":2,"transaction":{"author":"omar","changes":{},"after":{},"translations":[{"passage":"bags/fee","version":1,"en":"Fee 60","ar":"الرسم 60"},{"passage":"bags/pets","version":1,"en":"No pets","ar":"لا حيوانات"}]}}`,
    `f2265d59 {"number":3,"transaction":{"author":"lee","changes":{"bags/pets":{"base":1,"to":"removed"},"checkin/drop":{"to":{"ar":"سلّم حقيبتك"}}},"after":{},"translations":[]}}`,
    `47bd9b49 {"number":4,"transaction":{"author":"mona","changes":{"bags/fee":{"base":1,"to":{"en":"Fee 70"}}},"after":{"checkin/drop":3},"translations":[]}}`,
    `c27945da {"number":5,"transaction":{"author":"omar","changes":{},"after":{},"translations":[{"passage":"bags/fee","version":4,"en":"Fee 70","ar":"الرسم 70"}]}}`,
    `90964e7c {"number":6,"transaction":{"author":"sara","changes":{"seats/exit":{"to":{"en":"Exit row"}}},"after":{},"translations":[]}}`,
  ],
  head: `8440be55 {"commits":6,"bytes":1057}`,
}
