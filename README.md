# Two Languages, One Snapshot

`tandem` stores pages in Arabic and English. Editors change passages in either language, translators
supply the other, and readers get the newest passages that agree in both.

Build it with `stet build -o tmp/tandem`, and put that folder on your PATH.

## A tour
Mona changes two passages in one transaction. Each is named PAGE/NAME.

```console
$ tandem site init
$ echo '{"author":"mona","changes":{"bags/limit":{"to":{"en":"One bag"}},"checkin/drop":{"to":{"ar":"سلّم حقيبتك"}}}}' | tandem site commit
{"commits":[1],"released":[]}
$ tandem site todo
{"passage":"bags/limit","version":1,"en":"One bag"}
{"passage":"checkin/drop","version":1,"ar":"سلّم حقيبتك"}
```

A translator adds the missing language to a line from `todo`, and commits it. One of the two isn't
enough to release the edit, and Lee's rewrite has to wait behind it.

```console
$ echo '{"author":"omar","translations":[{"passage":"bags/limit","version":1,"en":"One bag","ar":"حقيبة واحدة"}]}' | tandem site commit
{"commits":[2],"released":[]}
$ echo '{"author":"lee","changes":{"bags/limit":{"base":1,"to":{"en":"Two bags"}}}}' | tandem site commit
{"commits":[3],"released":[]}
$ tandem site blockers
{"edit":1,"author":"mona","untranslated":["checkin/drop"],"waits_for":[]}
{"edit":3,"author":"lee","untranslated":["bags/limit"],"waits_for":[1]}
```

The second translation releases both of Mona's passages. Readers get her version until Lee's is
translated too.

```console
$ echo '{"author":"sara","translations":[{"passage":"checkin/drop","version":1,"en":"Drop your bag","ar":"سلّم حقيبتك"}]}' | tandem site commit
{"commits":[4],"released":[1]}
$ tandem site read bags
{"snapshot":4,"pages":{"bags":[{"passage":"bags/limit","version":1,"en":"One bag","ar":"حقيبة واحدة"}]}}
$ tandem site read --at 3
{"snapshot":3,"pages":{}}
$ tandem site drafts bags
{"passage":"bags/limit","version":3,"content":{"en":"Two bags"},"released":false}
```

## Commands
| `tandem STORE …` | What it does |
|-|-|
| `init` | Makes an empty store in the folder STORE. |
| `commit` | Commits the transactions on standard input, one on each line: all of them, or none. |
| `read [PAGE…]` | Prints public pages from one snapshot, with their passages in order of name. |
| `drafts [PAGE…]` | Lists each passage's latest version, which is the base for its next change. |
| `todo [EDIT] [--into en\|ar]` | Lists the texts to translate, or just those that one edit's release needs. |
| `blockers [EDIT]` | Lists the held edits and why, or just one and all the held edits under it. |
| `log [PASSAGE]` | Lists the commits, or just those that change or translate one passage. |

`read`, `drafts`, `blockers` and `log` take `--at COMMIT`, to answer as things stood then. Pass a
reading's `snapshot` to get further pages that agree with it.

The exit code is 1 if a transaction is refused or something isn't found, 2 for a malformed command
or transaction, and 3 if the store or a stream failed. After a 3 or a crash, the commit may have been
saved. Send the same lines again: a repeat gets its old number, and isn't committed twice.

## Transactions
Commits are numbered from 1, and a passage's version is the number of the edit that wrote it. A
transaction has an `author`, and either `changes` or `translations`.

- `changes` gives each passage a `to`, which is `{"en":"…"}`, `{"ar":"…"}` or `"removed"`, and a
  `base`, which has to be its latest version. A new passage has no base. A removal needs no
  translation.
- `after`, as in `"after":{"bags/limit":3}`, names versions of other passages that an edit relies on.
  An edit *builds on* those edits, and on every earlier edit of a passage that it changes.
- `translations` lists pairs. Each has to repeat its version's own text exactly, and a version can be
  translated once.

## The files
`STORE/history` has a checksummed line of JSON for each commit, and `STORE/head` says how much of it
is committed. Any number of commands can run at once: writers take turns, and readers wait for no
lock. To back up a store that's in use, copy `head` first. Damage is reported and never repaired, but
`--at` still reads the commits before a damaged one.

Each command reads the whole history into memory. With 200,000 short commits (33 MB), `read` took
0.2 s and 85 MB.

## What's proved, and what's tested
These are proved of the engine, for every history:
- Each pair in a snapshot was committed by a translator for that version of that passage, and has
  that version's own text.
- An edit is released exactly when it and everything it builds on are fully translated. No later
  commit takes that back.
- A snapshot has each passage's newest released version, unless that removes it. Either all of an
  edit's passages have caught up with it, or none has.
- A new transaction is accepted exactly when its bases are the latest, what it removes or names in
  `after` exists, and its translations match versions that have none yet. Earlier commits never change.
- The list of blockers has every held edit and no other, with exactly its untranslated passages.
  Each has at least one reason, and waits only for held edits that it builds on.

It's also proved that `commit` syncs the history before it replaces the head.

The rest is only tested. Receipts, repeats, grouping into pages, the JSON that `read` and `todo` print,
and following one edit's blockers all the way down are compared with a model on generated histories.
Saving and loading are tried with simulated kills, power cuts, failing disks, damaged bytes and
commands that run at once. Parsing, `drafts`, `log` and `--at` have example tests. Checksums, and the
rules for accepting a commit, are checked again on every load.

Nothing checks that a translation means what its source does.
