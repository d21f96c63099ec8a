# Two Languages, One Snapshot

`tandem` is a command that keeps pages, such as an airline's baggage rules, saying the same thing in
Arabic and English. Editors change the text in either language, and translators supply the other.
Readers get only text that's there in both, so a change stays out of sight until it's translated.

It's made for scripts to drive. It reads and prints lines of JSON, and keeps its data in a folder,
which is called a *store*.

## Getting started
Build it from the top of this project, and go to an empty folder to try it.

```sh
stet build -o tmp/tandem
export PATH="$PWD/tmp:$PATH"
cd "$(mktemp -d)"
```

A page is made of *passages*, each named PAGE/NAME. An *edit* changes one or more of them, and they
go public together. Here Mona makes a store called `site`, and commits an edit with two passages.
Each line that's sent to `commit` is a *transaction*. The answer, or *receipt*, says that hers is
commit 1, and that nothing has been *released* to readers. `todo` lists what's left to translate.

```console
$ tandem site init
$ echo '{"author":"mona","changes":{"bags/limit":{"to":{"en":"One bag"}},"checkin/drop":{"to":{"ar":"سلّم حقيبتك"}}}}' | tandem site commit
{"commits":[1],"released":[]}
$ tandem site todo
{"passage":"bags/limit","version":1,"en":"One bag"}
{"passage":"checkin/drop","version":1,"ar":"سلّم حقيبتك"}
```

A translator adds the missing language to a line from `todo`, which makes it a *pair*, and commits
it. One pair isn't enough to release Mona's edit, so it's still *held*. Lee then rewrites her
passage, and gives the version that he read as its `base`. `blockers` shows that his edit waits for
hers.

```console
$ echo '{"author":"omar","translations":[{"passage":"bags/limit","version":1,"en":"One bag","ar":"حقيبة واحدة"}]}' | tandem site commit
{"commits":[2],"released":[]}
$ echo '{"author":"lee","changes":{"bags/limit":{"base":1,"to":{"en":"Two bags"}}}}' | tandem site commit
{"commits":[3],"released":[]}
$ tandem site blockers
{"edit":1,"author":"mona","untranslated":["checkin/drop"],"waits_for":[]}
{"edit":3,"author":"lee","untranslated":["bags/limit"],"waits_for":[1]}
```

The second translation releases both of Mona's passages. `read` gives her version until Lee's is
translated too, while `drafts` shows editors the latest one.

```console
$ echo '{"author":"sara","translations":[{"passage":"checkin/drop","version":1,"en":"Drop your bag","ar":"سلّم حقيبتك"}]}' | tandem site commit
{"commits":[4],"released":[1]}
$ tandem site read bags
{"snapshot":4,"pages":{"bags":[{"passage":"bags/limit","version":1,"en":"One bag","ar":"حقيبة واحدة"}]}}
$ tandem site read --at 3
{"snapshot":3,"pages":{}}
$ tandem site drafts bags
{"passage":"bags/limit","version":3,"content":{"en":"Two bags"},"released":false}
```

## Commands
| `tandem STORE …` | What it does |
|-|-|
| `init` | Makes an empty store in the folder STORE. |
| `commit` | Commits the transactions on standard input, one on each line: all of them, or none. |
| `read [PAGE…]` | Prints public pages from one snapshot, with their passages in order of name. |
| `drafts [PAGE…]` | Lists each passage's latest version, which is the base for its next change. |
| `todo [EDIT] [--into en\|ar]` | Lists the texts to translate, or just those that one edit's release needs. |
| `blockers [EDIT]` | Lists the held edits and why, or just one and all the held edits that it waits for. |
| `log [PASSAGE]` | Lists the commits, or just those that change or translate one passage. |

`read`, `drafts`, `blockers` and `log` take `--at COMMIT`, to answer as things stood then. Pass a
reading's `snapshot` to get further pages that agree with it.

The exit code is 1 if a transaction is refused or something isn't found, 2 for a malformed command
or transaction, and 3 if the store or a stream failed. After a 3 or a crash, the commit may have been
saved. Send the same lines again: a repeat gets its old number, and isn't committed twice.

## Replacing text before it's translated
The examples go on with the same store. Mona commits the wrong fee, and then the right one with
`"replace":true`. Nobody has to translate "Fee 600", and readers never get it. Her first edit waits
for the second, and they go public together.

```console
$ echo '{"author":"mona","changes":{"bags/fee":{"to":{"en":"Fee 600"}}}}' | tandem site commit
{"commits":[5],"released":[]}
$ echo '{"author":"mona","changes":{"bags/fee":{"base":5,"to":{"en":"Fee 60"},"replace":true}}}' | tandem site commit
{"commits":[6],"released":[],"replaced":[{"passage":"bags/fee","version":5}]}
$ tandem site blockers 5
{"edit":5,"author":"mona","untranslated":[],"waits_for":[],"replaced_by":{"bags/fee":6}}
{"edit":6,"author":"mona","untranslated":["bags/fee"],"waits_for":[5]}
$ tandem site todo 5
{"passage":"bags/fee","version":6,"en":"Fee 60"}
$ echo '{"author":"omar","translations":[{"passage":"bags/fee","version":6,"en":"Fee 60","ar":"الرسم 60"}]}' | tandem site commit
{"commits":[7],"released":[5,6]}
```

## Correcting a translation
Omar translates Lee's "Two bags" as three, and it goes public. He sends the pair again with the right
Arabic, and with `corrects`, the number of the commit that had the slip. Readers get it at once, with
no new version and no release. Earlier snapshots stay as they were.

```console
$ echo '{"author":"omar","translations":[{"passage":"bags/limit","version":3,"en":"Two bags","ar":"ثلاث حقائب"}]}' | tandem site commit
{"commits":[8],"released":[3]}
$ echo '{"author":"omar","translations":[{"passage":"bags/limit","version":3,"en":"Two bags","ar":"حقيبتان","corrects":8}]}' | tandem site commit
{"commits":[9],"released":[]}
$ tandem site read bags
{"snapshot":9,"pages":{"bags":[{"passage":"bags/fee","version":6,"en":"Fee 60","ar":"الرسم 60"},{"passage":"bags/limit","version":3,"en":"Two bags","ar":"حقيبتان"}]}}
$ tandem site read bags --at 8
{"snapshot":8,"pages":{"bags":[{"passage":"bags/fee","version":6,"en":"Fee 60","ar":"الرسم 60"},{"passage":"bags/limit","version":3,"en":"Two bags","ar":"ثلاث حقائب"}]}}
```

To find the number, look for the version's last pair in `tandem site log bags/limit`. A further
correction would have `"corrects":9`. Only Omar may correct his pair: anyone else changes the wording
with a new edit.

## Transactions
Commits are numbered from 1, and a passage's version is the number of the edit that wrote it. A
transaction has an `author`, and either `changes` or `translations`.

- `changes` gives each passage a `to`, which is `{"en":"…"}`, `{"ar":"…"}` or `"removed"`, and a
  `base`, which has to be its latest version. A new passage has no base. A removal needs no
  translation.
- A change, even a removal, may have `"replace":true`. It *replaces* each earlier version of its
  passage that, just then, has text, has no translation and isn't replaced already. The receipt lists
  those under `replaced`.
- `after`, as in `"after":{"bags/limit":3}`, names versions of other passages that an edit relies on.
  An edit *builds on* those edits, and on every earlier edit of a passage that it changes.
- `translations` lists pairs, with each version at most once. Each has to repeat its version's own
  text exactly. A replaced version needs no translation, and is refused one.
- A pair for a version that's already translated has to have `"corrects":N`, where N is the commit
  that gave it its current translation, and then takes that one's place. The version may be public,
  held or superseded. A wrong N is refused with the right one, and a version with no translation
  can't be corrected. Corrections and first translations can share a transaction.
- A correction has to have the same `author` as commit N, byte for byte. Anyone else is refused, and
  told who that is. If an earlier release let someone correct another's pair, it's now theirs.

An edit *waits for* those that it builds on, and those that replaced its texts. It's released when
neither it nor any edit that it waits for, however indirectly, lacks a translation that's needed. In
`blockers`, `waits_for` has the held edits that it builds on directly, and `replaced_by` has its
replacements.

Every character in a new passage's name has to be visible: no white space, controls or marks that
aren't drawn, such as U+200F. The one exception is a plain space between two visible characters,
neither of them a slash, as in `bags/cabin size`. A passage that a store already has keeps its name,
whatever is in it. Names are compared byte for byte, and are never merged.

## The files
`STORE/history` has a checksummed line of JSON for each commit, and `STORE/head` says how much of it
is committed. Any number of commands can run at once: writers take turns, and readers wait for no
lock. To back up a store that's in use, copy `head` first. Restore both files together. Damage is
reported and never repaired, but `--at` still reads the commits before a damaged one.

What `head` doesn't cover may be an unfinished write, or commits that are newer than a restored
`head`. The next commit cuts it off `history` and reuses its numbers, but first adds those bytes to
the end of `STORE/cut`, with a newline if they don't end in one, and syncs them. It says on standard
error how many it moved. If it can't keep them, it exits with 3 and changes neither `history` nor
`head`. After a crash, `cut` may have some of them twice. No command loads or shortens `cut`. It's
there for the store's owner, who may delete it.

**Copies.** A store may be copied by hard links, as with `cp -al`, and both go on taking commits. A
commit first replaces a shared `history` or `cut` with a copy of its own. `history` is also cut by
replacing it. Either way, that commit needs room for the copy, and exits with 3 if there's none.

**Swapping and restoring.** A command keeps to the folder that STORE named when it opened it. So you
can move another store into its place, or switch a link, while commands run. A commit that's under
way goes whole into one of the two, which may be the old one, or else exits with 3.

## Limits
**Editing and translating**
- Nothing checks that a translation means what its source does. A pair may even have the same text in
  both languages.
- A text that's already translated is never replaced, even if it's held. It can still go public
  before the text that was meant to replace it.
- Each replacement makes the older edits wait for newer text. Replacing busy passages faster than
  they're translated holds them all.
- An edit goes public even if the version in its `after` was replaced, so "Pay 600" can appear beside
  "Fee 60".
- Visible letters that look alike, such as a Latin and a Cyrillic `a`, make different names.
- A page whose name has a character from U+10FE80 to U+10FEFF can't be asked for by name. A `read`
  that names no page still shows it.

**Running it**
- Each command reads the whole history into memory. With 200,000 short commits (33 MB), `read` took
  0.2 s and 85 MB.
- `commit` waits without end for any lock on the store's folder, even one that another program holds.
- Upgrade every copy of `tandem` before anyone uses `replace` or `corrects`. A release from before
  either one reports the first commit that has it as damaged.
- Upgrade every copy before you copy a store by hard links, too, since earlier releases write to the
  shared files.

**The store's files**
- Numbers are reused after a restore, so an earlier `base`, `corrects` or `--at` may then name
  something else.
- Symbolic links within a store's folder are followed, even into another store inside it. Those two
  then share the file, and aren't separate stores.
- If `cut` is a symbolic link to a missing file, by an absolute path or one with `./` or `../`, a
  commit that has bytes to move exits with 3 until that file exists.
- If a sync of `cut` fails and that write can't be undone, a later power cut can lose up to 4 KB of
  what's added to it next.

**Stop all writers before you put single files into a store.** A commit exits with 3 if it finds that
`history` or `head` has been replaced or changed since it loaded them, but it can't always tell:
- A file that arrives in the instant between its last look and a write can be overwritten or added
  to. That can leave the store damaged until you restore both files again.
- It misses a file that's written over in place and keeps both its size and its modification time.
- If it runs after one file has arrived and before the other, it accepts the two if they fit.
  It then commits as usual, and the second file can undo that or leave the store damaged.

## What's proved, and what's tested
The compiler proves that readers never get a mismatched pair or half of an edit, and that an edit is
released as soon as all that it needs is translated. That the files survive a crash is only tested.

These are proved, for every history that's in memory:

**Readers**
- An edit is released exactly when neither it nor any edit that it waits for, however indirectly,
  lacks a translation that's needed. No later commit takes that back.
- An edit that's fully translated, along with all that it builds on, is never held. Where nothing has
  been replaced, no other edit is released.
- `read` never shows a replaced version, at any commit before or after it was replaced. Its edit and
  the edit that replaced it are released by the same commit.
- `read` prints the newest released version of each passage on the pages that were asked for, unless
  that version removes it. Each is there once, under its own page, and no other passage is. Once a
  name has been taken from the command line, it's refused exactly when that page has no public
  passage. Taking it from there is only tested, and goes wrong for the characters under Limits.
- Each pair that `read` prints has its version's own text, and the last translation that was
  committed for that version. It has no `corrects`.
- `read` never shows half of an edit. If one passage is at that edit's version or a later one, so are
  the edit's other passages on the pages that were asked for, unless they've been removed.
- A correction takes the place of its own version's pair, and of no other. It never changes the
  editor's text, or which edits are released. In a transaction that also has first translations, only
  those can release an edit.

**Writers**
- A new transaction is accepted exactly when all of these hold:
  - Its bases are the latest versions, and what it removes or names in `after` exists.
  - Each pair repeats the text of a version that wasn't replaced, and no version has two pairs.
  - Each pair's `corrects` is the last commit that translated its version. A first translation has
    none.
  - Each commit that it corrects has the same author.
  - Its author and its changes' texts are visible, and no pair is visible in just one language.
  - No passage that it starts has a hidden character in its name.
- Accepting a transaction never changes an earlier commit.
- No new pair is accepted for a version that someone else was the last to translate.
- A change with `replace` replaces exactly the earlier versions of its passage that, just then, have
  text, have no translation and aren't replaced already. Nothing else replaces a version, and no
  commit undoes that.
- No batch adds a pair that's visible in just one language, or starts a passage with a hidden
  character in its name.
- A repeat is always found, gets its old number and adds nothing, so it never undoes a correction.
- A batch is accepted exactly when each line is a repeat, or is accepted after the lines before it.
  It then adds its new lines in order, and nothing else. Otherwise the first refused line is named.
- Each number in a receipt is that of the transaction on that line. `released` has exactly the edits
  that the batch made public, once each and oldest first. `replaced` has exactly the versions that it
  replaced, once each.

**What's left to do**
- `blockers` has every held edit and no other, each with at least one reason. The reasons are exactly
  its passages that still need translating, the held edits that wrote its bases or that it names in
  `after`, and the edits that replaced its texts, which are held too.
- `blockers EDIT` has exactly the held ones among that edit and all that it waits for, however
  indirectly.
- `todo` has exactly the texts that those edits still need translated, once each, or those for one
  language with `--into`. So long as nothing more is replaced, translating all of `todo EDIT` releases
  that edit, and nothing less does.
- `drafts` has exactly the latest version of each passage on the pages that were asked for, once,
  with its content and whether it's released.

These are proved of the calls that reach the files:
- Only `init` and `commit` write, and they take the folder's exclusive lock before they read the
  head. `init` saves files only after it has found the history empty or missing.
- They open the folder once, and write only through it, never by a path.
- Before `commit` adds to `history` or `cut`, it has found that the file has no other hard link, or
  replaced it with a copy. It never cuts a file in place, except to take back a write that failed.
- No part of a refused batch is written, and such a batch doesn't touch `cut`.
- `commit` cuts `history` back only to the end that `head` gave when it was read. First it adds just
  the bytes that would go, and their newline, to `cut`, and syncs it. It never shortens `cut`. The one
  exception, for both files, is that a write which has just failed is taken back.
- `commit` syncs the history after its last write or cut, and before it replaces the head, which it
  saves durably. The folder is synced after each head is read.
- `--at N` loads exactly N commits.

**Where the proofs stop.** They begin with parsed transactions and a loaded history, and cover calls
that return, so they don't rule out a panic. Except for `read`, they end with the rows or the receipt,
before those become JSON. They don't say which bytes are written to `history` and `head` or read
back, that the lock is still held, that a file is still the one that was loaded, or what a crash
leaves.

**Only tested**
- Telling whether a character or a text is visible is only tested. The rules for writers take that
  answer on trust.
- The whole command is compared with an independent model, on generated sessions of good, repeated
  and spoiled batches. That covers what the proofs leave out: which option goes where, the printed
  JSON, the order of pages, drafts, jobs and replaced texts, a blocker's author, the reason for a
  refusal and the number that it gives, `log`, and that `--at N` gives what was shown just after
  commit N, whatever has been corrected since.
- Saving and loading are tried with simulated kills, power cuts, failing disks, damaged bytes, forged
  lines, a store from the first release, and commands that run at once. So is `cut`, along with the
  line that reports it. The one run of faults that isn't survived is under Limits.
- Stores are swapped, copied by hard links and given single files before each file operation of a
  commit. Generated families of copies each have to read just their own commits. A commit is also
  tried with a `head` that ends at each byte of a history.
- Malformed input has example tests, and each byte of two transactions is spoiled in turn. A script
  runs histories of 200,000 commits, 100,000 replacements and 100,000 corrections, real writers that
  race, and real stores that are swapped or hard-linked.

**Checked at run time.** Every load checks the checksum and number of each commit that it reads, and
puts it through the rules for accepting one again, except those against invisible text, hidden
characters in names and correcting someone else's pair.

## Working on it
Run `stet test` as you work. Before a change lands, it has to pass `stet prove --thorough`, and then
`stet test --thorough --scripts`. NOTES.md has the rules that must always hold, and the finer ones
that this page leaves out.

| Where | What's there |
|-|-|
| src/main.stet | It reads the command line, and prints the answers and messages. |
| src/transaction.stet, src/batch.stet | They read what's sent to `commit`, and make its receipt. |
| src/history.stet, src/history/ | They hold the commits, and the rules for stored ones and for new ones. |
| src/release.stet | It works out which edits are public. |
| src/snapshot.stet, src/blockers.stet, src/views.stet | They make what the other commands print. |
| src/store.stet, src/store/ | They load and save the files, which nothing else may touch. |
| src/promises/ | These prove the promises that aren't about a single call, such as `stays_ready`. |
| src/proofs/ | These are lemmas, which are only steps toward other proofs. |
| src/end_to_end/ | These tests run the whole command on a simulated machine, and include the model. |
| test/ | These scripts run the built program on real files. |

Every other promise is a claim at the top of the function that keeps it. Those for readers are in
views.stet and snapshot.stet and on `release.released`. Those for writers are on `batch.commit`, on
`History` and on its `commit_new`. Those for what's left to do are in views.stet, and those for the
files are in main.stet and the store.
