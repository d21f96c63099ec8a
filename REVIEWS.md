# Reviews

## 2027-01-07, second review, at 83dc696
The code is the same as in the review below, whose bug is still open. I looked where it didn't, and
found two more that lose commits, and three small ones. Each case starts in an empty folder.

### Bug 1: a commit to a hard-linked copy rewrites the other store's history
`cp -al` is a common way to take a snapshot. Nothing runs at the same time here, so stopping the
writers doesn't help.

```sh
fee() { echo '{"author":"mona","changes":{"bags/fee":{"to":{"en":"Fee '$2'"}}}}' | tandem $1 commit; }
tandem site init
cp -al site trial
fee site 60
fee trial 90
tandem site drafts
```

- *Right answer:* `site` still has "Fee 60" at version 1, since it acknowledged that commit, and
  nothing else was sent to it. The commit to `trial` either leaves `site` alone or exits with 3, as it
  does when `history` is a symbolic link to another store's.
- *What happened:* both commits printed `{"commits":[1],"released":[]}` and exited with 0. `site` then
  gave **"Fee 90"** as version 1, with exit code 0 and no warning. "Fee 60" is only in `trial/cut`, and
  `site` has no `cut`. The writer to `trial` was told only that bytes past the head were moved.
- That takes two lines of the same length. With `fee trial 9000`, `site` can't be read or written at
  all: "the store's history is damaged at commit 1".
- Backups suffer in the same way. After restoring an older `cp -al` snapshot, one commit leaves the
  newer snapshot damaged.

### Bug 2: if `head` ends just before a line's newline, a commit succeeds and breaks the store
It's rare, since `head` and `history` have to be from different copies, and one byte apart. Bug 1 leads
here with `fee trial 900`, and so does restoring just one file, against README.md's advice.

```sh
fee() { echo '{"author":"mona","changes":{"bags/fee":{"to":{"en":"Fee '$2'"}}}}' | tandem $1 commit; }
tandem site init; fee site 60
tandem other init; fee other 900
cp other/history site/
echo '{"author":"lee","changes":{"a/b":{"to":{"en":"B"}}}}' | tandem site commit
tandem site read
```

- *Right answer:* the commit exits with 3 and changes nothing, as it does with `fee other 9000`. If it
  exits with 0, the store has to read, and have the commit.
- *What happened:* the store read until the commit, which moved 1 byte to `cut`, printed
  `{"commits":[2],"released":[]}` and exited with 0. `read` then exits with 3: "the store's history is
  damaged at commit 1".

### Bug 3 (small): a commit can cut `history`, fail, and not say that it moved anything
This makes one call fail just after the cut. Outside a test, it would take a failing disk.

```sh
tandem site init
echo torn >> site/history
echo '{"author":"mona","changes":{"bags/fee":{"to":{"en":"Fee"}}}}' |
  strace -o trace -P site/history -e inject=openat2:error=EIO:when=8 tandem site commit
```

- *Right answer:* it reports the 5 bytes. NOTES.md says "A commit that moves them and then fails still
  reports them."
- *What happened:* it exited with 3, and said only `"site/history": the system reported an error`.
  `history` was empty, and the bytes were in `cut`. Sending the line again says nothing of them either,
  so nobody learns to look there.

### Bug 4 (small): some pages are public but can't be asked for by name
Of the 1,107,805 characters that I tried in a page's name, this happens with the 128 for private use
from U+10FE80 to U+10FEFF.

```sh
page=$(printf 'p\364\217\272\200')
tandem site init
printf '%s\n' '{"author":"mona","changes":{"'$page'/x":{"to":{"en":"A"}}}}' \
  '{"author":"omar","translations":[{"passage":"'$page'/x","version":1,"en":"A","ar":"ب"}]}' |
  tandem site commit
tandem site read $page
```

- *Right answer:* the page, which a plain `read` shows. README.md says that a page's name is refused
  exactly when the page has no public passage.
- *What happened:* exit code 1, and "no page named … is public". `drafts $page` and `log $page/x` print
  nothing, and exit with 0.

### Bug 5 (small): the message for a misspelled field gives a second, wrong line number

```sh
tandem site init
printf '\n\n{"autor":"mona"}\n' | tandem site commit
```

- *Right answer:* the message names line 3, and no other.
- *What happened:* `line 3: autor: line 1: autor isn't allowed here. Did you mean author?`

### For the owner to decide
These add to the list in the review below. Each follows README.md or NOTES.md, and I tried them all.

- **Should a number from before a restore still count as a `base` or in `corrects`?** Numbers are
  reused, so it can name something that its sender never saw, despite rules 4 and 14. I backed up at
  commit 2, made corrections 3 and 4, and restored. A new correction got number 3. The old fourth was
  then sent again, was accepted, and put a wrong fee back in front of readers. An edit overwrote
  someone else's in the same way.
- **Should a pair with the same text in both languages release its edit?** "Fee 60" sent back as its
  own Arabic went public. A script that falls back to the source would publish English as Arabic,
  though a code or a number may rightly be the same in both.
- **Should a batch have an end mark?** When a script died after its first line, `commit` saved that
  line and exited with 0. The edits or corrections that were meant to go with it are just missing.
- **Should `commit` give up waiting for its turn?** Any lock on the folder, even a shared one from
  `flock -s`, holds off all writers for as long as it lasts. `stet doc io.lock` says that permission to
  read is enough to take one.

### What else I tried, and found no bug in
- Rule 9, with four earlier releases rebuilt (a7fca8d, 9d90f75, 1745932 and ac5604d). They wrote 60
  random stores, with invisible texts and hidden names where they allowed them. Today's program gave
  the same bytes for 11,232 queries, found every repeat, and could release every held edit. The first
  release left a store with a correction untouched.
- About 2,400 runs of `init`, `commit` and `log`, with each real file call in turn made to fail, or met
  with a signal. No batch was half saved, nothing past the head was lost, and every retry worked.
- 353 backups made as README.md says, while three writers ran and were killed at random. Each read as
  a whole number of batches, and took a new commit.
- Every Unicode character in a text and an author, keys repeated through escapes, half a surrogate
  pair, two transactions on a line, and odd numbers and repeated options on the command line.
- A store inside another, and `init` in a folder with an unrelated `head`, `history` or `cut`.
- A line of just over 1 GiB (6 s), 100,000 edits that wait for one, 1,500 that each name all the earlier
  ones in `after`, 100,000 names with the same 1,000 first bytes, and a mistake at the end of 300,000
  changes. But for the first, each command took about 2 s or less.

I didn't try a store that several system users share, or a real power cut.

## 2027-01-07, at d69b625

### Bug: a commit damages a store that's put in place while it runs, and reports success
Both cases begin with this. The large store only makes the timing easy.

```sh
fill() {
  tandem $1 init
  seq 200000 | sed 's|.*|{"author":"m","changes":{"b/&":{"to":{"en":"'"$2"'"}}}}|' | tandem $1 commit > /dev/null
}
add() { echo '{"author":"lee","changes":{"new/'$1'":{"to":{"en":"N"}}}}' | tandem site commit; }
fill site Fee
```

**1. A sound store becomes unreadable** (3 runs of 3).

```sh
fill staged 'Fee 60'
add a & sleep 0.08; mv site old; mv staged site; wait
tandem site read
```

- *Right answer:* the commit goes whole into one of the two stores, or exits with 3 and changes
  neither. Both still read. NOTES.md's rule 6 says that a commit is saved whole or not at all.
- *What happened:* the commit printed `{"commits":[200001],"released":[]}` and exited with 0, but
  neither store shows it. It said that it had moved 600000 bytes "past the head" to `cut`. Those were
  4,581 commits that the new store's head covered, and the first was cut in the middle of its line.
  Its head was overwritten too. `read` then exits with 3: "the store's history is damaged at commit
  195420".
- The same happens if `history` and `head` are moved into the folder, or if `site` is a link that's
  switched to the other store. With stores of 1,000 and 1,200 commits, and two scripts that kept
  committing, 12 swaps of 30 left the store unreadable. When the new history was the shorter one, the
  commit exited with 3 and did no harm.

**2. Two commits get the same number, and one is lost** (5 runs of 5). Here an exact backup is
restored.

```sh
cp -a site backup
add a & sleep 0.08; mv site old; mv backup site; add b; wait
tandem site drafts new; tandem old drafts new
```

- *Right answer:* each commit that exits with 0 is in the store that it wrote to, under a number of
  its own. README.md says that any number of commands can run at once, and that writers take turns.
- *What happened:* both printed `{"commits":[200001],"released":[]}` and exited with 0. Only `new/b`
  is in `site`, and neither is in `old`. The line for `new/a` is in `site/cut`. Its writer was told
  nothing, and the other was told only that 125 bytes were moved.

### For the owner to decide
Each of these follows README.md or NOTES.md, and could still hurt someone. I tried all but the last.

- **Should an edit go public if the version in its `after` was replaced?** "Pay 600" names "Fee 600"
  in `after`, and is translated. "Fee 60" replaces that fee. Readers then get "Pay 600" beside
  "Fee 60", and nobody is warned.
- **Should `replace` stop a text that's translated but still held?** It doesn't, and the receipt just
  has no `replaced`. "Fee 600" went public after "Fee 60" was committed to replace it.
- **May anyone correct anyone's pair?** A new author changed a public Arabic fee to 600, and readers
  got it at once. This is the open question in NOTES.md.
- **Should readers be warned of an older `head` beside a newer `history`?** `read` goes back to a slip
  that was corrected, and says nothing. After the next commit, `read --at 3` gave a different answer
  from before, although rule 13 says "for good".
- **Should names that look the same be refused?** `bags/fee` with a Latin and with a Cyrillic `e`
  went public together, with two fees. Arabic has this too: `أ` as U+0623 and as U+0627 U+0654 start
  two passages.
- **Should more characters count as invisible?** A translation of just U+2800 releases its edit, and
  looks blank. U+FFF9 to U+FFFB, U+13430 to U+13438, U+16FE4 and U+1D159 also pass, as a whole text
  and inside a name.
- **Is it all right that a passage which is replaced faster than it's translated never goes public?**
  Each translation comes too late, and is refused.
- **Is the gap in `cut` acceptable?** README.md says that after a failed sync that can't be undone, a
  power cut can lose 4 KB of it. That takes a failing disk, so I didn't try it.

### What else I tried, and found no bug in
- 5,250 random edits, replacements, translations, corrections and repeats, against a model of my own.
  Exit codes, commit numbers, `released` and every `read --at` agreed. Committing each `log`'s
  transactions to a new store gave the same `history`.
- 640 corrections that raced, each sent a kill at a random moment and then sent again. No number was
  given twice, and each accepted wording was there at its commit.
- Odd values for `corrects` and `to`, repeated keys, bad UTF-8, a byte-order mark, CR LF, white space
  and format characters, pages named like options or commands, and odd paths for the store.
- `history` and `head` cut short, missing or linked, `cut` as a link or a pipe, a limit on file size,
  closed and full streams, and `log` piped into `commit`.
- 200,000 passages in one edit or one `after`, their repeats in reverse order, and replacing them all,
  each under 1 s. A text of 120 MB took 5 s to commit, translate and correct, and 3 s to read.
