# Reviews

## 2027-01-07, at d69b625

### Bug: a commit damages a store that's put in place while it runs, and reports success
Both cases begin with this. The large store only makes the timing easy.

```sh
fill() {
  tandem $1 init
  seq 200000 | sed 's|.*|{"author":"m","changes":{"b/&":{"to":{"en":"'"$2"'"}}}}|' | tandem $1 commit > /dev/null
}
add() { echo '{"author":"lee","changes":{"new/'$1'":{"to":{"en":"N"}}}}' | tandem site commit; }
fill site Fee
```

**1. A sound store becomes unreadable** (3 runs of 3).

```sh
fill staged 'Fee 60'
add a & sleep 0.08; mv site old; mv staged site; wait
tandem site read
```

- *Right answer:* the commit goes whole into one of the two stores, or exits with 3 and changes
  neither. Both still read. NOTES.md's rule 6 says that a commit is saved whole or not at all.
- *What happened:* the commit printed `{"commits":[200001],"released":[]}` and exited with 0, but
  neither store shows it. It said that it had moved 600000 bytes "past the head" to `cut`. Those were
  4,581 commits that the new store's head covered, and the first was cut in the middle of its line.
  Its head was overwritten too. `read` then exits with 3: "the store's history is damaged at commit
  195420".
- The same happens if `history` and `head` are moved into the folder, or if `site` is a link that's
  switched to the other store. With stores of 1,000 and 1,200 commits, and two scripts that kept
  committing, 12 swaps of 30 left the store unreadable. When the new history was the shorter one, the
  commit exited with 3 and did no harm.

**2. Two commits get the same number, and one is lost** (5 runs of 5). Here an exact backup is
restored.

```sh
cp -a site backup
add a & sleep 0.08; mv site old; mv backup site; add b; wait
tandem site drafts new; tandem old drafts new
```

- *Right answer:* each commit that exits with 0 is in the store that it wrote to, under a number of
  its own. README.md says that any number of commands can run at once, and that writers take turns.
- *What happened:* both printed `{"commits":[200001],"released":[]}` and exited with 0. Only `new/b`
  is in `site`, and neither is in `old`. The line for `new/a` is in `site/cut`. Its writer was told
  nothing, and the other was told only that 125 bytes were moved.

### For the owner to decide
Each of these follows README.md or NOTES.md, and could still hurt someone. I tried all but the last.

- **Should an edit go public if the version in its `after` was replaced?** "Pay 600" names "Fee 600"
  in `after`, and is translated. "Fee 60" replaces that fee. Readers then get "Pay 600" beside
  "Fee 60", and nobody is warned.
- **Should `replace` stop a text that's translated but still held?** It doesn't, and the receipt just
  has no `replaced`. "Fee 600" went public after "Fee 60" was committed to replace it.
- **May anyone correct anyone's pair?** A new author changed a public Arabic fee to 600, and readers
  got it at once. This is the open question in NOTES.md.
- **Should readers be warned of an older `head` beside a newer `history`?** `read` goes back to a slip
  that was corrected, and says nothing. After the next commit, `read --at 3` gave a different answer
  from before, although rule 13 says "for good".
- **Should names that look the same be refused?** `bags/fee` with a Latin and with a Cyrillic `e`
  went public together, with two fees. Arabic has this too: `أ` as U+0623 and as U+0627 U+0654 start
  two passages.
- **Should more characters count as invisible?** A translation of just U+2800 releases its edit, and
  looks blank. U+FFF9 to U+FFFB, U+13430 to U+13438, U+16FE4 and U+1D159 also pass, as a whole text
  and inside a name.
- **Is it all right that a passage which is replaced faster than it's translated never goes public?**
  Each translation comes too late, and is refused.
- **Is the gap in `cut` acceptable?** README.md says that after a failed sync that can't be undone, a
  power cut can lose 4 KB of it. That takes a failing disk, so I didn't try it.

### What else I tried, and found no bug in
- 5,250 random edits, replacements, translations, corrections and repeats, against a model of my own.
  Exit codes, commit numbers, `released` and every `read --at` agreed. Committing each `log`'s
  transactions to a new store gave the same `history`.
- 640 corrections that raced, each sent a kill at a random moment and then sent again. No number was
  given twice, and each accepted wording was there at its commit.
- Odd values for `corrects` and `to`, repeated keys, bad UTF-8, a byte-order mark, CR LF, white space
  and format characters, pages named like options or commands, and odd paths for the store.
- `history` and `head` cut short, missing or linked, `cut` as a link or a pipe, a limit on file size,
  closed and full streams, and `log` piped into `commit`.
- 200,000 passages in one edit or one `after`, their repeats in reverse order, and replacing them all,
  each under 1 s. A text of 120 MB took 5 s to commit, translate and correct, and 3 s to read.
