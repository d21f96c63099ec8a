# Notes

## Open questions
There are none.

## Rules that must always hold
README.md gives their limits, such as what restoring an older store undoes.

1. A reader never gets a passage paired with a translation of a different version.
2. Passages that were changed in one transaction become public together. Readers never get a
   replaced version, in any snapshot: its replacement stands in for it, and the two edits become
   public in the same commit.
3. An edit is public exactly when neither it nor any edit that it waits for, however indirectly,
   lacks a translation that's needed. So one that's fully translated, along with all that it builds
   on, is never held. No commit takes a released edit back.
4. Every held edit is listed with what holds it back.
5. Nobody overwrites another translator's work, or an edit or a translation that they haven't seen.
   A pair gives way only to its own author's correction that names its commit, never to a
   transaction that's sent again, and it stays in the log.
6. A correction never changes the editor's text, or which edits are released.
7. No new passage has a name with a hidden character in it.
8. A commit is saved whole or not at all. If it exits with 0, it can be read from the store that it
   went to. Once anyone has been told of it, no crash loses it.
9. A commit never destroys a byte of `history`: whatever it cuts off is already safe in `cut`.
10. A commit to one store never changes what another reads. Two that share a file by a symbolic
    link aren't separate stores.
11. What `read --at` gave for a commit, it gives for good. Every store that an earlier release opened
    still opens, and reads the same.

## Other rules
**Input**
- `commit` skips blank lines, and refuses input that has no transaction.
- A batch has no end mark. If a script dies between two lines, those that it wrote are committed.
- A field that's unknown or given twice is an error. The message names its line of the batch, and no
  other.
- `null` is the same as none for `base` and `corrects`. `replace` is `true` or `false`, and anything
  else there is malformed, even `null`.
- A passage's page ends at its first slash. Texts, like names, are compared byte for byte.
- No new text or author may be blank. White space alone is malformed (exit code 2). With control
  characters or invisible marks, such as U+200F, and nothing else, it's refused (exit code 1).
  Any symbol counts as visible, even the empty Braille pattern U+2800.
- An invisible text that's already stored is still read, and its transaction can still be repeated.
  Its translation has to be invisible too.
- A new passage is refused even if its hidden character is in the name of a page that exists. The
  message gives the first such character's code, as in U+200F.

**Edits, corrections and repeats**
- `after` may name any version that exists, and needn't name the latest.
- Only a passage that has text can be removed. To bring it back, use the removal as the base.
- Any change to a text needs a translation until it's replaced, even one that repeats earlier
  wording.
- A correction may leave the wording as it is, or bring back an earlier one. It's still a new commit,
  and the next correction has to name it.
- A pair with several faults is refused for a replaced version before a misquoted text, and for that
  before a wrong `corrects`. A correction of someone else's pair is refused for that only if nothing
  else is wrong with its transaction.
- A repeated transaction has to match in everything, including its author, `replace`, `corrects` and
  the order of its translations, but not the order of an object's keys. A `replace` that's false is
  the same as none. A repeat adds only its number to a receipt.

**Output**
- `untranslated`, `replaced` and `replaced_by` sort whole names, byte for byte.
- `replaced_by` and a refusal name the edit that replaced the version, even if that edit's text has
  been replaced since.
- `read` fails, and prints nothing, if any page that it names has no public passage. `drafts` and
  `log` print nothing for a name that they don't know.

**Files**
- `init` leaves an existing store as it is. A history that isn't empty counts as one, even with no
  head.
- A batch of nothing but repeats also moves what's past the head to `cut`.
- The number of bytes moved leaves out the newline that may be added. A commit that has put them in
  `cut` and then fails still reports them, even if `history` has them too. One that's killed may not.
- If `head` ends just before a newline, `commit` reports damage at the last commit, even for a batch
  that would be refused. Every other command takes the store for sound.
- If a write to `history` or `cut` fails, the commit takes back just what it was writing, and never
  anything that the file had before. A first `cut` may then be left empty.
- If a store whose files are symbolic links is swapped, a command that's running may exit with 3.
- A `cut` that's a link to `history`, to `head` or out of the store's folder can't keep anything.
- The author is whoever a transaction says. Who may commit is up to the permissions of the folder
  and of its files. `init` makes two by the umask, and a new `cut` gets those of `history`. A file
  that's replaced by a copy keeps its own.
