# Notes

## Rules that must always hold
1. A reader never gets a passage paired with a translation of a different version.
2. Passages that were changed in one transaction become public together, with a replacement standing
   in for what it replaced.
3. An edit is public exactly when neither it nor any edit that it waits for, however indirectly,
   lacks a translation that's needed. It waits for what it builds on, and for what replaced its
   texts. So one that's fully translated, along with all that it builds on, is never held.
4. Nobody overwrites another translator's work, or an edit or a translation that they haven't seen.
   A pair gives way only to its own author's correction that names its commit, and stays in the log.
5. Every held edit is listed with what holds it back.
6. A commit is saved whole or not at all. Once anyone has been told of it, no crash loses it.
7. No new passage has a name with a hidden character in it.
8. A commit never destroys a byte of `history`: whatever it cuts off is already safe in `cut`.
9. Every store that an earlier release opened still opens, and reads the same.
10. Readers never get a replaced version, in any snapshot. Its edit and the edit that replaced it
    become public in the same commit.
11. No commit takes a released edit back.
12. A correction never changes the editor's text, or which edits are released.
13. What `read --at` gave for a commit, it gives for good.
14. Sending a transaction again never undoes a correction.
15. A commit that exits with 0 can be read from the store that it went to.
16. A commit to one store never changes what another reads. Two that share a file by a symbolic
    link aren't separate stores.

## Other rules
- An edit builds on every earlier edit of a passage that it changes, and every edit whose version of
  a passage it names in `after`. Being on the same page isn't enough.
- A change with `"replace":true` replaces each earlier version of its passage that, just then, has
  text, has no translation and isn't replaced already. Such a version needs no translation and can't
  be given one. Without `replace`, a rewrite or a removal still waits for those translations.
- `replace` is `true` or `false`. Anything else there is malformed, even `null`.
- A replaced version is refused as replaced even if the translation misquotes its text. As with any
  refusal, the translator's other pairs in that batch aren't saved either.
- `replaced` and `replaced_by` sort whole names, byte for byte, as `untranslated` does.
- `replaced_by` and a refusal name the edit that replaced the version, even if that edit's text has
  been replaced since.
- A pair with `"corrects":N` takes the place of the version's current translation, which commit N has
  to have given. The version may be public, held or superseded. `read` shows the pair without
  `corrects`, and `log` has both pairs.
- `"corrects":null` is the same as none, as with `base`.
- A correction may leave the wording as it is, or bring back an earlier one. It's still a new commit,
  and the next correction has to name it.
- A pair that misquotes its version is refused for that, even if its `corrects` is wrong too.
- A correction of someone else's pair is refused for that only if nothing else is wrong with its
  transaction.
- A translator's commit is saved whole, but each edit that it completes is released as soon as that
  edit is ready.
- A batch has no end mark. If a script dies between two lines, those that it wrote are committed.
  Each transaction is whole.
- Names and texts are compared exactly, byte for byte. A passage's page ends at its first slash.
- A field that's unknown or given twice is an error. The message names its line of the batch, and no
  other.
- No new text or author may be blank. White space alone is malformed (exit code 2). With control
  characters or invisible marks, such as U+200F, and nothing else, it's refused (exit code 1).
  Any symbol counts as visible, even the empty Braille pattern U+2800.
- An invisible text that's already stored is still read, and its transaction can still be repeated.
  Its translation has to be invisible too.
- A new passage is refused even if its hidden character is in the name of a page that exists. The
  message gives the first such character's code, as in U+200F.
- `after` may name any version that exists, and needn't name the latest.
- Only a passage that has text can be removed. To bring it back, use the removal as the base.
- Any change to a text needs a translation until it's replaced, even one that repeats earlier
  wording.
- `read` fails, and prints nothing, if any page that it names has no public passage. `drafts` and
  `log` print nothing for a name that they don't know.
- `commit` skips blank lines, and refuses input that has no transaction.
- A repeated transaction has to match in everything, including its author, `replace`, `corrects` and
  the order of its translations, but not the order of an object's keys. A `replace` that's false is
  the same as none. A repeat releases, replaces and corrects nothing, so it adds only its number to a
  receipt.
- `init` leaves an existing store as it is. A history that isn't empty counts as one, even with no
  head.
- A batch of nothing but repeats also moves what's past the head to `cut`.
- The number of bytes moved leaves out the newline that may be added. A commit that has put them in
  `cut` and then fails still reports them, even if `history` has them too. One that's killed may not.
- If `head` ends just before a newline, `commit` reports damage at the last commit, even for a batch
  that would be refused. Every other command takes the store for sound.
- If a write to `history` or `cut` fails, the commit takes back just what it was writing, and never
  anything that the file had before. A first `cut` may then be left empty.
- `history`, `head` and `cut` may be symbolic links to other places in the store's folder. If a store
  with such links is swapped, a command that's running may exit with 3.
- A `cut` that's a link to `history`, to `head` or out of the store's folder can't keep anything.
- The author is whoever a transaction says. Who may commit is up to the permissions of the folder
  and of its files. `init` makes two by the umask, and a new `cut` gets those of `history`. A file
  that's replaced by a copy keeps its own.
