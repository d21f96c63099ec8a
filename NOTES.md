# Notes

## Open questions
None.

## Rules that must always hold
1. A reader never gets a passage paired with a translation of a different version.
2. Passages that were changed in one transaction become public together.
3. An edit is public as soon as it and everything it builds on are fully translated, and no sooner.
4. Nobody overwrites an edit that they haven't seen, or another translator's work.
5. Every held edit is listed with what holds it back.
6. A commit is saved whole or not at all. Once anyone has been told of it, no crash loses it.
7. No new passage has a name with a hidden character in it.
8. A commit never destroys a byte of `history`: whatever it cuts off is already safe in `cut`.
9. Every store that an earlier release opened still opens, and reads the same.

## Other rules
- An edit builds on every earlier edit of a passage that it changes, and every edit whose version of
  a passage it names in `after`. Being on the same page isn't enough.
- For now, a held edit can't be skipped or withdrawn. If edit 2 rewrites a passage that edit 1 left
  untranslated, edit 1 still needs its translation. To keep edit 1's wording from readers, translate
  edit 2 first, or both in one commit. Even a removal waits for an earlier held edit of its passage.
- For now, a translation is corrected only by a new edit: commit the better wording, and translate
  it back.
- A translator's commit is saved whole, but each edit that it completes is released as soon as that
  edit is ready.
- A batch has no end mark. If a script dies between two lines, those that it wrote are committed.
  Each transaction is whole.
- Names and texts are compared exactly, byte for byte. A passage's page ends at its first slash.
- A field that's unknown or given twice is an error.
- No new text or author may be blank. White space alone is malformed (exit code 2). With control
  characters or invisible marks, such as U+200F, and nothing else, it's refused (exit code 1).
  Any symbol counts as visible, even the empty Braille pattern U+2800.
- An invisible text that's already stored is still read, and its transaction can still be repeated.
  Its translation has to be invisible too.
- A new passage is refused even if its hidden character is in the name of a page that exists. The
  message gives the first such character's code, as in U+200F.
- `after` may name any version that exists, and needn't name the latest.
- Only a passage that has text can be removed. To bring it back, use the removal as the base.
- Any change to a text needs a translation, even one that repeats earlier wording.
- `read` fails, and prints nothing, if any page that it names has no public passage. `drafts` and
  `log` print nothing for a name that they don't know.
- `commit` skips blank lines, and refuses input that has no transaction.
- A repeated transaction has to match in everything, including its author and the order of its
  translations, but not the order of an object's keys. Its receipt lists only what the repeat itself
  released.
- `init` leaves an existing store as it is. A history that isn't empty counts as one, even with no
  head.
- A batch of nothing but repeats also moves what's past the head to `cut`.
- The number of bytes moved leaves out the newline that may be added. A commit that moves them and
  then fails still reports them. One that's killed may not.
- If a write to `history` or `cut` fails, the commit takes back just what it was writing, and never
  anything that the file had before. A first `cut` may then be left empty.
- A `cut` that's a link to `history`, to `head` or out of the store's folder can't keep anything.
- The author is whoever a transaction says. Who may commit is up to the permissions of the folder
  and of its files. `init` makes two by the umask, and a new `cut` gets those of `history`.
