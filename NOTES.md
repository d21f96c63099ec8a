# Notes

## Open questions
- **Can a held edit be skipped or withdrawn?** The spec holds back whatever builds on a held edit, so
  here it can't. If edit 2 rewrites a passage that edit 1 left untranslated, edit 1 still needs its
  translation. To keep edit 1's wording from readers, translate edit 2 first, or both in one commit.
- **What does an edit build on?** Here, every earlier edit of a passage that it changes, and every
  edit whose version of a passage it names in `after`. Being on the same page isn't enough.
- **Can a translation be corrected?** Not in place, since that would change a public page outside
  any edit. Commit the better wording as an edit, and translate it back.
- **Is a translator's commit one of the transactions that go public together?** It's saved whole,
  but each edit that it translates is released as soon as that edit is ready.

## Rules that must always hold
1. A reader never gets a passage paired with a translation of a different version.
2. Passages that were changed in one transaction become public together.
3. An edit is public as soon as it and everything it builds on are fully translated, and no sooner.
4. Nobody overwrites an edit that they haven't seen, or another translator's work.
5. Every held edit is listed with what holds it back.
6. A commit is saved whole or not at all. Once anyone has been told of it, no crash loses it.
