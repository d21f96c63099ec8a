#!/usr/bin/env python3
"""Runs every command on large histories of awkward shapes, and races real writers."""
import json
import os
import shutil
import subprocess
import time
from concurrent.futures import ThreadPoolExecutor
from pathlib import Path

SIZE = 100_000


def run(*arguments, transactions=()):
    text = "".join(json.dumps(each, ensure_ascii=False) + "\n" for each in transactions)
    return subprocess.run([os.environ["PROGRAM"], *arguments], input=text.encode(), capture_output=True)


def rows(*arguments, transactions=()):
    start = time.monotonic()
    done = run(*arguments, transactions=transactions)
    assert done.returncode == 0, done.stderr
    print(f"{time.monotonic() - start:5.2f} s  {' '.join(arguments)}")
    return [json.loads(line) for line in done.stdout.splitlines()]


def change(passage, base, text):
    return {"author": "mona", "changes": {passage: {"base": base, "to": {"en": text}}}}


def replacement(passage, base, to):
    return {"author": "lee", "changes": {passage: {"base": base, "to": to, "replace": True}}}


def translate(jobs):
    return {"author": "omar", "translations": [job | {"ar": "ترجمة " + job["en"]} for job in jobs]}


def correct(passages, number, text):
    pair = {"version": 1, "en": "Fee", "ar": text, "corrects": number}
    return {"author": "omar", "translations": [{"passage": passage} | pair for passage in passages]}


def long_chain():
    """Every edit rewrites one passage, so they all wait for the first one's translation."""
    rows("chain", "init")
    edits = [change("bags/fee", number or None, f"Fee {number + 1}") for number in range(SIZE)]
    numbers = list(range(1, SIZE + 1))
    for _ in ("sent", "sent again"):
        assert rows("chain", "commit", transactions=edits) == [{"commits": numbers, "released": []}]

    first, *rest = rows("chain", "todo", str(SIZE))
    [receipt] = rows("chain", "commit", transactions=[translate([job]) for job in reversed(rest)])
    assert receipt["released"] == []
    assert [held["edit"] for held in rows("chain", "blockers", str(SIZE))] == numbers
    assert rows("chain", "commit", transactions=[translate([first])])[0]["released"] == numbers
    assert rows("chain", "read")[0]["pages"]["bags"][0]["ar"] == f"ترجمة Fee {SIZE}"
    assert len(rows("chain", "log", "bags/fee")) == 2 * SIZE


def wide_edit():
    """One transaction writes every passage of a thousand pages."""
    rows("wide", "init")
    changes = {f"page{n % 1000}/{n}": {"to": {"en": f"Passage {n}"}} for n in range(SIZE)}
    rows("wide", "commit", transactions=[{"author": "mona", "changes": changes}])
    first, *rest = rows("wide", "todo")
    rows("wide", "commit", transactions=[translate(rest)])
    assert rows("wide", "read")[0]["pages"] == {}
    assert rows("wide", "blockers")[0]["untranslated"] == [first["passage"]]
    rows("wide", "commit", transactions=[translate([first])])
    assert sum(map(len, rows("wide", "read")[0]["pages"].values())) == SIZE
    assert len(rows("wide", "drafts")) == SIZE


def replaced_chain(replaces):
    """Every edit rewrites one passage, and some replace, so they all wait for the last translation."""
    store = f"replaced-{len(replaces)}"
    rows(store, "init")
    numbers = list(range(1, SIZE + 1))
    edits = [
        replacement("bags/fee", number - 1 or None, {"en": f"Fee {number}"})
        if number in replaces
        else change("bags/fee", number - 1 or None, f"Fee {number}")
        for number in numbers
    ]
    receipt = {"commits": numbers, "released": []}
    replaced = [{"passage": "bags/fee", "version": number} for number in numbers[:-1]]
    assert rows(store, "commit", transactions=edits) == [receipt | {"replaced": replaced}]
    assert rows(store, "commit", transactions=edits) == [receipt]

    assert [held["edit"] for held in rows(store, "blockers", "1")] == numbers
    assert rows(store, "drafts")[0]["released"] is False
    [job] = rows(store, "todo", "1")
    assert rows(store, "commit", transactions=[translate([job])])[0]["released"] == numbers
    assert rows(store, "read")[0]["pages"]["bags"][0]["ar"] == f"ترجمة Fee {SIZE}"
    assert len(rows(store, "log", "bags/fee")) == SIZE + 1


def replaced_wide_edit():
    """Each passage of one transaction is withdrawn by an edit of its own. The last releases them all."""
    rows("withdrawn", "init")
    names = sorted(f"page{n % 1000}/{n}" for n in range(SIZE))
    changes = {name: {"to": {"en": "Wrong"}} for name in reversed(names)}
    rows("withdrawn", "commit", transactions=[{"author": "mona", "changes": changes}])
    *most, last = [replacement(name, 1, "removed") for name in names]
    [receipt] = rows("withdrawn", "commit", transactions=most)
    assert receipt["released"] == [] and [row["passage"] for row in receipt["replaced"]] == names[:-1]
    assert list(rows("withdrawn", "blockers", "2")[0]["replaced_by"]) == names[:-1]
    assert [job["passage"] for job in rows("withdrawn", "todo", "2")] == names[-1:]
    assert rows("withdrawn", "commit", transactions=[last])[0]["released"] == list(range(1, SIZE + 2))


def corrected_chain():
    """One translation is corrected over and over, and then everything is sent again."""
    rows("corrected", "init")
    lines = [change("bags/fee", None, "Fee"), translate([{"passage": "bags/fee", "version": 1, "en": "Fee"}])]
    lines += [correct(["bags/fee"], number, f"الرسم {number + 1}") for number in range(2, SIZE + 2)]
    numbers = list(range(1, SIZE + 3))
    assert rows("corrected", "commit", transactions=lines) == [{"commits": numbers, "released": [1]}]
    assert rows("corrected", "commit", transactions=lines[::-1]) == [{"commits": numbers[::-1], "released": []}]
    for at in (3, SIZE // 2, SIZE + 2):
        [pair] = rows("corrected", "read", "--at", str(at))[0]["pages"]["bags"]
        assert pair == {"passage": "bags/fee", "version": 1, "en": "Fee", "ar": f"الرسم {at}"}
    assert len(rows("corrected", "log", "bags/fee")) == SIZE + 2


def corrected_wide_edit():
    """Each pair of one transaction is corrected, first all together and then one at a time."""
    rows("reworded", "init")
    names = [f"page{n % 1000}/{n}" for n in range(SIZE)]
    changes = {name: {"to": {"en": "Fee"}} for name in names}
    rows("reworded", "commit", transactions=[{"author": "mona", "changes": changes}])
    lines = [translate(rows("reworded", "todo")), correct(names, 2, "رسم")]
    lines += [correct([name], 3, "الرسم") for name in names]
    for released in ([1], []):
        [receipt] = rows("reworded", "commit", transactions=lines)
        assert receipt == {"commits": list(range(2, SIZE + 4)), "released": released}
    pages = rows("reworded", "read")[0]["pages"]
    assert [pair["ar"] for page in pages.values() for pair in page] == ["الرسم"] * SIZE
    assert rows("reworded", "blockers") == []


def older_head():
    """The head of an empty store is restored beside a long history, which all goes to `cut`."""
    rows("restored", "init")
    head, history, cut = (Path("restored", name) for name in ("head", "history", "cut"))
    empty = head.read_bytes()
    edits = [change(f"bags/fee for bag {number}", None, "Free") for number in range(2 * SIZE)]
    rows("restored", "commit", transactions=edits)
    saved = history.read_bytes()
    head.write_bytes(empty)
    assert rows("restored", "commit", transactions=edits[-1:]) == [{"commits": [1], "released": []}]
    assert cut.read_bytes() == saved


def swapped_stores():
    """While a commit runs, a store with longer texts takes its store's name, by a move or a link."""
    for store, text in (("short", "Fee"), ("long", "Fee 60")):
        rows(store, "init")
        rows(store, "commit", transactions=[change(f"b/{n}", None, text) for n in range(2 * SIZE)])

    for is_link in (False, True):
        top = Path(f"swapped-{is_link}")
        site, old, staged = top / "site", top / "old", top / "staged"
        shutil.copytree("short", old)
        shutil.copytree("long", staged)
        site.symlink_to("old") if is_link else old.rename(site)
        with ThreadPoolExecutor(1) as pool:
            running = pool.submit(run, site, "commit", transactions=[change("new/a", None, "N")])
            time.sleep(0.08)
            if is_link:
                (top / "next").symlink_to("staged")
                (top / "next").rename(site)
            else:
                site.rename(old)
                staged.rename(site)

        # A commit that's slow to start may find no store between the two moves.
        done = running.result()
        shown = rows(str(old), "drafts", "new") + rows(str(site), "drafts", "new")
        versions = [draft["version"] for draft in shown]
        assert (done.returncode, versions) in ((0, [2 * SIZE + 1]), (3, [])), done.stderr
        assert not (old / "cut").exists() and not (site / "cut").exists()


def linked_copies():
    """Four stores share one long history by hard links, and all take commits at once."""
    stores = [f"linked-{n}" for n in range(4)]
    rows(stores[0], "init")
    rows(stores[0], "commit", transactions=[change(f"b/{n}", None, "Fee") for n in range(2 * SIZE)])
    for store in stores[1:]:
        shutil.copytree(stores[0], store, copy_function=os.link)

    with ThreadPoolExecutor(4) as pool:
        list(pool.map(lambda store: rows(store, "commit", transactions=[change("new/a", None, store)]), stores))
    for store in stores:
        assert [draft["content"] for draft in rows(store, "drafts", "new")] == [{"en": store}]
        assert sorted(os.listdir(store)) == ["head", "history"]


def racing_editors():
    """A hundred editors, four at a time, each add one to a number, and try again if refused."""
    rows("race", "init")
    rows("race", "commit", transactions=[change("bags/fee", None, "0")])

    def add_one(editor):
        for _ in range(1000):
            draft = json.loads(run("race", "drafts").stdout)
            attempt = change("bags/fee", draft["version"], str(int(draft["content"]["en"]) + 1))
            done = run("race", "commit", transactions=[attempt | {"author": f"editor {editor}"}])
            if done.returncode == 0:
                return
            assert b"must be its latest version" in done.stderr, done.stderr
        raise AssertionError("an editor never got a turn")

    with ThreadPoolExecutor(4) as pool:
        list(pool.map(add_one, range(100)))
    assert rows("race", "drafts")[0]["content"] == {"en": "100"}


long_chain()
wide_edit()
replaced_chain(range(1, SIZE + 1))
replaced_chain([SIZE])
replaced_wide_edit()
corrected_chain()
corrected_wide_edit()
older_head()
swapped_stores()
linked_copies()
racing_editors()
