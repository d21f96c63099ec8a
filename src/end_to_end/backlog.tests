// Each command in turn on one saved store, which has held edits and a flaw in its files.
import server/scenarios { CommandResult, read_file, run_command }
import ./fixtures { Stored, backlog, text_of }
import ./machine { commit, complains, expect_files, moved, prints, tear, with_files }

const unfinished_line = `0badc0de {"number":7,`

test "an unfinished line stays, and is never shown, until a batch is accepted" with scenarios {
  with_files(backlog, () => {
    tear("s", unfinished_line)
    expect run_command("s init") == CommandResult {}
    expect run_command("s blockers --at 4") == prints([
      `{"edit":3,"author":"lee","untranslated":["checkin/drop"],"waits_for":[]}`,
      `{"edit":4,"author":"mona","untranslated":["bags/fee"],"waits_for":[3]}`,
    ])
    expect run_command("s todo --into en")
      == prints([`{"passage":"checkin/drop","version":3,"ar":"سلّم حقيبتك"}`])
    expect run_command("s drafts bags --at 3") == prints([
      `{"passage":"bags/fee","version":1,"content":{"en":"Fee 60"},"released":true}`,
      `{"passage":"bags/pets","version":3,"content":"removed","released":false}`,
    ])
    expect run_command("s read bags checkin") == complains(1, "no page named checkin is public")

    // The second pair's misquote is given before the first pair's wrong author.
    expect commit([
      `{"author":"sara","translations":[{"passage":"bags/fee","version":1,"en":"Fee 60","ar":"الرسوم 60","corrects":2},{"passage":"bags/pets","version":1,"en":"No animals","ar":"لا قطط","corrects":2}]}`,
    ]) == complains(1, "line 1: that isn't the text of version 1 of bags/pets")

    expect read_file("s/history") == text_of(backlog.history) + unfinished_line
    expect read_file("s/head") == text_of([backlog.head]) and read_file("s/cut") is none

    expect commit([`{"author":"sara","changes":{"seats/exit":{"to":{"en":"Exit row"}}}}`])
      == CommandResult { ..prints([`{"commits":[6],"released":[]}`]), stderr: moved(21) }
    expect read_file("s/cut") == unfinished_line + "\n"
    expect_files(backlog)
  })
}

test "--at reads the commits before a damaged one" with scenarios {
  damaged = Stored { ..backlog, history: backlog.history.map(line => line.replace("lee", "lea")) }
  with_files(damaged, () => {
    expect run_command("s read") == complains(3, "the store's history is damaged at commit 3")
    expect run_command("s read --at 2") == prints([
      `{"snapshot":2,"pages":{"bags":[{"passage":"bags/fee","version":1,"en":"Fee 60","ar":"الرسم 60"},{"passage":"bags/pets","version":1,"en":"No pets","ar":"لا حيوانات"}]}}`,
    ])
  })
}
