// Runs the real main while its store is copied, or another is put in its place.
import file_details
import io
import sim
import server/scenarios { CommandResult, main_host, power_loss, run_command, write_file }
import ./machine { tear, with_machine }

fn fee(name: Str, text: Str) -> Text {
  `{"author":"mona","changes":{"bags/NAME":{"to":{"en":"TEXT"}}}}`
    .replace("NAME", name)
    .replace("TEXT", text)
}

fn commit(store: Str, name: Str, text: Str) -> CommandResult {
  run_command("{store} commit", input: fee(name, text))
}

fn receipt(number: Int) -> Text { "\{\"commits\":[{number}],\"released\":[]}\n" }

// Unlike the scenario's own, this follows links, and finds a file by any of its names.
fn read_file(store: Str, name: Str) -> Text? {
  main_host().run_function(() => {
    if io.exists("./{store}/{name}") { io.read_text("./{store}/{name}") } else { none }
  })
}

// Makes a store with one commit, and an unfinished write after it.
fn make_torn_store(store: Str, text: Str) {
  expect run_command("{store} init") == CommandResult {}
  expect commit(store, "fee", text).exit_code == 0
  tear(store, "torn in {store}")
}

// What `drafts` prints for a store whose commits wrote these passages, which are in order of name.
fn drafts(passages: [(Str, Str)]) -> CommandResult {
  var stdout = ""
  for index, (name, text) in passages {
    stdout.add(
      "\{\"passage\":\"bags/{name}\",\"version\":{index + 1},\"content\":\{\"en\":\"{text}\"},\"released\":false}\n"
    )
  }

  CommandResult { stdout }
}

fn files_of(store: Str) -> List<Text?> {
  ["history", "head", "cut"].map(name => read_file(store, name))
}

// More than any command here has file operations.
const last_moment = 150

// Runs the command, and calls `meanwhile` just before that one of its file operations, or else
// after it.
fn interrupted_at(
  moment: Int,
  command: concurrent fn() -> CommandResult,
  meanwhile: concurrent fn(),
) -> CommandResult {
  (outcome, paused) = sim.pause_at_file_operation(
    moment,
    1m,
    () => command(),
    _ => {
      meanwhile()
      true
    },
  )

  if moment == last_moment { expect paused is none }
  if paused is none { meanwhile() }
  outcome
}

// A test that calls this runs once for each moment.
fn interrupted(
  command: concurrent fn() -> CommandResult,
  meanwhile: concurrent fn(),
) -> CommandResult {
  interrupted_at(each(1..=last_moment), () => command(), () => meanwhile())
}

// How STORE, which is site, comes to name another store. The first one is then at old.
type Swap = moved | relinked

// Gives the name site to the store at old.
fn Swap.begin(self) {
  main_host().run_function(() => match self {
    :moved => io.rename("old", "site")
    :relinked => file_details.make_symlink("old", "site")
  })
}

// Gives the name site to the store at staged.
fn Swap.finish(self) {
  main_host().run_function(() => match self {
    :moved => {
      io.rename("site", "old")
      io.rename("staged", "site")
    }
    :relinked => {
      file_details.make_symlink("staged", "next")
      io.rename("next", "site")
    }
  })
}

test "whenever its store is swapped, a commit goes whole into one, and leaves the other alone"
    with scenarios {
  set_time_limit(120s)
  (swap, staged) = (each(Swap.all), each("Fee 6", "Fee 90", "Fee 9000"))
  with_machine(() => {
    make_torn_store("old", "Fee 60")
    make_torn_store("staged", staged)
    (old_files, staged_files) = (files_of("old"), files_of("staged"))
    swap.begin()
    outcome = interrupted(() => commit("site", "new", "New"), () => swap.finish())
    expect outcome.exit_code == 0 and outcome.stdout == receipt(2)

    if files_of("old") == old_files {
      expect run_command("site drafts") == drafts([("fee", staged), ("new", "New")])
      expect read_file("site", "cut") == "torn in staged\n"
    } else {
      expect run_command("old drafts") == drafts([("fee", "Fee 60"), ("new", "New")])
      expect read_file("old", "cut") == "torn in old\n" and files_of("site") == staged_files
    }
  })
}

test "whenever a backup is swapped in and committed to, neither commit is lost" with scenarios {
  set_time_limit(120s)
  swap = each(Swap.all)
  with_machine(() => {
    make_torn_store("old", "Fee 60")
    make_torn_store("staged", "Fee 60")
    swap.begin()
    outcome = interrupted(
      () => commit("site", "second", "Second"),
      () => {
        swap.finish()
        expect commit("site", "first", "First").stdout == receipt(2)
      },
    )

    shown = (outcome.stdout, run_command("old drafts"), run_command("site drafts"))
    was = ("fee", "Fee 60")
    first = ("first", "First")
    second = ("second", "Second")
    expect shown == (receipt(2), drafts([was, second]), drafts([was, first]))
      or shown == (receipt(3), drafts([was]), drafts([was, first, second]))
  })
}

// Moves the store's history to this name, and leaves a link to it.
fn link_history(store: Str, name: Path) {
  main_host().run_function(() => {
    io.rename("./{store}/history", "./{store}/{name.display()}")
    file_details.make_symlink(name, "./{store}/history")
  })
}

test "whenever a store whose history is a link is swapped, the other's link isn't followed in it"
    with scenarios {
  swap = each(Swap.all)
  with_machine(() => {
    for store in ["old", "staged"] { make_torn_store(store, "Fee 60") }
    spare = read_file("old", "history") else panic("the store has a history")
    write_file("old/second", spare)
    link_history("old", "first")
    link_history("staged", "second")
    swap.begin()
    outcome = interrupted(() => commit("site", "new", "New"), () => swap.finish())

    expect read_file("old", "second") == spare
    shown = [run_command("old drafts"), run_command("site drafts")]
    saved = shown.count(result => result == drafts([("fee", "Fee 60"), ("new", "New")]))
    expect saved + shown.count(result => result == drafts([("fee", "Fee 60")])) == 2
    expect (outcome.exit_code, saved) is (0, 1) | (3, 0) | (3, 1)
  })
}

test "whenever its store is swapped, a reader gets one of the two" with scenarios {
  swap = each(Swap.all)
  with_machine(() => {
    make_torn_store("old", "Fee 60")
    make_torn_store("staged", "Fee 9000")
    swap.begin()
    shown = interrupted(() => run_command("site drafts"), () => swap.finish())
    expect shown == drafts([("fee", "Fee 60")]) or shown == drafts([("fee", "Fee 9000")])
  })
}

test "whenever a store takes the place of its folder, init leaves that store alone" with scenarios {
  swap = each(Swap.all)
  with_machine(() => {
    main_host().run_function(() => io.make_folders("old"))
    make_torn_store("staged", "Fee 60")
    staged_files = files_of("staged")
    swap.begin()
    expect interrupted(() => run_command("site init"), () => swap.finish()) == CommandResult {}
    expect files_of("site") == staged_files
  })
}

// How a file gets into a store: as by `mv`, or as by `cp`, which writes over the one that's there.
type Put = moved | written_over

fn Put.apply(self, store: Str, name: Str, text: Str) {
  main_host().run_function(() => match self {
    :moved => io.save("./{store}/{name}", text)
    :written_over => {
      file = io.open_to_write("./{store}/{name}")
      file.resize(0)
      file.add(text)
    }
  })
}

test "whenever files are put into its store, a commit is either there to read or exits with 3"
    with scenarios {
  set_time_limit(120s)
  (put, staged) = (each(Put.all), each("Fee", "Fee 6", "Fee 90", "Fee 9000"))
  names: List<Text> = each(["history"], ["head"], ["history", "head"])
  with_machine(() => {
    make_torn_store("staged", staged)
    texts = names.map(name => read_file("staged", name) else panic("the store has it"))
    var harmed = List<Int>()
    for moment in 1..=last_moment {
      site = "site{moment}"
      make_torn_store(site, "Fee 60")
      outcome = interrupted_at(
        moment,
        () => commit(site, "new", "New"),
        () => {
          write_file("shown", run_command("{site} drafts").stdout)
          for index, name in names { put.apply(site, name, texts[index]) }
        },
      )

      if outcome.exit_code == 0 {
        // Files that come after a commit take its place, as in any restore.
        before = scenarios.read_file("shown") else ""
        expect before.contains("New") or run_command("{site} drafts").stdout.contains("New")
      } else {
        expect outcome.exit_code == 3
        if names.map(name => read_file(site, name) else "") != texts { harmed.push(moment) }
      }
    }

    // Nothing can look in the very instant of a write, and README.md gives that limit. Each of the
    // two renames takes three operations, and a file that's written over can also meet the append.
    expect harmed.size <= if put == :moved { 6 } else { 7 }
  })
}

// Copies a store as `cp -al` does, so that the two have the same files.
fn link_copy(from: Str, to: Str) {
  main_host().run_function(() => {
    io.make_folders("./{to}")
    for name in io.list_names("./{from}") {
      file_details.make_hard_link("./{from}/{name}", "./{to}/{name}")
    }
  })
}

test "a store and its hard-linked copy each get their own first commit" with scenarios {
  text = each("Fee 90", "Fee 900", "Fee 9000")
  with_machine(() => {
    expect run_command("site init") == CommandResult {}
    link_copy("site", "trial")
    outcomes = [commit("site", "fee", "Fee 60"), commit("trial", "fee", text)]
    expect run_command("site drafts") == drafts([("fee", "Fee 60")])
    expect run_command("trial drafts") == drafts([("fee", text)])
    expect outcomes.all(outcome => outcome == CommandResult { stdout: receipt(1) })
  })
}

// A u8 picks one of the stores that there are at that point. `tear` and `rewind` leave bytes past
// its head, by an unfinished write or by restoring the head that it had before its last commit.
type Step = link(u8) | commit(u8, length: u8) | tear(u8) | rewind(u8)
type Steps = List<Step> where it.size <= 16

// A store's passages, and each head that it had before its present one.
data Expected { passages: List<(Text, Text)> = [], heads: List<Text> = [] }

test "however stores are copied, each reads its own commits, and they change no other's files" (
  steps: Steps,
) with scenarios {
  with_machine(() => {
    expect run_command("s0 init") == CommandResult {}
    var stores: List<Expected> = [Expected {}]
    for index, step in steps {
      (:link(choice) | :commit(choice, _) | :tear(choice) | :rewind(choice)) = step
      chosen = Int(choice) % stores.size
      store = "s{chosen}"
      match step {
        :link(_) => {
          link_copy(store, "s{stores.size}")
          stores.push(stores[chosen])
        }
        :commit(_, length) => {
          (name, text) = (index.zero_pad(2), "{store}{"!".repeat(Int(length % 3))}")
          others = List.filled_by(stores.size, number => number).filter(other => other != chosen)
          before = others.map(other => files_of("s{other}"))
          stores[chosen].heads.push(read_file(store, "head") else panic("the store has a head"))
          stores[chosen].passages.push((name, text))
          expect commit(store, name, text).stdout == receipt(stores[chosen].passages.size)
          expect others.map(other => files_of("s{other}")) == before
        }
        :tear(_) => tear(store, "torn in {store}")
        :rewind(_) => if stores[chosen].heads.pop() is some(head) {
          Put.moved.apply(store, "head", head)
          _ = stores[chosen].passages.pop()
        }
      }

      for number, expected in stores {
        passages = expected.passages.map(((name, text)) => (name[..], text[..]))
        expect run_command("s{number} drafts") == drafts(passages)
      }
    }
  })
}

// Makes site, with two commits and a `cut`, and a hard-linked copy, trial, whose head has only the
// first. An earlier release left them so, if the copy was made between those commits.
fn make_linked_stores() {
  make_torn_store("site", "Fee 60")
  head = read_file("site", "head") else panic("the store has a head")
  expect commit("site", "limit", "One bag").exit_code == 0
  link_copy("site", "trial")
  Put.moved.apply("trial", "head", head)
}

fn commit_to_site() -> CommandResult { commit("site", "size", "55 cm") }

// Its line is as long as the one for site's second commit, whose place it takes.
fn commit_to_trial() -> CommandResult { commit("trial", "limit", "Ten bag") }

fn site_drafts(count: Size) -> CommandResult {
  drafts([("fee", "Fee 60"), ("limit", "One bag"), ("size", "55 cm")][..count])
}

fn trial_drafts(count: Size) -> CommandResult {
  drafts([("fee", "Fee 60"), ("limit", "Ten bag")][..count])
}

test "hard-linked stores take commits at once" with scenarios {
  with_machine(() => {
    make_linked_stores()
    if each(false, true) {
      outcome = interrupted(commit_to_site, () => { expect commit_to_trial().stdout == receipt(2) })
      expect outcome == CommandResult { stdout: receipt(3) }
    } else {
      outcome = interrupted(commit_to_trial, () => { expect commit_to_site().stdout == receipt(3) })
      expect outcome.stdout == receipt(2)
    }

    expect run_command("site drafts") == site_drafts(3)
    expect run_command("trial drafts") == trial_drafts(2)
    expect read_file("site", "cut") == "torn in site\n"
  })
}

test "a reader gets its own store, whenever it and its copy take commits" with scenarios {
  with_machine(() => {
    make_linked_stores()
    shown = interrupted(
      () => run_command("site drafts"),
      () => {
        expect commit_to_site().exit_code == 0 and commit_to_trial().exit_code == 0
      },
    )

    expect shown == site_drafts(2) or shown == site_drafts(3)
  })
}

test "a copy that's linked at any moment of a commit goes its own way" with scenarios {
  with_machine(() => {
    make_torn_store("site", "Fee 60")
    outcome = interrupted(
      () => commit("site", "limit", "One bag"),
      () => {
        link_copy("site", "trial")
        expect commit("trial", "pets", "None").exit_code == 0
      },
    )

    expect outcome.stdout == receipt(2) and run_command("site drafts") == site_drafts(2)
    shown = run_command("trial drafts")
    expect shown == drafts([("fee", "Fee 60"), ("pets", "None")])
      or shown == drafts([("fee", "Fee 60"), ("limit", "One bag"), ("pets", "None")])
  })
}

test "whatever fails in a commit to a copy, it's saved whole or not at all, and the original stays"
    with scenarios {
  set_time_limit(120s)
  with_machine(() => {
    make_linked_stores()
    original = files_of("site")
    outcome = simulate(commit_to_trial)
    if each(false, true) {
      expect commit_to_site().exit_code == 0
    } else {
      expect files_of("site") == original
    }

    power_loss()

    shown = run_command("trial drafts")
    expect shown == trial_drafts(2) or (shown == trial_drafts(1) and outcome.exit_code != 0)
    expect commit_to_trial().stdout == receipt(2) and commit_to_site().stdout == receipt(3)
    expect run_command("site drafts") == site_drafts(3)
  })
}

test "whatever fails in a commit to the original, a commit to its copy doesn't change what it reads"
    with scenarios {
  set_time_limit(120s)
  with_machine(() => {
    make_linked_stores()
    outcome = simulate(commit_to_site)
    expect commit_to_trial().stdout == receipt(2)
    power_loss()

    shown = run_command("site drafts")
    expect shown == site_drafts(3) or (shown == site_drafts(2) and outcome.exit_code != 0)
    expect run_command("trial drafts") == trial_drafts(2)
  })
}
