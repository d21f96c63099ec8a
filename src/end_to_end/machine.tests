// Helpers that run the real main on a simulated machine, and spell out what it should answer.
import server/scenarios { CommandResult, run_command }
import /src/main
import /src/samples { leave_past_head }
import ./fixtures { Stored, text_of }

// Runs the scene on a machine that has no store yet.
pub fn with_machine(scene: fn()) { scenarios.run(main.main, autostart: false, () => scene()) }

// Runs the scene on a machine whose store, s, has these commits.
pub fn with_store(commits: [Str], scene: fn()) {
  with_machine(() => {
    expect run_command("s init") == CommandResult {}
    if not commits.is_empty() { expect commit(commits).exit_code == 0 }
    scene()
  })
}

// Runs the scene on a machine whose store, s, has these files.
pub fn with_files(stored: Stored, scene: fn()) {
  with_store([], () => {
    scenarios.write_file("s/history", text_of(stored.history))
    scenarios.write_file("s/head", text_of([stored.head]))
    scene()
  })
}

pub fn expect_files(stored: Stored) {
  expect scenarios.read_file("s/history") == text_of(stored.history)
  expect scenarios.read_file("s/head") == text_of([stored.head])
}

pub fn tear(store: Str, bytes: [u8]) {
  scenarios.main_host().run_function(() => leave_past_head(store, bytes))
}

pub fn commit(lines: [Str]) -> CommandResult { run_command("s commit", input: lines.join("\n")) }

pub fn prints(lines: [Str]) -> CommandResult { CommandResult { stdout: lines.join("\n") + "\n" } }

pub fn complains(exit_code: u8, message: Str) -> CommandResult {
  CommandResult { exit_code, stderr: "tandem: {message}\n" }
}

pub fn reading(snapshot: Int, pages: [Str]) -> CommandResult {
  prints(["\{\"snapshot\":{snapshot},\"pages\":\{{pages.join(",")}}}"])
}

pub fn moved(count: Int) -> Text {
  "tandem: moved {count} bytes past the head from `history` to `cut`\n"
}
