// The command line. Every command prints lines of JSON.
import cli
import io
import system
import ./batch
import ./history { Refusal }
import ./store
import ./transaction { Language, Passage, Version }
import ./views

// Whatever commands are added, the store has no other way in, and no part of a refused batch is
// saved.
claim never uses files except [store.create, store.update, store.load]

claim before store.Store.save(_, _, _) {
  store.update never called or (batch.commit returned _ and batch.commit never failed)
}

claim before store.append(_, _, _) { batch.commit returned _ and batch.commit never failed }

claim before io.Folder.open_appender(_, _, _, _, _, _) {
  batch.commit returned _ and batch.commit never failed
}

claim before io.Folder.create_new(_, _, _, _, _) {
  batch.commit returned _ and batch.commit never failed
}

// Keeps pages in Arabic and English, and gives readers only what agrees in both.
data Options { store: cli.File, command: Command }

type Command =
  | init  // make an empty store
  | commit  // commit the transactions on standard input, one on each line
  | read(pages: List<Text>, When)  // print public pages in both languages
  | drafts(pages: List<Text>, When)  // list each passage's latest version, for editors
  | todo(number: Version?, Todo)  // list what's to be translated, for all edits or to release one
  | blockers(number: Version?, When)  // list what holds back all edits, or one
  | log(passage: Passage?, When)  // list all commits, or one passage's

data When {
  at: Size?,  // answer as things stood just after this commit
}

data Todo {
  into: Language?,  // list only what needs translating into this language
}

Options is cli.Cli { store as "STORE", command as "COMMAND" }
When is cli.Cli { at as "--at COMMIT" }
Todo is cli.Cli { into as "--into" }

table Outcome | exit_code: u8 {
  refused     | 1
  bad_input   | 2
  failed      | 3
}

fn run(folder: Path, command: Command) -> Text {
  // Only `init` and `commit` write.
  claim if command is not :init { store.create never called }
  claim if command is not :commit { store.update never called }

  match command {
    :init => {
      store.create(folder)
      ""
    }
    :commit => run_commit(folder)
    :read(pages, when) => views.read(store.load(folder, when.at), pages)
    :drafts(pages, when) => views.json_lines(views.drafts(store.load(folder, when.at), pages))
    :todo(number, only) => views.json_lines(views.jobs(store.load(folder), number, only.into))
    :blockers(number, when) => views.json_lines(views.held(store.load(folder, when.at), number))
    :log(passage, when) => views.log(store.load(folder, when.at), passage)
  }
}

fn run_commit(folder: Path) -> Text {
  // The input is read first, so that a slow script doesn't keep other writers waiting.
  lines = batch.parse(io.read_stdin())
  var notice: CutNotice? = none
  receipt = store.update(
    folder,
    on_moved: bytes => { notice = CutNotice { bytes } },
    change: (edit history) => batch.commit(edit history, lines),
  )

  views.json_lines([receipt])
}

// Reports the bytes that went to `cut` when it's dropped, whether or not the commit succeeded. By
// then the lock is free, so a standard error that nobody reads can't keep other writers waiting.
unique type CutNotice { bytes: Size } cleanup report_cut(bytes)

fn describe(refusal: Refusal) -> Text {
  match refusal {
    :stale_base(passage, some(latest)) =>
      "the base of {passage} must be its latest version, {latest}"
    :stale_base(passage, none) => "{passage} is new, so it can't have a base"
    :nothing_to_remove(passage) => "{passage} isn't there to remove"
    :no_such_version(passage, version) => "{passage} has no version {version}"
    :different_source(passage, version) => "that isn't the text of version {version} of {passage}"
    :already_translated(passage, version) => "version {version} of {passage} is already translated"
    :nothing_to_correct(passage, version) =>
      "version {version} of {passage} has no translation to correct"
    :stale_correction(passage, version, current) =>
      "`corrects` must be {current}, the commit that last translated version {version} of {passage}"
    :corrected_twice(passage, version) =>
      "version {version} of {passage} is corrected twice in one transaction"
    :not_theirs(passage, version, translator) =>
      "only \"{translator}\" may correct their translation of version {version} of {passage}"
    :replaced(passage, version, later) =>
      "version {version} of {passage} was replaced by edit {later}"
    :blank_author => "the author can't be blank"
    :blank_text(passage) => "the text of {passage} can't be blank"
    :one_language(passage, version) =>
      "version {version} of {passage} would be blank in one language"
    :hidden_in_name(passage, character) =>
      "the new name \"{passage}\" has a hidden character, U+{Int(character).hex(4).upper_ascii()}"
  }
}

// Prints the message on standard error, with any control characters escaped.
fn report(outcome: Outcome, message: Str) -> u8 {
  io.report(outcome.exit_code, "tandem: {system.unquoted_line(message)}")
}

fn report_cut(moved: Size) {
  unit: LogLine = if moved == 1 { "byte" } else { "bytes" }
  Log.line("tandem: moved {moved} {unit} past the head from `history` to `cut`")
}

fn main() -> u8 {
  options = cli.read<Options>("tandem") catch e { return cli.report(e) }
  output = run(options.store.path(), options.command) catch e {
    return match e {
      batch.MalformedLine(line) => report(:bad_input, "line {line.number}: {line.reason}")
      batch.RefusedLine(line) => report(:refused, "line {line.number}: {describe(line.reason)}")
      views.NotFound(:public_page(name)) => report(:refused, "no page named {name} is public")
      views.NotFound(:edit_number(number)) => report(:refused, "there's no edit {number}")
      store.NoSuchCommit(missing) =>
        report(:refused, "there's no commit {missing.number}: the store has {missing.last}")
      store.Problem(:not_a_store) => report(:failed, "there's no store there: `init` makes one")
      store.Problem(:bad_head) => report(:failed, "the store's head file is damaged or missing")
      store.Problem(:bad_commit(number)) =>
        report(:failed, "the store's history is damaged at commit {number}")
      store.Problem(:linked_cut) =>
        report(:failed, "the store's `cut` is a link to its history or head")
      store.Problem(:changed) =>
        report(:failed, "something else changed the store's files while this command ran")
      io.Error(reason) => report(:failed, "{reason}")
    }
  }

  io.write_stdout(output) catch e { return report(:failed, "the output was lost: {e}") }
  0
}
