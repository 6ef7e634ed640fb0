// What the tests in scenarios/ share. Those run the real main on a simulated machine, and each file
// has one subject. A helper that only one of them needs is at the top of that file.
import file_details
import io
import sim
import server/scenarios { CommandResult, main_host, run_command }

pub const header = "station,week,value\n"

pub const not_a_week = "isn't an ISO week, such as 2026-W05"

pub fn expect_output(command: Str, stdout: Str, input: Str = "") {
  expect run_command(command, input: input) == CommandResult { stdout }
}

pub fn expect_error(command: Str, exit_code: u8, message: Str, input: Str = "") {
  expect run_command(command, input: input)
    == CommandResult { exit_code, stderr: "neartop: {message}\n" }
}

// `named` has the messages for the rows that are skipped.
pub fn expect_skips(command: Str, input: Str, named: [Str], count: Str) {
  stderr = named.map(message => "neartop: {message}\n").join("") + "{count}\n"
  expect run_command("{command} --skip-bad", input: input) == CommandResult { stderr }
}

pub fn with_empty_machine(scene: fn()) { scenarios.run(main, autostart: false, scene) }

// The ranks are:  W01  W02  W03  W04
//           Ayr    1    1    2    1
//           Bude   1    2    1    none
//           Cork   3    3    3    2
//           Deal   4    4    4    3
const january = """
  station,week,value
  Ayr,2026-W01,0
  Bude,2026-W01,0.0
  Cork,2026-W01,4.5
  Deal,2026-W01,12
  Ayr,2026-W02,1
  Bude,2026-W02,2
  Cork,2026-W02,3
  Deal,2026-W02,4
  Ayr,2026-W03,6
  Bude,2026-W03,5
  Cork,2026-W03,7
  Deal,2026-W03,8
  Ayr,2026-W04,1
  Cork,2026-W04,2
  Deal,2026-W04,3
  """

pub const in_january = "--from 2026-W01 --to 2026-W04"

pub fn make_january_store(store: Str) {
  expect_output("init {store} --cutoffs 1,3", "")
  expect_output("load {store} january.csv", "")
}

// Runs `scene` on a machine that has January's readings in the store db.
pub fn with_january(scene: fn()) {
  files = [
    ("january.csv", january.bytes),
    ("late.csv", "station,week,value\nElgin,2026-W02,0\nAyr,2026-W03,\n".bytes),
    ("other.csv", "station,week,value\nFife,2026-W02,0.5\nElgin,2026-W02,9\n".bytes),
    ("slip.csv", "station,week,value\nElgin,2026-W02,0\nBude,2026-W02,T\nAyr,2026-W03,\n".bytes),
  ]

  scenarios.run(main, autostart: false, files: files, () => {
    make_january_store("db")
    scene()
  })
}

// Every name in the store's folder, with its bytes.
pub fn files_of(store: Str) -> List<(Text, List<u8>)> {
  main_host().run_function(() => {
    io.list_names("./{store}").map(name => (name, io.read("./{store}/{name}")))
  })
}

// Expects db to have the very files of a store that took January's readings, and then `input`.
pub fn expect_files_of_plain_load(input: Str, options: Str) {
  make_january_store("plain")
  expect_output("load plain {options}", "", input)
  expect files_of("db") == files_of("plain")
}

pub fn plain_copy(from: Path, to: Path) {
  main_host().run_function(() => {
    io.make_folders(to)
    for name in io.list_names(from) { io.copy_file("{from}/{name}", "{to}/{name}") }
  })
}

// Does what `cp -al` does.
pub fn link_copy(from: Path, to: Path) {
  main_host().run_function(() => {
    io.make_folders(to)
    for name in io.list_names(from) { file_details.make_hard_link("{from}/{name}", "{to}/{name}") }
  })
}

// Each way that a change to db can go. With a backup, db has a hard-linked copy.
pub table Change          | command: Str       | moves_blocks: Bool | has_backup: Bool {
  load                    | "load db late.csv" | false              | false
  load_and_move           | "load db late.csv" | true               | false
  reindex_and_move        | "reindex db 2"     | true               | false
  load_linked             | "load db late.csv" | false              | true
  reindex_linked_and_move | "reindex db 2"     | true               | true
}

// One more load leaves so many old blocks that the next change reclaims them.
pub fn with_store_for(change: Change, scene: fn()) {
  with_january(() => {
    if change.moves_blocks { expect_output("load db other.csv", "") }
    if not change.has_backup { return scene() }
    link_copy("db", "backup")
    before = files_of("backup")
    scene()
    expect files_of("backup") == before
  })
}

pub const reads: List<Text> = [
  "rank db 2026-W02", "rank db 2026-W03", "stretches db Ayr", "check db",
]

// What the store says to each of `reads`.
pub fn answers_of(store: Str) -> List<CommandResult> {
  reads.map(command => run_command(command.replace(" db", " {store}")))
}

// What db says after the change, if nothing disturbs it.
pub fn answers_after(change: Change) -> List<CommandResult> {
  var answers = List<CommandResult>()
  with_store_for(change, () => {
    expect_output(change.command, "")
    answers = answers_of("db")
  })

  answers
}

// No command in these tests has this many file operations.
pub const last_operation = 80

// Runs `command`, and `meanwhile` just before its file operation number `at`. Returns none if it
// has fewer operations.
pub fn run_interrupted(command: Str, at: Int, meanwhile: concurrent fn()) -> CommandResult? {
  (found, paused) =
    sim.pause_at_file_operation(at, 1m, () => run_command(command), _ => meanwhile())
  if at == last_operation { expect paused is none }  // So no operation was left out.
  paused.map(_ => found)
}
