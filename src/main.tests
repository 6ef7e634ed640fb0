// These tests run the real main on a simulated machine.
import file_details
import io
import sim
import server/scenarios { CommandResult, main_host, run_command, start_command, write_file }
import ./calendar

pub const header = "station,week,value\n"

// The ranks are:  W01  W02  W03  W04
//           Ayr    1    1    2    1
//           Bude   1    2    1    none
//           Cork   3    3    3    2
//           Deal   4    4    4    3
const january = """
  station,week,value
  Ayr,2026-W01,0
  Bude,2026-W01,0.0
  Cork,2026-W01,4.5
  Deal,2026-W01,12
  Ayr,2026-W02,1
  Bude,2026-W02,2
  Cork,2026-W02,3
  Deal,2026-W02,4
  Ayr,2026-W03,6
  Bude,2026-W03,5
  Cork,2026-W03,7
  Deal,2026-W03,8
  Ayr,2026-W04,1
  Cork,2026-W04,2
  Deal,2026-W04,3
  """

pub fn with_empty_machine(scene: fn()) { scenarios.run(main, autostart: false, scene) }

// Runs `scene` on a machine that has January's readings in the store db.
pub fn with_january(scene: fn()) {
  files = [
    ("january.csv", january.bytes),
    ("late.csv", "station,week,value\nElgin,2026-W02,0\nAyr,2026-W03,\n".bytes),
    ("other.csv", "station,week,value\nFife,2026-W02,0.5\nElgin,2026-W02,9\n".bytes),
    ("slip.csv", "station,week,value\nElgin,2026-W02,0\nBude,2026-W02,T\nAyr,2026-W03,\n".bytes),
  ]

  scenarios.run(main, autostart: false, files: files, () => {
    make_january_store("db")
    scene()
  })
}

pub fn make_january_store(store: Str) {
  expect_output("init {store} --cutoffs 1,3", "")
  expect_output("load {store} january.csv", "")
}

pub fn expect_output(command: Str, stdout: Str, input: Str = "") {
  expect run_command(command, input: input) == CommandResult { stdout }
}

pub fn expect_error(command: Str, exit_code: u8, message: Str, input: Str = "") {
  expect run_command(command, input: input)
    == CommandResult { exit_code, stderr: "neartop: {message}\n" }
}

// Expects db to have the very files of a store that took January's readings, and then `input`.
pub fn expect_files_of_plain_load(input: Str, options: Str) {
  make_january_store("plain")
  expect_output("load plain {options}", "", input)
  expect files_of("db") == files_of("plain")
}

// Every name in the store's folder, with its bytes.
pub fn files_of(store: Str) -> List<(Text, List<u8>)> {
  main_host().run_function(() => {
    io.list_names("./{store}").map(name => (name, io.read("./{store}/{name}")))
  })
}

test "tied stations share a rank" with scenarios {
  with_january(() => {
    expect_output(
      "rank db 2026-W01",
      "rank,station,value\n1,Ayr,0\n1,Bude,0\n3,Cork,4.5\n4,Deal,12\n",
    )
    expect_output("rank db 2026-W05", "rank,station,value\n")
  })
}

test "a store can put the highest values first" with scenarios {
  with_january(() => {
    expect_output("init wet --leaders highest", "")
    expect_output("load wet january.csv", "")
    expect_output(
      "rank wet 2026-W01",
      "rank,station,value\n1,Deal,12\n2,Cork,4.5\n3,Ayr,0\n3,Bude,0\n",
    )
  })
}

test "every command works on a store whose highest values lead" with scenarios {
  rows = """
    week,value,gauge,station
    2021-W02,8,a,Ayr
    2021-W02,9,b,"Bude, North"
    2021-W02,1,c,Cork
    2021-W02,2,d,ayr
    2020-W52,10,a,{" Ayr "}
    2020-W52,12,b,"Bude, North"
    2020-W52,4,c,Cork
    2020-W52,0,d,ayr
    2020-W53,7.50,a,Ayr
    2020-W53,7.5,b,"Bude, North"
    2020-W53,9.0,c,Cork
    2020-W53,0.25,d,ayr
    2021-W01,3,a,Ayr
    2021-W01,,b,"Bude, North"
    2021-W01,5,c,Cork
    2021-W01,6,d,ayr

    """

  with_empty_machine(() => {
    expect_output("init wet --leaders highest --cutoffs 3,1,3", "")
    write_file("wet.csv", rows)
    expect_output("load wet wet.csv", "")
    expect_output(
      "rank wet 2020-W53",
      "rank,station,value\n1,Cork,9\n2,Ayr,7.5\n2,\"Bude, North\",7.5\n4,ayr,0.25\n",
    )

    weeks = "2020-W52..2020-W53 2021-W02"
    expect_output(
      "stretches wet 'Bude, North'",
      "cutoff,stretches\n1,2020-W52 2021-W02\n3,{weeks}\nany,{weeks}\n",
    )

    command = "ask wet --top 2 --from 2020-W52 --to 2021-W02 --at-least 75% --explain"
    winners = "station,count,weeks\nAyr,3,{weeks}\n\"Bude, North\",3,{weeks}\n"
    before = run_command(command)
    expect before.exit_code == 0 and before.stdout == winners
    expect before.stderr.contains("stations: 0 accepted early, 1 rejected early, 3 undecided")

    expect_output("reindex wet 2", "")
    after = run_command(command)
    expect after.exit_code == 0 and after.stdout == winners
    expect after.stderr.contains("weeks reranked: 0 to decide, 0 more to list")

    summary = "leaders: highest\ncutoffs: 2,any\nstations: 4\nweeks with readings: 4\n"
    expect_output("check wet", "{summary}the stretches match the readings\n")
  })
}

test "a later load adds, replaces and withdraws readings" with scenarios {
  with_january(() => {
    rows = "\"Elgin,\nEast\",2026-W04,9\nDeal,2026-W04,0.5\nAyr,2026-W04,"
    expect_output("load db", "", input: header + rows)
    expect_output(
      "rank db 2026-W04",
      "rank,station,value\n1,Deal,0.5\n2,Cork,2\n3,\"Elgin,\nEast\",9\n",
    )
  })
}

test "a late reading repairs the stretches, of other stations too" with scenarios {
  with_january(() => {
    reported = "3,2026-W01..2026-W04\nany,2026-W01..2026-W04\n"
    expect_output("stretches db Ayr", "cutoff,stretches\n1,2026-W01..2026-W02 2026-W04\n{reported}")
    expect_output("load db", "", input: header + "Bude,2026-W03,6")
    expect_output("stretches db Ayr", "cutoff,stretches\n1,2026-W01..2026-W04\n{reported}")
    expect_output("load db", "", input: header + "Elgin,2026-W02,0")
    expect_output("stretches db Ayr", "cutoff,stretches\n1,2026-W01 2026-W03..2026-W04\n{reported}")
    expect_error("stretches db Fife", 1, "there's no station \"Fife\"")
  })
}

test "a stretch runs on across pages" with scenarios {
  rows = List.filled_by(200, week => "Elgin,{calendar.name(week)},1\n").join("")
  with_january(() => {
    expect_output("load db", "", input: header + rows)
    weeks = "0001-W01..0004-W44"
    expect_output("stretches db Elgin", "cutoff,stretches\n1,{weeks}\n3,{weeks}\nany,{weeks}\n")
  })
}

pub const in_january = "--from 2026-W01 --to 2026-W04"

test "a reader that goes away ends the program with 141" with scenarios {
  with_january(() => {
    process = start_command("rank db 2026-W01")
    process.close_output()
    expect process.wait_for_exit(1m) == 141
  })
}

test "a store is made once, before it's used" with scenarios {
  with_january(() => {
    expect_error("init db", 1, "that folder has a store already")
    expect_error("rank none 2026-W01", 1, "that folder has no store; make one with init")
    expect_error("load none late.csv", 1, "that folder has no store; make one with init")
    expect_error("load db none.csv", 3, "\"none.csv\": no such file or folder")
  })
}

test "reindexing changes the work, and not the answer" with scenarios {
  with_january(() => {
    command = "ask db --top 2 {in_january} --at-least 3 --explain"
    before = run_command(command)
    expect_output("reindex db 2", "")
    after = run_command(command)
    expect after.stdout == before.stdout
    expect after.stderr.ends_with("weeks reranked: 0 to decide, 0 more to list\n")
    summary = "leaders: lowest\ncutoffs: 2,any\nstations: 4\nweeks with readings: 4\n"
    expect_output("check db", "{summary}the stretches match the readings\n")
  })
}

pub table Change          | command: Str       | moves_blocks: Bool | has_backup: Bool {
  load                    | "load db late.csv" | false              | false
  load_and_move           | "load db late.csv" | true               | false
  reindex_and_move        | "reindex db 2"     | true               | false
  load_linked             | "load db late.csv" | false              | true
  reindex_linked_and_move | "reindex db 2"     | true               | true
}

// One more load leaves so many old blocks that the next change reclaims them.
pub fn with_store_for(change: Change, scene: fn()) {
  with_january(() => {
    if change.moves_blocks { expect_output("load db other.csv", "") }
    if not change.has_backup { return scene() }
    link_copy("db", "backup")
    before = files_of("backup")
    scene()
    expect files_of("backup") == before
  })
}

pub const reads: List<Text> = [
  "rank db 2026-W02", "rank db 2026-W03", "stretches db Ayr", "check db",
]

// Runs `command`, and `meanwhile` just before its file operation number `at`. Returns none if it
// has fewer operations.
pub fn run_interrupted(command: Str, at: Int, meanwhile: concurrent fn()) -> CommandResult? {
  (found, paused) =
    sim.pause_at_file_operation(at, 1m, () => run_command(command), _ => meanwhile())
  if at == last_operation { expect paused is none }  // So no operation was left out.
  paused.map(_ => found)
}

pub const last_operation = 80

// What the store says to each of `reads`.
pub fn answers_of(store: Str) -> List<CommandResult> {
  reads.map(command => run_command(command.replace(" db", " {store}")))
}

// What db says after the change, if nothing disturbs it.
pub fn answers_after(change: Change) -> List<CommandResult> {
  var answers = List<CommandResult>()
  with_store_for(change, () => {
    expect_output(change.command, "")
    answers = answers_of("db")
  })

  answers
}

// Does what `cp -al` does.
pub fn link_copy(from: Path, to: Path) {
  main_host().run_function(() => {
    io.make_folders(to)
    for name in io.list_names(from) { file_details.make_hard_link("{from}/{name}", "{to}/{name}") }
  })
}

pub fn plain_copy(from: Path, to: Path) {
  main_host().run_function(() => {
    io.make_folders(to)
    for name in io.list_names(from) { io.copy_file("{from}/{name}", "{to}/{name}") }
  })
}

// `named` has the messages for the rows that are skipped.
pub fn expect_skips(command: Str, input: Str, named: [Str], count: Str) {
  stderr = named.map(message => "neartop: {message}\n").join("") + "{count}\n"
  expect run_command("{command} --skip-bad", input: input) == CommandResult { stderr }
}

pub const not_a_week = "isn't an ISO week, such as 2026-W05"
