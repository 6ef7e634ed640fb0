// These tests run the real main on a simulated machine.
import server/scenarios { CommandResult, check_all_or_nothing, check_concurrent, run_command }
import ./calendar

const header = "station,week,value\n"

// The ranks are:  W01  W02  W03  W04
//           Ayr    1    1    2    1
//           Bude   1    2    1    none
//           Cork   3    3    3    2
//           Deal   4    4    4    3
const january = """
  station,week,value
  Ayr,2026-W01,0
  Bude,2026-W01,0.0
  Cork,2026-W01,4.5
  Deal,2026-W01,12
  Ayr,2026-W02,1
  Bude,2026-W02,2
  Cork,2026-W02,3
  Deal,2026-W02,4
  Ayr,2026-W03,6
  Bude,2026-W03,5
  Cork,2026-W03,7
  Deal,2026-W03,8
  Ayr,2026-W04,1
  Cork,2026-W04,2
  Deal,2026-W04,3
  """

// Runs `scene` on a machine that has January's readings in the store db.
fn with_january(scene: fn()) {
  files = [
    ("january.csv", january.bytes),
    ("late.csv", "station,week,value\nElgin,2026-W02,0\nAyr,2026-W03,\n".bytes),
    ("other.csv", "station,week,value\nFife,2026-W02,0.5\nElgin,2026-W02,9\n".bytes),
  ]

  scenarios.run(main, autostart: false, files: files, () => {
    expect_output("init db --cutoffs 1,3", "")
    expect_output("load db january.csv", "")
    scene()
  })
}

fn expect_output(command: Str, stdout: Str, input: Str = "") {
  expect run_command(command, input: input) == CommandResult { stdout }
}

fn expect_error(command: Str, exit_code: u8, message: Str, input: Str = "") {
  expect run_command(command, input: input)
    == CommandResult { exit_code, stderr: "neartop: {message}\n" }
}

test "tied stations share a rank" with scenarios {
  with_january(() => {
    expect_output(
      "rank db 2026-W01",
      "rank,station,value\n1,Ayr,0\n1,Bude,0\n3,Cork,4.5\n4,Deal,12\n",
    )
    expect_output("rank db 2026-W05", "rank,station,value\n")
  })
}

test "a store can put the highest values first" with scenarios {
  with_january(() => {
    expect_output("init wet --leaders highest", "")
    expect_output("load wet january.csv", "")
    expect_output(
      "rank wet 2026-W01",
      "rank,station,value\n1,Deal,12\n2,Cork,4.5\n3,Ayr,0\n3,Bude,0\n",
    )
  })
}

test "a later load adds, replaces and withdraws readings" with scenarios {
  with_january(() => {
    rows = "\"Elgin,\nEast\",2026-W04,9\nDeal,2026-W04,0.5\nAyr,2026-W04,"
    expect_output("load db", "", input: header + rows)
    expect_output(
      "rank db 2026-W04",
      "rank,station,value\n1,Deal,0.5\n2,Cork,2\n3,\"Elgin,\nEast\",9\n",
    )
  })
}

test "a late reading repairs the stretches, of other stations too" with scenarios {
  with_january(() => {
    reported = "3,2026-W01..2026-W04\nany,2026-W01..2026-W04\n"
    expect_output("stretches db Ayr", "cutoff,stretches\n1,2026-W01..2026-W02 2026-W04\n{reported}")
    expect_output("load db", "", input: header + "Bude,2026-W03,6")
    expect_output("stretches db Ayr", "cutoff,stretches\n1,2026-W01..2026-W04\n{reported}")
    expect_output("load db", "", input: header + "Elgin,2026-W02,0")
    expect_output("stretches db Ayr", "cutoff,stretches\n1,2026-W01 2026-W03..2026-W04\n{reported}")
    expect_error("stretches db Fife", 1, "there's no station \"Fife\"")
  })
}

test "a stretch runs on across pages" with scenarios {
  rows = List.filled_by(200, week => "Elgin,{calendar.name(week)},1\n").join("")
  with_january(() => {
    expect_output("load db", "", input: header + rows)
    weeks = "0001-W01..0004-W44"
    expect_output("stretches db Elgin", "cutoff,stretches\n1,{weeks}\n3,{weeks}\nany,{weeks}\n")
  })
}

const in_january = "--from 2026-W01 --to 2026-W04"

test "an answer lists each station's qualifying weeks" with scenarios {
  with_january(() => {
    command = "ask db --top 2 {in_january} --at-least 3/4"
    expect_output(
      command,
      "station,count,weeks\nAyr,4,2026-W01..2026-W04\nBude,3,2026-W01..2026-W03\n",
    )
    expect_output("load db late.csv", "")
    expect_output(command, "station,count,weeks\nAyr,3,2026-W01..2026-W02 2026-W04\n")
    expect_output("{command} --names-only", "station\nAyr\n")
  })
}

test "a week with no reading counts against a station, even if nobody reported" with scenarios {
  with_january(() => {
    expect_output(
      "ask db --top 99 {in_january} --at-least 100% --names-only",
      "station\nAyr\nCork\nDeal\n",
    )
    expect_output(
      "ask db --top 99 --from 2026-W01 --to 2026-W06 --at-least 3/4",
      "station,count,weeks\n",
    )
  })
}

test "an answer can say how it was found" with scenarios {
  with_january(() => {
    stderr = """
      weeks: 3 needed of 4
      cutoffs: 1 below, 3 above
      stations: 1 accepted early, 1 rejected early, 2 undecided
      weeks reranked: 2 to decide, 0 more to list

      """

    expect run_command("ask db --top 2 {in_january} --at-least 3 --names-only --explain")
      == CommandResult { stdout: "station\nAyr\nBude\n", stderr }
  })
}

test "a question that makes no sense is refused" with scenarios {
  (options, message) = each(
    ("--top 0 {in_january} --at-least 3", "--top"),
    ("--top 2 {in_january} --at-least 0", "must be a share above zero"),
    ("--top 2 --from 2026-W04 --to 2026-W01 --at-least 3", "--from is after --to"),
    ("--top 2 --from 2025-W53 --to 2026-W01 --at-least 3", "must be an ISO week"),
  )

  with_january(() => {
    refusal = run_command("ask db {options}")
    expect refusal.exit_code == 2 and refusal.stderr.contains(message)
  })
}

test "one bad row refuses the whole load" with scenarios {
  with_january(() => {
    rows = "Ayr,2026-W05,1\nBude,2026-05,1\n"
    expect_error(
      "load db",
      1,
      "line 3: \"2026-05\" isn't an ISO week, such as 2026-W05",
      header + rows,
    )
    expect_output("rank db 2026-W05", "rank,station,value\n")
  })
}

test "a store is made once, before it's used" with scenarios {
  with_january(() => {
    expect_error("init db", 1, "that folder has a store already")
    expect_error("rank none 2026-W01", 1, "that folder has no store; make one with init")
    expect_error("load none late.csv", 1, "that folder has no store; make one with init")
    expect_error("load db none.csv", 3, "\"none.csv\": no such file or folder")
  })
}

// Loading January again replaces so much that the blocks move to a new file.
table Load | command: Str {
  late     | "load db late.csv"
  again    | "load db january.csv"
}

const reads: List<Text> = ["rank db 2026-W02", "rank db 2026-W03", "stretches db Ayr"]

test "whatever fails, a load is kept whole or not at all" with scenarios {
  load = each(Load.all)
  with_january(() => {
    expect_output("load db other.csv", "")
    check_all_or_nothing(load.command, reads: reads)
  })
}

test "whatever fails, init can be finished" with scenarios {
  with_january(() => check_all_or_nothing("init new", reads: ["rank new 2026-W01"]))
}

test "two commands at once act as if one ran after the other" with scenarios {
  first = each("load db other.csv", "rank db 2026-W02")
  second = each(Load.all).command
  with_january(() => {
    expect_output("load db other.csv", "")
    check_concurrent(first, second, reads: reads)
  })
}
