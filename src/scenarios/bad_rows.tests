// Rows that are bad in themselves or disagree, with and without --skip-bad.
import server/scenarios { CommandResult, run_command, write_file }
import ../main {
  expect_error, expect_files_of_plain_load, expect_output, expect_skips, files_of, header,
  in_january, make_january_store, not_a_week, with_empty_machine, with_january,
}

const not_a_number = "isn't a number of up to 12 digits and 6 decimal places"

// Rows with the same number or with no reading, each in two spellings, for so few stations and
// weeks that they often meet.
data Repeat { is_elgin: Bool, is_later: Bool, amount: Bool?, is_respelled: Bool, place: u8 }
type Repeats = List<Repeat> where it.size <= 6

fn Repeat.station(self) -> Text {
  if @is_elgin { "Elgin" } else { "Ayr" }
}

fn Repeat.week(self) -> Text {
  if @is_later { "2026-W02" } else { "2026-W01" }
}

fn Repeat.line(self) -> Text {
  spellings = match @amount {
    some(true) => ["2.5", "2.50"]
    some(false) => ["0", "-0"]
    none => ["", "NA"]
  }

  "{@station()},{@week()},{spellings[if @is_respelled { 1 } else { 0 }]}\n"
}

type Slip = no_name | bad_week | bad_value

// A row that may be bad in itself, and may follow a blank line.
data Doubtful { row: Repeat, slip: Slip?, follows_blank: Bool }
type DoubtfulRows = List<Doubtful> where it.size <= 10

fn Doubtful.text(self) -> Text {
  line = match @slip {
    none => @row.line()
    some(:no_name) => " ,{@row.week()},1\n"
    some(:bad_week) => "{@row.station()},2026-W54,\n"
    some(:bad_value) => "{@row.station()},{@row.week()},T\n"
  }

  if @follows_blank { "\n{line}" } else { line }
}

// Why the row is skipped from a load of `rows`, or none if it's kept.
fn Doubtful.fault(self, rows: [Doubtful]) -> Text? {
  (station, week) = (@row.station(), @row.week())
  is_disputed = rows.any(other => {
    other.slip is none
      and other.row.station() == station
      and other.row.week() == week
      and other.row.amount != @row.amount
  })

  match @slip {
    some(:no_name) => "the station has no name"
    some(:bad_week) => "\"2026-W54\" {not_a_week}"
    some(:bad_value) => "\"T\" {not_a_number}"
    none if is_disputed => "the rows for \"{station}\" in {week} disagree"
    none => none
  }
}

// Loads the rows with --skip-bad, checks what's said of them, and returns a file of the others.
fn load_doubtful(store: Str, rows: [Doubtful]) -> Text {
  var input = copy header, kept = copy header, named = List<Text>()
  for row in rows {
    input.add(row.text())
    match row.fault(rows) {
      some(message) => named.push("line {input.count("\n")}: {message}")
      none => kept.add(row.text())
    }
  }

  count = "skipped {named.size} of {rows.size} rows"
  expect_skips("load {store} --missing NA", input, named, count)
  kept
}

test "one bad row refuses the whole load" with scenarios {
  with_january(() => {
    rows = "Ayr,2026-W05,1\nBude,2026-05,1\n"
    expect_error(
      "load db",
      1,
      "line 3: \"2026-05\" isn't an ISO week, such as 2026-W05",
      header + rows,
    )
    expect_output("rank db 2026-W05", "rank,station,value\n")
  })
}

test "two rows that disagree refuse the load" with scenarios {
  with_january(() => {
    rows = "Ayr,2026-W05,40\nBude,2026-W05,2\nAyr,2026-W05,0\n"
    expect_error("load db", 1, "the rows for \"Ayr\" in 2026-W05 disagree", header + rows)
    expect_output("rank db 2026-W05", "rank,station,value\n")
  })
}

test "in any order, rows that agree count as one, and others refuse the load" (rows: Repeats)
    with scenarios {
  set_time_limit(120s)
  messages = rows
    .filter(a => rows.any(b => {
      a.station() == b.station() and a.week() == b.week() and a.amount != b.amount
    }))
    .map(row => "neartop: the rows for \"{row.station()}\" in {row.week()} disagree\n")

  with_january(() => {
    for store in ["shuffled", "apart"] { make_january_store(store) }

    before = files_of("db")
    for row in rows {
      expect_output("load apart --missing NA", "", input: header + row.line())
    }

    for (store, ordered) in [
      ("db", copy rows[..]),
      ("shuffled", rows.sorted_by(row => row.place)),
    ] {
      input = header + ordered.map(row => row.line()).join("")
      found = run_command("load {store} --missing NA", input: input)
      if not messages.is_empty() {
        expect found.exit_code == 1 and messages.has(found.stderr)
        expect files_of(store) == before
        continue
      }

      expect found == CommandResult {}
      for (command, rest) in [
        ("rank", "2026-W01"),
        ("rank", "2026-W02"),
        ("ask", "--top 2 {in_january} --at-least 1"),
        ("check", ""),
      ] {
        expect run_command("{command} {store} {rest}") == run_command("{command} apart {rest}")
      }
    }
  })
}

test "a series of loads that skip their bad rows" with scenarios {
  first = """
    Ayr,2026-W01,0
    Bude,2026-W01,2
    Cork,2026-W01,4.5

    Ayr,2026-W02,1
    Bude,2026-W02,7
    Cork,2026-W02,3
    Cork,2026-W02,3.0
    """

  late = """
    Ayr,2026-W01,9O
    Ayr,2026-W03,6
    Bude,2026-W03,-999
    ,2026-W03,0
    Cork,2026-W03,8
    Eden,2025-W53,0
    Dale,2026-W03,7
    Bude,2026-W02,0.5
    Cork,2026-W01,
    """

  with_empty_machine(() => {
    expect_output("init db --cutoffs 1,3", "")
    expect_skips("load db", header + first, [], "skipped 0 of 7 rows")
    write_file("late.csv", header + late)
    named = [
      "line 2: \"9O\" {not_a_number}",
      "line 4: \"-999\" is below zero; use --missing if it marks a week with no reading, "
        + "or --allow-negative if it's a reading",
      "line 5: the station has no name",
      "line 7: \"2025-W53\" {not_a_week}",
    ]

    expect_skips("load db late.csv", "", named, "skipped 4 of 9 rows")
    expect_error("stretches db Eden", 1, "there's no station \"Eden\"")
    expect_skips(
      "load db --missing NA --allow-negative",
      header + "Dale,2026-W04,T\nAyr,2026-W03,NA\nBude,2026-W04,-1\nCork,2026-W04,1.1234567\n",
      ["line 2: \"T\" {not_a_number}", "line 5: \"1.1234567\" {not_a_number}"],
      "skipped 2 of 4 rows",
    )

    ragged = header + "Cork,2026-W01,0\nAyr,2026-W04,T\nDale,2026-W04,1,5\n"
    refusal = run_command("load db --skip-bad", input: ragged)
    expect refusal.exit_code == 1 and refusal.stderr.contains("cells")
    expect_skips(
      "load db",
      header + "Ayr,2026-W02,none\nBude,2026-W4,\n",
      ["line 2: \"none\" {not_a_number}", "line 3: \"2026-W4\" {not_a_week}"],
      "skipped 2 of 2 rows",
    )

    stdout = """
      station,count,weeks
      Ayr,2,2026-W01..2026-W02
      Bude,3,2026-W01..2026-W02 2026-W04
      Cork,1,2026-W03
      Dale,1,2026-W03

      """

    expect_output("ask db --top 2 {in_january} --at-least 1", stdout)
  })
}

test "a skipped row gets the very line that refuses it in the next load" with scenarios {
  row = each(
    ",,",
    "Elgin,2026-W54,",
    "Ayr,2026-W01,-1",
    "\"Elgin,\nEast\",2026-W01,\"1\n\u{1b}[2Jé\"",
    "Ayr,2026-W01,{"9".repeat(2000)}",
  )

  with_january(() => {
    before = files_of("db")
    input = "{header}\n{row}\n"
    found = run_command("load db --skip-bad", input: input)
    refusal = run_command("load db", input: input)
    expect refusal.exit_code == 1 and refusal.stderr.starts_with("neartop: line 3: ")
    expect found == CommandResult { stderr: "{refusal.stderr}skipped 1 of 1 rows\n" }
    expect files_of("db") == before
  })
}

test "a header alone is counted, and a load that isn't kept is not" with scenarios {
  with_january(() => {
    expect_skips("load db", header, [], "skipped 0 of 0 rows")
    expect_error("load none late.csv --skip-bad", 1, "that folder has no store; make one with init")
  })
}

test "rows that disagree are all skipped, whichever comes first" with scenarios {
  (a, b, c) = each(("40", "0", "40"), ("0", "40", "40"), ("40", "40", "0"), ("", "0", "NA"))
  rows = "Ayr,2026-W02,{a}\nFife,2026-W05,1\nAyr,2026-W02,{b}\n,2026-W02,1\nBude,2026-W02,9\n"
    + "Fife,2026-W05,2\nAyr,2026-W02,{c}\n"

  named = [
    "line 2: the rows for \"Ayr\" in 2026-W02 disagree",
    "line 3: the rows for \"Fife\" in 2026-W05 disagree",
    "line 4: the rows for \"Ayr\" in 2026-W02 disagree",
    "line 5: the station has no name",
    "line 7: the rows for \"Fife\" in 2026-W05 disagree",
    "line 8: the rows for \"Ayr\" in 2026-W02 disagree",
  ]

  with_january(() => {
    expect_skips("load db --missing NA", header + rows, named, "skipped 6 of 7 rows")
    expect_output("rank db 2026-W02", "rank,station,value\n1,Ayr,1\n2,Cork,3\n3,Deal,4\n4,Bude,9\n")
    expect_error("stretches db Fife", 1, "there's no station \"Fife\"")
  })
}

test "a row that's bad in itself disagrees with no other" with scenarios {
  (rows, line) = each(("Ayr,2026-W05,T\nAyr,2026-W05,3", 2), ("Ayr,2026-W05,3\nAyr,2026-W05,T", 3))
  with_january(() => {
    named = ["line {line}: \"T\" {not_a_number}"]
    expect_skips("load db", header + rows, named, "skipped 1 of 2 rows")
    expect_output("rank db 2026-W05", "rank,station,value\n1,Ayr,3\n")
  })
}

test "a station becomes known at its first row that's kept" with scenarios {
  kept = "Fife,2026-W06,1\nGala,2026-W05,1\nElgin,2026-W06,1\nFife,2026-W05,1\n"
  with_january(() => {
    input = header + "Elgin,2026-W05,1\nElgin,2026-W05,2\nAyr,2026-W01,1\nAyr,2026-W01,\n" + kept
    found = run_command("load db --skip-bad", input: input)
    expect found.exit_code == 0 and found.stderr.ends_with("\nskipped 4 of 8 rows\n")
    expect_files_of_plain_load(header + kept, "--missing NA")
  })
}

test "in any order, each skipped row is named, and leaves no trace in the files" (
  rows: DoubtfulRows,
) with scenarios {
  set_time_limit(120s)
  with_january(() => {
    expect_files_of_plain_load(load_doubtful("db", rows), "--missing NA")
    make_january_store("shuffled")
    _ = load_doubtful("shuffled", rows.sorted_by(it => it.row.place))
    for (command, rest) in [
      ("rank", "2026-W01"),
      ("rank", "2026-W02"),
      ("stretches", "Elgin"),
      ("ask", "--top 2 {in_january} --at-least 1"),
    ] {
      expect run_command("{command} db {rest}") == run_command("{command} shuffled {rest}")
    }
  })
}
