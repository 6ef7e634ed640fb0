// Values that mean no reading, and values below zero.
import server/scenarios { CommandResult, run_command }
import ../main {
  expect_error, expect_files_of_plain_load, expect_output, files_of, header, in_january,
  with_empty_machine, with_january,
}

const broken_gauge = """
  station,week,value
  Ayr,2026-W01,-999
  Bude,2026-W01,0
  Ayr,2026-W02,-999
  Bude,2026-W02,1.5
  """

const driest = "ask db --top 1 --from 2026-W01 --to 2026-W02 --at-least 3/4 --names-only"

// Ways to write a value or a mark. `number` is how it's printed, if it's a valid value.
table Spelling     | text: Str | number: Str? {
  empty            | ""        | none
  zero             | "0"       | "0"
  minus_zero       | "-0.0"    | "0"
  small            | "2.5"     | "2.5"
  small_padded     | " 2.50 "  | "2.5"
  large            | "9999"    | "9999"
  barely_negative  | "-1e-6"   | "-0.000001"
  negative         | "-999"    | "-999"
  negative_padded  | " -999.0" | "-999"
  word             | "NA"      | none
  word_padded      | "NA "     | none
  word_in_lower    | "na"      | none
  too_large        | "1e30"    | none
  too_large_padded | "1.0e30"  | none
}

fn Spelling.matches(self, mark: Spelling) -> Bool {
  if mark.number is none { @text.trim() == mark.text.trim() } else { @number == mark.number }
}

type Named = Spelling where it is not :empty
type Values = List<Spelling> where it.size <= 4

test "a broken gauge isn't listed as the driest station" with scenarios {
  with_empty_machine(() => {
    expect_output("init db", "")
    message = "line 2: \"-999\" is below zero; use --missing if it marks a week with no reading, "
      + "or --allow-negative if it's a reading"
    expect_error("load db", 1, message, broken_gauge)
    expect_output(driest, "station\n")
    expect_output("load db --missing -999", "", input: broken_gauge)
    expect_output(driest, "station\nBude\n")
  })
}

test "options hold for one load, and loading again with --missing mends a store" with scenarios {
  with_empty_machine(() => {
    expect_output("init db", "")
    expect_output("load db --allow-negative", "", input: broken_gauge)
    expect run_command("load db", input: broken_gauge).exit_code == 1
    expect_output("load db", "", input: header + "Cork,2026-W01,3")
    expect_output(driest, "station\nAyr\n")
    expect_output("load db --missing -999", "", input: broken_gauge)
    expect run_command("load db", input: broken_gauge).exit_code == 1
    expect_output(driest, "station\nBude\n")
  })
}

test "the marks of every --missing count" with scenarios {
  with_january(() => {
    rows = "Ayr,2026-W01,9999\nBude,2026-W01,--\nCork,2026-W01,NA\n"
    expect_output("load db --missing 9999 --missing=--,NA", "", input: header + rows)
    expect_output("rank db 2026-W01", "rank,station,value\n1,Deal,12\n")
  })
}

test "an empty mark is a bad command line" with scenarios {
  with_january(() => {
    refusal = run_command("load db late.csv --missing {each("''", "NA,", "'-999, ,NA'")}")
    expect refusal.exit_code == 2 and refusal.stderr.contains("marks that aren't empty")
  })
}

test "a value is a reading, is just like an empty one, or refuses the load" (
  values: Values,
  named: List<Named>,
  allows_negative: Bool,
) with scenarios {
  set_time_limit(120s)
  var command = "load db"
  if not named.is_empty() {
    command.add(" --missing '{named.map(mark => mark.text).join(",")}'")
  }

  if allows_negative { command.add(" --allow-negative") }

  // Ayr and Bude have a reading already. `plain` has an empty value in place of each mark.
  var input = copy header, plain = copy header, readings = List<Text>(), bad_line: Int? = none
  for at, value in values {
    station = ["Ayr", "Elgin", "Bude", "Fife"][at]
    input.add("{station},2026-W01,{value.text}\n")
    if value is :empty or named.any(mark => value.matches(mark)) {
      plain.add("{station},2026-W01,\n")
    } else if value.number is some(number) and (allows_negative or not number.starts_with("-")) {
      plain.add("{station},2026-W01,{number}\n")
      readings.push(",{station},{number}\n")
    } else {
      bad_line = bad_line else at + 2
    }
  }

  with_january(() => {
    before = files_of("db")
    found = run_command(command, input: input)
    if bad_line is some(line) {
      expect found.exit_code == 1 and found.stderr.starts_with("neartop: line {line}: ")
      expect files_of("db") == before
    } else {
      expect found == CommandResult {}
      ranks = run_command("rank db 2026-W01").stdout
      expect readings.all(reading => ranks.contains(reading))
      expect_files_of_plain_load(plain, if allows_negative { "--allow-negative" } else { "" })
    }
  })
}

test "a series of loads with marks, negative readings and repeated rows" with scenarios {
  ever_driest = "ask db --top 1 {in_january} --at-least 1"
  with_empty_machine(() => {
    expect_output("init db --cutoffs 1,3", "")
    refusal = run_command("load db", input: broken_gauge)
    expect refusal.exit_code == 1 and refusal.stderr.contains("--missing")

    marked = """
      Ayr,2026-W01,-999
      Bude,2026-W01,0
      Cork,2026-W01,4.5
      Ayr,2026-W02,-999.0
      Bude,2026-W02,1.5
      Cork,2026-W02,3
      Ayr,2026-W03,NA
      Bude,2026-W03,6
      Cork,2026-W03,2
      Ayr,2026-W04,7
      Bude,2026-W04,-0
      Cork,2026-W04,2.5
      """

    expect_output("load db --missing -999,NA", "", input: header + marked)
    twice = "Cork,2026-W02,0\nAyr,2026-W01,40\nBude,2026-W01,2\nAyr,2026-W01,0\n"
    expect_error("load db", 1, "the rows for \"Ayr\" in 2026-W01 disagree", header + twice)
    expect_output(
      ever_driest,
      "station,count,weeks\nBude,3,2026-W01..2026-W02 2026-W04\nCork,1,2026-W03\n",
    )

    agreeing = "Bude,2026-W01,-999\nAyr,2026-W02,-2.5\nBude,2026-W01,\nAyr,2026-W02,-2.50\n"
    expect_output("load db --allow-negative --missing -999", "", input: header + agreeing)
    expect_error(
      "load db --missing NA",
      1,
      "the rows for \"Cork\" in 2026-W03 disagree",
      header + "Cork,2026-W03,2\nCork,2026-W03,NA\n",
    )
    expect_output(
      ever_driest,
      "station,count,weeks\nAyr,1,2026-W02\nBude,1,2026-W04\nCork,2,2026-W01 2026-W03\n",
    )
  })
}
