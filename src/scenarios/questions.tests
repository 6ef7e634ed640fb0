// What ask answers and refuses, for a period and for seasons.
import server/scenarios { CommandResult, run_command }
import ../main { expect_output, header, in_january, with_empty_machine, with_january }

// Three winters of four stations. The second has a W53, and two readings are missing.
const winters: List<(Text, List<Int?>)> = [
  ("2019-W02", [9, 8, 7, 0]),
  ("2019-W50", [9, 8, 7, 0]),
  ("2019-W51", [0, 1, 5, 9]),
  ("2019-W52", [0, 2, 2, 9]),
  ("2020-W01", [1, 6, 3, 9]),
  ("2020-W02", [none, 1, 4, 2]),
  ("2020-W03", [9, 0, 7, 1]),
  ("2020-W51", [0, 3, 1, 9]),
  ("2020-W52", [2, 5, 0, 9]),
  ("2020-W53", [7, 1, 0, 9]),
  ("2021-W01", [0, 0, 0, 9]),
  ("2021-W02", [8, 1, 6, 2]),
  ("2021-W51", [0, 4, 1, 9]),
  ("2021-W52", [1, none, 5, 2]),
  ("2022-W01", [0, 1, 3, 9]),
  ("2022-W02", [2, 7, 1, 9]),
]

fn with_winters(scene: fn()) {
  var input = copy header
  for (week, amounts) in winters {
    for at, station in ["Ayr", "Bude", "Cork", "Dale"] {
      if amounts[at] is some(amount) { input.add("{station},{week},{amount}\n") }
    }
  }

  with_empty_machine(() => {
    expect_output("init db --cutoffs 1,3", "")
    expect_output("load db", "", input: input)
    scene()
  })
}

const in_winter = "--season W51..W02 --years 2019..2021"

test "an answer lists each station's qualifying weeks" with scenarios {
  with_january(() => {
    command = "ask db --top 2 {in_january} --at-least 3/4"
    expect_output(
      command,
      "station,count,weeks\nAyr,4,2026-W01..2026-W04\nBude,3,2026-W01..2026-W03\n",
    )
    expect_output("load db late.csv", "")
    expect_output(command, "station,count,weeks\nAyr,3,2026-W01..2026-W02 2026-W04\n")
    expect_output("{command} --names-only", "station\nAyr\n")
  })
}

test "a week with no reading counts against a station, even if nobody reported" with scenarios {
  with_january(() => {
    expect_output(
      "ask db --top 99 {in_january} --at-least 100% --names-only",
      "station\nAyr\nCork\nDeal\n",
    )
    expect_output(
      "ask db --top 99 --from 2026-W01 --to 2026-W06 --at-least 3/4",
      "station,count,weeks\n",
    )
  })
}

test "an answer can say how it was found" with scenarios {
  with_january(() => {
    stderr = """
      weeks: 3 needed of 4
      cutoffs: 1 below, 3 above
      stations: 1 accepted early, 1 rejected early, 2 undecided
      weeks reranked: 2 to decide, 0 more to list

      """

    expect run_command("ask db --top 2 {in_january} --at-least 3 --names-only --explain")
      == CommandResult { stdout: "station\nAyr\nBude\n", stderr }
  })
}

test "the calendar's first and last weeks can be stored and asked about" with scenarios {
  with_january(() => {
    expect_output("load db", "", input: header + "Elgin,0001-W01,1\nElgin,9999-W52,1")
    expect_output("reindex db 1", "")
    found = run_command("ask db --top 2 --from 0001-W01 --to 9999-W52 --at-least 2")
    expect found.stdout.ends_with("Elgin,2,0001-W01 9999-W52\n")
  })
}

test "a question that makes no sense is refused" with scenarios {
  (options, message) = each(
    ("--top 0 {in_january} --at-least 3", "--top"),
    ("--top 2 {in_january} --at-least 0", "must be a share above zero"),
    ("--top 2 --from 2026-W04 --to 2026-W01 --at-least 3", "--from is after --to"),
    ("--top 2 --from 2025-W53 --to 2026-W01 --at-least 3", "must be an ISO week"),
  )

  with_january(() => {
    refusal = run_command("ask db {options}")
    expect refusal.exit_code == 2 and refusal.stderr.contains(message)
  })
}

test "the seasons together make up one contest" with scenarios {
  with_winters(() => {
    command = "ask db --top 2 {in_winter} --at-least 3/5"
    found = run_command("{command} --explain")
    expect found.exit_code == 0 and found.stderr.starts_with("weeks: 8 needed of 13\n")
    expect found.stdout == """
      station,count,weeks
      Ayr,10,2019-W51..2020-W01 2020-W51..2020-W52 2021-W01 2021-W51..2022-W02
      Cork,8,2019-W52..2020-W01 2020-W51..2021-W01 2021-W51 2022-W02

      """

    expect_output("{command} --names-only", "station\nAyr\nCork\n")
  })
}

test "W53 ends a season in any year, and a run goes on across seasons that touch" with scenarios {
  with_winters(() => {
    expect_output(
      "ask db --top 1 --season W52..W53 --years 2019..2021 --at-least 1/2",
      "station,count,weeks\nAyr,2,2019-W52 2021-W52\nCork,2,2020-W52..2020-W53\n",
    )

    stdout = """
      station,count,weeks
      Ayr,5,2020-W01 2020-W51 2021-W01 2021-W51..2021-W52
      Bude,4,2020-W02..2020-W03 2021-W01..2021-W02
      Cork,3,2020-W52..2021-W01

      """

    expect_output("ask db --top 1 --season W01..W53 --years 2020..2021 --at-least 3", stdout)
  })
}

test "year by year, a share is of each season's own weeks" with scenarios {
  with_winters(() => {
    stdout = """
      station,seasons_won,year,count,weeks
      Ayr,2,2019,3,2019-W51..2020-W01
      Ayr,2,2021,4,2021-W51..2022-W02
      Bude,1,2019,3,2019-W51..2019-W52 2020-W02
      Cork,1,2020,4,2020-W51..2021-W01

      """

    expect_output("ask db --top 2 {in_winter} --at-least 3/4 --in-years 1", stdout)
    expect_output(
      "ask db --top 2 {in_winter} --at-least 3/4 --in-years 4",
      "station,seasons_won,year,count,weeks\n",
    )
  })
}

test "a season with no readings is lost, and counts among the years" with scenarios {
  with_winters(() => {
    options = "--season W51..W02 --years 2019..2023 --at-least 1/2 --in-years 50%"
    found = run_command("ask db --top 2 {options} --names-only --explain")
    expect found.exit_code == 0 and found.stdout == "station\nAyr\nCork\n"

    // Rank 1 gives nobody more than two seasons, and rank 3 gives Dale none.
    expect found.stderr.lines().size == 4
    expect found.stderr.starts_with("""
      seasons: 3 needed of 5
      cutoffs: 1 below, 3 above
      stations: 0 accepted early, 1 rejected early, 3 undecided
      """)
  })
}

test "every year of the calendar can be asked about, and has four digits" with scenarios {
  with_january(() => {
    rows =
      "Elgin,0001-W01,1\nElgin,0001-W52,1\nElgin,0002-W01,1\nElgin,9999-W51,1\nElgin,9999-W52,1"
    expect_output("load db", "", input: header + rows)
    command = "ask db --top 2 --season W01..W53 --years 0001..9999 --at-least 1 --in-years 3"
    stdout = """
      station,seasons_won,year,count,weeks
      Elgin,3,0001,2,0001-W01 0001-W52
      Elgin,3,0002,1,0002-W01
      Elgin,3,9999,2,9999-W51..9999-W52

      """

    expect_output(command, stdout)
  })
}

test "a period or a season that makes no sense is refused, before the store is looked for"
    with scenarios {
  (options, message) = each(
    ("", "a period is needed"),
    ("--from 2020-W01", "--to is needed"),
    ("--to 2020-W01", "--from is needed"),
    ("--season W23", "--season needs --years"),
    ("--years 2020", "--years needs --season"),
    ("{in_winter} --from 2020-W01", "can't be mixed"),
    ("{in_winter} --to 2020-W01", "can't be mixed"),
    ("{in_january} --season W23", "can't be mixed"),
    ("{in_january} --years 2020", "can't be mixed"),
    ("{in_january} {in_winter}", "can't be mixed"),
    ("--season W00..W02 --years 2020", "from W01 to W53"),
    ("--season W23..W54 --years 2020", "from W01 to W53"),
    ("--season W53..W02 --years 2020", "can't start at W53"),
    ("--season W53 --years 2020", "can't start at W53"),
    ("--season W23 --years 0000..2020", "from 0001 to 9999"),
    ("--season W23 --years 2021..2020", "reverse order"),
    ("--season W52..W01 --years 9998..9999", "past 9999-W52"),
    ("{in_january} --in-years 1", "--in-years needs --season"),
    ("--years 2020 --in-years 1", "--in-years needs --season"),
    ("--in-years 1", "--in-years needs --season"),
    ("--from 2020-W02 --to 2020-W01 --in-years 1", "--in-years needs --season"),
    ("--season W23 --in-years 1", "--season needs --years"),
    ("{in_winter} {in_january} --in-years 1", "can't be mixed"),
    ("{in_winter} --in-years 0", "or a number of years"),
    ("{in_winter} --in-years 4/3", "or a number of years"),
  )

  with_empty_machine(() => {
    refusal = run_command("ask db --top 2 {options} --at-least 1")
    expect refusal.exit_code == 2 and refusal.stdout.is_empty()
    expect refusal.stderr.contains(message)
  })
}
