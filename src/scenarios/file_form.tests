// Faults in a file's header, cells or quotes, which refuse a load even with --skip-bad.
import server/scenarios { run_command, write_file }
import ../main {
  expect_error, expect_output, expect_skips, files_of, header, not_a_week, with_january,
}

const second_header =
  "a second header has station, week or value in another column; load each file alone"

const ditto = "a quote that looks like a ditto mark joins this row to the lines after it"

// Expects the load to be refused in one line, with and without --skip-bad.
fn expect_refusal(input: Str, message: Str) {
  before = files_of("db")
  write_file("input.csv", input)
  for command in ["load db", "load db --skip-bad", "load db input.csv --skip-bad"] {
    expect_error(command, 1, message, input)
    expect files_of("db") == before
  }
}

test "trouble with the file's form is never skipped, and gets no count" with scenarios {
  rows = "Ayr,2026-W05,1\nAyr,2026-W06,T\n"
  (start, end, message) = each<(Text, List<u8>, Text)>(
    ("", "".bytes, "no column \"station\""),
    ("station,week,amount\n", rows.bytes, "no column \"value\""),
    ("station,week,value,week\n", ",,,\n".bytes, "repeats the column"),
    ("{header}{rows}", "Bude,2026-W05\n".bytes, "cells"),
    ("{header}{rows}", ",2026-W05,1,5\n".bytes, "cells"),
    ("{header}{rows}", "\"Bude,2026-W05,1\n".bytes, "quote"),
    ("{header}{rows}", "Bu\"de,2026-W05,1\n".bytes, "quote"),
    ("{header}{rows}", [0xff, ',', ',', '\n'], "UTF-8"),
  )

  with_january(() => {
    before = files_of("db")
    write_file("broken.csv", concat([start, end]))
    found = run_command("load db broken.csv --skip-bad")
    expect found.exit_code == 1 and found.stdout.is_empty()
    expect found.stderr.lines().size == 1 and found.stderr.contains(message)
    expect files_of("db") == before
  })
}

test "a second header with other columns refuses the load" with scenarios {
  with_january(() => {
    first = "station,week,value,tmax\nDale,2026-W01,1,9\nEden,2026-W01,T,8\nFife,2026-W01,2,8\n"
    joined = "{first}station,week,tmax,value\nCork,2026-W01,3,80\n"
    before = files_of("db")
    expect_error("load db --skip-bad", 1, "line 5: {second_header}", joined)
    expect files_of("db") == before
    expect_refusal(
      "\u{feff}station,week,value\r\nDale,2026-W02,0\r\n\u{feff}value, week ,station\r\n80,2026-W02,0.5\r\n",
      "line 3: {second_header}",
    )
  })
}

test "a second header with the same columns is just a bad row" with scenarios {
  with_january(() => {
    first = "station,week,value,tmax\nAyr,2026-W05,5,9\nBude,2026-W05,7,8\n"
    joined = "{first}\u{feff}station,week,value,note\nCork,2026-W05,80,late\n"
    expect_error("load db", 1, "line 4: \"week\" {not_a_week}", joined)
    expect_skips("load db", joined, ["line 4: \"week\" {not_a_week}"], "skipped 1 of 4 rows")
    expect_output("rank db 2026-W05", "rank,station,value\n1,Ayr,5\n2,Bude,7\n3,Cork,80\n")
  })
}

test "ditto marks refuse the load, with the line of the first" with scenarios {
  (input, line) = each(
    (
      "station,week,value,note\nAyr,2026-W01,99,gauge checked\nBude,2026-W01,2,\"\n"
        + "Dale,2026-W01,1,late\nCork,2026-W01,0,\"\n",
      3,
    ),
    ("station,note,week,value\nEden,\",2026-W01,2\nCork,\",2026-W01,0\n", 2),
    // These would make a row that's bad, and one with too few cells.
    ("station,week,value\r\n\r\nBude,2026-W01,\"\r\nCork,2026-W01,\"", 3),
    ("station,week,value\nAyr,2026-W01,1\nBude,\",2\nCork,2026-W01,\"\n", 3),
  )

  with_january(() => expect_refusal(input, "line {line}: {ditto}"))
}

test "other notes with quotes or several lines aren't ditto marks" with scenarios {
  with_january(() => {
    input = "station,week,value,note\nAyr,2026-W05,9,\"gauge moved,\nread on Friday\"\n"
      + "Bude,2026-W05,1,\", or so\"\nCork,2026-W05,2,\"\"\"\"\n"

    expect_output("load db", "", input)
    expect_output("rank db 2026-W05", "rank,station,value\n1,Bude,1\n2,Cork,2\n3,Ayr,9\n")
  })
}
