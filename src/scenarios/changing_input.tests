// A load's file is written, replaced or linked while it's being read.
import file_details
import io
import server/scenarios { CommandResult, main_host, run_command, write_file }
import ../main {
  expect_output, files_of, header, last_operation, plain_copy, run_interrupted, with_january,
}

const input_changed = "neartop: \"in.csv\": the file changed while it was being read\n"

// Its notes are so long that it takes several reads. Each station has the same value.
fn long_file(value: Str) -> Text {
  rows = List.filled_by(8, at => "S{at},2026-W02,{value},{"x".repeat(2000)}\n")
  "station,week,value,note\n{rows.join("")}"
}

// Writes over the file itself, as `cp` does, a moment after it was last written.
fn overwrite(path: Path, contents: Str) {
  scenarios.wait(1s)
  main_host().run_function(() => {
    file = io.open_to_write(path)
    file.resize(contents.size)
    file.write_at(0, contents)
  })
}

test "a last value that's finished while its file is read isn't stored in part" with scenarios {
  rows = header + List.filled_by(2000, at => "S{at},2026-W05,125\n").join("")
  with_january(() => {
    write_file("in.csv", "{rows}Ayr,2026-W05,1")
    found =
      run_interrupted("load db in.csv", 10, () => overwrite("in.csv", "{rows}Ayr,2026-W05,199\n"))
    expect found == CommandResult { exit_code: 3, stderr: input_changed }
    expect_output("rank db 2026-W05", "rank,station,value\n")
  })
}

test "wherever its file is rewritten, a load takes just one version or changes nothing"
    with scenarios {
  set_time_limit(120s)
  first = long_file("125")
  second = each(
    long_file("126"),
    long_file("1255"),
    long_file("1"),
    long_file("T"),
    first + "Ayr,2026-W02,7,\n",
    first.replace("x", ","),
    "",
  )

  (options, at) = (each("", "--skip-bad"), each(1..=last_operation))
  with_january(() => {
    undisturbed = [("first", first), ("second", second)].map(((store, version)) => {
      plain_copy("db", "./{store}")
      (run_command("load {store} {options}", input: version), files_of(store))
    })

    failed = (CommandResult { exit_code: 3, stderr: input_changed }, files_of("db"))
    write_file("in.csv", first)
    found =
      run_interrupted("load db in.csv {options}", at, () => overwrite("in.csv", second)) else return
    expect (undisturbed + [failed]).has((found, files_of("db")))
  })
}

test "a file that's only replaced or linked while it's read still loads" with scenarios {
  set_time_limit(120s)
  (is_replaced, at) = (each(false, true), each(1..=last_operation))
  with_january(() => {
    write_file("in.csv", long_file("125"))
    write_file("mended.csv", long_file("1255"))
    found = run_interrupted("load db in.csv", at, () => {
      scenarios.wait(1s)
      main_host().run_function(() => {
        file_details.make_hard_link("in.csv", "backup.csv")
        if is_replaced { io.rename("mended.csv", "in.csv") }
      })
    }) else return

    ranks = run_command("rank db 2026-W02").stdout
    expect found == CommandResult {} and (ranks.count(",125\n") == 8 or ranks.count(",1255\n") == 8)
  })
}
