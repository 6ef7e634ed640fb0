// Each command, in its everyday use.
import server/scenarios { run_command, start_command, write_file }
import ../calendar
import ../main { expect_error, expect_output, header, in_january, with_empty_machine, with_january }

test "a store is made once, before it's used" with scenarios {
  with_january(() => {
    expect_error("init db", 1, "that folder has a store already")
    expect_error("rank none 2026-W01", 1, "that folder has no store; make one with init")
    expect_error("load none late.csv", 1, "that folder has no store; make one with init")
    expect_error("load db none.csv", 3, "\"none.csv\": no such file or folder")
  })
}

test "tied stations share a rank" with scenarios {
  with_january(() => {
    expect_output(
      "rank db 2026-W01",
      "rank,station,value\n1,Ayr,0\n1,Bude,0\n3,Cork,4.5\n4,Deal,12\n",
    )
    expect_output("rank db 2026-W05", "rank,station,value\n")
  })
}

test "a store can put the highest values first" with scenarios {
  with_january(() => {
    expect_output("init wet --leaders highest", "")
    expect_output("load wet january.csv", "")
    expect_output(
      "rank wet 2026-W01",
      "rank,station,value\n1,Deal,12\n2,Cork,4.5\n3,Ayr,0\n3,Bude,0\n",
    )
  })
}

test "a later load adds, replaces and withdraws readings" with scenarios {
  with_january(() => {
    rows = "\"Elgin,\nEast\",2026-W04,9\nDeal,2026-W04,0.5\nAyr,2026-W04,"
    expect_output("load db", "", input: header + rows)
    expect_output(
      "rank db 2026-W04",
      "rank,station,value\n1,Deal,0.5\n2,Cork,2\n3,\"Elgin,\nEast\",9\n",
    )
  })
}

test "a late reading repairs the stretches, of other stations too" with scenarios {
  with_january(() => {
    reported = "3,2026-W01..2026-W04\nany,2026-W01..2026-W04\n"
    expect_output("stretches db Ayr", "cutoff,stretches\n1,2026-W01..2026-W02 2026-W04\n{reported}")
    expect_output("load db", "", input: header + "Bude,2026-W03,6")
    expect_output("stretches db Ayr", "cutoff,stretches\n1,2026-W01..2026-W04\n{reported}")
    expect_output("load db", "", input: header + "Elgin,2026-W02,0")
    expect_output("stretches db Ayr", "cutoff,stretches\n1,2026-W01 2026-W03..2026-W04\n{reported}")
    expect_error("stretches db Fife", 1, "there's no station \"Fife\"")
  })
}

test "a stretch runs on across pages" with scenarios {
  rows = List.filled_by(200, week => "Elgin,{calendar.name(week)},1\n").join("")
  with_january(() => {
    expect_output("load db", "", input: header + rows)
    weeks = "0001-W01..0004-W44"
    expect_output("stretches db Elgin", "cutoff,stretches\n1,{weeks}\n3,{weeks}\nany,{weeks}\n")
  })
}

test "reindexing changes the work, and not the answer" with scenarios {
  with_january(() => {
    command = "ask db --top 2 {in_january} --at-least 3 --explain"
    before = run_command(command)
    expect_output("reindex db 2", "")
    after = run_command(command)
    expect after.stdout == before.stdout
    expect after.stderr.ends_with("weeks reranked: 0 to decide, 0 more to list\n")
    summary = "leaders: lowest\ncutoffs: 2,any\nstations: 4\nweeks with readings: 4\n"
    expect_output("check db", "{summary}the stretches match the readings\n")
  })
}

test "a reader that goes away ends the program with 141" with scenarios {
  with_january(() => {
    process = start_command("rank db 2026-W01")
    process.close_output()
    expect process.wait_for_exit(1m) == 141
  })
}

test "every command works on a store whose highest values lead" with scenarios {
  rows = """
    week,value,gauge,station
    2021-W02,8,a,Ayr
    2021-W02,9,b,"Bude, North"
    2021-W02,1,c,Cork
    2021-W02,2,d,ayr
    2020-W52,10,a,{" Ayr "}
    2020-W52,12,b,"Bude, North"
    2020-W52,4,c,Cork
    2020-W52,0,d,ayr
    2020-W53,7.50,a,Ayr
    2020-W53,7.5,b,"Bude, North"
    2020-W53,9.0,c,Cork
    2020-W53,0.25,d,ayr
    2021-W01,3,a,Ayr
    2021-W01,,b,"Bude, North"
    2021-W01,5,c,Cork
    2021-W01,6,d,ayr

    """

  with_empty_machine(() => {
    expect_output("init wet --leaders highest --cutoffs 3,1,3", "")
    write_file("wet.csv", rows)
    expect_output("load wet wet.csv", "")
    expect_output(
      "rank wet 2020-W53",
      "rank,station,value\n1,Cork,9\n2,Ayr,7.5\n2,\"Bude, North\",7.5\n4,ayr,0.25\n",
    )

    weeks = "2020-W52..2020-W53 2021-W02"
    expect_output(
      "stretches wet 'Bude, North'",
      "cutoff,stretches\n1,2020-W52 2021-W02\n3,{weeks}\nany,{weeks}\n",
    )

    command = "ask wet --top 2 --from 2020-W52 --to 2021-W02 --at-least 75% --explain"
    winners = "station,count,weeks\nAyr,3,{weeks}\n\"Bude, North\",3,{weeks}\n"
    before = run_command(command)
    expect before.exit_code == 0 and before.stdout == winners
    expect before.stderr.contains("stations: 0 accepted early, 1 rejected early, 3 undecided")

    expect_output("reindex wet 2", "")
    after = run_command(command)
    expect after.exit_code == 0 and after.stdout == winners
    expect after.stderr.contains("weeks reranked: 0 to decide, 0 more to list")

    summary = "leaders: highest\ncutoffs: 2,any\nstations: 4\nweeks with readings: 4\n"
    expect_output("check wet", "{summary}the stretches match the readings\n")
  })
}
