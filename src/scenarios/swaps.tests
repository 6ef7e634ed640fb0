// Another store takes the name of the one that a command is using.
import file_details
import io
import server/scenarios { CommandResult, main_host, run_command, start_command }
import ../main {
  Change, answers_after, answers_of, expect_output, files_of, header, last_operation,
  run_interrupted, with_january, with_store_for,
}

// Makes a store that's unlike January's.
fn make_new_store() {
  expect_output("init new", "")
  expect_output("load new", "", input: header + "Ayr,2026-W01,1")
}

// Ways to put the store new in the place of db. Unless it's removed, that's then called old.
type Swap = moved | relinked | removed

fn Swap.prepare(self) {
  make_new_store()
  if self is not :relinked { return }
  main_host().run_function(() => {
    io.rename("db", "old")
    file_details.make_symlink("old", "db")
  })
}

fn Swap.make(self) {
  main_host().run_function(() => {
    match self {
      :moved => io.rename("db", "old")
      :relinked => io.remove("db")
      :removed => io.remove_tree("db")
    }

    if self is :relinked { file_details.make_symlink("new", "db") } else { io.rename("new", "db") }
  })
}

test "a load that's still reading its rows stays with the store that it began in" with scenarios {
  with_january(() => {
    make_new_store()
    process = start_command("load db")
    process.type_text(header)
    scenarios.wait(1s)
    Swap.moved.make()
    process.type_text("Bude,2026-W05,2\n")
    process.close_input()
    expect process.wait_for_exit(1m) == 0
    expect_output("rank db 2026-W05", "rank,station,value\n")
    expect_output("rank old 2026-W05", "rank,station,value\n1,Bude,2\n")
  })
}

// A command has begun once it has made its first file operation.
test "wherever a store is swapped in, a change leaves it alone and stays with its own"
    with scenarios {
  set_time_limit(120s)
  (change, swap, at) = (each(Change.all), each(Swap.all), each(2..=last_operation))
  changed = answers_after(change)
  with_store_for(change, () => {
    swap.prepare()
    other = files_of("new")
    found = run_interrupted(change.command, at, () => swap.make()) else return
    expect files_of("db") == other
    if swap is :removed {
      expect found.exit_code is 0 | 3  // It may have been kept before its store was removed.
    } else {
      expect found == CommandResult {} and answers_of("old") == changed
    }
  })
}

test "a load fails if a store is swapped in and its own is removed" with scenarios {
  with_january(() => {
    make_new_store()
    found = run_interrupted("load db late.csv", 5, () => Swap.removed.make())
    expect found?.exit_code == 3
  })
}

test "wherever a store is swapped in, a question is answered from its own" with scenarios {
  set_time_limit(120s)
  (swap, at) = (each(Swap.moved, Swap.relinked), each(2..=last_operation))
  with_january(() => {
    swap.prepare()
    right = run_command("rank db 2026-W01")
    found = run_interrupted("rank db 2026-W01", at, () => swap.make()) else return
    expect found == right
  })
}
