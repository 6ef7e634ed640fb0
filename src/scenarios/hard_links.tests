// A copy of a store that's made with hard links is a separate store.
import server/scenarios { CommandResult, run_command, write_file }
import ../main {
  Change, answers_after, answers_of, expect_output, files_of, header, last_operation, link_copy,
  plain_copy, run_interrupted, with_empty_machine, with_january, with_store_for,
}

table Chore  | verb: Str | rest: Str {
  load_late  | "load"    | "late.csv"
  load_other | "load"    | "other.csv"
  load_none  | "load"    | "header.csv"
  reindex    | "reindex" | "2"
  init_again | "init"    | ""
}

fn Chore.run(self, store: Str) -> CommandResult { run_command("{@verb} {store} {@rest}") }

// Each step is about one of the stores so far. It copies that store if it has no chore.
type Chores = List<(u8, Chore?)> where it.size <= 8

test "a change to a hard-linked copy leaves the original alone" with scenarios {
  with_empty_machine(() => {
    expect_output("init rain", "")
    expect_output("load rain", "", input: header + "Ayr,2026-W01,1")
    link_copy("rain", "trial")
    expect_output("load rain", "", input: header + "Bude,2026-W01,2")
    expect_output("load trial", "", input: header)
    expect_output("rank rain 2026-W01", "rank,station,value\n1,Ayr,1\n2,Bude,2\n")
    expect_output("rank trial 2026-W01", "rank,station,value\n1,Ayr,1\n")
  })
}

test "hard-linked copies act like ordinary ones, and never touch each other" (steps: Chores)
    with scenarios {
  set_time_limit(120s)
  with_january(() => {
    write_file("header.csv", header)
    plain_copy("db", "plain0")
    link_copy("db", "linked0")
    var count = 1
    for (pick, chore) in steps {
      chosen = Int(pick) % count
      before = List.filled_by(count, at => files_of("linked{at}"))
      if chore is some(it) {
        expect it.run("linked{chosen}") == it.run("plain{chosen}")
      } else {
        link_copy("./linked{chosen}", "./linked{count}")
        plain_copy("./plain{chosen}", "./plain{count}")
        count += 1
      }

      for at, files in before { expect at == chosen or files_of("linked{at}") == files }
    }

    for at in 0..count { expect answers_of("linked{at}") == answers_of("plain{at}") }
  })
}

test "a hard-linked copy can be made and changed at any point of a change" with scenarios {
  set_time_limit(120s)
  (change, at) = (each(Change.all), each(1..=last_operation))
  changed = answers_after(change)
  with_store_for(change, () => {
    found = run_interrupted(change.command, at, () => {
      link_copy("db", "linked")
      plain_copy("db", "plain")
      for store in ["linked", "plain"] { expect_output("load {store} other.csv", "") }
    }) else return

    expect found == CommandResult {} and answers_of("db") == changed
    expect answers_of("linked") == answers_of("plain")
  })
}
