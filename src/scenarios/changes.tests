// A change is kept whole or not at all, through faults and beside other commands.
import server/scenarios { check_all_or_nothing, check_concurrent, read_file_bytes, write_file }
import ../main {
  Change, expect_output, files_of, header, in_january, reads, with_january, with_store_for,
}

test "the changes in these tests try both ways of committing" with scenarios {
  change = each(Change.all)
  with_store_for(change, () => {
    expect_output(change.command, "")
    expect (read_file_bytes("db/blocks.0") is none) == (change.moves_blocks or change.has_backup)
  })
}

test "whatever fails, a change is kept whole or not at all" with scenarios {
  set_time_limit(120s)
  change = each(Change.all)
  with_store_for(change, () => check_all_or_nothing(change.command, reads: reads))
}

test "whatever fails, init can be finished" with scenarios {
  with_january(() => check_all_or_nothing("init new", reads: ["rank new 2026-W01"]))
}

test "two commands at once act as if one ran after the other" with scenarios {
  first = each("load db other.csv", "ask db --top 2 {in_january} --at-least 1")
  change = each(Change.all)
  with_store_for(change, () => check_concurrent(first, change.command, reads: reads))
}

test "a store that's being made doesn't look damaged" with scenarios {
  (first, second) = each(("check new", "init new"), ("init new", "check new"))
  with_january(() => check_concurrent(first, second, reads: ["check new"]))
}

test "a load that skips is kept whole or not at all, through faults or beside another"
    with scenarios {
  set_time_limit(120s)
  command = "load db slip.csv --skip-bad"
  rival = each(none, some("load db other.csv"))
  with_january(() => match rival {
    none => check_all_or_nothing(command, reads: reads)
    some(other) => check_concurrent(command, other, reads: reads)
  })
}

test "a load of just a header frees the space that a failed change left" with scenarios {
  with_january(() => {
    before = files_of("db")
    write_file("db/blocks.0", concat([read_file_bytes("db/blocks.0") else [], "left behind"]))
    write_file("db/blocks.1", "left behind")
    expect_output("load db", "", input: header)
    expect files_of("db") == before
  })
}

test "a load leaves a dated copy of the blocks alone" with scenarios {
  with_january(() => {
    blocks = read_file_bytes("db/blocks.0") else panic("the blocks haven't moved yet")
    write_file("db/blocks.20270109", blocks)
    expect_output("load db late.csv", "")
    expect read_file_bytes("db/blocks.20270109") == blocks
  })
}
