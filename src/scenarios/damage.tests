// What the commands do with a store whose files are damaged or lost.
import server/scenarios { read_file_bytes, remove_file, run_command, write_file }
import ../main { expect_error, expect_output, in_january, with_january }

test "a damaged store gives an error" with scenarios {
  with_january(() => {
    blocks = read_file_bytes("db/blocks.0") else panic("the blocks haven't moved yet")
    write_file("db/blocks.0", blocks.replace("Cork", "York"))
    message = "the store is damaged, in the station names"
    expect_error("check db", 3, message)
    expect_error("ask db --top 2 {in_january} --at-least 3", 3, message)
  })
}

test "a store that has lost its manifest is damaged, and not missing" with scenarios {
  with_january(() => {
    remove_file("db/manifest")
    expect_error("check db", 3, "the store is damaged, in the manifest")
  })
}

test "every command reports a lost or emptied file, and leaves the other alone" with scenarios {
  (lost, other) = each(("db/manifest", "db/blocks.0"), ("db/blocks.0", "db/manifest"))
  command = each(
    "init db",
    "load db late.csv",
    "ask db --top 2 {in_january} --at-least 1",
    "rank db 2026-W01",
    "stretches db Ayr",
    "reindex db 2",
    "check db",
  )

  is_emptied = each(false, true)
  with_january(() => {
    kept = read_file_bytes(other)
    if is_emptied { write_file(lost, "") } else { remove_file(lost) }
    found = run_command(command)
    expect found.exit_code == 3 and found.stdout.is_empty()
    expect read_file_bytes(other) == kept
  })
}

test "damage anywhere gives an error or the right answer, and reindex mends a page" with scenarios {
  set_time_limit(120s)
  with_january(() => {
    command = "ask db --top 2 {in_january} --at-least 1"
    right = run_command(command)
    manifest = read_file_bytes("db/manifest") else panic("the store was made")
    blocks = read_file_bytes("db/blocks.0") else panic("the blocks haven't moved yet")
    var refused = Set<Text>()
    for at in 0..blocks.size {
      var damaged = copy blocks
      damaged[at] ^= 1
      write_file("db/manifest", manifest)
      write_file("db/blocks.0", damaged)

      // check reads every block, so it says which one this byte is in.
      checked = run_command("check db")
      expect checked.exit_code == 3
      found = run_command(command)
      if found != right {
        expect found == checked
        refused.add(found.stderr.trim().trim_prefix("neartop: the store is damaged, in "))
      }

      if checked.stderr.contains("a page of stretches") {
        expect_output("reindex db 1,3", "")
        expect run_command(command) == right
      }
    }

    kinds: List<Text> = [
      "the settings",
      "the station names",
      "the readings of 2026-W02",
      "a page of stretches",
    ]
    expect refused.has_all(Set.of(kinds))
  })
}

test "reindex mends a page that was cut off the end of the file" with scenarios {
  with_january(() => {
    sound = run_command("check db")
    blocks = read_file_bytes("db/blocks.0") else panic("the blocks haven't moved yet")
    write_file("db/blocks.0", blocks[..blocks.size - 1])
    expect_error("check db", 3, "the store is damaged, in a page of stretches")
    expect_error("load db late.csv", 3, "the store is damaged, in the end of the blocks")
    expect_output("reindex db 1,3", "")
    expect run_command("check db") == sound
  })
}
