# Reviews

## 2027-01-09, at 2e86bf6

Two bugs, both of which lose data. Each needs something unusual to be done to the store's folder.
I saw no wrong answer and no panic.

### Bugs

**1. If a store is replaced during a change, the change destroys the new store, and exits with 0.**
A user could do this when swapping in a rebuilt store or a backup while a scheduled job is running.

    awk 'BEGIN { print "station,week,value"; for (y = 1976; y < 2026; y++) for (w = 1; w < 53; w++)
      for (s = 0; s < 4000; s++) printf "S%d,%d-W%02d,%d\n", s, y, w, (s * w + y) % 997 }' > big.csv
    ./neartop init rain; for i in 1 2 3; do ./neartop load rain big.csv; done
    ./neartop init new; printf 'station,week,value\nAyr,2026-W01,1\n' | ./neartop load new
    ./neartop reindex rain 5,20 & sleep 0.1; mv rain rain.old; mv new rain; wait $!
    ./neartop rank rain 2026-W01

- Right: `rank` prints `1,Ayr,1`, since that load was kept (rule 7). The `reindex` either finishes
  in the store that it began in, now rain.old, or fails and changes nothing.
- Seen, in 3 runs of 3: `reindex` exits with 0 and says nothing. The new store's `blocks.0`, with all
  its readings, has been deleted, and its manifest overwritten. `rank` exits with 3, "the store is
  damaged, in the file of blocks", and another `reindex` can't mend it. rain.old has its old cutoffs.
- A `load` that has begun to write also exits with 0 and leaves the new store damaged. Its rows can
  be read from neither store.

**2. A change to a hard-linked copy of a store destroys the original, and exits with 0.**
`cp -al` makes such a copy, as do tools that merge duplicate files.

    ./neartop init rain; printf 'station,week,value\nAyr,2026-W01,1\n' | ./neartop load rain
    cp -al rain trial
    printf 'station,week,value\nBude,2026-W02,2\n' | ./neartop load rain
    echo station,week,value | ./neartop load trial
    ./neartop rank rain 2026-W01

- Right: `rank` prints `1,Ayr,1`, and Bude's reading is still in rain, since both loads were kept
  (rule 7). The load into trial either leaves rain alone or is refused. It has no rows at all, and
  neither README.md nor NOTES.md warns against such a copy.
- Seen: every load exits with 0. Then `rank` exits with 3, "the store is damaged, in the station
  names", and so does `reindex`, with "the end of the blocks". Bude's reading is in neither store.

### For the owner to decide
I saw each of these. They're documented or defensible, but could hurt.
- **Two ditto marks hide a row.** With a `note` column, the lines `Bude,2026-W01,2,"` and
  `Cork,2026-W01,0,"` are valid CSV for one row with a two-line note. Cork isn't loaded, nor is any
  row between them, and `--skip-bad` says `skipped 0`. Should a cell with a line break get a warning?
- **A file that was cut short loads**, with `skipped 0`. `Ayr,2026-W01,125` cut to `1` made Ayr the
  driest, and cut after the comma it withdrew the stored reading. You've accepted this, before
  `--skip-bad` began to report that no row was bad.
- **Rows that disagree are all skipped**, where the ticket would load the first. That's still the
  open question in NOTES.md.
- **A mark that isn't named is a reading.** 9999 loads, and under `--allow-negative` so does -999,
  which then ranks first.
- **Names that look alike are separate stations**, and each takes a rank: `Bude`, `BUDE`, and `Bude`
  with a no-break space after it or a byte-order mark before it.
- **A line of just spaces isn't blank.** It refuses the whole load, even with `--skip-bad`.
- **A repeated option silently replaces the first**, except for `--missing`. So
  `--season W01 --season W05` answers for W05 alone.

### What I tried, and found right
- 2,000 random loads with `--skip-bad`, some reindexes and 16,000 questions of all three forms,
  against a model of my own. They had many ties, both orders, withdrawals, odd names, W53 and both
  ends of the calendar. Every answer, skipped line number and count matched.
- Odd files: CR and CR LF, byte-order marks, a repeated header, cells of several lines, broken quotes,
  bad UTF-8, control characters, and values and weeks at their limits.
- Closed, full and read-only standard streams, odd paths, a store reached through a symbolic link,
  one store inside another, and a store's ranking piped back into it.
- A load and a reindex at once, killed at a random time, 300 times over, beside 3,500 questions.
  Then 200 flipped bits and files cut short. Each gave a right answer or, if damaged, an error.
- 25 million readings, a million stations, nearly every week of the calendar, 9,999 seasons and 100
  cutoffs. No command took more than 8 s.
