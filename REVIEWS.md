# Reviews

## 2027-01-09, at 2e86bf6

Two bugs, both of which lose data. Each needs something unusual to be done to the store's folder.
I saw no wrong answer and no panic.

### Bugs

**1. If a store is replaced during a change, the change destroys the new store, and exits with 0.**
A user could do this when swapping in a rebuilt store or a backup while a scheduled job is running.

    awk 'BEGIN { print "station,week,value"; for (y = 1976; y < 2026; y++) for (w = 1; w < 53; w++)
      for (s = 0; s < 4000; s++) printf "S%d,%d-W%02d,%d\n", s, y, w, (s * w + y) % 997 }' > big.csv
    ./neartop init rain; for i in 1 2 3; do ./neartop load rain big.csv; done
    ./neartop init new; printf 'station,week,value\nAyr,2026-W01,1\n' | ./neartop load new
    ./neartop reindex rain 5,20 & sleep 0.1; mv rain rain.old; mv new rain; wait $!
    ./neartop rank rain 2026-W01

- Right: `rank` prints `1,Ayr,1`, since that load was kept (rule 7). The `reindex` either finishes
  in the store that it began in, now rain.old, or fails and changes nothing.
- Seen, in 3 runs of 3: `reindex` exits with 0 and says nothing. The new store's `blocks.0`, with all
  its readings, has been deleted, and its manifest overwritten. `rank` exits with 3, "the store is
  damaged, in the file of blocks", and another `reindex` can't mend it. rain.old has its old cutoffs.
- A `load` that has begun to write also exits with 0 and leaves the new store damaged. Its rows can
  be read from neither store.

**2. A change to a hard-linked copy of a store destroys the original, and exits with 0.**
`cp -al` makes such a copy, as do tools that merge duplicate files.

    ./neartop init rain; printf 'station,week,value\nAyr,2026-W01,1\n' | ./neartop load rain
    cp -al rain trial
    printf 'station,week,value\nBude,2026-W02,2\n' | ./neartop load rain
    echo station,week,value | ./neartop load trial
    ./neartop rank rain 2026-W01

- Right: `rank` prints `1,Ayr,1`, and Bude's reading is still in rain, since both loads were kept
  (rule 7). The load into trial either leaves rain alone or is refused. It has no rows at all, and
  neither README.md nor NOTES.md warns against such a copy.
- Seen: every load exits with 0. Then `rank` exits with 3, "the store is damaged, in the station
  names", and so does `reindex`, with "the end of the blocks". Bude's reading is in neither store.

### For the owner to decide
I saw each of these. They're documented or defensible, but could hurt.
- **Two ditto marks hide a row.** With a `note` column, the lines `Bude,2026-W01,2,"` and
  `Cork,2026-W01,0,"` are valid CSV for one row with a two-line note. Cork isn't loaded, nor is any
  row between them, and `--skip-bad` says `skipped 0`. Should a cell with a line break get a warning?
- **A file that was cut short loads**, with `skipped 0`. `Ayr,2026-W01,125` cut to `1` made Ayr the
  driest, and cut after the comma it withdrew the stored reading. You've accepted this, before
  `--skip-bad` began to report that no row was bad.
- **Rows that disagree are all skipped**, where the ticket would load the first. That's still the
  open question in NOTES.md.
- **A mark that isn't named is a reading.** 9999 loads, and under `--allow-negative` so does -999,
  which then ranks first.
- **Names that look alike are separate stations**, and each takes a rank: `Bude`, `BUDE`, and `Bude`
  with a no-break space after it or a byte-order mark before it.
- **A line of just spaces isn't blank.** It refuses the whole load, even with `--skip-bad`.
- **A repeated option silently replaces the first**, except for `--missing`. So
  `--season W01 --season W05` answers for W05 alone.

### What I tried, and found right
- 2,000 random loads with `--skip-bad`, some reindexes and 16,000 questions of all three forms,
  against a model of my own. They had many ties, both orders, withdrawals, odd names, W53 and both
  ends of the calendar. Every answer, skipped line number and count matched.
- Odd files: CR and CR LF, byte-order marks, a repeated header, cells of several lines, broken quotes,
  bad UTF-8, control characters, and values and weeks at their limits.
- Closed, full and read-only standard streams, odd paths, a store reached through a symbolic link,
  one store inside another, and a store's ranking piped back into it.
- A load and a reindex at once, killed at a random time, 300 times over, beside 3,500 questions.
  Then 200 flipped bits and files cut short. Each gave a right answer or, if damaged, an error.
- 25 million readings, a million stations, nearly every week of the calendar, 9,999 seasons and 100
  cutoffs. No command took more than 8 s.

## 2027-01-09, at c34e79b

A second look at the same code, where the review above didn't go. Its two bugs are still unfixed.
I found one more, which needs the input file to change at the wrong moment. I saw no panic.

### Bug

**3. If a CSV file is overwritten while it's being loaded, the load can store a reading that was
never in it, and exit with 0.** Here a user pauses a load, as with Ctrl-Z, mends one row, and goes on.

    awk 'BEGIN { print "station,week,value\nAyr,1975-W01,99.9"; for (y = 1976; y < 2026; y++)
      for (w = 1; w < 53; w++) for (s = 0; s < 1000; s++)
        printf "Station-%07d,%d-W%02d,125.50\n", s, y, w }' > in.csv
    sed '2s/99.9/199.9/' in.csv > mended.csv
    ./neartop init rain
    ./neartop load rain in.csv --skip-bad & sleep 0.1
    kill -STOP $!; cp mended.csv in.csv; kill -CONT $!; wait $!
    ./neartop ask rain --top 1 --from 1976-W01 --to 2025-W52 --at-least 2600 --names-only | grep -c Station

- Right: 1000, since in both versions of the file all the stations tie at 125.50 in all 2,600 weeks.
  Or else the load fails and changes nothing, as it does if it finds that the file has become shorter.
- Seen, in 5 runs of 5: the load exits with 0 and says `skipped 0 of 2600001 rows`, and 999 stations
  are listed.
- It needs no pause if the writer doesn't empty the file first. With
  `dd if=mended.csv of=in.csv bs=1M conv=notrunc` in place of the `kill`s and the `cp`, it also went
  wrong in 5 runs of 5. In one, Station-0000446 had **1225.5** in 1995-W29, and `check` passed.
- It needs no `--skip-bad`. With rows of uneven length, 22 of 40 plain loads were kept, 11 of them with
  a station that was in neither version. The other 18 were refused.
- If the two versions have the same layout, the early rows come from one and the late rows from the
  other, with exit 0.
- A `cp` with no pause was refused in all 45 tries, and a `mv` onto the file was harmless.

### For the owner to decide
I saw each of these too.
- **Two files joined by `cat` can load the wrong column under `--skip-bad`.** The second header is
  skipped as one bad row (`"week" isn't an ISO week`), and its rows are read by the first header. After
  `station,week,value,tmax`, a file of `station,week,tmax,value` had its temperature stored as rain,
  with exit 0. A plain load refuses it. Should a second header count as trouble with the file's form?
- **One damaged week can't be mended by loading it again.** After one flipped bit in a week's
  readings, loading the original file and `reindex` both exit with 3. NOTES.md says that it takes a
  copy or a new store. Meanwhile, loads of other weeks exit with 0, so the damage can go unnoticed
  until the good copies are gone. `reindex` also exits with 0 if the station names are damaged.
- **A file that's still being written is read only as far as it went at the start.** A half-written
  last row, `Ayr,2025-W52,1`, made Ayr the driest, though it had become `125` while the load ran. It's
  the accepted limit on files that are cut short, but here the file looks whole afterwards.
- **A CSV file can't be loaded through a symbolic link that leads out of the store's folder.** With
  `rain/latest.csv` linked to a file elsewhere, `load rain rain/latest.csv` exits with 3, and tells
  the user to edit package.stet. A store whose `blocks.0` is linked to another disk is refused too.
- **`--at-least 75`, with the `%` forgotten, gives an empty answer** and no warning, if the period has
  fewer than 75 weeks. That's as NOTES.md says.
- **Hundreds of cutoffs are costly.** On 5 million readings, `reindex` took 4 s and 200 MB of disk for
  the cutoffs 1 to 100, but 139 s and 2.5 GB for 1 to 500. SPEC.md asks only for several.

### What I tried, and found right
- 4,140 runs of the built program, each with an error or a kill injected at one of its calls on files,
  through `init`, `load`, `reindex`, `ask` and `check`, with and without a move of the blocks. No change
  was kept in part, no exit 0 lost anything, and running the command again always finished the job.
  If the last sync fails, the exit is 3 although the change is there.
- Fifty years of weekly use: 2,600 loads with late and withdrawn readings, and stations that open and
  close. All 520 questions matched a model of my own, and no load took more than 21 ms. Then 90 copies
  of the store, made while small loads ran, all passed `check`.
- Signals in mid-row, a connection or terminal that's lost in mid-row, named and non-blocking pipes,
  standard input that's already partly read, and readers or a lock that stall for 12 s.
- A quote left open near the top of 5 million rows, a header of 400,000 columns, a value of 1 MB,
  numbers such as `1e3` and `.5`, mistyped options, and file names that aren't UTF-8.
- A million readings in one week, in six patterns that are hard to sort. Each took under 5 s to load,
  rank and ask about.
