# Notes

## Rules that must always hold
1. I get the same stations, with the same weeks, as if every week were ranked afresh, whichever
   cutoffs are stored. A station is accepted or rejected early only when no rerank could change that.
2. Stations with the same reading in a week share a rank, so they're in or out together.
3. A week with no reading never counts in a station's favor.
4. A station wins a season exactly when a plain question over that season's weeks would list it,
   and with the same weeks. A week outside the seasons never counts.
5. A week is reranked only if the answer needs it, so never outside the seasons, and at most once
   for a question.
6. After a late reading, the stretches are what they'd be had it come on time, for every station.
7. The order of a load's rows never changes whether it's accepted, or any answer afterwards.
8. A value that I named as missing leaves the store just as an empty value would.
9. With `--skip-bad`, the store ends up just as if the skipped rows hadn't been in the file, and no
   row is skipped without my being told.
10. A load is kept whole or not at all, through a crash or beside another run, and a refused one
    changes nothing.
11. A load that's kept has read just one version of its file, within README.md's limit.
12. A damaged file gives an error and never a wrong answer.
13. A change to one store never alters what another store answers.

## Other rules

### Questions
- Weeks run from 0001-W01 to 9999-W52.
- A share of zero is refused. Asking for more weeks or years than there are gives an empty answer,
  and a season that's too short for `--at-least` is lost.
- With `--in-years`, weeks that were reranked for other stations count toward settling a station and
  its seasons. Listing reranks a qualifying station's lost season only until it's lost.
- With `--in-years`, a row's weeks stop at the ends of its season, even where seasons touch.
- The order of names in an answer is their byte order.
- Stations are decided in the order in which they became known. So the order of rows can change how
  many weeks `--explain` says were reranked.

### Loads
- A header has `station`, `week` and `value` once each, spelled just so and in any order. Other
  columns are ignored.
- ASCII spaces around a value, a mark, a week or a station's name are dropped. An empty mark is a
  bad command line.
- Values are exact, with up to six decimal places and a size of about nine trillion. One that
  doesn't fit is refused and never rounded, since rounding could make a tie.
- A station is known from the first loaded row that names it, even if it has no readings left.
- Only a row that's bad in itself can be a second header. A row with a good name, week and value is
  a reading, whatever its other cells say.
- For a ditto mark, a line break is LF, CR LF or CR, and the header's cells aren't looked at.
- When rows that disagree refuse a load, the message has their station and week, and no line.
- Skipped rows are named in the file's order, each once, by the line on which it starts, after the
  whole file has been read.
- The count comes only once the load is kept. It always says `rows`, as in `skipped 1 of 1 rows`,
  and rows that agree are each counted.
- If a file changed while it was read, the load says just that, whatever was wrong with its rows.
  Moving, linking or replacing the file by a rename isn't a change, nor is a write after it's read.

### Stores
- Changes wait for each other. A question never waits, and sees the last finished change.
- A load opens its store before it reads any row. If there's no store then, it looks again after the
  last row. A change whose store is removed exits with 3.
- A store's path may be a symbolic link, but its own files may not. Even a question needs permission
  to list the folder.
- In a store's folder, `manifest` and `blocks.0` up to one past the current `blocks.N` are the
  store's, to replace or remove. N grows by at most one with each change.
- Until a hard-linked store has copied its blocks, it can't free what a failed change left at the
  end of the shared file.
- A store's files keep their group, as well as their permissions, through every change.
