# Notes

## Open questions about the spec
None.

## Rules that must always hold
1. I get the same stations, with the same weeks, as if every week were ranked afresh, whichever
   cutoffs are stored.
2. Stations with the same reading in a week share a rank, so they're in or out together.
3. A station is accepted or rejected early only when no rerank could change that.
4. A week with no reading never counts in a station's favor.
5. After a late reading, the stretches are what they'd be had it come on time, for every station.
6. A week is reranked only if the answer needs it, and at most once for a question.
7. A load is kept whole or not at all, through a crash or beside another run, and a damaged file
   gives an error and never a wrong answer.
8. A value that I named as missing leaves the store just as an empty value would.
9. The order of a load's rows never changes whether it's accepted, or any answer afterwards.
10. A refused load changes nothing.
11. A station wins a season exactly when a plain question over that season's weeks would list it,
    and with the same weeks.
12. A week outside the seasons never counts, and is never reranked.
13. With `--skip-bad`, the store ends up just as if the skipped rows hadn't been in the file.
14. No row is skipped without my being told.
15. A change to one store never alters what another store answers.
16. A load that's kept has read just one version of its file, within README.md's limit.

## Other rules
The owner has settled the first five.
- Deciding reranks for undecided stations alone. Listing the winners' weeks may then rerank more.
- Ties rank 1, 1, 3, so more than twenty stations can be in the top twenty.
- A share is of all the period's weeks, even those in which nobody reported.
- A last line with no line break is accepted.
- A change that fails gives its disk space back at the next change. Any change may need room for a
  second copy of the store.
- A period includes both `--from` and `--to`. Weeks run from 0001-W01 to 9999-W52.
- A share of zero is refused. Asking for more weeks than the period has gives an empty answer, and
  so does asking for more years than `--years` has. A season that's too short for `--at-least` is lost.
- With `--in-years`, deciding a station stops once enough seasons are won or lost, and skips a season
  that's settled for it. Weeks that were reranked for other stations count toward both. Listing
  reranks a qualifying station's lost season only until it's lost.
- With `--in-years`, a row's weeks stop at the ends of its season, even where seasons touch.
- Values are exact, with up to six decimal places and a size of about nine trillion. One that
  doesn't fit is refused and never rounded, since rounding could make a tie.
- Without `--skip-bad`, one bad row refuses the whole load.
- With `--skip-bad`, a row that's bad in itself disagrees with no other, so a good row for the same
  station and week is loaded.
- Skipped rows are named in the file's order, each once, by the line on which it starts. That goes for
  rows that disagree too, whose message has no line when it refuses a load.
- Skipped rows are named after the whole file has been read and before the store is changed. If they
  can't be written to standard error, nothing is loaded. The count comes only once the load is kept.
- If a file changed while it was read, the load says just that, whatever was wrong with its rows.
  Moving, linking or replacing the file by a rename isn't a change, nor is a write after it's read.
- The count always says `rows`, as in `skipped 1 of 1 rows`. Rows that agree are each counted.
- Spaces around a mark are dropped, and an empty mark is a bad command line. If `--missing` is given
  more than once, all its marks count.
- A load is UTF-8. Its header has `station`, `week` and `value` once each, spelled just so and in
  any order. Other columns are ignored.
- Only a row that's bad in itself can be a second header. A row with a good name, week and value is
  a reading, whatever its other cells say.
- For a ditto mark, a line break is LF, CR LF or CR. Spaces aren't dropped first, and the header's
  cells aren't looked at.
- ASCII spaces around a value, a week or a station's name are dropped. Names are otherwise compared
  exactly, so Ayr and AYR are two stations.
- A station is known from the first loaded row that names it, even if it has no readings left.
- Answers are in the byte order of the stations' names.
- Stations are decided in the order in which they became known. So the order of rows can change how
  many weeks `--explain` says were reranked, though never the answer.
- Changes wait for each other. A question never waits, and sees the last finished change.
- A command stays with the folder that its path named when it started, wherever that's moved. For a
  load, that's before it reads any row. If there's no store then, it looks again after the last row.
  A change whose store is removed exits with 3.
- A store's path may be a symbolic link, but its own files may not. Even a question needs permission
  to list the folder.
- In a store's folder, `manifest` and `blocks.0` up to one past the current `blocks.N` are the
  store's, to replace or remove. N grows by at most one with each change. Other files are left alone.
- A store whose blocks are hard-linked elsewhere copies them at the first change that writes any.
  Until then, it can't free what a failed change left at the end of the shared file.
- A store's files keep their permissions and group through every change.
- `reindex` mends stretches that are damaged or were cut off the end of the file. Other damage needs
  a copy of the store, or a new store that's loaded from the original files.
