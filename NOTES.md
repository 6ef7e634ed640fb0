# Notes

## Open questions about the spec
- **Which weeks may be reranked?** The spec reranks "only the weeks needed for undecided stations",
  but also has answers list each station's qualifying weeks. A station that's accepted early can
  still have weeks that lie between the two stored cutoffs, and only a rerank tells whether those
  qualify. So *deciding* reranks for undecided stations alone, and *listing* then reranks the open
  weeks of the stations in the answer. `--names-only` skips the listing.
- **What rank follows a tie?** Taken as 1, 1, 3: a station's rank is one more than the number of
  stations that did strictly better. So more than twenty stations can be in the top twenty.
- **Does a week with no reading shorten the period?** Taken as no, since that would favor the
  station. "Three quarters" is of all the period's weeks, even those in which nobody reported.
- **Should a file whose last line has no line break be refused?** Taken as no, since CSV allows it.
  But then a file that was cut short in its last value loads without a word: 125 becomes 1, or the
  reading is withdrawn. Refusing would catch most such cuts, and some sound files too.
- **Should a change that fails give its disk space back at once?** Taken as no. The store is
  unharmed, but what was written stays until the next change, so a load that filled the disk leaves
  it full. Any change may also need room for a second copy of the store.

## Rules that must always hold
1. I get the same stations, with the same weeks, as if every week were ranked afresh, whichever
   cutoffs are stored.
2. Stations with the same reading in a week share a rank, so they're in or out together.
3. A station is accepted or rejected early only when no rerank could change that.
4. A week with no reading never counts in a station's favor.
5. After a late reading, the stretches are what they'd be had it come on time, for every station.
6. A week is reranked only if the answer needs it, and at most once for a question.
7. A load is kept whole or not at all, through a crash or beside another run, and a damaged file
   gives an error and never a wrong answer.
8. A value that I named as missing leaves the store just as an empty value would.
9. The order of a load's rows never changes whether it's accepted, or any answer afterwards.
10. A refused load changes nothing.

## Other rules
- A period includes both `--from` and `--to`. Weeks run from 0001-W01 to 9999-W52.
- A share of zero is refused. Asking for more weeks than the period has gives an empty answer.
- Values are exact, with up to six decimal places and a size of about nine trillion. One that
  doesn't fit is refused and never rounded, since rounding could make a tie.
- One bad row refuses the whole load.
- Spaces around a mark are dropped, and an empty mark is a bad command line. If `--missing` is given
  more than once, all its marks count.
- A load is UTF-8. Its header has `station`, `week` and `value` once each, spelled just so and in
  any order. Other columns are ignored.
- ASCII spaces around a value, a week or a station's name are dropped. Names are otherwise compared
  exactly, so Ayr and AYR are two stations.
- A station is known from the first row that names it, even if it has no readings left.
- Answers are in the byte order of the stations' names.
- Stations are decided in the order in which they became known. So the order of rows can change how
  many weeks `--explain` says were reranked, though never the answer.
- Changes wait for each other. A question never waits, and sees the last finished change.
- In a store's folder, `manifest` and `blocks.0` up to one past the current `blocks.N` are the
  store's, to replace or remove. N grows by at most one with each change. Other files are left alone.
- A store's files keep their permissions and group through every change.
- `reindex` mends stretches that are damaged or were cut off the end of the file. Other damage needs
  a copy of the store, or a new store that's loaded from the original files.
