#!/bin/sh
# Runs the built program, $PROGRAM, on real files and pipes.
set -eu

"$PROGRAM" init db
printf 'station,week,value\nAyr,2026-W01,2.5\nBude,2026-W01,0\n' | "$PROGRAM" load db
"$PROGRAM" rank db 2026-W01 > out
printf 'rank,station,value\n1,Bude,0\n2,Ayr,2.5\n' | diff - out

# A spreadsheet's export, with a byte-order mark and CR LF.
printf '\357\273\277station,week,value\r\nCork,2026-W01,1\r\n' > export.csv
"$PROGRAM" load db export.csv
"$PROGRAM" rank db 2026-W01 | grep -qx '2,Cork,1'

# Twenty loads and twenty questions at once: no reading is lost, and no question fails.
jobs=""
for n in $(seq 1 20); do
  printf 'station,week,value\nS%s,2026-W02,%s\n' "$n" "$n" | "$PROGRAM" load db &
  jobs="$jobs $!"
  "$PROGRAM" ask db --top 7 --from 2026-W01 --to 2026-W02 --at-least 1 > "answer.$n" &
  jobs="$jobs $!"
done
for job in $jobs; do wait "$job"; done
"$PROGRAM" rank db 2026-W02 | tail -n 1 | grep -qx '20,S20,20'
"$PROGRAM" check db > /dev/null

# If a skipped row can't be named, nothing is loaded.
printf 'station,week,value\nAyr,2026-W03,1\nBude,2026-W03,T\n' > slip.csv
status=0
"$PROGRAM" load db slip.csv --skip-bad 2> /dev/full || status=$?
test "$status" = 3
"$PROGRAM" rank db 2026-W03 > out
echo 'rank,station,value' | diff - out
"$PROGRAM" load db slip.csv --skip-bad 2> told
tail -n 1 told | grep -qx 'skipped 1 of 2 rows'
"$PROGRAM" rank db 2026-W03 | grep -qx '1,Ayr,1'
