#!/bin/sh
# Runs the built program, $PROGRAM, on real files and pipes.
set -eu

"$PROGRAM" init db
printf 'station,week,value\nAyr,2026-W01,2.5\nBude,2026-W01,0\n' | "$PROGRAM" load db
"$PROGRAM" rank db 2026-W01 > out
printf 'rank,station,value\n1,Bude,0\n2,Ayr,2.5\n' | diff - out
