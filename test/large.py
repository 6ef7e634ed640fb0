#!/usr/bin/env python3
"""Compares the built program, $PROGRAM, with ranking every week afresh, on a million readings."""
import bisect
import datetime
import os
import random
import subprocess

STATIONS, WEEKS = 2000, 520
random.seed(1)
mondays = [datetime.date(2015, 1, 5) + datetime.timedelta(weeks=n) for n in range(WEEKS)]
week_names = ["%d-W%02d" % monday.isocalendar()[:2] for monday in mondays]
wetness = {f"S{n}": random.uniform(0, 300) for n in range(STATIONS)}
readings = [{} for _ in range(WEEKS)]


def run(*arguments, stdin=""):
    command = [os.environ["PROGRAM"], *map(str, arguments)]
    return subprocess.run(command, input=stdin, text=True, stdout=subprocess.PIPE, check=True).stdout


def load(cells):
    """Gives each (station, week) a new reading, or sometimes none. Whole numbers make many ties."""
    rows = ["station,week,value"]
    values = {}  # A cell that comes twice has the same value, since a load's rows have to agree.
    for station, week in cells:
        if (station, week) in values:
            value = values[station, week]
        elif random.random() < 0.03:
            value = random.choice(["", "-999", "NA"])
            readings[week].pop(station, None)
        else:
            value = readings[week][station] = round(wetness[station] * random.uniform(0.5, 1.5))
        values[station, week] = value
        rows.append(f"{station},{week_names[week]},{value}")
    run("load", "db", "--missing", "-999,NA", stdin="\n".join(rows))


def stretches(weeks):
    firsts = [week_names[week] for week in sorted(weeks) if week - 1 not in weeks]
    lasts = [week_names[week] for week in sorted(weeks) if week + 1 not in weeks]
    return " ".join(a if a == b else f"{a}..{b}" for a, b in zip(firsts, lasts))


def compare(top, first, last, part, whole):
    qualifying = {station: set() for station in wetness}
    for week in range(first, last + 1):
        values = sorted(readings[week].values())
        for station, value in readings[week].items():
            if 1 + bisect.bisect_left(values, value) <= top:
                qualifying[station].add(week)
    expected = [
        f"{station},{len(weeks)},{stretches(weeks)}"
        for station, weeks in sorted(qualifying.items())
        if len(weeks) * whole >= (last - first + 1) * part
    ]
    period = ["--from", week_names[first], "--to", week_names[last]]
    found = run("ask", "db", "--top", top, *period, "--at-least", f"{part}/{whole}")
    assert expected, f"the top {top} has no winners, so it tests little"
    assert found.splitlines() == ["station,count,weeks", *expected], f"the top {top} differs"


def compare_all():
    compare(3, 0, WEEKS - 1, 1, 2)
    compare(20, 100, 151, 3, 4)
    compare(35, 30, 400, 3, 4)
    compare(900, 0, WEEKS - 1, 1, 2)
    run("check", "db")


run("init", "db")
load((station, week) for week in range(WEEKS) for station in wetness)
compare_all()

stations = list(wetness)
for _ in range(4):
    load((random.choice(stations), random.randrange(WEEKS)) for _ in range(20_000))
compare_all()
