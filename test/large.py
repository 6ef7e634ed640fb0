#!/usr/bin/env python3
"""Compares the built program, $PROGRAM, with ranking every week afresh, on a million readings."""
import bisect
import datetime
import filecmp
import os
import random
import subprocess

STATIONS, WEEKS = 2000, 520
random.seed(1)
mondays = [datetime.date(2015, 1, 5) + datetime.timedelta(weeks=n) for n in range(WEEKS)]
week_names = ["%d-W%02d" % monday.isocalendar()[:2] for monday in mondays]
wetness = {f"S{n}": random.uniform(0, 300) for n in range(STATIONS)}
readings = [{} for _ in range(WEEKS)]


def run(*arguments, stdin=""):
    command = [os.environ["PROGRAM"], *map(str, arguments)]
    return subprocess.run(command, input=stdin, text=True, stdout=subprocess.PIPE, check=True).stdout


def load(cells):
    """Gives each (station, week) a new reading, or sometimes none. Whole numbers make many ties."""
    rows = ["station,week,value"]
    values = {}  # A cell that comes twice has the same value, since a load's rows have to agree.
    for station, week in cells:
        if (station, week) in values:
            value = values[station, week]
        elif random.random() < 0.03:
            value = random.choice(["", "-999", "NA"])
            readings[week].pop(station, None)
        else:
            value = readings[week][station] = round(wetness[station] * random.uniform(0.5, 1.5))
        values[station, week] = value
        rows.append(f"{station},{week_names[week]},{value}")
    run("load", "db", "--missing", "-999,NA", stdin="\n".join(rows))


def stretches(weeks):
    firsts = [week_names[week] for week in sorted(weeks) if week - 1 not in weeks]
    lasts = [week_names[week] for week in sorted(weeks) if week + 1 not in weeks]
    return " ".join(a if a == b else f"{a}..{b}" for a, b in zip(firsts, lasts))


def qualifying_weeks(top, weeks):
    qualifying = {station: set() for station in wetness}
    for week in weeks:
        values = sorted(readings[week].values())
        for station, value in readings[week].items():
            if 1 + bisect.bisect_left(values, value) <= top:
                qualifying[station].add(week)
    return qualifying


def compare(top, first, last, part, whole):
    qualifying = qualifying_weeks(top, range(first, last + 1))
    expected = [
        f"{station},{len(weeks)},{stretches(weeks)}"
        for station, weeks in sorted(qualifying.items())
        if len(weeks) * whole >= (last - first + 1) * part
    ]
    period = ["--from", week_names[first], "--to", week_names[last]]
    found = run("ask", "db", "--top", top, *period, "--at-least", f"{part}/{whole}")
    assert expected, f"the top {top} has no winners, so it tests little"
    assert found.splitlines() == ["station,count,weeks", *expected], f"the top {top} differs"


def compare_seasons(top, first, last, first_year, last_year, years_needed):
    """Asks for half of the weeks, in both forms. A year past the readings has no weeks here."""
    seasons = {}
    for year in range(first_year, last_year + 1):
        start, end = f"{year:04}-{first}", f"{year + (last < first):04}-{last}"
        seasons[year] = range(bisect.bisect_left(week_names, start), bisect.bisect(week_names, end))
    qualifying = qualifying_weeks(top, [week for season in seasons.values() for week in season])
    seasons = {year: season for year, season in seasons.items() if season}
    needed = sum(map(len, seasons.values())) // 2
    together, yearly = [], []
    for station, weeks in sorted(qualifying.items()):
        if len(weeks) >= needed:
            together.append(f"{station},{len(weeks)},{stretches(weeks)}")
        own = {year: weeks.intersection(season) for year, season in seasons.items()}
        won = [year for year in seasons if len(own[year]) * 2 >= len(seasons[year])]
        if len(won) >= years_needed:
            yearly += [f"{station},{len(won)},{y},{len(own[y])},{stretches(own[y])}" for y in won]
    assert together and yearly, f"the top {top} has no winners, so it tests little"
    years = f"{first_year:04}..{last_year:04}"
    ask = ["ask", "db", "--top", top, "--season", f"{first}..{last}", "--years", years]
    found = run(*ask, "--at-least", needed)
    assert found.splitlines() == ["station,count,weeks", *together], f"the top {top} differs"
    found = run(*ask, "--at-least", "1/2", "--in-years", years_needed)
    header = "station,seasons_won,year,count,weeks"
    assert found.splitlines() == [header, *yearly], f"the top {top} differs year by year"


def compare_all():
    compare(3, 0, WEEKS - 1, 1, 2)
    compare(20, 100, 151, 3, 4)
    compare(35, 30, 400, 3, 4)
    compare(900, 0, WEEKS - 1, 1, 2)
    compare_seasons(35, "W48", "W09", 2015, 2023, 5)
    compare_seasons(20, "W01", "W53", 2016, 2023, 1)
    compare_seasons(900, "W23", "W35", 1, 9999, 3)
    run("check", "db")


def compare_skipping():
    """Skips the bad ones of a million rows, and compares that with a plain load of the others."""
    rows = [(name, week, random.randrange(300)) for week in week_names for name in wetness]
    disputed = {(name, week) for name, week, _ in random.sample(rows, 20_000)}
    rows += [(name, week, "") for name, week in sorted(disputed)]
    rows += [(name, week, "T") for name, week, _ in random.sample(rows, 20_000)]
    random.shuffle(rows)
    lines, kept, told = ["station,week,value"], ["station,week,value"], []
    for name, week, value in rows:
        lines.append(f"{name},{week},{value}")
        if value == "T":
            why = '"T" isn\'t a number of up to 12 digits and 6 decimal places'
        elif (name, week) in disputed:
            why = f'the rows for "{name}" in {week} disagree'
        else:
            kept.append(lines[-1])
            continue
        told.append(f"neartop: line {len(lines)}: {why}")
    run("init", "skipping")
    command = [os.environ["PROGRAM"], "load", "skipping", "--skip-bad"]
    found = subprocess.run(command, input="\n".join(lines), text=True, capture_output=True, check=True)
    assert found.stdout == ""
    assert found.stderr.splitlines() == [*told, f"skipped 60000 of {len(rows)} rows"]
    run("init", "plain")
    run("load", "plain", stdin="\n".join(kept))
    for name in ["manifest", "blocks.0"]:
        assert filecmp.cmp(f"skipping/{name}", f"plain/{name}", shallow=False), f"{name} differs"


run("init", "db")
load((station, week) for week in range(WEEKS) for station in wetness)
compare_all()

stations = list(wetness)
for _ in range(4):
    load((random.choice(stations), random.randrange(WEEKS)) for _ in range(20_000))
compare_all()

compare_skipping()
