#!/usr/bin/env python3
"""Plans full days at a busy terminal with the built program, and checks the printed plans.

Each timetable starts by packing random trains into the station, so a plan for all of those exists.
"""
import os
import random
import re
import subprocess
import time
from collections import defaultdict
from itertools import combinations
from typing import NamedTuple

MARGIN, DWELL, TURNROUND = 60, 180, 600
PLATFORMS = {f"{n}": cars for n, cars in enumerate([16, 16, 12, 12, 12, 10, 10, 8, 8, 8], 1)}
SIDINGS = {"S1": 16, "S2": 12, "S3": 8}
LENGTHS = PLATFORMS | SIDINGS

# Each line and siding joins the throat at one of five ladders, and each ladder has two platforms.
ENDS = {"North": [0, 1], "East": [1, 2, 3], "South": [3, 4], "S1": [0], "S2": [2], "S3": [4]}
PATHS = {}
for end, ladders in ENDS.items():
    for ladder in ladders:
        for platform in PLATFORMS:
            own = (int(platform) - 1) // 2
            if abs(own - ladder) <= 1:
                via = [f"L{n}" for n in sorted({own, ladder})]
                PATHS[f"{end}.{ladder}.{platform}"] = (end, platform, 30 + 15 * len(via), via)


def station_text():
    lines = [f"margin {MARGIN}s", f"dwell {DWELL}s", "lines North East South"]
    lines.append("sections L0 L1 L2 L3 L4")
    lines += [f"platform {name} {cars} cars" for name, cars in PLATFORMS.items()]
    lines += [f"siding {name} {cars} cars" for name, cars in SIDINGS.items()]
    for name, (end, platform, takes, via) in PATHS.items():
        lines.append(f"path {name} between {end} and {platform} takes {takes}s via {' '.join(via)}")
    return "\n".join(lines) + "\n"


def random_turn(rng, number, hours, gap=None):
    """Returns a turn's rows, as (name, event, time, line, cars, from, usual), and its holds."""
    platform = rng.choice(list(PLATFORMS))
    cars = rng.choice([n for n in (6, 8, 10, 12, 16) if n <= PLATFORMS[platform]])
    a, b, x, y = (f"{number}{letter}" for letter in "ABXY")
    wait = rng.randrange(2400, 5400, 15) if rng.random() < 0.1 else rng.randrange(360, 1200, 15)
    joining, dividing = gap or 240, gap or 180
    trains = rng.choices([
        [(a, 0, cars, ""), (x, wait, cars, a)],
        [(a, 0, cars - 4, ""), (b, joining, 4, ""), (x, joining + wait, cars, f"{a}+{b}")],
        [(a, 0, cars, ""), (x, wait, 4, a), (y, wait + dividing, cars - 4, a)],
    ], [8, 1, 1])[0]

    first = 5 * 3600 + rng.randrange(0, hours * 3600, 15)
    usual = platform if rng.random() < 0.7 else ""
    rows, holds = [], []
    for name, after, length, source in trains:
        options = [path for path in PATHS.values() if path[1] == platform and path[0] not in SIDINGS]
        line, _, takes, via = rng.choice(options)
        start = first + after - (0 if source else takes)
        holds += [(section, start, start + takes) for section in via]
        rows.append((name, "depart" if source else "arrive", first + after, line, length, source, usual))

    begin, end = holds[0][1], holds[-1][2]
    siding, _, takes, via = rng.choice([p for p in PATHS.values() if p[1] == platform and p[0] in SIDINGS])
    if wait < 2400 or len(trains) > 2 or SIDINGS[siding] < cars:
        return rows, holds + [(platform, begin, end)]

    out, back = first + DWELL + rng.randrange(300), first + wait - DWELL - takes - rng.randrange(300)
    holds += [(section, start, start + takes) for section in via for start in (out, back)]
    return rows, holds + [(platform, begin, out + takes), (siding, out, back + takes), (platform, back, end)]


def timetable(seed, hours, tries_per_hour, overbooked=0, gap=None):
    """Packs turns into the station, and then adds some holiday turns that may not fit.

    A gap is the time between a turn's portions. With a short one, a packed turn may not fit either.
    """
    rng, held, rows = random.Random(seed), defaultdict(list), []
    for number in range(hours * tries_per_hour):
        turn, holds = random_turn(rng, number, hours, gap)
        if all(b + MARGIN <= c or d + MARGIN <= a for place, a, b in holds for c, d in held[place]):
            rows += turn
            for place, a, b in holds:
                held[place].append((a, b))
    for number in range(overbooked):
        rows += [row[:6] + ("",) for row in random_turn(rng, f"H{number}", hours)[0]]
    return rows


def crowded_turn(rng, number):
    """A holiday turn of six trains, two of which are too close to run at their published times."""
    a, b, c = (f"H{number}{letter}" for letter in "ABC")
    trains = rng.choice([
        [("A", 10, "")] + [(letter, 2, a) for letter in "VWXYZ"],
        [("A", 8, ""), ("X", 4, a), ("B", 4, ""), ("Y", 2, b), ("C", 2, ""), ("Z", 8, f"{a}+{b}+{c}")],
    ])
    gaps = [rng.choice([120, 180, 300, 900, 2400]) for _ in trains]
    gaps[2] = 30
    rows, at = [], 5 * 3600 + number * 3000
    for (letter, cars, source), gap in zip(trains, gaps):
        at += gap
        line = rng.choice(["North", "East", "South"])
        rows.append((f"H{number}{letter}", "depart" if source else "arrive", at, line, cars, source, ""))
    return rows


def announce(rng, rows):
    """Fixes some regular trains to their usual platforms, and some extra ones to any."""
    return {row[0]: row[6] or rng.choice(list(PLATFORMS)) for row in rows if rng.random() < 0.25}


def run(rows, *options, fixed=None):
    with open("station", "w") as file:
        file.write(station_text())
    with open("trains", "w") as file:
        file.write("train,event,time,line,cars,from,usual" + ("\n" if fixed is None else ",fixed\n"))
        for name, event, at, *rest in rows:
            clock = f"{at // 3600}:{at // 60 % 60:02}:{at % 60:02}"
            if fixed is not None:
                rest.append(fixed.get(name, ""))
            file.write(",".join(map(str, [name, event, clock, *rest])) + "\n")

    started = time.time()
    command = [os.environ["PROGRAM"], "station", "trains", *options]
    result = subprocess.run(command, capture_output=True, text=True)
    assert result.returncode in (0, 1), result.stderr
    print(f"{time.time() - started:.1f} s:", " ".join(result.stdout.splitlines()[-4:]))
    return result


def seconds(clock):
    return sum(int(part) * unit for part, unit in zip(clock.split(":"), (3600, 60, 1)))


def check(rows, output):
    """Follows the cars through the printed table, and returns the names of the trains in it."""
    published = {row[0]: row for row in rows}
    held, standing, placed = defaultdict(list), {}, set()
    for line in output.split("PLAN\n")[1].split("\n\n")[0].splitlines()[1:]:
        clock, name, cars, move, platform, path = re.split(r"  +", line)[:6]
        at = seconds(clock)
        far_end, own_platform, takes, via = PATHS[path]
        assert (far_end, own_platform) == (move.split()[-1], platform), line

        is_in = move.startswith("in")
        source, target = (far_end, platform) if is_in else (platform, far_end)
        start, end = (at - takes, at) if is_in else (at, at + takes)
        turn = re.match(r"H?\d+", name)[0]
        track, since, free_at, waiting = standing.pop(turn, (None, 0, 0, []))
        if track:
            assert track == (source if source in LENGTHS else target) and free_at <= start, line
            held[track].append((since, end, {turn}))
        if far_end in SIDINGS:
            assert int(cars) == len(waiting) and free_at + DWELL <= start, line
            moving = waiting
        else:
            assert published[name][1:5] == ("arrive" if is_in else "depart", at, far_end, int(cars)), line
            placed.add(name)
            moving = [(name, car) for car in range(int(cars))] if is_in else waiting[-int(cars):]
            assert len(moving) == int(cars), line
            waiting = waiting + moving if is_in else waiting[:-len(moving)]
        for section in via:
            held[section].append((start, end, set(moving)))
        if waiting:
            track = target if target in LENGTHS else source
            assert len(waiting) <= LENGTHS[track], line
            standing[turn] = (track, start, end, waiting)

    assert not standing, standing
    # A track is shared within a turn, and a section only by moves that have a car in common.
    for place, holds in held.items():
        for one, other in combinations(sorted(holds, key=lambda hold: hold[:2]), 2):
            assert one[1] + MARGIN <= other[0] or one[2] & other[2], (place, one, other)
    return placed


def left_out_names(output):
    headings = re.findall(r"^\S.*(?= \()", output.partition("LEFT OUT\n")[2], re.M)
    return set(re.findall(r"\w+", " ".join(headings)))


def check_offers(rows, output, minutes):
    """Adds every printed offer to the printed plan, checks that, and returns how many there are."""
    table = output.split("PLAN\n")[1].split("\n\n")[0].splitlines()
    published, offered, count = {row[0]: row for row in rows}, {}, 0
    for paragraph in output.split("OFFERS\n")[1].split("\n\n")[:-1]:
        moves = [line.strip() for line in paragraph.splitlines()[2:]]
        cells = [re.split(r"  +", line) for line in moves]
        times = {name: seconds(clock) for clock, name, *_ in cells if name in published}
        before, after = [published[name][2] for name in times], list(times.values())
        assert before == sorted(before), paragraph
        assert all(b - a in range(-60 * minutes, 60 * minutes + 1, 60) for a, b in zip(before, after)), paragraph
        for n in range(1, len(after)):
            assert after[n] - after[n - 1] >= min(before[n] - before[n - 1], TURNROUND), paragraph
        assert all(not published[name][6] or at == published[name][2] for name, at in times.items()), paragraph
        table, offered, count = table + moves, offered | times, count + bool(moves)

    retimed = [(name, event, offered.get(name, at), *rest) for name, event, at, *rest in rows]
    assert check(retimed, "PLAN\n" + "\n".join(table)) == check(rows, output) | set(offered)
    return count


def count_fixed(fixed, output):
    """Checks the platform of each fixed train that has a row, and returns how many there are."""
    cells = [re.split(r"  +", line.strip()) for line in output.splitlines() if re.match(r" *\d+:\d\d.* (in from|out to) ", line)]
    rows = [(name, platform) for _, name, _, _, platform, *_ in cells if name in fixed]
    assert all(fixed[name] == platform for name, platform in rows), rows
    return len(rows)


class Aims(NamedTuple):
    """The counts that a plan is judged by, in order. Each day's limit is what a search once reached."""
    fixed_lost: int
    regular_lost: int
    extra_lost: int
    moved: int
    long_layovers: int
    trips: int


def aims(rows, placed, output, fixed=()):
    def summary_count(words):
        return int(re.search(rf"^{words}.*: (\d+)$", output, re.M)[1])

    lost = [(name, usual) for name, *_, usual in rows if name not in placed]
    return Aims(
        fixed_lost=sum(name in fixed for name, _ in lost),
        regular_lost=sum(bool(usual) for _, usual in lost),
        extra_lost=sum(not usual for _, usual in lost),
        moved=summary_count("Moved"),
        long_layovers=summary_count("Long layovers"),
        trips=summary_count("Trips"),
    )


def packed_day():
    """The station is as full as it can be packed, and every train is placed."""
    rows = timetable(1, hours=19, tries_per_hour=2000)
    result = run(rows)
    assert len(rows) > 900 and len(check(rows, result.stdout)) == len(rows) and result.returncode == 0


def overbooked_day():
    """Only extra trains are left out, and each of them is listed."""
    rows = timetable(2, hours=19, tries_per_hour=100, overbooked=100)
    result = run(rows)
    placed = check(rows, result.stdout)
    listed = left_out_names(result.stdout)
    assert result.returncode == 1
    for name, *_, usual in rows:
        assert name in placed or (name in listed and not usual), name
    limit = Aims(fixed_lost=0, regular_lost=0, extra_lost=45, moved=55, long_layovers=0, trips=33)
    assert aims(rows, placed, result.stdout) <= limit


def day_of_close_portions():
    """At this gap, a portion only keeps the margin from the next by the quickest paths."""
    rows = timetable(3, hours=19, tries_per_hour=100, gap=105)
    result = run(rows)
    placed = check(rows, result.stdout)
    assert sum(name[-1] in "BY" for name in placed) >= 20
    assert placed | left_out_names(result.stdout) == {row[0] for row in rows}
    limit = Aims(fixed_lost=0, regular_lost=5, extra_lost=0, moved=13, long_layovers=1, trips=15)
    assert aims(rows, placed, result.stdout) <= limit


def day_with_offers():
    """Twenty long turns need new times. Neither --offer nor an empty `fixed` column changes the plan."""
    rng = random.Random(4)
    rows = timetable(4, hours=19, tries_per_hour=25) + [row for n in range(20) for row in crowded_turn(rng, n)]
    plain = run(rows).stdout
    assert len(rows) >= 500
    for minutes in (15, 30):
        started = time.time()
        result = run(rows, "--offer", str(minutes))
        assert time.time() - started < 60 and result.returncode == 1
        count = check_offers(rows, result.stdout, minutes)
        assert count >= 10
        without = re.sub(r"OFFERS\n.*\n\n(?=Placed)", "", result.stdout, flags=re.S)
        assert without == f"{plain}Left-out turns with an offer: {count} of 20\n"

    assert run(rows, fixed={}).stdout == plain


def day_with_fixed_trains():
    """All the regular turns fit at their usual platforms, so no fixed extra train may keep one out."""
    rows = timetable(5, hours=19, tries_per_hour=100, overbooked=50)
    fixed = announce(random.Random(5), rows)
    output = run(rows, "--offer", "30", fixed=fixed).stdout
    placed = check(rows, output)
    assert all(name in placed for name, *_, usual in rows if usual)
    limit = Aims(fixed_lost=62, regular_lost=0, extra_lost=125, moved=13, long_layovers=1, trips=28)
    assert aims(rows, placed, output, fixed) <= limit
    assert check_offers(rows, output, 30) >= 1
    assert count_fixed(fixed, output) > len(placed & set(fixed)) >= 100


def main():
    for day in (packed_day, overbooked_day, day_of_close_portions, day_with_offers, day_with_fixed_trains):
        print(day.__name__)
        day()


if __name__ == "__main__":
    main()
