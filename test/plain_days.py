#!/usr/bin/env python3
"""Plans large timetables of regular patterns with the built program. Their answers are plain by hand."""
import os
import subprocess

PLATFORMS = 16


def station_text():
    lines = ["margin 1m", "lines Main"]
    for p in range(1, PLATFORMS + 1):
        lines += [f"sections T{p}", f"platform {p} {12 if p == 1 else 8} cars"]
        lines.append(f"path P{p} between Main and {p} takes 1m via T{p}")
    return "\n".join(lines) + "\n"


def turn(name, arrives, departs, cars, usual="", fixed=("", "")):
    """Times are in minutes."""
    return [
        f"{name}A,arrive,{arrives // 60}:{arrives % 60:02},Main,{cars},,{usual},{fixed[0]}",
        f"{name}D,depart,{departs // 60}:{departs % 60:02},Main,{cars},{name}A,{usual},{fixed[1]}",
    ]


def local_turns(count, stay, platforms, start=360):
    turns = [turn(n, start + 5 * n, start + 5 * n + stay, 8, platforms[n % len(platforms)]) for n in range(count)]
    return sum(turns, [])


def expect_lost(rows, lost, seconds):
    """Each limit is many times what the plan takes."""
    with open("station", "w") as file:
        file.write(station_text())
    with open("trains", "w") as file:
        file.write("\n".join(["train,event,time,line,cars,from,usual,fixed", *rows]))
    command = [os.environ["PROGRAM"], "station", "trains"]
    result = subprocess.run(command, capture_output=True, text=True, timeout=seconds)
    assert f"Placed {len(rows) - lost} of {len(rows)} trains." in result.stdout, result.stdout[-200:] + result.stderr
    assert "No room was found" not in result.stdout


def main():
    short, every = range(2, PLATFORMS + 1), range(1, PLATFORMS + 1)

    # A stay of 40 hours gives way to an express at each end of it.
    expresses = turn("E", 420, 435, 12, 1) + turn("F", 2700, 2715, 12, 1)
    expect_lost(local_turns(500, 60, short) + turn("L", 370, 2770, 12, 1) + expresses, lost=2, seconds=20)

    # The locals need all the platforms but one, and make room for ten minutes or for all day.
    for stay in (10, 900):
        holiday = turn("X", 482, 482 + stay, 12, fixed=(1, 1))
        expect_lost(local_turns(220, 5 * (PLATFORMS - 2), every) + holiday, lost=0, seconds=60)

    # One turn too many at 8:00, and three that clash in each later hour. Locals run in between.
    rows = sum((turn(f"M{n}", 480 + n, 510 + n, 8, 1 + n % PLATFORMS) for n in range(PLATFORMS + 1)), [])
    for hour in range(11, 21):
        rows += turn(f"P{hour}", hour * 60 + 5, hour * 60 + 20, 8, 1, (1, 1))
        rows += turn(f"Q{hour}", hour * 60, hour * 60 + 8, 8, 1, (1, ""))
        rows += turn(f"R{hour}", hour * 60 + 15, hour * 60 + 25, 8, fixed=(1, 1))
    expect_lost(rows, lost=22, seconds=5)
    expect_lost(rows + local_turns(150, 10, short, start=525), lost=22, seconds=20)


if __name__ == "__main__":
    main()
