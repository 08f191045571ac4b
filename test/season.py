#!/usr/bin/env python3
# Runs the built program, $PROGRAM, on a water authority's whole network: a grid of about a thousand
# canals, with tidal pumps that change every hour.
import datetime
import math
import os
import re
import select
import subprocess

SIDE = 23
DAYS = 183
START = datetime.datetime(2027, 4, 1)


def write_network(out):
    print("water river 150\nwater sea 30000", file=out)
    for x in range(SIDE):
        for y in range(SIDE):
            print(f"junction j{x}_{y}", file=out)
            volume, salinity = 20000 + (x * 7919 + y * 104729) % 80000, 150 + (x * 31 + y * 17) % 200
            if x > 0:
                print(f"canal east{x}_{y} j{x - 1}_{y} j{x}_{y} {volume} {salinity} {1 + y % 3}", file=out)
            if y > 0:
                print(f"canal north{x}_{y} j{x}_{y - 1} j{x}_{y} {volume} {salinity} {1 + x % 4}", file=out)
    for k in range(SIDE):
        print(f"canal inlet{k} river j0_{k} 50000 150", file=out)
        print(f"pump tide{k} sea j{SIDE - 1}_{k} 10000 20000", file=out)
        print(f"intake farm{k} j{k}_{k * 5 % SIDE}", file=out)


def write_rules(out):
    for k in range(SIDE):
        print(f"rule flush{k} j{SIDE - 1}_{k} 9000 8000 {k} tide{k} -5000", file=out)
        print(f"rule ration{k} river {200 + k} 180 90 farm{k} 50 tide{k} 0", file=out)


def write_schedule(out, days, has_orders=False):
    """Returns the litres that the intakes ask for."""
    asked = 0
    for hour in range(days * 24):
        when = f"{(START + datetime.timedelta(hours=hour)).isoformat()}Z"
        print(f"{when} water river {150 + hour * 37 % 90}", file=out)
        for k in range(SIDE):
            draw = 100 + (hour * 13 + k * 29) % 300
            asked += draw * 3600
            print(f"{when} pump tide{k} {round(4000 * math.sin(hour * 0.506 + k * 0.1)) - 300}", file=out)
            print(f"{when} intake farm{k} {draw}", file=out)
        if has_orders:
            later = START + datetime.timedelta(hours=hour, minutes=hour * 7 % 60)
            order = "suspend" if hour % 3 == 0 else "resume"
            print(f"{later.isoformat()}Z {order} flush{hour % SIDE}", file=out)
    print(f"{(START + datetime.timedelta(days=days)).date()} end", file=out)
    return asked


def run_program(*arguments, schedule=""):
    run = subprocess.run([os.environ["PROGRAM"], *arguments], input=schedule, capture_output=True, text=True)
    assert run.returncode == 0, run.stderr
    return run


def check_half_year():
    """Half a year's accounts add up, and its salinities stay in range."""
    with open("network", "w") as out:
        write_network(out)
    with open("schedule", "w") as out:
        asked = write_schedule(out, DAYS)

    run = run_program("network", "schedule")

    accounts = run.stderr.splitlines()[-2:]
    water, salt = ([int(n) for n in re.findall(r"\d+", line)] for line in accounts)
    for at_start, let_in, let_out, drawn, at_end in water, salt:
        assert at_start + let_in - let_out - drawn == at_end, accounts
    assert water[3] == asked and water[4] == water[0], accounts

    salinities = [float(row.split(",")[2]) for row in run.stdout.splitlines()[1:]]
    assert len(salinities) == SIDE * (DAYS * 24 + 1)
    assert 150 <= min(salinities) and 500 < max(salinities) <= 30000


def check_as_run():
    """With rules that are often suspended, a month's as-run schedule gives the same results as they did."""
    with open("unruled", "w") as out:
        write_network(out)
    with open("ruled", "w") as out:
        write_network(out)
        write_rules(out)
    with open("month", "w") as out:
        write_schedule(out, 30, has_orders=True)

    ruled = run_program("ruled", "month")
    as_run = run_program("ruled", "month", "--as-run")
    replay = run_program("unruled", "-", schedule=as_run.stdout)
    summary = ruled.stderr.splitlines()
    assert sum(map(int, re.findall(r"starts (\d+)", ruled.stderr))) > 1000, summary
    assert ruled.stderr.count(", suspended ") == SIDE, summary
    assert as_run.stderr == ruled.stderr
    assert replay.stdout == ruled.stdout
    assert replay.stderr.splitlines() == summary[:SIDE] + summary[-2:]


def check_sluice_notice():
    """A small sluice is named long before its slow run ends."""
    with open("sluiced", "w") as out:
        write_network(out)
        print("pump sluice j11_11 sea 10 200", file=out)
    with open("sluicing", "w") as out:
        print(f"{START.date()} pump sluice 6000", file=out)
        write_schedule(out, DAYS)

    slow = subprocess.Popen([os.environ["PROGRAM"], "sluiced", "sluicing"], stdout=subprocess.DEVNULL, stderr=subprocess.PIPE, text=True)
    select.select([slow.stderr], [], [], 20)
    slow.kill()
    notice = slow.communicate()[1]
    assert notice == "parcels: at 2027-04-01T00:00:00Z, 'sluice' limits steps to 1 s, which slows the run\n", notice


check_half_year()
check_as_run()
check_sluice_notice()
