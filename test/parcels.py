#!/usr/bin/env python3
# Checks that the built program, $PROGRAM, takes about as long whatever --parcels is. Each run is
# timed against one with the default, in CPU time, so that a slow or busy machine doesn't matter.
import datetime
import math
import os
import random
import resource
import subprocess

EXAMPLE = os.path.join(os.path.dirname(__file__), "..", "example")
START = datetime.datetime(2027, 4, 1)
SECONDS = 400_000
MOST_TIMES_SLOWER = 8


def cpu_seconds():
    usage = resource.getrusage(resource.RUSAGE_CHILDREN)
    return usage.ru_utime + usage.ru_stime


def expect_like_default(arguments, capacities):
    command = [os.environ["PROGRAM"], *arguments]
    before = cpu_seconds()
    subprocess.run(command, capture_output=True, check=True)
    limit = math.ceil(MOST_TIMES_SLOWER * (cpu_seconds() - before))
    for capacity in capacities:
        run = subprocess.run(
            [*command, "--parcels", str(capacity)],
            capture_output=True,
            preexec_fn=lambda: resource.setrlimit(resource.RLIMIT_CPU, (limit, limit)),
        )
        assert run.returncode == 0, f"{arguments} with {capacity} parcels, given {limit} s, exited with {run.returncode}"


expect_like_default([f"{EXAMPLE}/polder.network", f"{EXAMPLE}/dry-summer.schedule", "--step", "10s"], [10_000, 100_000])

# These each put the closest pair somewhere else, or make it tie in another way. The canal holds
# 200,000 steps of water.
rng = random.Random(1)
line_at_second = {
    "uniform": lambda second: "water river 150",
    "noisy": lambda second: f"water river {rng.randrange(30_000)}",
    "rising": lambda second: f"water river {second}",
    "alternating": lambda second: f"water river {150 + second % 2}",
    "reversing": lambda second: f"pump mill {rng.randrange(-2000, 4000)}",
}
with open("network", "w") as out:
    print("water river 150\nwater sea 30000\npump mill river sea 200000 150", file=out)
times = [f"{(START + datetime.timedelta(seconds=second)).isoformat()}Z" for second in range(SECONDS + 1)]
for name, line_at in line_at_second.items():
    with open(name, "w") as out:
        print(times[0], "pump mill 1000", file=out)
        out.writelines(f"{times[second]} {line_at(second)}\n" for second in range(SECONDS))
        print(times[-1], "end", file=out)
    expect_like_default(["network", name], [1, 200, 3000, 50_000, 150_000, 1_000_000])
