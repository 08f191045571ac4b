#!/usr/bin/env python3
# Checks that the built program, $PROGRAM, takes about as long whatever --parcels is. Each run is
# timed against one with the default, in CPU time, so that a slow or busy machine doesn't matter.
import math
import os
import resource
import subprocess

EXAMPLE = os.path.join(os.path.dirname(__file__), "..", "example")
MOST_TIMES_SLOWER = 8


def cpu_seconds():
    usage = resource.getrusage(resource.RUSAGE_CHILDREN)
    return usage.ru_utime + usage.ru_stime


def expect_like_default(arguments, capacities):
    command = [os.environ["PROGRAM"], *arguments]
    before = cpu_seconds()
    subprocess.run(command, capture_output=True, check=True)
    limit = math.ceil(MOST_TIMES_SLOWER * (cpu_seconds() - before))
    for capacity in capacities:
        run = subprocess.run(
            [*command, "--parcels", str(capacity)],
            capture_output=True,
            preexec_fn=lambda: resource.setrlimit(resource.RLIMIT_CPU, (limit, limit)),
        )
        assert run.returncode == 0, f"{arguments} with {capacity} parcels, given {limit} s, exited with {run.returncode}"


expect_like_default([f"{EXAMPLE}/polder.network", f"{EXAMPLE}/dry-summer.schedule", "--step", "10s"], [10_000, 100_000])
