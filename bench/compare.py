"""Times builds on the files that exports.py wrote: python3 compare.py FOLDER PROGRAM...

The builds take turns, and have to print the same. Each time is the median of nine runs.
"""
import os
import statistics
import subprocess
import sys
import time

CRITERIA = "--goal spend-per-user --protect visits-per-user=2 --protect spend-per-purchase=1.5"
WAYS = {"file": "{program} {criteria} {path}", "pipe": "cat {path} | {program} {criteria}"}

folder, *programs = sys.argv[1:]
for name in ["narrow.csv", "wide.csv"]:
    readouts = set()
    for way, command in WAYS.items():
        times = {program: [] for program in programs}
        for _ in range(9):
            for program in programs:
                line = command.format(program=program, criteria=CRITERIA, path=os.path.join(folder, name))
                start = time.perf_counter()
                readouts.add(subprocess.check_output(line, shell=True))
                times[program].append(1000 * (time.perf_counter() - start))
        print(f"{name:10} {way}", *(f"{statistics.median(times[p]):6.0f} ms" for p in programs))
    assert len(readouts) == 1, "the readouts differ"
