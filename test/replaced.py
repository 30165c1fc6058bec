#!/usr/bin/env python3
"""Runs the built program while its folder's link is moved back and forth between two exports."""
import os
import re
import shutil
import subprocess
import sys
import time

EXAMPLE = os.path.join(os.path.dirname(os.path.abspath(__file__)), "..", "example")
CHANGED = (2, "", "batchcheck: the records changed while they were being read, so try again\n")


def point_at(folder):
    os.symlink(folder, "next")
    os.replace("next", "site")


def check(meanwhile=lambda: time.sleep(0.001)):
    command = [os.environ["PROGRAM"], "check", "site/", "TAB-101"]
    with subprocess.Popen(command, stdout=subprocess.PIPE, stderr=subprocess.PIPE, text=True) as run:
        while run.poll() is None:
            meanwhile()
        output, errors = run.communicate()

    # The runtime logs a line of its own if the link moves while it's checking where a path leads.
    return (run.returncode, output, re.sub(r"(?m)^Limits: denied a read .*\n", "", errors))


# Both exports hold TAB-101: the old one lacks a cleaning, and the new one has a draw too many.
# The draws of 0 mg only make the reading take longer.
answers = []
for folder in ("old", "new"):
    shutil.copytree(EXAMPLE, folder)
    with open(f"{folder}/draws.csv", "a") as draws:
        draws.write("S1,API-7,0,2027-01-02T08:10:00Z\n" * 50_000)
        if folder == "new":
            draws.write("S2,MAG-2,500000,2027-01-03T09:00:00Z\n")
    if folder == "old":
        with open(f"{EXAMPLE}/cleanings.csv") as whole, open("old/cleanings.csv", "w") as cleanings:
            cleanings.writelines(row for row in whole if not row.startswith("PRESS-1,2027-01-02"))
    point_at(folder)
    answers.append(check())
    if answers[-1][0] != 1:
        sys.exit(f"{folder} should hold TAB-101, but got {answers[-1]}")


def swap(pause):
    point_at("old" if os.readlink("site") == "new" else "new")
    time.sleep(pause)


for pause in [0.0003, 0.001, 0.003, 0.01] * 25:
    result = check(lambda: swap(pause))
    if result not in [*answers, CHANGED]:
        sys.exit(f"with the link moved every {pause} s, got {result}")

# A file that isn't one of the records may come and go.
point_at("old")
for _ in range(10):
    result = check(lambda: (open("old/report.txt", "w").close(), os.remove("old/report.txt")))
    if result != answers[0]:
        sys.exit(f"with another file in the folder, got {result}")
