#!/usr/bin/env python3
"""Runs the built program on years of a busy site's records, and on very long chains of lots."""
import os
import subprocess
import sys
from collections import defaultdict
from datetime import datetime, timedelta

HEADERS = {
    "lots": "lot,material,kind,amount_mg,received_at,expires_at",
    "steps": "step,lot,operation,started_at,ended_at,performed_by,verified_by,verified_at",
    "draws": "step,lot,amount_mg,drawn_at",
    "approvals": "lot,status,at",
    "equipment": "equipment,needs_calibration,needs_cleaning",
    "uses": "step,equipment",
    "calibrations": "equipment,status,at,expires_at",
    "cleanings": "equipment,at",
    "rules": "operation,effective_from,second_signature,clean_hold_hours,needs_equipment",
    "qualifications": "person,operation,status,at,expires_at",
}
RECIPE_HEADERS = {
    "recipes": "recipe,material,effective_from,min_yield_percent,max_yield_percent",
    "ingredients": "recipe,ingredient,min_percent,max_percent",
}
FAR = "2999-01-01T00:00:00Z"


def at(minute):
    return (datetime(2020, 1, 1) + timedelta(minutes=minute)).isoformat() + "Z"


class Site:
    """Makes one lot after another, all in the same mixer."""

    def __init__(self):
        self.minute = 0
        self.rows = defaultdict(list)
        self.rows["equipment"] = ["MIXER,yes,yes"]
        self.rows["rules"] = [f"mix,{at(0)},yes,1,yes"]
        self.rows["qualifications"] = [f"{name},mix,qualified,{at(0)},{FAR}" for name in ("ann", "bo")]

    def receive(self, lot, amount, material="powder"):
        self.rows["lots"].append(f"{lot},{material},raw,{amount},{at(0)},{FAR}")
        self.rows["approvals"].append(f"{lot},approved,{at(0)}")

    def make(self, lot, kind, source, verifier="bo"):
        start, end = at(self.minute), at(self.minute + 30)
        self.minute += 30
        self.rows["lots"].append(f"{lot},blend,{kind},10,,{FAR}")
        self.rows["steps"].append(f"{lot},{lot},mix,{start},{end},ann,{verifier},{end}")
        self.rows["draws"].append(f"{lot},{source},1,{start}")
        self.rows["approvals"].append(f"{lot},approved,{end}")
        self.rows["uses"].append(f"{lot},MIXER")
        self.rows["calibrations"].append(f"MIXER,passed,{start},{end}")
        self.rows["cleanings"].append(f"MIXER,{start}")

    def save(self, folder, **other_headers):
        os.mkdir(folder)
        headers = {**HEADERS, **(RECIPE_HEADERS if self.rows["recipes"] else {}), **other_headers}
        for name, header in headers.items():
            with open(f"{folder}/{name}.csv", "w") as file:
                file.write("\n".join([header] + self.rows[name]) + "\n")


def expect(arguments, exit_code, last_line):
    """Returns the seconds of processor time that the run took."""
    before = os.times()
    run = subprocess.run([os.environ["PROGRAM"], *arguments], capture_output=True, text=True, timeout=50)
    got = (run.returncode, run.stdout.splitlines()[-1:])
    if got != (exit_code, [last_line]):
        sys.exit(f"{arguments[:3]}: expected {exit_code} and {last_line!r}, but got {got}: {run.stderr}")
    after = os.times()
    return after.children_user + after.children_system - before.children_user - before.children_system


def expect_quick(site, raw_lot, batches, exit_code, last_line):
    """Checking these batches takes little longer than reading the records does."""
    name, amount = raw_lot
    reading = expect(["trace", site, name], 0, f"{name}: powder, {amount} mg, received {at(0)}")
    checking = expect(["check", site, *batches], exit_code, last_line)
    if checking > 10 * reading + 1:
        sys.exit(f"{site}: reading took {reading:.1f} s, but checking took {checking:.1f} s")


# Each mixture draws 1 mg of the raw lot, which is enough for all but the last ten.
busy = Site()
busy.receive("RAW", 49_990)
for n in range(50_000):
    busy.make(f"M{n}", "intermediate", "RAW")
    busy.make(f"A{n}", "finished", f"M{n}")
    busy.make(f"B{n}", "finished", f"M{n}")
busy.save("busy")
expect(["check", "busy"], 1, "10 faults, affecting 20 of 100,000 finished batches")
expect(["check", "busy", "A0"], 0, "0 faults, affecting 0 of 1 finished batch")
many = [f"A{n}" for n in range(30_000, 50_000)]
expect_quick("busy", ("RAW", "49,990"), many, 1, "10 faults, affecting 10 of 20,000 finished batches")

# The recipe is revised for every three lots, each of which yields 1000%. The last one allows less.
for n in range(50_000):
    busy.rows["recipes"].append(f"R{n},blend,{at(n * 90)},0,{1000 if n < 49_999 else 999.9999}")
    busy.rows["ingredients"] += [f"R{n},powder,0,100", f"R{n},blend,0,100"]
busy.save("revised")
last_line = "13 faults, affecting 20 of 100,000 finished batches; recipes checked"
expect_quick("revised", ("RAW", "49,990"), [], 1, last_line)

# The raw lot is retested before each of its 150,000 draws, and one retest in 1,000 is a minute late.
retested = Site()
retested.receive("RAW", 150_000)
for n in range(150_000):
    retested.make(f"A{n}", "finished", "RAW")
retested.rows["approvals"] = [f"{row}," for row in retested.rows["approvals"]]
for n in reversed(range(150_000)):
    retested.rows["approvals"].append(f"RAW,approved,{at(n * 30 + (n % 1000 == 999))},{at(n * 30 + 30)}")
retested.save("retested", approvals="lot,status,at,new_expires_at")
expect_quick("retested", ("RAW", "150,000"), [], 1, "150 faults, affecting 150 of 150,000 finished batches")

# One batch has 100,000 ingredients, each at exactly its share, and one that's never drawn.
wide = Site()
wide.receive("RAW", 1)
wide.make("A", "finished", "RAW")
wide.rows["recipes"].append(f"R,blend,{at(0)},0.01,0.01")
wide.rows["ingredients"] += ["R,powder,0.001,0.001", "R,talc,0.0001,1"]
for n in range(1, 100_000):
    wide.receive(f"RAW{n}", 1, material=f"powder {n}")
    wide.rows["draws"].append(f"A,RAW{n},1,{at(0)}")
    wide.rows["ingredients"].append(f"R,powder {n},0.001,0.001")
wide.save("wide")
expect_quick("wide", ("RAW", 1), [], 1, "1 fault, affecting 1 of 1 finished batch; recipes checked")

# A fault at the start of the chain has to reach the batch at its end.
deep = Site()
deep.receive("M0", 1)
for n in range(1, 100_000):
    deep.make(f"M{n}", "intermediate", f"M{n - 1}", verifier="ann" if n == 1 else "bo")
deep.make("A", "finished", "M99999")
deep.save("deep")
expect(["check", "deep"], 1, "1 fault, affecting 1 of 1 finished batch")
expect(["trace", "deep", "A"], 0, f"M0: powder, 1 mg, received {at(0)}")

# Each batch has some of the one before it, and a fault of its own. Only one of those is in the first.
rework = Site()
rework.receive("B0", 1)
for n in range(1, 20_000):
    rework.make(f"B{n}", "finished", f"B{n - 1}", verifier="ann")
rework.save("rework")
expect_quick("rework", ("B0", 1), ["B1"], 1, "1 fault, affecting 1 of 1 finished batch")
