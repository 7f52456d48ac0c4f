#!/usr/bin/env python3
"""Runs ten years of readings from 100 electrodes through every command of the built program.

The argument is the number of hours between readings, which is 6 if it's left out. A second
is how many electrodes have their readings withdrawn, which is 5 if it's left out.
"""
import hashlib
import os
import shutil
import subprocess
import sys
import threading
import time
from datetime import datetime, timedelta
from pathlib import Path

PROGRAM = os.environ["PROGRAM"]
STEP = int(sys.argv[1]) if len(sys.argv) > 1 else 6
NAMES = [f"RE-{n:03}" for n in range(100)]
CUT = NAMES[: int(sys.argv[2]) if len(sys.argv) > 2 else 5]
TIMES = [
    f"{datetime(2016, 1, 1) + timedelta(hours=hour):%Y-%m-%dT%H:%M:%SZ}"
    for hour in range(0, 3653 * 24, STEP)
]
PASS, FAILURE = "2018-06-01T09:30:00Z", "2024-06-01T09:30:00Z"
HEADER = "electrode,time,raw_mv,offset_mv,corrected_mv,failed_check\n"


def raw(index):
    return -800 - index % 211


def run(*arguments):
    started = time.monotonic()
    with open("out", "w") as out:
        subprocess.run([PROGRAM, "store", *arguments], stdout=out, check=True)
    print(f"{time.monotonic() - started:6.2f} s  {' '.join(arguments)}")


def expect_output(lines):
    with open("out") as out:
        for line in lines:
            actual = out.readline()
            assert actual == line, (actual, line)
        assert out.read() == ""


def is_corrected(name, at):
    return name == "RE-007" and PASS <= at < FAILURE


def listing(names, wanted):
    yield HEADER
    for name in names:
        for index, at in enumerate(TIMES):
            if not wanted(at):
                continue
            if is_corrected(name, at):
                yield f"{name},{at},{raw(index)}.000,15.000,{raw(index) + 15}.000,{FAILURE}\n"
            else:
                yield f"{name},{at},{raw(index)}.000,,{raw(index)}.000,\n"


def withdrawals(status):
    yield "electrode,time,kind,potential_mv,offset_mv,status,reason\n"
    yield f"RE-007,{FAILURE},failed,,15.000,{status},misread\n"
    for name in CUT:
        for index, at in enumerate(TIMES):
            yield f"{name},{at},reading,{raw(index)}.000,,{status},cut cable\n"


def journal_size():
    return sum(os.path.getsize(f"store/journal.{n}") for n in (0, 1))


def store_digests():
    return {file.name: hashlib.sha256(file.read_bytes()).digest() for file in Path("store").iterdir()}


with open("all.csv", "w") as file:
    file.write("electrode,time,potential_mv\n")
    for index, at in enumerate(TIMES):
        file.writelines(f"{name},{at},{raw(index)}\n" for name in NAMES)
total = len(NAMES) * len(TIMES)

# Checks are recorded by two processes at once, before the readings that they apply to.
checks = [
    subprocess.Popen([PROGRAM, "store", "check", "RE-007", *rest], stdout=subprocess.DEVNULL)
    for rest in [(PASS, "passed"), (FAILURE, "failed", "15")]
]
assert [check.wait() for check in checks] == [0, 0]

# Kill an import as soon as its record starts to reach the journal.
before = journal_size()
doomed = subprocess.Popen([PROGRAM, "store", "import", "all.csv"], stdout=subprocess.DEVNULL)
while doomed.poll() is None and journal_size() < before + 100_000:
    time.sleep(0.0005)
doomed.kill()
doomed.wait()
run("list")
with open("out") as out:
    kept = sum(1 for _ in out) - 1
assert kept in (0, total), kept
print(f"the killed import left {kept} of {total} readings")

run("import", "all.csv")
expect_output([f"imported {total - kept:,} readings, and skipped {kept:,} repeats\n"])
run("import", "all.csv")
expect_output([f"imported 0 readings, and skipped {total:,} repeats\n"])

run("check", "RE-008", PASS, "passed")
run("list")
expect_output(listing(NAMES, lambda at: True))
run("list", "--from", "2024-05-30", "--to", "2024-06-02")
expect_output(listing(NAMES, lambda at: "2024-05-30" <= at < "2024-06-03"))
run("touched", "RE-007", FAILURE)
expect_output(listing(["RE-007"], lambda at: is_corrected("RE-007", at)))

run("check", "re-008", PASS, "passed")
expect_output([f"already recorded: at {PASS}, RE-008 passed\n"])
run("list", "--electrode", "Re-007")
expect_output(listing(["RE-007"], lambda at: True))

touched = [at for at in TIMES if is_corrected("RE-007", at)]
run("corrections")
expect_output([
    "electrode,failed_check,offset_mv,readings,first_reading,last_reading\n",
    f"RE-007,{FAILURE},15.000,{len(touched)},{touched[0]},{touched[-1]}\n",
])

run("checks")
expect_output([
    "electrode,time,outcome,offset_mv\n",
    f"RE-007,{PASS},passed,\n",
    f"RE-007,{FAILURE},failed,15.000\n",
    f"RE-008,{PASS},passed,\n",
])

# A report that can't be written has to say so, since a partial one looks like fewer readings.
if os.path.exists("/dev/full"):
    with open("/dev/full", "w") as full:
        lost = subprocess.run([PROGRAM, "store", "list"], stdout=full, stderr=subprocess.PIPE)
    assert lost.returncode == 3 and b"the output is incomplete" in lost.stderr, lost

print(f"the journal has {journal_size()} bytes")

# Reports that overlap without a gap can't keep a change waiting. They stop once it's through.
is_done = threading.Event()
report_codes = []


def report_until_done():
    while not is_done.is_set():
        report = [PROGRAM, "store", "list", "--electrode", "RE-001"]
        report_codes.append(subprocess.run(report, stdout=subprocess.DEVNULL).returncode)


loops = [threading.Thread(target=report_until_done) for _ in range(8)]
try:
    for loop in loops:
        loop.start()
        time.sleep(0.03)
    before = len(report_codes)
    check = [PROGRAM, "store", "check", "RE-010", PASS, "passed"]
    subprocess.run(check, stdout=subprocess.DEVNULL, check=True, timeout=30)
    # These are counted and not timed, so that a slow machine gives the same answer.
    ended = len(report_codes) - before
finally:
    is_done.set()
    for loop in loops:
        loop.join()
assert ended <= 3 * len(loops) and set(report_codes) == {0}, (ended, report_codes)

# Some electrodes lose all of their readings, which are then reinstated. The store is put back after.
shutil.copytree("store", "original")
run("withdraw-check", "RE-007", FAILURE, "misread")
expect_output([f"withdrew the check of RE-007 at {FAILURE}, which changes {len(touched):,} readings\n"])
for name in CUT:
    run("withdraw-readings", name, TIMES[0], TIMES[-1], "cut cable")
    expect_output([f"withdrew {len(TIMES):,} readings of {name}\n"])
run("import", "all.csv")
expect_output([f"imported 0 readings, and skipped {total:,} repeats\n"])
run("withdrawn")
expect_output(withdrawals("withdrawn"))

cut = len(CUT) * len(TIMES)
run("import", "all.csv", "--reinstate")
expect_output([f"imported {cut:,} readings, and skipped {total - cut:,} repeats\n"])
run("check", "RE-007", FAILURE, "failed", "15", "--reinstate")
run("withdrawn")
expect_output(withdrawals("reinstated"))
run("list")
expect_output(listing(NAMES, lambda at: True))
shutil.rmtree("store")
os.rename("original", "store")

# A damaged end reaches into the import's record, which is far more than journal.torn could keep.
journal = max(Path("store").glob("journal.[01]"), key=lambda file: file.stat().st_size)
contents = journal.read_bytes()
journal.write_bytes(contents.rstrip(b"\0")[:-298].ljust(len(contents), b"\0"))
before = store_digests()
for command in [("check", "RE-009", PASS, "passed"), ("import", "all.csv")]:
    stopped = subprocess.run([PROGRAM, "store", *command], capture_output=True)
    assert stopped.returncode == 3 and b"restore a backup" in stopped.stderr, stopped
    assert store_digests() == before
