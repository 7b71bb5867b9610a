#!/usr/bin/env python3
"""Runs three hours of 100 Hz ground motion through the built program, at its default settings,
and checks every line of the output against the recording."""
import math
import os
import random
import subprocess
import zlib

START = 179_921_000_000
ROWS = 3 * 3600 * 100
FOOTSTEPS = range(50_000, 52_000)  # near the second sensor only
QUAKE = range(100_000, 130_000)    # reaches each sensor 1.2 s after the one before
OUTAGE = range(200_000, 230_000)   # after which every offset has moved
TREMOR = range(400_000, 760_000)   # an hour long, which is 120 background windows
DROPOUT = range(500_000, 500_500)
DEAD = range(600_000, 900_000)     # the third sensor


def sample(tick, sensor):
    if sensor == 2 and tick in DEAD:
        return None
    value = 5000 * sensor + random.gauss(0, 20) + 60 * math.sin(tick / 80 + sensor)
    if tick >= OUTAGE.stop:
        value += 70_000
    if sensor == 1 and tick in FOOTSTEPS:
        value += random.gauss(0, 3000)
    if (arrived := tick - 120 * sensor) in QUAKE:
        value += 4000 * math.exp((QUAKE.start - arrived) / 1500) * math.sin(arrived / 3)
    if tick in TREMOR:
        value += 600 * math.sin(tick / 5 + sensor)
    return round(value)


def row_line(time, samples):
    return " ".join("-" if value is None else str(value) for value in [time, *samples])


def range_text(samples):
    values = [value for value in samples if value is not None]
    return f"{min(values)}..{max(values)}/{len(values)}" if values else "-"


def run(arguments, text):
    return subprocess.run(
        [os.environ["PROGRAM"], *arguments], input=text, stdout=subprocess.PIPE, text=True, check=True
    ).stdout


random.seed(1)
rows = {
    START + tick: [sample(tick, sensor) for sensor in range(3)]
    for tick in range(ROWS)
    if tick not in OUTAGE and tick not in DROPOUT
}
recording = "".join(row_line(time, samples) + "\n" for time, samples in rows.items())
output = run(["--sensors", "3"], recording)

# The lines have to cover each time once, in order.
due, copied, marks, summaries = START, set(), [], []
for line in output.splitlines():
    kind, *words = line.split()
    if kind in ("event", "settled"):
        marks.append((kind, int(words[0]) - START))
    elif kind in ("quiet", "gap"):
        assert int(words[0]) == due, line
        times = range(due, int(words[1]) + 1)
        if kind == "gap":
            assert not any(time in rows for time in times), line
        else:
            assert words[2:] == [range_text(column) for column in zip(*map(rows.get, times))], line
            summaries.append(times)
        due = times.stop
    else:
        assert line == row_line(due, rows[due]), line
        copied.add(due - START)
        due += 1
assert due == START + ROWS

# A summary covers 1000 rows, unless a gap, a lead-up or the end of the input cuts it short.
for times in summaries:
    is_cut_short = times.stop not in rows or times.stop - START in copied
    assert len(times) == 1000 or len(times) < 1000 and is_cut_short, times

# The quake and the tremor are the only events, and each comes whole, from before its onset.
assert [kind for kind, _ in marks] == ["event", "settled"] * 2, marks
quake_start, quake_end, tremor_start, tremor_end = (tick for _, tick in marks)
assert QUAKE.start + 120 <= quake_start < QUAKE.start + 220, marks
assert QUAKE.start + 6000 < quake_end < QUAKE.start + 9000, marks
assert TREMOR.start <= tremor_start < TREMOR.start + 100, marks
assert TREMOR.stop + 1000 <= tremor_end < TREMOR.stop + 1500, marks
assert copied == {
    *range(quake_start - 1000, quake_end), *range(tremor_start - 1000, tremor_end)
} - set(DROPOUT)

# Packed, the same run takes far fewer bytes and unpacks exactly, even with blocks of any length.
for rows_per_block in (100, 2**63 - 1):
    packed = run(["--sensors", "3", "--pack", str(rows_per_block)], recording)
    assert len(packed) < len(output) / 4, (len(packed), len(output))
    for number, line in enumerate(packed.splitlines()):
        checked, check = line.rsplit(" ", 1)
        assert checked.startswith(f"{number} ") and check == f"{zlib.crc32(checked.encode()):08x}"
    assert run(["--unpack"], packed) == output
