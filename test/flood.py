#!/usr/bin/env python3
"""Gives each end a million damaged lines and then a quake, with a standard error that's unread."""
import os
import subprocess

FILTER = [os.environ["PROGRAM"], *"--sensors 2 --short 1 --long 2 --lead 0".split()]
QUAKE = b"0 0 0\n1 0 0\n2 9 9\n"
SENT = b"quiet 0 1 0..0/2 0..0/2\nevent 2 sensors 1 2\n2 9 9\n"

packed = subprocess.check_output([*FILTER, "--pack", "3"], input=QUAKE)
for command, quake in [(FILTER, QUAKE), ([os.environ["PROGRAM"], "--unpack"], packed)]:
    unread, errors = os.pipe()
    ended = subprocess.run(
        command, input=b"x\n" * 1_000_000 + quake, stdout=subprocess.PIPE, stderr=errors, timeout=30
    )
    assert (ended.returncode, ended.stdout) == (1, SENT), ended

    *reports, total = os.read(unread, 65536).decode().splitlines()
    numbers = [int(report.split()[3].rstrip(":")) for report in reports]
    assert numbers == [*range(1, 101), 1000, 10_000, 100_000, 1_000_000], numbers
    assert total == "keep-the-shaking: skipped 1000000 lines in total", total
