#!/usr/bin/env python3
"""Pipes 300 MB with no LF into the built program, which has to say so at once and not hold it."""
import os
import select
import subprocess

process = subprocess.Popen(
    [os.environ["PROGRAM"], "--sensors", "2"],
    stdin=subprocess.PIPE, stdout=subprocess.PIPE, stderr=subprocess.PIPE, bufsize=0,
)
megabyte = b"12 34 567\r" * 100_000
process.stdin.write(b"0 1 2\n" + megabyte + b"1")
assert select.select([process.stderr], [], [], 20)[0], "nothing was reported"
report = process.stderr.readline()
assert report == b"keep-the-shaking: skipped line 2: it's longer than 1,000,000 bytes\n", report

for _ in range(299):
    process.stdin.write(megabyte)
process.stdin.write(b"\n1 3 4\n")
process.stdin.close()
assert process.stdout.read() == b"quiet 0 1 1..3/2 2..4/2\n"
assert process.stderr.read() == b""

_, status, usage = os.wait4(process.pid, 0)
assert os.waitstatus_to_exitcode(status) == 1
assert usage.ru_maxrss < 50_000, f"it used {usage.ru_maxrss} KB"
