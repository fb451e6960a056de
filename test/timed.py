"""Runs the built program on given records, and times it."""
import os
import subprocess
import tempfile
import time
from collections import namedtuple

MIDNIGHT = 1_799_020_800  # 2027-01-04T00:00:00Z

# `work` is the seconds spent on all the cores, which other programs hardly disturb.
Run = namedtuple("Run", "lines seconds work")


def run(types, calls, *options):
    """A type is (name, channels, target in percent). A call is (name, start, duration)."""
    rows = ["type,start,duration\n"]
    for name, start, duration in calls:
        stamp = time.strftime("%Y-%m-%dT%H:%M:%SZ", time.gmtime(MIDNIGHT + start))
        rows.append(f"{name},{stamp},{duration}\n")
    with tempfile.NamedTemporaryFile("w") as file:
        file.write("type,channels,target\n")
        file.writelines(f"{name},{width},{target}%\n" for name, width, target in types)
        file.flush()
        command = [os.environ["PROGRAM"], file.name, "-", *map(str, options)]
        before = os.times()
        output = subprocess.check_output(command, input="".join(rows), text=True)
        _, _, user, system, seconds = (end - start for start, end in zip(before, os.times()))
    return Run(output.splitlines(), seconds, user + system)
