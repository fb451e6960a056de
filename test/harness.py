"""What the scripts share: the shape of their records, and running the built program on them."""
import os
import subprocess
import tempfile
import time
from collections import namedtuple
from pathlib import Path

MIDNIGHT = 1_799_020_800  # 2027-01-04T00:00:00Z

# `work` is the seconds spent on all the cores, which other programs hardly disturb.
Run = namedtuple("Run", "lines seconds work")


def timestamp(second):
    return time.strftime("%Y-%m-%dT%H:%M:%SZ", time.gmtime(MIDNIGHT + second))


def run(types, calls, *options, piped=False):
    """Runs the program and times it. The calls are in a file, or if `piped`, on standard input.

    A type is (name, channels, target in percent). A call is (name, start, duration), and its start
    is in seconds from MIDNIGHT.
    """
    types_text = "type,channels,target\n" + "".join(
        f"{name},{width},{target}%\n" for name, width, target in types
    )
    calls_text = "type,start,duration\n" + "".join(
        f"{name},{timestamp(start)},{duration}\n" for name, start, duration in calls
    )
    with tempfile.TemporaryDirectory() as folder:
        types_file, calls_file = Path(folder, "types.csv"), Path(folder, "calls.csv")
        types_file.write_text(types_text)
        calls_file.write_text(calls_text)
        files = [types_file, "-" if piped else calls_file]
        command = [os.environ["PROGRAM"], *files, *map(str, options)]
        before = os.times()
        output = subprocess.check_output(command, input=calls_text if piped else "", text=True)
        _, _, user, system, seconds = (end - start for start, end in zip(before, os.times()))
    return Run(output.splitlines(), seconds, user + system)
