"""What the scripts share. This file has no #! line, so it isn't run as a test."""
import os
import subprocess
from datetime import datetime, timedelta
from functools import cache


@cache
def stamp(minute, layout="%Y-%m-%d %H:%M"):
    """Minutes are counted from the start of Monday 4 January 2027."""
    return (datetime(2027, 1, 4) + timedelta(minutes=minute)).strftime(layout)


def write(name, header, rows):
    with open(name, "w") as file:
        file.writelines(f"{row}\n" for row in [header, *rows])


def timed_run(*options, timeout=60):
    """Runs the built program on roster.csv and punches.csv. Returns its CPU time and its output."""
    before = os.times().children_user
    command = [os.environ["PROGRAM"], "roster.csv", "punches.csv", "--zone", "UTC", *options]
    output = subprocess.run(command, check=True, capture_output=True, text=True, timeout=timeout).stdout
    return os.times().children_user - before, output
