"""Writes the two files and runs the built program on them, for the scripts here and in slow/."""
import csv
import os
import subprocess
import tempfile


def save(file, rows):
    with open(file, "w", newline="") as out:
        csv.writer(out).writerows(rows)


def run(assets, requests, flags, path=None):
    """Returns the report on these two lists of rows, each of which begins with its headings.

    The program is at this path, or else at $PROGRAM.
    """
    command = [os.path.abspath(path or os.environ["PROGRAM"]), "assets.csv", "requests.csv"]
    command += map(str, flags)
    with tempfile.TemporaryDirectory() as folder:
        save(os.path.join(folder, "assets.csv"), assets)
        save(os.path.join(folder, "requests.csv"), requests)
        return subprocess.check_output(command, cwd=folder, text=True, timeout=60)
