"""Runs $PROGRAM on drawn archives, in the working folder."""
import csv
import os
import pathlib
import subprocess
import sys

csv.field_size_limit(sys.maxsize)


def write_inputs(archives):
    os.makedirs("lists", exist_ok=True)
    for name in ["en", "de", "fr"]:
        pathlib.Path(f"lists/{name}.txt").write_text("Dr.\n")
    for archive in archives:
        pathlib.Path(archive.name).write_bytes(archive.bytes())


def run(archives, *options):
    """Returns what's printed. The run has to succeed, and leave the archives as they were."""
    arguments = [os.environ["PROGRAM"], *(archive.name for archive in archives), *options]
    arguments += "-a lists -o out.tmx -r report.csv".split()
    printed = subprocess.run(arguments, check=True, capture_output=True, text=True).stderr
    assert all(pathlib.Path(archive.name).read_bytes() == archive.bytes() for archive in archives)
    return printed


def read_report():
    """Returns the rows in order, by their file and paragraph. No paragraph may have two."""
    with open("report.csv", encoding="utf-8-sig", newline="") as file:
        rows = list(csv.DictReader(file))
    report = {(row["file"], int(row["paragraph"])): row for row in rows}
    assert len(report) == len(rows)
    return report
