#!/usr/bin/env python3
"""Runs $PROGRAM on single paragraphs so large that quadratic work would take minutes."""
import os
import subprocess


def check(source, target, summary, options=""):
    with open("archive.tmx", "w", encoding="utf-8") as file:
        file.write(f'<tmx><body><tu><tuv lang="en"><seg>{source}</seg></tuv>')
        file.write(f'<tuv lang="de"><seg>{target}</seg></tuv></tu></body></tmx>')
    arguments = f"archive.tmx -a . -o out.tmx -r report.csv {options}".split()
    run = subprocess.run(
        [os.environ["PROGRAM"], *arguments], capture_output=True, text=True, check=True, timeout=60
    )
    assert summary in run.stderr, run.stderr


for name in ["en.txt", "de.txt"]:
    with open(name, "w") as abbreviations:
        abbreviations.write("No. #\n")

book = "".join(f"Sentence number {number} is here. " for number in range(50_000))
check(book, book, "Sentence pairs from the rest: 50000")
check(book, book.replace(".", ","), "Left whole and reported: 1")
with open("cuts.csv", "w") as cuts:
    marked = book.replace(" n", " ||n")
    cuts.write(f"source,target,decision\n{marked},{marked},cut\n")
check(book, book, "Sentence pairs from the rest: 50001", "--cuts cuts.csv --report-all")
dots = "One. " + "." * 500_000 + "Two"
check(dots, dots, "Sentence pairs from the rest: 2")
steps = "".join(f"{number % 999}. Go\n" for number in range(200_000))
check(steps, steps, "Sentence pairs from the rest: 1\n")
notes = "".join(f"好。<hi>{number % 9}</hi>{number}个" for number in range(50_000))
check(notes, notes, "Sentence pairs from the rest: 50001")
footnote_marks = "One." + '<bpt i="1"/><hi>1</hi>' * 50_000 + " Two" + '<ept i="1"/>' * 50_000
check(footnote_marks, footnote_marks, "Sentence pairs from the rest: 2")
strays = '<bpt i="1"/>a' * 50_000 + '<ept i="2"/>' * 50_000
check(strays, strays, "Left whole and reported: 1")
gap = "<ph/>" * 100_000
gaps = f"« See No{gap}.{gap}5 at 7:00{gap}pm. {gap}») Go."
check(gaps, gaps, "Sentence pairs from the rest: 2", "--report-all")
quotes = "".join(f"« Go to {number}. »* " for number in range(50_000))
check(quotes, quotes, "Sentence pairs from the rest: 50000")
zeros = "At 7" + ":00" * 200_000 + " pm."
check(zeros, zeros, "Sentence pairs from the rest: 1\n")
