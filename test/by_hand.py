#!/usr/bin/env python3
"""Edits $PROGRAM's report of generated archives as a user might, and checks what --cuts makes of it.

An argument sets the number of paragraphs.
"""
import csv
import random
import re
import sys

import command
import drawing
from model import read_originals
from pieces import check_places, check_rejoins, read_pieces, written
from segs import text_of

FORMULAS = ["-", "'+'", "=A1", "'no'", "a;@b", "'90s"]  # The report puts a ' before some.
rng = random.Random(1)


def run(*options):
    """Returns what's printed, the report's rows, and each paragraph's pieces in order."""
    printed = command.run(archives, "--report-all", *options)
    rows = command.read_report()
    assert list(rows) == list(originals)
    return printed, rows, read_pieces(originals)


def run_with_cuts(rows, separator):
    columns = rng.sample(list(rows[0]), len(rows[0]))
    with open("cuts.csv", "w", encoding="utf-8-sig", newline="") as file:
        writer = csv.DictWriter(file, columns, delimiter=separator)
        writer.writeheader()
        writer.writerows(rows)
    return run("--cuts", "cuts.csv")


def wordings(own):
    """Each piece's text in each language, without whitespace."""
    return [tuple("".join(text_of(seg).split()) for seg in tu.iter("seg")) for _, tu in own]


def wording_at(where):
    return tuple(map("".join, zip(*wordings(usual[where]))))


def draw_pieces(wording):
    """Cuts both languages anywhere, so long as no piece is just a '."""
    count = rng.randrange(min(5, *map(len, wording)))
    cuts = [[0, *sorted(rng.sample(range(1, len(text)), count)), None] for text in wording]
    sides = [[text[a:b] for a, b in zip(own, own[1:])] for text, own in zip(wording, cuts)]
    pairs = list(zip(*sides))
    return pairs if all(text.strip("'") for pair in pairs for text in pair) else draw_pieces(wording)


def typed(pieces):
    """Joins the pieces with marks, and whitespace that the archive doesn't have."""
    cell = rng.choice(["||", " ||", " || ", "\n||"]).join(pieces)
    return re.sub("e", lambda _: rng.choice(["e", "e", "e ", "e\u00a0"]), cell)


def check_accepting():
    """Deciding on the report's own marks changes nothing."""
    rows = [row | {"decision": "" if row["reason"] else "cut"} for row in report.values()]
    printed, again, pieces = run_with_cuts(rows, ",")
    assert printed.endswith("Decisions not used: 0\n") and again == report
    assert all(written(pieces[where]) == written(usual[where]) for where in originals)


def check_deciding():
    alignable = {where for where, original in originals.items() if not original.drawn.obstacle}
    decisions, rows = {}, []
    for where, row in report.items():
        wording = wording_at(where)
        if rng.random() < 0.5 or len(wording) != 2:
            rows.append((None, row))
            continue
        if wording not in decisions:
            is_cut = where in alignable and rng.random() < 0.8
            decisions[wording] = draw_pieces(wording) if is_cut else None
        if pairs := decisions[wording]:
            source, target = map(typed, zip(*pairs))
            rows.append((wording, row | {"source": source, "target": target, "decision": "Cut"}))
        else:
            rows.append((wording, row | {"decision": "whole"}))

    rng.shuffle(rows)
    printed, again, pieces = run_with_cuts([row for _, row in rows], ";")
    decided = {where for where in alignable if wording_at(where) in decisions}
    for where, original in originals.items():
        own = pieces[where]
        check_places(original, own)
        check_rejoins(original, own)
        if where not in decided:
            assert written(own) == written(usual[where]) and again[where] == report[where], where
        elif pairs := decisions[wording_at(where)]:
            assert wordings(own) == pairs and not again[where]["reason"], where
            assert all(tu.get("segtype") == "sentence" for _, tu in own)
        else:
            assert [tu.get("segtype") for _, tu in own] == ["paragraph"], where
            assert again[where]["reason"] == "kept whole by hand"

    used = set(map(wording_at, decided)) | {None}
    unused = [str(number) for number, (wording, _) in enumerate(rows, 2) if wording not in used]
    assert unused and re.findall(r"row (\d+)", printed) == unused
    assert printed.endswith(f"by hand: {len(decided)}\nDecisions not used: {len(unused)}\n")


count = int(sys.argv[1]) if len(sys.argv) > 1 else 2_500
archives = drawing.archives(count, drawing.WORDS + FORMULAS)
command.write_inputs(archives)
originals = read_originals(archives, [], None)
_, report, usual = run()
check_accepting()
check_deciding()
