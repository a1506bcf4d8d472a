#!/usr/bin/env python3
"""Runs $PROGRAM on generated archives, and checks every rule on the files that it writes.

They're read with Python's own XML, JSON and CSV parsers. An argument sets the number of paragraphs
in each run.
"""
import re
import sys
import xml.etree.ElementTree as ElementTree

import command
import drawing
from model import USUAL, names, properties, read_originals, sides
from pieces import check_places, check_rejoins, read_pieces, written
from segs import runs, text_of


def check_pairing(drawn, own):
    """A paragraph that's cut has the very pairs that it was drawn from."""
    assert drawn.obstacle is None and all(tu.get("segtype") == "sentence" for _, tu in own)
    if drawn.pairs:
        assert drawn.pairs == [
            {language: text_of(tuv.find("seg")).split() for language, tuv in sides(tu).items()}
            for _, tu in own
        ]


def check_clients(drawn, kinds, renamings, own):
    """Each entry has every client's name that its paragraph has, and is filed under no other,
    unless that's the new name of one of them."""
    named = names(ElementTree.fromstring(drawn.xml), kinds + USUAL)
    allowed = named | {renamings.get(name, name) for name in named}
    for _, tu in own:
        assert named <= names(tu, kinds + USUAL + ["x-former-client"])
        assert not named or {name.strip() for name in properties(tu, "x-client")} - {""} <= allowed


def as_cell(text):
    """The report puts a ' before what a spreadsheet might run as a formula."""
    return f"'{text}" if text.startswith(tuple("=@\t\r\n")) else text


def shown(seg):
    """The report has one space for placeholders between two characters that aren't whitespace."""
    text = "".join(run.text or "\0" * (run.standalone[0] == "ph") for run in runs(seg))
    return re.sub(r"(?<=[^\s\0])\0+(?=[^\s\0])", " ", text).replace("\0", "")


def check_row(row, original, own):
    [(_, tu)] = own
    source, *targets = map(shown, tu.iter("seg"))
    assert (row["source"], row["target"]) == (as_cell(source), as_cell("\n".join(targets)))
    assert (row["id"], row["client"]) == (original.tu.get("tuid", ""), original.client or "")
    assert int(row["line"]) == original.line
    assert row["reason"] == original.drawn.obstacle if original.drawn.obstacle else row["reason"]


def check_run(count, client_property=None, client=None, renamings={}):
    archives = drawing.archives(count)
    command.write_inputs(archives)
    options = ["--client-property", client_property] if client_property else []
    options += ["--client", client] if client else []
    renaming = [f"--rename-client={old}={new}" for old, new in renamings.items()]
    printed = command.run(archives, *options, *renaming)

    kinds = [client_property] if client_property else []
    originals = read_originals(archives, kinds, client, renamings)
    pieces, report, whole = read_pieces(originals), command.read_report(), []
    for where, original in originals.items():
        own = pieces[where]
        try:
            assert own
            check_clients(original.drawn, kinds, renamings, own)
            check_places(original, own)
            check_rejoins(original, own)
            if own[0][1].get("segtype") == "paragraph":
                whole.append(where)
                check_row(report[where], original, own)
            else:
                check_pairing(original.drawn, own)
        except Exception:
            print(f"{where} came out wrong: {original.drawn.xml[:2000]}", file=sys.stderr)
            raise
    assert list(report) == whole

    # Of the paragraphs in two languages with no stray tag, a twentieth have a translation that's
    # unrelated or blank, and few others should stay whole. The long document isn't one of them.
    plain = {at for at, own in originals.items() if own.drawn.obstacle in [None, drawing.BLANK]}
    assert len(plain) * 0.04 < len(plain.intersection(whole)) < len(plain) * 0.1, len(whole)
    assert max(map(len, pieces.values())) >= 1_999

    if renamings:
        renamed = sum(original.is_renamed for original in originals.values())
        assert renamed and printed.endswith(f"Paragraphs with a renamed client: {renamed}\n")
        command.run(archives, *options)
        usual = read_pieces(read_originals(archives, kinds, client))
        assert all(written(pieces[where]) == written(usual[where]) for where in originals)


count = int(sys.argv[1]) if len(sys.argv) > 1 else 2_500
check_run(count)
check_run(count, client="Acme")
check_run(count, client_property="x-owner", client=" Bolt & Sons\u00a0")
check_run(count, client="Cork", renamings={"acme": "Acme", "Cork": "Acme", "Nobody": "Dax"})
check_run(count, client_property="x-owner", renamings={"Acme": "Bolt & Sons", "Dax": "<D=x>"})
