#!/usr/bin/env python3
"""Runs $PROGRAM on a generated archive, and checks every rule on the files that it writes.

They're read with Python's own XML, JSON and CSV parsers. An argument sets the number of paragraphs.
"""
import collections
import csv
import json
import os
import subprocess
import sys
import xml.etree.ElementTree as ElementTree

import drawing

COUNT = int(sys.argv[1]) if len(sys.argv) > 1 else 5_000

# Some text, or else a mark such as a placeholder, with the codes of the tags that are open there.
Run = collections.namedtuple("Run", "text mark tags")


def ids(seg, name):
    return sorted(tag.get("i") for tag in seg.iter(name))


def runs(seg):
    """Lists a <seg>'s runs. A <bpt> or an <ept> with no partner counts as an <it>."""
    found, open_tags = [], []
    partnered = set(ids(seg, "bpt")) & set(ids(seg, "ept"))

    def add(text, mark=None):
        if text or mark:
            found.append(Run(text or "", mark, [tag.get("type") or tag.text for tag in open_tags]))

    def walk(element):
        add(element.text)
        for child in element:
            if child.tag in ["bpt", "ept"] and child.get("i") not in partnered:
                add("", ("it", "begin" if child.tag == "bpt" else "end", child.text))
            elif child.tag == "bpt":
                open_tags.append(child)
            elif child.tag == "ept":
                [begin] = [tag for tag in open_tags if tag.get("i") == child.get("i")]
                assert begin.text[1:] == child.text[2:]
                open_tags.remove(begin)
            elif child.tag == "hi":
                open_tags.append(child)
                walk(child)
                open_tags.remove(child)
            else:
                add("", (child.tag, child.get("pos"), child.text))
            add(child.tail)

    walk(seg)
    assert not open_tags
    return found


def text_of(seg):
    return "".join(run.text for run in runs(seg))


def wording(found):
    return "".join(run.text or f"[{run.mark}]" for run in found)


def formatting(found):
    """Lists each mark, and each character but whitespace, with its tags."""
    return [
        (item, run.tags)
        for run in found
        for item in ([run.mark] if run.mark else "".join(run.text.split()))
    ]


def events(element):
    """Lists where each tag opens and closes, and None for whatever stands between them."""
    found = [None] if element.text else []
    for child in element:
        if child.tag == "hi":
            found += [("open", child), *events(child), ("close", child)]
        elif child.tag in ["bpt", "ept"]:
            found.append(("open" if child.tag == "bpt" else "close", child.text.strip("</>")))
        else:
            found.append(None)
        found += [None] if child.tail else []
    return found


def nests(seg):
    open_tags = []
    for kind, tag in filter(None, events(seg)):
        if kind == "open":
            open_tags.append(tag)
        elif not open_tags or open_tags.pop() != tag:
            return False
    return not open_tags


def bookmarks(seg):
    """Lists the pairs of tags that have nothing but tags between them."""
    found, just_opened = [], set()
    for event in events(seg):
        if event is None:
            just_opened.clear()
        elif event[0] == "open":
            just_opened.add(event[1])
        elif event[1] in just_opened:
            found.append(event[1])
    return found


def properties(tu, kind):
    return [prop.text for prop in tu.findall("prop") if prop.get("type") == kind]


def check_tag_numbers(tu):
    """Each <bpt> has an <ept> of its own, and an x stands for the same tag in every language."""
    for seg in tu.iter("seg"):
        assert ids(seg, "bpt") == ids(seg, "ept") == sorted(set(ids(seg, "bpt")))
    links = {(tag.get("x"), tag.text) for tag in tu.iter("bpt")}
    assert len(links) == len({link for link, _ in links}) == len({code for _, code in links})


def read_pieces():
    """Returns each paragraph's places, with the entry that stands at each."""
    pieces, seen = collections.defaultdict(list), set()
    for tu in ElementTree.parse("out.tmx").iter("tu"):
        check_tag_numbers(tu)
        places = [json.loads(text) for text in properties(tu, "x-occurrence")]
        client = tuple(properties(tu, "x-client"))
        key = (client, tu.get("segtype"), *(ElementTree.tostring(seg) for seg in tu.iter("seg")))
        assert key not in seen if client else len(places) == 1
        seen.add(key)
        for place in places:
            pieces[place["paragraph"]].append((place, tu))
    return pieces


def check_rejoins(original, own):
    assert [(place["piece"], place["pieces"]) for place, _ in own] == [
        (at + 1, len(own)) for at in range(len(own))
    ]
    for side, seg in enumerate(original.iter("seg")):
        parts, joined = [tu.findall("tuv/seg")[side] for _, tu in own], []
        for (place, _), part in zip(own, parts):
            before, after = place["space_before"][side], place["space_after"][side]
            assert not (before + after).strip()
            joined += [Run(before, None, []), *runs(part), Run(after, None, [])]
        joined = [run for run in joined if run.text or run.mark]
        assert wording(joined) == wording(runs(seg))
        assert formatting(joined) == formatting(runs(seg))
        assert all(map(nests, parts)) or not nests(seg)
        assert set(bookmarks(seg)) <= {tag for part in parts for tag in bookmarks(part)}


def check_pairing(drawn, own):
    """A paragraph that's cut has the very pairs that it was drawn from."""
    assert drawn.obstacle is None and all(tu.get("segtype") == "sentence" for _, tu in own)
    if drawn.pairs:
        written = [[text_of(seg).split() for seg in tu.iter("seg")] for _, tu in own]
        assert written == [[pair["en"], pair["de"]] for pair in drawn.pairs]


os.makedirs("lists", exist_ok=True)
for language in ["en", "de"]:
    with open(f"lists/{language}.txt", "w") as file:
        file.write("Dr.\n")
paragraphs = [drawing.paragraph(drawing.rng.randint(1, 6)) for _ in range(COUNT - 1)]
paragraphs.append(drawing.paragraph(2_000))  # A whole document, stored as one paragraph.
with open("archive.tmx", "w", encoding="utf-8") as file:
    file.write('<tmx version="1.4"><header srclang="en"/><body>\n')
    file.writelines(drawn.xml for drawn in paragraphs)
    file.write("</body></tmx>\n")
arguments = "archive.tmx -a lists -o out.tmx -r report.csv".split()
subprocess.run([os.environ["PROGRAM"], *arguments], check=True)

pieces, whole = read_pieces(), []
for number, drawn in enumerate(paragraphs, 1):
    original = ElementTree.fromstring(drawn.xml)
    own = sorted(pieces.pop(number), key=lambda piece: piece[0]["piece"])
    try:
        check_rejoins(original, own)
        assert all(properties(tu, "x-client") == properties(original, "x-client") for _, tu in own)
        if own[0][1].get("segtype") == "paragraph":
            assert len(own) == 1
            whole.append(number)
        else:
            check_pairing(drawn, own)
    except AssertionError:
        print(f"Paragraph {number} came out wrong: {drawn.xml[:2000]}", file=sys.stderr)
        raise
assert not pieces

csv.field_size_limit(sys.maxsize)
with open("report.csv", encoding="utf-8-sig", newline="") as file:
    assert [int(row["paragraph"]) for row in csv.DictReader(file)] == whole

# A twentieth of the translations are unrelated or blank, and few others should stay whole unless
# they have a stray tag.
plain = [at for at, drawn in enumerate(paragraphs, 1) if "partner" not in (drawn.obstacle or "")]
assert len(plain) * 0.04 < len(set(plain) & set(whole)) < len(plain) * 0.1, len(whole)
