#!/usr/bin/env python3
"""Runs $PROGRAM on a generated archive, and checks every rule on the files that it writes.

They're read with Python's own XML, JSON and CSV parsers. An argument sets the number of paragraphs.
"""
import collections
import csv
import json
import os
import random
import subprocess
import sys
import xml.etree.ElementTree as ElementTree
from xml.sax.saxutils import escape

COUNT = int(sys.argv[1]) if len(sys.argv) > 1 else 5_000
WORDS = "the lid tank water größe été & <seal> \"hot\" it's 😀 Dr. Berlin 1,200".split()
SPACES = [" "] * 12 + ["  ", "\n", "\t", "\u00a0", "\r\n"]
rng = random.Random(1)


def sentence():
    if rng.random() < 0.2:
        return ["Keep", "this", "manual."]
    return ["Then"] + rng.choices(WORDS, k=rng.randint(2, 20)) + ["end" + rng.choice("..?!")]


def segment(sentences, seed):
    """Joins the words with odd whitespace, and scatters tags that take no notice of sentences."""
    tags = random.Random(seed)
    out, closers = [rng.choice(["", "", " "])], []
    for number, word in enumerate(word for words in sentences for word in words):
        roll = tags.random()
        if roll < 0.02:
            out.append(f'<bpt i="{number}" x="{number}">&lt;b{number}&gt;</bpt>')
            closers.append(f'<ept i="{number}">&lt;/b{number}&gt;</ept>')
        elif roll < 0.03:
            out.append(f'<hi type="h{number}">')
            closers.append("</hi>")
        elif roll < 0.04:
            out.append(f"<ph>picture {number}</ph>")
        out.append(escape(word + rng.choice(SPACES), {"\r": "&#13;"}))
        if closers and tags.random() < 0.15:
            out.append(closers.pop())
    return "".join(out + closers[::-1])


def unit(size):
    source = [sentence() for _ in range(size)]
    target = list(source)
    roll = rng.random()
    if roll < 0.15 and size > 1:
        target[:2] = [target[0][:-1] + ["and"] + target[1]]
    elif roll < 0.2:
        target = [sentence() for _ in range(rng.randint(0, 5))]
    if rng.random() < 0.5:
        source, target = target, source
    client = rng.choice(["Acme", "acme", "Bolt &amp; Sons", None])
    seed = rng.random()
    return (
        "<tu>" + (f'<prop type="x-client">{client}</prop>' if client else "")
        + f'<tuv xml:lang="en"><seg>{segment(source, seed)}</seg></tuv>'
        + f'<tuv xml:lang="de"><seg>{segment(target, seed)}</seg></tuv></tu>\n'
    )


def runs(seg):
    """Lists the text and the placeholders with their formatting, and checks that the tags nest."""
    found, open_tags = [], []

    def walk(element):
        found.append((element.text or "", tuple(open_tags)))
        for child in element:
            if child.tag == "bpt":
                open_tags.append(child)
            elif child.tag == "ept":
                begin = open_tags.pop()
                assert begin.get("i") == child.get("i") and begin.text[1:] == child.text[2:]
            elif child.tag == "hi":
                open_tags.append(child)
                walk(child)
                assert open_tags.pop() is child
            else:
                found.append((f"[{child.text}]", tuple(open_tags)))
            found.append((child.tail or "", tuple(open_tags)))

    walk(seg)
    assert not open_tags
    return [(text, [tag.get("type") or tag.text for tag in tags]) for text, tags in found]


def wording(found):
    return "".join(text for text, _ in found)


def formatting(found):
    return [(word, tags) for text, tags in found for word in text.split()]


def properties(tu, kind):
    return [prop.text for prop in tu.findall("prop") if prop.get("type") == kind]


os.makedirs("lists", exist_ok=True)
for language in ["en", "de"]:
    with open(f"lists/{language}.txt", "w") as file:
        file.write("Dr.\n")
with open("archive.tmx", "w", encoding="utf-8") as file:
    file.write('<tmx version="1.4"><header srclang="en"/><body>\n')
    file.writelines(unit(rng.randint(1, 6)) for _ in range(COUNT - 1))
    file.write(unit(2_000) + "</body></tmx>\n")  # A whole document, stored as one paragraph.
arguments = "archive.tmx -a lists -o out.tmx -r report.csv".split()
subprocess.run([os.environ["PROGRAM"], *arguments], check=True)

pieces, seen = collections.defaultdict(list), set()
for tu in ElementTree.parse("out.tmx").iter("tu"):
    places = [json.loads(text) for text in properties(tu, "x-occurrence")]
    client = tuple(properties(tu, "x-client"))
    key = (client, tu.get("segtype"), *(ElementTree.tostring(seg) for seg in tu.iter("seg")))
    assert key not in seen if client else len(places) == 1
    seen.add(key)
    for place in places:
        pieces[place["paragraph"]].append((place, tu))

whole = []
for number, original in enumerate(ElementTree.parse("archive.tmx").iter("tu"), 1):
    own = sorted(pieces.pop(number), key=lambda piece: piece[0]["piece"])
    assert [(place["piece"], place["pieces"]) for place, _ in own] == [
        (at + 1, len(own)) for at in range(len(own))
    ]
    assert all(properties(tu, "x-client") == properties(original, "x-client") for _, tu in own)
    if own[0][1].get("segtype") == "paragraph":
        assert len(own) == 1
        whole.append(number)
    for side, seg in enumerate(original.iter("seg")):
        joined = []
        for place, tu in own:
            joined.append((place["space_before"][side], []))
            joined += runs(tu.findall("tuv/seg")[side])
            joined.append((place["space_after"][side], []))
        assert wording(joined) == wording(runs(seg)), number
        assert formatting(joined) == formatting(runs(seg)), number
assert not pieces

csv.field_size_limit(sys.maxsize)
with open("report.csv", encoding="utf-8-sig", newline="") as file:
    assert [int(row["paragraph"]) for row in csv.DictReader(file)] == whole

# A twentieth of the translations are unrelated, and few others should stay whole.
assert COUNT * 0.04 < len(whole) < COUNT * 0.1, len(whole)
