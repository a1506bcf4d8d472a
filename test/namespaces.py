#!/usr/bin/env python3
"""Runs $PROGRAM on archives that declare prefixes anywhere, and reads its pairs with Python's parser.

There are so few prefixes, meanings and sentences that they often clash in a combined pair.
"""
import json
import os
import pathlib
import random
import subprocess
import xml.etree.ElementTree as ElementTree

PREFIXES = ["a", "b", "a2", "a3"]
MEANINGS = ["urn:one", "urn:two", "urn:three&amp;four"]
rng = random.Random(1)


def element(name, scope, content=lambda scope: "", plain=""):
    """Draws an element that may declare prefixes, and use any that it has."""
    declared = {prefix: rng.choice(MEANINGS) for prefix in PREFIXES if rng.random() < 0.12}
    scope = scope | declared
    attributes = [f'xmlns:{prefix}="{meaning}"' for prefix, meaning in declared.items()]
    used = {(scope[prefix], rng.choice("pq")): prefix for prefix in scope if rng.random() < 0.3}
    attributes += [f'{prefix}:{local}="{rng.randrange(2)}"' for (_, local), prefix in used.items()]
    rng.shuffle(attributes)
    if name == "own" and scope:
        name = f"{rng.choice(list(scope))}:own"
    return f"<{name} {plain} {' '.join(attributes)}>{content(scope)}</{name}>"


def formatted(scope):
    """Two sentences, with a pair of tags that's carried out of one <hi> and into another."""

    def first(inner):
        return "Open " + element("bpt", inner, plain='i="1" type="begin"') + "it."

    def second(inner):
        return "all" + element("ept", inner, plain='i="1" type="end"')

    def footnote(inner):
        return element("sub", inner, lambda deeper: element("own", deeper, plain='type="inner"'))

    return (
        element("hi", scope, first, 'type="first"')
        + " Then fill "
        + element("hi", scope, second, 'type="second"')
        + element("ph", scope, footnote, 'type="note"')
        + " of the tanks."
    )


def details(scope):
    names = rng.sample(["note", "own"], rng.randrange(3))
    return "".join(element(name, scope, lambda inner: element("own", inner)) for name in names)


def unit(scope):
    plain = f"Add {rng.randrange(200)} cups."
    text = rng.choice([formatted, lambda _: plain, lambda inner: "Go" + element("ph", inner) + "."])

    def side(inner):
        return details(inner) + element("seg", inner, text)

    sides = [element("tuv", scope, side, f'xml:lang="{language}"') for language in ["en", "de"]]
    return details(scope) + "".join(sides)


def body(scope):
    return "".join(element("tu", scope, unit) for _ in range(20))


def archive(scope):
    return element("header", scope) + "".join(element("body", scope, body) for _ in range(4))


def prefixed(element):
    return {name: value for name, value in element.items() if name.startswith("{urn:")}


def meanings(parent):
    """What the names of the elements inside it mean, apart from the tool's own properties."""
    return {
        (inner.tag, inner.get("type"), frozenset(prefixed(inner).items()))
        for inner in parent.iter()
        if inner.tag not in ["tu", "tuv", "seg", "prop"]
    }


def own_details(parent):
    return set().union(*(meanings(child) for child in parent if child.tag not in ["tuv", "seg"]))


def check_merged(written, originals):
    """A <tu> or a <tuv> has the first value of each attribute, and each note."""
    assert prefixed(written) == {
        name: value for original in originals[::-1] for name, value in prefixed(original).items()
    }
    assert own_details(written) == set().union(*map(own_details, originals))


units = {}
for name in (names := [f"{number}.tmx" for number in range(30)]):
    pathlib.Path(name).write_text(element("tmx", {}, archive))
    for number, tu in enumerate(ElementTree.parse(name).iter("tu"), 1):
        units[name, number] = tu
for language in ["en", "de"]:
    pathlib.Path(f"{language}.txt").touch()
options = "-a . -o out.tmx -r report.csv --client Acme".split()
subprocess.run([os.environ["PROGRAM"], *names, *options], check=True)

inline, combined = {(where, side): set() for where in units for side in [0, 1]}, 0
for tu in ElementTree.parse("out.tmx").iter("tu"):
    assert tu.get("segtype") == "sentence"
    places = [json.loads(prop.text) for prop in tu.findall("prop[@type='x-occurrence']")]
    origins = [(place["file"], place["paragraph"]) for place in places]
    combined += len(origins) > 1
    check_merged(tu, [units[where] for where in origins])
    for side, tuv in enumerate(tu.findall("tuv")):
        check_merged(tuv, [units[where].findall("tuv")[side] for where in origins])
        for where in origins:
            inline[where, side] |= meanings(tuv.find("seg"))

for (where, side), found in inline.items():
    assert found == meanings(units[where].findall("tuv/seg")[side]), where
assert combined > 150
