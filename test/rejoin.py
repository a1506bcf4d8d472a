#!/usr/bin/env python3
"""Runs $PROGRAM on generated archives, and checks every rule on the files that it writes.

They're read with Python's own XML, JSON and CSV parsers. An argument sets the number of paragraphs
in each run.
"""
import collections
import csv
import dataclasses
import json
import os
import pathlib
import re
import subprocess
import sys
import xml.etree.ElementTree as ElementTree

import drawing

COUNT = int(sys.argv[1]) if len(sys.argv) > 1 else 2_500
LANGUAGE = "{http://www.w3.org/XML/1998/namespace}lang"
USUAL = ["x-client", "client"]

# Some text, or else a mark such as a placeholder, with the codes of the tags that are open there.
Run = collections.namedtuple("Run", "text mark tags")


@dataclasses.dataclass
class Original:
    """A paragraph of an archive, as README.md and NOTES.md say to read it."""

    drawn: drawing.Paragraph
    line: int
    tu: ElementTree.Element
    source_language: str
    client: str | None
    is_renamed: bool
    attributes: dict
    details: list


def ids(seg, name):
    return sorted(tag.get("i") for tag in seg.iter(name))


def runs(seg):
    """Lists a <seg>'s runs. A <bpt> or an <ept> with no partner counts as an <it>."""
    found, open_tags = [], []
    partnered = set(ids(seg, "bpt")) & set(ids(seg, "ept"))

    def add(text, mark=None):
        if text or mark:
            found.append(Run(text or "", mark, [tag.get("type") or tag.text for tag in open_tags]))

    def walk(element):
        add(element.text)
        for child in element:
            if child.tag in ["bpt", "ept"] and child.get("i") not in partnered:
                add("", ("it", "begin" if child.tag == "bpt" else "end", child.text))
            elif child.tag == "bpt":
                open_tags.append(child)
            elif child.tag == "ept":
                [begin] = [tag for tag in open_tags if tag.get("i") == child.get("i")]
                assert begin.text[1:] == child.text[2:]
                open_tags.remove(begin)
            elif child.tag == "hi":
                open_tags.append(child)
                walk(child)
                open_tags.remove(child)
            else:
                add("", (child.tag, child.get("pos"), "".join(child.itertext())))
            add(child.tail)

    walk(seg)
    assert not open_tags
    return found


def text_of(seg):
    return "".join(run.text for run in runs(seg))


def wording(found):
    return "".join(run.text or f"[{run.mark}]" for run in found)


def formatting(found):
    """Lists each mark, and each character but whitespace, with its tags."""
    return [
        (item, run.tags)
        for run in found
        for item in ([run.mark] if run.mark else "".join(run.text.split()))
    ]


def events(element):
    """Lists where each tag opens and closes, and None for whatever stands between them."""
    found = [None] if element.text else []
    for child in element:
        if child.tag == "hi":
            found += [("open", child.get("type")), *events(child), ("close", child.get("type"))]
        elif child.tag in ["bpt", "ept"]:
            found.append(("open" if child.tag == "bpt" else "close", child.text.strip("</>")))
        else:
            found.append(None)
        found += [None] if child.tail else []
    return found


def nests(seg):
    open_tags = []
    for kind, tag in filter(None, events(seg)):
        if kind == "open":
            open_tags.append(tag)
        elif not open_tags or open_tags.pop() != tag:
            return False
    return not open_tags


def bookmarks(seg):
    """Lists the pairs of tags that have nothing but tags between them."""
    found, just_opened = [], set()
    for event in events(seg):
        if event is None:
            just_opened.clear()
        elif event[0] == "open":
            just_opened.add(event[1])
        elif event[1] in just_opened:
            found.append(event[1])
    return found


def notes(seg):
    """The text that's inside the tags' codes."""
    return {"".join(note.itertext()) for note in seg.iter("sub")}


def is_property(element, kinds):
    return element.tag == "prop" and element.get("type").lower() in kinds


def properties(parent, *kinds):
    return [child.text for child in parent if is_property(child, kinds)]


def details(parent, except_for=()):
    return [
        (child.tag, tuple(child.items()), child.text)
        for child in parent
        if child.tag in ["note", "prop"] and not is_property(child, except_for)
    ]


def sides(tu):
    return {tuv.get(LANGUAGE): tuv for tuv in tu.iter("tuv")}


def names(parent, kinds):
    return {name.strip() for name in properties(parent.iter(), *kinds)} - {""}


def client_of(tu, header, kinds, fallback):
    for parent, deciding in [(tu, kinds), (tu, USUAL), (header, kinds), (header, USUAL)]:
        if found := names(parent, deciding):
            return found.pop() if len(found) == 1 else None
    return fallback and fallback.strip()


def mark_former_clients(tu, client):
    for own in tu.iter():
        if is_property(own, ["x-client"]) and own.text.strip() not in ["", client]:
            own.set("type", "x-former-client")


def drop_rewritten(tu, kinds, client):
    for own in list(tu):
        says_client = client and is_property(own, kinds + USUAL) and own.text.strip() in ["", client]
        if says_client or is_property(own, ["x-occurrence"]):
            tu.remove(own)


def read_originals(archives, kinds, fallback, renamings={}):
    """Returns the paragraphs in order, by their file and number."""
    originals = {}
    for archive in archives:
        header, line = ElementTree.fromstring(archive.header), 2
        for number, drawn in enumerate(archive.paragraphs, 1):
            tu = ElementTree.fromstring(drawn.xml)
            old = client_of(tu, header, kinds, fallback)
            client, is_renamed = renamings.get(old, old), old in renamings
            keeps_old = is_renamed and old in names(tu, kinds + USUAL)
            former = [("prop", (("type", "x-former-client"),), old)] if keeps_old else []
            named = tu.get("srclang") or header.get("srclang")
            source = named if named in sides(tu) else next(iter(sides(tu)))
            attributes = {
                name: value
                for name, value in header.items() + tu.items()
                if name not in ["tuid", "srclang"]
            }
            is_overruled = is_renamed or names(tu, kinds)
            drop_rewritten(tu, kinds, old)
            drop_rewritten(tu, kinds, client)
            if is_overruled:
                mark_former_clients(tu, client)
            originals[archive.name, number] = Original(
                drawn, line, tu, source, client, is_renamed, attributes, former + details(tu)
            )
            line += drawn.xml.count("\n")
    return originals


def check_tag_numbers(tu):
    """Each <bpt> has an <ept> of its own, and an x stands for the same tag in every language."""
    for seg in tu.iter("seg"):
        assert ids(seg, "bpt") == ids(seg, "ept") == sorted(set(ids(seg, "bpt")))
    links = {(tag.get("x"), tag.text) for tag in tu.iter("bpt")}
    assert len(links) == len({link for link, _ in links}) == len({code for _, code in links})


def check_metadata(tu, origins):
    """An entry has its client, and what its paragraphs say about themselves and each language."""

    def first_values(all_attributes):
        return dict(collections.ChainMap(*all_attributes))

    def each_once(all_details):
        return list(dict.fromkeys(detail for own in all_details for detail in own))

    client = origins[0].client
    named = [("prop", (("type", "x-client"),), client)] if client else []
    assert details(tu, ["x-occurrence"]) == named + each_once(own.details for own in origins)
    assert tu.attrib == first_values(own.attributes for own in origins) | {
        "segtype": tu.get("segtype"),
        "srclang": next(iter(sides(tu))),
    }
    for language, tuv in sides(tu).items():
        theirs = [sides(own.tu)[language] for own in origins]
        assert details(tuv) == each_once(map(details, theirs))
        assert tuv.attrib == first_values(side.attrib for side in theirs)


def read_pieces(originals):
    """Returns each paragraph's places, with the entry that stands at each."""
    pieces, seen = collections.defaultdict(list), set()
    for tu in ElementTree.parse("out.tmx").iter("tu"):
        places = [json.loads(text) for text in properties(tu, "x-occurrence")]
        origins = [originals[place["file"], place["paragraph"]] for place in places]
        [client] = {original.client for original in origins}
        segs = [ElementTree.tostring(seg) for seg in tu.iter("seg")]
        key = (client, tu.get("segtype"), *sides(tu), *segs)
        assert key not in seen if client else len(places) == 1
        seen.add(key)
        check_tag_numbers(tu)
        check_metadata(tu, origins)
        for place in places:
            pieces[place["file"], place["paragraph"]].append((place, tu))
    return pieces


def check_places(original, own):
    sources = [None] + [text_of(tu.find("tuv/seg")) for _, tu in own] + [None]
    for number, (place, tu) in enumerate(own, 1):
        assert (place["piece"], place["pieces"]) == (number, len(own))
        assert place.get("id") == original.tu.get("tuid")
        assert place.get("previous") == sources[number - 1]
        assert place.get("next") == sources[number + 1]
        assert tu.get("srclang") == original.source_language
        assert sorted(tuv.get(LANGUAGE) for tuv in tu.iter("tuv")) == sorted(sides(original.tu))


def check_rejoins(original, own):
    for language, tuv in sides(original.tu).items():
        seg, parts, joined = tuv.find("seg"), [sides(tu)[language].find("seg") for _, tu in own], []
        for (place, tu), part in zip(own, parts):
            side = list(sides(tu)).index(language)
            before, after = place["space_before"][side], place["space_after"][side]
            assert not (before + after).strip()
            joined += [Run(before, None, []), *runs(part), Run(after, None, [])]
        joined = [run for run in joined if run.text or run.mark]
        assert wording(joined) == wording(runs(seg))
        assert formatting(joined) == formatting(runs(seg))
        assert all(map(nests, parts)) or not nests(seg)
        assert notes(seg) == set().union(*map(notes, parts))
        assert set(bookmarks(seg)) <= {tag for part in parts for tag in bookmarks(part)}


def check_pairing(drawn, own):
    """A paragraph that's cut has the very pairs that it was drawn from."""
    assert drawn.obstacle is None and all(tu.get("segtype") == "sentence" for _, tu in own)
    if drawn.pairs:
        assert drawn.pairs == [
            {language: text_of(tuv.find("seg")).split() for language, tuv in sides(tu).items()}
            for _, tu in own
        ]


def check_clients(drawn, kinds, renamings, own):
    """Each entry has every client's name that its paragraph has, and is filed under no other,
    unless that's the new name of one of them."""
    named = names(ElementTree.fromstring(drawn.xml), kinds + USUAL)
    allowed = named | {renamings.get(name, name) for name in named}
    for _, tu in own:
        assert named <= names(tu, kinds + USUAL + ["x-former-client"])
        assert not named or {name.strip() for name in properties(tu, "x-client")} - {""} <= allowed


def as_cell(text):
    """The report puts a ' before what a spreadsheet might run as a formula."""
    return f"'{text}" if text.startswith(tuple("=@\t\r\n")) else text


def shown(seg):
    """The report has one space for placeholders between two characters that aren't whitespace."""
    text = "".join(run.text or "\0" * (run.mark[0] == "ph") for run in runs(seg))
    return re.sub(r"(?<=[^\s\0])\0+(?=[^\s\0])", " ", text).replace("\0", "")


def check_row(row, original, own):
    [(_, tu)] = own
    source, *targets = map(shown, tu.iter("seg"))
    assert (row["source"], row["target"]) == (as_cell(source), as_cell("\n".join(targets)))
    assert (row["id"], row["client"]) == (original.tu.get("tuid", ""), original.client or "")
    assert int(row["line"]) == original.line
    assert row["reason"] == original.drawn.obstacle if original.drawn.obstacle else row["reason"]


def cuts(pieces):
    """What stands at each place, whatever it was combined with."""
    return {
        json.dumps(place): (tu.get("segtype"), *map(ElementTree.tostring, tu.iter("seg")))
        for own in pieces.values()
        for place, tu in own
    }


def check_run(client_property=None, client=None, renamings={}):
    archives = drawing.archives(COUNT)
    for archive in archives:
        pathlib.Path(archive.name).write_bytes(archive.bytes())
    command = [os.environ["PROGRAM"], *(archive.name for archive in archives)]
    command += "-a lists -o out.tmx -r report.csv".split()
    command += ["--client-property", client_property] if client_property else []
    command += ["--client", client] if client else []
    options = [f"--rename-client={old}={new}" for old, new in renamings.items()]
    printed = subprocess.run(command + options, check=True, capture_output=True, text=True).stderr
    assert all(pathlib.Path(archive.name).read_bytes() == archive.bytes() for archive in archives)

    kinds = [client_property] if client_property else []
    originals = read_originals(archives, kinds, client, renamings)
    pieces, whole = read_pieces(originals), []
    with open("report.csv", encoding="utf-8-sig", newline="") as file:
        rows = [((row["file"], int(row["paragraph"])), row) for row in csv.DictReader(file)]
    row_at = dict(rows)
    for where, original in originals.items():
        own = sorted(pieces[where], key=lambda piece: piece[0]["piece"])
        try:
            assert own
            check_clients(original.drawn, kinds, renamings, own)
            check_places(original, own)
            check_rejoins(original, own)
            if own[0][1].get("segtype") == "paragraph":
                whole.append(where)
                check_row(row_at[where], original, own)
            else:
                check_pairing(original.drawn, own)
        except Exception:
            print(f"{where} came out wrong: {original.drawn.xml[:2000]}", file=sys.stderr)
            raise
    assert [where for where, _ in rows] == whole

    # Of the paragraphs in two languages with no stray tag, a twentieth have a translation that's
    # unrelated or blank, and few others should stay whole. The long document isn't one of them.
    plain = {at for at, own in originals.items() if own.drawn.obstacle in [None, drawing.BLANK]}
    assert len(plain) * 0.04 < len(plain.intersection(whole)) < len(plain) * 0.1, len(whole)
    assert max(map(len, pieces.values())) >= 1_999

    if renamings:
        count = sum(original.is_renamed for original in originals.values())
        assert count and printed.endswith(f"Paragraphs with a renamed client: {count}\n")
        subprocess.run(command, check=True, capture_output=True)
        assert cuts(pieces) == cuts(read_pieces(read_originals(archives, kinds, client)))


def prepare():
    csv.field_size_limit(sys.maxsize)
    os.makedirs("lists", exist_ok=True)
    for name in ["en", "de", "fr"]:
        pathlib.Path(f"lists/{name}.txt").write_text("Dr.\n")


if __name__ == "__main__":
    prepare()
    check_run()
    check_run(client="Acme")
    check_run(client_property="x-owner", client=" Bolt & Sons\u00a0")
    check_run(client="Cork", renamings={"acme": "Acme", "Cork": "Acme", "Nobody": "Dax"})
    check_run(client_property="x-owner", renamings={"Acme": "Bolt & Sons", "Dax": "<D=x>"})
