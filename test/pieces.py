"""Reads the pairs that were written, and checks the rules that hold however a paragraph was cut."""
import collections
import json
import xml.etree.ElementTree as ElementTree

from model import LANGUAGE, details, properties, sides
from segs import Run, bookmarks, formatting, ids, nests, notes, runs, text_of, wording


def check_tag_numbers(tu):
    """Each <bpt> has an <ept> of its own, and an x stands for the same tag in every language."""
    for seg in tu.iter("seg"):
        assert ids(seg, "bpt") == ids(seg, "ept") == sorted(set(ids(seg, "bpt")))
    links = {(tag.get("x"), tag.text) for tag in tu.iter("bpt")}
    assert len(links) == len({link for link, _ in links}) == len({code for _, code in links})


def check_metadata(tu, origins):
    """An entry has its client, and what its paragraphs say about themselves and each language."""

    def first_values(all_attributes):
        return dict(collections.ChainMap(*all_attributes))

    def each_once(all_details):
        return list(dict.fromkeys(detail for own in all_details for detail in own))

    client = origins[0].client
    named = [("prop", (("type", "x-client"),), client)] if client else []
    assert details(tu, ["x-occurrence"]) == named + each_once(own.details for own in origins)
    assert tu.attrib == first_values(own.attributes for own in origins) | {
        "segtype": tu.get("segtype"),
        "srclang": next(iter(sides(tu))),
    }
    for language, tuv in sides(tu).items():
        theirs = [sides(own.tu)[language] for own in origins]
        assert details(tuv) == each_once(map(details, theirs))
        assert tuv.attrib == first_values(side.attrib for side in theirs)


def read_pieces(originals):
    """Returns each paragraph's places in order, with the entry that stands at each."""
    pieces, seen = collections.defaultdict(list), set()
    for tu in ElementTree.parse("out.tmx").iter("tu"):
        places = [json.loads(text) for text in properties(tu, "x-occurrence")]
        origins = [originals[place["file"], place["paragraph"]] for place in places]
        [client] = {original.client for original in origins}
        segs = [ElementTree.tostring(seg) for seg in tu.iter("seg")]
        key = (client, tu.get("segtype"), *sides(tu), *segs)
        assert key not in seen if client else len(places) == 1
        seen.add(key)
        check_tag_numbers(tu)
        check_metadata(tu, origins)
        for place in places:
            pieces[place["file"], place["paragraph"]].append((place, tu))
    for own in pieces.values():
        own.sort(key=lambda piece: piece[0]["piece"])
    return pieces


def written(own):
    """What stands at each of a paragraph's places, whatever it was combined with."""
    return [
        (place, tu.get("segtype"), [ElementTree.tostring(seg) for seg in tu.iter("seg")])
        for place, tu in own
    ]


def check_places(original, own):
    sources = [None] + [text_of(tu.find("tuv/seg")) for _, tu in own] + [None]
    for number, (place, tu) in enumerate(own, 1):
        assert (place["piece"], place["pieces"]) == (number, len(own))
        assert place.get("id") == original.tu.get("tuid")
        assert place.get("previous") == sources[number - 1]
        assert place.get("next") == sources[number + 1]
        assert tu.get("srclang") == original.source_language
        assert sorted(tuv.get(LANGUAGE) for tuv in tu.iter("tuv")) == sorted(sides(original.tu))


def check_rejoins(original, own):
    for language, tuv in sides(original.tu).items():
        seg, parts, joined = tuv.find("seg"), [sides(tu)[language].find("seg") for _, tu in own], []
        for (place, tu), part in zip(own, parts):
            side = list(sides(tu)).index(language)
            before, after = place["space_before"][side], place["space_after"][side]
            assert not (before + after).strip()
            joined += [Run(before, None, []), *runs(part), Run(after, None, [])]
        joined = [run for run in joined if run.text or run.standalone]
        assert wording(joined) == wording(runs(seg))
        assert formatting(joined) == formatting(runs(seg))
        assert all(map(nests, parts)) or not nests(seg)
        assert notes(seg) == set().union(*map(notes, parts))
        assert set(bookmarks(seg)) <= {tag for part in parts for tag in bookmarks(part)}
