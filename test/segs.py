"""Reads the text and the tags of a <seg>, in an archive or in the pairs."""
import collections

# Some text, or else a standalone element such as a <ph>, with the codes of the tags around it.
Run = collections.namedtuple("Run", "text standalone tags")


def ids(seg, name):
    return sorted(tag.get("i") for tag in seg.iter(name))


def runs(seg):
    """Lists a <seg>'s runs. A <bpt> or an <ept> with no partner counts as an <it>."""
    found, open_tags = [], []
    partnered = set(ids(seg, "bpt")) & set(ids(seg, "ept"))

    def add(text, standalone=None):
        if text or standalone:
            codes = [tag.get("type") or tag.text for tag in open_tags]
            found.append(Run(text or "", standalone, codes))

    def walk(element):
        add(element.text)
        for child in element:
            if child.tag in ["bpt", "ept"] and child.get("i") not in partnered:
                add("", ("it", "begin" if child.tag == "bpt" else "end", child.text))
            elif child.tag == "bpt":
                open_tags.append(child)
            elif child.tag == "ept":
                [begin] = [tag for tag in open_tags if tag.get("i") == child.get("i")]
                assert begin.text[1:] == child.text[2:]
                open_tags.remove(begin)
            elif child.tag == "hi":
                open_tags.append(child)
                walk(child)
                open_tags.remove(child)
            else:
                add("", (child.tag, child.get("pos"), "".join(child.itertext())))
            add(child.tail)

    walk(seg)
    assert not open_tags
    return found


def text_of(seg):
    return "".join(run.text for run in runs(seg))


def wording(found):
    return "".join(run.text or f"[{run.standalone}]" for run in found)


def formatting(found):
    """Lists each standalone element, and each character but whitespace, with its tags."""
    return [
        (item, run.tags)
        for run in found
        for item in ([run.standalone] if run.standalone else "".join(run.text.split()))
    ]


def events(element):
    """Lists where each tag opens and closes, and None for whatever stands between them."""
    found = [None] if element.text else []
    for child in element:
        if child.tag == "hi":
            found += [("open", child.get("type")), *events(child), ("close", child.get("type"))]
        elif child.tag in ["bpt", "ept"]:
            found.append(("open" if child.tag == "bpt" else "close", child.text.strip("</>")))
        else:
            found.append(None)
        found += [None] if child.tail else []
    return found


def nests(seg):
    open_tags = []
    for kind, tag in filter(None, events(seg)):
        if kind == "open":
            open_tags.append(tag)
        elif not open_tags or open_tags.pop() != tag:
            return False
    return not open_tags


def bookmarks(seg):
    """Lists the pairs of tags that have nothing but tags between them."""
    found, just_opened = [], set()
    for event in events(seg):
        if event is None:
            just_opened.clear()
        elif event[0] == "open":
            just_opened.add(event[1])
        elif event[1] in just_opened:
            found.append(event[1])
    return found


def notes(seg):
    """The text that's inside the tags' codes."""
    return {"".join(note.itertext()) for note in seg.iter("sub")}
