"""A plain model of how an archive is read: each paragraph's client, source language and details."""
import dataclasses
import xml.etree.ElementTree as ElementTree

import drawing

LANGUAGE = "{http://www.w3.org/XML/1998/namespace}lang"
USUAL = ["x-client", "client"]


@dataclasses.dataclass
class Original:
    """A paragraph of an archive, as README.md and NOTES.md say to read it."""

    drawn: drawing.Paragraph
    line: int
    tu: ElementTree.Element
    source_language: str
    client: str | None
    is_renamed: bool
    attributes: dict
    details: list


def is_property(element, kinds):
    return element.tag == "prop" and element.get("type").lower() in kinds


def properties(parent, *kinds):
    return [child.text for child in parent if is_property(child, kinds)]


def details(parent, except_for=()):
    return [
        (child.tag, tuple(child.items()), child.text)
        for child in parent
        if child.tag in ["note", "prop"] and not is_property(child, except_for)
    ]


def sides(tu):
    return {tuv.get(LANGUAGE): tuv for tuv in tu.iter("tuv")}


def names(parent, kinds):
    return {name.strip() for name in properties(parent.iter(), *kinds)} - {""}


def client_of(tu, header, kinds, fallback):
    for parent, deciding in [(tu, kinds), (tu, USUAL), (header, kinds), (header, USUAL)]:
        if found := names(parent, deciding):
            return found.pop() if len(found) == 1 else None
    return fallback and fallback.strip()


def retype_former_clients(tu, client):
    for own in tu.iter():
        if is_property(own, ["x-client"]) and own.text.strip() not in ["", client]:
            own.set("type", "x-former-client")


def drop_rewritten(tu, kinds, client):
    for own in list(tu):
        says_client = client and is_property(own, kinds + USUAL) and own.text.strip() in ["", client]
        if says_client or is_property(own, ["x-occurrence"]):
            tu.remove(own)


def read_originals(archives, kinds, fallback, renamings={}):
    """Returns the paragraphs in order, by their file and number."""
    originals = {}
    for archive in archives:
        header, line = ElementTree.fromstring(archive.header), 2
        for number, drawn in enumerate(archive.paragraphs, 1):
            tu = ElementTree.fromstring(drawn.xml)
            old = client_of(tu, header, kinds, fallback)
            client, is_renamed = renamings.get(old, old), old in renamings
            keeps_old = is_renamed and old in names(tu, kinds + USUAL)
            former = [("prop", (("type", "x-former-client"),), old)] if keeps_old else []
            named = tu.get("srclang") or header.get("srclang")
            source = named if named in sides(tu) else next(iter(sides(tu)))
            attributes = {
                name: value
                for name, value in header.items() + tu.items()
                if name not in ["tuid", "srclang"]
            }
            is_overruled = is_renamed or names(tu, kinds)
            drop_rewritten(tu, kinds, old)
            drop_rewritten(tu, kinds, client)
            if is_overruled:
                retype_former_clients(tu, client)
            originals[archive.name, number] = Original(
                drawn, line, tu, source, client, is_renamed, attributes, former + details(tu)
            )
            line += drawn.xml.count("\n")
    return originals
