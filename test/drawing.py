"""Draws archives for the scripts, and gives each paragraph what the tool should make of it."""
import dataclasses
import random
from xml.sax.saxutils import escape

WORDS = "the lid tank water größe été & <seal> \"hot\" it's 😀 Dr. Berlin 1,200".split()
SPACES = [" "] * 12 + ["  ", "\n", "\t", "\u00a0", "\r\n"]
LETTERS = {"en": "a", "de": "ä", "fr-CA": "à"}  # What each language writes for an a.
CLIENTS = ["Acme", "Acme", " Acme\u00a0", "acme", "Bolt & Sons", " "]
CLIENT_TYPES = ["x-client", "x-client", "Client", "x-owner"]
# What a side with no translation may still hold.
LEFTOVERS = ["<ph>picture</ph>", "<hi/>", "<hi>\u00a0</hi>", "\u200b", "\u200f", "\u00ad", "\ufeff"]
NOT_TWO_LANGUAGES = "it isn't in exactly two languages"
BLANK = "one of its languages has no text"
UNPAIRED_TAG = "a formatting tag has no partner"
rng = random.Random(1)


@dataclasses.dataclass
class Paragraph:
    xml: str
    pairs: list | None  # The words of each true pair, by language, unless the sides are unrelated.
    obstacle: str | None  # Why it can't be aligned at all, in the report's words.


@dataclasses.dataclass
class Archive:
    name: str
    encoding: str
    header: str
    paragraphs: list

    def bytes(self):
        units = "".join(drawn.xml for drawn in self.paragraphs)
        return f'<tmx version="1.4">{self.header}<body>\n{units}</body></tmx>'.encode(self.encoding)


def sentence(vocabulary):
    if rng.random() < 0.2:
        return ["Keep", "this", "manual."]
    return ["Then"] + rng.choices(vocabulary, k=rng.randint(2, 20)) + ["end" + rng.choice("..?!")]


def translated(words, language):
    """Changes a letter, so that one language can't pass for another."""
    return [word.replace("a", LETTERS[language]) for word in words]


class Tags:
    """Scatters tags that take no notice of sentences or words. A seed repeats them."""

    def __init__(self, seed):
        self.rng, self.number, self.closers = random.Random(seed), 0, []
        self.may_overlap = self.rng.random() < 0.5

    def pair(self):
        self.number += 1
        n = self.number
        begin, end = f"&lt;b{n}&gt;{self.maybe_note()}", f"&lt;/b{n}&gt;{self.maybe_note()}"
        return f'<bpt i="{n}" x="{n}">{begin}</bpt>', f'<ept i="{n}">{end}</ept>'

    def maybe_note(self):
        """Text inside a tag's code, such as a footnote."""
        return f"<sub>Note {self.rng.random()}</sub>" if self.rng.random() < 0.05 else ""

    def maybe_open(self):
        roll = self.rng.random()
        if roll > 0.02:
            return ""
        begin, end = self.pair()
        if roll < 0.007:
            begin, end = f'<hi type="h{self.number}">', "</hi>"
        self.closers.append(end)
        return begin

    def maybe_close(self):
        if not self.closers or self.rng.random() > 0.1:
            return ""
        return self.closers.pop(self.rng.randrange(len(self.closers)) if self.may_overlap else -1)

    def maybe_textless(self):
        """A placeholder, a bookmark or two bookmarks that overlap."""
        roll = self.rng.random()
        if roll > 0.02:
            return ""
        begin, end = self.pair()
        if roll < 0.01:
            return f"<ph>picture {self.number}</ph>"
        if roll < 0.015 or not self.may_overlap:
            return begin + end
        other_begin, other_end = self.pair()
        return begin + other_begin + end + other_end


def segment(sentences, seed, stray=""):
    """Joins the words with odd whitespace and tags, and puts the stray tag before one of them."""
    tags, out = Tags(seed), [rng.choice(["", "", " "])]
    words = [word for words in sentences for word in words]
    if not words:
        return "".join(out + rng.sample(LEFTOVERS, rng.randint(0, 3)))
    stray_at = rng.randrange(len(words))
    for at, word in enumerate(words):
        middle = tags.rng.randint(1, 6)
        out += [stray if at == stray_at else "", tags.maybe_textless(), tags.maybe_open()]
        out += [escape(word[:middle]), tags.maybe_close(), tags.maybe_open(), escape(word[middle:])]
        out += [escape(rng.choice(SPACES), {"\r": "&#13;"}), tags.maybe_close()]
    return "".join(out + tags.closers[::-1])


def stray_tag():
    return rng.choice([
        '<bpt i="0">&lt;u&gt;</bpt>',
        '<ept i="0">&lt;/u&gt;</ept>',
        '<it pos="begin">&lt;u&gt;</it>',
        "<ut>{\\b}</ut>",
        '<ph>footnote<sub><bpt i="0">&lt;u&gt;</bpt>See above.</sub></ph>',
    ])


def sentences_in(languages, size, vocabulary):
    """Returns each language's sentences, and the true pairs."""
    original = [sentence(vocabulary) for _ in range(size)]
    sides = {name: [translated(words, name) for words in original] for name in languages}
    pairs = [{language: sides[language][at] for language in languages} for at in range(size)]
    odd, roll = rng.choice(languages), rng.random()
    if roll < 0.15 and size > 1:
        at = rng.randrange(size - 1)
        sides[odd][at : at + 2] = [sides[odd][at][:-1] + ["and"] + sides[odd][at + 1]]
        joined = {language: pairs[at][language] + pairs[at + 1][language] for language in languages}
        pairs[at : at + 2] = [joined | {odd: sides[odd][at]}]
    elif roll < 0.2:
        sides[odd], pairs = [sentence(vocabulary) for _ in range(rng.randint(0, 5))], None
    return sides, pairs


def prop(kind, value):
    return f'<prop type="{kind}">{escape(value)}</prop>'


def client():
    return prop(rng.choice(CLIENT_TYPES), rng.choice(CLIENTS))


def details():
    """Notes and properties, from so few that the paragraphs of a combined pair may share some."""
    choices = [
        "<note>Formal &amp; short</note>",
        '<note xml:lang="de">Geprüft</note>',
        prop("x-context", "Kettle"),
        prop("x-context", "<Toaster>"),
    ]
    return rng.sample(choices, rng.choice([0, 0, 1, 2]))


def attributes(**choices):
    return "".join(f' {name}="{value}"' for name, value in choices.items() if rng.random() < 0.3)


def unit(sides, has_stray):
    children = details() + [prop("x-occurrence", "stale")] * (rng.random() < 0.05)
    for _ in range(rng.choice([0, 0, 1, 1, 1, 2])):
        children.append(client())
    rng.shuffle(children)
    seed = rng.random()
    for language, sentences in sides.items():
        content = segment(sentences, seed, stray_tag() if language == has_stray else "")
        start = f'<tuv xml:lang="{language}"{attributes(changeid=rng.choice("ABC"))}>'
        named = [client()] * (rng.random() < 0.05)
        children += [start, *details(), *named, f"<seg>{content}</seg></tuv>"]
    about = attributes(
        tuid=f"p{rng.randrange(99)}", srclang=rng.choice(list(sides)), creationid=rng.choice("ABC")
    )
    return f"<tu{about}>{''.join(children)}</tu>\n"


def paragraph(size, vocabulary):
    languages = rng.sample(list(LETTERS), rng.choices([1, 2, 3], [2, 96, 2])[0])
    sides, pairs = sentences_in(languages, size, vocabulary)
    has_stray = rng.choice(languages) if rng.random() < 0.03 else None
    obstacle = None
    if len(languages) != 2:
        obstacle = NOT_TWO_LANGUAGES
    elif not all(sides.values()):
        obstacle = BLANK
    elif has_stray:
        obstacle = UNPAIRED_TAG
    return Paragraph(unit(sides, has_stray), pairs, obstacle)


def document(size, vocabulary):
    """A whole document, stored as one paragraph."""
    while (drawn := paragraph(size, vocabulary)).obstacle or not drawn.pairs:
        pass
    return drawn


def archives(count, vocabulary=WORDS):
    """Three archives that share this many paragraphs. Their headers name 1, 0 and 2 clients."""
    acme, bolt = prop("client", "Acme"), prop("x-client", "Bolt & Sons")
    headers = [
        ("a.tmx", "utf-8", f'<header srclang="en">{acme}{prop("x-owner", "Dax")}</header>'),
        ("b.tmx", "utf-16", '<header srclang="de" datatype="html"/>'),
        ("c.tmx", "utf-8-sig", f"<header>{acme}{bolt}</header>"),
    ]
    paragraphs = [paragraph(rng.randint(1, 6), vocabulary) for _ in range(count - 1)]
    paragraphs.append(document(2_000, vocabulary))
    return [Archive(*header, paragraphs[at::3]) for at, header in enumerate(headers)]
