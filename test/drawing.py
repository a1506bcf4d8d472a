"""Draws paragraphs for rejoin.py, each with what the tool should make of it."""
import dataclasses
import random
from xml.sax.saxutils import escape

WORDS = "the lid tank water größe été & <seal> \"hot\" it's 😀 Dr. Berlin 1,200".split()
SPACES = [" "] * 12 + ["  ", "\n", "\t", "\u00a0", "\r\n"]
rng = random.Random(1)


@dataclasses.dataclass
class Paragraph:
    xml: str
    pairs: list | None  # The words of each true pair, by language, unless the sides are unrelated.
    obstacle: str | None  # Why it can't be aligned at all, in the report's words.


def sentence():
    if rng.random() < 0.2:
        return ["Keep", "this", "manual."]
    return ["Then"] + rng.choices(WORDS, k=rng.randint(2, 20)) + ["end" + rng.choice("..?!")]


def translated(words, language):
    """Changes a letter, so that one language can't pass for another."""
    letter = {"en": "a", "de": "ä"}[language]
    return [word.replace("a", letter) for word in words]


class Tags:
    """Scatters tags that take no notice of sentences or words. A seed repeats them."""

    def __init__(self, seed):
        self.rng, self.number, self.closers = random.Random(seed), 0, []
        self.may_overlap = self.rng.random() < 0.5

    def pair(self):
        self.number += 1
        n = self.number
        return f'<bpt i="{n}" x="{n}">&lt;b{n}&gt;</bpt>', f'<ept i="{n}">&lt;/b{n}&gt;</ept>'

    def maybe_open(self):
        roll = self.rng.random()
        if roll > 0.02:
            return ""
        begin, end = self.pair()
        if roll < 0.007:
            begin, end = f'<hi type="h{self.number}">', "</hi>"
        self.closers.append(end)
        return begin

    def maybe_close(self):
        if not self.closers or self.rng.random() > 0.1:
            return ""
        return self.closers.pop(self.rng.randrange(len(self.closers)) if self.may_overlap else -1)

    def maybe_mark(self):
        """A placeholder or a bookmark."""
        roll = self.rng.random()
        if roll > 0.015:
            return ""
        begin, end = self.pair()
        return f"<ph>picture {self.number}</ph>" if roll < 0.01 else begin + end


def segment(sentences, seed, stray=""):
    """Joins the words with odd whitespace and tags, and puts the stray tag before one of them."""
    tags, out = Tags(seed), [rng.choice(["", "", " "])]
    words = [word for words in sentences for word in words]
    stray_at = rng.randrange(len(words)) if words else None
    for at, word in enumerate(words):
        middle = tags.rng.randint(1, 6)
        out += [stray if at == stray_at else "", tags.maybe_mark(), tags.maybe_open()]
        out += [escape(word[:middle]), tags.maybe_close(), tags.maybe_open(), escape(word[middle:])]
        out += [escape(rng.choice(SPACES), {"\r": "&#13;"}), tags.maybe_close()]
    return "".join(out + tags.closers[::-1])


def stray_tag():
    return rng.choice([
        '<bpt i="0">&lt;u&gt;</bpt>',
        '<ept i="0">&lt;/u&gt;</ept>',
        '<it pos="begin">&lt;u&gt;</it>',
        "<ut>{\\b}</ut>",
    ])


def sentences_in(languages, size):
    """Returns each language's sentences, and the true pairs."""
    original = [sentence() for _ in range(size)]
    sides = {name: [translated(words, name) for words in original] for name in languages}
    pairs = [{language: sides[language][at] for language in languages} for at in range(size)]
    odd, roll = rng.choice(languages), rng.random()
    if roll < 0.15 and size > 1:
        at = rng.randrange(size - 1)
        sides[odd][at : at + 2] = [sides[odd][at][:-1] + ["and"] + sides[odd][at + 1]]
        joined = {language: pairs[at][language] + pairs[at + 1][language] for language in languages}
        pairs[at : at + 2] = [joined | {odd: sides[odd][at]}]
    elif roll < 0.2:
        sides[odd], pairs = [sentence() for _ in range(rng.randint(0, 5))], None
    return sides, pairs


def paragraph(size):
    languages = ["en", "de"]
    sides, pairs = sentences_in(languages, size)
    has_stray = rng.choice(languages) if rng.random() < 0.03 else None
    obstacle = None
    if not all(sides.values()):
        obstacle = "one of its languages has no text"
    elif has_stray:
        obstacle = "a formatting tag has no partner"

    client = rng.choice(["Acme", "acme", "Bolt &amp; Sons", None])
    seed, xml = rng.random(), f'<prop type="x-client">{client}</prop>' if client else ""
    for language in languages:
        content = segment(sides[language], seed, stray_tag() if language == has_stray else "")
        xml += f'<tuv xml:lang="{language}"><seg>{content}</seg></tuv>'
    return Paragraph(f"<tu>{xml}</tu>\n", pairs, obstacle)
