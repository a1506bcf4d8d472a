# resegment

Remodels a translation memory of whole paragraphs as one of sentence pairs. It reads and writes TMX.
It finds sentence ends with your abbreviation lists, and aligns the two languages by length, numbers,
names and tags, letting one sentence match two. Formatting is carried across the cuts. Paragraphs
that don't align convincingly stay whole, and are listed in a report. You can then cut them
yourself, in a spreadsheet.

## Running it

    stet build
    tmp/main example/archive.tmx --abbreviations example/abbreviations \
      --out tmp/sentences.tmx --report tmp/report.csv

Name as many archives as you like, in UTF-8 or UTF-16. The exit code is 0 if it worked, even with
paragraphs in the report, 1 for a damaged input, 2 for a wrong option or a file that can't be read,
and 3 if an output couldn't be written. An archive of 200,000 paragraphs (145 MB) takes about 25
seconds and 900 MB of memory, or 1 GB with a decision for each of them.

An option that takes a value may be given only once, except for `--rename-client`. If it's repeated,
even with the same value, the command names it, exits with 2 and writes nothing.

**Abbreviations.** The folder needs a list for each language, such as `de.txt`, which may be empty.
`de-CH.txt` adds to it for that region. Write one abbreviation on each line, with all its periods.
`#` stands for any number, so `No. #` covers "No. 5" but not a plain "No.", and `#. März` covers a
German date. Lines that start with `//` are comments. An abbreviation matches across a placeholder
(`<ph>`) wherever it does across a space, even if that placeholder is a line break.

An abbreviation also matches when it's written wholly in capitals, as in "APPROX. 10" or "FIG. 3",
unless the word after its period has a lower-case letter. So with `ca.` listed, "San Jose, CA. The
staff…" is cut. That has its limit: "CA. A map…" isn't.

**Initials.** A lone capital is taken for an initial, so "John F. Kennedy" and "J.-P. Sartre" aren't
cut. It isn't one if it follows a number, as in "230 V.", or if a single `+`, `-`, `&` or `/` joins it
to a letter or digit with no whitespace, as in "Ctrl+S.". Its period is then like any other, unless
another lone capital and period come next, as in "In 1723 J. S. Bach". "20 °C." can end a sentence
too. Formatting tags make no difference.

The rule has its limit: "Annex A." is still taken for an initial, and "In 1950 A. Turing" is cut
unless a list has "A. Turing". "Hans-J. Meier" is cut too. The lists always win, so one that has `V.`
or `v.` keeps "230 V." from ending a sentence.

**Numbered lists.** A placeholder may be a line break, so the numbers in "See Fig.`<ph>`1. Then see
Fig.`<ph>`2. Go." are taken for a list's. That's a limit: those three sentences stay in one piece, though
with spaces they're cut.

**Footnote marks.** A mark is digits, with any commas, dashes or spaces between them, that stand in
square brackets or are the only text of a pair of formatting tags. Marks that touch a stop, or its
closing quote or bracket, stay with the sentence before, as in "He left.[1]". Its end is judged as if
they weren't there, and the lists still win. Tagged digits straight after a digit and a period, as in
"3.**50** Euro", are no mark. That's the rule's limit: a raised mark after "in 1990." is unseen, and
hides the sentence's end.

**Numbers.** If a sentence and its translation both have numbers, they need one in common, or the
paragraph stays whole. A price, a time or a date is compared by its parts, and a part that's all zeros
doesn't count unless there's no other. So 12.00 matches 12 but not 30,00, 7:30 matches 07.30 and 7 h 30,
and 3 May matches 03.05. Thousands, as in 1,500, are one part. So is a fraction below 1, so 0.50 matches
0,5 and .5, but not 0,05 or 0,8. A time with minutes and "pm" also counts as its hour on the 24-hour
clock, so 7:00 pm matches 19:00.

The rule has its limit: one part in common is enough, since the digits could be a date. So 12.50 still
passes for 12,80 or 30,50, and 1.5 for 2,05. And a time that's written 0.30 is taken for a fraction, so
it doesn't match 0:30. Nor does "7 pm" match 19:00.

**Clients.** A paragraph's client is its `<prop type="x-client">` or `type="client"`, in its `<tu>` or
in one of its `<tuv>`s, or else the header's, or else `--client NAME`. If your old tool used another
type, give `--client-property TYPE`. The first of these that names anybody then decides: the
paragraph's TYPE, its `x-client` or `client`, the header's TYPE, the header's `x-client` or `client`,
and `--client`. Several different names at that step mean no client. Where TYPE decides and the
paragraph's `x-client` names somebody else, that property is kept as `x-former-client`.

**One client, several names.** `--rename-client "ACME GmbH=Acme"` files the first client's work under
the second name, in the pairs and the report, so its repeats are combined with that one's. Give it as
often as you like. It's split at the first `=`, and both names are trimmed and compared exactly. It
applies once a paragraph's client is decided, and the summary counts the paragraphs that it renamed. If
the paragraph itself gave the old name, that's kept as `x-former-client`. It exits with 2 and writes
nothing for a value with no `=`, a blank name, an old name with two new ones, or a name that's both
old and new.

**The pairs.** Each has its client, its paragraph's notes and properties, and an `x-occurrence`
property for each place where it stood:

    {"file":"archive.tmx","paragraph":1,"id":"manual-1","piece":3,"pieces":4,
     "previous":"Never touch the base.","next":"Keep this manual.",
     "space_before":[" "," "],"space_after":["",""]}

`previous` and `next` are its neighbors in the source paragraph. To join a paragraph again, take its
pieces by number, each between its `space_before` and `space_after`, which have an item for each
language. A paragraph that stayed whole is in the same file, with `segtype="paragraph"`.

**The report** is CSV, with each whole paragraph's file, line, client, text and the reason, and an
empty `decision`. With `--report-all` it lists every paragraph. One that became pairs has no reason,
and the mark `||` before each later piece. Where placeholders, such as a line-break tag, stand between
two characters that aren't whitespace, the report shows one space, before any mark.

**Cutting by hand.** Edit a copy of the report, save it as CSV in UTF-8, and run the command again
with `--cuts FILE`. It may have commas or semicolons, and needs only these columns, in any order:

    source,target,decision
    Nuts etc. ||Order early.,Muttern usw. ||Früh bestellen.,cut
    GTC,Allgemeine Geschäftsbedingungen,cut
    Dogs stay free. So do cats.,Katzen sind frei. Hunde auch.,whole

`cut` cuts at your marks, wherever they stand, and pairs piece n with piece n. With no marks it makes
one pair. `whole` keeps the paragraph whole, and reports it as "kept whole by hand". A row with no
decision is ignored.

A row decides every paragraph with its source and target wording, in any archive and of any client.
Whitespace, marks, tags and a `'` before a formula make no difference. The pairs' text and formatting
always come from the archive, so a row in which you correct a word decides nothing. The limit is that
wording that itself has `||` can't be decided. Nor can a paragraph that's blank, has an unpaired tag
or isn't in two languages.

Each row whose decision decided no paragraph is named on standard error, where the header is row 1,
and the run still succeeds. It exits with 1, names the row and writes nothing for broken CSV, a missing
column, an unknown decision, a `cut` with unequal numbers of marks or a blank piece, or a row that
contradicts an earlier one.

## How far to trust it

**Proved for every input,** from a paragraph's parsed XML to the text of its entries:
- *Reading.* A paragraph has as many languages as it has `<tuv>`s, and reading a `<seg>` keeps all of
  its text, in order.
- *Clients.* A paragraph or a header gets the client that it names by `--client-property`, or else by
  `x-client` or `client`, or else the one that it inherits. A paragraph that names a client is only
  filed under one that it names, or that one's new name. Each client's name in its `<tu>` becomes its
  client or stays in a property. With several names at the deciding step it has no client, but its
  entries keep those properties, so they may still have an `x-client`.
- *Renaming.* Once your renamings are split into names and accepted, each of them holds, and no other.
  A paragraph whose client is an old name gets the new one, and is counted. Any other keeps its
  client, or still has none. Changing only a paragraph's client never moves its cuts.
- *Cutting.* Joining a paragraph's pieces in order gives back its exact wording, and only whitespace is
  left outside them. Unless you cut it yourself, both languages are cut just where the chosen
  alignment says, so piece n of one holds the sentences that were matched with piece n of the other.
- *Decisions.* Once a row of your cuts is read, its decision is refused or kept, and no later row
  changes it. Each paragraph with that wording, if it can be aligned at all, stays whole or is cut once
  at each mark, as the row says. The cut has as many characters before it as the mark, not counting
  whitespace and `'`. The rows listed as not used are exactly those that decided no paragraph.
- *Tags.* Every piece closes each tag that it opens, and no other. Every character but whitespace has
  the tags around it that it had before, so tags around whitespace alone may be dropped. A piece's
  characters and tags are each written once, in order, and a `<bpt>` and its `<ept>` share an `i` that
  the piece's other tags don't have.
- *Filing.* Every paragraph that's read is filed once: as pairs of piece n with piece n if it's cut,
  and otherwise whole. Each pair has its piece number, neighbors and whitespace, and its paragraph's
  number and client. The report gives a reason for a paragraph exactly when it stays whole. The others
  get a row only with `--report-all`. A whole paragraph's row has its exact text, and one space where
  placeholders stand between two characters that aren't whitespace.
- *Combining.* Sentence pairs share an entry exactly when they're written identically and have the
  same client, and so do whole paragraphs. Work with no client is never combined, and no occurrence is
  lost or repeated.
- *Export.* Each entry is written once, with its client, its text in each language, its places, and
  the notes and properties that were kept from each `<tu>`.
- *Files.* Only `--report` and `--out` are written, in that order, and only after each input was found
  to be neither of them. The pairs are never saved over the report. This assumes that nobody moves
  the files during a run.

**Checked on every paragraph:** its tags balance once the strays are set aside. A pair that you didn't
cut is one sentence to one, or one to two, and its lengths aren't far apart. If both sides have
numbers, they share at least one part, though the others may differ. Reading the numbers is only tested.

**Where the proofs stop.** They don't rule out a panic. All of this is only tested:
- That a repeated option is refused.
- Decoding and parsing the XML, finding each `<tu>`, and turning inline elements into tags. That each
  `<tuv>`'s text is read as that language's.
- Which language is the source, how a property's type is matched, and which become `x-former-client`.
  That `--client-property` reaches the rule for clients, and that a paragraph inherits from its own
  file's header and then from `--client`.
- That all of a `<tu>`'s notes and properties are kept, but for an old `x-occurrence` and those that
  the new `x-client` replaces. That a `<tuv>`'s own notes and properties are written.
- Splitting and trimming a renaming, and that only bad ones are refused. That they reach the rule for
  clients, that they leave a paragraph's text and the usual ratio of lengths alone, and that their
  count is printed.
- Finding sentence ends, including abbreviations, initials, lists, capitals, quotes and footnote marks.
  Measuring lengths, finding numbers and names, choosing an alignment, and the other reasons for keeping
  a paragraph whole. That a repeated paragraph is cut alike each time.
- Reading the cuts: their CSV, which rows are refused, what counts as the same wording, and counting
  the characters before a mark. That every row is read and reaches the paragraphs, and that each
  unused row is printed.
- Which side of a mark gets whitespace, a tag, a placeholder or a `'`. That `--cuts` leaves the usual
  ratio of lengths alone. The text and marks that `--report-all` shows for pairs, and that the report
  tells a placeholder from a tag with no partner.
- That a pair of tags with no text between them is kept, if it's a bookmark or a footnote. The text and
  tags inside a tag's code, as in a footnote, where an `i` that the archive used twice may still be
  used twice.
- The tags' `x` numbers, and that a repeated pair's tags are numbered alike, so that it's combined.
- That the outputs are well-formed XML, JSON and CSV. The header, namespaces and attributes, including
  the `xml:lang` of each text. The file name and line that are recorded.
- That every entry and row then reaches its file, and that a crash never leaves half a file of pairs.

test/rejoin.py checks the rules again on the written files, with independent parsers. It draws several
archives in up to three languages, with overlapping, unpaired and mid-word tags, notes, and clients
from paragraphs, headers and options. It also checks which sentences were paired, and that renaming
clients moves no cut. test/damage.py compares the XML reader with Python's, on slightly damaged
archives. test/namespaces.py declares and uses prefixes on every kind of element, and checks that each
name means the same in the pairs.
test/by_hand.py edits the report of drawn archives, with marks anywhere, and checks each paragraph and
each row that's named. It also checks that accepting the report's own marks changes nothing.

The alignment doesn't understand either language. On paragraphs made from real software translations
into German, French and Japanese, 89 to 97% were aligned correctly, under 1% wrongly, and the rest
stayed whole. When a sentence was deliberately left out or moved, a fifth to a third of the
paragraphs still got through, since length alone can't always tell.
