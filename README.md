# resegment

resegment is for a translator whose old work is stored as whole paragraphs, and whose new tool only
reuses sentences. It reads an archive of paragraphs and their translations, and writes the same work
as pairs of sentences. Both files are in TMX, the usual format for a translation memory.

It finds where sentences end with the help of your lists of abbreviations. Then it matches the two
languages by length, numbers, names and formatting, and lets one sentence match two. A paragraph that
doesn't match convincingly stays whole, and is listed in a report so that you can cut it yourself.

It's proved that cutting loses no wording, that pairs never cross, and that different clients' pairs
are never combined. Finding the sentences and choosing their partners is only tested, and can be
wrong. [Limits](#limits) and [How far to trust it](#how-far-to-trust-it) have the details.

## Turning an archive into pairs

Build the program, and run it on the example from the top of this project:

    stet build
    tmp/main example/archive.tmx --abbreviations example/abbreviations \
      --out tmp/sentences.tmx --report tmp/report.csv

The example has four paragraphs in English and German. This is the first of them:

> Fill the kettle with approx. 1.5 litres of water, and then close the lid firmly. **Never touch the
> base. It gets hot.** Keep this manual.
>
> Füllen Sie ca. 1,5 Liter Wasser in den Kocher. Schließen Sie dann den Deckel fest. **Berühren Sie nie
> den Sockel. Er wird heiß.** Anleitung aufbewahren.

It becomes four pairs in tmp/sentences.tmx. The first matches one sentence with two, and the next two
are each bold.

| English | German |
|-|-|
| Fill the kettle with approx. 1.5 litres of water, and then close the lid firmly. | Füllen Sie ca. 1,5 Liter Wasser in den Kocher. Schließen Sie dann den Deckel fest. |
| **Never touch the base.** | **Berühren Sie nie den Sockel.** |
| **It gets hot.** | **Er wird heiß.** |
| Keep this manual. | Anleitung aufbewahren. |

The command prints this summary on standard error:

    Paragraphs read: 4
    Left whole and reported: 1
    Sentence pairs from the rest: 7
    Repeats combined: 1
    Entries written: 7

The last paragraph stays whole, because its two sentences changed places in the translation, and
tmp/report.csv lists it. "Keep this manual." occurs twice in the work for the client Acme, so those two
pairs are combined into one entry. Another client has the same sentence, and gets an entry of its own.

To run it on your own work, name as many archives as you like, in UTF-8 or UTF-16. The folder of
abbreviations needs a list for each language, such as `de.txt`, which may be empty. Choose new names
for `--out` and `--report`, since files that have those names are replaced.

The exit code is 0 if the run worked, even with paragraphs in the report. It's 1 for a damaged input, 2
for a wrong option or a file that can't be read, and 3 if an output couldn't be written. An archive of
200,000 paragraphs (145 MB) takes about 25 seconds and 900 MB of memory, or 1 GB if you've decided each
of them by hand.

## The fine points

These sections use a few words in a particular way:
- A *piece* is one language's part of a pair, which is usually one sentence.
- An *entry* is a `<tu>` in the output. It holds a pair, or a paragraph that stayed whole.
- A *stop* is a sign that can end a sentence, such as a period or a question mark.
- A *placeholder* is a `<ph>`, which stands for something such as a line break or a picture.
- A *mark* is the `||` that shows a cut in the report. A footnote mark is always called that.

An option that takes a value may be given only once, except for `--rename-client`. If it's repeated,
even with the same value, the command names it, exits with 2 and writes nothing.

### Where sentences end

**Abbreviations.** Write one abbreviation on each line of a list, with all its periods. `#` stands for
any number, so `No. #` covers "No. 5" but not a plain "No.", and `#. März` covers a German date. Lines
that start with `//` are comments. A list such as `de-CH.txt` adds to `de.txt` for that region. An
abbreviation matches across a placeholder wherever it does across a space, even if that placeholder is
a line break.

An abbreviation also matches when it's written wholly in capitals, as in "APPROX. 10" or "FIG. 3",
unless the word after its period has a lower-case letter. So with `ca.` listed, "San Jose, CA. The
staff…" is cut. The lists outrank the other rules, so one that has `V.` or `v.` keeps "230 V." from
ending a sentence.

**Initials.** A lone capital is taken for an initial, so "John F. Kennedy" and "J.-P. Sartre" aren't
cut. It isn't one if it follows a number, as in "It needs 230 V.", or if a single `+`, `-`, `&` or `/`
joins it to a letter or digit with no whitespace, as in "Ctrl+S.". Its period is then like any other,
unless another lone capital and period come next, as in "In 1723 J. S. Bach". "20 °C." can end a
sentence too. Formatting tags make no difference.

**Footnote marks.** A footnote mark is a run of digits, with any commas, dashes or spaces between them,
that stands in square brackets or is the only text of a pair of formatting tags. If it touches a stop,
or the stop's closing quote or bracket, it stays with the sentence before, as in "He left.[1]". That
sentence's end is judged as if the footnote mark weren't there. Tagged digits straight after a digit
and a period are decimals, as in "3.**50** Euro".

### Numbers

If a sentence and its translation both have numbers, they need one in common, or the paragraph stays
whole. A price, a time or a date is compared by its parts, and a part that's all zeros doesn't count
unless there's no other. So 12.00 matches 12 but not 30,00, 7:30 matches 07.30 and 7 h 30, and 3 May
matches 03.05. Thousands, as in 1,500, are one part. So is a fraction below 1, so 0.50 matches 0,5 and
.5, but not 0,05 or 0,8. A time with minutes and "pm" also counts as its hour on the 24-hour clock, so
7:00 pm matches 19:00.

### Clients

A paragraph's client is its `<prop type="x-client">` or `type="client"`, in its `<tu>` or in one of its
`<tuv>`s. If it has none, the client is the header's, or else the one that you give as `--client NAME`.

If your old tool used another type, give `--client-property TYPE`. The first of these that names anybody
then decides: the paragraph's TYPE, its `x-client` or `client`, the header's TYPE, the header's
`x-client` or `client`, and `--client`. Several different names at that step mean that there's no
client. Where TYPE decides and the paragraph's `x-client` names somebody else, that property is kept as
`x-former-client`.

If one client has had several names, `--rename-client "ACME GmbH=Acme"` gives the first one's work the
second name, in the pairs and the report, so that their repeats are combined. Give the option as often
as you like. It's split at the first `=`, and both names are trimmed and compared exactly. It applies
once a paragraph's client is decided, and the summary counts the paragraphs that it renamed. The old
name is kept as `x-former-client` only if the paragraph itself gave it. The command exits with 2 and
writes nothing for a value with no `=`, a blank name, an old name with two new ones, or a name that's
both old and new, as in `A=A`.

### The pairs

Each entry has its client, its paragraph's notes and properties, and an `x-occurrence` property for each
place where it stood:

    {"file":"archive.tmx","paragraph":1,"id":"manual-1","piece":4,"pieces":4,
     "previous":"It gets hot.","space_before":[" "," "],"space_after":["",""]}

`previous` and `next` are its neighbors in the source paragraph, where it has them. To join a paragraph
again, take its pieces by number, each between its `space_before` and `space_after`, which have an item
for each language. A paragraph that stayed whole is in the same file, with `segtype="paragraph"`.

### The report

The report is CSV. It gives each whole paragraph's file, line, client and text, the reason why it stayed
whole, and an empty `decision`. With `--report-all` it lists every paragraph. One that became pairs has
no reason, and has the mark `||` before each later piece. Where placeholders stand between two
characters that aren't whitespace, the report shows one space, before any mark.

### Cutting by hand

Edit a copy of the report, save it as CSV in UTF-8, and run the command again with `--cuts FILE`. The
file may have commas or semicolons, and needs only these columns, in any order:

    source,target,decision
    Nuts etc. ||Order early.,Muttern usw. ||Früh bestellen.,cut
    GTC,Allgemeine Geschäftsbedingungen,cut
    Dogs stay free. So do cats.,Katzen sind frei. Hunde auch.,whole

`cut` cuts at your marks, wherever they stand, and pairs the pieces in order. With no marks it makes
one pair. `whole` keeps the paragraph whole, and reports it as "kept whole by hand". A row with no
decision is ignored, and a paragraph that no row decides is cut just as it is without `--cuts`.

A row decides every paragraph that has its source and target wording, in any archive and of any client.
Whitespace, marks, tags and a `'` before a formula make no difference. The pairs' text and formatting
always come from the archive, so a row in which you correct a word decides nothing.

Each row whose decision decided no paragraph is named on standard error, where the header is row 1, and
the run still succeeds. The command exits with 1, names the row and writes nothing for broken CSV, a
missing column, an unknown decision, a `cut` with unequal numbers of marks or a blank piece, or a row
that contradicts an earlier one.

## Limits

**Files**
- `--out` and `--report` replace any file that isn't an input of the run, without warning. That may be
  an archive that you didn't name, or an edited report that you didn't give as `--cuts`.
- Pairs that are fed in again as an archive lose their places. Their `x-occurrence` properties are
  replaced by ones that name the file of pairs.
- A `<header>` that stands after a `<body>` is ignored for that body, and so is its client.
- A `<tu>` inside a `<tu>` isn't cut, counted or reported. It's copied into every entry of the outer one.
- A paragraph with several names at the deciding step has no client, but its entries keep those
  properties. So they may still have an `x-client`.

**Formatting**
- Formatting that's stored as `<ph>` or as plain HTML is cut apart, and that isn't reported. One piece
  may get the `<b>` and another the `</b>`.
- The whitespace around a piece loses its formatting, even the underlined blank after "Signature:".
- Tags are linked across the languages by their `x`. If they differ only in their `i`, that link may be
  lost, since each piece's tags are numbered afresh.

**These hide a sentence's end,** so that two sentences stay in one piece:
- "230 V." is the whole sentence.
- The sentence ends in a capital that's taken for an initial, as in "Annex A." or "BUYER'S.".
- German's opening `»` comes straight after a placeholder.
- The sentence ends in "Mr `<ph>`.", and `Mr.` is listed.
- An abbreviation in capitals is followed by a word with no lower-case letter, as in "CA. A map…" with
  `ca.` listed.
- Numbers that count up follow placeholders, so they're taken for a list's. "See Fig.`<ph>`1. Then see
  Fig.`<ph>`2. Go." stays in one piece, though with spaces it's cut.
- A raised footnote mark follows a digit and a period, as after "in 1990.", or its tags also cover the
  space after it. Two raised ones with a plain comma between them hide the end too.

**These cuts come in the wrong place:**
- A listed abbreviation misses an accent that's a separate character, and `inş.` misses "İnş.". The
  period may then end a sentence.
- Some cuts leave fragments, as in "Yahoo! Mail", "10 … 40 °C" and "Hans-J. Meier". "In 1950 A. Turing"
  is cut too, unless a list has "A. Turing".
- A footnote mark with a space before it goes with the next sentence.
- After `。`, a `①` or a straight `"` goes with the sentence before, even if it opens a list or a quote.

**Matching**
- The program doesn't understand either language, and length alone can be convincing. So two sentences
  of like length that changed places, and share no number, name or tag with their translations, are
  paired wrongly and not reported.
- One part of a number in common is enough, since the digits could be a date. So 12.50 passes for 12,80
  or 30,50, and 1.5 passes for 2,05.
- A time that's written 0.30 is taken for a fraction, so it doesn't match 0:30. Nor does "7 pm" match
  19:00.
- You can't decide a paragraph by hand if its own wording has `||`, or if it's blank, has a tag with no
  partner or isn't in two languages.

## How far to trust it

### What is proved

These hold for every input, from a paragraph's parsed XML to the text of its entries. A tag here is one
of TMX's own, and not HTML that's stored as text. The proofs don't rule out a crash.
- *Reading.* A paragraph has as many languages as it has `<tuv>`s, and reading a `<seg>` keeps all of
  its text, in order.
- *Clients.* A paragraph or a header gets the client that it names by `--client-property`, or else by
  `x-client` or `client`, or else the one that it inherits. With several names at the deciding step it
  has no client. If a paragraph names a client, it only goes to one that it names, or to that one's new
  name. Each client's name in its `<tu>` becomes its client or stays in a property.
- *Renaming.* Once your renamings are split into names and accepted, each of them holds, and no other.
  A paragraph whose client is an old name gets the new one, and is counted. Any other keeps its
  client, or still has none. Changing only a paragraph's client never moves its cuts.
- *Cutting.* Joining a paragraph's pieces in order gives back its exact wording, and only whitespace is
  left outside them. Unless you cut it yourself, both languages are cut just where the chosen matching
  says, so each piece holds the sentences that were matched with its partner's.
- *Decisions.* Once a row of your cuts is read, its decision is refused or kept, and no later row
  changes it. Each paragraph with that wording, if it can be decided at all, stays whole or is cut once
  at each mark, as the row says. The cut has as many characters before it as the mark, not counting
  whitespace and `'`. The rows listed as not used are exactly those that decided no paragraph.
- *Tags.* Every piece closes each tag that it opens, and no other. Every character but whitespace has
  the tags around it that it had before. A piece's characters and tags are each written once, in
  order, and a `<bpt>` and its `<ept>` share an `i` that the piece's other tags don't have.
- *Keeping every paragraph.* Every paragraph that's read goes into the new memory once. If it's cut,
  its pieces are paired in order, and otherwise it goes in whole. Each pair has its piece number,
  neighbors and whitespace, and its paragraph's number and client.
- *The report.* It gives a reason for a paragraph exactly when that stays whole. The others get a row
  only with `--report-all`. A whole paragraph's row has its exact text, and one space where
  placeholders stand between two characters that aren't whitespace.
- *Combining.* Sentence pairs share an entry exactly when they're written identically and have the
  same client, and so do whole paragraphs. Work with no client is never combined, and no place where a
  pair stood is lost or repeated.
- *Writing.* Each entry is written once, with its client, its text in each language, its places, and
  the notes and properties that were kept from each `<tu>`.
- *Files.* Only `--report` and `--out` are written, in that order, and only after each input was found
  to be neither of them. The pairs are never saved over the report. This assumes that nobody moves
  the files during a run.

### What is checked on every paragraph

The program checks that a paragraph's tags balance, apart from any that have no partner, which keep it
whole. It also checks each pair that you didn't cut yourself. That has to be one sentence to one, or
one to two, and its lengths can't be far apart. If both sides have numbers, they have to share at least
one part, though the others may differ. Reading the numbers is only tested.

### What is only tested

- *Sentences.* Finding sentence ends is only tested, including the rules for abbreviations, initials,
  numbered lists, capitals, quotes and footnote marks. So are measuring lengths, finding numbers and
  names, choosing which sentences match, the other reasons for keeping a paragraph whole, and that a
  repeated paragraph is cut alike each time.
- *Reading.* Tests cover decoding and parsing the XML, finding each `<tu>`, and turning inline elements
  into tags. They also show which language is the source, and that each `<tuv>`'s text is read as that
  language's.
- *Options.* Tests show that a repeated option is refused, and that `--client-property` and the
  renamings reach the rule for clients. They cover splitting and trimming a renaming, and that only bad
  ones are refused.
- *Clients.* Tests cover how a property's type is matched, which properties become `x-former-client`,
  and that a paragraph inherits from its own file's header and then from `--client`. They show that a
  renaming leaves a paragraph's text and the usual ratio of the languages' lengths alone.
- *Notes and properties.* Tests show that all of a `<tu>`'s are kept, but for an old `x-occurrence` and
  those that the new `x-client` replaces, and that a `<tuv>`'s own are written.
- *Your cuts.* Tests cover their CSV, which rows are refused, what counts as the same wording, counting
  the characters before a mark, and which side of it gets whitespace, a tag, a placeholder or a `'`.
  They show that every row is read and reaches the paragraphs, that each unused row is printed, and
  that `--cuts` leaves the usual ratio of lengths alone.
- *The report and the summary.* Tests cover the text and marks that `--report-all` shows for pairs,
  telling a placeholder from a tag with no partner, and the counts that are printed.
- *Tags.* Tests show that a pair of tags with no text between them is kept, if it's a bookmark or a
  footnote. They cover the text and tags inside a tag's code, as in a footnote, where an `i` that the
  archive used twice may still be used twice. They also cover the `x` numbers, and that a repeated
  pair's tags are numbered alike, so that it's combined.
- *The outputs.* Tests show that they're well-formed XML, JSON and CSV, that every entry and row reaches
  its file, and that a crash never leaves half a file of pairs. They cover the header, the namespaces,
  the attributes, including each text's `xml:lang`, and the file name and line that are recorded.

The matching was also measured on paragraphs made from real software translations into German, French
and Japanese. Of those, 89 to 97% were matched correctly, under 1% wrongly, and the rest stayed whole.
When a sentence was deliberately left out or moved, a fifth to a third of the paragraphs still got
through.

### Running the checks

`stet prove` proves the claims, and `stet test --scripts` runs the tests. Most tests stand beside their
modules in src/, and src/main.tests and src/end_to_end/ run the whole command on a simulated machine.
The scripts in test/ run the built program:
- rejoin.py draws random archives with awkward tags, notes and clients, and checks the rules again on
  the written files, with Python's own parsers. It also checks which sentences were paired.
- by_hand.py edits the report of such archives, with marks anywhere, and checks each paragraph and each
  row that's named. It also checks that accepting the report's own marks changes nothing.
- damage.py compares the XML reader with Python's, on slightly damaged archives.
- namespaces.py uses prefixes on every kind of element, and checks that each means the same in the pairs.
- huge.py tries very large paragraphs, and run.sh tries the example, UTF-16 and links to files.
