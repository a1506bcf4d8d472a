# Notes

## Rules that must always hold
The limits in README.md say where these stop.

1. Joining a paragraph's pieces gives me back its exact wording, in both languages.
2. Pairs never cross: a paragraph's pieces come in the same order in both languages, and each holds
   the sentences that were matched with its partner's.
3. Every piece has balanced tags, and every word keeps the formatting that it had.
4. Two pairs are combined only if they're identical and belong to the same client, after any renaming.
5. A paragraph that doesn't align convincingly stays whole, unless I've cut it myself, and the report
   tells me about it.
6. None of my work is lost: every paragraph is in the output, and my archive and my cuts are never
   changed.
7. Work that names its own client never goes to one from its header or from `--client`, and no client's
   name on a paragraph is lost.
8. A capital that's no initial, by the rule in README.md, never hides a sentence's end, in either
   language.
9. A listed abbreviation never ends a sentence unless I cut there, even in text that's all capitals or
   with a placeholder in place of a space.
10. Two numbers never count as the same just because both have a part that's all zeros.
11. A paragraph that I've cut is cut at my marks and nowhere else. Its wording and formatting come
    from the archive, never from my file.
12. Nothing that I ask for is dropped silently. Each decision is carried out or I'm told its row, and
    each value of an option is used or refused.
13. If an XML parser that knows namespaces reads my archives, it reads the pairs too. Each prefix
    that's passed on is declared there, with the meaning that it had.

## Other rules that a user would notice

### Where sentences end
- A sentence ends at `.`, `!`, `?`, `…` or another script's stop, unless a word in lower case follows.
  Only a Chinese or Japanese stop needs no gap after it. A semicolon is a stop only after a Greek word,
  and a wide period `．` only after hiragana. A colon or a line break alone doesn't end a sentence, and
  nor does the period of a list's number.
- A list's number is digits, a letter or a Roman numeral, with a period. After other words it counts
  as one only if it's one of two that count up, and each starts a line or follows a placeholder, a
  stop, a comma or a semicolon. The first may follow a colon too, but "Least: 1. Most: 2." is cut.
- In the rule for initials, a number is digits in any script, or a fraction as in "¼ W.". A raised
  digit isn't one, and nor is a word or a Roman numeral. That rule doesn't look through a placeholder,
  so a capital straight after one is taken for an initial. A second initial needs its period straight
  after it, so "Press Ctrl+S. A .txt file is saved." is cut.
- A word ends where a script with capitals meets one without, so a Latin name or abbreviation is found
  inside Japanese. One capital that touches such text is no initial, unless a second follows.
- A listed abbreviation matches with or without its inner spaces, and with a capital first letter. One
  that's listed without a period gets one at its end. So a line "e.g" doesn't cover the last period of
  "e.g.", since it has the same form as "A. Turing".
- In capitals, an abbreviation may have SS or ẞ for ß, I or İ for i, and no acute accents. The word
  after its period is the next run of letters or the next number, past any punctuation, so "FIG. 3a"
  isn't cut. A ß is a lower-case letter there, even in "GRÖßE".
- A footnote mark may have any script's digits, and wide brackets. It may also touch a `*` or a `¹`
  that hangs on the stop, but not a placeholder, which may be a line break. Tagged digits after a listed
  abbreviation are an ordinary number, so "approx.**230** V." can end a sentence.
- A `»` with a space before it closes a quote if a space follows, and opens one if it touches a letter.
  If it touches anything else, it closes one if the paragraph has opened one with `«`. Failing that, it
  has to be the paragraph's last `«` or `»`, and touch a `)`, a `]`, a `*`, a `¹` or a placeholder.
- At a sentence's end or at a mark, the cut is at the first whitespace, so placeholders and bookmarks
  stay with the text that they touch. With no whitespace, placeholders end the earlier piece. A `½`, `②`
  or `¹` straight after one opens the next sentence, even if that placeholder is only formatting.

### What stays whole
- A paragraph stays whole if its best alignment needs anything but one to one or one to two, if a
  pair's lengths are far apart, if a shared number, name or tag never meets its counterpart, or if
  another alignment is nearly as good. A paragraph of one sentence is judged like any other.
- It also stays whole if a side has only whitespace, tags and invisible characters, if it hasn't
  exactly two `<tuv>`s, or if it has an `<it>`, a `<ut>` or another tag with no partner, even in a
  footnote. A `<bpt>` or an `<ept>` with no partner is written as `<it>`. A tag inside another's code
  needs its partner inside that same code.
- A number's parts are joined by any one character with no spaces, or by an `h` with spaces. Several
  zeros belong to the number before them, whatever stands between. Any other 0 is a number of its own,
  so "0 to 40" and "0 bis 104" share one, but "0–40" and "0–104" don't. 12:00 am also counts as 0 and 24.
  A footnote mark's digits count among the numbers.
- The usual ratio of two languages' lengths is learned from all the archives in a run, so a
  borderline paragraph may be judged differently in another run.

### Clients
- Clients' names are compared exactly, apart from whitespace around them.
- If a paragraph has a client, the client properties of its `<tu>` that name that one, before or
  after renaming, or are blank, are replaced by a single `x-client`.
- If `--client-property` finds several names, each `x-client` becomes `x-former-client`. So does an
  `x-client` that names OLD in a renamed paragraph's `<tuv>`. A `client` property that's overruled, or
  stands in a `<tuv>`, keeps its type.
- A paragraph that names both OLD and NEW at the deciding step has no client, and an OLD that was
  overruled is passed on as it's spelled.

### The pairs
- The source language is the paragraph's `srclang`, or else the header's, or else the first one.
- At a piece's edge, a pair of tags is kept if it has only tags between them, as a bookmark does, or
  text of its own in a `<sub>`, as a footnote does.
- Pairs are identical if their languages, text and tags are, with a tag's attributes in the same order
  and its prefixes meaning the same. A whole paragraph is never combined with a sentence pair.
- A combined pair stands where it first occurred, so it's the piece numbers that give a paragraph's
  order. It keeps every different note and property, and the first value of each attribute, such as a
  date. Two attributes are the same if their namespace and name are, whatever their prefixes. One whose
  prefix already means something else there gets a number after that prefix.
- A `<tu>` declares the prefixes that were in force around it, and any element declares those in its
  own names. An `<!ATTLIST>` in the archive can declare a prefix too.
- Of a file's header, only the client, source language and data type are passed on.

### The report and the cuts
- A cell of the report that a spreadsheet might run as a formula gets a `'` in front. So does such a
  part of a cell, after a line break, a tab, a comma or a semicolon.
- The report shows no space for an `<it>`, a `<ut>` or another tag with no partner, since that's
  formatting. In the pairs, `previous` and `next` show none even for a placeholder.
- In the cuts, a column's name is matched in any case and trimmed, and each of the three may stand only
  once. Rows are numbered as in a spreadsheet, so a blank line counts and a line break in a cell
  doesn't. A row with more or fewer cells than the header is broken CSV, since its decision may have
  slid into a column that's ignored. The file may also be in UTF-16 with a byte-order mark.
- Capitals, accents and invisible characters count in a row's wording, and its two languages don't. A `'`
  before `=`, `+`, `-` or `@` never counts, even if it's really in the text. So one row decides both
  `=A1` and `'=A1`, and each keeps its own text.
- In `|||`, the first two are the mark. A piece is blank if it has only whitespace, invisible
  characters and `'`.
- Rows may repeat a decision, and are then all used or all named. Two `whole` rows agree whatever
  their marks.

### Files
- An archive that isn't well-formed TMX, or nests more than 200 elements deep, stops the run before
  anything is written. So does naming an archive twice, by any path or link. A slip that can't change
  the text, as in the XML declaration, may be passed over. An entity that the archive declares for
  itself is refused where it's used.
- An archive is also refused if it uses a prefix that it doesn't declare, on a `<tu>`, a `<tuv>`, a tag,
  or a note or property that's passed on. A declaration in a DTD file or an entity isn't read. Such a
  prefix does no harm elsewhere, as in the header or on a `<seg>` itself.
- If saving the pairs fails, the report has already been replaced, so it's newer than they are.
