# Notes

## Rules that must always hold
1. Joining a paragraph's pieces gives me back its exact wording, in both languages.
2. Pairs never cross: a paragraph's pieces come in the same order in both languages, and each holds
   the sentences that were matched with its partner's.
3. Every piece has balanced tags, and every word keeps the formatting that it had.
4. Two pairs are combined only if they're identical and belong to the same client, after any renaming.
5. A paragraph that doesn't align convincingly stays whole, unless I've cut it myself, and the report
   tells me about it.
6. None of my work is lost: every paragraph is in the output, and my archive and my cuts are never
   changed.
7. A capital that's no initial, by the rule in README.md, never hides a sentence's end, in either
   language.
8. Work that names its own client is never filed under one from its header or from `--client`, and no
   client's name on a paragraph is lost.
9. A listed abbreviation in text that's all capitals never ends a sentence, unless I cut there.
10. If an XML parser that knows namespaces reads my archives, it reads the pairs too. Each prefix
    that's passed on is declared there, with the meaning that it had.
11. A paragraph that I've cut is cut at my marks and nowhere else. Its wording and formatting come
    from the archive, never from my file.
12. A paragraph that no row decides is cut just as it is without `--cuts`.
13. No decision is dropped silently: it's carried out, or I'm told its row.
14. Work whose client isn't an OLD of `--rename-client` keeps its client.
15. Renaming never changes where a paragraph is cut.
16. No value that I give for an option is silently dropped.
17. Two numbers never count as the same just because both have a part that's all zeros.
18. A placeholder in place of a space never lets a listed abbreviation end a sentence, unless I cut
    there.

## Other rules that a user would notice
- Archives and pairs are TMX.
- A sentence ends at `.`, `!`, `?`, `…` or another script's stop, unless a word in lower case follows.
  Only a Chinese or Japanese stop needs no gap after it. A colon or a line break alone doesn't end a
  sentence, and nor does the period of an initial or of a list's number.
- A list's number is digits, a letter or a Roman numeral, with a period. After other words it counts
  as one only if it's one of two that count up, and each starts a line or follows a placeholder, a
  stop, a comma or a semicolon. The first may follow a colon too, but "Least: 1. Most: 2." is cut.
- A semicolon is a stop only after a Greek word, and a wide period `．` only after hiragana.
- In the rule for initials, a number is digits in any script, or a fraction as in "¼ W.". A raised
  digit isn't one, and nor is a word or a Roman numeral. That rule doesn't look through a placeholder
  (`<ph>`), so a capital straight after one is taken for an initial.
- A second initial needs its period straight after it, so "Press Ctrl+S. A .txt file is saved." is cut.
- A word ends where a script with capitals meets one without, so a Latin name or abbreviation is found
  inside Japanese. One capital that touches such text is no initial, unless a second follows.
- A listed abbreviation never ends a sentence. It matches with or without its inner spaces, and with
  a capital first letter. One that's listed without a period gets one at its end. So a line "e.g"
  doesn't cover the last period of "e.g.", since it has the same form as "A. Turing".
- In capitals, an abbreviation may have SS or ẞ for ß, I or İ for i, and no acute accents. The word
  after its period is the next run of letters or the next number, past any punctuation, so "FIG. 3a"
  isn't cut. A ß is a lower-case letter there, even in "GRÖßE".
- A footnote mark may have any script's digits, and wide brackets. It may also touch a `*` or a `¹`
  that hangs on the stop, but not a placeholder, which may be a line break.
- A `»` with a space before it closes a quote if a space follows, and opens one if it touches a letter.
  If it touches anything else, it closes one if the paragraph has opened one with `«`. Failing that, it
  has to be the paragraph's last `«` or `»`, and touch a `)`, a `]`, a `*`, a `¹` or a placeholder.
- A raised mark isn't seen if its tags also cover the space after it, so it hides the sentence's end.
  So do two raised marks with a plain comma between them.
- After `。`, a `①` or a straight `"` goes with the sentence before, even if it opens a list or a quote.
- A placeholder that touches a stop ends the earlier piece. A `½`, `②` or `¹` straight after it opens the
  next sentence, as after a line break, even if that placeholder is only formatting.
- Tagged digits after a listed abbreviation are an ordinary number, so "approx.**230** V." can end a
  sentence. A mark's digits count among the numbers that the alignment goes by.
- Length alone can be convincing. So two sentences of like length that changed places, and share no
  number, name or tag with their translations, are paired wrongly and not reported.
- A paragraph stays whole if its best alignment needs anything but one to one or one to two, if a
  pair's lengths are far apart, if a pair has numbers on both sides and none in common, if a shared
  number, name or tag never meets its counterpart, or if another alignment is nearly as good.
- A number's parts are joined by any one character with no spaces, or by an `h` with spaces. Several
  zeros belong to the number before them, whatever stands between. Any other 0 is a number of its own,
  so "0 to 40" and "0 bis 104" share one, but "0–40" and "0–104" don't. 12:00 am also counts as 0 and 24.
- A paragraph also stays whole if a side has only whitespace, tags and invisible characters, if it
  hasn't exactly two `<tuv>`s, or if it has an `<it>` or a `<ut>`, even in a footnote. A paragraph of
  one sentence is judged like any other.
- A paragraph whose tags are already unbalanced stays whole too. The tag without a partner is written
  as `<it>`. A tag inside another's code, as in a footnote, needs its partner inside that same code.
- The usual ratio of two languages' lengths is learned from all the archives in a run, so a
  borderline paragraph may be judged differently in another run.
- The source language is the paragraph's `srclang`, or else the header's, or else the first one.
- Only TMX's inline elements are formatting. HTML that's stored as plain text is wording.
- The whitespace around a piece loses its formatting, even the underlined blank after "Signature:". But
  a pair of tags is kept if it has only tags between them, as a bookmark does, or text of its own in a
  `<sub>`, as a footnote does. Tags are numbered afresh in each pair.
- Pairs are identical if their languages, text and tags are, with a tag's attributes in the same order.
  A whole paragraph is never combined with a sentence pair, and pairs with no client are never combined.
- Clients' names are compared exactly, apart from whitespace around them. Several at the deciding
  step mean no client, and if that step is `--client-property`'s, each `x-client` is a former one.
- A `client` property that `--client-property` overrules keeps its type, beside the new `x-client`.
- Renaming comes after a paragraph's client is decided. So one that names both OLD and NEW at the
  deciding step still has no client, and an OLD that was overruled is passed on as it's spelled.
- A renamed client's old name stays in the pairs, as `x-former-client`, where the paragraph itself gave
  it. One that came only from the header or `--client` isn't kept.
- In a renamed paragraph's `<tuv>`, an `x-client` that names OLD becomes `x-former-client`. Properties
  of other types stay as they are there.
- `--rename-client A=A` is refused, since A is both an OLD and a NEW.
- A combined pair stands where it first occurred. It keeps every different note and property, and the
  first value of each attribute, such as a date. So it's the piece numbers that give a paragraph's
  order, and not the position in the file.
- A `<tu>` declares the prefixes that were in force around it, and any element declares those in its
  own names. Tags whose prefixes mean different things aren't identical. An `<!ATTLIST>` in the
  archive can declare a prefix too.
- An archive is refused as damaged if it uses a prefix that it doesn't declare, on a `<tu>`, a `<tuv>`,
  a tag, or a note or property that's passed on. A declaration in a DTD file or an entity isn't read.
  Such a prefix does no harm elsewhere, as in the header or on a `<seg>` itself.
- In a combined pair, two attributes are the same if their namespace and name are, whatever their
  prefixes. One whose prefix already means something else there gets a number after that prefix.
- Of a file's header, only the client, source language and data type are passed on, and not its notes
  or other properties. An input's own `x-occurrence` properties are dropped.
- If a paragraph has a client, the client properties of its `<tu>` that name that one, before or
  after renaming, or are blank, are replaced by a single `x-client`.
- A cell of the report that a spreadsheet might run as a formula gets a `'` in front. So does such a
  part of a cell, after a line break, a tab, a comma or a semicolon.
- Only the report shows a space for a placeholder, and `previous` and `next` don't. It shows none for an
  `<it>`, a `<ut>` or another tag with no partner, since that's formatting.
- The report's `decision` is always empty, even for a paragraph that was decided.
- In the cuts, a column's name is matched in any case and trimmed, and each of the three may stand only
  once. Rows are numbered as in a spreadsheet, so a blank line counts and a line break in a cell
  doesn't. The file is in UTF-8, or UTF-16 with a byte-order mark.
- A row of the cuts with more or fewer cells than the header is broken CSV, since its decision may
  have slid into a column that's ignored.
- A `'` before `=`, `+`, `-` or `@` never counts in a row's wording, even if it's really in the text. So
  one row decides both `=A1` and `'=A1`, and each keeps its own text.
- Capitals, accents and invisible characters count in a row's wording. Which two languages a paragraph
  is in doesn't matter. In `|||`, the first two are the mark. A piece is blank if it has only
  whitespace, invisible characters and `'`.
- Rows may repeat a decision, and are then all used or all named. Two `whole` rows agree whatever
  their marks.
- At a mark, the cut is at the first whitespace, so placeholders and bookmarks stay with the text that
  they touch. With no whitespace, placeholders end the earlier piece.
- A decided paragraph still counts towards the usual ratio of lengths, and its languages need lists.
- An archive that isn't well-formed TMX, or nests more than 200 elements deep, stops the run before
  anything is written. So does naming an archive twice, by any path or link. A slip that can't change
  the text, as in the XML declaration, may be passed over. An entity that the archive declares for
  itself is refused where it's used.
- Existing outputs are replaced, the report first. If saving the pairs then fails, the report is newer
  than they are. If `--out` turns out to lead to the new report, the pairs aren't saved.
