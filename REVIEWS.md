# Reviews

## 2027-01-08, at 119b789

**Tried, with no bug found.** Renamings with commas, dashes, `=` and `--client-property`, and the
refusals of a bad value. Archives cut short, joined end to end, in UTF-16, named twice or reached by
links, outputs that are inputs or can't be written, and the command piped into itself. About 60,000
drawn paragraphs of odd punctuation, tags and formula signs: none panicked, and accepting the marks of
`--report-all` changed no entry. 100,000 paragraphs with 3,000 renamings, and single paragraphs of up
to 3 MB: each run took under 2 seconds.

### Bugs, worst first

All are in where sentences end, and none loses wording. Each input is one `<tu>`, from English to
German or French, run with example/abbreviations and an empty `fr.txt`. `<br>` stands for
`<ph>&lt;br/&gt;</ph>`, `<nbsp>` for `<ph>&amp;nbsp;</ph>`, and `||` for a cut. Each run exits with 0,
and the report is empty unless it's mentioned.

**1. A placeholder inside a listed abbreviation lets it end a sentence.**

    Use spare part No.<nbsp>5 for the lid.
    Nehmen Sie Ersatzteil Nr.<nbsp>5 für den Deckel.

- Right: one pair, as with a real no-break space. The lists have `No. #` and `Nr. #`, and NOTES.md says
  "A listed abbreviation never ends a sentence".
- Got: two pairs of fragments, `Use spare part No.<nbsp>||5 for the lid.`, and the same in German.
- The same in capitals, against rule 9: `USE PART NO.<nbsp>||5 FOR THE LID.`
- The same with a cross-reference's field: `As shown in Fig. <ph>{REF _Ref1}</ph>3, the lid is open.`
  and `Wie in Abb. <ph>{REF _Ref1}</ph>3 gezeigt, ist der Deckel offen.` give the pair "As shown in
  Fig." and "Wie in Abb.".

**2. French's closing `»` goes to the next sentence if a bracket, a tag or a `*` touches it.**

    (He said: “Go home.”) Then he left the room.
    (Il a dit : « Rentre. ») Puis il a quitté la pièce.

- Right: `(Il a dit : « Rentre. ») ||Puis il a quitté la pièce.` The quote and bracket close the first
  sentence, and that's the cut when the quotes have no inner spaces.
- Got: `(Il a dit : « Rentre. ||») Puis il a quitté la pièce.`, so "Then he left the room." is stored
  with the translation "») Puis il a quitté la pièce." No-break spaces make no difference.
- The same with `« Rentre. »* Puis`, `« Rentre. »¹ Puis` and `« Rentre. »<br>Puis`. If the English has
  that `<br>` too, the paragraph stays whole, as "a number, name or tag would be parted from its
  counterpart", though the two match exactly.

**3. After a line-break tag, a `①`, `½` or `¹` that opens the next line is left on the line before.**

    ① Open the lid.<br>② Fill the tank with water.<br>③ Close it.
    ① Deckel öffnen.<br>② Tank mit Wasser füllen.<br>③ Schließen.

- Right: three pairs that start with ①, ② and ③, as with real line breaks. NOTES.md allows a `①` to go
  with the sentence before only after `。`.
- Got: `① Open the lid.<br>② ||Fill the tank with water.<br>③ ||Close it.` in both languages, so each
  step has the next one's number.
- A quantity is lost from its sentence in the same way: `Stir the sauce well.<br>½ Teaspoon of salt is
  enough.` and `Die Soße gut umrühren.<br>½ Teelöffel Salz genügt.` give the pair "Teaspoon of salt is
  enough." and "Teelöffel Salz genügt."

**4. After a line-break tag, German's opening `»` hides a sentence's end.**

    He stood at the door.<br>“I am here,” she said.
    Er stand an der Tür.<br>»Ich bin hier«, sagte sie.

- Right: two pairs, as with `„Ich bin hier“`. A stop, a line break and a capital end a sentence.
- Got: one pair that holds both sentences. Swedish's opening `”` does the same.

**5. "230 V." hides a sentence's end when it's the whole sentence.**

    230 V. Never use any other supply.
    230 V. Nie eine andere Quelle nutzen.

- Right: two pairs, as with "230 W.". By README.md that V is no initial, so rule 7 applies.
- Got: one pair. The same happens to the answer in "Which voltage do I need? 230 V. Never use…", and
  to "5 m.".

### For the owner to decide

Each of these was seen, and none is reported. They're known gaps, or look deliberate.
- **Swapped sentences are paired wrongly.** "Dogs are welcome here. Cats cost extra." and "Katzen kosten
  extra. Hunde sind willkommen." pair the dogs with the cats. By README.md, a fifth to a third of
  paragraphs with a moved or missing sentence get through. Should pairs that rest on length alone be
  marked?
- **One shared number is enough.** "Pay 100 euros by 3 May." is paired with "Zahlen Sie 900 Euro bis 3.
  Mai."
- **Work with no client can still carry an `x-client`.** A paragraph with `x-client` Acme and `client`
  Bolt has no client, by the report and for combining. Its entry has just one `x-client`, Acme, so the
  new tool may take it for Acme's. With `x-client` "Acme AG" and `client` "Acme GmbH", both renamed to
  Acme, it still has no client, isn't counted, and goes out with the `x-client` "Acme AG".
- **Tags around nothing but whitespace vanish, with their code,** at a piece's edge. That takes the
  underlined blank after "Signature:", and also a picture that's stored in such a `<bpt>`.
- **A `<sub>` in a tag that spans two sentences is written in both.** That suits a link's title, but
  would repeat a footnote.
- **Some cuts leave fragments as pairs.** `Do this:<br>1. ||Open the lid.`, where the list's second item
  is in another paragraph. `Introduction .......... ||5`. `In 1950 A. ||Turing wrote a paper.` And any
  placeholder after a period counts as a gap, as in `It costs 3.<ph/>||50 Euro in total.`
- **An edited report is replaced without warning** by a later run that names it as `--report` and not
  as `--cuts`. README.md says to edit a copy.
- **A `<header>` that stands after the `<body>` is ignored,** and not refused. Its client is lost, and
  the work goes to `--client`.
- **`sr-Latn.txt` isn't read for `sr-Latn-RS`,** though `sr.txt` is.

## 2027-01-08, second review, at 74a12f3

This one looked where the first didn't. The code is the same, so the first one's bugs still stand.

**Tried, with no bug found.** Paragraphs of 3 to 200 sentences with a known alignment, a tenth of them
split or joined: none of 2,980 was paired wrongly, though 25 of the 30 longest stayed whole. 10,000
archives in one run, 100,000 repeats of a paragraph, lists of 50,000 abbreviations, and a tag of 100 KB
across 100 sentences: each run took under 3 seconds. Broken quotes, short rows and row numbers in the
cuts. Archives from pipes, file names that aren't UTF-8, and a private output's permissions.

### Bugs, worst first

Each input is one `<tu>`, from English to German with example/abbreviations, unless it says otherwise.
`||` stands for a cut. Each run exits with 0, and the report is empty.

**1. If `--cuts` is given twice, the first file is silently ignored, and can be overwritten.**

    Dogs stay free. So do cats.
    Katzen sind frei. Hunde auch.

Run with `--cuts a.csv --cuts b.csv`, where a.csv decides this paragraph as `whole`, and b.csv has only
a header. Somebody who edits the report in two sittings has two such files.
- Right: the paragraph stays whole, or the second option is refused. Rule 13 says that no decision is
  dropped silently.
- Got: "Dogs stay free." is paired with "Katzen sind frei.", and the summary says "Decisions not used: 0".
- With `--report a.csv` as well, the new report replaces a.csv, and its decisions are gone. That's against
  rule 6, and it's refused when a.csv is the only `--cuts`.
- `--client-property` loses its first value in the same way. Take two like paragraphs whose `Customer`
  properties are Acme and Bolt, and run with `--client-property Customer --client-property Kunde --client
  Misc`. They're combined in one entry, as Misc's, against rules 4 and 8.

**2. Different numbers pass for the same if they have a zero in common, or differ only in zeros.**

    Welcome to the hotel. Breakfast costs 12.00 euros.
    Willkommen im Hotel. Das Parken kostet 30,00 Euro.

- Right: whole and reported, as it is with "12 euros" and "30 Euro". By NOTES.md a paragraph stays whole
  "if a pair has numbers on both sides and none in common", and README.md calls that checked on every
  paragraph. The first review's gap needs a number that's really shared, and there's none here.
- Got: two pairs, with the breakfast's price translated as that of parking.
- The same with "Breakfast starts at 7:00." and "Die Bar schließt um 23:00.", so the check misses any two
  round prices or full hours.
- "Take 0.5 mg a day." is paired with "Nehmen Sie täglich 0,8 mg.", though 5 against 8 is reported. So
  are 0.05 with 0,5, 1.5 with 1,05, and 0.005 with 5.

**3. A listed abbreviation ends a sentence if the text has its accent as a separate character.**

    Použijte díl č. 5 pro víko.
    Použite diel č. 5 pre veko.

This is Czech to Slovak, with `č. #` in both lists as it's typed (U+010D). The archive has `c` and U+030C,
as text that was copied from a PDF may. The two look the same.
- Right: one pair, as with U+010D in the archive. "A listed abbreviation never ends a sentence", and an
  initial is already known in both spellings.
- Got: `Použijte díl č. ||5 pro víko.`, and the same in Slovak.
- The same in capitals, against rule 9: `VIZ PŘÍL. ||5 PRO VÍKO.` and `POZRI PRÍL. ||5 PRE VEKO.`, with
  `příl.` and `príl.` listed.
- With German's `#. März`, "We met on 3 March. Sales rose a lot." and "Wir trafen uns am 3. März. Der
  Umsatz stieg stark." stay whole, as "another alignment is nearly as good". That one is reported.

**4. In capitals, a word's last letter after an apostrophe hides a sentence's end.**

    THE RISK IS THE BUYER'S. NO REFUNDS ARE GIVEN.
    DAS RISIKO TRÄGT DER KÄUFER. ES GIBT KEINE ERSTATTUNG.

- Right: two pairs, as in lower case or with "BUYERS.". That S is part of a word, and not "a lone
  capital", so rule 7 applies. README.md doesn't list an apostrophe among the signs that join, but nor
  does it name this as a limit.
- Got: one pair that holds both sentences. The same with `’`, and with "CAN'T."

**5. A listed abbreviation that starts with i isn't matched with Turkish's capital İ.**

    Raporu İnş. Müh. Ali Kaya yazdı.
    Hesabatı İnş. Müh. Ali Kaya yazdı.

This is Turkish to Azerbaijani, with `inş.` and `müh.` in both lists.
- Right: one pair, as with "inş." or "İNŞ. MÜH. ALİ". By NOTES.md it matches "with a capital first letter".
- Got: `Raporu İnş. ||Müh. Ali Kaya yazdı.`, and the same in the target.

### For the owner to decide

Each of these was seen, and none is reported. They're known gaps, look deliberate, or need a slip.
- **Formatting that's stored as placeholders or as text is cut apart.** `<ph>&lt;b&gt;</ph>Never touch
  the base. ||It gets hot.<ph>&lt;/b&gt;</ph>` leaves one piece with a `<b>` and the other with its
  `</b>`. So does plain-text HTML. If your old tool stored tags that way, SPEC.md's promise of balanced
  tags doesn't hold for your archive. Should such paragraphs stay whole?
- **Tags that are told apart only by their `i` can change places.** With no `x` and no code,
  `<bpt i="1"/>red… <bpt i="2"/>car…` and `<bpt i="2"/>voiture… <bpt i="1"/>rouge…` come out with 1 on
  "red" and on "voiture". TMX links languages by `x`, but here the only link is lost.
- **`--out` replaces an archive that isn't an input of that run.** If its name is forgotten, as in
  `-o old/*.tmx`, the first archive is overwritten with the others' pairs. Should it replace only a file
  that this command wrote?
- **Feeding the pairs in again drops their places,** as one might when adding a year's work. Each
  `x-occurrence` then names the pairs' file, with no neighbors, and a combined pair has just one.
- **A placeholder can land in the wrong piece, and a mark can't always move it.** One with spaces on both
  sides goes to the later piece: marking `Name: <ph/> ||Address: <ph/>` gives "Name:" and
  `<ph/> Address: <ph/>`. After `。` it goes to the earlier one, so from Japanese to Chinese,
  `保存します。<ph>{0}</ph>||は削除されます。` takes a sentence's subject from it. TMX's `assoc` is ignored.
- **The report and the neighbors show nothing for a placeholder.** `Open the<ph>&lt;br/&gt;</ph>lid of
  <ph>{0}</ph>.` reads "Open thelid of ." there.
- **A mark with a space before it goes to the next sentence.** `It was sold in 1990. ||[3] The buyer is
  unknown. ||[4]` gives the second sentence the first one's source, and makes a pair of "[4]". An emoji
  after a stop moves likewise.
- **More cuts that leave fragments as pairs:** the range `10 … ||40 °C`, the omission `the law [...]
  ||Germany passed`, `500 (!) ||Euros` and `Yahoo! ||Mail`. The lists cover only periods, so these can be
  mended only by hand.
- **A `<tu>` inside a `<tu>` isn't refused.** It's not counted, cut or reported, and is copied into every
  entry of the outer one, even if it's another client's.
