# Reviews

## 2027-01-08, at 119b789

**Tried, with no bug found.** Renamings with commas, dashes, `=` and `--client-property`, and the
refusals of a bad value. Archives cut short, joined end to end, in UTF-16, named twice or reached by
links, outputs that are inputs or can't be written, and the command piped into itself. About 60,000
drawn paragraphs of odd punctuation, tags and formula signs: none panicked, and accepting the marks of
`--report-all` changed no entry. 100,000 paragraphs with 3,000 renamings, and single paragraphs of up
to 3 MB: each run took under 2 seconds.

### Bugs, worst first

All are in where sentences end, and none loses wording. Each input is one `<tu>`, from English to
German or French, run with example/abbreviations and an empty `fr.txt`. `<br>` stands for
`<ph>&lt;br/&gt;</ph>`, `<nbsp>` for `<ph>&amp;nbsp;</ph>`, and `||` for a cut. Each run exits with 0,
and the report is empty unless it's mentioned.

**1. A placeholder inside a listed abbreviation lets it end a sentence.**

    Use spare part No.<nbsp>5 for the lid.
    Nehmen Sie Ersatzteil Nr.<nbsp>5 für den Deckel.

- Right: one pair, as with a real no-break space. The lists have `No. #` and `Nr. #`, and NOTES.md says
  "A listed abbreviation never ends a sentence".
- Got: two pairs of fragments, `Use spare part No.<nbsp>||5 for the lid.`, and the same in German.
- The same in capitals, against rule 9: `USE PART NO.<nbsp>||5 FOR THE LID.`
- The same with a cross-reference's field: `As shown in Fig. <ph>{REF _Ref1}</ph>3, the lid is open.`
  and `Wie in Abb. <ph>{REF _Ref1}</ph>3 gezeigt, ist der Deckel offen.` give the pair "As shown in
  Fig." and "Wie in Abb.".

**2. French's closing `»` goes to the next sentence if a bracket, a tag or a `*` touches it.**

    (He said: “Go home.”) Then he left the room.
    (Il a dit : « Rentre. ») Puis il a quitté la pièce.

- Right: `(Il a dit : « Rentre. ») ||Puis il a quitté la pièce.` The quote and bracket close the first
  sentence, and that's the cut when the quotes have no inner spaces.
- Got: `(Il a dit : « Rentre. ||») Puis il a quitté la pièce.`, so "Then he left the room." is stored
  with the translation "») Puis il a quitté la pièce." No-break spaces make no difference.
- The same with `« Rentre. »* Puis`, `« Rentre. »¹ Puis` and `« Rentre. »<br>Puis`. If the English has
  that `<br>` too, the paragraph stays whole, as "a number, name or tag would be parted from its
  counterpart", though the two match exactly.

**3. After a line-break tag, a `①`, `½` or `¹` that opens the next line is left on the line before.**

    ① Open the lid.<br>② Fill the tank with water.<br>③ Close it.
    ① Deckel öffnen.<br>② Tank mit Wasser füllen.<br>③ Schließen.

- Right: three pairs that start with ①, ② and ③, as with real line breaks. NOTES.md allows a `①` to go
  with the sentence before only after `。`.
- Got: `① Open the lid.<br>② ||Fill the tank with water.<br>③ ||Close it.` in both languages, so each
  step has the next one's number.
- A quantity is lost from its sentence in the same way: `Stir the sauce well.<br>½ Teaspoon of salt is
  enough.` and `Die Soße gut umrühren.<br>½ Teelöffel Salz genügt.` give the pair "Teaspoon of salt is
  enough." and "Teelöffel Salz genügt."

**4. After a line-break tag, German's opening `»` hides a sentence's end.**

    He stood at the door.<br>“I am here,” she said.
    Er stand an der Tür.<br>»Ich bin hier«, sagte sie.

- Right: two pairs, as with `„Ich bin hier“`. A stop, a line break and a capital end a sentence.
- Got: one pair that holds both sentences. Swedish's opening `”` does the same.

**5. "230 V." hides a sentence's end when it's the whole sentence.**

    230 V. Never use any other supply.
    230 V. Nie eine andere Quelle nutzen.

- Right: two pairs, as with "230 W.". By README.md that V is no initial, so rule 7 applies.
- Got: one pair. The same happens to the answer in "Which voltage do I need? 230 V. Never use…", and
  to "5 m.".

### For the owner to decide

Each of these was seen, and none is reported. They're known gaps, or look deliberate.
- **Swapped sentences are paired wrongly.** "Dogs are welcome here. Cats cost extra." and "Katzen kosten
  extra. Hunde sind willkommen." pair the dogs with the cats. By README.md, a fifth to a third of
  paragraphs with a moved or missing sentence get through. Should pairs that rest on length alone be
  marked?
- **One shared number is enough.** "Pay 100 euros by 3 May." is paired with "Zahlen Sie 900 Euro bis 3.
  Mai."
- **Work with no client can still carry an `x-client`.** A paragraph with `x-client` Acme and `client`
  Bolt has no client, by the report and for combining. Its entry has just one `x-client`, Acme, so the
  new tool may take it for Acme's. With `x-client` "Acme AG" and `client` "Acme GmbH", both renamed to
  Acme, it still has no client, isn't counted, and goes out with the `x-client` "Acme AG".
- **Tags around nothing but whitespace vanish, with their code,** at a piece's edge. That takes the
  underlined blank after "Signature:", and also a picture that's stored in such a `<bpt>`.
- **A `<sub>` in a tag that spans two sentences is written in both.** That suits a link's title, but
  would repeat a footnote.
- **Some cuts leave fragments as pairs.** `Do this:<br>1. ||Open the lid.`, where the list's second item
  is in another paragraph. `Introduction .......... ||5`. `In 1950 A. ||Turing wrote a paper.` And any
  placeholder after a period counts as a gap, as in `It costs 3.<ph/>||50 Euro in total.`
- **An edited report is replaced without warning** by a later run that names it as `--report` and not
  as `--cuts`. README.md says to edit a copy.
- **A `<header>` that stands after the `<body>` is ignored,** and not refused. Its client is lost, and
  the work goes to `--client`.
- **`sr-Latn.txt` isn't read for `sr-Latn-RS`,** though `sr.txt` is.
