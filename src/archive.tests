import ./segment { plain_text }

const sides = `<tuv xml:lang="de-DE"><seg>Ja</seg></tuv><tuv lang="EN_gb"><seg>Yes</seg></tuv>`

fn paragraphs(text: Str, rule: ClientRule = ClientRule {}) -> List<Paragraph> {
  var all = List<Paragraph>()
  each_paragraph(text, rule, paragraph => all.push(paragraph))
  all
}

fn client_of(header: Str, unit: Str, rule: ClientRule = ClientRule {}) -> Text? {
  paragraphs(
    "<tmx><header>{header}</header><body><tu>{unit}{sides}</tu></body></tmx>",
    rule,
  )[0].client
}

fn problem(body: Str) -> Text {
  _ = paragraphs("<tmx><body>{body}</body></tmx>") catch scan.ParseError(e) { return e.message }
  "none"
}

test "a paragraph has its place, its source first, and what the archive says about it" {
  text = """
    <tmx version="1.4"><header srclang="en" datatype="html"/><body>
      <tu tuid="p7" segtype="paragraph" creationid="eva">
        <prop type="x-client">Acme</prop><note>Formal</note><prop type="x-occurrence">old</prop>
        {sides}
      </tu>
      <tu srclang="de-DE">{sides}</tu>
    </body></tmx>
    """
  [first, second] = paragraphs(text) else panic("there are two")
  expect (first.number, first.line, second.number, second.line) == (1, 2, 2, 6)
  expect first.id == "p7" and first.client == "Acme"
  expect first.sides.map(side => "{side.language} {plain_text(side.text.segment.tokens)}")
    == ["en-gb Yes", "de-de Ja"]
  expect first.metadata.attributes == Map.of_pairs([("datatype", "html"), ("creationid", "eva")])
  expect first.metadata.details == ["<note>Formal</note>"]
  expect second.sides[0].language == "de-de"
}

test "the client comes from the paragraph, or else its file, or else the command line" {
  acme = `<prop type="Client"> Acme </prop>`
  bolt = `<prop type="x-client">Bolt</prop>`
  rule = ClientRule { fallback: "Cork" }
  expect client_of(bolt, acme, rule) == "Acme"
  expect client_of(bolt, `<prop type="client"> </prop>`, rule) == "Bolt"
  expect client_of("", "", rule) == "Cork"
  expect client_of("", "") is none
  expect client_of(bolt, acme + bolt, rule) is none
  expect client_of("", acme + `<prop type="Kunde">Dax</prop>`, ClientRule { preferred: ["kunde"] })
    == "Dax"
}

test "every body is read, even after an empty one" {
  body = "<body><tu>{sides}</tu></body>"
  expect paragraphs("<tmx><body/>{body}{body}</tmx>").map(paragraph => paragraph.number) == [1, 2]
}

test "what isn't TMX is refused" {
  expect problem("<p/>") == "expected <tu>"
  expect problem("<tu/>") == "a <tu> needs a <tuv>"
  expect problem("<tu><tuv><seg/></tuv></tu>") == "a <tuv> needs an xml:lang"
  expect problem("<tu><tuv lang='en'><seg/><seg/></tuv></tu>") == "a <tuv> needs one <seg>"
  expect problem("<tu><tuv lang='en'>Hi<seg/></tuv></tu>") == "<tuv> has text outside a <seg>"
  expect paragraphs("<tmx><tu>{sides}</tu></tmx>") fails scan.ParseError {
    message: "expected <body>",
    ..,
  }

  expect paragraphs("<html/>") fails scan.ParseError { message: "expected <tmx>", .. }
}

test "a prefix that would be passed on has to be declared" {
  unit = each(
    "<tu m:a='1'>{sides}</tu>",
    "<tu><m:own/>{sides}</tu>",
    "<tu><note><seg m:a='1'/></note>{sides}</tu>",
    "<tu><prop type='client' m:a='1'> </prop>{sides}</tu>",
    "<tu><tuv lang='en' m:a='1'><seg/></tuv></tu>",
    "<tu><tuv lang='en'><note m:a='1'/><seg/></tuv></tu>",
    "<tu><tuv lang='en'><seg><hi m:a='1'>Yes</hi></seg></tuv></tu>",
    "<tu><tuv lang='en'><seg><ph><sub><m:own/></sub></ph></seg></tuv></tu>",
  )
  expect problem(unit) == "the prefix m isn't declared"
  expect problem("<tu xmlns:m='urn:m'>{sides}</tu>{unit}") == "the prefix m isn't declared"
  expect problem("</body><body xmlns:m='urn:m'>{unit}") == "none"
}

test "a prefix that isn't passed on needs no declaration" {
  expect problem(
    each(
      "</body><header m:a='1'><m:own/></header><body m:a='1'><tu>{sides}</tu>",
      "<tu><tuv lang='en'><seg m:a='1'>Yes</seg></tuv></tu>",
      "<tu><prop type='client' m:a='1'>Acme</prop><prop type='x-occurrence' m:a='1'/>{sides}</tu>",
    )
  ) == "none"
}
