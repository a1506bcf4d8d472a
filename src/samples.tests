// Builds small archives for tests.

pub fn unit(client: Str, english: Str, german: Str) -> Text {
  `<tu><prop type="x-client">`
    + client
    + `</prop><tuv xml:lang="en"><seg>`
    + english
    + `</seg></tuv><tuv xml:lang="de"><seg>`
    + german
    + "</seg></tuv></tu>\n"
}

pub fn archive_of(units: [Text]) -> Text {
  "<tmx><header srclang='en'/><body>\n{units.join("")}</body></tmx>\n"
}
