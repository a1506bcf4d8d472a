<?xml version="1.0" encoding="UTF-8"?>
<tmx version="1.4">
<header creationtool="resegment" creationtoolversion="1" segtype="sentence" o-tmf="TMX" adminlang="en" srclang="en-GB" datatype="unknown"></header>
<body>
<tu datatype="html" creationdate="20190304T101500Z" segtype="sentence" srclang="en-GB">
  <prop type="x-client">Acme</prop>
  <prop type="x-context">Kettle manual</prop>
  <prop type="x-occurrence">{"file":"archive.tmx","paragraph":1,"id":"manual-1","piece":1,"pieces":4,"next":"Never touch the base.","space_before":["",""],"space_after":["",""]}</prop>
  <tuv xml:lang="en-GB"><seg>Fill the kettle with approx. 1.5 litres of water, and then close the lid firmly.</seg></tuv>
  <tuv xml:lang="de-DE"><seg>Füllen Sie ca. 1,5 Liter Wasser in den Kocher. Schließen Sie dann den Deckel fest.</seg></tuv>
</tu>
<tu datatype="html" creationdate="20190304T101500Z" segtype="sentence" srclang="en-GB">
  <prop type="x-client">Acme</prop>
  <prop type="x-context">Kettle manual</prop>
  <prop type="x-occurrence">{"file":"archive.tmx","paragraph":1,"id":"manual-1","piece":2,"pieces":4,"previous":"Fill the kettle with approx. 1.5 litres of water, and then close the lid firmly.","next":"It gets hot.","space_before":[" "," "],"space_after":["",""]}</prop>
  <tuv xml:lang="en-GB"><seg><bpt i="1" x="1">&lt;b&gt;</bpt>Never touch the base.<ept i="1">&lt;/b&gt;</ept></seg></tuv>
  <tuv xml:lang="de-DE"><seg><bpt i="1" x="1">&lt;b&gt;</bpt>Berühren Sie nie den Sockel.<ept i="1">&lt;/b&gt;</ept></seg></tuv>
</tu>
<tu datatype="html" creationdate="20190304T101500Z" segtype="sentence" srclang="en-GB">
  <prop type="x-client">Acme</prop>
  <prop type="x-context">Kettle manual</prop>
  <prop type="x-occurrence">{"file":"archive.tmx","paragraph":1,"id":"manual-1","piece":3,"pieces":4,"previous":"Never touch the base.","next":"Keep this manual.","space_before":[" "," "],"space_after":["",""]}</prop>
  <tuv xml:lang="en-GB"><seg><bpt i="1" x="1">&lt;b&gt;</bpt>It gets hot.<ept i="1">&lt;/b&gt;</ept></seg></tuv>
  <tuv xml:lang="de-DE"><seg><bpt i="1" x="1">&lt;b&gt;</bpt>Er wird heiß.<ept i="1">&lt;/b&gt;</ept></seg></tuv>
</tu>
<tu datatype="html" creationdate="20190304T101500Z" segtype="sentence" srclang="en-GB">
  <prop type="x-client">Acme</prop>
  <prop type="x-context">Kettle manual</prop>
  <prop type="x-context">Toaster manual</prop>
  <prop type="x-occurrence">{"file":"archive.tmx","paragraph":1,"id":"manual-1","piece":4,"pieces":4,"previous":"It gets hot.","space_before":[" "," "],"space_after":["",""]}</prop>
  <prop type="x-occurrence">{"file":"archive.tmx","paragraph":2,"id":"manual-2","piece":2,"pieces":2,"previous":"Dr. Lee tested this toaster on 3 March 2020.","space_before":[" "," "],"space_after":["",""]}</prop>
  <tuv xml:lang="en-GB"><seg>Keep this manual.</seg></tuv>
  <tuv xml:lang="de-DE"><seg>Anleitung aufbewahren.</seg></tuv>
</tu>
<tu datatype="html" segtype="sentence" srclang="en-GB">
  <prop type="x-client">Acme</prop>
  <prop type="x-context">Toaster manual</prop>
  <prop type="x-occurrence">{"file":"archive.tmx","paragraph":2,"id":"manual-2","piece":1,"pieces":2,"next":"Keep this manual.","space_before":["",""],"space_after":["",""]}</prop>
  <tuv xml:lang="en-GB"><seg>Dr. Lee tested this toaster on 3 March 2020.</seg></tuv>
  <tuv xml:lang="de-DE"><seg>Dr. Lee hat diesen Toaster am 3. März 2020 geprüft.</seg></tuv>
</tu>
<tu datatype="html" segtype="sentence" srclang="en-GB">
  <prop type="x-client">Bolt &amp; Sons</prop>
  <prop type="x-occurrence">{"file":"archive.tmx","paragraph":3,"id":"leaflet-1","piece":1,"pieces":1,"space_before":["",""],"space_after":["",""]}</prop>
  <tuv xml:lang="en-GB"><seg>Keep this manual.</seg></tuv>
  <tuv xml:lang="de-DE"><seg>Anleitung aufbewahren.</seg></tuv>
</tu>
<tu datatype="html" segtype="paragraph" srclang="en-GB">
  <prop type="x-client">Bolt &amp; Sons</prop>
  <prop type="x-occurrence">{"file":"archive.tmx","paragraph":4,"id":"leaflet-2","piece":1,"pieces":1,"space_before":["",""],"space_after":["",""]}</prop>
  <tuv xml:lang="en-GB"><seg>Our shop in Bern opens at 9. The one in Basel opens at 10.</seg></tuv>
  <tuv xml:lang="de-DE"><seg>Der Laden in Basel öffnet um 10 Uhr. Der in Bern öffnet um 9 Uhr.</seg></tuv>
</tu>
</body>
</tmx>
