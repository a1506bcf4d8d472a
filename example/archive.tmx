<?xml version="1.0" encoding="UTF-8"?>
<tmx version="1.4">
<header creationtool="OldTool" creationtoolversion="3" segtype="paragraph" o-tmf="old" adminlang="en" srclang="en-GB" datatype="html"/>
<body>
<tu tuid="manual-1" creationdate="20190304T101500Z">
  <prop type="x-client">Acme</prop>
  <prop type="x-context">Kettle manual</prop>
  <tuv xml:lang="en-GB"><seg>Fill the kettle with approx. 1.5 litres of water, and then close the lid firmly. <bpt i="1" x="1">&lt;b&gt;</bpt>Never touch the base. It gets hot.<ept i="1">&lt;/b&gt;</ept> Keep this manual.</seg></tuv>
  <tuv xml:lang="de-DE"><seg>Füllen Sie ca. 1,5 Liter Wasser in den Kocher. Schließen Sie dann den Deckel fest. <bpt i="1" x="1">&lt;b&gt;</bpt>Berühren Sie nie den Sockel. Er wird heiß.<ept i="1">&lt;/b&gt;</ept> Anleitung aufbewahren.</seg></tuv>
</tu>
<tu tuid="manual-2">
  <prop type="x-client">Acme</prop>
  <prop type="x-context">Toaster manual</prop>
  <tuv xml:lang="en-GB"><seg>Dr. Lee tested this toaster on 3 March 2020. Keep this manual.</seg></tuv>
  <tuv xml:lang="de-DE"><seg>Dr. Lee hat diesen Toaster am 3. März 2020 geprüft. Anleitung aufbewahren.</seg></tuv>
</tu>
<tu tuid="leaflet-1">
  <prop type="x-client">Bolt &amp; Sons</prop>
  <tuv xml:lang="en-GB"><seg>Keep this manual.</seg></tuv>
  <tuv xml:lang="de-DE"><seg>Anleitung aufbewahren.</seg></tuv>
</tu>
<tu tuid="leaflet-2">
  <prop type="x-client">Bolt &amp; Sons</prop>
  <tuv xml:lang="en-GB"><seg>Our shop in Bern opens at 9. The one in Basel opens at 10.</seg></tuv>
  <tuv xml:lang="de-DE"><seg>Der Laden in Basel öffnet um 10 Uhr. Der in Bern öffnet um 9 Uhr.</seg></tuv>
</tu>
</body>
</tmx>
