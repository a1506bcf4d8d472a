file,line,paragraph,id,client,reason,source,target,decision
archive.tmx,22,4,leaflet-2,Bolt & Sons,"the sentences don't match one to one, or one to two",Our shop in Bern opens at 9. The one in Basel opens at 10.,Der Laden in Basel öffnet um 10 Uhr. Der in Bern öffnet um 9 Uhr.,
