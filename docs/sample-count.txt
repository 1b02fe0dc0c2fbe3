Silica; 1250; 1232.1
Potash feldspar; 840; 817.3
Nepheline syenite; 310; 298.3
China clay; 425; 418.9
Ball clay; 275; 269
Whiting; 380; 371.4
Dolomite; 150; 150.1
Talc; 62.5; 63.7
Borax frit; 118; 111.2
Red iron oxide; 41; 35.98
Rutile; 12.5; 11.49
Tin oxide; 9.2; 9.2
Copper carbonate; 7.75; 7.74
Cobalt oxide; 3.4; 3.148
