id;gln;name;street;house;city;phone
108;7.601E+12;Farmacia Centrale;Via Nassa;Dez 14;Lugano;919876543
42;7.601E+12;Pharmacie du Port;Quai Wilson;12;GenÃ¨ve;227654321
17;7.601E+12;BÃ¤ren Apotheke;Marktgasse;03. Mai;ZÃ¼rich;441234567
230;7.601E+12;Aare Apotheke;Bundesgasse;7;Bern;311112233
