id,gln,name,street,house,city,phone
0017,7601001000011,Bären Apotheke,Marktgasse,3-5,Zürich,0441234567
0042,7601001000028,Pharmacie du Lac,Quai Wilson,12,Genève,0227654321
0108,7601001000035,Farmacia Centrale,Via Nassa,12/14,Lugano,0919876543
