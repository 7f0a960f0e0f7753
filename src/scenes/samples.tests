// Files that scenes on several topics use.

pub const original = """
  id,name,house,phone
  001,Bären Apotheke,3-5,0441234567
  002,Pharmacie du Lac,12,0227654321
  003,Farmacia Centrale,12/14,0919876543

  """

pub const returned = """
  id;name;house;phone
  2;Pharmacie du Port;12;227654321
  1;BÃ¤ren Apotheke;03. Mai;441234567
  4;Neue Apotheke;7;031 111 22 33

  """

pub const directory = """
  id,gln,name,city,phone
  1,7601001000011,Adler,Bern,0311112233
  2,7601001000028,Rigi,Luzern,0412223344
  3,7601001000035,Post,Chur,0813334455

  """

// Stern has taken the id of Post, so row 4 of the copy is held.
pub const reused_id: Text = directory + "4,,Linde,Thun,033 222 11 00\n"

pub const reused_id_returned = """
  id;gln;name;city;phone
  1;7.601E+12;Adler;Bern;311112233
  2;7.601E+12;Rigi;Zug;041 555 66 77
  3;7.601E+12;Stern;Basel;614445566
  4;;Sonne;Biel;032 111 22 33

  """

// The fingerprint of those two files, as the `inputs` column of their lists has it. Fingerprints
// are written out, to show that a list from an earlier release is still accepted. If you change a
// file, take the new one from its held.csv or repairs.csv.
pub const reused_id_inputs = "files-3f25b8689b69"

pub const three_pharmacies = """
  id,gln,name,house,phone,since,lat
  001,7601001000011,Bären,3-5,0311112233,2019-04-01,46.948
  002,7601001000028,Rigi,7,0412223344,2020-05-02,47.0502
  003,7601001000035,Löwen,12,0813334455,2021-06-03,46.8508

  """

pub const four_pharmacies = """
  id;gln;name;house;phone;since;lat
  1;7.601E+12;BÃ¤ren;03. Mai;311112233;01.04.2019;46,948
  2;7.601E+12;Rigi;7;415556677;02.05.2020;47,0502
  3;7.601E+12;LÃ¶wen Zürich;12;813334455;03.06.2021;46,8508
  4;7.601E+12;Stern;01. Apr;614445566;09.01.2027;47,5596

  """

// The fingerprint of three_pharmacies and four_pharmacies.
pub const four_pharmacies_inputs = "files-32aaee60d140"
