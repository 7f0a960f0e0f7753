const sound = "Zürich l’école «été» «\u{a0}Santé\u{a0}» ÉCOLE „Gruß“ Cœur Jurić Nguyễn Ștefan 8–12"

test "garbled words are mended, and sound ones beside them are left" {
  page = each(CodePage.all)
  for word in sound.split(' ') {
    once = page.decode(word)
    for form in [word, once, page.decode(once)] {
      expect mend("{form} {sound} {once}", page) == "{word} {sound} {word}"
    }
  }
}

expect mend(CodePage.windows_1252.decode("Иван"), :windows_1252) == "Иван"

test "what another code page garbled is left" {
  (page, other) = (each(CodePage.all), each(CodePage.all))
  garbled = other.decode("Löwen Delémont Genève Città Hôpital Bär Zürich l’Ours")
  expect page == other or mend(garbled, page) == garbled
}
