import ./names

test "every letter and digit of a right-to-left script is isolated" {
  set_time_limit(120s)
  scripts =
    "Adlm Arab Armi Avst Chrs Cprt Elym Gara Hatr Hebr Hung Khar Lydi Mand Mani Mend Merc Mero "
      + "Narb Nbat Nkoo Orkh Ougr Palm Phli Phlp Phnx Prti Rohg Samr Sarb Sidt Sogd Sogo Syrc Thaa Yezi"
  for code in 0..0x20000 {
    c = Char.of(code) else continue
    if (unicode.is_letter(c) or unicode.is_digit(c)) and scripts.contains(unicode.script(c).label) {
      expect isolate("{c}") != "{c}"
    }
  }
}

expect (names.usual + ["-1", "(123)", "ω²", "𝟙"]).all(name => isolate(name) == name)
