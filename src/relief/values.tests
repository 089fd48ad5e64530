import random

test "every letter is the same in upper, lower and title case" {
  for code in 0..0x2_0000 {
    letter = Char.of(u32(code)) else continue
    for other in [
      unicode.upper_char(letter),
      unicode.lower_char(letter),
      unicode.title_char(letter),
    ] {
      if other != letter {
        expect (letter, name_key("{other}")) == (letter, name_key("{letter}"))
      }
    }
  }
}

// An acute accent, a dot above, a dot below and an ogonek
const accents: List<Text> = ["\u{301}", "\u{307}", "\u{323}", "\u{328}"]

test "i, I, ı and İ are one letter, under any accents and however they're typed" (seed: u64) {
  var rng = random.new(seed)
  added = List.filled_by(rng.below(4), _ => accents[rng.below(accents.size)]).join("")
  name = "N{each("I", "ı", "İ")}{added}na"
  for typed in [name, unicode.nfc(name), unicode.nfd(name), unicode.lower(name)] {
    expect name_key(typed) == name_key("Ni{added}na")
  }
}

test "other dots, accents and apostrophes still make another name" {
  (one, other) = each(
    ("Żak", "Zak"),
    ("Iża", "Iza"),
    ("Díaz", "Diaz"),
    ("Chị", "Chi"),
    ("Işık", "Isık"),
    ("O'Brien", "O’Brien"),
  )
  expect name_key(one) != name_key(other)
}
