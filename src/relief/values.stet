// The values that both a household's facts and the procedure tables are made of.
import unicode

pub type Money = Decimal(2)
pub type Amount = Money where it >= 0, "can't be negative"

// Names are printed in reports, where a control character could hide or forge a line.
pub type Name = Text where is_name(it), "must be one line of text, and not blank"

fn is_name(text: Str) -> Bool {
  for character in text.chars {
    if character.is_unsafe_to_print() { return false }
  }

  not text.is_blank()
}

// Names that read the same have the same key. It leaves out case, how an accent was typed, extra
// spaces, and the invisible characters that come along when a name is pasted.
pub fn name_key(name: Str) -> Text {
  visible = unicode.split_where(name, unicode.is_default_ignorable).join("")
  with_one_i(unicode.name_key(unicode.words(visible).join(" ")))
}

const dot_above = '\u{307}'

// Turkish pairs i with İ and ı with I, and other languages pair i with I, so all four are one
// letter. Unicode's key leaves ı alone, and turns İ into an i with a dot added.
fn with_one_i(take key: Text) -> Text {
  if key.is_ascii() { return key }
  var merged = "", is_on_i = false
  for character in unicode.nfd(key).chars {
    if is_on_i and character == dot_above { continue }
    merged.push_char(if character == 'ı' { 'i' } else { character })
    is_on_i = character is 'i' | 'ı' or is_on_i and comes_before_dot(character)
  }

  merged
}

// NFD puts some accents, such as those below a letter, between it and its dot.
fn comes_before_dot(character: Char) -> Bool {
  unicode.nfd("{dot_above}{character}") == "{character}{dot_above}"
}
