// The values that both a household's facts and the procedure tables are made of.
import unicode

pub type Money = Decimal(2)
pub type Amount = Money where it >= 0, "can't be negative"

// Names are printed in reports, where a control character could hide or forge a line.
pub type Name = Text where is_name(it), "must be one line of text, and not blank"

fn is_name(text: Str) -> Bool {
  for character in text.chars {
    if character.is_unsafe_to_print() { return false }
  }

  not text.is_blank()
}

// Names that read the same have the same key. It leaves out case, how an accent was typed, extra
// spaces, and the invisible characters that come along when a name is pasted.
pub fn name_key(name: Str) -> Text {
  visible = unicode.split_where(name, unicode.is_default_ignorable).join("")
  unicode.name_key(unicode.words(visible).join(" "))
}
