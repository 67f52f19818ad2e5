// Names of puppies and hosts, and when two of them read the same.
import unicode

pub type Name = Text where not as_read(it).is_empty(), "can't be blank"

// What a reader of the report can tell of a name: its words, without case or invisible characters.
// The report prints every control character as U+FFFD, so those only separate words.
pub fn as_read(name: Str) -> Text {
  var visible = ""
  for char in name.chars {
    if unicode.is_default_ignorable(char) { continue }
    visible.push_char(if char.is_unsafe_to_print() or char == '\u{fffd}' { ' ' } else { char })
  }

  unicode.name_key(unicode.words(visible).join(" "))
}
