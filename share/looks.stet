// Whether two texts, such as options or names, would look the same to someone reading a page.
import unicode

// Two texts look the same if they have the same key. Case doesn't count, and a page draws a run of
// spaces as one, and some characters as nothing.
pub fn look_key(text: Str) -> Text {
  var seen = ""
  for char in text.chars {
    if not unicode.is_default_ignorable(char) { seen.push_char(char) }
  }

  unicode.name_key(unicode.words(seen).join(" "))
}
