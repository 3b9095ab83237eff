// People are shown to each other by name alone, so their names have to look different.
import unicode

// Two names have the same look if they differ only in case, spacing, invisible characters or the
// style of their letters. A letter from another alphabet, such as a Cyrillic a, is a difference.
pub fn look_of(name: Str) -> Text {
  var visible = ""
  for char in name.chars {
    if not unicode.is_default_ignorable(char) { visible.push_char(char) }
  }

  unicode.name_key(unicode.words(unicode.nfkc(visible)).join(" "))
}

test "names look alike whatever their case, spacing and invisible characters" {
  alike = each(" ana  REYES ", "Ana\u{a0}Reyes", "A\u{200b}na Re\u{ad}yes", "\u{ff21}na Reyes")
  expect look_of(alike) == look_of("Ana Reyes")
  expect look_of(each("Ana", "Ana M. Reyes", "Ána Reyes")) != look_of("Ana Reyes")
}
