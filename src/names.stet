// Tells which spellings are the same named area.
import unicode
import ./overlay { Outline }

// Names have one key if they differ only in case, in how an accent, a space or an apostrophe was
// typed, or in invisible characters. A blank name's key is empty.
pub fn name_key(name: Str) -> Text {
  visible = unicode.split_where(name, letter => unicode.is_default_ignorable(letter)).join("")
  folded = unicode.name_key(unicode.words(visible).join(" "))

  // This comes last, since folding the case of a letter such as U+0149 can bring an apostrophe.
  folded.replace("\u{2018}", "'").replace("\u{2019}", "'").replace("\u{2bc}", "'")
}

// Gives names that have one key the first one's spelling.
pub fn unify_names(edit outlines: [Outline]) {
  var spellings = Map<Text, Text>()
  for edit outline in outlines {
    if edit outline.role is :named_area(name) {
      name = spellings.get_or_insert(name_key(name), name)
    }
  }
}
